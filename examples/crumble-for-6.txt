Apple Crumble
=============
Serves 6
Scaled from 4. Pans, times and temperatures are as written.

Ingredients
          180 g  unsalted butter
          225 g  sugar
              6  apples
         3 tbsp  water
              1  cinnamon stick
          300 g  flour
  1 1/2 pinches  salt
           some  cream

Pans
  20 cm baking dish
  saucepan

Timers
  Step 2: 8 minutes
  Step 4: 30-35 minutes

Method
  1. Heat the oven to 190 °C. Weigh out 180 g unsalted butter and 225 g sugar,
     and grease a 20 cm baking dish with 10 g of the butter.
     Left: 170 g unsalted butter
  2. Slice 6 apples into a saucepan. Add a third of the sugar (75 g), 3 tbsp
     water and 1 cinnamon stick, and simmer for 8 minutes.
     Left: 150 g sugar
  3. Rub the remaining butter (170 g) into 300 g flour and 1 1/2 pinches of
     salt, then stir in three quarters of the remaining sugar (112.5 g).
     Left: 37.5 g sugar
  4. Tip the fruit into the dish, cover it with the crumble and sprinkle with
     the rest of the sugar (37.5 g). Bake for 30-35 minutes, and serve with
     cream.
