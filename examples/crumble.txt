# Apple Crumble
Serves 4

Heat the oven to 190 °C. Weigh out [120 g unsalted butter] and [150 g sugar], and grease a
{20 cm baking dish} with [10 g of the butter, fixed].

Slice [4 apples] into a {saucepan}. Add [a third of the sugar], [2 tbsp water] and
[1 cinnamon stick, fixed], and simmer for <8 minutes>.

Rub [the remaining butter] into [200 g flour] and [a pinch of salt], then stir in
[three quarters of the remaining sugar].

Tip the fruit into the dish, cover it with the crumble and sprinkle with [the rest of the sugar].
Bake for <30-35 minutes>, and serve with [cream].
