Shortbread
Serves 4

Weigh out [200 g butter], and grease a {20 cm tin} with [10 g of the butter, fixed].

Rub [the remaining butter] into [2 cups flour]. Bake at 160 °C for <40 minutes>.
