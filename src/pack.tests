import ./card_helpers { left_after_each, listed, rewritten, unglued, warnings }
import ./main { card_text }

type Positive = Int where 1 <= it <= 2000

fn of(top: Int, bottom: Int, unit: Unit, kind: Unit = :can) -> Pack {
  Pack { holds: Quantity(Fraction(top, bottom), unit), kind }
}

fn shown(pack: Pack, count: Int) -> Text { unglued(pack.text(Fraction(count))) }

test "a size is worded as any amount is, but is never split" {
  expect shown(of(400, 1, :gram), 3) == "3 x 400 g cans"
  expect shown(of(29, 2, :ounce, :box), 1) == "1 x 14 1/2 oz box"
  expect shown(of(3, 4, :liter, :bottle), 2) == "2 x 750 ml bottles"
  expect shown(of(9, 8, :pound, :bag), 2) == "2 x 1 1/8 lb bags"
}

test "the count to buy is rounded up" (size: Positive, contents: Positive) {
  expect of(size, 1, :gram).count_to_buy(Fraction(contents)) == Fraction(contents.ceil_div(size))
  expect of(size, 1, :gram).count_to_buy(Fraction(size * contents)) == Fraction(contents)
}

// --- Packs on the card. forms.tests has the ways to write one ---

test "packs are scaled by their count, and listed with how many to buy" {
  input = """
    Serves 4

    Add [a 400 g can of tomatoes] and [200 g tomatoes].

    Drain [2 (14 oz) cans beans].

    Add [400g can tomatoes].

    Stir in [one 400-ml tin of coconut milk, fixed] and [1 bottle beer].
    """
  expect card_text(input, 6) == """
    Serves 6
    Scaled from 4. Pans, times and temperatures are as written.

    Ingredients
             1200 g  tomatoes (buy 3 x 400 g cans)
              300 g  tomatoes
              42 oz  beans (buy 3 x 14 oz cans)
             400 ml  coconut milk (buy 1 x 400 ml tin)
      1 1/2 bottles  beer

    Method
      1. Add 600 g of tomatoes and 300 g tomatoes.
      2. Drain 3 x 14 oz cans beans.
      3. Add 600 g tomatoes.
      4. Stir in one 400-ml tin of coconut milk and 1 1/2 bottles beer.

    """
}

test "a sentence counts whole packs, and gives the contents of any others" {
  expect rewritten(6, "[two 400g cans of peas], [a 400g can of peas]")
    == "3 x 400 g cans of peas, 600 g of peas"
  expect rewritten(8, "[half a 1 l tub yogurt], [a 1 l tub yogurt, fixed]")
    == "1 x 1 l tub yogurt, a 1 l tub yogurt"
}

test "each size and kind of pack has its own line, whose total count is rounded up" {
  method = "[a 1 kg bag rice] [a 1 kg box rice] [a 500 g bag rice] [1 bag rice] [1 kg rice] [a 1000 g bag rice]"
  expect listed(5, method) == [
    "2.5 kg rice (buy 3 x 1 kg bags)",
    "1.25 kg rice (buy 2 x 1 kg boxes)",
    "625 g rice (buy 2 x 500 g bags)",
    "1 1/4 bags rice",
    "1.25 kg rice",
  ]
  expect listed(4, "[a 400 g can peas] [a 400 ml can peas]")
    == ["400 g peas (buy 1 x 400 g can)", "400 ml peas (buy 1 x 400 ml can)"]
}

test "parts come from the scaled contents of packs, and a can is one can's contents" {
  input = """
    Serves 4

    Open [2 x 400 g cans tomatoes].

    Blend [1 can of the tomatoes].

    Chop [100 g of the tomatoes].

    Add [the remaining tomatoes].
    """
  expect card_text(input, 5) == """
    Serves 5
    Scaled from 4. Pans, times and temperatures are as written.

    Ingredients
      1000 g  tomatoes (buy 3 x 400 g cans)

    Method
      1. Open 1000 g tomatoes.
      2. Blend 1 1/4 cans of the tomatoes.
         Left: 500 g tomatoes
      3. Chop 125 g of the tomatoes.
         Left: 375 g tomatoes
      4. Add the remaining tomatoes (375 g).

    """
}

test "a part may be a pack, and is never bought" {
  method = "[3 x 400 g cans peas] [a 400 g can of the peas] [half a 400 g can of the peas]"
  expect rewritten(12, method) == "9 x 400 g cans peas 3 x 400 g cans of the peas 600 g of the peas"
  expect listed(12, method) == ["3600 g peas (buy 9 x 400 g cans)"]
  expect left_after_each(12, [method]) == ["1800 g peas"]
}

test "only the kind of pack that was measured has known contents" {
  cans = "[2 x 400 g cans peas]"
  expect left_after_each(4, ["{cans} [half a can of the peas]"]) == ["600 g peas"]
  expect left_after_each(4, ["{cans} [1-2 cans of the peas]"]) == ["up to 400 g peas"]
  expect warnings(4, ["{cans} [3 cans of the peas]"])
    == ["Step 1 overuses the peas: it takes 1200 g, with only 800 g left."]

  other = each("1 jar", "1 tin", "400 ml")
  expect warnings(4, ["{cans} [{other} of the peas]"]) == [
    "Step 1 takes {other} of the peas from 800 g. Those can't be compared, so what's left isn't known.",
  ]
  expect left_after_each(4, ["{cans} [800 g peas, divided] [1 can of the peas]"])
    == ["less than 800 g peas"]
}

test "a can of fixed cans doesn't scale" {
  method = "[2 x 400 g cans peas, fixed] [1 can of the peas] [the remaining peas]"
  expect rewritten(8, method) == "2 x 400 g cans peas 1 can of the peas the remaining peas (400 g)"
}
