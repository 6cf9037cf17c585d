import ./card_helpers { unglued }

type Positive = Int where 1 <= it <= 2000

fn of(top: Int, bottom: Int, unit: Unit, kind: Unit = :can) -> Pack {
  Pack { holds: Quantity(Fraction(top, bottom), unit), kind }
}

fn shown(pack: Pack, count: Int) -> Text { unglued(pack.text(Fraction(count))) }

test "a size is worded as any amount is, but is never split" {
  expect shown(of(400, 1, :gram), 3) == "3 x 400 g cans"
  expect shown(of(29, 2, :ounce, :box), 1) == "1 x 14 1/2 oz box"
  expect shown(of(3, 4, :liter, :bottle), 2) == "2 x 750 ml bottles"
  expect shown(of(9, 8, :pound, :bag), 2) == "2 x 1 1/8 lb bags"
}

test "the count to buy is rounded up" (size: Positive, contents: Positive) {
  expect of(size, 1, :gram).count_to_buy(Fraction(contents)) == Fraction(contents.ceil_div(size))
  expect of(size, 1, :gram).count_to_buy(Fraction(size * contents)) == Fraction(contents)
}
