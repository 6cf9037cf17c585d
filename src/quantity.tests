import ./card_helpers { unglued }

type Positive = Int where 1 <= it <= 2000

fn of(top: Int, bottom: Int, unit: Unit) -> Quantity { Quantity(Fraction(top, bottom), unit) }
fn shown(quantity: Quantity) -> Text { unglued(quantity.text()) }

test "a handy number keeps its unit" {
  expect shown(of(3, 2, :cup)) == "1 1/2 cups"
  expect shown(of(2, 3, :cup)) == "2/3 cup"
  expect shown(of(5, 4, :kilogram)) == "1.25 kg"
  expect shown(of(125, 2, :gram)) == "62.5 g"
  expect shown(of(200, 3, :gram)) == "66 2/3 g"
  expect shown(of(3, 2, :item)) == "1 1/2"
  expect shown(of(2, 1, :pinch)) == "2 pinches"
}

test "an awkward number moves to a smaller unit" {
  expect shown(of(1, 2, :kilogram)) == "500 g"
  expect shown(of(4, 3, :liter)) == "1333 1/3 ml"
  expect shown(of(1, 3, :tablespoon)) == "1 tsp"
  expect shown(of(7, 8, :cup)) == "3/4 cup plus 2 tbsp"
  expect shown(of(1, 12, :cup)) == "1 tbsp plus 1 tsp"
  expect shown(of(9, 8, :pound)) == "1 lb plus 2 oz"
}

test "different units of one kind are added and subtracted" {
  expect shown(of(1, 1, :kilogram).plus(of(250, 1, :gram))) == "1.25 kg"
  expect shown(of(2, 1, :ounce).plus(of(100, 1, :gram))) == "156.7 g"
  expect shown(of(1, 1, :cup).plus(of(100, 1, :milliliter))) == "340 ml"
  expect of(1, 1, :cup).minus(of(4, 1, :tablespoon)) == of(3, 4, :cup)
}

test "units have their kitchen sizes" {
  expect of(3, 1, :teaspoon).size == of(1, 1, :tablespoon).size
  expect of(2, 1, :tablespoon).size == of(1, 1, :fluid_ounce).size
  expect of(8, 1, :fluid_ounce).size == of(1, 1, :cup).size
  expect of(2, 1, :cup).size == of(1, 1, :pint).size
  expect of(2, 1, :pint).size == of(1, 1, :quart).size
  expect of(4, 1, :quart).size == of(1, 1, :gallon).size
  expect of(16, 1, :ounce).size == of(1, 1, :pound).size
  expect of(10, 1, :deciliter).size == of(1, 1, :liter).size
  expect of(100, 1, :centiliter).size == of(1000, 1, :milliliter).size
}

test "weights, volumes and different counts are unlike" {
  expect not of(1, 1, :gram).is_like(of(1, 1, :milliliter))
  expect not of(1, 1, :ounce).is_like(of(1, 1, :fluid_ounce))
  expect not of(1, 1, :clove).is_like(of(1, 1, :head))
}

test "what's shown adds up to the exact amount" (top: Positive, bottom: Positive, unit: Unit) {
  quantity = of(top, bottom, unit)
  var total = Fraction(0)
  for term in quantity.terms() {
    expect term.is_like(quantity) and not term.size.is_zero()
    total = total.plus(term.size)
  }

  expect total == quantity.size
}

expect Unit.named("teaspoons") == :teaspoon
expect Unit.named("eggs") is none
