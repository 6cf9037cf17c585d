import ./card_helpers { unglued }

fn of(least: Int, most: Int, unit: Unit) -> Range {
  Range { least: Fraction(least), most: Fraction(most), unit: unit }.times(unit.size())
}

fn shown(range: Range) -> Text { unglued(range.text()) }

test "each end is worded as an amount of its own" {
  expect shown(of(2, 3, :tablespoon).times(Fraction(3, 2))) == "3 tbsp to 4 1/2 tbsp"
  expect shown(of(1, 3, :kilogram).times(Fraction(1, 2))) == "500 g to 1.5 kg"
  expect shown(of(1, 2, :clove)) == "1 clove to 2 cloves"
}

test "equal ends are one amount, and a least of nothing isn't given" {
  expect shown(of(50, 50, :milliliter)) == "50 ml"
  expect shown(of(0, 50, :milliliter)) == "up to 50 ml"
}

test "the lower ends are added, and the upper ends" {
  expect shown(of(1, 2, :cup).plus(of(10, 30, :milliliter))) == "250 ml to 510 ml"
}
