type Small = Int where 0 <= it <= 1000
type Positive = Int where 1 <= it <= 1000

expect Fraction(6, 4) == Fraction(3, 2)
expect Fraction(1, 3).times(Fraction(3)) == Fraction(1)
expect Fraction(1, 10).plus(Fraction(2, 10)) == Fraction(3, 10)
expect Fraction(1, 3).minus(Fraction(1, 2)) is none
expect Fraction(1, 2).minus(Fraction(1, 2)) == Fraction(0)
expect Fraction(7, 2).floor() == Fraction(3)

test "fractions are written as a cook would write them" {
  expect Fraction(0).mixed_text() == "0"
  expect Fraction(8, 4).mixed_text() == "2"
  expect Fraction(3, 4).mixed_text() == "3/4"
  expect Fraction(200, 3).mixed_text() == "66 2/3"
}

test "a decimal is only written if it's exact" {
  expect Fraction(0).decimal_text() == "0"
  expect Fraction(100).decimal_text() == "100"
  expect Fraction(125, 2).decimal_text() == "62.5"
  expect Fraction(1, 200).decimal_text() == "0.005"
  expect Fraction(1, 3).decimal_text() is none
  expect Fraction(1, 16).decimal_text() is none
}

test "numbers may outgrow a machine word" {
  huge = Fraction(Int.max_value())
  expect huge.times(huge).mixed_text() == "85070591730234615847396907784232501249"
}

test "each operation is undone by its opposite" (a: Small, b: Positive, c: Positive, d: Positive) {
  x = Fraction(a, b)
  y = Fraction(c, d)
  expect x.times(y).over(y) == x
  expect x.plus(y).minus(y) == x
  expect x.plus(y).exceeds(x)
}
