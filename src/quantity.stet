// An amount with its unit: how to add, subtract and scale one, and how to write it for a cook.
import ./fraction { Fraction }
import ./rational { Rational }
import ./units { Unit }

// `size` is in grams, milliliters or things, whichever unit it's shown in.
pub data Quantity { size: Fraction, unit: Unit }

pub fn Quantity.new(number: Fraction, unit: Unit) -> Quantity {
  claim result.unit == unit and result.size.equals(number.n() * unit.hundredths, number.d() * 100)

  Quantity { size: number.times(unit.size()), unit }
}

// How many of its unit it is, which is the number that's printed.
pub fn Quantity.number(self) -> Fraction {
  claim result.equals(@size.n() * 100, @size.d() * @unit.hundredths)

  @size.over(@unit.size())
}

pub fn Quantity.is_like(self, other: Quantity) -> Bool {
  claim if result { @unit.kind == other.unit.kind }
  claim if @unit.kind == other.unit.kind and @unit.kind is not :count { result }

  @unit.measure() == other.unit.measure()
}

pub fn Quantity.times(self, factor: Fraction) -> Quantity {
  claim result.size.is_product(@size, factor) and result.unit == @unit

  Quantity { size: @size.times(factor), unit: @unit }
}

// Every caller has to prove that it isn't adding a weight to a volume.
pub fn Quantity.plus(self, other: Quantity) -> Quantity {
  proved require @is_like(other)
  claim result.size.is_sum(@size, other.size) and result.is_like(self)

  Quantity { size: @size.plus(other.size), unit: @unit.shared_with(other.unit) }
}

// Returns none if `other` is larger.
pub fn Quantity.minus(self, other: Quantity) -> Quantity? {
  proved require @is_like(other)
  claim (result is none) == other.size.is_above(@size)
  claim if result is some(rest) {
    rest.size.is_difference(@size, other.size) and rest.is_like(self)
  }

  Quantity { size: try @size.minus(other.size), unit: @unit.shared_with(other.unit) }
}

// Says whether a kitchen's scales, cups and spoons can measure this number of the unit.
fn is_handy(number: Fraction, unit: Unit) -> Bool {
  if unit.is_metric() {
    return not Fraction(1).exceeds(number) and number.is_whole_in(1000)
  }

  number.is_whole_in(marks_on(unit)) or (unit is :cup and number.is_whole_in(3))
}

table marks_on(unit: Unit) -> Int {
  :cup or :pound        => 4
  :tablespoon or :quart => 2
  else                  => 1
}

spec fn total_size(terms: [Quantity]) -> Rational {
  first = terms.first() else return rational.zero()
  rational.of(first.size).plus(total_size(terms[1..]))
}

// Splits it into quantities that can be measured.
fn Quantity.terms(self) -> List<Quantity> {
  // They add up to exactly the same, and a weight is never shown as a volume.
  claim total_size(result).is_value_of(@size)
  claim not result.is_empty() and every term in result { term.is_like(self) }

  number = @number()
  smaller = units.next_smaller(@unit) else return [self]
  if is_handy(number, @unit) { return [self] }

  marks = Fraction(marks_on(@unit))
  bulk = Quantity(number.times(marks).floor().over(marks), @unit)
  if @unit.is_metric() or bulk.size.is_zero() {
    return Quantity { size: copy @size, unit: smaller }.terms()
  }

  size = @size.minus(bulk.size) else panic("rounding down doesn't make a number larger")
  rest = Quantity { size, unit: smaller }
  more = rest.terms()
  proof rational.sum(rational.of(bulk.size), total_size(more), bulk.size, rest.size, @size)
  [bulk] + more
}

// A no-break space, so that a line never ends in the middle of "1 1/2 cups".
pub const glue = "\u{a0}"

pub fn Quantity.is_plural(self) -> Bool { @number().exceeds(Fraction(1)) }

fn Quantity.term_text(self) -> Text {
  number = @number()
  decimal = if @unit.is_metric() { number.decimal_text() } else { none }
  unit = if @is_plural() { @unit.many } else { @unit.one }
  "{decimal else number.mixed_text()} {unit}".trim_end().replace(" ", glue)
}

// Writes it as "62.5 g", or as "3/4 cup plus 2 tbsp" in place of 7/8 cup.
pub fn Quantity.text(self) -> Text { @terms().map(term => term.term_text()).join(" plus ") }

// Writes it with no "plus", however awkward the number.
pub fn Quantity.one_term_text(self) -> Text {
  if @terms() is [term] { term.term_text() } else { @term_text() }
}
