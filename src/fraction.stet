// Exact fractions that are zero or more. They have no size limit, so no amount overflows or rounds.
import big { Nat }

// It's kept in lowest terms, so `==` compares values.
pub type Fraction { pub readonly top: Nat, pub readonly bottom: Nat }
  claim @bottom.value() > 0

pub Fraction is Equal

// The claims compare fractions by cross-multiplying, since a claim's own numbers are whole.
pub spec fn Fraction.n(self) -> Int { @top.value() }
pub spec fn Fraction.d(self) -> Int { @bottom.value() }
pub spec fn Fraction.equals(self, top: Int, bottom: Int) -> Bool { @n() * bottom == top * @d() }
pub spec fn Fraction.is_above(self, other: Fraction) -> Bool { @n() * other.d() > other.n() * @d() }

pub spec fn Fraction.is_sum(self, a: Fraction, b: Fraction) -> Bool {
  @equals(a.n() * b.d() + b.n() * a.d(), a.d() * b.d())
}

pub spec fn Fraction.is_difference(self, a: Fraction, b: Fraction) -> Bool {
  @equals(a.n() * b.d() - b.n() * a.d(), a.d() * b.d())
}

pub spec fn Fraction.is_product(self, a: Fraction, b: Fraction) -> Bool {
  @equals(a.n() * b.n(), a.d() * b.d())
}

// The library's `gcd` isn't proved, so its answer is checked here.
fn cancel(number: Nat, factor: Nat) -> Nat {
  claim result.value() * factor.value() == number.value()

  division = number.div_rem(factor) else panic("a common factor isn't zero")
  if not division.remainder.is_zero() { panic("a common factor leaves no remainder") }
  division.quotient
}

pub fn Fraction.reduced(take top: Nat, take bottom: Nat) -> Fraction {
  require not bottom.is_zero()
  claim result.equals(old top.value(), old bottom.value())

  if bottom.to_u64() == 1 { return Fraction { top, bottom } }
  factor = top.gcd(bottom)
  Fraction { top: cancel(top, factor), bottom: cancel(bottom, factor) }
}

pub fn Fraction.new(top: Int, bottom: Int = 1) -> Fraction {
  require top >= 0, bottom > 0
  claim result.equals(top, bottom)

  Fraction.reduced(Nat.from_u64(u64(top)), Nat.from_u64(u64(bottom)))
}

pub fn Fraction.whole(number: Nat) -> Fraction { Fraction.reduced(number, Nat.from_u64(1)) }

pub fn Fraction.is_zero(self) -> Bool { @top.is_zero() }

// Says whether it's strictly between 0 and 1.
pub fn Fraction.is_proper(self) -> Bool { not @is_zero() and @top.compare(@bottom) < 0 }

pub fn Fraction.exceeds(self, other: Fraction) -> Bool {
  claim result == @is_above(other)

  @top.mul(other.bottom).compare(other.top.mul(@bottom)) > 0
}

pub fn Fraction.plus(self, other: Fraction) -> Fraction {
  claim result.is_sum(self, other)

  Fraction.reduced(@top.mul(other.bottom).add(other.top.mul(@bottom)), @bottom.mul(other.bottom))
}

// Returns none if `other` is larger.
pub fn Fraction.minus(self, other: Fraction) -> Fraction? {
  claim (result is none) == other.is_above(self)
  claim if result is some(difference) { difference.is_difference(self, other) }

  top = try @top.mul(other.bottom).checked_sub(other.top.mul(@bottom))
  Fraction.reduced(top, @bottom.mul(other.bottom))
}

pub fn Fraction.times(self, other: Fraction) -> Fraction {
  claim result.is_product(self, other)

  Fraction.reduced(@top.mul(other.top), @bottom.mul(other.bottom))
}

pub fn Fraction.over(self, other: Fraction) -> Fraction {
  require not other.is_zero()
  claim result.equals(@n() * other.d(), @d() * other.n())

  Fraction.reduced(@top.mul(other.bottom), @bottom.mul(other.top))
}

fn Fraction.divided_out(self) -> big.NatDivision {
  @top.div_rem(@bottom) else panic("a denominator isn't zero")
}

pub fn Fraction.floor(self) -> Fraction { Fraction.whole(@divided_out().quotient) }

pub fn Fraction.ceiling(self) -> Fraction {
  claim result.d() == 1 and (result.n() - 1) * @d() < @n() <= result.n() * @d()

  one = Nat.from_u64(1)
  division = @divided_out()
  top = if division.remainder.is_zero() { division.quotient } else { division.quotient.add(one) }
  Fraction { top, bottom: one }
}

// Says whether it's a whole number of halves, thirds or whatever `parts` makes.
pub fn Fraction.is_whole_in(self, parts: Int) -> Bool {
  require parts > 0

  @times(Fraction(parts)).bottom == Nat.from_u64(1)
}

// Writes it as a cook would: 2, 3/4 or 1 1/2.
pub fn Fraction.mixed_text(self) -> Text {
  division = @divided_out()
  if division.remainder.is_zero() { return "{division.quotient}" }
  if division.quotient.is_zero() { return "{@top}/{@bottom}" }
  "{division.quotient} {division.remainder}/{@bottom}"
}

// Writes it as 62.5, or returns none if three decimal places can't hold it exactly.
pub fn Fraction.decimal_text(self) -> Text? {
  if not @is_whole_in(1000) { return none }
  digits = "{@times(Fraction(1000)).top}".pad_start(4, '0')
  point = digits.size - 3
  "{digits[..point]}.{digits[point..]}".without_trailing_zeros()
}
