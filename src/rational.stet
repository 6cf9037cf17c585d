// The numbers that claims add up. They're never reduced or built, and share no code with Fraction.
import ./fraction { Fraction }

pub spec data Rational { n: Int, d: Int }

pub spec fn zero() -> Rational { Rational { n: 0, d: 1 } }
pub spec fn of(fraction: Fraction) -> Rational { Rational { n: fraction.n(), d: fraction.d() } }

spec fn Rational.equals(self, other: Rational) -> Bool {
  @d > 0 and other.d > 0 and @n * other.d == other.n * @d
}

pub spec fn Rational.is_value_of(self, fraction: Fraction) -> Bool {
  opaque
  @equals(of(fraction))
}

pub spec fn Rational.plus(self, other: Rational) -> Rational {
  opaque
  Rational { n: @n * other.d + other.n * @d, d: @d * other.d }
}

pub spec fn Rational.minus(self, other: Rational) -> Rational {
  opaque
  Rational { n: @n * other.d - other.n * @d, d: @d * other.d }
}

pub spec fn Rational.is_above(self, other: Rational) -> Bool {
  opaque
  @n * other.d > other.n * @d
}

pub spec fn Rational.is_zero(self) -> Bool { @n == 0 }

pub spec fn Rational.times(self, other: Rational) -> Rational {
  Rational { n: @n * other.n, d: @d * other.d }
}

// The lemmas say that Fraction's answers have the same values as these.

proof fn equal_through(x: Rational, middle: Rational, z: Rational) {
  require x.equals(middle), middle.equals(z)
  claim x.equals(z)
}

pub proof fn own_value(a: Fraction) { claim of(a).is_value_of(a) }

pub proof fn sum(x: Rational, y: Rational, a: Fraction, b: Fraction, total: Fraction) {
  require x.is_value_of(a), y.is_value_of(b), total.is_sum(a, b)
  claim x.plus(y).is_value_of(total)

  // Swap x for a, and then y for b.
  prove x.plus(y).equals(of(a).plus(y))
  prove of(a).plus(y).equals(of(a).plus(of(b)))

  equal_through(x.plus(y), of(a).plus(y), of(a).plus(of(b)))
  equal_through(x.plus(y), of(a).plus(of(b)), of(total))
}

pub proof fn zero_plus(x: Rational, a: Fraction) {
  require x.is_value_of(a)
  claim zero().plus(x).is_value_of(a)
}

pub proof fn difference(x: Rational, y: Rational, a: Fraction, b: Fraction, rest: Fraction) {
  require x.is_value_of(a), y.is_value_of(b), rest.is_difference(a, b)
  claim x.minus(y).is_value_of(rest)

  // Swap x for a, and then y for b.
  prove x.minus(y).equals(of(a).minus(y))
  prove of(a).minus(y).equals(of(a).minus(of(b)))

  equal_through(x.minus(y), of(a).minus(y), of(a).minus(of(b)))
  equal_through(x.minus(y), of(a).minus(of(b)), of(rest))
}

pub proof fn product(x: Rational, a: Fraction, factor: Fraction, scaled: Fraction) {
  require x.is_value_of(a), scaled.is_product(a, factor)
  claim x.times(of(factor)).is_value_of(scaled)

  equal_through(x.times(of(factor)), of(a).times(of(factor)), of(scaled))
}

pub proof fn order(x: Rational, y: Rational, a: Fraction, b: Fraction) {
  require x.is_value_of(a), y.is_value_of(b)
  claim x.is_above(y) == a.is_above(b)

  prove (x.n * y.d - y.n * x.d) * (a.d() * b.d()) == (a.n() * b.d() - b.n() * a.d()) * (x.d * y.d)
}

pub proof fn zeroes(x: Rational, a: Fraction) {
  require x.is_value_of(a)
  claim x.is_zero() == (a.n() == 0)
}
