// The numbers that claims add up. They're never reduced or built, and share no code with Fraction.
import ./fraction { Fraction }

pub spec data Rational { n: Int, d: Int }

pub spec fn zero() -> Rational { Rational { n: 0, d: 1 } }
pub spec fn of(fraction: Fraction) -> Rational { Rational { n: fraction.n(), d: fraction.d() } }

spec fn Rational.equals(self, other: Rational) -> Bool {
  @d > 0 and other.d > 0 and @n * other.d == other.n * @d
}

pub spec fn Rational.is_value_of(self, fraction: Fraction) -> Bool {
  opaque
  @equals(of(fraction))
}

pub spec fn Rational.plus(self, other: Rational) -> Rational {
  opaque
  Rational { n: @n * other.d + other.n * @d, d: @d * other.d }
}

pub spec fn Rational.minus(self, other: Rational) -> Rational {
  opaque
  Rational { n: @n * other.d - other.n * @d, d: @d * other.d }
}

pub spec fn Rational.is_above(self, other: Rational) -> Bool {
  opaque
  @n * other.d > other.n * @d
}

pub spec fn Rational.is_zero(self) -> Bool { @n == 0 }

pub spec fn Rational.times(self, other: Rational) -> Rational {
  Rational { n: @n * other.n, d: @d * other.d }
}

// The lemmas say that Fraction's answers have the same values as these.

proof fn equal_through(x: Rational, middle: Rational, z: Rational) {
  require x.equals(middle), middle.equals(z)
  claim x.equals(z)
}

pub proof fn own_value(a: Fraction) { claim of(a).is_value_of(a) }

pub proof fn sum(x: Rational, y: Rational, a: Fraction, b: Fraction, total: Fraction) {
  require x.is_value_of(a), y.is_value_of(b), total.is_sum(a, b)
  claim x.plus(y).is_value_of(total)

  // Swap x for a, and then y for b.
  prove x.plus(y).equals(of(a).plus(y))
  prove of(a).plus(y).equals(of(a).plus(of(b)))

  equal_through(x.plus(y), of(a).plus(of(b)), of(total))
}

pub proof fn zero_plus(x: Rational, a: Fraction) {
  require x.is_value_of(a)
  claim zero().plus(x).is_value_of(a)
}

pub proof fn difference(x: Rational, y: Rational, a: Fraction, b: Fraction, rest: Fraction) {
  require x.is_value_of(a), y.is_value_of(b), rest.is_difference(a, b)
  claim x.minus(y).is_value_of(rest)

  // Swap x for a, and then y for b.
  prove x.minus(y).equals(of(a).minus(y))
  prove of(a).minus(y).equals(of(a).minus(of(b)))

  equal_through(x.minus(y), of(a).minus(of(b)), of(rest))
}

pub proof fn product(x: Rational, a: Fraction, factor: Fraction, scaled: Fraction) {
  require x.is_value_of(a), scaled.is_product(a, factor)
  claim x.times(of(factor)).is_value_of(scaled)

  equal_through(x.times(of(factor)), of(a).times(of(factor)), of(scaled))
}

pub proof fn order(x: Rational, y: Rational, a: Fraction, b: Fraction) {
  require x.is_value_of(a), y.is_value_of(b)
  claim x.is_above(y) == a.is_above(b)

  prove (x.n * y.d - y.n * x.d) * (a.d() * b.d()) == (a.n() * b.d() - b.n() * a.d()) * (x.d * y.d)
}

pub proof fn zeroes(x: Rational, a: Fraction) {
  require x.is_value_of(a)
  claim x.is_zero() == (a.n() == 0)
}

pub spec fn Rational.is_size(self) -> Bool { @n >= 0 and @d > 0 }
pub spec fn Rational.is_at_most(self, other: Rational) -> Bool { @n * other.d <= other.n * @d }

// Says whether it's at most `other`, once each has been multiplied by its weight.
pub spec fn Rational.is_at_most_by(self, weight: Int, other: Rational, other_weight: Int) -> Bool {
  opaque
  @n * other.d * weight <= other.n * @d * other_weight
}

// The lemmas below say what keeps two numbers in order. `p` is the weight of `x`, and `q` of `y`.

pub proof fn weighted(x: Rational, p: Int, y: Rational, q: Int) {
  require x.is_size(), y.is_size(), x.is_at_most(y), 0 < p <= q
  claim x.is_at_most_by(p, y, q)
}

pub proof fn unweighted(x: Rational, p: Int, y: Rational, q: Int) {
  require x.is_size(), y.is_size(), x.is_at_most_by(p, y, q), 0 <= q <= p, p > 0
  claim x.is_at_most(y)
}

pub proof fn signs_in_order(x: Rational, p: Int, y: Rational, q: Int) {
  require x.d > 0, y.d > 0, p > 0, q > 0
  claim if x.is_at_most_by(p, y, q) { (x.n < 0 or y.n >= 0) and (x.n <= 0 or y.n > 0) }
  claim if x.n == 0 and y.n >= 0 { x.is_at_most_by(p, y, q) }
}

pub proof fn product_in_order(x: Rational, p: Int, y: Rational, q: Int, factor: Rational) {
  require x.is_at_most_by(p, y, q), factor.is_size()
  claim x.times(factor).is_at_most_by(p, y.times(factor), q)
}

pub proof fn difference_in_order(
  x: Rational,
  more: Rational,
  p: Int,
  y: Rational,
  less: Rational,
  q: Int,
) {
  require x.d > 0, y.d > 0, more.d > 0, less.d > 0
  require x.is_at_most_by(p, y, q), less.is_at_most_by(q, more, p)
  claim x.minus(more).is_at_most_by(p, y.minus(less), q)
}

// Each loses the same share of itself.
pub proof fn rest_in_order(x: Rational, p: Int, y: Rational, q: Int, share: Rational) {
  require x.is_size(), y.is_size(), share.is_size(), x.is_at_most_by(p, y, q)
  claim x.times(share).is_above(x) == (x.n > 0 and share.n > share.d)
  claim y.times(share).is_above(y) == (y.n > 0 and share.n > share.d)
  claim if share.n <= share.d {
    x.minus(x.times(share)).is_at_most_by(p, y.minus(y.times(share)), q)
  }

  if share.n <= share.d {
    mul_monotonic(x.n * y.d * p, y.n * x.d * q, x.d * y.d * share.d * (share.d - share.n))
  }
}
