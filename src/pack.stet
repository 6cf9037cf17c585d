// A can, a bag or the like that holds a known weight or volume, and how many of them to buy.
import ./fraction { Fraction }
import ./quantity { Quantity, glue }
import ./units { Unit }

pub data Pack { holds: Quantity, kind: Unit } where not holds.size.is_zero()

pub const kinds: List<Unit> = [
  :can,
  :tin,
  :jar,
  :packet,
  :bag,
  :bottle,
  :box,
  :carton,
  :package,
  :tub,
]

pub fn Pack.contents_of(self, count: Fraction) -> Quantity { @holds.times(count) }

// How many packs the contents would fill, which may be a fraction.
pub fn Pack.count_in(self, contents: Fraction) -> Fraction { contents.over(@holds.size) }

pub fn Pack.count_to_buy(self, contents: Fraction) -> Fraction {
  // They're whole packs that hold enough, with less than one to spare.
  claim result.d() == 1
  claim result.n() * @holds.size.n() * contents.d() >= contents.n() * @holds.size.d()
  claim (result.n() - 1) * @holds.size.n() * contents.d() < contents.n() * @holds.size.d()

  count = @count_in(contents)
  whole = count.ceiling()
  proof rounded_up(whole.n(), count, @holds.size.n() * contents.d(), contents.n() * @holds.size.d())
  whole
}

// `one` and `all` are a pack's size and the contents, over a common denominator.
proof fn rounded_up(whole: Int, count: Fraction, one: Int, all: Int) {
  require one > 0, count.equals(all, one)
  require (whole - 1) * count.d() < count.n() <= whole * count.d()
  claim (whole - 1) * one < all <= whole * one

  mul_monotonic(count.n(), whole * count.d(), one)
}

// Writes a whole number of them, as "3 x 400 g cans".
pub fn Pack.text(self, count: Fraction) -> Text {
  kind = if count.exceeds(Fraction(1)) { @kind.many } else { @kind.one }
  "{count.mixed_text()}{glue}x{glue}{@holds.one_term_text()} {kind}"
}
