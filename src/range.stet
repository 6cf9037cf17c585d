// The least and the most that an amount may be. For a single amount, they're the same.
import ./fraction { Fraction }
import ./quantity { Quantity }
import ./units { Unit }

pub type End = least | most

pub table End.opposite(self) -> End {
  :least => :most
  :most  => :least
}

// Its ends are sizes, as a Quantity's is.
pub data Range { least: Fraction, most: Fraction, unit: Unit }

pub fn Range.only(quantity: Quantity) -> Range {
  Range { least: quantity.size, most: quantity.size, unit: quantity.unit }
}

pub fn Range.at(self, end: End) -> Quantity {
  Quantity { size: if end is :least { @least } else { @most }, unit: @unit }
}

pub fn Range.is_single(self) -> Bool { @least == @most }
pub fn Range.is_like(self, other: Range) -> Bool { @at(:most).is_like(other.at(:most)) }

pub spec fn Range.is_product(self, range: Range, factor: Fraction) -> Bool {
  @least.is_product(range.least, factor)
    and @most.is_product(range.most, factor)
    and @unit == range.unit
}

pub fn Range.times(self, factor: Fraction) -> Range {
  claim result.is_product(self, factor)

  most = @at(:most).times(factor)
  if @is_single() { return Range.only(most) }
  Range { least: @least.times(factor), most: most.size, unit: @unit }
}

pub fn Range.plus(self, other: Range) -> Range {
  proved require @is_like(other)
  claim result.least.is_sum(@least, other.least) and result.most.is_sum(@most, other.most)
  claim result.is_like(self)

  most = @at(:most).plus(other.at(:most))
  Range { least: @least.plus(other.least), most: most.size, unit: most.unit }
}

pub fn Range.is_plural(self) -> Bool { @at(:most).is_plural() }

// Writes it as "50 ml", "50 ml to 100 ml" or "up to 100 ml".
pub fn Range.text(self) -> Text {
  most = @at(:most).text()
  if @is_single() { return most }
  if @least.is_zero() { "up to {most}" } else { "{@at(:least).text()} to {most}" }
}
