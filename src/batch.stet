// One measured amount of an ingredient, and how much of it is left as parts are taken.
import ./fraction { Fraction }
import ./ledger { Bowl }
import ./mentions { Measured, Portion }
import ./quantity { Quantity }
import ./rational

// Once a part of unknown size has been taken, `is_exact` is false and there's less than `left`.
pub type Batch {
  pub readonly total: Quantity,
  pub readonly left: Quantity,
  pub readonly is_fixed: Bool,
  pub readonly is_exact: Bool = true,
}
  claim @left.is_like(@total)

pub spec fn Batch.matches(self, bowl: Bowl) -> Bool {
  bowl.measure == @total.unit.measure()
    and bowl.is_fixed == @is_fixed
    and bowl.total.is_value_of(@total.size)
    and bowl.left.is_value_of(@left.size)
    and bowl.is_exact == @is_exact
}

pub fn Batch.new(amount: Measured, ratio: Fraction) -> Batch {
  claim result.matches(Bowl.of(amount, ratio))
  claim result.total == amount.scaled(ratio) and result.left == result.total
  claim result.is_fixed == amount.is_fixed and result.is_exact

  total = amount.scaled(ratio)
  Batch { total, left: total, is_fixed: amount.is_fixed }
}

// How much a portion comes to, or none if it's vague.
pub fn Batch.wanted(self, portion: Portion, ratio: Fraction) -> Quantity? {
  claim match portion {
    :share(share) =>
      result is some(q) and q.size.is_product(@total.size, share) and q.is_like(@left)
    :share_of_rest(share) =>
      result is some(q) and q.size.is_product(@left.size, share) and q.is_like(@left)
    :bare_fraction(share) if @total.unit is not :item =>
      result is some(q) and q.size.is_product(@total.size, share) and q.is_like(@left)
    :bare_fraction(count) => result is some(q)
      and q.unit is :item
      and if @is_fixed { q.size == count } else { q.size.is_product(count, ratio) }
    :amount(amount) => result == if @is_fixed { amount.quantity } else { amount.scaled(ratio) }
    :vague => result is none
  }

  match portion {
    :share(share) => @total.times(share)
    :share_of_rest(share) => @left.times(share)
    // "The remaining 1/3 cheese" is a share, but "the remaining half lemon" is half of one.
    :bare_fraction(share) if @total.unit is not :item => @total.times(share)
    // If the whole doesn't grow, its parts mustn't either.
    :bare_fraction(count) => Quantity {
      size: if @is_fixed { count } else { count.times(ratio) },
      unit: :item,
    }
    :amount(amount) => if @is_fixed { amount.quantity } else { amount.scaled(ratio) }
    :vague => none
  }
}

pub type Outcome =
  | enough
  | too_much  // There was some left, but less than was wanted.
  | none_left
  | unlike  // A volume was wanted from a weight, say.

// If there's less than `left`, then even that much is too much. But a share of the rest is only
// taken from what's really there.
pub spec fn Batch.is_short_of(self, part: Quantity, is_of_rest: Bool) -> Bool {
  if @is_exact or is_of_rest {
    part.size.is_above(@left.size)
  } else {
    not @left.size.is_above(part.size)
  }
}

// All that taking `wanted` does, and how it turns out.
pub spec fn Batch.is_drawn_from(
  self,
  before: Batch,
  wanted: Quantity?,
  is_of_rest: Bool,
  outcome: Outcome,
) -> Bool {
  if @total != before.total or @is_fixed != before.is_fixed { return false }
  if before.left.size.n() == 0 {
    outcome is :none_left and self == before
  } else if wanted is some(part) and part.unit.measure() == before.total.unit.measure() {
    @is_exact == before.is_exact
      and if before.is_short_of(part, is_of_rest) {
        outcome is :too_much and @left.size.n() == 0
      } else {
        outcome is :enough and @left.size.is_difference(before.left.size, part.size)
      }
  } else {
    outcome is :enough | :unlike and @left == before.left and not @is_exact
  }
}

// Takes `wanted` from what's left. It's none for a part of unknown size.
pub fn Batch.draw(edit self, wanted: Quantity?, is_of_rest: Bool = false) -> Outcome {
  claim @is_drawn_from(old self, wanted, is_of_rest, result)
  claim @total == old @total and @is_fixed == old @is_fixed
  claim (result is :none_left) == (old @left.size).is_zero()

  // Taking a part never leaves more than there was.
  claim not @left.size.is_above(old @left.size)

  claim if wanted is some(part) and part.is_like(old @left) and not part.size.is_zero() {
    @is_exact == old @is_exact
      and if (old self).is_short_of(part, is_of_rest) {
        result is :too_much | :none_left and @left.size.is_zero()
      } else {
        result is :enough and @left.size.is_difference(old @left.size, part.size)
      }
  }

  // A volume is never taken from a weight, or the reverse.
  claim if wanted is some(part) and part.unit.kind != @total.unit.kind {
    @left == old @left and result is :unlike | :none_left
  }

  if @left.size.is_zero() { return :none_left }
  if wanted is some(part) and part.is_like(@left) {
    if @left.minus(part) is some(rest) and (@is_exact or is_of_rest or not rest.size.is_zero()) {
      @left = rest
      return :enough
    }

    @left = Quantity { size: Fraction(0), unit: @left.unit }
    return :too_much
  }

  @is_exact = false
  if wanted is none { :enough } else { :unlike }
}

pub proof fn wanted_as_in_bowl(
  batch: Batch,
  bowl: Bowl,
  portion: Portion,
  ratio: Fraction,
  wanted: Quantity?,
) {
  require batch.matches(bowl), batch.wanted(portion, ratio) == wanted
  claim match bowl.wanted(portion, ratio) {
    some(size) =>
      wanted is some(part) and part.unit.measure() == bowl.measure and size.is_value_of(part.size)
    none => wanted?.unit.measure() != bowl.measure
  }

  if wanted is some(part) {
    // Each kind of share is a product, of the total or of what's left.
    if portion is :share(share) {
      rational.product(bowl.total, batch.total.size, share, part.size)
    }

    if portion is :bare_fraction(share) and batch.total.unit is not :item {
      rational.product(bowl.total, batch.total.size, share, part.size)
    }

    if portion is :share_of_rest(share) {
      rational.product(bowl.left, batch.left.size, share, part.size)
    }

    rational.own_value(part.size)
  }
}

pub proof fn drawn_as_in_bowl(
  before: Batch,
  after: Batch,
  bowl: Bowl,
  portion: Portion,
  ratio: Fraction,
  wanted: Quantity?,
  outcome: Outcome,
) {
  require before.matches(bowl), before.wanted(portion, ratio) == wanted
  require after.is_drawn_from(before, wanted, portion is :share_of_rest(_), outcome)
  claim after.matches(bowl.without(portion, ratio))
  claim (outcome is :too_much | :none_left) == bowl.is_overused_by(portion, ratio)

  wanted_as_in_bowl(before, bowl, portion, ratio, wanted)
  rational.zeroes(bowl.left, before.left.size)
  prove if after.left.size.n() == 0 { rational.zero().is_value_of(after.left.size) }
  if bowl.wanted(portion, ratio) is some(size) and wanted is some(part) {
    rational.order(size, bowl.left, part.size, before.left.size)
    if outcome is :enough {
      rational.difference(bowl.left, size, before.left.size, part.size, after.left.size)
    }
  }
}
