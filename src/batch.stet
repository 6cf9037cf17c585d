// One measured amount of an ingredient, and how much of it is left as parts are taken.
import ./fraction { Fraction }
import ./mentions { Measured, Portion }
import ./quantity { Quantity }

// Once a part of unknown size has been taken, `is_exact` is false and there's less than `left`.
pub type Batch {
  pub readonly total: Quantity,
  pub readonly left: Quantity,
  pub readonly is_fixed: Bool,
  pub readonly is_exact: Bool = true,
}
  claim @left.is_like(@total)

pub fn Batch.new(amount: Measured, ratio: Fraction) -> Batch {
  claim result.total == amount.scaled(ratio) and result.left == result.total
  claim result.is_fixed == amount.is_fixed and result.is_exact

  total = amount.scaled(ratio)
  Batch { total, left: total, is_fixed: amount.is_fixed }
}

// How much a portion comes to, or none if it's vague.
pub fn Batch.wanted(self, portion: Portion, ratio: Fraction) -> Quantity? {
  claim match portion {
    :share(share) =>
      result is some(q) and q.size.is_product(@total.size, share) and q.is_like(@left)
    :share_of_rest(share) =>
      result is some(q) and q.size.is_product(@left.size, share) and q.is_like(@left)
    :amount(amount) => result == if @is_fixed { amount.quantity } else { amount.scaled(ratio) }
    :vague => result is none
  }

  match portion {
    :share(share) => @total.times(share)
    :share_of_rest(share) => @left.times(share)
    // If the whole doesn't grow, its parts mustn't either.
    :amount(amount) => if @is_fixed { amount.quantity } else { amount.scaled(ratio) }
    :vague => none
  }
}

pub type Outcome =
  | enough
  | too_much  // There was some left, but less than was wanted.
  | none_left
  | unlike  // A volume was wanted from a weight, say.

// If there's less than `left`, then even that much is too much. But a share of the rest is only
// taken from what's really there.
pub spec fn Batch.is_short_of(self, part: Quantity, is_of_rest: Bool) -> Bool {
  if @is_exact or is_of_rest {
    part.size.is_above(@left.size)
  } else {
    not @left.size.is_above(part.size)
  }
}

// Takes `wanted` from what's left. It's none for a part of unknown size.
pub fn Batch.draw(edit self, wanted: Quantity?, is_of_rest: Bool = false) -> Outcome {
  claim @total == old @total and @is_fixed == old @is_fixed
  claim (result is :none_left) == (old @left.size).is_zero()

  // Taking a part never leaves more than there was.
  claim not @left.size.is_above(old @left.size)

  claim if wanted is some(part) and part.is_like(old @left) and not part.size.is_zero() {
    @is_exact == old @is_exact
      and if (old self).is_short_of(part, is_of_rest) {
        result is :too_much | :none_left and @left.size.is_zero()
      } else {
        result is :enough and @left.size.is_difference(old @left.size, part.size)
      }
  }

  // A volume is never taken from a weight, or the reverse.
  claim if wanted is some(part) and part.unit.kind != @total.unit.kind {
    @left == old @left and result is :unlike | :none_left
  }

  if @left.size.is_zero() { return :none_left }
  if wanted is some(part) and part.is_like(@left) {
    if @left.minus(part) is some(rest) and (@is_exact or is_of_rest or not rest.size.is_zero()) {
      @left = rest
      return :enough
    }

    @left = Quantity { size: Fraction(0), unit: @left.unit }
    return :too_much
  }

  @is_exact = false
  if wanted is none { :enough } else { :unlike }
}
