// One measured amount of an ingredient, and how much of it is left as parts are taken.
import ./fraction { Fraction }
import ./ledger { Bowl, Risk }
import ./mentions { Measured, Portion }
import ./pack { Pack }
import ./quantity { Quantity }
import ./range { End, Range }
import ./rational

// Once a part of unknown size has been taken, `is_exact` is false and there's less than `left`.
pub type Batch {
  pub readonly total: Range,
  pub readonly left: Range,
  pub readonly is_fixed: Bool,
  pub readonly pack: Pack?,  // What it was measured in, if anything.
  pub readonly is_exact: Bool = true,
}
  claim @left.is_like(@total)

pub spec fn Batch.matches(self, bowl: Bowl) -> Bool {
  bowl.measure == @total.unit.measure()
    and bowl.is_fixed == @is_fixed
    and bowl.pack == @pack
    and bowl.least.total.is_value_of(@total.least)
    and bowl.most.total.is_value_of(@total.most)
    and bowl.least.left.is_value_of(@left.least)
    and bowl.most.left.is_value_of(@left.most)
    and bowl.is_exact == @is_exact
}

pub fn Batch.new(amount: Measured, ratio: Fraction) -> Batch {
  claim result.matches(Bowl.of(amount, ratio))
  claim result.total == amount.scaled(ratio) and result.left == result.total
  claim result.is_fixed == amount.is_fixed and result.is_exact

  total = amount.scaled(ratio)
  Batch { total, left: total, is_fixed: amount.is_fixed, pack: amount.pack }
}

// A measured part, scaled but still in its own unit.
pub fn Batch.scaled_part(self, amount: Measured, ratio: Fraction) -> Range {
  claim result.unit == amount.range.unit
  claim ledger.part_size(amount, @is_fixed, ratio, :least).is_value_of(result.least)
  claim ledger.part_size(amount, @is_fixed, ratio, :most).is_value_of(result.most)

  if @is_fixed { amount.range } else { amount.scaled(ratio) }
}

spec fn Batch.is_unpacked(self, part: Range, amount: Measured, ratio: Fraction) -> Bool {
  least = ledger.part_size(amount, @is_fixed, ratio, :least)
  most = ledger.part_size(amount, @is_fixed, ratio, :most)
  if @pack is some(pack) and amount.range.unit == pack.kind {
    part.unit == pack.holds.unit
      and least.times(rational.of(pack.holds.size)).is_value_of(part.least)
      and most.times(rational.of(pack.holds.size)).is_value_of(part.most)
  } else {
    part.unit == amount.range.unit and least.is_value_of(part.least) and most.is_value_of(part.most)
  }
}

// After cans of a known size, a part in cans is their contents.
fn Batch.unpacked(self, amount: Measured, ratio: Fraction) -> Range {
  claim @is_unpacked(result, amount, ratio)

  part = @scaled_part(amount, ratio)
  pack = @pack else return part
  if part.unit != pack.kind { return part }
  size = pack.holds.size
  contents = part.times(size)

  // Each end is a count, times what one pack holds.
  proof rational.product(
    ledger.part_size(amount, @is_fixed, ratio, :least),
    part.least,
    size,
    contents.least,
  )
  proof rational.product(
    ledger.part_size(amount, @is_fixed, ratio, :most),
    part.most,
    size,
    contents.most,
  )
  Range { ..contents, unit: pack.holds.unit }
}

pub spec fn Batch.comes_to(self, portion: Portion, ratio: Fraction, wanted: Range?) -> Bool {
  part = wanted else return portion is :vague
  match portion {
    :share(share) => part.is_product(@total, share)
    :share_of_rest(share) => part.is_product(@left, share)
    :bare_fraction(share) if @total.unit is not :item => part.is_product(@total, share)
    :bare_fraction(count) => part.unit is :item
      and part.least == part.most
      and if @is_fixed { part.most == count } else { part.most.is_product(count, ratio) }
    :amount(amount) => @is_unpacked(part, amount, ratio)
    :vague => false
  }
}

// How much a portion comes to, or none if it's vague.
pub fn Batch.wanted(self, portion: Portion, ratio: Fraction) -> Range? {
  claim @comes_to(portion, ratio, result)

  match portion {
    :share(share) => @total.times(share)
    :share_of_rest(share) => @left.times(share)
    // "The remaining 1/3 cheese" is a share, but "the remaining half lemon" is half of one.
    :bare_fraction(share) if @total.unit is not :item => @total.times(share)
    // If the whole doesn't grow, its parts mustn't either.
    :bare_fraction(count) =>
      Range.only(Quantity { size: if @is_fixed { count } else { count.times(ratio) }, unit: :item })
    :amount(amount) => @unpacked(amount, ratio)
    :vague => none
  }
}

// What a part's size depends on.
pub type Basis = measured | of_whole | of_rest

pub table basis_of(portion: Portion) -> Basis {
  :share(_) or :bare_fraction(_) => :of_whole
  :share_of_rest(_)              => :of_rest
  :amount(_) or :vague           => :measured
}

// The end of a part that's taken from this end of what's left. A measured part is chosen by itself,
// so the most of it leaves the least. But a share is only large if the amount was.
fn Basis.end_taken_from(self, end: End) -> End {
  if self is :measured { end.opposite() } else { end }
}

pub type Outcome =
  | enough
  | too_much  // There was some left, but less than was wanted.
  | none_left
  | may_run_out  // There's enough for some choices within the ranges, and not for others.
  | unlike       // A volume was wanted from a weight, say.

pub spec fn Outcome.risk(self) -> Risk? {
  match self {
    :too_much | :none_left => :certain
    :may_run_out => :possible
    :enough | :unlike => none
  }
}

// If there's less than `left`, then even that much is too much. But a share of the rest is only
// taken from what's really there.
pub spec fn Batch.is_short_of(self, part: Range, basis: Basis, end: End) -> Bool {
  left = @left.at(end).size
  taken = part.at(basis.end_taken_from(end)).size
  left.n() == 0
    or if @is_exact or basis is :of_rest { taken.is_above(left) } else { not left.is_above(taken) }
}

// Says whether `rest` is what `part` leaves at one end.
spec fn Batch.leaves(self, rest: Fraction, part: Range, basis: Basis, end: End) -> Bool {
  if @is_short_of(part, basis, end) { return rest.n() == 0 }
  rest.is_difference(@left.at(end).size, part.at(basis.end_taken_from(end)).size)
}

// All that taking `wanted` does, and how it turns out.
pub spec fn Batch.is_drawn_from(
  self,
  before: Batch,
  wanted: Range?,
  basis: Basis,
  outcome: Outcome,
) -> Bool {
  if @total != before.total or @is_fixed != before.is_fixed or @pack != before.pack { return false }
  if wanted is some(part) and part.unit.measure() == before.total.unit.measure() {
    @is_exact == before.is_exact
      and before.leaves(@left.least, part, basis, :least)
      and before.leaves(@left.most, part, basis, :most)
      and if before.is_short_of(part, basis, :most) {
        outcome is :too_much | :none_left
      } else if before.is_short_of(part, basis, :least) {
        outcome is :may_run_out
      } else {
        outcome is :enough
      }
  } else {
    @left == before.left
      and not @is_exact
      and if @left.most.n() == 0 {
        outcome is :none_left
      } else if @left.least.n() == 0 {
        outcome is :may_run_out
      } else {
        outcome is :enough | :unlike
      }
  }
}

// Returns what the part leaves at one end, or none if there isn't enough there.
fn Batch.rest_at(self, end: End, part: Range, basis: Basis) -> Fraction? {
  proved require part.is_like(@left)
  claim (result is none) == @is_short_of(part, basis, end)
  claim if result is some(rest) { @leaves(rest, part, basis, end) }

  left = @left.at(end)
  if left.size.is_zero() { return none }
  rest = try left.minus(part.at(basis.end_taken_from(end)))
  if @is_exact or basis is :of_rest or not rest.size.is_zero() { rest.size } else { none }
}

// Takes `wanted` from what's left. It's none for a part of unknown size.
pub fn Batch.draw(edit self, wanted: Range?, basis: Basis) -> Outcome {
  // This is the rule. All that it leaves open is which kind of overuse it is, which comes next.
  claim @is_drawn_from(old self, wanted, basis, result)
  claim (result is :none_left) == (old @left.most).is_zero()

  // The last two would catch a slip in the rule itself. A part never leaves more than there was.
  claim not @left.least.is_above(old @left.least) and not @left.most.is_above(old @left.most)

  // A volume is never taken from a weight, or the reverse.
  claim if wanted is some(part) and part.unit.kind != @total.unit.kind {
    @left == old @left and result is :unlike | :none_left | :may_run_out
  }

  was_empty = @left.most.is_zero()
  if wanted is some(part) and part.is_like(@left) {
    least = @rest_at(:least, part, basis)
    most = @rest_at(:most, part, basis)
    @left = Range {
      least: least else Fraction(0),
      most: most else Fraction(0),
      unit: @left.unit.shared_with(part.unit),
    }

    if was_empty { return :none_left }
    if most is none { return :too_much }
    return if least is none { :may_run_out } else { :enough }
  }

  @is_exact = false
  if was_empty { return :none_left }
  if @left.least.is_zero() { return :may_run_out }
  if wanted is none { :enough } else { :unlike }
}

pub proof fn wanted_as_in_bowl(
  batch: Batch,
  bowl: Bowl,
  portion: Portion,
  ratio: Fraction,
  wanted: Range?,
  end: End,
) {
  require batch.matches(bowl), batch.comes_to(portion, ratio, wanted)
  claim match bowl.wanted(portion, ratio, end) {
    some(size) => wanted is some(part)
      and part.unit.measure() == bowl.measure
      and size.is_value_of(part.at(basis_of(portion).end_taken_from(end)).size)
    none => wanted?.unit.measure() != bowl.measure
  }

  if wanted is some(part) {
    level = bowl.at(end)
    size = part.at(end).size

    // Each kind of share is a product, of the total or of what's left.
    if portion is :share(share) {
      rational.product(level.total, batch.total.at(end).size, share, size)
    }

    if portion is :bare_fraction(share) and batch.total.unit is not :item {
      rational.product(level.total, batch.total.at(end).size, share, size)
    }

    if portion is :share_of_rest(share) {
      rational.product(level.left, batch.left.at(end).size, share, size)
    }

    rational.own_value(part.least)
  }
}

proof fn drawn_as_in_level(
  before: Batch,
  after: Batch,
  bowl: Bowl,
  portion: Portion,
  ratio: Fraction,
  wanted: Range?,
  outcome: Outcome,
  end: End,
) {
  require before.matches(bowl), before.comes_to(portion, ratio, wanted)
  require after.is_drawn_from(before, wanted, basis_of(portion), outcome)
  claim bowl.level_without(portion, ratio, end).left.is_value_of(after.left.at(end).size)
  claim bowl.runs_out(portion, ratio, end)
    == if wanted is some(part) and part.unit.measure() == bowl.measure {
      before.is_short_of(part, basis_of(portion), end)
    } else {
      before.left.at(end).size.n() == 0
    }

  left = before.left.at(end).size
  rest = after.left.at(end).size
  wanted_as_in_bowl(before, bowl, portion, ratio, wanted, end)
  rational.zeroes(bowl.at(end).left, left)
  prove if rest.n() == 0 { rational.zero().is_value_of(rest) }
  if bowl.wanted(portion, ratio, end) is some(size) and wanted is some(part) {
    taken = part.at(basis_of(portion).end_taken_from(end)).size
    rational.order(size, bowl.at(end).left, taken, left)
    rational.order(bowl.at(end).left, size, left, taken)
    if not before.is_short_of(part, basis_of(portion), end) {
      rational.difference(bowl.at(end).left, size, left, taken, rest)
    }
  }
}

pub proof fn drawn_as_in_bowl(
  before: Batch,
  after: Batch,
  bowl: Bowl,
  portion: Portion,
  ratio: Fraction,
  wanted: Range?,
  outcome: Outcome,
) {
  require before.matches(bowl), before.comes_to(portion, ratio, wanted)
  require after.is_drawn_from(before, wanted, basis_of(portion), outcome)
  claim after.matches(bowl.without(portion, ratio))
  claim outcome.risk() == bowl.risk_of(portion, ratio)

  drawn_as_in_level(before, after, bowl, portion, ratio, wanted, outcome, :least)
  drawn_as_in_level(before, after, bowl, portion, ratio, wanted, outcome, :most)
}
