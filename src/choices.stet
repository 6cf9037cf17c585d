// Proves that the card is right for every choice of amounts within its ranges, though it only
// follows the two extremes. Only proofs use it.
import ./expected { Overuse, Progress }
import ./fraction { Fraction }
import ./ledger { Bowl, Ledger, Level }
import ./mentions { Meaning, Measured, Portion }
import ./range { End }
import ./rational { Rational }
import ./recipe { Piece, Step }

// Says whether it's one amount from within the other's range, and the same in all else.
spec fn is_amount_from(chosen: Measured, written: Measured) -> Bool {
  size = chosen.range.most
  chosen.range.least == size
    and written.range.least.n() > 0
    and not written.range.least.is_above(size)
    and not size.is_above(written.range.most)
    and chosen.range.unit == written.range.unit
    and chosen.is_fixed == written.is_fixed
    and chosen.pack == written.pack
}

spec fn is_portion_from(chosen: Portion, written: Portion) -> Bool {
  :amount(range) = written else return chosen == written
  chosen is :amount(amount) and is_amount_from(amount, range)
}

spec fn is_meaning_from(chosen: Meaning, written: Meaning) -> Bool {
  match written {
    :supply(supply) => chosen is :supply(measured)
      and measured.name == supply.name
      and measured.is_divided == supply.is_divided
      and match supply.amount {
        some(range) => measured.amount is some(amount) and is_amount_from(amount, range)
        none => measured.amount is none
      }
    :part(part) => chosen is :part(taken)
      and taken.name == part.name
      and is_portion_from(taken.portion, part.portion)
  }
}

spec fn is_piece_from(chosen: Piece, written: Piece) -> Bool {
  opaque
  :ingredient(mark) = written else return chosen is not :ingredient(_)
  chosen is :ingredient(made) and is_meaning_from(made.mention.meaning, mark.mention.meaning)
}

spec fn is_step_from(chosen: [Piece], written: [Piece]) -> Bool {
  chosen.size == written.size and every at, piece in chosen { is_piece_from(piece, written[at]) }
}

// Says whether `chosen` is the recipe as a cook might make it, with one amount for each range.
spec fn is_choice_from(chosen: [Step], written: [Step]) -> Bool {
  chosen.size == written.size
    and every at, step in chosen { is_step_from(step.pieces, written[at].pieces) }
}

// Says whether the cook's one level is between the least and the most that the card follows.
spec fn is_bowl_within(cook: Bowl, card: Bowl) -> Bool {
  opaque
  is_alike(cook, card)
    and cook.least == cook.most
    and is_no_fuller(card.least, cook.least)
    and is_no_fuller(cook.most, card.most)
}

spec fn is_alike(a: Bowl, b: Bowl) -> Bool {
  a.measure == b.measure
    and a.is_fixed == b.is_fixed
    and a.pack == b.pack
    and a.is_exact == b.is_exact
}

// Having less left isn't enough, since a share of a smaller total takes less too. So it must have
// begun with no more, and have no greater a proportion of that left.
spec fn is_no_fuller(a: Level, b: Level) -> Bool {
  a.total.is_size()
    and b.total.is_size()
    and a.left.is_size()
    and b.left.is_size()
    and not a.total.is_zero()
    and a.total.is_at_most(b.total)
    and a.left.is_at_most_by(weight(a, b), b.left, weight(b, a))
}

// Multiplying each level's amounts by its weight brings their totals to the same size.
spec fn weight(level: Level, other: Level) -> Int { level.total.d * other.total.n }

spec fn is_within(cook: Progress, card: Progress) -> Bool {
  cook.ledger.keys == card.ledger.keys
    and cook.ledger.labels == card.ledger.labels
    and cook.ledger.bowls.size == card.ledger.bowls.size
    and (every at, bowl in cook.ledger.bowls { is_bowl_within(bowl, card.ledger.bowls[at]) })
    and is_warned(cook.overuses, card.overuses)
}

// The cook never runs out without a warning, and does run out wherever the card is sure of it.
spec fn is_warned(cook: [Overuse], card: [Overuse]) -> Bool {
  (every overuse in cook {
    card.has(overuse) or card.has(Overuse { ..overuse, risk: :possible })
  }) and every overuse in card { overuse.risk != :certain or cook.has(overuse) }
}

// `card` is what Card.new is proved to report. The steps may be any number of a recipe's first
// ones.
pub proof fn whatever_is_chosen(chosen: [Step], written: [Step], ratio: Fraction) {
  require is_choice_from(chosen, written), ratio.n() > 0

  spec cook = expected.after_steps(chosen, ratio)
  spec card = expected.after_steps(written, ratio)
  claim is_warned(cook.overuses, card.overuses)

  // What's left of each amount is within what the card says.
  claim cook.ledger.labels == card.ledger.labels
    and cook.ledger.bowls.size == card.ledger.bowls.size
  claim every at, bowl in card.ledger.bowls {
    bowl.least.left.is_at_most(cook.ledger.bowls[at].least.left)
      and cook.ledger.bowls[at].most.left.is_at_most(bowl.most.left)
  }

  steps_within(chosen, written, ratio)
  prove every at, bowl in card.ledger.bowls {
    bowl.least.left.is_at_most(cook.ledger.bowls[at].least.left)
      and cook.ledger.bowls[at].most.left.is_at_most(bowl.most.left)
  } by {
    left_within(cook.ledger.bowls[at], bowl)
  }
}

proof fn left_within(cook: Bowl, card: Bowl) {
  require is_bowl_within(cook, card)
  claim card.least.left.is_at_most(cook.least.left) and cook.most.left.is_at_most(card.most.left)

  // No greater a proportion, of no greater a total, is no more.
  rational.unweighted(
    card.least.left,
    weight(card.least, cook.least),
    cook.least.left,
    weight(cook.least, card.least),
  )
  rational.unweighted(
    cook.most.left,
    weight(cook.most, card.most),
    card.most.left,
    weight(card.most, cook.most),
  )
}

proof fn steps_within(chosen: [Step], written: [Step], ratio: Fraction) {
  require is_choice_from(chosen, written), ratio.n() > 0
  claim is_within(expected.after_steps(chosen, ratio), expected.after_steps(written, ratio))

  if not written.is_empty() {
    last = written.size - 1
    steps_within(chosen[..last], written[..last], ratio)
    cook = expected.after_steps(chosen[..last], ratio)
    card = expected.after_steps(written[..last], ratio)
    pieces_within(cook, card, chosen[last].pieces, written[last].pieces, written.size, ratio)
  }
}

proof fn pieces_within(
  cook: Progress,
  card: Progress,
  chosen: [Piece],
  written: [Piece],
  step: Int,
  ratio: Fraction,
) {
  require is_within(cook, card), is_step_from(chosen, written), ratio.n() > 0
  claim is_within(cook.after_pieces(chosen, step, ratio), card.after_pieces(written, step, ratio))

  if not written.is_empty() {
    last = written.size - 1
    pieces_within(cook, card, chosen[..last], written[..last], step, ratio)
    piece_within(
      cook.after_pieces(chosen[..last], step, ratio),
      card.after_pieces(written[..last], step, ratio),
      chosen[last],
      written[last],
      step,
      ratio,
    )
  }
}

proof fn piece_within(
  cook: Progress,
  card: Progress,
  chosen: Piece,
  written: Piece,
  step: Int,
  ratio: Fraction,
) {
  require is_within(cook, card), is_piece_from(chosen, written), ratio.n() > 0
  claim is_within(cook.after_piece(chosen, step, ratio), card.after_piece(written, step, ratio))

  if chosen is :ingredient(made) and written is :ingredient(mark) {
    if made.mention.meaning is :supply(measured) and mark.mention.meaning is :supply(supply) {
      if measured.amount is some(amount) and supply.amount is some(range) {
        measured_within(amount, range, ratio)
      }
    }

    if made.mention.meaning is :part(taken) and mark.mention.meaning is :part(part) {
      if card.ledger.source_of(part) is some(at) {
        taken_within(
          cook.ledger.bowls[at],
          card.ledger.bowls[at],
          taken.portion,
          part.portion,
          ratio,
        )
      }
    }
  }
}

proof fn sizes_within(chosen: Measured, written: Measured, is_of_fixed: Bool, ratio: Fraction) {
  require is_amount_from(chosen, written), ratio.n() > 0

  spec size = ledger.part_size(chosen, is_of_fixed, ratio, :most)
  spec least = ledger.part_size(written, is_of_fixed, ratio, :least)
  spec most = ledger.part_size(written, is_of_fixed, ratio, :most)
  claim size == ledger.part_size(chosen, is_of_fixed, ratio, :least)
  claim least.is_size() and size.is_size() and most.is_size() and least.n > 0 and size.n > 0
  claim least.is_at_most(size) and size.is_at_most(most)

  rational.product_in_order(
    rational.of(written.range.least),
    1,
    rational.of(chosen.range.most),
    1,
    rational.of(ratio),
  )
  rational.product_in_order(
    rational.of(chosen.range.most),
    1,
    rational.of(written.range.most),
    1,
    rational.of(ratio),
  )
}

proof fn measured_within(chosen: Measured, written: Measured, ratio: Fraction) {
  require is_amount_from(chosen, written), ratio.n() > 0
  claim is_bowl_within(Bowl.of(chosen, ratio), Bowl.of(written, ratio))

  sizes_within(chosen, written, false, ratio)
}

proof fn taken_within(cook: Bowl, card: Bowl, chosen: Portion, written: Portion, ratio: Fraction) {
  require is_bowl_within(cook, card), is_portion_from(chosen, written), ratio.n() > 0
  claim is_bowl_within(cook.without(chosen, ratio), card.without(written, ratio))
  claim cook.risk_of(chosen, ratio) != :possible
  claim if cook.risk_of(chosen, ratio) is not none { card.risk_of(written, ratio) is not none }
  claim if card.risk_of(written, ratio) == :certain { cook.risk_of(chosen, ratio) == :certain }

  if chosen is :amount(amount) and written is :amount(range) {
    sizes_within(amount, range, card.is_fixed, ratio)
  }

  stays_no_fuller(card, written, cook, chosen, ratio, :least)
  stays_no_fuller(cook, chosen, card, written, ratio, :most)
}

// Says whether the portions are the same, except that the first may measure out more.
spec fn takes_no_less(
  a: Portion,
  b: Portion,
  is_of_fixed: Bool,
  ratio: Fraction,
  end: End,
) -> Bool {
  :amount(larger) = a else return a == b
  :amount(smaller) = b else return false
  more = ledger.part_size(larger, is_of_fixed, ratio, end.opposite())
  less = ledger.part_size(smaller, is_of_fixed, ratio, end.opposite())
  larger.range.unit == smaller.range.unit
    and less.is_size()
    and more.is_size()
    and less.is_at_most(more)
}

// Any part but a share of the rest takes at least as great a proportion from the smaller total.
proof fn takes_no_less_by_weight(
  a: Bowl,
  from_a: Portion,
  b: Bowl,
  from_b: Portion,
  ratio: Fraction,
  end: End,
) {
  require is_alike(a, b),
    is_no_fuller(a.at(end), b.at(end)),
    takes_no_less(from_a, from_b, a.is_fixed, ratio, end)
  require from_a is not :share_of_rest(_)
  claim match a.wanted(from_a, ratio, end) {
    some(more) => b.wanted(from_b, ratio, end) is some(less)
      and less.is_size()
      and more.is_size()
      and less.is_at_most_by(weight(b.at(end), a.at(end)), more, weight(a.at(end), b.at(end)))
    none => b.wanted(from_b, ratio, end) is none
  }

  (p, q) = (weight(a.at(end), b.at(end)), weight(b.at(end), a.at(end)))
  if from_a is :share(share) | :bare_fraction(share) {
    rational.product_in_order(b.at(end).total, q, a.at(end).total, p, rational.of(share))
  }

  if from_a is :amount(larger) and from_b is :amount(smaller) and a.pack is some(pack) {
    more = ledger.part_size(larger, a.is_fixed, ratio, end.opposite())
    less = ledger.part_size(smaller, a.is_fixed, ratio, end.opposite())
    rational.product_in_order(less, 1, more, 1, rational.of(pack.holds.size))
  }

  if a.wanted(from_a, ratio, end) is some(more) and b.wanted(from_b, ratio, end) is some(less) {
    if less.is_size() and more.is_size() and less.is_at_most(more) {
      rational.weighted(less, q, more, p)
    }
  }
}

// The emptier level stays so, and runs out whenever the fuller one does.
proof fn stays_no_fuller(
  a: Bowl,
  from_a: Portion,
  b: Bowl,
  from_b: Portion,
  ratio: Fraction,
  end: End,
) {
  require is_alike(a, b),
    is_no_fuller(a.at(end), b.at(end)),
    takes_no_less(from_a, from_b, a.is_fixed, ratio, end)
  claim is_no_fuller(a.level_without(from_a, ratio, end), b.level_without(from_b, ratio, end))
  claim if b.runs_out(from_b, ratio, end) { a.runs_out(from_a, ratio, end) }
  claim (a.wanted(from_a, ratio, end) is none) == (b.wanted(from_b, ratio, end) is none)

  (x, y) = (a.at(end).left, b.at(end).left)
  (p, q) = (weight(a.at(end), b.at(end)), weight(b.at(end), a.at(end)))
  rational.signs_in_order(x, p, y, q)
  if from_a is not :share_of_rest(_) { takes_no_less_by_weight(a, from_a, b, from_b, ratio, end) }
  if a.wanted(from_a, ratio, end) is some(more) and b.wanted(from_b, ratio, end) is some(less) {
    if from_a is :share_of_rest(share) {
      rational.rest_in_order(x, p, y, q, rational.of(share))
    } else {
      rational.difference_in_order(x, more, p, y, less, q)
      rational.signs_in_order(x.minus(more), p, y.minus(less), q)
    }
  }
}
