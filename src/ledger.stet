// What's left of each amount, by the rules in README.md and NOTES.md. Only claims use it.
import ./fraction { Fraction }
import ./mentions { Measured, Part, Portion, Supply }
import ./nouns
import ./pack { Pack }
import ./range { End }
import ./rational { Rational }
import ./treatments
import ./units { Measure }

// How much of an amount was measured, and how much of that is left.
pub spec data Level { total: Rational, left: Rational }

// One measured amount. The least is left if the cook measures the least and takes the most, and the
// reverse. If `is_exact` is false, there's less than a level says.
pub spec data Bowl {
  measure: Measure,
  is_fixed: Bool,
  pack: Pack?,
  least: Level,
  most: Level,
  is_exact: Bool,
}

pub spec fn Bowl.at(self, end: End) -> Level {
  if end is :least { @least } else { @most }
}

pub spec fn Bowl.of(amount: Measured, ratio: Fraction) -> Bowl {
  least = amount.size_at(ratio, :least)
  most = amount.size_at(ratio, :most)
  Bowl {
    measure: amount.range.unit.measure(),
    is_fixed: amount.is_fixed,
    pack: amount.pack,
    least: Level { total: least, left: least },
    most: Level { total: most, left: most },
    is_exact: true,
  }
}

// The size of a measured part, in its own measure. A part of a fixed amount doesn't scale.
pub spec fn part_size(amount: Measured, is_of_fixed: Bool, ratio: Fraction, end: End) -> Rational {
  if is_of_fixed { rational.of(amount.range.at(end).size) } else { amount.size_at(ratio, end) }
}

// What's taken from the level at `end`. Returns none if the portion is vague, or can't be compared
// with the amount.
pub spec fn Bowl.wanted(self, portion: Portion, ratio: Fraction, end: End) -> Rational? {
  level = @at(end)
  match portion {
    :share(share) => level.total.times(rational.of(share))
    :share_of_rest(share) => level.left.times(rational.of(share))
    :bare_fraction(share) if @measure != :count(:item) => level.total.times(rational.of(share))
    :bare_fraction(count) if @is_fixed => rational.of(count)
    :bare_fraction(count) => rational.of(count).times(rational.of(ratio))
    :amount(amount)
      if @pack is some(pack) and amount.range.unit == pack.kind => if pack.holds.unit.measure()
          != @measure {
            none
          } else {
            part_size(amount, @is_fixed, ratio, end.opposite()).times(rational.of(pack.holds.size))
          }
    :amount(amount) if amount.range.unit.measure() != @measure => none
    :amount(amount) => part_size(amount, @is_fixed, ratio, end.opposite())
    :vague => none
  }
}

pub spec fn Bowl.runs_out(self, portion: Portion, ratio: Fraction, end: End) -> Bool {
  left = @at(end).left
  if left.is_zero() { return true }
  wanted = @wanted(portion, ratio, end) else return false
  if @is_exact or portion is :share_of_rest(_) {
    wanted.is_above(left)
  } else {
    not left.is_above(wanted)
  }
}

// Whether a part is overuse whatever the cook chooses, or only for some choices.
pub spec type Risk = certain | possible

pub spec fn Bowl.risk_of(self, portion: Portion, ratio: Fraction) -> Risk? {
  if @runs_out(portion, ratio, :most) { return :certain }
  if @runs_out(portion, ratio, :least) { :possible } else { none }
}

pub spec fn Bowl.level_without(self, portion: Portion, ratio: Fraction, end: End) -> Level {
  level = @at(end)
  if @runs_out(portion, ratio, end) { return Level { ..level, left: rational.zero() } }
  wanted = @wanted(portion, ratio, end) else return level
  Level { ..level, left: level.left.minus(wanted) }
}

pub spec fn Bowl.without(self, portion: Portion, ratio: Fraction) -> Bowl {
  Bowl {
    ..self,
    least: @level_without(portion, ratio, :least),
    most: @level_without(portion, ratio, :most),
    is_exact: @is_exact and @wanted(portion, ratio, :most) is not none,
  }
}

pub spec data Label { key: Text, is_divided: Bool }

// `keys` has every name that was marked, with an amount or without. Each bowl has a label, at the
// same position.
pub spec data Ledger { keys: List<Text>, labels: List<Label>, bowls: List<Bowl> }

pub spec fn empty() -> Ledger { Ledger { keys: [], labels: [], bowls: [] } }

pub spec fn is_end_of(key: [u8], longer: [u8]) -> Bool {
  longer.size > key.size
    and longer[longer.size - key.size..] == key
    and longer[longer.size - key.size - 1] == ' '
}

// Says whether a part with this key may mean that ingredient. A whole name wins over longer ones.
pub spec fn Ledger.may_mean(self, key: Text, ingredient: Text) -> Bool {
  @keys.has(ingredient)
    and if @keys.has(key) { ingredient == key } else { is_end_of(key, ingredient) }
}

// The key that a part goes by. It leaves out a word such as "melted" only if nothing fits with it.
pub spec fn Ledger.key_of(self, part: Part) -> Text {
  key = nouns.key(part.name)
  if any known in @keys { @may_mean(key, known) } { return key }
  plain = treatments.name_without(part.name) else return key
  nouns.key(plain)
}

// Says whether an ingredient's parts come from this bowl. It has to be the latest that's marked as
// divided, or else the only one.
pub spec fn is_source(labels: [Label], at: Int, ingredient: Text) -> Bool {
  0 <= at < labels.size and labels[at].key == ingredient and every other, label in labels {
    if other != at and label.key == ingredient {
      labels[at].is_divided and (other < at or not label.is_divided)
    }
  }
}

// Says whether it was measured more than once, and never marked as divided.
pub spec fn has_several_amounts(labels: [Label], ingredient: Text) -> Bool {
  labels.count(label => label.key == ingredient) > 1
    and every label in labels { label.key != ingredient or not label.is_divided }
}

// Says whether a part could be of two ingredients, or of two amounts.
pub spec fn Ledger.is_unclear(self, part: Part) -> Bool {
  key = @key_of(part)
  any one in @keys {
    @may_mean(key, one)
      and (has_several_amounts(@labels, one)
        or any other in @keys { other != one and @may_mean(key, other) })
  }
}

// The position of the bowl that a part is taken from, if there is one.
pub spec fn Ledger.source_of(self, part: Part) -> Int? {
  key = @key_of(part)
  ingredient = try @keys.first_where(known => @may_mean(key, known))
  range_list(0, @bowls.size).first_where(at => is_source(@labels, at, ingredient))
}

pub spec fn Ledger.risk_of(self, part: Part, ratio: Fraction) -> Risk? {
  @bowls[try @source_of(part)].risk_of(part.portion, ratio)
}

pub spec fn Ledger.without(self, part: Part, ratio: Fraction) -> Ledger {
  at = @source_of(part) else return self
  Ledger { ..self, bowls: @bowls.with_item_at(at, @bowls[at].without(part.portion, ratio)) }
}

pub spec fn Ledger.with_supply(self, supply: Supply, ratio: Fraction) -> Ledger {
  key = nouns.key(supply.name)
  amount = supply.amount else return Ledger { ..self, keys: @keys + [key] }
  Ledger {
    keys: @keys + [key],
    labels: @labels + [Label { key, is_divided: supply.is_divided }],
    bowls: @bowls + [Bowl.of(amount, ratio)],
  }
}

pub proof fn source_found(ledger: Ledger, part: Part, at: Int) {
  require 0 <= at < ledger.labels.size, ledger.labels.size == ledger.bowls.size
  require is_source(ledger.labels, at, ledger.labels[at].key)
  require ledger.may_mean(ledger.key_of(part), ledger.labels[at].key)
  require every known in ledger.keys {
    if ledger.may_mean(ledger.key_of(part), known) { known == ledger.labels[at].key }
  }

  claim ledger.source_of(part) == at

  prove range_list(0, ledger.bowls.size)[at] == at
}
