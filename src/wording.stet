// Words the amounts on the card.
import ./fraction { Fraction }
import ./mentions { Measured, Mention, Part, Supply }
import ./nouns { Noun }
import ./pantry { Leftover, Trouble }
import ./range { Range }
import ./shopping { Item }
import ./treatments

// The name as it should follow the amount: "egg" after 1, and "eggs" after 2.
fn name_after(range: Range, name: Noun) -> Text {
  if range.unit is :item { name.agreeing(range.is_plural()) } else { name.text }
}

// Says whether a phrase has the word that a part's name begins with, if that says what's been done.
spec fn keeps_treatment(phrase: Str, name: Str) -> Bool {
  opaque
  treatments.name_without(name) is none or phrase.contains(" {name.cut(' ').0} ")
}

// The word for what's been done to a part is never made plural, even where the rest of its name
// looks like an aside, as in "sliced red".
fn counted_part(range: Range, name: Noun) -> Text {
  claim keeps_treatment(result, name.text)

  agreed = name_after(range, name)
  word = name.text.cut(' ').0
  amount = range.text()
  if treatments.name_without(name.text) is some(rest) and not agreed.starts_with("{word} ") {
    return "{amount} {word} {name_after(range, Noun { text: rest })}"
  }

  phrase = "{amount} {agreed}"
  prove if agreed.starts_with("{word} ") { appears_at(phrase, " {word} ", amount.size) }
  phrase
}

fn measured_part(amount: Str, name: Str) -> Text {
  claim keeps_treatment(result, name)

  phrase = "{amount} of the {name}"
  prove if name.cut(' ') is (word, some(_)) { appears_at(phrase, " {word} ", amount.size + 7) }
  phrase
}

fn upper_limit(range: Range) -> Text { "less than {range.at(:most).text()}" }

pub fn leftover(left: Leftover) -> Text {
  amount = if left.is_exact { left.range.text() } else { upper_limit(left.range) }
  "{amount} {name_after(left.range, left.name)}"
}

// The words after an item's amount on the list.
pub fn listed_name(item: Item) -> Text {
  total = item.total else return item.name.text
  name = name_after(total, item.name)
  pack = item.pack else return name
  "{name} (buy {pack.text(pack.count_to_buy(total.most))})"
}

// Packs are counted if they come out whole. Otherwise it's their contents that are given.
fn rescaled(amount: Measured, scaled: Range) -> Text {
  pack = amount.pack else return scaled.text()
  count = pack.count_in(scaled.most)
  if count.is_whole_in(1) { pack.text(count) } else { scaled.text() }
}

// An amount that scaling doesn't change keeps its author's words.
pub fn supply(mention: Mention, supplied: Supply, ratio: Fraction) -> Text {
  claim if supplied.amount is some(amount) and amount.is_fixed { result == mention.written }

  amount = supplied.amount else return mention.written
  scaled = amount.scaled(ratio)
  if scaled == amount.range { return mention.written }
  name = name_after(scaled, supplied.noun())
  "{rescaled(amount, scaled)} {if mention.has_of { "of " } else { "" }}{name}"
}

// `taken` is how much the part comes to, if that's known.
pub fn part(mention: Mention, wanted: Part, taken: Range?) -> Text {
  // Rewording a part never loses or changes the word for what's been done to it.
  claim result.starts_with(mention.written) or keeps_treatment(result, wanted.name)

  range = taken else return mention.written
  if wanted.portion is :bare_fraction(count) and range.unit is :item {
    return if range.most == count {
      mention.written
    } else {
      counted_part(range, Noun { text: wanted.name })
    }
  }

  :amount(amount) = wanted.portion else return "{mention.written} ({range.text()})"
  if range == amount.range { return mention.written }

  // Half an egg mustn't be "1/2 of the eggs", which is a share of them all.
  if range.unit is :item and range.least.is_proper() {
    return counted_part(range, amount.noun(wanted.name))
  }

  measured_part(rescaled(amount, range), wanted.name)
}

pub fn warning(step: Int, name: Str, trouble: Trouble) -> Text {
  match trouble {
    :too_much(wanted, left) => {
      only = if left.is_exact { "only {left.range.text()}" } else { upper_limit(left.range) }
      "Step {step} overuses the {name}: it takes {wanted.text()}, with {only} left."
    }
    :none_left => "Step {step} overuses the {name}: there's none left."
    :may_run_out => "Step {step} may overuse the {name}, depending on the amounts chosen."
    :unlike(wanted, total) => "Step {step} takes {wanted.text()} of the {name} from {total.text()}. Those can't be compared, so what's left isn't known."
    :unlisted => "Step {step} uses the {name}, but no earlier mark lists any."
    :nothing_taken_yet =>
      "Step {step} uses the remaining {name}, but no earlier mark takes any of it."
  }
}

pub fn unused(left: Leftover) -> Text { "Never used: {leftover(left)}." }
