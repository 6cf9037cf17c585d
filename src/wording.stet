// Words the amounts on the card.
import ./fraction { Fraction }
import ./mentions { Mention, Part, Supply }
import ./nouns
import ./pantry { Leftover, Trouble }
import ./quantity { Quantity }
import ./units { Unit }

// The name as it should follow the quantity: "egg" after 1, and "eggs" after 2.
pub fn name_after(quantity: Quantity, name: Str) -> Text {
  if quantity.unit is not :item { return name }

  // In "rounded tbsp flour" or "baker's dozen eggs", it's the unit or the dozen that's counted.
  var words = name.words().map(word => "{word}")
  for at in 1..min(nouns.main_length(words), words.size - 1) {
    word = words[at].lower_ascii()
    is_pound_cake = word == "pound" and nouns.key(words[at + 1]) == "cake"
    if (Unit.named(word) is none and word != "dozen") or is_pound_cake { continue }

    // An abbreviation such as "tbsp" has no plural.
    if units.is_abbreviation(word) { return name }
    words[at] = nouns.agreeing(words[at], quantity.is_plural())
    return words.join(" ")
  }

  nouns.agreeing(name, quantity.is_plural())
}

fn named(quantity: Quantity, name: Str) -> Text { "{quantity.text()} {name_after(quantity, name)}" }

pub fn leftover(left: Leftover) -> Text {
  "{if left.is_exact { "" } else { "less than " }}{named(left.quantity, left.name)}"
}

// An amount that scaling doesn't change keeps its author's words.
pub fn supply(mention: Mention, supplied: Supply, ratio: Fraction) -> Text {
  claim if supplied.amount is some(amount) and amount.is_fixed { result == mention.written }

  amount = supplied.amount else return mention.written
  scaled = amount.scaled(ratio)
  if scaled == amount.quantity { return mention.written }
  "{scaled.text()} {if mention.has_of { "of " } else { "" }}{name_after(scaled, supplied.name)}"
}

// `taken` is how much the part comes to, if that's known.
pub fn part(mention: Mention, wanted: Part, taken: Quantity?) -> Text {
  quantity = taken else return mention.written
  if wanted.portion is :bare_fraction(count) and quantity.unit is :item {
    return if quantity.size == count { mention.written } else { named(quantity, wanted.name) }
  }

  :amount(amount) = wanted.portion else return "{mention.written} ({quantity.text()})"
  if quantity == amount.quantity { return mention.written }

  // Half an egg mustn't be "1/2 of the eggs", which is a share of them all.
  if quantity.unit is :item and quantity.number().is_proper() {
    return named(quantity, wanted.name)
  }

  "{quantity.text()} of the {wanted.name}"
}

pub fn warning(step: Int, name: Str, trouble: Trouble) -> Text {
  match trouble {
    :too_much(wanted, left) => {
      only = if left.is_exact { "only" } else { "less than" }
      "Step {step} overuses the {name}: it takes {wanted.text()}, with {only} {left.quantity.text()} left."
    }
    :none_left => "Step {step} overuses the {name}: there's none left."
    :unlike(wanted, total) => "Step {step} takes {wanted.text()} of the {name} from {total.text()}. Those can't be compared, so what's left isn't known."
    :unlisted => "Step {step} uses the {name}, but no earlier mark lists any."
    :nothing_taken_yet =>
      "Step {step} uses the remaining {name}, but no earlier mark takes any of it."
  }
}

pub fn unused(left: Leftover) -> Text { "Never used: {leftover(left)}." }
