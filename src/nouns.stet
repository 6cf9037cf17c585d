// English singulars and plurals, so that "1 egg" doubles to "2 eggs" and both name one ingredient.
import unicode
import ./units { Unit }

// The kitchen words that the rules below would get wrong, in one direction or the other.
const irregular: List<(Text, Text)> = [
  ("bayleaf", "bayleaves"),
  ("blondie", "blondies"),
  ("brioche", "brioches"),
  ("brownie", "brownies"),
  ("chili", "chilies"),
  ("chilli", "chillies"),
  ("cookie", "cookies"),
  ("fish", "fish"),
  ("ganache", "ganaches"),
  ("goose", "geese"),
  ("half", "halves"),
  ("leaf", "leaves"),
  ("loaf", "loaves"),
  ("mango", "mangoes"),
  ("meatloaf", "meatloaves"),
  ("mousse", "mousses"),
  ("octopus", "octopuses"),
  ("pie", "pies"),
  ("potato", "potatoes"),
  ("quiche", "quiches"),
  ("salmon", "salmon"),
  ("shrimp", "shrimp"),
  ("smoothie", "smoothies"),
  ("squid", "squid"),
  ("tiramisu", "tiramisus"),
  ("tomato", "tomatoes"),
  ("trout", "trout"),
  ("veggie", "veggies"),
  ("yuzu", "yuzus"),
]

const hissing_endings: List<Text> = ["ch", "sh", "ss", "x"]
const prepositions: List<Text> = ["at", "for", "from", "in", "into", "of", "per", "to", "with"]

const punctuation = ascii_set_where(byte => not byte.is_letter() and not byte.is_digit())

// The word in lower case, without the punctuation around it.
pub fn bare(word: Str) -> Text { word.trim_chars(punctuation).lower_ascii() }

// Swaps one ASCII ending for another. The letters that they share keep their case.
fn with_ending(word: Str, from: Str, to: Str) -> Text {
  var shared = 0
  while shared < from.size and shared < to.size and from[shared] == to[shared] { shared += 1 }
  "{word[..word.size - from.size + shared]}{to[shared..]}"
}

fn singular(word: Str) -> Text {
  lower = word.lower_ascii()
  for (one, many) in irregular {
    if lower == many { return with_ending(word, many, one) }
  }

  if lower.size > 3 and lower.ends_with("ies") { return with_ending(word, "ies", "y") }
  if hissing_endings.any(ending => lower.ends_with("{ending}es")) {
    return with_ending(word, "es", "")
  }

  is_plural = lower.size > 1
    and lower.ends_with("s")
    and not lower.ends_with("ss")
    and not lower.ends_with("us")
  if is_plural { with_ending(word, "s", "") } else { word }
}

fn plural(word: Str) -> Text {
  if singular(word) != word { return word }
  lower = word.lower_ascii()
  for (one, many) in irregular {
    if lower == one { return with_ending(word, one, many) }
  }

  if lower.ends_with("s") and not lower.ends_with("ss") { return word }
  if hissing_endings.any(ending => lower.ends_with(ending)) { return "{word}es" }
  if lower.size > 1 and lower.ends_with("y") and not "aeiou".has(lower[lower.size - 2]) {
    return with_ending(word, "y", "ies")
  }

  "{word}s"
}

// Says whether the word may tell how something is prepared, as in "peeled and finely chopped".
fn is_preparation(word: Str) -> Bool {
  (word.ends_with("ed") and not word.ends_with("eed"))
    or word is "beaten" | "broken" | "cut" | "ground" | "torn" | "and" | "very"
    or word is "coarsely" | "finely" | "lightly" | "roughly" | "thickly" | "thinly"
}

// How many of a name's words come before any aside, such as "for the glaze" or "finely chopped".
pub fn main_length(words: [Text]) -> Size {
  lowered = words.map(word => word.lower_ascii())
  var length = min(1, words.size)
  for at in 1..lowered.size {
    if lowered[at].starts_with("(") or prepositions.has(lowered[at]) { break }
    if not is_preparation(lowered[at]) { length = at + 1 }
  }

  length
}

// Finds a unit or a dozen inside the first `length` words of a name, as in "rounded tbsp flour" or
// "baker's dozen eggs".
fn find_inner_unit(words: [Text], length: Size) -> Size? {
  for at in 1..min(length, words.size - 1) {
    word = words[at].lower_ascii()
    is_pound_cake = word == "pound" and key(words[at + 1]) == "cake"
    if (Unit.named(word) is not none or word == "dozen") and not is_pound_cake { return at }
  }

  none
}

// Makes a name such as "large egg at room temperature" agree with its number. It's only a guess
// which word is counted: a unit inside the name, or else the last word before any aside.
fn agreeing(name: Str, is_plural: Bool) -> Text {
  var words = name.words().map(word => "{word}")
  if words.is_empty() { return name }
  length = main_length(words)
  unit_at = find_inner_unit(words, length)

  // An abbreviation such as "tbsp" has no plural.
  if unit_at is some(at) and units.is_abbreviation(words[at].lower_ascii()) { return name }

  counted = unit_at else (length - 1)
  words[counted] = if is_plural { plural(words[counted]) } else { singular(words[counted]) }
  words.join(" ")
}

// Where a name's plural comes from.
pub type Plural =
  | guessed
  | as_written   // Its author wrote it after a count of two or more.
  | later(Text)  // A later mark of the same ingredient had such a count.

// An ingredient's name, which can be made to agree with any count.
pub data Noun { text: Text, plural: Plural = :guessed }

fn Noun.own_plural(self) -> Str? {
  match @plural {
    :guessed => none
    :as_written => @text
    :later(words) => words
  }
}

pub fn Noun.agreeing(self, is_plural: Bool) -> Text {
  if is_plural and @own_plural() is some(own) { own } else { agreeing(@text, is_plural) }
}

// Keeps this spelling, and the first plural that the author wrote.
pub fn Noun.merged_with(self, later: Noun) -> Noun {
  if @plural is not :guessed { return self }
  own = later.own_plural() else return self

  // "1 egg" and "2 Eggs" are "3 eggs", since a name keeps the case that it first had.
  guess = agreeing(@text, true)
  Noun { ..self, plural: :later(if unicode.equals_no_case(guess, own) { guess } else { own }) }
}

// A plural doesn't always show its singular: compare "cherries" with "smoothies", or "peaches" with
// "ganaches". So the singulars that it might have share one stem.
fn stem(word: Str) -> Text {
  one = singular(word)
  if one.ends_with("ie") { return with_ending(one, "ie", "y") }
  if one.ends_with("us") { return with_ending(one, "s", "") }
  is_hissing = hissing_endings.any(ending => one.ends_with("{ending}e"))
  if is_hissing { with_ending(one, "e", "") } else { one }
}

// Two names mean the same ingredient if they have the same key.
pub fn key(name: Str) -> Text {
  unicode.name_key(name).words().map(word => stem(word)).join(" ")
}
