// The words that point back to an earlier mark, such as "the", "your" and "the remaining".
import ./amounts { Found, Words }
import ./earlier_names { EarlierNames }
import ./nouns
import ./treatments

// Both of the last two mean what's left, but only "the remaining" may come before an amount.
pub type Pointer = whole | remaining | rest_of

// What a word does to a name that has it.
type InName =
  | refused
  | doubtful  // It's refused in a new name if the words after it find an earlier ingredient.
  | allowed

// The words for what's left. Before a whole earlier name, they all mean "remaining". The columns
// give the rest: whether it's a pointer before any words at all, and what it does further into a
// name. "Leftover rice" and "a splash of reserved pasta water" may be things to buy.
table RestWord | is_pointer: Bool | in_name: InName {
  remaining    | true             | :refused
  reserved     | true             | :doubtful
  leftover     | false            | :allowed
}

fn is_definite(word: Str) -> Bool { word is "the" | "this" | "that" | "these" | "those" }

// Reads "the", "the remaining" or "the rest of the".
pub fn read(words: Words, start: Size) -> Found<Pointer>? {
  has_the = is_definite(words.at(start))
  at = if has_the { start + 1 } else { start }
  if RestWord.from_name(words.at(at))?.is_pointer == true or (has_the and words.at(at) == "other") {
    return Found { value: :remaining, length: at + 1 - start }
  }

  if words.at(at) is "rest" | "remainder" and words.at(at + 1) == "of" {
    end = if is_definite(words.at(at + 2)) { at + 3 } else { at + 2 }
    return Found { value: :rest_of, length: end - start }
  }

  if has_the { Found { value: :whole, length: 1 } } else { none }
}

// Says whether a name has words that belong to a part, as in "a glug of the oil", "2 of them" or
// "50% of butter".
pub fn is_within(name: [Str]) -> Bool {
  for at, word in name {
    lower = word.lower_ascii()
    if is_definite(lower) or RestWord.from_name(lower)?.in_name == :refused { return true }
    is_pronoun = nouns.bare(word) is "it" | "its" | "them" | "their"
    if is_pronoun and (at == 0 or nouns.bare(name[at - 1]) == "of") { return true }
    if lower == "of" and at > 0 and name[at - 1].ends_with("%") { return true }
  }

  false
}

// Finds the last word of a name that may or may not begin a part.
pub fn find_last_doubtful(name: [Str]) -> Size? {
  name.find_last_where(word => RestWord.from_name(word.lower_ascii())?.in_name == :doubtful)
}

fn may_be_reworded(word: Str) -> Bool {
  word == "your" or (RestWord.from_name(word) is some(rest) and rest is not :remaining)
}

// Splits a mark into its plain words. Where they point back to a whole earlier name, "your" becomes
// "the", and any word for what's left becomes "remaining".
pub fn plain_words(written: Str, earlier: EarlierNames) -> List<Str> {
  var plain = written.words().list()
  if not plain.any(word => may_be_reworded(word.lower_ascii())) { return plain }

  // The longest name wins, since "leftover rice" may itself have been listed.
  words = Words(plain)
  keys = plain.map(word => nouns.key(word))
  var name_start = plain.size
  for start in 0..plain.size {
    if words.at(start) == "your" or not earlier.has_whole(keys[start..]) { continue }
    name_start = start
    reword_before_name(edit plain, words, name_start)
    break
  }

  // "Your lightly beaten eggs" and "your butter melted" find no ingredient, but aren't more to buy.
  for at in 0..name_start {
    if plain[at].lower_ascii() == "your" and earlier.has_treated_within(keys[at + 1..]) {
      plain[at] = "the"
    }
  }

  plain
}

// Rewords the "your leftover" of "your leftover chopped toasted almonds". `words` is as written.
fn reword_before_name(edit plain: List<Str>, words: Words, name_start: Size) {
  var at = name_start - 1
  while treatments.is_treatment(words.at(at)) { at -= 1 }
  if RestWord.from_name(words.at(at)) is not none {
    plain[at] = "remaining"
    at -= 1
  } else if words.at(at) == "other" {
    at -= 1
  }

  if words.at(at) == "your" { plain[at] = "the" }
}
