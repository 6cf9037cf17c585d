// Only the amount that opens a mark is scaled, so a mark with a second number is refused.
//
// The checks are in the order that a mark meets them: as a whole, just after its amount, and then
// in its name. They're called separately, since the advice on other faults comes between them.
import unicode
import ./amounts { Words }
import ./mistakes { Problem }
import ./nouns
import ./units { Unit }

// Refuses a fraction such as "¹/₃", with any kind of slash.
pub fn refuse_small_fraction(mark: Str) {
  if mark.is_ascii() { return }
  chars = mark.replace("⅟", "¹/").replace(" ", "").char_list()
  for at in 2..chars.size {
    numbers = [chars[at - 2], chars[at]]
    is_slash = chars[at - 1] is '/' | '\u{2044}' | '\u{2215}' | '\u{ff0f}'
    if is_slash and numbers.all(is_any_digit) and numbers.any(is_small_digit) {
      fail Problem.small_fraction
    }
  }
}

// Refuses "another two eggs", "a further two eggs" and "one cup two tbsp". The amount that was read
// is the first `length` words.
pub fn refuse_run_on(words: Words, length: Size, unit: Unit) {
  is_article = length == 1 and words.at(0) is "a" | "an" | "another"
  runs_on = if is_article { article_runs_on(words) } else { measure_runs_on(words, length, unit) }
  if runs_on { fail Problem.stray_number }
}

fn article_runs_on(words: Words) -> Bool {
  if amounts.is_filler(words.at(1)) {
    return amounts.is_spelled_whole(words.at(2)) or words.dozens(2) is not none
  }

  words.at(0) == "another" and amounts.is_spelled_whole(words.at(1))
}

fn measure_runs_on(words: Words, length: Size, unit: Unit) -> Bool {
  var end = length
  while amounts.is_spelled_whole(words.at(end)) { end += 1 }
  end > length and unit.kind is not :count and words.has_weight_or_volume(end)
}

// Refuses a name with a number in digits, or with a word that joins a number on to the amount.
pub fn refuse_in_digits(name: Str) {
  if name.cut(' ').0.lower_ascii() is "to" | "or" | "and" | "&"
      or name.words().any(word => word == "plus" or has_number(word))
      or has_measure(name) {
    fail Problem.stray_number
  }
}

// "70% chocolate" and "00 flour" are right to leave unscaled, so they don't count.
fn has_number(word: Str) -> Bool {
  // A hyphen or a point doesn't end a piece, for the sake of "omega-3" and "1.5%".
  unicode.split_where(word, char => is_sign(char) and char is not '-' | '–' | '.').any(piece => {
    bare = unicode.trim_where(piece, is_sign)
    first = bare.lower_ascii().trim_prefix("x").chars.first() else return false  // As in "eggs x2".
    amounts.is_numeral(first) and bare != "00" and not word.contains("{bare}%")
  })
}

// Unlike the 3 in "omega-3", a number before a weight or a volume is an amount, whatever it's run
// on to.
fn has_measure(name: Str) -> Bool {
  unicode.split_where(name, is_any_digit)[1..].any(after => {
    if after.starts_with("%") { return false }
    pieces = unicode.split_where(after, char => not unicode.is_letter(char))
    words = Words(pieces.filter(piece => not piece.is_empty()))
    words.has_weight_or_volume(if words.at(0) is "heaped" | "heaping" { 1 } else { 0 })
  })
}

// Refuses the "one" in "juice of one lemon" or "1 egg and one yolk". Anywhere else after an amount,
// a number in words is just part of the name, as in "1 tsp five spice".
pub fn refuse_in_words(name: Str, has_amount: Bool) {
  var is_after_and = false
  for word in name.words() {
    bare = nouns.bare(word)
    if (is_after_and or not has_amount) and amounts.is_spelled_whole(bare) {
      fail Problem.stray_number
    }

    is_after_and = bare == "and"
  }
}

fn is_sign(char: Char) -> Bool { not unicode.is_letter(char) and not amounts.is_numeral(char) }

// A digit may be raised or lowered, as in "H₂O".
fn is_small_digit(char: Char) -> Bool { char is '⁰' | '¹' | '²' | '³' | '⁴'..='⁹' | '₀'..='₉' }
fn is_any_digit(char: Char) -> Bool { amounts.is_numeral(char) or is_small_digit(char) }
