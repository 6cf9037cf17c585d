// Reads the numbers and units that cooks write, from the start of a list of words.
import big { Nat }
import system
import unicode
import ./fraction { Fraction }
import ./units { Unit }

// A value, and how many words it took.
pub data Found<T> { value: T, length: Size }

const number_words: List<Text> = [
  "one", "two", "three", "four", "five", "six", "seven", "eight", "nine", "ten", "eleven", "twelve",
]

const large_number_words =
  "thirteen fourteen fifteen sixteen seventeen eighteen nineteen twenty thirty forty fifty sixty "
    + "seventy eighty ninety hundred thousand"

// Says whether the word begins a number that's too long to be read in words, as "twenty-one" does.
pub fn is_large_number(word: Str) -> Bool { large_number_words.words().has(word.cut('-').0) }

// These may stand inside an amount, as in "5 more minutes".
pub fn is_filler(word: Str) -> Bool {
  word is "more" | "further" | "extra" | "additional" | "full" | "good" | "whole"
}

table parts_in(word: Str) -> Int? {
  "half"                => 2
  "third" or "thirds"   => 3
  "quarter" or "quarters" or "fourth" or "fourths" => 4
  "fifth" or "fifths"   => 5
  "sixth" or "sixths"   => 6
  "eighth" or "eighths" => 8
  "tenth" or "tenths"   => 10
  else                  => none
}

// The words of a mark in lower case, which are blank past their end.
pub type Words { pub readonly lowered: List<Text> }

pub fn Words.new(words: [Str]) -> Words { Words { lowered: words.map(word => word.lower_ascii()) } }
pub fn Words.at(self, index: Int) -> Str { @lowered.get(index) else "" }

pub fn Words.is_in_digits(self, index: Int) -> Bool {
  split_numeral(@at(index)).0.chars.any(char => is_numeral(char))
}

fn is_fraction_sign(char: Char) -> Bool { char is '¼'..='¾' | '⅐'..='⅞' }
pub fn is_numeral(char: Char) -> Bool { unicode.is_digit(char) or is_fraction_sign(char) }

fn digits(text: Str) -> Nat? { Nat.parse_decimal(text, system.no_limit) }

// Reads 2, 1.5, .5, 3/4, ½ or 1½.
fn numeral(text: Str) -> Fraction? {
  (whole, sign) = unicode.split_prefix_where(text, char => not is_fraction_sign(char))
  if not sign.is_empty() {
    // NFKC spells ½ as three characters, with a fraction slash in the middle.
    part = try simple_numeral(unicode.nfkc(sign).replace("\u{2044}", "/"))
    if sign.char_count() > 1 { return none }
    return if whole.is_empty() { part } else { part.plus(Fraction.whole(try digits(whole))) }
  }

  simple_numeral(text)
}

fn simple_numeral(text: Str) -> Fraction? {
  if text.cut('/') is (top, some(under)) {
    bottom = try digits(under)
    if bottom.is_zero() { return none }
    return Fraction.reduced(try digits(top), bottom)
  }

  if text.cut('.') is (whole, some(places)) {
    return Fraction.reduced(try digits("{whole}{places}"), Nat.from_u64(10).pow(places.size))
  }

  Fraction.whole(try digits(text))
}

// Splits a word such as "200g" into its numeral and the rest.
fn split_numeral(word: Str) -> (Str, Str) {
  unicode.split_prefix_where(word, char => is_numeral(char) or char is '.' | '/')
}

fn whole_word(word: Str) -> Int? {
  if word is "a" | "an" | "another" { return 1 }
  (try number_words.find_where(name => name == word)) + 1
}

// Says whether it's "a", "an" or a whole number in words, as "twenty-one" is and "five-spice"
// isn't.
pub fn is_spelled_whole(word: Str) -> Bool {
  word is "a" | "an" | "zero"
    or word.split('-').all(piece => number_words.has(piece) or is_large_number(piece))
}

// Reads "two", "half", "a third", "two thirds" or "two-thirds".
fn Words.spelled_number(self, start: Size) -> Found<Fraction>? {
  word = @at(start)
  if word.cut('-') is (top, some(bottom)) {
    return Found { value: Fraction(try whole_word(top), try parts_in(bottom)), length: 1 }
  }

  if whole_word(word) is some(top) {
    parts = parts_in(@at(start + 1)) else return Found { value: Fraction(top), length: 1 }
    return Found { value: Fraction(top, parts), length: 2 }
  }

  // "Half and half" is a kind of cream.
  if @at(start + 1) is "and" | "&" { return none }
  Found { value: Fraction(1, try parts_in(word)), length: 1 }
}

// A number, and any unit that was joined to it.
data Number { fraction: Fraction, suffix: Text = "" }

fn Words.plain_number(self, start: Size) -> Found<Number>? {
  if @spelled_number(start) is some(found) {
    return Found { value: Number { fraction: found.value }, length: found.length }
  }

  (first, suffix) = split_numeral(@at(start))
  fraction = try numeral(first)
  (second, second_suffix) = split_numeral(@at(start + 1))
  is_mixed = suffix.is_empty() and digits(first) is not none and not second.has('.')
  if is_mixed and numeral(second) is some(part) and part.is_proper() {
    return Found {
      value: Number { fraction: fraction.plus(part), suffix: second_suffix },
      length: 2,
    }
  }

  Found { value: Number { fraction, suffix }, length: 1 }
}

// Skips the "a" or "of a" that may follow a fraction, as in "half a cup".
pub fn Words.after_article(self, number: Fraction, at: Size) -> Size {
  article = if @at(at) == "of" { at + 1 } else { at }
  if number.is_proper() and @at(article) is "a" | "an" { article + 1 } else { at }
}

// Reads "dozen", "half-dozen" or "two-dozen".
fn dozen_word(word: Str) -> Fraction? {
  match try word.trim_suffix(".").strip_suffix("dozen") {
    "" => Fraction(12)
    "half-" | "half-a-" => Fraction(6)
    count => Fraction(12 * try whole_word(try count.strip_suffix("-")))
  }
}

// Reads "dozen", "2 dozen" or "half a dozen", as a number of single things.
pub fn Words.dozens(self, start: Size) -> Found<Fraction>? {
  if dozen_word(@at(start)) is some(value) { return Found { value, length: 1 } }
  found = try @plain_number(start)
  count = found.value.fraction
  if not found.value.suffix.is_empty() {
    return Found { value: count.times(try dozen_word(found.value.suffix)), length: found.length }
  }

  at = @after_article(count, start + found.length)
  Found { value: count.times(try dozen_word(@at(at).trim_suffix("s"))), length: at + 1 - start }
}

fn Words.number(self, start: Size) -> Found<Number>? {
  found = @dozens(start) else return @plain_number(start)
  Found { value: Number { fraction: found.value }, length: found.length }
}

// Reads a number that has no unit joined to it.
pub fn Words.bare_number(self, start: Size) -> Found<Fraction>? {
  found = try @number(start)
  if found.value.suffix.is_empty() {
    Found { value: found.value.fraction, length: found.length }
  } else {
    none
  }
}

// Reads a unit that begins with `first`, which may be the "fl" of "fl oz" or the "level" of "level
// tsp".
fn unit(first: Str, second: Str) -> Found<Unit>? {
  word = first.trim_suffix(".")
  if word is "fl" | "fluid" {
    return Found { value: try Unit.named("{word}{second.trim_suffix(".")}"), length: 2 }
  }

  if word is "level" | "heaped" | "heaping" {
    level = try Unit.named(second.trim_suffix("."))
    heaped = try units.heaped(level)  // Only what can be heaped can be level.
    return Found { value: if word == "level" { level } else { heaped }, length: 2 }
  }

  Found { value: try Unit.named(word), length: 1 }
}

pub fn Words.unit_at(self, at: Size) -> Found<Unit>? { unit(@at(at), @at(at + 1)) }

pub fn Words.has_weight_or_volume(self, at: Size) -> Bool {
  @unit_at(at)?.value.kind is some(:weight | :volume)
}

// Says whether they're "cup of flour" or "tbsp oil", and not "cups of flour" or just "clove".
pub fn Words.has_singular_unit_and_name(self) -> Bool {
  end = (@unit_at(0) else return false).length
  word = @at(end - 1).trim_suffix(".")
  is_singular = not word.ends_with("s") or units.is_abbreviation(word)
  is_singular and not @at(if @at(end) == "of" { end + 1 } else { end }).is_empty()
}

pub data Amount { number: Fraction, unit: Unit }

// Reads "2", "200g", "1 1/2 cups", "a pinch" or "three quarters of a cup".
pub fn Words.amount(self, start: Size) -> Found<Amount>? {
  if @at(start) == "00" { return none }  // This is a grade of flour.
  found = try @number(start)
  number = found.value.fraction
  var end = start + found.length
  if not found.value.suffix.is_empty() {
    joined = try unit(found.value.suffix, @at(end))
    return Found {
      value: Amount { number, unit: joined.value },
      length: found.length + joined.length - 1,
    }
  }

  end = @after_article(number, end)

  // With nothing after it, a word such as "cloves" is the ingredient itself.
  if @unit_at(end) is some(named)
      and (named.value.kind is not :count or not @at(end + named.length).is_empty()) {
    return Found { value: Amount { number, unit: named.value }, length: end + named.length - start }
  }

  Found { value: Amount { number, unit: :item }, length: end - start }
}
