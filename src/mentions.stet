// Reads what's between an ingredient's square brackets.
import ./amounts { Words }
import ./fraction { Fraction }
import ./mistakes { Problem }
import ./quantity { Quantity }
import ./units { Unit }

// An amount as the recipe gives it.
pub data Measured { quantity: Quantity, is_fixed: Bool }

// `ratio` is the servings wanted, over the servings that the recipe was written for.
pub fn Measured.scaled(self, ratio: Fraction) -> Quantity {
  claim result.unit == @quantity.unit
  claim if @is_fixed { result == @quantity } else { result.size.is_product(@quantity.size, ratio) }

  if @is_fixed { @quantity } else { @quantity.times(ratio) }
}

// Something to buy, such as "200 g butter", or "salt" with no amount.
pub data Supply { name: Text, amount: Measured? }

pub type Meaning = supply(Supply)

// `written` is the mark without its flags, and `has_of` is true of "a pinch of salt".
pub data Mention { written: Text, meaning: Meaning, has_of: Bool = false }

data Flags { is_fixed: Bool = false }

fn read_flags(text: Str?) -> Flags {
  var flags = Flags {}
  listed = text else return flags
  for flag in listed.split(',') {
    match flag.trim().lower_ascii() {
      "fixed" => flags.is_fixed = true
      else => fail Problem.unknown_flag
    }
  }

  flags
}

table is_time_or_temperature(word: Str) -> Bool {
  "second" or "seconds" or "sec" or "secs" or "minute" or "minutes" or "min" or "mins" => true
  "hour" or "hours" or "hr" or "hrs" or "h" or "day" or "days" or "week" or "weeks" => true
  "degree" or "degrees" or "deg" or "c" or "f" or "celsius" or "fahrenheit" => true
  else => word.starts_with("°") or word.starts_with("º") or word is "℃" | "℉"
}

// A number in a name wouldn't be scaled. That's only right for "70% chocolate" and "00 flour".
fn is_stray_number(word: Str) -> Bool {
  bare = word.trim_chars(brackets)
  first = bare.chars.first() else return false
  amounts.is_numeral(first) and not bare.ends_with("%") and bare != "00"
}

const brackets = ascii_set("()~.-+/")

fn read_name(words: [Str]) -> Text {
  first = (words.first() else fail Problem.no_name).lower_ascii()
  if is_time_or_temperature(first) { fail Problem.not_an_ingredient }
  if words.any(word => word.lower_ascii() == "fixed") { fail Problem.unknown_flag }
  if first is "to" | "or" | "and" | "plus" or words.any(word => is_stray_number(word)) {
    fail Problem.stray_number
  }

  words.join(" ")
}

// Returns how many words there are in an opening such as "some" or "a few".
fn vague_length(words: Words) -> Size {
  if words.at(0) is "some" | "most" | "more" { return 1 }
  if words.at(0) == "a" and words.at(1) is "few" | "little" | "bit" { 2 } else { 0 }
}

fn read_supply(written: Str, flags: Flags) -> Mention {
  original = written.words().list()
  words = Words(original)
  var at = vague_length(words), amount: Measured? = none
  if at == 0 and words.amount(0) is some(found) {
    if found.value.number.is_zero() { fail Problem.zero_amount }
    quantity = Quantity(found.value.number, found.value.unit)
    amount = Measured { quantity, is_fixed: flags.is_fixed }
    at = found.length
  }

  has_of = words.at(at) == "of"
  name = read_name(original[at + if has_of { 1 } else { 0 }..])
  Mention { written, meaning: :supply(Supply { name, amount }), has_of }
}

pub fn read(mark: Str) -> Mention {
  (phrase, flags) = mark.cut(',')
  if flags?.chars.first() is some(char) and char.is_digit() { fail Problem.comma_in_number }
  read_supply(phrase.trim(), read_flags(flags))
}
