// Reads the amount in a mark, which may be a range, or in several units.
import ./amounts { Amount, Found, Words }
import ./fraction { Fraction }
import ./mistakes { Problem }
import ./quantity { Quantity }
import ./range { Range }
import ./units { Unit }

// Words that have been split again at the signs within them, so that "2-3" is three pieces. `ends`
// has how many pieces there are up to the end of each word.
data Pieces { words: Words, ends: List<Size> }

table sign_for(char: Char) -> Str? {
  '-' or '–' => "-"
  else       => none
}

// A sign is only split off beside a number, so "two-thirds" stays whole.
fn spaced_out(word: Str) -> Text {
  chars = word.char_list()
  var spaced = ""
  for at, char in chars {
    is_by_number =
      [at - 1, at + 1].any(beside => chars.get(beside) is some(next) and amounts.is_numeral(next))
    if sign_for(char) is some(sign) and (is_by_number or chars.size == 1) {
      spaced.add(" {sign} ")
    } else {
      spaced.push_char(char)
    }
  }

  spaced
}

fn Pieces.new(words: Words, start: Size) -> Pieces {
  var spaced = "", ends = List<Size>()
  for at in start..words.size() {
    word = spaced_out(words.at(at))
    spaced.add("{word} ")
    ends.push((ends.last() else 0) + word.words().count())
  }

  Pieces { words: Words(spaced.words().list()), ends }
}

// How many words the first pieces make, or none if they stop in the middle of one.
fn Pieces.word_count(self, pieces: Int) -> Size? {
  (try @ends.find_where(end => end == pieces)) + 1
}

fn positive(amount: Amount) -> Quantity {
  if amount.number.is_zero() { fail Problem.zero_amount }
  Quantity(amount.number, amount.unit)
}

// Reads "2-3 tbsp", "two or three" or "1 to 2 dozen".
fn Pieces.range(self) -> Found<Range>? {
  first = try @words.bare_number(0)
  second_at = first.length + 1
  is_joined = match @words.at(first.length) {
    "to" | "or" => true
    "-" => @words.is_in_digits(0) and @words.is_in_digits(second_at)
    else => false
  }

  if not is_joined { return none }
  second = try @words.amount(second_at)
  length = try @word_count(second_at + second.length)
  shares_dozen = @words.dozens(second_at) is not none and @words.dozens(0) is none
  least = if shares_dozen { first.value.times(Fraction(12)) } else { first.value }
  Amount { number: most, unit } = second.value
  if least.is_zero() or not most.exceeds(least) { fail Problem.bad_range }
  Found { value: Range { least, most, unit }.times(unit.size()), length }
}

// Reads the "plus 2 tbsp" or the "2 oz" that carries on from the term before `at`.
fn next_term(words: Words, at: Size, previous: Unit) -> Found<Amount>? {
  if words.at(at) == "plus" {
    term = try words.amount(at + 1)
    return Found { value: term.value, length: term.length + 1 }
  }

  if previous is not :pound { return none }
  if Pieces(words, at).range()?.value.unit == :ounce { fail Problem.mixed_forms }
  ounces = try words.amount(at)
  if ounces.value.unit is :ounce { ounces } else { none }
}

// Reads "200 g", "1 lb 2 oz" or "3/4 cup plus 2 tbsp", as one total.
fn read_total(words: Words, start: Size) -> Found<Quantity>? {
  first = try words.amount(start)
  var total = positive(first.value), previous = first.value.unit, length = first.length
  while next_term(words, start + length, previous) is some(term) {
    more = positive(term.value)
    if total.unit.kind is :count or not total.is_like(more) { fail Problem.mixed_units }
    total = total.plus(more)
    previous = term.value.unit
    length += term.length
  }

  Found { value: total, length }
}

pub fn read(words: Words, start: Size) -> Found<Range>? {
  if Pieces(words, start).range() is some(found) {
    if next_term(words, start + found.length, found.value.unit) is not none {
      fail Problem.mixed_forms
    }

    return found
  }

  total = try read_total(words, start)
  Found { value: Range.only(total.value), length: total.length }
}
