// Reads the amount in a mark, which may be a range, a count of packs, or in several units.
import ./amounts { Amount, Found, Words }
import ./fraction { Fraction }
import ./mentions { Measured }
import ./mistakes { Problem }
import ./pack { Pack }
import ./quantity { Quantity }
import ./range { Range }
import ./units { Unit }

// Words that have been split again at the signs within them, so that "2-3" is three tokens. `ends`
// has how many tokens there are up to the end of each word.
data Tokens { words: Words, ends: List<Size> }

table sign_for(char: Char) -> Str? {
  '-' or '–' => "-"
  'x' or '×' => "x"
  '('        => "("
  ')'        => ")"
  else       => none
}

// A dash or an "x" is only split off beside a number, so "two-thirds" and "box" stay whole.
fn spaced_out(word: Str) -> Text {
  chars = word.replace("fl-", "fl ").replace("fluid-", "fluid ").char_list()
  var spaced = ""
  for at, char in chars {
    is_by_number =
      [at - 1, at + 1].any(beside => chars.get(beside) is some(next) and amounts.is_numeral(next))
    if sign_for(char) is some(sign) and (is_by_number or chars.size == 1 or char is '(' | ')') {
      spaced.add(" {sign} ")
    } else {
      spaced.push_char(char)
    }
  }

  spaced
}

fn Tokens.new(words: Words, start: Size) -> Tokens {
  var spaced = "", ends = List<Size>()
  for at in start..words.lowered.size {
    word = spaced_out(words.at(at))
    spaced.add("{word} ")
    ends.push((ends.last() else 0) + word.words().count())
  }

  Tokens { words: Words(spaced.words().list()), ends }
}

// How many words the first tokens make, or none if they stop in the middle of one.
fn Tokens.word_count(self, tokens: Int) -> Size? {
  (try @ends.find_where(end => end == tokens)) + 1
}

fn positive(amount: Amount) -> Quantity {
  if amount.number.is_zero() { fail Problem.zero_amount }
  Quantity(amount.number, amount.unit)
}

// Reads "2-3 tbsp", "two or three" or "1 to 2 dozen".
fn Tokens.range(self) -> Found<Measured>? {
  first = try @words.bare_number(0)
  second_at = first.length + 1
  is_joined = match @words.at(first.length) {
    "to" | "or" => true
    "-" => @words.is_in_digits(0) and @words.is_in_digits(second_at)
    else => false
  }

  if not is_joined { return none }
  second = try @words.amount(second_at)
  length = try @word_count(second_at + second.length)
  shares_dozen = @words.dozens(second_at) is not none and @words.dozens(0) is none
  least = if shares_dozen { first.value.times(Fraction(12)) } else { first.value }
  Amount { number: most, unit } = second.value
  if least.is_zero() or not most.exceeds(least) { fail Problem.bad_range }
  Found { value: Measured { range: Range { least, most, unit }.times(unit.size()) }, length }
}

// Reads "400 g", "400g" or "14-ounce".
fn Tokens.pack_size(self, at: Size) -> Found<Amount>? {
  if not @words.is_in_digits(at) { return none }
  found = try @words.amount(at)
  end = at + found.length
  if found.value.unit is not :item or @words.at(end) != "-" { return found }
  unit = try @words.unit_at(end + 1)
  Found {
    value: Amount { ..found.value, unit: unit.value },
    length: found.length + 1 + unit.length,
  }
}

// Reads "400 g can" or "(14 oz) cans".
fn Tokens.pack(self, start: Size) -> Found<Pack>? {
  brackets = if @words.at(start) == "(" { 1 } else { 0 }
  size = try @pack_size(start + brackets)
  end = start + brackets + size.length
  if size.value.unit.kind is :count or (brackets == 1 and @words.at(end) != ")") { return none }
  kind = try @words.unit_at(end + brackets)
  if not pack.kinds.has(kind.value) { return none }
  Found {
    value: Pack { holds: positive(size.value), kind: kind.value },
    length: end + brackets + 1 - start,
  }
}

// Reads the "2 x", "two" or "half a" before a pack's size.
fn Tokens.pack_count(self) -> Found<Fraction>? {
  count = try @words.bare_number(0)
  end = @words.after_article(count.value, count.length)
  if @words.at(end) == "x" { return Found { value: count.value, length: end + 1 } }
  if @words.is_in_digits(0) and @words.at(end) != "(" { return none }
  Found { value: count.value, length: end }
}

// Reads "2 x 400 g cans", or "400 g can" with no count.
fn Tokens.packs(self) -> Found<Measured>? {
  count = @pack_count() else Found { value: Fraction(1), length: 0 }
  found = try @pack(count.length)
  if count.value.is_zero() { fail Problem.zero_amount }
  Found {
    value: Measured { range: Range.only(found.value.contents_of(count.value)), pack: found.value },
    length: try @word_count(count.length + found.length),
  }
}

// Reads the "plus 2 tbsp" or the "2 oz" that carries on from the term before `at`.
fn next_term(words: Words, at: Size, previous: Unit) -> Found<Amount>? {
  if words.at(at) == "plus" {
    term = try words.amount(at + 1)
    return Found { value: term.value, length: term.length + 1 }
  }

  if previous is not :pound { return none }
  ounces = try words.amount(at)
  if ounces.value.unit is :ounce { ounces } else { none }
}

// Says whether a pack's word follows a weight or a volume, as in "400-500 g can".
fn ends_in_pack(words: Words, end: Size, unit: Unit) -> Bool {
  unit.kind is not :count and words.unit_at(end) is some(next) and pack.kinds.has(next.value)
}

// Says whether pounds are followed by a range of ounces, as in "1 lb two or three oz".
fn ends_in_range(words: Words, end: Size, unit: Unit) -> Bool {
  unit is :pound and Tokens(words, end).range()?.value.range.unit == :ounce
}

// Refuses an amount that goes on at `end` into a second form. `unit` is the last one that it had.
// `is_plain` says that it has no form of its own yet, so a pack's word after it mixes nothing. That
// word is then part of the name, as in "one pound bag", since a pack's size has to be in digits.
fn refuse_second_form(words: Words, end: Size, unit: Unit, is_plain: Bool) {
  if next_term(words, end, unit) is not none
      or (not is_plain and ends_in_pack(words, end, unit))
      or ends_in_range(words, end, unit) {
    fail Problem.mixed_forms
  }
}

// Reads "200 g", "1 lb 2 oz" or "3/4 cup plus 2 tbsp", as one total.
fn read_total(words: Words) -> Found<Quantity>? {
  first = try words.amount(0)
  var total = positive(first.value), previous = first.value.unit, length = first.length
  while next_term(words, length, previous) is some(term) {
    more = positive(term.value)
    if total.unit.kind is :count or not total.is_like(more) { fail Problem.mixed_units }
    total = total.plus(more)
    previous = term.value.unit
    length += term.length
  }

  refuse_second_form(words, length, previous, is_plain: length == first.length)
  Found { value: total, length }
}

fn may_join_range(word: Str) -> Bool {
  word is "to" | "or" or ((word.has('-') or word.contains("–")) and not word[0].is_letter())
}

// Most marks are neither, so a quick look at their words saves splitting them.
fn read_range_or_packs(words: Words) -> Found<Measured>? {
  has_joiner = words.lowered.any(word => may_join_range(word))
  if has_joiner and Tokens(words, 0).range() is some(found) { return found }
  has_kind = words.lowered.any(word => pack.kinds.any(kind => word.contains(kind.one)))
  if has_kind { Tokens(words, 0).packs() } else { none }
}

// The amount isn't fixed, since only its mark's flags can say that.
pub fn read(words: Words) -> Found<Measured>? {
  if read_range_or_packs(words) is some(found) {
    unit = found.value.pack?.kind else found.value.range.unit
    refuse_second_form(words, found.length, unit, is_plain: false)
    return found
  }

  total = try read_total(words)
  Found { value: Measured { range: Range.only(total.value) }, length: total.length }
}
