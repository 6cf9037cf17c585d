// Reads what's between an ingredient's square brackets.
import ./amounts { Found, Words }
import ./earlier_names { EarlierNames }
import ./forms
import ./fraction { Fraction }
import ./mentions { Measured, Mention, Part, Portion, Supply }
import ./mistakes { Problem }
import ./names
import ./nouns
import ./pointers
import ./range { Range }
import ./stray_numbers

data Flags { is_fixed: Bool = false, is_divided: Bool = false }

fn read_flags(text: Str?) -> Flags {
  var flags = Flags {}
  listed = text else return flags
  for flag in listed.split(',') {
    match flag.trim().lower_ascii() {
      "fixed" => flags.is_fixed = true
      "divided" => flags.is_divided = true
      else => fail Problem.unknown_flag
    }
  }

  flags
}

// Returns how many words there are in an opening such as "some" or "a few".
fn vague_length(words: Words, at: Size) -> Size {
  if words.at(at) is "some" | "most" | "more" { return 1 }
  if words.at(at) == "a" and words.at(at + 1) is "few" | "little" | "bit" { 2 } else { 0 }
}

// Refuses "a third egg" and "the third egg", which may be a whole egg, and so "a third 400 g can"
// too.
fn read_amount(words: Words, start: Size) -> Found<Measured>? {
  found = try forms.read(words, start)
  at = if words.at(start) is "a" | "an" { start + 1 } else { start }
  end = start + found.length
  is_ordinal = words.at(at) is "third" | "fourth" | "fifth" | "sixth" | "eighth" | "tenth"
  is_before_name = end == at + 1 and words.at(end) != "of" and pointers.read(words, end) is none
  is_before_pack = found.value.pack is not none and words.at(at + 1) is not "of" | "a" | "an"
  if is_ordinal and (is_before_name or is_before_pack) { fail Problem.unclear_fraction }

  found
}

fn is_fraction(range: Range) -> Bool { range.unit is :item and range.least.is_proper() }

// Reads how much is taken: "all", "some", "half" or "50 g".
fn read_portion(words: Words, at: Size, flags: Flags) -> Found<Portion>? {
  if words.at(at) is "all" | "both" { return Found { value: :share(Fraction(1)), length: 1 } }
  vague = vague_length(words, at)
  if vague > 0 { return Found { value: :vague, length: vague } }

  found = try read_amount(words, at)
  range = found.value.range
  is_share = is_fraction(range) and range.is_single() and words.dozens(at) is none
  portion: Portion = if is_share {
    :share(range.most)
  } else {
    :amount(Measured { ..found.value, is_fixed: flags.is_fixed })
  }

  Found { value: portion, length: found.length }
}

// Returns none if the mark doesn't point back to an earlier one.
fn read_part(original: [Str], flags: Flags, earlier: EarlierNames) -> Part? {
  words = Words(original)
  var source = pointers.read(words, 0), portion = Portion.share(Fraction(1))
  var at = source?.length else 0

  // In "the remaining all purpose flour", what looks like a portion is the start of the name.
  is_all_name = source is not none and earlier.has_match_for(original[at..])
  if not is_all_name and read_portion(words, at, flags) is some(found) {
    portion = found.value
    at += found.length
    has_of = words.at(at) == "of"
    if has_of { at += 1 }

    // In "the other half of the butter", it's the second source that the half is taken from.
    second = pointers.read(words, at)
    is_ranged_share =
      portion is :amount(amount) and is_fraction(amount.range) and not amount.range.is_single()
    is_part = words.at(0) == "both" or (has_of and (portion is :share(_) or is_ranged_share))
    if source is none and second is none and not is_part { return none }
    if is_ranged_share { fail Problem.ranged_share }
    if not has_of and second is none and portion is :share(share) and share.is_proper() {
      portion = :bare_fraction(share)
    }

    if source?.value != :rest_of {
      source = second
    } else if portion.is_amount() {
      fail Problem.rest_of_amount
    }

    at += second?.length else 0
  } else if source is none {
    return none
  }

  // "The remaining cup of flour" is "the remaining 1 cup of flour".
  is_earlier = earlier.has_match_for(original[at..])
  if source?.value == :remaining and not is_earlier and words.has_singular_unit_and_name(at) {
    var numbered = copy original
    numbered.insert(at, "1")
    return read_part(numbered, flags, earlier)
  }

  if flags.is_divided { fail Problem.misplaced_divided }
  if flags.is_fixed and portion is not :amount(_) { fail Problem.fixed_share }
  has_amount = portion.is_amount()
  if source?.value is some(:remaining | :rest_of) and portion is :share(share) {
    portion = :share_of_rest(share)
  }

  // As in "half of the rest of the dozen eggs".
  if source?.value == :rest_of and not is_earlier and read_amount(words, at) is not none {
    fail Problem.rest_of_amount
  }

  context: names.Context = if is_earlier {
    :earlier
  } else if has_amount {
    :after_amount
  } else {
    :alone
  }

  name = names.read(original[at..], context)
  Part { name, portion }
}

// Says whether a name ends with a part of an earlier ingredient, as "knob of reserved butter" does
// after unsalted butter. "Reserved pasta water" may be something new, or have been listed itself.
fn ends_with_part(name: [Str], earlier: EarlierNames) -> Bool {
  at = pointers.find_last_doubtful(name) else return false
  if earlier.has_match_for(name[at..]) { return false }
  part = (read_part(name[at..], Flags {}, earlier) catch _ { none }) else return false
  words = part.name.words().list()
  before_aside = words[..nouns.main_length(words.map(word => "{word}"))]
  earlier.has_match_for(words) or earlier.has_match_for(before_aside)
}

fn context_after(amount: Measured?) -> names.Context {
  unit = amount?.range.unit else return :alone
  if unit is :item { :after_amount } else { :after_new_unit }
}

fn read_supply(written: Str, original: [Str], flags: Flags, earlier: EarlierNames) -> Mention {
  words = Words(original)
  var at = vague_length(words, 0), amount: Measured? = none
  if at == 0 and read_amount(words, 0) is some(found) {
    stray_numbers.refuse_run_on(words, found.length, found.value.range.unit)
    amount = Measured { ..found.value, is_fixed: flags.is_fixed }
    at = found.length
  }

  if flags.is_divided and amount is none { fail Problem.misplaced_divided }
  if (amount?.range.unit else :item) is :item and amounts.is_large_number(words.at(at)) {
    fail Problem.number_in_words
  }

  has_of = words.at(at) == "of"
  name = names.read(original[at + if has_of { 1 } else { 0 }..], context_after(amount))
  if ends_with_part(original[at..], earlier) { fail Problem.unclear_part }
  Mention {
    written,
    meaning: :supply(Supply { name, amount, is_divided: flags.is_divided }),
    has_of,
  }
}

pub fn read(mark: Str, earlier: EarlierNames = EarlierNames()) -> Mention {
  (phrase, after_comma) = mark.cut(',')
  if after_comma?.chars.first() is some(char) and char.is_digit() { fail Problem.comma_in_number }
  flags = read_flags(after_comma)
  written = phrase.trim()
  stray_numbers.refuse_small_fraction(written)
  words = pointers.plain_words(written, earlier)
  part = read_part(words, flags, earlier) else return read_supply(written, words, flags, earlier)
  Mention { written, meaning: :part(part) }
}
