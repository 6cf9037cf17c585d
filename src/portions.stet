// Reads the words that say how much, such as "all", "some", "half" or "50 g", from the start of a
// list of words.
import ./amounts { Found, Words }
import ./forms
import ./fraction { Fraction }
import ./mentions { Measured, Portion }
import ./mistakes { Problem }
import ./pointers
import ./range { Range }

// Returns how many words there are in an opening such as "some" or "a few".
pub fn vague_length(words: Words) -> Size {
  if words.at(0) is "some" | "most" | "more" { return 1 }
  if words.at(0) == "a" and words.at(1) is "few" | "little" | "bit" { 2 } else { 0 }
}

// Refuses "a third egg" and "the third egg", which may be a whole egg, and so "a third 400 g can"
// too.
pub fn read_amount(words: Words, is_fixed: Bool = false) -> Found<Measured>? {
  found = try forms.read(words)
  at = if words.at(0) is "a" | "an" { 1 } else { 0 }
  end = found.length
  is_ordinal = words.at(at) is "third" | "fourth" | "fifth" | "sixth" | "eighth" | "tenth"
  is_before_name = end == at + 1 and words.at(end) != "of" and pointers.read(words, end) is none
  is_before_pack = found.value.pack is not none and words.at(at + 1) is not "of" | "a" | "an"
  if is_ordinal and (is_before_name or is_before_pack) { fail Problem.unclear_fraction }

  Found { value: Measured { ..found.value, is_fixed }, length: end }
}

fn is_fraction(range: Range) -> Bool { range.unit is :item and range.least.is_proper() }

// A fraction with no unit is a share, unless it's of a dozen.
pub fn read(words: Words, is_fixed: Bool) -> Found<Portion>? {
  if words.at(0) is "all" | "both" { return Found { value: :share(Fraction(1)), length: 1 } }
  vague = vague_length(words)
  if vague > 0 { return Found { value: :vague, length: vague } }

  found = try read_amount(words, is_fixed)
  range = found.value.range
  is_share = is_fraction(range) and range.is_single() and words.dozens(0) is none
  portion: Portion = if is_share { :share(range.most) } else { :amount(found.value) }
  Found { value: portion, length: found.length }
}

// Says whether it's a range such as "1/3-1/2", which would be a share if it were one number.
pub fn is_ranged_share(portion: Portion) -> Bool {
  portion is :amount(amount) and is_fraction(amount.range) and not amount.range.is_single()
}
