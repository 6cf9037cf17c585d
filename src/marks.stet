// Reads what's between an ingredient's square brackets.
import ./amounts { Words }
import ./earlier_names { EarlierNames }
import ./flags { Flags }
import ./mentions { Measured, Mention, Supply }
import ./mistakes { Problem }
import ./names
import ./parts
import ./pointers
import ./portions
import ./stray_numbers

fn context_after(amount: Measured?) -> names.Context {
  unit = amount?.range.unit else return :alone
  if unit is :item { :after_amount } else { :after_new_unit }
}

fn read_supply(written: Str, plain: [Str], flags: Flags, earlier: EarlierNames) -> Mention {
  words = Words(plain)
  var at = portions.vague_length(words), amount: Measured? = none
  if at == 0 and portions.read_amount(words, flags.is_fixed) is some(found) {
    stray_numbers.refuse_run_on(words, found.length, found.value.range.unit)
    amount = found.value
    at = found.length
  }

  if flags.is_divided and amount is none { fail Problem.misplaced_divided }
  if (amount?.range.unit else :item) is :item and amounts.is_large_number(words.at(at)) {
    fail Problem.number_in_words
  }

  has_of = words.at(at) == "of"
  name = names.read(plain[at + if has_of { 1 } else { 0 }..], context_after(amount))
  if parts.ends_with_part(plain[at..], earlier) { fail Problem.unclear_part }
  Mention {
    written,
    meaning: :supply(Supply { name, amount, is_divided: flags.is_divided }),
    has_of,
  }
}

// A mark is a part if it points back to an earlier one, and otherwise it's something to buy.
pub fn read(mark: Str, earlier: EarlierNames = EarlierNames()) -> Mention {
  (phrase, after_comma) = mark.cut(',')
  if after_comma?.chars.first() is some(char) and char.is_digit() { fail Problem.comma_in_number }
  flags = Flags.read(after_comma)
  written = phrase.trim()
  stray_numbers.refuse_small_fraction(written)
  plain = pointers.plain_words(written, earlier)
  part = parts.read(plain, flags, earlier) else return read_supply(written, plain, flags, earlier)
  Mention { written, meaning: :part(part) }
}
