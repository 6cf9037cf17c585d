// Reads a mark that takes part of an earlier ingredient.
//
// A part may have a pointer, a portion and a second pointer before its name, as in "the other |
// half of | the | butter". Its words have been through `pointers.plain_words`.
import ./amounts { Words }
import ./earlier_names { EarlierNames }
import ./flags { Flags }
import ./fraction { Fraction }
import ./mentions { Part, Portion }
import ./mistakes { Problem }
import ./names
import ./nouns
import ./pointers { Pointer }
import ./portions

// The words after a pointer. `is_earlier` says that they find an earlier ingredient.
data Tail { pointer: Pointer?, words: List<Str>, is_earlier: Bool }

// "The remaining cup of flour" is "the remaining 1 cup of flour".
fn Tail.new(pointer: Pointer?, words: [Str], earlier: EarlierNames) -> Tail {
  is_earlier = earlier.has_match_for(words)
  is_one_unit =
    pointer == :remaining and not is_earlier and Words(words).has_singular_unit_and_name()
  Tail { pointer, words: if is_one_unit { ["1"] + words } else { words }, is_earlier }
}

// A portion, with any "of" and pointer after it. `length` counts all their words.
data Opening { portion: Portion, pointer: Pointer?, length: Size }

// Returns none if there's no portion, or if nothing makes it a part, as in "50 g of butter".
fn read_opening(words: Words, is_fixed: Bool, follows_pointer: Bool) -> Opening? {
  found = try portions.read(words, is_fixed)
  has_of = words.at(found.length) == "of"
  end = if has_of { found.length + 1 } else { found.length }
  pointer = pointers.read(words, end)
  is_ranged_share = portions.is_ranged_share(found.value)
  needs_no_pointer =
    words.at(0) == "both" or (has_of and (found.value is :share(_) or is_ranged_share))
  if not follows_pointer and pointer is none and not needs_no_pointer { return none }
  if is_ranged_share { fail Problem.ranged_share }

  portion: Portion = match found.value {
    :share(share) if share.is_proper() and not has_of and pointer is none => :bare_fraction(share)
    else => found.value
  }

  Opening { portion, pointer: pointer?.value, length: end + (pointer?.length else 0) }
}

// A part that has been split up, but not checked. `is_rest_of_portion` is true of "the rest of the
// 200 g butter".
data Draft { portion: Portion, name: Tail, is_rest_of_portion: Bool = false }

fn split(plain: [Str], is_fixed: Bool, earlier: EarlierNames) -> Draft? {
  words = Words(plain)
  if pointers.read(words, 0) is some(first) {
    return split_tail(Tail(first.value, plain[first.length..], earlier), is_fixed, earlier)
  }

  opening = try read_opening(words, is_fixed, follows_pointer: false)
  Draft { portion: opening.portion, name: Tail(opening.pointer, plain[opening.length..], earlier) }
}

// Splits the words after the pointer that begins a part.
fn split_tail(take tail: Tail, is_fixed: Bool, earlier: EarlierNames) -> Draft {
  // In "the remaining all purpose flour", what looks like a portion is the start of the name.
  if not tail.is_earlier
      and read_opening(Words(tail.words), is_fixed, follows_pointer: true) is some(opening) {
    // "The other half of the butter" goes by its second pointer, and "the rest of all the butter"
    // by its first.
    is_rest_of = tail.pointer == :rest_of
    pointer = if is_rest_of { tail.pointer } else { opening.pointer }
    return Draft {
      portion: opening.portion,
      name: Tail(pointer, tail.words[opening.length..], earlier),
      is_rest_of_portion: is_rest_of and opening.portion.is_amount(),
    }
  }

  Draft { portion: :share(Fraction(1)), name: tail }
}

// Says whether "the rest of" comes before an amount. That's either the portion, or the start of the
// name, as in "half of the rest of the dozen eggs".
fn Draft.is_rest_of_amount(self) -> Bool {
  @is_rest_of_portion
    or (@name.pointer == :rest_of
      and not @name.is_earlier
      and portions.read_amount(Words(@name.words)) is not none)
}

fn Draft.name_context(self) -> names.Context {
  if @name.is_earlier { return :earlier }
  if @portion.is_amount() { :after_amount } else { :alone }
}

// Returns none if the mark doesn't point back to an earlier one.
pub fn read(plain: [Str], flags: Flags, earlier: EarlierNames) -> Part? {
  draft = try split(plain, flags.is_fixed, earlier)

  // If the portion itself is at fault, that's the advice to give, whatever its flags.
  if not draft.is_rest_of_portion { flags.check_part(draft.portion) }
  if draft.is_rest_of_amount() { fail Problem.rest_of_amount }

  portion: Portion = match draft.portion {
    :share(share) if draft.name.pointer is some(:remaining | :rest_of) => :share_of_rest(share)
    else => draft.portion
  }

  Part { name: names.read(draft.name.words, draft.name_context()), portion }
}

// Says whether a name ends with a part of an earlier ingredient, as "knob of reserved butter" does
// after unsalted butter. "Reserved pasta water" may be something new, or have been listed itself.
pub fn ends_with_part(name: [Str], earlier: EarlierNames) -> Bool {
  at = pointers.find_last_doubtful(name) else return false
  if earlier.has_match_for(name[at..]) { return false }
  part = (read(name[at..], Flags {}, earlier) catch _ { none }) else return false
  words = part.name.words().list()
  before_aside = words[..nouns.main_length(words.map(word => "{word}"))]
  earlier.has_match_for(words) or earlier.has_match_for(before_aside)
}
