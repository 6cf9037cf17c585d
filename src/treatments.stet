// The words that a part may have before its ingredient's name, to say what's been done to it.

type Treatment =
  | beaten
  | browned
  | chilled
  | chopped
  | cooked
  | cooled
  | diced
  | drained
  | grated
  | hot
  | melted
  | sifted
  | sliced
  | softened
  | toasted
  | warm

pub fn is_treatment(word: Str) -> Bool { Treatment.from_name(word.lower_ascii()) is not none }

// Returns the "butter" of "melted butter", or none if the name doesn't begin with such a word.
pub fn name_without(name: Str) -> Str? {
  (word, rest) = name.cut(' ')
  if is_treatment(word) { rest } else { none }
}
