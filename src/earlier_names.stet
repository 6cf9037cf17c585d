// The names that a recipe has listed so far, which decide how a later mark is read.
//
// The three searches differ on purpose. After "unsalted butter":
//
//                                    has_match_for   has_whole   has_treated_within
//   unsalted butter                  yes             yes         no
//   butter, melted butter            yes             no          no
//   melted unsalted butter           yes             no          yes
//   lightly melted unsalted butter   no              no          yes
//
// `has_match_for` is about words that are already taken for a part's name, so the end of a name is
// enough. The other two can take a mark off the list, so they need a whole name. Otherwise
// "leftover rice" couldn't be bought after wild rice.
import ./nouns
import ./treatments

pub type EarlierNames { keys: Set<Text> = Set() }

pub fn EarlierNames.new() -> EarlierNames { EarlierNames {} }
pub fn EarlierNames.add(edit self, name: Str) { @keys.add(nouns.key(name)) }

// Says whether a part with this name would find an ingredient, as `Pantry.find_part` does. It's an
// earlier name or the end of one, perhaps after a word such as "melted".
pub fn EarlierNames.has_match_for(self, words: [Str]) -> Bool {
  // Whatever fits with that word fits without it.
  name = words.join(" ")
  key = nouns.key(treatments.name_without(name) else name)
  ending = " {key}"
  @keys.has(key) or @keys.any(earlier => earlier.ends_with(ending))
}

// Says whether the words are just an earlier name. They're given as a key for each word.
pub fn EarlierNames.has_whole(self, word_keys: [Text]) -> Bool { @keys.has(word_keys.join(" ")) }

// Says whether the words have a whole earlier name anywhere in them, and a word such as "melted"
// that isn't its own. They're given as a key for each word.
pub fn EarlierNames.has_treated_within(self, word_keys: [Text]) -> Bool {
  treatment_count = word_keys.count(says_treatment)
  if treatment_count == 0 { return false }
  for earlier in @keys {
    for start, key in word_keys {
      if earlier.starts_with(key)
          and begins_with_name(word_keys[start..], earlier)
          and earlier.words().list().count(says_treatment) < treatment_count {
        return true
      }
    }
  }

  false
}

fn says_treatment(word: Str) -> Bool { treatments.is_treatment(nouns.bare(word)) }

// Says whether the words begin with the name, if any such as "melted" may be left out.
fn begins_with_name(word_keys: [Text], name_key: Str) -> Bool {
  var wanted = name_key
  for word in word_keys {
    (first, more) = wanted.cut(' ')
    if word == first {
      wanted = more else return true
    } else if not says_treatment(word) {
      return false
    }
  }

  false
}
