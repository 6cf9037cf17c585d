// Asks `has_match_for`, `has_whole` and `has_treated_within`, in that order.
fn after_unsalted_butter(name: Str) -> (Bool, Bool, Bool) {
  var earlier = EarlierNames()
  earlier.add("unsalted butter")
  words = name.words().list()
  keys = words.map(word => nouns.key(word))
  (earlier.has_match_for(words), earlier.has_whole(keys), earlier.has_treated_within(keys))
}

test after_unsalted_butter {
  "unsalted butter"                => (true, true, false)
  "butter"                         => (true, false, false)
  "melted butter"                  => (true, false, false)
  "melted unsalted butter"         => (true, false, true)
  "lightly melted unsalted butter" => (false, false, true)
  "soft unsalted butter"           => (false, false, false)
}
