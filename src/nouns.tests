const pairs: List<(Text, Text)> = [
  ("egg", "eggs"),
  ("Tomato", "Tomatoes"),
  ("avocado", "avocados"),
  ("bay leaf", "bay leaves"),
  ("cherry", "cherries"),
  ("turkey", "turkeys"),
  ("peach", "peaches"),
  ("olive", "olives"),
  ("cookie", "cookies"),
  ("red chilli", "red chillies"),
  ("glass of wine", "glasses of wine"),
  ("egg at room temperature", "eggs at room temperature"),
  ("onion (red)", "onions (red)"),
  ("fat clove garlic", "fat cloves garlic"),
  ("rounded tbsp flour", "rounded tbsp flour"),
  ("lemon pound cake", "lemon pound cakes"),
  ("shrimp", "shrimp"),
  ("asparagus", "asparagus"),
  ("jalapeño", "jalapeños"),
]

test "a name agrees with its number, however it was written" {
  for (one, many) in pairs {
    for written in [one, many] {
      expect agreeing(written, false) == one
      expect agreeing(written, true) == many
    }

    expect key(one) == key(many)
  }
}

expect key("Crème Fraîche") == key("CRÈME FRAÎCHE")
expect key("brown sugar") != key("sugar")

test "any name can be given a number" (name: Text, is_plural: Bool) {
  expect agreeing(name, is_plural).words().count() == name.words().count()
}

test "a word has the same key as its plural and its singular, whatever it ends with" {
  letters = "abcdefghijklmnopqrtuvwxyz"  // A word that ends with s may be plural already.
  for before in ["r", "c", "s", "z"] {
    for middle in "{letters}s".chars {
      for last in letters.chars {
        word = "ba{before}{middle}{last}"
        many = agreeing(word, true)
        expect key(many) == key(word)
        expect key(agreeing(many, false)) == key(word)
      }
    }
  }
}

test "a name keeps its first spelling and its first plural, whatever comes later" {
  guessed = Noun { text: "rasher bacon" }
  merged = guessed
    .merged_with(Noun { text: "Rashers bacon", plural: :as_written })
    .merged_with(each(guessed, Noun { text: "rashers Bacon", plural: :as_written }))
  expect (merged.agreeing(false), merged.agreeing(true)) == ("rasher bacon", "Rashers bacon")

  eggs = Noun { text: "egg" }.merged_with(Noun { text: "Eggs", plural: :as_written })
  expect eggs.agreeing(true) == "eggs"
}
