import ./card_helpers { Few, card_for, left_after_each, listed, pick, rewritten }
import ./layout
import ./main { card_text }
import ./wording

const pairs: List<(Text, Text)> = [
  ("egg", "eggs"),
  ("Tomato", "Tomatoes"),
  ("avocado", "avocados"),
  ("bay leaf", "bay leaves"),
  ("cherry", "cherries"),
  ("turkey", "turkeys"),
  ("peach", "peaches"),
  ("olive", "olives"),
  ("cookie", "cookies"),
  ("red chilli", "red chillies"),
  ("glass of wine", "glasses of wine"),
  ("egg at room temperature", "eggs at room temperature"),
  ("onion (red)", "onions (red)"),
  ("fat clove garlic", "fat cloves garlic"),
  ("rounded tbsp flour", "rounded tbsp flour"),
  ("lemon pound cake", "lemon pound cakes"),
  ("shrimp", "shrimp"),
  ("asparagus", "asparagus"),
  ("jalapeño", "jalapeños"),
]

test "a name agrees with its number, however it was written" {
  for (one, many) in pairs {
    for written in [one, many] {
      expect agreeing(written, false) == one
      expect agreeing(written, true) == many
    }

    expect key(one) == key(many)
  }
}

expect key("Crème Fraîche") == key("CRÈME FRAÎCHE")
expect key("brown sugar") != key("sugar")

test "any name can be given a number" (name: Text, is_plural: Bool) {
  expect agreeing(name, is_plural).words().count() == name.words().count()
}

test "a word has the same key as its plural and its singular, whatever it ends with" {
  letters = "abcdefghijklmnopqrtuvwxyz"  // A word that ends with s may be plural already.
  for before in ["r", "c", "s", "z"] {
    for middle in "{letters}s".chars {
      for last in letters.chars {
        word = "ba{before}{middle}{last}"
        many = agreeing(word, true)
        expect key(many) == key(word)
        expect key(agreeing(many, false)) == key(word)
      }
    }
  }
}

// --- Guessing a plural on the card ---

test "names and units agree with their new numbers" {
  expect rewritten(8, "[an egg], [a pinch of salt]") == "2 eggs, 2 pinches of salt"
  expect rewritten(2, "[2 tomatoes], [2 cloves garlic]") == "1 tomato, 1 clove garlic"
  expect rewritten(8, "[1 heaped tbsp flour], [1 fat clove garlic]")
    == "2 heaped tbsp flour, 2 fat cloves garlic"
}

test "a smoothie and two smoothies are one ingredient" {
  expect listed(4, "[1 smoothie] [2 smoothies] [2 yuzus] [1 yuzu]") == ["3 smoothies", "3 yuzus"]
  expect rewritten(2, "[2 mousses] [2 bayleaves]") == "1 mousse 1 bayleaf"
}

test "an onion that's chopped doesn't become choppeds" {
  expect rewritten(8, "[1 onion finely chopped], [1 egg for pound cake], [1 chocolate pound cake]")
    == "2 onions finely chopped, 2 eggs for pound cake, 2 chocolate pound cakes"
}

test "only the counted word of a name changes with its number" {
  (one, many) = each(
    ("egg", "eggs"),
    ("chopped onion", "chopped onions"),
    ("pork belly", "pork bellies"),
    ("cardamom seed", "cardamom seeds"),
    ("lemon pound cake", "lemon pound cakes"),
    ("cinnamon stick", "cinnamon sticks"),
    ("Large Clove garlic", "Large Cloves garlic"),
    ("rounded tablespoon flour", "rounded tablespoons flour"),
    ("generous lb of beef", "generous lb of beef"),
  )
  aside = each(
    "",
    " beaten",
    " very thinly sliced",
    " peeled and diced",
    " cut into wedges",
    " FOR tin loaves",
    " (per cup rice)",
  )
  expect rewritten(8, "[1 {one}{aside}]") == "2 {many}{aside}"
  expect rewritten(2, "[2 {many}{aside}]") == "1 {one}{aside}"
  expect listed(4, "[2 {many}{aside}]") == ["2 {many}{aside}"]
}

// --- My own plural ---

test "a name keeps its first spelling and its first plural, whatever comes later" {
  guessed = Noun { text: "rasher bacon" }
  merged = guessed
    .merged_with(Noun { text: "Rashers bacon", plural: :as_written })
    .merged_with(each(guessed, Noun { text: "rashers Bacon", plural: :as_written }))
  expect (merged.agreeing(false), merged.agreeing(true)) == ("rasher bacon", "Rashers bacon")

  eggs = Noun { text: "egg" }.merged_with(Noun { text: "Eggs", plural: :as_written })
  expect eggs.agreeing(true) == "eggs"
}

const name_words: List<Text> = [
  "rashers", "Bacon", "ribs", "celery", "egg", "well", "beaten", "feet", "clove", "for", "(thin)",
]

test "a name that I wrote after two or more keeps my words wherever there's more than one" (
  words: List<u8>,
  servings: Few,
) {
  name = (["large"] + words.first_items(4).map(at => pick(name_words, at))).join(" ")
  count = each("20", "two dozen", "20-24")
  part = each("2 of the", "2-8 of the", "some of the")
  card = card_for(servings, "[{count} {name}]\n\n[{part} {name}]")
  expect card.method[0].sentences.ends_with(" {name}")
  expect wording.listed_name(card.ingredients[0]) == name
  expect wording.leftover(card.method[1].leftovers[0]).ends_with(" {name}")
  expect layout.warnings(card).all(warning => warning.ends_with(" {name}."))
  if part != "2 of the" or servings > 1 { expect card.method[1].sentences.ends_with(" {name}") }
}

test "the list has my plural, whichever mark gave it" {
  marks = each("[1 rasher bacon] [2 rashers bacon]", "[2 rashers bacon] [1 rasher bacon]")
  expect listed(4, marks) == ["3 rashers bacon"]
  expect listed(4, "[1-2 rashers bacon]") == ["1 to 2 rashers bacon"]
}

test "the list has my plural in the case that the name first had, or else a guess" {
  input = """
    Serves 4

    Fry [1 rasher bacon] and [1 egg].

    Add [2 rashers bacon], [2 Eggs] and [1 fat clove garlic].

    Add [1 fat clove garlic] and [1 lemon pound cake].

    Serve with [1 lemon pound cake].
    """
  expect card_text(input, 4) == """
    Serves 4

    Ingredients
      3  rashers bacon
      3  eggs
      2  fat cloves garlic
      2  lemon pound cakes

    Method
      1. Fry 1 rasher bacon and 1 egg.
      2. Add 2 rashers bacon, 2 Eggs and 1 fat clove garlic.
      3. Add 1 fat clove garlic and 1 lemon pound cake.
      4. Serve with 1 lemon pound cake.

    """
}

test "a name is still made to agree if I wrote less than two, or if there's one or less" {
  expect rewritten(8, "[1 piece ginger], [1 1/2 lemon], [1 piece of ginger]")
    == "2 piece gingers, 3 lemons, 2 pieces of ginger"
  expect rewritten(2, "[2 rashers bacon], [2 pieces of ginger]")
    == "1 rashers bacon, 1 piece of ginger"
  expect listed(1, "[2 eggs] [2 eggs]") == ["1 egg"]
  expect left_after_each(4, ["[2 eggs] [1 of the eggs]"]) == ["1 egg"]
}

test "rashers bacon and ribs celery keep their words" {
  input = """
    Serves 4

    Fry [4 rashers bacon], [2 ribs celery] and [1 onion].

    Chop [half of the bacon] into [2 eggs well beaten].
    """
  expect card_text(input, 8) == """
    Serves 8
    Scaled from 4. Pans, times and temperatures are as written.

    Warnings
      ! Never used: 4 rashers bacon.

    Ingredients
      8  rashers bacon
      4  ribs celery
      2  onions
      4  eggs well beaten

    Method
      1. Fry 8 rashers bacon, 4 ribs celery and 2 onions.
      2. Chop half of the bacon (4) into 4 eggs well beaten.
         Left: 4 rashers bacon

    """
}
