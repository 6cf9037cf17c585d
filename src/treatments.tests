import ./card_helpers { Few, card_for, left_after_each, rewritten, unglued, warnings }
import ./main { card_text }
import ./mark_helpers { Synonym, Word, measured, opening_of, reading, supply }
import ./mistakes { Mistake }

// --- Finding the ingredient ---

// These are written out from README.md.
const treatment_words =
  "beaten browned chilled chopped cooked cooled diced drained grated hot melted sifted sliced "
    + "softened toasted warm"

test "each word for what's been done may come before a name or its end, in any case" {
  lower = each(treatment_words.words().list())
  word = each("{lower}", lower.upper_ascii())
  part = "half of the {word} {each("wild rice", "rice")}"
  method = "[200 g wild rice] [{part}]"
  expect rewritten(8, method) == "400 g wild rice {part} (200 g)"
  expect left_after_each(8, [method]) == ["200 g wild rice"]
  expect warnings(8, [method]) == ["Never used: 200 g wild rice."]
}

test "only one such word is set aside, and only before a name" {
  name = each("chopped toasted almonds", "finely chopped almonds", "almonds chopped", "chopped")
  expect warnings(4, ["[50 g almonds] [the {name}]"])
    == ["Step 1 uses the {name}, but no earlier mark lists any."]
}

test "a name that fits with my word wins over one that fits without it" {
  grated = each("grated cheddar", "finely grated cheddar")
  amounts = each("[100 g {grated}] [40 g cheddar]", "[40 g cheddar] [100 g {grated}]")
  expect left_after_each(4, ["{amounts} [half of the grated cheddar]"]) == ["50 g {grated}"]
  expect left_after_each(4, ["{amounts} [half of the melted cheddar]"]) == ["20 g cheddar"]
  expect left_after_each(4, ["{amounts} [half of the melted grated cheddar]"]) == ["50 g {grated}"]
  expect left_after_each(4, ["[{grated}] [40 g cheddar] [half of the grated cheddar]"]) == [""]
}

test "saying what's been done to a part never turns it into something to buy" (words: List<Word>) {
  opening = opening_of(words.first_items(3))
  pointer = each(["", "the", "of"] + Synonym.all.map(pointer => pointer.words))
  name = each("butter", "hot sauce", "stock", "leftover rice")
  earlier = ["butter", "hot sauce", "chicken stock", "leftover rice"]
  if reading("{opening} {pointer} {name}", earlier) is not :means(:part(_)) { return }
  expect reading("{opening} {pointer} {each("Melted", "melted cooled")} {name}", earlier)
    is not :means(:supply(_))
}

test "a new amount keeps its word, even after the plain ingredient" {
  expect reading("100 g {each("", "of")} grated cheddar", ["cheddar"])
    == :means(supply("grated cheddar", measured(100, :gram)))
}

test "the melted butter is a part of the butter" {
  input = """
    Serves 4

    Melt [40 g butter].

    Stir in [half of the melted butter].

    Fry in [the remaining butter].
    """
  expect card_text(input, 6) == """
    Serves 6
    Scaled from 4. Pans, times and temperatures are as written.

    Ingredients
      60 g  butter

    Method
      1. Melt 60 g butter.
      2. Stir in half of the melted butter (30 g).
         Left: 30 g butter
      3. Fry in the remaining butter (30 g).

    """
}

test "the hot stock finds chicken stock, in any case" {
  input = """
    Serves 4

    Heat [600-800 ml chicken stock].

    Add [200 ml of the Hot stock].

    Add [the remaining hot stock].
    """
  expect card_text(input, 8) == """
    Serves 8
    Scaled from 4. Pans, times and temperatures are as written.

    Ingredients
      1200 ml to 1600 ml  chicken stock

    Method
      1. Heat 1200 ml to 1600 ml chicken stock.
      2. Add 400 ml of the Hot stock.
         Left: 800 ml to 1200 ml chicken stock
      3. Add the remaining hot stock (800 ml to 1200 ml).

    """
}

test "a part of cans may be drained, and a new amount is listed with its word" {
  input = """
    Serves 4

    Drain [2 x 400 g cans beans].

    Mash [1 can of the drained beans].

    Add [some of the drained beans] and [100 g grated cheddar].
    """
  expect card_text(input, 8) == """
    Serves 8
    Scaled from 4. Pans, times and temperatures are as written.

    Ingredients
      1600 g  beans (buy 4 x 400 g cans)
       200 g  grated cheddar

    Method
      1. Drain 4 x 400 g cans beans.
      2. Mash 2 cans of the drained beans.
         Left: 800 g beans
      3. Add some of the drained beans and 200 g grated cheddar.
         Left: less than 800 g beans

    """
}

test "a part with no such ingredient, or with another word, is warned of" {
  input = """
    Serves 4

    Add [1 tsp paprika].

    Top with [the toasted almonds] and [half of the smoked paprika].
    """
  expect card_text(input, 8) == """
    Serves 8
    Scaled from 4. Pans, times and temperatures are as written.

    Warnings
      ! Step 2 uses the toasted almonds, but no earlier mark lists any.
      ! Step 2 uses the smoked paprika, but no earlier mark lists any.

    Ingredients
      2 tsp  paprika

    Method
      1. Add 2 tsp paprika.
      2. Top with the toasted almonds and half of the smoked paprika.

    """
}

test "the warm oil is refused after two oils" {
  input = """
    Serves 4

    Heat [2 tbsp olive oil] and [1 tbsp sesame oil].

    Add [half of the warm oil].
    """
  expect card_text(input, 8) fails Mistake { problem: :several_names, .. }
}

// --- Keeping my word ---

test "a part's sentence keeps my word, however it's scaled or reworded" (
  at: u8,
  servings: Few,
  is_loud: Bool,
) {
  words = treatment_words.words().list()
  lower = words[Int(at) % words.size]
  word = if is_loud { lower.upper_ascii() } else { "{lower}" }
  opening = each(
    "the",
    "half of the",
    "some of the",
    "leftover",
    "1 of your",
    "1-3 of the",
    "the remaining half",
    "a 400 g can of the",
  )
  name = each("eggs", "red", "cut", "cloves garlic")
  card = card_for(servings, "[20 {name}]\n\n[{opening} {word} {name}]")
  expect unglued(card.method[1].sentences).words().has(word)
}

test "it's the ingredient that agrees with a part's number, and not my word" {
  expect rewritten(16, "[2 pork cuts] [the remaining half sliced cut]").ends_with(" 2 sliced cuts")
  expect rewritten(2, "[2 large cloves garlic] [1 of the chopped cloves garlic]")
    .ends_with(" 1/2 chopped clove garlic")
}

test "half a beaten egg is still beaten" {
  input = """
    Serves 4

    Beat [2 eggs].

    Stir in [1 of the beaten eggs].

    Brush with [the rest of the beaten egg].
    """
  expect card_text(input, 2) == """
    Serves 2
    Scaled from 4. Pans, times and temperatures are as written.

    Ingredients
      1  egg

    Method
      1. Beat 1 egg.
      2. Stir in 1/2 beaten egg.
         Left: 1/2 egg
      3. Brush with the rest of the beaten egg (1/2).

    """
}

test "a warning keeps my word, and the list and what's left don't" {
  input = """
    Serves 4

    Grate [100 g parmesan].

    Stir in [80 g of the grated parmesan].

    Top with [half of the grated parmesan].
    """
  expect card_text(input, 8) == """
    Serves 8
    Scaled from 4. Pans, times and temperatures are as written.

    Warnings
      ! Step 3 overuses the grated parmesan: it takes 100 g, with only 40 g left.

    Ingredients
      200 g  parmesan

    Method
      1. Grate 200 g parmesan.
      2. Stir in 160 g of the grated parmesan.
         Left: 40 g parmesan
      3. Top with half of the grated parmesan (100 g).

    """
}
