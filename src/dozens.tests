// A dozen is the number twelve.
import ./card_helpers { Few, card_for, left_after_each, listed }
import ./layout
import ./main { card_text }
import ./marks
import ./units { Unit }

table Dozens   | words: Str           | number: Int {
  article      | "a dozen"            | 12
  bare         | "dozen"              | 12
  loud         | "One Dozen"          | 12
  another      | "another dozen"      | 12
  spelled      | "two dozen"          | 24
  hyphenated   | "two-dozen"          | 24
  plural       | "2 dozens"           | 24
  joined       | "3dozen"             | 36
  mixed        | "1 1/2 dozen"        | 18
  decimal      | "2.5 dozen"          | 30
  half         | "half a dozen"       | 6
  a_half       | "a half dozen"       | 6
  half_hyphen  | "a half-dozen"       | 6
  half_hyphens | "half-a-dozen"       | 6
  third        | "a third of a dozen" | 4
}

// The cards may differ only in a sentence that keeps its author's words.
test "dozens give the same card as their number in digits" (
  dozens: Dozens,
  unit: Unit?,
  servings: Few,
) {
  method = each(
    "[# @ eggs] [14 @ of the eggs]",
    "[# @ of eggs, fixed] [half of the eggs]",
    "[2 @ eggs] [# @ eggs, divided]",
    "[18 @ eggs] [# @ of the eggs] [the remaining eggs]",
    "[18 @ eggs] [# @ of the eggs, fixed]",
    "[18 @ eggs] [6 @ of the eggs] [the remaining # @ eggs]",
    "[# cloves] [2 of the cloves]",
  ).replace("@", unit?.many else "")
  card = card_for(servings, method.replace("#", dozens.words))
  in_digits = card_for(servings, method.replace("#", "{dozens.number}"))
  expect card.ingredients == in_digits.ingredients
  expect layout.warnings(card) == layout.warnings(in_digits)
  expect card.method[0].leftovers == in_digits.method[0].leftovers
  expect card.method[0].sentences.replace(dozens.words, "{dozens.number}")
    == in_digits.method[0].sentences
}

test "a fraction of a dozen is never a share" {
  expect left_after_each(4, ["[6 eggs] [1/24 dozen of the eggs]"]) == ["5 1/2 eggs"]
}

test "a dozen that doesn't follow a number is part of the name" {
  expect listed(8, "[a baker's dozen rolls] [a few dozen peas] [dozens of figs]")
    == ["2 baker's dozens rolls", "dozen peas", "dozens of figs"]
}

test "a dozen is refused where twelve would be" {
  expect marks.read("a dozen") fails :no_name
  expect marks.read("0 dozen eggs") fails :zero_amount
  expect marks.read("half a dozen minutes") fails :not_an_ingredient
  expect marks.read("{each("a further", "a good", "another two")} dozen eggs") fails :stray_number
  expect marks.read(each("an extra half dozen eggs", "a dozen and a half eggs")) fails :stray_number
}

test "dozens of eggs are added to single ones, and taken from them" {
  input = """
    Serves 4

    Take [two dozen eggs].

    Boil [6 of the eggs].

    Fry [half a dozen of the eggs].

    Beat [the remaining eggs], and glaze with [2 eggs].
    """
  expect card_text(input, 6) == """
    Serves 6
    Scaled from 4. Pans, times and temperatures are as written.

    Ingredients
      39  eggs

    Method
      1. Take 36 eggs.
      2. Boil 9 of the eggs.
         Left: 27 eggs
      3. Fry 9 of the eggs.
         Left: 18 eggs
      4. Beat the remaining eggs (18), and glaze with 3 eggs.

    """
}

test "overuse of a dozen is reported, and an unscaled dozen keeps its words" {
  input = """
    Serves 4

    Take [a dozen eggs].

    Boil [14 of the eggs].

    Roast [a dozen cloves garlic], and crush [2 cloves garlic].
    """
  expect card_text(input, 4) == """
    Serves 4

    Warnings
      ! Step 2 overuses the eggs: it takes 14, with only 12 left.

    Ingredients
             12  eggs
      14 cloves  garlic

    Method
      1. Take a dozen eggs.
      2. Boil 14 of the eggs.
      3. Roast a dozen cloves garlic, and crush 2 cloves garlic.

    """
}
