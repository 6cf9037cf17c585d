import ./card_helpers { left_after_each, rewritten, unglued }
import ./main { card_text }

type Positive = Int where 1 <= it <= 2000

// Returns the amount at the start of the text, and the words after it.
fn read_start(text: Str) -> (Measured, Text)? {
  words = text.words().list()
  found = try read(Words(words))
  (found.value, words[found.length..].join(" "))
}

// The same, with the amount as the card would word it.
fn split(text: Str) -> (Text, Text)? {
  (amount, rest) = try read_start(text)
  (unglued(amount.range.text()), rest)
}

// The same, worded as a count of packs. Returns none if it isn't one.
fn split_packs(text: Str) -> (Text, Text)? {
  (amount, rest) = try read_start(text)
  each_one = try amount.pack
  (unglued(each_one.text(each_one.count_in(amount.range.most))), rest)
}

// --- Amounts in two units ---

test "terms are one amount, which is shown as their total would be" {
  expect split("1 cup plus 4 tbsp milk") == ("1 1/4 cups", "milk")
  expect split("2 tbsp Plus half a cup of milk") == ("1/2 cup plus 2 tbsp", "of milk")
  expect split("1 cup plus 10 ml milk") == ("250 ml", "milk")
  expect split("1 kg plus 200 g plus 50g flour") == ("1.25 kg", "flour")
  expect split("1 lb 4 oz plus 1 lb 8 oz beef") == ("2 3/4 lb", "beef")
}

test "only ounces after pounds need no plus" {
  expect split("{each("1 lb 4 oz", "1lb 4oz", "1 lb. 4 oz.", "one pound four ounces")} beef")
    == ("1 1/4 lb", "beef")
  expect split("1 lb 4 fl oz beef") == ("1 lb", "4 fl oz beef")
  expect split("4 oz 1 lb beef") == ("4 oz", "1 lb beef")
  expect split("1 kg 200 g beef") == ("1 kg", "200 g beef")
  expect split("1 lb 4 oz 2 oz beef") == ("1 1/4 lb", "2 oz beef")
}

test "plus joins two weights or two volumes, and nothing else" {
  (one, other) = (each(Unit.all), each(Unit.all))
  text = "2 {one.many} plus 3 {other.many} flour"
  if one.kind == other.kind and one.kind is not :count {
    expect read_start(text)?.0.range.most
      == Fraction(2 * one.hundredths + 3 * other.hundredths, 100)
  } else {
    expect split(text) fails :mixed_units
  }
}

test "no term may be zero" {
  expect split(each("0 lb 4 oz beef", "1 cup plus 0 tbsp milk")) fails :zero_amount
}

test "an amount on the card can be written in a mark" (
  top: Positive,
  bottom: Positive,
  unit: Unit,
) {
  shown = Quantity(Fraction(top, bottom), unit)
  words = "{unglued(shown.text())} flour".words().list()
  found = read(Words(words)) else panic("it has an amount")
  expect found.value.range.is_single() and found.value.range.most == shown.size
  expect found.value.range.is_like(Range.only(shown))
  expect found.length == words.size - 1
}

test "an amount in two units may be a part, or fixed, and keeps its words if it doesn't change" {
  method = "[1 lb 2 oz flour] [1 cup plus 1 tbsp milk, fixed] [1 oz plus 1/2 lb of the flour]"
  expect rewritten(4, method)
    == "1 lb 2 oz flour 1 cup plus 1 tbsp milk 1 oz plus 1/2 lb of the flour"
  expect rewritten(8, method) == "2 1/4 lb flour 1 cup plus 1 tbsp milk 1 lb plus 2 oz of the flour"
  expect left_after_each(4, [method]) == ["1/2 lb plus 1 oz flour"]
}

test "an amount in two units is scaled as its total" {
  input = """
    Serves 4

    Weigh [1 lb 2 oz flour].

    Sift [4 oz of the flour].

    Add [the remaining flour] and [3/4 cup plus 2 tbsp milk].
    """
  expect card_text(input, 8) == """
    Serves 8
    Scaled from 4. Pans, times and temperatures are as written.

    Ingredients
        2 1/4 lb  flour
      1 3/4 cups  milk

    Method
      1. Weigh 2 1/4 lb flour.
      2. Sift 8 oz of the flour.
         Left: 1 3/4 lb flour
      3. Add the remaining flour (1 3/4 lb) and 1 3/4 cups milk.

    """
}

// --- Ranges ---

test "a range is joined by to or or, or in digits by a dash" {
  numbers = each("2 to 3", "Two OR three", "2 or three", "2-3", "2–3", "2 - 3", "2 –3", "2- 3")
  expect split("{numbers} tbsp oil") == ("2 tbsp to 3 tbsp", "oil")
  expect split("{numbers} eggs") == ("2 to 3", "eggs")
  expect split("two - three eggs") == ("2", "- three eggs")
}

test "either end of a range may be any number" {
  expect split("200–250g rice") == ("200 g to 250 g", "rice")
  expect split("{each("1 1/2-2", "1½–2", "1.5-2")} cups oats") == ("1 1/2 cups to 2 cups", "oats")
  expect split("1-1 1/2 fl oz gin") == ("1 fl oz to 1 1/2 fl oz", "gin")
  expect split("{each(".25-.5", "a quarter to half a", "1/4 or 1/2 of a")} cup oats")
    == ("1/4 cup to 1/2 cup", "oats")
  expect split("one-third to two-thirds cup oats") == ("1/3 cup to 2/3 cup", "oats")
  expect split("1-2 heaped tsp sugar") == ("1 heaped tsp to 2 heaped tsp", "sugar")
}

test "a dozen after the second number covers the first, unless that has its own" {
  numbers = each("1-2 dozen", "one or two-dozen", "a dozen to two dozen", "a dozen to 24")
  expect split("{numbers} eggs") == ("12 to 24", "eggs")
  expect split("{each("half to a dozen", "half a dozen to a dozen")} eggs") == ("6 to 12", "eggs")
}

test "a range goes up from above zero" {
  numbers = each("1-1/2", "0-2", "2-2", "3 to 2", "two or two", "ten or a dozen", "a dozen or two")
  expect split("{numbers} cups milk") fails :bad_range
}

test "a range can't be in two units" {
  amount = each(
    "1-2 lb 4 oz",
    "1-2 lb four oz",
    "1 lb 2-3 oz",
    "1 lb two or three oz",
    "1-2 lb two or three oz",
    "1-2 cups Plus one tbsp",
  )
  expect split("{amount} beef") fails :mixed_forms
  expect split("1 cup plus one or two tbsp milk") fails :mixed_units
}

// --- Packs ---

test "a count of packs in digits needs an x or brackets, and one in words doesn't" {
  size = each("14 oz", "14oz", "14-ounce", "14 Oz.")
  packs =
    each("2 x #", "2X#", "2x #", "2 × #", "2 (#)", "2(#)", "2 x (#)", "two #", "two (#)", "two x #")
  expect split_packs("{packs.replace("#", size)} cans of beans") == ("2 x 14 oz cans", "of beans")
  expect split_packs("{each("2", "2 dozen", "1/2 a")} {size} cans beans") is none
}

test "a count may be a fraction or a dozen, and is one if it's left out" {
  expect split_packs("{each("half a", "half of a", "1/2 x")} 400g can peas")
    == ("1/2 x 400 g can", "peas")
  expect split_packs("a dozen 12-fl-oz bottles beer") == ("12 x 12 fl oz bottles", "beer")
  expect split_packs("{each("", "a", "another")} 2 1/2 lb bags rice")
    == ("1 x 2 1/2 lb bag", "rice")
}

test "each kind of pack may be singular or plural" {
  kind = each("can tin jar packet bag bottle box carton package tub".words().list())
  word = each(copy kind, if kind == "box" { "boxes" } else { "{kind}s" })
  expect split_packs("a 1 l {word} stock") == ("1 x 1 l {kind}", "stock")
}

test "a pack has a weight or a volume in digits, and then its kind" {
  text = each(
    "one pound bag",
    "a 2 inch tin",
    "2 x 400 g",
    "2 (14 oz cans",
    "a 20 g bunch",
    "1 can (400 g)",
    "1 cup of bottle",
  )
  expect split_packs("{text} peas") is none
  expect split_packs("{each("0 x 400 g", "2 x 0 g")} cans peas") fails :zero_amount
}

test "a pack can't be a range, or in two units" {
  text = each(
    "400-500 g can",
    "2-14 oz cans",
    "1 lb 2 oz can",
    "100 g plus 400 g can",
    "a 400 g can plus two oz",
  )
  expect split("{text} peas") fails :mixed_forms
}
