import unicode
import ./card_helpers {
  Few, card_for, left_after_each, listed, rewritten, size_as_read, unglued, warnings,
}
import ./layout
import ./main { card_text }
import ./mark_helpers { butter, measured, reading, supply }
import ./marks
import ./mistakes { Mistake }
import ./units { Unit }

// --- What makes a part ---

test "shares of the whole" {
  half = each(
    "half of the",
    "Half the",
    "1/2 of the",
    "½ of",
    "the other half of the",
    "the remaining half of the",
  )
  expect marks.read("{half} butter").meaning == butter(:share(Fraction(1, 2)))
  expect marks.read("another third of the butter").meaning == butter(:share(Fraction(1, 3)))
  expect marks.read("{each("the", "all the", "all of the")} butter").meaning
    == butter(:share(Fraction(1)))
}

test "shares of what's left" {
  rest = each("the remaining", "remaining", "The rest of the", "rest of", "all the remaining")
  expect marks.read("{rest} butter").meaning == butter(:share_of_rest(Fraction(1)))
  expect marks.read("two thirds of the {each("remaining", "rest of the")} butter").meaning
    == butter(:share_of_rest(Fraction(2, 3)))
}

test "measured and vague parts" {
  expect marks.read(
    "{each("50 g of the", "50g of the remaining", "the remaining 50 g")} butter"
  ).meaning == butter(:amount(measured(50, :gram)))
  expect marks.read("1 tbsp of the butter, fixed").meaning
    == butter(:amount(measured(1, :tablespoon, true)))
  expect marks.read("{each("some", "a little", "most")} of the butter").meaning == butter(:vague)
}

test "these only look like parts" {
  expect marks.read("50 g of butter").meaning == supply("butter", measured(50, :gram))
  expect marks.read("all purpose flour").meaning == supply("all purpose flour", none)
  expect marks.read("half of a lemon").meaning is :supply(_)
}

test "a part that can't be read is refused, and never listed" {
  expect marks.read(
    each("2 glugs of the oil", "juice of the lemon", "25% of the rice")
  ) fails :unclear_part
  expect marks.read("half of the 200 g butter") fails :stray_number
  expect marks.read("half of the butter, fixed") fails :fixed_share
  expect marks.read(each("half of the", "the rest of")) fails :no_name
}

test "only a number below one is a share" {
  expect left_after_each(4, ["[4 eggs] [3/3 of the eggs]"]) == ["3 eggs"]
  expect left_after_each(4, ["[4 eggs] [all of the eggs]"]) == [""]
}

// --- A name that begins like an amount ---

test "the remaining all purpose flour is only what's left" {
  expect rewritten(
    4,
    "[2 cups all purpose flour] [half of the flour] [the remaining all purpose flour]",
  ).ends_with("the remaining all purpose flour (1 cup)")
  expect rewritten(8, "[100 ml half fat cream] [the half fat cream]").ends_with("(200 ml)")
  expect rewritten(8, "[500 g 00 flour] [the 00 flour]").ends_with("(1000 g)")
  expect listed(4, "[00 flour]") == ["00 flour"]
}

test "the five spice isn't five of the spice" {
  expect rewritten(8, "[1 tsp five spice] [the five spice]")
    == "2 tsp five spice the five spice (2 tsp)"
  expect rewritten(8, "[2 eggs] [the two eggs]") == "4 eggs 4 of the eggs"
}

test "what a part comes to doesn't depend on how its ingredient's name begins" (servings: Few) {
  start =
    each("all both some more half quarter third another 00 70% day minute second".words().list())
  brand = each("", "best")
  opening = each("the", "that", "the remaining", "the rest of the", "half of the", "20 g of the")
  method = "[120 g {brand} # rye flour] [10 g of the flour] [{opening} # rye flour]"
  expect rewritten(servings, method.replace("#", start))
    == rewritten(servings, method.replace("#", "dark")).replace("dark", start)
}

// --- A fraction with no "of" ---

test "the remaining half lemon is half of one lemon, and not of them all" {
  steps = ["[2 lemons]", "[1 1/2 of the lemons]", "[the remaining half lemon]"]
  expect warnings(4, steps) == []
  expect rewritten(4, steps.join(" ")).ends_with("the remaining half lemon")
  expect rewritten(8, steps.join(" ")) == "4 lemons 3 of the lemons 1 lemon"
  expect warnings(4, ["[1/2 onion]", "[the 1/2 onion]"]) == []
}

test "a part that gives the amount that's left uses it up" (
  top: Few,
  bottom: Few,
  unit: Unit?,
  servings: Few,
) {
  unit_name = unit?.many else ""
  rest = Fraction(top, bottom)
  total = rest.plus(Fraction(2))
  steps: List<Text> = [
    "[{total.mixed_text()} {unit_name} lemons{each("", ", fixed")}] [2 {unit_name} of the lemons]",
    "[{each("the remaining", "the other", "that")} {rest.mixed_text()} {unit_name} lemons]",
  ]
  card = card_for(servings, steps.join("\n\n"))
  expect layout.warnings(card) == []

  bought = card.ingredients[0].total else panic("it was measured")
  (_, amount) = unicode.split_prefix_where(card.method[1].sentences, char => not char.is_digit())
  expect size_as_read(unglued(amount), bought) == card.method[0].leftovers[0].range.most
}

test "a fraction just before a name is a share, if the ingredient isn't counted" {
  expect rewritten(8, "[90 g cheese] [2/3 of the cheese] [the remaining 1/3 cheese]")
    .ends_with("the remaining 1/3 cheese (60 g)")
}

test "the remaining half lemon is of one lemon, and the remaining 1/3 cheese is a share" {
  input = """
    Serves 4

    Take [2 lemons] and [90 g cheese].

    Mix [1 1/2 of the lemons] with [2/3 of the cheese].

    Add [the remaining half lemon] and [the remaining 1/3 cheese].
    """
  expect card_text(input, 8) == """
    Serves 8
    Scaled from 4. Pans, times and temperatures are as written.

    Ingredients
          4  lemons
      180 g  cheese

    Method
      1. Take 4 lemons and 180 g cheese.
      2. Mix 3 of the lemons with 2/3 of the cheese (120 g).
         Left: 1 lemon, 60 g cheese
      3. Add 1 lemon and the remaining 1/3 cheese (60 g).

    """
}

// --- "The rest of" before an amount ---

test "the rest of an amount is refused" {
  rest = "{each("the rest of", "remainder of", "half of the rest of")} {each("", "the")}"
  amount = each("200 g", "a", "half", "two", "dozen", "2-3", "400 g can of", "2 x 400 g cans")
  expect marks.read("{rest} {amount} figs") fails :rest_of_amount
}

test "the rest of the 200 g butter is refused" {
  input = """
    Serves 4

    Weigh [200 g butter].

    Rub in [50 g of the butter].

    Melt [the rest of the 200 g butter].
    """
  expect card_text(input, 8) fails Mistake { line: 7, .. }
}

table Whole  | amount: Str      | part: Str {
  weight     | "200 g"          | "50 g"
  two_units  | "1 lb 2 oz"      | "2 oz"
  range      | "2-3 cups"       | "1 cup"
  count      | "3"              | "1"
  spelled    | "two"            | "1"
  fraction   | "half"           | "a quarter"
  dozen      | "dozen"          | "2"
  half_dozen | "half a dozen"   | "2"
  pack       | "400 g can of"   | "100 g"
  packs      | "2 x 400 g cans" | "1 can"
}

test "the rest of something takes just what's left, or is refused" (servings: Few) {
  whole = each(Whole.all)
  rest = each("the rest of the", "Rest of", "the remainder of those", "all of the rest of the")
  before_name = each("", "all the", "both", whole.amount)
  steps: List<Text> = [
    "[{whole.amount} figs] [{whole.part} of the figs]",
    "[{rest} {before_name} figs]",
  ]
  card = card_for(servings, steps.join("\n\n")) catch _ {
    expect not before_name.is_empty()
    return
  }

  // Where the words are taken for a name, nothing is counted, and I'm told so.
  if card.warnings is [warning] and warning.trouble is :unlisted and before_name != whole.amount {
    return
  }

  expect layout.warnings(card) == [] and card.method[1].leftovers == []
}

test "the rest of an earlier name is what's left, though the name begins like an amount" {
  name = each("five spice", "half fat cream", "quarter pounders", "dozen mix", "all purpose flour")
  steps: List<Text> = [
    "[200 g of {each("", "best ")}{name}] [50 g of the {name}]",
    "[{each("", "all of ")}the rest of the {each("", "warm ")}{name}]",
  ]
  expect rewritten(8, steps.join(" ")).ends_with("{name} (300 g)")
  expect warnings(8, steps) == []
}

// --- A unit with no number ---

test "after the remaining, a singular unit is read as it is with a 1 before it" {
  others: List<Text> = ["Tablespoon", "tbs", "lb.", "fluid ounce", "level tsp", "pint carton"]
  unit = each(Unit.all.filter(unit => unit is not :item).map(unit => "{unit.one}") + others)
  opening = each("the remaining", "The Other", "reserved", "half of the remaining")
  name =
    each("flour", "of flour", "of the flour", "of your sifted flour", "of sugar", "flour, fixed")
  expect reading("{opening} {unit} {name}", ["flour"])
    == reading("{opening} 1 {unit} {name}", ["flour"])
}

test "a unit with no number may begin any amount after the remaining" {
  amount = each("lb 2 oz", "cup plus 2 tbsp", "pint carton")
  expect reading("the remaining {amount} flour", [])
    == reading("the remaining 1 {amount} flour", [])
  expect reading("the remaining {amount} flour", []) is :means(:part(Part { name: "flour", .. }))
}

test "a unit belongs to the name if it's plural, stands alone or is part of an earlier name" {
  name =
    each("cups of flour", "lbs flour", "heaped cups flour", "clove", "cup noodles", "pound cake")
  expect reading("the {each("remaining", "other")} {name}", [
    "flour", "cup noodles", "lemon pound cake",
  ]) == :means(:part(Part { name, portion: :share_of_rest(Fraction(1)) }))
}

test "a unit belongs to the name after the, or the rest of" {
  expect reading("{each("the", "the rest of the")} cup of flour", ["flour"])
    is :means(:part(Part { name: "cup of flour", .. }))
}

test "the remaining cup of flour and the other can of tomatoes are scaled" {
  input = """
    Serves 4

    Take [3 cups flour] and [2 x 400 g cans tomatoes].

    Mix [2 cups of the flour] with [1 can of the tomatoes].

    Add [the remaining cup of flour] and [the other can of tomatoes].
    """
  expect card_text(input, 8) == """
    Serves 8
    Scaled from 4. Pans, times and temperatures are as written.

    Ingredients
      6 cups  flour
      1600 g  tomatoes (buy 4 x 400 g cans)

    Method
      1. Take 6 cups flour and 4 x 400 g cans tomatoes.
      2. Mix 4 cups of the flour with 2 cans of the tomatoes.
         Left: 2 cups flour, 800 g tomatoes
      3. Add 2 cups of the flour and 2 cans of the tomatoes.

    """
}

test "the remaining cup noodles are all that's left, and the remaining tablespoon is one" {
  input = """
    Serves 4

    Take [3 tbsp oil] and [200 g cup noodles].

    Fry [50 g of the cup noodles] in [1 tbsp of the oil].

    Add [the remaining cup noodles] and [the remaining tablespoon oil].
    """
  expect card_text(input, 4) == """
    Serves 4

    Warnings
      ! Never used: 1 tbsp oil.

    Ingredients
      3 tbsp  oil
       200 g  cup noodles

    Method
      1. Take 3 tbsp oil and 200 g cup noodles.
      2. Fry 50 g of the cup noodles in 1 tbsp of the oil.
         Left: 150 g cup noodles, 2 tbsp oil
      3. Add the remaining cup noodles (150 g) and the remaining tablespoon oil.
         Left: 1 tbsp oil

    """
}
