import ./card_helpers { listed, warnings }
import ./fraction { Fraction }
import ./main { card_text }
import ./mark_helpers { Opening, Synonym, Word, butter, measured, opening_of, reading, supply }
import ./marks
import ./mentions { Part }
import ./mistakes { Mistake }

// --- "The", "that", "both" and pronouns ---

test "other words that point back to an earlier mention" {
  expect marks.read("50 g of {each("that", "this", "reserved", "the reserved")} butter").meaning
    == butter(:amount(measured(50, :gram)))
  expect marks.read(each("both eggs", "both of the eggs", "those eggs")).meaning
    == :part(Part { name: "eggs", portion: :share(Fraction(1)) })
}

test "no phrase that points back is ever listed" (words: List<Word>) {
  mention = marks.read(words.first_items(7).map(word => word.text).join(" ")) catch _ { return }
  if words.first_items(7).any(word => word is :the | :remaining) {
    expect mention.meaning is :part(_)
  }
}

test "50 g of it isn't something to buy" {
  expect marks.read(each("50 g of it", "2 of them", "50% of butter")) fails :unclear_part
}

test "no amount of a pronoun is listed" {
  opening = each(Opening.all).text
  pronoun = each("it", "them", "It.", "its juice", "their leaves")
  expect marks.read(
    "{opening} {each("", "of")} {pronoun}".replace("of of", "of")
  ) fails :unclear_part
  expect marks.read("{each("a splash", "2 heaped tbsp", "juice")} of {pronoun}") fails :unclear_part
}

test "a pronoun may be about the ingredient itself" {
  expect marks.read("400 g tomatoes in their juice").meaning
    == supply("tomatoes in their juice", measured(400, :gram))
}

// --- "Your" and "leftover" ---

test "before a whole earlier name, other ways to point back are read as the and remaining" {
  pointer = each(Synonym.all)
  opening = each("", "all", "half of", "some of", "2", "50 g of", "the rest of", "a glug of")
  name = "{each("", "Warm")} {each("Egg", "wild rice", "all purpose flour")}"
  mark = "{opening} # {name}{each("", ", fixed", ", divided")}"
  earlier = ["eggs", "wild rice", "all purpose flour"]
  expect reading(mark.replace("#", pointer.words), earlier)
    == reading(mark.replace("#", pointer.plain), earlier)
}

test "my own or leftover butter is never bought again, whatever comes before it" (
  words: List<Word>,
  pointer: Synonym,
) {
  opening = opening_of(words.first_items(4))
  expect reading("{opening} {pointer.words} butter", ["butter"]) is not :means(:supply(_))
}

test "before any other words, your and leftover belong to the name" {
  rest = each("rice", "hot rice", "favorite cheese", "smoked cheese", "cheese rind")
  name = "{each("your", "leftover", "your leftover")} {rest}"
  earlier = ["wild rice", "cheese"]
  expect reading("200 g of {name}", earlier) == :means(supply(name, measured(200, :gram)))
  expect reading("the {name}", earlier)
    == :means(:part(Part { name, portion: :share(Fraction(1)) }))
}

test "your remaining butter is refused, and never bought, if butter isn't a whole earlier name" {
  mark = "{each("", "half of", "50 g of")} your remaining {each("", "melted")} butter"
  expect reading(mark, [each("unsalted butter", "eggs")]) == :refused(:unclear_part)
}

test "a listed name keeps its leftover, even once the rest of it is listed too" {
  name = each("leftover rice", "cold leftover rice", "leftover cooked rice")
  expect reading("{each("the", "your")} {name}", [name, "rice"])
    == :means(:part(Part { name, portion: :share(Fraction(1)) }))
  expect reading("50 g {name}", [name, "rice"]) == :means(supply(name, measured(50, :gram)))
}

test "your butter and leftover butter aren't bought again" {
  input = """
    Serves 4

    Weigh [200 g butter].

    Melt [50 g of your butter].

    Rub in [half of your leftover butter].

    Dot with [leftover butter].
    """
  expect card_text(input, 8) == """
    Serves 8
    Scaled from 4. Pans, times and temperatures are as written.

    Ingredients
      400 g  butter

    Method
      1. Weigh 400 g butter.
      2. Melt 100 g of the butter.
         Left: 300 g butter
      3. Rub in half of your leftover butter (150 g).
         Left: 150 g butter
      4. Dot with leftover butter (150 g).

    """
}

test "leftover rice and your favorite cheese are still something to buy" {
  input = """
    Serves 4

    Boil [100 g wild rice], and warm [300 g leftover rice].

    Fry [the leftover rice] with [200 g of your favorite cheese].
    """
  expect card_text(input, 8) == """
    Serves 8
    Scaled from 4. Pans, times and temperatures are as written.

    Ingredients
      200 g  wild rice
      600 g  leftover rice
      400 g  your favorite cheese

    Method
      1. Boil 200 g wild rice, and warm 600 g leftover rice.
      2. Fry the leftover rice (600 g) with 400 g of your favorite cheese.

    """
}

// --- "Your" with a word for what's been done ---

// Words that may follow "your", after butter, leftover rice and grated cheddar.
table Filling | text: Str {
  butter      | "butter"
  leftover    | "leftover"
  rice        | "rice"
  grated      | "grated"
  cheddar     | "cheddar"
  melted      | "Melted"
  cooled      | "(cooled)"
  lightly     | "lightly"
}

// Tries each way of leaving out words for what's been done. At least one has to go.
fn hides_a_name(words: [Filling], names: [Str], kept: Str = " ", is_shorter: Bool = false) -> Bool {
  word = words.first() else return is_shorter and names.any(name => kept.contains(" {name} "))
  hides_a_name(words[1..], names, "{kept}{word.text} ", is_shorter)
    or (word is :grated | :melted | :cooled and hides_a_name(words[1..], names, kept, true))
}

test "your means the wherever I say what's been done to an earlier ingredient, and only there" (
  more: List<Filling>,
) {
  words = [each(Filling.all), each(Filling.all)] + more.first_items(3)
  name = words.map(word => word.text).join(" ")
  earlier = ["butter", "leftover rice", "grated cheddar"]
  if hides_a_name(words, earlier) {
    opening = each("", "half of", "50 g of", "oil for")
    expect reading("{opening} your {name}", earlier) == reading("{opening} the {name}", earlier)
  } else if not earlier.any(known => name.ends_with(known)) {
    expect reading("50 g of your {name}", earlier)
      == :means(supply("your {name}", measured(50, :gram)))
  }
}

test "your beaten eggs point back from the middle of a name, as your eggs do" {
  expect reading("1 tbsp oil for your {each("", "beaten")} eggs", ["eggs"])
    == :refused(:unclear_part)
}

test "a part that finds no ingredient is warned of, and isn't listed" {
  (amount, name) =
    each(("200 g butter", "butter melted"), ("300 g leftover rice", "leftover cooked rice"))
  method = "[{amount}] [50 g of your {name}]"
  expect listed(4, method) == [amount]
  expect warnings(4, [method]) == ["Step 1 uses the {name}, but no earlier mark lists any."]
}

test "your melted butter is a part, and so is your leftover melted butter" {
  input = """
    Serves 4

    Melt [200 g butter].

    Brush on [50 g of your melted butter].

    Pour over [half of your leftover melted butter].
    """
  expect card_text(input, 8) == """
    Serves 8
    Scaled from 4. Pans, times and temperatures are as written.

    Warnings
      ! Never used: 150 g butter.

    Ingredients
      400 g  butter

    Method
      1. Melt 400 g butter.
      2. Brush on 100 g of the melted butter.
         Left: 300 g butter
      3. Pour over half of your leftover melted butter (150 g).
         Left: 150 g butter

    """
}

test "your lightly beaten eggs are warned of, and your favorite cheese is bought" {
  input = """
    Serves 4

    Take [3 eggs] and [100 g cheese].

    Add [1 of your lightly beaten eggs].

    Top with [50 g of your favorite cheese].
    """
  expect card_text(input, 8) == """
    Serves 8
    Scaled from 4. Pans, times and temperatures are as written.

    Warnings
      ! Step 2 uses the lightly beaten eggs, but no earlier mark lists any.

    Ingredients
          6  eggs
      200 g  cheese
      100 g  your favorite cheese

    Method
      1. Take 6 eggs and 200 g cheese.
      2. Add 2 of the lightly beaten eggs.
      3. Top with 100 g of your favorite cheese.

    """
}

// --- "Reserved" ---

test "a part that's called reserved is only bought if it would be when called remaining" (
  words: List<Word>,
) {
  opening = opening_of(words.first_items(3))
  before = each("", "your", "melted", "knob of")
  name = each("butter", "Stock", "hot stock", "leftover rice", "half lemon", "stock for basting")
  earlier = ["butter", "chicken stock", "leftover rice", "lemons"]
  expect reading("{opening} {before} reserved {name}", earlier) is not :means(:supply(_))
    or reading("{opening} {before} remaining {name}", earlier) is :means(:supply(_))
}

test "reserved belongs to a name that isn't of an earlier ingredient" {
  name = each("your reserved pasta water", "ladle of reserved pasta water", "fat reserved")
  earlier = each("pasta", "splash of reserved pasta water")
  expect reading("50 g of {name}", [earlier]) == :means(supply(name, measured(50, :gram)))
}

test "reserved butter that can't be read as a part is refused" {
  mark = each("50 g of melted reserved butter", "a knob of reserved butter")
  expect reading(mark, ["butter"]) == :refused(:unclear_part)
}

test "a knob of reserved butter is refused after unsalted butter" {
  input = """
    Serves 4

    Melt [50 g unsalted butter].

    Brush on [a knob of reserved butter].
    """
  expect card_text(input, 8) fails Mistake { line: 5, problem: :unclear_part, .. }
}

test "your reserved butter and your other egg aren't bought again" {
  input = """
    Serves 4

    Take [200 g butter] and [3 eggs].

    Mix [150 g of the butter] with [2 of the eggs].

    Brush with [50 g of your reserved butter] and [your other egg].
    """
  expect card_text(input, 8) == """
    Serves 8
    Scaled from 4. Pans, times and temperatures are as written.

    Ingredients
      400 g  butter
          6  eggs

    Method
      1. Take 400 g butter and 6 eggs.
      2. Mix 300 g of the butter with 4 of the eggs.
         Left: 100 g butter, 2 eggs
      3. Brush with 100 g of the butter and your other egg (2).

    """
}

test "your reserved pasta water is bought, and those eggs and all the eggs aren't" {
  input = """
    Serves 4

    Take [2 cups all purpose flour] and [3 eggs].

    Mix [half of the flour] with [1 of those eggs].

    Add [the remaining all purpose flour] and [the rest of all the eggs].

    Pour in [1 cup of your reserved pasta water].
    """
  expect card_text(input, 8) == """
    Serves 8
    Scaled from 4. Pans, times and temperatures are as written.

    Ingredients
      4 cups  all purpose flour
           6  eggs
      2 cups  your reserved pasta water

    Method
      1. Take 4 cups all purpose flour and 6 eggs.
      2. Mix half of the flour (2 cups) with 2 of the eggs.
         Left: 2 cups all purpose flour, 4 eggs
      3. Add the remaining all purpose flour (2 cups) and the rest of all the eggs
         (4).
      4. Pour in 2 cups of your reserved pasta water.

    """
}
