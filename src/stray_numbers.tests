import server/scenarios { CommandResult, run_command }
import ./card_helpers { listed, pick, rewritten, warnings, with_tool }
import ./main { card_text }
import ./mark_helpers { NameWord, Opening, measured, reading, supply }
import ./marks
import ./mentions { Supply }
import ./mistakes { Mistake }

// --- Numbers in digits ---

test "a number that wouldn't be scaled is refused" {
  mark = each(
    "2-3-4 eggs",
    "2 to 3 or 4 eggs",
    "two-three eggs",
    "2 tbsp to 3 tbsp oil",
    "500 g to 1 kg flour",
    "200g-250g rice",
    "2-3-inch pieces ginger",
    "1 cup (240 ml) milk",
    "2 400 g cans peas",
    "2 x 400 g peas",
    "1-2 x 400 g cans peas",
    "one or two 400 g cans peas",
    "a 400-500 g can peas",
    "2 x 1 lb 2 oz cans peas",
    "1 kg 200 g beef",
    "200 g (7 oz) flour",
    "juice of 2 lemons",
    "about 200 g rice",
    "1/0 cup oil",
    "1 000 g flour",
  )
  expect marks.read(mark) fails :stray_number
}

test "a number after a sign isn't left unscaled" {
  expect marks.read(
    each("≈200 g flour", "eggs ×2", "eggs x2", "*2* eggs", "２ eggs")
  ) fails :stray_number
}

test "a number that's joined to a name by punctuation isn't left unscaled" {
  expect marks.read(
    each("flour:200g", "flour(200g)", "eggs×2", "butter/100g lard")
  ) fails :stray_number
}

test "a number that's run on to the word before it isn't left unscaled" {
  mark = each("1 lb-2 oz flour", "flour-200g", "approx.200 g flour", "1 lb2oz flour", "eggs X2")
  expect marks.read(mark) fails :stray_number
}

test "whether a mark is refused doesn't depend on its case" {
  mark =
    each("eggs x2", "x2 eggs", "2 eggs (x½)", "flour-200g", "5 g v8 juice", "2 x 5 g cans peas")
  expect (reading(mark, []) is :refused(_)) == (reading(mark.upper_ascii(), []) is :refused(_))
}

test "only a letter makes a number part of a name" (sign: Char) {
  if unicode.is_letter(sign) { return }
  if sign == '⅟' {
    expect marks.read("flour ⅟200g") fails :small_fraction
    expect marks.read("(⅟2) eggs") fails :small_fraction
    return
  }

  expect marks.read("flour {sign}200g") fails :stray_number | :comma_in_number
  if sign is '°' | '˚' | '℃' | '℉' {
    expect marks.read("({sign}2) eggs") fails :not_an_ingredient
  } else {
    expect marks.read("({sign}2) eggs") fails :stray_number | :comma_in_number
  }
}

test "these names may have digits" {
  name = each(
    "V8 juice",
    "omega-3 eggs",
    "\"00\" flour",
    "“00” flour",
    "chocolate (70%)",
    "1-2% milk",
    "1.5% milk",
    "H₂O",
    "vitamin B₁/B₂",
    "70% cup chocolate",
    "V8 cans",
  )
  expect marks.read("5 g {name}").meaning == supply(name, measured(5, :gram))
}

test "a range with a unit at both ends is refused, even with no spaces" {
  input = """
    Serves 4

    Weigh [200 g–250 g flour].
    """
  expect card_text(input, 8) fails Mistake { line: 3, .. }
}

const joints: List<Text> = [" ", "", "-", "–", "—", ".", ". ", "/", "(", "_", "'", "x", " X"]
const scraps: List<Text> = ["½", "1 lb", "200 g", "a", "approx", "flour", "to", "of the", "V8"]

// The card gives a number that it has scaled in plain digits, and none of them comes to these.
const unscaled_numbers: List<Text> = ["37", "3.7", "3/7", "⅞", "1⅞", "³⁷", "³/₇", "３７"]

fn names_of(unit: Unit) -> List<Text> {
  ["{unit.one}", "{unit.many}"] + unit.other_names.words().map(name => "{name}")
}

test "a weight or a volume in digits is scaled or refused, whatever stands around it" (
  before: List<(u8, u8)>,
  number: u8,
  spelling: u8,
  is_loud: Bool,
) {
  unit = each(Unit.all.filter(unit => unit.kind is not :count or unit.one.starts_with("heaped")))
  name = pick(names_of(unit), spelling)
  gap = each("", " ", "-")
  amount = "{pick(unscaled_numbers, number)}{gap}{if is_loud { name.upper_ascii() } else { name }}"
  opening = before.first_items(3)
    .map(((scrap, joint)) => pick(scraps, scrap) + pick(joints, joint))
    .join("")
  mark = "[{opening}{amount}{each("", " flour", ".", ") flour")}]"
  sentence = rewritten(4000, "[9 kg flour] {mark}") catch _ { return }
  expect not sentence.contains(amount)
}

// --- Fractions in raised or lowered digits ---

test "a fraction in raised or lowered digits gets its own advice" {
  expect marks.read(
    each("1 ¹/₂ cups milk", "1¹/₂ eggs", "¹/₂ of the milk", "flour ⅟200g")
  ) fails :small_fraction
}

test "a fraction is scaled with its whole number or refused, whatever its digits look like" {
  (top, bottom) = (each("1", "¹", "₁"), each("3", "³", "₃"))
  fraction =
    each("{top}{each("/", " / ", "\u{2044}", "\u{2215}", "\u{ff0f}")}{bottom}", "⅟{bottom}")
  (whole, tripled) = each(("", 1), ("1", 4), ("1 ", 4), ("1-", 4))
  if whole == "1" and top == "1" { return }  // That's eleven thirds.
  list = listed(12, "[{whole}{fraction} {each("egg", "g egg")}]") catch _ { return }
  expect list[0].starts_with("{tripled} ") and list[0].bytes.count(byte => byte.is_digit()) == 1
}

test "a fraction in raised and lowered digits is refused, and other names with digits aren't" {
  input = """
    Serves 4

    Beat [2 omega-3 eggs] with [200 ml V8 juice] and [1 ⅓ cups water].

    Pour in [1 ¹\u{2044}₃ cups milk].
    """
  expect card_text(input, 8) fails Mistake { line: 5, .. }
}

// --- Numbers in words ---

// Every whole number from 0 to 100, and the articles.
fn spelled_numbers() -> List<Text> {
  ones = "one two three four five six seven eight nine".words().list()
  others =
    "a an zero ten eleven twelve thirteen fourteen fifteen sixteen seventeen eighteen nineteen"
  var numbers = (ones + others.words().list() + ["one hundred"]).map(word => "{word}")
  for tens in "twenty thirty forty fifty sixty seventy eighty ninety".words() {
    numbers.push(tens)
    for one in ones { numbers.push("{tens}-{one}") }
  }

  numbers
}

test "an amount that wouldn't be scaled is refused, whether it's in digits or in words" {
  mark = each(
    "juice of # lemons",
    "the juice of # lemons",
    "about # cups of flour",
    "some flour (# cups)",
    "a little of # lemons",
    "1 egg and # yolks",
    "2 of the eggs and # yolks",
  )
  for number in spelled_numbers() + ["1"] {
    expect marks.read(mark.replace("#", number)) fails :stray_number | :number_in_words
  }
}

test "a name is read whole, unless it has a number in words that may be an amount" (
  words: List<NameWord>,
) {
  opening = each(Opening.all)
  name = (["lemon"] + words.map(word => word.text)).join(" ")
  var may_be_amount = not opening.has_amount and words.any(word => word.is_number)
  for at in 1..words.size {
    if words[at - 1] is :joiner | :loud_joiner and words[at].is_number { may_be_amount = true }
  }

  if may_be_amount {
    expect marks.read("{opening.text} {name}") fails :stray_number
  } else {
    expect name == match marks.read("{opening.text} {name}").meaning {
      :supply(supplied) => supplied.name
      :part(part) => part.name
    }
  }
}

test "an amount in words that wouldn't be scaled is refused, with advice" with scenarios {
  with_tool(() => {
    mark = each(
      "[juice of one lemon]",
      "[juice of half a lemon]",
      "[about a cup of flour]",
      "[1 egg and one yolk]",
    )
    advice = "a mark has one amount, at its start. Put a second number outside it"
    expect run_command("--serves 8", input: "Serves 4\n\nAdd {mark}.\n")
      == CommandResult { exit_code: 1, stderr: "recipe: line 3: {mark}: {advice}\n" }
  })
}

test "a name may have a number in words that isn't an amount" {
  input = """
    Serves 4

    Mix [1 tsp five spice] into [2 cups half and half].

    Add the juice of [half a lemon], and dust with [five-spice powder].
    """
  expect card_text(input, 8) == """
    Serves 8
    Scaled from 4. Pans, times and temperatures are as written.

    Ingredients
       2 tsp  five spice
      4 cups  half and half
           1  lemon
        some  five-spice powder

    Method
      1. Mix 2 tsp five spice into 4 cups half and half.
      2. Add the juice of 1 lemon, and dust with five-spice powder.

    """
}

test "an amount inside a name isn't scaled, so it needs a mark of its own" {
  marks = "[1 egg and half a yolk], [juice of half lemon]"
  expect rewritten(8, marks).contains(each("and half a yolk", "juice of half lemon"))
  expect warnings(8, [marks]) == []
  expect rewritten(8, "[1 egg] and [half a yolk], the juice of [half a lemon]")
    == "2 eggs and 1 yolk, the juice of 1 lemon"
}

test "a part can point back to any name that could be listed, or to its end" (
  words: List<NameWord>,
) {
  name = (words.first_items(4).map(word => word.text) + ["spice"]).join(" ")
  listed = "{each("", "Chinese ")}{name}"
  if [name, listed].any(text => reading("1 tsp of {text}", []) is :refused(_)) { return }

  opening = each("the", "remaining", "the rest of the", "all of the", "some of the", "5 g of the")
  wanted = "{each("", "toasted ")}{name}"
  expect reading("{opening} {wanted}", [listed]) is :means(:part(part)) and part.name == wanted
  expect reading("your {listed}", [listed]) == reading("the {listed}", [listed])
}

test "an earlier name lets off only a part, and only with that name or its end" {
  mark = each(
    "Chinese five spice powder",
    "a little five spice powder",
    "some of the five spice",
    "the smoked five spice powder",
    "the hot five spice",
    "toasted five spice powder",
  )
  expect reading(mark, ["five spice powder"]) == :refused(:stray_number)
}

test "a part can point back to five spice" {
  input = """
    Serves 4

    Measure [2 tsp Chinese five spice].

    Rub in [half of the five spice].

    Dust with [the remaining five spice].
    """
  expect card_text(input, 8) == """
    Serves 8
    Scaled from 4. Pans, times and temperatures are as written.

    Ingredients
      4 tsp  Chinese five spice

    Method
      1. Measure 4 tsp Chinese five spice.
      2. Rub in half of the five spice (2 tsp).
         Left: 2 tsp Chinese five spice
      3. Dust with the remaining five spice (2 tsp).

    """
}

// --- An amount that runs on to a second number ---

test "another two eggs aren't one of anything" {
  mark = each(
    "another two eggs",
    "a further two eggs",
    "one cup four tablespoons flour",
    "1 & a half cups milk",
  )
  expect marks.read(mark) fails :stray_number
}

test "a further two eggs are refused after eggs too" {
  input = """
    Serves 4

    Beat [2 eggs].

    Add [a further two eggs].
    """
  expect card_text(input, 8) fails Mistake { line: 5, problem: :stray_number, .. }
}

test "an amount that runs on to a second number is refused, in digits or in words" {
  mark = each(
    "another # eggs",
    "another # tbsp oil",
    "a further # eggs",
    "an extra # cups of milk",
    "a good # pinches salt",
    "1 kg # g beef",
    "1 lb 2 oz # oz beef",
    "a cup # tablespoons flour",
    "1 & # halves",
  )
  for number in spelled_numbers().filter(word => word is not "a" | "an") + ["2"] {
    expect marks.read(mark.replace("#", number)) fails :stray_number | :number_in_words
  }
}

test "a name that begins with a number in words may follow a finished amount" {
  opening = each("a", "2", "1 tsp", "another tsp of", "a pinch of")
  expect marks.read("{opening} five spice rub").meaning
    is :supply(Supply { name: "five spice rub", .. })
  expect marks.read("1 tsp good five spice").meaning
    == supply("good five spice", measured(1, :teaspoon))
  expect marks.read("2 one pound loaves").meaning == supply("one pound loaves", measured(2, :item))
}

test "a term after the name isn't left unscaled" {
  expect marks.read("1 cup milk plus two tbsp") fails :stray_number
}
