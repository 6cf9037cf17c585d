type Positive = Int where 1 <= it <= 5000

// Returns the amount at the start of the text, and the words after it.
fn split(text: Str) -> (Text, Unit, Text)? {
  words = text.words().list()
  found = try Words(words).amount(0)
  (found.value.number.mixed_text(), found.value.unit, words[found.length..].join(" "))
}

test "numerals" {
  expect split("2 eggs") == ("2", :item, "eggs")
  expect split("0.1 l milk") == ("1/10", :liter, "milk")
  expect split(".5 kg rice") == ("1/2", :kilogram, "rice")
  expect split("{each("1 1/2", "3/2", "1½", "1 ½", "1.50")} cups oats") == ("1 1/2", :cup, "oats")
  expect split("⅔ cup oats") == ("2/3", :cup, "oats")
}

test "numbers in words" {
  expect split("An egg") == ("1", :item, "egg")
  expect split("twelve eggs") == ("12", :item, "eggs")
  expect split("half a lemon") == ("1/2", :item, "lemon")
  expect split("three quarters of a cup of milk") == ("3/4", :cup, "of milk")
  expect split("two-thirds of the milk") == ("2/3", :item, "of the milk")
}

test "units" {
  expect split("200g flour") == ("200", :gram, "flour")
  expect split("1 1/2tsp salt") == ("1 1/2", :teaspoon, "salt")
  expect split("2 Tbsp. oil") == ("2", :tablespoon, "oil")
  expect split("{each("4 fl oz", "4fl. oz.", "4 fluid ounces")} gin") == ("4", :fluid_ounce, "gin")
  expect split("2 cloves garlic") == ("2", :clove, "garlic")
  expect split("2 cloves") == ("2", :item, "cloves")
}

test "these don't begin with an amount" {
  text =
    each("salt", "half and half", "1/0 cup", "2-3 eggs", "1.2.3 g", "½½ g", "70% cocoa", ".", "")
  expect split(text) is none
}

test "a fraction reads back as it was written" (top: Positive, bottom: Positive) {
  text = Fraction(top, bottom).mixed_text()
  expect split("{text} g salt") == (text, :gram, "salt")
}

test "each number in words is read as its digits are" {
  wholes = "one two three four five six seven eight nine ten eleven twelve".words().list()
  top = each(1..=12)
  expect split("{wholes[top - 1]} g salt") == split("{top} g salt")

  (part, bottom) = each(
    ("third", 3),
    ("quarter", 4),
    ("fourth", 4),
    ("fifth", 5),
    ("sixth", 6),
    ("eighth", 8),
    ("tenth", 10),
  )
  expect split("{wholes[top - 1]}{each(" ", "-")}{part}{if top > 1 { "s" } else { "" }} g salt")
    == split("{top}/{bottom} g salt")
}

test "each spelling of a weight or a volume is read as its short form is" {
  spellings = each(
    "g gr gram grams gramme grammes",
    "kg kilo kilos kilogram kilograms",
    "oz ounce ounces",
    "lb lbs pound pounds",
    "ml milliliter milliliters millilitre millilitres",
    "l liter liters litre litres",
    "tsp tsps teaspoon teaspoons",
    "tbsp tbs tbsps tablespoon tablespoons",
    "pint pints pt",
    "quart quarts qt",
    "gallon gallons gal",
  )
    .words()
    .list()
  for spelling in spellings {
    expect split("2 {spelling} milk") == split("2 {spellings[0]} milk")
  }
}

test "a level spoon or cup is the plain one, and a heaped one is a count, however it's spelled" {
  spelling = each(
    "tsp tsps teaspoon Teaspoons tbsp Tbsp. tbs tbsps tablespoon tablespoons cup cups".words()
      .list()
  )
  number = each("2", "1 1/2", "a", "half a", "a third of a", "a dozen")
  (value, plain, rest) = split("{number} {spelling} of flour") else panic("it has an amount")
  expect split("{number} {each("level", "Level")} {spelling} of flour") == (value, plain, rest)

  heaped =
    split("{number} {each("heaped", "Heaping")} {spelling} of flour") else panic("it has an amount")
  expect heaped.0 == value and heaped.2 == rest
  expect heaped.1.kind is :count and heaped.1.many == "heaped {plain.many}"
}

test "before anything but a spoon or a cup, level and heaped belong to the name" {
  name =
    "{each("level", "heaped", "heaping")} {each("oz", "fl oz", "pints", "handfuls", "scoops")} oats"
  expect split("2 {name}") == ("2", :item, name)
}
