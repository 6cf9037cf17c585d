import ./card_helpers { listed }
import ./mark_helpers { measured, supply }
import ./marks

test "a time or a temperature can't be scaled as an ingredient" {
  mark = each("10 minutes", "half an hour", "180 °C", "350 F", "200 degrees", "2 h")
  expect marks.read(mark) fails :not_an_ingredient
}

test "a time or a temperature may be run on to its number" {
  expect marks.read(each("180°C", "10min", "180 C")) fails :not_an_ingredient
}

test "a full stop or another word doesn't hide a time, a temperature or an unclear unit" {
  expect marks.read(each("350 F.", "10 min.", "5 more minutes")) fails :not_an_ingredient
  expect marks.read("1 T. sugar") fails :unclear_unit
}

test "a time or a temperature is refused, however it's written" {
  word = each(
    "s",
    "sec",
    "min",
    "Minutes",
    "hrs",
    "night",
    "months",
    "F",
    "deg",
    "centigrade",
    "°C",
    "˚C",
  )
  before = each("", "more", "full", "extra")
  expect marks.read(
    "{each("10", "two", "half a")} {before} {word}{each("", ".", "!", " each side")}"
  ) fails :not_an_ingredient
}

test "a name may have a word that's also a time or a temperature" {
  name = each("vitamin C", "day-old rolls", "extra large eggs", "eggs per day")
  expect marks.read("2 {name}").meaning == supply(name, measured(2, :item))
}

test "day old bread isn't a time" {
  expect listed(8, "[4 slices day old bread]") == ["8 slices day old bread"]
}

test "a single letter isn't taken for a spoon or a cup" {
  expect marks.read(each("2 T sugar", "1 c flour")) fails :unclear_unit
}
