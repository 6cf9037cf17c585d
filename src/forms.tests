import ./fraction { Fraction }
import ./quantity { glue }
import ./units { Unit }

type Positive = Int where 1 <= it <= 2000

// Returns the amount at the start of the text as the card would word it, and the words after it.
fn split(text: Str) -> (Text, Text)? {
  words = text.words().list()
  found = try read(Words(words), 0)
  (found.value.text().replace(glue, " "), words[found.length..].join(" "))
}

test "terms are one amount, which is shown as their total would be" {
  expect split("1 cup plus 4 tbsp milk") == ("1 1/4 cups", "milk")
  expect split("2 tbsp Plus half a cup of milk") == ("1/2 cup plus 2 tbsp", "of milk")
  expect split("1 cup plus 10 ml milk") == ("250 ml", "milk")
  expect split("1 kg plus 200 g plus 50g flour") == ("1.25 kg", "flour")
  expect split("1 lb 4 oz plus 1 lb 8 oz beef") == ("2 3/4 lb", "beef")
}

test "only ounces after pounds need no plus" {
  expect split("{each("1 lb 4 oz", "1lb 4oz", "1 lb. 4 oz.", "one pound four ounces")} beef")
    == ("1 1/4 lb", "beef")
  expect split("1 lb 4 fl oz beef") == ("1 lb", "4 fl oz beef")
  expect split("4 oz 1 lb beef") == ("4 oz", "1 lb beef")
  expect split("1 kg 200 g beef") == ("1 kg", "200 g beef")
  expect split("1 lb 4 oz 2 oz beef") == ("1 1/4 lb", "2 oz beef")
}

test "plus joins two weights or two volumes, and nothing else" {
  (one, other) = (each(Unit.all), each(Unit.all))
  text = "2 {one.many} plus 3 {other.many} flour"
  if one.kind == other.kind and one.kind is not :count {
    expect read(Words(text.words().list()), 0)?.value.size
      == Fraction(2 * one.hundredths + 3 * other.hundredths, 100)
  } else {
    expect split(text) fails :mixed_units
  }
}

test "no term may be zero" {
  expect split(each("0 lb 4 oz beef", "1 cup plus 0 tbsp milk")) fails :zero_amount
}

test "an amount on the card can be written in a mark" (
  top: Positive,
  bottom: Positive,
  unit: Unit,
) {
  shown = Quantity(Fraction(top, bottom), unit)
  words = "{shown.text().replace(glue, " ")} flour".words().list()
  found = read(Words(words), 0) else panic("it has an amount")
  expect found.value.size == shown.size and found.value.is_like(shown)
  expect found.length == words.size - 1
}
