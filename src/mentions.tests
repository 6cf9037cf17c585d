fn measured(number: Int, unit: Unit, is_fixed: Bool = false) -> Measured {
  Measured { quantity: Quantity(Fraction(number), unit), is_fixed }
}

fn supply(name: Str, amount: Measured?) -> Meaning { :supply(Supply { name, amount }) }

test "an amount and a name" {
  expect read("200 g unsalted butter").meaning == supply("unsalted butter", measured(200, :gram))
  expect read("a pinch of salt").meaning == supply("salt", measured(1, :pinch))
  expect read("1 bay leaf, Fixed").meaning == supply("bay leaf", measured(1, :item, true))
  expect read("50 g 70% chocolate").meaning == supply("70% chocolate", measured(50, :gram))
  expect read("500 g 00 flour").meaning == supply("00 flour", measured(500, :gram))
}

test "a name with no amount" {
  expect read(each("salt", "some salt", "a little salt", "a bit of salt")).meaning
    == supply("salt", none)
  expect read("half and half").meaning == supply("half and half", none)
}

test "a number that wouldn't be scaled is refused" {
  mark = each(
    "2-3 eggs",
    "2 to 3 eggs",
    "two or three eggs",
    "2 - 3 eggs",
    "1 lb 4 oz beef",
    "200 g (7 oz) flour",
    "juice of 2 lemons",
    "about 200 g rice",
    "1/0 cup oil",
    "1 000 g flour",
  )
  expect read(mark) fails :stray_number
}

test "a time or a temperature can't be scaled as an ingredient" {
  mark = each("10 minutes", "half an hour", "180 °C", "350 F", "200 degrees", "2 h")
  expect read(mark) fails :not_an_ingredient
}

test "other mistakes" {
  expect read("200 g") fails :no_name
  expect read("0 g salt") fails :zero_amount
  expect read(each("1,5 kg flour", "1,000 g flour")) fails :comma_in_number
  expect read(each("1 onion, chopped", "1 egg, fixd", "1 egg fixed", "1 egg,")) fails :unknown_flag
}
