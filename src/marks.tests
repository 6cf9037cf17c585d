import ./mark_helpers { measured, reading, supply }

test "an amount and a name" {
  expect read("200 g unsalted butter").meaning == supply("unsalted butter", measured(200, :gram))
  expect read("a pinch of salt").meaning == supply("salt", measured(1, :pinch))
  expect read("1 bay leaf, Fixed").meaning == supply("bay leaf", measured(1, :item, true))
  expect read("50 g 70% chocolate").meaning == supply("70% chocolate", measured(50, :gram))
  expect read("500 g 00 flour").meaning == supply("00 flour", measured(500, :gram))
}

test "a name with no amount" {
  expect read(each("salt", "some salt", "a little salt", "a bit of salt")).meaning
    == supply("salt", none)
  expect read("half and half").meaning == supply("half and half", none)
}

test "a number above twelve has to be in digits" {
  expect read(
    each("twenty eggs", "two hundred grams flour", "twenty-one figs")
  ) fails :number_in_words
  expect read("2 tbsp thousand island dressing").meaning is :supply(_)
}

test "a mark needs a name" { expect read("200 g") fails :no_name }
test "an amount can't be zero" { expect read("0 g salt") fails :zero_amount }

test "a number can't have a comma" {
  expect read(each("1,5 kg flour", "1,000 g flour")) fails :comma_in_number
}

test "only fixed or divided may follow a comma" {
  expect read(each("1 onion, chopped", "1 egg, fixd", "1 egg fixed", "1 egg,")) fails :unknown_flag
}

test "only a new amount can be divided" {
  expect read(each("salt, divided", "half of the salt, divided")) fails :misplaced_divided
}

test "a third egg isn't a third of an egg" {
  expect read(each("a third egg", "the fourth egg")) fails :unclear_fraction
  expect read("{each("a", "the")} third 400 g can of peas") fails :unclear_fraction
  expect read("a third of a 400 g can peas").meaning == read("1/3 x 400 g can peas").meaning
}

test "a word that may be a place in order is a fraction only where that's clear" {
  word = each("third", "fourth", "fifth", "sixth", "eighth", "tenth")
  expect read("{each("", "a", "the", "the remaining")} {word} egg") fails :unclear_fraction

  rest = each("cup milk", "of an egg", "of the eggs", "the eggs", "of remaining eggs")
  expect read("a {word} {rest}").meaning == read("one-{word} {rest}").meaning
  expect read("one {word} egg").meaning == read("a {word} of an egg").meaning
}

fn advice_for(mark: Str) -> Problem? {
  if reading(mark, []) is :refused(problem) { problem } else { none }
}

// A mark with two faults is told of just one, so the order of the checks shows.
test advice_for {
  "¹/₂ cup milk, chopped"                         => :unknown_flag
  "another two eggs fixed"                        => :stray_number
  "2 eggs x2 fixed"                               => :unknown_flag
  "juice of 2 of the lemons"                      => :stray_number
  "juice of one of the lemons"                    => :unclear_part
  "the rest of 1/2-1 butter"                      => :ranged_share
  "the rest of the 200 g butter, divided"         => :rest_of_amount
  "the rest of half the butter, fixed"            => :rest_of_amount
  "half of the rest of 1/2-1 butter"              => :rest_of_amount
  "half of the rest of the 200 g butter, divided" => :misplaced_divided
  "half of the rest of the 200 g butter, fixed"   => :fixed_share
  "half of the remaining cup of the flour"        => :stray_number
  "half of the remaining cup of flour fixed"      => :unknown_flag
}
