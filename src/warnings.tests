// The warnings on the card. range.tests has those for ranges.
import ./card_helpers { Few, card_for, size_as_read, unglued, warnings }
import ./fraction { Fraction }
import ./layout
import ./main { card_text }
import ./recipe { Servings }

// --- Overuse ---

test "a recipe that adds up has no warnings, at any size" (servings: Servings) {
  third = "[a third of the flour]"
  expect warnings(servings, ["[100 g flour] [2 eggs] [salt]", third, third, third, "[the salt]"])
    == []
}

test "overuse is reported in the step where it happens" {
  steps = [
    "[200 g butter]",
    "[half of the butter]",
    "[150 g of the butter]",
    "[the remaining butter]",
  ]
  expect warnings(8, steps) == [
    "Step 3 overuses the butter: it takes 300 g, with only 200 g left.",
    "Step 4 overuses the butter: there's none left.",
  ]
  expect warnings(4, ["[2 eggs] [some of the eggs] [3 of the eggs]"])
    == ["Step 1 overuses the eggs: it takes 3, with less than 2 left."]
}

test "scaling down can make a fixed part too much" {
  steps = ["[100 g butter]", "[30 g of the butter, fixed] [some of the butter]"]
  expect warnings(4, steps) == []
  expect warnings(1, steps)[0] == "Step 2 overuses the butter: it takes 30 g, with only 25 g left."
}

test "after a part of unknown size, all that there was before it is too much" {
  part = each("[200 g of the flour]", "[the flour]")
  expect warnings(8, ["[200 g flour] [some of the flour]", part])
    == ["Step 2 overuses the flour: it takes 400 g, with less than 400 g left."]

  half = "[half of the flour]"
  expect warnings(4, ["[200 g flour] [1 tbsp of the flour]", half, half])[1..]
    == ["Step 3 overuses the flour: it takes 100 g, with less than 100 g left."]
}

test "after a part of unknown size, the rest isn't too much, and a little less may not be" {
  part = each("[the remaining flour]", "[199 g of the flour]")
  expect warnings(8, ["[200 g flour] [some of the flour]", part]) == []
}

type Helping = grams(Few) | thirteenths(Few) | unknown

// This doesn't follow what's left. It just adds up what the sentences say, as a cook would find
// out.
test "a cook runs out exactly if the card warns of overuse" (
  helpings: List<Helping>,
  servings: Few,
) {
  var steps: List<Text> = ["[13 g flour]"]
  for helping in helpings {
    steps.push(match helping {
      :grams(grams) => "[{grams} g of the flour]"
      :thirteenths(count) => "[{count}/13 of the flour]"
      :unknown => "[some of the flour]"
    })
  }

  card = card_for(servings, steps.join("\n\n"))
  bought = card.ingredients[0].total else panic("it was measured")
  crumb = Fraction(1, 1_000_000_000)
  var used = Fraction(0)
  for index, helping in helpings {
    sentence = unglued(card.method[index + 1].sentences)
    used = used.plus(if helping is :unknown { crumb } else { size_as_read(sentence, bought) })
    is_warned = layout.warnings(card).any(text => text.starts_with("Step {index + 2} overuses"))
    expect is_warned == used.exceeds(bought.most)
  }
}

// --- Unused and unclear amounts ---

test "what's left at the end is warned of as never used" {
  expect warnings(4, ["[200 g butter] [a quarter of the butter]"]) == ["Never used: 150 g butter."]
}

test "a part is warned of if it comes before its ingredient" {
  expect warnings(4, ["[half of the butter]", "[200 g butter]"])
    == ["Step 1 uses the butter, but no earlier mark lists any."]
}

test "the remaining butter is warned of if none has been taken" {
  expect warnings(4, ["Melt half of [200 g butter]", "[the remaining butter]"])
    == ["Step 2 uses the remaining butter, but no earlier mark takes any of it."]
}

test "a half outside the mark isn't counted, so the remaining butter takes it all" {
  input = """
    Serves 4

    Melt half of [200 g butter] in [1 3/4 cups milk].

    Add [the remaining butter].

    Dot with [10 g of the butter].
    """
  expect card_text(input, 2) == """
    Serves 2
    Scaled from 4. Pans, times and temperatures are as written.

    Warnings
      ! Step 2 uses the remaining butter, but no earlier mark takes any of it.
      ! Step 3 overuses the butter: there's none left.

    Ingredients
                    100 g  butter
      3/4 cup plus 2 tbsp  milk

    Method
      1. Melt half of 100 g butter in 3/4 cup plus 2 tbsp milk.
      2. Add the remaining butter (100 g).
      3. Dot with 5 g of the butter.

    """
}

test "a spoonful of weighed flour is warned of, since they can't be compared" {
  expect warnings(4, ["[200 g flour] [1 tbsp of the flour]"]) == [
    "Step 1 takes 1 tbsp of the flour from 200 g. Those can't be compared, so what's left isn't known.",
  ]
}
