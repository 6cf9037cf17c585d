import ./card_helpers {
  Few, card_for, left_after_each, listed, rewritten, size_as_read, unglued, warnings,
}
import ./layout
import ./units { Unit }

test "amounts are scaled exactly" {
  expect rewritten(6, "Mix [200g flour] and [1 cup of milk].")
    == "Mix 300 g flour and 1 1/2 cups of milk."
  expect rewritten(1, "Add [1/3 tsp salt] and [1 kg rice].") == "Add 1/12 tsp salt and 250 g rice."
}

test "at its own size, a recipe keeps its author's words" {
  expect rewritten(4, "Add [half a lemon] and [1½ Tbsp. oil].")
    == "Add half a lemon and 1½ Tbsp. oil."
}

test "times, temperatures, pans and fixed amounts never change" (servings: Servings) {
  expect rewritten(
    servings,
    `Bake [a bay leaf, fixed] and [salt] in {2 tins} at 180 °C for <5 min>.`,
  ) == "Bake a bay leaf and salt in 2 tins at 180 °C for 5 min."
}

test "the list adds up each ingredient, however it's spelled" {
  expect listed(4, "[1 egg] [1 kg Flour] [salt] [2 Eggs] [250 g flour] [salt]")
    == ["3 eggs", "1.25 kg Flour", "salt"]
  expect listed(8, "[1 tsp salt, fixed] [1 tsp salt]") == ["3 tsp salt"]
}

test "weights, volumes and counts are listed side by side, and never added" {
  expect listed(4, "[100 g butter] [1 egg] [1 tbsp butter] [1 stick butter] [butter] [20 g butter]")
    == ["120 g butter", "1 tbsp butter", "1 stick butter", "butter", "1 egg"]
}

test "a part is scaled, but never listed" {
  method = "Weigh [200 g butter]. Melt [50 g of the butter] and chill [the remaining butter]."
  expect rewritten(8, method)
    .contains("Melt 100 g of the butter and chill the remaining butter (300 g).")
  expect listed(8, method) == ["400 g butter"]
  expect listed(4, "[half of the butter] [50 g of the sugar]") == []
}

test "what's left is followed from step to step" {
  steps = [
    "Weigh [200 g butter] and beat [3 eggs].",
    "Melt [half of the butter] with [1 of the eggs].",
    "Add [a third of the remaining butter] and [10 g of the butter].",
    "Add [the remaining butter] and [the other eggs].",
  ]
  expect left_after_each(4, steps) == ["", "100 g butter, 2 eggs", "56 2/3 g butter", ""]
  expect left_after_each(6, steps) == ["", "150 g butter, 3 eggs", "85 g butter", ""]
}

test "a share is printed with its amount" {
  expect rewritten(8, "[1 cup milk]: [2 tbsp of the milk], [half the milk], [the rest of the milk]")
    == "2 cups milk: 4 tbsp of the milk, half the milk (1 cup), the rest of the milk (3/4 cup)"
}

// The part is a share if it has no unit and is less than one.
test "a sentence tells the cook to take what's counted as taken" (
  top: Few,
  bottom: Few,
  unit: Unit?,
  is_fixed: Bool,
  servings: Few,
) {
  unit_name = unit?.many else ""
  number = Fraction(top, bottom).mixed_text()
  amount = "{number} {unit_name}"
  part =
    each("{amount} of the eggs", "{amount} of the remaining eggs", "the other {amount} of the eggs")
  card =
    card_for(servings, "[20 {unit_name} eggs{if is_fixed { ", fixed" } else { "" }}]\n\n[{part}]")
  total = card.ingredients[0].total else panic("it was measured")
  taken = total.most.minus(card.method[1].leftovers[0].range.most)

  // A share has its amount in brackets, and a cook may go by either.
  (phrase, in_brackets) = unglued(card.method[1].sentences).trim_suffix(")").cut('(')
  if in_brackets is some(shown) { expect size_as_read(shown, total) == taken }
  expect size_as_read(phrase.trim_prefix("the other "), total) == taken
}

test "a fixed part stays the same, and the rest makes up the difference" {
  expect rewritten(8, "[100 g butter]: [20 g of the butter, fixed], [the remaining butter]")
    == "200 g butter: 20 g of the butter, the remaining butter (180 g)"
}

test "after a part of unknown size, no amount is made up for the rest" {
  steps = ["Sift [200 g flour]. Dust with [some of the flour].", "Add [the remaining flour]."]
  expect left_after_each(4, steps) == ["less than 200 g flour", ""]
  expect rewritten(4, steps.join(" ")).ends_with("Add the remaining flour.")
}

test "a part is refused if it could be of two amounts" {
  expect card_for(4, "[100 g sugar] [50 g sugar]\n[half of the sugar]") fails Mistake {
    line: 3,
    problem: :several_amounts,
    ..,
  }
}

test "a recipe that adds up has no warnings, at any size" (servings: Servings) {
  third = "[a third of the flour]"
  expect warnings(servings, ["[100 g flour] [2 eggs] [salt]", third, third, third, "[the salt]"])
    == []
}

test "overuse is reported in the step where it happens" {
  steps = [
    "[200 g butter]",
    "[half of the butter]",
    "[150 g of the butter]",
    "[the remaining butter]",
  ]
  expect warnings(8, steps) == [
    "Step 3 overuses the butter: it takes 300 g, with only 200 g left.",
    "Step 4 overuses the butter: there's none left.",
  ]
  expect warnings(4, ["[2 eggs] [some of the eggs] [3 of the eggs]"])
    == ["Step 1 overuses the eggs: it takes 3, with less than 2 left."]
}

test "after a part of unknown size, all that there was before it is too much" {
  part = each("[200 g of the flour]", "[the flour]")
  expect warnings(8, ["[200 g flour] [some of the flour]", part])
    == ["Step 2 overuses the flour: it takes 400 g, with less than 400 g left."]

  half = "[half of the flour]"
  expect warnings(4, ["[200 g flour] [1 tbsp of the flour]", half, half])[1..]
    == ["Step 3 overuses the flour: it takes 100 g, with less than 100 g left."]
}

test "after a part of unknown size, the rest isn't too much, and a little less may not be" {
  part = each("[the remaining flour]", "[199 g of the flour]")
  expect warnings(8, ["[200 g flour] [some of the flour]", part]) == []
}

type Helping = grams(Few) | thirteenths(Few) | unknown

// This doesn't follow what's left. It just adds up what the sentences say, as a cook would find
// out.
test "a cook runs out exactly if the card warns of overuse" (
  helpings: List<Helping>,
  servings: Few,
) {
  var steps: List<Text> = ["[13 g flour]"]
  for helping in helpings {
    steps.push(match helping {
      :grams(grams) => "[{grams} g of the flour]"
      :thirteenths(count) => "[{count}/13 of the flour]"
      :unknown => "[some of the flour]"
    })
  }

  card = card_for(servings, steps.join("\n\n"))
  bought = card.ingredients[0].total else panic("it was measured")
  crumb = Fraction(1, 1_000_000_000)
  var used = Fraction(0)
  for index, helping in helpings {
    sentence = unglued(card.method[index + 1].sentences)
    used = used.plus(if helping is :unknown { crumb } else { size_as_read(sentence, bought) })
    is_warned = layout.warnings(card).any(text => text.starts_with("Step {index + 2} overuses"))
    expect is_warned == used.exceeds(bought.most)
  }
}

test "scaling down can make a fixed part too much" {
  steps = ["[100 g butter]", "[30 g of the butter, fixed] [some of the butter]"]
  expect warnings(4, steps) == []
  expect warnings(1, steps)[0] == "Step 2 overuses the butter: it takes 30 g, with only 25 g left."
}

test "other warnings" {
  expect warnings(4, ["[200 g butter] [a quarter of the butter]"]) == ["Never used: 150 g butter."]
  expect warnings(4, ["[half of the butter]", "[200 g butter]"])
    == ["Step 1 uses the butter, but no earlier mark lists any."]
  expect warnings(4, ["Melt half of [200 g butter]", "[the remaining butter]"])
    == ["Step 2 uses the remaining butter, but no earlier mark takes any of it."]
  expect warnings(4, ["[200 g flour] [1 tbsp of the flour]"]) == [
    "Step 1 takes 1 tbsp of the flour from 200 g. Those can't be compared, so what's left isn't known.",
  ]
}

test "parts come from the latest amount that's marked as divided" {
  method = "[200 g butter, divided] [half of the butter] [1 tbsp butter] [the remaining butter]"
  expect rewritten(4, method)
    == "200 g butter half of the butter (100 g) 1 tbsp butter the remaining butter (100 g)"
  expect warnings(4, ["[100 g sugar] [50 g sugar, divided] [half of the sugar]"])
    == ["Never used: 25 g sugar."]
  expect warnings(4, ["[100 g sugar, divided] [50 g sugar, divided] [the sugar]"])
    == ["Never used: 100 g sugar."]
}

test "a part may use the end of a name, if only one fits" {
  expect rewritten(4, "[200 g unsalted butter] [half of the butter]").ends_with("(100 g)")
  expect rewritten(4, "[80 g brown sugar] [10 g sugar] [half of the sugar]").ends_with("(5 g)")
  expect warnings(4, ["[sea salt] [the salt]"]) == []
  expect warnings(4, ["[1 cup buttermilk] [the milk]"])
    == ["Step 1 uses the milk, but no earlier mark lists any."]
  expect card_for(4, "[80 g brown sugar] [10 g icing sugar] [half of the sugar]") fails Mistake {
    problem: :several_names,
    ..,
  }
}

test "garlic cloves aren't garlic, but cloves of garlic are" {
  expect warnings(4, ["[2 garlic cloves] [the garlic]"])
    == ["Step 1 uses the garlic, but no earlier mark lists any."]
  expect warnings(4, ["[2 cloves garlic] [the garlic]"]) == []
}
