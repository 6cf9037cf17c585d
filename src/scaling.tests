// Scaling the amounts, and rewording the sentences that have them.
import ./card_helpers { Few, card_for, listed, rewritten, size_as_read, unglued }
import ./fraction { Fraction }
import ./main { card_text }
import ./recipe { Servings }
import ./units { Unit }

test "amounts are scaled exactly" {
  expect rewritten(6, "Mix [200g flour] and [1 cup of milk].")
    == "Mix 300 g flour and 1 1/2 cups of milk."
  expect rewritten(1, "Add [1/3 tsp salt] and [1 kg rice].") == "Add 1/12 tsp salt and 250 g rice."
}

test "at its own size, a recipe keeps its author's words" {
  expect rewritten(4, "Add [half a lemon] and [1½ Tbsp. oil].")
    == "Add half a lemon and 1½ Tbsp. oil."
}

test "times, temperatures, pans and fixed amounts never change" (servings: Servings) {
  expect rewritten(
    servings,
    `Bake [a bay leaf, fixed] and [salt] in {2 tins} at 180 °C for <5 min>.`,
  ) == "Bake a bay leaf and salt in 2 tins at 180 °C for 5 min."
}

test "a part is scaled, but never listed" {
  method = "Weigh [200 g butter]. Melt [50 g of the butter] and chill [the remaining butter]."
  expect rewritten(8, method)
    .contains("Melt 100 g of the butter and chill the remaining butter (300 g).")
  expect listed(8, method) == ["400 g butter"]
  expect listed(4, "[half of the butter] [50 g of the sugar]") == []
}

test "a share is printed with its amount" {
  expect rewritten(8, "[1 cup milk]: [2 tbsp of the milk], [half the milk], [the rest of the milk]")
    == "2 cups milk: 4 tbsp of the milk, half the milk (1 cup), the rest of the milk (3/4 cup)"
}

// The part is a share if it has no unit and is less than one.
test "a sentence tells the cook to take what's counted as taken" (
  top: Few,
  bottom: Few,
  unit: Unit?,
  is_fixed: Bool,
  servings: Few,
) {
  unit_name = unit?.many else ""
  number = Fraction(top, bottom).mixed_text()
  amount = "{number} {unit_name}"
  part =
    each("{amount} of the eggs", "{amount} of the remaining eggs", "the other {amount} of the eggs")
  card =
    card_for(servings, "[20 {unit_name} eggs{if is_fixed { ", fixed" } else { "" }}]\n\n[{part}]")
  total = card.ingredients[0].total else panic("it was measured")
  taken = total.most.minus(card.method[1].leftovers[0].range.most)

  // A share has its amount in brackets, and a cook may go by either.
  (phrase, in_brackets) = unglued(card.method[1].sentences).trim_suffix(")").cut('(')
  if in_brackets is some(shown) { expect size_as_read(shown, total) == taken }
  expect size_as_read(phrase.trim_prefix("the other "), total) == taken
}

test "a fixed part stays the same, and the rest makes up the difference" {
  expect rewritten(8, "[100 g butter]: [20 g of the butter, fixed], [the remaining butter]")
    == "200 g butter: 20 g of the butter, the remaining butter (180 g)"
}

test "half an egg isn't printed as half of the eggs" {
  input = """
    Serves 4

    Take [4 eggs].

    Beat [1 of the eggs].

    Stir in [the remaining eggs].
    """
  expect card_text(input, 2) == """
    Serves 2
    Scaled from 4. Pans, times and temperatures are as written.

    Ingredients
      2  eggs

    Method
      1. Take 2 eggs.
      2. Beat 1/2 egg.
         Left: 1 1/2 eggs
      3. Stir in the remaining eggs (1 1/2).

    """
}

test "less than one apple is named, and one apple or a share is still of the apples" {
  input = """
    Serves 4

    Peel [8 apples].

    Slice [3 of the apples].

    Stew [4 of the apples].

    Grate [1/8 of the apples].
    """
  expect card_text(input, 1) == """
    Serves 1
    Scaled from 4. Pans, times and temperatures are as written.

    Ingredients
      2  apples

    Method
      1. Peel 2 apples.
      2. Slice 3/4 apple.
         Left: 1 1/4 apples
      3. Stew 1 of the apples.
         Left: 1/4 apple
      4. Grate 1/8 of the apples (1/4).

    """
}
