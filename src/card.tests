import ./quantity { glue }

// The card for a method that's written for four.
fn card_for(servings: Servings, method: Str) -> Card {
  Card(recipe.read("Serves 4\n{method}"), servings)
}

fn plain(text: Str) -> Text { text.replace(glue, " ") }

fn rewritten(servings: Servings, method: Str) -> Text {
  plain(card_for(servings, method).method.map(step => step.sentences).join(" "))
}

test "amounts are scaled exactly" {
  expect rewritten(6, "Mix [200g flour] and [1 cup of milk].")
    == "Mix 300 g flour and 1 1/2 cups of milk."
  expect rewritten(1, "Add [1/3 tsp salt] and [1 kg rice].") == "Add 1/12 tsp salt and 250 g rice."
}

test "names and units agree with their new numbers" {
  expect rewritten(8, "[an egg], [a pinch of salt]") == "2 eggs, 2 pinches of salt"
  expect rewritten(2, "[2 tomatoes], [2 cloves garlic]") == "1 tomato, 1 clove garlic"
  expect rewritten(8, "[1 heaped tbsp flour], [1 fat clove garlic]")
    == "2 heaped tbsp flour, 2 fat cloves garlic"
}

test "at its own size, a recipe keeps its author's words" {
  expect rewritten(4, "Add [half a lemon] and [1½ Tbsp. oil].")
    == "Add half a lemon and 1½ Tbsp. oil."
}

test "times, temperatures, pans and fixed amounts never change" (servings: Servings) {
  expect rewritten(
    servings,
    `Bake [a bay leaf, fixed] and [salt] in {2 tins} at 180 °C for <5 min>.`,
  ) == "Bake a bay leaf and salt in 2 tins at 180 °C for 5 min."
}
