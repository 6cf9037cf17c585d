import ./quantity { glue }

// The card for a method that's written for four.
fn card_for(servings: Servings, method: Str) -> Card {
  Card(recipe.read("Serves 4\n{method}"), servings)
}

fn plain(text: Str) -> Text { text.replace(glue, " ") }

fn rewritten(servings: Servings, method: Str) -> Text {
  plain(card_for(servings, method).method.map(step => step.sentences).join(" "))
}

fn listed(servings: Servings, method: Str) -> List<Text> {
  card_for(servings, method).ingredients.map(item => match item.total {
    some(total) => plain("{total.text()} {wording.name_after(total, item.name)}")
    none => item.name
  })
}

test "amounts are scaled exactly" {
  expect rewritten(6, "Mix [200g flour] and [1 cup of milk].")
    == "Mix 300 g flour and 1 1/2 cups of milk."
  expect rewritten(1, "Add [1/3 tsp salt] and [1 kg rice].") == "Add 1/12 tsp salt and 250 g rice."
}

test "names and units agree with their new numbers" {
  expect rewritten(8, "[an egg], [a pinch of salt]") == "2 eggs, 2 pinches of salt"
  expect rewritten(2, "[2 tomatoes], [2 cloves garlic]") == "1 tomato, 1 clove garlic"
  expect rewritten(8, "[1 heaped tbsp flour], [1 fat clove garlic]")
    == "2 heaped tbsp flour, 2 fat cloves garlic"
}

test "at its own size, a recipe keeps its author's words" {
  expect rewritten(4, "Add [half a lemon] and [1½ Tbsp. oil].")
    == "Add half a lemon and 1½ Tbsp. oil."
}

test "times, temperatures, pans and fixed amounts never change" (servings: Servings) {
  expect rewritten(
    servings,
    `Bake [a bay leaf, fixed] and [salt] in {2 tins} at 180 °C for <5 min>.`,
  ) == "Bake a bay leaf and salt in 2 tins at 180 °C for 5 min."
}

test "the list adds up each ingredient, however it's spelled" {
  expect listed(4, "[1 egg] [1 kg Flour] [salt] [2 Eggs] [250 g flour] [salt]")
    == ["3 eggs", "1.25 kg Flour", "salt"]
  expect listed(8, "[1 tsp salt, fixed] [1 tsp salt]") == ["3 tsp salt"]
}

test "weights, volumes and counts are listed side by side, and never added" {
  expect listed(4, "[100 g butter] [1 egg] [1 tbsp butter] [1 stick butter] [butter] [20 g butter]")
    == ["120 g butter", "1 tbsp butter", "1 stick butter", "butter", "1 egg"]
}

test "a part is scaled, but never listed" {
  method = "Weigh [200 g butter]. Melt [50 g of the butter] and chill [the remaining butter]."
  expect rewritten(8, method).contains("Melt 100 g of the butter and chill the remaining butter")
  expect listed(8, method) == ["400 g butter"]
  expect listed(4, "[half of the butter] [50 g of the sugar]") == []
}
