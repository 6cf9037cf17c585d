// Counted units and heaped spoons on the card. amounts.tests has how each unit is spelled.
import server/scenarios { CommandResult, run_command }
import ./card_helpers { left_after_each, listed, with_tool }
import ./main { card_text }

test "bags, bottles, boxes, cartons, packages and tubs are counted units" {
  (one, many) = each(
    ("bag", "bags"),
    ("bottle", "bottles"),
    ("box", "boxes"),
    ("carton", "cartons"),
    ("package", "packages"),
    ("tub", "tubs"),
  )
  expect listed(6, "[1 {one} stock] [3 {many} of stock] [2 tea {many}]")
    == ["6 {many} stock", "3 tea {many}"]
  expect left_after_each(4, ["[2 {many} stock] [1 {one} of the stock]"]) == ["1 {one} stock"]
}

test "level and heaped spoons measure the ingredient that's named after them" {
  input = """
    Serves 4

    Mix [1 level tsp salt] with [1 tsp salt].

    Measure [3 heaping tablespoons of flour].

    Stir in [1 heaped tbsp of the flour].

    Add [the remaining flour] and [1 level tbsp flour].
    """
  expect card_text(input, 8) == """
    Serves 8
    Scaled from 4. Pans, times and temperatures are as written.

    Ingredients
              4 tsp  salt
      6 heaped tbsp  flour
             2 tbsp  flour

    Method
      1. Mix 2 tsp salt with 2 tsp salt.
      2. Measure 6 heaped tbsp of flour.
      3. Stir in 2 heaped tbsp of the flour.
         Left: 4 heaped tbsp flour
      4. Add the remaining flour (4 heaped tbsp) and 2 tbsp flour.

    """
}

test "a plain spoon isn't taken from heaped ones, and the warning gives both units" {
  input = """
    Serves 4

    Measure [2 heaped tbsp flour].

    Stir in [1 tbsp of the flour].
    """
  expect card_text(input, 8) == """
    Serves 8
    Scaled from 4. Pans, times and temperatures are as written.

    Warnings
      ! Step 2 takes 2 tbsp of the flour from 4 heaped tbsp. Those can't be
        compared, so what's left isn't known.

    Ingredients
      4 heaped tbsp  flour

    Method
      1. Measure 4 heaped tbsp flour.
      2. Stir in 2 tbsp of the flour.
         Left: less than 4 heaped tbsp flour

    """
}

test "a part is refused if its flour was both weighed and heaped" with scenarios {
  with_tool(() => {
    input = """
      Serves 4

      Measure [100 g flour] and [2 heaped tbsp flour].

      Stir in [half of the flour].
      """
    advice =
      "this was measured more than once. Mark the amount that's meant, as in [50 g sugar, divided]"
    expect run_command("--serves 8", input: input)
      == CommandResult { exit_code: 1, stderr: "recipe: line 5: [half of the flour]: {advice}\n" }
  })
}
