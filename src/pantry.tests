import server/scenarios { CommandResult, run_command }
import ./card_helpers { card_for, left_after_each, rewritten, warnings, with_tool }
import ./main { card_text }
import ./mistakes { Mistake }

// --- Which amount a part comes from ---

test "a part is refused if it could be of two amounts" {
  expect card_for(4, "[100 g sugar] [50 g sugar]\n[half of the sugar]") fails Mistake {
    line: 3,
    problem: :several_amounts,
    ..,
  }
}

test "parts come from the latest amount that's marked as divided" {
  method = "[200 g butter, divided] [half of the butter] [1 tbsp butter] [the remaining butter]"
  expect rewritten(4, method)
    == "200 g butter half of the butter (100 g) 1 tbsp butter the remaining butter (100 g)"
  expect warnings(4, ["[100 g sugar] [50 g sugar, divided] [half of the sugar]"])
    == ["Never used: 25 g sugar."]
  expect warnings(4, ["[100 g sugar, divided] [50 g sugar, divided] [the sugar]"])
    == ["Never used: 100 g sugar."]
}

test "a fixed part and a share of the rest both come from the divided amount" {
  input = """
    Serves 4

    Cream [100 g sugar], and set aside [60 g sugar, divided].

    Dust with [10 g of the sugar, fixed].

    Add [a third of the rest of the sugar].
    """
  expect card_text(input, 8) == """
    Serves 8
    Scaled from 4. Pans, times and temperatures are as written.

    Warnings
      ! Never used: 73 1/3 g sugar.

    Ingredients
      320 g  sugar

    Method
      1. Cream 200 g sugar, and set aside 120 g sugar.
      2. Dust with 10 g of the sugar.
         Left: 110 g sugar
      3. Add a third of the rest of the sugar (36 2/3 g).
         Left: 73 1/3 g sugar

    """
}

test "a part may use the end of a name, if only one fits" {
  expect rewritten(4, "[200 g unsalted butter] [half of the butter]").ends_with("(100 g)")
  expect rewritten(4, "[80 g brown sugar] [10 g sugar] [half of the sugar]").ends_with("(5 g)")
  expect warnings(4, ["[sea salt] [the salt]"]) == []
  expect warnings(4, ["[1 cup buttermilk] [the milk]"])
    == ["Step 1 uses the milk, but no earlier mark lists any."]
  expect card_for(4, "[80 g brown sugar] [10 g icing sugar] [half of the sugar]") fails Mistake {
    problem: :several_names,
    ..,
  }
}

test "garlic cloves aren't garlic, but cloves of garlic are" {
  expect warnings(4, ["[2 garlic cloves] [the garlic]"])
    == ["Step 1 uses the garlic, but no earlier mark lists any."]
  expect warnings(4, ["[2 cloves garlic] [the garlic]"]) == []
}

test "the oil isn't taken from the sesame oil" {
  input = """
    Serves 4

    Measure [2 tbsp sesame oil].

    Heat [a little oil]. When [the oil] is hot, fry.

    Pour on [the sesame oil].
    """
  expect card_text(input, 8) == """
    Serves 8
    Scaled from 4. Pans, times and temperatures are as written.

    Ingredients
      4 tbsp  sesame oil
        some  oil

    Method
      1. Measure 4 tbsp sesame oil.
      2. Heat a little oil. When the oil is hot, fry.
      3. Pour on the sesame oil (4 tbsp).

    """
}

test "a short name is refused if it fits two names, though one has no amount" with scenarios {
  with_tool(() => {
    input = """
      Serves 4

      Measure [2 tbsp sesame oil], and heat [a little olive oil].

      Pour off [half of the oil].
      """
    advice = "this could be more than one ingredient, so give its whole name"
    expect run_command("--serves 8", input: input)
      == CommandResult { exit_code: 1, stderr: "recipe: line 5: [half of the oil]: {advice}\n" }
  })
}

// --- What's left ---

test "what's left is followed from step to step" {
  steps = [
    "Weigh [200 g butter] and beat [3 eggs].",
    "Melt [half of the butter] with [1 of the eggs].",
    "Add [a third of the remaining butter] and [10 g of the butter].",
    "Add [the remaining butter] and [the other eggs].",
  ]
  expect left_after_each(4, steps) == ["", "100 g butter, 2 eggs", "56 2/3 g butter", ""]
  expect left_after_each(6, steps) == ["", "150 g butter, 3 eggs", "85 g butter", ""]
}

test "after a part of unknown size, no amount is made up for the rest" {
  steps = ["Sift [200 g flour]. Dust with [some of the flour].", "Add [the remaining flour]."]
  expect left_after_each(4, steps) == ["less than 200 g flour", ""]
  expect rewritten(4, steps.join(" ")).ends_with("Add the remaining flour.")
}
