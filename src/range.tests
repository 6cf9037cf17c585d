import server/scenarios { CommandResult, run_command }
import ./card_helpers { Few, rewritten, unglued, warnings, with_tool }
import ./main { card_text }
import ./mark_helpers { butter }
import ./marks
import ./mentions { Measured }

fn of(least: Int, most: Int, unit: Unit) -> Range {
  Range { least: Fraction(least), most: Fraction(most), unit: unit }.times(unit.size())
}

fn shown(range: Range) -> Text { unglued(range.text()) }

test "each end is worded as an amount of its own" {
  expect shown(of(2, 3, :tablespoon).times(Fraction(3, 2))) == "3 tbsp to 4 1/2 tbsp"
  expect shown(of(1, 3, :kilogram).times(Fraction(1, 2))) == "500 g to 1.5 kg"
  expect shown(of(1, 2, :clove)) == "1 clove to 2 cloves"
}

test "equal ends are one amount, and a least of nothing isn't given" {
  expect shown(of(50, 50, :milliliter)) == "50 ml"
  expect shown(of(0, 50, :milliliter)) == "up to 50 ml"
}

test "the lower ends are added, and the upper ends" {
  expect shown(of(1, 2, :cup).plus(of(10, 30, :milliliter))) == "250 ml to 510 ml"
}

// --- Ranges in a mark. forms.tests has the ways to write one ---

test "a measured part may be a range, but a share may not" {
  range = Range { least: Fraction(50), most: Fraction(60), unit: :gram }
  expect marks.read(each("50-60 g of the butter", "the remaining 50 to 60 g butter")).meaning
    == butter(:amount(Measured { range, is_fixed: false }))

  shares = each("1/3-1/2", "a third to half", "half or two thirds", "1/2-1", "0.5 to 2")
  expect marks.read(
    "{shares} {each("of the", "the", "of", "of the remaining")} butter"
  ) fails :ranged_share
  expect marks.read("the remaining {shares} butter") fails :ranged_share
  expect marks.read("{shares} lemon").meaning is :supply(_)
}

test "a range of times, temperatures or large numbers in words is still refused" {
  expect marks.read(each("5-6 minutes", "180 to 200 C")) fails :not_an_ingredient
  expect marks.read("one or two hundred grams flour") fails :number_in_words
}

test "one and a half with a hyphen isn't a range" with scenarios {
  with_tool(() => {
    advice = "a range goes from above zero up to a larger number. Write one and a half as 1 1/2"
    expect run_command("--serves 8", input: "Serves 4\n\nWarm [1-1/2 cups milk].\n")
      == CommandResult { exit_code: 1, stderr: "recipe: line 3: [1-1/2 cups milk]: {advice}\n" }
  })
}

// --- Ranges on the card ---

test "both ends of a range are scaled and listed" {
  input = """
    Serves 4

    Heat [2-3 tbsp oil] in a \{20-24 cm pan}.

    Fry [two or three eggs] in [1 tbsp oil].

    Add [200–250g rice] and [1 to 2 bay leaves, fixed].

    Top with [2-3 dozen capers].
    """
  expect card_text(input, 6) == """
    Serves 6
    Scaled from 4. Pans, times and temperatures are as written.

    Ingredients
      4 1/2 tbsp to 6 tbsp  oil
                3 to 4 1/2  eggs
            300 g to 375 g  rice
                    1 to 2  bay leaves
                  36 to 54  capers

    Pans
      20-24 cm pan

    Method
      1. Heat 3 tbsp to 4 1/2 tbsp oil in a 20-24 cm pan.
      2. Fry 3 to 4 1/2 eggs in 1 1/2 tbsp oil.
      3. Add 300 g to 375 g rice and 1 to 2 bay leaves.
      4. Top with 36 to 54 capers.

    """
}

test "a name agrees with the upper end of its range, and an unchanged range keeps its words" {
  expect rewritten(2, "[1-2 eggs], [2-4 limes], [one or two figs, fixed]")
    == "1/2 to 1 egg, 1 to 2 limes, one or two figs"
  expect rewritten(4, "[2–3 eggs] [one or two of the eggs]") == "2–3 eggs one or two of the eggs"
}

test "a range of eggs that scales to less than one isn't printed as a share" {
  expect rewritten(2, "[8 eggs] [1-2 of the eggs] [1-3 of the eggs] [2-3 of the eggs]")
    == "4 eggs 1/2 to 1 egg 1/2 to 1 1/2 eggs 1 to 1 1/2 of the eggs"
}

test "a share of a range, and what's left of it, are ranges" {
  input = """
    Serves 4

    Warm [200-300 ml milk].

    Stir in [half of the milk].

    Add [50 ml of the milk].

    Pour in [half of your remaining milk].
    """
  expect card_text(input, 8) == """
    Serves 8
    Scaled from 4. Pans, times and temperatures are as written.

    Warnings
      ! Never used: 50 ml to 100 ml milk.

    Ingredients
      400 ml to 600 ml  milk

    Method
      1. Warm 400 ml to 600 ml milk.
      2. Stir in half of the milk (200 ml to 300 ml).
         Left: 200 ml to 300 ml milk
      3. Add 100 ml of the milk.
         Left: 100 ml to 200 ml milk
      4. Pour in half of your remaining milk (50 ml to 100 ml).
         Left: 50 ml to 100 ml milk

    """
}

test "shares of a range that add up use it exactly, whatever is chosen" (servings: Few) {
  third = "[a third of the milk]"
  expect warnings(servings, ["[200-300 ml milk]", third, third, third]) == []
}

test "the rest may be nothing, so taking it may be overuse" {
  steps = ["[200-300 ml milk] [200 ml of the milk]", "[the remaining milk]"]
  expect warnings(4, steps[..1]) == []
  expect rewritten(4, steps.join(" ")).ends_with("the remaining milk (up to 100 ml)")
  expect warnings(4, steps) == ["Step 2 may overuse the milk, depending on the amounts chosen."]
}

test "a part that's too much for only some choices may be overuse" {
  input = """
    Serves 4

    Warm [200-300 ml milk].

    Stir in [50-100 ml of the milk].

    Add [150 ml of the milk].
    """
  expect card_text(input, 8) == """
    Serves 8
    Scaled from 4. Pans, times and temperatures are as written.

    Warnings
      ! Step 3 may overuse the milk, depending on the amounts chosen.

    Ingredients
      400 ml to 600 ml  milk

    Method
      1. Warm 400 ml to 600 ml milk.
      2. Stir in 100 ml to 200 ml of the milk.
         Left: 200 ml to 500 ml milk
      3. Add 300 ml of the milk.
         Left: up to 200 ml milk

    """
}

test "a part that's too much for every choice is overuse" {
  input = """
    Serves 4

    Take [2-3 eggs] and [100-150 g sugar].

    Beat [4-5 of the eggs].

    Sprinkle with [some of the sugar].
    """
  expect card_text(input, 8) == """
    Serves 8
    Scaled from 4. Pans, times and temperatures are as written.

    Warnings
      ! Step 2 overuses the eggs: it takes 8 to 10, with only 4 to 6 left.

    Ingredients
              4 to 6  eggs
      200 g to 300 g  sugar

    Method
      1. Take 4 to 6 eggs and 200 g to 300 g sugar.
      2. Beat 8 to 10 of the eggs.
      3. Sprinkle with some of the sugar.
         Left: less than 300 g sugar

    """
}
