fn steps_of(method: Str) -> List<List<Piece>> {
  read("Serves 2\n{method}").steps.map(step => step.pieces)
}

test "the title is optional" {
  expect read("# Toast\n\nServes 2\nToast it.").title == "Toast"
  expect read("\u{feff}Toast\r\nserves: 12.\r\nToast it.\r\n").servings == 12
  expect read("Serves 2\nToast it.").title is none
}

test "a recipe needs servings and steps" {
  expect read("") fails Mistake { line: 1, problem: :no_servings, .. }
  expect read("Toast\n\nToast it.") fails Mistake { line: 3, problem: :no_servings, .. }
  expect read("Toast\nServes 2\n") fails Mistake { line: 2, problem: :no_steps, .. }
  count = each("0", "-1", "4-6", "1.5", "many", "99999999999999999999")
  expect read("Serves {count}\nEat.") fails Mistake { line: 1, problem: :bad_servings, .. }
}

test "a step is a paragraph or a numbered line" {
  expect steps_of("Mix\n  well.\n \nBake.") == [[:words("Mix well.")], [:words("Bake.")]]
  expect steps_of("1. Mix.\n2. Bake.") == [[:words("Mix.")], [:words("Bake.")]]
  expect steps_of("Heat to\n180. Wait.") == [[:words("Heat to 180. Wait.")]]
}

test "pans and timers are found, even across lines" {
  expect steps_of("Use a \{big\npan} for < 1 hour >.")
    == [[:words("Use a "), :pan("big pan"), :words(" for "), :timer("1 hour"), :words(".")]]
}

test "a backslash makes a bracket plain" {
  expect steps_of(`Cut \<5 mm, a\b > \{c\}`) == [[:words(`Cut <5 mm, a\b > {c}`)]]
}

test "a broken mark is reported on the line where it begins" {
  expect steps_of("Wait\n<1\nhour") fails Mistake { line: 3, problem: :unclosed_mark, .. }
  expect steps_of(`<1 {pan} hour>`) fails Mistake { problem: :unclosed_mark, .. }
  expect steps_of(`<1 hour}`) fails Mistake { problem: :unclosed_mark, .. }
  expect steps_of(`a pan}`) fails Mistake { problem: :unopened_mark, .. }
  expect steps_of("< >") fails Mistake { problem: :empty_mark, .. }
  expect read(concat(["Serves 2\n", [0xff]])) fails Mistake { line: 2, problem: :not_utf8, .. }
}

test "a list may follow a paragraph, and a gas mark isn't a step's number" {
  expect steps_of("Preheat.\n\n1. Mix.\n2. Bake.")
    == [[:words("Preheat.")], [:words("Mix.")], [:words("Bake.")]]
  expect steps_of("Heat to gas mark\n2. Wait.") == [[:words("Heat to gas mark 2. Wait.")]]
}

type Few = Int where 1 <= it <= 9

type Block =
  | paragraph(gas_mark: Few)
  | list(items: Few, Numbering, has_stops: Bool, has_heading: Bool)

type Numbering = from_one | carried_on | as_on_card | all_ones

test "paragraphs and lists give back their steps, however they're mixed" (
  first: Block,
  more: List<Block>,
) {
  var method = "", steps = List<List<Piece>>(), number = 0
  for block in [first] + more {
    match block {
      :paragraph(gas_mark) => {
        method.add("Heat to gas mark\n{gas_mark}. Wait.\n")
        steps.push([:words("Heat to gas mark {gas_mark}. Wait.")])
      }
      :list(items, numbering, has_stops, has_heading) => {
        if has_heading {
          method.add("For the sauce:\n")
          steps.push([:words("For the sauce:")])
        }

        for item in 1..=items {
          number = match numbering {
            :from_one => item
            :carried_on => number + 1
            :as_on_card => steps.size + 1
            :all_ones => 1
          }

          text = if has_stops { "Stir." } else { "Stir" }
          method.add("{number}. {text}\n")
          steps.push([:words(text)])
        }
      }
    }

    method.add("\n")
  }

  expect steps_of(method) == steps
}

test "a list may skip a number, or have a bare heading, and keeps a temperature" {
  expect steps_of("1. Mix.\n3. Bake.") == [[:words("Mix.")], [:words("Bake.")]]
  expect steps_of("Method\n1. Mix\n2. Bake")
    == [[:words("Method")], [:words("Mix")], [:words("Bake")]]
  expect steps_of("1. Heat to approx.\n180. Wait.") == [[:words("Heat to approx. 180. Wait.")]]
}
