// These tests run the real main on a simulated machine.
import tasks
import server/scenarios { CommandResult, run_command, start_command }
import ./card_helpers { with_tool }

const toast = """
  # Toast
  Serves 2

  Heat a \{griddle} to 200 °C for <5 minutes>, which is about as long as it takes to find the
  bread and cut it.

  Toast [4 slices bread] on the \{Griddle} for <1-2 minutes>, and spread with [butter].
  """

const toast_card = """
  Toast
  =====
  Serves 2

  Ingredients
    4 slices  bread
        some  butter

  Pans
    griddle

  Timers
    Step 1: 5 minutes
    Step 2: 1-2 minutes

  Method
    1. Heat a griddle to 200 °C for 5 minutes, which is about as long as it
       takes to find the bread and cut it.
    2. Toast 4 slices bread on the Griddle for 1-2 minutes, and spread with
       butter.

  """

const crumble: [u8] = embed "../examples/crumble.txt"
const crumble_for_six: [u8] = embed "../examples/crumble-for-6.txt"
const shortbread: [u8] = embed "../examples/shortbread.txt"
const readme: [u8] = embed "../README.md"

fn with_toast(scene: fn()) {
  scenarios.run(main, autostart: false, files: [("toast", toast)], scene)
}

test "a card is printed from a file or from standard input" with scenarios {
  with_toast(() => {
    expect run_command("toast") == CommandResult { stdout: toast_card }
    expect run_command("", input: toast) == CommandResult { stdout: toast_card }
    expect run_command("-", input: toast) == CommandResult { stdout: toast_card }
  })
}

test "--serves scales the amounts, and says so" with scenarios {
  with_toast(() => {
    expect run_command("--serves 3", input: "Serves 2\nBoil [2 eggs].").stdout
      .starts_with("Serves 3\nScaled from 2. Pans, times and temperatures are as written.\n")
    expect run_command("-s 3", input: "Serves 2\nBoil [2 eggs].").stdout.contains("Boil 3 eggs.")
  })
}

test "a file with numbered steps and a plain bracket is scaled by -s" with scenarios {
  flapjacks = """
    # Flapjacks
    Serves 4

    1. Line a \{20 cm tin}, and melt [100 g butter].
    2. Stir in [200 g oats] and [salt] for <2 minutes>.
    3. Press \\<2 cm deep in the \{20 cm tin}. Bake at 180 °C for <25 minutes>.
    """
  expected = """
    Flapjacks
    =========
    Serves 6
    Scaled from 4. Pans, times and temperatures are as written.

    Ingredients
      150 g  butter
      300 g  oats
       some  salt

    Pans
      20 cm tin

    Timers
      Step 2: 2 minutes
      Step 3: 25 minutes

    Method
      1. Line a 20 cm tin, and melt 150 g butter.
      2. Stir in 300 g oats and salt for 2 minutes.
      3. Press <2 cm deep in the 20 cm tin. Bake at 180 °C for 25 minutes.

    """
  with_tool(() => {
    scenarios.write_file("flapjacks.txt", flapjacks)
    expect run_command("flapjacks.txt -s 6") == CommandResult { stdout: expected }
  })
}

test "warnings come first on the card, and aren't a failure" with scenarios {
  with_toast(() => {
    run = run_command("", input: "Serves 1\nBeat [1 egg], and fry [2 of the eggs].")
    expect run.exit_code == 0
    expect run.stdout.starts_with("Serves 1\n\nWarnings\n  ! Step 1 overuses the eggs: it takes 2,")
  })
}

test "a mistake in the recipe exits with 1, and prints no card" with scenarios {
  with_toast(() => {
    expect run_command("", input: "Serves 2\n\nWait <>.")
      == CommandResult { exit_code: 1, stderr: "recipe: line 3: <>: this mark is empty\n" }
  })
}

test "a missing file or a wrong option exits with 2" with scenarios {
  with_toast(() => {
    expect run_command("x")
      == CommandResult { exit_code: 2, stderr: "recipe: \"x\": no such file or folder\n" }
    expect run_command("toast --nonsense").exit_code == 2
    expect run_command("toast --serves {each("0", "-2", "1.5")}").exit_code == 2
    expect run_command("--help").stdout.contains("usage")
  })
}

test "a reader that goes away ends the tool with 141" with scenarios {
  with_toast(() => {
    process = start_command("toast")
    process.close_output()
    expect process.wait_for_exit(1m) == 141
  })
}

test "a recipe can't send control codes to the terminal" {
  expect card_text("Serves 1\nEat\u{1b}c.").contains("Eat\u{fffd}c.")
}

test "the example recipe" { expect card_text(crumble, 6).bytes == crumble_for_six }

test "README.md shows its example and that recipe's card" {
  unindented = readme.replace("\n    ", "\n")
  expect unindented.contains(shortbread) and unindented.contains(card_text(shortbread, 6))
}

// Changes one byte of the example, or cuts it short there.
test "a damaged recipe gives a card or a mistake" (
  position: u16,
  new_byte: u8?,
  servings: Servings,
) {
  var input = copy crumble
  index = Int(position) % input.size
  if new_byte is some(byte) { input[index] = byte } else { input.truncate(index) }
  _ = tasks.isolated(
    limits: tasks.Limits { cpu: :total(1s), memory: 1 << 28 },
    () => card_text(input, servings).size catch mistake { mistake.message().size },
  )
}

test "any text in a mark gives a card or a mistake" (text: Text, bracket: Bool) {
  mark = if bracket { "[{text}]" } else { "[2 {text}] [half of the {text}]" }
  _ = card_text("Serves 2\n{mark}", 3) catch mistake { mistake.message() }
}
