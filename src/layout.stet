// Lays a card out as plain text.
import printf
import unicode
import unicode/wrapping
import ./card { Card }
import ./quantity { glue }
import ./wording

const width = 78

// Wraps `text`, with `label` before its first line and the others indented to match.
fn hanging(label: Str, text: Str) -> List<Text> {
  indent = unicode.display_width(label)
  rows = wrapping.at_spaces(text, F64(width - indent), word => F64(unicode.display_width(word)))
  var lines = List<Text>()
  for index, row in rows {
    lines.push(if index == 0 { "{label}{row}" } else { "{" ".repeat(indent)}{row}" })
  }

  lines
}

fn heading(card: Card) -> List<Text> {
  var lines = List<Text>()
  if card.title is some(title) {
    lines.push(title)
    lines.push("=".repeat(min(unicode.display_width(title), width)))
  }

  lines.push("Serves {card.servings}")
  if card.servings != card.written_for {
    lines.push("Scaled from {card.written_for}. Pans, times and temperatures are as written.")
  }

  lines
}

pub fn warnings(card: Card) -> List<Text> {
  card.warnings.map(warning => wording.warning(warning.step, warning.name, warning.trouble))
    + card.unused.map(left => wording.unused(left))
}

fn ingredients(card: Card) -> List<Text> {
  rows: List<List<Text>> =
    card.ingredients.map(item => [item.total?.text() else "some", wording.listed_name(item)])
  unicode.format_table(rows, [:right]).lines().map(line => "  {line}")
}

fn method(card: Card) -> List<Text> {
  digits = "{card.method.size}".size
  var lines = List<Text>()
  for index, instruction in card.method {
    label = "{"{index + 1}".pad_start(digits)}. "
    lines.append(hanging("  {label}", instruction.sentences))
    if instruction.leftovers.is_empty() { continue }
    left = instruction.leftovers.map(leftover => wording.leftover(leftover)).join(", ")
    lines.append(hanging("  {" ".repeat(label.size)}Left: ", left))
  }

  lines
}

// A section with nothing in it is left out.
fn section(title: Str, lines: [Text]) -> List<Text> {
  if lines.is_empty() { return [] }
  var all: List<Text> = ["", title]
  all.extend(lines)
  all
}

pub fn text(card: Card) -> Text {
  lines = heading(card)
    + section("Warnings", warnings(card).flat_map(warning => hanging("  ! ", warning)))
    + section("Ingredients", ingredients(card))
    + section("Pans", card.pans.flat_map(pan => hanging("  ", pan)))
    + section("Timers", card.timers.flat_map(timer => hanging("  Step {timer.step}: ", timer.text)))
    + section("Method", method(card))

  // A recipe may come from a stranger, so it mustn't be able to control the terminal.
  lines.map(line => "{printf.replace_control_chars(line.replace(glue, " "))}\n").join("")
}
