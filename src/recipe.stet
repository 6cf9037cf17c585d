// Reads a recipe's text into its title, its servings and its steps, and finds the marks in them.
import unicode
import ./earlier_names { EarlierNames }
import ./marks
import ./mentions { Mention }
import ./mistakes { Mistake, Problem }

pub type Servings = Int where it >= 1, "has to be 1 or more"
pub type Piece = words(Text) | pan(Text) | timer(Text) | ingredient(Mark)
pub data Mark { line: Int, mention: Mention }
pub data Step { pieces: List<Piece> }
pub data Recipe { title: Text?, servings: Servings, steps: List<Step> }

// `text` has single spaces, and none at its ends.
data Line { number: Int, text: Text }

table Bracket | open: Char | close: Char {
  ingredient  | '['        | ']'
  pan         | '{'        | '}'
  timer       | '<'        | '>'
}

data OpenMark { bracket: Bracket, line: Int }

fn tidy(text: Str) -> Text { unicode.words(text).join(" ") }

// Returns none if this isn't the line that gives the servings.
fn read_servings(line: Line) -> Servings? {
  lowered = line.text.lower_ascii()
  rest = try (lowered.strip_prefix("serves ") else lowered.strip_prefix("serves:"))
  number = rest.trim().trim_suffix(".").to_int()
  if number is some(count) and count >= 1 { return count }
  fail Mistake { line: line.number, excerpt: line.text, problem: :bad_servings }
}

// A line such as "2. Bake.", which may be an item of a list.
data Numbered { label: Size, rest: Line }

fn Line.numbered(self) -> Numbered? {
  (digits, rest) = @text.cut_text(". ")
  label = try Size.of(try digits.parse_digits(10))
  Numbered { label, rest: Line { number: @number, text: try rest } }
}

fn Line.ends_sentence(self) -> Bool { @text.bytes.last() is some('.' | '!' | '?' | ':') }

fn paragraphs(lines: [Line]) -> List<List<Line>> {
  var all = List<List<Line>>()
  for index, line in lines {
    if index == 0 or lines[index - 1].number + 1 != line.number { all.push([]) }
    all[all.size - 1].push(line)
  }

  all
}

// A step is a paragraph or an item of a list. A line's number may just be the end of a sentence
// such as "Heat to gas mark 2.", so it's kept unless it fits a list.
fn split_steps(lines: [Line]) -> List<List<Line>> {
  var steps = List<List<Line>>()
  for paragraph in paragraphs(lines) {
    has_second_item = paragraph.any(line => line.numbered()?.label == 2)
    var last_label: Size? = none
    for index, line in paragraph {
      if line.numbered() is some(item) {
        is_in_sequence = match last_label {
          some(last) => item.label == last + 1 or (item.label == 1 and last == 1)
          none => item.label == 1 and has_second_item
        }

        is_near = item.label <= max(steps.size, last_label else 0) + 2  // One may be skipped.
        if index == 0 or is_in_sequence or (is_near and paragraph[index - 1].ends_sentence()) {
          steps.push([item.rest])
          last_label = item.label
          continue
        }
      }

      if index == 0 { steps.push([]) }
      steps[steps.size - 1].push(line)
    }
  }

  steps
}

fn OpenMark.mistake(self, inside: Str, problem: Problem) -> Mistake {
  end = if problem is :unclosed_mark { "" } else { "{@bracket.close}" }
  excerpt = unicode.truncate("{@bracket.open}{tidy(inside)}{end}", 60)
  Mistake { line: @line, excerpt, problem }
}

fn OpenMark.finish(self, inside: Str, edit earlier: EarlierNames) -> Piece {
  text = tidy(inside)
  if text.is_empty() { fail @mistake(text, :empty_mark) }
  match @bracket {
    :ingredient => {
      mention = marks.read(text, earlier) catch problem { fail @mistake(text, problem) }
      if mention.meaning is :supply(supply) { earlier.add(supply.name) }
      :ingredient(Mark { line: @line, mention })
    }
    :pan => :pan(text)
    :timer => :timer(text)
  }
}

// `pending` is the text since the last bracket.
type StepReader { pieces: List<Piece> = [], pending: Text = "", mark: OpenMark? = none }

fn StepReader.add(edit self, char: Char, line: Int, edit earlier: EarlierNames) {
  if Bracket.all.first_where(bracket => bracket.open == char) is some(bracket) {
    @end_words()
    @mark = OpenMark { bracket, line }
  } else if @mark is some(mark) and mark.bracket.close == char {
    @pieces.push(mark.finish(replace(edit @pending, ""), edit earlier))
    @mark = none
  } else if char is ']' | '}' {
    if @mark is some(mark) { fail mark.mistake(@pending, :unclosed_mark) }
    fail Mistake { line, excerpt: "{char}", problem: :unopened_mark }
  } else {
    @pending.push_char(char)
  }
}

fn StepReader.end_words(edit self) {
  if @mark is some(mark) { fail mark.mistake(@pending, :unclosed_mark) }
  if not @pending.is_empty() { @pieces.push(:words(replace(edit @pending, ""))) }
}

// `earlier` has the ingredients that have been listed so far, and gains this step's.
fn read_step(lines: [Line], edit earlier: EarlierNames) -> Step {
  var reader = StepReader {}
  for index, line in lines {
    if index > 0 { reader.pending.add(" ") }
    var is_escaped = false
    for char in line.text.chars {
      if is_escaped and Bracket.all.any(bracket => char == bracket.open or char == bracket.close) {
        _ = reader.pending.pop()
        reader.pending.push_char(char)
      } else {
        reader.add(char, line.number, edit earlier)
      }

      is_escaped = char == '\\'
    }
  }

  reader.end_words()
  Step { pieces: take reader.pieces }
}

fn nonblank_lines(bytes: [u8]) -> List<Line> {
  var lines = List<Line>(), number = 0
  for raw in bytes.split('\n') {
    number += 1
    decoded = raw.utf8() else fail Mistake { line: number, problem: :not_utf8 }
    text = tidy(decoded.trim_prefix("\u{feff}"))
    if not text.is_empty() { lines.push(Line { number, text }) }
  }

  lines
}

pub fn read(bytes: [u8]) -> Recipe {
  lines = nonblank_lines(bytes)
  first = lines.first() else fail Mistake { line: 1, problem: :no_servings }
  title: Text? = if read_servings(first) is none { first.text.trim_prefix("# ") } else { none }
  at = if title is none { 0 } else { 1 }
  header = lines.get(at) else fail Mistake { line: first.number, problem: :no_servings }
  servings = read_servings(header) else fail Mistake { line: header.number, problem: :no_servings }
  var earlier = EarlierNames()
  steps = split_steps(lines[at + 1..]).map(step => read_step(step, edit earlier))
  if steps.is_empty() { fail Mistake { line: header.number, problem: :no_steps } }
  Recipe { title, servings, steps }
}
