// recipe [FILE] [--serves N]
//
// Reads a recipe from the named file or from standard input, and prints its cooking card.
import cli
import io
import system
import ./card { Card }
import ./layout
import ./recipe { Servings }

// Prints a cooking card for a recipe.
data Options {
  file: cli.FileOrDash?,  // the recipe, which is otherwise read from standard input
  serves: Servings?,      // scale the amounts for this many servings
}

Options is cli.Cli { file as "FILE", serves as "-s --serves N" }

pub fn card_text(input: [u8], servings: Servings? = none) -> Text uses nothing {
  written = recipe.read(input)
  layout.text(Card(written, servings else written.servings))
}

fn read_input(file: cli.FileOrDash?) -> List<u8> { io.reader_or_stdin(file?.path()).read_all() }

// Prints the message on standard error, with any control characters escaped, and returns the code.
fn report_error(exit_code: u8, message: Str) -> u8 {
  io.report(exit_code, "recipe: {system.unquoted_line(message)}")
}

pub fn main() -> u8 {
  options = cli.read<Options>("recipe") catch e { return cli.report(e) }
  input = read_input(options.file) catch e { return report_error(2, "{e}") }
  output = card_text(input, options.serves) catch mistake {
    return report_error(1, mistake.message())
  }

  io.with_stdout(printer => printer(output)) catch e {
    return report_error(3, "the output is incomplete: {e.text()}")
  }

  0
}
