// Works out what goes on the cooking card.
import unicode
import ./fraction { Fraction }
import ./mistakes { Mistake }
import ./pantry { Leftover, Pantry }
import ./recipe { Mark, Piece, Recipe, Servings }
import ./shopping { Item, ShoppingList }
import ./wording

pub data Timer { step: Int, text: Text }
pub data Instruction { sentences: Text, leftovers: List<Leftover> }

pub data Card {
  title: Text?,
  servings: Servings,
  written_for: Servings,
  warnings: List<Text>,
  ingredients: List<Item>,
  pans: List<Text>,
  timers: List<Timer>,
  method: List<Instruction>,
}

// What has been gathered from the steps so far.
type Kitchen {
  ratio: Fraction,
  list: ShoppingList = ShoppingList(),
  pantry: Pantry = Pantry(),
  pans: Map<Text, Text> = Map(),
  timers: List<Timer> = [],
  warnings: List<Text> = [],
}

fn Kitchen.follow_ingredient(edit self, mark: Mark, step: Int) -> Text {
  // A later mention of part of an ingredient never changes the list.
  claim if mark.mention.meaning is :part(_) { identical(@list, old @list) }

  // Later parts can find every ingredient that's marked.
  claim if mark.mention.meaning is :supply(supply) { @pantry.has(supply.name) }

  match mark.mention.meaning {
    :supply(supply) => {
      @list.add(supply, @ratio)
      @pantry.add(supply, @ratio)
      wording.supply(mark.mention, supply, @ratio)
    }
    :part(part) => {
      taken = @pantry.take_part(part, @ratio) catch problem {
        fail Mistake { line: mark.line, excerpt: "[{mark.mention.written}]", problem }
      }

      if taken.trouble is some(trouble) {
        @warnings.push(wording.warning(step, part.name, trouble))
      }

      wording.part(mark.mention, part, taken.quantity)
    }
  }
}

// Takes note of a piece of a step, and returns the words that stand for it on the card.
fn Kitchen.follow(edit self, piece: Piece, step: Int) -> Text {
  // Unmarked words, which is where temperatures are, stay as written. So do pans and timers.
  claim if piece is :words(text) | :pan(text) | :timer(text) { succeeds and result == text }

  match piece {
    :words(text) => text
    :ingredient(mark) => @follow_ingredient(mark, step)
    :pan(text) => {
      _ = @pans.get_or_insert(unicode.name_key(text), text)
      text
    }
    :timer(text) => {
      @timers.push(Timer { step, text })
      text
    }
  }
}

pub fn Card.new(recipe: Recipe, servings: Servings) -> Card {
  var kitchen = Kitchen { ratio: Fraction(servings, recipe.servings) }, method = List<Instruction>()
  for index, step in recipe.steps {
    var sentences = ""
    for piece in step.pieces { sentences.add(kitchen.follow(piece, index + 1)) }
    method.push(Instruction { sentences, leftovers: kitchen.pantry.end_step() })
  }

  Card {
    title: recipe.title,
    servings,
    written_for: recipe.servings,
    warnings: kitchen.warnings + kitchen.pantry.unused().map(left => wording.unused(left)),
    ingredients: kitchen.list.lines(),
    pans: kitchen.pans.values(),
    timers: take kitchen.timers,
    method,
  }
}
