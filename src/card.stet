// Works out what goes on the cooking card.
import unicode
import ./expected { Overuse, Progress }
import ./fraction { Fraction }
import ./mistakes { Mistake }
import ./pantry { Leftover, Pantry, Trouble }
import ./recipe { Mark, Piece, Recipe, Servings, Step }
import ./shopping { Item, ShoppingList }
import ./wording

pub data Timer { step: Int, text: Text }
pub data Warning { step: Int, name: Text, trouble: Trouble }
pub data Instruction { sentences: Text, leftovers: List<Leftover> }

pub data Card {
  title: Text?,
  servings: Servings,
  written_for: Servings,
  warnings: List<Warning>,
  unused: List<Leftover>,
  ingredients: List<Item>,
  pans: List<Text>,
  timers: List<Timer>,
  method: List<Instruction>,
}

spec fn overuses_in(warnings: [Warning]) -> [Overuse] {
  warnings.filter(warning => warning.trouble.risk() is not none).map(warning => Overuse {
    step: warning.step,
    name: warning.name,
    risk: warning.trouble.risk(),
  })
}

spec fn has_true_leftovers(method: [Instruction], steps: [Step], ratio: Fraction) -> Bool {
  method.size <= steps.size and every index, instruction in method {
    every left in instruction.leftovers {
      left.is_in(expected.after_steps(steps[..index + 1], ratio).ledger)
    }
  }
}

// What has been gathered from the steps so far.
type Kitchen {
  ratio: Fraction,
  list: ShoppingList = ShoppingList(),
  pantry: Pantry = Pantry(),
  pans: Map<Text, Text> = Map(),
  timers: List<Timer> = [],
  warnings: List<Warning> = [],
}

spec fn Kitchen.progress(self) -> Progress {
  Progress { ledger: @pantry.ledger, overuses: overuses_in(@warnings), is_unclear: false }
}

fn Kitchen.follow_ingredient(edit self, mark: Mark, step: Int) -> Text {
  // A later mention of part of an ingredient never changes the list.
  claim if mark.mention.meaning is :part(_) { identical(@list, old @list) }

  claim @ratio == old @ratio
  claim if mark.mention.meaning is :supply(supply) {
    succeeds and @list.needs == old @list.needs + [shopping.need_of(supply, @ratio)]
  }

  spec next = (old self).progress().after_meaning(mark.mention.meaning, step, old @ratio)
  claim if succeeds { @progress() == next } else { next.is_unclear }

  // A new amount that's fixed stays as written.
  claim if mark.mention.meaning is :supply(supply) and supply.amount?.is_fixed == true {
    succeeds and result == mark.mention.written
  }

  // Later parts can find every ingredient that's marked.
  claim if mark.mention.meaning is :supply(supply) { @pantry.has(supply.name) }

  match mark.mention.meaning {
    :supply(supply) => {
      @list.add(supply, @ratio)
      @pantry.add(supply, @ratio)
      wording.supply(mark.mention, supply, @ratio)
    }
    :part(part) => {
      taken = @pantry.take_part(part, @ratio) catch problem {
        fail Mistake { line: mark.line, excerpt: "[{mark.mention.written}]", problem }
      }

      if taken.trouble is some(trouble) {
        @warnings.push(Warning { step, name: part.name, trouble })
      }

      wording.part(mark.mention, part, taken.range)
    }
  }
}

// Takes note of a piece of a step, and returns the words that stand for it on the card.
fn Kitchen.follow(edit self, piece: Piece, step: Int) -> Text {
  // Unmarked words, which is where temperatures are, stay as written. So do pans and timers.
  claim if piece is :words(text) | :pan(text) | :timer(text) { succeeds and result == text }
  claim if piece is not :ingredient(_) {
    identical(@list, old @list) and identical(@pantry, old @pantry)
  }

  claim @ratio == old @ratio
  claim @list.needs == old @list.needs + expected.needs_in(piece, @ratio)

  spec next = (old self).progress().after_piece(piece, step, old @ratio)
  claim if succeeds { @progress() == next } else { next.is_unclear }

  match piece {
    :words(text) => text
    :ingredient(mark) => @follow_ingredient(mark, step)
    :pan(text) => {
      _ = @pans.get_or_insert(unicode.name_key(text), text)
      text
    }
    :timer(text) => {
      @timers.push(Timer { step, text })
      text
    }
  }
}

fn Kitchen.follow_step(edit self, step: Step, number: Int) -> Instruction {
  claim @ratio == old @ratio
  claim if succeeds {
    @list.needs == old @list.needs + expected.needs_of_step(step.pieces, @ratio)
  }

  spec start = (old self).progress()
  spec next = start.after_pieces(step.pieces, number, old @ratio)
  claim if succeeds { @progress() == next } else { next.is_unclear }
  claim if succeeds {
    every left in result.leftovers { left.is_in(next.ledger) }
  }

  var sentences = ""
  for at, piece in step.pieces {
    invariant @list.needs == old @list.needs + expected.needs_of_step(step.pieces[..at], @ratio)

    invariant @progress() == start.after_pieces(step.pieces[..at], number, @ratio)

    proof expected.stays_unclear_in_step(start, step.pieces, at + 1, number, @ratio)
    sentences.add(@follow(piece, number))
  }

  Instruction { sentences, leftovers: @pantry.end_step() }
}

// What amounts are multiplied by.
fn ratio_of(recipe: Recipe, servings: Servings) -> Fraction {
  claim result.equals(servings, recipe.servings)

  Fraction(servings, recipe.servings)
}

pub fn Card.new(recipe: Recipe, servings: Servings) -> Card {
  spec ratio = ratio_of(recipe, servings)
  claim if succeeds {
    result.servings == servings and result.written_for == recipe.servings
  }

  // The list has all that was measured, scaled for these servings, and nothing else.
  claim if succeeds {
    shopping.is_list_for(result.ingredients, expected.needs_of(recipe.steps, ratio))
  }

  // It warns of each part that is or may be more than was left, in its step, and of no other
  // overuse.
  spec end = expected.after_steps(recipe.steps, ratio)
  claim if succeeds { overuses_in(result.warnings) == end.overuses }

  // What it says is left after a step, or at the end, is what's left then.
  claim if succeeds {
    result.method.size == recipe.steps.size
      and has_true_leftovers(result.method, recipe.steps, ratio)
  }

  claim if succeeds {
    every left in result.unused { left.is_in(end.ledger) and left.range.least.n() > 0 }
  }

  // A recipe is only refused if one of its parts could mean two things.
  claim fails == end.is_unclear

  var kitchen = Kitchen { ratio: ratio_of(recipe, servings) }, method = List<Instruction>()
  for index, step in recipe.steps {
    invariant kitchen.ratio == ratio
    invariant kitchen.list.needs == expected.needs_of(recipe.steps[..index], ratio)

    invariant kitchen.progress() == expected.after_steps(recipe.steps[..index], ratio)

    invariant method.size == index and has_true_leftovers(method, recipe.steps, ratio)

    proof expected.stays_unclear(recipe.steps, index + 1, ratio)
    method.push(kitchen.follow_step(step, index + 1))
  }

  Card {
    title: recipe.title,
    servings,
    written_for: recipe.servings,
    warnings: take kitchen.warnings,
    unused: kitchen.pantry.unused(),
    ingredients: kitchen.list.lines(),
    pans: kitchen.pans.values(),
    timers: take kitchen.timers,
    method,
  }
}
