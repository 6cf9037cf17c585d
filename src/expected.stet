// What a card has to say, worked out from the recipe's pieces. Only claims use it.
import ./fraction { Fraction }
import ./ledger { Ledger, Risk }
import ./mentions { Meaning }
import ./recipe { Piece, Step }
import ./shopping { Need }

// Only a new amount, or a name with no amount, is something to buy.
pub spec fn needs_in(piece: Piece, ratio: Fraction) -> [Need] {
  if piece is :ingredient(mark) and mark.mention.meaning is :supply(supply) {
    [shopping.need_of(supply, ratio)]
  } else {
    []
  }
}

pub spec fn needs_of_step(pieces: [Piece], ratio: Fraction) -> [Need] {
  pieces.flat_map(piece => needs_in(piece, ratio))
}

pub spec fn needs_of(steps: [Step], ratio: Fraction) -> [Need] {
  steps.flat_map(step => needs_of_step(step.pieces, ratio))
}

pub spec data Overuse { step: Int, name: Text, risk: Risk? }

// How things stand partway through a recipe. `is_unclear` says that a part could mean two things.
pub spec data Progress { ledger: Ledger, overuses: List<Overuse>, is_unclear: Bool }

pub spec fn Progress.after_meaning(self, meaning: Meaning, step: Int, ratio: Fraction) -> Progress {
  match meaning {
    :supply(supply) => Progress { ..self, ledger: @ledger.with_supply(supply, ratio) }
    :part(part) => Progress {
      ledger: @ledger.without(part, ratio),
      overuses: if @ledger.risk_of(part, ratio) is some(risk) {
        @overuses + [Overuse { step, name: part.name, risk }]
      } else {
        @overuses
      },
      is_unclear: @is_unclear or @ledger.is_unclear(part),
    }
  }
}

pub spec fn Progress.after_piece(self, piece: Piece, step: Int, ratio: Fraction) -> Progress {
  if piece is :ingredient(mark) { @after_meaning(mark.mention.meaning, step, ratio) } else { self }
}

pub spec fn Progress.after_pieces(self, pieces: [Piece], step: Int, ratio: Fraction) -> Progress {
  last = pieces.last() else return self
  @after_pieces(pieces[..pieces.size - 1], step, ratio).after_piece(last, step, ratio)
}

pub spec fn after_steps(steps: [Step], ratio: Fraction) -> Progress {
  last = steps.last()
    else return Progress { ledger: ledger.empty(), overuses: [], is_unclear: false }
  after_steps(steps[..steps.size - 1], ratio).after_pieces(last.pieces, steps.size, ratio)
}

pub proof fn stays_unclear_in_step(
  start: Progress,
  pieces: [Piece],
  done: Int,
  step: Int,
  ratio: Fraction,
) {
  require 0 <= done <= pieces.size
  claim if start.after_pieces(pieces[..done], step, ratio).is_unclear {
    start.after_pieces(pieces, step, ratio).is_unclear
  }

  if done < pieces.size {
    stays_unclear_in_step(start, pieces[..pieces.size - 1], done, step, ratio)
  }
}

pub proof fn stays_unclear(steps: [Step], done: Int, ratio: Fraction) {
  require 0 <= done <= steps.size
  claim if after_steps(steps[..done], ratio).is_unclear { after_steps(steps, ratio).is_unclear }

  if done < steps.size {
    earlier = steps[..steps.size - 1]
    stays_unclear(earlier, done, ratio)
    stays_unclear_in_step(
      after_steps(earlier, ratio),
      steps[steps.size - 1].pieces,
      0,
      steps.size,
      ratio,
    )
  }
}
