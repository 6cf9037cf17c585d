// What a card has to say, worked out from the recipe's pieces. Only claims use it.
import ./fraction { Fraction }
import ./recipe { Piece, Step }
import ./shopping { Need }

// Only a new amount, or a name with no amount, is something to buy.
pub spec fn needs_in(piece: Piece, ratio: Fraction) -> [Need] {
  if piece is :ingredient(mark) and mark.mention.meaning is :supply(supply) {
    [shopping.need_of(supply, ratio)]
  } else {
    []
  }
}

pub spec fn needs_of_step(pieces: [Piece], ratio: Fraction) -> [Need] {
  pieces.flat_map(piece => needs_in(piece, ratio))
}

pub spec fn needs_of(steps: [Step], ratio: Fraction) -> [Need] {
  steps.flat_map(step => needs_of_step(step.pieces, ratio))
}
