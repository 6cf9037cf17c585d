// Finds the amount that a part is taken from, and reports what's left after each step.
import ./batch { Batch }
import ./fraction { Fraction }
import ./mentions { Part, Supply }
import ./mistakes { Problem }
import ./nouns
import ./quantity { Quantity }

// If `is_exact` is false, there's less than `quantity`.
pub data Leftover { name: Text, quantity: Quantity, is_exact: Bool }

// `quantity` is how much the part comes to, if that's known.
pub data Taken { quantity: Quantity? }

data Stock { name: Text, batch: Batch }

// Where an ingredient's parts come from, as a position in `stocks`.
type Source = only(Size) | several

pub type Pantry {
  stocks: List<Stock> = [],
  sources: Map<Text, Source> = Map(),
  touched: Set<Size> = Set(),  // The stocks that this step has taken from.
}

pub fn Pantry.new() -> Pantry { Pantry {} }

pub fn Pantry.add(edit self, supply: Supply, ratio: Fraction) {
  amount = supply.amount else return
  key = nouns.key(supply.name)
  @sources[key] = if @sources.has(key) { :several } else { :only(@stocks.size) }
  @stocks.push(Stock { name: supply.name, batch: Batch(amount, ratio) })
}

// Returns none if no earlier mention has measured the ingredient.
fn Pantry.find(self, name: Str) -> Size? {
  match try @sources.get(nouns.key(name)) {
    :only(at) => at
    :several => fail Problem.several_amounts
  }
}

fn Stock.take_part(edit self, part: Part, ratio: Fraction) -> Taken {
  wanted = @batch.wanted(part.portion, ratio)
  is_known =
    part.portion is not :share_of_rest(_) or (@batch.is_exact and not @batch.left.size.is_zero())
  _ = @batch.draw(wanted)
  Taken { quantity: if is_known { wanted } else { none } }
}

pub fn Pantry.take_part(edit self, part: Part, ratio: Fraction) -> Taken {
  if @find(part.name) is some(at) {
    @touched.add(at)
    return @stocks[at].take_part(part, ratio)
  }

  Taken { quantity: if part.portion is :amount(amount) { amount.scaled(ratio) } else { none } }
}

fn Stock.leftover(self) -> Leftover? {
  if @batch.left.size.is_zero() { return none }
  Leftover { name: @name, quantity: @batch.left, is_exact: @batch.is_exact }
}

// Returns what's left of the ingredients that the step took from.
pub fn Pantry.end_step(edit self) -> List<Leftover> {
  replace(edit @touched, Set()).filter_map(at => @stocks[at].leftover())
}
