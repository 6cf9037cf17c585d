// Finds the amount that a part is taken from, and reports what's left after each step.
import ./batch { Batch }
import ./fraction { Fraction }
import ./ledger { Bowl }
import ./mentions { Part, Supply }
import ./mistakes { Problem }
import ./nouns
import ./quantity { Quantity }

// If `is_exact` is false, there's less than `quantity`.
pub data Leftover { name: Text, quantity: Quantity, is_exact: Bool }

fn Leftover.of(name: Str, batch: Batch) -> Leftover {
  Leftover { name, quantity: batch.left, is_exact: batch.is_exact }
}

// What can be wrong with a part.
pub type Trouble =
  | too_much(wanted: Quantity, left: Leftover)
  | none_left
  | unlike(wanted: Quantity, total: Quantity)
  | unlisted
  | nothing_taken_yet  // "The remaining" is all of it, so an earlier part probably wasn't marked.

pub spec fn Trouble.is_overuse(self) -> Bool { self is :too_much(_, _) | :none_left }

// `quantity` is how much the part comes to, if that's known.
pub data Taken { quantity: Quantity?, trouble: Trouble? }

// `is_started` is true once a part has been taken.
data Stock { name: Text, batch: Batch, is_divided: Bool, is_started: Bool = false }

// Where an ingredient's parts come from, as a position in `stocks`.
type Source = only(Size) | divided(Size) | several | unmeasured

pub type Pantry {
  stocks: List<Stock> = [],
  sources: Map<Text, Source> = Map(),
  touched: Set<Size> = Set(),  // The stocks that this step has taken from.
}
  // A name only leads to a stock of that name.
  claim every key, source in @sources {
    if source is :only(at) | :divided(at) {
      at < @stocks.size and nouns.key(@stocks[at].name) == key
    }
  }

// Says whether this very name has been marked, with an amount or without.
pub spec fn Pantry.has(self, name: Str) -> Bool { @sources.has(nouns.key(name)) }

pub fn Pantry.new() -> Pantry { Pantry {} }

pub fn Pantry.add(edit self, supply: Supply, ratio: Fraction) {
  claim @has(supply.name)
  claim every key: Text {
    if (old @sources).has(key) { @sources.has(key) }
  }

  key = nouns.key(supply.name)
  amount = supply.amount else {
    // If it was measured too, its parts still come from that amount.
    _ = @sources.get_or_insert(key, :unmeasured)
    return
  }

  @sources[key] = match @sources.get(key) {
    _ if supply.is_divided => :divided(@stocks.size)
    none | some(:unmeasured) => :only(@stocks.size)
    some(:divided(at)) => :divided(at)
    some(:only(_) | :several) => :several
  }

  @stocks.push(Stock {
    name: supply.name,
    batch: Batch(amount, ratio),
    is_divided: supply.is_divided,
  })
}

// "The butter" may be short for "unsalted butter".
fn is_short_for(key: Str, longer: Str) -> Bool { longer.strip_suffix(key)?.ends_with(" ") == true }

// Returns none if no earlier mark has listed the ingredient.
fn Pantry.find(self, key: Str) -> Source? {
  if @sources.get(key) is some(source) { return source }
  matches = @sources.filter_map((longer, found) => if is_short_for(key, longer) {
    some(found)
  } else {
    none
  })

  if matches.size > 1 { fail Problem.several_names }
  matches.first()
}

fn Stock.take_part(edit self, part: Part, ratio: Fraction) -> Taken {
  claim @name == old @name and @is_divided == old @is_divided
  claim every bowl: Bowl {
    if (old @batch).matches(bowl) {
      @batch.matches(bowl.without(part.portion, ratio))
        and (result.trouble?.is_overuse() == true) == bowl.is_overused_by(part.portion, ratio)
    }
  }

  // Overuse is reported exactly when a part is more than what's left.
  claim if (old @batch).wanted(part.portion, ratio) is some(needed)
      and needed.is_like(old @batch.left)
      and not needed.size.is_zero() {
    (result.trouble is some(:too_much(_, _) | :none_left))
      == (old @batch).is_short_of(needed, part.portion is :share_of_rest(_))
  }

  before = @batch
  wanted = before.wanted(part.portion, ratio)
  is_of_rest = part.portion is :share_of_rest(_)
  outcome = @batch.draw(wanted, is_of_rest)
  prove every bowl: Bowl {
    if before.matches(bowl) {
      @batch.matches(bowl.without(part.portion, ratio))
        and (outcome is :too_much | :none_left) == bowl.is_overused_by(part.portion, ratio)
    }
  } by {
    batch.drawn_as_in_bowl(before, @batch, bowl, part.portion, ratio, wanted, outcome)
  }

  trouble: Trouble? = match outcome {
    :enough => if is_of_rest and not @is_started { :nothing_taken_yet } else { none }
    :too_much => :too_much(wanted else panic("it has a size"), Leftover.of(@name, before))
    :none_left => :none_left
    :unlike => :unlike(wanted else panic("it has a size"), before.total)
  }

  @is_started = true
  is_known = not is_of_rest or (before.is_exact and not before.left.size.is_zero())
  Taken { quantity: if is_known { wanted } else { none }, trouble }
}

pub fn Pantry.take_part(edit self, part: Part, ratio: Fraction) -> Taken {
  claim @sources == old @sources and @stocks.size == old @stocks.size

  // If an ingredient with the part's own name was marked, nothing is taken from any other.
  claim if @has(part.name) {
    every at, stock in old @stocks {
      if nouns.key(stock.name) != nouns.key(part.name) { @stocks[at] == stock }
    }
  }

  source = @find(nouns.key(part.name))
  if source is some(:several) { fail Problem.several_amounts }
  if source is some(:only(at) | :divided(at)) {
    @touched.add(at)
    return @stocks[at].take_part(part, ratio)
  }

  Taken {
    quantity: if part.portion is :amount(amount) { amount.scaled(ratio) } else { none },
    trouble: if source is none { :unlisted } else { none },
  }
}

fn Stock.leftover(self) -> Leftover? {
  if @batch.left.size.is_zero() { none } else { Leftover.of(@name, @batch) }
}

// Returns what's left of the ingredients that the step took from.
pub fn Pantry.end_step(edit self) -> List<Leftover> {
  replace(edit @touched, Set()).filter_map(at => @stocks[at].leftover())
}

// Returns what's known to be left at the end. An amount that's never divided is used whole, in the
// step that measures it.
pub fn Pantry.unused(self) -> List<Leftover> {
  @stocks.filter_map(stock => if (stock.is_divided or stock.is_started) and stock.batch.is_exact {
    stock.leftover()
  } else {
    none
  })
}
