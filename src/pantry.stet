// Finds the amount that a part is taken from, and reports what's left after each step.
import ./batch { Batch }
import ./fraction { Fraction }
import ./ledger { Bowl, Label, Ledger, Risk }
import ./mentions { Part, Supply }
import ./mistakes { Problem }
import ./nouns { Noun }
import ./range { Range }
import ./treatments

// If `is_exact` is false, there's less than `range` says.
pub data Leftover { name: Noun, range: Range, is_exact: Bool }

// Says whether one of the ledger's amounts has this name, and just this much left.
pub spec fn Leftover.is_in(self, book: Ledger) -> Bool {
  any at, bowl in book.bowls {
    book.labels.get(at)?.key == nouns.key(@name.text)
      and bowl.measure == @range.unit.measure()
      and bowl.least.left.is_value_of(@range.least)
      and bowl.most.left.is_value_of(@range.most)
      and bowl.is_exact == @is_exact
  }
}

fn Leftover.of(stock: Stock, batch: Batch) -> Leftover {
  Leftover { name: stock.name, range: batch.left, is_exact: batch.is_exact }
}

// What can be wrong with a part.
pub type Trouble =
  | too_much(wanted: Range, left: Leftover)
  | none_left
  | may_run_out
  | unlike(wanted: Range, total: Range)
  | unlisted
  | nothing_taken_yet  // "The remaining" is all of it, so an earlier part probably wasn't marked.

pub spec fn Trouble.risk(self) -> Risk? {
  match self {
    :too_much(_, _) | :none_left => :certain
    :may_run_out => :possible
    :unlike(_, _) | :unlisted | :nothing_taken_yet => none
  }
}

// `range` is how much the part comes to, if that's known. A measured part keeps its own unit.
pub data Taken { range: Range?, trouble: Trouble? }

// `is_started` is true once a part has been taken.
data Stock { name: Noun, batch: Batch, is_divided: Bool, is_started: Bool = false }

// Where an ingredient's parts come from, as a position in `stocks`.
type Source = only(Size) | divided(Size) | several | unmeasured

spec fn Source.is_right_for(self, key: Text, labels: [Label]) -> Bool {
  match self {
    :only(at) => ledger.is_source(labels, at, key) and not labels[at].is_divided
    :divided(at) => ledger.is_source(labels, at, key) and labels[at].is_divided
    :several => ledger.has_several_amounts(labels, key)
    :unmeasured => every label in labels { label.key != key }
  }
}

pub type Pantry {
  stocks: List<Stock> = [],
  sources: Map<Text, Source> = Map(),
  touched: Set<Size> = Set(),  // The stocks that this step has taken from.
  pub readonly ledger: ProofOnly<Ledger> = proof_only(ledger.empty()),
}
  // It has the ledger's names and amounts.
  claim @stocks.size == @ledger.bowls.size and @stocks.size == @ledger.labels.size
  claim every at, stock in @stocks { stock.batch.matches(@ledger.bowls[at]) }
  claim every at, stock in @stocks { nouns.key(stock.name.text) == @ledger.labels[at].key }

  // Each name that was marked leads to the amount that the ledger says its parts come from.
  claim every key in @ledger.keys { @sources.has(key) }
  claim every key, _ in @sources { @ledger.keys.has(key) }
  claim every label in @ledger.labels { @sources.has(label.key) }
  claim every key, source in @sources { source.is_right_for(key, @ledger.labels) }

// Says whether this very name has been marked, with an amount or without.
pub spec fn Pantry.has(self, name: Str) -> Bool { @sources.has(nouns.key(name)) }

pub fn Pantry.new() -> Pantry {
  claim result.ledger == ledger.empty()

  Pantry {}
}

pub fn Pantry.add(edit self, supply: Supply, ratio: Fraction) {
  claim @ledger == (old @ledger).with_supply(supply, ratio)

  key = nouns.key(supply.name)
  @ledger = proof_only(@ledger.with_supply(supply, ratio))
  amount = supply.amount else {
    // If it was measured too, its parts still come from that amount.
    _ = @sources.get_or_insert(key, :unmeasured)
    return
  }

  @sources[key] = match @sources.get(key) {
    _ if supply.is_divided => :divided(@stocks.size)
    none | some(:unmeasured) => :only(@stocks.size)
    some(:divided(at)) => :divided(at)
    some(:only(_) | :several) => :several
  }

  @stocks.push(Stock {
    name: supply.noun(),
    batch: Batch(amount, ratio),
    is_divided: supply.is_divided,
  })
}

// "The butter" may be short for "unsalted butter".
fn is_short_for(key: Str, longer: Str) -> Bool {
  claim result == ledger.is_end_of(key, longer)

  longer.strip_suffix(key)?.ends_with(" ") == true
}

// Returns none if no earlier mark has listed the ingredient.
fn Pantry.find(self, key: Str) -> Source? {
  claim fails == any one in @ledger.keys {
    any other in @ledger.keys {
      one != other and @ledger.may_mean(key, one) and @ledger.may_mean(key, other)
    }
  }

  claim if succeeds {
    every known in @ledger.keys {
      if @ledger.may_mean(key, known) { result == @sources.get(known) }
    }
  }

  claim if succeeds and result is not none {
    any known in @ledger.keys { @ledger.may_mean(key, known) }
  }

  if @sources.get(key) is some(source) { return source }
  var found: Source? = none
  spec var found_key: Text = ""
  for longer, source in @sources {
    invariant if found is not none {
      not _rest.has(found_key)
        and ledger.is_end_of(key, found_key)
        and found == @sources.get(found_key)
    }

    // No other name so far has fitted.
    invariant every seen, _ in @sources {
      if not _rest.has(seen) and ledger.is_end_of(key, seen) {
        found is not none and seen == found_key
      }
    }

    if not is_short_for(key, longer) { continue }
    if found is not none { fail Problem.several_names }
    found = source
    spec found_key = longer
  }

  prove every known in @ledger.keys { @sources.has(known) }

  found
}

// "The melted butter" is only plain butter if no earlier name fits both words.
fn Pantry.find_part(self, part: Part) -> Source? {
  if @find(nouns.key(part.name)) is some(source) { return source }
  @find(nouns.key(try treatments.name_without(part.name)))
}

fn Stock.take_part(edit self, part: Part, ratio: Fraction) -> Taken {
  claim @name == old @name and @is_divided == old @is_divided

  // It changes as the ledger's bowl does, and it's overuse exactly when the bowl runs out.
  claim every bowl: Bowl {
    if (old @batch).matches(bowl) {
      @batch.matches(bowl.without(part.portion, ratio))
        and result.trouble?.risk() == bowl.risk_of(part.portion, ratio)
    }
  }

  before = @batch
  wanted = before.wanted(part.portion, ratio)
  is_of_rest = part.portion is :share_of_rest(_)
  outcome = @batch.draw(wanted, batch.basis_of(part.portion))
  prove every bowl: Bowl {
    if before.matches(bowl) {
      @batch.matches(bowl.without(part.portion, ratio))
        and outcome.risk() == bowl.risk_of(part.portion, ratio)
    }
  } by {
    batch.drawn_as_in_bowl(before, @batch, bowl, part.portion, ratio, wanted, outcome)
  }

  trouble: Trouble? = match outcome {
    :enough => if is_of_rest and not @is_started { :nothing_taken_yet } else { none }
    :too_much => :too_much(wanted else panic("it has a size"), Leftover.of(self, before))
    :none_left => :none_left
    :may_run_out => :may_run_out
    :unlike => :unlike(wanted else panic("it has a size"), before.total)
  }

  @is_started = true
  if part.portion is :amount(amount) {
    return Taken { range: before.scaled_part(amount, ratio), trouble }
  }

  is_known = not is_of_rest or (before.is_exact and not before.left.most.is_zero())
  Taken { range: if is_known { wanted } else { none }, trouble }
}

pub fn Pantry.take_part(edit self, part: Part, ratio: Fraction) -> Taken {
  claim fails == (old @ledger).is_unclear(part)

  // The part is taken from its amount, and it's overuse exactly when it's more than was left.
  claim if succeeds {
    @ledger == (old @ledger).without(part, ratio)
      and result.trouble?.risk() == (old @ledger).risk_of(part, ratio)
  }

  claim @sources == old @sources and @stocks.size == old @stocks.size

  // If an ingredient with the part's own name was marked, nothing is taken from any other.
  claim if @has(part.name) {
    every at, stock in old @stocks {
      if nouns.key(stock.name.text) != nouns.key(part.name) { @stocks[at] == stock }
    }
  }

  source = @find_part(part)
  if source is some(:several) { fail Problem.several_amounts }
  if source is some(:only(at) | :divided(at)) {
    proof ledger.source_found(@ledger, part, at)
    @ledger = proof_only(@ledger.without(part, ratio))
    @touched.add(at)
    return @stocks[at].take_part(part, ratio)
  }

  prove @ledger.source_of(part) is none
  Taken {
    range: if part.portion is :amount(amount) { amount.scaled(ratio) } else { none },
    trouble: if source is none { :unlisted } else { none },
  }
}

fn Stock.leftover(self) -> Leftover? {
  if @batch.left.most.is_zero() { none } else { Leftover.of(self, @batch) }
}

// Returns what's left of the ingredients that the step took from.
pub fn Pantry.end_step(edit self) -> List<Leftover> {
  claim @ledger == old @ledger
  claim every left in result { left.is_in(@ledger) }

  replace(edit @touched, Set()).filter_map(at => @stocks[at].leftover())
}

// Returns what's known to be left at the end, whatever the cook chose. An amount that's never
// divided is used whole, in the step that measures it.
pub fn Pantry.unused(self) -> List<Leftover> {
  claim every left in result {
    left.is_in(@ledger) and left.is_exact and left.range.least.n() > 0
  }

  @stocks.filter_map(stock => {
    is_some_left = stock.batch.is_exact and not stock.batch.left.least.is_zero()
    if (stock.is_divided or stock.is_started) and is_some_left { stock.leftover() } else { none }
  })
}
