// Reads the amount in a mark, which may be in one unit or in several.
import ./amounts { Amount, Found, Words }
import ./mistakes { Problem }
import ./quantity { Quantity }

fn positive(amount: Amount) -> Quantity {
  if amount.number.is_zero() { fail Problem.zero_amount }
  Quantity(amount.number, amount.unit)
}

// Reads the "plus 2 tbsp" or the "2 oz" that carries on from the term before `at`.
fn next_term(words: Words, at: Size, previous: Amount) -> Found<Amount>? {
  if words.at(at) == "plus" {
    term = try words.amount(at + 1)
    return Found { value: term.value, length: term.length + 1 }
  }

  if previous.unit is not :pound { return none }
  ounces = try words.amount(at)
  if ounces.value.unit is :ounce { ounces } else { none }
}

// Reads "200 g", "1 lb 2 oz" or "3/4 cup plus 2 tbsp", as one total.
pub fn read(words: Words, start: Size) -> Found<Quantity>? {
  first = try words.amount(start)
  var total = positive(first.value), previous = first.value, length = first.length
  while next_term(words, start + length, previous) is some(term) {
    more = positive(term.value)
    if total.unit.kind is :count or not total.is_like(more) { fail Problem.mixed_units }
    total = total.plus(more)
    previous = term.value
    length += term.length
  }

  Found { value: total, length }
}
