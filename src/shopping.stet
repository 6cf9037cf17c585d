// The gathered list, which has a total for each ingredient and each way of measuring it.
import ./fraction { Fraction }
import ./mentions { Supply }
import ./nouns
import ./quantity { Quantity }
import ./units { Measure }

// `measure` is none for an ingredient that has no amount, such as "salt".
pub data Slot { key: Text, measure: Measure? }
pub data Item { name: Text, total: Quantity? }

pub type ShoppingList { pub readonly items: Map<Slot, Item> = Map() }
  // Each total is in its slot's measure, so weights and volumes stay apart.
  claim every slot, item in @items { slot.measure == item.total?.unit.measure() }

pub fn ShoppingList.new() -> ShoppingList { ShoppingList {} }

pub fn slot_of(supply: Supply) -> Slot {
  Slot { key: nouns.key(supply.name), measure: supply.amount?.quantity.unit.measure() }
}

pub fn ShoppingList.add(edit self, supply: Supply, ratio: Fraction) {
  claim @items.has(slot_of(supply))

  // The ingredient's total grows by exactly the scaled amount.
  claim if supply.amount is some(amount) {
    @items[slot_of(supply)].total is some(total)
      and match (old @items).get(slot_of(supply))?.total {
        some(before) => total.size.is_sum(before.size, amount.scaled(ratio).size)
        none => total == amount.scaled(ratio)
      }
  }

  claim every other: Slot {
    other == slot_of(supply) or @items.get(other) == (old @items).get(other)
  }

  slot = slot_of(supply)
  added = supply.amount?.scaled(ratio)
  known = @items.get(slot) else {
    @items[slot] = Item { name: supply.name, total: added }
    return
  }

  if known.total is some(before) and added is some(more) {
    @items[slot] = Item { name: known.name, total: before.plus(more) }
  }
}

// In the order of first mention, with an ingredient's different measures side by side.
pub fn ShoppingList.lines(self) -> List<Item> {
  var by_key = Map<Text, List<Item>>()
  for slot, item in @items { by_key.get_or_insert(slot.key, []).push(item) }
  by_key.values().flat_map(items => items)
}
