// The gathered list, which has a total for each ingredient and each way of measuring it.
import ./fraction { Fraction }
import ./mentions { Supply }
import ./nouns { Noun }
import ./pack { Pack }
import ./range { End, Range }
import ./rational { Rational }
import ./units { Measure, Unit }

// A pack's kind and size, whichever unit that's given in.
pub data PackKey { kind: Unit, size: Fraction }

fn key_of(pack: Pack) -> PackKey { PackKey { kind: pack.kind, size: pack.holds.size } }

// `measure` is none for an ingredient that has no amount, such as "salt".
pub data Slot { key: Text, measure: Measure?, pack: PackKey? }

pub data Item { name: Noun, total: Range?, pack: Pack? }

// What one mark asks the cook to buy.
pub spec data Need { slot: Slot, least: Rational, most: Rational }

pub spec fn need_of(supply: Supply, ratio: Fraction) -> Need {
  Need {
    slot: slot_of(supply),
    least: supply.amount?.size_at(ratio, :least) else rational.zero(),
    most: supply.amount?.size_at(ratio, :most) else rational.zero(),
  }
}

spec fn Need.at(self, end: End) -> Rational {
  if end is :least { @least } else { @most }
}

spec fn total_needed(needs: [Need], slot: Slot, end: End) -> Rational {
  claim if not needs.any(need => need.slot == slot) { result == rational.zero() }

  last = needs.last() else return rational.zero()
  before = total_needed(needs[..needs.size - 1], slot, end)
  if last.slot == slot { before.plus(last.at(end)) } else { before }
}

spec fn is_total_of(total: Range, needs: [Need], slot: Slot) -> Bool {
  total_needed(needs, slot, :least).is_value_of(total.least)
    and total_needed(needs, slot, :most).is_value_of(total.most)
}

pub spec fn Item.slot(self) -> Slot {
  Slot {
    key: nouns.key(@name.text),
    measure: @total?.unit.measure(),
    pack: @pack.map(pack => key_of(pack)),
  }
}

// Every need has just one line, which has the exact total, and there are no other lines.
pub spec fn is_list_for(lines: [Item], needs: [Need]) -> Bool {
  (every need in needs { lines.count(line => line.slot() == need.slot) == 1 })
    and every line in lines {
      needs.any(need => need.slot == line.slot())
        and if line.total is some(total) { is_total_of(total, needs, line.slot()) }
    }
}

pub type ShoppingList {
  pub readonly items: Map<Slot, Item> = Map(),
  pub readonly needs: ProofOnly<List<Need>> = proof_only([]),  // All that has been added.
}
  // Each total is in its slot's measure, so weights and volumes stay apart.
  claim every slot, item in @items { slot.measure == item.total?.unit.measure() }
  claim every slot, item in @items { slot.key == nouns.key(item.name.text) }
  claim every slot, item in @items { slot.pack == item.pack.map(pack => key_of(pack)) }

  // There's a slot for each need and no other, and its total is the sum of its needs.
  claim every slot: Slot { @items.has(slot) == @needs.any(need => need.slot == slot) }
  claim every slot, item in @items {
    if item.total is some(total) { is_total_of(total, @needs, slot) }
  }

pub fn ShoppingList.new() -> ShoppingList {
  claim result.needs.is_empty()

  ShoppingList {}
}

pub fn slot_of(supply: Supply) -> Slot {
  Slot {
    key: nouns.key(supply.name),
    measure: supply.amount?.range.unit.measure(),
    pack: supply.amount?.pack.map(pack => key_of(pack)),
  }
}

pub fn ShoppingList.add(edit self, supply: Supply, ratio: Fraction) {
  // With the type's claims, this gives every line's total.
  claim @needs == old @needs + [need_of(supply, ratio)]

  // Those don't cover the unit that a total is shown in, or a name's spelling. So a new line has
  // just the scaled amount, and no other line changes at all.
  claim if not (old @items).has(slot_of(supply)) {
    @items[slot_of(supply)].total == supply.amount?.scaled(ratio)
  }

  claim every other: Slot {
    other == slot_of(supply) or @items.get(other) == (old @items).get(other)
  }

  slot = slot_of(supply)
  added = supply.amount?.scaled(ratio)
  spec earlier = @needs
  spec need = need_of(supply, ratio)
  @needs = proof_only(earlier + [need])
  prove every other: Slot, end: End {
    total_needed(@needs, other, end)
      == if other == slot {
        total_needed(earlier, other, end).plus(need.at(end))
      } else {
        total_needed(earlier, other, end)
      }
  }

  proof if added is some(more) {
    rational.zero_plus(need.least, more.least)
    rational.zero_plus(need.most, more.most)
  }

  known = @items.get(slot) else {
    @items[slot] = Item { name: supply.noun(), total: added, pack: supply.amount?.pack }
    return
  }

  if known.total is some(before) and added is some(more) {
    total = before.plus(more)
    proof rational.sum(
      total_needed(earlier, slot, :least),
      need.least,
      before.least,
      more.least,
      total.least,
    )
    proof rational.sum(
      total_needed(earlier, slot, :most),
      need.most,
      before.most,
      more.most,
      total.most,
    )
    name = known.name.merged_with(supply.noun())
    @items[slot] = Item { name, total, pack: copy known.pack }
  }
}

// In the order of first mention, with an ingredient's different measures side by side.
pub fn ShoppingList.lines(self) -> List<Item> {
  claim is_list_for(result, @needs)

  lines = grouped(@items)
  prove every line in lines { @items.get(line.slot()) == line }
  prove every slot, _ in @items { @items.values().count(line => line.slot() == slot) == 1 } by {
    counted_by_slots(@items.values(), @items.keys(), slot)
  }

  lines
}

fn grouped(items: Map<Slot, Item>) -> List<Item> {
  claim is_permutation(result, items.values())

  var by_key = Map<Text, List<Item>>()
  for at, entry in items.entry_list() {
    invariant every item: Item {
      by_key.values().sum(group => group.count_of(item)) == items.values()[..at].count_of(item)
    }

    by_key.get_or_insert(entry.key.key, []).push(entry.value)
  }

  groups = by_key.values()
  lines = groups.flat_map(group => group)
  prove every item: Item {
    lines.count_of(item) == groups.sum(group => group.count_of(item))
  } by {
    counted_by_groups(groups, item)
  }

  lines
}

proof fn counted_by_groups(groups: [List<Item>], item: Item) {
  claim groups.flat_map(group => group).count_of(item) == groups.sum(group => group.count_of(item))
}

proof fn counted_by_slots(lines: [Item], slots: [Slot], slot: Slot) {
  require lines.size == slots.size, every at, line in lines { line.slot() == slots[at] }
  claim lines.count(line => line.slot() == slot) == slots.count_of(slot)

  if not lines.is_empty() {
    counted_by_slots(lines[..lines.size - 1], slots[..slots.size - 1], slot)
  }
}
