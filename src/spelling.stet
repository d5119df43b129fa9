// Gives each machine and product one spelling: the slots file's first by character code.
import ./names { caseless }
import ./plans { Lot }
import ./slots { Slot }

// The spelling to use for each name, by its `caseless` key.
type Spellings = Map<Text, Text>

pub fn respell_slots(all_slots: [Slot]) -> List<Slot> {
  // Each slot gets the first spellings of its machine and its product, and nothing else changes.
  claim result.size == all_slots.size
  claim every at, slot in result {
    slot == Slot { ..all_slots[at], machine: slot.machine, product: slot.product }
      and is_first_spelling(slot.machine, all_slots[at].machine, all_slots.map(it => it.machine))
      and is_first_spelling(slot.product, all_slots[at].product, all_slots.map(it => it.product))
  }

  machines = first_spellings(all_slots.map(slot => slot.machine))
  products = first_spellings(all_slots.map(slot => slot.product))
  all_slots.map(slot => Slot {
    ..slot,
    machine: respell(slot.machine, machines),
    product: respell(slot.product, products),
  })
}

pub fn respell_lots(lots: [Lot], all_slots: [Slot]) -> List<Lot> {
  // Each lot gets the slots' spelling of its product, if they have one, and nothing else changes.
  claim result.size == lots.size
  claim every at, lot in result {
    if any slot in all_slots { caseless(slot.product) == caseless(lots[at].product) } {
      lot == Lot { ..lots[at], product: lot.product }
        and is_first_spelling(lot.product, lots[at].product, all_slots.map(it => it.product))
    } else {
      lot == lots[at]
    }
  }

  products = first_spellings(all_slots.map(slot => slot.product))
  lots.map(lot => Lot { ..lot, product: respell(lot.product, products) })
}

// Says whether `chosen` is the first of the ways that `name` was typed.
spec fn is_first_spelling(chosen: Str, name: Str, typed: [Text]) -> Bool {
  typed.has(chosen) and caseless(chosen) == caseless(name) and every other in typed {
    if caseless(other) == caseless(name) { chosen <= other }
  }
}

fn first_spellings(typed: [Text]) -> Spellings {
  claim every key, first in result { typed.has(first) and caseless(first) == key }
  claim every name in typed { result.get(caseless(name)) is some(first) and first <= name }

  var spellings = Map<Text, Text>()
  for name in typed {
    edit first = spellings.get_or_insert(caseless(name), name)
    if name < first { first = name }
  }

  spellings
}

fn respell(name: Str, spellings: Spellings) -> Text { spellings.get(caseless(name)) else name }

// The order of the rows changes no spelling. `sharing.order_is_ignored` goes on from here.
pub proof fn order_is_ignored(a: [Slot], a_lots: [Lot], b: [Slot], b_lots: [Lot]) {
  require is_permutation(a, b) and is_permutation(a_lots, b_lots)
  claim is_permutation(respell_slots(a), respell_slots(b))
  claim is_permutation(respell_lots(a_lots, a), respell_lots(b_lots, b))

  permutation_map(a, b, slot => slot.machine)
  permutation_map(a, b, slot => slot.product)
  spellings_ignore_order(a.map(slot => slot.machine), b.map(slot => slot.machine))
  spellings_ignore_order(a.map(slot => slot.product), b.map(slot => slot.product))
}

proof fn spellings_ignore_order(a: [Text], b: [Text]) {
  require is_permutation(a, b)
  claim every key: Text { first_spellings(a).get(key) == first_spellings(b).get(key) }
}
