// Puts the slots and the lots in an order that doesn't depend on how they were listed.
import time { Date }
import ./names { Part }
import ./plans { Lot }
import ./slots { Slot }

type NameKey = (List<Part>, Text)

// Returns the slots in order of machine and then of name.
pub fn by_name(all_slots: [Slot]) -> List<Slot> {
  claim is_permutation(result, all_slots)
  claim result.sorted((a, b) => slot_key(a) < slot_key(b))
  claim plans.are_together(result)

  prove is_strict_weak_order(all_slots, (a, b) => slot_key(a) < slot_key(b))
  sorted = all_slots.sorted_by(slot => slot_key(slot))
  proof machines_are_together(sorted)
  sorted
}

fn slot_key(slot: Slot) -> (NameKey, NameKey) {
  (names.sort_key(slot.machine), names.sort_key(slot.name))
}

// The place of each name among a route's machines or its products, which is quicker to compare.
pub type NameRanks { machines: Map<Text, Size>, products: Map<Text, Size> }

pub fn NameRanks.new(all_slots: [Slot]) -> NameRanks {
  var machines = Set<Text>(), products = Set<Text>()
  for slot in all_slots {
    machines.add(slot.machine)
    products.add(slot.product)
  }

  NameRanks { machines: places(machines), products: places(products) }
}

// Returns a number that sorts by machine and then by product, each as people count.
pub fn NameRanks.of(self, slot: Slot) -> Int {
  machine = @machines.get(slot.machine) else panic("the route has this slot")
  product = @products.get(slot.product) else panic("the route has this slot")
  machine * @products.size + product
}

fn places(all_names: Set<Text>) -> Map<Text, Size> {
  var found = Map<Text, Size>()
  for place, name in all_names.keys().sorted_by(name => names.sort_key(name)) {
    found[name] = place
  }

  found
}

pub fn oldest_first(lots: [Lot]) -> List<Lot> {
  claim is_permutation(result, lots)
  claim result.sorted((a, b) => lot_key(a) < lot_key(b))

  lots.sorted_by(lot => lot_key(lot))
}

// Only the date matters to the sharing. The rest breaks ties.
fn lot_key(lot: Lot) -> (Date, Text, Int) { (lot.expires, lot.product, lot.quantity) }

pub spec fn is_rising(list: [Size]) -> Bool {
  every later in 0..list.size {
    every earlier in 0..later { list[earlier] < list[later] }
  }
}

proof fn machines_are_together(sorted: [Slot]) {
  require sorted.sorted((a, b) => slot_key(a) < slot_key(b))
  claim plans.are_together(sorted)
}

pub proof fn slots_have_one_order(a: [Slot], b: [Slot]) {
  require is_permutation(a, b) and b.all_distinct(slot => (slot.machine, slot.name))
  claim identical(by_name(a), by_name(b))

  permutation_distinct(by_name(b), b, slot => (slot.machine, slot.name))
  permutation_sorted(by_name(a), by_name(b), (x, y) => slot_key(x) < slot_key(y))
}

pub proof fn lots_have_one_order(a: [Lot], b: [Lot]) {
  require is_permutation(a, b)
  claim identical(oldest_first(a), oldest_first(b))
}
