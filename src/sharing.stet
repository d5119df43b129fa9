// Decides which slot gets each item.
//
// A product is handed out an item at a time, always to the machine with the fewest days of supply.
// Each item is the oldest that would stay fresh, which saves the longer dates for the slots that
// need them. So when a machine can't be served, no swap of earlier items would have served it.
part proofs/sharing

import time { Date }
import ./fairness
import ./order
import ./plans { Lot, Plan, Refill }
import ./slots { Slot }

// These limits keep the product of the two in an i128. Each is enough for over 250 million of the
// largest slots in one machine.
type Items = i128 where 0 <= it <= 1 << 58
type Sales = i128 where 0 < it <= 1 << 68

// The items in a machine or in one slot, and how fast they sell. Days of supply are the one divided
// by the other, which is kept as a fraction so that equal supplies compare as equal.
data Supply {
  items: Items,
  daily_millionths: Sales,
  at: Size,  // The index in `Plan.refills` of the slot, or of a machine's first slot.
}

// One machine's slots for one product.
type Machine { supply: Supply, open_slots: Heap<Supply> }

// The shorter supply goes first. In a tie it's the faster seller, whose days of supply one more
// item changes the least, and then the earlier name.
fn goes_first(a: Supply, b: Supply) -> Bool {
  (a.items * b.daily_millionths, b.daily_millionths, a.at)
    < (b.items * a.daily_millionths, a.daily_millionths, b.at)
}

fn is_served_first(a: Machine, b: Machine) -> Bool { goes_first(a.supply, b.supply) }

// Returns the plan for a delivery, with its refills in order of machine and slot.
pub fn share(all_slots: [Slot], lots: [Lot], delivery: Date) -> Plan {
  claim result.delivery == delivery
  claim is_permutation(result.refills.map(refill => refill.slot), all_slots)
  claim is_permutation(result.lots, lots)

  // A scarce product is shared fairly, among the slots that sell it.
  claim fairness.is_fair(result) and fairness.is_even_within_machines(result)
  claim fairness.starves_no_machine(result) and fairness.skips_idle_slots(result)

  // No slot that sells is left short while the warehouse could fill it, even by swapping dates.
  claim fairness.leaves_nothing_usable(result) and fairness.uses_oldest_first(result)
  claim fairness.packs_the_most(result)

  plan = share_in_order(order.by_name(all_slots), order.oldest_first(lots), delivery)
  proof fairness.fair_plans_starve_no_machine(plan)
  proof fairness.nothing_is_fuller(plan)
  plan
}

// The order of the rows changes nothing. `read_slots` refuses a slot that's listed twice.
pub proof fn order_is_ignored(a: [Slot], a_lots: [Lot], b: [Slot], b_lots: [Lot], delivery: Date) {
  require is_permutation(a, b) and is_permutation(a_lots, b_lots)
  require b.all_distinct(slot => (slot.machine, slot.name))
  claim if share(a, a_lots, delivery) returns plan and share(b, b_lots, delivery) returns other {
    plan == other
  }

  order.slots_have_one_order(a, b)
  order.lots_have_one_order(a_lots, b_lots)
}

fn share_in_order(all_slots: [Slot], take lots: List<Lot>, delivery: Date) -> Plan {
  proved require plans.are_together(all_slots) and lots.sorted((a, b) => a.expires < b.expires)
  claim keeps_rules(result) and fairness.leaves_nothing_usable(result)
  claim result.refills.map(refill => refill.slot) == all_slots
  claim result.lots == old lots and result.delivery == delivery

  var plan = Plan.new(all_slots, lots, delivery)
  spec start = plan
  stock = lots_by_product(plan)
  sellers = slots_by_product(plan)
  for product, product_slots in sellers {
    // Each product's turn keeps the rules for all of them, and finishes its own slots.
    invariant plans.is_same_route(start, plan) and keeps_rules(plan)
    invariant every at in 0..start.refills.size {
      fairness.is_done(plan, at)
        or sells(start, at, start.refills[at].slot.product)
          and _rest.has(start.refills[at].slot.product)
    }

    product_lots = stock.get(product) else continue
    prove are_lots_of(start, product, product_lots)
    share_product(edit plan, proof_only(product), product_slots, product_lots)
  }

  plan
}

// Leaves out the slots with no sales.
fn slots_by_product(plan: Plan) -> Map<Text, List<Size>> {
  claim every product, list in result { are_slots_of(plan, product, list) }
  claim every refill in plan.refills {
    if refill.slot.sells() { result.has(refill.slot.product) }
  }

  var groups = Map<Text, List<Size>>()
  for at, refill in plan.refills {
    invariant every product, list in groups {
      is_rising(list) and every index in list { index < at and sells(plan, index, product) }
    }

    invariant every index in 0..at {
      slot = plan.refills[index].slot
      if slot.sells() { groups.get(slot.product) is some(list) and list.has(index) }
    }

    if refill.slot.sells() { groups.get_or_insert(refill.slot.product, []).push(at) }
  }

  groups
}

fn lots_by_product(plan: Plan) -> Map<Text, List<Size>> {
  proved require plan.lots.sorted((a, b) => a.expires < b.expires)
  claim every product, list in result { are_lots_of(plan, product, list) }
  claim every lot in plan.lots { result.has(lot.product) }

  var groups = Map<Text, List<Size>>()
  for at, lot in plan.lots { groups.get_or_insert(lot.product, []).push(at) }

  groups
}

// Takes the indexes of one product's slots, in order, and of its lots, oldest first.
fn share_product(
  edit plan: Plan,
  product: ProofOnly<Text>,
  product_slots: [Size],
  product_lots: [Size],
) {
  proved require are_slots_of(plan, product, product_slots)
  proved require are_lots_of(plan, product, product_lots)
  proved require keeps_rules(plan)
  claim plans.is_same_route(old plan, plan) and keeps_rules(plan) and stays_done(old plan, plan)
  claim every at in 0..plan.refills.size {
    if sells(plan, at, product) { fairness.is_done(plan, at) }
  }

  var in_stock = product_lots.filter(lot => plan.left[lot] > 0)
  machines = machines_for(plan, product, product_slots)
  var waiting = Heap.of(machines, is_served_first)
  loop {
    // The rules hold after every item, and not just at the end.
    invariant plans.is_same_route(old plan, plan)
      and keeps_rules(plan)
      and stays_done(old plan, plan)
    invariant is_queue(plan, waiting.items(), product) and is_heap(waiting.items(), is_served_first)
    invariant is_stock_of(plan, product, in_stock)

    spec (before, queue) = (plan, waiting.items())
    var machine = waiting.pop(is_served_first) else return
    spec (first, rest) = (machine, waiting.items())
    proof queue_is_reordered(plan, queue, rest + [first], product)
    proof first_is_next(plan, queue, first, product)
    if machine.serve(edit plan, product, edit in_stock) {
      proof machine_returns(before, plan, rest, first, machine, product)
      waiting.push(machine, is_served_first)
    } else {
      proof machine_leaves(plan, rest, first, product)
    }
  }
}

fn machines_for(plan: Plan, product: ProofOnly<Text>, product_slots: [Size]) -> List<Machine> {
  proved require are_slots_of(plan, product, product_slots)
  claim is_queue(plan, result, product)

  groups = slots_by_machine(plan, product, product_slots)
  var machines = List<Machine>()
  for _, machine_slots in groups {
    invariant every at in 0..plan.refills.size {
      if sells(plan, at, product) and not _rest.has(plan.refills[at].slot.machine) {
        any machine in machines { owns(plan, machine.supply.at, at) }
      }
    }

    machines.push(Machine.new(plan, product, machine_slots))
  }

  machines
}

fn slots_by_machine(
  plan: Plan,
  product: ProofOnly<Text>,
  product_slots: [Size],
) -> Map<Text, List<Size>> {
  proved require are_slots_of(plan, product, product_slots)
  claim every name, list in result {
    are_machine_slots(plan, product, list) and plan.refills[list[0]].slot.machine == name
  }

  claim every at in product_slots { result.has(plan.refills[at].slot.machine) }

  var groups = Map<Text, List<Size>>()
  for done, at in product_slots {
    invariant every name, list in groups {
      list.size > 0 and is_rising(list) and every index in list {
        sells(plan, index, product)
          and plan.refills[index].slot.machine == name
          and index <= product_slots[done - 1]
      }
    }

    invariant done > 0 or groups.is_empty()
    invariant every index in product_slots[..done] {
      groups.get(plan.refills[index].slot.machine) is some(list) and list.has(index)
    }

    groups.get_or_insert(plan.refills[at].slot.machine, []).push(at)
  }

  groups
}

fn Machine.new(plan: Plan, product: ProofOnly<Text>, machine_slots: [Size]) -> Machine {
  proved require are_machine_slots(plan, product, machine_slots)
  claim is_current(plan, result, product) and result.supply.at == machine_slots[0]

  supplies = machine_slots.map(at => slot_supply(plan.refills, at))
  proof supplies_add_up(plan.refills, plan.refills[machine_slots[0]].slot, supplies)
  open = supplies.filter(supply => plan.refills[supply.at].has_room())
  prove open.all_distinct(supply => supply.at)
  prove are_open_slots(plan, machine_slots[0], open)
  spec unordered = open
  open_slots = Heap.of(open, goes_first)
  proof open_slots_are_reordered(plan, machine_slots[0], unordered, open_slots.items())
  Machine {
    supply: Supply {
      items: supplies.sum(supply => supply.items),
      daily_millionths: supplies.sum(supply => supply.daily_millionths),
      at: machine_slots[0],
    },
    open_slots,
  }
}

fn slot_supply(refills: [Refill], at: Size) -> Supply {
  Supply { items: refills[at].filled, daily_millionths: refills[at].slot.daily_sales.units, at }
}

// Packs one item for the open slot with the shortest wait. Returns false if the machine can take no
// more: what's too old for that slot is too old for the others.
fn Machine.serve(
  edit self,
  edit plan: Plan,
  product: ProofOnly<Text>,
  edit in_stock: List<Size>,
) -> Bool {
  proved require is_current(plan, self, product) and is_stock_of(plan, product, in_stock)
  proved require keeps_rules(plan) and is_next(plan, @supply.at)
  claim keeps_rules(plan) and @supply.at == old @supply.at
  claim is_stock_of(plan, product, in_stock)
  claim if result {
    is_current(plan, self, product) and changes_only(old plan, plan, @supply.at)
  } else {
    identical(plan, old plan) and is_finished(plan, @supply.at)
  }

  first = @open_slots.pop(goes_first) else return false
  at = first.at
  spec rest = @open_slots.items()
  proof open_slots_are_reordered(plan, @supply.at, (old @open_slots).items(), rest + [first])
  lot = pack_oldest(edit plan, at, product, edit in_stock) else {
    proof fairness.peers_are_done(plan, at)
    return false
  }

  proof item_keeps_rules(old plan, plan, @supply.at, at, lot)
  @supply.items += 1
  if plan.refills[at].has_room() {
    supply = slot_supply(plan.refills, at)
    @open_slots.push(supply, goes_first)
    prove is_heap(@open_slots.items(), goes_first)
    prove are_open_slots(plan, @supply.at, rest + [supply])
  } else {
    prove are_open_slots(plan, @supply.at, rest)
  }

  true
}

// Packs the oldest item that would stay fresh in the slot `at`, and returns its lot. `in_stock` is
// the product's lots that have items left, oldest first.
fn pack_oldest(
  edit plan: Plan,
  at: Size,
  product: ProofOnly<Text>,
  edit in_stock: List<Size>,
) -> Size? {
  proved require sells(plan, at, product) and plan.refills[at].has_room()
  proved require is_stock_of(plan, product, in_stock)
  claim is_stock_of(plan, product, in_stock)
  claim if result is some(lot) {
    fairness.is_oldest_for(old plan, at, lot) and plans.adds_one(old plan, plan, at, lot)
  } else {
    identical(plan, old plan) and fairness.is_done(plan, at)
  }

  prove every lot in in_stock { plan.can_pack(at, lot) == fairness.could_take(plan, at, lot) }
  proof newer_lots_suit_too(plan, at, product, in_stock)
  prove in_stock.is_partitioned(lot => not plan.can_pack(at, lot))
  too_old = in_stock.partition_point(lot => not plan.can_pack(at, lot))
  oldest = try in_stock.get(too_old)
  plan.pack(at, oldest)
  if plan.left[oldest] == 0 { in_stock.remove(too_old) }
  proof stock_stays_listed(old plan, plan, at, product, old in_stock, in_stock, too_old)
  oldest
}
