// Decides which slot gets each item.
//
// A product is handed out an item at a time, always to the machine with the fewest days of supply.
// Each item is the oldest that would stay fresh, which saves the longer dates for the slots that
// need them. So when a machine can't be served, no swap of earlier items would have served it.
part proofs/sharing

import time { Date }
import ./fairness
import ./order
import ./plans { Lot, Plan, Refill }
import ./slots { Slot }

// The items in a machine or in one slot, and how fast they sell. Days of supply are the one divided
// by the other, which is kept as a fraction so that equal supplies compare as equal.
data Supply {
  items: i128,
  daily_millionths: i128,
  at: Size,  // The index in `Plan.refills` of the slot, or of a machine's first slot.
}

// One machine's slots for one product.
type Machine { supply: Supply, open_slots: Heap<Supply> }

// The shorter supply goes first. In a tie it's the faster seller, whose days of supply one more
// item changes the least, and then the earlier name.
fn goes_first(a: Supply, b: Supply) -> Bool {
  (a.items * b.daily_millionths, b.daily_millionths, a.at)
    < (b.items * a.daily_millionths, a.daily_millionths, b.at)
}

fn is_served_first(a: Machine, b: Machine) -> Bool { goes_first(a.supply, b.supply) }

// Returns the plan for a delivery, with its refills in order of machine and slot.
pub fn share(all_slots: [Slot], lots: [Lot], delivery: Date) -> Plan {
  claim result.delivery == delivery
  claim is_permutation(result.refills.map(refill => refill.slot), all_slots)
  claim is_permutation(result.lots, lots)
  claim fairness.skips_idle_slots(result) and fairness.uses_oldest_first(result)

  share_in_order(order.by_name(all_slots), order.oldest_first(lots), delivery)
}

// The order of the rows changes nothing. `read_slots` refuses a slot that's listed twice.
pub proof fn order_is_ignored(a: [Slot], a_lots: [Lot], b: [Slot], b_lots: [Lot], delivery: Date) {
  require is_permutation(a, b) and is_permutation(a_lots, b_lots)
  require b.all_distinct(slot => (slot.machine, slot.name))
  claim if share(a, a_lots, delivery) returns plan and share(b, b_lots, delivery) returns other {
    plan == other
  }

  order.slots_have_one_order(a, b)
  order.lots_have_one_order(a_lots, b_lots)
}

fn share_in_order(all_slots: [Slot], take lots: List<Lot>, delivery: Date) -> Plan {
  proved require plans.are_together(all_slots) and lots.sorted((a, b) => a.expires < b.expires)
  claim keeps_rules(result)
  claim result.refills.map(refill => refill.slot) == all_slots
  claim result.lots == old lots and result.delivery == delivery

  var plan = Plan.new(all_slots, lots, delivery)
  spec start = plan
  stock = lots_by_product(plan)
  for product, product_slots in slots_by_product(plan) {
    invariant plans.is_same_route(start, plan) and keeps_rules(plan)

    product_lots = stock.get(product) else continue
    prove are_slots_of(start, product, product_slots)
    prove are_lots_of(start, product, product_lots)
    share_product(edit plan, proof_only(product), product_slots, product_lots)
  }

  plan
}

// Leaves out the slots with no sales.
fn slots_by_product(plan: Plan) -> Map<Text, List<Size>> {
  claim every product, list in result { are_slots_of(plan, product, list) }

  var groups = Map<Text, List<Size>>()
  for at, refill in plan.refills {
    invariant every product, list in groups {
      is_rising(list) and every index in list { index < at and sells(plan, index, product) }
    }

    invariant every index in 0..at {
      slot = plan.refills[index].slot
      if slot.sells() { groups.get(slot.product) is some(list) and list.has(index) }
    }

    if refill.slot.sells() { groups.get_or_insert(refill.slot.product, []).push(at) }
  }

  groups
}

fn lots_by_product(plan: Plan) -> Map<Text, List<Size>> {
  proved require plan.lots.sorted((a, b) => a.expires < b.expires)
  claim every product, list in result { are_lots_of(plan, product, list) }

  var groups = Map<Text, List<Size>>()
  for at, lot in plan.lots {
    invariant every _, list in groups {
      is_rising(list) and every index in list { index < at }
    }

    invariant every index in 0..at {
      groups.get(plan.lots[index].product) is some(list) and list.has(index)
    }

    groups.get_or_insert(lot.product, []).push(at)
  }

  groups
}

// Takes the indexes of one product's slots, in order, and of its lots, oldest first.
fn share_product(
  edit plan: Plan,
  product: ProofOnly<Text>,
  product_slots: [Size],
  product_lots: [Size],
) {
  proved require are_slots_of(plan, product, product_slots)
  proved require are_lots_of(plan, product, product_lots)
  proved require keeps_rules(plan)
  claim plans.is_same_route(old plan, plan) and keeps_rules(plan)

  var waiting = Heap.of(machines_for(plan, product, product_slots), is_served_first)
  while waiting.pop(is_served_first) is some(next) {
    invariant plans.is_same_route(old plan, plan) and keeps_rules(plan)
    invariant every machine in waiting.items() { is_for(plan, machine, product) }

    var machine = next
    if machine.serve(edit plan, product, product_lots) { waiting.push(machine, is_served_first) }
  }
}

fn machines_for(plan: Plan, product: ProofOnly<Text>, product_slots: [Size]) -> List<Machine> {
  proved require are_slots_of(plan, product, product_slots)
  claim every machine in result { is_for(plan, machine, product) }

  var machines = List<Machine>()
  for _, machine_slots in product_slots.group_by(at => copy plan.refills[at].slot.machine) {
    machines.push(Machine.new(plan, product, machine_slots))
  }

  machines
}

fn Machine.new(plan: Plan, product: ProofOnly<Text>, machine_slots: [Size]) -> Machine {
  proved require every at in machine_slots { sells(plan, at, product) }
  claim is_for(plan, result, product)

  supplies = machine_slots.map(at => slot_supply(plan.refills, at))
  Machine {
    supply: Supply {
      items: supplies.sum(supply => supply.items),
      daily_millionths: supplies.sum(supply => supply.daily_millionths),
      at: machine_slots[0],
    },
    open_slots: Heap.of(supplies.filter(supply => plan.refills[supply.at].has_room()), goes_first),
  }
}

fn slot_supply(refills: [Refill], at: Size) -> Supply {
  Supply { items: refills[at].filled, daily_millionths: refills[at].slot.daily_sales.units, at }
}

// Packs one item for the open slot with the shortest wait. Returns false if the machine can take no
// more: what's too old for that slot is too old for the others.
fn Machine.serve(
  edit self,
  edit plan: Plan,
  product: ProofOnly<Text>,
  product_lots: [Size],
) -> Bool {
  proved require is_for(plan, self, product) and are_lots_of(plan, product, product_lots)
  proved require keeps_rules(plan)
  claim plans.is_same_route(old plan, plan) and keeps_rules(plan)
  claim is_for(plan, self, product)

  Supply { at, .. } = @open_slots.pop(goes_first) else return false
  lot = product_lots.first_where(each_lot => plan.can_pack(at, each_lot)) else return false
  prove fairness.is_oldest_for(plan, at, lot)
  plan.pack(at, lot)
  proof fairness.oldest_stays_first(old plan, plan, at, lot)
  @supply.items += 1
  if plan.refills[at].has_room() { @open_slots.push(slot_supply(plan.refills, at), goes_first) }
  true
}
