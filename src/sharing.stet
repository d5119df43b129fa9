// Decides which slot gets each item.
//
// A product is handed out an item at a time, always to the machine with the fewest days of supply.
// Each item is the oldest that would stay fresh, which saves the longer dates for the slots that
// need them. So when a machine can't be served, no swap of earlier items would have served it.
import time { Date }
import ./order
import ./plans { Lot, Plan, Refill }
import ./slots { Slot }

// The items in a machine or in one slot, and how fast they sell. Days of supply are the one divided
// by the other, which is kept as a fraction so that equal supplies compare as equal.
data Supply {
  items: i128,
  daily_millionths: i128,
  at: Size,  // The index in `Plan.refills` of the slot, or of a machine's first slot.
}

// One machine's slots for one product.
type Machine { supply: Supply, open_slots: Heap<Supply> }

// The shorter supply goes first. In a tie it's the faster seller, whose days of supply one more
// item changes the least, and then the earlier name.
fn goes_first(a: Supply, b: Supply) -> Bool {
  (a.items * b.daily_millionths, b.daily_millionths, a.at)
    < (b.items * a.daily_millionths, a.daily_millionths, b.at)
}

fn is_served_first(a: Machine, b: Machine) -> Bool { goes_first(a.supply, b.supply) }

// Returns the plan for a delivery, with its refills in order of machine and slot.
pub fn share(all_slots: [Slot], lots: [Lot], delivery: Date) -> Plan {
  claim result.delivery == delivery
  claim is_permutation(result.refills.map(refill => refill.slot), all_slots)
  claim is_permutation(result.lots, lots)

  share_in_order(order.by_name(all_slots), order.oldest_first(lots), delivery)
}

// The order of the rows changes nothing. `read_slots` refuses a slot that's listed twice.
pub proof fn order_is_ignored(a: [Slot], a_lots: [Lot], b: [Slot], b_lots: [Lot], delivery: Date) {
  require is_permutation(a, b) and is_permutation(a_lots, b_lots)
  require b.all_distinct(slot => (slot.machine, slot.name))
  claim if share(a, a_lots, delivery) returns plan and share(b, b_lots, delivery) returns other {
    plan == other
  }

  order.slots_have_one_order(a, b)
  order.lots_have_one_order(a_lots, b_lots)
}

fn share_in_order(all_slots: [Slot], take lots: List<Lot>, delivery: Date) -> Plan {
  proved require plans.are_together(all_slots)
  claim result.refills.map(refill => refill.slot) == all_slots
  claim result.lots == old lots and result.delivery == delivery

  var plan = Plan.new(all_slots, lots, delivery)
  selling = indexes(plan.refills.size).filter(at => plan.refills[at].slot.sells())
  slots_by_product = selling.group_by(at => copy plan.refills[at].slot.product)
  lots_by_product = indexes(plan.lots.size).group_by(lot => copy plan.lots[lot].product)
  for product, product_slots in slots_by_product {
    product_lots = lots_by_product.get(product) else continue
    share_product(edit plan, product_slots, product_lots)
  }

  plan
}

fn indexes(size: Size) -> List<Size> { List.filled_by(size, index => Size(index)) }

// Takes the indexes of one product's slots, in order of machine, and of its lots, oldest first.
fn share_product(edit plan: Plan, product_slots: [Size], product_lots: [Size]) {
  machines = product_slots
    .chunks_by(at => plan.refills[at].slot.machine[..])
    .map(machine_slots => Machine.new(plan.refills, machine_slots))

  var waiting = Heap.of(machines, is_served_first)
  while waiting.pop(is_served_first) is some(next) {
    var machine = next
    if machine.serve(edit plan, product_lots) { waiting.push(machine, is_served_first) }
  }
}

fn Machine.new(refills: [Refill], machine_slots: [Size]) -> Machine {
  supplies = machine_slots.map(at => slot_supply(refills, at))
  Machine {
    supply: Supply {
      items: supplies.sum(supply => supply.items),
      daily_millionths: supplies.sum(supply => supply.daily_millionths),
      at: machine_slots[0],
    },
    open_slots: Heap.of(supplies.filter(supply => refills[supply.at].has_room()), goes_first),
  }
}

fn slot_supply(refills: [Refill], at: Size) -> Supply {
  Supply { items: refills[at].filled, daily_millionths: refills[at].slot.daily_sales.units, at }
}

// Packs one item for the open slot with the shortest wait. Returns false if the machine can take no
// more: what's too old for that slot is too old for the others.
fn Machine.serve(edit self, edit plan: Plan, product_lots: [Size]) -> Bool {
  Supply { at, .. } = @open_slots.pop(goes_first) else return false
  lot = product_lots.first_where(each_lot => plan.can_pack(at, each_lot)) else return false
  plan.pack(at, lot)
  @supply.items += 1
  if plan.refills[at].has_room() { @open_slots.push(slot_supply(plan.refills, at), goes_first) }
  true
}
