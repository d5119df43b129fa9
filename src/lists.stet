// Writes a plan as one packing list for each machine.
part proofs/lists

import time { Date }
import unicode
import ./plans { Batch, Plan, Refill }
import ./slots { Slot }

// Why a slot isn't full after its refill.
table Shortage | reason: Str {
  no_sales     | "no sales"
  unlisted     | "not in the stock file"
  out_of_stock | "out of stock"
  too_old      | "what's left would expire first"
  no_room      | "no room in the tote"
}

// What the warehouse ends up with, by product.
data Leftovers { shortages: Map<Text, Shortage>, newest: Map<Text, Date> }

pub fn packing_lists(plan: Plan) -> Text {
  // The output is each machine's list, and nothing else.
  claim result
    == by_machine(plan)
      .map(refills => {
        items_to_load(plan, refills) + slots_left_short(plan, refills, leftovers_of(plan))
      })
      .join("\n")

  leftovers = leftovers_of(plan)
  by_machine(plan)
    .map(refills => items_to_load(plan, refills) + slots_left_short(plan, refills, leftovers))
    .join("\n")
}

fn by_machine(plan: Plan) -> List<[Refill]> {
  // Each slot is on one list, in the plan's order.
  claim result.flat_map(refills => refills) == plan.refills

  // A list is for one machine, and no machine has two.
  claim every refills in result {
    refills.size > 0 and every refill in refills { refill.slot.machine == refills[0].slot.machine }
  }

  claim result.all_distinct(refills => refills[0].slot.machine)

  proof one_run_for_each_machine(plan.refills)
  plan.refills.chunks_by(machine_of)
}

fn machine_of(refill: Refill) -> Str { refill.slot.machine }

fn items_to_load(plan: Plan, refills: [Refill]) -> Text {
  // The title has the machine, the sum of the counts and any tote, and the table has every row.
  spec packed = refills.sum(refill => refill.batches.sum(batch => batch.count))
  spec machine = refills[0].slot.machine
  spec tote = tote_note(plan, machine)
  spec heading = "== {machine}: {packed.with_noun("item", "items")} for {plan.delivery}{tote} ==\n"
  spec lines = unicode.format_table(item_rows(plan, refills), [:left, :left, :right])
  claim result == if packed == 0 { heading } else { heading + lines }

  total = refills.sum(refill => refill.batches.sum(batch => Int(batch.count)))
  name = refills[0].slot.machine
  note = tote_note(plan, name)
  title = "== {name}: {total.with_noun("item", "items")} for {plan.delivery}{note} ==\n"
  if total == 0 { return title }
  title + unicode.format_table(item_rows(plan, refills), [:left, :left, :right])
}

fn tote_note(plan: Plan, machine: Str) -> Text {
  // The room that's shown is what the machine's new items take.
  claim if plan.tote is some(given) {
    result == ", tote {plans.room_taken(plan.refills, given, machine)} of {given.room}"
  } else {
    result == ""
  }

  tote = plan.tote else return ""
  ", tote {plan.room_used(machine)} of {tote.room}"
}

fn item_rows(plan: Plan, refills: [Refill]) -> List<List<Text>> {
  // Below the heading is a row for each batch, slot by slot and from front to back.
  claim result.size > 0
    and result[1..]
      == refills.flat_map(refill => refill.batches.map(batch => row_for(plan, refill.slot, batch)))

  var rows: List<List<Text>> = [["Slot", "Product", "Count", "Expires"]]
  for refill in refills {
    for batch in refill.batches {
      lot = plan.lots[batch.lot]
      rows.push([refill.slot.name, lot.product, "{batch.count}", "{lot.expires}"])
    }
  }

  rows
}

spec fn row_for(plan: Plan, slot: Slot, batch: Batch) -> List<Text> {
  lot = plan.lots.get(batch.lot) else return []
  [slot.name, lot.product, "{batch.count}", "{lot.expires}"]
}

fn slots_left_short(plan: Plan, refills: [Refill], leftovers: Leftovers) -> Text {
  rows = refills.filter(refill => refill.has_room()).map(refill => {
    slot = refill.slot
    fullness = "{refill.filled} of {slot.capacity}"
    reason = shortage(refill, plan.delivery, leftovers).reason
    row: List<Text> = ["  {slot.name}", slot.product, fullness, reason]
    row
  })

  if rows.is_empty() { return "" }
  "Not full after loading:\n" + unicode.format_table(rows, [:left, :left, :right])
}

fn shortage(refill: Refill, delivery: Date, leftovers: Leftovers) -> Shortage {
  slot = refill.slot
  if not slot.sells() { return :no_sales }

  // The sharing only leaves behind an item that this slot could use if it doesn't fit the tote.
  if leftovers.newest.get(slot.product) is some(expires)
      and slot.stays_fresh(refill.filled, delivery, expires) {
    return :no_room
  }

  leftovers.shortages.get(slot.product) else :unlisted
}

fn leftovers_of(plan: Plan) -> Leftovers {
  Leftovers { shortages: shortages_by_product(plan), newest: newest_by_product(plan) }
}

// Returns the latest date that's left of each product. If any item would stay fresh, that one
// would.
fn newest_by_product(plan: Plan) -> Map<Text, Date> {
  claim every at, lot in plan.lots {
    if plan.left[at] > 0 {
      result.get(lot.product) is some(date) and lot.expires <= date
    }
  }

  claim every product, date in result {
    any at, lot in plan.lots {
      plan.left[at] > 0 and lot.product == product and lot.expires == date
    }
  }

  var dates = Map<Text, Date>()
  for at, lot in plan.lots {
    if plan.left[at] == 0 { continue }
    edit newest = dates.get_or_insert(lot.product, lot.expires)
    if newest < lot.expires { newest = lot.expires }
  }

  dates
}

// Returns, for each product in the stock file, why a slot that sells it would be left short, if
// nothing that's left would stay fresh there.
fn shortages_by_product(plan: Plan) -> Map<Text, Shortage> {
  claim every product: Text {
    result.get(product) == stock_shortage(plan, product, plan.lots.size)
  }

  var shortages = Map<Text, Shortage>()
  for at, lot in plan.lots {
    invariant every product: Text { shortages.get(product) == stock_shortage(plan, product, at) }

    edit product_shortage = shortages.get_or_insert(lot.product, :out_of_stock)
    if plan.left[at] > 0 and lot.expires >= plan.delivery { product_shortage = :too_old }
  }

  shortages
}

// What the first `size` lots say about a product. It's only out of stock if the warehouse has none
// left that's good on the day of the delivery.
spec fn stock_shortage(plan: Plan, product: Str, size: Int) -> Shortage? {
  require 0 <= size <= plan.lots.size

  if every lot in 0..size { plan.lots[lot].product != product } { return none }
  is_used_up = every lot in 0..size {
    if plan.lots[lot].product == product {
      plan.left[lot] == 0 or time.days_between(plan.delivery, plan.lots[lot].expires) < 0
    }
  }

  if is_used_up { :out_of_stock } else { :too_old }
}
