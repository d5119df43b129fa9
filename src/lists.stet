// Writes a plan as one packing list for each machine.
part proofs/lists

import unicode
import ./plans { Batch, Plan, Refill }
import ./reasons { ShortSlot }
import ./slots { Slot }

pub fn packing_lists(plan: Plan) -> Text {
  // The output is each machine's list, and nothing else.
  claim result
    == by_machine(plan)
      .map(refills => {
        items_to_load(plan, refills) + slots_left_short(plan, refills, short_by_machine(plan))
      })
      .join("\n")

  short = short_by_machine(plan)
  by_machine(plan)
    .map(refills => items_to_load(plan, refills) + slots_left_short(plan, refills, short))
    .join("\n")
}

fn by_machine(plan: Plan) -> List<[Refill]> {
  // Each slot is on one list, in the plan's order.
  claim result.flat_map(refills => refills) == plan.refills

  // A list is for one machine, and no machine has two.
  claim every refills in result {
    refills.size > 0 and every refill in refills { refill.slot.machine == refills[0].slot.machine }
  }

  claim result.all_distinct(refills => refills[0].slot.machine)

  proof one_run_for_each_machine(plan.refills)
  plan.refills.chunks_by(machine_of)
}

fn machine_of(refill: Refill) -> Str { refill.slot.machine }

fn items_to_load(plan: Plan, refills: [Refill]) -> Text {
  // The title has the machine, the sum of the counts and any tote, and the table has every row.
  spec packed = refills.sum(refill => refill.batches.sum(batch => batch.count))
  spec machine = refills[0].slot.machine
  spec tote = tote_note(plan, machine)
  spec heading = "== {machine}: {packed.with_noun("item", "items")} for {plan.delivery}{tote} ==\n"
  spec lines = unicode.format_table(item_rows(plan, refills), [:left, :left, :right])
  claim result == if packed == 0 { heading } else { heading + lines }

  total = refills.sum(refill => refill.batches.sum(batch => Int(batch.count)))
  name = refills[0].slot.machine
  note = tote_note(plan, name)
  title = "== {name}: {total.with_noun("item", "items")} for {plan.delivery}{note} ==\n"
  if total == 0 { return title }
  title + unicode.format_table(item_rows(plan, refills), [:left, :left, :right])
}

fn tote_note(plan: Plan, machine: Str) -> Text {
  // The room that's shown is what the machine's new items take.
  claim if plan.tote is some(given) {
    result == ", tote {plans.room_taken(plan.refills, given, machine)} of {given.room}"
  } else {
    result == ""
  }

  tote = plan.tote else return ""
  ", tote {plan.room_used(machine)} of {tote.room}"
}

fn item_rows(plan: Plan, refills: [Refill]) -> List<List<Text>> {
  // Below the heading is a row for each batch, slot by slot and from front to back.
  claim result.size > 0
    and result[1..]
      == refills.flat_map(refill => refill.batches.map(batch => row_for(plan, refill.slot, batch)))

  var rows: List<List<Text>> = [["Slot", "Product", "Count", "Expires"]]
  for refill in refills {
    for batch in refill.batches {
      lot = plan.lots[batch.lot]
      rows.push([refill.slot.name, lot.product, "{batch.count}", "{lot.expires}"])
    }
  }

  rows
}

spec fn row_for(plan: Plan, slot: Slot, batch: Batch) -> List<Text> {
  lot = plan.lots.get(batch.lot) else return []
  [slot.name, lot.product, "{batch.count}", "{lot.expires}"]
}

fn short_by_machine(plan: Plan) -> Map<Text, List<ShortSlot>> {
  reasons.short_slots(plan).group_by(short => plan.refills[short.at].slot.machine)
}

fn slots_left_short(plan: Plan, refills: [Refill], all_short: Map<Text, List<ShortSlot>>) -> Text {
  short_slots = all_short.get(refills[0].slot.machine) else return ""
  rows = short_slots.map(short => {
    refill = plan.refills[short.at]
    slot = refill.slot
    fullness = "{refill.filled} of {slot.capacity}"
    row: List<Text> = ["  {slot.name}", slot.product, fullness, short.shortage.reason]
    row
  })

  "Not full after loading:\n" + unicode.format_table(rows, [:left, :left, :right])
}
