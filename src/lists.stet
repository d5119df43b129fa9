// Writes a plan as one packing list for each machine.
import time
import unicode
import ./plans { Plan, Refill }
import ./slots { Slot }

// Why a slot isn't full after its refill.
table Shortage | reason: Str {
  no_sales     | "no sales"
  unlisted     | "not in the stock file"
  out_of_stock | "out of stock"
  too_old      | "what's left would expire first"
}

// Takes a plan whose refills are in order of machine and slot.
pub fn packing_lists(plan: Plan) -> Text {
  shortages = shortages_by_product(plan)
  plan.refills
    .chunks_by(refill => refill.slot.machine[..])
    .map(refills => items_to_load(plan, refills) + slots_left_short(refills, shortages))
    .join("\n")
}

fn items_to_load(plan: Plan, refills: [Refill]) -> Text {
  var rows: List<List<Text>> = [["Slot", "Product", "Count", "Expires"]], total = 0
  for refill in refills {
    for batch in refill.batches {
      lot = plan.lots[batch.lot]
      rows.push([refill.slot.name, lot.product, "{batch.count}", "{lot.expires}"])
      total += batch.count
    }
  }

  title =
    "== {refills[0].slot.machine}: {total.with_noun("item", "items")} for {plan.delivery} ==\n"
  if total == 0 { title } else { title + unicode.format_table(rows, [:left, :left, :right]) }
}

fn slots_left_short(refills: [Refill], shortages: Map<Text, Shortage>) -> Text {
  rows = refills.filter(refill => refill.has_room()).map(refill => {
    slot = refill.slot
    fullness = "{refill.filled} of {slot.capacity}"
    row: List<Text> = ["  {slot.name}", slot.product, fullness, shortage(slot, shortages).reason]
    row
  })

  if rows.is_empty() { return "" }
  "Not full after loading:\n" + unicode.format_table(rows, [:left, :left, :right])
}

fn shortage(slot: Slot, shortages: Map<Text, Shortage>) -> Shortage {
  if slot.sells() { shortages.get(slot.product) else :unlisted } else { :no_sales }
}

// Returns, for each product in the stock file, why a slot that sells it would be left short. The
// sharing only leaves stock behind if it's too old for every such slot.
fn shortages_by_product(plan: Plan) -> Map<Text, Shortage> {
  claim every product: Text {
    result.get(product) == stock_shortage(plan, product, plan.lots.size)
  }

  var shortages = Map<Text, Shortage>()
  for at, lot in plan.lots {
    invariant every product: Text { shortages.get(product) == stock_shortage(plan, product, at) }

    edit product_shortage = shortages.get_or_insert(lot.product, :out_of_stock)
    if plan.left[at] > 0 and lot.expires >= plan.delivery { product_shortage = :too_old }
  }

  shortages
}

// What the first `size` lots say about a product. It's only out of stock if the warehouse has none
// left that's good on the day of the delivery.
spec fn stock_shortage(plan: Plan, product: Str, size: Int) -> Shortage? {
  require 0 <= size <= plan.lots.size

  if every lot in 0..size { plan.lots[lot].product != product } { return none }
  is_used_up = every lot in 0..size {
    if plan.lots[lot].product == product {
      plan.left[lot] == 0 or time.days_between(plan.delivery, plan.lots[lot].expires) < 0
    }
  }

  if is_used_up { :out_of_stock } else { :too_old }
}
