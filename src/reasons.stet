// Says why each slot is left short. This only reads the plan, so it changes nothing that's packed.
import time { Date }
import ./fairness
import ./plans { Lot, Plan }
import ./sharing
import ./slots { Slot }
import ./spares
import ./totes { Tote }

// Why a slot isn't full after its refill.
pub table Shortage    | reason: Str {
  no_sales            | "no sales"
  unlisted            | "not in the stock file"
  out_of_stock        | "out of stock"
  too_old             | "what's left would expire first"
  no_room             | "no room in the tote"
  sample_unlisted     | "no sample: not in the stock file"
  sample_no_room      | "no sample: no room in the tote"
  sample_out_of_stock | "no sample: out of stock"
}

// `at` is an index into `Plan.refills`.
pub data ShortSlot { at: Size, shortage: Shortage }

// What the warehouse ends up with of one product: the latest date, if any of it is in date.
type Leftover = nothing_in_date | good_until(Date)

// What became of the stock. The maps are by product, and the list is by slot.
data Outcome {
  leftovers: Map<Text, Leftover>,
  last_samples: Map<Text, Size>,
  passed_over: List<Bool>,
}

// Returns the slots that aren't full after loading, in the plan's order.
pub fn short_slots(plan: Plan) -> List<ShortSlot> {
  // Each slot that isn't full is given a reason, and it's the true one.
  claim every at, refill in plan.refills {
    refill.has_room() == any short in result { short.at == at }
  }

  claim every short in result { is_reason_for(plan, short.at, short.shortage) }

  outcome = Outcome {
    leftovers: leftovers_by_product(plan),
    last_samples: last_sample_by_product(plan),
    passed_over: spares.passed_over(plan),
  }

  var found = List<ShortSlot>()
  for at, refill in plan.refills {
    invariant every short in found {
      short.at < at
        and plan.refills[short.at].has_room()
        and is_reason_for(plan, short.at, short.shortage)
    }

    invariant every done in 0..at {
      if plan.refills[done].has_room() {
        any short in found { short.at == done }
      }
    }

    if not refill.has_room() { continue }

    shortage = if refill.slot.sells() {
      seller_shortage(plan, at, outcome)
    } else if plan.with_samples and refill.filled == 0 {
      proof later_sample_was_there(plan, at)
      sample_shortage(plan, at, outcome)
    } else {
      :no_sales
    }

    prove is_reason_for(plan, at, shortage)
    found.push(ShortSlot { at, shortage })
  }

  found
}

// The tote is only blamed when it has no room for one more of that product.
pub proof fn blames_only_full_totes(
  all_slots: [Slot],
  lots: [Lot],
  delivery: Date,
  tote: Tote?,
  with_samples: Bool,
) {
  claim if sharing.share(all_slots, lots, delivery, tote, with_samples) returns plan
      and short_slots(plan) returns found {
    every short in found {
      if short.shortage is :no_room | :sample_no_room {
        not fairness.fits(plan, plan.refills[short.at].slot)
      }
    }
  }
}

// With no tote, no slot is passed over, so `is_reason_for` misses no reason by not looking for one.
pub proof fn only_totes_pass_over(
  all_slots: [Slot],
  lots: [Lot],
  delivery: Date,
  with_samples: Bool,
) {
  claim if sharing.share(all_slots, lots, delivery, none, with_samples) returns plan {
    every at in 0..plan.refills.size { not spares.is_passed_over(plan, at) }
  }
}

// Says whether `shortage` is the true reason that the slot `at` is short. No slot has two.
spec fn is_reason_for(plan: Plan, at: Int, shortage: Shortage) -> Bool {
  refill = plan.refills.get(at) else return false
  product = refill.slot.product
  sells = refill.slot.daily_sales.units > 0
  is_listed = any lot in plan.lots { lot.product == product }
  is_any_left = any lot in 0..plan.lots.size { is_left_in_date(plan, lot, product) }
  is_kept_out =
    fairness.wants_more(plan, at) or plan.tote is not none and spares.is_passed_over(plan, at)
  lacks_sample =
    plan.with_samples and fairness.needs_sample(refill.slot) and refill.batches.size == 0
  had_one = had_item(plan, at, product)

  match shortage {
    :no_sales => not sells and not lacks_sample
    :unlisted => sells and not is_kept_out and not is_listed
    :out_of_stock => sells and not is_kept_out and is_listed and not is_any_left
    :too_old => sells and not is_kept_out and is_any_left
    :no_room => is_kept_out
    :sample_unlisted => lacks_sample and not is_listed
    :sample_no_room => lacks_sample and had_one
    :sample_out_of_stock => lacks_sample and is_listed and not had_one
  }
}

// Says whether `lot` is of this product, and has items left that are good on the delivery day.
spec fn is_left_in_date(plan: Plan, lot: Int, product: Str) -> Bool {
  plan.lots.get(lot) is some(stock)
    and stock.product == product
    and plan.left[lot] > 0
    and fairness.days_left(plan, lot) >= 0
}

// Says whether an item in date was in the warehouse at the slot's turn for a sample.
spec fn had_item(plan: Plan, at: Int, product: Str) -> Bool {
  any lot in 0..plan.lots.size {
    plan.lots[lot].product == product
      and fairness.days_left(plan, lot) >= 0
      and fairness.was_available(plan, at, lot)
  }
}

proof fn later_sample_was_there(plan: Plan, at: Int) {
  claim every later, refill in plan.refills {
    if later > at and fairness.has_sample(refill) { had_item(plan, at, refill.slot.product) }
  } by {
    lot = refill.batches[0].lot

    // The later sample is such an item: it's in date, and hadn't been taken yet.
    prove fairness.days_left(plan, lot) >= 0 and fairness.was_available(plan, at, lot)
  }
}

fn seller_shortage(plan: Plan, at: Size, outcome: Outcome) -> Shortage {
  refill = plan.refills[at]
  slot = refill.slot

  // The sharing only passes this slot over, or leaves behind an item that it could use, if that
  // item doesn't fit the tote.
  if outcome.passed_over[at] { return :no_room }
  leftover = outcome.leftovers.get(slot.product) else return :unlisted
  :good_until(newest) = leftover else return :out_of_stock
  if slot.stays_fresh(refill.filled, plan.delivery, newest) { :no_room } else { :too_old }
}

fn sample_shortage(plan: Plan, at: Size, outcome: Outcome) -> Shortage {
  product = plan.refills[at].slot.product
  leftover = outcome.leftovers.get(product) else return :sample_unlisted

  // An item in date was there at this slot's turn if it still is, or if a later sample took it.
  was_taken_later = outcome.last_samples.get(product) is some(last) and last > at
  if leftover is :good_until(_) or was_taken_later { :sample_no_room } else { :sample_out_of_stock }
}

// Returns the index in `plan.refills` of each product's last sample.
fn last_sample_by_product(plan: Plan) -> Map<Text, Size> {
  claim every at, refill in plan.refills {
    if fairness.has_sample(refill) { result.get(refill.slot.product) is some(last) and at <= last }
  }

  claim every product, at in result {
    plan.refills.get(at) is some(refill)
      and fairness.has_sample(refill)
      and refill.slot.product == product
  }

  var found = Map<Text, Size>()
  for at, refill in plan.refills {
    if not refill.slot.sells() and refill.batches.size > 0 { found[refill.slot.product] = at }
  }

  found
}

// Returns what's left of each product in the stock file. Only the latest date is kept, since if any
// item would stay fresh in a slot, that one would.
fn leftovers_by_product(plan: Plan) -> Map<Text, Leftover> {
  claim every product: Text {
    result.has(product) == any lot in plan.lots { lot.product == product }
  }

  claim every at, lot in plan.lots {
    if is_left_in_date(plan, at, lot.product) {
      result.get(lot.product) is some(:good_until(newest)) and lot.expires <= newest
    }
  }

  claim every product, leftover in result {
    if leftover is :good_until(newest) {
      any at, lot in plan.lots { is_left_in_date(plan, at, product) and lot.expires == newest }
    }
  }

  var leftovers = Map<Text, Leftover>()
  for at, lot in plan.lots {
    edit leftover = leftovers.get_or_insert(lot.product, :nothing_in_date)
    if plan.left[at] == 0 or lot.expires < plan.delivery { continue }
    if leftover is :good_until(newest) and lot.expires <= newest { continue }
    leftover = :good_until(lot.expires)
  }

  leftovers
}
