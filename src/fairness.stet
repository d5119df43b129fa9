// What it means to share the stock well. These rules are about a plan, however it was made, and
// `sharing.share` is proved to keep them.
import time
import ./plans { Plan }
import ./slots { Slot }

pub spec fn days_left(plan: Plan, lot: Int) -> Int {
  stock = plan.lots.get(lot) else return -1
  time.days_between(plan.delivery, stock.expires)
}

// Says whether an item of `lot` belongs in this slot, if it's loaded behind `ahead` others.
pub spec fn suits(plan: Plan, lot: Int, slot: Slot, ahead: Int) -> Bool {
  0 <= lot < plan.lots.size
    and plan.lots[lot].product == slot.product
    and slot.daily_sales.units > 0
    and plans.sells_in_time(slot, ahead, days_left(plan, lot))
}

// Says whether the slot of `plan.refills[at]` could take one more item, if it were of `lot`.
pub spec fn could_take(plan: Plan, at: Int, lot: Int) -> Bool {
  0 <= at < plan.refills.size
    and plan.refills[at].filled < plan.refills[at].slot.capacity
    and suits(plan, lot, plan.refills[at].slot, plan.refills[at].filled)
}

// A slot with no sales gets nothing.
pub spec fn skips_idle_slots(plan: Plan) -> Bool {
  every refill in plan.refills {
    refill.slot.daily_sales.units > 0 or refill.batches.size == 0
  }
}

// No item that's left in the warehouse could take the place of a newer one, and so free it for
// another slot. A batch's first item waits the least, so that's the one to check.
pub spec fn uses_oldest_first(plan: Plan) -> Bool {
  every refill in plan.refills {
    every at, batch in refill.batches {
      every lot in 0..plan.lots.size {
        if plan.left[lot] > 0 and days_left(plan, lot) < days_left(plan, batch.lot) {
          not suits(plan, lot, refill.slot, plans.held_after(refill.slot, refill.batches[..at]))
        }
      }
    }
  }
}

// Says whether `lot` is the oldest in the warehouse that this slot could take.
pub spec fn is_oldest_for(plan: Plan, at: Int, lot: Int) -> Bool {
  could_take(plan, at, lot) and plan.left[lot] > 0 and every other in 0..plan.lots.size {
    if plan.left[other] > 0 and could_take(plan, at, other) {
      days_left(plan, lot) <= days_left(plan, other)
    }
  }
}

pub proof fn oldest_stays_first(before: Plan, after: Plan, at: Int, lot: Int) {
  require plans.adds_one(before, after, at, lot) and is_oldest_for(before, at, lot)
  require uses_oldest_first(before) and skips_idle_slots(before)
  claim uses_oldest_first(after) and skips_idle_slots(after)
}
