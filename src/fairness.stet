// What it means to share the stock well. These rules are about a plan, however it was made, and
// `sharing.share` is proved to keep them.
import time
import ./plans { Plan }
import ./slots { Slot }

pub spec fn days_left(plan: Plan, lot: Int) -> Int {
  stock = plan.lots.get(lot) else return -1
  time.days_between(plan.delivery, stock.expires)
}

// Says whether an item of `lot` belongs in this slot, if it's loaded behind `ahead` others.
pub spec fn suits(plan: Plan, lot: Int, slot: Slot, ahead: Int) -> Bool {
  0 <= lot < plan.lots.size
    and plan.lots[lot].product == slot.product
    and slot.daily_sales.units > 0
    and plans.sells_in_time(slot, ahead, days_left(plan, lot))
}

// Says whether the slot of `plan.refills[at]` could take one more item, if it were of `lot`.
pub spec fn could_take(plan: Plan, at: Int, lot: Int) -> Bool {
  0 <= at < plan.refills.size
    and plan.refills[at].filled < plan.refills[at].slot.capacity
    and suits(plan, lot, plan.refills[at].slot, plan.refills[at].filled)
}

// A slot with no sales gets nothing.
pub spec fn skips_idle_slots(plan: Plan) -> Bool {
  every refill in plan.refills {
    refill.slot.daily_sales.units > 0 or refill.batches.size == 0
  }
}

// Says whether this slot is full, or else can take nothing that's left in the warehouse.
pub spec fn is_done(plan: Plan, at: Int) -> Bool {
  every lot in 0..plan.lots.size { plan.left[lot] == 0 or not could_take(plan, at, lot) }
}

// No slot could take any item that's left in the warehouse.
pub spec fn leaves_nothing_usable(plan: Plan) -> Bool {
  every at in 0..plan.refills.size { is_done(plan, at) }
}

// Says whether two slots count toward the same days of supply.
pub spec fn are_peers(a: Slot, b: Slot) -> Bool {
  a.machine == b.machine
    and a.product == b.product
    and a.daily_sales.units > 0
    and b.daily_sales.units > 0
}

// No slot got an item that it would outlast another of its machine's slots without, unless that
// one is full.
pub spec fn is_even_within_machines(plan: Plan) -> Bool {
  every giver in plan.refills {
    every taker in plan.refills {
      if are_peers(giver.slot, taker.slot)
          and giver.batches.size > 0
          and taker.filled < taker.slot.capacity {
        lasts_no_longer(
          giver.filled - 1,
          giver.slot.daily_sales.units,
          taker.filled,
          taker.slot.daily_sales.units,
        )
      }
    }
  }
}

// Compares days of supply, which are items divided by sales.
pub spec fn lasts_no_longer(items: Int, sales: Int, other_items: Int, other_sales: Int) -> Bool {
  items * other_sales <= other_items * sales
}

// No item that's left in the warehouse could take the place of a newer one, and so free it for
// another slot. A batch's first item waits the least, so that's the one to check.
pub spec fn uses_oldest_first(plan: Plan) -> Bool {
  every refill in plan.refills {
    every at, batch in refill.batches {
      every lot in 0..plan.lots.size {
        if plan.left[lot] > 0 and days_left(plan, lot) < days_left(plan, batch.lot) {
          not suits(plan, lot, refill.slot, plans.held_after(refill.slot, refill.batches[..at]))
        }
      }
    }
  }
}

// Says whether `lot` is the oldest in the warehouse that this slot could take.
pub spec fn is_oldest_for(plan: Plan, at: Int, lot: Int) -> Bool {
  could_take(plan, at, lot) and plan.left[lot] > 0 and every other in 0..plan.lots.size {
    if plan.left[other] > 0 and could_take(plan, at, other) {
      days_left(plan, lot) <= days_left(plan, other)
    }
  }
}

pub proof fn oldest_stays_first(before: Plan, after: Plan, at: Int, lot: Int) {
  require plans.adds_one(before, after, at, lot) and is_oldest_for(before, at, lot)
  require uses_oldest_first(before) and skips_idle_slots(before)
  claim uses_oldest_first(after) and skips_idle_slots(after)
}

// Says whether no slot with room, of this machine and product, would run out before this one.
pub spec fn runs_out_first(plan: Plan, at: Int) -> Bool {
  refill = plan.refills.get(at) else return false
  every other in plan.refills {
    if are_peers(refill.slot, other.slot) and other.filled < other.slot.capacity {
      lasts_no_longer(
        refill.filled, refill.slot.daily_sales.units, other.filled, other.slot.daily_sales.units,
      )
    }
  }
}

pub proof fn machines_stay_even(before: Plan, after: Plan, at: Int, lot: Int) {
  require plans.adds_one(before, after, at, lot) and runs_out_first(before, at)
  require is_even_within_machines(before)
  claim is_even_within_machines(after)
}

pub proof fn done_stays_done(before: Plan, after: Plan, at: Int, lot: Int) {
  require plans.adds_one(before, after, at, lot)
  claim every other in 0..before.refills.size {
    if is_done(before, other) { is_done(after, other) }
  }
}

// What's too old for the slot that would run out first is too old for the machine's others.
pub proof fn peers_are_done(plan: Plan, at: Int) {
  require runs_out_first(plan, at)
    and is_done(plan, at)
    and plan.refills[at].filled < plan.refills[at].slot.capacity
  claim every other, refill in plan.refills {
    if are_peers(plan.refills[at].slot, refill.slot) { is_done(plan, other) }
  }
}
