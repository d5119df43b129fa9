// What it means to share the stock well. These rules are about a plan, however it was made, and
// `sharing.share` is proved to keep them.
import time
import ./plans { Plan, Refill }
import ./slots { Slot }

pub spec fn days_left(plan: Plan, lot: Int) -> Int {
  stock = plan.lots.get(lot) else return -1
  time.days_between(plan.delivery, stock.expires)
}

// Says whether an item of `lot` belongs in this slot, if it's loaded behind `ahead` others.
pub spec fn suits(plan: Plan, lot: Int, slot: Slot, ahead: Int) -> Bool {
  0 <= lot < plan.lots.size
    and plan.lots[lot].product == slot.product
    and slot.daily_sales.units > 0
    and plans.sells_in_time(slot, ahead, days_left(plan, lot))
}

// Says whether the slot of `plan.refills[at]` could take one more item, if it were of `lot`.
pub spec fn could_take(plan: Plan, at: Int, lot: Int) -> Bool {
  0 <= at < plan.refills.size
    and plan.refills[at].filled < plan.refills[at].slot.capacity
    and suits(plan, lot, plan.refills[at].slot, plan.refills[at].filled)
}

// A slot with no sales gets nothing.
pub spec fn skips_idle_slots(plan: Plan) -> Bool {
  every refill in plan.refills {
    refill.slot.daily_sales.units > 0 or refill.batches.size == 0
  }
}

// Says whether this slot is full, or else can take nothing that's left in the warehouse.
pub spec fn is_done(plan: Plan, at: Int) -> Bool {
  every lot in 0..plan.lots.size { plan.left[lot] == 0 or not could_take(plan, at, lot) }
}

// No slot could take any item that's left in the warehouse.
pub spec fn leaves_nothing_usable(plan: Plan) -> Bool {
  every at in 0..plan.refills.size { is_done(plan, at) }
}

// Says whether two slots count toward the same days of supply.
pub spec fn are_peers(a: Slot, b: Slot) -> Bool {
  a.machine == b.machine
    and a.product == b.product
    and a.daily_sales.units > 0
    and b.daily_sales.units > 0
}

// No slot got an item that it would outlast another of its machine's slots without, unless that
// one is full.
pub spec fn is_even_within_machines(plan: Plan) -> Bool {
  every giver in plan.refills {
    every taker in plan.refills {
      if are_peers(giver.slot, taker.slot)
          and giver.batches.size > 0
          and taker.filled < taker.slot.capacity {
        lasts_no_longer(
          giver.filled - 1,
          giver.slot.daily_sales.units,
          taker.filled,
          taker.slot.daily_sales.units,
        )
      }
    }
  }
}

// The items in a machine of this slot's product, after loading.
pub spec fn machine_items(refills: [Refill], slot: Slot) -> Int {
  refills.sum(refill => if are_peers(slot, refill.slot) { refill.filled } else { 0 })
}

pub spec fn machine_sales(refills: [Refill], slot: Slot) -> Int {
  refills.sum(refill => if are_peers(slot, refill.slot) {
    refill.slot.daily_sales.units
  } else {
    0
  })
}

// Says whether the machine of `slot`, less `spared` items, has no more days of supply than that of
// `other`.
pub spec fn has_no_more(refills: [Refill], slot: Slot, spared: Int, other: Slot) -> Bool {
  lasts_no_longer(
    machine_items(refills, slot) - spared,
    machine_sales(refills, slot),
    machine_items(refills, other),
    machine_sales(refills, other),
  )
}

// No item could go to a machine with fewer days of supply than its own would have without it.
pub spec fn is_fair(plan: Plan) -> Bool {
  every giver in plan.refills {
    every batch in giver.batches {
      every at, taker in plan.refills {
        if could_take(plan, at, batch.lot) { has_no_more(plan.refills, giver.slot, 1, taker.slot) }
      }
    }
  }
}

// Compares days of supply, which are items divided by sales.
pub spec fn lasts_no_longer(items: Int, sales: Int, other_items: Int, other_sales: Int) -> Bool {
  items * other_sales <= other_items * sales
}

// No item that's left in the warehouse could take the place of a newer one, and so free it for
// another slot. A batch's first item waits the least, so that's the one to check.
pub spec fn uses_oldest_first(plan: Plan) -> Bool {
  every refill in plan.refills {
    every at, batch in refill.batches {
      every lot in 0..plan.lots.size {
        if plan.left[lot] > 0 and days_left(plan, lot) < days_left(plan, batch.lot) {
          not suits(plan, lot, refill.slot, plans.held_after(refill.slot, refill.batches[..at]))
        }
      }
    }
  }
}

// Says whether `lot` is the oldest in the warehouse that this slot could take.
pub spec fn is_oldest_for(plan: Plan, at: Int, lot: Int) -> Bool {
  could_take(plan, at, lot) and plan.left[lot] > 0 and every other in 0..plan.lots.size {
    if plan.left[other] > 0 and could_take(plan, at, other) {
      days_left(plan, lot) <= days_left(plan, other)
    }
  }
}

pub proof fn oldest_stays_first(before: Plan, after: Plan, at: Int, lot: Int) {
  require plans.adds_one(before, after, at, lot) and is_oldest_for(before, at, lot)
  require uses_oldest_first(before) and skips_idle_slots(before)
  claim uses_oldest_first(after) and skips_idle_slots(after)
}

// Says whether no slot with room, of this machine and product, would run out before this one.
pub spec fn runs_out_first(plan: Plan, at: Int) -> Bool {
  refill = plan.refills.get(at) else return false
  every other in plan.refills {
    if are_peers(refill.slot, other.slot) and other.filled < other.slot.capacity {
      lasts_no_longer(
        refill.filled, refill.slot.daily_sales.units, other.filled, other.slot.daily_sales.units,
      )
    }
  }
}

pub proof fn machines_stay_even(before: Plan, after: Plan, at: Int, lot: Int) {
  require plans.adds_one(before, after, at, lot) and runs_out_first(before, at)
  require is_even_within_machines(before)
  claim is_even_within_machines(after)
}

pub proof fn done_stays_done(before: Plan, after: Plan, at: Int, lot: Int) {
  require plans.adds_one(before, after, at, lot)
  claim every other in 0..before.refills.size {
    if is_done(before, other) { is_done(after, other) }
  }
}

// What's too old for the slot that would run out first is too old for the machine's others.
pub proof fn peers_are_done(plan: Plan, at: Int) {
  require runs_out_first(plan, at)
    and is_done(plan, at)
    and plan.refills[at].filled < plan.refills[at].slot.capacity
  claim every other, refill in plan.refills {
    if are_peers(plan.refills[at].slot, refill.slot) { is_done(plan, other) }
  }
}

// Says whether this slot's machine has the fewest days of supply, of those that can be served.
pub spec fn is_neediest(plan: Plan, at: Int) -> Bool {
  refill = plan.refills.get(at) else return false
  every index, other in plan.refills {
    if other.slot.product == refill.slot.product and not is_done(plan, index) {
      has_no_more(plan.refills, refill.slot, 0, other.slot)
    }
  }
}

pub proof fn peers_share_totals(refills: [Refill], a: Slot, b: Slot) {
  require are_peers(a, b)
  claim machine_items(refills, a) == machine_items(refills, b)
  claim machine_sales(refills, a) == machine_sales(refills, b)
}

pub proof fn totals_grow(before: Plan, after: Plan, at: Int, lot: Int, slot: Slot) {
  require plans.adds_one(before, after, at, lot)
  claim machine_items(after.refills, slot)
    == machine_items(before.refills, slot)
      + if are_peers(slot, before.refills[at].slot) { 1 } else { 0 }
  claim machine_sales(after.refills, slot) == machine_sales(before.refills, slot)

  prove after.refills == before.refills.with_item_at(at, after.refills[at])
}

// A machine's earlier items waited less than its next one will, so none of them is newer.
proof fn dates_never_fall(plan: Plan, at: Int, lot: Int, giver: Int, index: Int) {
  require could_take(plan, at, lot) and plan.left[lot] > 0
  require uses_oldest_first(plan) and is_even_within_machines(plan)
  require 0 <= giver < plan.refills.size and 0 <= index < plan.refills[giver].batches.size
  require are_peers(plan.refills[giver].slot, plan.refills[at].slot)
  claim days_left(plan, plan.refills[giver].batches[index].lot) <= days_left(plan, lot)

  (refill, next) = (plan.refills[giver], plan.refills[at])
  ahead = plans.held_after(refill.slot, refill.batches[..index])
  prove ahead <= refill.filled - 1
  prove lasts_no_longer(
    refill.filled - 1,
    refill.slot.daily_sales.units,
    next.filled,
    next.slot.daily_sales.units,
  )
  prove plans.sells_in_time(refill.slot, refill.filled - 1, days_left(plan, lot))
  prove suits(plan, lot, refill.slot, ahead)
}

pub proof fn stays_fair(before: Plan, after: Plan, at: Int, lot: Int) {
  require plans.adds_one(before, after, at, lot)
    and is_oldest_for(before, at, lot)
    and is_neediest(before, at)
  require is_fair(before) and uses_oldest_first(before) and is_even_within_machines(before)
  claim is_fair(after)

  prove every giver, refill in after.refills {
    every index, batch in refill.batches {
      every taker, other in after.refills {
        if could_take(after, taker, batch.lot) {
          has_no_more(after.refills, refill.slot, 1, other.slot)
        }
      }
    }
  } by {
    item_stays_fair(before, after, at, lot, giver, index, taker)
  }
}

proof fn item_stays_fair(
  before: Plan,
  after: Plan,
  at: Int,
  lot: Int,
  giver: Int,
  index: Int,
  taker: Int,
) {
  require plans.adds_one(before, after, at, lot)
    and is_oldest_for(before, at, lot)
    and is_neediest(before, at)
  require is_fair(before) and uses_oldest_first(before) and is_even_within_machines(before)
  require 0 <= giver < after.refills.size and 0 <= index < after.refills[giver].batches.size
  require could_take(after, taker, after.refills[giver].batches[index].lot)
  claim has_no_more(after.refills, after.refills[giver].slot, 1, after.refills[taker].slot)

  (served, from, to) =
    (before.refills[at].slot, before.refills[giver].slot, before.refills[taker].slot)
  item = after.refills[giver].batches[index].lot
  prove could_take(before, taker, item)
  totals_grow(before, after, at, lot, from)
  totals_grow(before, after, at, lot, to)
  prove machine_sales(before.refills, from) >= 0
  if are_peers(from, served) {
    if index < before.refills[giver].batches.size {
      dates_never_fall(before, at, lot, giver, index)
    }

    prove days_left(before, item) <= days_left(before, lot)
    prove before.lots[item].product == before.lots[lot].product
    prove could_take(before, taker, lot)
    prove has_no_more(before.refills, served, 0, to)
    peers_share_totals(before.refills, from, served)
  } else {
    prove has_no_more(before.refills, from, 1, to)
  }
}
