// Why the rules still hold after one more item, if it's the right one for the right slot.
part of fairness

// Says whether `lot` is the oldest in the warehouse that this slot could take.
pub spec fn is_oldest_for(plan: Plan, at: Int, lot: Int) -> Bool {
  could_take(plan, at, lot) and plan.left[lot] > 0 and every other in 0..plan.lots.size {
    if plan.left[other] > 0 and could_take(plan, at, other) {
      days_left(plan, lot) <= days_left(plan, other)
    }
  }
}

pub proof fn oldest_stays_first(before: Plan, after: Plan, at: Int, lot: Int) {
  require plans.adds_one(before, after, at, lot) and is_oldest_for(before, at, lot)
  require uses_oldest_first(before) and skips_idle_slots(before)
  claim uses_oldest_first(after) and skips_idle_slots(after)
}

// Says whether no slot with room, of this machine and product, would run out before this one.
pub spec fn runs_out_first(plan: Plan, at: Int) -> Bool {
  refill = plan.refills.get(at) else return false
  every other in plan.refills {
    if are_peers(refill.slot, other.slot) and other.filled < other.slot.capacity {
      lasts_no_longer(
        refill.filled, refill.slot.daily_sales.units, other.filled, other.slot.daily_sales.units,
      )
    }
  }
}

pub proof fn machines_stay_even(before: Plan, after: Plan, at: Int, lot: Int) {
  require plans.adds_one(before, after, at, lot) and runs_out_first(before, at)
  require is_even_within_machines(before)
  claim is_even_within_machines(after)
}

pub proof fn done_stays_done(before: Plan, after: Plan, at: Int, lot: Int) {
  require plans.adds_one(before, after, at, lot)
  claim every other in 0..before.refills.size {
    if is_done(before, other) { is_done(after, other) }
  }
}

// What's too old for the slot that would run out first is too old for the machine's others.
pub proof fn peers_are_done(plan: Plan, at: Int) {
  require runs_out_first(plan, at)
    and is_done(plan, at)
    and plan.refills[at].filled < plan.refills[at].slot.capacity
  claim every other, refill in plan.refills {
    if are_peers(plan.refills[at].slot, refill.slot) { is_done(plan, other) }
  }
}

// Says whether this slot's machine has the fewest days of supply, of those that can be served. With
// totes, that's of any product.
pub spec fn is_neediest(plan: Plan, at: Int) -> Bool {
  refill = plan.refills.get(at) else return false
  every index, other in plan.refills {
    if (other.slot.product == refill.slot.product or plan.tote is not none)
        and not is_done(plan, index) {
      has_no_more(plan.refills, refill.slot, 0, other.slot)
    }
  }
}

pub proof fn peers_share_totals(refills: [Refill], a: Slot, b: Slot) {
  require are_peers(a, b)
  claim machine_items(refills, a) == machine_items(refills, b)
  claim machine_sales(refills, a) == machine_sales(refills, b)
}

pub proof fn totals_grow(before: Plan, after: Plan, at: Int, lot: Int, slot: Slot) {
  require plans.adds_one(before, after, at, lot)
  claim machine_items(after.refills, slot)
    == machine_items(before.refills, slot)
      + if are_peers(slot, before.refills[at].slot) { 1 } else { 0 }
  claim machine_sales(after.refills, slot) == machine_sales(before.refills, slot)
}

// A machine's earlier items waited less than its next one will, so none of them is newer.
proof fn dates_never_fall(plan: Plan, at: Int, lot: Int, giver: Int, index: Int) {
  require could_take(plan, at, lot) and plan.left[lot] > 0
  require uses_oldest_first(plan) and is_even_within_machines(plan)
  require 0 <= giver < plan.refills.size and 0 <= index < plan.refills[giver].batches.size
  require are_peers(plan.refills[giver].slot, plan.refills[at].slot)
  claim days_left(plan, plan.refills[giver].batches[index].lot) <= days_left(plan, lot)

  (refill, next) = (plan.refills[giver], plan.refills[at])
  prove lasts_no_longer(
    refill.filled - 1,
    refill.slot.daily_sales.units,
    next.filled,
    next.slot.daily_sales.units,
  )
  prove plans.sells_in_time(refill.slot, refill.filled - 1, days_left(plan, lot))
}

pub proof fn stays_fair(before: Plan, after: Plan, at: Int, lot: Int) {
  require plans.adds_one(before, after, at, lot)
    and is_oldest_for(before, at, lot)
    and is_neediest(before, at)
  require is_fair(before) and uses_oldest_first(before) and is_even_within_machines(before)
  claim is_fair(after)

  prove every giver, refill in after.refills {
    every index, batch in refill.batches {
      every taker, other in after.refills {
        if could_take(after, taker, batch.lot) {
          has_no_more(after.refills, refill.slot, 1, other.slot)
        }
      }
    }
  } by {
    item_stays_fair(before, after, at, lot, giver, index, taker)
  }
}

proof fn item_stays_fair(
  before: Plan,
  after: Plan,
  at: Int,
  lot: Int,
  giver: Int,
  index: Int,
  taker: Int,
) {
  require plans.adds_one(before, after, at, lot)
    and is_oldest_for(before, at, lot)
    and is_neediest(before, at)
  require is_fair(before) and uses_oldest_first(before) and is_even_within_machines(before)
  require 0 <= giver < after.refills.size and 0 <= index < after.refills[giver].batches.size
  require could_take(after, taker, after.refills[giver].batches[index].lot)
  claim has_no_more(after.refills, after.refills[giver].slot, 1, after.refills[taker].slot)

  (served, from, to) =
    (before.refills[at].slot, before.refills[giver].slot, before.refills[taker].slot)
  item = after.refills[giver].batches[index].lot
  prove could_take(before, taker, item)
  totals_grow(before, after, at, lot, from)
  totals_grow(before, after, at, lot, to)
  prove machine_sales(before.refills, from) >= 0
  if are_peers(from, served) {
    if index < before.refills[giver].batches.size {
      dates_never_fall(before, at, lot, giver, index)
    }

    // The taker could have had the new item too, so it had no less supply than the giver.
    prove days_left(before, item) <= days_left(before, lot)
    prove before.lots[item].product == before.lots[lot].product
    prove could_take(before, taker, lot)
    prove has_no_more(before.refills, served, 0, to)
    peers_share_totals(before.refills, from, served)
  } else {
    prove has_no_more(before.refills, from, 1, to)
  }
}

pub proof fn room_stays_well_used(before: Plan, after: Plan, at: Int, lot: Int) {
  require plans.adds_one(before, after, at, lot) and could_take(before, at, lot)
  require is_neediest(before, at) and gives_room_to_the_neediest(before)
  claim gives_room_to_the_neediest(after)

  if after.tote is not none {
    prove every giver, from in after.refills {
      every taker, to in after.refills {
        if from.batches.size > 0
            and from.slot.machine == to.slot.machine
            and wants_more(after, taker)
            and fits_instead(after, from.slot, to.slot) {
          has_no_more(after.refills, from.slot, 1, to.slot)
        }
      }
    } by {
      item_deserves_room(before, after, at, lot, giver, taker)
    }
  }
}

proof fn item_deserves_room(before: Plan, after: Plan, at: Int, lot: Int, giver: Int, taker: Int) {
  require plans.adds_one(before, after, at, lot) and could_take(before, at, lot)
  require is_neediest(before, at) and gives_room_to_the_neediest(before) and before.tote is not none
  require 0 <= giver < after.refills.size and after.refills[giver].batches.size > 0
  require 0 <= taker < after.refills.size and wants_more(after, taker)
  require after.refills[giver].slot.machine == after.refills[taker].slot.machine
  require fits_instead(after, after.refills[giver].slot, after.refills[taker].slot)
  claim has_no_more(after.refills, after.refills[giver].slot, 1, after.refills[taker].slot)

  (served, from, to) =
    (before.refills[at].slot, before.refills[giver].slot, before.refills[taker].slot)
  prove wants_more(before, taker)
  totals_grow(before, after, at, lot, from)
  totals_grow(before, after, at, lot, to)
  prove machine_sales(before.refills, from) >= 0
  if are_peers(from, served) {
    // The taker's item fitted until this one was packed, so it had no less supply than the giver.
    prove fits(before, to)
    prove has_no_more(before.refills, served, 0, to)
    peers_share_totals(before.refills, from, served)
  } else {
    prove has_no_more(before.refills, from, 1, to)
  }
}

pub proof fn fair_plans_starve_no_machine(plan: Plan) {
  require is_fair(plan)
  claim starves_no_machine(plan)

  prove every at, empty in plan.refills {
    every other in plan.refills {
      if empty.slot.daily_sales.units > 0
          and empty.slot.capacity > 0
          and fits(plan, empty.slot)
          and machine_items(plan.refills, empty.slot) == 0
          and other.slot.product == empty.slot.product
          and other.batches.size > 0 {
        machine_items(plan.refills, other.slot) <= 1
      }
    }
  } by {
    prove machine_sales(plan.refills, empty.slot) > 0
    prove could_take(plan, at, other.batches[0].lot)
  }
}
