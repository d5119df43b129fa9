// What it means to share the stock well. These rules are about a plan, however it was made, and
// `sharing.share` is proved to keep them.
part proofs/fairness, proofs/fullest, proofs/samples

import time
import ./plans { Batch, Plan, Refill }
import ./slots { Slot }

// No item could go to a machine with fewer days of supply than its own would have without it.
pub spec fn is_fair(plan: Plan) -> Bool {
  every giver in plan.refills {
    every batch in giver.batches {
      every at, taker in plan.refills {
        if could_take(plan, at, batch.lot) { has_no_more(plan.refills, giver.slot, 1, taker.slot) }
      }
    }
  }
}

// No item could go to another slot of its machine with fewer days of supply than its own slot would
// have without it.
pub spec fn is_even_within_machines(plan: Plan) -> Bool {
  every giver in plan.refills {
    every taker in plan.refills {
      if are_peers(giver.slot, taker.slot)
          and giver.batches.size > 0
          and taker.filled < taker.slot.capacity {
        lasts_no_longer(
          giver.filled - 1,
          giver.slot.daily_sales.units,
          taker.filled,
          taker.slot.daily_sales.units,
        )
      }
    }
  }
}

// A slot with no sales gets nothing.
pub spec fn skips_idle_slots(plan: Plan) -> Bool {
  every refill in plan.refills {
    refill.slot.daily_sales.units > 0 or refill.batches.size == 0
  }
}

// No slot could take any item that's left in the warehouse.
pub spec fn leaves_nothing_usable(plan: Plan) -> Bool {
  every at in 0..plan.refills.size { is_done(plan, at) }
}

// No item that's left in the warehouse could take the place of a newer one, and so free it for
// another slot. A batch's first item waits the least, so that's the one to check.
pub spec fn uses_oldest_first(plan: Plan) -> Bool {
  every refill in plan.refills {
    every at, batch in refill.batches {
      every lot in 0..plan.lots.size {
        if plan.left[lot] > 0 and days_left(plan, lot) < days_left(plan, batch.lot) {
          not suits(plan, lot, refill.slot, plans.held_after(refill.slot, refill.batches[..at]))
        }
      }
    }
  }
}

// If a slot could hold an item that's left in the warehouse, that item wouldn't fit its tote in
// place of a packed one whose product, even without that one, would last longer in the machine.
pub spec fn gives_room_to_the_neediest(plan: Plan) -> Bool {
  plan.tote is none or every giver in plan.refills {
    every at, taker in plan.refills {
      if giver.batches.size > 0
          and giver.slot.machine == taker.slot.machine
          and wants_more(plan, at)
          and fits_instead(plan, giver.slot, taker.slot) {
        has_no_more(plan.refills, giver.slot, 1, taker.slot)
      }
    }
  }
}

// The next two are about the harm that those rules are meant to prevent. They don't mention days of
// supply, or the order in which dates are used.

// No machine goes without a product that it has room for, while another is packed to hold more than
// one of it.
pub spec fn starves_no_machine(plan: Plan) -> Bool {
  every empty in plan.refills {
    if empty.slot.daily_sales.units > 0
        and empty.slot.capacity > 0
        and fits(plan, empty.slot)
        and machine_items(plan.refills, empty.slot) == 0 {
      every other in plan.refills {
        if other.slot.product == empty.slot.product and other.batches.size > 0 {
          machine_items(plan.refills, other.slot) <= 1
        }
      }
    }
  }
}

// No other safe way to fill the slots that sell leaves less of any product in the warehouse. A slot
// counts as full if its tote has no room for one more.
pub spec fn packs_the_most(plan: Plan) -> Bool {
  every other: Plan {
    every product: Text {
      if is_alternative(plan, other) { left_over(plan, product) <= left_over(other, product) }
    }
  }
}

// The next three are about samples.

// A slot with no sales never gets more than one item, and gets none unless it was empty.
pub spec fn limits_samples(plan: Plan) -> Bool {
  every refill in plan.refills {
    if has_sample(refill) { refill.slot.contents == 0 and refill.filled == 1 }
  }
}

// No slot that sells could take an item that went as a sample.
pub spec fn samples_are_spare(plan: Plan) -> Bool {
  every giver in plan.refills {
    every batch in giver.batches {
      every at in 0..plan.refills.size {
        not (has_sample(giver) and could_take(plan, at, batch.lot))
      }
    }
  }
}

// If this slot needs a sample, it has the latest date that was available to it. It only goes
// without if all of those have expired, or its tote has no room.
pub spec fn has_due_sample(plan: Plan, at: Int) -> Bool {
  refill = plan.refills.get(at) else return false
  every lot in 0..plan.lots.size {
    if needs_sample(refill.slot)
        and plan.lots[lot].product == refill.slot.product
        and was_available(plan, at, lot) {
      if refill.batches.size > 0 {
        days_left(plan, lot) <= days_left(plan, refill.batches[0].lot)
      } else {
        days_left(plan, lot) < 0 or not fits(plan, refill.slot)
      }
    }
  }
}

// The rest are the terms that the rules use.

// This is kept apart from `Slot.needs_sample`, which it checks.
pub spec fn needs_sample(slot: Slot) -> Bool {
  slot.daily_sales.units == 0 and slot.contents == 0 and slot.capacity >= 1
}

pub spec fn has_sample(refill: Refill) -> Bool {
  refill.slot.daily_sales.units == 0 and refill.batches.size > 0
}

// Says whether an item of `lot` is left in the warehouse, or is the sample of a slot after `at`.
pub spec fn was_available(plan: Plan, at: Int, lot: Int) -> Bool {
  (plan.left.get(lot) else 0) > 0 or any later, refill in plan.refills {
    later > at and has_sample(refill) and refill.batches[0].lot == lot
  }
}

pub spec fn days_left(plan: Plan, lot: Int) -> Int {
  stock = plan.lots.get(lot) else return -1
  time.days_between(plan.delivery, stock.expires)
}

// Says whether an item of `lot` belongs in this slot, if it's loaded behind `ahead` others.
pub spec fn suits(plan: Plan, lot: Int, slot: Slot, ahead: Int) -> Bool {
  0 <= lot < plan.lots.size
    and plan.lots[lot].product == slot.product
    and slot.daily_sales.units > 0
    and plans.sells_in_time(slot, ahead, days_left(plan, lot))
}

// Says whether `other` is a plan for the same route, which gives nothing to a slot with no sales,
// and no more than `plan` does to one whose tote `plan` leaves without room for it.
pub spec fn is_alternative(plan: Plan, other: Plan) -> Bool {
  plans.is_same_route(plan, other)
    and skips_idle_slots(other)
    and every at, refill in plan.refills {
      fits(plan, refill.slot) or other.refills[at].filled <= refill.filled
    }
}

// Says whether this slot's tote has room for one more of its product.
pub spec fn fits(plan: Plan, slot: Slot) -> Bool {
  tote = plan.tote else return true
  plans.used_in(plan, slot.machine) + plans.item_size(tote, slot) <= tote.room
}

// Says whether it would have, with one less of the product of `packed`.
pub spec fn fits_instead(plan: Plan, packed: Slot, slot: Slot) -> Bool {
  tote = plan.tote else return true
  plans.used_in(plan, slot.machine) - plans.item_size(tote, packed) + plans.item_size(tote, slot)
    <= tote.room
}

// Says whether the slot of `plan.refills[at]` could take one more item, if it were of `lot`.
pub spec fn could_take(plan: Plan, at: Int, lot: Int) -> Bool {
  could_hold(plan, at, lot) and fits(plan, plan.refills[at].slot)
}

// Says the same, without asking whether the item fits the tote.
pub spec fn could_hold(plan: Plan, at: Int, lot: Int) -> Bool {
  0 <= at < plan.refills.size
    and plan.refills[at].filled < plan.refills[at].slot.capacity
    and suits(plan, lot, plan.refills[at].slot, plan.refills[at].filled)
}

// Says whether this slot could hold an item that's left in the warehouse.
pub spec fn wants_more(plan: Plan, at: Int) -> Bool {
  any lot in 0..plan.lots.size { plan.left[lot] > 0 and could_hold(plan, at, lot) }
}

// Says whether this slot or its tote is full, or else it can take nothing that's left in the
// warehouse.
pub spec fn is_done(plan: Plan, at: Int) -> Bool {
  every lot in 0..plan.lots.size { plan.left[lot] == 0 or not could_take(plan, at, lot) }
}

// Says whether two slots count toward the same days of supply.
pub spec fn are_peers(a: Slot, b: Slot) -> Bool {
  a.machine == b.machine
    and a.product == b.product
    and a.daily_sales.units > 0
    and b.daily_sales.units > 0
}

// The items in a machine of this slot's product, after loading.
pub spec fn machine_items(refills: [Refill], slot: Slot) -> Int {
  refills.sum(refill => if are_peers(slot, refill.slot) { refill.filled } else { 0 })
}

pub spec fn machine_sales(refills: [Refill], slot: Slot) -> Int {
  refills.sum(refill => if are_peers(slot, refill.slot) {
    refill.slot.daily_sales.units
  } else {
    0
  })
}

// Says whether the machine of `slot`, less `spared` items, has no more days of supply than that of
// `other`.
pub spec fn has_no_more(refills: [Refill], slot: Slot, spared: Int, other: Slot) -> Bool {
  lasts_no_longer(
    machine_items(refills, slot) - spared,
    machine_sales(refills, slot),
    machine_items(refills, other),
    machine_sales(refills, other),
  )
}

// Compares days of supply, which are items divided by sales.
pub spec fn lasts_no_longer(items: Int, sales: Int, other_items: Int, other_sales: Int) -> Bool {
  items * other_sales <= other_items * sales
}

spec fn left_over(plan: Plan, product: Str) -> Int {
  range_list(0, plan.lots.size)
    .sum(lot => if plan.lots[lot].product == product { plan.left[lot] } else { 0 })
}
