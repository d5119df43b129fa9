// Decides which slot gets each item.
//
// The slots that sell are served first, by `queue`. Any samples come last, so that they take no
// stock or room from a slot that sells.
import time { Date }
import ./fairness
import ./order
import ./plans { Lot, Plan }
import ./queue
import ./samples
import ./slots { Slot }
import ./totes { Tote }

// Returns the plan for a delivery, with its refills in order of machine and slot.
pub fn share(
  all_slots: [Slot],
  lots: [Lot],
  delivery: Date,
  tote: Tote? = none,
  with_samples: Bool = false,
) -> Plan {
  claim result.delivery == delivery and identical(result.tote, tote)
  claim result.with_samples == with_samples
  claim is_permutation(result.refills.map(refill => refill.slot), all_slots)
  claim is_permutation(result.lots, lots)

  // A scarce product is shared fairly, among the slots that sell it.
  claim fairness.is_fair(result) and fairness.is_even_within_machines(result)
  claim fairness.starves_no_machine(result)

  // No slot that sells is left short while the warehouse could fill it, even by swapping dates.
  claim fairness.leaves_nothing_usable(result) and fairness.uses_oldest_first(result)
  claim fairness.packs_the_most(result)

  // A tote's room goes to what would run out first.
  claim fairness.gives_room_to_the_neediest(result)

  // A slot with no sales gets only a sample, and only if those were asked for.
  claim fairness.limits_samples(result) and fairness.samples_are_spare(result)
  claim if with_samples {
    every at in 0..result.refills.size { fairness.has_due_sample(result, at) }
  } else {
    fairness.skips_idle_slots(result)
  }

  var plan =
    queue.share_in_order(order.by_name(all_slots), order.oldest_first(lots), delivery, tote)
  if with_samples { samples.add_samples(edit plan) }
  proof fairness.fair_plans_starve_no_machine(plan)
  proof fairness.nothing_is_fuller(plan)
  plan
}

// The order of the rows changes nothing. `read_slots` refuses a slot that's listed twice.
pub proof fn order_is_ignored(
  a: [Slot],
  a_lots: [Lot],
  b: [Slot],
  b_lots: [Lot],
  delivery: Date,
  tote: Tote?,
  with_samples: Bool,
) {
  require is_permutation(a, b) and is_permutation(a_lots, b_lots)
  require b.all_distinct(slot => (slot.machine, slot.name))
  claim if share(a, a_lots, delivery, tote, with_samples) returns plan
      and share(b, b_lots, delivery, tote, with_samples) returns other {
    plan == other
  }

  order.slots_have_one_order(a, b)
  order.lots_have_one_order(a_lots, b_lots)
}

// A slot that sells loses nothing to a sample: no item, no date and no room.
pub proof fn samples_cost_sellers_nothing(
  all_slots: [Slot],
  lots: [Lot],
  delivery: Date,
  tote: Tote?,
) {
  claim if share(all_slots, lots, delivery, tote, false) returns usual
      and share(all_slots, lots, delivery, tote, true) returns sampled {
    samples.serve_sellers_alike(usual, sampled)
  }
}
