// Why a sample that's given after the slots that sell are served keeps all of the rules.
part of fairness

// Says whether the slots that sell have been served, by all of their rules.
pub spec fn is_shared_out(plan: Plan) -> Bool {
  leaves_nothing_usable(plan)
    and uses_oldest_first(plan)
    and is_even_within_machines(plan)
    and is_fair(plan)
    and gives_room_to_the_neediest(plan)
    and samples_are_spare(plan)
}

// A sample changes no machine's days of supply, and no slot that sells could have taken it.
pub proof fn stays_shared_out(before: Plan, after: Plan, at: Int, lot: Int) {
  require plans.adds_one(before, after, at, lot) and needs_sample(before.refills[at].slot)
  require 0 <= lot < before.lots.size and before.left[lot] > 0 and is_shared_out(before)
  claim is_shared_out(after)

  done_stays_done(before, after, at, lot)
  prove every from in after.refills {
    every batch in from.batches {
      every taker, to in after.refills {
        if could_take(after, taker, batch.lot) { has_no_more(after.refills, from.slot, 1, to.slot) }
      }
    }
  } by {
    prove could_take(before, taker, batch.lot)
    supplies_stay(before, after, at, lot, from.slot, to.slot)
  }

  sample_takes_spare_room(before, after, at, lot)
  sample_takes_spare_item(before, after, at, lot)
}

proof fn sample_takes_spare_item(before: Plan, after: Plan, at: Int, lot: Int) {
  require plans.adds_one(before, after, at, lot) and 0 <= lot < before.lots.size
  require before.left[lot] > 0 and leaves_nothing_usable(before) and samples_are_spare(before)
  claim samples_are_spare(after)

  prove every giver, from in after.refills {
    every index, batch in from.batches {
      every taker in 0..after.refills.size {
        if could_take(after, taker, batch.lot) { not has_sample(from) }
      }
    }
  } by {
    prove could_take(before, taker, batch.lot)
    prove index < before.refills[giver].batches.size
  }
}

proof fn sample_takes_spare_room(before: Plan, after: Plan, at: Int, lot: Int) {
  require plans.adds_one(before, after, at, lot) and needs_sample(before.refills[at].slot)
  require leaves_nothing_usable(before) and gives_room_to_the_neediest(before)
  claim gives_room_to_the_neediest(after)

  if after.tote is not none {
    prove every giver, from in after.refills {
      every taker, to in after.refills {
        if from.batches.size > 0
            and from.slot.machine == to.slot.machine
            and wants_more(after, taker)
            and fits_instead(after, from.slot, to.slot) {
          has_no_more(after.refills, from.slot, 1, to.slot)
        }
      }
    } by {
      prove wants_more(before, taker)
      supplies_stay(before, after, at, lot, from.slot, to.slot)
    }
  }
}

proof fn supplies_stay(before: Plan, after: Plan, at: Int, lot: Int, from: Slot, to: Slot) {
  require plans.adds_one(before, after, at, lot) and needs_sample(before.refills[at].slot)
  claim has_no_more(after.refills, from, 1, to) == has_no_more(before.refills, from, 1, to)

  totals_grow(before, after, at, lot, from)
  totals_grow(before, after, at, lot, to)
}

// Says whether just the slots before `next` have had their turn for a sample.
pub spec fn is_sampled_until(plan: Plan, next: Int) -> Bool {
  every at, refill in plan.refills {
    if at < next { has_due_sample(plan, at) } else { not has_sample(refill) }
  }
}

// A later slot's sample was in the warehouse at this slot's turn, and only leaves less room.
pub proof fn samples_stay_due(before: Plan, after: Plan, at: Int, lot: Int) {
  require plans.adds_one(before, after, at, lot) and 0 <= lot < before.lots.size
  require before.left[lot] > 0 and is_sampled_until(before, at)
  claim every earlier in 0..at { has_due_sample(after, earlier) }
}
