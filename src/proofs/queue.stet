// What's true while the stock is being shared out, and why each item keeps it true.
part of queue

pub spec fn keeps_rules(plan: Plan) -> Bool {
  fairness.skips_idle_slots(plan)
    and fairness.uses_oldest_first(plan)
    and fairness.is_even_within_machines(plan)
    and fairness.is_fair(plan)
    and fairness.gives_room_to_the_neediest(plan)
}

spec fn sells(plan: Plan, at: Int, turn: Turn) -> Bool {
  0 <= at < plan.refills.size
    and plan.refills[at].slot.daily_sales.units > 0
    and turn_of(plan, plan.refills[at].slot.product) == turn
}

// Says whether `list` has each slot that sells in this turn, once.
spec fn are_slots_of(plan: Plan, turn: Turn, list: [Size]) -> Bool {
  is_rising(list)
    and (every at in list { sells(plan, at, turn) })
    and every at in 0..plan.refills.size {
      if sells(plan, at, turn) { list.has(at) }
    }
}

// Says whether `list` has each of one group's slots, once.
spec fn are_group_slots(plan: Plan, turn: Turn, list: [Size]) -> Bool {
  list.size > 0
    and is_rising(list)
    and sells(plan, list[0], turn)
    and (every at in list { owns(plan, list[0], at) })
    and every at in 0..plan.refills.size {
      if owns(plan, list[0], at) { list.has(at) }
    }
}

// Says whether the slot `at` is in the same group as the slot `home`.
spec fn owns(plan: Plan, home: Int, at: Int) -> Bool {
  0 <= at < plan.refills.size
    and 0 <= home < plan.refills.size
    and fairness.are_peers(plan.refills[home].slot, plan.refills[at].slot)
}

spec fn is_open(plan: Plan, home: Int, at: Int) -> Bool {
  owns(plan, home, at) and plan.refills[at].filled < plan.refills[at].slot.capacity
}

// Says whether `open` has the supply of each of a group's slots that have room, once.
spec fn are_open_slots(plan: Plan, home: Int, open: [SlotSupply]) -> Bool {
  open.all_distinct(slot => slot.at)
    and (every at in 0..plan.refills.size {
      if is_open(plan, home, at) {
        any slot in open { slot.at == at }
      }
    })
    and every slot in open {
      is_open(plan, home, slot.at)
        and slot.supply.items == plan.refills[slot.at].filled
        and slot.supply.daily_millionths == plan.refills[slot.at].slot.daily_sales.units
    }
}

// Says whether all that `group` holds is true of the plan.
spec fn is_current(plan: Plan, group: Group, turn: Turn) -> Bool {
  sells(plan, group.first_slot, turn)
    and group.supply.items
      == fairness.machine_items(plan.refills, plan.refills[group.first_slot].slot)
    and group.supply.daily_millionths
      == fairness.machine_sales(plan.refills, plan.refills[group.first_slot].slot)
    and is_heap(group.open_slots.items(), goes_first)
    and are_open_slots(plan, group.first_slot, group.open_slots.items())
}

spec fn is_finished(plan: Plan, home: Int) -> Bool {
  every at in 0..plan.refills.size {
    if owns(plan, home, at) { fairness.is_done(plan, at) }
  }
}

// Says whether only one group's slots were added to.
spec fn changes_only(before: Plan, after: Plan, home: Int) -> Bool {
  plans.is_same_route(before, after)
    and stays_done(before, after)
    and every at in 0..before.refills.size {
      owns(before, home, at) or after.refills[at] == before.refills[at]
    }
}

spec fn name_of(plan: Plan, group: Group) -> ([u8], [u8]) {
  refill = plan.refills.get(group.first_slot) else return ([], [])
  (refill.slot.machine.bytes, refill.slot.product.bytes)
}

// Says whether `groups` has, once, each group that could still take an item in this turn.
spec fn is_queue(plan: Plan, groups: [Group], turn: Turn) -> Bool {
  (every group in groups { is_current(plan, group, turn) })
    and groups.all_distinct(group => name_of(plan, group))
    and every at in 0..plan.refills.size {
      if sells(plan, at, turn) and not fairness.is_done(plan, at) {
        any group in groups { owns(plan, group.first_slot, at) }
      }
    }
}

spec fn stays_done(before: Plan, after: Plan) -> Bool {
  every at in 0..before.refills.size {
    if fairness.is_done(before, at) { fairness.is_done(after, at) }
  }
}

proof fn open_slots_are_reordered(plan: Plan, home: Int, was: [SlotSupply], now: [SlotSupply]) {
  require are_open_slots(plan, home, was) and is_permutation(now, was)
  claim are_open_slots(plan, home, now)
}

proof fn queue_is_reordered(plan: Plan, was: [Group], now: [Group], turn: Turn) {
  require is_queue(plan, was, turn) and is_permutation(now, was)
  claim is_queue(plan, now, turn)
}

proof fn others_stay_current(before: Plan, after: Plan, home: Int, group: Group, turn: Turn) {
  require changes_only(before, after, home)
  require is_current(before, group, turn) and not owns(before, home, group.first_slot)
  claim is_current(after, group, turn)

  slot = before.refills[group.first_slot].slot
  prove fairness.machine_items(after.refills, slot) == fairness.machine_items(before.refills, slot)
  prove fairness.machine_sales(after.refills, slot) == fairness.machine_sales(before.refills, slot)
}

proof fn group_returns(
  before: Plan,
  after: Plan,
  rest: [Group],
  was: Group,
  now: Group,
  turn: Turn,
) {
  require is_queue(before, rest + [was], turn) and changes_only(before, after, was.first_slot)
  require is_current(after, now, turn) and now.first_slot == was.first_slot
  claim is_queue(after, rest + [now], turn)

  prove every group in rest { is_current(after, group, turn) } by {
    others_stay_current(before, after, was.first_slot, group, turn)
  }
}

proof fn group_leaves(plan: Plan, rest: [Group], group: Group, turn: Turn) {
  require is_queue(plan, rest + [group], turn) and is_finished(plan, group.first_slot)
  claim is_queue(plan, rest, turn)
}

// Says whether the group that has the slot `home` is the one to serve, whichever slot it uses.
spec fn is_next(plan: Plan, home: Int) -> Bool {
  every at in 0..plan.refills.size {
    if owns(plan, home, at) { fairness.is_neediest(plan, at) }
  }
}

proof fn first_is_next(plan: Plan, queue: [Group], first: Group, turn: Turn) {
  require is_queue(plan, queue, turn)
    and is_current(plan, first, turn)
    and is_minimum(first, queue, is_served_first)
  claim is_next(plan, first.first_slot)

  home = plan.refills[first.first_slot].slot
  prove every at, other in plan.refills {
    if turn_of(plan, other.slot.product) == turn and not fairness.is_done(plan, at) {
      fairness.has_no_more(plan.refills, home, 0, other.slot)
    }
  } by {
    if queue.first_where(group => owns(plan, group.first_slot, at)) is some(group) {
      fairness.peers_share_totals(plan.refills, plan.refills[group.first_slot].slot, other.slot)
    }
  }

  prove every at in 0..plan.refills.size {
    if owns(plan, first.first_slot, at) { fairness.is_neediest(plan, at) }
  } by {
    fairness.peers_share_totals(plan.refills, home, plan.refills[at].slot)
  }
}

// Adding up the supplies of a group's slots gives its totals.
proof fn supplies_add_up(refills: [Refill], first: Slot, supplies: [SlotSupply]) {
  require every later in 0..supplies.size {
    every earlier in 0..later { supplies[earlier].at < supplies[later].at }
  }

  require every slot in supplies {
    slot.at < refills.size
      and fairness.are_peers(first, refills[slot.at].slot)
      and slot.supply.items == refills[slot.at].filled
      and slot.supply.daily_millionths == refills[slot.at].slot.daily_sales.units
  }

  require every at, refill in refills {
    if fairness.are_peers(first, refill.slot) {
      any slot in supplies { slot.at == at }
    }
  }

  decreases refills.size
  claim supplies.sum(slot => slot.supply.items) == fairness.machine_items(refills, first)
  claim supplies.sum(slot => slot.supply.daily_millionths) == fairness.machine_sales(refills, first)

  if refills.size > 0 {
    last = refills.size - 1
    if fairness.are_peers(first, refills[last].slot) {
      supplies_add_up(refills[..last], first, supplies[..supplies.size - 1])
    } else {
      supplies_add_up(refills[..last], first, supplies)
    }
  }
}

// Packing the oldest item that suits the neediest group's emptiest slot breaks no rule.
proof fn item_keeps_rules(before: Plan, after: Plan, home: Int, at: Int, lot: Int) {
  require plans.adds_one(before, after, at, lot) and owns(before, home, at) and keeps_rules(before)
  require is_next(before, home) and fairness.runs_out_first(before, at)
  require fairness.is_oldest_for(before, at, lot)

  spec slot = before.refills[home].slot
  claim keeps_rules(after) and changes_only(before, after, home)
  claim fairness.machine_items(after.refills, slot)
    == fairness.machine_items(before.refills, slot) + 1
  claim fairness.machine_sales(after.refills, slot) == fairness.machine_sales(before.refills, slot)

  fairness.oldest_stays_first(before, after, at, lot)
  fairness.machines_stay_even(before, after, at, lot)
  fairness.done_stays_done(before, after, at, lot)
  fairness.stays_fair(before, after, at, lot)
  fairness.room_stays_well_used(before, after, at, lot)
  fairness.totals_grow(before, after, at, lot, slot)
}
