// Serves the slots that sell.
//
// The stock is handed out an item at a time, always to the machine and product with the fewest days
// of supply. Each item is the oldest that would stay fresh, which saves the longer dates for the
// slots that need them. So when a machine can't be served, no swap of dates would have served it.
part proofs/queue

import time { Date }
import ./fairness
import ./order { NameRanks, is_rising }
import ./plans { Lot, Plan, Refill }
import ./slots { Slot }
import ./stock { Stock, is_stock }
import ./supply { Supply }
import ./totes { Tote }

// `at` is the slot's index in `Plan.refills`.
data SlotSupply { supply: Supply, at: Size }

// One machine's slots that sell one product, which count toward the same days of supply.
// `first_slot` is an index into `Plan.refills`, and `rank` is the group's place by name.
type Group { supply: Supply, first_slot: Size, open_slots: Heap<SlotSupply>, rank: Int }

// Which products are shared out together.
type Turn = all_products | only(Text)

// Products only compete for the room in a tote. With no totes, a turn for each product gives the
// same plan as one turn for all, and its shorter queues are much faster.
fn turn_of(plan: Plan, product: Str) -> Turn {
  if plan.tote is none { :only(product) } else { :all_products }
}

// The shorter supply goes first. In a tie it's the faster seller, whose days of supply one more
// item changes the least, and then the earlier name.
fn is_ahead(a: Supply, a_rank: Int, b: Supply, b_rank: Int) -> Bool {
  (a_days, b_days) = a.days_beside(b)
  (a_days, b.daily_millionths, a_rank) < (b_days, a.daily_millionths, b_rank)
}

fn goes_first(a: SlotSupply, b: SlotSupply) -> Bool { is_ahead(a.supply, a.at, b.supply, b.at) }

fn is_served_first(a: Group, b: Group) -> Bool { is_ahead(a.supply, a.rank, b.supply, b.rank) }

// Returns a plan with no samples, for slots and lots that `order` has sorted.
pub fn share_in_order(
  all_slots: [Slot],
  take lots: List<Lot>,
  delivery: Date,
  tote: Tote?,
) -> Plan {
  proved require plans.are_together(all_slots) and lots.sorted((a, b) => a.expires < b.expires)
  claim keeps_rules(result) and fairness.leaves_nothing_usable(result)
  claim result.refills.map(refill => refill.slot) == all_slots
  claim result.lots == old lots and result.delivery == delivery and identical(result.tote, tote)
  claim not result.with_samples

  var plan = Plan.new(all_slots, lots, delivery, tote)
  spec start = plan
  var stock = Stock(plan)
  ranks = NameRanks.new(all_slots)
  sellers = slots_by_turn(plan)
  for turn, turn_slots in sellers {
    // Each turn keeps the rules for all products, and finishes its own slots.
    invariant plans.is_same_route(start, plan) and keeps_rules(plan) and is_stock(plan, stock)
    invariant every at in 0..start.refills.size {
      fairness.is_done(plan, at)
        or start.refills[at].slot.sells()
          and _rest.has(turn_of(start, start.refills[at].slot.product))
    }

    groups = groups_for(plan, proof_only(turn), turn_slots, ranks)
    share_turn(edit plan, proof_only(turn), groups, edit stock)
  }

  plan
}

// Leaves out the slots with no sales.
fn slots_by_turn(plan: Plan) -> Map<Turn, List<Size>> {
  claim every turn, list in result { are_slots_of(plan, turn, list) }
  claim every refill in plan.refills {
    if refill.slot.sells() { result.has(turn_of(plan, refill.slot.product)) }
  }

  var found = Map<Turn, List<Size>>()
  for at, refill in plan.refills {
    invariant every turn, list in found {
      is_rising(list) and every index in list { index < at and sells(plan, index, turn) }
    }

    invariant every index in 0..at {
      slot = plan.refills[index].slot
      if slot.sells() {
        found.get(turn_of(plan, slot.product)) is some(list) and list.has(index)
      }
    }

    if refill.slot.sells() {
      found.get_or_insert(turn_of(plan, refill.slot.product), []).push(at)
    }
  }

  found
}

// Serves the groups of one turn until none of them can take any more.
fn share_turn(edit plan: Plan, turn: ProofOnly<Turn>, take groups: List<Group>, edit stock: Stock) {
  proved require is_queue(plan, groups, turn) and is_stock(plan, stock) and keeps_rules(plan)
  claim plans.is_same_route(old plan, plan) and keeps_rules(plan) and stays_done(old plan, plan)
  claim is_stock(plan, stock)
  claim every at in 0..plan.refills.size {
    if sells(plan, at, turn) { fairness.is_done(plan, at) }
  }

  var waiting = Heap.of(groups, is_served_first)
  loop {
    // The rules hold after every item, and not just at the end.
    invariant plans.is_same_route(old plan, plan)
      and keeps_rules(plan)
      and stays_done(old plan, plan)
    invariant is_queue(plan, waiting.items(), turn) and is_heap(waiting.items(), is_served_first)

    spec (before, queue) = (plan, waiting.items())
    var group = waiting.pop(is_served_first) else return
    spec (first, rest) = (group, waiting.items())
    proof queue_is_reordered(plan, queue, rest + [first], turn)
    proof first_is_next(plan, queue, first, turn)
    if group.serve(edit plan, turn, edit stock) {
      proof group_returns(before, plan, rest, first, group, turn)
      waiting.push(group, is_served_first)
    } else {
      proof group_leaves(plan, rest, first, turn)
    }
  }
}

fn groups_for(
  plan: Plan,
  turn: ProofOnly<Turn>,
  turn_slots: [Size],
  ranks: NameRanks,
) -> List<Group> {
  proved require are_slots_of(plan, turn, turn_slots)
  claim is_queue(plan, result, turn)

  by_group = slots_by_group(plan, turn, turn_slots)
  var groups = List<Group>()
  for _, group_slots in by_group {
    invariant every at in 0..plan.refills.size {
      if sells(plan, at, turn) and not _rest.has(group_key(plan.refills[at].slot)) {
        any group in groups { owns(plan, group.first_slot, at) }
      }
    }

    rank = ranks.of(plan.refills[group_slots[0]].slot)
    groups.push(Group.new(plan, turn, group_slots, rank))
  }

  groups
}

fn group_key(slot: Slot) -> (Text, Text) { (slot.machine, slot.product) }

fn slots_by_group(
  plan: Plan,
  turn: ProofOnly<Turn>,
  turn_slots: [Size],
) -> Map<(Text, Text), List<Size>> {
  proved require are_slots_of(plan, turn, turn_slots)
  claim every key, list in result {
    are_group_slots(plan, turn, list) and group_key(plan.refills[list[0]].slot) == key
  }

  claim every at in turn_slots { result.has(group_key(plan.refills[at].slot)) }

  var found = Map<(Text, Text), List<Size>>()
  for done, at in turn_slots {
    invariant every key, list in found {
      list.size > 0 and is_rising(list) and every index in list {
        sells(plan, index, turn)
          and group_key(plan.refills[index].slot) == key
          and index <= turn_slots[done - 1]
      }
    }

    invariant done > 0 or found.is_empty()
    invariant every index in turn_slots[..done] {
      found.get(group_key(plan.refills[index].slot)) is some(list) and list.has(index)
    }

    found.get_or_insert(group_key(plan.refills[at].slot), []).push(at)
  }

  found
}

fn Group.new(plan: Plan, turn: ProofOnly<Turn>, group_slots: [Size], rank: Int) -> Group {
  proved require are_group_slots(plan, turn, group_slots)
  claim is_current(plan, result, turn) and result.first_slot == group_slots[0]

  supplies = group_slots.map(at => slot_supply(plan.refills, at))
  proof supplies_add_up(plan.refills, plan.refills[group_slots[0]].slot, supplies)
  open = supplies.filter(slot => plan.refills[slot.at].has_room())
  prove open.all_distinct(slot => slot.at)
  prove are_open_slots(plan, group_slots[0], open)
  spec unordered = open
  open_slots = Heap.of(open, goes_first)
  proof open_slots_are_reordered(plan, group_slots[0], unordered, open_slots.items())
  Group {
    first_slot: group_slots[0],
    supply: Supply {
      items: supplies.sum(slot => slot.supply.items),
      daily_millionths: supplies.sum(slot => slot.supply.daily_millionths),
    },
    open_slots,
    rank,
  }
}

fn slot_supply(refills: [Refill], at: Size) -> SlotSupply {
  SlotSupply { at, supply: Supply.of(refills[at]) }
}

// Packs one item for the open slot with the shortest wait. Returns false if the group can take no
// more: what's too old for that slot is too old for the others, and they have the same tote.
fn Group.serve(edit self, edit plan: Plan, turn: ProofOnly<Turn>, edit stock: Stock) -> Bool {
  proved require is_current(plan, self, turn) and is_stock(plan, stock)
  proved require keeps_rules(plan) and is_next(plan, @first_slot)
  claim keeps_rules(plan) and @first_slot == old @first_slot
  claim is_stock(plan, stock)
  claim if result {
    is_current(plan, self, turn) and changes_only(old plan, plan, @first_slot)
  } else {
    identical(plan, old plan) and is_finished(plan, @first_slot)
  }

  first = @open_slots.pop(goes_first) else return false
  at = first.at
  spec rest = @open_slots.items()
  proof open_slots_are_reordered(plan, @first_slot, (old @open_slots).items(), rest + [first])
  lot = stock.pack_oldest(edit plan, at) else {
    proof fairness.peers_are_done(plan, at)
    return false
  }

  proof item_keeps_rules(old plan, plan, @first_slot, at, lot)
  @supply.items += 1
  if plan.refills[at].has_room() {
    refilled = slot_supply(plan.refills, at)
    @open_slots.push(refilled, goes_first)
    prove is_heap(@open_slots.items(), goes_first)
    prove are_open_slots(plan, @first_slot, rest + [refilled])
  } else {
    prove are_open_slots(plan, @first_slot, rest)
  }

  true
}
