// Why a plan that uses the oldest items first, and leaves nothing usable, packs the most.
//
// Take the newest lot of a product that isn't used up, and call a lot "old" if it's no newer than
// that. All that's left over is old. The plan has an old item in every place where one would stay
// fresh, so no other plan can pack more of them.
part of fairness

spec fn is_old(plan: Plan, newest: Int, lot: Int) -> Bool {
  0 <= lot < plan.lots.size
    and 0 <= newest < plan.lots.size
    and plan.lots[lot].product == plan.lots[newest].product
    and days_left(plan, lot) <= days_left(plan, newest)
}

// Counts the old items that are from the first `size` lots.
spec fn old_items(plan: Plan, newest: Int, size: Int, batches: [Batch]) -> Int {
  batches.sum(batch => if batch.lot < size and is_old(plan, newest, batch.lot) {
    batch.count
  } else {
    0
  })
}

spec fn old_packed(plan: Plan, newest: Int, size: Int, refills: [Refill]) -> Int {
  refills.sum(refill => old_items(plan, newest, size, refill.batches))
}

spec fn left_in(plan: Plan, product: Str, size: Int) -> Int {
  require 0 <= size <= plan.lots.size

  range_list(0, size).sum(lot => if plan.lots[lot].product == product { plan.left[lot] } else { 0 })
}

// Returns the newest of the first `size` lots that has some of the product left, or else -1.
spec fn newest_left(plan: Plan, product: Str, size: Int) -> Int {
  require 0 <= size <= plan.lots.size
  decreases size
  claim -1 <= result < size
  claim if result >= 0 {
    plan.left[result] > 0 and plan.lots[result].product == product
  }

  claim every lot in 0..size {
    if plan.left[lot] > 0 and plan.lots[lot].product == product { is_old(plan, result, lot) }
  }

  if size == 0 { return -1 }
  (last, best) = (size - 1, newest_left(plan, product, size - 1))
  is_left = plan.left[last] > 0 and plan.lots[last].product == product
  if is_left and not is_old(plan, best, last) { last } else { best }
}

// If a slot has some number of old items, the last of them is at least that far back.
proof fn old_items_reach(plan: Plan, newest: Int, slot: Slot, batches: [Batch]) {
  require plans.is_sound(slot, batches, plan.lots, plan.delivery) and slot.daily_sales.units > 0
  decreases batches.size

  spec count = old_items(plan, newest, plan.lots.size, batches)
  claim slot.contents + count <= plans.held_after(slot, batches)
  claim if count > 0 { suits(plan, newest, slot, slot.contents + count - 1) }

  if batches.size > 0 {
    (earlier, last) = (batches[..batches.size - 1], batches[batches.size - 1])
    old_items_reach(plan, newest, slot, earlier)
  }
}

// If an old item would stay fresh as a slot's `count`th new one, then its first `count` are old.
proof fn old_items_lead(plan: Plan, newest: Int, at: Int, count: Int, size: Int) {
  require uses_oldest_first(plan) and 0 <= at < plan.refills.size

  spec refill = plan.refills[at]

  require suits(plan, newest, refill.slot, refill.slot.contents + count - 1)
    and plan.left[newest] > 0
  require 0 <= size <= refill.batches.size
  decreases size

  claim old_items(plan, newest, plan.lots.size, refill.batches[..size])
    >= min(count, plans.held_after(refill.slot, refill.batches[..size]) - refill.slot.contents)

  if size > 0 { old_items_lead(plan, newest, at, count, size - 1) }
}

proof fn slot_has_most_old_items(plan: Plan, other: Plan, newest: Int, at: Int) {
  require is_alternative(plan, other)
  require uses_oldest_first(plan) and leaves_nothing_usable(plan)
  require 0 <= newest < plan.lots.size and plan.left[newest] > 0 and 0 <= at < plan.refills.size

  spec count = old_items(plan, newest, plan.lots.size, other.refills[at].batches)
  claim count <= old_items(plan, newest, plan.lots.size, plan.refills[at].batches)

  refill = plan.refills[at]
  if count > 0 {
    old_items_reach(plan, newest, refill.slot, other.refills[at].batches)
    old_items_lead(plan, newest, at, count, refill.batches.size)
  }
}

proof fn one_more_lot(plan: Plan, newest: Int, lot: Int, refills: [Refill]) {
  claim old_packed(plan, newest, lot + 1, refills)
    == old_packed(plan, newest, lot, refills)
      + if is_old(plan, newest, lot) {
        refills.sum(refill => plans.taken(refill.batches, lot))
      } else {
        0
      }

  prove every refill in refills {
    old_items(plan, newest, lot + 1, refill.batches)
      == old_items(plan, newest, lot, refill.batches)
        + if is_old(plan, newest, lot) { plans.taken(refill.batches, lot) } else { 0 }
  }
}

// Each old item that one plan doesn't pack is left over in it.
proof fn old_items_balance(plan: Plan, other: Plan, product: Str, newest: Int, size: Int) {
  require plans.is_same_route(plan, other) and 0 <= size <= plan.lots.size
  require newest == newest_left(plan, product, plan.lots.size)
  decreases size
  claim left_in(plan, product, size) + old_packed(plan, newest, size, plan.refills)
    <= left_in(other, product, size) + old_packed(plan, newest, size, other.refills)

  if size > 0 {
    old_items_balance(plan, other, product, newest, size - 1)
    one_more_lot(plan, newest, size - 1, plan.refills)
    one_more_lot(plan, newest, size - 1, other.refills)  // The lot counts in both plans.
  }
}

proof fn leaves_the_least(plan: Plan, other: Plan, product: Str) {
  require is_alternative(plan, other)
  require uses_oldest_first(plan) and leaves_nothing_usable(plan)
  claim left_over(plan, product) <= left_over(other, product)

  (size, newest) = (plan.lots.size, newest_left(plan, product, plan.lots.size))
  if newest >= 0 {
    prove every at in 0..plan.refills.size {
      old_items(plan, newest, size, other.refills[at].batches)
        <= old_items(plan, newest, size, plan.refills[at].batches)
    } by {
      slot_has_most_old_items(plan, other, newest, at)
    }

    prove old_packed(plan, newest, size, other.refills)
      <= old_packed(plan, newest, size, plan.refills)
    old_items_balance(plan, other, product, newest, size)
  }
}

pub proof fn nothing_is_fuller(plan: Plan) {
  require uses_oldest_first(plan) and leaves_nothing_usable(plan)
  claim packs_the_most(plan)

  prove every other: Plan {
    every product: Text {
      if is_alternative(plan, other) { left_over(plan, product) <= left_over(other, product) }
    }
  } by {
    leaves_the_least(plan, other, product)
  }
}
