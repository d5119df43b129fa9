// What it means for the index to be true of a plan, and why packing an item keeps it true.
part of stock

// Says whether `stock` has just what the plan leaves in the warehouse.
pub spec fn is_stock(plan: Plan, stock: Stock) -> Bool {
  (every product, list in stock.by_product { is_stock_of(plan, product, list) })
    and every lot in 0..plan.lots.size {
      if plan.left[lot] > 0 { stock.by_product.has(plan.lots[lot].product) }
    }
}

// Says whether `list` has each lot of the product that has items left, once and oldest first.
spec fn is_stock_of(plan: Plan, product: Str, list: [Size]) -> Bool {
  is_oldest_first(plan, list)
    and (every lot in list {
      lot < plan.lots.size and plan.lots[lot].product == product and plan.left[lot] > 0
    })
    and every lot in 0..plan.lots.size {
      if plan.lots[lot].product == product and plan.left[lot] > 0 { list.has(lot) }
    }
}

spec fn is_oldest_first(plan: Plan, lots: [Size]) -> Bool {
  is_rising(lots) and every later in 0..lots.size {
    every earlier in 0..later {
      fairness.days_left(plan, lots[earlier]) <= fairness.days_left(plan, lots[later])
    }
  }
}

// Says whether `lot` has the latest date that's left of this slot's product.
pub spec fn is_newest_for(plan: Plan, at: Int, lot: Int) -> Bool {
  refill = plan.refills.get(at) else return false
  0 <= lot < plan.lots.size
    and plan.left[lot] > 0
    and plan.lots[lot].product == refill.slot.product
    and every other in 0..plan.lots.size {
      if plan.left[other] > 0 and plan.lots[other].product == refill.slot.product {
        fairness.days_left(plan, other) <= fairness.days_left(plan, lot)
      }
    }
}

// The lots that are too old for a slot come before the rest, so a binary search can find the first.
proof fn newer_lots_suit_too(plan: Plan, at: Int, product: Str, in_stock: [Size]) {
  require is_stock_of(plan, product, in_stock) and 0 <= at < plan.refills.size
  claim every later in 0..in_stock.size {
    every earlier in 0..later {
      if fairness.could_take(plan, at, in_stock[earlier]) {
        fairness.could_take(plan, at, in_stock[later])
      }
    }
  }
}

proof fn stock_stays_listed(
  before: Plan,
  after: Plan,
  at: Int,
  product: Str,
  was: [Size],
  now: [Size],
  used: Int,
) {
  require is_stock_of(before, product, was) and 0 <= used < was.size
  require plans.adds_one(before, after, at, was[used])
  require now == if after.left[was[used]] == 0 { was[..used] + was[used + 1..] } else { was }
  claim is_stock_of(after, product, now)
}
