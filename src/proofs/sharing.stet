// What's true while a product is being shared out, and why each item keeps it true.
part of sharing

spec fn keeps_rules(plan: Plan) -> Bool {
  fairness.skips_idle_slots(plan) and fairness.uses_oldest_first(plan)
}

spec fn sells(plan: Plan, at: Int, product: Str) -> Bool {
  0 <= at < plan.refills.size
    and plan.refills[at].slot.daily_sales.units > 0
    and plan.refills[at].slot.product == product
}

spec fn is_rising(list: [Size]) -> Bool {
  every later in 0..list.size {
    every earlier in 0..later { list[earlier] < list[later] }
  }
}

// Says whether `list` has each slot that sells the product, once.
spec fn are_slots_of(plan: Plan, product: Str, list: [Size]) -> Bool {
  is_rising(list)
    and (every at in list { sells(plan, at, product) })
    and every at in 0..plan.refills.size {
      if sells(plan, at, product) { list.has(at) }
    }
}

// Says whether `list` has each lot of the product, oldest first.
spec fn are_lots_of(plan: Plan, product: Str, list: [Size]) -> Bool {
  (every lot in list { lot < plan.lots.size })
    and (every lot in 0..plan.lots.size {
      if plan.lots[lot].product == product { list.has(lot) }
    })
    and every later in 0..list.size {
      every earlier in 0..later {
        fairness.days_left(plan, list[earlier]) <= fairness.days_left(plan, list[later])
      }
    }
}

spec fn is_for(plan: Plan, machine: Machine, product: Str) -> Bool {
  every supply in machine.open_slots.items() { sells(plan, supply.at, product) }
}
