// Why it's enough to look at the best holder of each lot.
part of spares

spec fn is_supply(refills: [Refill], slot: Slot, supply: Supply?) -> Bool {
  (supply?.items else 0) == fairness.machine_items(refills, slot)
    and (supply?.daily_millionths else 0) == fairness.machine_sales(refills, slot)
}

spec fn are_holders(refills: [Refill], holders: [Holder]) -> Bool {
  holders.size == refills.size and every at, refill in refills {
    match holders[at] {
      :sample => not refill.slot.sells()
      :machine(supply) => refill.slot.sells() and is_supply(refills, refill.slot, supply)
    }
  }
}

// Says whether each holder in `best` has an item of its lot.
spec fn are_real(refills: [Refill], holders: [Holder], best: Map<Size, Holder>) -> Bool {
  every lot, holder in best {
    any at, refill in refills {
      holders.get(at) == holder and any batch in refill.batches { batch.lot == lot }
    }
  }
}

// Says whether, for the lot of each batch, `best` has a holder that spares no less than this one.
spec fn covers(best: Map<Size, Holder>, batches: [Batch], holder: Holder) -> Bool {
  every batch in batches {
    best.get(batch.lot) is some(rival) and not holder.spares_more(rival)
  }
}

spec fn are_best(refills: [Refill], holders: [Holder], best: Map<Size, Holder>) -> Bool {
  holders.size == refills.size
    and are_real(refills, holders, best)
    and every at, refill in refills { covers(best, refill.batches, holders[at]) }
}

// Says whether each item stands for one of this product's lots in `best`.
spec fn come_from(plan: Plan, best: Map<Size, Holder>, product: Str, items: [Spare]) -> Bool {
  every item in items {
    any at, lot in plan.lots {
      lot.product == product and lot.expires == item.expires and best.get(at) == item.holder
    }
  }
}

spec fn are_spares(plan: Plan, best: Map<Size, Holder>, all_spares: Map<Text, Spares>) -> Bool {
  (every product, spares in all_spares { come_from(plan, best, product, spares.items) })
    and every at, holder in best {
      plan.lots.get(at) is some(lot)
        and all_spares.get(lot.product) is some(spares)
        and spares.items.has(Spare { expires: lot.expires, holder })
    }
}

spec fn is_leader(items: [Spare], last: Int, leader: Int) -> Bool {
  0 <= leader <= last < items.size
    and every at in 0..=last { not items[at].holder.spares_more(items[leader].holder) }
}

spec fn is_spare_for(item: Spare, refill: Refill, delivery: Date, supply: Supply) -> Bool {
  plans.sells_in_time(refill.slot, refill.filled, time.days_between(delivery, item.expires))
    and item.holder.can_spare(supply)
}

spec fn has_spare(
  plan: Plan,
  refill: Refill,
  holder: Holder,
  all_spares: Map<Text, Spares>,
) -> Bool {
  refill.has_room()
    and holder is :machine(supply)
    and all_spares.get(refill.slot.product) is some(spares)
    and any item in spares.items { is_spare_for(item, refill, plan.delivery, supply) }
}

proof fn holder_can_spare(plan: Plan, holders: [Holder], giver: Int, at: Int, supply: Supply) {
  require are_holders(plan.refills, holders)
    and 0 <= at < holders.size
    and 0 <= giver < holders.size
  require holders[at] == :machine(supply) and plan.refills[giver].batches.size > 0
  require plan.refills[giver].slot.product == plan.refills[at].slot.product
  claim holders[giver].can_spare(supply)
    == could_spare(plan, plan.refills[giver], plan.refills[at].slot)

  (from, to) = (plan.refills[giver].slot, plan.refills[at].slot)
  if fairness.are_peers(from, to) { fairness.peers_share_totals(plan.refills, from, to) }
}

proof fn rival_can_spare(holder: Holder, rival: Holder, supply: Supply) {
  require holder.can_spare(supply) and not holder.spares_more(rival)
  claim rival.can_spare(supply)
}

proof fn spares_are_real(
  plan: Plan,
  holders: [Holder],
  best: Map<Size, Holder>,
  all_spares: Map<Text, Spares>,
  at: Int,
) {
  require are_holders(plan.refills, holders) and are_real(plan.refills, holders, best)
  require are_spares(plan, best, all_spares) and 0 <= at < holders.size
  require has_spare(plan, plan.refills[at], holders[at], all_spares)
  claim is_passed_over(plan, at)

  if holders[at] is :machine(supply) {
    prove any lot, holder in best {
      fairness.could_hold(plan, at, lot) and holder.can_spare(supply)
    }

    prove every giver, refill in plan.refills {
      every batch in refill.batches {
        if fairness.could_hold(plan, at, batch.lot) and holders[giver].can_spare(supply) {
          is_passed_over(plan, at)
        }
      }
    } by {
      holder_can_spare(plan, holders, giver, at, supply)
    }
  }
}

proof fn no_spare_is_missed(
  plan: Plan,
  holders: [Holder],
  best: Map<Size, Holder>,
  all_spares: Map<Text, Spares>,
  at: Int,
) {
  require are_holders(plan.refills, holders) and are_best(plan.refills, holders, best)
  require are_spares(plan, best, all_spares) and is_passed_over(plan, at)
  claim has_spare(plan, plan.refills[at], holders[at], all_spares)

  taker = plan.refills[at]
  if holders[at] is :machine(supply) {
    prove every giver, refill in plan.refills {
      every batch in refill.batches {
        if fairness.could_hold(plan, at, batch.lot) and could_spare(plan, refill, taker.slot) {
          has_spare(plan, taker, holders[at], all_spares)
        }
      }
    } by {
      rival_can_spare(holders[giver], best[batch.lot], supply)
      item = Spare { expires: plan.lots[batch.lot].expires, holder: best[batch.lot] }
      prove is_spare_for(item, taker, plan.delivery, supply)
    }
  }
}

proof fn spares_are_enough(
  plan: Plan,
  holders: [Holder],
  best: Map<Size, Holder>,
  all_spares: Map<Text, Spares>,
) {
  require are_holders(plan.refills, holders) and are_best(plan.refills, holders, best)
  require are_spares(plan, best, all_spares)
  claim every at, refill in plan.refills {
    has_spare(plan, refill, holders[at], all_spares) == is_passed_over(plan, at)
  } by {
    if has_spare(plan, refill, holders[at], all_spares) {
      spares_are_real(plan, holders, best, all_spares, at)
    }

    if is_passed_over(plan, at) { no_spare_is_missed(plan, holders, best, all_spares, at) }
  }
}
