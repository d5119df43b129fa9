// Finds the slots that were passed over, for a sample or for a machine that had more to spare.
part proofs/spares

import time { Date }
import ./fairness
import ./plans { Batch, Plan, Refill }
import ./slots { Slot }
import ./supply { Supply }

// Where a packed item went: to a slot with no sales, or to a machine that ends up with this supply.
type Holder = sample | machine(Supply)

// An item that another slot might have had.
data Spare { expires: Date, holder: Holder }

// One product's packed items, newest first. `best[at]` is the index of the one that's easiest to
// spare in `items[..=at]`, so that a slot needn't look at them all.
type Spares { items: List<Spare>, best: List<Size> }
  claim @items.sorted((a, b) => b.expires < a.expires)
  claim @best.size == @items.size and every at, leader in @best { is_leader(@items, at, leader) }

// Says for each of `plan.refills` whether it was passed over.
pub fn passed_over(plan: Plan) -> List<Bool> {
  claim result.size == plan.refills.size
  claim every at, is_passed in result {
    is_passed == (plan.tote is not none and is_passed_over(plan, at))
  }

  // This is only for speed: the sharing passes no slot over unless its tote is full.
  if plan.tote is none { return List.filled(plan.refills.size, false) }

  holders = holders_of(plan.refills)
  best = best_by_lot(plan.refills, holders)
  all_spares = spares_by_product(plan, best)
  proof spares_are_enough(plan, holders, best, all_spares)
  List.filled_by(plan.refills.size, at => {
    refill = plan.refills[at]
    refill.has_room()
      and holders[at] is :machine(supply)
      and all_spares.get(refill.slot.product) is some(spares)
      and spares.has_one_for(refill, plan.delivery, supply)
  })
}

// Says whether this slot could hold an item that went where it could be spared.
pub spec fn is_passed_over(plan: Plan, at: Int) -> Bool {
  taker = plan.refills.get(at) else return false
  any giver in plan.refills {
    any batch in giver.batches {
      fairness.could_hold(plan, at, batch.lot) and could_spare(plan, giver, taker.slot)
    }
  }
}

// Says whether `giver` has a sample, or is in another machine that has more days of supply than
// that of `taker`, even without one item.
spec fn could_spare(plan: Plan, giver: Refill, taker: Slot) -> Bool {
  fairness.has_sample(giver)
    or giver.slot.machine != taker.machine
      and not fairness.has_no_more(plan.refills, giver.slot, 1, taker)
}

// Says whether this holder, even without one item, is better off than a machine with `other`.
fn Holder.can_spare(self, other: Supply) -> Bool {
  :machine(own) = self else return true
  (days, other_days) = own.days_beside(other, spared: 1)
  days > other_days
}

// Says whether this holder would be better off than `rival`, if each gave up an item.
fn Holder.spares_more(self, rival: Holder) -> Bool {
  :machine(other) = rival else return false
  :machine(own) = self else return true
  (days, other_days) = own.days_beside(other, spared: 1, other_spared: 1)
  days > other_days
}

// Returns the holder of each refill's items.
fn holders_of(refills: [Refill]) -> List<Holder> {
  claim are_holders(refills, result)

  var supplies = Map<(Text, Text), Supply>()
  for at, refill in refills {
    invariant every seller: Slot {
      if seller.sells() {
        is_supply(refills[..at], seller, supplies.get((seller.machine, seller.product)))
      }
    }

    slot = refill.slot
    if not slot.sells() { continue }

    key = (copy slot.machine, copy slot.product)
    if edit supplies.get(key) is some(supply) {
      supply.items += refill.filled
      supply.daily_millionths += slot.daily_sales.units
    } else {
      supplies[key] = Supply.of(refill)
    }
  }

  refills.map(refill => {
    slot = refill.slot
    if slot.sells() { Holder.machine(supplies[(slot.machine, slot.product)]) } else { :sample }
  })
}

// Returns, for each lot that was packed, the holder that could most easily spare an item of it.
fn best_by_lot(refills: [Refill], holders: [Holder]) -> Map<Size, Holder> {
  proved require holders.size == refills.size
  claim are_best(refills, holders, result)

  var found = Map<Size, Holder>()
  for at, refill in refills {
    invariant are_real(refills, holders, found)
    invariant every done in 0..at { covers(found, refills[done].batches, holders[done]) }

    for index, batch in refill.batches {
      invariant are_real(refills, holders, found)
        and covers(found, refill.batches[..index], holders[at])
      invariant every done in 0..at { covers(found, refills[done].batches, holders[done]) }

      edit best = found.get_or_insert(batch.lot, holders[at])
      if holders[at].spares_more(best) { best = holders[at] }
    }
  }

  found
}

fn spares_by_product(plan: Plan, best: Map<Size, Holder>) -> Map<Text, Spares> {
  proved require every at, _ in best { at < plan.lots.size }
  claim are_spares(plan, best, result)

  var groups = Map<Text, List<Spare>>()
  for at, lot in plan.lots {
    invariant every product, items in groups { come_from(plan, best, product, items) }
    invariant every done, holder in best {
      if done < at {
        groups.get(plan.lots[done].product) is some(items)
          and items.has(Spare { expires: plan.lots[done].expires, holder })
      }
    }

    holder = best.get(at) else continue
    groups.get_or_insert(lot.product, []).push(Spare { expires: lot.expires, holder })
  }

  var found = Map<Text, Spares>()
  for product, items in groups {
    invariant every done, spares in found { come_from(plan, best, done, spares.items) }
    invariant every done, group in groups {
      _rest.has(done)
        or found.get(done) is some(spares) and every item in group { spares.items.has(item) }
    }

    found[product] = Spares.new(items)
  }

  found
}

fn Spares.new(take items: List<Spare>) -> Spares {
  claim is_permutation(result.items, old items)

  items.sort_with((a, b) => b.expires < a.expires)
  var best = List<Size>(), leader = 0
  for at, item in items {
    if item.holder.spares_more(items[leader].holder) { leader = at }
    best.push(leader)
  }

  Spares { items, best }
}

// Says whether an item that would stay fresh in this slot could be spared for its machine.
fn Spares.has_one_for(self, refill: Refill, delivery: Date, supply: Supply) -> Bool {
  claim result == any item in @items { is_spare_for(item, refill, delivery, supply) }

  fresh =
    @items.partition_point(item => refill.slot.stays_fresh(refill.filled, delivery, item.expires))
  fresh > 0 and @items[@best[fresh - 1]].holder.can_spare(supply)
}
