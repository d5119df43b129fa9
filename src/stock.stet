// An index of what a plan leaves in the warehouse. Items are packed through it, to keep it true.
part proofs/stock

import ./fairness
import ./order { is_rising }
import ./plans { Plan }

// Each product's lots that have items left, oldest first, as indexes into `Plan.lots`.
pub type Stock { by_product: Map<Text, List<Size>> }

pub fn Stock.new(plan: Plan) -> Stock {
  proved require plan.lots.sorted((a, b) => a.expires < b.expires)
  claim is_stock(plan, result)

  var by_product = Map<Text, List<Size>>()
  for at, lot in plan.lots {
    if plan.left[at] > 0 { by_product.get_or_insert(lot.product, []).push(at) }
  }

  Stock { by_product }
}

// Packs the oldest item that would stay fresh in the slot `at`, if it fits the tote, and returns
// its lot.
pub fn Stock.pack_oldest(edit self, edit plan: Plan, at: Size) -> Size? {
  proved require at < plan.refills.size and is_stock(plan, self)
  proved require plan.refills[at].slot.sells() and plan.refills[at].has_room()
  claim is_stock(plan, self)
  claim if result is some(lot) {
    fairness.is_oldest_for(old plan, at, lot) and plans.adds_one(old plan, plan, at, lot)
  } else {
    identical(plan, old plan) and fairness.is_done(plan, at)
  }

  if not plan.fits_tote(plan.refills[at].slot) { return none }
  edit in_stock = try @by_product.get(plan.refills[at].slot.product)
  prove every lot in in_stock { plan.can_load(at, lot) == fairness.could_take(plan, at, lot) }
  proof newer_lots_suit_too(plan, at, plan.refills[at].slot.product, in_stock)
  prove in_stock.is_partitioned(lot => not plan.can_load(at, lot))
  too_old = in_stock.partition_point(lot => not plan.can_load(at, lot))
  if too_old == in_stock.size { return none }
  pack_from(edit in_stock, too_old, edit plan, at)
}

// Packs the newest item for the slot `at`, if it would stay fresh there and fits the tote, and
// returns its lot.
pub fn Stock.pack_newest(edit self, edit plan: Plan, at: Size) -> Size? {
  proved require at < plan.refills.size and is_stock(plan, self)
  claim is_stock(plan, self)
  claim if result is some(lot) {
    is_newest_for(old plan, at, lot) and plans.adds_one(old plan, plan, at, lot)
  } else {
    identical(plan, old plan) and every lot in 0..plan.lots.size { not plan.can_pack(at, lot) }
  }

  edit in_stock = try @by_product.get(plan.refills[at].slot.product)
  if not plan.can_pack(at, try in_stock.last()) { return none }
  pack_from(edit in_stock, in_stock.size - 1, edit plan, at)
}

// Packs an item of the lot `in_stock[index]` for the slot `at`, and returns that lot.
fn pack_from(edit in_stock: List<Size>, index: Size, edit plan: Plan, at: Size) -> Size {
  proved require at < plan.refills.size and index < in_stock.size
  proved require is_stock_of(plan, plan.refills[at].slot.product, in_stock)
  proved require plan.can_pack(at, in_stock[index])
  claim result == (old in_stock)[index] and plans.adds_one(old plan, plan, at, result)
  claim is_stock_of(plan, plan.refills[at].slot.product, in_stock)

  lot = in_stock[index]
  plan.pack(at, lot)
  if plan.left[lot] == 0 { in_stock.remove(index) }
  spec product = plan.refills[at].slot.product
  proof stock_stays_listed(old plan, plan, at, product, old in_stock, in_stock, index)
  lot
}
