// Gives a sample to each slot that needs one, from the stock and the room that the slots that sell
// have left.
import ./fairness
import ./plans { Plan }
import ./stock { Stock, is_stock }

// Gives one item to each slot that needs a sample, in the order of the lists.
pub fn add_samples(edit plan: Plan) {
  proved require plan.lots.sorted((a, b) => a.expires < b.expires)
  proved require fairness.is_shared_out(plan) and fairness.skips_idle_slots(plan)
  claim serve_sellers_alike(old plan, plan) and fairness.is_shared_out(plan)
  claim fairness.limits_samples(plan) and fairness.is_sampled_until(plan, plan.refills.size)
  claim plan.with_samples

  var stock = Stock(plan)
  for at in 0..plan.refills.size {
    if plan.refills[at].slot.needs_sample() { give_sample(edit plan, at, edit stock) }
  }

  plan.finish_samples()
}

// The slot `at` goes without if no item is left in date, or one doesn't fit the tote.
fn give_sample(edit plan: Plan, at: Size, edit stock: Stock) {
  proved require at < plan.refills.size and fairness.needs_sample(plan.refills[at].slot)
  proved require is_stock(plan, stock) and fairness.is_shared_out(plan)
  proved require fairness.limits_samples(plan) and fairness.is_sampled_until(plan, at)
  claim serve_sellers_alike(old plan, plan) and fairness.is_shared_out(plan)
  claim fairness.limits_samples(plan) and fairness.is_sampled_until(plan, at + 1)
  claim is_stock(plan, stock)

  newest = stock.pack_newest(edit plan, at) else return
  proof fairness.stays_shared_out(old plan, plan, at, newest)
  proof fairness.samples_stay_due(old plan, plan, at, newest)
}

// Says whether two plans give the same items, in the same order, to each slot that sells.
pub spec fn serve_sellers_alike(a: Plan, b: Plan) -> Bool {
  plans.is_same_route(a, b) and every at, refill in a.refills {
    if refill.slot.daily_sales.units > 0 { b.refills[at] == refill }
  }
}
