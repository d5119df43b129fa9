// Checks that the plan is full and fair, against every possible way to pack a small route.
//
// This is written from the spec, in whole numbers of its own. It shares no logic with the planner
// or with stepwise_model.tests, so that one slip can't change two of them.
import random
import time
import ./helpers { day }
import ./plans { Lot, Plan, Refill }
import ./sharing
import ./slots { Count, DailySales, Millionths, Slot }
import ./totes { Room, Tote }

// Names that differ only by capitals or zeros are the likeliest to be mixed up.
const machines: List<Text> = ["M2", "m2", "M02"]
const slot_names: List<Text> = ["A1", "a1", "A01", "A2", "A10"]
const products: List<Text> = ["Cola", "Chips"]

data Route { slots: List<Slot>, lots: List<Lot> }

// How finely a route's daily sales are given. Round ones make supplies tie and items reach the
// front on their last day, and the others just miss that.
type Precision = halves | tenths | near_halves | six_places | tiny

fn sales_in_millionths(edit rng: random.Rng, precision: Precision) -> Int {
  match precision {
    :halves => rng.below(6) * 500_000
    :tenths => rng.below(13) * 100_000
    :near_halves => (1 + rng.below(3)) * 500_000 + rng.below(3) - 1
    :six_places => rng.below(3_000_000)
    :tiny => rng.below(6)
  }
}

// Slower sales need longer dates, or almost nothing could be packed.
table days_apart(precision: Precision) -> Int {
  :halves or :near_halves or :six_places => 1
  :tenths                                => 5
  :tiny                                  => 250_000
}

// Most slots and lots are of one product and the numbers are small, so that slots compete for
// stock.
fn small_route(edit rng: random.Rng, precision: Precision) -> Route {
  var route = Route { slots: [], lots: [] }
  for number in 0..2 + rng.below(4) {
    contents = rng.below(4)
    route.slots.push(Slot {
      machine: machines[rng.below(3)],
      name: slot_names[number],
      product: products[rng.below(6) / 5],
      capacity: contents + rng.below(4),
      daily_sales: Millionths.units(sales_in_millionths(edit rng, precision)),
      contents,
    })
  }

  for _ in 0..1 + rng.below(4) {
    product = products[rng.below(6) / 5]
    days_left = (rng.below(8) - 1) * days_apart(precision)
    route.lots.push(Lot { product, expires: day(days_left), quantity: rng.below(4) })
  }

  route
}

// Returns how many whole days an item needs to have left, if it's loaded behind `ahead` others.
fn days_needed(slot: Slot, ahead: Int) -> Int {
  (ahead * 1_000_000).ceil_div(slot.daily_sales.units)
}

// Says whether the stock can give each slot its count. If it can at all, it can by pairing the
// longest wait with the longest date, and so on down.
fn is_possible(all_slots: [Slot], counts: [Int], days_left: [Int]) -> Bool {
  var waits = List<Int>()
  for at, slot in all_slots {
    for added in 0..counts[at] { waits.push(days_needed(slot, slot.contents + added)) }
  }

  if waits.size > days_left.size { return false }
  longest = days_left.sorted().reversed()
  for at, wait in waits.sorted().reversed() {
    if wait > longest[at] { return false }
  }

  true
}

// Returns every list of counts, one for each slot, that room, stock and freshness allow.
fn possible_counts(all_slots: [Slot], days_left: [Int]) -> List<List<Int>> {
  var found: List<List<Int>> = [[]]
  for at, slot in all_slots {
    var longer = List<List<Int>>()
    for counts in found {
      for count in 0..=slot.capacity - slot.contents { longer.push(counts + [count]) }
    }

    found = longer.filter(counts => is_possible(all_slots[..at + 1], counts, days_left))
  }

  found
}

// Adds up one number for each slot into one for each machine.
fn by_machine(all_slots: [Slot], numbers: [Int]) -> List<Int> {
  var totals = List.filled(machines.size, 0)
  for at, slot in all_slots {
    totals[machines.find(slot.machine) else panic("the route has that machine")] += numbers[at]
  }

  totals
}

// A tote without room counts like a full slot.
fn as_limited(plan: Plan, refill: Refill) -> Slot {
  tote = plan.tote else return refill.slot
  used = plan.refills
    .filter(it => it.slot.machine == refill.slot.machine)
    .sum(it => it.batches.sum(batch => Int(batch.count)) * tote.sizes[it.slot.product])

  has_room = used + tote.sizes[refill.slot.product] <= tote.room
  if has_room { refill.slot } else { Slot { ..refill.slot, capacity: refill.filled } }
}

fn expect_best_sharing(route: Route, plan: Plan, product: Str) {
  refills = plan.refills.filter(it => it.slot.product == product and it.slot.daily_sales > 0)
  all_slots = refills.map(refill => as_limited(plan, refill))
  counts = refills.map(refill => refill.batches.sum(batch => Int(batch.count)))
  days_left = route.lots
    .filter(lot => lot.product == product)
    .flat_map(lot => List.filled(lot.quantity, time.days_between(day(0), lot.expires)))

  possible = possible_counts(all_slots, days_left)
  expect possible.has(counts)

  held = by_machine(all_slots, all_slots.map(slot => Int(slot.contents)))
  sales = by_machine(all_slots, all_slots.map(slot => Int(slot.daily_sales.units)))
  given = by_machine(all_slots, counts)
  for other_counts in possible {
    // No other way packs more items.
    expect other_counts.sum() <= counts.sum()

    // If another way gives a machine more, it takes from one that has no more days of supply than
    // that machine, once the item is gone.
    other = by_machine(all_slots, other_counts)
    for gainer in 0..machines.size {
      if other[gainer] <= given[gainer] { continue }
      expect [0, 1, 2].any(loser => {
        other[loser] < given[loser]
          and (held[loser] + given[loser] - 1) * sales[gainer]
            <= (held[gainer] + given[gainer]) * sales[loser]
      })
    }
  }
}

test "no other way to pack is fuller or fairer" (seed: u64) {
  var rng = random.new(seed)
  for precision in Precision.all {
    for _ in 0..20 {
      route = small_route(edit rng, precision)
      plan = sharing.share(route.slots, route.lots, day(0))
      for product in products { expect_best_sharing(route, plan, product) }
    }
  }
}

test "with totes, no other way is fuller or fairer where there's still room" (seed: u64) {
  var rng = random.new(seed)
  for precision in Precision.all {
    for _ in 0..10 {
      route = small_route(edit rng, precision)
      sizes = Map.of(products, product => (product, Room(1 + rng.below(2))))
      plan = sharing.share(route.slots, route.lots, day(0), Tote { room: 1 + rng.below(5), sizes })
      for product in products { expect_best_sharing(route, plan, product) }
    }
  }
}

// Returns each packed item's slot and date, in loading order.
fn items(plan: Plan) -> List<(Slot, time.Date)> {
  plan.refills.flat_map(refill => refill.batches.flat_map(batch => {
    List.filled(batch.count, (refill.slot, plan.lots[batch.lot].expires))
  }))
}

test "the order of the slots and the lots changes nothing" (seed: u64) {
  var rng = random.new(seed)
  var route = small_route(edit rng, each(Precision.all))
  before = items(sharing.share(route.slots, route.lots, day(0)))
  rng.shuffle(edit route.slots)
  rng.shuffle(edit route.lots)
  expect items(sharing.share(route.slots, route.lots, day(0))) == before
}

// Plays out the sales in steps of half the days between two dates, without the planner's formula
// for a wait.
test "no packed item has expired by the time that it's at the front" (seed: u64) {
  var rng = random.new(seed)
  precision = each(Precision.all)
  route = small_route(edit rng, precision)
  packed = items(sharing.share(route.slots, route.lots, day(0)))
  for slot in route.slots {
    var half_days = 0, half_millionths_sold = 0
    for added, (_, expires) in packed.filter(item => item.0 == slot) {
      expect slot.daily_sales > 0
      while half_millionths_sold < 2_000_000 * (slot.contents + added) {
        half_millionths_sold += slot.daily_sales.units * days_apart(precision)
        half_days += days_apart(precision)
      }

      // The driver may not come until late in the day.
      expect day((half_days + 1) / 2) <= expires
    }
  }
}
