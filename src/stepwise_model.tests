// Checks totes, samples and reasons on small routes, by following their rules an item at a time.
//
// This is written from those rules, in whole numbers of its own. It shares no logic with the
// planner or with exhaustive_model.tests, so that one slip can't change two of them.
import random
import time
import ./helpers { day, days_loaded }
import ./lists
import ./plans { Lot, Plan }
import ./sharing
import ./slots { Millionths, Slot }
import ./totes { Room, Tote }

// Each is in order as people count, which isn't the order by character code.
const machines: List<Text> = ["m2", "M9", "M10"]
const products: List<Text> = ["cola", "Mix 2", "Mix 10"]

// The slots are in order of machine and name, as a plan's are.
data Route { slots: List<Slot>, lots: List<Lot>, tote: Tote, with_samples: Bool }

// The sales are whole halves, so that supplies often tie.
fn small_route(edit rng: random.Rng, with_samples: Bool) -> Route {
  sizes = Map.of(products, product => (product, Room(1 + rng.below(4))))
  tote = Tote { room: 1 + rng.below(20), sizes }
  var route = Route { slots: [], lots: [], tote, with_samples }
  for machine in machines {
    for number in 0..rng.below(5) {
      is_empty_and_idle = with_samples and rng.below(3) == 0
      contents = if is_empty_and_idle { 0 } else { rng.below(4) }
      route.slots.push(Slot {
        machine,
        name: "A{8 + number}",
        product: products[rng.below(3)],
        capacity: contents + rng.below(6),
        daily_sales: Millionths.units(if is_empty_and_idle { 0 } else { rng.below(5) * 500_000 }),
        contents,
      })
    }
  }

  for _ in 0..rng.below(9) {
    product = products[rng.below(3)]
    route.lots.push(Lot { product, expires: day(rng.below(8) - 1), quantity: rng.below(7) })
  }

  route
}

fn Route.plan(self) -> Plan { sharing.share(@slots, @lots, day(0), @tote, @with_samples) }

// The days left on each slot's new items, from front to back.
type Loaded = List<List<Int>>

fn Route.places(self) -> List<Int> { List.filled_by(@slots.size, at => at) }

fn Route.halves(self, at: Int) -> Int { @slots[at].daily_sales.units / 500_000 }

fn Route.size(self, at: Int) -> Int { @tote.sizes[@slots[at].product] }

fn Route.held(self, loaded: Loaded, at: Int) -> Int { @slots[at].contents + loaded[at].size }

fn Route.used(self, loaded: Loaded, machine: Str) -> Int {
  @places().filter(at => @slots[at].machine == machine).sum(at => loaded[at].size * @size(at))
}

fn Route.spare_room(self, loaded: Loaded, at: Int) -> Int {
  @tote.room - @used(loaded, @slots[at].machine)
}

// A machine sells at most 16 halves a day, and each number up to that divides this one.
const ticks = 720_720

// Returns how long this slot's product lasts in its machine with `spared` fewer, and its sales
// there.
fn Route.supply(self, loaded: Loaded, at: Int, spared: Int = 0) -> (Int, Int) {
  peers = @places().filter(other => {
    @slots[other].machine == @slots[at].machine
      and @slots[other].product == @slots[at].product
      and @halves(other) > 0
  })

  halves = peers.sum(other => @halves(other))
  ((peers.sum(other => @held(loaded, other)) - spared) * ticks / halves, halves)
}

// Returns the days left on the dates that the warehouse still has of this slot's product.
fn Route.dates_left(self, loaded: Loaded, at: Int) -> List<Int> {
  slot = @slots[at]
  packed = @places().filter(it => @slots[it].product == slot.product).flat_map(it => loaded[it])
  stock = @lots
    .filter(lot => lot.product == slot.product)
    .flat_map(lot => List.filled(lot.quantity, time.days_between(day(0), lot.expires)))

  stock.filter(days => stock.count(it => it == days) > packed.count(it => it == days))
}

// Returns the days left on the warehouse's oldest item that this slot could take, tote aside.
fn Route.oldest_for(self, loaded: Loaded, at: Int) -> Int? {
  @dates_left(loaded, at).filter(days => @could_hold(loaded, at, days)).min()
}

fn Route.could_hold(self, loaded: Loaded, at: Int, days: Int) -> Bool {
  held = @held(loaded, at)
  @halves(at) > 0 and held < @slots[at].capacity and held * 2 <= days * @halves(at)
}

fn Route.sample_for(self, loaded: Loaded, at: Int) -> Int? {
  needs_sample = @halves(at) == 0 and @slots[at].contents == 0 and @slots[at].capacity >= 1
  if not (@with_samples and needs_sample and @size(at) <= @spare_room(loaded, at)) { return none }
  @dates_left(loaded, at).filter(days => days >= 0).max()
}

fn place_in(names: [Text], name: Str) -> Int { names.find(name) else panic("the route has it") }

// Looks at every slot again for each item.
fn Route.pack_slowly(self) -> Loaded {
  var loaded = List.filled(@slots.size, List<Int>())
  loop {
    takers = @places().filter(at => {
      @oldest_for(loaded, at) is not none and @size(at) <= @spare_room(loaded, at)
    })

    next = takers.min_by(at => {
      (lasts, sales) = @supply(loaded, at)
      names = (place_in(machines, @slots[at].machine), place_in(products, @slots[at].product))
      ((lasts, -sales, names), (@held(loaded, at) * ticks / @halves(at), -@halves(at), at))
    }) else break

    days = @oldest_for(loaded, next) else panic("it can take one")
    loaded[next].push(days)
  }

  for at in @places() {
    if @sample_for(loaded, at) is some(days) { loaded[at].push(days) }
  }

  loaded
}

test "the plan is the one that's made by following the rules slowly" (seed: u64) {
  var rng = random.new(seed)
  with_samples = each(false, true)
  for _ in 0..10 {
    route = small_route(edit rng, with_samples)
    expected = route.pack_slowly()
    expect days_loaded(route.plan()) == expected

    var shuffled = copy route
    rng.shuffle(edit shuffled.slots)
    rng.shuffle(edit shuffled.lots)
    expect days_loaded(shuffled.plan()) == expected
  }
}

test "no tote is overfilled, and its room goes to what would run out first" (seed: u64) {
  var rng = random.new(seed)
  with_samples = each(false, true)
  for _ in 0..20 {
    route = small_route(edit rng, with_samples)
    loaded = days_loaded(route.plan())
    for at in route.places() {
      spare = route.spare_room(loaded, at)
      expect spare >= 0
      if route.oldest_for(loaded, at) is none { continue }

      expect route.size(at) > spare
      for other in route.places() {
        if route.slots[other].machine != route.slots[at].machine { continue }
        if loaded[other].is_empty() { continue }

        // A sample counts as lasting longer than anything that sells.
        if route.halves(other) == 0
            or route.supply(loaded, other, 1).0 > route.supply(loaded, at).0 {
          expect route.size(at) > spare + route.size(other)
        }
      }
    }
  }
}

// Looks at every item of this slot's product, wherever it ended up.
fn Route.reason(self, loaded: Loaded, at: Int) -> Text {
  slot = @slots[at]
  if @halves(at) == 0 { return @idle_reason(loaded, at) }
  if not @lots.any(lot => lot.product == slot.product) { return "not in the stock file" }

  is_passed_over = @places().any(other => {
    @slots[other].product == slot.product
      and loaded[other].any(days => @could_hold(loaded, at, days))
      and (@halves(other) == 0
        or @slots[other].machine != slot.machine
          and @supply(loaded, other, 1).0 > @supply(loaded, at).0)
  })

  if is_passed_over or @oldest_for(loaded, at) is not none { return "no room in the tote" }
  if @dates_left(loaded, at).any(days => days >= 0) { return "what's left would expire first" }
  "out of stock"
}

fn Route.idle_reason(self, loaded: Loaded, at: Int) -> Text {
  if not @with_samples or @held(loaded, at) > 0 { return "no sales" }
  if not @lots.any(lot => lot.product == @slots[at].product) {
    return "no sample: not in the stock file"
  }

  // Putting the later samples back gives the warehouse as it was at this slot's turn.
  var earlier = copy loaded
  for later in at..@slots.size {
    if @halves(later) == 0 { earlier[later].clear() }
  }

  if @dates_left(earlier, at).any(days => days >= 0) { return "no sample: no room in the tote" }
  "no sample: out of stock"
}

test "the lists show the room used, and blame the tote for just what it kept out" (seed: u64) {
  var rng = random.new(seed)
  with_samples = each(false, true)
  for _ in 0..10 { expect_true_lists(small_route(edit rng, with_samples)) }
}

fn expect_true_lists(route: Route) {
  loaded = days_loaded(route.plan())
  for list in lists.packing_lists(route.plan()).split_text("\n\n") {
    if list.is_empty() { continue }
    machine = list.trim_prefix("== ").cut(':').0
    expect list.contains(", tote {route.used(loaded, machine)} of {route.tote.room} ==")

    lines = list.lines().filter(line => line.starts_with("  "))
    short = route.places().filter(at => {
      route.slots[at].machine == machine and route.held(loaded, at) < route.slots[at].capacity
    })

    expect lines.map(line => copy line.trim().cut(' ').0) == short.map(at => route.slots[at].name)
    for index, at in short {
      expect lines[index].ends_with("  {route.reason(loaded, at)}")
      if lines[index].contains("tote") { expect route.size(at) > route.spare_room(loaded, at) }
    }
  }
}

test "a tote that holds each of the lists, even with no room to spare, changes only the titles" (
  seed: u64,
) {
  var rng = random.new(seed)
  with_samples = each(false, true)
  for _ in 0..10 {
    var route = small_route(edit rng, with_samples)
    unlimited = sharing.share(route.slots, route.lots, day(0), none, with_samples)
    needed = machines.map(machine => route.used(days_loaded(unlimited), machine))
    route.tote.room = max(needed.max() else 0, 1) + rng.below(2)

    var expected = lists.packing_lists(unlimited).lines().map(line => copy line)
    for edit line in expected {
      if line.starts_with("== ") {
        used = route.used(days_loaded(unlimited), line.trim_prefix("== ").cut(':').0)
        line = "{line.trim_suffix(" ==")}, tote {used} of {route.tote.room} =="
      }
    }

    expect lists.packing_lists(route.plan()).lines().map(line => copy line) == expected
  }
}

test "samples only ever add one item to an empty slot with no sales" (seed: u64) {
  var rng = random.new(seed)
  for _ in 0..20 {
    route = small_route(edit rng, true)
    for tote in [none, some(route.tote)] {
      usual = days_loaded(sharing.share(route.slots, route.lots, day(0), tote))
      sampled =
        days_loaded(sharing.share(route.slots, route.lots, day(0), tote, with_samples: true))
      for at, slot in route.slots {
        if slot.daily_sales > 0 {
          expect sampled[at] == usual[at]
        } else {
          expect usual[at].is_empty() and sampled[at].size <= if slot.contents == 0 { 1 } else { 0 }
        }
      }
    }
  }
}
