// The record of what goes in each slot. Its claims are the rules that keep a packing list safe, and
// `Plan.pack` is the only way to add to it, so they hold however the stock is shared out.
import time { Date }
import ./slots { Count, Slot }
import ./totes { Tote }

// The warehouse's stock of one product with one expiration date.
pub data Lot { product: Text, expires: Date, quantity: Count }

// Items that are loaded one after another. `lot` is an index into `Plan.lots`.
pub data Batch { lot: Size, count: Count }

// What's added to one slot, from front to back, and how many items the slot then holds.
pub data Refill { slot: Slot, batches: List<Batch>, filled: Count }

pub type Plan {
  pub readonly delivery: Date,
  pub readonly refills: List<Refill>,
  pub readonly lots: List<Lot>,
  pub readonly left: List<Count>,     // What stays in the warehouse, for each lot.
  pub readonly tote: Tote?,           // With none, a list can be any size.
  pub readonly used: Map<Text, Int>,  // The room used in each machine's tote, unless it's empty.
  pub readonly with_samples: Bool,    // Whether each slot that needs a sample has had its turn.
}
  // No slot is overfilled.
  claim every refill in @refills {
    refill.filled == held_after(refill.slot, refill.batches) <= refill.slot.capacity
  }
  // Each item is the slot's own product, and reaches the front in date.
  claim every refill in @refills { is_sound(refill.slot, refill.batches, @lots, @delivery) }
  // Each item of a lot is either packed once or left in the warehouse.
  claim @left.size == @lots.size and every lot in 0..@lots.size {
    @refills.sum(refill => taken(refill.batches, lot)) + @left[lot] == @lots[lot].quantity
  }
  // Each machine's slots are together.
  claim are_together(@refills.map(refill => refill.slot))
  // No machine's items take more room than its tote has.
  claim if @tote is some(tote) {
    every machine: Text {
      (@used.get(machine) else 0) == room_taken(@refills, tote, machine) <= tote.room
    }
  }

// What's already in the machine takes no room.
pub spec fn room_taken(refills: [Refill], tote: Tote, machine: Str) -> Int {
  refills.sum(refill => if refill.slot.machine == machine {
    (refill.filled - refill.slot.contents) * item_size(tote, refill.slot)
  } else {
    0
  })
}

pub spec fn item_size(tote: Tote, slot: Slot) -> Int { tote.sizes.get(slot.product) else 1 }

pub spec fn used_in(plan: Plan, machine: Str) -> Int { plan.used.get(machine) else 0 }

pub spec fn are_together(all_slots: [Slot]) -> Bool {
  every last in 0..all_slots.size {
    every first in 0..last {
      if all_slots[first].machine == all_slots[last].machine {
        every at in first..last { all_slots[at].machine == all_slots[last].machine }
      }
    }
  }
}

pub spec fn held_after(slot: Slot, batches: [Batch]) -> Int {
  slot.contents + batches.sum(batch => batch.count)
}

pub spec fn taken(batches: [Batch], lot: Int) -> Int {
  batches.sum(batch => if batch.lot == lot { batch.count } else { 0 })
}

// A batch's last item waits the longest, so that's the one to check.
pub spec fn is_sound(slot: Slot, batches: [Batch], lots: [Lot], delivery: Date) -> Bool {
  every at, batch in batches {
    batch.count > 0
      and batch.lot < lots.size
      and lots[batch.lot].product == slot.product
      and sells_in_time(
        slot,
        held_after(slot, batches[..at]) + batch.count - 1,
        time.days_between(delivery, lots[batch.lot].expires),
      )
  }
}

pub spec fn sells_in_time(slot: Slot, items: Int, days: Int) -> Bool {
  days >= 0 and items * 1_000_000 <= slot.daily_sales.units * days
}

// Returns a plan in which nothing is packed yet.
pub fn Plan.new(
  all_slots: [Slot],
  take lots: List<Lot>,
  delivery: Date,
  tote: Tote? = none,
) -> Plan {
  proved require are_together(all_slots)
  claim result.refills.map(refill => refill.slot) == all_slots
  claim result.lots == old lots and result.delivery == delivery and identical(result.tote, tote)
  claim every refill in result.refills { refill.batches.size == 0 }

  refills = all_slots.map(slot => Refill { slot, batches: [], filled: slot.contents })
  left = lots.map(lot => lot.quantity)
  Plan { delivery, refills, lots, left, tote, used: Map(), with_samples: false }
}

pub fn Refill.has_room(self) -> Bool { @filled < @slot.capacity }

pub fn Plan.room_used(self, machine: Str) -> Int { @used.get(machine) else 0 }

// Says whether an item of `lot` may go at the back of the slot of `@refills[at]`.
pub fn Plan.can_pack(self, at: Size, lot: Size) -> Bool {
  @can_load(at, lot) and @fits_tote(@refills[at].slot)
}

// Says whether this slot's tote has room for one more of its product.
pub fn Plan.fits_tote(self, slot: Slot) -> Bool {
  tote = @tote else return true
  @room_used(slot.machine) <= tote.room - tote.size_of(slot.product)
}

// This is the rest of `can_pack`, which is about the slot and the warehouse.
pub fn Plan.can_load(self, at: Size, lot: Size) -> Bool {
  refill = @refills[at]
  @left[lot] > 0
    and refill.has_room()
    and refill.slot.stays_fresh(refill.filled, @delivery, @lots[lot].expires)
    and refill.slot.product == @lots[lot].product
}

// Moves one item of `lot` from the warehouse to the back of the slot of `@refills[at]`.
pub fn Plan.pack(edit self, at: Size, lot: Size) {
  proved require at < @refills.size and lot < @lots.size and @can_pack(at, lot)
  claim adds_one(old self, self, at, lot)

  @left[lot] -= 1
  @refills[at].filled += 1
  add_item(edit @refills[at].batches, lot)
  if @tote is some(tote) {
    slot = @refills[at].slot
    @used.get_or_insert(slot.machine, 0) += tote.size_of(slot.product)
  }
}

// Records that the samples were given out, so that the reasons can say why one is missing.
pub fn Plan.finish_samples(edit self) { @with_samples = true }

// Says whether two plans are for the same slots, stock, tote and day.
pub spec fn is_same_route(a: Plan, b: Plan) -> Bool {
  a.delivery == b.delivery
    and a.lots == b.lots
    and identical(a.tote, b.tote)
    and a.refills.size == b.refills.size
    and every at in 0..a.refills.size { a.refills[at].slot == b.refills[at].slot }
}

// Says whether `after` is `before` with one more item of `lot` at the back of the slot `at`.
pub spec fn adds_one(before: Plan, after: Plan, at: Int, lot: Int) -> Bool {
  if not (is_same_route(before, after) and 0 <= at < before.refills.size) { return false }
  (was, now) = (before.refills[at], after.refills[at])
  now.filled == was.filled + 1
    and (every other in 0..before.refills.size {
      other == at or after.refills[other] == before.refills[other]
    })
    and (every other in 0..before.lots.size {
      after.left[other] == before.left[other] - if other == lot { 1 } else { 0 }
    })
    and (if before.tote is some(tote) {
      every machine: Text {
        used_in(after, machine)
          == used_in(before, machine)
            + if machine == was.slot.machine { item_size(tote, was.slot) } else { 0 }
      }
    })
    and every index, batch in now.batches {
      ahead = held_after(now.slot, now.batches[..index])
      if index < was.batches.size {
        batch.lot == was.batches[index].lot and ahead == held_after(was.slot, was.batches[..index])
      } else {
        batch.lot == lot and ahead == was.filled
      }
    }
}

fn add_item(edit batches: List<Batch>, lot: Size) {
  if batches.last() is some(last) and last.lot == lot {
    batches[batches.size - 1].count += 1
  } else {
    batches.push(Batch { lot, count: 1 })
  }
}
