// A machine's slot, and the rule for what stays fresh in it.
import time { Date }
import ./names { caseless }

// The two limits are part of the file layout. They keep the planner's arithmetic exact.
pub type Count = Int where 0 <= it <= 1_000_000_000
pub type Millionths = Decimal(6)
pub type DailySales = Millionths where 0 <= it <= 1_000_000

pub data Slot {
  machine: Text,
  name: Text,
  product: Text,
  capacity: Count,
  daily_sales: DailySales,
  contents: Count,
} where contents <= capacity

// Says whether no slot is listed twice, in any capitals.
pub spec fn are_listed_once(all_slots: [Slot]) -> Bool {
  all_slots.all_distinct(slot => (caseless(slot.machine), caseless(slot.name)))
}

pub fn Slot.sells(self) -> Bool { @daily_sales > 0 }

// An empty slot with no sales can't get any until it has something to sell.
pub fn Slot.needs_sample(self) -> Bool { not @sells() and @contents == 0 and @capacity > 0 }

// Says whether an item that's loaded on `delivery` behind `ahead` others reaches the front in date.
//
// An item is good through the day that it expires. The rest of that day isn't counted as selling
// time, so the answer holds at whatever hour the driver arrives.
pub fn Slot.stays_fresh(self, ahead: Count, delivery: Date, expires: Date) -> Bool {
  // An item that has already expired never passes, and nor does one behind items that never sell.
  claim if result { delivery <= expires and (ahead == 0 or @sells()) }

  days_left = time.days_between(delivery, expires)
  days_left >= 0 and i128(ahead) * 1_000_000 <= i128(@daily_sales.units) * days_left
}
