// Short ways to write the values that tests need.
import time { Date }
import ./plans { Lot }
import ./slots { Count, DailySales, Slot }

// Returns the date that's `offset` days after the delivery, which is on 2027-01-06 in every test.
pub fn day(offset: Int) -> Date {
  Date.of(2027, 1, 6)?.plus_days(offset) else panic("that's a date")
}

pub fn cola_slot(
  machine: Str,
  capacity: Count,
  daily_sales: DailySales,
  contents: Count = 0,
  name: Str = "A1",
) -> Slot {
  Slot { machine, name, product: "Cola", capacity, daily_sales, contents }
}

pub fn cola_lot(quantity: Count, days_left: Int = 365) -> Lot {
  Lot { product: "Cola", expires: day(days_left), quantity }
}
