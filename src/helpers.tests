// Short ways to write the values and the files that tests need, and to read back the answers.
import time { Date }
import ./inputs
import ./plans { Lot, Plan }
import ./slots { Count, DailySales, Slot }

pub const slots_header = "machine,slot,product,capacity,daily_sales,contents\n"
pub const stock_header = "product,quantity,expires\n"
pub const sizes_header = "product,size\n"

pub const stray_quote =
  "a cell runs over several lines and may hide a row, so look for a stray quote"

// Returns the date that's `offset` days after the delivery, which is on 2027-01-06 in every test.
pub fn day(offset: Int) -> Date {
  Date.of(2027, 1, 6)?.plus_days(offset) else panic("that's a date")
}

pub fn cola_slot(
  machine: Str,
  capacity: Count,
  daily_sales: DailySales,
  contents: Count = 0,
  name: Str = "A1",
) -> Slot {
  Slot { machine, name, product: "Cola", capacity, daily_sales, contents }
}

pub fn cola_lot(quantity: Count, days_left: Int = 365) -> Lot {
  Lot { product: "Cola", expires: day(days_left), quantity }
}

pub fn slot_of(product: Str, machine: Str, name: Str, daily_sales: DailySales) -> Slot {
  Slot { ..cola_slot(machine, 20, daily_sales, name: name), product }
}

pub fn lot_of(product: Str, quantity: Count = 99) -> Lot { Lot { ..cola_lot(quantity), product } }

// Returns, for each slot in order of name, the days left on each new item from front to back.
pub fn days_loaded(plan: Plan) -> List<List<Int>> {
  plan.refills.map(refill => refill.batches.flat_map(batch => {
    List.filled(batch.count, time.days_between(day(0), plan.lots[batch.lot].expires))
  }))
}

// A name of its own and then `rest` make a good row.
pub table FileKind | header: Str  | rest: Str {
  slots            | slots_header | "A1,Cola,10,1,0"
  stock            | stock_header | "12,2027-01-09"
  sizes            | sizes_header | "3"
}

pub fn FileKind.rows_read(self, text: Str) -> Int {
  match self {
    :slots => inputs.read_slots(text).size
    :stock => inputs.read_stock(text).size
    :sizes => inputs.read_sizes(text).size
  }
}

// Returns the line and the message that a file is refused with.
pub fn mistake_in(kind: FileKind, text: Str) -> Text {
  _ = kind.rows_read(text) catch e { return "{e.line}: {e.message}" }
  "no mistake"
}
