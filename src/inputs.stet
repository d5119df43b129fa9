// Reads the slots, stock and sizes files. Each is CSV, with its columns named in the first row.
import csv
import time { Date }
import ./names { as_seen, caseless }
import ./plans { Lot }
import ./slots { Count, DailySales, Millionths, Slot }
import ./totes { Room }

// A mistake in a file, which stops the run: a list made from part of a route wouldn't be fair.
pub data Mistake { line: Int, message: Text }

// Reads a file with the columns machine, slot, product, capacity, daily_sales and contents.
pub fn read_slots(text: Str) -> List<Slot> {
  // No slot is listed twice, in any capitals, so none can be filled twice.
  claim if succeeds { slots.are_listed_once(result) }

  var found = List<Slot>(), first_lines = Map<(Text, Text), Int>()
  columns = ["machine", "slot", "product", "capacity", "daily_sales", "contents"]
  each_row(text, columns, row => {
    invariant every slot in found {
      first_lines.has((caseless(slot.machine), caseless(slot.name)))
    }

    slot = row.slot()
    place = (caseless(slot.machine), caseless(slot.name))
    if first_lines.put(place, row.line) is some(first_line) {
      fail row.mistake("slot {slot.name} of {slot.machine} is already on line {first_line}")
    }

    found.push(slot)
  })

  found
}

// Reads a file with the columns product, quantity and expires. Rows that have the same product, in
// any capitals, and the same date make one lot.
pub fn read_stock(text: Str) -> List<Lot> {
  var lots = Map<(Text, Date), Lot>()
  each_row(text, ["product", "quantity", "expires"], row => {
    product = row.name("product")
    expires = row.date("expires")
    key = (caseless(product), expires)
    edit lot = lots.get_or_insert(key, Lot { product, expires, quantity: 0 })
    lot.quantity = Count.of(lot.quantity + row.count("quantity"))
      else fail row.mistake("the rows of {product} that expire {expires} add up to over a billion")
  })

  lots.values()
}

// Reads a file with the columns product and size. Returns the sizes by `caseless` product.
pub fn read_sizes(text: Str) -> Map<Text, Room> {
  var sizes = Map<Text, Room>(), first_lines = Map<Text, Int>()
  each_row(text, ["product", "size"], row => {
    (product, size) = (row.name("product"), row.room("size"))
    if first_lines.put(caseless(product), row.line) is some(first_line) {
      fail row.mistake("{product} is already on line {first_line}")
    }

    sizes[caseless(product)] = size
  })

  sizes
}

data Row { line: Int, cells: Map<Text, Text> }

// Passes each row's cells in `columns` to `handle`. Other columns and empty rows are ignored.
fn each_row(text: Str, columns: [Str], handle: fn(Row) fails Mistake) {
  {
    // A `named_reader` would refuse an empty row that has too few or too many cells.
    var reader = csv.reader(text, ',')
    names = read_header(edit reader, columns)
    while next_filled_row(edit reader) {
      refuse_hidden_rows(reader, names.size)
      if reader.row.size != names.size {
        fail csv.ParseError { line: reader.line, kind: :wrong_cell_count }
      }

      cells = Map.of(columns, column => {
        (copy column, as_seen(reader.row[names.find(column) else panic("the header has it")]))
      })

      handle(Row { line: reader.line, cells })
    }
  } catch csv.ParseError(e) {
    fail Mistake { line: e.line, message: "{e.kind.message()}" }
  }
}

// Returns the names of all of the file's columns, which have to include each of `columns` once.
fn read_header(edit reader: csv.Reader, columns: [Str]) -> List<Text> {
  var names = List<Text>()
  if next_filled_row(edit reader) { names = reader.row.map(name => as_seen(name).lower_ascii()) }
  refuse_hidden_rows(reader, names.size)
  if columns.any(column => names.count(name => name == column) > 1) {
    fail csv.ParseError { line: reader.line, kind: :duplicate_column }
  }

  for column in columns {
    if not names.has(column) {
      fail Mistake { line: reader.line, message: "there's no column named {column}" }
    }
  }

  names
}

// Two stray quotes, such as ditto marks, make one cell of all that's between them. If they're in
// the same column, the merged row still has the right number of cells.
fn refuse_hidden_rows(reader: csv.Reader, column_count: Size) {
  for cell in reader.row {
    if (cell.has('\n') or cell.has('\r')) and cell.count(",") >= column_count - 1 {
      fail Mistake {
        line: reader.line,
        message: "a cell runs over several lines and may hide a row, so look for a stray quote",
      }
    }
  }
}

fn next_filled_row(edit reader: csv.Reader) -> Bool {
  while reader.next() {
    if not reader.row.all(cell => as_seen(cell).is_empty()) { return true }
  }

  false
}

fn Row.slot(self) -> Slot {
  (machine, name, product) = (@name("machine"), @name("slot"), @name("product"))
  (capacity, contents) = (@count("capacity"), @count("contents"))
  if contents > capacity {
    fail @mistake("contents of {contents} exceed capacity of {capacity}")
  }

  Slot { machine, name, product, capacity, daily_sales: @daily_sales(), contents }
}

fn Row.name(self, column: Str) -> Text {
  name = @cell(column)
  if name.is_empty() { fail @mistake("{column} is blank") }

  // Such a character could hide or forge a line of a packing list.
  if name.chars.any(c => c.is_unsafe_to_print()) {
    fail @mistake("{column} has a line break or another control character")
  }

  name
}

fn Row.count(self, column: Str) -> Count {
  if @cell(column).to_int() is some(number) and Count.of(number) is some(count) { return count }
  fail @mistake("{column} must be a whole number from 0 to 1000000000")
}

fn Row.room(self, column: Str) -> Room {
  if @cell(column).to_int() is some(number) and Room.of(number) is some(room) { return room }
  fail @mistake("{column} must be a whole number from 1 to 1000000000")
}

fn Row.date(self, column: Str) -> Date {
  Date.parse(@cell(column)) else fail @mistake("{column} must be a date such as 2027-03-31")
}

fn Row.daily_sales(self) -> DailySales {
  parse_daily_sales(@cell("daily_sales"))
    else fail @mistake("daily_sales must be a number from 0 to 1000000, such as 2.5")
}

// A spreadsheet's average can have any number of places. Those after the sixth are dropped, which
// can only lengthen a wait, and so never lets a stale item through.
fn parse_daily_sales(text: Str) -> DailySales? {
  (whole, after_point) = text.cut('.')
  places = after_point else ""
  if not (whole + places).bytes.all(byte => byte.is_digit()) { return none }
  DailySales.of(try Millionths.read("{whole}.{places.first_bytes(6)}"))
}

fn Row.cell(self, column: Str) -> Str { @cells.get(column) else panic("`each_row` was given it") }

fn Row.mistake(self, take message: Text) -> Mistake { Mistake { line: @line, message } }
