// Reading the three files. See also names.tests and stray_quotes.tests.
import server/scenarios { CommandResult, run_command, write_file }
import ./helpers {
  cola_lot, cola_slot, day, mistake_in, sizes_header, slots_header, stock_header, stray_quote,
}
import ./main { refused, run_on, with_tool }

// The layout of a file.

test "each column goes to its own field" {
  expect read_slots(slots_header + "Gym,A1,Cola,10,2.5,3") == [cola_slot("Gym", 10, 2.5, 3)]
  expect read_stock(stock_header + "Cola,12,2027-01-09") == [cola_lot(12, 3)]
  expect read_slots(slots_header).is_empty() and read_stock(stock_header).is_empty()
}

test "a spreadsheet's export is read" {
  text = "\u{feff}Contents, Daily_Sales,Capacity,Product,Slot,Machine,Price\r\n"
    + "3, 0.428571428571429 ,10,Cola\u{a0},A1,\"Gym, upstairs\",1.50\r\n,,,,,,\r\n\r\n"
  expect read_slots(text) == [cola_slot("Gym, upstairs", 10, 0.428571, 3)]
}

test "a spreadsheet's marks, spaces and accents are evened out in every column" with scenarios {
  slots_file = "\u{feff}Contents,Daily_Sales,Capacity,Product,Slot,Machine,Price\r\n"
    + "1, 0.428571428571429 ,8,E\u{301}clair\u{a0},A1\u{200b},Café,1.50\r\n,,,,,,\r\n"
  stock_file = "expires,product,quantity\r\n"
    + "2027\u{2011}01\u{2011}13,Éclair,3\r\n2027\u{2013}01\u{2013}20,éclair,9\r\n"
  expected = """
    == Café: 5 items for 2027-01-06 ==
    Slot  Product  Count  Expires
    A1    Éclair       2  2027-01-13
    A1    Éclair       3  2027-01-20
    Not full after loading:
      A1  Éclair  6 of 8  what's left would expire first

    """
  with_tool(() => {
    write_file("slots", slots_file)
    write_file("stock", stock_file)
    expect run_command("slots stock --date 2027-01-06") == CommandResult { stdout: expected }
  })
}

test "an empty row is skipped, however many cells it has and wherever it is" {
  empty = each("\n", "  \n", ",\n", ",,\n", " , ,,,,,,\n")
  expect read_stock("{empty}{stock_header}{empty}Cola,12,2027-01-09\n{empty}") == [cola_lot(12, 3)]
  expect mistake_in(:stock, stock_header + "{empty}Cola,12")
    == "3: a row has a different number of cells than the header"
}

test "a mistake's line number counts the empty lines above it" with scenarios {
  with_tool(() => {
    expect run_on(["Gym,A1,Cola,10,1,0", "", "Gym,A2,Cola,10,1,11"], ["Cola,9,2027-09-01"])
      == refused("slots:4: contents of 11 exceed capacity of 10")
  })
}

test "a column is found if its name ends in a no-break space" {
  expect read_stock("product\u{a0},quantity,expires\nCola,12,2027-01-09") == [cola_lot(12, 3)]
}

test "a column that's read can't be there twice" {
  expect read_stock("product,quantity,expires,{each("quantity", " Quantity")}") fails Mistake {
    line: 1,
    message: "two columns have the same name",
  }
}

test "other columns are ignored, even if they have the same name or none" {
  header = each("product,Note,quantity,expires,Note", "product,,quantity,expires,")
  expect read_stock("{header}\nCola,a,12,2027-01-09,b") == [cola_lot(12, 3)]
}

// There are few names, so that they repeat.
table OtherColumn | heading: Str {
  blank           | ""
  note            | "note"
  capital         | " Note"
  similar         | "quantity sold"
  of_slots        | "capacity"
}

// The one exception is a cell that could hide a row, which is refused.
test "no other columns change what's read" (others: List<(OtherColumn, u8, Text)>) {
  var header: List<Text> = ["product", "quantity", "expires"]
  var row: List<Text> = ["Cola", "12", "2027-01-09"]
  ending = each("", ",,,,", ",,,,\n")
  for (column, position, cell) in others {
    at = Int(position) % (header.size + 1)
    header.insert(at, column.heading)
    row.insert(at, cell + ending)
  }

  var file = csv.Writer.for_programs(',')
  file.write_row(header)
  file.write_row(row)
  text = file.take_text()
  broken_cells = row.filter(cell => cell.find_in(ascii_set("\r\n")) is not none)
  if broken_cells.any(cell => cell.split(',').count() >= row.size) {
    expect mistake_in(:stock, text) == "2: {stray_quote}"
  } else {
    expect read_stock(text) == [cola_lot(12, 3)]
  }
}

test "a file that's empty, of the other kind or not CSV is refused" {
  expect read_slots(each("", stock_header)) fails Mistake {
    line: 1,
    message: "there's no column named machine",
  }

  expect mistake_in(:stock, stock_header + "Cola,1,2027-01-09\n\"Cola,1")
    == "3: a quote isn't closed"
  expect mistake_in(:stock, stock_header + "Cola,1,200,2027-01-09").starts_with("2: ")
}

test "an export with semicolons, only CR between lines or another encoding is refused"
    with scenarios {
  with_tool(() => {
    write_file("semicolons", "product;quantity;expires\nCola;5;2027-09-01\n")
    write_file("cr", "product,quantity,expires,note\rCola,5,2027-09-01,new\r")
    write_file("latin1", concat(["product,quantity,expires\nCaf", [0xe9], ",5,2027-09-01\n"]))
    for file in ["semicolons", "cr", "latin1"] {
      outcome = run_command("slots {file}")
      expect outcome.exit_code == 2 and outcome.stdout == ""
    }
  })
}

test "a slots file with only its header is refused, but not such a stock file" with scenarios {
  empty_rows: List<Text> = [each("", ",,,,,\n", "\r\n , \n\u{200b}\n")]
  with_tool(() => {
    expect run_on(empty_rows, ["Cola,15,2027-09-01"]) == refused("slots: the file has no slots")
    expect run_on(["Gym,A1,Cola,5,1,5"], empty_rows)
      == CommandResult { stdout: "== Gym: 0 items for 2027-01-06 ==\n" }
  })
}

test "a damaged file is read or refused, with no panic" (position: u16, new_char: Char?) {
  var chars = "{slots_header}\"Gym, 2\",A1,Cola,10,2.5,3\nLab,A1,Cola,8,.5,0\n".char_list()
  at = Int(position) % chars.size
  if new_char is some(c) { chars[at] = c } else { chars.truncate(at) }
  found = read_slots(chars.map(c => "{c}").join("")) catch e {
    expect 1 <= e.line <= 4
    return
  }

  expect found.size <= 2
}

// Numbers and dates.

test "daily sales are read to the millionth, and the rest is dropped" (millionths: u32, rest: u8) {
  text = "{millionths / 1_000_000}.{(millionths % 1_000_000).zero_pad(6)}"
  expect parse_daily_sales(each(text, "{text}{rest}")) == Millionths.units(millionths)
}

test "daily sales are rounded down" {
  expect parse_daily_sales("0.9999999") == 0.999999
  expect parse_daily_sales(each("2", "2.", "02.0")) == 2
  expect parse_daily_sales(".5") == 0.5
}

test "the largest counts and sales are accepted" {
  expect read_slots(slots_header + "Gym,A1,Cola,1000000000,1000000,1000000000")
    == [cola_slot("Gym", 1_000_000_000, 1_000_000, 1_000_000_000)]
  expect read_stock(stock_header + "Cola,1000000000,2027-01-09") == [cola_lot(1_000_000_000, 3)]
}

test "a number that's malformed or out of range is refused" {
  sales = each("", ".", "-1", "-0.0000001", "1.0000000x", "1.0000000e3", "NaN", "1000001", "1.2.3")
  expect mistake_in(:slots, slots_header + "Gym,A1,Cola,10,{sales},3")
    == "2: daily_sales must be a number from 0 to 1000000, such as 2.5"
}

test "a count that's malformed or out of range is refused" {
  count = each("", "-1", "1.5", "ten", "1000000001", "99999999999999999999")
  rule = "must be a whole number from 0 to 1000000000"
  expect mistake_in(:slots, slots_header + "Gym,A1,Cola,{count},1,0") == "2: capacity {rule}"
  expect mistake_in(:slots, slots_header + "Gym,A1,Cola,10,1,{count}") == "2: contents {rule}"
  expect mistake_in(:stock, stock_header + "Cola,{count},2027-01-09") == "2: quantity {rule}"
}

test "a date that's missing or unclear is refused" {
  date = each("", "2027-02-30", "1/9/2027", "27-01-09", "2027-01-091")
  expect mistake_in(:stock, stock_header + "Cola,1,{date}")
    == "2: expires must be a date such as 2027-03-31"
}

// The rows of each kind of file.

test "a slot that's overfull, unnamed or listed twice is refused" {
  expect mistake_in(:slots, slots_header + "Gym,A1,Cola,10,1,11")
    == "2: contents of 11 exceed capacity of 10"
  expect mistake_in(:slots, slots_header + "Gym, ,Cola,10,1,0") == "2: slot is blank"
  expect mistake_in(:slots, slots_header + "\"Gym\nB\",A1,Cola,10,1,0")
    == "2: machine has a line break or another control character"
  expect mistake_in(
    :slots,
    slots_header + "Gym,A1,Cola,9,1,0\nLab,A1,Cola,9,1,0\n\nGym,A1,Chips,9,1,0",
  ) == "5: slot A1 of Gym is already on line 2"
}

test "rows of one product and date are added up" {
  rows = "Cola,2,2027-01-09\nCola,5,2027-01-10\nChips,1,2027-01-09\nCola,4,2027-01-09"
  expect read_stock(stock_header + rows)
    == [cola_lot(6, 3), cola_lot(5, 4), Lot { ..cola_lot(1, 3), product: "Chips" }]
  expect mistake_in(:stock, stock_header + "Cola,1000000000,2027-01-09\nCola,1,2027-01-09")
    == "3: the rows of Cola that expire 2027-01-09 add up to over a billion"
}

type Product = cola | chips
type DaysLeft = Int where 0 <= it <= 2

test "each lot has the sum of its rows, in any order" (rows: List<(Product, DaysLeft, u16)>) {
  lines = rows.map(((product, days, quantity)) => "{product.name},{quantity},{day(days)}\n")
  lots = read_stock(stock_header + lines.join(""))
  expect lots.size == Set.of(rows.map(row => (row.0, row.1))).size
  for (product, days, _) in rows {
    quantity = rows.filter(row => row.0 == product and row.1 == days).sum(row => Int(row.2))
    expect lots.has(Lot { product: product.name, expires: day(days), quantity })
  }
}

test "sizes are read like the other files" {
  text =
    "\u{feff}Note, Size ,Product\r\n,,\r\nx, 1 ,Diet\u{a0} Cola\r\ny,1000000000,E\u{301}CLAIR\r\n"
  expect read_sizes(text)
    == Map.of_pairs([(caseless("diet cola"), 1), (caseless("éclair"), 1_000_000_000)])
  expect read_sizes(stock_header) fails Mistake { line: 1, message: "there's no column named size" }
  expect mistake_in(:sizes, sizes_header + " ,3") == "2: product is blank"
}

test "a size that's malformed or out of range is refused" {
  size = each("", "0", "-1", "1.5", "ten", "1000000001", "99999999999999999999")
  expect mistake_in(:sizes, sizes_header + "Cola,{size}")
    == "2: size must be a whole number from 1 to 1000000000"
}

test "a product's second size is refused, even if it's the same" {
  (again, shown) = each(("Café", "Café"), ("CAFÉ", "CAFÉ"), (" Cafe\u{301}", "Café"))
  expect mistake_in(:sizes, sizes_header + "Café,3\nCafe,3\n\n{again},3")
    == "5: {shown} is already on line 2"
}
