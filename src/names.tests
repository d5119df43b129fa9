// Which names are one name, and their order: alone, as they're read, and in the printed lists.
import server/scenarios { CommandResult }
import ./helpers { cola_lot, cola_slot, mistake_in, sizes_header, slots_header, stock_header }
import ./inputs { read_sizes, read_slots, read_stock }
import ./main { refused, run_on, with_tool }
import ./plans { Lot }
import ./slots { Slot }

// Capitals don't count.

test "capitals don't count, in any alphabet" {
  (a, b) = each(
    ("Diet Cola", "dIET cOLA"),
    ("Éclair", "éCLAIR"),
    ("Квас", "КВАС"),
    ("χυμός", "ΧΥΜΌΣ"),
    ("Süß", "SÜẞ"),
    ("ǰ", "J\u{30c}"),
    ("ᾳ", "ᾼ"),
  )
  expect caseless(a) == caseless(b)
}

test "each letter matches its capital and its small form, with or without an accent" {
  accent = each("", "\u{301}", "\u{307}", "\u{30c}", "\u{342}", "\u{345}")
  ranges = unicode.category_ranges(each("Lu", "Ll", "Lt")) else panic("that's a category")
  for range in ranges.chunks(2) {
    for code in range[0]..=range[1] {
      letter = Char.of(u32(code)) else panic("that's a letter")
      keys = [letter, unicode.upper_char(letter), unicode.lower_char(letter)].map(
        c => caseless(unicode.nfc("{c}{accent}"))
      )

      // Turkish pairs these two with I and i, which other languages pair with each other.
      expect Set.of(keys).size == if letter is 'ı' | 'İ' { 2 } else { 1 }
    }
  }
}

test "names that differ only by capitals are the same slot" {
  (machine, slot) = each(("m2", "A1"), ("M2", "a1"), ("m2", "a1"))
  expect mistake_in(:slots, slots_header + "M2,A1,Cola,9,1,0\n{machine},{slot},Cola,9,1,0")
    == "3: slot {slot} of {machine} is already on line 2"
}

test "the limit of a billion covers a product's rows in any capitals" {
  expect read_stock(stock_header + "Cola,999999999,2027-01-09\ncola,1,2027-01-09")
    == [cola_lot(1_000_000_000, 3)]
  expect mistake_in(:stock, stock_header + "COLA,1000000000,2027-01-09\ncola,1,2027-01-09")
    == "3: the rows of cola that expire 2027-01-09 add up to over a billion"
}

test "a slot that's listed again with other capitals is refused, in that spelling" with scenarios {
  with_tool(() => {
    expect run_on(["Gym,A1,Cola,10,2,0", "Gym,a1,Cola,10,2,0"], ["Cola,50,2027-09-01"])
      == refused("slots:3: slot a1 of Gym is already on line 2")
    expect run_on(["Café,A1,Cola,10,2,0", "CAFÉ,A1,Gum,10,2,0"], ["Cola,50,2027-09-01"])
      == refused("slots:3: slot A1 of CAFÉ is already on line 2")
  })
}

test "a machine has one list and one share, whatever capitals its rows use" with scenarios {
  expected = """
    == Gym: 0 items for 2027-01-06 ==
    Not full after loading:
      A2  Cola  0 of 10  out of stock

    == Lab: 4 items for 2027-01-06 ==
    Slot  Product  Count  Expires
    A1    Cola         4  2027-09-01
    Not full after loading:
      A1  Cola  4 of 10  out of stock

    """
  slot_rows: List<Text> = ["Gym,A1,Cola,10,1,10", "gym,A2,Cola,10,1,0", "Lab,A1,Cola,10,1,0"]
  with_tool(() => {
    expect run_on(slot_rows, ["Cola,4,2027-09-01"]) == CommandResult { stdout: expected }
  })
}

test "stock is used whatever its capitals" with scenarios {
  slot_rows: List<Text> = ["Gym,A1,Cola,10,2,0"]
  stock_rows: List<Text> = ["Cola,4,2027-09-01", "cola,50,2027-09-01"]
  expected = """
    == Gym: 10 items for 2027-01-06 ==
    Slot  Product  Count  Expires
    A1    Cola        10  2027-09-01

    """
  with_tool(() => {
    expect run_on(slot_rows, stock_rows) == CommandResult { stdout: expected }
  })
}

// Nor do spaces, invisible characters or the way that an accent is typed.

test "a slot is still listed twice if its names only look the same" {
  again = each("Cafe\u{301},A1", "Café,A1\u{200b}")
  expect mistake_in(:slots, slots_header + "Café,A1,Cola,9,1,0\n{again},Cola,9,1,0")
    == "3: slot A1 of Café is already on line 2"
}

test "stock rows are added up if their products only look the same" {
  rows = "Diet Cola,2,2027-01-09\nDiet\u{a0}Cola,50,2027-01-09"
  expect read_stock(stock_header + rows) == [Lot { ..cola_lot(52, 3), product: "Diet Cola" }]
}

test "a name that shows nothing is blank" {
  expect mistake_in(:slots, slots_header + "\u{200b},A1,Cola,9,1,0") == "2: machine is blank"
}

test "a line break or a change of direction is refused in a name that has accents too" {
  unsafe = each("\t", "\u{85}", "\u{2028}", "\u{200e}", "\u{202e}")
  expect mistake_in(:slots, slots_header + "Café{unsafe}2,A1,Cola,9,1,0")
    == "2: machine has a line break or another control character"
}

// These have a space in and around every kind of cell, and an empty row.
const spaced_slots = " machine ,slot,product,capacity,daily_sales,contents\n , \n"
  + "Main Hall, A 1 ,Café au lait, 10 , 2.5 , 3 \n"

const spaced_stock = "product, quantity ,expires\n , \n Café au lait , 12 , 2027-01-09 \n"

fn expect_no_change(rewrite: fn(Str) -> Text) {
  slot = Slot { ..cola_slot("Main Hall", 10, 2.5, 3, "A 1"), product: "Café au lait" }
  expect read_slots(rewrite(spaced_slots)) == [slot]
  expect read_stock(rewrite(spaced_stock)) == [Lot { ..cola_lot(12, 3), product: "Café au lait" }]
}

// Returns all of Unicode's characters with this property, except those that a name is refused for.
fn chars_with(property: Str) -> List<Char> {
  ranges = unicode.property_ranges(property) else panic("that's a property")
  var found = List<Char>()
  for range in ranges.chunks(2) {
    for code in range[0]..=range[1] {
      if Char.of(u32(code)) is some(c) and not c.is_unsafe_to_print() { found.push(c) }
    }
  }

  expect found.size > 0
  found
}

test "an invisible character changes nothing, wherever it is" {
  for invisible in chars_with("Default_Ignorable_Code_Point") {
    expect_no_change(text => unicode.nfd(text).char_list().map(c => "{c}{invisible}").join(""))
  }
}

test "every kind of space is read as a plain one" {
  for space in chars_with("Space_Separator") {
    expect_no_change(text => text.replace(" ", "{space}"))
  }
}

table Gap    | typed: Str {
  space      | " "
  no_break   | "\u{a0}"
  wide       | "\u{3000}"
  zero_width | "\u{200b}"
}

test "any run of spaces is read as one, even with invisible characters in it" (more: List<Gap>) {
  run = each(more.map(gap => gap.typed).join(""), " ".repeat(more.size))
  expect_no_change(text => text.replace(" ", " {run}"))
}

test "a letter is the same whether its accent is joined to it or not, but not without it" {
  for letter in chars_with(each("Latin", "Greek", "Cyrillic", "Hangul", "Katakana")) {
    parts = unicode.nfd("{letter}")
    if parts.char_count() == 1 { continue }
    names: List<Text> = ["{letter}", parts, "{parts.char_list()[0]}"]
    lots = read_stock(stock_header + names.map(name => "{name},1,2027-01-09\n").join(""))
    expect lots.map(lot => Int(lot.quantity)) == [2, 1]
  }
}

test "several spaces in a name count as one, and print as one" with scenarios {
  slot_rows: List<Text> = ["Gym,A1,Diet  Cola,10,2,0", "Gym,A2,Wrap,6,1,3"]
  stock_rows: List<Text> = [
    "Diet Cola,4,2027-09-01",
    "DIET   COLA,50,2027-09-01",
    "WRAP,9,2027-01-08",
  ]
  expected = """
    == Gym: 10 items for 2027-01-06 ==
    Slot  Product    Count  Expires
    A1    Diet Cola     10  2027-09-01
    Not full after loading:
      A2  Wrap  3 of 6  what's left would expire first

    """
  with_tool(() => {
    expect run_on(slot_rows, stock_rows) == CommandResult { stdout: expected }
  })
}

// Nor does the kind of apostrophe or hyphen.

table Mark        | typed: Str | plain: Str {
  apostrophe      | "'"        | "'"
  left_quote      | "\u{2018}" | "'"
  right_quote     | "\u{2019}" | "'"
  minus           | "-"        | "-"
  hyphen          | "\u{2010}" | "-"
  no_break_hyphen | "\u{2011}" | "-"
  en_dash         | "\u{2013}" | "-"
  letter          | "é"        | "é"
}

test "every name in every file is read with plain apostrophes and hyphens" (marks: List<Mark>) {
  all_marks = marks + [each(Mark.all)]
  typed = all_marks.map(mark => mark.typed).join("")
  plain = all_marks.map(mark => mark.plain).join("")
  expect read_slots(slots_header + "{typed},{typed},{typed},9,1,0")
    == [Slot { ..cola_slot(plain, 9, 1, name: plain), product: plain }]
  expect read_stock(stock_header + "{typed},2,2027-01-09\n{plain},50,2027-01-09")
    == [Lot { ..cola_lot(52, 3), product: plain }]
  expect read_sizes(sizes_header + "{typed},3") == Map.of_pairs([(caseless(plain), 3)])
}

test "a row's hyphens can all be swapped, even those in its date" {
  hyphen = each("\u{2010}", "\u{2011}", "\u{2013}")
  expect_no_change(text => text.replace("-", hyphen))
}

test "a name is the same with any apostrophe or hyphen, and has the plain one" with scenarios {
  slot_rows: List<Text> = ["Joe’s,A1,Lay's,10,2,0", "Joe's,A\u{2010}2,Coca\u{2011}Cola,6,1,0"]
  stock_rows: List<Text> = [
    "Lay's,2,2027-09-01",
    "Lay’s,5,2027-09-01",
    "LAY‘S,50,2027-09-01",
    "Coca-Cola,2,2027-09-01",
    "Coca\u{2013}Cola,3,2027-09-01",
  ]
  expected = """
    == Joe's: 15 items for 2027-01-06 ==
    Slot  Product    Count  Expires
    A1    Lay's         10  2027-09-01
    A-2   Coca-Cola      5  2027-09-01
    Not full after loading:
      A-2  Coca-Cola  5 of 6  out of stock

    """
  with_tool(() => {
    expect run_on(slot_rows, stock_rows) == CommandResult { stdout: expected }
  })
}

test "a slot that's listed again with another apostrophe is refused" with scenarios {
  with_tool(() => {
    expect run_on(["Joe's,A1,Cola,10,2,0", "Joe’s,A1,Cola,10,2,0"], ["Cola,50,2027-09-01"])
      == refused("slots:3: slot A1 of Joe's is already on line 2")
  })
}

// Any other difference does.

test "any other difference makes two names" {
  (a, b) = each(
    ("A1", "A01"),
    ("Cafe", "Café"),
    ("Diet Cola", "DietCola"),
    ("ß", "ss"),
    ("ß", "SS"),
    ("ﬁ", "fi"),
    ("ᾳ", "αι"),
    ("ı", "i"),
    ("İ", "I"),
    ("A2", "A²"),
  )
  expect caseless(a) != caseless(b)
}

test "names that differ only by zeros are different slots" {
  rows = "M2,A1,Cola,9,1,0\nM02,A1,Cola,9,1,0\nM2,A01,Cola,9,1,0"
  expect read_slots(slots_header + rows).map(slot => "{slot.machine} {slot.name}").join(",")
    == "M2 A1,M02 A1,M2 A01"
}

test "other look-alikes are still two names" {
  (a, b) =
    each(("A", "\u{410}"), ("'", "`"), ("'", "\u{2bc}"), ("-", "\u{2012}"), ("-", "\u{2014}"))
  expect read_stock(stock_header + "{a},1,2027-01-09\n{b},1,2027-01-09").size == 2
}

test "names that differ by more than capitals are still two" with scenarios {
  slot_rows: List<Text> = ["Gym,A1,Café,4,1,0", "Gym,A01,Cafe,4,1,0", "Gym,A2,Süßes,4,1,0"]
  stock_rows: List<Text> = ["CAFÉ,20,2027-09-01", "SÜSSES,20,2027-09-01"]
  expected = """
    == Gym: 4 items for 2027-01-06 ==
    Slot  Product  Count  Expires
    A1    Café         4  2027-09-01
    Not full after loading:
      A01  Cafe   0 of 4  not in the stock file
      A2   Süßes  0 of 4  not in the stock file

    """
  with_tool(() => {
    expect run_on(slot_rows, stock_rows) == CommandResult { stdout: expected }
  })
}

// Names have one order.

test "names are sorted as people count" {
  sorted: List<Text> = [
    "9", "10", "A", "A1", "A02", "A2", "a3", "A10", "A10b", "B1", "Café 2", "Café 11",
  ]
  expect sorted.reversed().sorted_by(name => sort_key(name)) == sorted
}

test "of two different names, just one comes first" (a: Text, b: Text) {
  expect (sort_key(a) < sort_key(b) or sort_key(b) < sort_key(a)) == (a != b)
}
