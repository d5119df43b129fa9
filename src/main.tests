// These tests run the real main on a simulated machine.
import server/scenarios { CommandResult, run_command, start_command, write_file }
import ./helpers { slots_header, stock_header, stray_quote }

const example_slots: [u8] = embed "../example/slots.csv"
const example_new_slots: [u8] = embed "../example/new_slots.csv"
const example_stock: [u8] = embed "../example/stock.csv"
const example_sizes: [u8] = embed "../example/sizes.csv"

// Runs `scene` with the files in example/, which are named slots, stock and sizes there.
pub fn with_tool(scene: fn()) {
  files = [("slots", example_slots), ("stock", example_stock), ("sizes", example_sizes)]
  scenarios.run(main, autostart: false, files: files, scene)
}

pub fn refused(message: Str) -> CommandResult {
  CommandResult { exit_code: 2, stderr: "totes: {message}\n" }
}

// Runs the tool on two files that have these rows below their headers.
pub fn run_on(slot_rows: [Text], stock_rows: [Text], options: Str = "") -> CommandResult {
  write_file("slots", slots_header + slot_rows.join("\n"))
  write_file("stock", stock_header + stock_rows.join("\n"))
  run_command("slots stock --date 2027-01-06 {options}")
}

test "the example in the README" with scenarios {
  expected = """
    == Gym: 25 items for 2027-01-06 ==
    Slot  Product   Count  Expires
    A1    Cola         18  2027-09-01
    A2    Sandwich      4  2027-01-08
    A2    Sandwich      3  2027-01-12
    Not full after loading:
      A1  Cola  20 of 24  out of stock

    == Library: 6 items for 2027-01-06 ==
    Slot  Product   Count  Expires
    A1    Cola          4  2027-09-01
    A2    Sandwich      2  2027-01-12
    Not full after loading:
      A1  Cola      5 of 24  out of stock
      A2  Sandwich   4 of 8  what's left would expire first
      B1  Gum       4 of 10  no sales

    """
  with_tool(() => {
    expect run_command("slots stock --date 2027-01-06") == CommandResult { stdout: expected }
  })
}

test "the delivery is today in the local time zone, unless a date is given" with scenarios {
  with_tool(() => {
    // These zones are 26 hours apart, so they never have the same date.
    for (setting, offset) in [("EAST-14", 14h), ("WEST12", -12h)] {
      date = time.date(Clock.now() + offset)
      expect run_command("TZ={setting} slots stock").stdout.contains(" for {date} ==")
    }

    expect run_command("TZ=Nowhere/Land slots stock").exit_code == 2
    expect run_command("TZ=Nowhere/Land slots stock --date 2027-01-06").exit_code == 0
  })
}

test "bad input is reported, and no list is printed" with scenarios {
  with_tool(() => {
    write_file("typo", "product,quantity,expires\nCola,5,2027-09-01\nGum,x,2028-01-01\n")
    expect run_command("slots typo")
      == refused("typo:3: quantity must be a whole number from 0 to 1000000000")
    expect run_command("stock slots") == refused("stock:1: there's no column named machine")
    expect run_command("slots gone") == refused("gone: no such file or folder")
    expect run_command("slots").exit_code == 2
    expect run_command("slots stock --date 2027-02-30").exit_code == 2
  })
}

test "an export with semicolons, only CR between lines or another encoding is refused"
    with scenarios {
  with_tool(() => {
    write_file("semicolons", "product;quantity;expires\nCola;5;2027-09-01\n")
    write_file("cr", "product,quantity,expires,note\rCola,5,2027-09-01,new\r")
    write_file("latin1", concat(["product,quantity,expires\nCaf", [0xe9], ",5,2027-09-01\n"]))
    for file in ["semicolons", "cr", "latin1"] {
      outcome = run_command("slots {file}")
      expect outcome.exit_code == 2 and outcome.stdout == ""
    }
  })
}

test "lists that can't be written end the tool with 3" with scenarios {
  with_tool(() => {
    process = start_command("slots stock")
    process.close_output()
    expect process.wait_for_exit(1m) == 3
  })
}

test "a tote's room goes to what would run out first" with scenarios {
  slot_rows: List<Text> = ["Gym,A1,Chips,10,1,2", "Gym,A2,Cola,24,4,2", "Gym,A3,Gum,10,0.5,6"]
  stock_rows: List<Text> = ["Chips,50,2027-09-01", "Cola,50,2027-09-01", "Gum,50,2027-09-01"]
  expected = """
    == Gym: 11 items for 2027-01-06, tote 11 of 11 ==
    Slot  Product  Count  Expires
    A1    Chips        1  2027-09-01
    A2    Cola        10  2027-09-01
    Not full after loading:
      A1  Chips   3 of 10  no room in the tote
      A2  Cola   12 of 24  no room in the tote
      A3  Gum     6 of 10  no room in the tote

    """
  with_tool(() => {
    expect run_on(slot_rows, stock_rows, "--tote 11") == CommandResult { stdout: expected }
  })
}

test "stock that doesn't fit one tote is there for the other machines" with scenarios {
  slot_rows: List<Text> = ["Gym,A1,Cola,24,4,0", "Gym,A2,Chips,20,4,0", "Library,A1,Cola,24,1,0"]
  stock_rows: List<Text> = ["Cola,15,2027-09-01", "Chips,50,2027-09-01"]
  expected = """
    == Gym: 12 items for 2027-01-06, tote 12 of 12 ==
    Slot  Product  Count  Expires
    A1    Cola         6  2027-09-01
    A2    Chips        6  2027-09-01
    Not full after loading:
      A1  Cola   6 of 24  no room in the tote
      A2  Chips  6 of 20  no room in the tote

    == Library: 9 items for 2027-01-06, tote 9 of 12 ==
    Slot  Product  Count  Expires
    A1    Cola         9  2027-09-01
    Not full after loading:
      A1  Cola  9 of 24  out of stock

    """
  with_tool(() => {
    expect run_on(slot_rows, stock_rows, "--tote 12") == CommandResult { stdout: expected }
  })
}

test "room that a scarce product can't fill is there for the other products" with scenarios {
  slot_rows: List<Text> = ["Gym,A1,Cola,24,4,0", "Gym,A2,Chips,10,1,0", "Pool,A1,Cola,24,4,0"]
  stock_rows: List<Text> = ["Cola,4,2027-09-01", "Chips,50,2027-09-01"]
  expected = """
    == Gym: 10 items for 2027-01-06, tote 10 of 10 ==
    Slot  Product  Count  Expires
    A1    Cola         2  2027-09-01
    A2    Chips        8  2027-09-01
    Not full after loading:
      A1  Cola   2 of 24  out of stock
      A2  Chips  8 of 10  no room in the tote

    == Pool: 2 items for 2027-01-06, tote 2 of 10 ==
    Slot  Product  Count  Expires
    A1    Cola         2  2027-09-01
    Not full after loading:
      A1  Cola  2 of 24  out of stock

    """
  with_tool(() => {
    expect run_on(slot_rows, stock_rows, "--tote 10") == CommandResult { stdout: expected }
  })
}

test "a tie for room goes to the faster seller, and then to the earlier product" with scenarios {
  slot_rows: List<Text> = [
    "Gym,A1,Cola,5,1,1",
    "Gym,A2,Mix 10,5,1,0",
    "Gym,A3,Mix 2,5,1,0",
    "Gym,A4,Tea,5,2,0",
    "Lab,A1,Cola,5,1,1",
    "Lab,A2,Cola,5,1,5",
    "Lab,B1,Tea,5,1,1",
  ]
  stock_rows: List<Text> = [
    "Cola,20,2027-09-01",
    "Mix 10,20,2027-09-01",
    "Mix 2,20,2027-09-01",
    "Tea,20,2027-09-01",
  ]
  expected = """
    == Gym: 2 items for 2027-01-06, tote 2 of 2 ==
    Slot  Product  Count  Expires
    A3    Mix 2        1  2027-09-01
    A4    Tea          1  2027-09-01
    Not full after loading:
      A1  Cola    1 of 5  no room in the tote
      A2  Mix 10  0 of 5  no room in the tote
      A3  Mix 2   1 of 5  no room in the tote
      A4  Tea     1 of 5  no room in the tote

    == Lab: 2 items for 2027-01-06, tote 2 of 2 ==
    Slot  Product  Count  Expires
    B1    Tea          2  2027-09-01
    Not full after loading:
      A1  Cola  1 of 5  no room in the tote
      B1  Tea   3 of 5  no room in the tote

    """
  with_tool(() => {
    expect run_on(slot_rows, stock_rows, "--tote 2") == CommandResult { stdout: expected }
  })
}

test "a tote's room is a whole number from 1 to a billion" with scenarios {
  with_tool(() => {
    for room in ["0", "-1", "1.5", "ten", "1,000", "1000000001", "99999999999999999999", ""] {
      outcome = run_command("slots stock --tote {room}")
      expect outcome.exit_code == 2 and outcome.stdout == "" and outcome.stderr.contains("--tote")
    }

    expect run_command("slots stock --date 2027-01-06 --tote 1").stdout.contains(", tote 1 of 1 ==")
    expect run_on(["Gym,A1,Cola,1200,9,0"], ["Cola,1200,2027-09-01"], "--tote 1000000000").stdout
      .starts_with("== Gym: 1,200 items for 2027-01-06, tote 1200 of 1000000000 ==\n")
  })
}

test "the example with sizes in the README" with scenarios {
  expected = """
    == Gym: 14 items for 2027-01-06, tote 37 of 38 ==
    Slot  Product   Count  Expires
    A1    Cola          9  2027-09-01
    A2    Sandwich      4  2027-01-08
    A2    Sandwich      1  2027-01-12
    Not full after loading:
      A1  Cola      11 of 24  no room in the tote
      A2  Sandwich    6 of 8  no room in the tote

    == Library: 13 items for 2027-01-06, tote 37 of 38 ==
    Slot  Product   Count  Expires
    A1    Cola         11  2027-09-01
    A2    Sandwich      2  2027-01-12
    Not full after loading:
      A1  Cola      12 of 24  no room in the tote
      A2  Sandwich    4 of 8  what's left would expire first
      B1  Gum        4 of 10  no sales

    """
  with_tool(() => {
    expect run_command("slots stock --date 2027-01-06 --tote 38 --sizes sizes")
      == CommandResult { stdout: expected }
  })
}

test "each item takes its product's size, and one may be too large for any tote" with scenarios {
  slot_rows: List<Text> = [
    "Gym,A1,Chips,10,1,2", "Gym,A2,Cola,24,4,2", "Gym,A3,Gum,10,0.5,6", "Gym,A4,Water,10,2,0",
    "Library,A1,Cola,24,1,24",
  ]
  stock_rows: List<Text> = [
    "Chips,50,2027-09-01", "Cola,50,2027-09-01", "Gum,50,2027-09-01", "Water,50,2027-09-01",
  ]
  expected = """
    == Gym: 7 items for 2027-01-06, tote 2000 of 2000 ==
    Slot  Product  Count  Expires
    A1    Chips        1  2027-09-01
    A2    Cola         6  2027-09-01
    Not full after loading:
      A1  Chips  3 of 10  no room in the tote
      A2  Cola   8 of 24  no room in the tote
      A3  Gum    6 of 10  no room in the tote
      A4  Water  0 of 10  no room in the tote

    == Library: 0 items for 2027-01-06, tote 0 of 2000 ==

    """
  with_tool(() => {
    write_file("sizes", "product,size\nCOLA,300\nchips,200\nGum,100\nWater,2001\nTea,250\n")
    expect run_on(slot_rows, stock_rows, "--tote 2000 --sizes sizes")
      == CommandResult { stdout: expected }
  })
}

test "a product with no size, or with two, is refused" with scenarios {
  with_tool(() => {
    command = "slots stock --tote 38 --sizes sizes"
    write_file("sizes", "product,size\nCola,3\nSandwich,2\n")
    expect run_command(command) == refused("sizes: there's no size for Gum")
    write_file("sizes", "product,size\nCola,3\nSandwich,2\ncola,3\nGum,1\n")
    expect run_command(command) == refused("sizes:4: cola is already on line 2")
    expect run_command("slots stock --tote 38 --sizes gone")
      == refused("gone: no such file or folder")
  })
}

test "the slots file's first product with no size is named, in that row's spelling" with scenarios {
  slot_rows: List<Text> = [
    "Lab,A1,Cola,5,1,0", "Lab,A2,tea,5,1,5", "Gym,A1,Gum,5,1,0", "Gym,A2,TEA,5,1,0",
  ]
  with_tool(() => {
    write_file("sizes", "product,size\nCola,3\n")
    expect run_on(slot_rows, ["Chips,5,2027-09-01"], "--tote 9 --sizes sizes")
      == refused("sizes: there's no size for tea")
    expect run_on(slot_rows[..1], ["Chips,5,2027-09-01"], "--tote 9 --sizes sizes").exit_code == 0
  })
}

test "sizes without a tote are a mistake in the command" with scenarios {
  with_tool(() => {
    outcome = run_command("slots stock --sizes sizes")
    expect outcome.exit_code == 2 and outcome.stdout == ""
    expect outcome.stderr.contains("--sizes needs --tote")
  })
}

test "the example with samples in the README" with scenarios {
  expected = """
    == Pool: 23 items for 2027-01-06 ==
    Slot  Product   Count  Expires
    A1    Cola         22  2027-09-01
    A3    Sandwich      1  2027-01-12
    Not full after loading:
      A2  Cola      0 of 24  no sample: out of stock
      A3  Sandwich   1 of 8  no sales
      B1  Gum       4 of 10  no sales

    """
  with_tool(() => {
    write_file("slots", example_new_slots)
    expect run_command("--samples slots stock --date 2027-01-06")
      == CommandResult { stdout: expected }
  })
}

test "--samples is in the help, and takes no value" with scenarios {
  with_tool(() => {
    expect run_command("--help").stdout.contains("--samples")
    for option in ["--samples 2", "--samples=2"] {
      outcome = run_command("slots stock {option}")
      expect outcome.exit_code == 2 and outcome.stdout == ""
    }
  })
}

test "ditto marks that would swallow a slot are refused" with scenarios {
  slots_file = """
    machine,slot,product,capacity,daily_sales,contents,notes
    Gym,A1,Cola,10,1,0,new door
    Gym,A2,Cola,10,1,0,"
    Lab,A1,Cola,10,1,0,"
    Pool,A1,Cola,10,1,0,

    """
  with_tool(() => {
    write_file("slots", slots_file)
    expect run_command("slots stock --date 2027-01-06") == refused("slots:3: {stray_quote}")
  })
}

test "ditto marks that would give stock the next row's date are refused" with scenarios {
  stock_file = """
    product,note,quantity,expires
    Salad,chilled,3,2027-01-09
    Wrap,",2,2027-01-08
    Juice,",50,2027-09-01

    """
  with_tool(() => {
    write_file("slots", "machine,slot,product,capacity,daily_sales,contents\nGym,A1,Wrap,8,1,0\n")
    write_file("stock", stock_file)
    expect run_command("slots stock --date 2027-01-06") == refused("stock:3: {stray_quote}")
  })
}

test "a note may have several lines or many commas, if it couldn't hide a row" with scenarios {
  slots_file = """
    machine,slot,product,capacity,daily_sales,contents,notes
    Gym,A1,Cola,10,1,4,"Open Mon, Tue, Wed, Thu, Fri.
    Ring first, then wait."
    Lab,A1,Cola,10,1,7,"Open Mon, Tue, Wed, Thu, Fri, Sat, Sun"

    """
  stock_file = """
    product,note,quantity,expires
    Cola,"Bay 1, top
    Bay 2, floor",99,2027-09-01

    """
  expected = """
    == Gym: 6 items for 2027-01-06 ==
    Slot  Product  Count  Expires
    A1    Cola         6  2027-09-01

    == Lab: 3 items for 2027-01-06 ==
    Slot  Product  Count  Expires
    A1    Cola         3  2027-09-01

    """
  with_tool(() => {
    write_file("slots", slots_file)
    write_file("stock", stock_file)
    expect run_command("slots stock --date 2027-01-06") == CommandResult { stdout: expected }
  })
}

test "a slots file with only its header is refused, but not such a stock file" with scenarios {
  empty_rows: List<Text> = [each("", ",,,,,\n", "\r\n , \n\u{200b}\n")]
  with_tool(() => {
    expect run_on(empty_rows, ["Cola,15,2027-09-01"]) == refused("slots: the file has no slots")
    expect run_on(["Gym,A1,Cola,5,1,5"], empty_rows)
      == CommandResult { stdout: "== Gym: 0 items for 2027-01-06 ==\n" }
  })
}
