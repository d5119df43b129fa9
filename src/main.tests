// The README's examples, the command line and the exit codes. These tests run the real main on a
// simulated machine, and the other test files borrow the `pub` helpers to do the same.
import server/scenarios { CommandResult, run_command, start_command, write_file }
import ./helpers { slots_header, stock_header }

const example_slots: [u8] = embed "../example/slots.csv"
const example_pool_slots: [u8] = embed "../example/pool_slots.csv"
const example_stock: [u8] = embed "../example/stock.csv"
const example_sizes: [u8] = embed "../example/sizes.csv"

// Runs `scene` with the files in example/, which are named slots, stock and sizes there.
pub fn with_tool(scene: fn()) {
  files = [("slots", example_slots), ("stock", example_stock), ("sizes", example_sizes)]
  scenarios.run(main, autostart: false, files: files, scene)
}

pub fn refused(message: Str) -> CommandResult {
  CommandResult { exit_code: 2, stderr: "totes: {message}\n" }
}

// Runs the tool on two files that have these rows below their headers.
pub fn run_on(slot_rows: [Text], stock_rows: [Text], options: Str = "") -> CommandResult {
  write_file("slots", slots_header + slot_rows.join("\n"))
  write_file("stock", stock_header + stock_rows.join("\n"))
  run_command("slots stock --date 2027-01-06 {options}")
}

test "the example in the README" with scenarios {
  expected = """
    == Gym: 25 items for 2027-01-06 ==
    Slot  Product   Count  Expires
    A1    Cola         18  2027-09-01
    A2    Sandwich      4  2027-01-08
    A2    Sandwich      3  2027-01-12
    Not full after loading:
      A1  Cola  20 of 24  out of stock

    == Library: 6 items for 2027-01-06 ==
    Slot  Product   Count  Expires
    A1    Cola          4  2027-09-01
    A2    Sandwich      2  2027-01-12
    Not full after loading:
      A1  Cola      5 of 24  out of stock
      A2  Sandwich   4 of 8  what's left would expire first
      B1  Gum       4 of 10  no sales

    """
  with_tool(() => {
    expect run_command("slots stock --date 2027-01-06") == CommandResult { stdout: expected }
  })
}

test "the example with sizes in the README" with scenarios {
  expected = """
    == Gym: 14 items for 2027-01-06, tote 37 of 38 ==
    Slot  Product   Count  Expires
    A1    Cola          9  2027-09-01
    A2    Sandwich      4  2027-01-08
    A2    Sandwich      1  2027-01-12
    Not full after loading:
      A1  Cola      11 of 24  no room in the tote
      A2  Sandwich    6 of 8  no room in the tote

    == Library: 13 items for 2027-01-06, tote 37 of 38 ==
    Slot  Product   Count  Expires
    A1    Cola         11  2027-09-01
    A2    Sandwich      2  2027-01-12
    Not full after loading:
      A1  Cola      12 of 24  no room in the tote
      A2  Sandwich    4 of 8  what's left would expire first
      B1  Gum        4 of 10  no sales

    """
  with_tool(() => {
    expect run_command("slots stock --date 2027-01-06 --tote 38 --sizes sizes")
      == CommandResult { stdout: expected }
  })
}

test "the example with samples in the README" with scenarios {
  expected = """
    == Pool: 23 items for 2027-01-06 ==
    Slot  Product   Count  Expires
    A1    Cola         22  2027-09-01
    A3    Sandwich      1  2027-01-12
    Not full after loading:
      A2  Cola      0 of 24  no sample: out of stock
      A3  Sandwich   1 of 8  no sales
      B1  Gum       4 of 10  no sales

    """
  with_tool(() => {
    write_file("slots", example_pool_slots)
    expect run_command("--samples slots stock --date 2027-01-06")
      == CommandResult { stdout: expected }
  })
}

test "the delivery is today in the local time zone, unless a date is given" with scenarios {
  with_tool(() => {
    // These zones are 26 hours apart, so they never have the same date.
    for (setting, offset) in [("EAST-14", 14h), ("WEST12", -12h)] {
      date = time.date(Clock.now() + offset)
      expect run_command("TZ={setting} slots stock").stdout.contains(" for {date} ==")
    }

    expect run_command("TZ=Nowhere/Land slots stock").exit_code == 2
    expect run_command("TZ=Nowhere/Land slots stock --date 2027-01-06").exit_code == 0
  })
}

test "bad input is reported, and no list is printed" with scenarios {
  with_tool(() => {
    write_file("typo", "product,quantity,expires\nCola,5,2027-09-01\nGum,x,2028-01-01\n")
    expect run_command("slots typo")
      == refused("typo:3: quantity must be a whole number from 0 to 1000000000")
    expect run_command("stock slots") == refused("stock:1: there's no column named machine")
    expect run_command("slots gone") == refused("gone: no such file or folder")
    expect run_command("slots").exit_code == 2
    expect run_command("slots stock --date 2027-02-30").exit_code == 2
  })
}

test "lists that can't be written end the tool with 3" with scenarios {
  with_tool(() => {
    process = start_command("slots stock")
    process.close_output()
    expect process.wait_for_exit(1m) == 3
  })
}

test "--samples is in the help, and takes no value" with scenarios {
  with_tool(() => {
    expect run_command("--help").stdout.contains("--samples")
    for option in ["--samples 2", "--samples=2"] {
      outcome = run_command("slots stock {option}")
      expect outcome.exit_code == 2 and outcome.stdout == ""
    }
  })
}
