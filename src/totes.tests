// A tote's room, and the size of each product. sharing.tests has who gets that room.
import server/scenarios { CommandResult, run_command, write_file }
import ./main { refused, run_on, with_tool }

test "a tote's room is a whole number from 1 to a billion" with scenarios {
  with_tool(() => {
    for room in ["0", "-1", "1.5", "ten", "1,000", "1000000001", "99999999999999999999", ""] {
      outcome = run_command("slots stock --tote {room}")
      expect outcome.exit_code == 2 and outcome.stdout == "" and outcome.stderr.contains("--tote")
    }

    expect run_command("slots stock --date 2027-01-06 --tote 1").stdout.contains(", tote 1 of 1 ==")
    expect run_on(["Gym,A1,Cola,1200,9,0"], ["Cola,1200,2027-09-01"], "--tote 1000000000").stdout
      .starts_with("== Gym: 1,200 items for 2027-01-06, tote 1200 of 1000000000 ==\n")
  })
}

test "sizes without a tote are a mistake in the command" with scenarios {
  with_tool(() => {
    outcome = run_command("slots stock --sizes sizes")
    expect outcome.exit_code == 2 and outcome.stdout == ""
    expect outcome.stderr.contains("--sizes needs --tote")
  })
}

test "each item takes its product's size, and one may be too large for any tote" with scenarios {
  slot_rows: List<Text> = [
    "Gym,A1,Chips,10,1,2", "Gym,A2,Cola,24,4,2", "Gym,A3,Gum,10,0.5,6", "Gym,A4,Water,10,2,0",
    "Library,A1,Cola,24,1,24",
  ]
  stock_rows: List<Text> = [
    "Chips,50,2027-09-01", "Cola,50,2027-09-01", "Gum,50,2027-09-01", "Water,50,2027-09-01",
  ]
  expected = """
    == Gym: 7 items for 2027-01-06, tote 2000 of 2000 ==
    Slot  Product  Count  Expires
    A1    Chips        1  2027-09-01
    A2    Cola         6  2027-09-01
    Not full after loading:
      A1  Chips  3 of 10  no room in the tote
      A2  Cola   8 of 24  no room in the tote
      A3  Gum    6 of 10  no room in the tote
      A4  Water  0 of 10  no room in the tote

    == Library: 0 items for 2027-01-06, tote 0 of 2000 ==

    """
  with_tool(() => {
    write_file("sizes", "product,size\nCOLA,300\nchips,200\nGum,100\nWater,2001\nTea,250\n")
    expect run_on(slot_rows, stock_rows, "--tote 2000 --sizes sizes")
      == CommandResult { stdout: expected }
  })
}

test "a product with no size, or with two, is refused" with scenarios {
  with_tool(() => {
    command = "slots stock --tote 38 --sizes sizes"
    write_file("sizes", "product,size\nCola,3\nSandwich,2\n")
    expect run_command(command) == refused("sizes: there's no size for Gum")
    write_file("sizes", "product,size\nCola,3\nSandwich,2\ncola,3\nGum,1\n")
    expect run_command(command) == refused("sizes:4: cola is already on line 2")
    expect run_command("slots stock --tote 38 --sizes gone")
      == refused("gone: no such file or folder")
  })
}

test "the slots file's first product with no size is named, in that row's spelling" with scenarios {
  slot_rows: List<Text> = [
    "Lab,A1,Cola,5,1,0", "Lab,A2,tea,5,1,5", "Gym,A1,Gum,5,1,0", "Gym,A2,TEA,5,1,0",
  ]
  with_tool(() => {
    write_file("sizes", "product,size\nCola,3\n")
    expect run_on(slot_rows, ["Chips,5,2027-09-01"], "--tote 9 --sizes sizes")
      == refused("sizes: there's no size for tea")
    expect run_on(slot_rows[..1], ["Chips,5,2027-09-01"], "--tote 9 --sizes sizes").exit_code == 0
  })
}
