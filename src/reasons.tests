// The reason that's printed for each short slot. stepwise_model.tests tries it on random routes.
import server/scenarios { CommandResult, write_file }
import ./helpers { cola_lot, cola_slot }
import ./lists { lists_for }
import ./main { run_on, with_tool }

test "leftover stock counts through the day that it expires" {
  (days_left, reason) = each((-1, "out of stock"), (0, "what's left would expire first"))
  lots = [cola_lot(9, days_left), cola_lot(0, 30)]
  expect lists_for([cola_slot("Gym", 9, 1, contents: 1)], each(lots, lots.reversed())) == """
    == Gym: 0 items for 2027-01-06 ==
    Not full after loading:
      A1  Cola  1 of 9  {reason}

    """
}

test "the tote is only the reason if an item that's left would stay fresh at the slot's back" {
  (left, reason) = each(
    (cola_lot(1, 3), "no room in the tote"),
    (cola_lot(1, 2), "what's left would expire first"),
    (cola_lot(1, -1), "out of stock"),
    (cola_lot(0, 30), "out of stock"),
  )
  all_slots = [cola_slot("Gym", 9, 1, contents: 2), cola_slot("Gym", 9, 0, name: "A2")]
  lots = [cola_lot(1, 2), left, cola_lot(5, -2), cola_lot(0, 40)]
  expect lists_for(all_slots, lots, Tote { room: 1 }) == """
    == Gym: 1 item for 2027-01-06, tote 1 of 1 ==
    Slot  Product  Count  Expires
    A1    Cola         1  2027-01-08
    Not full after loading:
      A1  Cola  3 of 9  {reason}
      A2  Cola  0 of 9  no sales

    """
}

test "a full tote is blamed if a better supplied machine or a sample got the stock" with scenarios {
  slot_rows: List<Text> = [
    "A,A1,Cola,20,10,0", "B,A1,Cola,20,1,15", "C,A1,Tea,20,10,0", "D,A1,Tea,20,1,0",
    "E,A1,Gum,20,1,0", "F,A1,Gum,5,0,0",
  ]
  stock_rows: List<Text> = ["Cola,15,2027-09-01", "Tea,12,2027-09-01", "Gum,11,2027-09-01"]
  expected = """
    == A: 10 items for 2027-01-06, tote 10 of 10 ==
    Slot  Product  Count  Expires
    A1    Cola        10  2027-09-01
    Not full after loading:
      A1  Cola  10 of 20  no room in the tote

    == B: 5 items for 2027-01-06, tote 5 of 10 ==
    Slot  Product  Count  Expires
    A1    Cola         5  2027-09-01

    == C: 10 items for 2027-01-06, tote 10 of 10 ==
    Slot  Product  Count  Expires
    A1    Tea         10  2027-09-01
    Not full after loading:
      A1  Tea  10 of 20  out of stock

    == D: 2 items for 2027-01-06, tote 2 of 10 ==
    Slot  Product  Count  Expires
    A1    Tea          2  2027-09-01
    Not full after loading:
      A1  Tea  2 of 20  out of stock

    == E: 10 items for 2027-01-06, tote 10 of 10 ==
    Slot  Product  Count  Expires
    A1    Gum         10  2027-09-01
    Not full after loading:
      A1  Gum  10 of 20  no room in the tote

    == F: 1 item for 2027-01-06, tote 1 of 10 ==
    Slot  Product  Count  Expires
    A1    Gum          1  2027-09-01
    Not full after loading:
      A1  Gum  1 of 5  no sales

    """
  with_tool(() => {
    expect run_on(slot_rows, stock_rows, "--tote 10 --samples")
      == CommandResult { stdout: expected }
  })
}

test "a full tote isn't blamed unless the other machine could spare an item" with scenarios {
  slot_rows: List<Text> = [
    "A,A1,Cola,20,2,0", "B,A1,Cola,20,1,0", "C,A1,Tea,20,2,0", "D,A1,Tea,20,1,0",
    "E,A1,Wrap,20,1,0", "F,A1,Wrap,20,4,4", "F,A2,Wrap,30,0.1,30",
  ]
  stock_rows: List<Text> = [
    "Cola,7,2027-09-01", "Tea,8,2027-09-01", "Wrap,4,2027-09-01", "Wrap,5,2027-01-08",
  ]
  expected = """
    == A: 4 items for 2027-01-06, tote 4 of 4 ==
    Slot  Product  Count  Expires
    A1    Cola         4  2027-09-01
    Not full after loading:
      A1  Cola  4 of 20  out of stock

    == B: 3 items for 2027-01-06, tote 3 of 4 ==
    Slot  Product  Count  Expires
    A1    Cola         3  2027-09-01
    Not full after loading:
      A1  Cola  3 of 20  out of stock

    == C: 4 items for 2027-01-06, tote 4 of 4 ==
    Slot  Product  Count  Expires
    A1    Tea          4  2027-09-01
    Not full after loading:
      A1  Tea  4 of 20  no room in the tote

    == D: 4 items for 2027-01-06, tote 4 of 4 ==
    Slot  Product  Count  Expires
    A1    Tea          4  2027-09-01
    Not full after loading:
      A1  Tea  4 of 20  out of stock

    == E: 4 items for 2027-01-06, tote 4 of 4 ==
    Slot  Product  Count  Expires
    A1    Wrap         3  2027-01-08
    A1    Wrap         1  2027-09-01
    Not full after loading:
      A1  Wrap  4 of 20  no room in the tote

    == F: 4 items for 2027-01-06, tote 4 of 4 ==
    Slot  Product  Count  Expires
    A1    Wrap         2  2027-01-08
    A1    Wrap         2  2027-09-01
    Not full after loading:
      A1  Wrap  8 of 20  no room in the tote

    """
  with_tool(() => {
    expect run_on(slot_rows, stock_rows, "--tote 4") == CommandResult { stdout: expected }
  })
}

test "what a machine could spare is worked out exactly for the largest slots" with scenarios {
  slot_rows: List<Text> = [
    "A,A1,Cola,1000000000,1000000,999999990", "B,A1,Cola,1000000000,999999.999999,999999992",
    "C,A1,Cola,1000000000,1000000,999999980",
  ]
  stock_rows: List<Text> = ["Cola,7,9999-12-31"]
  expected = """
    == A: 3 items for 2027-01-06, tote 3 of 3 ==
    Slot  Product  Count  Expires
    A1    Cola         3  9999-12-31
    Not full after loading:
      A1  Cola  999999993 of 1000000000  out of stock

    == B: 1 item for 2027-01-06, tote 1 of 3 ==
    Slot  Product  Count  Expires
    A1    Cola         1  9999-12-31
    Not full after loading:
      A1  Cola  999999993 of 1000000000  out of stock

    == C: 3 items for 2027-01-06, tote 3 of 3 ==
    Slot  Product  Count  Expires
    A1    Cola         3  9999-12-31
    Not full after loading:
      A1  Cola  999999983 of 1000000000  no room in the tote

    """
  with_tool(() => {
    expect run_on(slot_rows, stock_rows, "--tote 3") == CommandResult { stdout: expected }
  })
}

test "a product is out of stock once a sample has taken the last of it" with scenarios {
  slot_rows: List<Text> = ["Gym,A1,Wrap,6,1,3", "Lab,A1,Wrap,6,0,0"]
  (quantity, reason) = each((1, "out of stock"), (2, "what's left would expire first"))
  with_tool(() => {
    printed = run_on(slot_rows, ["Wrap,{quantity},2027-01-07"], "--samples").stdout
    expect printed.contains("  A1  Wrap  3 of 6  {reason}\n")
  })
}

test "a slot that sells gets its reason from what the samples leave" with scenarios {
  slot_rows: List<Text> = [
    "Gym,A1,Wrap,6,1,3", "Gym,A2,Salad,6,1,3", "Lab,A1,Wrap,6,0,0", "Lab,A2,Salad,6,0.0000009,0",
  ]
  stock_rows: List<Text> = ["Wrap,1,2027-01-07", "Salad,2,2027-01-07"]
  expected = """
    == Gym: 0 items for 2027-01-06 ==
    Not full after loading:
      A1  Wrap   3 of 6  out of stock
      A2  Salad  3 of 6  what's left would expire first

    == Lab: 2 items for 2027-01-06 ==
    Slot  Product  Count  Expires
    A1    Wrap         1  2027-01-07
    A2    Salad        1  2027-01-07
    Not full after loading:
      A1  Wrap   1 of 6  no sales
      A2  Salad  1 of 6  no sales

    """
  with_tool(() => {
    expect run_on(slot_rows, stock_rows, "--samples") == CommandResult { stdout: expected }
  })
}

test "a slot that gets no sample is told why" with scenarios {
  slot_rows: List<Text> = [
    "Gym,A1,Cola,10,1,0", "Gym,A2,Gum,10,0,0", "Gym,A3,Gumm,10,0,0", "Gym,A4,Soup,10,0,0",
    "Gym,A5,Gum,10,0,4", "Lab,A1,Gum,10,0,0", "Pool,A1,Gum,10,0,0",
  ]
  stock_rows: List<Text> = ["Cola,50,2027-09-01", "Gum,1,2027-09-01", "Soup,9,2027-01-05"]
  expected = """
    == Gym: 10 items for 2027-01-06, tote 10 of 10 ==
    Slot  Product  Count  Expires
    A1    Cola        10  2027-09-01
    Not full after loading:
      A2  Gum   0 of 10  no sample: no room in the tote
      A3  Gumm  0 of 10  no sample: not in the stock file
      A4  Soup  0 of 10  no sample: out of stock
      A5  Gum   4 of 10  no sales

    == Lab: 1 item for 2027-01-06, tote 1 of 10 ==
    Slot  Product  Count  Expires
    A1    Gum          1  2027-09-01
    Not full after loading:
      A1  Gum  1 of 10  no sales

    == Pool: 0 items for 2027-01-06, tote 0 of 10 ==
    Not full after loading:
      A1  Gum  0 of 10  no sample: out of stock

    """
  with_tool(() => {
    expect run_on(slot_rows, stock_rows, "--tote 10 --samples")
      == CommandResult { stdout: expected }
  })
}

test "a missing sample only blames the tote if an item was left in date" with scenarios {
  slot_rows: List<Text> = [
    "Gym,A1,Gum,10,0,0", "Gym,A2,Soup,6,0,0", "Gym,A3,Salad,6,0,0", "Gym,A4,Gum,10,0,0",
    "Gym,A5,Tea,6,0,0",
  ]
  stock_rows: List<Text> = [
    "Gum,2,2028-01-01", "Soup,4,2027-01-06", "Salad,4,2027-01-05", "Salad,0,2027-09-01",
    "Tea,0,2027-09-01",
  ]
  expected = """
    == Gym: 2 items for 2027-01-06, tote 2 of 3 ==
    Slot  Product  Count  Expires
    A1    Gum          1  2028-01-01
    A4    Gum          1  2028-01-01
    Not full after loading:
      A1  Gum    1 of 10  no sales
      A2  Soup    0 of 6  no sample: no room in the tote
      A3  Salad   0 of 6  no sample: out of stock
      A4  Gum    1 of 10  no sales
      A5  Tea     0 of 6  no sample: out of stock

    """
  with_tool(() => {
    write_file("sizes", "product,size\nGum,1\nSoup,3\nSalad,3\nTea,1\n")
    expect run_on(slot_rows, stock_rows, "--tote 3 --sizes sizes --samples")
      == CommandResult { stdout: expected }
  })
}
