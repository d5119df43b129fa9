// Which slots get a sample with `--samples`, and which item it is.
import server/scenarios { CommandResult, write_file }
import ./helpers { cola_lot, cola_slot, day, days_loaded, lot_of, slot_of }
import ./main { run_on, with_tool }
import ./plans { Lot }
import ./sharing { share }
import ./slots { Slot }
import ./totes { Tote }

fn sampled(all_slots: [Slot], lots: [Lot], tote: Tote? = none) -> List<List<Int>> {
  days_loaded(share(all_slots, lots, day(0), tote, with_samples: true))
}

test "each sample has the latest date that's left, down to the delivery day" {
  all_slots = ["M1", "M2", "M3", "M10", "M11"].map(machine => cola_slot(machine, 5, 0))
  lots = [cola_lot(1, 0), cola_lot(0, 99), cola_lot(2, 30), cola_lot(9, -1), cola_lot(1, 7)]
  expect sampled(each(all_slots, all_slots.reversed()), lots) == [[30], [30], [7], [0], []]
}

test "a sample takes no stock from a slot that sells" {
  all_slots = [cola_slot("Gym", 5, 0), cola_slot("Lab", 5, 1, contents: 3)]
  expect sampled(all_slots, [cola_lot(2, 30)]) == [[], [30, 30]]
  expect sampled(all_slots, [cola_lot(3, 30)]) == [[30], [30, 30]]
}

test "a sample has a shorter date if a slot that sells needs the long ones" {
  all_slots = [cola_slot("Gym", 5, 0), cola_slot("Lab", 5, 1, contents: 3)]
  expect sampled(all_slots, [cola_lot(2, 30), cola_lot(9, 1)]) == [[1], [30, 30]]
}

test "a sample takes no room from a slot that sells" {
  all_slots = [slot_of("Gum", "Gym", "A1", 0), cola_slot("Gym", 2, 1, name: "A2")]
  lots = [lot_of("Gum"), cola_lot(9, 30)]
  expect sampled(all_slots, lots, Tote { room: 2 }) == [[], [30, 30]]
  expect sampled(all_slots, lots, Tote { room: 3 }) == [[365], [30, 30]]
}

test "when a sample doesn't fit, later slots get the room and the item" {
  all_slots = [
    slot_of("Gum", "Gym", "A1", 0),
    slot_of("Cola", "Gym", "A2", 0),
    slot_of("Gum", "Gym", "A3", 0),
    slot_of("Cola", "Lab", "A1", 0),
  ]
  tote = Tote { room: 3, sizes: Map.of_pairs([("Cola", 3), ("Gum", 1)]) }
  expect sampled(all_slots, [lot_of("Gum"), cola_lot(1, 30)], tote) == [[365], [], [365], [30]]
}

test "a sample is an ordinary row, with the latest date" with scenarios {
  slot_rows: List<Text> = ["Gym,A1,Cola,24,4,2", "Gym,A2,Gum,10,0,0", "Gym,A3,Chips,10,1,4"]
  stock_rows: List<Text> = [
    "Cola,50,2027-09-01", "Gum,20,2027-03-01", "Gum,20,2028-01-01", "Chips,50,2027-06-01",
  ]
  expected = """
    == Gym: 29 items for 2027-01-06 ==
    Slot  Product  Count  Expires
    A1    Cola        22  2027-09-01
    A2    Gum          1  2028-01-01
    A3    Chips        6  2027-06-01
    Not full after loading:
      A2  Gum  1 of 10  no sales

    """
  with_tool(() => {
    expect run_on(slot_rows, stock_rows, "--samples") == CommandResult { stdout: expected }
  })
}

test "there are no samples unless they're asked for" with scenarios {
  slot_rows: List<Text> = ["Gym,A1,Cola,24,4,2", "Gym,A2,Gum,10,0,0", "Gym,A3,Chips,10,1,4"]
  stock_rows: List<Text> = [
    "Cola,50,2027-09-01", "Gum,20,2027-03-01", "Gum,20,2028-01-01", "Chips,50,2027-06-01",
  ]
  expected = """
    == Gym: 28 items for 2027-01-06 ==
    Slot  Product  Count  Expires
    A1    Cola        22  2027-09-01
    A3    Chips        6  2027-06-01
    Not full after loading:
      A2  Gum  0 of 10  no sales

    """
  with_tool(() => {
    expect run_on(slot_rows, stock_rows) == CommandResult { stdout: expected }
  })
}

test "only an empty slot with room gets a sample, and each gets its own" with scenarios {
  slot_rows: List<Text> = [
    "Gym,A1,Gum,10,0,4", "Gym,A2,Gum,0,0,0", "Gym,A3,Gum,1,0,0", "Gym,A4,Gum,10,0,0",
  ]
  stock_rows: List<Text> = ["Gum,50,2028-01-01"]
  expected = """
    == Gym: 2 items for 2027-01-06 ==
    Slot  Product  Count  Expires
    A3    Gum          1  2028-01-01
    A4    Gum          1  2028-01-01
    Not full after loading:
      A1  Gum  4 of 10  no sales
      A4  Gum  1 of 10  no sales

    """
  with_tool(() => {
    expect run_on(slot_rows, stock_rows, "--samples") == CommandResult { stdout: expected }
  })
}

test "samples go by machine and then by slot, until they run out" with scenarios {
  slot_rows: List<Text> = ["M10,A1,Mints,8,0,0", "M2,A10,Mints,8,0,0", "M2,A2,Mints,8,0,0"]
  stock_rows: List<Text> = ["mints,1,2027-05-01", "Mints,1,2027-08-01"]
  expected = """
    == M2: 2 items for 2027-01-06 ==
    Slot  Product  Count  Expires
    A2    Mints        1  2027-08-01
    A10   Mints        1  2027-05-01
    Not full after loading:
      A2   Mints  1 of 8  no sales
      A10  Mints  1 of 8  no sales

    == M10: 0 items for 2027-01-06 ==
    Not full after loading:
      A1  Mints  0 of 8  no sample: out of stock

    """
  with_tool(() => {
    expect run_on(slot_rows, stock_rows, "--samples") == CommandResult { stdout: expected }
  })
}

test "a sample may expire on the delivery day, but not before" with scenarios {
  slot_rows: List<Text> = ["Lab,A1,Wrap,6,0,0", "Lab,A2,Salad,6,0,0", "Lab,A3,Soup,6,0,0"]
  stock_rows: List<Text> = ["Wrap,3,2027-01-06", "Wrap,3,2027-01-05", "Salad,9,2027-01-05"]
  expected = """
    == Lab: 1 item for 2027-01-06 ==
    Slot  Product  Count  Expires
    A1    Wrap         1  2027-01-06
    Not full after loading:
      A1  Wrap   1 of 6  no sales
      A2  Salad  0 of 6  no sample: out of stock
      A3  Soup   0 of 6  no sample: not in the stock file

    """
  with_tool(() => {
    expect run_on(slot_rows, stock_rows, "--samples") == CommandResult { stdout: expected }
  })
}

test "a sample takes its product's room in the tote" with scenarios {
  slot_rows: List<Text> = ["Gym,A1,Cola,6,2,2", "Gym,A2,Jerky,10,0,0", "Library,A1,Cola,24,0,0"]
  stock_rows: List<Text> = ["Cola,10,2027-04-01", "Cola,10,2027-09-01", "Jerky,5,2027-12-01"]
  expected = """
    == Gym: 5 items for 2027-01-06, tote 14 of 40 ==
    Slot  Product  Count  Expires
    A1    Cola         4  2027-04-01
    A2    Jerky        1  2027-12-01
    Not full after loading:
      A2  Jerky  1 of 10  no sales

    == Library: 1 item for 2027-01-06, tote 3 of 40 ==
    Slot  Product  Count  Expires
    A1    Cola         1  2027-09-01
    Not full after loading:
      A1  Cola  1 of 24  no sales

    """
  with_tool(() => {
    write_file("sizes", "product,size\nCola,3\nJerky,2\n")
    expect run_on(slot_rows, stock_rows, "--tote 40 --sizes sizes --samples")
      == CommandResult { stdout: expected }
  })
}
