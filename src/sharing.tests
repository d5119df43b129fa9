// Who gets a scarce product, and then who gets a tote's room.
import server/scenarios { CommandResult }
import ./helpers { cola_lot, cola_slot, day, days_loaded, lot_of, slot_of }
import ./main { run_on, with_tool }

fn loaded(all_slots: [Slot], lots: [Lot]) -> List<List<Int>> {
  days_loaded(share(all_slots, lots, day(0)))
}

fn counts(all_slots: [Slot], lots: [Lot]) -> List<Int> {
  loaded(all_slots, lots).map(items => Int(items.size))
}

test "with plenty of stock, every slot is filled" {
  all_slots = [cola_slot("Gym", 10, 2, contents: 3), cola_slot("Lab", 8, 0.5)]
  expect counts(all_slots, [cola_lot(100)]) == [7, 8]
}

test "a scarce product gives each machine the same days of supply" {
  all_slots = [cola_slot("Gym", 30, 4, contents: 2), cola_slot("Lab", 30, 1, contents: 1)]
  expect counts(all_slots, [cola_lot(12)]) == [10, 2]
  expect counts(all_slots.reversed(), [cola_lot(12)]) == [10, 2]
}

test "slow sellers are told apart, down to a millionth a day" {
  expect counts([cola_slot("Gym", 30, 0.1), cola_slot("Lab", 30, 0.4)], [cola_lot(10)]) == [2, 8]
  expect counts([cola_slot("Gym", 30, 1), cola_slot("Lab", 30, 1.000001)], [cola_lot(5)]) == [2, 3]

  one_machine = [cola_slot("Gym", 30, 0.1), cola_slot("Gym", 30, 0.4, name: "A2")]
  expect counts(one_machine, [cola_lot(10)]) == [2, 8]
}

test "what a full or well stocked machine doesn't take goes to the others" {
  all_slots = [cola_slot("A", 2, 1), cola_slot("B", 20, 1, contents: 15), cola_slot("C", 20, 1)]
  expect counts(all_slots, [cola_lot(10)]) == [2, 0, 8]
}

test "a machine's slots of one product count together" {
  all_slots = [
    cola_slot("Gym", 10, 1, contents: 10),
    cola_slot("Gym", 10, 1, name: "A2"),
    cola_slot("Lab", 10, 1),
  ]
  expect counts(all_slots, [cola_lot(8)]) == [0, 2, 6]
}

test "within a machine, the slot that would run out first is served first" {
  all_slots = [cola_slot("Gym", 10, 1, contents: 2), cola_slot("Gym", 10, 2, name: "A2")]
  expect counts(all_slots, [cola_lot(7)]) == [1, 6]
}

test "the oldest items go in front, for as long as they'd stay fresh" {
  lots = [cola_lot(9, 30), cola_lot(9, 3), cola_lot(9, -1)]
  expect loaded([cola_slot("Gym", 6, 1, contents: 1)], lots) == [[3, 3, 3, 30, 30]]
}

test "long dates are saved for the machine that needs them" {
  all_slots = [cola_slot("Gym", 2, 1), cola_slot("Lab", 9, 1, contents: 5)]
  expect loaded(all_slots, [cola_lot(2, 30), cola_lot(2, 1)]) == [[1, 1], [30, 30]]
}

// The claims only look at the back of a slot, so they'd also allow [[], [0], [30]].
test "a short date goes to the machine that needs it, ahead of a long one" {
  all_slots = [
    cola_slot("Gym", 10, 1, contents: 10),
    cola_slot("Gym", 1, 1, name: "A2"),
    cola_slot("Lab", 5, 1),
  ]
  expect loaded(all_slots, [cola_lot(1, 0), cola_lot(1, 30)]) == [[], [], [0, 30]]
}

test "a tie goes to the faster seller, and then to the earlier name" {
  expect counts([cola_slot("A", 5, 1), cola_slot("B", 5, 2)], [cola_lot(1)]) == [0, 1]
  expect counts([cola_slot("M10", 5, 1), cola_slot("M9", 5, 1)], [cola_lot(1)]) == [1, 0]
}

test "a slot with no sales gets nothing, and its items aren't part of the supply" {
  all_slots = [
    cola_slot("Gym", 9, 0, contents: each(0, 8)),
    cola_slot("Gym", 9, 1, name: "A2"),
    cola_slot("Lab", 9, 1),
  ]
  expect counts(all_slots, [cola_lot(6)]) == [0, 3, 3]
}

test "the largest slots are compared exactly" {
  all_slots = ["A1", "A2", "A3"].flat_map(name => [
    cola_slot("Gym", 1_000_000_000, 999_999.999_999, contents: 999_999_990, name: name),
    cola_slot("Lab", 1_000_000_000, 1_000_000, contents: 999_999_990, name: name),
  ])
  expect counts(all_slots, [cola_lot(7, 1000)]) == [1, 1, 1, 2, 1, 1]
}

test "no slots, no stock, or only another product's" {
  expect counts([], [cola_lot(5)]) == []
  expect counts([cola_slot("Gym", 5, 1)], []) == [0]
  expect counts([cola_slot("Gym", 5, 1)], [Lot { ..cola_lot(5), product: "Chips" }]) == [0]
}

// The rest are about totes.

fn counts_in(tote: Tote, all_slots: [Slot], lots: [Lot]) -> List<Int> {
  share(all_slots, lots, day(0), tote).refills.map(refill => refill.filled - refill.slot.contents)
}

test "a tote's room gives a machine's products the same days of supply" {
  all_slots = [slot_of("Chips", "Gym", "A1", 1), slot_of("Cola", "Gym", "A2", 4)]
  expect counts_in(Tote { room: 10 }, all_slots, [lot_of("Chips"), lot_of("Cola")]) == [2, 8]
}

test "when an item doesn't fit, a smaller product uses the room" {
  all_slots = [slot_of("Cola", "Gym", "A1", 9), slot_of("Gum", "Gym", "A2", 1)]
  tote = Tote { room: 14, sizes: Map.of_pairs([("Cola", 5), ("Gum", 1)]) }
  expect counts_in(tote, all_slots, [lot_of("Cola"), lot_of("Gum")]) == [2, 4]
}

test "stock that doesn't fit goes to other machines, and spare room to other products" {
  all_slots = [
    slot_of("Cola", "Gym", "A1", 9),
    slot_of("Cola", "Lab", "A1", 1),
    slot_of("Gum", "Lab", "A2", 0.1),
  ]
  expect counts_in(Tote { room: 6 }, all_slots, [lot_of("Cola", 9), lot_of("Gum")]) == [6, 3, 3]
}

test "a tie for room goes to the faster seller, and then to the earlier product as people count" {
  lots = [lot_of("Mix 10"), lot_of("mix 2")]
  (sales, expected) = each((1, [0, 1]), (2, [1, 0]))
  all_slots = [
    slot_of("Mix 10", "Gym", "A1", slots.Millionths.units(sales)),
    slot_of("mix 2", "Gym", "A2", 0.000001),
  ]
  expect counts_in(Tote { room: 1 }, all_slots, lots) == expected
}

test "a tie goes to the earlier machine, whose tote may then be too full for a scarce product" {
  all_slots = [
    slot_of("Cola", "M9", "A1", 1),
    slot_of("Tea", "M9", "A2", 1),
    slot_of("Cola", "M10", "A1", 1),
    slot_of("Tea", "M10", "A2", 1),
  ]
  lots = [lot_of("Cola", 1), lot_of("Tea", 1)]
  expect counts_in(Tote { room: 1 }, all_slots, lots) == [1, 0, 0, 1]
}

test "the largest sizes are added up exactly" {
  all_slots = [slot_of("Cola", "Gym", "A1", 2), slot_of("Gum", "Gym", "A2", 1)]
  (size, expected) = each((1_000_000_000, [1, 0]), (999_999_999, [1, 1]))
  tote = Tote { room: 1_000_000_000, sizes: Map.of_pairs([("Cola", totes.Room(size))]) }
  expect counts_in(tote, all_slots, [lot_of("Cola"), lot_of("Gum")]) == expected
}

test "a tote's room goes to what would run out first" with scenarios {
  slot_rows: List<Text> = ["Gym,A1,Chips,10,1,2", "Gym,A2,Cola,24,4,2", "Gym,A3,Gum,10,0.5,6"]
  stock_rows: List<Text> = ["Chips,50,2027-09-01", "Cola,50,2027-09-01", "Gum,50,2027-09-01"]
  expected = """
    == Gym: 11 items for 2027-01-06, tote 11 of 11 ==
    Slot  Product  Count  Expires
    A1    Chips        1  2027-09-01
    A2    Cola        10  2027-09-01
    Not full after loading:
      A1  Chips   3 of 10  no room in the tote
      A2  Cola   12 of 24  no room in the tote
      A3  Gum     6 of 10  no room in the tote

    """
  with_tool(() => {
    expect run_on(slot_rows, stock_rows, "--tote 11") == CommandResult { stdout: expected }
  })
}

test "stock that doesn't fit one tote is there for the other machines" with scenarios {
  slot_rows: List<Text> = ["Gym,A1,Cola,24,4,0", "Gym,A2,Chips,20,4,0", "Library,A1,Cola,24,1,0"]
  stock_rows: List<Text> = ["Cola,15,2027-09-01", "Chips,50,2027-09-01"]
  expected = """
    == Gym: 12 items for 2027-01-06, tote 12 of 12 ==
    Slot  Product  Count  Expires
    A1    Cola         6  2027-09-01
    A2    Chips        6  2027-09-01
    Not full after loading:
      A1  Cola   6 of 24  no room in the tote
      A2  Chips  6 of 20  no room in the tote

    == Library: 9 items for 2027-01-06, tote 9 of 12 ==
    Slot  Product  Count  Expires
    A1    Cola         9  2027-09-01
    Not full after loading:
      A1  Cola  9 of 24  out of stock

    """
  with_tool(() => {
    expect run_on(slot_rows, stock_rows, "--tote 12") == CommandResult { stdout: expected }
  })
}

test "room that a scarce product can't fill is there for the other products" with scenarios {
  slot_rows: List<Text> = ["Gym,A1,Cola,24,4,0", "Gym,A2,Chips,10,1,0", "Pool,A1,Cola,24,4,0"]
  stock_rows: List<Text> = ["Cola,4,2027-09-01", "Chips,50,2027-09-01"]
  expected = """
    == Gym: 10 items for 2027-01-06, tote 10 of 10 ==
    Slot  Product  Count  Expires
    A1    Cola         2  2027-09-01
    A2    Chips        8  2027-09-01
    Not full after loading:
      A1  Cola   2 of 24  out of stock
      A2  Chips  8 of 10  no room in the tote

    == Pool: 2 items for 2027-01-06, tote 2 of 10 ==
    Slot  Product  Count  Expires
    A1    Cola         2  2027-09-01
    Not full after loading:
      A1  Cola  2 of 24  out of stock

    """
  with_tool(() => {
    expect run_on(slot_rows, stock_rows, "--tote 10") == CommandResult { stdout: expected }
  })
}

test "a tie for room goes to the faster seller, and then to the earlier product" with scenarios {
  slot_rows: List<Text> = [
    "Gym,A1,Cola,5,1,1",
    "Gym,A2,Mix 10,5,1,0",
    "Gym,A3,Mix 2,5,1,0",
    "Gym,A4,Tea,5,2,0",
    "Lab,A1,Cola,5,1,1",
    "Lab,A2,Cola,5,1,5",
    "Lab,B1,Tea,5,1,1",
  ]
  stock_rows: List<Text> = [
    "Cola,20,2027-09-01",
    "Mix 10,20,2027-09-01",
    "Mix 2,20,2027-09-01",
    "Tea,20,2027-09-01",
  ]
  expected = """
    == Gym: 2 items for 2027-01-06, tote 2 of 2 ==
    Slot  Product  Count  Expires
    A3    Mix 2        1  2027-09-01
    A4    Tea          1  2027-09-01
    Not full after loading:
      A1  Cola    1 of 5  no room in the tote
      A2  Mix 10  0 of 5  no room in the tote
      A3  Mix 2   1 of 5  no room in the tote
      A4  Tea     1 of 5  no room in the tote

    == Lab: 2 items for 2027-01-06, tote 2 of 2 ==
    Slot  Product  Count  Expires
    B1    Tea          2  2027-09-01
    Not full after loading:
      A1  Cola  1 of 5  no room in the tote
      B1  Tea   3 of 5  no room in the tote

    """
  with_tool(() => {
    expect run_on(slot_rows, stock_rows, "--tote 2") == CommandResult { stdout: expected }
  })
}
