import ./helpers { cola_lot, cola_slot, day }
import ./plans { Lot }
import ./sharing
import ./totes { Tote }

pub fn lists_for(all_slots: [Slot], lots: [Lot], tote: Tote? = none) -> Text {
  packing_lists(sharing.share(all_slots, lots, day(0), tote))
}

test "a list goes slot by slot, and from front to back" {
  all_slots = [
    cola_slot("Lab", 1, 1),
    cola_slot("Gym", 12, 4, name: "A10"),
    cola_slot("Gym", 5, 1, contents: 1, name: "A2"),
  ]
  expect lists_for(all_slots, [cola_lot(99, 30), cola_lot(99, 2)]) == """
    == Gym: 16 items for 2027-01-06 ==
    Slot  Product  Count  Expires
    A2    Cola         2  2027-01-08
    A2    Cola         2  2027-02-05
    A10   Cola         9  2027-01-08
    A10   Cola         3  2027-02-05

    == Lab: 1 item for 2027-01-06 ==
    Slot  Product  Count  Expires
    A1    Cola         1  2027-01-08

    """
}

test "a machine that gets nothing still has a list, which says why" {
  all_slots = [
    cola_slot("Gym", 10, 0),
    cola_slot("Gym", 10, 1, contents: 5, name: "A2"),
    Slot { ..cola_slot("Gym", 8, 1, name: "A3"), product: "Milk" },
    Slot { ..cola_slot("Gym", 8, 1, name: "A4"), product: "Kola" },
    cola_slot("Lab", 5, 1, contents: 5),
  ]
  lots = [cola_lot(9, 4), cola_lot(0, 30), Lot { ..cola_lot(9, -1), product: "Milk" }]
  expect lists_for(all_slots, lots) == """
    == Gym: 0 items for 2027-01-06 ==
    Not full after loading:
      A1  Cola  0 of 10  no sales
      A2  Cola  5 of 10  what's left would expire first
      A3  Milk   0 of 8  out of stock
      A4  Kola   0 of 8  not in the stock file

    == Lab: 0 items for 2027-01-06 ==

    """
}

test "machines whose names differ only by accents or zeros each get one list" {
  (first, second) = each(("Cafe", "Café"), ("M02", "M2"))
  all_slots = [
    cola_slot(second, 1, 1, name: "A01"),
    cola_slot(first, 1, 1, name: "A2"),
    cola_slot(second, 1, 1),
    cola_slot(first, 1, 1),
  ]
  expect lists_for(each(all_slots, all_slots.reversed()), [cola_lot(4, 2)]) == """
    == {first}: 2 items for 2027-01-06 ==
    Slot  Product  Count  Expires
    A1    Cola         1  2027-01-08
    A2    Cola         1  2027-01-08

    == {second}: 2 items for 2027-01-06 ==
    Slot  Product  Count  Expires
    A01   Cola         1  2027-01-08
    A1    Cola         1  2027-01-08

    """
}

test "no machines make no lists" { expect lists_for([], [cola_lot(5)]) == "" }
