import ./helpers { cola_lot, cola_slot, day }

test "items of one lot that follow each other make one batch" {
  var plan = Plan.new([cola_slot("Gym", 9, 1, contents: 2)], [cola_lot(2, 5), cola_lot(4)], day(0))
  for lot in [0, 0, 1] { plan.pack(0, lot) }

  expect plan.refills[0].batches == [Batch { lot: 0, count: 2 }, Batch { lot: 1, count: 1 }]
  expect plan.refills[0].filled == 5
  expect plan.left == [0, 3]
}

test "a new item makes the next one wait longer" {
  var plan = Plan.new([cola_slot("Gym", 9, 1, contents: 2)], [cola_lot(5, 2)], day(0))
  expect plan.can_pack(0, 0)
  plan.pack(0, 0)
  expect not plan.can_pack(0, 0)
}

test "a full slot, an empty lot and another product can't be packed" {
  chips = Lot { ..cola_lot(5), product: "Chips" }
  all_slots = [cola_slot("Gym", 9, 1), cola_slot("Lab", 9, 1, contents: 9)]
  plan = Plan.new(all_slots, [cola_lot(5), cola_lot(0), chips], day(0))

  expect plan.can_pack(0, 0)
  expect not plan.can_pack(1, 0)
  expect not plan.can_pack(0, 1)
  expect not plan.can_pack(0, 2)
}

test "new items use up their own machine's tote, by their size" {
  all_slots = [
    cola_slot("Gym", 9, 1, contents: 5),
    Slot { ..cola_slot("Gym", 9, 1, name: "A2"), product: "Gum" },
    cola_slot("Lab", 9, 1),
  ]
  lots: List<Lot> = [cola_lot(9), Lot { ..cola_lot(9), product: "Gum" }]
  var plan = Plan.new(all_slots, lots, day(0), Tote { room: 7, sizes: Map.of_pairs([("Cola", 3)]) })
  for _ in 0..2 { plan.pack(0, 0) }

  expect plan.room_used("Gym") == 6 and plan.room_used("Lab") == 0
  expect not plan.can_pack(0, 0)
  expect plan.can_pack(1, 1)

  plan.pack(1, 1)
  expect not plan.can_pack(1, 1)
  expect plan.can_pack(2, 0)
}
