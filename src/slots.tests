import ./helpers { cola_slot, day }

test "an item may reach the front on the day that it expires, and no later" {
  slot = cola_slot("Gym", 20, 2.5)
  expect slot.stays_fresh(10, day(0), day(4))
  expect not slot.stays_fresh(11, day(0), day(4))
}

test "an item that expires on the delivery day can only go at the front" {
  slot = cola_slot("Gym", 20, 100)
  expect slot.stays_fresh(0, day(0), day(0))
  expect not slot.stays_fresh(1, day(0), day(0))
}

test "an item that has expired can't even go at the front" {
  expect not cola_slot("Gym", 20, each(0, 1, 100)).stays_fresh(0, day(0), day(-1))
}

test "the wait is exact where floats would round" {
  // As floats, 21 / 0.7 is a little over 30.
  expect cola_slot("Gym", 30, 0.7).stays_fresh(21, day(0), day(30))
  expect not cola_slot("Gym", 30, 0.699999).stays_fresh(21, day(0), day(30))
}

test "the largest numbers and a far date don't overflow" {
  far = Date.of(9999, 12, 31) else panic("that's a date")
  expect cola_slot("Gym", 1_000_000_000, 1_000_000).stays_fresh(1_000_000_000, day(0), far)
  expect not cola_slot("Gym", 1_000_000_000, 0).stays_fresh(1, day(0), far)
}
