import ./helpers { cola_slot }

fn machines_as_printed(typed: [Text]) -> Text {
  respell_slots(typed.map(name => cola_slot(name, 9, 1))).map(slot => slot.machine).join(" ")
}

test "the first spelling by character code is used, wherever it's listed" {
  expect machines_as_printed(["gym", "Lab", "GYM", "Gym"]) == "GYM Lab GYM GYM"
  expect machines_as_printed(["Gym", "gYM"]) == "Gym Gym"
  expect machines_as_printed(["école", "École", "Ecole"]) == "École École Ecole"

  // This small letter has a lower code than its capital.
  expect machines_as_printed(["AŸ", "Aÿ"]) == "Aÿ Aÿ"
}

test "a slot keeps its own spelling, whatever other machines call theirs" {
  all_slots = [cola_slot("Gym", 9, 1, name: "A1"), cola_slot("Lab", 9, 1, name: "a1")]
  expect respell_slots(all_slots) == all_slots
}
