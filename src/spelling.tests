// Which spelling is printed for a name that's typed in several ways.
import server/scenarios { CommandResult }
import ./helpers { cola_slot }
import ./main { run_on, with_tool }

fn machines_as_printed(typed: [Text]) -> Text {
  respell_slots(typed.map(name => cola_slot(name, 9, 1))).map(slot => slot.machine).join(" ")
}

test "the first spelling by character code is used, wherever it's listed" {
  expect machines_as_printed(["gym", "Lab", "GYM", "Gym"]) == "GYM Lab GYM GYM"
  expect machines_as_printed(["Gym", "gYM"]) == "Gym Gym"
  expect machines_as_printed(["école", "École", "Ecole"]) == "École École Ecole"

  // This small letter has a lower code than its capital.
  expect machines_as_printed(["AŸ", "Aÿ"]) == "Aÿ Aÿ"
}

test "a slot keeps its own spelling, whatever other machines call theirs" {
  all_slots = [cola_slot("Gym", 9, 1, name: "A1"), cola_slot("Lab", 9, 1, name: "a1")]
  expect respell_slots(all_slots) == all_slots
}

test "the lists use the slots file's first spelling, in any order of rows" with scenarios {
  slot_rows: List<Text> = ["lab,B1,éclair,8,1,2", "Gym,A1,Éclair,8,2,0", "LAB,b2,Gum,5,1,5"]
  stock_rows: List<Text> = ["ÉCLAIR,3,2027-01-07", "éclair,4,2027-01-20"]
  expected = """
    == Gym: 6 items for 2027-01-06 ==
    Slot  Product  Count  Expires
    A1    Éclair       3  2027-01-07
    A1    Éclair       3  2027-01-20
    Not full after loading:
      A1  Éclair  6 of 8  out of stock

    == LAB: 1 item for 2027-01-06 ==
    Slot  Product  Count  Expires
    B1    Éclair       1  2027-01-20
    Not full after loading:
      B1  Éclair  3 of 8  out of stock

    """
  with_tool(() => {
    expect run_on(slot_rows, stock_rows) == CommandResult { stdout: expected }
    expect run_on(slot_rows.reversed(), stock_rows.reversed()) == CommandResult { stdout: expected }
  })
}
