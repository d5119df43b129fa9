// A cell that could hide a row is refused, and any other note is accepted.
import server/scenarios { CommandResult, run_command, write_file }
import ./helpers { FileKind, cola_lot, mistake_in, stray_quote }
import ./inputs { read_stock }
import ./main { refused, run_on, with_tool }

test "ditto marks that would swallow a slot are refused" with scenarios {
  slots_file = """
    machine,slot,product,capacity,daily_sales,contents,notes
    Gym,A1,Cola,10,1,0,new door
    Gym,A2,Cola,10,1,0,"
    Lab,A1,Cola,10,1,0,"
    Pool,A1,Cola,10,1,0,

    """
  with_tool(() => {
    write_file("slots", slots_file)
    expect run_command("slots stock --date 2027-01-06") == refused("slots:3: {stray_quote}")
  })
}

test "ditto marks that would give stock the next row's date are refused" with scenarios {
  stock_file = """
    product,note,quantity,expires
    Salad,chilled,3,2027-01-09
    Wrap,",2,2027-01-08
    Juice,",50,2027-09-01

    """
  with_tool(() => {
    write_file("slots", "machine,slot,product,capacity,daily_sales,contents\nGym,A1,Wrap,8,1,0\n")
    write_file("stock", stock_file)
    expect run_command("slots stock --date 2027-01-06") == refused("stock:3: {stray_quote}")
  })
}

test "ditto marks that would give a product the next row's size are refused" with scenarios {
  with_tool(() => {
    write_file("sizes", "product,note,size\nCola,\",3\nGum,\",1\n")
    expect run_on(["Gym,A1,Cola,10,1,0"], ["Cola,9,2027-09-01"], "--tote 9 --sizes sizes")
      == refused("sizes:2: {stray_quote}")
  })
}

test "a note may have several lines or many commas, if it couldn't hide a row" with scenarios {
  slots_file = """
    machine,slot,product,capacity,daily_sales,contents,notes
    Gym,A1,Cola,10,1,4,"Open Mon, Tue, Wed, Thu, Fri.
    Ring first, then wait."
    Lab,A1,Cola,10,1,7,"Open Mon, Tue, Wed, Thu, Fri, Sat, Sun"

    """
  stock_file = """
    product,note,quantity,expires
    Cola,"Bay 1, top
    Bay 2, floor",99,2027-09-01

    """
  expected = """
    == Gym: 6 items for 2027-01-06 ==
    Slot  Product  Count  Expires
    A1    Cola         6  2027-09-01

    == Lab: 3 items for 2027-01-06 ==
    Slot  Product  Count  Expires
    A1    Cola         3  2027-09-01

    """
  with_tool(() => {
    write_file("slots", slots_file)
    write_file("stock", stock_file)
    expect run_command("slots stock --date 2027-01-06") == CommandResult { stdout: expected }
  })
}

test "a real note is refused if it has the shape of a hidden row" {
  header = "capacity,product,quantity,expires\n"
  expect mistake_in(:stock, header + "\",,,\n\",Cola,12,2027-01-09") == "2: {stray_quote}"
  expect read_stock(header + "\",,\n\",Cola,12,2027-01-09") == [cola_lot(12, 3)]
}

// Returns the lines of a file that's typed by hand, with nothing escaped. `notes` is a whole
// column, from its heading down.
fn FileKind.with_notes(self, column: Int, notes: [Str]) -> List<Text> {
  List.filled_by(notes.size, line => {
    typed: Text = if line == 0 { @header.trim_end() } else { "N{line},{@rest}" }
    var cells = typed.split(',').list()
    cells.insert(column, notes[line])
    cells.join(",")
  })
}

table Note     | typed: Str {
  blank        | ""
  words        | "new door"
  ditto        | `"`
  spaced_ditto | `" `
  opening      | `"big`
  inches       | `12"`
}

test "a file is refused or read whole, whatever quotes its notes have" (notes: [Note; 5], at: u8) {
  kind = each(FileKind.all)
  column = Int(at) % (kind.header.count(",") + 2)
  text = kind.with_notes(column, notes.map(note => note.typed)).join(each("\n", "\r\n", "\n\n"))
  rows = kind.rows_read(text) catch _ {
    expect text.has('"')
    return
  }

  expect rows == 4
}

test "two ditto marks are reported at the first, in any column of any two lines" {
  (kind, line_end) = (each(FileKind.all), each("\n", "\r\n", "\r"))
  column = each(0..kind.header.count(",") + 2)
  for first in 0..4 {
    for second in first + 1..4 {
      notes = List.filled_by(4, line => if line == first or line == second { `"` } else { "x" })
      lines = kind.with_notes(column, notes)
      merged = lines[first..=second].join(line_end)
      text = (lines[..first] + [merged] + lines[second + 1..]).join("\n")
      expect mistake_in(kind, text) == "{first + 1}: {stray_quote}"
    }
  }
}

test "a note is refused just if it has several lines, and as many commas as a row" {
  (kind, commas, line_end) = (each(FileKind.all), each(0..9), each("", "\n", "\r\n"))
  note = "\"Bay{",".repeat(commas)}{line_end}top\""
  text = kind.with_notes(each(0, 2), ["note", "\"two\nlines\"", note]).join("\n")
  hides_row = line_end != "" and commas >= text.lines()[0].count(",")
  expect mistake_in(kind, text) == if hides_row { "4: {stray_quote}" } else { "no mistake" }
}
