// Runs the tool on generated files, whose names are typed in random capitals and in any order.
import random
import server/scenarios { CommandResult, write_file }
import ./helpers { sizes_header }
import ./main { run_on, with_tool }
import ./names { caseless }

// Each name's spellings, in order of character code.
const machine_spellings: List<List<Text>> = [["CAFÉ", "Café", "café"], ["CAFÉS", "cAFÉs", "cafés"]]

const slot_spellings: List<List<Text>> = [
  ["AA", "Aa", "aa"],
  ["ББ", "Бб", "бб"],
  ["CC", "cC", "cc"],
]

const product_spellings: List<List<Text>> = [["COLA", "Cola", "cola"], ["SÜẞ", "Süß", "süß"]]

// Indexes into one of those tables.
data Typed { name: Int, spelling: Int }
data SlotRow { machine: Typed, slot: Typed, product: Typed, rest: Text }
data StockRow { product: Typed, rest: Text }
data SizeRow { product: Typed, size: Int }

data Route {
  slots: List<SlotRow>,
  stock: List<StockRow>,
  sizes: List<SizeRow>,
  tote: Int?,
  with_samples: Bool = false,
}

fn draw_name(edit rng: random.Rng, spellings: [List<Text>]) -> Typed {
  name = rng.below(spellings.size)
  Typed { name, spelling: rng.below(spellings[name].size) }
}

fn draw_route(edit rng: random.Rng) -> Route {
  sizes = List.filled_by(product_spellings.size, name => {
    SizeRow { product: Typed { name, spelling: rng.below(3) }, size: 1 + rng.below(3) }
  })

  var route = Route { slots: [], stock: [], sizes, tote: none }
  for _ in 0..rng.between(2, 4) {
    route.slots.push(SlotRow {
      machine: draw_name(edit rng, machine_spellings),
      slot: draw_name(edit rng, slot_spellings),
      product: draw_name(edit rng, product_spellings),
      rest: "6,{rng.below(3)},{rng.below(3)}",
    })

    route.stock.push(StockRow {
      product: draw_name(edit rng, product_spellings),
      rest: "{rng.below(6)},2027-01-0{rng.between(5, 9)}",
    })
  }

  route
}

fn Typed.text(self, spellings: [List<Text>]) -> Text { spellings[@name][@spelling] }

fn Route.run(self) -> CommandResult {
  slot_rows = @slots.map(row => {
    place = "{row.machine.text(machine_spellings)},{row.slot.text(slot_spellings)}"
    "{place},{row.product.text(product_spellings)},{row.rest}"
  })

  size_rows = @sizes.map(row => "{row.product.text(product_spellings)},{row.size}")
  write_file("sizes", sizes_header + size_rows.join("\n"))
  var options: Text = if @tote is some(room) { "--tote {room} --sizes sizes" } else { "" }
  if @with_samples { options.add(" --samples") }
  run_on(slot_rows, @stock.map(row => "{row.product.text(product_spellings)},{row.rest}"), options)
}

// Changes to this name's first spelling in `column`, if it's there.
fn Typed.follow(edit self, column: [Typed]) {
  @spelling = column.filter(it => it.name == @name).map(it => it.spelling).min() else return
}

// Returns the files as one careful hand would have typed them.
fn Route.tidied(take self) -> Route {
  (machines, products) = (@slots.map(row => row.machine), @slots.map(row => row.product))
  for edit row in @slots {
    row.machine.follow(machines)
    row.product.follow(products)
  }

  for edit row in @stock { row.product.follow(products) }
  for edit row in @sizes { row.product.follow(products) }
  self
}

fn Route.in_capitals(take self) -> Route {
  for edit row in @slots {
    row.machine.spelling = 0
    row.slot.spelling = 0
    row.product.spelling = 0
  }

  for edit row in @stock { row.product.spelling = 0 }
  for edit row in @sizes { row.product.spelling = 0 }
  self
}

fn machine_order(printed: Str) -> List<Text> {
  printed.lines().filter(line => line.starts_with("==")).map(line => caseless(line.cut(':').0))
}

fn packed_by_product(printed: Str) -> List<Int> {
  rows = printed.lines().filter(line => not line.starts_with(" ")).map(line => line.words().list())
  product_spellings.map(spellings => {
    rows
      .filter(row => row.size == 4 and spellings.has(row[1]))
      .sum(row => row[2].to_int() else panic("that's the count"))
  })
}

fn expect_only_spelling_changes(seed: u64, tote: Int?) {
  var rng = random.new(seed)
  var route = Route { ..draw_route(edit rng), tote, with_samples: each(false, true) }
  places = Set.of(route.slots.map(row => (row.machine.name, row.slot.name)))
  with_tool(() => {
    outcome = route.run()
    expect outcome.exit_code == if places.size == route.slots.size { 0 } else { 2 }
    if outcome.exit_code != 0 { return }

    expect outcome.stdout.count("==\n") == Set.of(route.slots.map(row => row.machine.name)).size
    expect outcome == route.tidied().run()

    // With totes, the totals may depend on which machine is listed first. No spelling changes the
    // order of the products.
    in_capitals = route.in_capitals().run().stdout
    if tote is none or machine_order(outcome.stdout) == machine_order(in_capitals) {
      expect packed_by_product(outcome.stdout) == packed_by_product(in_capitals)
    }

    rng.shuffle(edit route.slots)
    rng.shuffle(edit route.stock)
    rng.shuffle(edit route.sizes)
    expect route.run() == outcome
  })
}

test "capitals only choose the spelling, and the order of rows nothing" (seed: u64) with scenarios {
  expect_only_spelling_changes(seed, none)
}

test "with totes, capitals can also reorder names, but do no more" (seed: u64, room: u8)
    with scenarios {
  expect_only_spelling_changes(seed, 1 + Int(room) % 8)
}
