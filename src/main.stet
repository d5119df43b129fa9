// totes SLOTS STOCK [--date DATE] [--tote N [--sizes FILE]] [--samples]
import cli
import io
import system
import time { Date }
import zone
import ./inputs
import ./lists
import ./names { caseless }
import ./sharing
import ./slots { Slot }
import ./spelling
import ./totes { Room, Tote }

// Prints a packing list for each vending machine, in loading order.
data Options {
  slots: cli.File,   // CSV with the columns machine, slot, product, capacity, daily_sales, contents
  stock: cli.File,   // CSV with the columns product, quantity, expires
  date: Date?,       // the day that the machines are refilled, such as 2027-01-06 (default: today)
  tote: Room?,       // the room in each machine's tote, if it's limited
  sizes: cli.File?,  // CSV with the columns product, size (default: each item takes 1)
  samples: Bool,     // put one item in each empty slot that has no sales
} where sizes is none or tote is not none, "--sizes needs --tote"

Options is cli.Cli {
  slots as "SLOTS", stock as "STOCK", date as "--date DATE", tote as "--tote N"
  sizes as "--sizes FILE"
}

data BadInput { message: Text }

// No slot is planned twice, whatever capitals its rows use.
claim before sharing.share(all_slots, _, _, _, _) { slots.are_listed_once(all_slots) }

// The planner and the lists compare names exactly, so a machine has to reach them in one spelling.
claim before sharing.share(all_slots, _, _, _, _) {
  every a in all_slots {
    every b in all_slots { are_consistent(a.machine, b.machine) }
  }
}

// So does a product, in the slots and in the stock that could fill them.
claim before sharing.share(all_slots, lots, _, _, _) {
  every a in all_slots {
    (every b in all_slots { are_consistent(a.product, b.product) })
      and every lot in lots { are_consistent(a.product, lot.product) }
  }
}

// Says whether comparing two names exactly gives the right answer.
spec fn are_consistent(a: Str, b: Str) -> Bool { (a == b) == (caseless(a) == caseless(b)) }

fn read_file<T: Owned>(file: cli.File, parse: fn(Str) -> T fails inputs.Mistake) -> T {
  text = io.read_text(file.path()) catch e { fail BadInput { message: e.unquoted() } }
  parse(text) catch e {
    fail BadInput { message: "{file.path()}:{e.line}: {e.message}" }
  }
}

fn today() -> Date {
  local = zone.local(system.time_zone()) catch e {
    fail BadInput { message: "can't tell today's date, so give --date: {e}" }
  }

  local.to_local(Clock.now()).date
}

fn read_tote(options: Options, all_slots: [Slot]) -> Tote? {
  room = try options.tote
  file = options.sizes else return Tote { room }
  listed = read_file(file, inputs.read_sizes)
  sizes = totes.sizes_for(all_slots, listed) catch e {
    fail BadInput { message: "{file.path()}: there's no size for {e.product}" }
  }

  Tote { room, sizes }
}

fn run(options: Options) -> Text {
  // The lists are those of the plan for what was read, following `--date` and `--samples`.
  claim if succeeds {
    last inputs.read_slots returned all_slots
      and last inputs.read_stock returned lots
      and last sharing.share(planned_slots, planned_lots, delivery, _, with_samples) returned plan
      and planned_slots == spelling.respell_slots(all_slots)
      and planned_lots == spelling.respell_lots(lots, all_slots)
      and (options.date is none or options.date == delivery)
      and with_samples == options.samples
      and result == lists.packing_lists(plan)
  }

  // A run that succeeds has a machine to print a list for.
  claim if succeeds { last sharing.share returned plan and plan.refills.size > 0 }

  // The tote has the room that was asked for. An item takes its product's listed size, or else 1.
  claim before sharing.share(planned_slots, _, _, planned_tote, _) {
    planned_tote?.room == options.tote
      and if planned_tote is some(given) {
        if options.sizes is none {
          given.sizes.is_empty()
        } else {
          last inputs.read_sizes returned listed and every slot in planned_slots {
            listed.get(caseless(slot.product)) == given.size_of(slot.product)
          }
        }
      }
  }

  all_slots = read_file(options.slots, inputs.read_slots)
  if all_slots.is_empty() {
    fail BadInput { message: "{options.slots.path()}: the file has no slots" }
  }

  lots = read_file(options.stock, inputs.read_stock)
  tote = read_tote(options, all_slots)
  plan = sharing.share(
    spelling.respell_slots(all_slots),
    spelling.respell_lots(lots, all_slots),
    options.date else today(),
    tote,
    options.samples,
  )
  lists.packing_lists(plan)
}

fn main() -> u8 {
  // It prints the lists once, as they were made.
  claim before io.write_stdout(printed) { last run returned text and printed == text }
  claim io.write_stdout.calls.size <= 1
  claim if result == 0 {
    after run(_) returned _ { io.write_stdout returned _ }
  }

  // It follows the command line, and only reports success with no lists if that asked for help.
  claim before run(given) { last cli.read<Options> returned asked and given == asked }
  claim if result == 0 { io.write_stdout returned _ or cli.report returned 0 }

  options = cli.read<Options>("totes") catch e { return cli.report(e) }
  text = run(options) catch e {
    return io.report(2, "totes: {system.unquoted_line(e.message)}")
  }

  io.write_stdout(text) catch e { return io.report(3, "totes: the lists are incomplete: {e}") }
  0
}
