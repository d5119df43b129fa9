// Why a plan whose machines' slots are together gives each machine just one list.
part of lists

proof fn one_run_for_each_machine(refills: [Refill]) {
  require plans.are_together(refills.map(refill => refill.slot))
  decreases refills.size

  spec runs = refills.chunks_by(machine_of)
  claim every run in runs {
    any refill in refills { refill.slot.machine == run[0].slot.machine }
  }

  claim runs.all_distinct(run => run[0].slot.machine)

  if refills.size > 0 {
    rest = refills[runs[0].size..]
    prove every refill in rest { refill.slot.machine != refills[0].slot.machine }
    one_run_for_each_machine(rest)
  }
}
