// Why sums can be taken a part at a time.
part of figures

proof fn tallies_add(first: Tally, second: Tally) {
  spec both = first.runs + second.runs
  claim is_sum(first.all, second.all, both)
  claim is_sum(first.settled, second.settled, settled_of(both))
  claim is_sum(first.timed, second.timed, with_days(both))
  claim is_sum(first.settled_and_timed, second.settled_and_timed, settled_of(with_days(both)))

  (these, those) = (first.runs, second.runs)
  filters_join(these, those)

  // Each of the four totals is over its own part of the runs: all of them,
  totals_add(first.all, these, second.all, those)

  // those that are settled,
  totals_add(first.settled, settled_of(these), second.settled, settled_of(those))

  // those that are timed,
  totals_add(first.timed, with_days(these), second.timed, with_days(those))

  // and those that are both.
  totals_add(
    first.settled_and_timed,
    settled_of(with_days(these)),
    second.settled_and_timed,
    settled_of(with_days(those)),
  )
}

spec fn is_sum(first: Totals, second: Totals, runs: [Outcome]) -> Bool {
  if first.plus(second) returns sum { adds_up(sum, runs) }
}

proof fn filters_join(these: [Outcome], those: [Outcome]) {
  claim settled_of(these + those) == settled_of(these) + settled_of(those)
  claim with_days(these + those) == with_days(these) + with_days(those)
  claim settled_of(with_days(these + those))
    == settled_of(with_days(these)) + settled_of(with_days(those))
}

proof fn totals_add(first: Totals, these: [Outcome], second: Totals, those: [Outcome]) {
  require adds_up(first, these), adds_up(second, those)
  claim is_sum(first, second, these + those)
}

proof fn margins_add_up(runs: [Outcome]) {
  claim margin_of(runs)
    == runs.sum(run => run.revenue.units)
      - runs.sum(run => run.bait_cost.units)
      - runs.sum(run => run.fuel_cost.units)
      - runs.sum(run => run.labor_cost.units)
      - runs.sum(run => run.rent.units)
}
