// Why the interval that's left leading has beaten every other, and why the rule does no harm.
part of advice

// Every wait that some run had is among the intervals, after all the shorter ones.
proof fn intervals_are_in_order(intervals: [Interval], settled: [Workday]) {
  require are_intervals_of(intervals, settled)
  claim every interval in intervals { has_totals_of(interval, settled) }
  claim every i in 0..intervals.size {
    every j in 0..i { intervals[j].days < intervals[i].days }
  }

  claim every days in 1..366 {
    if at_interval(settled, days).size > 0 {
      any interval in intervals { interval.days == days }
    }
  }
}

proof fn pay_is_transitive(runs: [Workday], low: Int, middle: Int, high: Int) {
  require low >= 1, middle >= 1, high >= 1, at_interval(runs, middle).size > 0
  claim if pays_no_more(runs, low, middle) and pays_no_more(runs, middle, high) {
    pays_no_more(runs, low, high)
  }

  (a, b, c) = (at_interval(runs, low), at_interval(runs, middle), at_interval(runs, high))
  ratios_are_ordered(
    margin_of(a),
    traps_of(a) * low,
    margin_of(b),
    traps_of(b) * middle,
    margin_of(c),
    traps_of(c) * high,
  )
}

// If a/x <= b/y and b/y <= c/z, then a/x <= c/z.
proof fn ratios_are_ordered(a: Int, x: Int, b: Int, y: Int, c: Int, z: Int) {
  require x >= 0, y > 0, z >= 0
  claim if a * y <= b * x and b * z <= c * y { a * z <= c * x }
}

proof fn rule_does_no_harm(verdict: Verdict, best_days: Int?, recent: [Workday], runs: [Outcome]) {
  require workdays.are_workdays_of(recent, runs)
  require is_supported(best_days, recent), is_verdict_on(verdict, best_days, recent)
  claim heeds_losses(verdict, best_days, recent)
  claim heeds_interval_losses(best_days, recent)
  claim waits_for_sales(verdict, best_days, recent)
  claim rests_on_three_days(verdict, best_days, runs)

  latest_three_are_last(settled_of(recent))
  if best_days is some(best) { latest_three_are_last(at_interval(settled_of(recent), best)) }
  catches_are_sold_or_waiting(recent)
  three_workdays_are_three_days(verdict, best_days, recent, runs)
}

proof fn catches_are_sold_or_waiting(recent: [Workday]) {
  spec caught = recent.filter(run => run.sacks > 0)
  spec waiting = recent.count(run => run.sacks > 0 and not run.is_settled)
  claim caught.count(run => not run.is_settled) == waiting
  claim caught.size == waiting + recent.count(run => run.sacks > 0 and run.is_settled)
}

// If just three settled runs are on or after some day, then they're the last three in the list.
proof fn latest_three_are_last(settled: [Workday]) {
  require workdays.are_in_order(settled)
  claim every first in settled {
    since = settled.filter(run => run.day >= first.day)
    if since.size == 3 { since == settled.last_items(3) }
  }

  prove every at, first in settled {
    settled.filter(run => run.day >= first.day) == settled[at..]
  } by {
    prove settled == settled[..at] + settled[at..]
    prove settled[..at].filter(run => run.day >= first.day) == []
  }
}

proof fn three_workdays_are_three_days(
  verdict: Verdict,
  best_days: Int?,
  recent: [Workday],
  runs: [Outcome],
) {
  require workdays.are_workdays_of(recent, runs)
  require verdict == :too_few_runs or recent.size >= 3
  require is_supported(best_days, recent)
  claim rests_on_three_days(verdict, best_days, runs)

  prove every workday in recent {
    any run in runs {
      run.day == workday.day and run.days_in_water == workday.days_in_water
    }
  }

  if verdict != :too_few_runs { days_differ(recent, runs) }
  if best_days is some(best) {
    prove workdays.are_in_order(settled_of(recent))
    days_differ(
      at_interval(settled_of(recent), best),
      runs.filter(run => run.days_in_water == best_days),
    )
  }
}

proof fn days_differ(some_days: [Workday], runs: [Outcome]) {
  require some_days.size >= 3, workdays.are_in_order(some_days)
  require every workday in some_days {
    any run in runs { run.day == workday.day }
  }

  claim has_three_days(runs)
}
