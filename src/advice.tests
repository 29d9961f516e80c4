import ./samples { date, in_a_row, run }

fn advice_on_dated(runs: [Outcome]) -> Advice { advise(runs, date("2027-03-01")) }

fn advice_on(runs: [Outcome]) -> Advice { advice_on_dated(in_a_row(runs)) }

fn three(margin: Usd, days: DaysInWater?, traps: amounts.Traps = 100) -> List<Outcome> {
  List.filled(3, run(margin, days, traps))
}

test "the best interval pays the most for each trap and day, and not for each trip" {
  expect advice_on(three(50, 1) + three(120, 2) + three(200, 4)).best_days == 2
  expect advice_on(three(300, 2, traps: 400) + three(150, 3)).best_days == 3
}

test "of two intervals that pay the same, the longer is recommended" {
  expect advice_on(three(150, 3) + three(100, 2)).best_days == 3
  expect advice_on(three(100.01, 2) + three(150, 3)).best_days == 2
}

test "two lucky runs don't make a recommendation" {
  lucky = three(900, 1)[1..]
  expect advice_on(lucky + three(10, 3)).best_days == 3
  expect advice_on(lucky).best_days is none and advice_on(lucky).verdict == :too_few_runs
  expect advice_on([]) == Advice { verdict: :too_few_runs, best_days: none, intervals: [] }
}

test "the runs have to cover their costs, taken together" {
  expect advice_on([run(margin: -50), run(margin: -50), run(margin: 100)]).best_days == 2
  short = advice_on([run(margin: -50), run(margin: -50), run(margin: 99.99)])
  expect short.best_days is none and short.verdict == :not_paying
}

test "only settled runs of the last 30 days count" {
  two = in_a_row([run(margin: 50), run(margin: 50)])
  expect advice_on_dated(two + [run(day: "2027-01-31")]).best_days == 2
  expect advice_on_dated(two + [run(day: "2027-01-30")]).best_days is none
  expect advice_on_dated(two + [run(day: "2027-03-02")]).best_days is none
  expect advice_on(two + [run(unsold_sacks: 1)]).best_days is none
}

test "a pond can pay with no interval to recommend, or pay at just one interval" {
  scattered = advice_on([run(50, none), run(50, 3), run(50, 2)])
  expect scattered.verdict == :worth_running and scattered.best_days is none
  expect scattered.intervals.map(interval => interval.days) == [2, 3]
  expect advice_on(three(50, none)).best_days is none

  rushed = advice_on(three(-90, 1) + three(20, 4))
  expect rushed.verdict == :worth_running and rushed.best_days == 4
}

test "a pond whose latest runs lost money has no best interval, but lists one that paid" {
  rushed = advice_on(three(200, 4) + three(-1, 1))
  expect rushed.verdict == :not_paying and rushed.best_days is none
  expect rushed.intervals.map(interval => (interval.days, interval.margin)) == [(1, -3), (4, 600)]
}

test "the latest runs go by their days, and not by the order that they were read in" {
  expect advice_on_dated(in_a_row(three(200, 2) + three(-1, 2)).reversed()).verdict == :not_paying
  expect advice_on_dated(in_a_row(three(-200, 2) + three(1, 2)).reversed()).verdict
    == :worth_running
}

test "a pond isn't written off for its empty runs while most of its catch waits to be sold" {
  empty = List.filled(3, run(margin: -100, sacks: 0, pounds: 0))
  waiting = run(margin: -100, unsold_sacks: 4, pounds: 0)
  expect advice_on(empty + List.filled(4, waiting)).verdict == :too_few_runs
  expect advice_on(empty + List.filled(3, waiting)).verdict == :too_few_runs
  expect advice_on(empty + [waiting]).verdict == :too_few_runs
  expect advice_on(empty + [waiting, run(margin: 40)]).verdict == :not_paying
  expect advice_on(empty).verdict == :not_paying
}

test "unsold runs that are no longer recent don't hold up a verdict" {
  paid = in_a_row(three(40, 2))
  waiting = ["2027-01-31", "2027-02-01", "2027-02-02", "2027-02-03"].map(day => {
    run(unsold_sacks: 1, day: day)
  })

  expect advise(waiting + paid, date("2027-03-01")).verdict == :too_few_runs
  expect advise(waiting + paid, date("2027-03-02")).verdict == :worth_running
}

test "twenty boats on each of two days aren't enough for a verdict or an interval" {
  two_days = in_a_row([run(margin: 40), run(margin: 40)]).flat_map(each => List.filled(20, each))
  expect advice_on_dated(two_days) == Advice {
    verdict: :too_few_runs,
    best_days: none,
    intervals: [Interval { days: 2, runs: 2, traps: 4_000, margin: 1_600 }],
  }
}

test "the latest three runs are three days, with all of their boats" {
  days = in_a_row([run(margin: -500), run(margin: 40), run(margin: 40)])
  expect advice_on_dated(days + three(40, 2)).verdict == :not_paying
  expect advice_on_dated(days + three(140, 2)).verdict == :worth_running
}

test "many boats' unsold catch on one day is one unsettled run" {
  days = in_a_row(three(40, 2) + [run(margin: 40)])
  advice = advice_on_dated(days + List.filled(19, run(unsold_sacks: 4)))
  expect advice.verdict == :worth_running and advice.intervals[0].runs == 3
}

test "an interval has to have covered its costs both in all and on its latest three runs" {
  expect advice_on(three(400, 2) + three(-1, 2) + three(50, 4)).best_days == 4
  expect advice_on(three(-400, 2) + three(300, 2) + three(50, 4)).best_days == 4
  expect advice_on(three(-400, 2) + three(600, 2) + three(50, 4)).best_days == 2

  // It's still compared by all of its runs.
  expect advice_on(three(400, 2) + three(1, 2) + three(50, 4)).best_days == 2
}

test "an interval's latest three runs are its last three settled days, with all of their boats" {
  days = in_a_row(three(400, 2) + three(-80, 2) + [run(margin: 900)] + three(50, 4))
  expect advice_on_dated(days.reversed()).best_days == 2
  expect advice_on_dated(days + [run(unsold_sacks: 1, day: "2027-02-26")]).best_days == 4
  expect advice_on_dated(days + [run(margin: -740, day: "2027-02-24")]).best_days == 2
  expect advice_on_dated(days + [run(margin: -740.01, day: "2027-02-24")]).best_days == 4
}
