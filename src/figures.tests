import ./samples { run }

fn rates_of(runs: [Outcome]) -> Rates { of(runs).rates }

test "a small run doesn't count as much as a large one" {
  // These caught 3 pounds and 1 pound a trap, which would average 2.
  rates = rates_of([
    run(margin: -40, days_in_water: 4, traps: 10, sacks: 1, pounds: 30),
    run(margin: 1_880, days_in_water: 1, traps: 990, sacks: 28, pounds: 990),
  ])
  expect rates == Rates {
    sacks_per_trap: 0.029,
    pounds_per_trap: 1.02,
    margin_per_trap: 1.84,
    days_in_water: 1.03,
    pounds_per_trap_day: 0.9903,
    margin_per_trap_day: 1.7864,
  }
}

test "traps that caught nothing were still emptied" {
  rates = rates_of([run(pounds: 140), run(margin: -100, sacks: 0, pounds: 0)])
  expect rates.pounds_per_trap == 0.7 and rates.margin_per_trap == -0.5
}

test "a run that isn't all sold is in the totals, but doesn't drag the rates down" {
  figures = of([run(margin: 180), run(margin: -30, unsold_sacks: 3, pounds: 35)])
  expect figures.totals == Totals {
    runs: 2,
    traps: 200,
    trap_days: 400,
    sacks: 8,
    unsold_sacks: 3,
    pounds: 175,
    revenue: 350,
    bait_cost: 100,
    fuel_cost: 36,
    labor_cost: 64,
    margin: 150,
  }

  expect figures.settled_runs == 1
  expect figures.rates.sacks_per_trap == 0.04 and figures.rates.pounds_per_trap == 1.4
  expect figures.rates.margin_per_trap_day == 0.9
}

test "a season's first run has no rate for each day" {
  first = run(days_in_water: none, pounds: 500)
  expect rates_of([first]).days_in_water is none
  expect rates_of([first, run(pounds: 140)]).pounds_per_trap_day == 0.7
}

test "with no runs there are no rates" {
  expect rates_of([]).sacks_per_trap is none and rates_of([]).pounds_per_trap is none
}

// How the hands divide up the same work mustn't change how a pond looks.
test "a rate is the same if two runs are logged as one" (a: (u8, u16), b: (u8, u16)) {
  apart = [a, b].map(((traps, pounds)) => run(traps: Int(traps) + 1, pounds: Pounds(pounds)))
  together = run(traps: Int(a.0) + b.0 + 2, pounds: Pounds(a.1) + Pounds(b.1))
  expect rates_of(apart).pounds_per_trap == rates_of([together]).pounds_per_trap
}
