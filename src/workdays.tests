import ./samples { date, run }

test "a day's runs are added together, and the days are in order" {
  expect of([
    run(margin: 50, days_in_water: 3, traps: 100, sacks: 4),
    run(margin: 7, days_in_water: none, day: "2027-02-26"),
    run(margin: -100, days_in_water: 3, traps: 300, sacks: 0),
  ])
    == [
      Workday {
        day: date("2027-02-26"),
        days_in_water: none,
        traps: 100,
        sacks: 4,
        is_settled: true,
        margin: 7,
      },
      Workday {
        day: date("2027-03-01"),
        days_in_water: 3,
        traps: 400,
        sacks: 4,
        is_settled: true,
        margin: -50,
      },
    ]
  expect of([]).is_empty()
}

test "a day is settled once every boat's run is" {
  (first, second) = (each(0, 1), each(0, 1))
  expect of([run(unsold_sacks: first), run(unsold_sacks: second)])[0].is_settled
    == (first + second == 0)
}

test "a day can have more traps and sacks than one run may" {
  day = of(List.filled(20, run(traps: 100_000, sacks: 10_000)))[0]
  expect day.traps == 2_000_000 and day.sacks == 200_000
}
