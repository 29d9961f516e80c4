import ./samples { date, run }

expect first_day(date("2027-08-31")) == date("2025-09-01")
expect first_day(date("2027-09-01")) == date("2026-09-01")

fn compare(runs: [Outcome], as_of: Date) -> Comparison { tally(runs, as_of).compare() }

test "a season is set against the last one up to the same date" {
  comparison = compare(
    [
      run(margin: 1, day: "2025-09-01"),
      run(margin: 2, day: "2026-03-01"),
      run(margin: 4, day: "2026-03-02"),
      run(margin: 8, day: "2026-08-31"),
      run(margin: 16, day: "2026-09-01"),
    ],
    date("2027-03-01"),
  )
  expect comparison.this_season.totals.margin == 16
  expect comparison.last_season_to_date.totals.margin == 3
  expect comparison.last_season_whole.totals.margin == 15
  expect comparison.change == Change { runs: -1, sacks: -4, pounds: -140, revenue: -87, margin: 13 }
}

test "February 29 is set against February 28" {
  runs = [run(day: "2027-02-28"), run(day: "2027-03-01")]
  expect compare(runs, date("2028-02-29")).last_season_to_date.totals.runs == 1
}

test "a run from before last season, or after the report's day, isn't counted" {
  as_of = date("2027-03-01")
  expect compare([run(day: "2025-08-31"), run(day: "2027-03-02")], as_of) == compare([], as_of)
}
