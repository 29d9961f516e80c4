import ./samples { date }

fn days(previous: Str, day: Str) -> DaysInWater? { days_in_water(date(previous), date(day)) }

test "days in the water run across a new year and a leap day, but not into a new season" {
  expect days("2026-12-31", "2027-01-01") == 1
  expect days("2028-02-28", "2028-03-01") == 2
  expect days("2027-09-01", "2028-08-31") == 365
  expect days("2027-08-31", "2027-09-01") is none
  expect days("2026-03-01", "2027-03-02") is none
}
