// Runs for the tests of pure functions.
import time { Date }
import ./amounts { Pounds, Sacks, Traps, Usd }
import ./outcomes { DaysInWater, Outcome }

pub fn date(text: Str) -> Date { Date.parse(text) else panic("that's a date") }

// A run that cost $100.
pub fn run(
  margin: Usd = 0,
  days_in_water: DaysInWater? = 2,
  traps: Traps = 100,
  sacks: Sacks = 4,
  unsold_sacks: Sacks = 0,
  pounds: Pounds = 140,
  day: Str = "2027-03-01",
) -> Outcome {
  Outcome {
    run_id: 1,
    pond_id: 1,
    day: date(day),
    boat: 1,
    bait: "shad",
    water_f: 62,
    days_in_water,
    traps,
    sacks,
    unsold_sacks,
    pounds,
    revenue: margin + 100,
    bait_cost: 50,
    fuel_cost: 18,
    labor_cost: 32,
    rent: 0,
    margin,
  }
}

// Gives each run a day of its own, so that the last is on 2027-03-01.
pub fn in_a_row(runs: [Outcome]) -> List<Outcome> {
  List.filled_by(runs.size, at => Outcome {
    ..runs[at],
    day: date("2027-03-01").plus_days(at + 1 - runs.size) else panic("that's a date"),
  })
}
