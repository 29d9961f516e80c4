// What one run cost and earned.
import json { Json }
import sql { Row }
import time { Date }
import ./amounts { Boat, Fahrenheit, Pounds, Quantity, Sacks, Traps, UnitPrice, Usd, cost_of }
import ./calendar
import ./rent { Basis }

// All that's recorded about a run, with the prices and the lease that held on its day.
pub data Facts is Row {
  id: Int,
  pond_id: Int,
  day: Date,
  boat: Boat,
  previous_day: Date?,  // when its pond was last run before that day, by any boat
  bait: Text,
  water_f: Fahrenheit?,
  traps: Traps,
  sacks: Sacks,
  bait_pounds: Quantity,
  bait_price: UnitPrice,
  fuel_gallons: Quantity,
  fuel_price: UnitPrice,
  labor_hours: Quantity,
  labor_price: UnitPrice,
  sacks_sold: Sacks,
  pounds: Pounds,
  sold: Basis,
}

// A season is at most 366 days long.
pub type DaysInWater = Int where 1 <= it <= 365

pub data Outcome {
  run_id: Int,
  pond_id: Int,
  day: Date,
  boat: Boat,
  bait: Text,
  water_f: Fahrenheit?,
  days_in_water: DaysInWater?,
  traps: Traps,
  sacks: Sacks,
  unsold_sacks: Sacks,
  pounds: Pounds,
  revenue: Usd,
  bait_cost: Usd,
  fuel_cost: Usd,
  labor_cost: Usd,
  rent: Usd,
  margin: Usd,
} where @margin == @revenue - @bait_cost - @fuel_cost - @labor_cost - @rent

pub Outcome is Json { writes_null = true }

pub fn outcome_of(run: Facts) -> Outcome {
  // What was logged and sold comes through unchanged.
  claim result.run_id == run.id and result.pond_id == run.pond_id and result.day == run.day
  claim result.boat == run.boat and result.bait == run.bait and result.water_f == run.water_f
  claim result.traps == run.traps and result.sacks == run.sacks and result.pounds == run.pounds

  // Every sack is either sold or unsold.
  claim run.sacks_sold + result.unsold_sacks == run.sacks

  // The traps have been in since the pond's last run, if that was in the same season.
  claim match run.previous_day {
    some(previous) if calendar.is_in_season(previous, calendar.season_of(run.day)) =>
      result.days_in_water is some(days) and previous.day_number() + days == run.day.day_number()
    else => result.days_in_water is none
  }

  claim result.bait_cost == cost_of(run.bait_pounds, run.bait_price)
  claim result.fuel_cost == cost_of(run.fuel_gallons, run.fuel_price)
  claim result.labor_cost == cost_of(run.labor_hours, run.labor_price)
  claim result.rent == run.sold.rent()
  claim result.margin
    == run.sold.revenue - result.bait_cost - result.fuel_cost - result.labor_cost - result.rent

  // A run never seems to have earned more than it sold for.
  claim result.revenue == run.sold.revenue and result.margin <= run.sold.revenue

  bait_cost = cost_of(run.bait_pounds, run.bait_price)
  fuel_cost = cost_of(run.fuel_gallons, run.fuel_price)
  labor_cost = cost_of(run.labor_hours, run.labor_price)
  rent = run.sold.rent()
  Outcome {
    run_id: run.id,
    pond_id: run.pond_id,
    day: run.day,
    boat: run.boat,
    bait: run.bait,
    water_f: run.water_f,
    days_in_water: days_in_water(run.previous_day, run.day),
    traps: run.traps,
    sacks: run.sacks,
    unsold_sacks: run.sacks - run.sacks_sold,
    pounds: run.pounds,
    revenue: run.sold.revenue,
    bait_cost,
    fuel_cost,
    labor_cost,
    rent,
    margin: run.sold.revenue - bait_cost - fuel_cost - labor_cost - rent,
  }
}

pub spec fn are_outcomes_of(outcomes: [Outcome], runs: [Facts]) -> Bool {
  outcomes.size == runs.size
    and every i, run in runs { outcome_of(run) returns _ and outcome_of(run) == outcomes[i] }
}

// Traps come out between seasons, so it isn't known for a pond's first run of each.
fn days_in_water(previous_day: Date?, day: Date) -> DaysInWater? {
  previous = try previous_day
  if calendar.season_of(previous) != calendar.season_of(day) { return none }
  time.days_between(previous, day)
}

// Until all of its sacks are sold, a run's pounds and revenue are only part of what it caught.
pub fn Outcome.is_settled(self) -> Bool { @unsold_sacks == 0 }
