// The totals and rates of any set of runs.
import json { Json }
import ./amounts { Pounds, Usd }
import ./outcomes { Outcome }

// Everything so far. While sacks are unsold, the margin has their costs but not their revenue.
pub data Totals is Json {
  runs: Int,
  settled_runs: Int,
  traps: Int,
  sacks: Int,
  unsold_sacks: Int,
  pounds: Pounds,
  revenue: Usd,
  bait_cost: Usd,
  fuel_cost: Usd,
  labor_cost: Usd,
  margin: Usd,
}

pub fn totals_of(runs: [Outcome]) -> Totals {
  claim result.pounds.units == runs.sum(run => run.pounds.units)
  claim result.revenue.units == runs.sum(run => run.revenue.units)
  claim result.margin.units == runs.sum(run => run.margin.units)

  Totals {
    runs: runs.size,
    settled_runs: runs.count(run => run.is_settled()),
    traps: runs.sum(run => run.traps),
    sacks: runs.sum(run => run.sacks),
    unsold_sacks: runs.sum(run => run.unsold_sacks),
    pounds: Pounds.units(runs.sum(run => run.pounds.units)),
    revenue: Usd.units(runs.sum(run => run.revenue.units)),
    bait_cost: Usd.units(runs.sum(run => run.bait_cost.units)),
    fuel_cost: Usd.units(runs.sum(run => run.fuel_cost.units)),
    labor_cost: Usd.units(runs.sum(run => run.labor_cost.units)),
    margin: Usd.units(runs.sum(run => run.margin.units)),
  }
}

pub type Rate = Decimal(4)

// Each is one total over another, or none if there's nothing to divide by. Sacks are known as soon
// as a run is logged. Pounds and margins aren't, so those rates only count settled runs, above the
// line and below it.
pub data Rates {
  sacks_per_trap: Rate?,
  pounds_per_trap: Rate?,
  margin_per_trap: Rate?,
  // These leave out each pond's first run of the season.
  days_in_water: Rate?,  // of the average trap
  pounds_per_trap_day: Rate?,
  margin_per_trap_day: Rate?,
}

pub Rates is Json { writes_null = true }

// Whether `rate` is `hundredths / 100 / count` to its four places, or none for a count of zero.
spec fn is_ratio(rate: Rate?, hundredths: Int, count: Int) -> Bool {
  known = rate else return count == 0
  count > 0 and -count <= 2 * (known.units * count - hundredths * 100) <= count
}

pub fn rates_of(runs: [Outcome]) -> Rates {
  claim is_ratio(
    result.sacks_per_trap,
    100 * runs.sum(run => run.sacks),
    runs.sum(run => run.traps),
  )

  spec sold_out = runs.filter(run => run.unsold_sacks == 0)
  spec emptied = sold_out.sum(run => run.traps)
  claim is_ratio(result.pounds_per_trap, sold_out.sum(run => run.pounds.units), emptied)
  claim is_ratio(result.margin_per_trap, sold_out.sum(run => run.margin.units), emptied)

  settled = runs.filter(run => run.is_settled())
  settled_traps = settled.sum(run => run.traps)
  timed = runs.filter(run => run.days_in_water is not none)
  settled_and_timed = timed.filter(run => run.is_settled())
  Rates {
    sacks_per_trap: per(100 * runs.sum(run => run.sacks), runs.sum(run => run.traps)),
    pounds_per_trap: per(settled.sum(run => run.pounds.units), settled_traps),
    margin_per_trap: per(settled.sum(run => run.margin.units), settled_traps),
    days_in_water: per(100 * trap_days(timed), timed.sum(run => run.traps)),
    pounds_per_trap_day: per(
      settled_and_timed.sum(run => run.pounds.units),
      trap_days(settled_and_timed),
    ),
    margin_per_trap_day: per(
      settled_and_timed.sum(run => run.margin.units),
      trap_days(settled_and_timed),
    ),
  }
}

fn trap_days(timed: [Outcome]) -> Int {
  timed.sum(run => run.traps * (run.days_in_water else panic("these runs' days are known")))
}

// Divides an amount that's given in hundredths of its unit.
pub fn per(hundredths: Int, count: Int) -> Rate? {
  require count >= 0
  claim is_ratio(result, hundredths, count)

  if count == 0 { return none }
  Rate.units(hundredths.mul_div(100, count, :half_up) else panic("a rate fits in an Int"))
}

pub data Figures is Json { totals: Totals, rates: Rates }

pub fn of(runs: [Outcome]) -> Figures { Figures { totals: totals_of(runs), rates: rates_of(runs) } }
