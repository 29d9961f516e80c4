// The totals and rates of any set of runs. Rates can't be combined, so a report adds up tallies, a
// pond at a time, and only divides at the end.
import json { Json }
import ./amounts { Pounds, Usd }
import ./outcomes { Outcome }

// While sacks are unsold, the margin has their costs but not their revenue.
pub data Totals {
  runs: Int = 0,
  traps: Int = 0,
  trap_days: Int = 0,  // of the runs whose days in the water are known
  sacks: Int = 0,
  unsold_sacks: Int = 0,
  pounds: Pounds = 0,
  revenue: Usd = 0,
  bait_cost: Usd = 0,
  fuel_cost: Usd = 0,
  labor_cost: Usd = 0,
  margin: Usd = 0,
}

pub Totals is Json { skip trap_days }

fn totals_of(runs: [Outcome]) -> Totals {
  claim adds_up(result, runs)

  Totals {
    runs: runs.size,
    traps: runs.sum(run => run.traps),
    trap_days: runs.sum(run => run.traps * (run.days_in_water else 0)),
    sacks: runs.sum(run => run.sacks),
    unsold_sacks: runs.sum(run => run.unsold_sacks),
    pounds: Pounds.units(runs.sum(run => run.pounds.units)),
    revenue: Usd.units(runs.sum(run => run.revenue.units)),
    bait_cost: Usd.units(runs.sum(run => run.bait_cost.units)),
    fuel_cost: Usd.units(runs.sum(run => run.fuel_cost.units)),
    labor_cost: Usd.units(runs.sum(run => run.labor_cost.units)),
    margin: Usd.units(runs.sum(run => run.margin.units)),
  }
}

fn Totals.plus(self, other: Totals) -> Totals {
  Totals {
    runs: @runs + other.runs,
    traps: @traps + other.traps,
    trap_days: @trap_days + other.trap_days,
    sacks: @sacks + other.sacks,
    unsold_sacks: @unsold_sacks + other.unsold_sacks,
    pounds: @pounds + other.pounds,
    revenue: @revenue + other.revenue,
    bait_cost: @bait_cost + other.bait_cost,
    fuel_cost: @fuel_cost + other.fuel_cost,
    labor_cost: @labor_cost + other.labor_cost,
    margin: @margin + other.margin,
  }
}

// A run is timed if its days in the water are known.
pub data Tally {
  all: Totals = Totals {},
  settled: Totals = Totals {},
  timed: Totals = Totals {},
  settled_and_timed: Totals = Totals {},
}

pub fn tally(runs: [Outcome]) -> Tally {
  claim is_tally_of(result, runs)

  timed = runs.filter(run => run.days_in_water is not none)
  Tally {
    all: totals_of(runs),
    settled: totals_of(runs.filter(run => run.is_settled())),
    timed: totals_of(timed),
    settled_and_timed: totals_of(timed.filter(run => run.is_settled())),
  }
}

pub fn Tally.plus(self, other: Tally) -> Tally {
  Tally {
    all: @all.plus(other.all),
    settled: @settled.plus(other.settled),
    timed: @timed.plus(other.timed),
    settled_and_timed: @settled_and_timed.plus(other.settled_and_timed),
  }
}

pub type Rate = Decimal(4)

// Each is one total over another, or none if there's nothing to divide by. Sacks are known as soon
// as a run is logged. Pounds and margins aren't, so those rates only count settled runs, above the
// line and below it.
pub data Rates {
  sacks_per_trap: Rate?,
  pounds_per_trap: Rate?,
  margin_per_trap: Rate?,
  // These leave out each pond's first run of the season.
  days_in_water: Rate?,  // of the average trap
  pounds_per_trap_day: Rate?,
  margin_per_trap_day: Rate?,
}

pub Rates is Json { writes_null = true }

pub data Figures is Json { totals: Totals, settled_runs: Int, rates: Rates }

pub fn Tally.figures(self) -> Figures {
  // A rate for each trap is the total catch, or margin, over the total traps emptied.
  claim result.totals == @all
  claim is_ratio(result.rates.sacks_per_trap, 100 * @all.sacks, @all.traps)
  claim is_ratio(result.rates.pounds_per_trap, @settled.pounds.units, @settled.traps)
  claim is_ratio(result.rates.margin_per_trap, @settled.margin.units, @settled.traps)

  Figures {
    totals: @all,
    settled_runs: @settled.runs,
    rates: Rates {
      sacks_per_trap: per(100 * @all.sacks, @all.traps),
      pounds_per_trap: per(@settled.pounds.units, @settled.traps),
      margin_per_trap: per(@settled.margin.units, @settled.traps),
      days_in_water: per(100 * @timed.trap_days, @timed.traps),
      pounds_per_trap_day: per(@settled_and_timed.pounds.units, @settled_and_timed.trap_days),
      margin_per_trap_day: per(@settled_and_timed.margin.units, @settled_and_timed.trap_days),
    },
  }
}

pub fn of(runs: [Outcome]) -> Figures { tally(runs).figures() }

// Divides an amount that's given in hundredths of its unit.
pub fn per(hundredths: Int, count: Int) -> Rate? {
  require count >= 0
  claim is_ratio(result, hundredths, count)

  if count == 0 { return none }
  Rate.units(hundredths.mul_div(100, count, :half_up) else panic("a rate fits in an Int"))
}

// ## What's proved

spec fn adds_up(totals: Totals, runs: [Outcome]) -> Bool {
  totals.traps == runs.sum(run => run.traps)
    and totals.sacks == runs.sum(run => run.sacks)
    and totals.pounds.units == runs.sum(run => run.pounds.units)
    and totals.revenue.units == runs.sum(run => run.revenue.units)
    and totals.margin.units == runs.sum(run => run.margin.units)
}

spec fn sold_out(runs: [Outcome]) -> [Outcome] { runs.filter(run => run.unsold_sacks == 0) }

spec fn is_tally_of(sums: Tally, runs: [Outcome]) -> Bool {
  adds_up(sums.all, runs) and adds_up(sums.settled, sold_out(runs))
}

// Whether `rate` is `hundredths / 100 / count` to its four places, or none for a count of zero.
spec fn is_ratio(rate: Rate?, hundredths: Int, count: Int) -> Bool {
  known = rate else return count == 0
  count > 0 and -count <= 2 * (known.units * count - hundredths * 100) <= count
}

// Adding up pond by pond comes to the same as adding up all of the runs at once.
pub proof fn tallies_add(first: Tally, these: [Outcome], second: Tally, those: [Outcome]) {
  require is_tally_of(first, these), is_tally_of(second, those)
  claim is_tally_of(first.plus(second), these + those)
}
