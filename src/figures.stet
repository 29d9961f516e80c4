// The totals and rates of any set of runs. Rates can't be combined, so a report adds up tallies, a
// pond at a time, and only divides at the end.
part figures_proofs

import json { Json }
import ./amounts { Pounds, Usd }
import ./outcomes { Outcome }

// While sacks are unsold, the margin has their costs but not their revenue or their rent.
pub data Totals {
  runs: Int = 0,
  traps: Int = 0,
  trap_days: Int = 0,  // of the runs whose days in the water are known
  sacks: Int = 0,
  unsold_sacks: Int = 0,
  pounds: Pounds = 0,
  revenue: Usd = 0,
  bait_cost: Usd = 0,
  fuel_cost: Usd = 0,
  labor_cost: Usd = 0,
  rent: Usd = 0,
  margin: Usd = 0,
}

pub Totals is Json { skip trap_days }

fn totals_of(runs: [Outcome]) -> Totals {
  claim adds_up(result, runs)

  Totals {
    runs: runs.size,
    traps: runs.sum(run => run.traps),
    trap_days: runs.sum(run => run.traps * (run.days_in_water else 0)),
    sacks: runs.sum(run => run.sacks),
    unsold_sacks: runs.sum(run => run.unsold_sacks),
    pounds: Pounds.units(runs.sum(run => run.pounds.units)),
    revenue: Usd.units(runs.sum(run => run.revenue.units)),
    bait_cost: Usd.units(runs.sum(run => run.bait_cost.units)),
    fuel_cost: Usd.units(runs.sum(run => run.fuel_cost.units)),
    labor_cost: Usd.units(runs.sum(run => run.labor_cost.units)),
    rent: Usd.units(runs.sum(run => run.rent.units)),
    margin: Usd.units(runs.sum(run => run.margin.units)),
  }
}

fn Totals.plus(self, other: Totals) -> Totals {
  Totals {
    runs: @runs + other.runs,
    traps: @traps + other.traps,
    trap_days: @trap_days + other.trap_days,
    sacks: @sacks + other.sacks,
    unsold_sacks: @unsold_sacks + other.unsold_sacks,
    pounds: @pounds + other.pounds,
    revenue: @revenue + other.revenue,
    bait_cost: @bait_cost + other.bait_cost,
    fuel_cost: @fuel_cost + other.fuel_cost,
    labor_cost: @labor_cost + other.labor_cost,
    rent: @rent + other.rent,
    margin: @margin + other.margin,
  }
}

// A run is timed if its days in the water are known. Only proofs can see `runs`, which takes no
// memory, and lets a claim say which runs a tally has counted.
pub type Tally {
  pub readonly runs: ProofOnly<List<Outcome>> = proof_only([]),
  pub readonly all: Totals = Totals {},
  settled: Totals = Totals {},
  timed: Totals = Totals {},
  settled_and_timed: Totals = Totals {},
}
  // However a tally was put together, it comes to the same as adding up all of its runs at once.
  claim adds_up(@all, @runs)
  claim adds_up(@settled, settled_of(@runs))
  claim adds_up(@timed, with_days(@runs))
  claim adds_up(@settled_and_timed, settled_of(with_days(@runs)))

pub fn no_runs() -> Tally {
  claim result.runs.is_empty()

  Tally {}
}

pub fn tally(runs: [Outcome]) -> Tally {
  claim result.runs == runs

  timed = runs.filter(run => run.days_in_water is not none)
  Tally {
    runs: proof_only(runs),
    all: totals_of(runs),
    settled: totals_of(runs.filter(run => run.is_settled())),
    timed: totals_of(timed),
    settled_and_timed: totals_of(timed.filter(run => run.is_settled())),
  }
}

pub fn Tally.plus(self, other: Tally) -> Tally {
  claim result.runs == @runs + other.runs

  proof tallies_add(self, other)
  Tally {
    runs: proof_only(@runs + other.runs),
    all: @all.plus(other.all),
    settled: @settled.plus(other.settled),
    timed: @timed.plus(other.timed),
    settled_and_timed: @settled_and_timed.plus(other.settled_and_timed),
  }
}

pub type Rate = Decimal(4)

// Each is one total over another, or none if there's nothing to divide by. Sacks are known as soon
// as a run is logged. Pounds and margins aren't, so those rates only count settled runs, above the
// line and below it.
pub data Rates {
  sacks_per_trap: Rate?,
  pounds_per_trap: Rate?,
  margin_per_trap: Rate?,
  // These leave out each pond's first run of the season.
  days_in_water: Rate?,  // of the average trap
  pounds_per_trap_day: Rate?,
  margin_per_trap_day: Rate?,
}

pub Rates is Json { writes_null = true }

pub data Figures is Json { totals: Totals, settled_runs: Int, rates: Rates }

pub fn Tally.figures(self) -> Figures {
  claim are_figures_of(result, @runs)

  proof margins_add_up(@runs)
  Figures {
    totals: @all,
    settled_runs: @settled.runs,
    rates: Rates {
      sacks_per_trap: per(100 * @all.sacks, @all.traps),
      pounds_per_trap: per(@settled.pounds.units, @settled.traps),
      margin_per_trap: per(@settled.margin.units, @settled.traps),
      days_in_water: per(100 * @timed.trap_days, @timed.traps),
      pounds_per_trap_day: per(@settled_and_timed.pounds.units, @settled_and_timed.trap_days),
      margin_per_trap_day: per(@settled_and_timed.margin.units, @settled_and_timed.trap_days),
    },
  }
}

pub fn of(runs: [Outcome]) -> Figures {
  claim are_figures_of(result, runs)

  tally(runs).figures()
}

// Divides an amount that's given in hundredths of its unit.
pub fn per(hundredths: Int, count: Int) -> Rate? {
  require count >= 0
  claim is_ratio(result, hundredths, count)

  if count == 0 { return none }
  Rate.units(hundredths.mul_div(100, count, :half_up) else panic("a rate fits in an Int"))
}

// ## What's proved

// Every total is the sum of its runs', the margin is the revenue less all three costs and the rent,
// and every rate is one sum over another.
pub spec fn are_figures_of(figures: Figures, runs: [Outcome]) -> Bool {
  opaque
  (rates, settled, timed) = (figures.rates, settled_of(runs), with_days(runs))
  both = settled_of(timed)
  adds_up(figures.totals, runs)
    and is_net_of_costs(figures.totals)
    and figures.settled_runs == settled.size
    and is_ratio(rates.sacks_per_trap, 100 * runs.sum(run => run.sacks), traps_of(runs))
    and is_ratio(rates.pounds_per_trap, pounds_of(settled), traps_of(settled))
    and is_ratio(rates.margin_per_trap, margin_of(settled), traps_of(settled))
    and is_ratio(rates.days_in_water, 100 * trap_days_of(timed), traps_of(timed))
    and is_ratio(rates.pounds_per_trap_day, pounds_of(both), trap_days_of(both))
    and is_ratio(rates.margin_per_trap_day, margin_of(both), trap_days_of(both))
}

spec fn settled_of(runs: [Outcome]) -> [Outcome] { runs.filter(run => run.unsold_sacks == 0) }

spec fn with_days(runs: [Outcome]) -> [Outcome] {
  runs.filter(run => run.days_in_water is not none)
}

spec fn traps_of(runs: [Outcome]) -> Int { runs.sum(run => run.traps) }
spec fn pounds_of(runs: [Outcome]) -> Int { runs.sum(run => run.pounds.units) }
spec fn margin_of(runs: [Outcome]) -> Int { runs.sum(run => run.margin.units) }

spec fn trap_days_of(runs: [Outcome]) -> Int {
  runs.sum(run => run.traps * (run.days_in_water else 0))
}

spec fn adds_up(totals: Totals, runs: [Outcome]) -> Bool {
  totals.runs == runs.size
    and totals.traps == traps_of(runs)
    and totals.trap_days == trap_days_of(runs)
    and totals.sacks == runs.sum(run => run.sacks)
    and totals.unsold_sacks == runs.sum(run => run.unsold_sacks)
    and totals.pounds.units == pounds_of(runs)
    and totals.revenue.units == runs.sum(run => run.revenue.units)
    and totals.bait_cost.units == runs.sum(run => run.bait_cost.units)
    and totals.fuel_cost.units == runs.sum(run => run.fuel_cost.units)
    and totals.labor_cost.units == runs.sum(run => run.labor_cost.units)
    and totals.rent.units == runs.sum(run => run.rent.units)
    and totals.margin.units == margin_of(runs)
}

spec fn is_net_of_costs(totals: Totals) -> Bool {
  totals.margin
    == totals.revenue - totals.bait_cost - totals.fuel_cost - totals.labor_cost - totals.rent
}

// Whether `rate` is `hundredths / 100 / count` to its four places, or none for a count of zero.
pub spec fn is_ratio(rate: Rate?, hundredths: Int, count: Int) -> Bool {
  known = rate else return count == 0
  count > 0 and -count <= 2 * (known.units * count - hundredths * 100) <= count
}
