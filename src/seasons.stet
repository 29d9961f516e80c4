// A season so far, against the one before it.
import json { Json }
import time { Date }
import ./amounts { Pounds, Usd }
import ./calendar
import ./figures { Figures, Tally }
import ./outcomes { Outcome }

// The rule, in its own words: which runs each of the three columns counts.
pub spec fn this_season_so_far(runs: [Outcome], as_of: Date) -> [Outcome] {
  runs.filter(run => calendar.is_in_season(run.day, calendar.season_of(as_of)) and run.day <= as_of)
}

spec fn all_of_last_season(runs: [Outcome], as_of: Date) -> [Outcome] {
  runs.filter(run => calendar.is_in_season(run.day, calendar.season_of(as_of) - 1))
}

spec fn last_season_so_far(runs: [Outcome], as_of: Date) -> [Outcome] {
  runs.filter(run => {
    calendar.is_in_season(run.day, calendar.season_of(as_of) - 1)
      and (run.day.year + 1, run.day.month, run.day.day) <= (as_of.year, as_of.month, as_of.day)
  })
}

// The first day whose runs a comparison uses.
pub fn first_day(as_of: Date) -> Date {
  claim every day: Date {
    (day >= result) == (calendar.season_of(day) >= calendar.season_of(as_of) - 1)
  }

  calendar.season_start(calendar.season_of(as_of) - 1)
}

pub type Tallies {
  pub readonly runs: ProofOnly<List<Outcome>>,
  pub readonly as_of: ProofOnly<Date>,
  this_season: Tally,
  last_season_to_date: Tally,
  last_season_whole: Tally,
}
  claim @this_season.runs == this_season_so_far(@runs, @as_of)
  claim @last_season_to_date.runs == last_season_so_far(@runs, @as_of)
  claim @last_season_whole.runs == all_of_last_season(@runs, @as_of)

// A run that's before `first_day(as_of)` or after `as_of` isn't counted.
pub fn tally(runs: [Outcome], as_of: Date) -> Tallies {
  claim result.runs == runs and result.as_of == as_of

  (last_start, start) = (first_day(as_of), calendar.season_start(calendar.season_of(as_of)))
  a_year_ago = as_of.plus_months(-12) else panic("a report's year is in range")
  Tallies {
    runs: proof_only(runs),
    as_of: proof_only(as_of),
    this_season: figures.tally(runs.filter(run => start <= run.day <= as_of)),
    last_season_to_date: figures.tally(runs.filter(run => last_start <= run.day <= a_year_ago)),
    last_season_whole: figures.tally(runs.filter(run => last_start <= run.day < start)),
  }
}

pub fn Tallies.plus(self, other: Tallies) -> Tallies {
  proved require @as_of == other.as_of
  claim result.runs == @runs + other.runs and result.as_of == @as_of

  Tallies {
    runs: proof_only(@runs + other.runs),
    as_of: @as_of,
    this_season: @this_season.plus(other.this_season),
    last_season_to_date: @last_season_to_date.plus(other.last_season_to_date),
    last_season_whole: @last_season_whole.plus(other.last_season_whole),
  }
}

// This season less last season, both to the same date.
pub data Change is Json { runs: Int, sacks: Int, pounds: Pounds, revenue: Usd, margin: Usd }

pub data Comparison is Json {
  this_season: Figures,
  last_season_to_date: Figures,
  last_season_whole: Figures,
  change: Change,
}

pub spec fn is_comparison_of(comparison: Comparison, runs: [Outcome], as_of: Date) -> Bool {
  opaque
  (now, before) = (comparison.this_season.totals, comparison.last_season_to_date.totals)
  change = comparison.change
  figures.are_figures_of(comparison.this_season, this_season_so_far(runs, as_of))
    and figures.are_figures_of(comparison.last_season_to_date, last_season_so_far(runs, as_of))
    and figures.are_figures_of(comparison.last_season_whole, all_of_last_season(runs, as_of))
    and before.runs + change.runs == now.runs
    and before.sacks + change.sacks == now.sacks
    and before.pounds + change.pounds == now.pounds
    and before.revenue + change.revenue == now.revenue
    and before.margin + change.margin == now.margin
}

pub fn Tallies.compare(self) -> Comparison {
  claim is_comparison_of(result, @runs, @as_of)

  (now, before) = (@this_season.all, @last_season_to_date.all)
  Comparison {
    this_season: @this_season.figures(),
    last_season_to_date: @last_season_to_date.figures(),
    last_season_whole: @last_season_whole.figures(),
    change: Change {
      runs: now.runs - before.runs,
      sacks: now.sacks - before.sacks,
      pounds: now.pounds - before.pounds,
      revenue: now.revenue - before.revenue,
      margin: now.margin - before.margin,
    },
  }
}
