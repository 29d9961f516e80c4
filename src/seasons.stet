// A season so far, against the one before it.
import json { Json }
import time { Date }
import ./amounts { Pounds, Usd }
import ./calendar
import ./figures { Figures, Tally }
import ./outcomes { Outcome }

// The first day whose runs a comparison uses.
pub fn first_day(as_of: Date) -> Date { calendar.season_start(calendar.season_of(as_of) - 1) }

pub type Tallies {
  this_season: Tally = figures.no_runs(),
  last_season_to_date: Tally = figures.no_runs(),
  last_season_whole: Tally = figures.no_runs(),
}

pub fn no_runs() -> Tallies { Tallies {} }

// `runs` are from `first_day(as_of)` through `as_of`.
pub fn tally(runs: [Outcome], as_of: Date) -> Tallies {
  start = calendar.season_start(calendar.season_of(as_of))
  a_year_ago = as_of.plus_months(-12) else panic("a report's year is in range")
  Tallies {
    this_season: figures.tally(runs.filter(run => run.day >= start)),
    last_season_to_date: figures.tally(runs.filter(run => run.day <= a_year_ago)),
    last_season_whole: figures.tally(runs.filter(run => run.day < start)),
  }
}

pub fn Tallies.plus(self, other: Tallies) -> Tallies {
  Tallies {
    this_season: @this_season.plus(other.this_season),
    last_season_to_date: @last_season_to_date.plus(other.last_season_to_date),
    last_season_whole: @last_season_whole.plus(other.last_season_whole),
  }
}

// This season less last season, both to the same date.
pub data Change is Json { runs: Int, sacks: Int, pounds: Pounds, revenue: Usd, margin: Usd }

pub data Comparison is Json {
  this_season: Figures,
  last_season_to_date: Figures,
  last_season_whole: Figures,
  change: Change,
}

pub fn Tallies.compare(self) -> Comparison {
  (now, before) = (@this_season.all, @last_season_to_date.all)
  Comparison {
    this_season: @this_season.figures(),
    last_season_to_date: @last_season_to_date.figures(),
    last_season_whole: @last_season_whole.figures(),
    change: Change {
      runs: now.runs - before.runs,
      sacks: now.sacks - before.sacks,
      pounds: now.pounds - before.pounds,
      revenue: now.revenue - before.revenue,
      margin: now.margin - before.margin,
    },
  }
}
