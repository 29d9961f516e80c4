// A season so far, against the one before it.
import json { Json }
import time { Date }
import ./amounts { Pounds, Usd }
import ./calendar
import ./figures { Figures }
import ./outcomes { Outcome }

// This season less last season, both to the same date.
pub data Change is Json { runs: Int, sacks: Int, pounds: Pounds, revenue: Usd, margin: Usd }

pub data Comparison is Json {
  this_season: Figures,
  last_season_to_date: Figures,
  last_season_whole: Figures,
  change: Change,
}

// The first day whose runs a comparison uses.
pub fn first_day(as_of: Date) -> Date { calendar.season_start(calendar.season_of(as_of) - 1) }

// `runs` are from `first_day(as_of)` through `as_of`.
pub fn compare(runs: [Outcome], as_of: Date) -> Comparison {
  start = calendar.season_start(calendar.season_of(as_of))
  a_year_ago = as_of.plus_months(-12) else panic("a report's year is in range")
  this_season = figures.of(runs.filter(run => run.day >= start))
  last_season_to_date = figures.of(runs.filter(run => run.day <= a_year_ago))
  (now, before) = (this_season.totals, last_season_to_date.totals)
  Comparison {
    this_season,
    last_season_to_date,
    last_season_whole: figures.of(runs.filter(run => run.day < start)),
    change: Change {
      runs: now.runs - before.runs,
      sacks: now.sacks - before.sacks,
      pounds: now.pounds - before.pounds,
      revenue: now.revenue - before.revenue,
      margin: now.margin - before.margin,
    },
  }
}
