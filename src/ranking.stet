// The ponds side by side, with those that are paying best first.
import json { Json }
import time { Date }
import ./advice { Interval, Verdict }
import ./amounts { Usd }
import ./calendar
import ./figures { Figures, Rate }
import ./outcomes { Outcome }

pub data IntervalView { days: Int, runs: Int, margin: Usd, margin_per_trap_day: Rate? }

pub data Standing {
  pond_id: Int,
  name: Text,
  verdict: Verdict,
  best_interval_days: Int?,
  intervals: List<IntervalView>,
  recent: Figures,
  season: Figures,
}

pub Standing is Json { writes_null = true }

// The first day whose runs a standing uses. Early in a season, recent runs include the last one's.
pub fn first_day(as_of: Date) -> Date {
  first_recent = as_of.plus_days(1 - advice.recent_days) else panic("a report's year is in range")
  min(first_recent, calendar.season_start(calendar.season_of(as_of)))
}

// `runs` are the pond's, from `first_day(as_of)` through `as_of`.
pub fn standing(pond_id: Int, name: Str, runs: [Outcome], as_of: Date) -> Standing {
  found = advice.advise(runs, as_of)
  Standing {
    pond_id,
    name,
    verdict: found.verdict,
    best_interval_days: found.best_days,
    intervals: found.intervals.map(view),
    recent: figures.of(runs.filter(run => advice.is_recent(run, as_of))),
    season: figures.of(
      runs.filter(run => calendar.season_of(run.day) == calendar.season_of(as_of))
    ),
  }
}

fn view(interval: Interval) -> IntervalView {
  IntervalView {
    days: interval.days,
    runs: interval.runs,
    margin: interval.margin,
    margin_per_trap_day: figures.per(interval.margin.units, interval.trap_days()),
  }
}

// By verdict, and then by recent margin for each trap. Ponds that have none come after those that
// do.
pub fn rank(standings: [Standing]) -> List<Standing> {
  standings.sorted_by(pond => {
    margin = pond.recent.rates.margin_per_trap
    (Int(pond.verdict), margin is none, -(margin else 0), pond.pond_id)
  })
}
