// The ponds side by side, with those that are paying best first.
import json { Json }
import time { Date }
import ./advice { Interval, Verdict }
import ./amounts { Usd }
import ./calendar
import ./figures { Figures, Rate }
import ./outcomes { Outcome }
import ./seasons

pub data IntervalView { days: Int, runs: Int, margin: Usd, margin_per_trap_day: Rate? }

pub data Standing {
  pond_id: Int,
  name: Text,
  verdict: Verdict,
  best_interval_days: Int?,
  intervals: List<IntervalView>,
  recent: Figures,
  season: Figures,
}

pub Standing is Json { writes_null = true }

// The first day whose runs a standing uses. Early in a season, recent runs include the last one's.
pub fn first_day(as_of: Date) -> Date {
  claim every day: Date {
    if day.day_number() > as_of.day_number() - 30
        or calendar.season_of(day) == calendar.season_of(as_of) {
      day >= result
    }
  }

  first_recent = as_of.plus_days(1 - advice.recent_days) else panic("a report's year is in range")
  min(first_recent, calendar.season_start(calendar.season_of(as_of)))
}

pub spec fn is_standing_of(pond: Standing, runs: [Outcome], as_of: Date) -> Bool {
  opaque
  advice.is_advice_on(pond.verdict, pond.best_interval_days, runs, as_of)
    and figures.are_figures_of(pond.recent, advice.of_last_30_days(runs, as_of))
    and figures.are_figures_of(pond.season, seasons.this_season_so_far(runs, as_of))
}

// `runs` are the pond's. One that's before `first_day(as_of)` or after `as_of` isn't counted.
pub fn standing(pond_id: Int, name: Str, runs: [Outcome], as_of: Date) -> Standing {
  claim result.pond_id == pond_id and result.name == name
  claim is_standing_of(result, runs, as_of)
  claim result.intervals == advice.advise(runs, as_of).intervals.map(view)

  season = calendar.season_of(as_of)
  found = advice.advise(runs, as_of)
  Standing {
    pond_id,
    name,
    verdict: found.verdict,
    best_interval_days: found.best_days,
    intervals: found.intervals.map(view),
    recent: figures.of(runs.filter(run => advice.is_recent(run, as_of))),
    season: figures.of(
      runs.filter(run => calendar.season_of(run.day) == season and run.day <= as_of)
    ),
  }
}

fn view(interval: Interval) -> IntervalView {
  claim result.days == interval.days and result.runs == interval.runs
  claim result.margin == interval.margin
  claim figures.is_ratio(
    result.margin_per_trap_day,
    interval.margin.units,
    interval.traps * interval.days,
  )

  IntervalView {
    days: interval.days,
    runs: interval.runs,
    margin: interval.margin,
    margin_per_trap_day: figures.per(interval.margin.units, interval.trap_days()),
  }
}

// By verdict, and then by recent margin for each trap. Ponds that have none come after those that
// do.
pub spec fn may_come_before(first: Standing, second: Standing) -> Bool {
  if first.verdict != second.verdict {
    return first.verdict == :worth_running or second.verdict == :not_paying
  }

  lower = second.recent.rates.margin_per_trap else return true
  first.recent.rates.margin_per_trap is some(higher) and higher >= lower
}

pub spec fn is_ranked(ponds: [Standing]) -> Bool {
  every i in 0..ponds.size {
    every j in 0..i { may_come_before(ponds[j], ponds[i]) }
  }
}

pub fn rank(standings: [Standing]) -> List<Standing> {
  claim is_permutation(result, standings) and is_ranked(result)

  standings.sorted_by(pond => {
    margin = pond.recent.rates.margin_per_trap
    (Int(pond.verdict), margin is none, -(margin else 0), pond.pond_id)
  })
}
