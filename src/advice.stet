// Whether a pond is worth running again, and how many days to leave its traps in between.
// Here a run is a Workday, so that several boats on one day count once.
part advice_proofs

import json { Json }
import time { Date }
import ./amounts { Usd }
import ./outcomes { DaysInWater, Outcome }
import ./workdays { Workday }

pub const recent_days = 30
const enough_runs = 3

pub fn is_recent(run: Outcome, as_of: Date) -> Bool {
  0 <= time.days_between(run.day, as_of) < recent_days
}

// How a pond's recent, settled runs did when its traps had been in for this many days.
pub data Interval { days: DaysInWater, runs: Int, traps: Int, margin: Usd }

// In the order in which ponds are listed.
pub type Verdict = worth_running | too_few_runs | not_paying
pub Verdict is Json

pub data Advice { verdict: Verdict, best_days: DaysInWater?, intervals: List<Interval> }

// `runs` are one pond's, in any order.
pub fn advise(runs: [Outcome], as_of: Date) -> Advice {
  claim is_advice_on(result.verdict, result.best_days, runs, as_of)
  claim are_intervals_of(result.intervals, settled_of(workdays.of(of_last_30_days(runs, as_of))))

  by_boat = runs.filter(run => is_recent(run, as_of))
  prove by_boat == of_last_30_days(runs, as_of)
  recent = workdays.of(by_boat)
  settled = recent.filter(run => run.is_settled)
  verdict = verdict_on(recent, settled)
  intervals = intervals_of(settled)
  best_days = if verdict == :worth_running { best_interval(intervals, settled) } else { none }
  proof rule_does_no_harm(verdict, best_days, recent, by_boat)
  Advice { verdict, best_days, intervals }
}

fn intervals_of(settled: [Workday]) -> List<Interval> {
  claim are_intervals_of(result, settled)

  tried = Set.of(settled.filter_map(run => run.days_in_water)).keys().sorted()
  prove every i in 1..tried.size { tried[i - 1] < tried[i] }
  intervals = tried.map(days => interval_of(settled, days))
  prove every run in settled {
    if run.days_in_water is some(days) { tried.has(days) }
  }

  prove every i, days in tried { intervals[i].days == days }
  intervals
}

fn verdict_on(recent: [Workday], settled: [Workday]) -> Verdict {
  // A run that caught nothing is settled at once, so it says nothing of how far behind the office
  // is.
  caught = recent.filter(run => run.sacks > 0)
  is_mostly_unsold = 2 * caught.count(run => not run.is_settled) > caught.size
  if settled.size < enough_runs or is_mostly_unsold { return :too_few_runs }

  if latest_covered_costs(settled) { :worth_running } else { :not_paying }
}

// `settled` is in order of day.
fn latest_covered_costs(settled: [Workday]) -> Bool {
  settled.last_items(enough_runs).sum(run => run.margin.units) >= 0
}

// Of two that pay the same, the longer wins, since it takes fewer trips.
fn best_interval(intervals: [Interval], settled: [Workday]) -> DaysInWater? {
  proved require are_intervals_of(intervals, settled)

  claim if result is some(best) { paid_in_all_and_in_latest_three(at_interval(settled, best)) }
  claim every days in 1..366 {
    if paid_in_all_and_in_latest_three(at_interval(settled, days)) {
      result is some(best)
        and pays_no_more(settled, days, best)
        and (days <= best or not pays_no_more(settled, best, days))
    }
  }

  proof intervals_are_in_order(intervals, settled)
  var best: Interval? = none
  for at, interval in intervals {
    invariant if best is some(leader) {
      intervals[..at].has(leader)
        and has_totals_of(leader, settled)
        and paid_in_all_and_in_latest_three(at_interval(settled, leader.days))
    }

    invariant every earlier in intervals[..at] {
      if paid_in_all_and_in_latest_three(at_interval(settled, earlier.days)) {
        best is some(leader)
          and pays_no_more(settled, earlier.days, leader.days)
          and (earlier.days <= leader.days or not pays_no_more(settled, leader.days, earlier.days))
      }
    }

    prove has_totals_of(interval, settled)
    prove every earlier in intervals[..at] { earlier.days < interval.days }
    days = interval.days
    if interval.runs < enough_runs or interval.margin < 0 { continue }
    if not latest_covered_costs(settled.filter(run => run.days_in_water == some(days))) { continue }
    if best is some(leader) and leader.pays_more_than(interval) { continue }
    prove every earlier in intervals[..at] {
      if paid_in_all_and_in_latest_three(at_interval(settled, earlier.days)) {
        pays_no_more(settled, earlier.days, days)
      }
    } by {
      if best is some(leader) { pay_is_transitive(settled, earlier.days, leader.days, days) }
    }

    best = interval
  }

  best?.days
}

fn interval_of(settled: [Workday], days: DaysInWater) -> Interval {
  claim result.days == days and has_totals_of(result, settled)

  runs = settled.filter(run => run.days_in_water == some(days))
  Interval {
    days,
    runs: runs.size,
    traps: runs.sum(run => run.traps),
    margin: Usd.units(runs.sum(run => run.margin.units)),
  }
}

pub fn Interval.trap_days(self) -> Int { @traps * @days }

// A long wait earns more on each trip, but leaves room for fewer. So this compares the margins for
// each trap and day, exactly.
fn Interval.pays_more_than(self, other: Interval) -> Bool {
  i128(@margin.units) * other.trap_days() > i128(other.margin.units) * @trap_days()
}

// ## What's proved
// These are written apart from the code above, so that one slip can't change both.

// The rule, in its own words and numbers: advice rests on runs of the last 30 days that are
// settled.
pub spec fn of_last_30_days(runs: [Outcome], as_of: Date) -> [Outcome] {
  runs.filter(run => as_of.day_number() - 30 < run.day.day_number() <= as_of.day_number())
}

spec fn settled_of(runs: [Workday]) -> [Workday] { runs.filter(run => run.is_settled) }

spec fn at_interval(runs: [Workday], days: Int) -> [Workday] {
  runs.filter(run => run.days_in_water == some(days))
}

spec fn margin_of(runs: [Workday]) -> Int { runs.sum(run => run.margin.units) }
spec fn traps_of(runs: [Workday]) -> Int { runs.sum(run => run.traps) }

// There are at least three of them, and together they covered their costs.
spec fn paid_in_all(runs: [Workday]) -> Bool { runs.size >= 3 and margin_of(runs) >= 0 }

spec fn paid_in_all_and_in_latest_three(runs: [Workday]) -> Bool {
  paid_in_all(runs) and paid_in_all(runs.last_items(3))
}

// Whether `days` earned no more for each trap and day than `best` did.
spec fn pays_no_more(runs: [Workday], days: Int, best: Int) -> Bool {
  (these, those) = (at_interval(runs, days), at_interval(runs, best))
  margin_of(these) * (traps_of(those) * best) <= margin_of(those) * (traps_of(these) * days)
}

// Nobody is sent out at an interval that too few runs support, or that lost money, either in all or
// on its latest three.
spec fn is_supported(best_days: Int?, recent: [Workday]) -> Bool {
  if best_days is some(best) {
    paid_in_all_and_in_latest_three(at_interval(settled_of(recent), best))
  }
}

// If any interval qualifies, then one is recommended, and none that qualifies pays better. A longer
// one doesn't even pay as well.
spec fn is_best(best_days: Int?, recent: [Workday]) -> Bool {
  opaque
  settled = settled_of(recent)
  every days in 1..366 {
    if paid_in_all_and_in_latest_three(at_interval(settled, days)) {
      best_days is some(best)
        and pays_no_more(settled, days, best)
        and (days <= best or not pays_no_more(settled, best, days))
    }
  }
}

// There's no verdict without three settled runs, or while more than half of the runs with a catch
// are unsettled. Otherwise the latest three decide. Only a pond that pays has a best interval.
spec fn is_verdict_on(verdict: Verdict, best_days: Int?, recent: [Workday]) -> Bool {
  (settled, caught) = (settled_of(recent), recent.filter(run => run.sacks > 0))
  can_tell = settled.size >= 3 and 2 * caught.count(run => not run.is_settled) <= caught.size
  pays = paid_in_all(settled.last_items(3))
  (verdict == :worth_running) == (can_tell and pays)
    and (verdict == :not_paying) == (can_tell and not pays)
    and if verdict == :worth_running { is_best(best_days, recent) } else { best_days is none }
}

// Nobody is sent out to a pond whose latest three runs lost money, whatever it did before them.
spec fn heeds_losses(verdict: Verdict, best_days: Int?, recent: [Workday]) -> Bool {
  settled = settled_of(recent)
  every first in settled {
    since = settled.filter(run => run.day >= first.day)
    if since.size == 3 and margin_of(since) < 0 { verdict != :worth_running and best_days is none }
  }
}

// Nor at an interval whose own latest three runs lost money, however the other intervals have done.
spec fn heeds_interval_losses(best_days: Int?, recent: [Workday]) -> Bool {
  if best_days is some(best) {
    tried = at_interval(settled_of(recent), best)
    every first in tried {
      since = tried.filter(run => run.day >= first.day)
      if since.size == 3 { margin_of(since) >= 0 }
    }
  }
}

// Nobody is told anything of a pond while more of its catches are waiting than have been sold.
spec fn waits_for_sales(verdict: Verdict, best_days: Int?, recent: [Workday]) -> Bool {
  waiting = recent.count(run => run.sacks > 0 and not run.is_settled)
  sold = recent.count(run => run.sacks > 0 and run.is_settled)
  if waiting > sold { verdict == :too_few_runs and best_days is none }
}

// However many boats went out, a verdict or an interval has three different days behind it.
spec fn rests_on_three_days(verdict: Verdict, best_days: Int?, runs: [Outcome]) -> Bool {
  (verdict == :too_few_runs or has_three_days(runs))
    and (best_days is none or has_three_days(runs.filter(run => run.days_in_water == best_days)))
}

spec fn has_three_days(runs: [Outcome]) -> Bool {
  any first in runs {
    any second in runs {
      any third in runs { first.day < second.day < third.day }
    }
  }
}

// The rule and the harms above, of a pond's recent runs once each day's are added together.
pub spec fn is_advice_on(verdict: Verdict, best_days: Int?, runs: [Outcome], as_of: Date) -> Bool {
  opaque
  by_boat = of_last_30_days(runs, as_of)
  if not (workdays.of(by_boat) returns _) { return false }
  recent = workdays.of(by_boat)
  is_supported(best_days, recent)
    and is_verdict_on(verdict, best_days, recent)
    and heeds_losses(verdict, best_days, recent)
    and heeds_interval_losses(best_days, recent)
    and waits_for_sales(verdict, best_days, recent)
    and rests_on_three_days(verdict, best_days, by_boat)
}

spec fn has_totals_of(interval: Interval, settled: [Workday]) -> Bool {
  runs = at_interval(settled, interval.days)
  interval.runs == runs.size
    and interval.traps == traps_of(runs)
    and interval.margin.units == margin_of(runs)
}

// Each interval that was tried is listed once, from the shortest, with its own runs' totals.
spec fn are_intervals_of(intervals: [Interval], settled: [Workday]) -> Bool {
  opaque
  (every interval in intervals { interval.runs > 0 and has_totals_of(interval, settled) })
    and (every run in settled {
      if run.days_in_water is some(days) {
        any interval in intervals { interval.days == days }
      }
    })
    and every i in 1..intervals.size { intervals[i - 1].days < intervals[i].days }
}
