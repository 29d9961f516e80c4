// For verdicts and intervals, a pond's runs of one day count as one, however many boats made them.
import time { Date }
import ./amounts { Usd }
import ./outcomes { DaysInWater, Outcome }

pub data Workday {
  day: Date,
  days_in_water: DaysInWater?,
  traps: Int,
  sacks: Int,
  is_settled: Bool,
  margin: Usd,
} where @traps > 0

// Each day that had a run is there once, from the earliest, with all of its runs added together.
pub spec fn are_workdays_of(workdays: [Workday], runs: [Outcome]) -> Bool {
  are_in_order(workdays)
    and (every run in runs {
      any workday in workdays { workday.day == run.day }
    })
    and every workday in workdays { adds_up(workday, runs) }
}

pub spec fn are_in_order(workdays: [Workday]) -> Bool {
  every i in 0..workdays.size {
    every j in 0..i { workdays[j].day < workdays[i].day }
  }
}

spec fn adds_up(workday: Workday, runs: [Outcome]) -> Bool {
  boats = runs.filter(run => run.day == workday.day)
  boats.size > 0
    and workday.days_in_water == boats[0].days_in_water
    and workday.traps == boats.sum(run => run.traps)
    and workday.sacks == boats.sum(run => run.sacks)
    and workday.is_settled == boats.all(run => run.unsold_sacks == 0)
    and workday.margin.units == boats.sum(run => run.margin.units)
}

// `runs` are one pond's, in any order.
pub fn of(runs: [Outcome]) -> List<Workday> {
  claim are_workdays_of(result, runs)

  days = Set.of(runs.map(run => run.day)).keys().sorted()
  var workdays = List<Workday>()
  for at, day in days {
    invariant workdays.size == at
    invariant every i, done in workdays { done.day == days[i] and adds_up(done, runs) }

    workdays.push(on_day(runs, day))
  }

  prove every run in runs { days.has(run.day) }
  workdays
}

fn on_day(runs: [Outcome], day: Date) -> Workday {
  claim result.day == day and adds_up(result, runs)

  boats = runs.filter(run => run.day == day)
  Workday {
    day,
    days_in_water: boats[0].days_in_water,  // It's the same for every boat.
    traps: boats.sum(run => run.traps),
    sacks: boats.sum(run => run.sacks),
    is_settled: boats.all(run => run.is_settled()),
    margin: Usd.units(boats.sum(run => run.margin.units)),
  }
}
