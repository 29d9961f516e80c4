// Days and seasons, as the farm counts them.
import error
import time { Date }
import tzdata

// A date that the service accepts. The range catches a mistyped year.
pub type Day = Date where 2000 <= it.year <= 2999

// Today's date in Louisiana.
pub fn today() -> Date {
  central = tzdata.load("America/Chicago") else panic("that zone is built in")
  central.to_local(Clock.now()).date
}

// Refuses a request whose `day` field is in the future.
pub fn check_has_come(day: Day) {
  if day > today() {
    fail error.with_field(error.bad_request("hasn't come yet"), "day")
  }
}

// A season begins on September 1, and is named for the year in which it ends.
pub spec fn is_in_season(day: Date, season: Int) -> Bool {
  day.year == season - 1 and day.month >= 9 or day.year == season and day.month <= 8
}

pub fn season_of(day: Date) -> Int {
  claim is_in_season(day, result)

  if day.month >= 9 { day.year + 1 } else { day.year }
}

pub fn season_start(season: Int) -> Date {
  claim every day: Date { (day >= result) == (season_of(day) >= season) }

  Date { year: season - 1, month: 9, day: 1 }
}
