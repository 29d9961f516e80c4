// The reports. Each is worked out from the runs as they now are, so a correction shows at once, and
// each covers only the ponds that its caller may see. Runs are read a pond at a time, from one
// snapshot, so that a large farm doesn't fill a request's memory or hold up other requests.
import error
import format
import json { Json }
import sql
import time { Date }
import server/db { Page, Tx }
import server/http
import server/owned
import ./access { Landowner }
import ./calendar { Day }
import ./callers { Reader }
import ./groups { Dimension, Group, Groups }
import ./ledger { Statement }
import ./outcomes { Facts, Outcome }
import ./ranking { Standing }
import ./seasons { Comparison }
import ./turns

pub fn add_routes(edit router: http.Router<Text>) {
  turns.add_read(edit router, "GET /reports/runs", report_runs)
  turns.add_snapshot(edit router, "GET /reports/groups", :report, report_groups)
  turns.add_snapshot(edit router, "GET /reports/ponds", :report, report_ponds)
  turns.add_snapshot(edit router, "GET /reports/season", :report, report_season)
  turns.add_snapshot(edit router, "GET /reports/rent", :report, report_rent)
}

data OnePond is http.Query { pond_id: Int? = none }

fn report_runs(reader: Reader, query: OnePond, paging: owned.Wanted<100>) -> Page<Outcome> {
  claim if succeeds {
    any db.page<Facts> returned found { outcomes.are_outcomes_of(result.items, found.items) }
  }

  var rows = access.run_facts(reader)
  if query.pond_id is some(id) { rows = rows.where("pond_id = {id}") }
  page = turns.read(:runs, () => db.page<Facts>(rows, "day desc, id desc", paging.page()))
  Page { items: page.items.map(outcomes.outcome_of), next: page.next }
}

// A report covers a season, from its start through the day `as_of`, which is today by default.
data Period is http.Query { as_of: Day? = none }

fn Period.last_day(self) -> Day { @as_of else calendar.today() }

spec fn Period.is_reported_as(self, season: Int, as_of: Date) -> Bool {
  calendar.is_in_season(as_of, season) and if @as_of is some(asked) { as_of == asked }
}

data Grouping is http.Query { by: List<Dimension> = [], pond_id: Int? = none }
data GroupReport is Json { season: Int, as_of: Date, groups: List<Group> }

fn Grouping.dimensions(self) -> List<Dimension> {
  if @by.is_empty() { Dimension.all } else { @by }
}

fn Grouping.wants(self, pond: Pond) -> Bool { @pond_id is none or @pond_id == pond.id }

fn report_groups(reader: Reader, edit tx: Tx, period: Period, query: Grouping) -> GroupReport {
  claim if succeeds { period.is_reported_as(result.season, result.as_of) }

  // The season's runs are read once for each pond that was asked for, and all of them are grouped.
  claim if succeeds {
    any read_ponds returned listed {
      read_runs.calls.size == listed.count(pond => query.wants(pond)) and every pond in listed {
        if query.wants(pond) {
          was_read(pond.id, calendar.season_start(result.season), result.as_of)
        }
      }
    }
  }

  claim if succeeds {
    groups.are_groups_of(result.groups, all_runs_read(), query.dimensions())
  }

  as_of = period.last_day()
  season = calendar.season_of(as_of)
  var found = Groups(query.dimensions())
  listed = read_ponds(edit tx, reader)
  for at, pond in listed {
    invariant read_runs.calls.size == listed[..at].count(done => query.wants(done))
    invariant every done in listed[..at] {
      if query.wants(done) { was_read(done.id, calendar.season_start(season), as_of) }
    }

    invariant found.runs == all_runs_read() and found.dimensions == query.dimensions()

    if not query.wants(pond) { continue }
    runs = read_runs(edit tx, reader, pond.id, calendar.season_start(season), as_of)
    found.add(runs) catch _ {
      fail error.new(422, "Group by fewer things, or ask for one pond.", code: "too_many_groups")
    }
  }

  GroupReport { season, as_of, groups: found.list() }
}

data PondReport is Json { season: Int, as_of: Date, ponds: List<Standing> }

fn report_ponds(reader: Reader, edit tx: Tx, period: Period) -> PondReport {
  claim if succeeds { period.is_reported_as(result.season, result.as_of) }

  // Each pond is listed once, in order, and its standing goes by its own runs.
  claim if succeeds {
    ranking.is_ranked(result.ponds) and any read_ponds returned listed {
      is_permutation(result.ponds.map(pond => pond.pond_id), listed.map(pond => pond.id))
    }
  }

  claim if succeeds {
    every pond in result.ponds {
      any read_runs(_, _, id, from, to) returned runs {
        id == pond.pond_id
          and from == ranking.first_day(result.as_of)
          and to == result.as_of
          and ranking.is_standing_of(pond, runs, result.as_of)
      }
    }
  }

  as_of = period.last_day()
  standings = read_ponds(edit tx, reader).map(pond => {
    runs = read_runs(edit tx, reader, pond.id, ranking.first_day(as_of), as_of)
    ranking.standing(pond.id, pond.name, runs, as_of)
  })

  PondReport { season: calendar.season_of(as_of), as_of, ponds: ranking.rank(standings) }
}

data PondSeason is Json { pond_id: Int, name: Text, comparison: format.Flat<Comparison> }
data SeasonReport is Json { season: Int, as_of: Date, total: Comparison, ponds: List<PondSeason> }

fn report_season(reader: Reader, edit tx: Tx, period: Period) -> SeasonReport {
  claim if succeeds { period.is_reported_as(result.season, result.as_of) }

  // Each pond is read and listed once, and the total is that of all their runs taken together.
  claim if succeeds {
    seasons.is_comparison_of(result.total, all_runs_read(), result.as_of)
  }

  claim if succeeds {
    any read_ponds returned listed {
      read_runs.calls.size == listed.size
        and result.ponds.map(pond => pond.pond_id) == listed.map(pond => pond.id)
    }
  }

  claim if succeeds {
    every pond in result.ponds {
      any read_runs(_, _, id, from, to) returned runs {
        id == pond.pond_id
          and from == seasons.first_day(result.as_of)
          and to == result.as_of
          and seasons.is_comparison_of(pond.comparison.value, runs, result.as_of)
      }
    }
  }

  as_of = period.last_day()
  var total = seasons.tally([], as_of), ponds = List<PondSeason>()
  listed = read_ponds(edit tx, reader)
  for at, pond in listed {
    invariant read_runs.calls.size == at
    invariant ponds.map(done => done.pond_id) == listed[..at].map(done => done.id)
    invariant total.runs == all_runs_read() and total.as_of == as_of

    runs = read_runs(edit tx, reader, pond.id, seasons.first_day(as_of), as_of)
    tallies = seasons.tally(runs, as_of)
    total = total.plus(tallies)
    ponds.push(PondSeason {
      pond_id: pond.id,
      name: pond.name,
      comparison: format.Flat(tallies.compare()),
    })
  }

  SeasonReport { season: calendar.season_of(as_of), as_of, total: total.compare(), ponds }
}

data RentReport is Json { season: Int, as_of: Date, landowners: List<Statement> }

fn report_rent(reader: Reader, edit tx: Tx, period: Period) -> RentReport {
  claim if succeeds { period.is_reported_as(result.season, result.as_of) }

  // Each landowner is listed once, in order, with their statement for that day.
  claim if succeeds {
    any read_landowners returned listed {
      result.landowners.map(shown => shown.landowner_id) == listed.map(landowner => landowner.id)
    }
  }

  claim if succeeds {
    every shown in result.landowners {
      any ledger.statement(_, _, _, day) returned made { made == shown and day == result.as_of }
    }
  }

  as_of = period.last_day()
  var landowners = List<Statement>()
  listed = read_landowners(edit tx, reader)
  for at, landowner in listed {
    invariant landowners.map(done => done.landowner_id) == listed[..at].map(done => done.id)

    landowners.push(ledger.statement(edit tx, reader, landowner, as_of))
  }

  RentReport { season: calendar.season_of(as_of), as_of, landowners }
}

fn read_landowners(edit tx: Tx, reader: Reader) -> List<Landowner> {
  tx.all<Landowner>("select * from {access.landowners(reader)} landowner order by id")
}

data Pond is sql.Row { id: Int, name: Text }

fn read_ponds(edit tx: Tx, reader: Reader) -> List<Pond> {
  tx.all<Pond>("select id, name from {access.visible_ponds(reader.member())} order by id")
}

spec fn was_read(pond_id: Int, first: Date, last: Date) -> Bool {
  any read_runs(_, _, id, from, to) returned _ { id == pond_id and from == first and to == last }
}

spec fn all_runs_read() -> [Outcome] { read_runs.calls.flat_map(call => call.result else []) }

fn read_runs(edit tx: Tx, reader: Reader, pond_id: Int, from: Date, to: Date) -> List<Outcome> {
  claim if succeeds {
    any Tx.all<Facts> returned rows { outcomes.are_outcomes_of(result, rows) }
  }

  runs = tx.all<Facts>("""
    select * from {access.run_facts(reader)} facts
    where pond_id = {pond_id} and day between {from} and {to}
    """)
  runs.map(outcomes.outcome_of)
}
