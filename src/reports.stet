// The reports. Each is worked out from the runs as they now are, so a correction shows at once, and
// each covers only the ponds that its caller may see. Runs are read a pond at a time, from one
// snapshot, so that a large farm doesn't fill a request's memory or hold up other requests.
import error
import format
import json { Json }
import sql
import time { Date }
import server/db { Page, Tx }
import server/http
import server/owned
import server/verbs { Verbs }
import ./access { Reader }
import ./calendar { Day }
import ./groups { Dimension, Group, Groups }
import ./outcomes { Facts, Outcome }
import ./ranking { Standing }
import ./seasons { Comparison }

pub fn add_routes(edit router: http.Router<Text>) {
  router.read("GET /reports/runs", report_runs)

  // The largest farm's two seasons take about ten seconds to read.
  router.with(http.Options { time_limit: 2m }, slow => {
    slow.query("GET /reports/groups", report_groups)
    slow.query("GET /reports/ponds", report_ponds)
    slow.query("GET /reports/season", report_season)
  })
}

data OnePond is http.Query { pond_id: Int? = none }

fn report_runs(reader: Reader, query: OnePond, paging: owned.Wanted<100>) -> Page<Outcome> {
  var rows = access.run_facts(reader)
  if query.pond_id is some(id) { rows = rows.where("pond_id = {id}") }
  page = db.page<Facts>(rows, "day desc, id desc", paging.page())
  Page { items: page.items.map(outcomes.outcome_of), next: page.next }
}

// A report covers a season, from its start through the day `as_of`, which is today by default.
data Period is http.Query { as_of: Day? = none }

fn Period.last_day(self) -> Day { @as_of else calendar.today() }

data Grouping is http.Query { by: List<Dimension> = [], pond_id: Int? = none }
data GroupReport is Json { season: Int, as_of: Date, groups: List<Group> }

fn report_groups(reader: Reader, edit tx: Tx, period: Period, query: Grouping) -> GroupReport {
  as_of = period.last_day()
  season = calendar.season_of(as_of)
  var found = Groups(if query.by.is_empty() { Dimension.all } else { query.by })
  for pond in read_ponds(edit tx, reader) {
    if query.pond_id is some(wanted) and pond.id != wanted { continue }
    runs = read_runs(edit tx, reader, pond.id, calendar.season_start(season), as_of)
    found.add(runs) catch _ {
      fail error.new(422, "Group by fewer things, or ask for one pond.", code: "too_many_groups")
    }
  }

  GroupReport { season, as_of, groups: found.list() }
}

data PondReport is Json { season: Int, as_of: Date, ponds: List<Standing> }

fn report_ponds(reader: Reader, edit tx: Tx, period: Period) -> PondReport {
  as_of = period.last_day()
  standings = read_ponds(edit tx, reader).map(pond => {
    runs = read_runs(edit tx, reader, pond.id, ranking.first_day(as_of), as_of)
    ranking.standing(pond.id, pond.name, runs, as_of)
  })

  PondReport { season: calendar.season_of(as_of), as_of, ponds: ranking.rank(standings) }
}

data PondSeason is Json { pond_id: Int, name: Text, comparison: format.Flat<Comparison> }
data SeasonReport is Json { season: Int, as_of: Date, total: Comparison, ponds: List<PondSeason> }

fn report_season(reader: Reader, edit tx: Tx, period: Period) -> SeasonReport {
  as_of = period.last_day()
  var total = seasons.tally([], as_of), ponds = List<PondSeason>()
  for pond in read_ponds(edit tx, reader) {
    runs = read_runs(edit tx, reader, pond.id, seasons.first_day(as_of), as_of)
    tallies = seasons.tally(runs, as_of)
    total = total.plus(tallies)
    ponds.push(PondSeason {
      pond_id: pond.id,
      name: pond.name,
      comparison: format.Flat(tallies.compare()),
    })
  }

  SeasonReport { season: calendar.season_of(as_of), as_of, total: total.compare(), ponds }
}

data Pond is sql.Row { id: Int, name: Text }

fn read_ponds(edit tx: Tx, reader: Reader) -> List<Pond> {
  tx.all<Pond>("select id, name from {access.visible_ponds(reader.member())} order by id")
}

fn read_runs(edit tx: Tx, reader: Reader, pond_id: Int, from: Date, to: Date) -> List<Outcome> {
  runs = tx.all<Facts>("""
    select * from {access.run_facts(reader)} facts
    where pond_id = {pond_id} and day between {from} and {to}
    """)
  runs.map(outcomes.outcome_of)
}
