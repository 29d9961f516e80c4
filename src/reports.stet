// The reports. Each is worked out from the runs as they now are, so a correction shows at once, and
// each covers only the ponds that its caller may see.
import error
import format
import json { Json }
import sql
import time { Date }
import server/db { Page, Tx }
import server/http
import server/owned
import server/verbs { Verbs }
import ./access { Reader }
import ./calendar { Day }
import ./groups { Dimension, Group }
import ./outcomes { Facts, Outcome }
import ./ranking { Standing }
import ./seasons { Comparison }

pub fn add_routes(edit router: http.Router<Text>) {
  router.read("GET /reports/runs", report_runs)
  router.read("GET /reports/groups", report_groups)
  router.read("GET /reports/ponds", report_ponds)
  router.read("GET /reports/season", report_season)
}

data OnePond is http.Query { pond_id: Int? = none }

fn report_runs(reader: Reader, query: OnePond, paging: owned.Wanted<100>) -> Page<Outcome> {
  page = db.page<Facts>(facts(reader, query.pond_id), "day desc, id desc", paging.page())
  Page { items: page.items.map(outcomes.outcome_of), next: page.next }
}

// A report covers a season, from its start through the day `as_of`, which is today by default.
data Period is http.Query { as_of: Day? = none }

fn Period.last_day(self) -> Day { @as_of else calendar.today() }

data Grouping is http.Query { by: List<Dimension> = [] }
data GroupReport is Json { season: Int, as_of: Date, groups: List<Group> }

fn report_groups(
  reader: Reader,
  period: Period,
  query: OnePond,
  grouping: Grouping,
) -> GroupReport {
  as_of = period.last_day()
  season = calendar.season_of(as_of)
  runs = db.snapshot(tx => {
    read_runs(edit tx, facts(reader, query.pond_id), calendar.season_start(season), as_of)
  })

  found = groups.group(
    runs,
    if grouping.by.is_empty() { Dimension.all } else { grouping.by },
  ) catch _ {
    fail error.new(422, "Group by fewer things, or ask for one pond.", code: "too_many_groups")
  }

  GroupReport { season, as_of, groups: found }
}

data PondReport is Json { season: Int, as_of: Date, ponds: List<Standing> }

fn report_ponds(reader: Reader, period: Period) -> PondReport {
  as_of = period.last_day()
  ponds = read_ponds(reader, ranking.first_day(as_of), as_of)
  standings = ponds.map(pond => ranking.standing(pond.id, pond.name, pond.runs, as_of))
  PondReport { season: calendar.season_of(as_of), as_of, ponds: ranking.rank(standings) }
}

data PondSeason is Json { pond_id: Int, name: Text, comparison: format.Flat<Comparison> }
data SeasonReport is Json { season: Int, as_of: Date, total: Comparison, ponds: List<PondSeason> }

fn report_season(reader: Reader, period: Period) -> SeasonReport {
  as_of = period.last_day()
  ponds = read_ponds(reader, seasons.first_day(as_of), as_of)
  SeasonReport {
    season: calendar.season_of(as_of),
    as_of,
    total: seasons.compare(ponds.flat_map(pond => pond.runs), as_of),
    ponds: ponds.map(pond => PondSeason {
      pond_id: pond.id,
      name: pond.name,
      comparison: format.Flat(seasons.compare(pond.runs, as_of)),
    }),
  }
}

data PondRuns { id: Int, name: Text, runs: List<Outcome> }
data PondName is sql.Row { id: Int, name: Text }

// Each of the reader's ponds, even if it has no runs on those days.
fn read_ponds(reader: Reader, from: Date, to: Date) -> List<PondRuns> {
  db.snapshot(tx => {
    ponds =
      tx.all<PondName>("select id, name from {access.visible_ponds(reader.member())} order by id")
    ponds.map(pond => PondRuns {
      id: pond.id,
      name: pond.name,
      runs: read_runs(edit tx, facts(reader, pond.id), from, to),
    })
  })
}

fn read_runs(edit tx: Tx, rows: sql.Rows<Facts>, from: Date, to: Date) -> List<Outcome> {
  tx.all<Facts>("select * from {rows} facts where day between {from} and {to}")
    .map(outcomes.outcome_of)
}

fn facts(reader: Reader, pond_id: Int?) -> sql.Rows<Facts> {
  rows = access.run_facts(reader)
  if pond_id is some(id) { rows.where("pond_id = {id}") } else { rows }
}
