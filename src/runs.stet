// A run is one day's trip around one pond's traps, as a hand logs it. It has no money in it.
import error
import format
import json { Json }
import sql { Row }
import server/db { Page, Tx }
import server/http { Created }
import server/owned
import server/row_ids { Id }
import server/verbs { Verbs }
import ./access { Crew, Member, Runs }
import ./amounts { Fahrenheit, Quantity, Sacks, Traps }
import ./calendar { Day }
import ./prices { Item }

pub fn add_routes(edit router: http.Router<Text>) {
  router.read("GET /runs", list_runs)
  router.change("POST /runs", log_run)
}

type BaitName = Item where it != "fuel" and it != "labor"

data Entry is Row {
  pond_id: Int,
  day: Day,
  traps: Traps,
  sacks: Sacks,
  bait: BaitName,
  bait_pounds: Quantity,
  fuel_gallons: Quantity,
  labor_hours: Quantity,
  water_f: Fahrenheit? = none,
}

Entry is Json { writes_null = true }

data Run is Json, Row { id: Id<Runs>, entry: format.Flat<Entry>, logged_by: Int }

data Filter is http.Query { pond_id: Int? = none, from: Day? = none, to: Day? = none }

fn list_runs(member: Member, filter: Filter, paging: owned.Wanted<100>) -> Page<Run> {
  var runs = access.visible_runs(member)
  if filter.pond_id is some(pond_id) { runs = runs.where("pond_id = {pond_id}") }
  if filter.from is some(from) { runs = runs.where("day >= {from}") }
  if filter.to is some(to) { runs = runs.where("day <= {to}") }
  db.page<Run>(runs, "day desc, id desc", paging.page())
}

fn log_run(crew: Crew, edit tx: Tx, new: Entry) -> Created<Run> {
  check_entry(edit tx, crew, new)
  Created(
    tx.execute_one<Run>("""
      insert into {access.runs_to_log(crew)} (
        pond_id, day, traps, sacks, bait, bait_pounds, fuel_gallons, labor_hours, water_f, logged_by)
      values (
        {new.pond_id}, {new.day}, {new.traps}, {new.sacks}, {new.bait}, {new.bait_pounds},
        {new.fuel_gallons}, {new.labor_hours}, {new.water_f}, {crew.id()})
      on conflict (pond_id, day) do nothing returning *
      """)
      else fail error.conflict("That pond already has a run on that day.", code: "already_logged")
  )
}

fn check_entry(edit tx: Tx, crew: Crew, entry: Entry) {
  calendar.check_has_come(entry.day)
  if tx.one<Int>("select id from {access.ponds_to_run(crew)} where id = {entry.pond_id}") is none {
    fail error.with_field(error.bad_request("isn't a pond"), "pond_id")
  }

  // A run with a missing price would look cheaper than it was. This also catches a misspelled bait.
  priced = tx.all<Text>("""
    select item from {access.priced_items(crew)} priced
    where item in ({entry.bait}, 'fuel', 'labor') and since <= {entry.day}
    """)
  if not priced.has(entry.bait) {
    fail error.conflict("That bait has no price on that day.", code: "no_price")
  }

  if not (priced.has("fuel") and priced.has("labor")) {
    fail error.conflict("Fuel or labor has no price on that day.", code: "no_price")
  }
}
