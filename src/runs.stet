// A run is one boat's trip around one pond's traps on one day, as a hand logs it. It has no money.
import error
import format
import json { Json }
import sql { Row }
import server/db { Page, Tx }
import server/http { Created }
import server/owned
import server/row
import server/row_ids { Id }
import server/verbs { Verbs }
import ./access { Runs }
import ./amounts { Boat, Fahrenheit, Quantity, Sacks, Traps }
import ./calendar { Day }
import ./callers { Crew, Member }
import ./ponds
import ./prices { Item }
import ./turns

pub fn add_routes(edit router: http.Router<Text>) {
  turns.add_read(edit router, "GET /runs", list_runs)
  router.change("POST /runs", log_run)
  router.change("PATCH /runs/:id", correct_run)
  router.change("DELETE /runs/:id", remove_run)
}

type BaitName = Item where it != "fuel" and it != "labor"

data Entry is Row {
  pond_id: Int,
  day: Day,
  boat: Boat = 1,
  traps: Traps,
  sacks: Sacks,
  bait: BaitName,
  bait_pounds: Quantity,
  fuel_gallons: Quantity,
  labor_hours: Quantity,
  water_f: Fahrenheit? = none,
}

Entry is Json { writes_null = true }

data Run is Json, Row { id: Id<Runs>, entry: format.Flat<Entry>, logged_by: Int, sacks_sold: Int }
data Editable is Row { id: Int, entry: Entry }

data Filter is http.Query {
  pond_id: Int? = none,
  from: Day? = none,
  to: Day? = none,
  unsold: Bool = false,  // only the runs that have sacks left to sell
}

fn runs_with_sacks_sold(member: Member) -> sql.Rows<Run> {
  """
    select run.*, (
      select coalesce(sum(sacks), 0) from {access.sold_sacks(member)} sold where run_id = run.id
    ) as sacks_sold
    from {access.visible_runs(member)}
    """
}

fn list_runs(member: Member, filter: Filter, paging: owned.Wanted<100>) -> Page<Run> {
  var runs = runs_with_sacks_sold(member)
  if filter.pond_id is some(pond_id) { runs = runs.where("pond_id = {pond_id}") }
  if filter.from is some(from) { runs = runs.where("day >= {from}") }
  if filter.to is some(to) { runs = runs.where("day <= {to}") }
  if not filter.unsold { return latest_first(:runs, runs, paging) }

  // To fill a page with unsold runs, this may have to look at every run there has been.
  latest_first(:unsold_runs, runs.where("sacks_sold < sacks"), paging)
}

fn latest_first(kind: turns.Kind, runs: sql.Rows<Run>, paging: owned.Wanted<100>) -> Page<Run> {
  turns.read(kind, () => db.page<Run>(runs, "day desc, id desc", paging.page()))
}

fn log_run(crew: Crew, edit tx: Tx, new: Entry) -> Created<Run> {
  check_entry(edit tx, crew, new)
  Created(
    tx.execute_one<Run>("""
      insert into {access.runs_to_log(crew)} (
        pond_id, day, boat, traps, sacks, bait, bait_pounds, fuel_gallons, labor_hours, water_f,
        logged_by)
      values (
        {new.pond_id}, {new.day}, {new.boat}, {new.traps}, {new.sacks}, {new.bait},
        {new.bait_pounds}, {new.fuel_gallons}, {new.labor_hours}, {new.water_f}, {crew.id()})
      on conflict (pond_id, day, boat) do nothing returning *, 0 as sacks_sold
      """)
      else fail error.conflict(
        "That boat has already run that pond on that day.",
        code: "already_logged",
      )
  )
}

// The database refuses a correction that disagrees with a load.
fn correct_run(crew: Crew, edit tx: Tx, id: Int, patch: http.Patch<Entry>) -> Run {
  run = find_to_correct(edit tx, crew, id)
  entry = patch.applied_to(run.entry)
  check_entry(edit tx, crew, entry)
  tx.save(access.runs_to_correct(crew), run, Editable { id, entry })
  row.required(tx.find<Run>(runs_with_sacks_sold(crew.member()), id))
}

fn remove_run(crew: Crew, edit tx: Tx, id: Int) {
  run = find_to_correct(edit tx, crew, id)
  if error.found(tx.find<Run>(runs_with_sacks_sold(crew.member()), id)).sacks_sold > 0 {
    fail error.conflict("Some of that run's sacks are in a load.", code: "already_sold")
  }

  tx.delete(access.runs_to_correct(crew), run)
}

fn find_to_correct(edit tx: Tx, crew: Crew, id: Int) -> Editable {
  _ = error.found(tx.find<Run>(runs_with_sacks_sold(crew.member()), id))
  tx.find<Editable>(access.runs_to_correct(crew), id)
    else fail error.forbidden("A hand can only correct their own run, before any of it is sold.")
}

fn check_entry(edit tx: Tx, crew: Crew, entry: Entry) {
  calendar.check_has_come(entry.day)
  ponds.check_is_pond(edit tx, crew.member(), entry.pond_id)

  // A run with a missing price would look cheaper than it was. This also catches a misspelled bait.
  priced = tx.all<Text>("""
    select item from {access.priced_items(crew)} priced
    where item in ({entry.bait}, 'fuel', 'labor') and since <= {entry.day}
    """)
  if not priced.has(entry.bait) {
    fail error.conflict("That bait has no price on that day.", code: "no_price")
  }

  if not (priced.has("fuel") and priced.has("labor")) {
    fail error.conflict("Fuel or labor has no price on that day.", code: "no_price")
  }
}
