// A load is one sale to one buyer, of sacks from one or more runs. Its shares are saved with it,
// and the database refuses any that don't add up, or that sell a sack which a run doesn't have.
import error
import format
import json { Json }
import sql { Row }
import time { Date }
import server/db { Page, Tx }
import server/http { Created }
import server/owned
import server/row
import server/row_ids { Id }
import server/verbs { Verbs }
import ./access { Loads }
import ./amounts { Pounds, Usd }
import ./calendar { Day }
import ./callers { Office, Reader }
import ./sharing { Line, Part, Share }
import ./turns

pub fn add_routes(edit router: http.Router<Text>) {
  turns.add_read(edit router, "GET /loads", list_loads)
  turns.add_snapshot(edit router, "GET /loads/:id", :quick, show_load)
  router.change("POST /loads", add_load)
  router.change("PUT /loads/:id", replace_load)
  router.change("DELETE /loads/:id", remove_load)
}

type Buyer = Text where 1 <= it.char_count() <= 100 and not it.is_blank()
type Lines = List<Line> where not it.is_empty(), "can't be empty"
type Parts = List<Part> where not it.is_empty(), "can't be empty"

data Ticket is Json { day: Day, buyer: Buyer, grades: Lines, runs: Parts }

pub data Heading is Json, Row {
  id: Id<Loads>,
  day: Date,
  buyer: Text,
  pounds: Pounds,
  revenue: Usd,
}

data Load is Json { heading: format.Flat<Heading>, grades: List<Line>, runs: List<Share> }

data SavedLine is Row { load_id: Int, line: Line }
data SavedShare is Row { load_id: Int, share: Share }

data Filter { pond_id: Int? = none }
Filter is http.Query { null_is_none = false }

fn list_loads(reader: Reader, filter: Filter, paging: owned.Wanted<100>) -> Page<Heading> {
  loads = access.visible_loads(reader, filter.pond_id)

  // To fill a page with some ponds' loads, this may have to look at every share there has been.
  is_of_some_ponds = filter.pond_id is not none or reader.is_landowner()
  kind: turns.Kind = if is_of_some_ponds { :ponds_loads } else { :quick }
  turns.read(kind, () => db.page<Heading>(loads, "day desc, id desc", paging.page()))
}

fn show_load(reader: Reader, edit tx: Tx, id: Int) -> Load {
  heading = error.found(tx.find<Heading>(access.visible_loads(reader), id))
  lines = tx.all<Line>("select * from {access.whole_lines(reader)} where load_id = {id}")
  Load {
    heading: format.Flat(heading),
    grades: sharing.cut_down(lines.sorted_by(line => Int(line.grade)), heading.pounds),
    runs: tx.all<Share>(
      "select * from {access.visible_shares(reader)} where load_id = {id} order by run_id"
    ),
  }
}

fn add_load(office: Office, edit tx: Tx, ticket: Ticket) -> Created<Load> {
  check_ticket(edit tx, office, ticket)
  id = row.required(tx.execute_one<Int>("""
    insert into {access.loads(office)} (day, buyer, pounds, revenue)
    values ({ticket.day}, {ticket.buyer}, {ticket.pounds()}, {ticket.revenue()}) returning id
    """))
  save_details(edit tx, office, id, ticket)
  Created(show_load(office.reader(), edit tx, id))
}

fn replace_load(office: Office, edit tx: Tx, id: Int, ticket: Ticket) -> Load {
  check_ticket(edit tx, office, ticket)
  tx.must_change("""
    update {access.loads(office)}
    set day = {ticket.day}, buyer = {ticket.buyer}, pounds = {ticket.pounds()},
      revenue = {ticket.revenue()}
    where id = {id}
    """)
  tx.execute("delete from {access.load_lines(office)} where load_id = {id}")
  tx.execute("delete from {access.shares(office)} where load_id = {id}")
  save_details(edit tx, office, id, ticket)
  show_load(office.reader(), edit tx, id)
}

// Its lines and shares go with it, so its sacks can be sold again.
fn remove_load(office: Office, edit tx: Tx, id: Int) {
  tx.must_change("delete from {access.loads(office)} where id = {id}")
}

fn Ticket.pounds(self) -> Pounds { sharing.total_pounds(@grades) }

fn Ticket.revenue(self) -> Usd { sharing.total_revenue(@grades) }

// The runs are put in order, so that who gets an odd cent doesn't depend on how the ticket was
// typed.
fn Ticket.shares(self) -> List<Share> {
  sharing.share_out(@pounds(), @revenue(), @runs.sorted_by(part => part.run_id))
}

fn check_ticket(edit tx: Tx, office: Office, ticket: Ticket) {
  calendar.check_has_come(ticket.day)
  if Set.of(ticket.grades.map(line => line.grade)).size < ticket.grades.size {
    fail error.with_field(error.bad_request("has a grade twice"), "grades")
  }

  run_ids = ticket.runs.map(part => part.run_id)
  found = tx.all<Int>("select id from {access.all_runs(office)} where id = any({run_ids})")
  if found.size < run_ids.size {
    fail error.with_field(error.bad_request("has a run twice, or one that doesn't exist"), "runs")
  }
}

fn save_details(edit tx: Tx, office: Office, load_id: Int, ticket: Ticket) {
  _ = tx.insert_all(
    access.load_lines(office),
    ticket.grades.map(line => SavedLine { load_id, line }),
  )
  _ = tx.insert_all(
    access.shares(office),
    ticket.shares().map(share => SavedShare { load_id, share }),
  )
}
