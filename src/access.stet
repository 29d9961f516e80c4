// Which rows each caller may reach. A statement takes each table from one of these functions, so a
// handler can only reach what its caller may.
part access_reports

import sql { Row }
import time { Date }
import server/row_ids
import server/tables
import ./amounts { Pounds, Quantity, Usd }
import ./callers { Crew, Farmer, Member, Office, Reader, Role }
import ./loads { Heading }
import ./outcomes { Facts }
import ./rent

// ## Accounts

pub type Accounts {}

// A role is read before a request's transaction begins, which is safe because it never changes.
Accounts is tables.Shared {
  name = "account"
  fixed = ["role"]
}

pub fn accounts(_: Farmer) -> sql.Writable<Accounts, sql.Everyone> { Accounts.rows() }

pub data TokenOwner is Row { id: Int, role: Role }

// This is for signing in, so there's no caller yet.
pub fn token_owner(hash: [u8; 32]) -> TokenOwner? {
  Accounts.whole().find_by_token<TokenOwner>("token_hash", hash)
}

pub data Landowner is Row { id: Int, name: Text }

// A landowner only sees themself.
pub fn landowners(reader: Reader) -> sql.Rows<Landowner> {
  all: sql.Rows<Landowner> = "select id, name from {Accounts.rows()} where role = 'landowner'"
  if reader.is_landowner() { all.where("id = {reader.id()}") } else { all }
}

// ## Ponds

pub type Ponds {}
Ponds is tables.Shared { name = "pond" }

pub Ponds is row_ids.Table {
  Key = Int
  fn column() -> row_ids.Column { Ponds.whole().ids_in("id") }
}

pub fn visible_ponds(member: Member) -> sql.Rows<Ponds> {
  all = Ponds.rows().read_only()
  match member.role() {
    :landowner => all.where("landowner_id = {member.id()}")
    :hand | :office | :farmer => all
  }
}

pub fn ponds_to_manage(_: Farmer) -> sql.Writable<Ponds, sql.Everyone> { Ponds.rows() }

// ## Prices

pub type Prices {}
Prices is tables.Shared { name = "price" }

pub fn prices(_: Office) -> sql.Writable<Prices, sql.Everyone> { Prices.rows() }

pub data PricedItem is Row { item: Text, since: Date }

// What has a price, and since when, without the amounts.
pub fn priced_items(_: Crew) -> sql.Rows<PricedItem> {
  "select item, min(from_day) as since from {Prices.rows()} group by item"
}

// ## Runs

pub type Runs {}

Runs is tables.Shared {
  name = "run"
  fixed = ["logged_by"]
}

pub Runs is row_ids.Table {
  Key = Int
  fn column() -> row_ids.Column { Runs.whole().ids_in("id") }
}

// A run is seen by whoever sees its pond.
pub fn visible_runs(member: Member) -> sql.Rows<Runs> {
  Runs.rows().where("pond_id in (select pond.id from {visible_ponds(member)})").read_only()
}

pub fn all_runs(_: Office) -> sql.Rows<Runs> { Runs.rows().read_only() }

pub fn runs_to_log(_: Crew) -> sql.Writable<Runs, sql.Everyone> { Runs.rows() }

// Once a run is in a load, moving it to another pond would move money, so that's the office's job.
pub fn runs_to_correct(crew: Crew) -> sql.Writable<Runs, sql.Everyone> {
  if crew.member().role() is :office | :farmer { return Runs.rows() }
  Runs.rows().where("""
    logged_by = {crew.id()} and not exists (select 1 from {Shares.rows()} where run_id = run.id)
    """)
}

// ## Loads
// A load mixes several landowners' ponds, so only the office sees it whole. A landowner sees it as
// if it had only their own sacks.

pub type Loads {}
Loads is tables.Shared { name = "load" }

pub Loads is row_ids.Table {
  Key = Int
  fn column() -> row_ids.Column { Loads.whole().ids_in("id") }
}

pub type LoadLines {}
LoadLines is tables.Shared { name = "load_line" }

pub type Shares {}
Shares is tables.Shared { name = "share" }

pub fn loads(_: Office) -> sql.Writable<Loads, sql.Everyone> { Loads.rows() }

pub fn load_lines(_: Office) -> sql.Writable<LoadLines, sql.Everyone> { LoadLines.rows() }

pub fn shares(_: Office) -> sql.Writable<Shares, sql.Everyone> { Shares.rows() }

// A share is seen by whoever sees its run's money.
pub fn visible_shares(reader: Reader) -> sql.Rows<Shares> {
  all = Shares.rows().read_only()
  if not reader.is_landowner() { return all }
  all.where("run_id in (select run.id from {visible_runs(reader.member())})")
}

// With a `pond_id`, only those with sacks from that pond, if the reader may see it.
pub fn visible_loads(reader: Reader, pond_id: Int? = none) -> sql.Rows<Heading> {
  if reader.is_landowner() {
    return own_part_of(reader, loads_with_sacks_from(reader, pond_id))
  }

  if pond_id is none { return "select * from {Loads.rows()}" }
  "select * from {loads_with_sacks_from(reader, pond_id)}"
}

// From the reader's ponds, or from just one of them.
fn loads_with_sacks_from(reader: Reader, pond_id: Int?) -> sql.Rows<Loads> {
  var runs = visible_runs(reader.member())
  if pond_id is some(id) { runs = runs.where("pond_id = {id}") }
  Loads.rows()
    .read_only()
    .where("id in (select load_id from {Shares.rows()} join {runs} on run.id = run_id)")
}

// The sums are subqueries, so that they're only worked out for the loads on a page.
fn own_part_of(reader: Reader, loads: sql.Rows<Loads>) -> sql.Rows<Heading> {
  theirs = visible_shares(reader)
  """
    select id, day, buyer,
      (select coalesce(sum(share.pounds), 0) from {theirs} where load_id = load.id) as pounds,
      (select coalesce(sum(share.revenue), 0) from {theirs} where load_id = load.id) as revenue
    from {loads}
    """
}

// These have the whole load's pounds, so they have to be cut down to the reader's before they're
// sent.
pub fn whole_lines(reader: Reader) -> sql.Rows<LoadLines> {
  LoadLines.rows().where("load_id in (select id from {visible_loads(reader)} seen)").read_only()
}

pub data SoldSacks is Row { run_id: Int, sacks: Int }

// The sacks that each load took from the caller's runs, without the money.
pub fn sold_sacks(member: Member) -> sql.Rows<SoldSacks> {
  """
    select run_id, share.sacks from {Shares.rows()} join {visible_runs(member)} on run.id = run_id
    """
}

// ## Leases and payments

pub type Leases {}
Leases is tables.Shared { name = "lease" }

pub Leases is row_ids.Table {
  Key = Int
  fn column() -> row_ids.Column { Leases.whole().ids_in("id") }
}

// A landowner's leases, payments and rent are theirs to see, whoever has the ponds now.
fn own<T: sql.Named>(reader: Reader, rows: sql.Rows<T>) -> sql.Rows<T> {
  if reader.is_landowner() { rows.where("landowner_id = {reader.id()}") } else { rows }
}

pub fn visible_leases(reader: Reader) -> sql.Rows<Leases> { own(reader, Leases.rows().read_only()) }

pub fn leases_to_manage(_: Farmer) -> sql.Writable<Leases, sql.Everyone> { Leases.rows() }

pub type Payments {}
Payments is tables.Shared { name = "payment" }

pub Payments is row_ids.Table {
  Key = Int
  fn column() -> row_ids.Column { Payments.whole().ids_in("id") }
}

pub fn visible_payments(reader: Reader) -> sql.Rows<Payments> {
  own(reader, Payments.rows().read_only())
}

pub fn payments_to_enter(_: Office) -> sql.Writable<Payments, sql.Everyone> { Payments.rows() }
