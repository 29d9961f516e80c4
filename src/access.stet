// Which rows each caller may reach. A statement takes each table from one of these functions, so a
// handler can only reach what its caller may.

import sql { Row }
import time { Date }
import server/row_ids
import server/tables
import ./amounts { Pounds, Quantity }
import ./callers { Crew, Farmer, Member, Office, Reader, Role }
import ./loads { Heading }
import ./outcomes { Facts }
import ./rent

// ## Accounts

pub type Accounts {}

// A role is read before a request's transaction begins, which is safe because it never changes.
Accounts is tables.Shared {
  name = "account"
  fixed = ["role"]
}

pub fn accounts(_: Farmer) -> sql.Writable<Accounts, sql.Everyone> { Accounts.rows() }

pub data TokenOwner is Row { id: Int, role: Role }

// This is for signing in, so there's no caller yet.
pub fn token_owner(hash: [u8; 32]) -> TokenOwner? {
  Accounts.whole().find_by_token<TokenOwner>("token_hash", hash)
}

pub data Landowner is Row { id: Int, name: Text }

// A landowner only sees themself.
pub fn landowners(reader: Reader) -> sql.Rows<Landowner> {
  all: sql.Rows<Landowner> = "select id, name from {Accounts.rows()} where role = 'landowner'"
  if reader.is_landowner() { all.where("id = {reader.id()}") } else { all }
}

// ## Ponds

pub type Ponds {}
Ponds is tables.Shared { name = "pond" }

pub Ponds is row_ids.Table {
  Key = Int
  fn column() -> row_ids.Column { Ponds.whole().ids_in("id") }
}

pub fn visible_ponds(member: Member) -> sql.Rows<Ponds> {
  all = Ponds.rows().read_only()
  match member.role() {
    :landowner => all.where("landowner_id = {member.id()}")
    :hand | :office | :farmer => all
  }
}

pub fn ponds_to_run(_: Crew) -> sql.Rows<Ponds> { Ponds.rows().read_only() }

pub fn ponds_to_manage(_: Farmer) -> sql.Writable<Ponds, sql.Everyone> { Ponds.rows() }

// ## Prices

pub type Prices {}
Prices is tables.Shared { name = "price" }

pub fn prices(_: Office) -> sql.Writable<Prices, sql.Everyone> { Prices.rows() }

pub data PricedItem is Row { item: Text, since: Date }

// What has a price, and since when, without the amounts.
pub fn priced_items(_: Crew) -> sql.Rows<PricedItem> {
  "select item, min(from_day) as since from {Prices.rows()} group by item"
}

// ## Runs

pub type Runs {}

Runs is tables.Shared {
  name = "run"
  fixed = ["logged_by"]
}

pub Runs is row_ids.Table {
  Key = Int
  fn column() -> row_ids.Column { Runs.whole().ids_in("id") }
}

// A run is seen by whoever sees its pond.
pub fn visible_runs(member: Member) -> sql.Rows<Runs> {
  Runs.rows().where("pond_id in (select pond.id from {visible_ponds(member)})").read_only()
}

pub fn all_runs(_: Office) -> sql.Rows<Runs> { Runs.rows().read_only() }

pub fn runs_to_log(_: Crew) -> sql.Writable<Runs, sql.Everyone> { Runs.rows() }

// Once a run is in a load, moving it to another pond would move money, so that's the office's job.
pub fn runs_to_correct(crew: Crew) -> sql.Writable<Runs, sql.Everyone> {
  if crew.member().role() is :office | :farmer { return Runs.rows() }
  Runs.rows().where("""
    logged_by = {crew.id()} and not exists (select 1 from {Shares.rows()} where run_id = run.id)
    """)
}

// ## Loads
// A load mixes several landowners' ponds, so only the office sees it whole. A landowner sees it as
// if it had only their own sacks.

pub type Loads {}
Loads is tables.Shared { name = "load" }

pub Loads is row_ids.Table {
  Key = Int
  fn column() -> row_ids.Column { Loads.whole().ids_in("id") }
}

pub type LoadLines {}
LoadLines is tables.Shared { name = "load_line" }

pub type Shares {}
Shares is tables.Shared { name = "share" }

pub fn loads(_: Office) -> sql.Writable<Loads, sql.Everyone> { Loads.rows() }

pub fn load_lines(_: Office) -> sql.Writable<LoadLines, sql.Everyone> { LoadLines.rows() }

pub fn shares(_: Office) -> sql.Writable<Shares, sql.Everyone> { Shares.rows() }

// A share is seen by whoever sees its run's money.
pub fn visible_shares(reader: Reader) -> sql.Rows<Shares> {
  all = Shares.rows().read_only()
  if not reader.is_landowner() { return all }
  all.where("run_id in (select run.id from {visible_runs(reader.member())})")
}

// With a `pond_id`, only those with sacks from that pond, if the reader may see it. The sums are
// subqueries, so that they're only worked out for the loads on a page.
pub fn visible_loads(reader: Reader, pond_id: Int? = none) -> sql.Rows<Heading> {
  var loads = Loads.rows(), runs = visible_runs(reader.member())
  if pond_id is some(id) { runs = runs.where("pond_id = {id}") }
  if reader.is_landowner() or pond_id is not none {
    loads =
      loads.where("id in (select load_id from {Shares.rows()} join {runs} on run.id = run_id)")
  }

  if not reader.is_landowner() { return "select * from {loads}" }
  theirs = visible_shares(reader)
  """
    select id, day, buyer,
      (select coalesce(sum(share.pounds), 0) from {theirs} where load_id = load.id) as pounds,
      (select coalesce(sum(share.revenue), 0) from {theirs} where load_id = load.id) as revenue
    from {loads}
    """
}

// These have the whole load's pounds, so they have to be cut down to the reader's before they're
// sent.
pub fn whole_lines(reader: Reader) -> sql.Rows<LoadLines> {
  LoadLines.rows().where("load_id in (select id from {visible_loads(reader)} seen)").read_only()
}

pub data SoldSacks is Row { run_id: Int, sacks: Int }

// The sacks that each load took from the caller's runs, without the money.
pub fn sold_sacks(member: Member) -> sql.Rows<SoldSacks> {
  """
    select run_id, share.sacks from {Shares.rows()} join {visible_runs(member)} on run.id = run_id
    """
}

// ## Leases and payments

pub type Leases {}
Leases is tables.Shared { name = "lease" }

pub Leases is row_ids.Table {
  Key = Int
  fn column() -> row_ids.Column { Leases.whole().ids_in("id") }
}

// A landowner's leases, payments and rent are theirs to see, whoever has the ponds now.
fn own<T: sql.Named>(reader: Reader, rows: sql.Rows<T>) -> sql.Rows<T> {
  if reader.is_landowner() { rows.where("landowner_id = {reader.id()}") } else { rows }
}

pub fn visible_leases(reader: Reader) -> sql.Rows<Leases> { own(reader, Leases.rows().read_only()) }

pub fn leases_to_manage(_: Farmer) -> sql.Writable<Leases, sql.Everyone> { Leases.rows() }

pub type Payments {}
Payments is tables.Shared { name = "payment" }

pub Payments is row_ids.Table {
  Key = Int
  fn column() -> row_ids.Column { Payments.whole().ids_in("id") }
}

pub fn visible_payments(reader: Reader) -> sql.Rows<Payments> {
  own(reader, Payments.rows().read_only())
}

pub fn payments_to_enter(_: Office) -> sql.Writable<Payments, sql.Everyone> { Payments.rows() }

// ## Reports

data SoldRun is Row {
  id: Int,
  pond_id: Int,
  day: Date,
  boat: Int,
  bait: Text,
  water_f: Int?,
  traps: Int,
  sacks: Int,
  bait_pounds: Quantity,
  fuel_gallons: Quantity,
  labor_hours: Quantity,
  sacks_sold: Int,
  pounds: Pounds,
  sold: rent.Basis,
  lease_id: Int?,  // of the lease that covers it
}

// No two leases of a pond share a day, so each run is here once. To save time, a load is only
// looked up if the run's share of it fetched nothing.
fn with_sales_and_lease(runs: sql.Rows<Runs>) -> sql.Rows<SoldRun> {
  """
    select run.*, sold.*, lease.id as lease_id,
      coalesce(lease.percent, 0) as percent, coalesce(lease.per_pound, 0) as per_pound
    from {runs}
    left join {Leases.rows()}
      on lease.pond_id = run.pond_id and run.day between lease.first_day and lease.last_day,
    lateral (
      select coalesce(sum(share.sacks), 0) as sacks_sold,
        coalesce(sum(share.pounds), 0) as pounds, coalesce(sum(share.revenue), 0) as revenue,
        coalesce(sum(share.pounds) filter (where share.revenue > 0
          or (select load.revenue from {Loads.rows()} where load.id = share.load_id) > 0
        ), 0) as paid_pounds
      from {Shares.rows()} where share.run_id = run.id) sold
    """
}

// The reader's runs, each with its own prices, shares and lease and nothing else of those tables.
pub fn run_facts(reader: Reader) -> sql.Rows<Facts> {
  (runs, prices) = (with_sales_and_lease(visible_runs(reader.member())), Prices.rows())
  """
    select run.*,
      (select max(earlier.day) from {Runs.rows()} earlier
        where earlier.pond_id = run.pond_id and earlier.day < run.day) as previous_day,
      (select price from {prices} where item = run.bait and from_day <= run.day
        order by from_day desc limit 1) as bait_price,
      (select price from {prices} where item = 'fuel' and from_day <= run.day
        order by from_day desc limit 1) as fuel_price,
      (select price from {prices} where item = 'labor' and from_day <= run.day
        order by from_day desc limit 1) as labor_price
    from {runs} run
    """
}

pub data LeasedPond is Row { landowner_id: Int, id: Int, name: Text }

// A pond is here once for each landowner who has had a lease of it.
pub fn leased_ponds(reader: Reader) -> sql.Rows<LeasedPond> {
  """
    select distinct lease.landowner_id, pond.id, pond.name
    from {visible_leases(reader)} join {Ponds.rows()} on pond.id = lease.pond_id
    """
}

pub data LeasedRun is Row {
  landowner_id: Int,
  pond_id: Int,
  day: Date,
  unsold_sacks: Int,
  pounds: Pounds,
  sold: rent.Basis,
}

// The runs that the reader's leases cover, without how they were run or what they cost.
pub fn leased_runs(reader: Reader) -> sql.Rows<LeasedRun> {
  """
    select lease.landowner_id, run.pond_id, run.day, run.sacks - run.sacks_sold as unsold_sacks,
      run.pounds, run.revenue, run.paid_pounds, run.percent, run.per_pound
    from {with_sales_and_lease(Runs.rows().read_only())} run
    join {visible_leases(reader)} on lease.id = run.lease_id
    """
}
