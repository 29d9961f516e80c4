// Who is calling, and which rows they may reach. A statement takes each table from one of these
// functions, so a handler can only reach what its caller may.

import error
import json { Json }
import keys
import sql { Row }
import time { Date }
import server/auth
import server/http { SignedIn }
import server/row_ids
import server/tables
import server/verbs { NoDatabase }
import ./amounts { Pounds, Quantity }
import ./loads { Heading }
import ./outcomes { Facts }
import ./rent

// ## Callers

pub type Role = landowner | hand | office | farmer
pub Role is Json
pub Role is Row

data Person { id: Int, role: Role }

// Refuses a caller whose role isn't listed. The library holds what `sign_in` gave it.
fn admit_roles(by: SignedIn<Text>, allowed: [Role]) -> Person {
  claim if succeeds { result.role == Role.all[by.role] }

  role = Role.all[by.role]
  if not allowed.has(role) { fail error.forbidden() }
  Person { id: by.id.to_int() else panic("an account's id is a number"), role }
}

fn refused_roles(allowed: [Role]) -> List<Str> {
  Role.all.filter(role => not allowed.has(role)).map(role => role.name)
}

// Manages accounts, ponds and leases.
pub check Farmer { person: Person }

pub Farmer is verbs.Caller<Text> {
  checks = refused_roles([:farmer])
  fn admit(take by: SignedIn<Text>, _given: (), edit _tx: NoDatabase) -> Farmer {
    claim if succeeds { Role.all[by.role] == :farmer }

    Farmer { person: admit_roles(by, [:farmer]) }
  }
}

pub fn Farmer.reader(self) -> Reader { Reader { person: @person } }

// Anyone with an account.
pub check Member { person: Person }

pub Member is verbs.Caller<Text> {
  checks = refused_roles(Role.all)
  fn admit(take by: SignedIn<Text>, _given: (), edit _tx: NoDatabase) -> Member {
    Member { person: admit_roles(by, Role.all) }
  }
}

// Enters prices, loads and payments.
pub check Office { person: Person }

pub Office is verbs.Caller<Text> {
  checks = refused_roles([:office, :farmer])
  fn admit(take by: SignedIn<Text>, _given: (), edit _tx: NoDatabase) -> Office {
    // The office sees money, and everyone's ponds.
    claim if succeeds { Role.all[by.role] is not :hand | :landowner }

    Office { person: admit_roles(by, [:office, :farmer]) }
  }
}

pub fn Office.reader(self) -> Reader { Reader { person: @person } }

// Logs runs.
pub check Crew { person: Person }

pub Crew is verbs.Caller<Text> {
  checks = refused_roles([:hand, :office, :farmer])
  fn admit(take by: SignedIn<Text>, _given: (), edit _tx: NoDatabase) -> Crew {
    // The crew sees everyone's ponds.
    claim if succeeds { Role.all[by.role] != :landowner }

    Crew { person: admit_roles(by, [:hand, :office, :farmer]) }
  }
}

pub fn Crew.id(self) -> Int { @person.id }

pub fn Crew.member(self) -> Member { Member { person: @person } }

// Reads reports, loads, leases and payments, which have money in them.
pub check Reader { person: Person }

pub Reader is verbs.Caller<Text> {
  checks = refused_roles([:landowner, :office, :farmer])
  fn admit(take by: SignedIn<Text>, _given: (), edit _tx: NoDatabase) -> Reader {
    claim if succeeds { Role.all[by.role] != :hand }

    Reader { person: admit_roles(by, [:landowner, :office, :farmer]) }
  }
}

pub fn Reader.member(self) -> Member { Member { person: @person } }

pub fn Reader.is_landowner(self) -> Bool { @person.role == :landowner }

// The first migration adds this account, which is a farmer's.
pub const admin_id = 1

data TokenOwner is Row { id: Int, role: Role }

// The first farmer's token is a setting. Every other is stored, as its hash.
pub fn sign_in(request: http.SignInRequest, admin_token: keys.Key) -> auth.SignIn<Text> {
  proof = auth.verify_key("ADMIN_TOKEN", request.bearer(), admin_token) catch e {
    return auth.key_unavailable(e)
  }

  if proof is not none {
    return auth.by_proof_lookup(proof, _ => :found("{admin_id}", Int(Role.farmer)))
  }

  auth.by_hash(request.bearer(), hash => {
    owner = Accounts.whole().find_by_token<TokenOwner>("token_hash", hash) else return :unknown
    if owner.id == admin_id { return :unknown }  // An older build could give it a second token.
    :found("{owner.id}", Int(owner.role))
  })
}

// ## Accounts

pub type Accounts {}

// A role is read before a request's transaction begins, which is safe because it never changes.
Accounts is tables.Shared {
  name = "account"
  fixed = ["role"]
}

pub fn accounts(_: Farmer) -> sql.Writable<Accounts, sql.Everyone> { Accounts.rows() }

pub data Landowner is Row { id: Int, name: Text }

// A landowner only sees themself.
pub fn landowners(reader: Reader) -> sql.Rows<Landowner> {
  all: sql.Rows<Landowner> = "select id, name from {Accounts.rows()} where role = 'landowner'"
  if reader.person.role == :landowner { all.where("id = {reader.person.id}") } else { all }
}

// ## Ponds

pub type Ponds {}
Ponds is tables.Shared { name = "pond" }

pub Ponds is row_ids.Table {
  Key = Int
  fn column() -> row_ids.Column { Ponds.whole().ids_in("id") }
}

fn Person.ponds(self) -> sql.Writable<Ponds, sql.Everyone> {
  match @role {
    :landowner => Ponds.rows().where("landowner_id = {@id}")
    :hand | :office | :farmer => Ponds.rows()
  }
}

pub fn visible_ponds(member: Member) -> sql.Rows<Ponds> { member.person.ponds().read_only() }

pub fn ponds_to_run(_: Crew) -> sql.Rows<Ponds> { Ponds.rows().read_only() }

pub fn ponds_to_manage(_: Farmer) -> sql.Writable<Ponds, sql.Everyone> { Ponds.rows() }

// ## Prices

pub type Prices {}
Prices is tables.Shared { name = "price" }

pub fn prices(_: Office) -> sql.Writable<Prices, sql.Everyone> { Prices.rows() }

pub data PricedItem is Row { item: Text, since: Date }

// What has a price, and since when, without the amounts.
pub fn priced_items(_: Crew) -> sql.Rows<PricedItem> {
  "select item, min(from_day) as since from {Prices.rows()} group by item"
}

// ## Runs

pub type Runs {}

Runs is tables.Shared {
  name = "run"
  fixed = ["logged_by"]
}

pub Runs is row_ids.Table {
  Key = Int
  fn column() -> row_ids.Column { Runs.whole().ids_in("id") }
}

// A run is seen by whoever sees its pond.
fn Person.runs(self) -> sql.Rows<Runs> {
  Runs.rows().where("pond_id in (select pond.id from {@ponds()})").read_only()
}

pub fn visible_runs(member: Member) -> sql.Rows<Runs> { member.person.runs() }

pub fn all_runs(_: Office) -> sql.Rows<Runs> { Runs.rows().read_only() }

pub fn runs_to_log(_: Crew) -> sql.Writable<Runs, sql.Everyone> { Runs.rows() }

// Once a run is in a load, moving it to another pond would move money, so that's the office's job.
pub fn runs_to_correct(crew: Crew) -> sql.Writable<Runs, sql.Everyone> {
  if crew.person.role is :office | :farmer { return Runs.rows() }
  Runs.rows().where("""
    logged_by = {crew.id()} and not exists (select 1 from {Shares.rows()} where run_id = run.id)
    """)
}

// ## Loads
// A load mixes several landowners' ponds, so only the office sees it whole. A landowner sees it as
// if it had only their own sacks.

pub type Loads {}
Loads is tables.Shared { name = "load" }

pub Loads is row_ids.Table {
  Key = Int
  fn column() -> row_ids.Column { Loads.whole().ids_in("id") }
}

pub type LoadLines {}
LoadLines is tables.Shared { name = "load_line" }

pub type Shares {}
Shares is tables.Shared { name = "share" }

pub fn loads(_: Office) -> sql.Writable<Loads, sql.Everyone> { Loads.rows() }

pub fn load_lines(_: Office) -> sql.Writable<LoadLines, sql.Everyone> { LoadLines.rows() }

pub fn shares(_: Office) -> sql.Writable<Shares, sql.Everyone> { Shares.rows() }

// A share is seen by whoever sees its run's money.
pub fn visible_shares(reader: Reader) -> sql.Rows<Shares> {
  all = Shares.rows().read_only()
  if not reader.is_landowner() { return all }
  all.where("run_id in (select run.id from {reader.person.runs()})")
}

// With a `pond_id`, only those with sacks from that pond, if the reader may see it. The sums are
// subqueries, so that they're only worked out for the loads on a page.
pub fn visible_loads(reader: Reader, pond_id: Int? = none) -> sql.Rows<Heading> {
  var loads = Loads.rows(), runs = reader.person.runs()
  if pond_id is some(id) { runs = runs.where("pond_id = {id}") }
  if reader.is_landowner() or pond_id is not none {
    loads =
      loads.where("id in (select load_id from {Shares.rows()} join {runs} on run.id = run_id)")
  }

  if not reader.is_landowner() { return "select * from {loads}" }
  theirs = visible_shares(reader)
  """
    select id, day, buyer,
      (select coalesce(sum(share.pounds), 0) from {theirs} where load_id = load.id) as pounds,
      (select coalesce(sum(share.revenue), 0) from {theirs} where load_id = load.id) as revenue
    from {loads}
    """
}

// These have the whole load's pounds, so they have to be cut down to the reader's before they're
// sent.
pub fn whole_lines(reader: Reader) -> sql.Rows<LoadLines> {
  LoadLines.rows().where("load_id in (select id from {visible_loads(reader)} seen)").read_only()
}

pub data SoldSacks is Row { run_id: Int, sacks: Int }

// The sacks that each load took from the caller's runs, without the money.
pub fn sold_sacks(member: Member) -> sql.Rows<SoldSacks> {
  """
    select run_id, share.sacks from {Shares.rows()} join {member.person.runs()} on run.id = run_id
    """
}

// ## Leases and payments

pub type Leases {}
Leases is tables.Shared { name = "lease" }

pub Leases is row_ids.Table {
  Key = Int
  fn column() -> row_ids.Column { Leases.whole().ids_in("id") }
}

// A landowner's leases, payments and rent are theirs to see, whoever has the ponds now.
fn Reader.own<T: sql.Named>(self, rows: sql.Rows<T>) -> sql.Rows<T> {
  if @person.role == :landowner { rows.where("landowner_id = {@person.id}") } else { rows }
}

pub fn visible_leases(reader: Reader) -> sql.Rows<Leases> { reader.own(Leases.rows().read_only()) }

pub fn leases_to_manage(_: Farmer) -> sql.Writable<Leases, sql.Everyone> { Leases.rows() }

pub type Payments {}
Payments is tables.Shared { name = "payment" }

pub Payments is row_ids.Table {
  Key = Int
  fn column() -> row_ids.Column { Payments.whole().ids_in("id") }
}

pub fn visible_payments(reader: Reader) -> sql.Rows<Payments> {
  reader.own(Payments.rows().read_only())
}

pub fn payments_to_enter(_: Office) -> sql.Writable<Payments, sql.Everyone> { Payments.rows() }

// ## Reports

data SoldRun is Row {
  id: Int,
  pond_id: Int,
  day: Date,
  boat: Int,
  bait: Text,
  water_f: Int?,
  traps: Int,
  sacks: Int,
  bait_pounds: Quantity,
  fuel_gallons: Quantity,
  labor_hours: Quantity,
  sacks_sold: Int,
  pounds: Pounds,
  sold: rent.Basis,
  lease_id: Int?,  // of the lease that covers it
}

// No two leases of a pond share a day, so each run is here once. To save time, a load is only
// looked up if the run's share of it fetched nothing.
fn with_sales_and_lease(runs: sql.Rows<Runs>) -> sql.Rows<SoldRun> {
  """
    select run.*, sold.*, lease.id as lease_id,
      coalesce(lease.percent, 0) as percent, coalesce(lease.per_pound, 0) as per_pound
    from {runs}
    left join {Leases.rows()}
      on lease.pond_id = run.pond_id and run.day between lease.first_day and lease.last_day,
    lateral (
      select coalesce(sum(share.sacks), 0) as sacks_sold,
        coalesce(sum(share.pounds), 0) as pounds, coalesce(sum(share.revenue), 0) as revenue,
        coalesce(sum(share.pounds) filter (where share.revenue > 0
          or (select load.revenue from {Loads.rows()} where load.id = share.load_id) > 0
        ), 0) as paid_pounds
      from {Shares.rows()} where share.run_id = run.id) sold
    """
}

// The reader's runs, each with its own prices, shares and lease and nothing else of those tables.
pub fn run_facts(reader: Reader) -> sql.Rows<Facts> {
  (runs, prices) = (with_sales_and_lease(reader.person.runs()), Prices.rows())
  """
    select run.*,
      (select max(earlier.day) from {Runs.rows()} earlier
        where earlier.pond_id = run.pond_id and earlier.day < run.day) as previous_day,
      (select price from {prices} where item = run.bait and from_day <= run.day
        order by from_day desc limit 1) as bait_price,
      (select price from {prices} where item = 'fuel' and from_day <= run.day
        order by from_day desc limit 1) as fuel_price,
      (select price from {prices} where item = 'labor' and from_day <= run.day
        order by from_day desc limit 1) as labor_price
    from {runs} run
    """
}

pub data LeasedPond is Row { landowner_id: Int, id: Int, name: Text }

// A pond is here once for each landowner who has had a lease of it.
pub fn leased_ponds(reader: Reader) -> sql.Rows<LeasedPond> {
  """
    select distinct lease.landowner_id, pond.id, pond.name
    from {visible_leases(reader)} join {Ponds.rows()} on pond.id = lease.pond_id
    """
}

pub data LeasedRun is Row {
  landowner_id: Int,
  pond_id: Int,
  day: Date,
  unsold_sacks: Int,
  pounds: Pounds,
  sold: rent.Basis,
}

// The runs that the reader's leases cover, without how they were run or what they cost.
pub fn leased_runs(reader: Reader) -> sql.Rows<LeasedRun> {
  """
    select lease.landowner_id, run.pond_id, run.day, run.sacks - run.sacks_sold as unsold_sacks,
      run.pounds, run.revenue, run.paid_pounds, run.percent, run.per_pound
    from {with_sales_and_lease(Runs.rows().read_only())} run
    join {visible_leases(reader)} on lease.id = run.lease_id
    """
}
