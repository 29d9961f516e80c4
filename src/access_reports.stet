// The rows that reports and statements are worked out from. These join tables that their reader may
// not read whole, so they're part of access, which hands out only the joined rows.
part of access

data SoldRun is Row {
  id: Int,
  pond_id: Int,
  day: Date,
  boat: Int,
  bait: Text,
  water_f: Int?,
  traps: Int,
  sacks: Int,
  bait_pounds: Quantity,
  fuel_gallons: Quantity,
  labor_hours: Quantity,
  sacks_sold: Int,
  pounds: Pounds,
  sold: rent.Basis,
  lease_id: Int?,  // of the lease that covers it
}

// No two leases of a pond share a day, so each run is here once.
fn with_sales_and_lease(runs: sql.Rows<Runs>) -> sql.Rows<SoldRun> {
  """
    select run.*, sold.*, lease.id as lease_id,
      coalesce(lease.percent, 0) as percent, coalesce(lease.per_pound, 0) as per_pound
    from {runs}
    left join {Leases.rows()}
      on lease.pond_id = run.pond_id and run.day between lease.first_day and lease.last_day,
    lateral (
      select coalesce(sum(share.sacks), 0) as sacks_sold,
        coalesce(sum(share.pounds), 0) as pounds, coalesce(sum(share.revenue), 0) as revenue,
        coalesce(sum(share.pounds) filter (where {rent.share_bears_rent}), 0) as paid_pounds
      from {shares_with_load_revenue()} share where share.run_id = run.id) sold
    """
}

data ShareOfLoad is Row { run_id: Int, sacks: Int, pounds: Pounds, revenue: Usd, load_revenue: Usd }

// It's a subquery and not a join, so that a load is only looked up if a condition gets that far.
fn shares_with_load_revenue() -> sql.Rows<ShareOfLoad> {
  """
    select share.*,
      (select load.revenue from {Loads.rows()} where load.id = share.load_id) as load_revenue
    from {Shares.rows()}
    """
}

// The reader's runs, each with its own prices, shares and lease and nothing else of those tables.
pub fn run_facts(reader: Reader) -> sql.Rows<Facts> {
  (runs, prices) = (with_sales_and_lease(visible_runs(reader.member())), Prices.rows())
  """
    select run.*,
      (select max(earlier.day) from {Runs.rows()} earlier
        where earlier.pond_id = run.pond_id and earlier.day < run.day) as previous_day,
      (select price from {prices} where item = run.bait and from_day <= run.day
        order by from_day desc limit 1) as bait_price,
      (select price from {prices} where item = 'fuel' and from_day <= run.day
        order by from_day desc limit 1) as fuel_price,
      (select price from {prices} where item = 'labor' and from_day <= run.day
        order by from_day desc limit 1) as labor_price
    from {runs} run
    """
}

pub data LeasedPond is Row { landowner_id: Int, id: Int, name: Text }

// A pond is here once for each landowner who has had a lease of it.
pub fn leased_ponds(reader: Reader) -> sql.Rows<LeasedPond> {
  """
    select distinct lease.landowner_id, pond.id, pond.name
    from {visible_leases(reader)} join {Ponds.rows()} on pond.id = lease.pond_id
    """
}

pub data LeasedRun is Row {
  landowner_id: Int,
  pond_id: Int,
  day: Date,
  unsold_sacks: Int,
  pounds: Pounds,
  sold: rent.Basis,
}

// The runs that the reader's leases cover, without how they were run or what they cost.
pub fn leased_runs(reader: Reader) -> sql.Rows<LeasedRun> {
  """
    select lease.landowner_id, run.pond_id, run.day, run.sacks - run.sacks_sold as unsold_sacks,
      run.pounds, run.revenue, run.paid_pounds, run.percent, run.per_pound
    from {with_sales_and_lease(Runs.rows().read_only())} run
    join {visible_leases(reader)} on lease.id = run.lease_id
    """
}
