// Each landowner's account. No balance is saved, so a correction shows at once. Runs are read a
// pond at a time, as in the reports.
import json { Json }
import sql { Row }
import time { Date }
import server/db { Tx }
import ./access { Landowner, LeasedRun, Reader }
import ./amounts { Pounds, Usd }
import ./calendar

// A pond's runs under the landowner's leases, this season.
pub data Line {
  pond_id: Int,
  name: Text,
  unsold_sacks: Int,
  pounds: Pounds,
  revenue: Usd,
  rent: Usd,
}

pub data Statement is Json {
  landowner_id: Int,
  name: Text,
  brought_forward: Usd,
  ponds: List<Line>,
  rent: Usd,
  paid: Usd,
  balance: Usd,
}

pub fn statement(edit tx: Tx, reader: Reader, landowner: Landowner, as_of: Date) -> Statement {
  start = calendar.season_start(calendar.season_of(as_of))
  var earlier_rent: Usd = 0, ponds = List<Line>()
  for pond in read_ponds(edit tx, reader, landowner.id) {
    runs = read_runs(edit tx, reader, landowner.id, pond.id)
    earlier_rent += total_rent(runs.filter(run => run.day < start))
    this_season = runs.filter(run => start <= run.day <= as_of)
    if not this_season.is_empty() { ponds.push(line_of(pond, this_season)) }
  }

  payments = read_payments(edit tx, reader, landowner.id)
  brought_forward = earlier_rent - total_paid(payments.filter(payment => payment.day < start))
  rent = Usd.units(ponds.sum(line => line.rent.units))
  paid = total_paid(payments.filter(payment => start <= payment.day <= as_of))
  Statement {
    landowner_id: landowner.id,
    name: landowner.name,
    brought_forward,
    ponds,
    rent,
    paid,
    balance: brought_forward + rent - paid,
  }
}

fn line_of(pond: Pond, runs: [Run]) -> Line {
  Line {
    pond_id: pond.id,
    name: pond.name,
    unsold_sacks: runs.sum(run => run.unsold_sacks),
    pounds: Pounds.units(runs.sum(run => run.pounds.units)),
    revenue: Usd.units(runs.sum(run => run.revenue.units)),
    rent: total_rent(runs),
  }
}

// All of the landowner's rent less all of their payments, whatever their days.
pub fn owed(edit tx: Tx, reader: Reader, landowner_id: Int) -> Usd {
  var rent: Usd = 0
  for pond in read_ponds(edit tx, reader, landowner_id) {
    rent += total_rent(read_runs(edit tx, reader, landowner_id, pond.id))
  }

  rent - total_paid(read_payments(edit tx, reader, landowner_id))
}

fn total_rent(runs: [Run]) -> Usd { Usd.units(runs.sum(run => run.rent.units)) }

fn total_paid(payments: [Payment]) -> Usd { Usd.units(payments.sum(paid => paid.amount.units)) }

data Pond is Row { id: Int, name: Text }
data Run { day: Date, unsold_sacks: Int, pounds: Pounds, revenue: Usd, rent: Usd }
data Payment is Row { day: Date, amount: Usd }

fn read_ponds(edit tx: Tx, reader: Reader, landowner_id: Int) -> List<Pond> {
  tx.all<Pond>("""
    select id, name from {access.leased_ponds(reader)} leased
    where landowner_id = {landowner_id} order by id
    """)
}

fn read_runs(edit tx: Tx, reader: Reader, landowner_id: Int, pond_id: Int) -> List<Run> {
  rows = tx.all<LeasedRun>("""
    select * from {access.leased_runs(reader)} leased
    where landowner_id = {landowner_id} and pond_id = {pond_id}
    """)
  rows.map(with_rent)
}

fn with_rent(run: LeasedRun) -> Run {
  Run {
    day: run.day,
    unsold_sacks: run.unsold_sacks,
    pounds: run.pounds,
    revenue: run.sold.revenue,
    rent: run.sold.rent(),
  }
}

fn read_payments(edit tx: Tx, reader: Reader, landowner_id: Int) -> List<Payment> {
  tx.all<Payment>("""
    select day, amount from {access.visible_payments(reader)} where landowner_id = {landowner_id}
    """)
}
