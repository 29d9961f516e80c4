// Each landowner's account. No balance is saved, so a correction shows at once. Runs are read a
// pond at a time, as in the reports.
import sql { Row }
import time { Date }
import server/db { Tx }
import ./access { LeasedRun, Reader }
import ./amounts { Pounds, Usd }

// All of the landowner's rent less all of their payments, whatever their days.
pub fn owed(edit tx: Tx, reader: Reader, landowner_id: Int) -> Usd {
  var rent: Usd = 0
  for pond in read_ponds(edit tx, reader, landowner_id) {
    runs = read_runs(edit tx, reader, landowner_id, pond.id)
    rent += Usd.units(runs.sum(run => run.rent.units))
  }

  rent - Usd.units(read_payments(edit tx, reader, landowner_id).sum(paid => paid.amount.units))
}

data Pond is Row { id: Int, name: Text }
data Run { day: Date, unsold_sacks: Int, pounds: Pounds, revenue: Usd, rent: Usd }
data Payment is Row { day: Date, amount: Usd }

fn read_ponds(edit tx: Tx, reader: Reader, landowner_id: Int) -> List<Pond> {
  tx.all<Pond>("""
    select id, name from {access.leased_ponds(reader)} leased
    where landowner_id = {landowner_id} order by id
    """)
}

fn read_runs(edit tx: Tx, reader: Reader, landowner_id: Int, pond_id: Int) -> List<Run> {
  rows = tx.all<LeasedRun>("""
    select * from {access.leased_runs(reader)} leased
    where landowner_id = {landowner_id} and pond_id = {pond_id}
    """)
  rows.map(with_rent)
}

fn with_rent(run: LeasedRun) -> Run {
  Run {
    day: run.day,
    unsold_sacks: run.unsold_sacks,
    pounds: run.pounds,
    revenue: run.sold.revenue,
    rent: run.sold.rent(),
  }
}

fn read_payments(edit tx: Tx, reader: Reader, landowner_id: Int) -> List<Payment> {
  tx.all<Payment>("""
    select day, amount from {access.visible_payments(reader)} where landowner_id = {landowner_id}
    """)
}
