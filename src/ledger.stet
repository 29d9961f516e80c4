// Each landowner's account. No balance is saved, so a correction shows at once. Runs are read a
// pond at a time, as in the reports.
import json { Json }
import sql { Row }
import time { Date }
import server/db { Tx }
import ./access { Landowner, LeasedRun }
import ./amounts { Pounds, Usd }
import ./calendar
import ./callers { Reader }

// A pond's runs under the landowner's leases, this season.
pub data Line {
  pond_id: Int,
  name: Text,
  unsold_sacks: Int,
  pounds: Pounds,
  revenue: Usd,
  rent: Usd,
}

pub data Statement is Json {
  landowner_id: Int,
  name: Text,
  brought_forward: Usd,
  ponds: List<Line>,
  rent: Usd,
  paid: Usd,
  balance: Usd,
}

pub fn statement(edit tx: Tx, reader: Reader, landowner: Landowner, as_of: Date) -> Statement {
  claim if succeeds {
    result.landowner_id == landowner.id and result.name == landowner.name
  }

  // Each of their ponds is read once. A line adds up its pond's runs of this season.
  claim if succeeds {
    any read_ponds(_, _, id) returned listed { id == landowner.id and were_read(listed, id) }
  }

  claim if succeeds {
    every line in result.ponds { was_read_for(line, as_of) }
  }

  claim if succeeds {
    result.rent.units == result.ponds.sum(line => line.rent.units)
      and result.rent.units == rent_of(runs_so_far(all_runs_read(), as_of))
  }

  claim if succeeds {
    any read_payments(_, _, id) returned payments {
      season = calendar.season_of(as_of)
      id == landowner.id
        and result.paid.units == paid_of(payments.filter(paid => is_so_far(paid.day, as_of)))
        and result.brought_forward.units
          == rent_of(all_runs_read().filter(run => calendar.season_of(run.day) < season))
            - paid_of(payments.filter(paid => calendar.season_of(paid.day) < season))
    }
  }

  claim if succeeds {
    result.balance == result.brought_forward + result.rent - result.paid
  }

  // No cent of rent or of a payment is lost or counted twice, wherever the seasons divide them.
  claim if succeeds {
    any read_payments returned payments {
      result.balance.units
        == rent_of(all_runs_read().filter(run => run.day <= as_of))
          - paid_of(payments.filter(paid => paid.day <= as_of))
    }
  }

  start = calendar.season_start(calendar.season_of(as_of))
  var earlier_rent: Usd = 0, ponds = List<Line>()
  listed = read_ponds(edit tx, reader, landowner.id)
  for at, pond in listed {
    invariant were_read(listed[..at], landowner.id)
    invariant earlier_rent.units == rent_of(all_runs_read().filter(run => run.day < start))
    invariant every line in ponds { was_read_for(line, as_of) }
    invariant ponds.sum(line => line.rent.units) == rent_of(runs_so_far(all_runs_read(), as_of))

    spec before = all_runs_read()
    runs = read_runs(edit tx, reader, landowner.id, pond.id)
    prove all_runs_read() == before + runs
    proof rents_add(before, runs, as_of)
    earlier_rent += total_rent(runs.filter(run => run.day < start))
    this_season = runs.filter(run => start <= run.day <= as_of)
    prove this_season == runs_so_far(runs, as_of)
    if not this_season.is_empty() { ponds.push(line_of(pond, this_season)) }
  }

  payments = read_payments(edit tx, reader, landowner.id)
  proof seasons_divide(all_runs_read(), payments, start, as_of)
  brought_forward = earlier_rent - total_paid(payments.filter(payment => payment.day < start))
  rent = Usd.units(ponds.sum(line => line.rent.units))
  paid = total_paid(payments.filter(payment => start <= payment.day <= as_of))
  Statement {
    landowner_id: landowner.id,
    name: landowner.name,
    brought_forward,
    ponds,
    rent,
    paid,
    balance: brought_forward + rent - paid,
  }
}

fn line_of(pond: Pond, runs: [Run]) -> Line {
  claim result.pond_id == pond.id and result.name == pond.name and is_line_of(result, runs)

  Line {
    pond_id: pond.id,
    name: pond.name,
    unsold_sacks: runs.sum(run => run.unsold_sacks),
    pounds: Pounds.units(runs.sum(run => run.pounds.units)),
    revenue: Usd.units(runs.sum(run => run.revenue.units)),
    rent: total_rent(runs),
  }
}

// All of a landowner's rent less all of their payments, whatever their days, as it was at one
// moment. Only `owed` makes one.
pub type Owed { pub readonly landowner_id: Int, pub readonly amount: Usd, counted: List<Paid> }
pub Owed is Equal

pub fn owed(edit tx: Tx, reader: Reader, landowner_id: Int) -> Owed {
  claim if succeeds {
    any read_ponds(_, _, id) returned listed { id == landowner_id and were_read(listed, id) }
  }

  claim if succeeds {
    any read_payments(_, _, id) returned payments {
      id == landowner_id
        and result.landowner_id == landowner_id
        and result.counted == payments
        and result.amount.units == rent_of(all_runs_read()) - paid_of(payments)
    }
  }

  var rent: Usd = 0
  listed = read_ponds(edit tx, reader, landowner_id)
  for at, pond in listed {
    invariant were_read(listed[..at], landowner_id)
    invariant rent.units == rent_of(all_runs_read())

    rent += total_rent(read_runs(edit tx, reader, landowner_id, pond.id))
  }

  counted = read_payments(edit tx, reader, landowner_id)
  Owed { landowner_id, amount: rent - total_paid(counted), counted }
}

// Whether the landowner has a payment that `found` didn't count.
pub fn is_paid_since(edit tx: Tx, reader: Reader, found: Owed) -> Bool {
  claim if succeeds {
    any read_payments(_, _, id) returned payments {
      id == found.landowner_id
        and result == any payment in payments { not found.counted.has(payment) }
    }
  }

  counted = Set.of(found.counted)
  read_payments(edit tx, reader, found.landowner_id).any(payment => not counted.has(payment))
}

fn total_rent(runs: [Run]) -> Usd { Usd.units(runs.sum(run => run.rent.units)) }

fn total_paid(payments: [Paid]) -> Usd { Usd.units(payments.sum(paid => paid.amount.units)) }

data Pond is Row { id: Int, name: Text }
data Run { day: Date, unsold_sacks: Int, pounds: Pounds, revenue: Usd, rent: Usd }

// A payment, with just what the account needs of it.
data Paid is Row { id: Int, day: Date, amount: Usd }

fn read_ponds(edit tx: Tx, reader: Reader, landowner_id: Int) -> List<Pond> {
  tx.all<Pond>("""
    select id, name from {access.leased_ponds(reader)} leased
    where landowner_id = {landowner_id} order by id
    """)
}

fn read_runs(edit tx: Tx, reader: Reader, landowner_id: Int, pond_id: Int) -> List<Run> {
  claim if succeeds {
    any Tx.all<LeasedRun> returned rows {
      result.size == rows.size and every i, row in rows { is_run_of(result[i], row) }
    }
  }

  rows = tx.all<LeasedRun>("""
    select * from {access.leased_runs(reader)} leased
    where landowner_id = {landowner_id} and pond_id = {pond_id}
    """)
  rows.map(with_rent)
}

fn with_rent(run: LeasedRun) -> Run {
  claim is_run_of(result, run)

  Run {
    day: run.day,
    unsold_sacks: run.unsold_sacks,
    pounds: run.pounds,
    revenue: run.sold.revenue,
    rent: run.sold.rent(),
  }
}

fn read_payments(edit tx: Tx, reader: Reader, landowner_id: Int) -> List<Paid> {
  tx.all<Paid>("""
    select id, day, amount from {access.visible_payments(reader)}
    where landowner_id = {landowner_id}
    """)
}

// ## What's proved

spec fn rent_of(runs: [Run]) -> Int { runs.sum(run => run.rent.units) }
spec fn paid_of(payments: [Paid]) -> Int { payments.sum(paid => paid.amount.units) }

spec fn is_so_far(day: Date, as_of: Date) -> Bool {
  calendar.is_in_season(day, calendar.season_of(as_of)) and day <= as_of
}

spec fn runs_so_far(runs: [Run], as_of: Date) -> [Run] {
  runs.filter(run => is_so_far(run.day, as_of))
}

spec fn all_runs_read() -> [Run] { read_runs.calls.flat_map(call => call.result else []) }

// The landowner's runs were read once for each of these ponds, and no others were.
spec fn were_read(ponds: [Pond], landowner_id: Int) -> Bool {
  read_runs.calls.size == ponds.size and every pond in ponds {
    any read_runs(_, _, whose, id) returned _ { whose == landowner_id and id == pond.id }
  }
}

// The rent is the same that comes out of the run's margin.
spec fn is_run_of(run: Run, row: LeasedRun) -> Bool {
  run.day == row.day
    and run.unsold_sacks == row.unsold_sacks
    and run.pounds == row.pounds
    and run.revenue == row.sold.revenue
    and row.sold.rent() returns _
    and run.rent == row.sold.rent()
}

spec fn was_read_for(line: Line, as_of: Date) -> Bool {
  any read_runs(_, _, _, pond_id) returned runs {
    pond_id == line.pond_id
      and runs_so_far(runs, as_of).size > 0
      and is_line_of(line, runs_so_far(runs, as_of))
  }
}

spec fn is_line_of(line: Line, runs: [Run]) -> Bool {
  line.unsold_sacks == runs.sum(run => run.unsold_sacks)
    and line.pounds.units == runs.sum(run => run.pounds.units)
    and line.revenue.units == runs.sum(run => run.revenue.units)
    and line.rent.units == rent_of(runs)
}

proof fn rents_add(these: [Run], those: [Run], as_of: Date) {
  claim rent_of(runs_so_far(these + those, as_of))
    == rent_of(runs_so_far(these, as_of)) + rent_of(runs_so_far(those, as_of))
}

// Each day through `as_of` is either in an earlier season or in this one.
proof fn seasons_divide(runs: [Run], payments: [Paid], start: Date, as_of: Date) {
  spec season = calendar.season_of(as_of)

  require every day: Date { (day >= start) == (calendar.season_of(day) >= season) }

  claim runs.filter(run => run.day < start)
    == runs.filter(run => calendar.season_of(run.day) < season)
  claim payments.filter(paid => paid.day < start)
    == payments.filter(paid => calendar.season_of(paid.day) < season)
  claim payments.filter(paid => start <= paid.day <= as_of)
    == payments.filter(paid => is_so_far(paid.day, as_of))
  claim rent_of(runs.filter(run => run.day <= as_of))
    == rent_of(runs.filter(run => run.day < start)) + rent_of(runs_so_far(runs, as_of))
  claim paid_of(payments.filter(paid => paid.day <= as_of))
    == paid_of(payments.filter(paid => paid.day < start))
      + paid_of(payments.filter(paid => start <= paid.day <= as_of))
}
