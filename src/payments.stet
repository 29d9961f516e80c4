// A payment is a check that was written to a landowner, for rent.
import error
import format
import json { Json }
import sql { Row }
import server/db { Db, Page, Tx }
import server/http { Created }
import server/owned
import server/row
import server/row_ids { Id }
import server/verbs { Verbs }
import ./access { Office, Payments, Reader }
import ./accounts
import ./amounts { Usd }
import ./calendar { Day }
import ./ledger
import ./turns

pub fn add_routes(edit router: http.Router<Text>) {
  turns.add_read(edit router, "GET /payments", list_payments)
  router.change("DELETE /payments/:id", remove_payment)

  // This reads every run that the landowner's leases have covered.
  router.with(http.Options { time_limit: turns.time_limit }, slow => {
    slow.change("POST /payments", add_payment)
  })
}

type Amount = Usd where it > 0

data Check is Json, Row { landowner_id: Int, day: Day, amount: Amount }
data Payment is Json, Row { id: Id<Payments>, details: format.Flat<Check> }

fn list_payments(reader: Reader, paging: owned.Wanted<100>) -> Page<Payment> {
  turns.read(
    :quick,
    () => db.page<Payment>(access.visible_payments(reader), "day desc, id desc", paging.page()),
  )
}

// Transactions are serializable, so of two payments at once, one is run again and sees the other.
fn add_payment(office: Office, edit tx: Tx, new: Check) -> Created<Payment> {
  // A check is saved once, and only if this transaction found that its landowner is owed as much.
  claim before save(_, _, saved) {
    any ledger.owed(_, _, id) returned owed { id == saved.landowner_id and saved.amount <= owed }
  }

  claim save.calls.size <= 1
  claim never uses Db.write except [save]

  calendar.check_has_come(new.day)
  accounts.check_is_landowner(edit tx, office.reader(), new.landowner_id)
  if new.amount > ledger.owed(edit tx, office.reader(), new.landowner_id) {
    fail error.conflict("That's more than the landowner is owed.", code: "more_than_owed")
  }

  Created(save(edit tx, office, new))
}

fn save(edit tx: Tx, office: Office, new: Check) -> Payment {
  row.required(tx.execute_one<Payment>("""
    insert into {access.payments_to_enter(office)} (landowner_id, day, amount)
    values ({new.landowner_id}, {new.day}, {new.amount}) returning *
    """))
}

fn remove_payment(office: Office, edit tx: Tx, id: Int) {
  tx.must_change("delete from {access.payments_to_enter(office)} where id = {id}")
}
