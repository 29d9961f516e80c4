// A payment is a check that was written to a landowner, for rent. The code only calls it a payment,
// since a `check` there is something that refuses a bad request.
import error
import format
import json { Json }
import sql { Row }
import server/db { Db, Page, Tx }
import server/http { Created, SignedIn }
import server/owned
import server/repeats
import server/row
import server/row_ids { Id }
import server/verbs { NoDatabase, Verbs }
import ./access { Office, Payments, Reader }
import ./accounts
import ./amounts { Usd }
import ./calendar { Day }
import ./ledger { Owed }
import ./turns

pub fn add_routes(edit router: http.Router<Text>) {
  turns.add_read(edit router, "GET /payments", list_payments)
  router.change("DELETE /payments/:id", remove_payment)

  // This isn't a `change` route, since one of those would begin its transaction before its turn.
  router.with(http.Options { time_limit: turns.time_limit }, slow => {
    slow.writes(post_payments, add_payment_in_turn)
  })
}

type Amount = Usd where it > 0

data Details is Json, Row { landowner_id: Int, day: Day, amount: Amount }
data Payment is Json, Row { id: Id<Payments>, details: format.Flat<Details> }

fn list_payments(reader: Reader, paging: owned.Wanted<100>) -> Page<Payment> {
  turns.read(
    :quick,
    () => db.page<Payment>(access.visible_payments(reader), "day desc, id desc", paging.page()),
  )
}

data Inputs { new: Details }

const post_payments = http.plan<http.Writes, Text, SignedIn<Text>>(
  "POST /payments",
  Office.checks,
  http.taken_by<Inputs>,
)

// What this landowner is owed hasn't been read yet, or they've been paid since.
data MustRead { landowner_id: Int }

// Reading what's owed can take seconds, and other writes would make so long a transaction start
// again and again. So it's read from a snapshot, between tries of a short one.
fn add_payment_in_turn(call: http.Call<SignedIn<Text>>) -> http.Response {
  // Only the office gets a place in line.
  office = NoDatabase.by_itself(nothing => Office.admit(call.verified(), (), edit nothing))
  key = repeats.key_sent(call)
  turns.in_payment_line(() => {
    var found: Owed? = none
    loop {
      return verbs.change_once<http.Router<Text>, Office, Inputs, Created<Payment>>(
        call,
        key,
        :optional,
        (_, tx) => add_payment(office, edit tx, call.inputs<Inputs>().new, found),
      ) catch MustRead(wanted) {
        found = db.snapshot(tx => ledger.owed(edit tx, office.reader(), wanted.landowner_id))
        continue
      }
    }
  })
}

// Transactions are serializable, so of two payments that are saved at once by two copies of the
// server, one is run again and finds that it hasn't counted the other.
fn add_payment(office: Office, edit tx: Tx, new: Details, found: Owed?) -> Created<Payment> {
  // A payment is saved once, and only if its landowner was found to be owed as much, and this
  // transaction found that they haven't been paid since.
  claim before save(_, _, saved) {
    found is some(owed)
      and owed.landowner_id == saved.landowner_id
      and saved.amount <= owed.amount
      and any ledger.is_paid_since(_, _, asked) returned false { asked == owed }
  }

  claim save.calls.size <= 1
  claim never uses Db.write except [save]

  calendar.check_has_come(new.day)
  accounts.check_is_landowner(edit tx, office.reader(), new.landowner_id)
  owed = found else fail MustRead { landowner_id: new.landowner_id }
  if owed.landowner_id != new.landowner_id or ledger.is_paid_since(edit tx, office.reader(), owed) {
    fail MustRead { landowner_id: new.landowner_id }
  }

  if new.amount > owed.amount {
    fail error.conflict("That's more than the landowner is owed.", code: "more_than_owed")
  }

  Created(save(edit tx, office, new))
}

fn save(edit tx: Tx, office: Office, new: Details) -> Payment {
  row.required(tx.execute_one<Payment>("""
    insert into {access.payments_to_enter(office)} (landowner_id, day, amount)
    values ({new.landowner_id}, {new.day}, {new.amount}) returning *
    """))
}

fn remove_payment(office: Office, edit tx: Tx, id: Int) {
  tx.must_change("delete from {access.payments_to_enter(office)} where id = {id}")
}
