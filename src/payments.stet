// A payment is a check that was written to a landowner, for rent. The code only calls it a payment,
// since a `check` there is something that refuses a bad request.
import error
import format
import json { Json }
import sql { Row }
import server/db { Db, Page, Tx }
import server/http { Created, SignedIn }
import server/marks
import server/owned
import server/repeats
import server/row
import server/row_ids { Id }
import server/verbs { NoDatabase, Verbs }
import ./access { Payments }
import ./accounts
import ./amounts { Usd }
import ./calendar { Day }
import ./callers { Office, Reader }
import ./ledger { Owed }
import ./turns

pub fn add_routes(edit router: http.Router<Text>) {
  turns.add_read(edit router, "GET /payments", list_payments)
  router.change("DELETE /payments/:id", remove_payment)

  // This isn't a `change` route, since one of those would begin its transaction before its turn.
  router.with(http.Options { time_limit: turns.time_limit }, slow => {
    slow.writes(post_payments, add_payment)
  })
}

type Amount = Usd where it > 0

data Details is Json, Row { landowner_id: Int, day: Day, amount: Amount }
data Payment is Json, Row { id: Id<Payments>, details: format.Flat<Details> }

fn list_payments(reader: Reader, paging: owned.Wanted<100>) -> Page<Payment> {
  turns.read(
    :quick,
    () => db.page<Payment>(access.visible_payments(reader), "day desc, id desc", paging.page()),
  )
}

fn remove_payment(office: Office, edit tx: Tx, id: Int) {
  tx.must_change("delete from {access.payments_to_enter(office)} where id = {id}")
}

// ## Adding a payment

type Call = http.Call<SignedIn<Text>>

data Inputs { new: Details }

const post_payments = http.plan<http.Writes, Text, SignedIn<Text>>(
  "POST /payments",
  Office.checks,
  http.taken_by<Inputs>,
)

// Reading what's owed can take seconds, and other writes would make so long a transaction start
// again and again. So it's read from a snapshot, and a short transaction then saves the payment.
fn add_payment(call: Call) -> http.Response {
  // Only the office gets a place in line.
  office = NoDatabase.by_itself(nothing => Office.admit(call.verified(), (), edit nothing))
  key = repeats.key_sent(call)
  turns.in_payment_line(() => {
    if reply_if_repeat(call, key, office) is some(reply) { return reply }

    new = call.inputs<Inputs>().new
    loop {
      owed = db.snapshot(tx => ledger.owed(edit tx, office.reader(), new.landowner_id))
      return change_once(call, key, tx => {
        save_if_owed(edit tx, office, new, owed)
      }) catch PaidSince(_) {
        continue
      }
    }
  })
}

// The request is good, and its key, if it has one, hasn't been used.
data IsNew {}

// Returns the first reply to a repeat, refuses a bad request, and returns none for a good new one.
// This comes first so that neither of the others has to wait while what's owed is read.
fn reply_if_repeat(call: Call, key: repeats.Key?, office: Office) -> http.Response? {
  // The library only looks up a key as it begins a change, which it skips for a repeat. So this
  // begins one, and fails in order to roll it back and leave the key unused.
  change_once(call, key, tx => {
    check_details(edit tx, office, call.inputs<Inputs>().new)
    fail IsNew {}
  }) catch IsNew(_) {
    return none
  }
}

fn check_details(edit tx: Tx, office: Office, details: Details) {
  claim never uses Db.write

  calendar.check_has_come(details.day)
  accounts.check_is_landowner(edit tx, office.reader(), details.landowner_id)
}

// Runs `f` as a `change` route would, in a transaction that also keeps its reply under the key.
inline fn change_once<E>(
  call: Call,
  key: repeats.Key?,
  f: marks.Change<Tx, Created<Payment>, E>,
) -> http.Response {
  verbs.change_once<http.Router<Text>, Office, Inputs, Created<Payment>>(
    call,
    key,
    :optional,
    (_, tx) => f(edit tx),
  )
}

// Another copy of the server has paid the landowner since what they're owed was read.
data PaidSince {}

// Transactions are serializable, so of two payments that are saved at once by two copies of the
// server, one is run again and finds that it hasn't counted the other.
fn save_if_owed(edit tx: Tx, office: Office, new: Details, owed: Owed) -> Created<Payment> {
  require owed.landowner_id == new.landowner_id

  // A payment is saved once, and only if its landowner was found to be owed as much, and this
  // transaction found that they haven't been paid since.
  claim before save(_, _, saved) {
    owed.landowner_id == saved.landowner_id
      and saved.amount <= owed.amount
      and any ledger.is_paid_since(_, _, asked) returned false { asked == owed }
  }

  claim save.calls.size <= 1
  claim never uses Db.write except [save]

  if ledger.is_paid_since(edit tx, office.reader(), owed) { fail PaidSince {} }
  if new.amount > owed.amount {
    fail error.conflict("That's more than the landowner is owed.", code: "more_than_owed")
  }

  Created(save(edit tx, office, new))
}

fn save(edit tx: Tx, office: Office, new: Details) -> Payment {
  row.required(tx.execute_one<Payment>("""
    insert into {access.payments_to_enter(office)} (landowner_id, day, amount)
    values ({new.landowner_id}, {new.day}, {new.amount}) returning *
    """))
}
