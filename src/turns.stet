// A read or a payment holds a database connection, for seconds on a large farm. So each waits its
// turn, and some connections are always left for signing in and logging runs.
import error
import semaphore { Semaphore }
import serving
import tasks
import server/db { Tx }
import server/http { Input, Reply }
import server/marks
import server/slots
import server/verbs { Caller, Verbs }

const longest_wait = 1m

// This includes that wait. The slowest read is the season report, which also reads the last season,
// and takes about 15 seconds at 500 runs a day. A route that has its own limit also waits apart
// from the server's short requests, and so can't hold them up.
pub const time_limit = 2m

// ## Reads

// Each kind has its own turns, so that a quick list doesn't wait for slow ones. One person's limit
// leaves a turn for someone else.
pub table Kind | at_once: Int | for_one_person: Int {
  report       | 4            | 3
  runs         | 2            | 1
  unsold_runs  | 2            | 1
  ponds_loads  | 2            | 1
  quick        | 2            | 1
}

// With one for a payment, this leaves 3 of the 16 connections.
expect Kind.all.sum(kind => kind.at_once) <= 12

// Adds a route whose handler calls `read`.
pub inline fn add_read<W: Caller<Text>, A: record of Input, R: Reply>(
  edit router: http.Router<Text>,
  route: verbs.Route<http.Reads, Text, W, A, R>,
  handler: exposed fn(W, ..A) -> R fails error.Error allowing serving.Traceless and marks.InRead,
) {
  from handler

  router.with(http.Options { time_limit }, waiting => waiting.read(route, handler))
}

pub fn read<R>(kind: Kind, f: fn() -> R fails error.Error) -> R {
  slots.run_when_free(kind.name, () => kind.at_once, longest_wait, kind.for_one_person, f)
    else fail error.unavailable("Too many long reads are waiting.", code: "busy")
}

// Adds a route whose handler sends several statements, which all see the database at one moment.
// Unlike a `query` route, it only takes a connection once it has its turn.
pub inline fn add_snapshot<W: Caller<Text>, A: Copy + record of Input, R: Reply>(
  edit router: http.Router<Text>,
  route: verbs.Route<http.Reads, Text, W, A, R>,
  kind: Kind,
  handler: exposed fn(
    W,
    edit Tx,
    ..A,
  ) -> R fails error.Error allowing serving.Traceless and marks.InRead,
) {
  from handler

  add_read(edit router, route, (caller, ..inputs) => {
    read(kind, () => db.snapshot(tx => handler(caller, edit tx, ..inputs)))
  })
}

// ## Payments

// It has one permit, so payments go one at a time, in the order that they came, whoever sent them.
pub locked port PaymentLine = Semaphore

pub fn in_payment_line<R>(f: fn() -> R fails error.Error) -> R {
  semaphore.with_permit(PaymentLine, longest_wait, f) catch tasks.CancelReason(_) {
    fail error.unavailable("Too many checks are waiting.", code: "busy")
  }
}
