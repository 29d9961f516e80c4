// A read whose work grows with the farm can hold a database connection for seconds. So such reads
// take turns, and leave at least 4 of the 16 connections for logging runs and everything else.
import error
import server/slots

// Each kind has its own turns, so that the office doesn't wait for reports to find unsold runs.
pub type Kind = report | unsold_runs | ponds_loads

const at_once = 4

// This leaves a turn for someone else.
const at_once_for_one_person = 3

const longest_wait = 1m

// For the routes, so it includes that wait. Two seasons of 500 runs a day take about 15 seconds.
pub const time_limit = 2m

pub fn in_turn<R>(kind: Kind, read: fn() -> R fails error.Error) -> R {
  slots.run_when_free(kind.name, () => at_once, longest_wait, at_once_for_one_person, read)
    else fail error.unavailable("Too many long reads are waiting.", code: "busy")
}
