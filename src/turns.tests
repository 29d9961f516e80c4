import runtime

with PaymentLine = Semaphore.new(1)

// Each of these arrives a millisecond after the last, and takes 25 seconds once it has its turn.
// Returns the second at which each was answered, or its refusal and when that came.
fn queue(people: [Int], in_turn: fn(Duration) fails error.Error) -> List<Text> {
  start = Clock.monotonic()
  tasks.map_index(people.size, at => {
    runtime.set_tenant(people[at])
    _ = tasks.sleep(1ms * at)
    in_turn(25s) catch e {
      return "{e.status} {e.client_code()} at {(Clock.monotonic() - start).seconds()}"
    }

    "done at {(Clock.monotonic() - start).seconds()}"
  })
}

test "payments go one at a time in order, whoever sent them, and get 503 after waiting a minute" {
  expect queue([1, 1, 1, 2, 3], time => in_payment_line(() => _ = tasks.sleep(time)))
    == ["done at 25", "done at 50", "done at 75", "503 busy at 60", "503 busy at 60"]
}

test "one person's reads leave a turn for someone else, and get 503 after waiting a minute" {
  expect queue([1, 1, 1, 1, 2], time => read(:runs, () => _ = tasks.sleep(time)))
    == ["done at 25", "done at 50", "done at 75", "503 busy at 60", "done at 25"]
}
