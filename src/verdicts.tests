// Verdicts as the farmer is told them. Days are in March 2026, and every run costs $100.
// Unless a scene says otherwise, one that's sold fetches $140.
import keys
import server/scenarios { Reply }
import ./amounts { Quantity }
import ./farm { Trip, farmer, in_march, land, march, run_and_sell, sell, with_pond }

with scenarios
with Keys, KeyChecks = farm.test_keys()

// Each scene has just this pond, which has no lease.
const pond_id = 1

// A sack weighs 35 pounds and fetches $35.
fn sell_sacks(run_id: Int, sacks: Int) {
  expect sell([(run_id, sacks)], Quantity(35 * sacks), price: 1).status() == 201
}

fn run_empty(days: [Int]) {
  for day in days { _ = land(pond_id, 0, march(day)) }
}

fn report(day: Int) -> Reply { farmer().get("/reports/ponds?as_of={march(day)}") }

// The verdict and the best interval.
fn told(day: Int) -> (Text, Text) {
  reply = report(day)
  (reply.text_at("ponds.0.verdict"), reply.json_at("ponds.0.best_interval_days"))
}

// Each has its days, its runs and its margin.
fn intervals(day: Int) -> List<Text> {
  reply = report(day)
  List.filled_by(reply.int_at("ponds.0.intervals.size"), at => {
    ["days", "runs", "margin"].map(name => reply.json_at("ponds.0.intervals.{at}.{name}")).join(" ")
  })
}

test "a pond that has stopped catching isn't worth running" {
  with_pond((_, _, _) => {
    run_and_sell(pond_id, in_march([1, 3, 5, 7]))
    run_empty([10, 13, 16, 19, 22])
    expect told(7) == ("worth_running", "2")
    expect told(22) == ("not_paying", "null")
    expect intervals(22) == ["2 3 120.00", "3 5 -500.00"]
  })
}

test "a pond that has begun to catch is worth running, though its month lost money" {
  with_pond((_, _, _) => {
    run_empty([1, 3, 5, 7])
    run_and_sell(pond_id, in_march([9, 12, 16]))
    expect told(22) == ("worth_running", "null")
    expect report(22).json_at("ponds.0.recent.totals.margin") == "-280.00"
  })
}

test "breaking even counts as covering the costs, and a cent less doesn't" {
  breaks_even = each(true, false)
  with_pond((_, _, _) => {
    run_empty([1, 3])
    _ = sell([land(pond_id, 9, march(5))], if breaks_even { 300 } else { 299.99 }, price: 1)
    expect told(22) == (if breaks_even { "worth_running" } else { "not_paying" }, "null")
  })
}

test "empty runs don't write a pond off while most of its catch is unsold" {
  with_pond((_, _, _) => {
    run_empty([1, 3, 5])
    waiting = [7, 9, 11].map(day => Trip { pond_id, day: march(day), sacks: 20 }.log())
    expect told(22) == ("too_few_runs", "null")
    sell_sacks(waiting[0], 20)
    expect told(22) == ("too_few_runs", "null")
    sell_sacks(waiting[1], 20)
    expect told(22) == ("worth_running", "2")
    expect intervals(22) == ["2 4 1000.00"]
  })
}

test "good runs don't make a pond worth running while most of its catch is unsold" {
  with_pond((_, _, _) => {
    run_and_sell(pond_id, in_march([1, 3, 5, 7]))
    for day in [9, 11, 13, 15, 17] {
      sell_sacks(Trip { pond_id, day: march(day), sacks: 2 }.log(), 1)
    }

    expect told(15) == ("worth_running", "2")  // Just half are unsettled.
    expect told(17) == ("too_few_runs", "null")
    expect intervals(17) == ["2 3 120.00"]
  })
}

test "two boats on a day are two runs in the totals, but one for verdicts and intervals" {
  with_pond((_, _, _) => {
    for boat in [1, 2] { run_and_sell(pond_id, in_march([1, 3, 5]), boat: boat) }
    runs = farmer().get("/reports/runs")
    expect List.filled_by(6, at => runs.json_at("items.{at}.days_in_water"))
      == ["2", "2", "2", "2", "null", "null"]
    expect told(3) == ("too_few_runs", "null")
    expect told(5) == ("worth_running", "null")
    expect intervals(5) == ["2 2 160.00"]
    season = report(5)
    expect ["runs", "traps", "margin"].map(name => season.json_at("ponds.0.season.totals.{name}"))
      == ["6", "2400", "240.00"]

    // A day is only settled once both boats' sacks are sold.
    run_and_sell(pond_id, [march(7)])
    waiting = Trip { pond_id, day: march(7), boat: 2 }.log()
    expect told(7) == ("worth_running", "null")
    expect intervals(7) == ["2 2 160.00"]
    sell_sacks(waiting, 4)
    expect told(7) == ("worth_running", "2")
    expect intervals(7) == ["2 3 240.00"]
  })
}

// Every 2 days, three runs make $400 each. The next sells for `ninth`, and two more lose $80 each.
fn run_until_it_drops(ninth: Quantity = 20) {
  run_and_sell(pond_id, [march(1)], 140)
  run_and_sell(pond_id, in_march([3, 5, 7]), 500)
  run_and_sell(pond_id, [march(9)], ninth)
  run_and_sell(pond_id, in_march([11, 13]), 20)
}

test "an interval that has stopped paying gives way to one that pays" {
  with_pond((_, _, _) => {
    run_until_it_drops()
    run_and_sell(pond_id, in_march([17, 21, 25]), 150)
    expect told(25) == ("worth_running", "4")
    expect intervals(25) == ["2 6 960.00", "4 3 150.00"]
    expect told(11) == ("worth_running", "2")
  })
}

test "an interval's latest three runs may break even, but not lose a cent" {
  breaks_even = each(true, false)
  with_pond((_, _, _) => {
    run_until_it_drops(ninth: if breaks_even { 260 } else { 259.99 })
    run_and_sell(pond_id, in_march([17, 21, 25]), 150)
    expect told(25) == ("worth_running", if breaks_even { "2" } else { "4" })
  })
}

test "a pond has no best interval if the only one with enough runs has stopped paying" {
  with_pond((_, _, _) => {
    run_until_it_drops()
    run_and_sell(pond_id, in_march([16, 20, 25]), 150)
    expect told(25) == ("worth_running", "null")
    expect intervals(25) == ["2 6 960.00", "3 1 50.00", "4 1 50.00", "5 1 50.00"]
  })
}
