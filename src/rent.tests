// Days are in March 2026, and every run costs $100 before rent.
import keys
import server/scenarios
import ./farm {
  Lease, Trip, add_pond, farmer, in_march, land, march, run_and_sell, sell, with_pond, with_sale,
}

with scenarios
with Keys, KeyChecks = farm.test_keys()

test "each of the two parts is rounded by itself, half up" {
  expect Basis { revenue: 0.01, paid_pounds: 1, percent: 50, per_pound: 0.005 }.rent() == 0.02
  expect Basis { revenue: 0.01, paid_pounds: 0.99, percent: 49.99, per_pound: 0.005 }.rent() == 0
}

test "a run that's sold in the most loads, each as large as can be, has a rent" {
  most = Basis {
    revenue: 5_000_000_000_000,
    paid_pounds: 5_000_000_000,
    percent: 100,
    per_pound: 1_000,
  }

  expect most.rent() == 10_000_000_000_000
}

// One field of each run, from the earliest.
fn of_each_run(name: Str) -> List<Text> {
  runs = farmer().get("/reports/runs")
  List.filled_by(runs.int_at("items.size"), at => runs.json_at("items.{at}.{name}")).reversed()
}

test "rent comes out of margins, and verdicts and intervals follow it" {
  with_pond((lease, _, _) => {
    run_and_sell(1, in_march([1, 3, 5, 7]))
    expect of_each_run("rent") == ["0.00"; 4] and of_each_run("margin") == ["40.00"; 4]

    id = Lease { ..lease, percent: 25 }.add()
    expect of_each_run("rent") == ["35.00"; 4] and of_each_run("margin") == ["5.00"; 4]
    for (report, totals) in [
      ("season?as_of=2026-03-31", "total.this_season.totals"),
      ("groups?as_of=2026-03-31&by=pond", "groups.0.totals"),
      ("ponds?as_of=2026-03-31", "ponds.0.season.totals"),
    ] {
      reply = farmer().get("/reports/{report}")
      expect reply.json_at("{totals}.rent") == "140.00"
      expect reply.json_at("{totals}.margin") == "20.00"
    }

    paying = farmer().get("/reports/ponds?as_of=2026-03-07")
    expect paying.text_at("ponds.0.verdict") == "worth_running"
    expect paying.int_at("ponds.0.best_interval_days") == 2
    expect paying.json_at("ponds.0.intervals")
      == `[{"days":2,"runs":3,"margin":15.00,"margin_per_trap_day":0.0063}]`

    expect farmer().patch("/leases/{id}", `{"percent":30}`).status() == 200
    losing = farmer().get("/reports/ponds?as_of=2026-03-07")
    expect losing.text_at("ponds.0.verdict") == "not_paying"
    expect losing.json_at("ponds.0.intervals")
      == `[{"days":2,"runs":3,"margin":-6.00,"margin_per_trap_day":-0.0025}]`

    expect farmer().delete("/leases/{id}").status() == 204
    expect of_each_run("rent") == ["0.00"; 4]
  })
}

test "rent is rounded on all of a run's loads together, and dead sacks bear none" {
  with_pond((lease, _, _) => {
    _ = Lease { ..lease, percent: 12.5, per_pound: 0.035 }.add()
    run = Trip { pond_id: 1, day: march(10) }.log()
    _ = sell([(run, 1)], 35, price: 1)
    expect of_each_run("rent") == ["5.61"]
    _ = sell([(run, 1)], 35, price: 1)
    expect of_each_run("rent") == ["11.20"]
    _ = sell([(run, 2)], 70, price: 0)
    expect ["pounds", "rent", "margin"].flat_map(of_each_run) == ["140.00", "11.20", "-41.20"]
  })
}

test "pounds bear rent if their load fetched anything, though their own share didn't" {
  with_pond((lease, _, _) => {
    _ = Lease { ..lease, per_pound: 0.10 }.add()
    _ = sell([land(1, 1, march(10)), land(1, 1, march(11))], 10, price: 0.001)
    expect of_each_run("revenue") == ["0.01", "0.00"]
    expect of_each_run("rent") == ["0.50", "0.50"]
  })
}

test "a grade at $0 bears rent by the pound if the rest of its load was paid for" {
  with_sale((lease, _, _) => {
    id = lease.add()
    corrected = farm.graded_ticket([(1, 4)], [("large", 100, 3), ("peeler", 40, 0)], march(11))
    expect farmer().put("/loads/1", corrected).status() == 200
    expect farmer().patch("/leases/{id}", `{"per_pound":0.10}`).status() == 200
    expect ["revenue", "rent", "margin"].flat_map(of_each_run) == ["300.00", "74.00", "126.00"]
  })
}

test "a run goes by the lease that covers its pond on its own day" {
  with_pond((lease, _, _) => {
    _ = Lease { ..lease, first_day: march(5), last_day: march(10), percent: 20 }.add()
    run_and_sell(1, in_march([4, 5, 10, 11]))
    expect of_each_run("rent") == ["0.00", "28.00", "28.00", "0.00"]

    _ = Lease { ..lease, first_day: march(11), last_day: march(20), percent: 10 }.add()
    expect farmer().patch("/runs/1", `{"day":"2026-03-06"}`).status() == 200
    expect add_pond("Home") == 2
    expect farmer().patch("/runs/2", `{"pond_id":2}`).status() == 200
    expect of_each_run("rent") == ["0.00", "28.00", "28.00", "14.00"]

    // They caught the same for each trap, and the farm's own pond keeps more of it.
    run_and_sell(2, in_march([6, 10]))
    expect farmer().get("/reports/ponds?as_of=2026-03-31").int_at("ponds.0.pond_id") == 2
  })
}
