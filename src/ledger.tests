// Statements as they're sent. Days are in March 2026, and every run costs $100 before rent.
import keys
import tasks
import server/scenarios { Reply, TestClient }
import ./farm {
  Lease, add_person, add_pond, farmer, in_march, land, march, pay, run_and_sell, sell, with_pond,
  with_sale,
}

with scenarios
with Keys, KeyChecks = farm.test_keys()

fn report(client: TestClient) -> Reply { client.get("/reports/rent?as_of=2026-03-31") }

test "each landowner is owed rent on their own part of a mixed load" {
  with_pond((lease, ann, bo) => {
    (south, home) = (add_pond("South", bo.id), add_pond("Home"))
    _ = Lease { ..lease, percent: 20 }.add()
    _ = Lease { pond_id: south, landowner_id: bo.id, per_pound: 0.10 }.add()
    _ = sell([land(1, 3), land(south, 2), land(home, 2)], 250)

    expect report(add_person("oz", "office").client).body.trim()
      == `{"season":2026,"as_of":"2026-03-31","landowners":[`
        + `{"landowner_id":2,"name":"ann","brought_forward":0.00,"ponds":[{"pond_id":1,`
        + `"name":"North","unsold_sacks":0,"pounds":107.14,"revenue":214.28,"rent":42.86}],`
        + `"rent":42.86,"paid":0.00,"balance":42.86},`
        + `{"landowner_id":3,"name":"bo","brought_forward":0.00,"ponds":[{"pond_id":2,`
        + `"name":"South","unsold_sacks":0,"pounds":71.43,"revenue":142.86,"rent":7.14}],`
        + `"rent":7.14,"paid":0.00,"balance":7.14}]}`
    season = farmer().get("/reports/season?as_of=2026-03-31")
    expect season.json_at("total.this_season.totals.rent") == "50.00"
    expect season.json_at("total.this_season.totals.margin") == "150.00"

    expect ann.statement("rent") == "42.86"
    expect ann.client.get("/leases").int_at("items.size") == 1
    expect report(add_person("hal", "hand").client).status() == 403
  })
}

test "a landowner who has lost a pond keeps the runs of their own lease's days" {
  with_pond((lease, ann, bo) => {
    hers = Lease { ..lease, last_day: "2999-12-31", percent: 20 }.add()
    run_and_sell(1, in_march([5, 20]))
    expect farmer().patch("/leases/{hers}", `{"last_day":"2026-03-15"}`).status() == 200
    expect farm.give_pond(1, bo.id).status() == 200
    _ = Lease {
      pond_id: 1,
      landowner_id: bo.id,
      first_day: march(16),
      last_day: "2999-12-31",
      percent: 10,
    }.add()

    expect ann.statement("ponds.size ponds.0.pounds ponds.0.revenue rent")
      == "1 140.00 140.00 28.00"
    expect ann.client.get("/reports/runs").int_at("items.size") == 0
    expect bo.statement("rent") == "14.00"
    runs = bo.client.get("/reports/runs")
    expect [0, 1].map(at => runs.json_at("items.{at}.rent")) == ["14.00", "28.00"]

    // And she can still be paid for them.
    expect pay(ann.id, march(31), "28.01").status() == 409
    expect pay(ann.id, march(31), "28").status() == 201
  })
}

test "a statement shows a pond that was lost under its present name" {
  with_sale((lease, ann, bo) => {
    _ = lease.add()
    expect farm.give_pond(1, bo.id).status() == 200
    expect farmer().patch("/ponds/1", `{"name":"Far East"}`).status() == 200
    expect ann.client.get("/ponds").int_at("items.size") == 0
    expect ann.statement("ponds.size ponds.0.name ponds.0.rent") == `1 "Far East" 68.00`
  })
}

test "a statement follows payments and corrections, and its balance can go below 0" {
  with_pond((lease, ann, bo) => {
    _ = Lease { ..lease, percent: 25 }.add()
    run_and_sell(1, in_march([1, 3, 5, 7]))
    expect pay(ann.id, march(10), "100").status() == 201
    replies = tasks.map_index(2, _ => pay(ann.id, march(12), "40"))
    expect replies.map(reply => reply.status()).sorted() == [201, 409]
    expect ann.statement("rent paid balance") == "140.00 140.00 0.00"
    expect ann.statement("rent paid balance", march(7)) == "140.00 0.00 140.00"
    expect ann.statement("rent paid balance", march(6)) == "105.00 0.00 105.00"
    expect ann.statement("paid", march(10)) == "100.00"
    expect bo.statement("ponds balance") == "[] 0.00"

    expect farmer().delete("/loads/4").status() == 204
    expect ann.statement("ponds.0.unsold_sacks ponds.0.rent balance") == "4 105.00 -35.00"
    expect pay(ann.id, march(12), "0.01").status() == 409
    latest = farmer().get("/payments").int_at("items.0.id")
    expect farmer().delete("/payments/{latest}").status() == 204
    expect ann.statement("balance") == "5.00"
  })
}

test "rent less payments from earlier seasons is brought forward" {
  with_pond((lease, ann, _) => {
    _ = Lease { ..lease, first_day: "2025-03-01", percent: 25 }.add()
    run_and_sell(1, ["2025-03-10", "2026-03-10"])
    expect pay(ann.id, "2025-08-31", "20").status() == 201
    expect pay(ann.id, "2025-09-01", "10").status() == 201

    names = "brought_forward ponds.size rent paid balance"
    expect ann.statement(names) == "15.00 1 35.00 10.00 40.00"
    expect ann.statement(names, "2025-08-31") == "0.00 1 35.00 20.00 15.00"
    expect ann.statement(names, "2999-12-31") == "40.00 0 0.00 0.00 40.00"
    expect ann.statement(names, "2000-01-01") == "0.00 0 0.00 0.00 0.00"
    expect ann.client.get("/reports/rent").text_at("as_of") == "2027-03-01"
  })
}

test "a pond has one line for all its leases, even if its runs owe nothing" {
  with_pond((lease, ann, _) => {
    _ = Lease { ..lease, pond_id: add_pond("South", ann.id) }.add()
    _ = Lease { ..lease, pond_id: add_pond("Idle", ann.id), percent: 50 }.add()
    _ = Lease { ..lease, last_day: march(15), percent: 10 }.add()
    _ = Lease { ..lease, first_day: march(16), percent: 20 }.add()
    run_and_sell(2, [march(1)])
    run_and_sell(1, in_march([15, 16]))
    expect ann.statement("ponds.size ponds.0.rent ponds.1.name ponds.1.rent")
      == `2 42.00 "South" 0.00`
  })
}

// Statements are read one after another, so that rent could otherwise be on both, or on neither.
test "rent is on just one statement, even as its lease passes to another landowner" {
  with_pond((lease, _, _) => {
    _ = Lease { ..lease, percent: 25 }.add()
    run_and_sell(1, [march(1)])
    to_bo = `{"landowner_id":3,"former_landowner":true}`
    replies = simulate(only: [], () => tasks.map_index(2, i => {
      if i == 0 { farmer().patch("/leases/1", to_bo) } else { report(farmer()) }
    }))

    expect replies[0].status() == 200
    expect [0, 1].map(at => replies[1].json_at("landowners.{at}.rent")).sorted()
      == ["0.00", "35.00"]
  })
}
