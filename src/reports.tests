import keys
import tasks
import server/scenarios { set_peer }
import ./farm { Trip, add_person, add_pond, farmer, run_and_sell, sell, ticket, with_farm }

with scenarios
with Keys, KeyChecks = farm.test_keys()

test "a run's margin is its share of each load, less what it cost on its day" {
  with_farm(() => {
    run = Trip { pond_id: add_pond("North"), day: "2027-02-20", sacks: 6 }.log()
    other = Trip { pond_id: add_pond("South"), day: "2027-02-19" }.log()
    farm.set_price("shad", "2027-02-20", 0.60)
    farm.set_price("labor", "2027-02-21", 99)
    _ = (sell([(run, 3), (other, 4)], 245), sell([(run, 2)], 60, price: 3))

    report = farmer().get("/reports/runs")
    expect report.json_at("items.0")
      == `{"run_id":1,"pond_id":1,"day":"2027-02-20","boat":1,"bait":"shad","water_f":62,`
        + `"days_in_water":null,"traps":400,"sacks":6,"unsold_sacks":1,"pounds":165.00,`
        + `"revenue":390.00,"bait_cost":60.00,"fuel_cost":18.00,"labor_cost":32.00,"rent":0.00,`
        + `"margin":280.00}`
    expect report.json_at("items.1.margin") == "180.00"
  })
}

test "days in the water count from the pond's last run of the season, in any order of logging" {
  with_farm(() => {
    (north, south) = (add_pond("North"), add_pond("South"))
    for day in ["2027-01-02", "2026-08-31", "2026-12-30", "2026-09-01"] {
      _ = Trip { pond_id: north, day }.log()
    }

    _ = Trip { pond_id: south, day: "2027-01-01" }.log()
    report = farmer().get("/reports/runs?pond_id={north}")
    expect [0, 1, 2, 3].map(i => report.json_at("items.{i}.days_in_water"))
      == ["3", "120", "null", "null"]
  })
}

test "a landowner sees only their own part of a mixed load, and a hand sees no money" {
  with_farm(() => {
    ann = add_person("ann", "landowner")
    hers = Trip { pond_id: add_pond("North", ann.id), day: "2027-02-20", sacks: 6 }.log()
    home = add_pond("Home")
    _ = sell([(hers, 6), (Trip { pond_id: home, day: "2027-02-20" }.log(), 4)], 350)

    report = ann.client.get("/reports/runs")
    expect report.int_at("items.size") == 1 and report.json_at("items.0.revenue") == "420.00"
    expect ann.client.get("/reports/runs?pond_id={home}").int_at("items.size") == 0
    expect ann.client.get("/loads/1").json_at("revenue") == "420.00"
    expect add_person("hal", "hand").client.get("/reports/runs").status() == 403
  })
}

test "runs are grouped by pond, bait, water temperature and days in the water" {
  with_farm(() => {
    (north, south) = (add_pond("North"), add_pond("South"))
    for trip in [
      Trip { pond_id: north, day: "2026-06-01" },  // last season
      Trip { pond_id: north, day: "2027-02-20", water_f: 59 },
      Trip { pond_id: north, day: "2027-02-22", water_f: 60, traps: 100, sacks: 3 },
      Trip { pond_id: north, day: "2027-02-24", water_f: 64, traps: 300, sacks: 1 },
      Trip { pond_id: south, day: "2027-02-24", water_f: none, bait: "pellets" },
    ] {
      _ = trip.log()
    }

    all = farmer().get("/reports/groups")
    expect all.int_at("season") == 2027 and all.int_at("groups.size") == 3
    expect all.json_at("groups.1").starts_with(
      `{"pond_id":1,"bait":"shad","water_f":{"from":60,"to":64},"days_in_water":2,"totals":{"runs":2,`
    )
    expect all.json_at("groups.1.rates.sacks_per_trap") == "0.0100"
    expect all.json_at("groups.2")
      .starts_with(`{"pond_id":2,"bait":"pellets","water_f":null,"days_in_water":null,`)

    by_bait = farmer().get("/reports/groups?by=bait")
    expect by_bait.json_at("groups.1").starts_with(`{"bait":"shad","totals":{"runs":3,`)
    expect farmer().get("/reports/groups?by=days&by=pond&pond_id={north}").int_at("groups.size")
      == 2

    // A report runs from the start of its season through its day.
    expect farmer().get("/reports/groups?by=pond&as_of=2027-02-22").int_at("groups.0.totals.runs")
      == 2
    expect farmer().get("/reports/groups?by=pond&as_of=2026-08-31").int_at("groups.0.totals.runs")
      == 1
    expect farmer().get("/reports/groups?by=moon").status() == 400
  })
}

fn in_february(days: [Int]) -> List<Text> { days.map(day => "2027-02-{day.zero_pad(2)}") }

test "the farmer sees which ponds are worth running, and how often" {
  with_farm(() => {
    ann = add_person("ann", "landowner")
    (poor, idle, fair, good) =
      (add_pond("Poor"), add_pond("Idle"), add_pond("Fair", ann.id), add_pond("Good"))
    run_and_sell(poor, ["2026-12-20"], 900, price: 2)  // too long ago to help it
    every_other_day = in_february([10, 12, 14, 16])
    run_and_sell(poor, every_other_day, 45, price: 2)
    run_and_sell(good, every_other_day, 150, price: 2)
    run_and_sell(good, in_february([20, 24, 28]), 200, price: 2)
    run_and_sell(fair, in_february([10, 11, 13]), 60, price: 2)

    report = farmer().get("/reports/ponds")
    expect [0, 1, 2, 3].map(i => report.int_at("ponds.{i}.pond_id")) == [good, fair, idle, poor]
    expect [0, 1, 2, 3].map(i => report.text_at("ponds.{i}.verdict"))
      == ["worth_running", "worth_running", "too_few_runs", "not_paying"]
    expect [0, 1, 2, 3].map(i => report.json_at("ponds.{i}.best_interval_days"))
      == ["2", "null", "null", "null"]
    expect report.json_at("ponds.0.intervals")
      == `[{"days":2,"runs":3,"margin":600.00,"margin_per_trap_day":0.2500},`
        + `{"days":4,"runs":3,"margin":900.00,"margin_per_trap_day":0.1875}]`
    expect report.json_at("ponds.3.recent.totals.margin") == "-40.00"
    expect report.json_at("ponds.3.season.totals.margin") == "1660.00"

    hers = ann.client.get("/reports/ponds")
    expect hers.int_at("ponds.size") == 1 and hers.json_at("ponds.0") == report.json_at("ponds.1")

    // The first of the three runs at two days is on February 12.
    expect farmer().get("/reports/ponds?as_of=2027-03-13").int_at("ponds.0.best_interval_days") == 2
    expect farmer().get("/reports/ponds?as_of=2027-03-14").int_at("ponds.0.best_interval_days") == 4
  })
}

test "early in a season, the last one's runs are recent but aren't in its totals" {
  with_farm(() => {
    pond = add_pond("Late")
    run_and_sell(pond, ["2026-08-03", "2026-08-04", "2026-09-02"], 60, price: 2)
    report = farmer().get("/reports/ponds?as_of=2026-09-02")
    expect report.int_at("ponds.0.recent.totals.runs") == 2
    expect report.int_at("ponds.0.season.totals.runs") == 1
  })
}

test "season totals are set against last year's, and a landowner's total is only of their ponds" {
  with_farm(() => {
    ann = add_person("ann", "landowner")
    (hers, home) = (add_pond("North", ann.id), add_pond("Home"))
    run_and_sell(hers, ["2025-08-31"], 999, price: 2)  // two seasons ago
    run_and_sell(hers, ["2026-02-15"], 100, price: 2)
    run_and_sell(hers, ["2026-05-01"], 300, price: 2)
    run_and_sell(hers, ["2027-02-15"], 160, price: 2)
    run_and_sell(home, ["2027-02-15"], 70, price: 2)

    report = farmer().get("/reports/season")
    expect report.json_at("total.this_season.totals.pounds") == "230.00"
    expect report.json_at("total.last_season_to_date.totals.pounds") == "100.00"
    expect report.json_at("total.last_season_whole.totals.pounds") == "400.00"
    expect report.json_at("total.change.margin") == "160.00"
    expect report.json_at("ponds.1.last_season_whole.rates.pounds_per_trap") == "null"

    own = ann.client.get("/reports/season")
    expect own.int_at("ponds.size") == 1 and own.json_at("ponds.0") == report.json_at("ponds.0")
    expect own.json_at("total.change.margin") == "120.00"

    for as_of in ["2000-01-01", "2999-12-31"] {
      for name in ["season", "ponds", "groups"] {
        expect farmer().get("/reports/{name}?as_of={as_of}").status() == 200
      }
    }

    expect farmer().get("/reports/season?as_of=0000-01-01").status() == 400
  })
}

// A report reads one pond at a time, so it could otherwise count those pounds twice, or not at all.
test "a report counts each pound once, even as a load is moved between ponds" {
  with_farm(() => {
    runs = List.filled_by(12, n => Trip { pond_id: add_pond("Pond {n}"), day: "2027-02-20" }.log())
    _ = sell([(runs[0], 4)], 140)
    replies = simulate(only: [], () => tasks.map_index(2, i => {
      if i == 0 {
        return farmer().put("/loads/1", ticket([(runs[11], 4)], 140))
      }

      farmer().get("/reports/season")
    }))

    expect replies[0].status() == 200
    expect replies[1].json_at("total.this_season.totals.pounds") == "140.00"
  })
}

// A statement takes none of a scene's time, so a slow database stands in for a large farm. Each
// report here takes about 40 seconds, and there are more of them than the server has connections.
test "a hand can log a run while many slow reports are being read" {
  set_time_limit(120s)
  with_farm(() => {
    hal = add_person("hal", "hand").client
    ponds = List.filled_by(40, n => add_pond("Pond {n}"))
    set_peer("sql", :slow(1s))
    statuses = tasks.map_index(17, i => {
      if i > 0 { return farmer().get("/reports/season").status() }
      _ = tasks.sleep(5s)
      logged = Trip { pond_id: ponds[0], day: "2027-02-20" }.post(hal)
      set_peer("sql", :ok)
      logged.status()
    })

    expect statuses[0] == 201
    expect statuses[1..].all(status => status == 200)
  })
}

test "one person's fourth report is refused once it has waited a minute for its turn" {
  set_time_limit(120s)
  with_farm(() => {
    for n in 0..70 { _ = add_pond("Pond {n}") }
    set_peer("sql", :slow(1s))
    replies = tasks.map_index(4, _ => {
      reply = farmer().get("/reports/ponds")
      set_peer("sql", :ok)
      reply
    })

    expect replies.map(reply => reply.status()).sorted() == [200, 200, 200, 503]
    expect replies.any(reply => reply.status() == 503 and reply.text_at("code") == "busy")
    expect farmer().get("/reports/ponds").status() == 200
  })
}
