import keys
import tasks
import server/db { Db }
import server/scenarios
import server/test_db
import ./farm { Trip, add_person, add_pond, farmer, ids, sell, ticket, with_farm }

with scenarios
with Keys, KeyChecks = farm.test_keys()

fn log_run(pond: Str, sacks: Int) -> Int {
  Trip { pond_id: add_pond(pond), day: "2027-02-20", sacks }.log()
}

test "a mixed load is priced by grade, and shared by sacks" {
  with_farm(() => {
    _ = (log_run("North", 6), log_run("South", 4))
    office = add_person("olive", "office").client
    load = office.post(
      "/loads",
      """
        \{"day":"2027-02-21","buyer":"Boudreaux's",
         "grades":[\{"grade":"peeler","pounds":150,"price":1},\{"grade":"large","pounds":200,"price":3.25}],
         "runs":[\{"run_id":2,"sacks":4},\{"run_id":1,"sacks":6}]}
        """,
    )
    expect load.status() == 201 and load.json_at("revenue") == "800.00"
    expect load.json_at("runs.0") == `{"run_id":1,"sacks":6,"pounds":210.00,"revenue":480.00}`
    expect load.json_at("runs.1") == `{"run_id":2,"sacks":4,"pounds":140.00,"revenue":320.00}`
    expect office.get("/loads/1").body == load.body
    expect office.get("/loads").json_at("items.0.pounds") == "350.00"
  })
}

test "a run's sacks can go to several buyers, but each only once" {
  with_farm(() => {
    run = log_run("North", 6)
    first = sell([(run, 4)], 140).int_at("id")
    expect sell([(run, 3)], 105).status() == 409
    expect sell([(run, 2)], 70).status() == 201
    expect sell([(run, 1)], 35).status() == 409

    // A load that's corrected or removed gives its sacks back, unless the correction is refused.
    expect farmer().put("/loads/{first}", ticket([(run, 5)], 175)).status() == 409
    expect farmer().get("/loads/{first}").int_at("runs.0.sacks") == 4
    expect farmer().put("/loads/{first}", ticket([(run, 3)], 99)).json_at("runs.0.pounds")
      == "99.00"
    expect sell([(run, 1)], 35).status() == 201
    expect farmer().delete("/loads/{first}").status() == 204
    expect farmer().put("/loads/{first}", ticket([(run, 3)], 99)).status() == 404
    expect sell([(run, 3)], 105).status() == 201
  })
}

test "a corrected load is shared again, by its new sacks" {
  with_farm(() => {
    (north, south, east) = (log_run("North", 6), log_run("South", 4), log_run("East", 5))
    load = sell([(north, 6), (south, 4)], 350).int_at("id")

    // South leaves the load and East joins it. East loses more by rounding the pounds.
    corrected = farmer().put("/loads/{load}", ticket([(east, 2), (north, 1)], 100, price: 2.5))
    expect corrected.json_at("runs")
      == `[{"run_id":1,"sacks":1,"pounds":33.33,"revenue":83.33},`
        + `{"run_id":3,"sacks":2,"pounds":66.67,"revenue":166.67}]`
    expect farmer().get("/loads/{load}").body == corrected.body

    report = farmer().get("/reports/runs")
    expect [0, 1, 2].map(i => report.json_at("items.{i}.revenue")) == ["166.67", "0.00", "83.33"]
    expect [0, 1, 2].map(i => report.int_at("items.{i}.unsold_sacks")) == [3, 4, 5]
  })
}

test "a pond's list has each load with its sacks once, and whole" {
  with_farm(() => {
    (north, south) = (log_run("North", 6), log_run("South", 4))
    later = Trip { pond_id: 1, day: "2027-02-22" }.log()
    _ = sell([(north, 3), (later, 4), (south, 1)], 280)
    _ = (sell([(south, 3)], 105), sell([(north, 3)], 105, day: "2027-02-21"))
    expect ids(farmer().get("/loads?pond_id=1")) == [1, 3]
    expect ids(farmer().get("/loads?pond_id=2")) == [2, 1]

    first = farmer().get("/loads?pond_id=1&limit=1")
    expect ids(first) == [1] and first.json_at("items.0.pounds") == "280.00"
    expect ids(farmer().get("/loads?pond_id=1&after={first.text_at("next")}")) == [3]

    for unknown in [999, 0, -1] { expect ids(farmer().get("/loads?pond_id={unknown}")) == [] }
    for bad in ["x", "1.5", ""] { expect farmer().get("/loads?pond_id={bad}").status() == 400 }
  })
}

test "of runs that lose the same by rounding, the first that was logged gets what's left" {
  with_farm(() => {
    runs = ["North", "South", "East"].map(pond => (log_run(pond, 1), 1))
    expect sell(runs.reversed(), 100, price: 1).json_at("runs.0")
      == `{"run_id":1,"sacks":1,"pounds":33.34,"revenue":33.34}`
    expect farmer().put("/loads/1", ticket(runs.reversed(), 10, price: 1)).json_at("runs.0")
      == `{"run_id":1,"sacks":1,"pounds":3.34,"revenue":3.34}`
  })
}

test "a ticket that can't be right is refused" {
  with_farm(() => {
    run = log_run("North", 6)
    expect sell([], 35).text_at("field") == "runs"
    expect sell([(run, 1), (run, 1)], 70).text_at("field") == "runs"
    expect sell([(run, 1), (99, 1)], 70).text_at("field") == "runs"
    expect sell([(run, 0)], 35).status() == 400
    expect sell([(run, 1)], 0).status() == 400
    expect sell([(run, 1)], 35, day: "2027-03-02").text_at("field") == "day"
    expect sell([(run, 1)], 35, day: "2027-02-19").status() == 409

    line = `{"grade":"field_run","pounds":35.00,"price":2.000}`
    for grades in ["", "{line},{line}"] {
      body = ticket([(run, 1)], 35).replace(line, grades)
      expect farmer().post("/loads", body).text_at("field") == "grades"
    }

    expect farmer().get("/loads").int_at("items.size") == 0
  })
}

test "when three loads take the same sacks at once, no more are sold than were landed" {
  with_farm(() => {
    run = log_run("North", 6)
    expect tasks.map_index(3, _ => sell([(run, 3)], 105).status()).sorted() == [201, 201, 409]
  })
}

test "when a load is corrected twice at once, it has the shares of one ticket" {
  with_farm(() => {
    (north, south, east) = (log_run("North", 6), log_run("South", 4), log_run("East", 5))
    _ = sell([(north, 6), (south, 4)], 350)
    tickets = [ticket([(north, 1), (east, 3)], 100), ticket([(south, 2), (east, 5)], 210)]
    replies =
      simulate(only: [], () => tasks.map_index(2, i => farmer().put("/loads/1", tickets[i])))
    expect replies.map(reply => reply.status()) == [200, 200]
    expect replies.map(reply => reply.json_at("runs.1.pounds")) == ["75.00", "150.00"]
    expect replies.map(reply => reply.body).has(farmer().get("/loads/1").body)
  })
}

test "a retry doesn't sell twice, even if a reply is lost" {
  with_farm(() => {
    body = ticket([(log_run("North", 6), 2)], 70)
    office = farmer().with_header("idempotency-key", "ticket 1041")
    _ = simulate(only: [:lost_reply], () => office.post("/loads", body))
    expect office.post("/loads", body).status() == 201
    expect farmer().get("/loads").int_at("items.size") == 1
  })
}

test "the database refuses a load whose shares don't add up" {
  with_farm(() => {
    expect sell([(log_run("North", 6), 6), (log_run("South", 4), 4)], 350).status() == 201
    with db.Pool = db.new_pool(), Db = test_db.of_scene() {
      expect db.execute("update share set pounds = pounds + 0.01 where run_id = 1") fails _
      expect db.execute("update share set revenue = revenue - 0.01 where run_id = 1") fails _
      expect db.execute("delete from share where run_id = 1") fails _
      expect db.execute("update load_line set pounds = 349") fails _
      expect db.execute("update load_line set price = 2.5") fails _
      expect db.execute("update load set buyer = 'Guidry'") == 1
    }
  })
}

test "the database refuses shares that add up but don't go by sacks" {
  with_farm(() => {
    expect sell([(log_run("North", 6), 6), (log_run("South", 4), 4)], 350).status() == 201
    expect sell([(log_run("East", 1), 1), (log_run("West", 2), 2)], 100).status() == 201
    with db.Pool = db.new_pool(), Db = test_db.of_scene() {
      expect db.execute("""
        update share set pounds = case run_id when 1 then 210.01 else 139.99 end where load_id = 1
        """) fails _
      expect db.execute("""
        update share set revenue = case run_id when 1 then 419.99 else 280.01 end where load_id = 1
        """) fails _
      expect db.execute("update share set sacks = 5 where run_id = 1") fails _

      // Either run may have a hundredth that's left over.
      expect db.execute("""
        update share set pounds = case run_id when 3 then 33.34 else 66.66 end where load_id = 2
        """)
        == 2
    }
  })
}
