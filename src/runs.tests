import keys
import sql
import tasks
import time { Date }
import server/db { Db }
import server/scenarios { move_clock }
import server/test_db
import ./farm { Trip, add_person, add_pond, farmer, sell, with_farm, with_server }
import ./database
import ./main as server
import ./samples { date }

with scenarios
with Keys, KeyChecks = farm.test_keys()

test "a hand logs runs, and a landowner sees those of their own ponds" {
  with_farm(() => {
    (ann, hal) = (add_person("ann", "landowner"), add_person("hal", "hand"))
    (north, home) = (add_pond("North", ann.id), add_pond("Home"))
    logged = Trip { pond_id: north, day: "2027-02-20" }.post(hal.client)
    expect logged.status() == 201 and logged.int_at("logged_by") == hal.id
    _ = Trip { pond_id: north, day: "2027-02-22" }.log()
    _ = Trip { pond_id: home, day: "2027-02-21" }.log()

    expect hal.client.get("/runs").text_at("items.0.day") == "2027-02-22"
    expect hal.client.get("/runs?from=2027-02-21&to=2027-02-21").int_at("items.size") == 1
    expect ann.client.get("/runs").int_at("items.size") == 2
    expect ann.client.get("/runs").json_at("items.1") == logged.body
    expect ann.client.get("/runs?pond_id={home}").int_at("items.size") == 0
    expect Trip { pond_id: north, day: "2027-02-23" }.post(ann.client).status() == 403
  })
}

test "a run needs a pond, some traps and a bait" {
  with_farm(() => {
    trip = Trip { pond_id: add_pond("North"), day: "2027-02-20" }
    expect Trip { ..trip, pond_id: 99 }.post().text_at("field") == "pond_id"
    expect Trip { ..trip, traps: 0 }.post().text_at("field") == "traps"
    expect Trip { ..trip, sacks: -1 }.post().text_at("field") == "sacks"
    expect Trip { ..trip, bait: "fuel" }.post().text_at("field") == "bait"
    expect Trip { ..trip, sacks: 0, water_f: none }.post().status() == 201
  })
}

test "a run can't be logged before its day has come in Louisiana" {
  with_farm(() => {
    trip = Trip { pond_id: add_pond("North"), day: "2027-03-02" }
    move_clock(20h)  // It's now 05:00 UTC on that day, which is 23:00 the night before on the farm.
    expect trip.post().text_at("field") == "day"
    move_clock(1h)
    expect trip.post().status() == 201
  })
}

test "no run is ever without a price for its bait, its fuel and its labor" {
  with_server(() => {
    trip = Trip { pond_id: add_pond("North"), day: "2027-02-20" }
    items = ["shad", "fuel", "labor"]
    for item in items { farm.set_price(item, "2027-02-20", 1) }
    for item in items {
      farm.set_price(item, "2027-02-21", 2)
      expect farmer().delete("/prices/{item}/2027-02-20").status() == 204
      expect trip.post().text_at("code") == "no_price"
      farm.set_price(item, "2027-02-20", 1)
    }

    _ = trip.log()
    for item in items {
      expect farmer().delete("/prices/{item}/2027-02-20").text_at("code") == "price_in_use"
      farm.set_price(item, "2027-01-01", 3)
      expect farmer().delete("/prices/{item}/2027-02-20").status() == 204
    }
  })
}

test "the database refuses a run that lacks a price" {
  late = each("shad", "fuel", "labor")
  with_server(() => {
    _ = add_pond("North")
    for item in ["shad", "fuel", "labor"] {
      farm.set_price(item, if item == late { "2027-02-20" } else { "2027-01-01" }, 1)
    }

    with db.Pool = db.new_pool(), Db = test_db.of_scene() {
      expect insert_run(date("2027-02-19")) fails _
      expect insert_run(date("2027-02-20")) == 1
      expect db.execute("update run set day = '2027-02-19'") fails _
      expect db.execute("update run set bait = 'pellets'") fails _
      expect db.execute("update run set day = '2027-02-21'") == 1
    }
  })
}

fn insert_run(day: Date) -> Int {
  db.execute("""
    insert into run (
      pond_id, day, traps, sacks, bait, bait_pounds, fuel_gallons, labor_hours, logged_by)
    values (1, {day}, 400, 4, 'shad', 100, 6, 2, 1)
    """)
}

test "the database keeps a price that a run needs" {
  item = each("shad", "fuel", "labor")
  with_farm(() => {
    _ = Trip { pond_id: add_pond("North"), day: "2027-02-20" }.log()
    with db.Pool = db.new_pool(), Db = test_db.of_scene() {
      expect db.execute("delete from price where item = {item}") fails _
      expect db.execute("update price set item = 'other' where item = {item}") fails _
      expect db.execute("update price set from_day = '2027-02-21' where item = {item}") fails _
      expect db.execute("update price set from_day = '2027-02-20' where item = {item}") == 1
      expect db.execute("delete from price where item = 'pellets'") == 1

      // A later price doesn't cover the run, and an earlier one does.
      expect db.execute("insert into price values ({item}, '2027-02-21', 1)") == 1
      expect db.execute("delete from price where item = {item} and from_day = '2027-02-20'") fails _
      expect db.execute("insert into price values ({item}, '2027-02-19', 1)") == 1
      expect db.execute("delete from price where item = {item} and from_day >= '2027-02-20'") == 2
    }
  })
}

test "when two hands log the same run at once, it's counted once" {
  with_farm(() => {
    hands = [add_person("hal", "hand").client, add_person("ida", "hand").client]
    trip = Trip { pond_id: add_pond("North"), day: "2027-02-20" }
    statuses = tasks.map_index(2, i => trip.post(hands[i]).status())
    expect statuses.sorted() == [201, 409]
  })
}

test "a second boat's hand logs and corrects their own run of the same pond and day" {
  with_farm(() => {
    (hal, ida) = (add_person("hal", "hand").client, add_person("ida", "hand").client)
    trip = Trip { pond_id: add_pond("North"), day: "2026-03-01" }
    first = trip.post(hal)
    expect first.status() == 201 and first.int_at("boat") == 1
    second = Trip { ..trip, boat: 2, bait: "pellets" }.post(ida)
    expect second.status() == 201 and second.int_at("boat") == 2

    for boat in [1, 2] {
      again = Trip { ..trip, boat }.post(ida)
      expect again.status() == 409 and again.text_at("code") == "already_logged"
    }

    (his, hers) = ("/runs/{first.int_at("id")}", "/runs/{second.int_at("id")}")
    for boat in [0, 21] {
      refused = Trip { ..trip, boat }.post(ida)
      expect refused.status() == 400 and refused.text_at("field") == "boat"
      expect ida.patch(hers, `{"boat":` + "{boat}}").status() == 400
    }

    corrected = ida.patch(hers, `{"sacks":6}`)
    expect corrected.int_at("sacks") == 6 and corrected.int_at("boat") == 2
    expect ida.patch(hers, `{"boat":1}`).status() == 409
    expect ida.patch(hers, `{"boat":null}`).status() == 400
    expect ida.patch(his, `{"sacks":6}`).status() == 403

    // Selling one boat's sacks leaves the other's hand free to correct theirs.
    expect sell([(first.int_at("id"), 4)], 140).status() == 201
    expect ida.patch(hers, `{"boat":20}`).int_at("boat") == 20
    for list in ["/runs", "/reports/runs"] {
      expect [0, 1].map(i => farmer().get(list).int_at("items.{i}.boat")) == [20, 1]
    }
  })
}

test "when hands log two boats' runs at once, each boat's is counted once" {
  with_farm(() => {
    hands = List.filled_by(4, n => add_person("hand {n}", "hand").client)
    trip = Trip { pond_id: add_pond("North"), day: "2027-02-20" }
    statuses = tasks.map_index(4, i => Trip { ..trip, boat: 1 + i / 2 }.post(hands[i]).status())
    expect statuses[..2].sorted() == [201, 409] and statuses[2..].sorted() == [201, 409]
  })
}

test "a run that was stored before there were boats is boat 1's" {
  // The scene's database stops short of the step that adds boats, which the server then runs.
  steps = database.Migrations.steps
  adds_boat = steps.find_where(step => step.statement().with_placeholders().contains("column boat"))
    else panic("a step adds that column")
  inserts: List<sql.Sql> = [
    "insert into pond (name) values ('North')",
    "insert into price select unnest(array['shad', 'fuel', 'labor']), '2026-01-01', 1",
    """
      insert into run (
        pond_id, day, traps, sacks, bait, bait_pounds, fuel_gallons, labor_hours, logged_by)
      values (1, '2026-03-01', 400, 4, 'shad', 100, 6, 2, 1)
      """,
  ]
  test_db.run(server.main, steps[..adds_boat], inserts: inserts, () => {
    expect farmer().get("/runs").int_at("items.0.boat") == 1
    expect farmer().get("/reports/runs").int_at("items.0.boat") == 1
    expect Trip { pond_id: 1, day: "2026-03-01" }.post().status() == 409
    expect Trip { pond_id: 1, day: "2026-03-01", boat: 2 }.post().status() == 201
  })
}

test "when a run is logged as its price is removed, one of them is refused" {
  with_farm(() => {
    trip = Trip { pond_id: add_pond("North"), day: "2027-02-20" }
    statuses = tasks.map_index(2, i => {
      reply = if i == 0 { trip.post() } else { farmer().delete("/prices/shad/2025-01-01") }
      reply.status()
    })

    expect statuses == [201, 409] or statuses == [409, 204]
  })
}

test "a hand corrects or removes their own run, until some of it is sold" {
  with_farm(() => {
    (hal, ida) = (add_person("hal", "hand").client, add_person("ida", "hand").client)
    trip = Trip { pond_id: add_pond("North"), day: "2027-02-20" }
    (run, other) = (trip.log(hal), Trip { ..trip, day: "2027-02-22" }.log(hal))

    corrected = hal.patch("/runs/{run}", `{"sacks":6,"water_f":null}`)
    expect corrected.int_at("sacks") == 6 and corrected.int_at("traps") == 400
    expect corrected.json_at("water_f") == "null"
    expect hal.patch("/runs/{run}", `{"traps":0}`).status() == 400
    expect hal.patch("/runs/{run}", `{"bait":"chad"}`).text_at("code") == "no_price"
    expect hal.patch("/runs/{run}", `{"day":"2027-02-22"}`).status() == 409
    expect ida.patch("/runs/{run}", `{"sacks":1}`).status() == 403
    expect ida.delete("/runs/{other}").status() == 403
    expect hal.delete("/runs/{other}").status() == 204
    expect hal.delete("/runs/{other}").status() == 404

    expect sell([(run, 1)], 35).status() == 201
    expect hal.patch("/runs/{run}", `{"traps":300}`).status() == 403
    expect farmer().patch("/runs/{run}", `{"traps":300}`).int_at("sacks_sold") == 1
  })
}

test "a correction can't undo what has been sold" {
  with_farm(() => {
    run = Trip { pond_id: add_pond("North"), day: "2027-02-20", sacks: 6 }.log()
    expect sell([(run, 4)], 140, day: "2027-02-21").status() == 201
    expect farmer().get("/runs?unsold=true").int_at("items.0.sacks_sold") == 4

    expect farmer().patch("/runs/{run}", `{"sacks":3}`).status() == 409
    expect farmer().patch("/runs/{run}", `{"day":"2027-02-22"}`).status() == 409
    expect farmer().delete("/runs/{run}").text_at("code") == "already_sold"
    expect farmer().patch("/runs/{run}", `{"sacks":4,"day":"2027-02-21"}`).status() == 200
    expect farmer().get("/runs?unsold=true").int_at("items.size") == 0
  })
}

test "when a run's sacks are lowered as they're sold, one of the two is refused" {
  with_farm(() => {
    run = Trip { pond_id: add_pond("North"), day: "2027-02-20", sacks: 6 }.log()
    statuses = tasks.map_index(2, i => {
      reply = if i == 0 {
        sell([(run, 6)], 210)
      } else {
        farmer().patch("/runs/{run}", `{"sacks":5}`)
      }

      reply.status()
    })

    expect statuses == [201, 409] or statuses == [409, 200]
  })
}
