// What a landowner is shown of the loads. Days are in March 2026, and every run is on the 10th.
import keys
import tasks
import server/scenarios
import ./farm {
  Lease, Person, add_person, add_pond, farmer, graded_ticket, ids, land, march, sell, sell_graded,
  with_pond,
}

with scenarios
with Keys, KeyChecks = farm.test_keys()

const north = 1
const east = 2
const south = 3
const home = 4

// Ann has East as well as North, and Bo has South. Home is the farm's own.
fn with_four_ponds(scene: fn(Person, Person)) {
  with_pond((_, ann, bo) => {
    _ = (add_pond("East", ann.id), add_pond("South", bo.id), add_pond("Home"))
    scene(ann, bo)
  })
}

test "a landowner reads the ticket for their sacks as it now is, and can't change it" {
  with_four_ponds((ann, _) => {
    (office, hand) = (add_person("olive", "office").client, add_person("hal", "hand").client)
    _ = Lease { pond_id: north, landowner_id: ann.id, percent: 20 }.add()
    run = land(north, 4)
    _ = office.post(
      "/loads",
      graded_ticket([run], [("large", 100, 3), ("peeler", 40, 1)], march(11)),
    )

    heading = `"id":1,"day":"2026-03-11","buyer":"Boudreaux's","pounds":140.00,"revenue":340.00`
    expect ann.client.get("/loads").json_at("items") == "[\{{heading}}]"
    expect ann.client.get("/loads/1").body
      == "\{{heading},"
        + `"grades":[{"grade":"large","pounds":100.00,"price":3.000},`
        + `{"grade":"peeler","pounds":40.00,"price":1.000}],`
        + `"runs":[{"run_id":1,"sacks":4,"pounds":140.00,"revenue":340.00}]}`
    expect ann.client.get("/loads/1").body == office.get("/loads/1").body
    expect ann.statement("ponds.0.revenue ponds.0.rent") == "340.00 68.00"

    corrected = graded_ticket([run], [("large", 100, 3.50), ("peeler", 40, 1)], march(11))
    for client in [ann.client, hand] {
      expect client.post("/loads", corrected).status() == 403
      expect client.put("/loads/1", corrected).status() == 403
      expect client.delete("/loads/1").status() == 403
    }

    expect hand.get("/loads").status() == 403 and hand.get("/loads/1").status() == 403

    expect office.put("/loads/1", corrected).status() == 200
    expect ann.client.get("/loads/1").json_at("revenue") == "390.00"
    expect ann.statement("ponds.0.rent") == "78.00"

    expect office.delete("/loads/1").status() == 204
    expect ids(ann.client.get("/loads")) == [] and ann.client.get("/loads/1").status() == 404
  })
}

test "a load from two of a landowner's ponds is listed once" {
  with_four_ponds((ann, _) => {
    _ = sell_graded([land(north, 3), land(east, 4)], [("large", 250, 2)], march(11))
    for query in ["", "?pond_id={north}", "?pond_id={east}"] {
      expect ann.client.get("/loads{query}").json_at("items")
        == `[{"id":1,"day":"2026-03-11","buyer":"Boudreaux's","pounds":250.00,"revenue":500.00}]`
    }

    expect ann.client.get("/loads/1").json_at("runs")
      == `[{"run_id":1,"sacks":3,"pounds":107.14,"revenue":214.29},`
        + `{"run_id":2,"sacks":4,"pounds":142.86,"revenue":285.71}]`
  })
}

test "a load with none of a landowner's sacks is like one that doesn't exist" {
  with_four_ponds((ann, bo) => {
    for pond in [south, home] { _ = sell([land(pond, 4)], 140, day: march(11)) }
    expect ids(ann.client.get("/loads")) == []
    for id in [1, 2, 999] {
      reply = ann.client.get("/loads/{id}")
      expect reply.status() == 404 and reply.body == ann.client.get("/loads/999").body
    }

    expect ids(bo.client.get("/loads")) == [1]
    office = add_person("olive", "office").client
    expect ids(office.get("/loads")) == [2, 1] and ids(office.get("/loads?pond_id={home}")) == [2]
    for client in [office, bo.client] {
      expect ids(client.get("/loads?pond_id=999")) == []
      expect client.get("/loads?pond_id=x").status() == 400
    }
  })
}

test "a landowner's loads come in pages, and their shares add up to the run's" {
  with_four_ponds((ann, _) => {
    (run, _) = land(north, 4)
    _ = sell([(run, 2)], 70, day: march(12))
    _ = sell([(run, 1)], 35, day: march(11))
    _ = sell([(run, 1)], 35, price: 0, day: march(12))

    first = ann.client.get("/loads?limit=2")
    expect ids(first) == [3, 1]
    expect ids(ann.client.get("/loads?limit=2&after={first.text_at("next")}")) == [2]

    loads = [1, 2, 3].map(id => ann.client.get("/loads/{id}"))
    expect loads.map(load => load.json_at("runs.0.pounds")) == ["70.00", "35.00", "35.00"]
    expect loads.map(load => load.json_at("runs.0.revenue")) == ["140.00", "70.00", "0.00"]
    report = ann.client.get("/reports/runs")
    expect report.json_at("items.0.pounds") == "140.00"
    expect report.json_at("items.0.revenue") == "210.00"
  })
}

test "a load follows its pond to a new landowner, whoever had the lease" {
  with_four_ponds((ann, bo) => {
    _ = sell([land(north, 4)], 140, day: march(11))
    expect ann.client.get("/loads/1").status() == 200 and bo.client.get("/loads/1").status() == 404

    expect farm.give_pond(north, bo.id).status() == 200
    expect ids(bo.client.get("/loads")) == [1] and bo.client.get("/loads/1").status() == 200
    expect ids(ann.client.get("/loads")) == [] and ann.client.get("/loads/1").status() == 404

    _ = Lease { pond_id: north, landowner_id: ann.id, percent: 20, former_landowner: true }.add()
    expect ann.statement("ponds.0.rent") == "56.00"
    expect ids(ann.client.get("/loads")) == [] and ann.client.get("/loads/1").status() == 404
  })
}

test "a landowner sees a mixed load as if it had only their own sacks" {
  with_four_ponds((ann, bo) => {
    runs = [land(south, 5), land(north, 3), land(home, 4), land(east, 1)]
    _ = sell_graded(runs, [("peeler", 150, 1), ("large", 300, 3)], march(11))

    heading = `"id":1,"day":"2026-03-11","buyer":"Boudreaux's","pounds":138.46,"revenue":323.08`
    for query in ["", "?pond_id={north}", "?pond_id={east}"] {
      expect ann.client.get("/loads{query}").json_at("items") == "[\{{heading}}]"
    }

    expect ann.client.get("/loads/1").body
      == "\{{heading},"
        + `"grades":[{"grade":"large","pounds":92.31,"price":3.000},`
        + `{"grade":"peeler","pounds":46.15,"price":1.000}],`
        + `"runs":[{"run_id":2,"sacks":3,"pounds":103.85,"revenue":242.31},`
        + `{"run_id":4,"sacks":1,"pounds":34.61,"revenue":80.77}]}`
    expect bo.client.get("/loads/1").json_at("runs")
      == `[{"run_id":1,"sacks":5,"pounds":173.08,"revenue":403.84}]`
    expect farmer().get("/loads/1").json_at("pounds") == "450.00"

    // Nor does the filter say whose sacks are in it.
    for pond in [south, home] { expect ids(ann.client.get("/loads?pond_id={pond}")) == [] }
  })
}

test "a sale is listed even if the landowner's share of it rounds to nothing" {
  with_four_ponds((ann, _) => {
    _ = sell([land(south, 9), land(north, 1)], 0.01, day: march(11))
    expect ids(ann.client.get("/loads")) == [1]
    load = ann.client.get("/loads/1")
    expect load.json_at("pounds") == "0.00" and load.json_at("grades") == "[]"
    expect load.json_at("runs") == `[{"run_id":2,"sacks":1,"pounds":0.00,"revenue":0.00}]`
  })
}

test "a load that's read as it's corrected is all of one ticket" {
  with_four_ponds((ann, _) => {
    (hers, his) = (land(north, 4), land(south, 4))
    _ = sell_graded([hers, his], [("large", 200, 3), ("peeler", 80, 1)], march(11))
    before = ann.client.get("/loads/1").body
    corrected = graded_ticket([(hers.0, 1), his], [("jumbo", 100, 4)], march(11))
    replies = simulate(only: [], () => tasks.map_index(3, at => {
      if at == 0 { farmer().put("/loads/1", corrected) } else { ann.client.get("/loads/1") }
    }))

    after = ann.client.get("/loads/1")
    expect after.json_at("revenue") == "80.00"
    for reply in replies[1..] { expect reply.body == before or reply.body == after.body }
  })
}
