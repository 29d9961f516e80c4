// Each of these plays a scene twice, with one secret changed, and compares all that an outsider is
// sent. So it also catches a leak through a count, an order, a rate or a refusal.
import json
import keys
import server/scenarios { Reply }
import server/two_worlds
import ./amounts { Quantity, UnitPrice }
import ./farm {
  Lease, Trip, add_person, add_pond, farmer, pay, sell, sell_graded, set_price, with_farm,
}

with scenarios
with Keys, KeyChecks = farm.test_keys()

// Enough for a recommended interval, and for last season's columns.
const days: List<Text> = ["2026-02-10", "2027-02-10", "2027-02-12", "2027-02-14", "2027-02-16"]

// Logs a run like `trip` on each of those days, and sells them all in one load.
fn work(trip: Trip, pounds: Quantity, price: UnitPrice = 2) -> Reply {
  sell(days.map(day => (Trip { ..trip, day }.log(), trip.sacks)), pounds, price)
}

// Each write that's tried plays the scene twice more. These are refused by role before they read
// anything, as access.tests shows, so only the shortest scene tries them.
const office_writes: List<Str> = [
  "POST /accounts",
  "POST /accounts/:id/token",
  "DELETE /accounts/:id/token",
  "POST /ponds",
  "PATCH /ponds/:id",
  "PUT /prices/:item/:from",
  "DELETE /prices/:item/:from",
  "POST /loads",
  "PUT /loads/:id",
  "DELETE /loads/:id",
  "POST /leases",
  "PATCH /leases/:id",
  "DELETE /leases/:id",
  "POST /payments",
  "DELETE /payments/:id",
]

const staff_writes: List<Str> =
  office_writes + ["POST /runs", "PATCH /runs/:id", "DELETE /runs/:id"]

fn usual(pond_id: Int) -> Trip { Trip { pond_id, day: "2027-02-20" } }

// Leases the pond for all of those days, and not for a usual run's.
fn lease(pond_id: Int, landowner_id: Int, percent: Quantity = 20) {
  _ = Lease {
    pond_id,
    landowner_id,
    first_day: days[0],
    last_day: "2027-02-19",
    percent,
    per_pound: 0.05,
  }.add()
}

fn lists() -> List<Text> {
  ["/ponds?limit=1", "/runs?limit=1", "/runs?unsold=true", "/baits?limit=1"]
    + ["/loads?limit=1", "/leases?limit=1", "/payments?limit=1"]
    + [1, 2].flat_map(id => ["/runs?pond_id={id}", "/loads?pond_id={id}", "/loads/{id}"])
}

fn reports() -> List<Text> {
  ["by=bait", "by=water", "by=days", "pond_id=1", "pond_id=2"].map(by => "/reports/groups?{by}")
    + ["limit=1", "pond_id=1", "pond_id=2"].map(filter => "/reports/runs?{filter}")
    + ["ponds", "season", "groups", "rent"].map(name => "/reports/{name}?as_of=2026-03-01")
}

// Ids count up across the farm, so in this one her rows come first. See NOTES.md.
test "a landowner can't tell whether there are other ponds" {
  set_time_limit(5m)
  two_worlds.run(with_farm, except: staff_writes, worlds => {
    (ann, bo) = (add_person("ann", "landowner"), add_person("bo", "landowner"))
    hers = add_pond("North", ann.id)
    lease(hers, ann.id)
    _ = (work(usual(hers), 700), usual(hers).log(), pay(ann.id, days[0], "10"))
    _ = worlds.secretly(owner: farmer(), outsiders: [ann.client], () => {
      _ = Trip { pond_id: add_pond("Home"), day: "2027-02-19", bait: "pellets" }.log()
      his = add_pond("South", bo.id)
      lease(his, bo.id)
      _ = work(usual(his), 1_500)
      pay(bo.id, days[1], "25")
    })

    worlds.also_get(lists() + reports())
  })
}

test "a landowner can't tell how another pond was run, or how it paid" {
  set_time_limit(5m)
  two_worlds.run(with_farm, except: staff_writes, worlds => {
    (ann, bo) = (add_person("ann", "landowner"), add_person("bo", "landowner"))
    (his, hers) = (add_pond("South", bo.id), add_pond("North", ann.id))
    _ = worlds.secretly_either(
      owner: bo.client,
      outsiders: [ann.client],
      () => {
        lease(his, bo.id, percent: 35)
        _ = Trip { pond_id: his, day: "2027-02-19" }.log()
        work(usual(his), 1_500)
      },
      () => {
        lease(his, bo.id, percent: 5)
        _ = farmer().patch("/ponds/{his}", `{"name":"East"}`)
        _ = Trip { pond_id: his, day: "2027-02-11", boat: 2, sacks: 0 }.log()
        work(Trip { ..usual(his), traps: 90, sacks: 1, bait: "pellets", water_f: 71 }, 9, 0.5)
      },
    )
    lease(hers, ann.id)
    _ = (work(usual(hers), 700), usual(hers).log())
    worlds.also_get(lists() + reports())
  })
}

// Her share has to show what the load's average sack weighed and fetched, so that's kept the same.
test "a landowner can't tell whose sacks were mixed with theirs, or how many" {
  set_time_limit(5m)
  two_worlds.run(with_farm, worlds => {
    (ann, bo) = (add_person("ann", "landowner"), add_person("bo", "landowner"))
    hers = usual(add_pond("North", ann.id)).log()
    his = Trip { ..usual(add_pond("South", bo.id)), sacks: 9 }.log()
    _ = Lease {
      pond_id: 1,
      landowner_id: ann.id,
      last_day: "2999-12-31",
      percent: 20,
      per_pound: 0.05,
    }.add()

    _ = worlds.secretly_either(
      owner: bo.client,
      outsiders: [ann.client],
      () => sell([(hers, 4), (his, 9)], 13 * 35),
      () => sell([(hers, 4)], 4 * 35),
    )
    worlds.also_get(lists() + reports())
  })
}

test "a landowner can't tell from a load's grades how much else was in it, or from where" {
  set_time_limit(5m)
  two_worlds.run(with_farm, except: staff_writes, worlds => {
    (ann, bo) = (add_person("ann", "landowner"), add_person("bo", "landowner"))
    hers = usual(add_pond("North", ann.id)).log()
    (his, home) = (usual(add_pond("South", bo.id)).log(), usual(add_pond("Home")).log())

    // Both average 30 pounds a sack, two thirds of it large.
    _ = worlds.secretly_either(
      owner: farmer(),
      outsiders: [ann.client],
      () => sell_graded([(hers, 4), (his, 4), (home, 1)], [("large", 180, 3), ("peeler", 90, 1)]),
      () => sell_graded([(hers, 4), (home, 2)], [("large", 120, 3), ("peeler", 60, 1)]),
    )
    expect ann.client.get("/loads/1").json_at("grades.0.pounds") == "80.00"
    worlds.also_get(lists() + ["/loads?pond_id=3"])
  })
}

test "a landowner who has lost a pond can't tell what becomes of it" {
  set_time_limit(5m)
  two_worlds.run(with_farm, except: staff_writes, worlds => {
    (ann, bo) = (add_person("ann", "landowner"), add_person("bo", "landowner"))
    (kept, lost) = (add_pond("North", ann.id), add_pond("South", ann.id))
    _ = work(usual(kept), 700)
    run = usual(lost).log()
    expect ann.client.get("/reports/season").int_at("ponds.size") == 2
    _ = farmer().patch("/ponds/{lost}", json.object().put("landowner_id", bo.id).finish())
    _ = worlds.secretly(owner: bo.client, outsiders: [ann.client], () => sell([(run, 4)], 140))
    worlds.also_get(lists() + reports())
  })
}

test "a landowner who has lost a pond can't tell what was caught or paid outside their lease" {
  set_time_limit(5m)
  two_worlds.run(with_farm, except: staff_writes, worlds => {
    (ann, bo) = (add_person("ann", "landowner"), add_person("bo", "landowner"))
    lost = add_pond("South", ann.id)
    lease(lost, ann.id)
    _ = (work(usual(lost), 700), pay(ann.id, days[0], "10"))
    expect farm.give_pond(lost, bo.id).status() == 200
    _ = worlds.secretly(owner: bo.client, outsiders: [ann.client], () => {
      _ = Lease {
        pond_id: lost,
        landowner_id: bo.id,
        first_day: "2027-02-20",
        last_day: "2999-12-31",
        percent: 30,
      }.add()

      _ = sell(["2026-02-09", "2027-02-20"].map(day => (Trip { pond_id: lost, day }.log(), 3)), 210)
      pay(bo.id, "2027-02-21", "25")
    })

    worlds.also_get(lists() + reports())
  })
}

test "a hand can't tell what anything cost or sold for" {
  set_time_limit(5m)
  two_worlds.run(with_farm, except: office_writes, worlds => {
    hal = add_person("hal", "hand").client
    ann = add_person("ann", "landowner")
    (north, south) = (add_pond("North", ann.id), add_pond("South"))
    (sold, unsold) = (usual(north).log(hal), usual(south).log(hal))
    _ = worlds.secretly_either(
      owner: farmer(),
      outsiders: [hal],
      () => {
        for item in ["shad", "fuel", "labor"] { set_price(item, "2025-01-01", 0) }
        lease(north, ann.id)
        _ = (work(usual(north), 1_500, 4), pay(ann.id, days[0], "10"))
        sell([(sold, 3)], 105, 3)
      },
      () => {
        for item in ["shad", "fuel", "labor"] { set_price(item, "2027-02-01", 1_000) }
        _ = work(usual(north), 10, 0)
        sell([(sold, 3)], 90, 0)
      },
    )

    // Nor from what a write is told, whether it's done or refused.
    expect Trip { pond_id: north, day: "2027-02-22" }.post(hal).status() == 201
    expect Trip { pond_id: north, day: "2024-12-31" }.post(hal).status() == 409
    expect hal.patch("/runs/{unsold}", `{"bait":"pellets"}`).status() == 200
    expect hal.delete("/prices/fuel/2027-02-01").status() == 403
    expect hal.patch("/runs/{sold}", `{"sacks":2}`).status() == 403
    worlds.also_get(lists() + reports())
  })
}
