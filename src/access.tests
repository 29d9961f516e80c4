import keys
import server/access_test { Customer }
import server/request_search
import server/scenarios
import ./farm { Lease, Trip, add_person, add_pond, farmer, sell, ticket, with_farm }

with scenarios
with Keys, KeyChecks = farm.test_keys()

// A landowner with two ponds, and the staff who work them.
fn set_up_landowner(name: Str) -> Customer {
  owner = add_person(name, "landowner")
  hand = add_person("hand for {name}", "hand").client
  office = add_person("office for {name}", "office").client
  var runs = List<Int>()
  for pond in ["north", "south"] {
    pond_id = add_pond("{name} {pond}", owner.id)
    _ = Lease { pond_id, landowner_id: owner.id, last_day: "2027-02-28", percent: 20 }.add()
    for day in ["2027-02-20", "2027-02-22"] { runs.push(Trip { pond_id, day }.log(hand)) }
  }

  load = sell([(runs[0], 4), (runs[2], 2)], 210).int_at("id")
  _ = office.put("/loads/{load}", ticket([(runs[0], 4), (runs[2], 3)], 245))
  for amount in ["10", "5"] { _ = farm.pay(owner.id, "2027-02-25", amount, office) }
  farm.set_price("{name}-bait", "2027-01-01", 1)
  farm.set_price("{name}-bait", "2027-02-01", 2)
  _ = office.delete("/prices/{name}-bait/2027-02-01")
  for list in ["/ponds", "/runs", "/leases", "/payments", "/reports/runs"] {
    _ = owner.client.get("{list}?after={owner.client.get("{list}?limit=1").text_at("next")}")
  }

  Customer {
    people: [owner.client],
    staff: [farmer(), office, hand],
    staff_only: [
      "/accounts/*",
      "/prices/*",
      "/baits",
      "POST PUT DELETE /loads/*",
      "POST /ponds",
      "PATCH /ponds/:id",
      "POST /runs",
      "/runs/:id",
      "POST /leases",
      "/leases/:id",
      "POST /payments",
      "/payments/:id",
    ],
    refused: [
      (hand, "/* except /ponds /baits /runs/* /healthz"),
      (hand, "POST PATCH /ponds/*"),
      (office, "/accounts/*"),
      (office, "POST PATCH /ponds/*"),
      (office, "POST PATCH DELETE /leases/*"),
    ],
  }
}

// This finds each route by itself, including any that's added later.
test "each route keeps landowners apart, and keeps money from hands" {
  set_time_limit(5m)
  access_test.run(with_farm, set_up_landowner)
}

test "no sequence of requests panics or gets a 500" (seed: request_search.Seed) {
  set_time_limit(5m)
  request_search.run(with_farm, seed, set_up_landowner, requests: 300)
}
