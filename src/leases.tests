import json
import keys
import tasks
import server/scenarios { Reply, move_clock }
import ./farm { add_person, add_pond, farmer, with_pond, with_sale }

with scenarios
with Keys, KeyChecks = farm.test_keys()

fn correct(id: Int, changes: Str) -> Reply { farmer().patch("/leases/{id}", changes) }

test "a farmer adds, corrects and removes a lease, and the office can only look" {
  with_pond((march, ann, _) => {
    added = march.post()
    expect added.status() == 201
    expect added.body.trim()
      == `{"id":1,"pond_id":1,"landowner_id":2,"first_day":"2026-03-01","last_day":"2026-03-31",`
        + `"percent":0.00,"per_pound":0.000}`
    expect correct(1, `{"percent":12.5}`).json_at("percent") == "12.50"
    corrected = correct(1, `{"per_pound":0.035}`)
    expect corrected.json_at("percent") == "12.50" and corrected.json_at("per_pound") == "0.035"

    (office, hand) = (add_person("oz", "office").client, add_person("hal", "hand").client)
    expect office.get("/leases").json_at("items.0") == corrected.body.trim()
    expect hand.get("/leases").status() == 403
    for client in [office, hand, ann.client] {
      expect march.post(client).status() == 403
      expect client.patch("/leases/1", `{"percent":99}`).status() == 403
      expect client.delete("/leases/1").status() == 403
    }

    expect farmer().delete("/leases/1").status() == 204
    expect farmer().delete("/leases/1").status() == 404
    expect correct(1, `{"percent":1}`).status() == 404
  })
}

test "a lease needs a pond, a landowner, days in order and terms in range" {
  with_pond((march, _, _) => {
    for lease in [
      farm.Lease { ..march, pond_id: 99 },
      farm.Lease { ..march, landowner_id: 1 },
      farm.Lease { ..march, landowner_id: 99, last_day: "2999-12-31" },
      farm.Lease { ..march, first_day: "2026-03-25", last_day: "2026-03-24" },
      farm.Lease { ..march, first_day: "2026-03-25", last_day: "2026-03-26", percent: 100.01 },
    ] {
      expect lease.post().status() == 400
    }

    id = farm.Lease { ..march, percent: 100, per_pound: 1_000 }.add()
    for changes in [
      `{"pond_id":99}`,
      `{"landowner_id":1}`,
      `{"first_day":"2026-04-01"}`,
      `{"last_day":"3000-01-01"}`,
      `{"percent":-1}`,
      `{"percent":12.345}`,
      `{"percent":null}`,
      `{"per_pound":1000.001}`,
    ] {
      expect correct(id, changes).status() == 400
    }

    expect correct(id, `{"first_day":"2026-03-31"}`).status() == 200
  })
}

test "two leases of one pond never share a day" {
  with_pond((march, ann, bo) => {
    first = farm.Lease { ..march, first_day: "2026-03-05", last_day: "2026-03-10" }.add()
    later = farm.Lease { ..march, first_day: "2026-03-11", last_day: "2026-03-20" }
    expect farm.Lease { ..later, first_day: "2026-03-10" }.post().status() == 409
    expect farm.Lease { ..march, landowner_id: bo.id, former_landowner: true }.post().status()
      == 409
    expect later.post().status() == 201
    expect correct(first, `{"last_day":"2026-03-11"}`).status() == 409

    elsewhere = farm.Lease { ..march, pond_id: add_pond("South", ann.id) }.add()
    expect correct(elsewhere, `{"pond_id":1}`).status() == 409
  })
}

test "a lease that hasn't ended is with the pond's present landowner" {
  with_pond((march, ann, bo) => {
    hers = farm.Lease { ..march, last_day: "2999-12-31" }.add()
    his = farm.Lease {
      ..march,
      landowner_id: bo.id,
      first_day: "2026-03-16",
      last_day: "2999-12-31",
    }

    expect farm.give_pond(1, bo.id).status() == 409
    expect farm.give_pond(1, none).status() == 409
    expect farmer().patch("/ponds/1", `{"name":"East"}`).status() == 200
    expect correct(hers, `{"landowner_id":3}`).status() == 409
    expect add_pond("Home") == 2 and correct(hers, `{"pond_id":2}`).status() == 409

    expect correct(hers, `{"last_day":"2026-03-15"}`).status() == 200
    expect his.post().status() == 409
    expect farm.give_pond(1, bo.id).status() == 200
    expect correct(hers, `{"last_day":"2999-12-31"}`).status() == 409
    expect his.post().status() == 201

    // She keeps her own lease, and doesn't see his.
    for person in [ann, bo] {
      leases = person.client.get("/leases")
      expect leases.int_at("items.size") == 1 and leases.int_at("items.0.landowner_id") == person.id
    }

    page = farmer().get("/leases?limit=1")
    expect page.int_at("items.0.id") == hers
    expect farmer().get("/leases?after={page.text_at("next")}").int_at("items.0.landowner_id")
      == bo.id
  })
}

// The scene begins just after 03:00 in Louisiana.
test "a lease ends when its last day does in Louisiana" {
  with_pond((march, _, bo) => {
    hers = farm.Lease { ..march, last_day: "2027-03-01" }.add()
    move_clock(20h)
    expect farm.give_pond(1, bo.id).status() == 409
    expect correct(hers, `{"landowner_id":3}`).status() == 409
    move_clock(1h)
    expect farm.give_pond(1, bo.id).status() == 200
    expect correct(hers, `{"percent":5}`).status() == 200
  })
}

test "of two leases for the same days that are added at once, one is refused" {
  with_pond((march, _, _) => {
    expect tasks.map_index(2, _ => march.post().status()).sorted() == [201, 409]
  })
}

test "when a pond is leased as it changes hands, one of the two is refused" {
  with_pond((march, _, bo) => {
    lease = farm.Lease { ..march, last_day: "2999-12-31" }
    statuses = tasks.map_index(2, i => {
      reply = if i == 0 { lease.post() } else { farm.give_pond(1, bo.id) }
      reply.status()
    })

    expect statuses == [201, 409] or statuses == [409, 200]
  })
}

fn is_not_the_landowner(reply: Reply) -> Bool {
  reply.status() == 409 and reply.text_at("code") == "not_the_landowner"
}

test "a lease with the wrong landowner is refused, so they see nothing and can't be paid" {
  with_sale((march, ann, bo) => {
    expect is_not_the_landowner(farm.Lease { ..march, landowner_id: bo.id }.post())
    expect bo.statement("ponds.size") == "0"
    expect farm.pay(bo.id, "2026-03-31", "68").text_at("code") == "more_than_owed"

    added = march.post()
    expect added.status() == 201 and ann.statement("rent") == "68.00"
    for changes in [`{"landowner_id":3}`, "\{\"pond_id\":{add_pond("Home")}}"] {
      expect is_not_the_landowner(correct(added.int_at("id"), changes))
      expect farmer().get("/leases").json_at("items.0") == added.body.trim()
    }
  })
}

test "a former landowner's lease can be corrected, and one that has ended can be added on trust" {
  with_sale((march, ann, bo) => {
    id = march.add()
    expect farm.give_pond(march.pond_id, bo.id).status() == 200
    expect correct(id, `{"percent":25}`).status() == 200
    expect correct(id, `{"pond_id":1,"landowner_id":2,"percent":25}`).status() == 200
    expect ann.statement("rent") == "85.00"

    february = farm.Lease { ..march, first_day: "2026-02-01", last_day: "2026-02-28" }
    expect is_not_the_landowner(february.post())
    added = farm.Lease { ..february, former_landowner: true }.post()
    expect added.status() == 201 and not added.contains("former")
    expect not farmer().get("/leases").contains("former")

    for_good = farm.Lease { ..march, first_day: "2026-04-01", last_day: "2999-12-31" }
    expect is_not_the_landowner(for_good.post())
    expect is_not_the_landowner(farm.Lease { ..for_good, former_landowner: true }.post())
  })
}

test "a lease is refused for its fields, then for whose it is, and then for the days that it shares" {
  with_sale((march, _, bo) => {
    _ = march.add()
    his = farm.Lease {
      ..march,
      landowner_id: bo.id,
      first_day: "2026-03-10",
      last_day: "2026-03-20",
    }

    backward = farm.Lease { ..his, first_day: his.last_day, last_day: his.first_day }.post()
    expect backward.status() == 400 and backward.text_at("field") == "last_day"
    expect is_not_the_landowner(his.post())
    shared = farm.Lease { ..his, former_landowner: true }.post()
    expect shared.status() == 409 and not shared.contains("not_the_landowner")

    february = `{"pond_id":1,"landowner_id":2,"first_day":"2026-02-01","last_day":"2026-02-28",`
    expect farmer().post("/leases", february + `"former_landowner":null}`).status() == 400
    expect farmer().post("/leases", february + `"former_landowner":false}`).status() == 201
  })
}

type Way = adding | changing_pond | changing_landowner | changing_both

// It's 23:00 on March 1 in Louisiana, and March 2 in UTC.
test "no lease is put in anyone's name but the pond's landowner's, unless they're called a former one" {
  way = each(Way.all)
  with_pond((march, ann, bo) => {
    move_clock(20h)
    (hers, his, home) = (march.pond_id, add_pond("South", bo.id), add_pond("Home"))
    spare = add_pond("Spare", ann.id)
    other = add_person("cy", "landowner").id
    for pond_id in [hers, his, home] {
      for last_day in ["2027-02-28", "2027-03-01", "2999-12-31"] {
        for former_landowner in [none, some(false), some(true)] {
          wanted = farm.Lease { ..march, pond_id, last_day, former_landowner }
          if way != :adding {
            _ = farm.Lease {
              pond_id: if way == :changing_landowner { pond_id } else { spare },
              landowner_id: if way == :changing_pond { ann.id } else { other },
              former_landowner: true,
            }.add()
          }

          before = farmer().get("/leases")
          reply = if way == :adding {
            wanted.post()
          } else {
            correct(before.int_at("items.0.id"), json.encode(wanted))
          }

          after = farmer().get("/leases")
          if pond_id == hers or former_landowner == true and last_day == "2027-02-28" {
            expect after.json_at("items.0") == reply.body.trim()
            expect reply.int_at("pond_id") == pond_id and reply.int_at("landowner_id") == ann.id
          } else {
            expect is_not_the_landowner(reply) and after.body == before.body
          }

          for id in farm.ids(after) { _ = farmer().delete("/leases/{id}") }
        }
      }
    }
  })
}
