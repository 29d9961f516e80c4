import keys
import tasks
import server/scenarios { TestClient }
import ./farm {
  Lease, Person, add_person, farmer, in_march, march, pay, run_and_sell, with_pond, with_sale,
}

with scenarios
with Keys, KeyChecks = farm.test_keys()

// Ann is owed $140 for four runs, and Bo nothing.
fn with_rent_due(scene: fn(Person, Person)) {
  with_pond((lease, ann, bo) => {
    _ = Lease { ..lease, percent: 25 }.add()
    run_and_sell(1, in_march([1, 3, 5, 7]))
    scene(ann, bo)
  })
}

test "the office records and removes payments, and a landowner sees their own" {
  with_rent_due((ann, bo) => {
    (office, hand) = (add_person("oz", "office").client, add_person("hal", "hand").client)
    first = pay(ann.id, march(10), "100", office)
    expect first.status() == 201
    expect first.body.trim() == `{"id":1,"landowner_id":2,"day":"2026-03-10","amount":100.00}`
    for day in [9, 10] { expect pay(ann.id, march(day), "1").status() == 201 }

    for client in [office, ann.client] {
      page = client.get("/payments?limit=2")
      expect [0, 1].map(at => page.int_at("items.{at}.id")) == [3, 1]
      expect client.get("/payments?after={page.text_at("next")}").int_at("items.0.id") == 2
    }

    expect bo.client.get("/payments").int_at("items.size") == 0
    expect hand.get("/payments").status() == 403
    for client in [hand, ann.client] {
      expect pay(ann.id, march(10), "1", client).status() == 403
      expect client.delete("/payments/1").status() == 403
    }

    expect office.delete("/payments/1").status() == 204
    expect office.delete("/payments/1").status() == 404
  })
}

test "a payment is whole cents above 0, to a landowner, on a day that has come" {
  with_rent_due((ann, _) => {
    for amount in ["0", "-1", "0.005", "10.001", "null"] {
      expect pay(ann.id, march(10), amount).status() == 400
    }

    for id in [1, 99] { expect pay(id, march(10), "1").status() == 400 }
    expect pay(ann.id, "2027-03-02", "1").status() == 400
    expect pay(ann.id, "2027-03-01", "0.01").status() == 201
  })
}

test "no payment is for more than is owed, whatever the days of the runs and the payments" {
  with_rent_due((ann, bo) => {
    expect pay(bo.id, march(10), "0.01").text_at("code") == "more_than_owed"
    expect pay(ann.id, march(10), "90000000000000000").text_at("code") == "more_than_owed"
    expect pay(ann.id, march(10), "100").status() == 201
    for day in [9, 11] {
      refused = pay(ann.id, march(day), "40.01")
      expect refused.status() == 409 and refused.text_at("code") == "more_than_owed"
    }

    expect pay(ann.id, "2025-01-01", "40").status() == 201
    expect pay(ann.id, march(12), "0.01").status() == 409
  })
}

test "of payments that are entered at once, only those that are owed are accepted" {
  count = each(2, 5)
  with_rent_due((ann, _) => {
    expect pay(ann.id, march(10), "100").status() == 201
    statuses =
      simulate(only: [], () => tasks.map_index(count, _ => pay(ann.id, march(12), "40").status()))
    expect statuses.sorted() == [201] + List.filled(count - 1, 409)
  })
}

test "a correction is never refused because rent was paid, and later rent makes it up" {
  with_rent_due((ann, _) => {
    expect pay(ann.id, march(10), "140").status() == 201
    expect farmer().delete("/loads/4").status() == 204
    expect farmer().patch("/runs/3", `{"day":"2026-02-28"}`).status() == 200
    expect farmer().patch("/leases/1", `{"percent":40}`).status() == 200
    expect pay(ann.id, march(12), "0.01").status() == 409

    // Three runs at $56 are $28 more than she has had.
    run_and_sell(1, [march(20)])
    expect pay(ann.id, march(21), "28.01").status() == 409
    expect pay(ann.id, march(21), "28").status() == 201
    expect farmer().delete("/leases/1").status() == 204
  })
}

fn with_key(key: Str) -> TestClient { farmer().with_header("idempotency-key", key) }

test "a retry doesn't pay twice, even if a reply is lost" {
  with_rent_due((ann, _) => {
    office = with_key("check 207")
    _ = simulate(only: [:lost_reply], () => pay(ann.id, march(10), "10", office))
    expect pay(ann.id, march(10), "10", office).status() == 201
    expect farmer().get("/payments").int_at("items.size") == 1
  })
}

test "a key's repeat gets its first reply, and a key whose payment was refused can be used again" {
  with_sale((lease, ann, _) => {
    id = lease.add()
    (a, b) = (with_key("a"), with_key("b"))
    first = pay(ann.id, march(31), "68", a)
    again = pay(ann.id, march(31), "68", a)
    expect first.status() == 201 and again.status() == 201 and again.body == first.body

    // A used key is refused after a body that can't be read, but before a day that hasn't come.
    for other in [pay(ann.id, march(31), "60", a), pay(ann.id, "2027-03-02", "68", a)] {
      expect other.status() == 409 and other.text_at("code") == "key_reused"
    }

    expect pay(ann.id, march(31), "0", a).status() == 400
    expect farmer().get("/payments").int_at("items.size") == 1
    expect ann.statement("balance") == "0.00"

    refused = pay(ann.id, march(31), "17", b)
    expect refused.status() == 409 and refused.text_at("code") == "more_than_owed"
    expect farmer().patch("/leases/{id}", `{"percent":25}`).status() == 200
    expect pay(ann.id, march(31), "17", b).status() == 201
    expect ann.statement("rent paid balance") == "85.00 85.00 0.00"
  })
}
