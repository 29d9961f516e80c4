// How a request is read, whatever its route.
import keys
import server/scenarios
import ./farm { farmer, march, pay, with_sale, with_server }

with scenarios
with Keys, KeyChecks = farm.test_keys()

test "an unknown query name is ignored, and so is an empty pond_id, except in a list of loads" {
  with_sale((lease, ann, _) => {
    _ = lease.add()
    expect pay(ann.id, march(31), "68").status() == 201
    for (path, query) in [
      ("/runs", "pond_id="),
      ("/reports/runs", "pond_id="),
      ("/reports/season", "season=2020"),
      ("/payments", "landowner_id=99"),
    ] {
      reply = farmer().get("{path}?{query}")
      expect reply.status() == 200 and reply.body == farmer().get(path).body
    }

    expect farmer().get("/loads?pond_id=").status() == 400
  })
}

test "a body may have 65,536 bytes, and no more" {
  with_server(() => {
    expect farmer().post("/ponds", `{"name":"North"}`.pad_end(65_536)).status() == 201
    expect farmer().post("/ponds", `{"name":"South"}`.pad_end(65_537)).status() == 413
    expect farmer().get("/ponds").int_at("items.size") == 1
  })
}

test "/healthz doesn't ask the database" {
  with_server(() => {
    scenarios.set_peer("sql", :down, optional: true)
    expect scenarios.anonymous().get("/healthz").status() == 200
  })
}
