import keys
import server/scenarios
import ./farm { add_person, farmer, with_server }

with scenarios
with Keys, KeyChecks = farm.test_keys()

test "the office sets prices, and a hand sees only the baits' names" {
  with_server(() => {
    (office, hand) = (add_person("olive", "office").client, add_person("hal", "hand").client)
    expect office.put("/prices/fuel/2027-01-01", `{"price":3.199}`).status() == 204
    expect office.put("/prices/shad/2027-01-01", `{"price":0.40}`).status() == 204
    expect office.put("/prices/shad/2027-02-01", `{"price":6}`).status() == 204
    expect office.put("/prices/shad/2027-02-01", `{"price":0.60}`).status() == 204
    expect office.get("/prices").int_at("items.size") == 3
    expect office.get("/prices").json_at("items.2")
      == `{"item":"shad","from_day":"2027-02-01","price":0.600}`

    expect hand.get("/baits").json_at("items") == `[{"name":"shad"}]`
    expect hand.get("/prices").status() == 403
    expect hand.put("/prices/labor/2027-01-01", `{"price":99}`).status() == 403

    expect office.delete("/prices/shad/2027-02-01").status() == 204
    expect office.delete("/prices/shad/2027-02-01").status() == 404
  })
}

test "a price, its item and its day have to be in range" {
  with_server(() => {
    for price in ["-0.01", "1000.001", "0.0001"] {
      expect farmer().put("/prices/shad/2027-01-01", "\{\"price\":{price}}").status() == 400
    }

    for path in ["Shad/2027-01-01", "shad/0227-01-01", "shad/2027-02-30"] {
      expect farmer().put("/prices/{path}", `{"price":1}`).status() == 404
    }
  })
}
