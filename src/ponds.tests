import keys
import server/scenarios
import ./farm { add_person, farmer, with_server }

with scenarios
with Keys, keys.KeyChecks = farm.test_keys()

test "a landowner sees a pond for as long as it's theirs" {
  with_server(() => {
    (ann, bo) = (add_person("ann", "landowner"), add_person("bo", "landowner"))
    north = farm.add_pond("North", ann.id)
    _ = farm.add_pond("Home")
    expect add_person("cy", "hand").client.get("/ponds").int_at("items.size") == 2
    expect ann.client.get("/ponds").json_at("items") == `[{"id":1,"name":"North","landowner_id":2}]`
    expect bo.client.get("/ponds").int_at("items.size") == 0

    sale = json.object().put("landowner_id", bo.id).finish()
    expect bo.client.patch("/ponds/{north}", sale).status() == 403
    expect farmer().patch("/ponds/{north}", sale).text_at("name") == "North"
    expect ann.client.get("/ponds").int_at("items.size") == 0
    expect bo.client.get("/ponds").int_at("items.size") == 1

    expect farmer().patch("/ponds/{north}", `{"landowner_id":null}`).status() == 200
    expect bo.client.get("/ponds").int_at("items.size") == 0
  })
}

test "a pond needs a name of its own, and a landowner who is one" {
  with_server(() => {
    _ = farm.add_pond("North")
    south = farm.add_pond("South")
    expect farmer().post("/ponds", `{"name":"North"}`).status() == 409
    expect farmer().patch("/ponds/{south}", `{"name":"North"}`).status() == 409
    expect farmer().post("/ponds", `{"name":" "}`).status() == 400
    expect farmer().post("/ponds", `{"name":"East","landowner_id":1}`).status() == 400
    expect farmer().patch("/ponds/{south}", `{"landowner_id":99}`).status() == 400
  })
}
