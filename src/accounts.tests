import keys
import server/scenarios { anonymous }
import ./farm { add_person, farmer, with_server }

with scenarios
with Keys, KeyChecks = farm.test_keys()

test "only a farmer manages accounts" {
  with_server(() => {
    for role in ["landowner", "hand", "office"] {
      person = add_person(role, role).client
      expect person.get("/accounts").status() == 403
      expect person.post("/accounts", `{"name":"me","role":"farmer"}`).status() == 403
      expect person.post("/accounts/1/token", "").status() == 403
      expect person.delete("/accounts/1/token").status() == 403
    }

    expect anonymous().get("/accounts").status() == 401
    expect farmer().get("/accounts").text_at("items.2.role") == "hand"
  })
}

test "a token stops working once it's replaced or revoked" {
  with_server(() => {
    (ann, bo) = (add_person("ann", "farmer"), add_person("bo", "farmer"))
    expect ann.client.post("/accounts/{bo.id}/token", "").status() == 201
    expect bo.client.get("/accounts").status() == 401
    expect farmer().delete("/accounts/{ann.id}/token").status() == 204
    expect ann.client.get("/accounts").status() == 401
    expect farmer().delete("/accounts/99/token").status() == 404
  })
}
