import keys
import server/db
import server/scenarios { anonymous }
import server/test_db
import ./farm { add_person, farmer, with_server }

with scenarios
with Keys, KeyChecks = farm.test_keys()

test "only a farmer manages accounts" {
  with_server(() => {
    for role in ["landowner", "hand", "office"] {
      person = add_person(role, role).client
      expect person.get("/accounts").status() == 403
      expect person.post("/accounts", `{"name":"me","role":"farmer"}`).status() == 403
      expect person.post("/accounts/1/token", "").status() == 403
      expect person.delete("/accounts/1/token").status() == 403
    }

    expect anonymous().get("/accounts").status() == 401
    expect farmer().get("/accounts").text_at("items.2.role") == "hand"
  })
}

test "a token stops working once it's replaced or revoked" {
  with_server(() => {
    (ann, bo) = (add_person("ann", "farmer"), add_person("bo", "farmer"))
    expect ann.client.post("/accounts/{bo.id}/token", "").status() == 201
    expect bo.client.get("/accounts").status() == 401
    expect farmer().delete("/accounts/{ann.id}/token").status() == 204
    expect ann.client.get("/accounts").status() == 401
    expect farmer().delete("/accounts/99/token").status() == 404
  })
}

test "the first farmer's token can't be replaced or revoked, and the refusal says what to do" {
  with_server(() => {
    (second, office) = (add_person("fay", "farmer"), add_person("oz", "office").client)
    path = "/accounts/1/token"
    for client in [farmer(), second.client] {
      for reply in [client.delete(path), client.post(path, "")] {
        expect reply.status() == 409 and reply.text_at("code") == "admin_token"
        expect reply.text_at("error").contains("ADMIN_TOKEN")
        expect farmer().get("/accounts").status() == 200
      }
    }

    expect office.delete(path).status() == 403 and office.post(path, "").status() == 403

    own = "/accounts/{second.id}/token"
    replaced = second.client.post(own, "")
    expect replaced.status() == 201
    renewed = farm.with_token("fay", replaced.text_at("token"))
    expect renewed.delete(own).status() == 204
    expect renewed.get("/accounts").status() == 401
  })
}

test "a token that an older build gave out for the first farmer doesn't sign in" {
  with_server(() => {
    fay = add_person("fay", "farmer").client
    with db.Pool = db.new_pool(), db.Db = test_db.of_scene() {
      _ = db.execute("""
        with moved as (update account set token_hash = null where id = 2 returning id)
        update account set token_hash = (select token_hash from account, moved where account.id = 2)
        where id = 1
        """)
    }

    expect test_db.rows("select id from account where token_hash is not null") == [["1"]]
    expect fay.get("/accounts").status() == 401
    expect farmer().get("/accounts").status() == 200
  })
}

test "once any account's token is said to be replaced or revoked, no earlier one signs in" {
  role = each("first farmer", "farmer", "office", "hand", "landowner")
  with_server(() => {
    person = if role == "first farmer" {
      farm.Person { id: 1, client: farmer() }
    } else {
      add_person("pat", role)
    }

    (manager, path) = (add_person("fay", "farmer").client, "/accounts/{person.id}/token")
    var holders: List<scenarios.TestClient> = [person.client], valid: Int? = 0
    for replaces in [true, true, false, false, true, false] {
      reply = if replaces { manager.post(path, "") } else { manager.delete(path) }
      if reply.status() == 204 { valid = none }
      if reply.status() == 201 {
        valid = holders.size
        holders.push(farm.with_token("pat", reply.text_at("token")))
      }

      for at, holder in holders {
        expect holder.get("/ponds").status() == if valid == at { 200 } else { 401 }
      }
    }
  })
}
