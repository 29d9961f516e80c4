// The farmer adds accounts, and hands out and takes back their tokens, with which people sign in.
import error
import json { Json }
import keys
import sql { Row }
import server/auth
import server/db { Page, Tx }
import server/http { Created }
import server/owned
import server/row
import server/verbs { Verbs }
import ./access
import ./callers { Farmer, Reader, Role }
import ./turns

pub fn add_routes(edit router: http.Router<Text>) {
  turns.add_read(edit router, "GET /accounts", list_accounts)
  router.change("POST /accounts", add_account)

  // A token is never stored, so a retry can't be sent the same one. It gets a new one.
  router.change("POST /accounts/:id/token", replace_token, key: :ignored)
  router.change("DELETE /accounts/:id/token", revoke_token)
}

type Name = Text where 1 <= it.char_count() <= 100

data NewAccount is Json { name: Name, role: Role }
data Added is Json, Row { id: Int }
data Account is Json, Row { id: Int, name: Text, role: Role }

fn list_accounts(farmer: Farmer, paging: owned.Wanted<100>) -> Page<Account> {
  turns.read(:quick, () => db.page<Account>(access.accounts(farmer), "id", paging.page()))
}

fn add_account(farmer: Farmer, edit tx: Tx, new: NewAccount) -> Created<Added> {
  Created(row.required(tx.execute_one<Added>("""
    insert into {access.accounts(farmer)} (name, role) values ({new.name}, {new.role})
    returning id
    """)))
}

// The account's last token stops working.
fn replace_token(farmer: Farmer, edit tx: Tx, id: Int) -> http.Response {
  check_token_is_stored(id)
  token = auth.new_token()
  tx.must_change("update {access.accounts(farmer)} set token_hash = {token.hash} where id = {id}")
  http.json_with_token(201, "token", token)
}

fn revoke_token(farmer: Farmer, edit tx: Tx, id: Int) {
  check_token_is_stored(id)
  tx.must_change("update {access.accounts(farmer)} set token_hash = null where id = {id}")
}

fn check_token_is_stored(id: Int) {
  if id == admin_id {
    fail error.conflict(
      "That account's token is the setting ADMIN_TOKEN. Change that setting, and restart the server.",
      code: "admin_token",
    )
  }
}

// Refuses a request whose `landowner_id` field isn't a landowner's.
pub fn check_is_landowner(edit tx: Tx, reader: Reader, id: Int) {
  if tx.one<Int>("select id from {access.landowners(reader)} landowner where id = {id}") is none {
    fail error.with_field(error.bad_request("isn't a landowner's account"), "landowner_id")
  }
}

// ## Signing in

// The first migration adds this account, which is a farmer's.
const admin_id = 1

// The first farmer's token is a setting. Every other is stored, as its hash.
pub fn sign_in(request: http.SignInRequest, admin_token: keys.Key) -> auth.SignIn<Text> {
  proof = auth.verify_key("ADMIN_TOKEN", request.bearer(), admin_token) catch e {
    return auth.key_unavailable(e)
  }

  if proof is not none {
    return auth.by_proof_lookup(proof, _ => :found("{admin_id}", Int(Role.farmer)))
  }

  auth.by_hash(request.bearer(), hash => {
    owner = access.token_owner(hash) else return :unknown
    if owner.id == admin_id { return :unknown }  // An older build could give it a second token.
    :found("{owner.id}", Int(owner.role))
  })
}
