// The farm's ponds, and who owns the land under each.
import error
import json { Json }
import sql { Row }
import server/db { Page, Tx }
import server/http { Created }
import server/owned
import server/row
import server/row_ids { Id }
import server/verbs { Verbs }
import ./access { Ponds }
import ./accounts
import ./callers { Farmer, Member }
import ./turns

pub fn add_routes(edit router: http.Router<Text>) {
  turns.add_read(edit router, "GET /ponds", list_ponds)
  router.change("POST /ponds", add_pond)
  router.change("PATCH /ponds/:id", change_pond)
}

// A pond has one run a day for each boat, so this also limits how much a report has to read.
const max_ponds = 500

type PondName = Text where 1 <= it.char_count() <= 100 and not it.is_blank()

// A pond with no landowner is on the farm's own land.
data Details is Json, Row { name: PondName, landowner_id: Int? = none }
data Editable is Row { id: Int, details: Details }

data Pond is Row { id: Id<Ponds>, name: Text, landowner_id: Int? }
Pond is Json { writes_null = true }

fn list_ponds(member: Member, paging: owned.Wanted<100>) -> Page<Pond> {
  turns.read(:quick, () => db.page<Pond>(access.visible_ponds(member), "id", paging.page()))
}

fn add_pond(farmer: Farmer, edit tx: Tx, new: Details) -> Created<Pond> {
  ponds = access.ponds_to_manage(farmer)
  check_landowner(edit tx, farmer, new)
  if row.required(tx.one<Int>("select count(*) from {ponds}")) >= max_ponds {
    fail error.conflict("The farm has as many ponds as it may.", code: "too_many_ponds")
  }

  Created(row.required(tx.execute_one<Pond>("""
    insert into {ponds} (name, landowner_id) values ({new.name}, {new.landowner_id}) returning *
    """)))
}

// The database refuses another landowner while the pond has a lease that hasn't ended.
fn change_pond(farmer: Farmer, edit tx: Tx, id: Int, patch: http.Patch<Details>) -> Pond {
  ponds = access.ponds_to_manage(farmer)
  pond = error.found(tx.find<Editable>(ponds, id))
  details = patch.applied_to(pond.details)
  check_landowner(edit tx, farmer, details)
  tx.save(ponds, pond, Editable { id, details })
  row.required(tx.find<Pond>(ponds, id))
}

fn check_landowner(edit tx: Tx, farmer: Farmer, details: Details) {
  if details.landowner_id is some(id) { accounts.check_is_landowner(edit tx, farmer.reader(), id) }
}

// Refuses a request whose `pond_id` field isn't a pond's.
pub fn check_is_pond(edit tx: Tx, member: Member, id: Int) {
  if tx.one<Int>("select id from {access.visible_ponds(member)} where id = {id}") is none {
    fail error.with_field(error.bad_request("isn't a pond"), "pond_id")
  }
}
