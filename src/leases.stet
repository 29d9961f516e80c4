// A lease says whom a pond's runs owe rent to between two days, and how much. The database refuses
// one that shares a day with another, or that hasn't ended and isn't with the pond's landowner.
import error
import format
import json { Json }
import sql { Row }
import server/db { Page, Tx }
import server/http { Created }
import server/owned
import server/row
import server/row_ids { Id }
import server/verbs { Verbs }
import ./access { Leases }
import ./accounts
import ./amounts { Percent, UnitPrice }
import ./calendar { Day }
import ./callers { Farmer, Reader }
import ./ponds
import ./turns

pub fn add_routes(edit router: http.Router<Text>) {
  turns.add_read(edit router, "GET /leases", list_leases)
  router.change("POST /leases", add_lease)
  router.change("PATCH /leases/:id", correct_lease)
  router.change("DELETE /leases/:id", remove_lease)
}

data Details is Json, Row {
  pond_id: Int,
  landowner_id: Int,
  first_day: Day,
  last_day: Day,
  percent: Percent = 0,
  per_pound: UnitPrice = 0,
}

data Lease is Json, Row { id: Id<Leases>, details: format.Flat<Details> }
data Editable is Row { id: Int, details: Details }

// `former_landowner` is only for this request, and isn't kept.
data Request is Json { details: format.Flat<Details>, former_landowner: Bool = false }

fn list_leases(reader: Reader, paging: owned.Wanted<100>) -> Page<Lease> {
  turns.read(:quick, () => db.page<Lease>(access.visible_leases(reader), "id", paging.page()))
}

fn add_lease(farmer: Farmer, edit tx: Tx, request: Request) -> Created<Lease> {
  new = request.details.value
  check_details(edit tx, farmer, new)
  check_whose(edit tx, farmer, request)
  Created(row.required(tx.execute_one<Lease>("""
    insert into {access.leases_to_manage(farmer)} (
      pond_id, landowner_id, first_day, last_day, percent, per_pound)
    values (
      {new.pond_id}, {new.landowner_id}, {new.first_day}, {new.last_day}, {new.percent},
      {new.per_pound})
    returning *
    """)))
}

fn correct_lease(farmer: Farmer, edit tx: Tx, id: Int, patch: http.Patch<Request>) -> Lease {
  leases = access.leases_to_manage(farmer)
  lease = error.found(tx.find<Editable>(leases, id))
  request = patch.applied_to(Request { details: format.Flat(lease.details) })
  details = request.details.value
  check_details(edit tx, farmer, details)
  if details.pond_id != lease.details.pond_id
      or details.landowner_id != lease.details.landowner_id {
    check_whose(edit tx, farmer, request)
  }

  tx.save(leases, lease, Editable { id, details })
  row.required(tx.find<Lease>(leases, id))
}

fn remove_lease(farmer: Farmer, edit tx: Tx, id: Int) {
  tx.must_change("delete from {access.leases_to_manage(farmer)} where id = {id}")
}

fn check_details(edit tx: Tx, farmer: Farmer, details: Details) {
  if details.last_day < details.first_day {
    fail error.with_field(error.bad_request("is before the first day"), "last_day")
  }

  ponds.check_is_pond(edit tx, farmer.member(), details.pond_id)
  accounts.check_is_landowner(edit tx, farmer.reader(), details.landowner_id)
}

// A pond's past landowners aren't kept, so the farmer's word is taken for a lease that has ended.
fn check_whose(edit tx: Tx, farmer: Farmer, request: Request) {
  lease = request.details.value
  if request.former_landowner and lease.last_day < calendar.today() { return }

  their_pond = tx.one<Int>("""
    select id from {access.ponds_to_manage(farmer)}
    where id = {lease.pond_id} and landowner_id = {lease.landowner_id}
    """)
  if their_pond is none {
    fail error.conflict(
      "That isn't the pond's landowner. If they were, and the lease has ended, set former_landowner.",
      code: "not_the_landowner",
    )
  }
}
