// Helpers for scenes, which run the real server beside an empty database, on a simulated network
// and clock. The clock starts on 2027-03-01, just after 09:00 UTC.
import json { Json }
import keys { FakeKeys }
import server/db { Schema }
import server/scenarios { Reply, TestClient, as_user }
import server/test_db
import ./amounts { Quantity, UnitPrice }
import ./database
import ./main as server

const admin_token: Str = "the admin's token for tests"

// The test database accepts any client, so its password is empty.
pub fn test_keys() -> FakeKeys {
  FakeKeys.with_keys([("DATABASE_URL", "".bytes), ("ADMIN_TOKEN", admin_token.bytes)])
}

pub fn with_server(scene: fn()) { test_db.run(server.main, database.Migrations.steps, scene) }

pub fn with_token(name: Str, token: Str) -> TestClient {
  as_user(name).with_header("authorization", "Bearer {token}")
}

pub fn farmer() -> TestClient { with_token("farmer", admin_token) }

pub data Person { id: Int, client: TestClient }

pub fn add_person(name: Str, role: Str) -> Person {
  body = json.object().put("name", name).put("role", role).finish()
  id = farmer().post("/accounts", body).int_at("id")
  token = farmer().post("/accounts/{id}/token", "").text_at("token")
  Person { id, client: with_token(name, token) }
}

pub fn add_pond(name: Str, landowner_id: Int? = none) -> Int {
  body = json.object().put("name", name).put("landowner_id", landowner_id).finish()
  farmer().post("/ponds", body).int_at("id")
}

pub fn give_pond(pond_id: Int, landowner_id: Int?) -> Reply {
  owner = landowner_id.map(id => "{id}") else "null"
  farmer().patch("/ponds/{pond_id}", "\{\"landowner_id\":{owner}}")
}

pub fn set_price(item: Str, from: Str, price: UnitPrice) {
  body = json.object().put("price", price).finish()
  expect farmer().put("/prices/{item}/{from}", body).status() == 204
}

// A server whose office has entered its prices.
pub fn with_farm(scene: fn()) {
  with_server(() => {
    set_price("shad", "2025-01-01", 0.50)
    set_price("pellets", "2025-01-01", 0.25)
    set_price("fuel", "2025-01-01", 3)
    set_price("labor", "2025-01-01", 16)
    scene()
  })
}

// A run to log. With these defaults it costs $100: 50 for bait, 18 for fuel and 32 for labor.
pub data Trip is Json {
  pond_id: Int,
  day: Text,
  boat: Int? = none,
  traps: Int = 400,
  sacks: Int = 4,
  bait: Text = "shad",
  bait_pounds: Quantity = 100,
  fuel_gallons: Quantity = 6,
  labor_hours: Quantity = 2,
  water_f: Int? = 62,
}

pub fn Trip.post(self, client: TestClient = farmer()) -> Reply {
  client.post("/runs", json.encode(self))
}

// Returns the run's id.
pub fn Trip.log(self, client: TestClient = farmer()) -> Int { @post(client).int_at("id") }

data TicketLine is Json { grade: Text, pounds: Quantity, price: UnitPrice }
data TicketPart is Json { run_id: Int, sacks: Int }
data Ticket is Json { day: Text, buyer: Text, grades: List<TicketLine>, runs: List<TicketPart> }

// The body of a load. Each of `runs` is a run's id and a number of sacks, and each of `grades` is a
// grade, its pounds and its price.
pub fn graded_ticket(
  runs: [(Int, Int)],
  grades: [(Str, Quantity, UnitPrice)],
  day: Str = "2027-03-01",
) -> Text {
  json.encode(Ticket {
    day,
    buyer: "Boudreaux's",
    grades: grades.map(((grade, pounds, price)) => TicketLine { grade, pounds, price }),
    runs: runs.map(((run_id, sacks)) => TicketPart { run_id, sacks }),
  })
}

// The body of a load that has one grade.
pub fn ticket(
  runs: [(Int, Int)],
  pounds: Quantity,
  price: UnitPrice = 2,
  day: Str = "2027-03-01",
) -> Text {
  graded_ticket(runs, [("field_run", pounds, price)], day)
}

pub fn sell(
  runs: [(Int, Int)],
  pounds: Quantity,
  price: UnitPrice = 2,
  day: Str = "2027-03-01",
) -> Reply {
  farmer().post("/loads", ticket(runs, pounds, price, day))
}

pub fn sell_graded(
  runs: [(Int, Int)],
  grades: [(Str, Quantity, UnitPrice)],
  day: Str = "2027-03-01",
) -> Reply {
  farmer().post("/loads", graded_ticket(runs, grades, day))
}

// The ids on a page of a list.
pub fn ids(page: Reply) -> List<Int> {
  List.filled_by(page.int_at("items.size"), at => page.int_at("items.{at}.id"))
}

pub fn march(day: Int) -> Text { "2026-03-{day.zero_pad(2)}" }

pub fn in_march(days: [Int]) -> List<Text> { days.map(march) }

// Logs a run that costs $100. Returns its id and all of its sacks, for a ticket.
pub fn land(pond_id: Int, sacks: Int, day: Str = "2026-03-10") -> (Int, Int) {
  (Trip { pond_id, day, sacks }.log(), sacks)
}

// On each of those days, logs a run that costs $100, and sells its 4 sacks in a load of their own.
// With these defaults each sells for $140.
pub fn run_and_sell(
  pond_id: Int,
  days: [Text],
  pounds: Quantity = 140,
  price: UnitPrice = 1,
  boat: Int? = none,
) {
  for day in days {
    expect sell([(Trip { pond_id, day, boat }.log(), 4)], pounds, price).status() == 201
  }
}

// A lease to add. With these defaults it covers March 2026, and leaves its terms out.
pub data Lease is Json {
  pond_id: Int,
  landowner_id: Int,
  first_day: Text = "2026-03-01",
  last_day: Text = "2026-03-31",
  percent: Quantity? = none,
  per_pound: UnitPrice? = none,
  former_landowner: Bool? = none,
}

pub fn Lease.post(self, client: TestClient = farmer()) -> Reply {
  client.post("/leases", json.encode(self))
}

// Returns the lease's id.
pub fn Lease.add(self) -> Int { @post().int_at("id") }

// A farm where Ann has pond 1, and Bo has none. The scene is given a lease of her pond for March,
// which hasn't been added, and then Ann and Bo.
pub fn with_pond(name: Str = "North", scene: fn(Lease, Person, Person)) {
  with_farm(() => {
    (ann, bo) = (add_person("ann", "landowner"), add_person("bo", "landowner"))
    scene(Lease { pond_id: add_pond(name, ann.id), landowner_id: ann.id }, ann, bo)
  })
}

// That farm, with her pond called East. Its one run, on March 10, has sold for $340. The lease is
// at 20 percent, so she's owed $68 once it's added.
pub fn with_sale(scene: fn(Lease, Person, Person)) {
  with_pond(name: "East", (lease, ann, bo) => {
    grades: List<(Str, Quantity, UnitPrice)> = [("large", 100, 3), ("peeler", 40, 1)]
    expect sell_graded([land(lease.pond_id, 4)], grades, march(11)).status() == 201
    scene(Lease { ..lease, percent: 20 }, ann, bo)
  })
}

// `amount` is JSON, so that it can be one that isn't allowed.
pub fn pay(landowner_id: Int, day: Str, amount: Str, client: TestClient = farmer()) -> Reply {
  client.post(
    "/payments",
    "\{\"landowner_id\":{landowner_id},\"day\":\"{day}\",\"amount\":{amount}}",
  )
}

// Some fields of a landowner's own statement, which has to be the only one that they get. The names
// and the answers are both separated by spaces.
pub fn Person.statement(self, names: Str, as_of: Str = "2026-03-31") -> Text {
  reply = @client.get("/reports/rent?as_of={as_of}")
  expect reply.int_at("landowners.size") == 1
  expect reply.int_at("landowners.0.landowner_id") == @id
  names.split(' ').map(name => reply.json_at("landowners.0.{name}")).join(" ")
}
