// The reports. Each is worked out from the runs as they now are, so a correction shows at once, and
// each covers only the ponds that its caller may see.
import sql
import server/db { Page }
import server/http
import server/owned
import server/verbs { Verbs }
import ./access { Reader }
import ./outcomes { Facts, Outcome }

pub fn add_routes(edit router: http.Router<Text>) { router.read("GET /reports/runs", report_runs) }

data OnePond is http.Query { pond_id: Int? = none }

fn report_runs(reader: Reader, query: OnePond, paging: owned.Wanted<100>) -> Page<Outcome> {
  page = db.page<Facts>(facts(reader, query.pond_id), "day desc, id desc", paging.page())
  Page { items: page.items.map(outcomes.outcome_of), next: page.next }
}

fn facts(reader: Reader, pond_id: Int?) -> sql.Rows<Facts> {
  rows = access.run_facts(reader)
  if pond_id is some(id) { rows.where("pond_id = {id}") } else { rows }
}
