// Which Ponds Are Paying: an HTTP service for one crawfish farm. Any number of copies can share the
// database. NOTES.md lists the rules that must always hold, and README.md says what's proved.

import cores
import keys
import semaphore
import settings
import system
import server/config
import server/db { Db }
import server/http
import server/slots
import ./accounts
import ./database
import ./outcomes { Facts }
import ./ponds
import ./prices
import ./runs
import ./loads
import ./leases
import ./ledger
import ./payments
import ./reports
import ./turns { PaymentLine }

// Only so many reports at once may read runs in bulk, since each holds a connection for seconds.
claim before db.Tx.all<Facts>(_, _) inside slots.run_when_free { true }
claim before ledger.statement(_, _, _, _) inside slots.run_when_free { true }

// Every list and report holds a turn, however quick it usually is.
claim before db.page(_, _, _) inside slots.run_when_free { true }
claim before db.snapshot(_, _) inside slots.run_when_free, semaphore.with_permit { true }

// So does whatever works out what a landowner is owed.
claim before ledger.owed(_, _, _) inside semaphore.with_permit { true }

// No payment is saved unless its own request read what that landowner is owed, found that it's
// enough, and then found no payment to them that it hadn't counted.
claim before payments.save(_, _, saved) inside payments.add_payment {
  any ledger.owed(_, _, id) returned owed {
    id == saved.landowner_id
      and saved.amount <= owed.amount
      and any ledger.is_paid_since(_, _, asked) returned false { asked == owed }
  }
}

fn add_routes(edit router: http.Router<Text>) {
  accounts.add_routes(edit router)
  ponds.add_routes(edit router)
  prices.add_routes(edit router)
  runs.add_routes(edit router)
  loads.add_routes(edit router)
  leases.add_routes(edit router)
  payments.add_routes(edit router)
  reports.add_routes(edit router)
  router.health("/healthz", () => true)
}

// HOSTS lists the names that the server answers to, and DATABASE_URL names the database.
pub fn main() {
  system.private_file_modes()  // so that this machine's other users can't read what it saves
  host = settings.host("HOST") else "127.0.0.1"
  port = settings.port("PORT") else 8080
  admin_token = Keys.get("ADMIN_TOKEN") else fail config.invalid("ADMIN_TOKEN", "it isn't set")
  if not keys.has_min_size(admin_token, 16) {
    fail config.invalid("ADMIN_TOKEN", "it's under 16 bytes, so it could be guessed")
  }

  http_config = http.Config { max_body: 65_536 }

  // Check the settings first, since a migration can't be undone.
  http_config.validate(host)

  // Transactions behave as if they ran one at a time, across all copies of the server. So what a
  // handler has checked is still true when it commits.
  var opened = db.open_from_settings(db.all_serializable())
  opened.migrate<database.Migrations>()

  // All cores share the one line.
  with PaymentLine = semaphore.Semaphore.new(1) {
    cores.each(config.core_count(port), _ => {
      with Db = opened {
        http.serve(
          host,
          port,
          http_config,
          request => accounts.sign_in(request, admin_token),
          http.json_errors,
          add_routes,
        )
      }
    })
  }
}
