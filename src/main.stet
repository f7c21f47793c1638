// Saved Home Searches: an HTTP service on Postgres that tells buyers when a listing enters or
// leaves the results of their saved searches. Any number of copies can share the database.
//
// NOTES.md lists the rules that must always hold.

import cores
import keys
import settings
import system
import server/config
import server/db { Db }
import server/http
import ./access { Identity, Role }
import ./accounts
import ./alerts
import ./audience
import ./database
import ./inbox
import ./listings
import ./marks
import ./prices
import ./publishing
import ./results
import ./searches

// No route writes a listing without announcing it, or announces a change that it didn't make.
claim never uses access.listings_to_change except [publishing.add, publishing.revise]
claim never uses audience.announce except [publishing.add, publishing.revise]

// That reply is proved to hide budgets, so no other may be made from a count.
claim never uses audience.count_buyers_gained except [listings.show_reach]

fn add_routes(edit router: http.Router<Identity>) {
  accounts.add_routes(edit router)
  listings.add_routes(edit router)
  searches.add_routes(edit router)
  results.add_routes(edit router)
  inbox.add_routes(edit router)
  marks.add_routes(edit router)
  alerts.add_routes(edit router)
  prices.add_routes(edit router)
  router.health("/healthz", () => true)
}

// HOSTS lists the names that the server answers to, and DATABASE_URL names the database.
fn main() {
  system.private_file_modes()  // so that this machine's other users can't read what it saves
  host = settings.host("HOST") else "127.0.0.1"
  port = settings.port("PORT") else 8080
  admin_token = Keys.get("ADMIN_TOKEN") else fail config.invalid("ADMIN_TOKEN", "it isn't set")
  if not keys.has_min_size(admin_token, 16) {
    fail config.invalid("ADMIN_TOKEN", "it's under 16 bytes, so it could be guessed")
  }

  http_config = http.Config { max_body: 65_536, staff_role: Int(Role.admin) }

  // Check the settings first, since a migration can't be undone.
  http_config.validate(host)

  // Writers wait for `access.take_turn`, and then have to see what the last one committed. A
  // serializable transaction would keep the snapshot that it took before it waited.
  var opened = db.open_from_settings(db.all_read_committed())
  opened.migrate<database.Migrations>()

  // The cores share what's created above, and the database's connections.
  cores.each(config.core_count(port), _ => {
    with Db = opened {
      http.serve(
        host,
        port,
        http_config,
        request => access.sign_in(request, admin_token),
        http.json_errors,
        add_routes,
      )
    }
  })
}
