// Shows a family what canceling a subscription would really save. NOTES.md has the rules that must
// always hold, and README.md says what checks each. Any number of copies can share the database.

import cores
import settings
import system
import server/config
import server/db { Db }
import server/http
import ./access { Bearer }
import ./clearing_route
import ./contracts
import ./database
import ./discounts
import ./families
import ./marks
import ./perks
import ./savings

fn add_routes(edit router: http.Router<Bearer>, opened: db.Database) {
  from opened

  families.add_routes(edit router)
  contracts.add_routes(edit router)
  clearing_route.add_routes(edit router)
  perks.add_routes(edit router)
  discounts.add_routes(edit router)
  marks.add_routes(edit router)
  savings.add_routes(edit router)
  router.health("/healthz", () => database.is_reachable(opened))
}

// HOSTS lists the names that the server answers to, and DATABASE_URL names the database.
fn main() {
  system.private_file_modes()
  host = settings.host("HOST") else "127.0.0.1"
  port = settings.port("PORT") else 8080
  http_config = http.Config { max_body: 65_536 }

  // Check the settings first, since a migration can't be undone.
  http_config.validate(host)

  // Transactions behave as if they ran one at a time, across all copies of the server. So what a
  // handler has checked is still true when it commits.
  var opened = db.open_from_settings(db.all_serializable())
  opened.migrate<database.Migrations>()

  cores.each(config.core_count(port), _ => {
    with Db = opened {
      http.serve(
        host,
        port,
        http_config,
        request => access.sign_in(request),
        http.json_errors,
        router => add_routes(edit router, opened),
      )
    }
  })
}
