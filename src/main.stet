// A service that balances apartment buildings' water, to narrow down where it's being lost. Any
// number of copies can share the database. NOTES.md lists the rules that must always hold.

import cores
import keys
import settings
import system
import server/config
import server/db { Db, Tx }
import server/http
import ./access
import ./billing
import ./buildings
import ./database
import ./layout
import ./pipe_entries
import ./reports
import ./shutoff_entries
import ./tank_entries

fn add_routes(edit router: http.Router<Text>) {
  buildings.add_routes(edit router)
  layout.add_routes(edit router)
  tank_entries.add_routes(edit router)
  pipe_entries.add_routes(edit router)
  shutoff_entries.add_routes(edit router)
  reports.add_routes(edit router)
  billing.add_routes(edit router)
  router.health("/healthz", () => true)
}

// HOSTS lists the names that the server answers to, and DATABASE_URL names the database.
fn main() {
  system.private_file_modes()  // so that this machine's other users can't read what it saves
  host = settings.host("HOST") else "127.0.0.1"
  port = settings.port("PORT") else 8080
  installer_token =
    Keys.get("INSTALLER_TOKEN") else fail config.invalid("INSTALLER_TOKEN", "it isn't set")
  if not keys.has_min_size(installer_token, 16) {
    fail config.invalid("INSTALLER_TOKEN", "it's under 16 bytes, so it could be guessed")
  }

  http_config = http.Config { max_body: 65_536, staff_role: access.installer_role }

  // Check the settings first, since a migration can't be undone.
  http_config.validate(host)

  // Transactions behave as if they ran one at a time, across all copies of the server. So what a
  // handler has checked is still true when it commits.
  var opened = db.open_from_settings(db.all_serializable())
  opened.migrate<database.Migrations>()

  // Up to four cores serve requests. They share what's created above, and the database's
  // connections.
  cores.each(config.core_count(port), _ => {
    with Db = opened {
      http.serve(
        host,
        port,
        http_config,
        request => access.sign_in(request, installer_token),
        http.json_errors,
        add_routes,
      )
    }
  })
}
