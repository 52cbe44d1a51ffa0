// Seeds the events of a track meet into heats and lanes. NOTES.md has the rules that must always
// hold, and README.md says what's proved. Any number of copies can share the database.
import cores
import settings
import system
import server/account
import server/config
import server/db { Db }
import server/http
import server/session { Sessions }
import server/session_sql
import ./access { Role }
import ./accounts
import ./advancing
import ./athletes
import ./clubs
import ./database
import ./entries
import ./events
import ./meets
import ./privacy
import ./results
import ./sheets
import ./starters

fn add_routes(edit router: http.Router<Text>) {
  accounts.add_routes(edit router)
  clubs.add_routes(edit router)
  athletes.add_routes(edit router)
  meets.add_routes(edit router)
  entries.add_routes(edit router)
  events.add_routes(edit router)
  starters.add_routes(edit router)
  results.add_routes(edit router)
  advancing.add_routes(edit router)
  sheets.add_routes(edit router)
  router.health("/healthz", () => true)
}

// HOSTS lists the names that the server answers to, and DATABASE_URL names the database.
pub fn main() {
  system.private_file_modes()  // so that this machine's other users can't read what it saves
  host = settings.host("HOST") else "127.0.0.1"
  port = settings.port("PORT") else 8080
  http_config = http.Config { max_body: 65_536, staff_role: Int(Role.secretary) }

  // Check the settings first, since a migration can't be undone.
  http_config.validate(host)
  account.reserve_hash_memory()
  session.bearer_only()

  // Many coaches change one event at once, and serializable transactions would keep undoing each
  // other. So they wait their turn instead, and each rule that spans rows has to take a lock.
  var opened = db.open_from_settings(db.all_read_committed())
  opened.migrate<database.Migrations>()
  with Db = opened { accounts.set_up_secretary() }

  cores.each(config.core_count(port), _ => {
    with Db = opened, Sessions = session_sql.in_db() {
      http.serve(host, port, http_config, accounts.identify, http.json_errors, add_routes)
    }
  })
}
