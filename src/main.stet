// Drain Callback Report: finds the drain visits that repeated a failed fix, and compares crews. Any
// number of copies can share the database. NOTES.md lists the rules that must always hold.

import cores
import keys
import settings
import system
import server/config
import server/db { Db }
import server/http
import ./access
import ./accounts
import ./advice
import ./calls
import ./chronic
import ./comparison
import ./crews
import ./database
import ./episodes
import ./facts
import ./properties
import ./rates
import ./repairs
import ./visits

fn add_routes(edit router: http.Router<access.Identity>) {
  crews.add_routes(edit router)
  accounts.add_routes(edit router)
  properties.add_routes(edit router)
  calls.add_routes(edit router)
  visits.add_routes(edit router)
  episodes.add_routes(edit router)
  repairs.add_routes(edit router)
  advice.add_routes(edit router)

  // A report reads every visit. Without a time limit of its own, it would be stopped after 250 ms
  // of CPU time whenever its core was busy.
  router.with(http.Options { time_limit: 60s }, reports => {
    rates.add_routes(edit reports)
    comparison.add_routes(edit reports)
    chronic.add_routes(edit reports)
  })

  router.health("/healthz", () => true)
}

// HOSTS lists the names that the server answers to, and DATABASE_URL names the database.
pub fn main() {
  system.private_file_modes()  // so that this machine's other users can't read what it saves
  host = settings.host("HOST") else "127.0.0.1"
  port = settings.port("PORT") else 8080
  owner_token = Keys.get("OWNER_TOKEN") else fail config.invalid("OWNER_TOKEN", "it isn't set")
  if not keys.has_min_size(owner_token, 16) {
    fail config.invalid("OWNER_TOKEN", "it's under 16 bytes, so it could be guessed")
  }

  guarantee_days = settings.int("GUARANTEE_DAYS", 1, facts.max_guarantee_days) else 30
  http_config = http.Config { max_body: 65_536, staff_role: access.office_rank }

  // Check the settings first, since a migration can't be undone.
  http_config.validate(host)

  // Transactions behave as if they ran one at a time, across all copies of the server. So what a
  // handler has checked is still true when it commits.
  var opened = db.open_from_settings(db.all_serializable())
  opened.migrate<database.Migrations>()

  // Up to four cores serve requests. They share what's created above, and the database's
  // connections. Each has its own copy of anything that's created inside this call.
  cores.each(config.core_count(port), _ => {
    with Db = opened, settings.Given = settings.give(visits.Terms { guarantee_days }) {
      http.serve(
        host,
        port,
        http_config,
        request => access.sign_in(request, owner_token),
        http.json_errors,
        add_routes,
      )
    }
  })
}
