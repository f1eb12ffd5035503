// Patterns for Your Yarn: an HTTP service that matches knitters' leftover yarn to a designer's
// patterns. Any number of copies can share the database. NOTES.md lists the rules that must hold.

import cores
import keys
import settings
import system
import server/config
import server/db { Db }
import server/http
import server/kept_replies
import ./access { Login, Role }
import ./catalog
import ./database
import ./knitters
import ./matches
import ./matching
import ./projects
import ./stash/lots
import ./stash/swatches
import ./stash/yarns
import ./yarn

// No route matches a stash that has a yarn in it twice, which could then go to two colors.
claim before matching.match_sizes(_, yarns, _, _) { yarn.are_distinct(yarns) }

fn add_routes(edit router: http.Router<Login>) {
  knitters.add_routes(edit router)
  catalog.add_routes(edit router)
  yarns.add_routes(edit router)
  lots.add_routes(edit router)
  swatches.add_routes(edit router)
  matches.add_routes(edit router)
  projects.add_routes(edit router)
  kept_replies.delete_when_expired(edit router)
  router.health("/healthz", () => true)
}

// HOSTS lists the names that the server answers to, and DATABASE_URL names the database.
fn main() {
  system.private_file_modes()  // so that this machine's other users can't read what it saves
  host = settings.host("HOST") else "127.0.0.1"
  port = settings.port("PORT") else 8080
  designer_token =
    Keys.get("DESIGNER_TOKEN") else fail config.invalid("DESIGNER_TOKEN", "it isn't set")
  if not keys.has_min_size(designer_token, 16) {
    fail config.invalid("DESIGNER_TOKEN", "it's under 16 bytes, so it could be guessed")
  }

  // A report's address can have a choice for each of 24 colors, whose names take up to 1,200 bytes
  // each in a URL, and then 500 yarns' ids.
  http_config = http.Config {
    max_body: 65_536,
    max_path_bytes: 49_152,
    max_header_bytes: 65_536,
    staff_role: Int(Role.designer),
  }

  // Check the settings first, since a migration can't be undone.
  http_config.validate(host)

  // Transactions behave as if they ran one at a time, across all copies of the server. So what a
  // handler has checked is still true when it commits.
  var opened = db.open_from_settings(db.all_serializable())
  opened.migrate<database.Migrations>()

  // Up to four cores serve requests. They share what's created above, and the database's
  // connections. Each has its own copy of anything that's created inside this call.
  cores.each(config.core_count(port), _ => {
    with Db = opened {
      http.serve(
        host,
        port,
        http_config,
        request => access.sign_in(request, designer_token),
        http.json_errors,
        add_routes,
      )
    }
  })
}
