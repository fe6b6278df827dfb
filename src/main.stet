// A service that lets an old codebase keep its compiler warnings while it refuses new ones.
// NOTES.md lists the rules that must always hold, and README.md says what checks each.

import cores
import settings
import system
import server/config
import server/http
import server/saved_state
import ./access
import ./base_routes
import ./change_routes
import ./contributor_routes
import ./module_routes
import ./platform_routes
import ./privacy
import ./review_routes
import ./state { database, maintainer_rank }
import ./token_routes

// A merge may rewrite the whole accepted list, keep all of the old one for the last base, and save
// each new warning again in its verdict. Retired platforms can make the old list any size, so only
// the limits on a request bound what it writes.
const store_options = saved_state.Options { max_change_bytes: system.no_limit }

fn add_routes(edit router: http.Router<Text>) {
  token_routes.add_routes(edit router)
  platform_routes.add_routes(edit router)
  module_routes.add_routes(edit router)
  base_routes.add_routes(edit router)
  change_routes.add_routes(edit router)
  review_routes.add_routes(edit router)
  contributor_routes.add_routes(edit router)
  router.health("/healthz", () => true)
}

fn main() {
  system.private_file_modes()
  host = settings.host("HOST") else "127.0.0.1"
  port = settings.port("PORT") else 8080
  maintainers = config.tokens_from_env("MAINTAINER_TOKENS")
  http_config = http.Config { max_body: 65_536, staff_role: maintainer_rank }

  // Check the settings first, since opening the data may upgrade it, and that can't be undone.
  http_config.validate(host)
  with saved_state.Store = database.open(store_options) {
    cores.each(config.core_count(port), _ => {
      http.serve(
        host,
        port,
        http_config,
        request => access.sign_in(maintainers, request),
        http.coded_errors,
        add_routes,
        store: database.upkeep(),
      )
    })
  }
}
