// Measures support response times across offices whose calendars are a day apart. NOTES.md lists
// the rules that must always hold, and README.md describes the API.

import cores
import settings
import system
import server/config
import server/http
import server/saved_state
import ./access { Callers, manager_role }
import ./calendar_routes
import ./http_limits { max_body }
import ./report_routes
import ./state { database }
import ./target_routes
import ./ticket_routes

fn add_routes(edit router: http.Router<Text>) {
  // A stranger can only ask whether the server is up, and only a manager can ask for a report.
  claim before http.Router.adds(_, route, _) {
    route.entry is :credential | :staff or route.text == "GET /healthz"
  }

  claim before http.Router.adds(_, route, _) {
    if route.text.starts_with("GET /reports/") { route.entry is :staff }
  }

  calendar_routes.add_routes(edit router)
  target_routes.add_routes(edit router)
  ticket_routes.add_routes(edit router)
  report_routes.add_routes(edit router)
  router.health("/healthz", () => true)
}

fn main() {
  system.private_file_modes()  // so that this machine's other users can't read what it saves
  host = settings.host("HOST") else "127.0.0.1"
  port = settings.port("PORT") else 8080
  callers = Callers.from_settings()
  http_config = http.Config { max_body, staff_role: manager_role }

  // A desk isn't limited in how much it posts, and an import may have a key for each post.
  store_options = saved_state.Options { max_idempotency_keys_per_caller: system.no_limit }

  // Check the settings first, since opening the data may upgrade it, and that can't be undone.
  http_config.validate(host)
  with saved_state.Store = database.open(store_options) {
    cores.each(config.core_count(port), _ => {
      http.serve(
        host,
        port,
        http_config,
        request => callers.sign_in(request),
        http.coded_errors,
        add_routes,
        store: database.upkeep(),
      )
    })
  }
}
