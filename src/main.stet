// A service that books an expatriate's trips against limits on the days spent in each country.
// NOTES.md lists what must always hold, and README.md says what checks each of those rules.

import cores
import settings
import system
import server/auth
import server/config
import server/http
import server/members
import server/private_rows
import server/saved_state
import ./access
import ./accounts
import ./client_routes
import ./count_routes
import ./privacy
import ./rule_routes
import ./state { database }
import ./trip_routes

// A client's rows are only read for someone who is on that file, or to check a change.
claim never uses private_rows.read_as except [
  access.viewer_for,
  access.writer_for,
  state.State.rules,
]

fn add_routes(edit router: http.Router<Text>) {
  accounts.add_routes(edit router)
  client_routes.add_routes(edit router)
  rule_routes.add_routes(edit router)
  trip_routes.add_routes(edit router)
  count_routes.add_routes(edit router)
  router.health("/healthz", () => true)
}

fn sign_in(request: http.SignInRequest) -> auth.SignIn<Text> {
  members.identify_caller(request, database.members())
}

fn main() {
  system.private_file_modes()  // so that this machine's other users can't read what it saves
  host = settings.host("HOST") else "127.0.0.1"
  port = settings.port("PORT") else 8080
  http_config = http.Config { max_body: 65_536, logged_params: ["client", "id"] }

  // Check the settings first, since opening the data may upgrade it, and that can't be undone.
  http_config.validate(host)
  with saved_state.Store = database.open() {
    cores.each(config.core_count(port), _ => {
      http.serve(
        host,
        port,
        http_config,
        sign_in,
        http.coded_errors,
        add_routes,
        store: database.upkeep(),
      )
    })
  }
}
