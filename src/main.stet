// Election Night Totals adds up polling stations' results, and says when the outstanding stations
// can no longer change the outcome. NOTES.md lists the rules that must always hold.

import cores
import settings
import system
import server/auth
import server/config
import server/http
import server/members
import server/saved_state
import ./access { Role }
import ./accounts
import ./counting
import ./privacy
import ./results
import ./setup
import ./startup
import ./state { database }
import ./stations
import ./worklists

fn add_routes(edit router: http.Router<Text>) {
  accounts.add_routes(edit router)
  setup.add_routes(edit router)
  counting.add_routes(edit router)
  stations.add_routes(edit router)
  worklists.add_routes(edit router)
  results.add_routes(edit router)
  router.health("/healthz", () => true)
}

fn sign_in(request: http.SignInRequest) -> auth.SignIn<Text> {
  members.identify_caller(request, database.members())
}

fn main() {
  system.private_file_modes()  // so that this machine's other users can't read what it saves
  host = settings.host("HOST") else "127.0.0.1"
  port = settings.port("PORT") else 8080
  http_config = http.Config { max_body: 65_536, staff_role: Role.administrator.rank }

  // Check the settings first, since opening the data may upgrade it, and that can't be undone.
  http_config.validate(host)
  with saved_state.Store = database.open(state.store_options) {
    startup.appoint_administrator()
    state.upgrade_older_data()
    cores.each(config.core_count(port), _ => {
      http.serve(
        host,
        port,
        http_config,
        sign_in,
        http.coded_errors,
        add_routes,
        store: database.upkeep(),
      )
    })
  }
}
