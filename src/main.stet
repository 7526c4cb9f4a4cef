// Voices for a Serial splits serial fiction into recording jobs for voice actors. NOTES.md lists
// the rules that must always hold, and README.md says what keeps each of them.

import cores
import settings
import system
import server/auth
import server/config
import server/http
import server/members
import server/saved_state
import ./accepting
import ./accounts
import ./casting
import ./episodes
import ./jobs
import ./judging
import ./privacy
import ./publishing
import ./reporting
import ./serials
import ./state { admin_role, database, editor_role }

fn add_routes(edit router: http.Router<Text>) {
  accounts.add_routes(edit router)
  serials.add_routes(edit router)
  episodes.add_routes(edit router)
  casting.add_routes(edit router)
  reporting.add_routes(edit router)
  judging.add_routes(edit router)
  accepting.add_routes(edit router)
  jobs.add_routes(edit router)
  publishing.add_routes(edit router)
  router.health("/healthz", () => true)
}

fn sign_in(request: http.SignInRequest) -> auth.SignIn<Text> {
  members.identify_caller(request, database.members())
}

fn main() {
  system.private_file_modes()  // so that this machine's other users can't read what it saves
  host = settings.host("HOST") else "127.0.0.1"
  port = settings.port("PORT") else 8080
  http_config = http.Config { max_body: 65_536, staff_role: editor_role }

  // Accepting an episode rewrites its lines' takes in one change, and 50 of each can take 135 MB.
  store_options = saved_state.Options { max_change_bytes: 256 << 20 }

  // Check the settings first, since opening the data may upgrade it, and that can't be undone.
  http_config.validate(host)
  with saved_state.Store = database.open(store_options) {
    members.add_admin_from_env("ADMIN_NAME", "ADMIN_PASSWORD", database, role: admin_role)
    cores.each(config.core_count(port), _ => {
      http.serve(
        host,
        port,
        http_config,
        sign_in,
        http.coded_errors,
        add_routes,
        store: database.upkeep(),
      )
    })
  }
}
