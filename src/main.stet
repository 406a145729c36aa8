// A service that keeps a distant couple's photo frames in step. NOTES.md lists the rules that must
// always hold, and README.md says what makes sure of each.

import cores
import settings
import system
import server/auth
import server/config
import server/http
import server/members
import server/saved_state
import ./accounts
import ./clearing_up
import ./couples
import ./frames
import ./join_code
import ./pictures
import ./privacy
import ./refusal
import ./state { database, store_options }
import ./uploads

fn add_routes(edit router: http.Router<Text>) {
  accounts.add_routes(edit router)
  couples.add_routes(edit router)
  pictures.add_routes(edit router)
  uploads.add_routes(edit router)
  frames.add_routes(edit router)
  clearing_up.add_jobs(edit router)
  router.health("/healthz", () => true)
}

fn sign_in(request: http.SignInRequest) -> auth.SignIn<Text> {
  members.identify_caller(request, database.members())
}

// HOSTS lists the names that the server answers to, and DATA is the folder for its data.
fn main() {
  system.private_file_modes()  // so that this machine's other users can't read what it saves
  host = settings.host("HOST") else "127.0.0.1"
  port = settings.port("PORT") else 8080
  code = join_code.from_settings()

  http_config = http.Config { max_body: 65_536, logged_params: ["couple_id"] }

  // Check the settings first, since opening the data may upgrade it, and that can't be undone.
  http_config.validate(host)
  with settings.Given = settings.give(code), saved_state.Store = database.open(store_options) {
    cores.each(config.core_count(port), _ => {
      http.serve(
        host,
        port,
        http_config,
        sign_in,
        refusal.respond,
        add_routes,
        store: database.upkeep(),
      )
    })
  }
}
