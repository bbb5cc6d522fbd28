// An orchestra library's queue of bowings to copy. NOTES.md lists the rules that must always hold,
// and README.md says how each of them is checked.

import cores
import settings
import system
import server/auth
import server/config
import server/http
import server/members
import server/saved_state
import ./accounts
import ./bowings
import ./copies
import ./editions
import ./founding
import ./jobs
import ./orchestras
import ./pending
import ./pieces
import ./queue
import ./state { database }
import ./strict

fn add_routes(edit router: http.Router<Text>) {
  accounts.add_routes(edit router)
  orchestras.add_routes(edit router)
  pieces.add_routes(edit router)
  bowings.add_routes(edit router)
  pending.add_routes(edit router)
  editions.add_routes(edit router)
  copies.add_routes(edit router)
  jobs.add_routes(edit router)
  queue.add_routes(edit router)
  router.health("/healthz", () => true)
}

fn sign_in(request: http.SignInRequest) -> auth.SignIn<Text> {
  members.identify_caller(request, database.members())
}

// HOSTS lists the names that the server answers to, and DATA is the folder for its data. If
// FOUNDING_KEY is set, it takes that to found an orchestra.
fn main() {
  system.private_file_modes()  // so that this machine's other users can't read what it saves
  host = settings.host("HOST") else "127.0.0.1"
  port = settings.port("PORT") else 8080
  founding_key = founding.read_key()
  http_config = http.Config { max_body: 65_536 }

  // Check the settings first, since opening the data may upgrade it, and that can't be undone.
  http_config.validate(host)
  with saved_state.Store = database.open(), settings.Given = settings.give(founding_key) {
    cores.each(config.core_count(port), _ => {
      http.serve(
        host,
        port,
        http_config,
        sign_in,
        http.coded_errors,
        add_routes,
        store: database.upkeep(),
        order: strict.NoQueryOnWrites {},
      )
    })
  }
}
