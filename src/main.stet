// A service where sighted helpers transcribe diagrams, and a blind colleague explores the outline.
// NOTES.md lists what must always hold, and README.md says what checks each of those rules.

import cores
import settings
import system
import server/auth
import server/config
import server/http
import server/members
import server/private_rows
import server/saved_state
import ./access
import ./accounts
import ./asking
import ./checking
import ./describing
import ./independence
import ./review
import ./state { database }
import ./upgrade

// No route can read a stored description except on the terms of `access.descriptions`.
claim never uses private_rows.read_as except [access.descriptions]

// Nor can one hand out a question except in the order that `give_question` does.
claim never uses review.Review.hand_out except [checking.give_question]

fn add_routes(edit router: http.Router<Text>) {
  accounts.add_routes(edit router)

  // The largest descriptions take about 150 ms to combine, which is too near the usual 250 ms.
  router.with(http.Options { cpu: 1s }, group => {
    asking.add_routes(edit group)
    describing.add_routes(edit group)
    checking.add_routes(edit group)
  })

  router.health("/healthz", () => true)
}

fn sign_in(request: http.SignInRequest) -> auth.SignIn<Text> {
  members.identify_caller(request, database.members())
}

// HOSTS lists the names that the server answers to, and DATA is the folder for its data.
fn main() {
  system.private_file_modes()  // so that this machine's other users can't read what it saves
  host = settings.host("HOST") else "127.0.0.1"
  port = settings.port("PORT") else 8080

  http_config = http.Config {
    max_body: 65_536,
    logged_params: ["id"],  // The log shows each write's :id, so it mustn't be a secret.
  }

  // Check the settings first, since opening the data may upgrade it, and that can't be undone.
  http_config.validate(host)
  with saved_state.Store = database.open() {
    // She can read her outlines even if the disk is full, and the next start tries again.
    upgrade.recount_stale_backlogs() catch e { Log.line("couldn't correct the queue: {e}") }

    // Up to four cores serve requests. They share what's provided above, and each has its own
    // copy of anything that's created inside this call.
    cores.each(config.core_count(port), _ => {
      http.serve(
        host,
        port,
        http_config,
        sign_in,
        http.coded_errors,
        add_routes,
        store: database.upkeep(),
      )
    })
  }
}
