// Assembles engineers' change posts into notes for each client's own upgrade. NOTES.md lists the
// rules that must always hold, and README.md says what checks each of them.

import cores
import settings
import system
import server/auth
import server/config
import server/http
import server/members
import server/private_rows
import server/saved_state
import ./access
import ./accounts
import ./acknowledgments
import ./administrators
import ./answers
import ./changes
import ./clients
import ./engineers
import ./modules
import ./notes
import ./owners
import ./questions
import ./releases
import ./state { database, engineer_role }
import ./targets
import ./upgrades

// Nothing calls these two. They're imported so that their claims are proved.
import ./preview_proof
import ./privacy

// A client's rows can only be read through these functions, which say whom they let in.
claim never uses private_rows.read_as except [
  access.viewer_for,
  access.administrator_for,
  access.Notebook.read_question,
  access.whole_question,
]

fn add_routes(edit router: http.Router<Text>) {
  accounts.add_routes(edit router)
  modules.add_routes(edit router)
  engineers.add_routes(edit router)
  releases.add_routes(edit router)
  changes.add_routes(edit router)
  clients.add_routes(edit router)
  upgrades.add_routes(edit router)
  administrators.add_routes(edit router)
  notes.add_routes(edit router)
  targets.add_routes(edit router)
  acknowledgments.add_routes(edit router)
  questions.add_routes(edit router)
  answers.add_routes(edit router)
  router.health("/healthz", () => true)
}

fn sign_in(request: http.SignInRequest) -> auth.SignIn<Text> {
  members.identify_caller(request, database.members())
}

pub fn main() {
  system.private_file_modes()  // so that this machine's other users can't read what it saves
  host = settings.host("HOST") else "127.0.0.1"
  port = settings.port("PORT") else 8080
  http_config = http.Config { max_body: 1 << 20, staff_role: engineer_role }

  // Check the settings first, since opening the data may upgrade it, and that can't be undone.
  http_config.validate(host)
  with saved_state.Store = database.open() {
    owners.settle()
    cores.each(config.core_count(port), _ => {
      http.serve(
        host,
        port,
        http_config,
        sign_in,
        http.coded_errors,
        add_routes,
        store: database.upkeep(),
      )
    })
  }
}
