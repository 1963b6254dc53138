// The Interrupt Storm Quarantine Desk. NOTES.md lists the rules that must always hold, and
// README.md says what's proved and what's only tested.

import cores
import settings
import system
import server/auth
import server/config
import server/http
import server/mail
import server/members
import server/saved_state
import ./accounts
import ./agent_keys
import ./board
import ./controls
import ./health { Health }
import ./hosts
import ./passwords
import ./people
import ./reports
import ./state { database, lead_role }

fn add_routes(edit router: http.Router<Text>) {
  accounts.add_routes(edit router)
  passwords.add_routes(edit router)
  people.add_routes(edit router)
  hosts.add_routes(edit router)
  agent_keys.add_routes(edit router)
  reports.add_routes(edit router)
  board.add_routes(edit router)
  controls.add_routes(edit router)
  health.add_routes(edit router)
}

fn sign_in(request: http.SignInRequest) -> auth.SignIn<Text> {
  members.identify_caller(request, database.members())
}

pub fn main() {
  system.private_file_modes()  // so that this machine's other users can't read what it saves
  host = settings.host("HOST") else "127.0.0.1"
  port = settings.port("PORT") else 8080
  http_config = http.Config {
    max_body: 65_536,
    staff_role: lead_role,
    logged_params: ["id", "host", "line"],
  }

  // Check the settings first, since opening the data may upgrade it, and that can't be undone.
  http_config.validate(host)
  letterhead = passwords.read_letterhead()
  _ = passwords.open_relay()
  store_options = saved_state.Options { members: members.Options { names: :emails } }
  with saved_state.Store = database.open(store_options), Health = health.Monitor() {
    members.add_admin_from_env("LEAD_EMAIL", "LEAD_PASSWORD", database, role: lead_role)
    cores.each(config.core_count(port), _ => {
      with mail.Transport = passwords.open_relay(), settings.Given = settings.give(letterhead) {
        http.serve(
          host,
          port,
          http_config,
          sign_in,
          health.answer_failure,
          add_routes,
          store: database.upkeep(),
        )
      }
    })
  }
}
