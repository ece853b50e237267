// A service that rolls a new standard configuration out to customized client sites. NOTES.md lists
// the rules that must always hold, and README.md says what checks each of them.

import cores
import settings
import system
import server/auth
import server/config
import server/http
import server/members
import server/private_rows
import server/saved_state
import ./access
import ./accounts
import ./approvals
import ./waves
import ./privacy
import ./rollouts
import ./sites
import ./standards
import ./state { database, engineer_role }

// A stored site can only be read through access.stet, and by the rules, which show it to nobody.
claim never uses private_rows.read_as except [access.read_site, state.State.rules]

fn add_routes(edit router: http.Router<Text>) {
  accounts.add_routes(edit router)
  standards.add_routes(edit router)
  sites.add_routes(edit router)

  // These may merge every site, and each of the largest takes about a tenth of a second.
  router.with(http.Options { time_limit: 5m, cpu: 60s }, group => {
    rollouts.add_routes(edit group)
    approvals.add_routes(edit group)
    waves.add_routes(edit group)
  })

  router.health("/healthz", () => true)
}

fn sign_in(request: http.SignInRequest) -> auth.SignIn<Text> {
  members.identify_caller(request, database.members())
}

fn main() {
  system.private_file_modes()  // so that this machine's other users can't read what it saves
  host = settings.host("HOST") else "127.0.0.1"
  port = settings.port("PORT") else 8080
  http_config = http.Config { max_body: 65_536, staff_role: engineer_role }

  // Check the settings first, since opening the data may upgrade it, and that can't be undone.
  http_config.validate(host)

  // A wave is saved in one change, and its limit on sites is what bounds that.
  with saved_state.Store =
      database.open(saved_state.Options { max_change_bytes: system.no_limit }) {
    members.add_admin_from_env("ENGINEER_NAME", "ENGINEER_PASSWORD", database, engineer_role)
    cores.each(config.core_count(port), _ => {
      http.serve(
        host,
        port,
        http_config,
        sign_in,
        http.coded_errors,
        add_routes,
        store: database.upkeep(),
      )
    })
  }
}
