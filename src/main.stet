// The cumulative index of a Welsh community paper. NOTES.md lists the rules that must always hold,
// and README.md says what checks each of them.

import cores
import settings
import system
import server/auth
import server/config
import server/http
import server/members
import server/saved_state
import ./access
import ./accounts
import ./article_routes
import ./heading_routes
import ./index_routes
import ./issue_routes
import ./proposal_routes
import ./standing_routes
import ./state { database }
import ./table_routes

fn add_routes(edit router: http.Router<Text>) {
  accounts.add_routes(edit router)
  index_routes.add_routes(edit router)

  // A release, a withdrawal or a new alphabet rewrites many lines of the index in one change, so
  // that readers never see half of it. Only the team can call these.
  router.with(http.Options { max_body: 1 << 20, cpu: 20s }, team => {
    table_routes.add_routes(edit team)
    heading_routes.add_routes(edit team)
    issue_routes.add_routes(edit team)
    article_routes.add_routes(edit team)
    proposal_routes.add_routes(edit team)
    standing_routes.add_routes(edit team)
  })

  router.health("/healthz", () => true)
}

fn sign_in(request: http.SignInRequest) -> auth.SignIn<Text> {
  members.identify_caller(request, database.members())
}

fn main() {
  system.private_file_modes()  // so that this machine's other users can't read the drafts
  host = settings.host("HOST") else "127.0.0.1"
  port = settings.port("PORT") else 8080
  http_config = http.Config {
    max_body: 65_536,
    staff_role: access.editor_role,
    logged_params: ["id", "number"],
  }

  // Check the settings first, since opening the data may upgrade it, and that can't be undone.
  http_config.validate(host)
  with saved_state.Store = database.open() {
    members.add_admin_from_env("EDITOR_NAME", "EDITOR_PASSWORD", database, access.editor_role)
    cores.each(config.core_count(port), _ => {
      http.serve(
        host,
        port,
        http_config,
        sign_in,
        http.coded_errors,
        add_routes,
        store: database.upkeep(),
      )
    })
  }
}
