// A service that says how much of a saved car insurance quote still stands. NOTES.md lists what
// must always hold.

import cores
import settings
import system
import server/auth
import server/config
import server/http
import server/members
import server/private_rows
import server/saved_state
import ./access
import ./accounts
import ./desk
import ./policy_routes
import ./privacy
import ./quote
import ./quote_routes
import ./rate_routes
import ./state { database, underwriter_role }

// A saved quote can only be read for its owner, and a policy for its buyer or an underwriter. That
// takes this claim and those in access.stet.
claim never uses private_rows.read_as except [
  access.viewer_for,
  access.writer_for,
  access.read_policy,
]

// Only asking for a new guarantee clears away one that has expired.
claim never uses quote.Quote.drop_expired_guarantee except [desk.renew]

// An account is removed only by a write that has found it to have no live policy.
claim before members.remove_account(_, id, _, _) inside saved_state.Database.write {
  any access.has_live_policy(_, viewer, _) returned false { viewer.applicant() == id }
}

fn add_routes(edit router: http.Router<Text>) {
  accounts.add_routes(edit router)
  quote_routes.add_routes(edit router)
  policy_routes.add_routes(edit router)
  rate_routes.add_routes(edit router)
  router.health("/healthz", () => true)
}

fn sign_in(request: http.SignInRequest) -> auth.SignIn<Text> {
  members.identify_caller(request, database.members())
}

// HOSTS lists the names that the server answers to, and DATA is the folder for its data.
fn main() {
  system.private_file_modes()  // so that this machine's other users can't read what it saves
  host = settings.host("HOST") else "127.0.0.1"
  port = settings.port("PORT") else 8080

  http_config = http.Config {
    max_body: 131_072,
    staff_role: underwriter_role,
    logged_params: ["id"],  // The log shows each write's :id, so it mustn't be a secret.
  }

  // Check the settings first, since opening the data may upgrade it, and that can't be undone.
  http_config.validate(host)
  with saved_state.Store = database.open() {
    members.add_admin_from_env(
      "UNDERWRITER_NAME",
      "UNDERWRITER_PASSWORD",
      database,
      underwriter_role,
    )
    cores.each(config.core_count(port), _ => {
      http.serve(
        host,
        port,
        http_config,
        sign_in,
        http.coded_errors,
        add_routes,
        store: database.upkeep(),
      )
    })
  }
}
