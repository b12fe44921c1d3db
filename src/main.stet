// A public record of planning exhibits, which works out the earliest date for each hearing.
// NOTES.md lists the rules that must always hold, and README.md says what checks each of them.

import cores
import settings
import system
import server/attachments
import server/auth
import server/config
import server/http
import server/members
import server/saved_state
import ./accounts
import ./decisions
import ./exhibits
import ./file_sets
import ./notice
import ./outages
import ./proposals
import ./state { clerk_role, database }
import ./town
import ./uploads

fn add_routes(edit router: http.Router<Text>) {
  accounts.add_routes(edit router)
  town.add_routes(edit router)
  proposals.add_routes(edit router)
  uploads.add_routes(edit router)
  exhibits.add_routes(edit router)
  decisions.add_routes(edit router)
  outages.add_routes(edit router)
  notice.add_routes(edit router)
  file_sets.add_routes(edit router)
  router.health("/healthz", () => true)
}

fn sign_in(request: http.SignInRequest) -> auth.SignIn<Text> {
  members.identify_caller(request, database.members())
}

fn main() { serve(uploads.max_proposal_bytes) }

// A test passes a smaller limit.
fn serve(max_proposal_bytes: Size) {
  system.private_file_modes()  // so that this machine's other users can't read what it saves
  host = settings.host("HOST") else "127.0.0.1"
  port = settings.port("PORT") else 8080
  http_config = http.Config {
    max_body: 65_536,
    staff_role: clerk_role,
    logged_params: ["proposal", "exhibit", "version", "id"],
  }

  // Check the settings first, since opening the data may upgrade it, and that can't be undone.
  http_config.validate(host)
  files = attachments.Options { max_bytes_per_owner: max_proposal_bytes }
  with saved_state.Store = database.open(saved_state.Options { files }) {
    members.add_admin_from_env("CLERK_NAME", "CLERK_PASSWORD", database, clerk_role)
    cores.each(config.core_count(port), _ => {
      http.serve(
        host,
        port,
        http_config,
        sign_in,
        http.coded_errors,
        add_routes,
        store: database.upkeep(),
      )
    })
  }
}
