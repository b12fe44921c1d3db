// A public record of planning exhibits, which works out the earliest date for each hearing.
// NOTES.md lists the rules that must always hold, and README.md says what checks each of them.

import cores
import settings
import system
import server/attachments
import server/auth
import server/config
import server/http
import server/members
import server/rules
import server/saved_state
import ./accounts
import ./day_lists
import ./decisions
import ./exhibits
import ./file_sets
import ./hearings
import ./outages
import ./proposals
import ./state { clerk_role, database }
import ./town
import ./uploads

fn add_routes(edit router: http.Router<Text>) {
  accounts.add_routes(edit router)
  town.add_routes(edit router)
  proposals.add_routes(edit router)
  uploads.add_routes(edit router)
  exhibits.add_routes(edit router)
  decisions.add_routes(edit router)
  outages.add_routes(edit router)
  day_lists.add_routes(edit router)
  hearings.add_routes(edit router)
  file_sets.add_routes(edit router)
  router.health("/healthz", () => true)
}

fn sign_in(request: http.SignInRequest) -> auth.SignIn<Text> {
  members.identify_caller(request, database.members())
}

// Their account is disabled and not deleted, so their name stays taken and their rows refer to
// them. It keeps its role, which shows that the name was a clerk's.
fn remove_clerk(name: Str) {
  database.change(rules.no_caller(), (_, tx) => {
    if tx.members.any_by_name(name) is not some(clerk) or clerk.role < clerk_role {
      fail settings.invalid("REMOVE_CLERK", "no clerk has ever had that name")
    }

    if clerk.disabled { return }
    tx.allow_when_full()
    members.disable(edit tx, clerk.id, members.allowed_by_app(), database)
  })
}

fn main() { serve(uploads.max_proposal_bytes) }

// A test passes a smaller limit.
fn serve(max_proposal_bytes: Size) {
  system.private_file_modes()  // so that this machine's other users can't read what it saves
  host = settings.host("HOST") else "127.0.0.1"
  port = settings.port("PORT") else 8080
  clerk_to_remove = settings.text("REMOVE_CLERK")
  http_config = http.Config {
    max_body: 65_536,
    max_kept_response: system.no_limit,  // A retry gets its first reply, however long that is.
    staff_role: clerk_role,
    logged_params: ["proposal", "exhibit", "version", "hearing", "id"],
  }

  // Check the settings first, since opening the data may upgrade it, and that can't be undone.
  http_config.validate(host)
  files = attachments.Options { max_bytes_per_owner: max_proposal_bytes }
  store_options = saved_state.Options { files, idempotency_key_ttl: 30 * 24h }
  with saved_state.Store = database.open(store_options) {
    if clerk_to_remove is some(name) { remove_clerk(name) }
    members.add_admin_from_env("CLERK_NAME", "CLERK_PASSWORD", database, clerk_role)
    cores.each(config.core_count(port), _ => {
      http.serve(
        host,
        port,
        http_config,
        sign_in,
        http.coded_errors,
        add_routes,
        store: database.upkeep(),
      )
    })
  }
}
