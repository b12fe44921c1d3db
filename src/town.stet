// The routes for the town's notice rules.
import error
import json { Json }
import tzdata
import server/http { Anyone, Request, Response, Staff }
import server/verbs { Verbs }
import ./calendar { Revision, TownRules }
import ./paging
import ./state { database, State }

pub fn add_routes(edit router: http.Router<Text>) {
  router.read("GET /town", show)
  router.read("GET /town/revisions", list_revisions)
  router.write("PUT /town", revise)
}

// The tag has the latest revision's time as well as its number, since a number is used again after
// the data is restored from a backup.
fn present_version(state: State) -> http.Version? {
  number = state.revisions.size()
  latest = try state.revisions.get(number)
  http.Version { tag: "{number}-{latest.recorded_at.ms()}" }
}

// Fails with 404 until a clerk has set the rules.
fn present_rules(state: State) -> Response {
  http.json_of(200, error.found(state.town_rules()))
    .header("etag", error.found(present_version(state)).etag())
}

fn show(_: Anyone, request: Request) -> Response {
  database.read(request, state => present_rules(state))
}

data RevisionView { revision: Int, recorded_at: Moment, rules: TownRules }
data RevisionPage { revisions: List<RevisionView>, next: Text? }
RevisionPage is Json { writes_null = true }

fn view(number: Int, row: Revision) -> RevisionView {
  RevisionView { revision: number, recorded_at: row.recorded_at, rules: row.rules }
}

fn list_revisions(_: Anyone, request: Request, wanted: paging.Wanted) -> RevisionPage {
  database.read(request, state => {
    newest_first = state.revisions.all().reversed()
    page = newest_first.page(wanted.cursor, wanted.limit, (number, row) => view(number, row))
    RevisionPage { revisions: page.items, next: page.next }
  })
}

fn revise(clerk: Staff<Text>, request: Request, rules: TownRules) -> Response {
  _ = error.check_field("time_zone", tzdata.load(rules.time_zone), "must be an IANA time zone")
  has_condition = request.header("if-match") is not none
  database.write(request, clerk, (state, tx) => {
    if has_condition and request.check_preconditions(present_version(state)) is not :full {
      fail error.new(412, "If-Match doesn't name the town's present rules", code: "rules_changed")
    }

    state.check_clock_for_rules(rules, tx.now)
    revision = Revision { rules: Frozen.of(rules), recorded_at: tx.now, clerk: tx.user_id }
    state.revisions.insert(state.revisions.size() + 1, revision)
    present_rules(state)
  })
}
