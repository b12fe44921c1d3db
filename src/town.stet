// The routes for the town's notice rules.
import error
import json { Json }
import tzdata
import server/http { Anyone, Request, Response, Staff }
import server/verbs { Verbs }
import ./calendar { Revision, TownRules }
import ./paging
import ./state { database }

pub fn add_routes(edit router: http.Router<Text>) {
  router.read("GET /town", show)
  router.read("GET /town/revisions", list_revisions)
  router.write("PUT /town", revise)
}

fn show(_: Anyone, request: Request) -> TownRules {
  database.read(request, state => error.found(state.town_rules()))
}

data RevisionView { revision: Int, recorded_at: Moment, rules: TownRules }
data RevisionPage { revisions: List<RevisionView>, next: Text? }
RevisionPage is Json { writes_null = true }

fn view(number: Int, row: Revision) -> RevisionView {
  RevisionView { revision: number, recorded_at: row.recorded_at, rules: row.rules }
}

fn list_revisions(_: Anyone, request: Request, wanted: paging.Wanted) -> RevisionPage {
  database.read(request, state => {
    newest_first = state.revisions.all().reversed()
    page = newest_first.page(wanted.cursor, wanted.limit, (number, row) => view(number, row))
    RevisionPage { revisions: page.items, next: page.next }
  })
}

fn revise(clerk: Staff<Text>, request: Request, rules: TownRules) -> Response {
  _ = error.check_field("time_zone", tzdata.load(rules.time_zone), "must be an IANA time zone")
  database.write(request, clerk, (state, tx) => {
    if not state.can_date_rules(rules, tx.now) {
      fail error.with_client_message(
        error.unavailable("the clock is behind the town's rules", code: "clock_behind"),
        "the server's clock is behind an earlier change of the rules",
      )
    }

    revision = Revision { rules: Frozen.of(rules), recorded_at: tx.now, clerk: tx.user_id }
    state.revisions.insert(state.revisions.size() + 1, revision)
    http.json_of(200, rules)
  })
}
