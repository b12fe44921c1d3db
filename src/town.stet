// The routes for the town's notice rules.
import error
import tzdata
import server/http { Anyone, Request, Response, Staff }
import server/verbs { Verbs }
import ./calendar { Revision, TownRules }
import ./state { database }

pub fn add_routes(edit router: http.Router<Text>) {
  router.read("GET /town", show)
  router.write("PUT /town", revise)
}

fn show(_: Anyone, request: Request) -> TownRules {
  database.read(request, state => error.found(state.town_rules()))
}

fn revise(clerk: Staff<Text>, request: Request, rules: TownRules) -> Response {
  _ = error.check_field("time_zone", tzdata.load(rules.time_zone), "must be an IANA time zone")
  database.write(request, clerk, (state, tx) => {
    if not state.can_date_rules(rules, tx.now) {
      fail error.with_client_message(
        error.unavailable("the clock is behind the town's rules", code: "clock_behind"),
        "the server's clock is behind an earlier change of the rules",
      )
    }

    revision = Revision { rules, recorded_at: tx.now, clerk: tx.user_id }
    state.revisions.insert(state.revisions.size() + 1, revision)
    http.json_of(200, rules)
  })
}
