// The library's searches, which call every route in ways that no example does.
import json
import server/access_test { Customer }
import server/request_search
import server/scenarios
import /src/main { with_server }
import ./helpers/running { log_in, sign_up }
import ./helpers/town_rules { Rules, put_rules, short_rules, week }
import ./helpers/towns { Town, open_proposal }

// Gives one applicant a proposal that has been through every route.
fn set_up_applicant(name: Str) -> Customer {
  password = "{name} password"
  _ = sign_up(name).put(
    "/me/password",
    json.object().put("password", password).put("new_password", password).finish(),
  )
  (clerk, applicant) = (log_in("clerk"), log_in(name))
  for name_of_day in week[1..] {
    rules = Rules {
      ..short_rules,
      display_weekdays: [name_of_day],
      hearing_weekdays: [name_of_day],
    }

    _ = put_rules(clerk, rules.with_holiday("2027-03-18"))
  }

  _ = put_rules(clerk, short_rules)
  id = open_proposal(clerk, "{name}'s barn", name).text_at("id")
  town = Town { clerk, applicant, path: "/proposals/{id}" }
  _ = (
    town.add_exhibit("plan", "{name} 1"),
    town.replace(1, "{name} 2"),
    town.classify(1, 2, "minor"),
  )
  _ = (town.add_exhibit("study", "{name} 3"), town.withdraw(2, 1, "dropped"))
  _ = town.refile(1, "study")
  outage =
    town.report_outage(town.scope() + `,"exhibit":1,"from":"2027-03-01T06:00:00Z"`).text_at("id")
  _ = clerk.post("/outages/{outage}/end", `{"until":"2027-03-01T07:00:00Z"}`)
  _ = clerk.post("/outages/{outage}/retraction", `{"reason":"Wrong day"}`)
  _ = (town.read("/files/2027-03-01"), town.set_hearing(23), town.cancel(1))
  _ = town.set_hearing(30)
  Customer {
    people: [applicant],
    staff: [clerk],
    staff_only: [
      "PUT /town",
      "POST /proposals",
      "POST /outages/*",
      "POST /proposals/:proposal/hearings/*",
      "POST /proposals/:proposal/exhibits/:exhibit/refilings",
      "POST /proposals/:proposal/exhibits/:exhibit/versions/:version/*",
    ],
  }
}

test "no route lets an applicant change another's proposal, or do a clerk's work" with scenarios {
  set_time_limit(5m)
  access_test.run(with_server, set_up_applicant, [:shared("GET /*")])
}

// This sends thousands of generated requests, and fails if one breaks a rule in state.stet, causes
// a panic or gets a 500.
test "no sequence of requests breaks a rule" (seed: request_search.Seed) with scenarios {
  set_time_limit(5m)
  request_search.run(with_server, seed, set_up_applicant)
}
