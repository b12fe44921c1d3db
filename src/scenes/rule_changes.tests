// Setting the town's rules, and revising them.
import tasks
import server/scenarios { Reply, TestClient, anonymous, kill, move_clock, start }
import /src/main { with_server }
import ./helpers/replies { refusal, status_and_body }
import ./helpers/running { Interruption, go_to_march, interrupt, log_in, sign_up, start_with_clerk }
import ./helpers/town_rules { Rules, put_rules, short_rules, tuesday_rules, working_days }
import ./helpers/towns { Town, display_site_plan_on_1_march, set_up_town }

// The town's rules

test "only a clerk sets the town's rules, and anyone can read them" with scenarios {
  with_server(() => {
    expect put_rules(anonymous(), short_rules).status() == 401
    expect put_rules(sign_up("ann"), short_rules).status() == 403
    expect anonymous().get("/town").status() == 404
    expect put_rules(log_in("clerk"), short_rules).status() == 200

    kill()
    start([])
    expect anonymous().get("/town").body == short_rules.json()
  })
}

test "rules that make no sense are refused" with scenarios {
  with_server(() => {
    clerk = log_in("clerk")
    mistakes = [
      Rules { ..short_rules, time_zone: "Mars/Olympus" },
      short_rules.asking("plan", 0),
      Rules { ..short_rules, display_periods: Map() },
      Rules { ..short_rules, display_weekdays: [] },
      Rules { ..short_rules, hearing_weekdays: [] },
      Rules { ..short_rules, holidays: ["2027-02-30"] },
    ]

    for rules in mistakes { expect put_rules(clerk, rules).status() == 400 }
  })
}

// Changes of the rules

// The exhibit has to have been uploaded on 1 March.
fn Town.verdict_on_march(self, date: Int) -> Text {
  @read("/exhibits/1/days").text_at("days.{date - 1}.verdict")
}

test "next year's holidays don't bring a hearing forward" with scenarios {
  with_server(() => {
    town = display_site_plan_on_1_march(tuesday_rules.with_holiday("2027-03-05"))
    go_to_march(10)
    town.revise(tuesday_rules.with_holiday("2028-03-03"))
    expect town.earliest_hearing() == "2027-03-23"
    expect (town.qualifying_days(), town.last_day_needed()) == (5, "2027-03-16")
    expect town.verdict_on_march(5) == "not_a_display_day"
  })
}

test "a new display weekday counts only from now on" with scenarios {
  with_server(() => {
    rules = tuesday_rules.with_holiday("2027-03-05")
    town = display_site_plan_on_1_march(rules)
    go_to_march(10)
    town.revise(Rules { ..rules, display_weekdays: working_days + ["saturday"] })
    expect (town.qualifying_days(), town.last_day_needed()) == (5, "2027-03-15")
    expect town.earliest_hearing() == "2027-03-16"

    go_to_march(14)
    expect (town.verdict_on_march(6), town.verdict_on_march(13)) == ("not_a_display_day", "counts")
  })
}

test "a forgotten holiday can be entered, and that's for good" with scenarios {
  with_server(() => {
    town = display_site_plan_on_1_march()
    go_to_march(10)
    expect town.earliest_hearing() == "2027-03-16"
    town.revise(tuesday_rules.with_holiday("2027-03-05"))
    expect town.earliest_hearing() == "2027-03-23"
    town.revise(tuesday_rules)
    expect town.earliest_hearing() == "2027-03-23"

    kill()
    start([])
    expect town.earliest_hearing() == "2027-03-23"
  })
}

test "a weekday that's dropped still counts on the days that had begun" with scenarios {
  with_server(() => {
    town = display_site_plan_on_1_march()
    go_to_march(12)
    town.revise(Rules {
      ..tuesday_rules,
      display_weekdays: working_days.filter(name => name != "friday"),
    })

    expect town.earliest_hearing() == "2027-03-16"

    go_to_march(22)
    expect town.qualifying_days() == 13
    expect [5, 12, 19].map(date => town.verdict_on_march(date))
      == ["counts", "counts", "not_a_display_day"]
  })
}

test "a holiday can be taken off the list only until it begins" with scenarios {
  with_server(() => {
    town = display_site_plan_on_1_march(tuesday_rules.with_holiday("2027-03-12"))
    (date, hearing) = each((11, "2027-03-16"), (12, "2027-03-23"))
    go_to_march(date)
    town.revise(tuesday_rules)
    expect town.earliest_hearing() == hearing
  })
}

test "anyone can page through the revisions, which don't name their clerk" with scenarios {
  with_server(() => {
    expect anonymous().get("/town/revisions").body == `{"revisions":[],"next":null}`
    town = display_site_plan_on_1_march()
    go_to_march(10)
    town.revise(tuesday_rules.with_holiday("2027-03-05"))
    town.revise(tuesday_rules)

    first = anonymous().get("/town/revisions?limit=2")
    expect (first.int_at("revisions.size"), first.int_at("revisions.0.revision")) == (2, 3)
    recorded_at = first.text_at("revisions.1.recorded_at")
    expect recorded_at.starts_with("2027-03-10T14:00:0")
    expect first.json_at("revisions.1")
      == `{"revision":2,"recorded_at":"`
        + recorded_at
        + `","rules":`
        + tuesday_rules.with_holiday("2027-03-05").json()
        + "}"

    last = anonymous().get("/town/revisions?limit=2&cursor={first.text_at("next")}")
    expect (last.int_at("revisions.size"), last.int_at("revisions.0.revision")) == (1, 1)
    expect last.json_at("next") == "null"
  })
}

// Changes that name the rules they started from

fn town_tag() -> Text { anonymous().get("/town").header("etag") }

fn revise_from(clerk: TestClient, tag: Str, rules: Rules) -> Reply {
  put_rules(clerk.with_header("if-match", tag), rules)
}

fn latest_revision() -> Int {
  anonymous().get("/town/revisions").int_at("revisions.0.revision")
}

test "one clerk can't undo another's holiday without having seen it" with scenarios {
  with_server(() => {
    town = display_site_plan_on_1_march()
    start_with_clerk("dana")
    dana = log_in("dana")
    tag = town.clerk.get("/town").header("etag")
    expect dana.get("/town").header("etag") == tag

    with_holiday = tuesday_rules.with_holiday("2027-03-16")
    first = revise_from(town.clerk, tag, with_holiday)
    expect first.status() == 200 and first.header("etag") != tag
    expect refusal(revise_from(dana, tag, tuesday_rules.asking("survey", 5)))
      == (412, "rules_changed")
    expect (latest_revision(), town.earliest_hearing()) == (2, "2027-03-23")

    kill()
    start([])
    expect revise_from(dana, first.header("etag"), with_holiday.asking("survey", 5)).status() == 200
  })
}

test "of the changes that race from the same rules, just one is saved" with scenarios {
  with_server(() => {
    town = display_site_plan_on_1_march()
    tag = town_tag()
    replies = simulate(only: [], () => tasks.map_index(3, i => {
      revise_from(town.clerk, tag, tuesday_rules.asking("site_plan", 11 + i))
    }))

    expect replies.map(reply => reply.status()).sorted() == [200, 412, 412]
    kept = anonymous().get("/town").body
    expect replies.any(reply => reply.body == kept) and latest_revision() == 2

    town.revise(tuesday_rules)
    expect refusal(revise_from(town.clerk, tag, tuesday_rules.asking("site_plan", 20)))
      == (412, "rules_changed")
  })
}

test "a retry of an accepted change gets its first reply, though its tag is old" with scenarios {
  with_server(() => {
    town = display_site_plan_on_1_march()
    (tag, clerk) = (town_tag(), town.with_key("k1").clerk)
    first = revise_from(clerk, tag, tuesday_rules.asking("site_plan", 11))
    town.revise(tuesday_rules.asking("site_plan", 12))

    kill()
    start([])
    again = revise_from(clerk, tag, tuesday_rules.asking("site_plan", 11))
    expect status_and_body(again) == (200, first.body)
    expect again.header("etag") == first.header("etag") and latest_revision() == 3
  })
}

test "If-Match has to be * or list the present tag, and needs the town to have rules"
    with scenarios {
  with_server(() => {
    clerk = log_in("clerk")
    for too_soon in ["*", `"0"`, `""`] {
      expect refusal(revise_from(clerk, too_soon, short_rules)) == (412, "rules_changed")
    }

    tag = put_rules(clerk, short_rules).header("etag")
    for wrong in [" ", `"*"`, `"other"`, "W/{tag}", "{tag.trim_chars("\"")}"] {
      expect refusal(revise_from(clerk, wrong, short_rules)) == (412, "rules_changed")
    }

    expect revise_from(clerk, `"other", ` + tag, short_rules).status() == 200
    expect revise_from(clerk, "*", short_rules).status() == 200
    expect latest_revision() == 3
  })
}

test "a stale tag is refused after bad rules are, and before a conflict is" with scenarios {
  with_server(() => {
    town = display_site_plan_on_1_march()
    old_tag = town_tag()
    town.revise(tuesday_rules)
    on_mars = Rules { ..tuesday_rules, time_zone: "Mars/Olympus" }
    in_utc = Rules { ..tuesday_rules, time_zone: "UTC" }
    expect revise_from(town.clerk, old_tag, on_mars).status() == 400
    expect refusal(revise_from(town.clerk, old_tag, in_utc)) == (412, "rules_changed")
    expect revise_from(town.clerk, "*", in_utc).status() == 409
  })
}

test "without If-Match, no other condition refuses a change of rules" with scenarios {
  with_server(() => {
    clerk = set_up_town().clerk
    (name, value) = each(("if-none-match", "*"), ("if-unmodified-since", "yesterday"))
    expect put_rules(clerk.with_header(name, value), short_rules).status() == 200
  })
}

type Editor = Int where 0 <= it <= 2

type RulesStep =
  | read(Editor)
  | send_change(Editor)
  | put_first_rules_back
  | step_clock_back
  | interrupt(Interruption)

type RulesSteps = List<RulesStep> where it.size <= 20

test "a change that names its rules is saved just if nobody has revised them" (steps: RulesSteps)
    with scenarios {
  set_time_limit(5m)
  with_server(() => {
    var clerk = set_up_town(tuesday_rules).clerk

    // `saved` has every revision's rules. `seen` has the one that each editor last saw, and its
    // tag.
    var saved: List<Rules> = [tuesday_rules], seen = List.filled(3, (1, town_tag()))
    for at, step in steps + [:read(0), :send_change(0), :send_change(1)] {
      match step {
        :read(editor) => seen[editor] = (saved.size, town_tag())
        :send_change(editor) => {
          rules = tuesday_rules.asking("site_plan", 11 + at)
          reply = revise_from(clerk, seen[editor].1, rules)
          if seen[editor].0 == saved.size {
            expect reply.status() == 200
            saved.push(rules)
            seen[editor] = (saved.size, reply.header("etag"))
          } else {
            expect refusal(reply) == (412, "rules_changed")
          }
        }
        :put_first_rules_back => {
          expect put_rules(clerk, saved[0]).status() == 200
          saved.push(saved[0])
        }
        :step_clock_back => move_clock(-30s)
        :interrupt(how) => {
          interrupt(how)
          clerk = log_in("clerk")
        }
      }

      expect latest_revision() == saved.size
        and saved.last()?.json() == anonymous().get("/town").body
    }
  })
}
