// Refiling an exhibit under another kind.
import tasks
import server/scenarios { Reply, anonymous, kill, start }
import /src/main { with_server }
import ./helpers/replies { fields, refusal }
import ./helpers/running { go_to_march, try_log_in }
import ./helpers/town_rules { put_rules, tuesday_rules }
import ./helpers/towns { Town, display_site_plan_on_1_march }

// Returns each of the exhibit's refilings, as "FROM to TO".
fn refilings_in(exhibit: Reply) -> List<Text> {
  List.filled_by(exhibit.int_at("refilings.size"), at => {
    exhibit.text_at("refilings.{at}.from") + " to " + exhibit.text_at("refilings.{at}.to")
  })
}

// Returns the first exhibit's kind, period, count and last day needed, and the earliest hearing.
fn Town.progress(self) -> Text {
  fields(@read("/hearing"), [
    "exhibits.0.kind", "exhibits.0.required_days", "exhibits.0.qualifying_days",
    "exhibits.0.last_day_needed", "earliest_hearing",
  ])
}

test "a refiled exhibit keeps its days, and needs its new kind's period" with scenarios {
  with_server(() => {
    town = display_site_plan_on_1_march()
    go_to_march(10)
    days = town.read("/exhibits/1/days").body
    refiled = town.refile(1, "traffic_study")
    expect refiled.status() == 201
    expect fields(refiled, ["kind", "versions.size", "refilings.0.reason"])
      == `"traffic_study" 1 "Misfiled"`
    expect refilings_in(refiled) == ["site_plan to traffic_study"]
    expect refiled.text_at("refilings.0.recorded_at").starts_with("2027-03-10T14:00:00")
    expect not refiled.contains(try_log_in("clerk").text_at("id")) and not refiled.contains("clerk")

    if each(false, true) {
      kill()
      start([])
    }

    expect town.read("/exhibits/1").body == refiled.body
    expect town.read("/exhibits").json_at("exhibits.0") == refiled.body
    expect town.progress() == `"traffic_study" 15 6 "2027-03-22" "2027-03-23"`
    expect town.read("/exhibits/1/days").body == days
    expect refilings_in(town.replace(1, "b")) == refilings_in(refiled)
  })
}

test "refiling one exhibit leaves another of its kind as it was" with scenarios {
  with_server(() => {
    town = display_site_plan_on_1_march()
    _ = town.add_exhibit("site_plan", "b")
    go_to_march(10)
    expect town.refile(2, "traffic_study").status() == 201
    expect fields(town.read("/exhibits/1"), ["kind", "refilings"]) == `"site_plan" []`
    expect town.read("/hearing").int_at("exhibits.0.required_days") == 10
    expect town.delays() == "2027-03-23: 2 display_period"
  })
}

test "refiling under a shorter period brings the hearing forward" with scenarios {
  with_server(() => {
    town = display_site_plan_on_1_march()
    go_to_march(3)
    expect town.refile(1, "photo").status() == 201
    expect town.progress() == `"photo" 3 1 "2027-03-04" "2027-03-09"`
  })
}

test "an exhibit can be refiled back, and both refilings stay listed" with scenarios {
  with_server(() => {
    town = display_site_plan_on_1_march()
    go_to_march(10)
    _ = town.refile(1, "traffic_study")
    expect refusal(town.refile(1, "traffic_study")) == (409, "unchanged")
    expect refilings_in(town.refile(1, "site_plan"))
      == ["site_plan to traffic_study", "traffic_study to site_plan"]
    expect town.earliest_hearing() == "2027-03-16"
  })
}

test "a refiling has to be a clerk's, with a reason, and to another of the town's kinds"
    with scenarios {
  with_server(() => {
    town = display_site_plan_on_1_march()
    expect town.sent_by(town.applicant).refile(1, "photo").status() == 403
    expect town.sent_by(anonymous()).refile(1, "photo").status() == 401
    expect town.refile(1, "elevation").status() == 400
    for reason in ["", " ", "a".repeat(2_001)] {
      expect town.refile(1, "photo", reason).status() == 400
    }

    expect refusal(town.refile(1, "site_plan")) == (409, "unchanged")
    expect town.refile(2, "photo").status() == 404
    expect Town { ..town, path: "/proposals/unknown" }.refile(1, "photo").status() == 404
    expect town.read("/exhibits/1").json_at("refilings") == "[]"
  })
}

test "a withdrawn or dropped exhibit can be refiled, and keeps its standing" with scenarios {
  with_server(() => {
    town = display_site_plan_on_1_march()
    go_to_march(5)
    outcome = each("dropped", "awaiting_replacement")
    _ = town.withdraw(1, 1, outcome)
    go_to_march(10)
    refiled = town.refile(1, "photo")
    expect (refiled.status(), refiled.text_at("standing")) == (201, outcome)
    expect town.progress() == `"photo" 3 3 "2027-03-04" null`
  })
}

test "refilings that arrive together each start from the last one's kind" with scenarios {
  with_server(() => {
    town = display_site_plan_on_1_march()
    kinds = ["photo", "traffic_study", "photo"]
    replies = simulate(only: [], () => tasks.map_index(3, i => town.refile(1, kinds[i])))
    listed = town.read("/exhibits/1")
    expect replies.all(reply => reply.status() == 201 or refusal(reply) == (409, "unchanged"))
    expect listed.int_at("refilings.size") == replies.count(reply => reply.status() == 201)

    var kind: Text = "site_plan"
    for at in 0..listed.int_at("refilings.size") {
      expect listed.text_at("refilings.{at}.from") == kind
      kind = listed.text_at("refilings.{at}.to")
    }

    expect listed.text_at("kind") == kind
  })
}

test "a kind can leave the town's rules once its last exhibit is refiled" with scenarios {
  with_server(() => {
    town = display_site_plan_on_1_march()
    go_to_march(10)
    expect put_rules(town.clerk, tuesday_rules.without("site_plan")).status() == 409
    _ = town.refile(1, "traffic_study")
    if each(false, true) {
      kill()
      start([])
    }

    town.revise(tuesday_rules.without("site_plan"))
    only_photos = tuesday_rules.without("site_plan").without("traffic_study")
    expect put_rules(town.clerk, only_photos).status() == 409
    expect town.refile(1, "site_plan").status() == 400
    expect town.earliest_hearing() == "2027-03-23"
  })
}

test "a dropped exhibit keeps its kind in the town's rules, until it's refiled" with scenarios {
  with_server(() => {
    town = display_site_plan_on_1_march()
    expect town.withdraw(1, 1, "dropped").status() == 201
    expect put_rules(town.clerk, tuesday_rules.without("site_plan")).status() == 409
    expect town.refile(1, "photo").status() == 201
    expect put_rules(town.clerk, tuesday_rules.without("site_plan")).status() == 200
  })
}

test "a kind never leaves the town's rules as an exhibit is refiled under it" with scenarios {
  with_server(() => {
    town = display_site_plan_on_1_march()
    replies = simulate(only: [], () => tasks.map_index(2, i => {
      if i == 0 {
        town.refile(1, "photo")
      } else {
        put_rules(town.clerk, tuesday_rules.without("photo"))
      }
    }))

    expect (replies[0].status(), replies[1].status()) is (201, 409) | (400, 200)
    expect town.read("/hearing").status() == 200
  })
}

test "a refiling spoils an upcoming hearing, and one after it has begun doesn't mend that"
    with scenarios {
  with_server(() => {
    town = display_site_plan_on_1_march()
    _ = town.set_hearing(16)
    go_to_march(10)
    _ = town.refile(1, "traffic_study")
    expect town.notice_and_period() == `"upcoming" false 15 10`

    go_to_march(17)
    expect town.refile(1, "photo").status() == 201
    expect town.notice_and_period() == `"past" false 15 10`
  })
}

test "a refiling doesn't spoil a hearing that has begun, even if the old kind then leaves"
    with scenarios {
  with_server(() => {
    town = display_site_plan_on_1_march()
    _ = town.set_hearing(16)
    go_to_march(17)
    expect town.refile(1, "traffic_study").status() == 201
    expect town.notice_and_period() == `"past" true 10 10`
    town.revise(tuesday_rules.without("site_plan"))
    expect town.notice_and_period() == `"past" true 10 10`
  })
}
