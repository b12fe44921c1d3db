// These tests run the real server on a simulated network, disk and clock. Each starts on Monday
// 2027-03-01, just after 09:00 UTC, which is 04:00 in the town.
import tasks
import server/scenarios { Reply, TestClient, anonymous, day, kill, move_clock, start, wait }
import ./scenes/helpers/replies { fields, hearings_in, refusal, status_and_body }
import ./scenes/helpers/running {
  Interruption, at_march, go_to, go_to_march, interrupt, log_in, server_time, try_log_in,
}
import ./scenes/helpers/town_rules { Rules, put_rules, tuesday_rules, working_days }
import ./scenes/helpers/towns {
  Town, display_site_plan_on_1_march, hour_on_4_march, set_hearing_for_16_march, set_up_town,
}

const clerk_settings = ["CLERK_NAME=clerk", "CLERK_PASSWORD=clerk password"]

pub fn with_server(scenario: fn()) { scenarios.run(main, settings: clerk_settings, scenario) }

// Setting and cancelling a hearing

test "a clerk sets a hearing, and anyone can read it" with scenarios {
  with_server(() => {
    town = display_site_plan_on_1_march()
    expect town.sent_by(town.applicant).set_hearing(16).status() == 403
    expect Town { ..town, path: "/proposals/unknown" }.set_hearing(16).status() == 404
    expect town.read("/hearings/1").status() == 404

    set = town.set_hearing_at("2027-03-17T00:30:00Z")
    expect (set.status(), set.int_at("hearing")) == (201, 1)
    expect "/proposals/{set.text_at("proposal")}" == town.path
    expect ["title", "starts_at", "date", "place", "status"].map(name => set.text_at(name))
      == ["Barn", "2027-03-17T00:30:00.000Z", "2027-03-16", "Town hall", "upcoming"]
    expect set.text_at("recorded_at").starts_with("2027-03-01T14:00:0")
    expect not set.contains(try_log_in("clerk").text_at("id")) and not set.contains("clerk")

    kill()
    start([])
    expect town.read("/hearings/1").body == set.body
  })
}

test "a hearing needs a place, and a time in the next ten years" with scenarios {
  with_server(() => {
    town = display_site_plan_on_1_march()
    go_to_march(3)
    for starts_at in [
      "2027-02-23T19:00:00-05:00",
      "2027-03-03T08:59:59-05:00",
      "2037-03-03T09:01:00-05:00",
      "9999-12-31T23:59:59-05:00",
      "2027-03-16",
    ] {
      expect town.set_hearing_at(starts_at).status() == 400
    }

    last_chance = "2037-03-03T09:00:00-05:00"
    for place in ["", " ", "a".repeat(501)] {
      expect town.set_hearing_at(last_chance, place).status() == 400
    }

    expect town.set_hearing_at(last_chance, "a".repeat(500)).status() == 201
  })
}

test "another hearing can be set only once the first has begun" with scenarios {
  with_server(() => {
    town = display_site_plan_on_1_march()
    _ = town.set_hearing(16)
    go_to(at_march(16, 19h - 1s))
    expect refusal(town.set_hearing(23)) == (409, "already_set")
    go_to(at_march(16, 19h))
    expect town.read("/hearings/1").text_at("status") == "past"
    expect town.set_hearing(23).int_at("hearing") == 2
  })
}

test "of the hearings that race to be set, just one is" with scenarios {
  with_server(() => {
    town = display_site_plan_on_1_march()
    replies = simulate(only: [], () => tasks.map_index(3, i => town.set_hearing(16 + 7 * i)))
    expect replies.map(reply => reply.status()).sorted() == [201, 409, 409]
    kept = town.read("/hearings/1").body
    expect replies.any(reply => reply.body == kept)
  })
}

test "a clerk cancels a hearing once, and it stays listed as it was set" with scenarios {
  with_server(() => {
    town = display_site_plan_on_1_march()
    set = town.set_hearing(16)
    expect set.json_at("cancellation") == "null"
    expect town.sent_by(town.applicant).cancel(1).status() == 403
    expect (town.cancel(2).status(), town.cancel(1, " ").status()) == (404, 400)

    go_to(at_march(16, 19h - 1s))
    cancelled = town.cancel(1)
    expect (cancelled.status(), cancelled.text_at("status")) == (200, "cancelled")
    expect cancelled.text_at("cancellation.reason") == "Snow"
    expect cancelled.text_at("cancellation.recorded_at").starts_with("2027-03-16T22:59:59")
    expect not cancelled.contains(try_log_in("clerk").text_at("id"))
    for name in ["hearing", "starts_at", "date", "place", "recorded_at"] {
      expect cancelled.json_at(name) == set.json_at(name)
    }

    expect town.set_hearing(23).int_at("hearing") == 2
    go_to_march(17)
    expect refusal(town.cancel(1)) == (409, "cancelled")
    expect town.read("/hearings/1").body == cancelled.body
  })
}

test "a hearing can't be cancelled once it has begun" with scenarios {
  with_server(() => {
    town = display_site_plan_on_1_march()
    _ = town.set_hearing(16)
    go_to(at_march(16, 19h))
    expect refusal(town.cancel(1)) == (409, "begun")
  })
}

test "of the cancellations that race for a hearing, just one is kept" with scenarios {
  with_server(() => {
    town = display_site_plan_on_1_march()
    _ = town.set_hearing(16)
    replies = simulate(only: [], () => tasks.map_index(3, i => town.cancel(1, "Reason {i}")))
    expect replies.map(reply => reply.status()).sorted() == [200, 409, 409]
    kept = town.read("/hearings/1").body
    expect replies.any(reply => reply.body == kept)
  })
}

// Whether a hearing's notice holds

test "a hearing is refused unless its notice would hold" with scenarios {
  with_server(() => {
    town = display_site_plan_on_1_march()
    for reply in [town.set_hearing(9), town.set_hearing(17)] {
      expect refusal(reply) == (409, "not_allowed")
      expect reply.text_at("message").contains("2027-03-16")
    }

    expect town.read("/hearing").json_at("set_hearing") == "null"
    set = town.set_hearing_at("2027-03-17T00:30:00Z")
    expect town.read("/hearing").json_at("set_hearing") == set.body
    expect fields(set, ["hearing", "notice_holds", "on_hearing_day"]) == "1 true true"
    expect set.json_at("exhibits")
      == `[{"exhibit":1,"title":"The site_plan","version":1,"standing":"displayed",`
        + `"awaits_ruling":false,"required_days":10,"days_by_hearing":10,"ready":true}]`
    expect refusal(town.set_hearing(each(9, 23))) == (409, "already_set")
  })
}

test "a proposal with nothing to read can't have a hearing set" with scenarios {
  with_server(() => {
    town = set_up_town()
    if each(true, false) {
      _ = town.add_exhibit("plan", "a")
      go_to_march(15)
      _ = town.withdraw(1, 1, each("dropped", "awaiting_replacement"))
    }

    reply = town.set_hearing(16)
    expect refusal(reply) == (409, "not_allowed") and not reply.text_at("message").contains("2027")
  })
}

test "an outage spoils an upcoming hearing, and the clerk sets another" with scenarios {
  with_server(() => {
    town = set_hearing_for_16_march()
    go_to_march(10)
    _ = town.report_outage(hour_on_4_march)
    expect town.notice() == "false 9"
    expect fields(town.read("/hearings/1"), ["status", "exhibits.0.ready"]) == `"upcoming" false`
    expect anonymous().get("/hearings").json_at("hearings.0") == town.read("/hearings/1").body

    expect fields(town.cancel(1), ["notice_holds", "on_hearing_day", "exhibits"]) == "null null []"
    expect fields(town.set_hearing(23), ["hearing", "notice_holds", "exhibits.0.days_by_hearing"])
      == "2 true 14"
    listed = town.read("/hearings")
    expect hearings_in(listed) == ["Barn 2 upcoming", "Barn 1 cancelled"]
    expect fields(listed, ["hearings.1.cancellation.reason", "hearings.1.notice_holds"])
      == `"Snow" null`
    expect refusal(town.cancel(1)) == (409, "cancelled")
  })
}

test "a hearing that races with a withdrawal is never set without its notice" with scenarios {
  with_server(() => {
    town = display_site_plan_on_1_march()
    replies = simulate(only: [], () => tasks.map_index(2, i => {
      if i == 0 { town.set_hearing(16) } else { town.withdraw(1, 1, "awaiting_replacement") }
    }))

    expect replies[1].status() == 201
    if replies[0].status() == 201 {
      expect replies[0].json_at("notice_holds") == "true" and town.notice() == "false 0"
    } else {
      expect refusal(replies[0]) == (409, "not_allowed")
    }
  })
}

// A hearing that has begun

test "nothing that happens after a hearing changes its notice" with scenarios {
  with_server(() => {
    town = set_hearing_for_16_march()
    forecast = town.read("/hearings/1").body
    go_to_march(17)
    town.revise(Rules { ..tuesday_rules.asking("site_plan", 20), hearing_weekdays: ["thursday"] })
    for reply in [
      town.replace(1, "b"),
      town.add_exhibit("site_plan", "c"),
      town.withdraw(1, 2, "awaiting_replacement"),
      town.report_outage(`"from":"2027-03-16T19:00:00-04:00"`),
    ] {
      expect reply.status() == 201
    }

    as_it_stood = forecast.replace("upcoming", "past")
    expect town.notice() == "true 10" and town.read("/hearings/1").body == as_it_stood

    kill()
    start([])
    expect town.read("/hearings/1").body == as_it_stood
    expect refusal(town.cancel(1)) == (409, "begun")
  })
}

fn Town.notice_and_version(self) -> Text {
  "{@notice()} " + fields(@read("/hearings/1"), ["exhibits.0.version", "exhibits.0.awaits_ruling"])
}

test "a replacement just before a hearing spoils it, until it's ruled minor" with scenarios {
  with_server(() => {
    town = set_hearing_for_16_march()
    go_to(at_march(16, each(18h, 19h - 1s)))
    _ = town.replace(1, "b")
    go_to_march(17)
    expect town.notice_and_version() == "false 0 2 true"
    _ = town.classify(1, 2, "minor")
    expect town.notice_and_version() == "true 10 2 false"
  })
}

test "a replacement after a hearing has begun is ignored, however it's ruled" with scenarios {
  with_server(() => {
    town = set_hearing_for_16_march()
    go_to(at_march(16, each(19h, 20h)))
    _ = town.replace(1, "b")
    go_to_march(17)
    expect town.notice_and_version() == "true 10 1 false"
    expect town.classify(1, 2, "substantial").status() == 201
    expect town.notice_and_version() == "true 10 1 false"
  })
}

test "corrections about the time before a hearing count, whenever they're made" with scenarios {
  with_server(() => {
    town = set_hearing_for_16_march()
    go_to_march(18)
    id = town.report_outage(hour_on_4_march).text_at("id")
    expect town.notice() == "false 9"
    _ = town.clerk.post("/outages/{id}/retraction", `{"reason":"Wrong day"}`)
    expect town.notice() == "true 10"
    town.revise(tuesday_rules.with_holiday("2027-03-05"))
    expect town.notice() == "false 9"

    open = town.report_outage(`"from":"2027-03-10T10:00:00-05:00"`).text_at("id")
    expect town.notice() == "false 5"
    _ = town.clerk.post("/outages/{open}/end", `{"until":"2027-03-11T10:00:00-05:00"}`)
    expect town.notice() == "false 7"
  })
}

test "a late exhibit spoils a hearing, unless it's dropped beforehand" with scenarios {
  with_server(() => {
    town = set_hearing_for_16_march()
    go_to_march(10)
    _ = town.add_exhibit("site_plan", "b")
    names = ["notice_holds", "exhibits.1.days_by_hearing", "exhibits.1.standing"]
    expect fields(town.read("/hearings/1"), names) == `false 3 "displayed"`

    (date, expected) = each((15, `true 2 "dropped"`), (17, `false 3 "displayed"`))
    go_to_march(date)
    _ = town.withdraw(2, 1, "dropped")
    expect fields(town.read("/hearings/1"), names) == expected
    go_to_march(18)
    expect fields(town.read("/hearings/1"), names) == expected
  })
}

test "a withdrawal's outcome can't be corrected for a hearing that has begun" with scenarios {
  with_server(() => {
    town = set_hearing_for_16_march()
    _ = town.add_exhibit("site_plan", "b")
    (first, corrected) =
      each(("dropped", "awaiting_replacement"), ("awaiting_replacement", "dropped"))
    _ = town.withdraw(2, 1, first)
    go_to_march(17)
    expect town.withdraw(2, 1, corrected).status() == 201
    expect town.read("/hearings/1").text_at("exhibits.1.standing") == first
    expect town.notice() == "{first == "dropped"} 10"
  })
}

test "a holiday on a hearing's date spoils it only if it's listed beforehand" with scenarios {
  with_server(() => {
    town = set_hearing_for_16_march()
    (date, expected) =
      each((10, "false false true"), (16, "false false true"), (17, "true true true"))
    go_to_march(date)
    town.revise(tuesday_rules.with_holiday("2027-03-16"))
    names = ["on_hearing_day", "notice_holds", "exhibits.0.ready"]
    expect fields(town.read("/hearings/1"), names) == expected

    go_to_march(18)
    town.revise(tuesday_rules)
    expect fields(town.read("/hearings/1"), names) == expected
  })
}

test "a hearing goes by the period that was in force as it began" with scenarios {
  with_server(() => {
    town = set_hearing_for_16_march()
    go_to_march(15)
    town.revise(tuesday_rules.asking("site_plan", 11))
    go_to_march(17)
    town.revise(tuesday_rules)
    expect fields(town.read("/hearings/1"), ["notice_holds", "exhibits.0.required_days"])
      == "false 11"
  })
}

// Refilings

// Returns each of the exhibit's refilings, as "FROM to TO".
fn refilings_in(exhibit: Reply) -> List<Text> {
  List.filled_by(exhibit.int_at("refilings.size"), at => {
    exhibit.text_at("refilings.{at}.from") + " to " + exhibit.text_at("refilings.{at}.to")
  })
}

// Returns the first exhibit's kind, period, count and last day needed, and the earliest hearing.
fn Town.progress(self) -> Text {
  fields(@read("/hearing"), [
    "exhibits.0.kind", "exhibits.0.required_days", "exhibits.0.qualifying_days",
    "exhibits.0.last_day_needed", "earliest_hearing",
  ])
}

test "a refiled exhibit keeps its days, and needs its new kind's period" with scenarios {
  with_server(() => {
    town = display_site_plan_on_1_march()
    go_to_march(10)
    days = town.read("/exhibits/1/days").body
    refiled = town.refile(1, "traffic_study")
    expect refiled.status() == 201
    expect fields(refiled, ["kind", "versions.size", "refilings.0.reason"])
      == `"traffic_study" 1 "Misfiled"`
    expect refilings_in(refiled) == ["site_plan to traffic_study"]
    expect refiled.text_at("refilings.0.recorded_at").starts_with("2027-03-10T14:00:00")
    expect not refiled.contains(try_log_in("clerk").text_at("id")) and not refiled.contains("clerk")

    if each(false, true) {
      kill()
      start([])
    }

    expect town.read("/exhibits/1").body == refiled.body
    expect town.read("/exhibits").json_at("exhibits.0") == refiled.body
    expect town.progress() == `"traffic_study" 15 6 "2027-03-22" "2027-03-23"`
    expect town.read("/exhibits/1/days").body == days
    expect refilings_in(town.replace(1, "b")) == refilings_in(refiled)
  })
}

test "refiling under a shorter period brings the hearing forward" with scenarios {
  with_server(() => {
    town = display_site_plan_on_1_march()
    go_to_march(3)
    expect town.refile(1, "photo").status() == 201
    expect town.progress() == `"photo" 3 1 "2027-03-04" "2027-03-09"`
  })
}

test "an exhibit can be refiled back, and both refilings stay listed" with scenarios {
  with_server(() => {
    town = display_site_plan_on_1_march()
    go_to_march(10)
    _ = town.refile(1, "traffic_study")
    expect refusal(town.refile(1, "traffic_study")) == (409, "unchanged")
    expect refilings_in(town.refile(1, "site_plan"))
      == ["site_plan to traffic_study", "traffic_study to site_plan"]
    expect town.earliest_hearing() == "2027-03-16"
  })
}

test "a refiling has to be a clerk's, with a reason, and to another of the town's kinds"
    with scenarios {
  with_server(() => {
    town = display_site_plan_on_1_march()
    expect town.sent_by(town.applicant).refile(1, "photo").status() == 403
    expect town.sent_by(anonymous()).refile(1, "photo").status() == 401
    expect town.refile(1, "elevation").status() == 400
    for reason in ["", " ", "a".repeat(2_001)] {
      expect town.refile(1, "photo", reason).status() == 400
    }

    expect refusal(town.refile(1, "site_plan")) == (409, "unchanged")
    expect town.refile(2, "photo").status() == 404
    expect Town { ..town, path: "/proposals/unknown" }.refile(1, "photo").status() == 404
    expect town.read("/exhibits/1").json_at("refilings") == "[]"
  })
}

test "a withdrawn or dropped exhibit can be refiled, and keeps its standing" with scenarios {
  with_server(() => {
    town = display_site_plan_on_1_march()
    go_to_march(5)
    outcome = each("dropped", "awaiting_replacement")
    _ = town.withdraw(1, 1, outcome)
    go_to_march(10)
    refiled = town.refile(1, "photo")
    expect (refiled.status(), refiled.text_at("standing")) == (201, outcome)
    expect town.progress() == `"photo" 3 3 "2027-03-04" null`
  })
}

test "refilings that arrive together each start from the last one's kind" with scenarios {
  with_server(() => {
    town = display_site_plan_on_1_march()
    kinds = ["photo", "traffic_study", "photo"]
    replies = simulate(only: [], () => tasks.map_index(3, i => town.refile(1, kinds[i])))
    listed = town.read("/exhibits/1")
    expect replies.all(reply => reply.status() == 201 or refusal(reply) == (409, "unchanged"))
    expect listed.int_at("refilings.size") == replies.count(reply => reply.status() == 201)

    var kind: Text = "site_plan"
    for at in 0..listed.int_at("refilings.size") {
      expect listed.text_at("refilings.{at}.from") == kind
      kind = listed.text_at("refilings.{at}.to")
    }

    expect listed.text_at("kind") == kind
  })
}

test "a kind can leave the town's rules once its last exhibit is refiled" with scenarios {
  with_server(() => {
    town = display_site_plan_on_1_march()
    go_to_march(10)
    expect put_rules(town.clerk, tuesday_rules.without("site_plan")).status() == 409
    _ = town.refile(1, "traffic_study")
    if each(false, true) {
      kill()
      start([])
    }

    town.revise(tuesday_rules.without("site_plan"))
    expect put_rules(town.clerk, tuesday_rules.without("site_plan").without("traffic_study"))
        .status()
      == 409
    expect town.refile(1, "site_plan").status() == 400
    expect town.earliest_hearing() == "2027-03-23"
  })
}

test "a kind never leaves the town's rules as an exhibit is refiled under it" with scenarios {
  with_server(() => {
    town = display_site_plan_on_1_march()
    replies = simulate(only: [], () => tasks.map_index(2, i => {
      if i == 0 {
        town.refile(1, "photo")
      } else {
        put_rules(town.clerk, tuesday_rules.without("photo"))
      }
    }))

    expect (replies[0].status(), replies[1].status()) is (201, 409) | (400, 200)
    expect town.read("/hearing").status() == 200
  })
}

test "a refiling spoils an upcoming hearing, and one after it has begun doesn't mend that"
    with scenarios {
  with_server(() => {
    town = display_site_plan_on_1_march()
    _ = town.set_hearing(16)
    go_to_march(10)
    _ = town.refile(1, "traffic_study")
    expect town.notice_and_period() == `"upcoming" false 15 10`

    go_to_march(17)
    expect town.refile(1, "photo").status() == 201
    expect town.notice_and_period() == `"past" false 15 10`
  })
}

test "a refiling doesn't spoil a hearing that has begun, even if the old kind then leaves"
    with scenarios {
  with_server(() => {
    town = display_site_plan_on_1_march()
    _ = town.set_hearing(16)
    go_to_march(17)
    expect town.refile(1, "traffic_study").status() == 201
    expect town.notice_and_period() == `"past" true 10 10`
    town.revise(tuesday_rules.without("site_plan"))
    expect town.notice_and_period() == `"past" true 10 10`
  })
}

// Lists of hearings

test "the agenda has the upcoming hearings, soonest first and then as they were set"
    with scenarios {
  with_server(() => {
    expect anonymous().get("/hearings").body == `{"hearings":[],"next":null}`
    town = display_site_plan_on_1_march()
    towns = ["A", "B", "C"].map(title => town.with_another_proposal(title))
    for proposal in towns { _ = proposal.add_exhibit("site_plan", "a") }
    (a, b, c) = (towns[0], towns[1], towns[2])

    // `tx.now` stands still after a small step back, so these all have the same `recorded_at`.
    if each(true, false) { move_clock(-30s) }
    _ = (a.set_hearing(23), c.set_hearing(16), b.set_hearing(16))

    first = anonymous().get("/hearings?limit=2")
    expect hearings_in(first) == ["C 1 upcoming", "B 1 upcoming"]
    last = anonymous().get("/hearings?limit=2&cursor={first.text_at("next")}")
    expect hearings_in(last) == ["A 1 upcoming"] and last.json_at("next") == "null"

    // A cursor that's older than the hearings' start doesn't bring one back.
    after_c = anonymous().get("/hearings?limit=1").text_at("next")
    go_to_march(17)
    for path in ["/hearings", "/hearings?cursor={after_c}"] {
      expect hearings_in(anonymous().get(path)) == ["A 1 upcoming"]
    }

    expect fields(b.read("/hearing"), ["set_hearing.hearing", "set_hearing.status"]) == `1 "past"`
    expect fields(b.set_hearing(23), ["hearing", "exhibits.0.days_by_hearing"]) == "2 15"
    _ = a.cancel(1)

    kill()
    start([])
    expect hearings_in(anonymous().get("/hearings")) == ["B 2 upcoming"]
  })
}

test "a proposal lists all its hearings, and shows the newest that isn't cancelled" with scenarios {
  with_server(() => {
    town = set_hearing_for_16_march()
    other = town.with_another_proposal()
    go_to_march(17)
    _ = town.set_hearing(23)
    expect town.read("/hearing").int_at("set_hearing.hearing") == 2
    _ = (town.cancel(2), town.set_hearing(30), town.cancel(3))
    expect town.read("/hearing").int_at("set_hearing.hearing") == 1

    first = town.read("/hearings?limit=2")
    expect hearings_in(first) == ["Barn 3 cancelled", "Barn 2 cancelled"]
    last = town.read("/hearings?limit=2&cursor={first.text_at("next")}")
    expect hearings_in(last) == ["Barn 1 past"] and last.json_at("next") == "null"

    expect other.read("/hearings").body == `{"hearings":[],"next":null}`
    expect other.read("/hearing").json_at("set_hearing") == "null"
    expect anonymous().get("/proposals/unknown/hearings").status() == 404
  })
}

// A clock that's wrong

// The machine boots with its clock behind, and it's put right after `act`.
fn Town.with_slow_clock(self, behind: Duration, act: fn(Town)) {
  kill()
  move_clock(-behind)
  start([])
  act(Town { ..self, clerk: log_in("clerk"), applicant: log_in("ann") })
  move_clock(behind)
}

test "a slow clock doesn't credit a new exhibit with days before its proposal" with scenarios {
  with_server(() => {
    town = set_up_town()
    town.with_slow_clock(9_000 * day, slow => _ = slow.add_exhibit("plan", "first"))
    expect town.files_on("2027-02-28") == []
    expect town.earliest_hearing() == "null"
  })
}

test "a slow clock doesn't let a replacement or a withdrawal rewrite the past" with scenarios {
  with_server(() => {
    town = set_up_town()
    _ = town.add_exhibit("plan", "first")
    wait(9 * day)
    town.with_slow_clock(10 * day, slow => {
      _ = if each(true, false) { slow.replace(1, "second") } else { slow.withdraw(1, 1, "dropped") }
    })

    expect town.files_on("2027-03-05") == ["first"]
    expect town.replace(1, "second").status() == 201
    expect (town.qualifying_days(), town.earliest_hearing()) == (0, "2027-03-16")
  })
}

test "a slow clock doesn't let a change of rules reach back to past days" with scenarios {
  with_server(() => {
    first = tuesday_rules.with_holiday("2027-03-05")
    town = display_site_plan_on_1_march(first)
    go_to_march(10)
    rules = each(
      tuesday_rules,
      Rules { ..first, display_weekdays: working_days + ["saturday"] },
      Rules { ..first, display_weekdays: working_days.filter(name => name != "monday") },
    )

    town.with_slow_clock(10 * day, slow => {
      reply = put_rules(slow.clerk, rules)
      expect (reply.status(), reply.text_at("error")) == (503, "clock_behind")
    })

    expect town.qualifying_days() == 5
    town.revise(rules)
    expect town.qualifying_days() == 5
  })
}

test "a holiday can be added while the clock is slow, and that gives back no other" with scenarios {
  with_server(() => {
    town = display_site_plan_on_1_march(tuesday_rules.with_holiday("2027-03-05"))
    go_to_march(10)
    town.revise(tuesday_rules)
    town.with_slow_clock(10 * day, slow => slow.revise(tuesday_rules.with_holiday("2027-03-08")))
    expect town.qualifying_days() == 4
  })
}

test "a proposal takes no upload or withdrawal until the clock has passed its last one"
    with scenarios {
  with_server(() => {
    town = set_up_town()
    other = town.with_another_proposal()
    _ = town.add_exhibit("plan", "first")
    move_clock(48h)
    last = if each(true, false) {
      town.add_exhibit("study", "a")
    } else {
      town.withdraw(1, 1, "dropped")
    }

    expect last.status() == 201

    move_clock(-24h)
    record = town.read("/exhibits").body
    for reply in [
      town.add_exhibit("plan", "b"),
      town.with_key("k1").replace(1, "draft 1"),
      town.withdraw(1, 1, "dropped"),
    ] {
      expect (reply.status(), reply.text_at("error")) == (503, "clock_behind")
    }

    expect town.read("/exhibits").body == record
    expect other.add_exhibit("plan", "c").status() == 201

    move_clock(24h)
    expect town.with_key("k1").replace(1, "draft 1").int_at("versions.size") == 2
    expect town.withdraw(1, 2, "dropped").status() == 201
  })
}

test "a hearing can still be read if a wrong clock dates an exhibit before its kind"
    with scenarios {
  with_server(() => {
    town = set_hearing_for_16_march()
    go_to_march(17)
    for days in [2, 30] {
      town.revise(tuesday_rules.asking("site_plan", 11).asking("survey", days))
    }

    town.with_slow_clock(7 * day, slow => expect slow.add_exhibit("survey", "b").status() == 201)
    names = ["notice_holds", "exhibits.0.required_days", "exhibits.1.required_days"]
    expect fields(town.read("/hearings/1"), names) == "true 10 2"
  })
}

test "a hearing keeps its period if a wrong clock dates a refiling after its old kind left"
    with scenarios {
  with_server(() => {
    town = display_site_plan_on_1_march()
    _ = town.set_hearing(16)
    go_to_march(17)
    _ = town.refile(1, "traffic_study")
    town.with_slow_clock(7 * day, slow => slow.revise(tuesday_rules.without("site_plan")))
    expect town.notice_and_period() == `"past" true 10 10`

    town.revise(tuesday_rules.asking("site_plan", 20))
    expect town.notice_and_period() == `"past" true 10 10`
  })
}

test "a kind that came back keeps its new period for a hearing, whatever is refiled later"
    with scenarios {
  with_server(() => {
    town = display_site_plan_on_1_march()
    town.revise(tuesday_rules.without("photo"))
    _ = town.set_hearing(16)
    go_to_march(17)
    town.revise(tuesday_rules.asking("photo", 20))
    town.with_slow_clock(7 * day, slow => expect slow.add_exhibit("photo", "b").status() == 201)
    expect town.read("/hearings/1").int_at("exhibits.1.required_days") == 20
    expect town.refile(2, "site_plan").status() == 201
    expect town.read("/hearings/1").int_at("exhibits.1.required_days") == 20
  })
}

test "a small step back of the clock refuses nothing, and keeps a history in order" with scenarios {
  with_server(() => {
    town = set_up_town()
    uploaded = town.add_exhibit("plan", "first").text_at("versions.0.displayed_at")
    move_clock(-30s)
    expect town.withdraw(1, 1, "dropped").text_at("versions.0.withdrawals.0.recorded_at")
      == uploaded
    expect town.replace(1, "second").text_at("versions.1.displayed_at") == uploaded
  })
}

// Retries

test "an upload that's sent again weeks later adds no exhibit" with scenarios {
  with_server(() => {
    go_to_march(1)
    town = set_up_town(tuesday_rules)
    first = town.with_key("k1").add_exhibit("site_plan", "a")
    expect town.set_hearing(16).status() == 201

    go_to(at_march(2, 10h))
    again = town.with_key("k1").add_exhibit("site_plan", "a")
    expect (again.status(), again.int_at("exhibit")) == (201, 1)
    expect (town.earliest_hearing(), town.notice()) == ("2027-03-16", "true 10")

    kill()
    start([])
    go_to_march(30)
    expect status_and_body(town.with_key("k1").add_exhibit("site_plan", "a")) == (201, first.body)
    expect fields(town.read("/exhibits"), ["exhibits.size", "exhibits.0.versions.size"]) == "1 1"
  })
}

test "a late retry of a replacement doesn't put an older file back" with scenarios {
  with_server(() => {
    town = display_site_plan_on_1_march()
    first = town.with_key("k2").replace(1, "B")
    _ = (town.replace(1, "C"), town.classify(1, 2, "minor"), town.classify(1, 3, "minor"))

    go_to_march(3)
    expect status_and_body(town.with_key("k2").replace(1, "B")) == (201, first.body)
    expect town.read("/exhibits/1").int_at("versions.size") == 3
    expect town.files_on("2027-03-03") == ["C"] and town.earliest_hearing() == "2027-03-16"
  })
}

// An exhibit's reply lists all its decisions, and JSON takes six bytes for each of these
// characters.
test "a retry gets its first reply, however long that is" with scenarios {
  set_time_limit(5m)
  with_server(() => {
    town = display_site_plan_on_1_march()
    reason = "\u{1}".repeat(2_000)
    for turn in 0..90 { _ = town.refile(1, ["photo", "site_plan"][turn % 2], reason) }
    first = town.with_key("k3").replace(1, "B")
    expect first.body.size > 1 << 20

    again = town.with_key("k3").replace(1, "B")
    expect again.status() == 201
    expect again.body == first.body
  })
}

// A write that was accepted, with its key and its reply.
data Sent { by: Text, method: Text, path: Text, body: Text, key: Text, reply: Reply }

fn send_with_key(client: TestClient, key: Str, method: Str, path: Str, body: Str) -> Reply {
  client.with_header("idempotency-key", key).call(method, path, body)
}

// Makes one write of each kind.
fn Town.write_everything(self) -> List<Sent> {
  exhibit = "{@path}/exhibits/1"
  open_outage = @report_outage(`"from":"2027-02-01T06:00:00Z"`).text_at("id")
  because = `{"reason":"Asked for"}`
  writes = [
    ("clerk", "PUT", "/town", tuesday_rules.json()),
    ("clerk", "POST", "/proposals", `{"title":"Shed","applicant":"ann"}`),
    ("clerk", "POST", "/outages/{open_outage}/end", `{"until":"2027-02-01T07:00:00Z"}`),
    ("clerk", "POST", "/outages/{open_outage}/retraction", because),
    ("clerk", "POST", "/outages", `{"reason":"Storm",` + hour_on_4_march + "}"),
    ("ann", "POST", "{@path}/exhibits?title=Plan&kind=site_plan&filename=plan.pdf", "a"),
    ("ann", "POST", "{exhibit}/versions?filename=plan.pdf", "b"),
    ("clerk", "POST", "{exhibit}/versions/2/rulings", `{"change":"minor","reason":"Compared"}`),
    ("clerk", "POST", "{exhibit}/refilings", `{"kind":"photo","reason":"Misfiled"}`),
    ("clerk", "POST", "{@path}/hearings", `{"starts_at":"2027-03-23T23:00:00Z","place":"Hall"}`),
    ("clerk", "POST", "{@path}/hearings/1/cancellation", because),
    ("clerk", "POST", "{exhibit}/versions/2/withdrawals", `{"outcome":"dropped","reason":"Moot"}`),
  ]

  List.filled_by(writes.size, at => {
    (by, method, path, body) = writes[at]
    key = "key-{at}"
    reply = send_with_key(if by == "ann" { @applicant } else { @clerk }, key, method, path, body)
    expect reply.status() is 200 | 201
    Sent { by, method, path, body, key, reply }
  })
}

fn Sent.is_for(self, method: Str, route: Str) -> Bool {
  (parts, pattern) = (@path.cut('?').0.split('/').list(), route.split('/').list())
  @method == method
    and parts.size == pattern.size
    and List
      .filled_by(parts.size, at => pattern[at].starts_with(":") or pattern[at] == parts[at])
      .all(fits => fits)
}

test "the retries that are tested cover every route that writes to the record" with scenarios {
  with_server(() => {
    sent = set_up_town(tuesday_rules).write_everything()
    for (method, route) in scenarios.served_routes() {
      if method == "GET" or route is "/join" | "/login" | "/logout" | "/me/password" { continue }
      expect sent.any(write => write.is_for(method, route))
    }
  })
}

// The library's own tables, such as its sessions, begin with "kit_".
fn stored_record() -> List<scenarios.StoredRow> {
  scenarios.stored_rows().filter(row => not row.table.starts_with("kit_"))
}

type MinutesLater = Int where 0 <= it < 30 * 24 * 60

type Retries = List<(MinutesLater, Interruption)> where it.size <= 3

test "for 30 days, a repeat of any write gets its first reply and saves nothing" (retries: Retries)
    with scenarios {
  set_time_limit(5m)
  with_server(() => {
    town = set_up_town(tuesday_rules)
    began = server_time()
    sent = town.write_everything()
    record = stored_record()
    expect record.size >= sent.size

    last_minute = (30 * 24 * 60 - 1, Interruption.kill)
    for (minutes, how) in retries.sorted_by(retry => retry.0) + [last_minute] {
      go_to(max(began + 1m * minutes, server_time()))
      interrupt(how)
      (clerk, ann) = (log_in("clerk"), log_in("ann"))
      for write in sent {
        client = if write.by == "ann" { ann } else { clerk }
        again = send_with_key(client, write.key, write.method, write.path, write.body)
        expect status_and_body(again) == status_and_body(write.reply)
      }

      expect stored_record() == record
    }
  })
}

// Failures, limits and hostile callers

fn Town.send_draft(self, draft: Int) -> Reply {
  @with_key("key-{draft}").replace(1, "draft {draft}")
}

// This runs many times, with a crash, a power loss, a full disk or a failed sync at each write.
test "whatever fails, an acknowledged version is kept and a retry doesn't add another"
    with scenarios {
  set_time_limit(5m)
  with_server(() => {
    town = set_up_town()
    _ = town.add_exhibit("plan", "first")
    replies = simulate(() => tasks.map_index(2, draft => town.send_draft(draft)))

    versions = town.read("/exhibits/1").int_at("versions.size")
    saved = List.filled_by(versions, at => town.read("/exhibits/1/versions/{at + 1}/file").body)
    expect saved[0] == "first" and saved[1..].all(body => body == "draft 0" or body == "draft 1")
    for draft, reply in replies {
      if reply.end is :status(201) { expect saved.has("draft {draft}") }
    }

    for draft in 0..2 { expect town.send_draft(draft).status() == 201 }
    expect town.read("/exhibits/1").int_at("versions.size") == 3
  })
}

test "an upload that's still arriving at midnight doesn't earn the new day" with scenarios {
  with_server(() => {
    town = set_up_town()
    wait(19h + 59m)
    slow = town.sent_by(town.applicant.with_slow_body(2m).with_timeout(5m))
    expect slow.add_exhibit("plan", "a".repeat(100)).status() == 201
    expect town.earliest_hearing() == "2027-03-08"
  })
}

test "a proposal has at most 200 exhibits, and an exhibit 100 versions" with scenarios {
  set_time_limit(5m)
  with_server(() => {
    town = set_up_town()
    for _ in 0..200 { expect town.add_exhibit("plan", "a").status() == 201 }
    expect town.add_exhibit("plan", "a").text_at("error") == "too_many"
    for draft in 1..100 { expect town.replace(1, "draft {draft}").status() == 201 }
    expect town.replace(1, "last").text_at("error") == "too_many"
  })
}

// A place in a file, which is counted round again if it's past the end.
type Offset = Int where 0 <= it < 1 << 20

type Bit = Int where 0 <= it <= 7

type Damage = flip(Offset, Bit) | flip_from_end(Offset, Bit) | cut(Offset) | add(u8) | repeat_start

fn damaged(whole: [u8], damage: Damage) -> List<u8> {
  var bytes = copy whole
  match damage {
    :flip(at, bit) => bytes[at % whole.size] ^= u8(1 << bit)
    :flip_from_end(back, bit) => bytes[whole.size - 1 - back % whole.size] ^= u8(1 << bit)
    :cut(at) => bytes.truncate(at % whole.size)
    :add(byte) => bytes.push(byte)
    :repeat_start => for at in 0..65_536 { bytes[65_536 + at] = whole[at] }
  }

  bytes
}

test "however a stored file is damaged, it never downloads as if it were whole" (damage: Damage)
    with scenarios {
  set_time_limit(5m)
  with_server(() => {
    town = set_up_town()
    contents = List.filled_by(25_000, line => "{line.zero_pad(5)}\n").join("")
    url = town.add_exhibit("plan", contents).text_at("versions.0.url")
    tag = anonymous().get(url).header("etag")
    stored = scenarios.main_host().edit_disk(disk => {
      disk.files.keys().first_where(path => path.contains("blobs/") and not path.contains("/-"))
        else panic("the upload is stored")
    })

    whole = scenarios.read_file_bytes(stored) else panic("it was just listed")
    scenarios.write_file(stored, damaged(whole, damage))
    resuming = anonymous().with_header("if-range", tag).with_header("range", "bytes=0-")
    for client in [anonymous(), resuming] {
      expect client.get(url).end is :status(503) | :truncated
    }

    scenarios.write_file(stored, whole)
    expect status_and_body(anonymous().get(url)) == (200, contents)
  })
}

// test/run.py reaches the real limit.
fn small_main() -> u8 {
  serve(10) catch e { panic("the server failed: {e}") }
  0
}

fn with_ten_bytes_a_proposal(scenario: fn()) {
  scenarios.run(small_main, settings: clerk_settings, scenario)
}

test "a proposal's limit counts every version, and nothing of another proposal's" with scenarios {
  with_ten_bytes_a_proposal(() => {
    town = set_up_town()
    other = town.with_another_proposal()
    expect town.add_exhibit("plan", "1234").status() == 201
    expect town.replace(1, "567").status() == 201
    expect town.withdraw(1, 2, "dropped").status() == 201

    // A refused upload uses none of it, and a restart forgets none.
    expect town.replace(1, "four").text_at("error") == "over_quota"
    kill()
    start([])
    expect town.add_exhibit("study", "four").text_at("error") == "over_quota"
    expect town.add_exhibit("study", "890").status() == 201
    expect town.replace(2, "x").text_at("error") == "over_quota"
    expect town.files_on("2027-03-01") == ["890"]

    expect other.add_exhibit("plan", "12345").status() == 201
    expect other.replace(1, "67890").status() == 201
    expect other.replace(1, "x").text_at("error") == "over_quota"
  })
}

test "of the uploads that race for a proposal's last bytes, just one gets them" with scenarios {
  with_ten_bytes_a_proposal(() => {
    town = set_up_town()
    _ = town.add_exhibit("plan", "12345678")
    replies = simulate(only: [], () => tasks.map_index(3, i => {
      if i == 0 { town.add_exhibit("study", "s{i}") } else { town.replace(1, "p{i}") }
    }))

    expect replies.map(reply => reply.status()).sorted() == [201, 403, 403]
  })
}
