// Whether a hearing's notice holds, before it begins and afterward.
import tasks
import server/scenarios { anonymous, kill, start }
import /src/main { with_server }
import ./helpers/replies { fields, hearings_in, refusal }
import ./helpers/running { at_march, go_to, go_to_march }
import ./helpers/town_rules { Rules, tuesday_rules }
import ./helpers/towns {
  Town, display_site_plan_on_1_march, hour_on_4_march, set_hearing_for_16_march, set_up_town,
}

// An upcoming hearing

test "a hearing is refused unless its notice would hold" with scenarios {
  with_server(() => {
    town = display_site_plan_on_1_march()
    for reply in [town.set_hearing(9), town.set_hearing(17)] {
      expect refusal(reply) == (409, "not_allowed")
      expect reply.text_at("message").contains("2027-03-16")
    }

    expect town.read("/hearing").json_at("set_hearing") == "null"
    set = town.set_hearing_at("2027-03-17T00:30:00Z")
    expect town.read("/hearing").json_at("set_hearing") == set.body
    expect fields(set, ["hearing", "notice_holds", "on_hearing_day"]) == "1 true true"
    expect set.json_at("exhibits")
      == `[{"exhibit":1,"title":"The site_plan","version":1,"standing":"displayed",`
        + `"awaits_ruling":false,"required_days":10,"days_by_hearing":10,"ready":true}]`
    expect refusal(town.set_hearing(each(9, 23))) == (409, "already_set")
  })
}

test "a proposal with nothing to read can't have a hearing set" with scenarios {
  with_server(() => {
    town = set_up_town()
    if each(true, false) {
      _ = town.add_exhibit("plan", "a")
      go_to_march(15)
      _ = town.withdraw(1, 1, each("dropped", "awaiting_replacement"))
    }

    reply = town.set_hearing(16)
    expect refusal(reply) == (409, "not_allowed") and not reply.text_at("message").contains("2027")
  })
}

test "an outage spoils an upcoming hearing, and the clerk sets another" with scenarios {
  with_server(() => {
    town = set_hearing_for_16_march()
    go_to_march(10)
    _ = town.report_outage(hour_on_4_march)
    expect town.notice() == "false 9"
    expect fields(town.read("/hearings/1"), ["status", "exhibits.0.ready"]) == `"upcoming" false`
    expect anonymous().get("/hearings").json_at("hearings.0") == town.read("/hearings/1").body

    expect fields(town.cancel(1), ["notice_holds", "on_hearing_day", "exhibits"]) == "null null []"
    expect fields(town.set_hearing(23), ["hearing", "notice_holds", "exhibits.0.days_by_hearing"])
      == "2 true 14"
    listed = town.read("/hearings")
    expect hearings_in(listed) == ["Barn 2 upcoming", "Barn 1 cancelled"]
    expect fields(listed, ["hearings.1.cancellation.reason", "hearings.1.notice_holds"])
      == `"Snow" null`
    expect refusal(town.cancel(1)) == (409, "cancelled")
  })
}

test "a dropped exhibit that comes back spoils a hearing, even if that's minor" with scenarios {
  with_server(() => {
    town = display_site_plan_on_1_march()
    _ = town.add_exhibit("site_plan", "b")
    expect town.set_hearing(16).status() == 201
    go_to_march(3)
    expect town.withdraw(2, 1, "dropped").status() == 201
    expect town.notice() == "true 10"

    go_to_march(10)
    expect (town.replace(2, "b").status(), town.classify(2, 2, "minor").status()) == (201, 201)
    names = ["exhibits.1.standing", "exhibits.1.days_by_hearing", "notice_holds"]
    expect fields(town.read("/hearings/1"), names) == `"displayed" 4 false`
    expect town.earliest_hearing() == "2027-03-30"
  })
}

test "an outage after the period is served holds up no hearing, even with no end" with scenarios {
  with_server(() => {
    town = display_site_plan_on_1_march()
    go_to_march(16)
    expect town.report_outage(`"from":"2027-03-16T09:00:00-04:00"`).status() == 201
    expect fields(town.read("/hearing"), ["earliest_hearing", "delayed_by"]) == `"2027-03-16" []`
    expect town.set_hearing(16).status() == 201
    expect town.notice() == "true 10"
  })
}

test "a hearing that races with a withdrawal is never set without its notice" with scenarios {
  with_server(() => {
    town = display_site_plan_on_1_march()
    replies = simulate(only: [], () => tasks.map_index(2, i => {
      if i == 0 { town.set_hearing(16) } else { town.withdraw(1, 1, "awaiting_replacement") }
    }))

    expect replies[1].status() == 201
    if replies[0].status() == 201 {
      expect replies[0].json_at("notice_holds") == "true" and town.notice() == "false 0"
    } else {
      expect refusal(replies[0]) == (409, "not_allowed")
    }
  })
}

// A hearing that has begun

test "nothing that happens after a hearing changes its notice" with scenarios {
  with_server(() => {
    town = set_hearing_for_16_march()
    forecast = town.read("/hearings/1").body
    go_to_march(17)
    town.revise(Rules { ..tuesday_rules.asking("site_plan", 20), hearing_weekdays: ["thursday"] })
    for reply in [
      town.replace(1, "b"),
      town.add_exhibit("site_plan", "c"),
      town.withdraw(1, 2, "awaiting_replacement"),
      town.report_outage(`"from":"2027-03-16T19:00:00-04:00"`),
    ] {
      expect reply.status() == 201
    }

    as_it_stood = forecast.replace("upcoming", "past")
    expect town.notice() == "true 10" and town.read("/hearings/1").body == as_it_stood

    kill()
    start([])
    expect town.read("/hearings/1").body == as_it_stood
    expect refusal(town.cancel(1)) == (409, "begun")
  })
}

fn Town.notice_and_version(self) -> Text {
  "{@notice()} " + fields(@read("/hearings/1"), ["exhibits.0.version", "exhibits.0.awaits_ruling"])
}

test "a replacement just before a hearing spoils it, until it's ruled minor" with scenarios {
  with_server(() => {
    town = set_hearing_for_16_march()
    go_to(at_march(16, each(18h, 19h - 1s)))
    _ = town.replace(1, "b")
    go_to_march(17)
    expect town.notice_and_version() == "false 0 2 true"
    _ = town.classify(1, 2, "minor")
    expect town.notice_and_version() == "true 10 2 false"
  })
}

test "a replacement after a hearing has begun is ignored, however it's ruled" with scenarios {
  with_server(() => {
    town = set_hearing_for_16_march()
    go_to(at_march(16, each(19h, 20h)))
    _ = town.replace(1, "b")
    go_to_march(17)
    expect town.notice_and_version() == "true 10 1 false"
    expect town.classify(1, 2, "substantial").status() == 201
    expect town.notice_and_version() == "true 10 1 false"
  })
}

test "corrections about the time before a hearing count, whenever they're made" with scenarios {
  with_server(() => {
    town = set_hearing_for_16_march()
    go_to_march(18)
    id = town.report_outage(hour_on_4_march).text_at("id")
    expect town.notice() == "false 9"
    _ = town.clerk.post("/outages/{id}/retraction", `{"reason":"Wrong day"}`)
    expect town.notice() == "true 10"
    town.revise(tuesday_rules.with_holiday("2027-03-05"))
    expect town.notice() == "false 9"

    open = town.report_outage(`"from":"2027-03-10T10:00:00-05:00"`).text_at("id")
    expect town.notice() == "false 5"
    _ = town.clerk.post("/outages/{open}/end", `{"until":"2027-03-11T10:00:00-05:00"}`)
    expect town.notice() == "false 7"
  })
}

test "a late exhibit spoils a hearing, unless it's dropped beforehand" with scenarios {
  with_server(() => {
    town = set_hearing_for_16_march()
    go_to_march(10)
    _ = town.add_exhibit("site_plan", "b")
    names = ["notice_holds", "exhibits.1.days_by_hearing", "exhibits.1.standing"]
    expect fields(town.read("/hearings/1"), names) == `false 3 "displayed"`

    (date, expected) = each((15, `true 2 "dropped"`), (17, `false 3 "displayed"`))
    go_to_march(date)
    _ = town.withdraw(2, 1, "dropped")
    expect fields(town.read("/hearings/1"), names) == expected
    go_to_march(18)
    expect fields(town.read("/hearings/1"), names) == expected
  })
}

test "a withdrawal's outcome can't be corrected for a hearing that has begun" with scenarios {
  with_server(() => {
    town = set_hearing_for_16_march()
    _ = town.add_exhibit("site_plan", "b")
    (first, corrected) =
      each(("dropped", "awaiting_replacement"), ("awaiting_replacement", "dropped"))
    _ = town.withdraw(2, 1, first)
    go_to_march(17)
    expect town.withdraw(2, 1, corrected).status() == 201
    expect town.read("/hearings/1").text_at("exhibits.1.standing") == first
    expect town.notice() == "{first == "dropped"} 10"
  })
}

test "a holiday on a hearing's date spoils it only if it's listed beforehand" with scenarios {
  with_server(() => {
    town = set_hearing_for_16_march()
    (date, expected) =
      each((10, "false false true"), (16, "false false true"), (17, "true true true"))
    go_to_march(date)
    town.revise(tuesday_rules.with_holiday("2027-03-16"))
    names = ["on_hearing_day", "notice_holds", "exhibits.0.ready"]
    expect fields(town.read("/hearings/1"), names) == expected

    go_to_march(18)
    town.revise(tuesday_rules)
    expect fields(town.read("/hearings/1"), names) == expected
  })
}

test "a hearing goes by the period that was in force as it began" with scenarios {
  with_server(() => {
    town = set_hearing_for_16_march()
    go_to_march(15)
    town.revise(tuesday_rules.asking("site_plan", 11))
    go_to_march(17)
    town.revise(tuesday_rules)
    expect fields(town.read("/hearings/1"), ["notice_holds", "exhibits.0.required_days"])
      == "false 11"
  })
}
