// The earliest hearing, and what delays it.
import server/scenarios { day, wait }
import /src/main { with_server }
import ./helpers/running { go_to_march }
import ./helpers/town_rules { Rules, put_rules, short_rules, tuesday_rules }
import ./helpers/towns { Town, display_site_plan_on_1_march, hour_on_4_march, set_up_town }

// The earliest hearing

test "the slowest exhibit sets the date, and is named as the delay" with scenarios {
  with_server(() => {
    town = set_up_town()
    expect town.earliest_hearing() == "null"
    _ = town.add_exhibit("plan", "a")
    expect town.earliest_hearing() == "2027-03-05"
    _ = town.add_exhibit("study", "b")

    wait(2 * day)
    report = town.read("/hearing")
    expect report.text_at("today") == "2027-03-03"
    expect report.text_at("earliest_hearing") == "2027-03-09"
    expect report.json_at("delayed_by")
      == `[{"exhibit":2,"title":"The study","cause":"display_period"}]`
    expect report.int_at("exhibits.1.qualifying_days") == 1
    expect report.text_at("exhibits.1.last_day_needed") == "2027-03-08"

    // The 17th is a holiday.
    wait(14 * day)
    expect town.earliest_hearing() == "2027-03-18"
    expect town.read("/hearing").json_at("delayed_by") == "[]"
  })
}

test "a day is over at the town's midnight" with scenarios {
  with_server(() => {
    town = set_up_town()
    _ = town.add_exhibit("plan", "a")
    wait(43h + 50m)
    expect town.qualifying_days() == 0
    wait(20m)
    expect town.qualifying_days() == 1
  })
}

test "a replacement restarts the count unless a clerk rules that it's minor" with scenarios {
  with_server(() => {
    town = set_up_town()
    _ = town.add_exhibit("plan", "first")
    wait(3 * day)
    _ = town.replace(1, "second")
    expect town.read("/hearing").json_at("exhibits.0.awaits_ruling") == "true"
    expect (town.qualifying_days(), town.earliest_hearing()) == (0, "2027-03-10")
    _ = town.classify(1, 2, "minor")
    expect (town.qualifying_days(), town.earliest_hearing()) == (2, "2027-03-05")
    _ = town.classify(1, 2, "substantial")
    expect (town.qualifying_days(), town.earliest_hearing()) == (0, "2027-03-10")
  })
}

test "an outage leaves no date until it ends, and then costs the days that it touched"
    with scenarios {
  with_server(() => {
    town = set_up_town()
    _ = town.add_exhibit("plan", "first")
    wait(5 * day + 1h)
    id = town.report_outage(`"from":"2027-03-03T23:59:00-05:00"`).text_at("id")
    expect town.earliest_hearing() == "null"
    expect town.read("/hearing").text_at("delayed_by.0.cause") == "outage_with_no_end"

    _ = town.clerk.post("/outages/{id}/end", `{"until":"2027-03-04T00:01:00-05:00"}`)
    expect town.earliest_hearing() == "2027-03-09"
    days = town.read("/exhibits/1/days")
    expect List.filled_by(days.int_at("days.size"), i => days.text_at("days.{i}.verdict"))
      == ["not_displayed", "counts", "outage", "outage", "counts"]

    _ = town.clerk.post("/outages/{id}/retraction", `{"reason":"Wrong day"}`)
    expect town.earliest_hearing() == "2027-03-08"
  })
}

test "another proposal's outage costs nothing" with scenarios {
  with_server(() => {
    town = set_up_town()
    other = town.with_another_proposal()
    _ = (town.add_exhibit("plan", "a"), other.add_exhibit("plan", "b"))
    _ = town.report_outage(
      other.scope() + `,"from":"2027-03-01T00:00:00Z","until":"9999-12-31T00:00:00Z"`
    )
    expect (town.earliest_hearing(), other.earliest_hearing()) == ("2027-03-05", "null")
  })
}

test "a withdrawn exhibit holds up the hearing until it's replaced or dropped" with scenarios {
  with_server(() => {
    town = set_up_town()
    _ = (town.add_exhibit("plan", "a"), town.add_exhibit("study", "b"))
    _ = town.withdraw(2, 1, "awaiting_replacement")
    expect town.earliest_hearing() == "null"
    expect town.read("/hearing").text_at("delayed_by.0.cause") == "awaiting_replacement"
    _ = town.withdraw(2, 1, "dropped")
    expect town.earliest_hearing() == "2027-03-05"
  })
}

test "changing a withdrawal's outcome doesn't give back the days since" with scenarios {
  with_server(() => {
    town = set_up_town()
    _ = town.add_exhibit("plan", "a")
    wait(2 * day)
    _ = town.withdraw(1, 1, "awaiting_replacement")
    wait(2 * day)
    _ = town.withdraw(1, 1, "dropped")
    expect town.qualifying_days() == 1
  })
}

test "new rules apply to an exhibit that's already on display" with scenarios {
  with_server(() => {
    town = set_up_town()
    _ = town.add_exhibit("plan", "a")
    _ = put_rules(town.clerk, Rules { ..short_rules, holidays: ["2027-03-02"] })
    expect town.earliest_hearing() == "2027-03-08"
  })
}

// The cause of a delay

test "an outage that delays a hearing is named as the cause" with scenarios {
  with_server(() => {
    town = display_site_plan_on_1_march()
    go_to_march(4)
    from = `"from":"2027-03-04T09:00:00-05:00"`
    mistyped = town.report_outage(from + `,"until":"2072-03-04T10:00:00-05:00"`).text_at("id")
    expect town.delays() == "null: 1 outage"
    _ = town.clerk.post("/outages/{mistyped}/retraction", `{"reason":"Wrong year"}`)
    expect town.delays() == "2027-03-16: 1 display_period"

    _ = town.report_outage(from + `,"until":"2027-03-04T10:00:00-05:00"`)
    expect town.delays() == "2027-03-23: 1 outage"
    _ = town.report_outage(`"from":"2027-03-04T11:00:00-05:00"`)
    expect town.delays() == "null: 1 outage_with_no_end"
  })
}

test "an outage that costs a day, but no hearing day, isn't the cause" with scenarios {
  with_server(() => {
    go_to_march(1)
    town = set_up_town(tuesday_rules)
    _ = town.add_exhibit("photo", "a")
    _ = town.report_outage(`"from":"2027-03-03T09:00:00-05:00","until":"2027-03-03T10:00:00-05:00"`)
    expect town.last_day_needed() == "2027-03-05"
    expect town.delays() == "2027-03-09: 1 display_period"
  })
}

test "each exhibit has its own cause, and a hearing day that has gone is nobody's" with scenarios {
  with_server(() => {
    town = display_site_plan_on_1_march()
    _ = (town.add_exhibit("traffic_study", "b"), town.add_exhibit("photo", "c"))
    _ = town.report_outage(town.scope() + `,"exhibit":1,` + hour_on_4_march)
    go_to_march(16)
    expect town.delays() == "2027-03-23: 1 outage, 2 display_period"
    go_to_march(17)
    expect town.delays() == "2027-03-23: "

    _ = town.withdraw(3, 1, "awaiting_replacement")
    _ = town.report_outage(`"from":"2027-03-17T14:00:00Z","until":"2072-03-17T15:00:00Z"`)
    expect town.delays() == "null: 2 outage, 3 awaiting_replacement"
  })
}
