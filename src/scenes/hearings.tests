// Setting, cancelling and listing hearings.
import tasks
import server/scenarios { anonymous, kill, move_clock, start }
import /src/main { with_server }
import ./helpers/replies { fields, hearings_in, refusal }
import ./helpers/running { at_march, go_to, go_to_march, try_log_in }
import ./helpers/towns { Town, display_site_plan_on_1_march, set_hearing_for_16_march }

// Setting and cancelling a hearing

test "a clerk sets a hearing, and anyone can read it" with scenarios {
  with_server(() => {
    town = display_site_plan_on_1_march()
    expect town.sent_by(town.applicant).set_hearing(16).status() == 403
    expect Town { ..town, path: "/proposals/unknown" }.set_hearing(16).status() == 404
    expect town.read("/hearings/1").status() == 404

    set = town.set_hearing_at("2027-03-17T00:30:00Z")
    expect (set.status(), set.int_at("hearing")) == (201, 1)
    expect "/proposals/{set.text_at("proposal")}" == town.path
    expect ["title", "starts_at", "date", "place", "status"].map(name => set.text_at(name))
      == ["Barn", "2027-03-17T00:30:00.000Z", "2027-03-16", "Town hall", "upcoming"]
    expect set.text_at("recorded_at").starts_with("2027-03-01T14:00:0")
    expect not set.contains(try_log_in("clerk").text_at("id")) and not set.contains("clerk")

    kill()
    start([])
    expect town.read("/hearings/1").body == set.body
  })
}

test "a hearing needs a place, and a time in the next ten years" with scenarios {
  with_server(() => {
    town = display_site_plan_on_1_march()
    go_to_march(3)
    for starts_at in [
      "2027-02-23T19:00:00-05:00",
      "2027-03-03T08:59:59-05:00",
      "2037-03-03T09:01:00-05:00",
      "9999-12-31T23:59:59-05:00",
      "2027-03-16",
    ] {
      expect town.set_hearing_at(starts_at).status() == 400
    }

    last_chance = "2037-03-03T09:00:00-05:00"
    for place in ["", " ", "a".repeat(501)] {
      expect town.set_hearing_at(last_chance, place).status() == 400
    }

    expect town.set_hearing_at(last_chance, "a".repeat(500)).status() == 201
  })
}

test "another hearing can be set only once the first has begun" with scenarios {
  with_server(() => {
    town = display_site_plan_on_1_march()
    _ = town.set_hearing(16)
    go_to(at_march(16, 19h - 1s))
    expect refusal(town.set_hearing(23)) == (409, "already_set")
    go_to(at_march(16, 19h))
    expect town.read("/hearings/1").text_at("status") == "past"
    expect town.set_hearing(23).int_at("hearing") == 2
  })
}

test "of the hearings that race to be set, just one is" with scenarios {
  with_server(() => {
    town = display_site_plan_on_1_march()
    replies = simulate(only: [], () => tasks.map_index(3, i => town.set_hearing(16 + 7 * i)))
    expect replies.map(reply => reply.status()).sorted() == [201, 409, 409]
    kept = town.read("/hearings/1").body
    expect replies.any(reply => reply.body == kept)
  })
}

test "a clerk cancels a hearing once, and it stays listed as it was set" with scenarios {
  with_server(() => {
    town = display_site_plan_on_1_march()
    set = town.set_hearing(16)
    expect set.json_at("cancellation") == "null"
    expect town.sent_by(town.applicant).cancel(1).status() == 403
    expect (town.cancel(2).status(), town.cancel(1, " ").status()) == (404, 400)

    go_to(at_march(16, 19h - 1s))
    cancelled = town.cancel(1)
    expect (cancelled.status(), cancelled.text_at("status")) == (200, "cancelled")
    expect cancelled.text_at("cancellation.reason") == "Snow"
    expect cancelled.text_at("cancellation.recorded_at").starts_with("2027-03-16T22:59:59")
    expect not cancelled.contains(try_log_in("clerk").text_at("id"))
    for name in ["hearing", "starts_at", "date", "place", "recorded_at"] {
      expect cancelled.json_at(name) == set.json_at(name)
    }

    expect town.set_hearing(23).int_at("hearing") == 2
    go_to_march(17)
    expect refusal(town.cancel(1)) == (409, "cancelled")
    expect town.read("/hearings/1").body == cancelled.body
  })
}

test "a hearing can't be cancelled once it has begun" with scenarios {
  with_server(() => {
    town = display_site_plan_on_1_march()
    _ = town.set_hearing(16)
    go_to(at_march(16, 19h))
    expect refusal(town.cancel(1)) == (409, "begun")
  })
}

test "of the cancellations that race for a hearing, just one is kept" with scenarios {
  with_server(() => {
    town = display_site_plan_on_1_march()
    _ = town.set_hearing(16)
    replies = simulate(only: [], () => tasks.map_index(3, i => town.cancel(1, "Reason {i}")))
    expect replies.map(reply => reply.status()).sorted() == [200, 409, 409]
    kept = town.read("/hearings/1").body
    expect replies.any(reply => reply.body == kept)
  })
}

// Lists of hearings

test "the agenda has the upcoming hearings, soonest first and then as they were set"
    with scenarios {
  with_server(() => {
    expect anonymous().get("/hearings").body == `{"hearings":[],"next":null}`
    town = display_site_plan_on_1_march()
    towns = ["A", "B", "C"].map(title => town.with_another_proposal(title))
    for proposal in towns { _ = proposal.add_exhibit("site_plan", "a") }
    (a, b, c) = (towns[0], towns[1], towns[2])

    // `tx.now` stands still after a small step back, so these all have the same `recorded_at`.
    if each(true, false) { move_clock(-30s) }
    _ = (a.set_hearing(23), c.set_hearing(16), b.set_hearing(16))

    first = anonymous().get("/hearings?limit=2")
    expect hearings_in(first) == ["C 1 upcoming", "B 1 upcoming"]
    last = anonymous().get("/hearings?limit=2&cursor={first.text_at("next")}")
    expect hearings_in(last) == ["A 1 upcoming"] and last.json_at("next") == "null"

    // A cursor that's older than the hearings' start doesn't bring one back.
    after_c = anonymous().get("/hearings?limit=1").text_at("next")
    go_to_march(17)
    for path in ["/hearings", "/hearings?cursor={after_c}"] {
      expect hearings_in(anonymous().get(path)) == ["A 1 upcoming"]
    }

    expect fields(b.read("/hearing"), ["set_hearing.hearing", "set_hearing.status"]) == `1 "past"`
    expect fields(b.set_hearing(23), ["hearing", "exhibits.0.days_by_hearing"]) == "2 15"
    _ = a.cancel(1)

    kill()
    start([])
    expect hearings_in(anonymous().get("/hearings")) == ["B 2 upcoming"]
  })
}

test "a proposal lists all its hearings, and shows the newest that isn't cancelled" with scenarios {
  with_server(() => {
    town = set_hearing_for_16_march()
    other = town.with_another_proposal()
    go_to_march(17)
    _ = town.set_hearing(23)
    expect town.read("/hearing").int_at("set_hearing.hearing") == 2
    _ = (town.cancel(2), town.set_hearing(30), town.cancel(3))
    expect town.read("/hearing").int_at("set_hearing.hearing") == 1

    first = town.read("/hearings?limit=2")
    expect hearings_in(first) == ["Barn 3 cancelled", "Barn 2 cancelled"]
    last = town.read("/hearings?limit=2&cursor={first.text_at("next")}")
    expect hearings_in(last) == ["Barn 1 past"] and last.json_at("next") == "null"

    expect other.read("/hearings").body == `{"hearings":[],"next":null}`
    expect other.read("/hearing").json_at("set_hearing") == "null"
    expect anonymous().get("/proposals/unknown/hearings").status() == 404
  })
}
