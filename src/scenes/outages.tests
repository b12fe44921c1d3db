// Recording an outage, ending it and retracting it.
import tasks
import server/scenarios { anonymous, kill, start }
import /src/main { with_server }
import ./helpers/replies { fields }
import ./helpers/running { go_to_march, try_log_in }
import ./helpers/towns { display_site_plan_on_1_march, hour_on_4_march, set_up_town }

test "a clerk records an outage, ends it once, and may retract it" with scenarios {
  with_server(() => {
    town = set_up_town()
    id = town.report_outage(`"from":"2027-03-01T01:00:00-05:00"`).text_at("id")
    expect anonymous().get("/outages").json_at("outages.0.until") == "null"

    ending = `{"until":"2027-03-01T07:00:00Z"}`
    expect town.applicant.post("/outages/{id}/end", ending).status() == 403
    expect town.clerk.post("/outages/{id}/end", ending.replace("T07", "T06")).status() == 400
    expect town.clerk.post("/outages/{id}/end", ending).status() == 200
    expect town.clerk.post("/outages/{id}/end", ending).status() == 409

    retraction = `{"reason":"Wrong day"}`
    expect town.applicant.post("/outages/{id}/retraction", retraction).status() == 403
    expect town.clerk.post("/outages/{id}/retraction", retraction).status() == 200
    expect town.clerk.post("/outages/{id}/retraction", retraction).status() == 409
    expect anonymous().get("/outages").text_at("outages.0.retraction.reason") == "Wrong day"
  })
}

test "an outage shows when its end was recorded, and keeps who did it private" with scenarios {
  with_server(() => {
    town = set_up_town()
    go_to_march(3)
    open = town.report_outage(`"from":"2027-03-03T09:00:00-05:00"`)
    expect open.json_at("end_recorded_at") == "null"

    go_to_march(8)
    path = "/outages/{open.text_at("id")}"
    ended = town.clerk.post("{path}/end", `{"until":"2027-03-04T12:00:00-05:00"}`)
    given = (ended.text_at("until"), ended.text_at("end_recorded_at"))
    expect given.0 == "2027-03-04T17:00:00.000Z" and given.1.starts_with("2027-03-08T14:00:00")

    go_to_march(9)
    retracted = town.clerk.post("{path}/retraction", `{"reason":"Wrong day"}`)
    expect (retracted.text_at("until"), retracted.text_at("end_recorded_at")) == given

    kill()
    start([])
    listed = anonymous().get("/outages")
    expect listed.json_at("outages.0") == retracted.body
    expect not listed.contains(try_log_in("clerk").text_at("id")) and not listed.contains("clerk")
  })
}

test "an outage that comes with its end has no time for that" with scenarios {
  with_server(() => {
    span = `"from":"2027-03-01T06:00:00Z","until":"2027-03-01T07:00:00Z"`
    expect set_up_town().report_outage(span).json_at("end_recorded_at") == "null"
  })
}

test "of the ends that race for an outage, just one is kept" with scenarios {
  with_server(() => {
    town = set_up_town()
    id = town.report_outage(`"from":"2027-03-01T06:00:00Z"`).text_at("id")
    replies = simulate(only: [], () => tasks.map_index(3, i => {
      town.clerk.post("/outages/{id}/end", "\{\"until\":\"2027-03-01T0{7 + i}:00:00Z\"}")
    }))

    expect replies.map(reply => reply.status()).sorted() == [200, 409, 409]
    kept = anonymous().get("/outages").json_at("outages.0")
    expect replies.any(reply => reply.body == kept)
  })
}

test "an outage has to be a clerk's, and of something that exists" with scenarios {
  with_server(() => {
    town = set_up_town()
    _ = town.add_exhibit("plan", "first")
    from = `"from":"2027-03-01T06:00:00Z",`
    expect town.sent_by(town.applicant).report_outage(from + town.scope()).status() == 403
    expect town.report_outage(from + `"until":"2027-03-01T06:00:00Z"`).status() == 400
    expect town.report_outage(from + `"proposal":"unknown"`).status() == 400
    expect town.report_outage(from + `"exhibit":1`).status() == 400
    expect town.report_outage(from + town.scope() + `,"exhibit":2`).status() == 400
    expect town.report_outage(from + town.scope() + `,"exhibit":1`).status() == 201
  })
}

test "outages are listed newest first, in pages of 1 to 200" with scenarios {
  with_server(() => {
    town = display_site_plan_on_1_march()
    for reason in ["A", "B", "C"] {
      expect town.report_outage(hour_on_4_march, reason).status() == 201
    }

    first = anonymous().get("/outages?limit=2")
    expect fields(first, ["outages.size", "outages.0.reason", "outages.1.reason"]) == `2 "C" "B"`
    last = anonymous().get("/outages?limit=2&cursor={first.text_at("next")}")
    expect fields(last, ["outages.size", "outages.0.reason", "next"]) == `1 "A" null`
    expect [200, 0, 201].map(limit => anonymous().get("/outages?limit={limit}").status())
      == [200, 400, 400]
  })
}

test "an outage at either end of the calendar is still listed in RFC 3339" with scenarios {
  with_server(() => {
    town = set_up_town()
    (from, until) = (`"from":"0000-01-01T00:00:00+01:00"`, `"until":"9999-12-31T23:59:59-05:00"`)
    if each(true, false) {
      _ = town.report_outage("{from},{until}")
    } else {
      id = town.report_outage(from).text_at("id")
      _ = town.clerk.post("/outages/{id}/end", "\{{until}}")
    }

    listed = anonymous().get("/outages")
    expect listed.text_at("outages.0.until") == "9999-12-31T23:59:59.999Z"
    expect listed.text_at("outages.0.from") == "0000-01-01T00:00:00.000Z"
  })
}
