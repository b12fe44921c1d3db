// What a slow or a fast clock can and can't do to the record.
import server/scenarios { day, kill, move_clock, start, wait }
import /src/main { with_server }
import ./helpers/replies { fields }
import ./helpers/running { go_to_march, log_in }
import ./helpers/town_rules { Rules, put_rules, tuesday_rules, working_days }
import ./helpers/towns { Town, display_site_plan_on_1_march, set_hearing_for_16_march, set_up_town }

// The machine boots with its clock behind, and it's put right after `act`.
fn Town.with_slow_clock(self, behind: Duration, act: fn(Town)) {
  kill()
  move_clock(-behind)
  start([])
  act(Town { ..self, clerk: log_in("clerk"), applicant: log_in("ann") })
  move_clock(behind)
}

test "a slow clock doesn't credit a new exhibit with days before its proposal" with scenarios {
  with_server(() => {
    town = set_up_town()
    town.with_slow_clock(9_000 * day, slow => _ = slow.add_exhibit("plan", "first"))
    expect town.files_on("2027-02-28") == []
    expect town.earliest_hearing() == "null"
  })
}

test "a slow clock doesn't let a replacement or a withdrawal rewrite the past" with scenarios {
  with_server(() => {
    town = set_up_town()
    _ = town.add_exhibit("plan", "first")
    wait(9 * day)
    town.with_slow_clock(10 * day, slow => {
      _ = if each(true, false) { slow.replace(1, "second") } else { slow.withdraw(1, 1, "dropped") }
    })

    expect town.files_on("2027-03-05") == ["first"]
    expect town.replace(1, "second").status() == 201
    expect (town.qualifying_days(), town.earliest_hearing()) == (0, "2027-03-16")
  })
}

test "a slow clock doesn't let a change of rules reach back to past days" with scenarios {
  with_server(() => {
    first = tuesday_rules.with_holiday("2027-03-05")
    town = display_site_plan_on_1_march(first)
    go_to_march(10)
    rules = each(
      tuesday_rules,
      Rules { ..first, display_weekdays: working_days + ["saturday"] },
      Rules { ..first, display_weekdays: working_days.filter(name => name != "monday") },
    )

    town.with_slow_clock(10 * day, slow => {
      reply = put_rules(slow.clerk, rules)
      expect (reply.status(), reply.text_at("error")) == (503, "clock_behind")
    })

    expect town.qualifying_days() == 5
    town.revise(rules)
    expect town.qualifying_days() == 5
  })
}

test "a holiday can be added while the clock is slow, and that gives back no other" with scenarios {
  with_server(() => {
    town = display_site_plan_on_1_march(tuesday_rules.with_holiday("2027-03-05"))
    go_to_march(10)
    town.revise(tuesday_rules)
    town.with_slow_clock(10 * day, slow => slow.revise(tuesday_rules.with_holiday("2027-03-08")))
    expect town.qualifying_days() == 4
  })
}

test "a proposal takes no upload or withdrawal until the clock has passed its last one"
    with scenarios {
  with_server(() => {
    town = set_up_town()
    other = town.with_another_proposal()
    _ = town.add_exhibit("plan", "first")
    move_clock(48h)
    last = if each(true, false) {
      town.add_exhibit("study", "a")
    } else {
      town.withdraw(1, 1, "dropped")
    }

    expect last.status() == 201

    move_clock(-24h)
    record = town.read("/exhibits").body
    for reply in [
      town.add_exhibit("plan", "b"),
      town.with_key("k1").replace(1, "draft 1"),
      town.withdraw(1, 1, "dropped"),
    ] {
      expect (reply.status(), reply.text_at("error")) == (503, "clock_behind")
    }

    expect town.read("/exhibits").body == record
    expect other.add_exhibit("plan", "c").status() == 201

    move_clock(24h)
    expect town.with_key("k1").replace(1, "draft 1").int_at("versions.size") == 2
    expect town.withdraw(1, 2, "dropped").status() == 201
  })
}

test "a hearing can still be read if a wrong clock dates an exhibit before its kind"
    with scenarios {
  with_server(() => {
    town = set_hearing_for_16_march()
    go_to_march(17)
    for days in [2, 30] {
      town.revise(tuesday_rules.asking("site_plan", 11).asking("survey", days))
    }

    town.with_slow_clock(7 * day, slow => expect slow.add_exhibit("survey", "b").status() == 201)
    names = ["notice_holds", "exhibits.0.required_days", "exhibits.1.required_days"]
    expect fields(town.read("/hearings/1"), names) == "true 10 2"
  })
}

test "a hearing keeps its period if a wrong clock dates a refiling after its old kind left"
    with scenarios {
  with_server(() => {
    town = display_site_plan_on_1_march()
    _ = town.set_hearing(16)
    go_to_march(17)
    _ = town.refile(1, "traffic_study")
    town.with_slow_clock(7 * day, slow => slow.revise(tuesday_rules.without("site_plan")))
    expect town.notice_and_period() == `"past" true 10 10`

    town.revise(tuesday_rules.asking("site_plan", 20))
    expect town.notice_and_period() == `"past" true 10 10`
  })
}

test "a kind that came back keeps its new period for a hearing, whatever is refiled later"
    with scenarios {
  with_server(() => {
    town = display_site_plan_on_1_march()
    town.revise(tuesday_rules.without("photo"))
    _ = town.set_hearing(16)
    go_to_march(17)
    town.revise(tuesday_rules.asking("photo", 20))
    town.with_slow_clock(7 * day, slow => expect slow.add_exhibit("photo", "b").status() == 201)
    expect town.read("/hearings/1").int_at("exhibits.1.required_days") == 20
    expect town.refile(2, "site_plan").status() == 201
    expect town.read("/hearings/1").int_at("exhibits.1.required_days") == 20
  })
}

test "a small step back of the clock refuses nothing, and keeps a history in order" with scenarios {
  with_server(() => {
    town = set_up_town()
    uploaded = town.add_exhibit("plan", "first").text_at("versions.0.displayed_at")
    move_clock(-30s)
    expect town.withdraw(1, 1, "dropped").text_at("versions.0.withdrawals.0.recorded_at")
      == uploaded
    expect town.replace(1, "second").text_at("versions.1.displayed_at") == uploaded
  })
}
