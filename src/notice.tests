import server/attachments
import ./calendar { Revision, TownRules }
import ./state { Exhibit, Proposal, Refiling, Upload, Withdrawal }

// It's Thursday 8 January 1970, and the plan has had six days.
const starts_at = Moment.epoch() + 24h * 7 + 19h

fn revision(period: calendar.Period, recorded_at: Moment) -> Revision {
  rules = TownRules {
    time_zone: "UTC",
    display_periods: Map.of_pairs([("plan", period), ("study", 7)]),
    display_weekdays: calendar.Weekday.all,
    hearing_weekdays: [:thursday],
    holidays: Set(),
  }

  Revision { rules: Frozen.of(rules), recorded_at, clerk: "clerk" }
}

fn add_version(edit state: State, exhibit: Int, version: Int, displayed_at: Moment) {
  state.exhibits.put(("barn", exhibit), Exhibit { title: "Plan", kind: "plan" })
  upload = Upload { file: attachments.fake_file("plan"), filename: "plan.pdf", displayed_at }
  state.uploads.put(("barn", exhibit, version), upload)
}

test "what's saved just as a hearing begins comes after it, but a forecast leaves nothing out" {
  var state = State {}
  opened_at = Moment.epoch() + 9h
  state.revisions.put(1, revision(6, opened_at))
  state.proposals.put("barn", Proposal {
    title: "Barn",
    applicant: "ann",
    applicant_name: "Ann",
    opened_at,
    clerk: "clerk",
  })

  add_version(edit state, 1, 1, opened_at)
  (at, now) = (starts_at - each(0ms, 1ms), starts_at - each(0ms, 1ms))
  withdrawal = Withdrawal {
    outcome: :dropped,
    reason: "Not needed",
    recorded_at: at,
    clerk: "clerk",
  }

  refiling = Refiling {
    from: "plan",
    to: "study",
    reason: "Misfiled",
    revision: 1,
    recorded_at: at,
    clerk: "clerk",
  }

  match each(0..5) {
    0 => add_version(edit state, 1, 2, at)
    1 => add_version(edit state, 2, 1, at)
    2 => state.withdrawals.put(("barn", 1, 1, 1), withdrawal)
    3 => state.refilings.put(("barn", 1, 1), refiling)
    else => state.revisions.put(2, revision(7, at))
  }

  expect judge(state, "barn", starts_at, now).notice_holds == (at == starts_at and now == starts_at)
}
