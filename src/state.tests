// These tests break each rule in `State.rules` on purpose. The routes never do, so nothing else
// would notice if a rule were weakened or removed.

fn revision() -> Revision {
  rules = TownRules {
    time_zone: "UTC",
    display_periods: Map.of_pairs([("plan", 3)]),
    display_weekdays: [:monday],
    hearing_weekdays: [:monday],
    holidays: Set(),
  }

  Revision { rules, recorded_at: Moment.epoch(), clerk: "clerk" }
}

fn proposal() -> Proposal {
  Proposal {
    title: "Barn",
    applicant: "ann",
    applicant_name: "Ann",
    opened_at: Moment.epoch(),
    clerk: "clerk",
  }
}

fn upload(contents: Str) -> Upload {
  Upload {
    file: attachments.fake_file(contents),
    filename: "plan.pdf",
    displayed_at: Moment.epoch(),
  }
}

fn ruling(change: Classification) -> Ruling {
  Ruling { change, reason: "Compared", recorded_at: Moment.epoch(), clerk: "clerk" }
}

fn withdrawal() -> Withdrawal {
  Withdrawal {
    outcome: :dropped,
    reason: "Not needed",
    recorded_at: Moment.epoch(),
    clerk: "clerk",
  }
}

fn outage(from: Duration, until: Duration?) -> OutageReport {
  OutageReport {
    scope: Scope { proposal: none, exhibit: none },
    span: Outage { from: Moment.epoch() + from, until: until.map(time => Moment.epoch() + time) },
    reason: "Storm",
    recorded_at: Moment.epoch(),
    clerk: "clerk",
  }
}

// Returns a State with something in each table.
fn sample() -> State {
  var state = State {}
  state.revisions.put(1, revision())
  state.proposals.put("barn", proposal())
  state.exhibits.put(("barn", 1), Exhibit { title: "Plan", kind: "plan" })
  state.uploads.put(("barn", 1, 1), upload("first"))
  state.rulings.put(("barn", 1, 1, 1), ruling(:substantial))
  state.withdrawals.put(("barn", 1, 1, 1), withdrawal())
  state.outages.put("open", outage(0h, none))
  state.outages.put("ended", outage(0h, 2h))
  state
}

fn is_allowed(user: Str, make_edit: fn(edit State)) -> Bool {
  before = sample()
  role = if user == "clerk" { clerk_role } else { 0 }
  var after = copy before, tx = saved_state.fake_tx(user, Moment.epoch(), role)
  make_edit(edit after)
  saved_state.run_rules(before, after, edit tx)
  tx.broken_rule is none
}

test "only a clerk revises the town's rules, and earlier revisions are kept" {
  expect is_allowed("clerk", state => state.revisions.put(2, revision()))
  expect not is_allowed("ann", state => state.revisions.put(2, revision()))
  expect not is_allowed("clerk", state => state.revisions.remove(1))
}

test "only a clerk opens a proposal, and nobody changes it" {
  expect is_allowed("clerk", state => state.proposals.put("shed", proposal()))
  expect not is_allowed("ann", state => state.proposals.put("shed", proposal()))
  expect not is_allowed("clerk", state => state.proposals.put("barn", Proposal {
    ..proposal(),
    applicant: "bo",
  }))
}

test "only the applicant uploads, and nobody changes or removes a version" {
  user = each("ann", "bo", "clerk")
  expect is_allowed(user, state => state.uploads.put(("barn", 1, 2), upload("new")))
    == (user == "ann")
  expect not is_allowed(user, state => state.uploads.put(("barn", 1, 1), upload("new")))
  expect not is_allowed(user, state => state.uploads.remove(("barn", 1, 1)))
  expect not is_allowed(user, state => state.exhibits.remove(("barn", 1)))
}

test "an exhibit is of a kind that the town's rules know" {
  kind = each("plan", "poem")
  expect is_allowed("ann", state => state.exhibits.put(("barn", 2), Exhibit { title: "New", kind }))
    == (kind == "plan")
}

test "a file's name can't be a path, or hide its extension" {
  expect is_filename("Façade study (rev. 2).pdf")
  expect not is_filename(
    each("", "..", "../a", `a\b`, "c:a", "a\nb", "a\tb", "a\u{202e}fdp.exe", "a.exe ")
  )
}

test "only a clerk rules, and an earlier ruling is kept" {
  expect is_allowed("clerk", state => state.rulings.put(("barn", 1, 1, 2), ruling(:minor)))
  expect not is_allowed("ann", state => state.rulings.put(("barn", 1, 1, 2), ruling(:minor)))
  expect not is_allowed("clerk", state => state.rulings.put(("barn", 1, 1, 1), ruling(:minor)))
}

test "only a clerk withdraws, and a withdrawal is kept" {
  expect is_allowed("clerk", state => state.withdrawals.put(("barn", 1, 1, 2), withdrawal()))
  expect not is_allowed("ann", state => state.withdrawals.put(("barn", 1, 1, 2), withdrawal()))
  expect not is_allowed("clerk", state => state.withdrawals.remove(("barn", 1, 1, 1)))
}

test "only a clerk records or ends an outage, and it can't be moved or removed" {
  expect is_allowed("clerk", state => state.outages.put("open", outage(0h, 1h)))
  expect not is_allowed("ann", state => state.outages.put("open", outage(0h, 1h)))
  expect not is_allowed("ann", state => state.outages.put("new", outage(0h, 1h)))
  expect not is_allowed("clerk", state => state.outages.put("open", outage(1h, none)))
  expect not is_allowed("clerk", state => state.outages.put("ended", outage(0h, 1h)))
  expect not is_allowed("clerk", state => state.outages.remove("ended"))
}
