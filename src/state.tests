// These tests break each rule in `State.rules` on purpose. The routes never do, so nothing else
// would notice if a rule were weakened or removed.

fn revision() -> Revision {
  rules = TownRules {
    time_zone: "UTC",
    display_periods: Map.of_pairs([("plan", 3)]),
    display_weekdays: [:monday],
    hearing_weekdays: [:monday],
    holidays: Set(),
  }

  Revision { rules, recorded_at: Moment.epoch(), clerk: "clerk" }
}

fn proposal() -> Proposal {
  Proposal {
    title: "Barn",
    applicant: "ann",
    applicant_name: "Ann",
    opened_at: Moment.epoch(),
    clerk: "clerk",
  }
}

// Returns a State with one row in each table.
fn sample() -> State {
  var state = State {}
  state.revisions.put(1, revision())
  state.proposals.put("barn", proposal())
  state
}

fn is_allowed(user: Str, make_edit: fn(edit State)) -> Bool {
  before = sample()
  role = if user == "clerk" { clerk_role } else { 0 }
  var after = copy before, tx = saved_state.fake_tx(user, Moment.epoch(), role)
  make_edit(edit after)
  saved_state.run_rules(before, after, edit tx)
  tx.broken_rule is none
}

test "only a clerk revises the town's rules, and earlier revisions are kept" {
  expect is_allowed("clerk", state => state.revisions.put(2, revision()))
  expect not is_allowed("ann", state => state.revisions.put(2, revision()))
  expect not is_allowed("clerk", state => state.revisions.remove(1))
}

test "only a clerk opens a proposal, and nobody changes it" {
  expect is_allowed("clerk", state => state.proposals.put("shed", proposal()))
  expect not is_allowed("ann", state => state.proposals.put("shed", proposal()))
  expect not is_allowed("clerk", state => state.proposals.put("barn", Proposal {
    ..proposal(),
    applicant: "bo",
  }))
}
