// These tests break each rule in `State.rules` on purpose. The routes never do, so nothing else
// would notice if a rule were weakened or removed.

import time
import server/members
import ./times { hour }

// A rule has the name of its method. One that has a message for the client is reported by that.
table Rule              | text: Str {
  only_adds             | "nothing in the record is changed or removed"
  clerk_does_clerk_work | "only a clerk does a clerk's work"
  clerk_is_not_removed  | "a removed clerk adds nothing to the record"
  applicant_uploads     | "only a proposal's applicant uploads to it"
  has_first_versions    | "an exhibit comes with its first version"
  numbers_follow        | "rows are numbered in order"
  has_subjects          | "a row is about something that exists"
  has_true_times        | "an upload or a withdrawal has its true time"
  keeps_past_days       | "a slow clock gives back no day"
  is_signed             | "a clerk's row says who made it, and when"
  hearings_are_to_come  | "a hearing is set or cancelled before it begins"
  one_hearing_at_a_time | "a proposal has at most one upcoming hearing"
  hearings_have_notice  | "a hearing is set only if its notice holds"
  refilings_change_kind | "a refiling is from the present kind to another"
  has_periods           | "A kind of exhibit that's in use has to keep a display period."
  keeps_time_zone       | "The time zone can't change once there's a proposal."
}

fn revision() -> Revision {
  rules = TownRules {
    time_zone: "UTC",
    display_periods: Map.of_pairs([("plan", 3)]),
    display_weekdays: [:monday],
    hearing_weekdays: [:monday],
    holidays: Set(),
  }

  Revision { rules: Frozen.of(rules), recorded_at: Moment.epoch(), clerk: "clerk" }
}

fn proposal() -> Proposal {
  Proposal {
    title: "Barn",
    applicant: "ann",
    applicant_name: "Ann",
    opened_at: Moment.epoch(),
    clerk: "clerk",
  }
}

fn upload(contents: Str) -> Upload {
  Upload {
    file: attachments.fake_file(contents),
    filename: "plan.pdf",
    displayed_at: Moment.epoch(),
  }
}

fn ruling(change: Classification) -> Ruling {
  Ruling { change, reason: "Compared", recorded_at: Moment.epoch(), clerk: "clerk" }
}

fn withdrawal() -> Withdrawal {
  Withdrawal {
    outcome: :dropped,
    reason: "Not needed",
    recorded_at: Moment.epoch(),
    clerk: "clerk",
  }
}

fn outage(from: Duration, until: Duration?) -> OutageReport {
  OutageReport {
    scope: Scope { proposal: none, exhibit: none },
    span: Outage { from: Moment.epoch() + from, until: until.map(time => Moment.epoch() + time) },
    reason: "Storm",
    recorded_at: Moment.epoch(),
    clerk: "clerk",
  }
}

fn ended(until: Duration, clerk: Str = "clerk", at: Moment = Moment.epoch()) -> OutageReport {
  OutageReport { ..outage(0h, until), ending: Ending { recorded_at: at, clerk } }
}

// Returns a State with something in each table.
fn sample() -> State {
  var state = State {}
  state.revisions.put(1, revision())
  state.proposals.put("barn", proposal())
  state.exhibits.put(("barn", 1), Exhibit { title: "Plan", kind: "plan" })
  state.uploads.put(("barn", 1, 1), upload("first"))
  state.uploads.put(("barn", 1, 2), upload("second"))
  state.rulings.put(("barn", 1, 2, 1), ruling(:substantial))
  state.withdrawals.put(("barn", 1, 2, 1), withdrawal())
  state.outages.put("open", outage(0h, none))
  state.outages.put("ended", outage(0h, 2h))
  state
}

fn first_broken(tx: Tx) -> Rule? {
  text = (try tx.broken_rule).text()
  Rule.all.first_where(rule => rule.text == text) else panic("a rule isn't in the table: {text}")
}

// Returns the first rule that the edit breaks.
fn broken_rule(
  user: Str,
  make_edit: fn(edit State),
  before: State = sample(),
  now: Moment = Moment.epoch(),
) -> Rule? {
  role = if user == "clerk" { clerk_role } else { 0 }
  var after = copy before, tx = saved_state.fake_tx(user, now, role)
  make_edit(edit after)
  saved_state.run_rules(before, after, edit tx)
  first_broken(tx)
}

fn is_allowed(user: Str, make_edit: fn(edit State)) -> Bool { broken_rule(user, make_edit) is none }

fn add_exhibit(edit state: State, proposal: Str, number: Int, kind: Kind = "plan") {
  state.exhibits.put((proposal, number), Exhibit { title: "New", kind })
  state.uploads.put((proposal, number, 1), upload("new"))
}

test "only a clerk revises the town's rules, and earlier revisions are kept" {
  expect is_allowed("clerk", state => state.revisions.put(2, revision()))
  expect not is_allowed("ann", state => state.revisions.put(2, revision()))
  expect not is_allowed("clerk", state => state.revisions.remove(1))
}

test "only a clerk opens a proposal, and nobody changes it" {
  expect is_allowed("clerk", state => state.proposals.put("shed", proposal()))
  expect not is_allowed("ann", state => state.proposals.put("shed", proposal()))
  expect not is_allowed("clerk", state => state.proposals.put("barn", Proposal {
    ..proposal(),
    applicant: "bo",
  }))
}

test "only the applicant uploads, and nobody changes or removes a version" {
  user = each("ann", "bo", "clerk")
  expect is_allowed(user, state => state.uploads.put(("barn", 1, 3), upload("new")))
    == (user == "ann")
  expect not is_allowed(user, state => state.uploads.put(("barn", 1, 1), upload("new")))
  expect not is_allowed(user, state => state.uploads.remove(("barn", 1, 1)))
  expect not is_allowed(user, state => state.exhibits.remove(("barn", 1)))
}

test "an exhibit is of a kind that the town's rules know" {
  kind = each("plan", "poem")
  expect is_allowed("ann", state => add_exhibit(edit state, "barn", 2, kind)) == (kind == "plan")
}

test "a file's name can't be a path, or hide its extension" {
  expect is_filename("Façade study (rev. 2).pdf")
  expect not is_filename(
    each("", "..", "../a", `a\b`, "c:a", "a\nb", "a\tb", "a\u{202e}fdp.exe", "a.exe ")
  )
}

test "only a clerk rules, and an earlier ruling is kept" {
  expect is_allowed("clerk", state => state.rulings.put(("barn", 1, 2, 2), ruling(:minor)))
  expect not is_allowed("ann", state => state.rulings.put(("barn", 1, 2, 2), ruling(:minor)))
  expect not is_allowed("clerk", state => state.rulings.put(("barn", 1, 2, 1), ruling(:minor)))
}

test "only a clerk withdraws, and a withdrawal is kept" {
  expect is_allowed("clerk", state => state.withdrawals.put(("barn", 1, 2, 2), withdrawal()))
  expect not is_allowed("ann", state => state.withdrawals.put(("barn", 1, 2, 2), withdrawal()))
  expect not is_allowed("clerk", state => state.withdrawals.remove(("barn", 1, 2, 1)))
}

test "only a clerk records or ends an outage, and it can't be moved or removed" {
  expect is_allowed("clerk", state => state.outages.put("open", ended(1h)))
  expect not is_allowed("ann", state => state.outages.put("open", ended(1h, "ann")))
  expect not is_allowed("ann", state => state.outages.put("new", outage(0h, 1h)))
  expect not is_allowed("clerk", state => state.outages.put("open", outage(1h, none)))
  expect not is_allowed("clerk", state => state.outages.put("ended", outage(0h, 1h)))
  expect not is_allowed("clerk", state => state.outages.remove("ended"))
}

test "an end is signed as it's given, and at no other time" {
  early = OutageReport { ..outage(0h, none), ending: ended(1h).ending }
  (id, row) = each(("open", outage(0h, 1h)), ("open", early), ("new", early), ("new", ended(1h)))
  expect broken_rule("clerk", state => state.outages.put(id, row)) == :is_signed
}

test "an end and its signature never change, and an old end can't be signed afterward" {
  var before = sample()
  before.outages.put("signed", ended(2h, "deputy"))
  (id, row) = each(
    ("signed", ended(1h)),
    ("signed", ended(2h)),
    ("signed", ended(2h, "deputy", hour(1))),
    ("signed", outage(0h, 2h)),
    ("ended", ended(2h)),
  )

  expect broken_rule("clerk", state => state.outages.put(id, row), before) == :only_adds
}

test "only the applicant adds an exhibit, and only with its first version" {
  user = each("ann", "bo", "clerk")
  exhibit = Exhibit { title: "New", kind: "plan" }
  expect is_allowed(user, state => add_exhibit(edit state, "barn", 2)) == (user == "ann")
  expect broken_rule(user, state => state.exhibits.put(("barn", 2), exhibit))
    == if user == "ann" { :has_first_versions } else { :applicant_uploads }
}

test "a new row can't skip a number, or go before the first" {
  step = each(1, -9)
  expect broken_rule("clerk", state => state.revisions.put(2 + step, revision())) == :numbers_follow
  expect broken_rule("ann", state => add_exhibit(edit state, "barn", 2 + step)) == :numbers_follow
  expect broken_rule("ann", state => state.uploads.put(("barn", 1, 3 + step), upload("new")))
    == :numbers_follow
  decision = ("barn", 1, 2, 2 + step)
  expect broken_rule("clerk", state => state.rulings.put(decision, ruling(:minor)))
    == :numbers_follow
  expect broken_rule("clerk", state => state.withdrawals.put(decision, withdrawal()))
    == :numbers_follow
}

test "a proposal needs the town's rules, and a version needs its exhibit" {
  expect broken_rule("clerk", state => state.proposals.put("barn", proposal()), State {})
    == :has_subjects
  expect broken_rule("ann", state => state.uploads.put(("barn", 2, 1), upload("new")))
    == :has_subjects
}

test "a ruling is about a replacement, and a withdrawal about the latest version" {
  key = ("barn", 1, each(1, 3), 1)
  expect broken_rule("clerk", state => state.rulings.put(key, ruling(:minor))) == :has_subjects
  expect broken_rule("clerk", state => state.withdrawals.put(key, withdrawal())) == :has_subjects
}

test "an outage is of a proposal and an exhibit that exist" {
  scope = Scope { proposal: each("barn", "shed"), exhibit: each(none, 1, 2) }
  report = OutageReport { ..outage(0h, 1h), scope }
  exists = scope.proposal == "barn" and scope.exhibit != 2
  expect broken_rule("clerk", state => state.outages.put("new", report))
    == if exists { none } else { :has_subjects }
}

// The numbering rule would refuse most of these too, so this says which rule has to.
test "no row is removed, and no retraction is taken back" {
  expect broken_rule("clerk", state => state.revisions.remove(1)) == :only_adds
  expect broken_rule("clerk", state => state.proposals.remove("barn")) == :only_adds
  expect broken_rule("ann", state => state.exhibits.remove(("barn", 1))) == :only_adds
  expect broken_rule("ann", state => state.uploads.remove(("barn", 1, 1))) == :only_adds
  expect broken_rule("clerk", state => state.rulings.remove(("barn", 1, 2, 1))) == :only_adds
  expect broken_rule("clerk", state => state.withdrawals.remove(("barn", 1, 2, 1))) == :only_adds

  var before = sample()
  retraction = Retraction { reason: "Wrong day", recorded_at: Moment.epoch(), clerk: "clerk" }
  before.outages.put("open", OutageReport { ..outage(0h, none), retraction })
  expect broken_rule("clerk", state => state.outages.put("open", outage(0h, none)), before)
    == :only_adds
}

test "an upload or a withdrawal is dated now, and never before anything in its proposal" {
  var before = sample()
  (opened, uploaded, withdrawn) = (hour(each(1, 3)), hour(each(0, 2)), hour(each(0, 4)))
  before.proposals.put("barn", Proposal { ..proposal(), opened_at: opened })
  exhibit = each(1, 2)
  add_exhibit(edit before, "barn", 2)
  before.uploads.put(("barn", exhibit, 2), Upload { ..upload("second"), displayed_at: uploaded })
  before.withdrawals.put(("barn", exhibit, 2, 1), Withdrawal {
    ..withdrawal(),
    recorded_at: withdrawn,
  })

  // Another proposal's times don't matter.
  before.proposals.put("barns", Proposal { ..proposal(), opened_at: hour(9) })
  before.uploads.put(("barns", 1, 1), Upload { ..upload("later"), displayed_at: hour(9) })

  (now, dated) = (hour(each(0..6)), hour(each(0..7)))
  broken: Rule? = if dated == now and now >= max(opened, max(uploaded, withdrawn)) {
    none
  } else {
    :has_true_times
  }

  third = Upload { ..upload("third"), displayed_at: dated }
  expect broken_rule("ann", state => state.uploads.put(("barn", 1, 3), third), before, now)
    == broken
  another = Withdrawal { ..withdrawal(), recorded_at: dated }
  expect broken_rule(
    "clerk",
    state => state.withdrawals.put(("barn", 1, 2, 2), another),
    before,
    now,
  ) == broken
}

test "while the clock is behind any revision, the weekdays stay and no holiday leaves the list" {
  (holiday, another) = (time.date(hour(48)), time.date(hour(72)))
  rules = TownRules {
    ..revision().rules.value,
    display_weekdays: [:monday, :friday],
    holidays: Set.of([holiday]),
  }

  var before = sample()
  (first, second) = each((hour(1), hour(2)), (hour(2), hour(1)))
  before.revisions.put(1, Revision { ..revision(), recorded_at: first })
  before.revisions.put(2, Revision { ..revision(), rules: Frozen.of(rules), recorded_at: second })

  (revised, keeps_days) = each(
    (TownRules { ..rules, holidays: Set.of([another]) }, false),
    (TownRules { ..rules, display_weekdays: [:monday, :friday, :sunday] }, false),
    (TownRules { ..rules, display_weekdays: [:monday] }, false),
    (
      TownRules { ..rules, display_weekdays: [:friday, :monday], hearing_weekdays: [:sunday] },
      true,
    ),
    (TownRules { ..rules, holidays: Set.of([holiday, another]) }, true),
  )

  now = hour(each(0..4))
  third = Revision { ..revision(), rules: Frozen.of(revised), recorded_at: now }
  expect broken_rule("clerk", state => state.revisions.put(3, third), before, now)
    == if keeps_days or now >= hour(2) { none } else { :keeps_past_days }
}

test "the time zone can change only until there's a proposal" {
  rules = TownRules { ..revision().rules.value, time_zone: "Europe/Paris" }
  moved = Revision { ..revision(), rules: Frozen.of(rules) }
  expect broken_rule("clerk", state => state.revisions.put(2, moved)) == :keeps_time_zone

  var before = State {}
  before.revisions.put(1, revision())
  expect broken_rule("clerk", state => state.revisions.put(2, moved), before) == none
}

test "a new exhibit can't be backdated" {
  expect broken_rule("ann", state => add_exhibit(edit state, "barn", 2), now: hour(1))
    == :has_true_times
}

test "a clerk can't sign as another, or with another time" {
  (clerk, at) = each(("deputy", hour(0)), ("clerk", hour(-1)), ("clerk", hour(1)))
  retraction = Retraction { reason: "Wrong day", recorded_at: at, clerk }
  broken = broken_rule("clerk", state => match each(0..7) {
    0 => state.revisions.put(2, Revision { ..revision(), clerk, recorded_at: at })
    1 => state.proposals.put("shed", Proposal { ..proposal(), clerk, opened_at: at })
    2 => state.rulings.put(("barn", 1, 2, 2), Ruling { ..ruling(:minor), clerk, recorded_at: at })
    3 => state.withdrawals.put(("barn", 1, 2, 2), Withdrawal { ..withdrawal(), clerk: "deputy" })
    4 => state.outages.put("new", OutageReport { ..outage(0h, 1h), clerk, recorded_at: at })
    5 => state.outages.put("open", ended(1h, clerk, at))
    else => state.outages.put("open", OutageReport { ..outage(0h, none), retraction })
  })

  expect broken == :is_signed
}

test "a removed clerk adds nothing, even if their request got as far as a change" {
  var start = saved_state.fake_tx("", Moment.epoch())
  clerk = members.add_account(edit start, "dana", members.no_password(), database).id
  is_removed = each(true, false)
  if is_removed {
    members.disable(edit start, clerk, members.allowed_by_app(), database)
  }

  var after = sample(), tx = saved_state.fake_tx(clerk, Moment.epoch(), clerk_role)
  tx.members = start.members
  after.rulings.put(("barn", 1, 2, 2), Ruling { ..ruling(:minor), clerk })
  saved_state.run_rules(sample(), after, edit tx)
  expect first_broken(tx) == if is_removed { :clerk_is_not_removed } else { none }
}

fn hearing(starts_at: Moment, now: Moment = Moment.epoch(), sequence: Int = 1) -> Hearing {
  Hearing { starts_at, place: "Town hall", sequence, recorded_at: now, clerk: "clerk" }
}

// Returns a State in which the plan is on display, and hearing 1 is set for `first_hearing`.
fn with_hearing() -> State {
  var state = sample()
  state.withdrawals.remove(("barn", 1, 2, 1))
  state.outages.remove("open")
  state.hearings.put(("barn", 1), hearing(first_hearing))
  state
}

// Both are Mondays, by which the plan has had its period.
const first_hearing = Moment.epoch() + 24h * 25 + 19h
const second_hearing = first_hearing + 24h * 7

fn cancelled(at: Moment, clerk: Str = "clerk") -> Hearing {
  cancellation = Cancellation { reason: "Snow", recorded_at: at, clerk }
  Hearing { ..hearing(first_hearing), cancellation }
}

test "a clerk sets and signs the next hearing of a proposal that exists" {
  key: HearingKey = ("barn", 2)
  row = hearing(second_hearing, first_hearing, sequence: 2)
  (user, new_key, new_row, rule) = each<(Str, HearingKey, Hearing, Rule?)>(
    ("clerk", key, row, none),
    ("ann", key, Hearing { ..row, clerk: "ann" }, :clerk_does_clerk_work),
    ("clerk", ("barn", 3), row, :numbers_follow),
    ("clerk", ("barn", 0), row, :numbers_follow),
    ("clerk", key, Hearing { ..row, sequence: 1 }, :numbers_follow),
    ("clerk", key, Hearing { ..row, sequence: 3 }, :numbers_follow),
    ("clerk", ("shed", 1), row, :has_subjects),
    ("clerk", key, Hearing { ..row, clerk: "deputy" }, :is_signed),
    ("clerk", key, Hearing { ..row, recorded_at: hour(0) }, :is_signed),
    (
      "clerk",
      key,
      Hearing { ..row, cancellation: cancelled(first_hearing).cancellation },
      :is_signed,
    ),
  )

  broken =
    broken_rule(user, state => state.hearings.put(new_key, new_row), with_hearing(), first_hearing)
  expect broken == rule
}

test "a hearing is set for the future, and only once the last one has begun" {
  (now, rule) = each<(Moment, Rule?)>(
    (first_hearing - 1ms, :one_hearing_at_a_time),
    (first_hearing, none),
    (second_hearing - 1ms, none),
    (second_hearing, :hearings_are_to_come),
  )

  row = hearing(second_hearing, now, sequence: 2)
  broken = broken_rule("clerk", state => state.hearings.put(("barn", 2), row), with_hearing(), now)
  expect broken == rule
}

test "one change can't set two hearings of a proposal" {
  row = hearing(second_hearing, first_hearing, sequence: 2)
  broken = broken_rule("clerk", state => {
    for number in 2..=3 { state.hearings.put(("barn", number), row) }
  }, with_hearing(), first_hearing)

  expect broken == :one_hearing_at_a_time
}

test "a hearing can't be moved or removed" {
  broken = broken_rule(
    "clerk",
    state => match each(0..3) {
      0 => state.hearings.put(("barn", 1), hearing(second_hearing))
      1 => state.hearings.put(("barn", 1), Hearing { ..hearing(first_hearing), place: "Library" })
      else => state.hearings.remove(("barn", 1))
    },
    with_hearing(),
  )

  expect broken == :only_adds
}

test "a clerk cancels a hearing before it begins, and signs that" {
  last_moment = first_hearing - 1ms
  moved = Hearing { ..cancelled(last_moment), starts_at: second_hearing }
  (user, now, row, rule) = each<(Str, Moment, Hearing, Rule?)>(
    ("clerk", last_moment, cancelled(last_moment), none),
    ("clerk", first_hearing, cancelled(first_hearing), :hearings_are_to_come),
    ("clerk", first_hearing, cancelled(last_moment), :is_signed),
    ("clerk", last_moment, cancelled(last_moment, "deputy"), :is_signed),
    ("ann", last_moment, cancelled(last_moment, "ann"), :clerk_does_clerk_work),
    ("clerk", last_moment, moved, :only_adds),
  )

  broken = broken_rule(user, state => state.hearings.put(("barn", 1), row), with_hearing(), now)
  expect broken == rule
}

test "a cancellation can't be changed or taken back" {
  var before = with_hearing()
  before.hearings.put(("barn", 1), cancelled(hour(0), "deputy"))
  row = each(cancelled(hour(0)), hearing(first_hearing))
  expect broken_rule("clerk", state => state.hearings.put(("barn", 1), row), before) == :only_adds
}

test "a hearing can't be set before the period is served, or on a day with no hearings" {
  var before = with_hearing()
  before.hearings.remove(("barn", 1))
  early_by = each(0, 1, 7, 14)  // The plan's third Monday is the week before `first_hearing`.
  row = hearing(first_hearing - 24h * early_by)
  expect broken_rule("clerk", state => state.hearings.put(("barn", 1), row), before)
    == if early_by == 0 { none } else { :hearings_have_notice }
}

fn refiling(from: Kind, to: Kind) -> Refiling {
  Refiling {
    from,
    to,
    reason: "Misfiled",
    revision: 2,
    recorded_at: Moment.epoch(),
    clerk: "clerk",
  }
}

fn revision_with(kinds: [Str]) -> Revision {
  display_periods = Map.of(kinds, kind => (Kind(kind), Period(3)))
  Revision {
    ..revision(),
    rules: Frozen.of(TownRules { ..revision().rules.value, display_periods }),
  }
}

// Returns a State in which the plan has been refiled as a study.
fn with_refiling() -> State {
  var state = sample()
  state.revisions.put(2, revision_with(["plan", "study", "photo"]))
  state.refilings.put(("barn", 1, 1), refiling("plan", "study"))
  state
}

test "a clerk signs an exhibit's next refiling, from its present kind to another that's known" {
  key: RefilingKey = ("barn", 1, 2)
  row = refiling("study", "photo")
  (user, new_key, new_row, rule) = each<(Str, RefilingKey, Refiling, Rule?)>(
    ("clerk", key, row, none),
    ("clerk", key, refiling("study", "plan"), none),
    ("ann", key, Refiling { ..row, clerk: "ann" }, :clerk_does_clerk_work),
    ("clerk", ("barn", 1, 3), row, :numbers_follow),
    ("clerk", ("barn", 1, 0), row, :numbers_follow),
    ("clerk", key, Refiling { ..row, revision: 1 }, :numbers_follow),
    ("clerk", ("barn", 2, 1), row, :has_subjects),
    ("clerk", key, Refiling { ..row, clerk: "deputy" }, :is_signed),
    ("clerk", key, Refiling { ..row, recorded_at: hour(-1) }, :is_signed),
    ("clerk", key, refiling("plan", "photo"), :refilings_change_kind),
    ("clerk", key, refiling("study", "study"), :refilings_change_kind),
    ("clerk", key, refiling("study", "poem"), :has_periods),
  )

  broken = broken_rule(user, state => state.refilings.put(new_key, new_row), with_refiling())
  expect broken == rule
}

test "a refiling is never changed or removed, and nor is the kind that was uploaded" {
  broken = broken_rule(
    "clerk",
    state => match each(0..3) {
      0 => state.refilings.put(("barn", 1, 1), refiling("plan", "photo"))
      1 => state.refilings.remove(("barn", 1, 1))
      else => state.exhibits.put(("barn", 1), Exhibit { title: "Plan", kind: "study" })
    },
    with_refiling(),
  )

  expect broken == :only_adds
}

type Pick = Int where 0 <= it <= 2

// Each step refiles one of three exhibits, which all begin as plans.
test "a kind can leave the rules exactly when no exhibit has it now" (
  steps: List<(Pick, Pick)>,
  leaving: Pick,
) {
  kinds: List<Kind> = ["plan", "study", "photo"]
  var before = sample(), present = List.filled(3, kinds[0])
  before.revisions.put(2, revision_with(["plan", "study", "photo"]))
  for number in 2..=3 { add_exhibit(edit before, "barn", number) }
  for (at, to) in steps {
    if present[at] == kinds[to] { continue }
    number = before.refilings.count_under(("barn", at + 1)) + 1
    before.refilings.put(("barn", at + 1, number), refiling(present[at], kinds[to]))
    present[at] = kinds[to]
  }

  third = revision_with([kinds[(leaving + 1) % 3], kinds[(leaving + 2) % 3]])
  expect broken_rule("clerk", state => state.revisions.put(3, third), before)
    == if present.has(kinds[leaving]) { :has_periods } else { none }
}
