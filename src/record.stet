// Turns the stored rows into the plain values that the rest of the code works on: a proposal's
// exhibits, the town's rules and calendars, and each exhibit's period and history. Most can be had
// as they are now, or as they stood at a cutoff.
part proofs/record

import error
import time { Date }
import ./calendar { Calendar, Day, Kind, Period, Revision, TownRules }
import ./counting
import ./display { Change, History, Outage, Standing, Version }
import ./facts
import ./state {
  Classification, Cutoff, DecisionKey, Exhibit, ExhibitId, Outcome, Refiling, RefilingKey, Ruling,
  State, Upload, VersionKey, Withdrawal,
}

fn is_before(moment: Moment, cutoff: Cutoff) -> Bool { cutoff is not some(end) or moment < end }

pub data VersionRecord {
  number: Int,
  upload: Upload,
  rulings: List<Ruling>,
  withdrawals: List<Withdrawal>,
}

// The record says what the stored rows do.
pub spec fn VersionRecord.is_true(self, state: State, id: ExhibitId, cutoff: Cutoff) -> Bool {
  identical(facts.upload_of(state, id, @number, cutoff), some(@upload))
    and are_rulings(@rulings, state, id, @number)
    and are_withdrawals(@withdrawals, state, id, @number, cutoff)
}

spec fn are_rulings(rulings: [Ruling], state: State, id: ExhibitId, version: Int) -> Bool {
  every change: Classification? {
    facts.is_ruled(state, id, version, change) == (rulings.last()?.change == change)
  }
}

spec fn are_withdrawals(
  withdrawals: [Withdrawal],
  state: State,
  id: ExhibitId,
  version: Int,
  cutoff: Cutoff,
) -> Bool {
  (every outcome: Outcome? {
    facts.has_outcome(state, id, version, outcome, cutoff)
      == (withdrawals.last()?.outcome == outcome)
  })
    and every moment: Moment {
      facts.is_withdrawn(state, id, version, moment, cutoff)
        == any row in withdrawals { row.recorded_at <= moment }
    }
}

fn rulings_of(state: State, id: ExhibitId, version: Int) -> List<Ruling> {
  claim are_rulings(result, state, id, version)

  rows = state.rulings.all().under((id.0, id.1, version)).to_list()
  prove every (key, row) in rows { state.rulings.row((id.0, id.1, version, key.3)) == row }
  prove every number: Int {
    if state.rulings.row((id.0, id.1, version, number)) is not none {
      rows.last() is some((key, _)) and number <= key.3
    }
  }

  rows.map(row => row.1)
}

fn withdrawal_rows(
  state: State,
  id: ExhibitId,
  version: Int,
  cutoff: Cutoff,
) -> List<(DecisionKey, Withdrawal)> {
  claim is_in_order(result, row => row.0.3)
  claim every (key, row) in result {
    facts.withdrawal_of(state, id, version, key.3, cutoff) == row
  }

  claim every number: Int {
    if facts.withdrawal_of(state, id, version, number, cutoff) is not none {
      any row in result { row.0.3 == number }
    }
  }

  var rows = state.withdrawals.all().under((id.0, id.1, version)).to_list()
  prove every (key, row) in rows { state.withdrawals.row((id.0, id.1, version, key.3)) == row }
  prove every number: Int {
    if state.withdrawals.row((id.0, id.1, version, number)) is not none {
      any row in rows { row.0.3 == number }
    }
  }

  proof filter_keeps_order(rows, row => row.0.3, row => is_before(row.1.recorded_at, cutoff))
  proof filter_is(rows, row => is_before(row.1.recorded_at, cutoff))
  rows.retain(row => is_before(row.1.recorded_at, cutoff))
  rows
}

fn withdrawals_of(state: State, id: ExhibitId, version: Int, cutoff: Cutoff) -> List<Withdrawal> {
  claim are_withdrawals(result, state, id, version, cutoff)

  rows = withdrawal_rows(state, id, version, cutoff)

  rows.map(row => row.1)
}

// The latest ruling is the one that stands.
pub fn VersionRecord.change(self) -> Change {
  if @number == 1 { return :original }
  match @rulings.last()?.change {
    none => :unclassified
    some(:minor) => :minor
    some(:substantial) => :substantial
  }
}

pub proof fn change_is_true(
  version: VersionRecord,
  state: State,
  id: ExhibitId,
  change: Change,
  cutoff: Cutoff,
) {
  require version.is_true(state, id, cutoff)
  claim facts.has_change(state, id, version.number, change) == (version.change() == change)
}

// A version comes off display at its earliest withdrawal. Later ones only change the outcome.
pub fn VersionRecord.withdrawn_at(self) -> Moment? {
  @withdrawals.map(row => row.recorded_at).min()
}

// `versions` is never empty, and starts with the original.
pub data ExhibitRecord { number: Int, exhibit: Exhibit, kind: Kind, versions: List<VersionRecord> }

// The record has the exhibit's row, its kind, and each of its versions, once and in order.
pub spec fn ExhibitRecord.is_true(self, state: State, proposal: Text, cutoff: Cutoff) -> Bool {
  state.exhibits.row((proposal, @number)) == @exhibit
    and facts.kind_of(state, (proposal, @number), cutoff) == @kind
    and (every version in @versions { version.is_true(state, (proposal, @number), cutoff) })
    and (every later in 0..@versions.size {
      every at in 0..later { @versions[at].number < @versions[later].number }
    })
    and every number: Int {
      if facts.upload_of(state, (proposal, @number), number, cutoff) is not none {
        any version in @versions { version.number == number }
      }
    }
}

pub fn ExhibitRecord.latest(self) -> read VersionRecord {
  @versions.last() else panic("an exhibit is saved with its first version")
}

pub fn ExhibitRecord.first_displayed_at(self) -> Moment {
  claim every version in @versions { result <= version.upload.displayed_at }
  claim any version in @versions { result == version.upload.displayed_at }

  @versions.map(version => version.upload.displayed_at).min()
    else panic("an exhibit is saved with its first version")
}

pub fn ExhibitRecord.awaits_ruling(self) -> Bool {
  @versions.any(version => version.change() is :unclassified)
}

pub fn ExhibitRecord.standing(self) -> Standing {
  claim not @versions.is_empty()

  match @latest().withdrawals.last()?.outcome {
    none => :displayed
    some(:awaiting_replacement) => :awaiting_replacement
    some(:dropped) => :dropped
  }
}

pub proof fn standing_is_true(
  found: ExhibitRecord,
  state: State,
  proposal: Text,
  standing: Standing,
  cutoff: Cutoff,
) {
  require found.is_true(state, proposal, cutoff), not found.versions.is_empty()
  claim facts.has_standing(state, (proposal, found.number), standing, cutoff)
    == (found.standing() == standing)
}

fn upload_rows(state: State, id: ExhibitId, cutoff: Cutoff) -> List<(VersionKey, Upload)> {
  claim is_in_order(result, row => row.0.2)
  claim every (key, row) in result {
    identical(facts.upload_of(state, id, key.2, cutoff), some(row))
  }

  claim every version: Int {
    if facts.upload_of(state, id, version, cutoff) is not none {
      any row in result { row.0.2 == version }
    }
  }

  var rows = state.uploads.all().under(id).to_list()
  prove every (key, row) in rows { identical(state.uploads.row((id.0, id.1, key.2)), some(row)) }
  prove every version: Int {
    if state.uploads.row((id.0, id.1, version)) is not none {
      any row in rows { row.0.2 == version }
    }
  }

  proof filter_keeps_order(rows, row => row.0.2, row => is_before(row.1.displayed_at, cutoff))
  proof filter_is(rows, row => is_before(row.1.displayed_at, cutoff))
  rows.retain(row => is_before(row.1.displayed_at, cutoff))
  rows
}

pub fn refiling_rows(state: State, id: ExhibitId) -> List<(RefilingKey, Refiling)> {
  claim result.size == state.refilings.count_under(id)
  claim every (key, row) in result { state.refilings.row((id.0, id.1, key.2)) == row }
  claim every number: Int {
    if state.refilings.row((id.0, id.1, number)) is not none {
      any row in result { row.0.2 == number }
    }
  }

  state.refilings.all().under(id).to_list()
}

// The latest refiling stands. Returns none if there's no such exhibit.
pub fn kind_of(state: State, id: ExhibitId, cutoff: Cutoff = none) -> Kind? {
  claim result == facts.kind_of(state, id, cutoff)

  var number: Int = state.refilings.count_under(id)
  while number > 0 {
    invariant facts.kind_of(state, id, cutoff) == facts.kind_after(state, id, number, cutoff)

    if state.refilings.get((id.0, id.1, number)) is some(row)
        and is_before(row.recorded_at, cutoff) {
      return row.to
    }

    number -= 1
  }

  state.exhibits.get(id)?.kind
}

// Fails with 404 if there's no such exhibit.
pub fn of_exhibit(
  state: State,
  proposal: Str,
  number: Int,
  cutoff: Cutoff = none,
) -> ExhibitRecord {
  claim succeeds == (state.exhibits.row((proposal, number)) is not none)
  claim if succeeds {
    result.number == number and result.is_true(state, proposal, cutoff)
  }

  id: ExhibitId = (proposal, number)
  exhibit = error.found(state.exhibits.get(id))
  kind = kind_of(state, id, cutoff) else panic("an exhibit has a kind")
  rows = upload_rows(state, id, cutoff)
  versions = rows.map(((key, upload)) => VersionRecord {
    number: key.2,
    upload,
    rulings: rulings_of(state, id, key.2),
    withdrawals: withdrawals_of(state, id, key.2, cutoff),
  })

  prove every at, version in versions { version.number == rows[at].0.2 }
  ExhibitRecord { number, exhibit, kind, versions }
}

// There's a true record of each of the proposal's exhibits, once and in order.
pub spec fn are_true(
  records: [ExhibitRecord],
  state: State,
  proposal: Text,
  cutoff: Cutoff,
) -> Bool {
  (every found in records {
    found.is_true(state, proposal, cutoff)
      and facts.is_listed(state, (proposal, found.number), cutoff)
  })
    and (every later in 0..records.size {
      every at in 0..later { records[at].number < records[later].number }
    })
    and every number: Int {
      if facts.is_listed(state, (proposal, number), cutoff) {
        any found in records { found.number == number }
      }
    }
}

fn was_added(state: State, id: ExhibitId, cutoff: Cutoff) -> Bool {
  moment = cutoff else return true
  state.uploads.get((id.0, id.1, 1)) is some(first) and first.displayed_at < moment
}

fn exhibit_keys(state: State, proposal: Str, cutoff: Cutoff) -> List<ExhibitId> {
  claim is_in_order(result, id => id.1)
  claim every id in result { facts.is_listed(state, (proposal, id.1), cutoff) }
  claim every number: Int {
    if facts.is_listed(state, (proposal, number), cutoff) {
      any id in result { id.1 == number }
    }
  }

  var keys = state.exhibits.all().under(proposal).keys()
  prove every id in keys {
    id.0 == proposal and state.exhibits.row((proposal, id.1)) is not none
  }

  prove every number: Int {
    if state.exhibits.row((proposal, number)) is not none {
      any id in keys { id.1 == number }
    }
  }

  proof filter_keeps_order(keys, id => id.1, id => was_added(state, id, cutoff))
  proof filter_is(keys, id => was_added(state, id, cutoff))
  keys.retain(id => was_added(state, id, cutoff))
  keys
}

// Fails with 404 if there's no such proposal.
pub fn of_proposal(state: State, proposal: Str, cutoff: Cutoff = none) -> List<ExhibitRecord> {
  claim succeeds == (state.proposals.row(proposal) is not none)
  claim if succeeds { are_true(result, state, proposal, cutoff) }

  _ = error.found(state.proposals.get(proposal))
  keys = exhibit_keys(state, proposal, cutoff)
  records = keys.map(((_, number)) => of_exhibit(state, proposal, number, cutoff))
  prove every at, found in records { found.number == keys[at].1 }
  records
}

// Call this only once a proposal has been found.
pub fn town_rules(state: State) -> TownRules {
  state.town_rules() else panic("the town's rules are set before its first proposal")
}

pub fn revisions(state: State) -> List<Revision> {
  claim identical(result, facts.revisions(state))

  state.revisions.all().values()
}

pub fn calendar_for(state: State, since: Moment, moment: Moment, ahead: Size) -> Calendar {
  claim facts.is_calendar(state, result, since, moment, ahead)

  town_rules(state).calendar(revisions(state), since, moment, ahead)
}

pub fn is_hearing_day(state: State, date: Date, cutoff: Cutoff) -> Bool {
  claim result == facts.is_hearing_day(state, date, cutoff)

  moment = cutoff else return town_rules(state).hears_on(date)
  calendar.rules_in_force(revisions(state), moment).hears_on(date)
}

fn had_left(state: State, id: ExhibitId, kind: Kind, revision: Int) -> Bool {
  claim result == facts.had_left(state, id, kind, revision)

  refiling_rows(state, id).any(((_, row)) => row.from == kind and row.revision < revision)
}

// The rules in force have every kind that's in use, unless a wrong clock dated some row. Such a
// kind has its last period if the exhibit had really left it before those rules were saved, or else
// the first that it was given afterward.
fn period_by_wrong_clock(
  state: State,
  id: ExhibitId,
  kind: Kind,
  all: [Revision],
  moment: Moment,
) -> Period? {
  (so_far, since) = (calendar.revisions_until(all, moment), calendar.revisions_since(all, moment))
  number_in_force = so_far.size
  nearest = if had_left(state, id, kind, number_in_force) {
    so_far.last_where(it => it.rules.display_periods.has(kind))
  } else {
    since.first_where(it => it.rules.display_periods.has(kind))
  }

  nearest?.rules.display_periods.get(kind)
}

// It's the period of the exhibit's kind, by the rules in force now or at the cutoff.
pub fn period(state: State, id: ExhibitId, cutoff: Cutoff = none) -> Period {
  claim facts.period(state, id, cutoff) == result

  kind = kind_of(state, id, cutoff) else panic("an exhibit has a kind")
  found = match cutoff {
    none => state.period_of(kind)
    some(moment) => {
      all = revisions(state)
      calendar.rules_in_force(all, moment).display_periods.get(kind)
        else period_by_wrong_clock(state, id, kind, all, moment)
    }
  }

  found else panic("a kind that's in use has a period")
}

// Leaves out the outages that were over by `since`. The town's pile up, and most are older than any
// one exhibit.
fn outages_of(state: State, id: ExhibitId, since: Moment) -> List<Outage> {
  claim every moment: Moment {
    if is_down(result, moment) { facts.is_down(state, id, moment) }
  }

  claim every moment: Moment {
    if since <= moment and facts.is_down(state, id, moment) { is_down(result, moment) }
  }

  reports = state.outages.all_with_key(it => it.proposal, "").values()
    + state.outages.all_with_key(it => it.proposal, id.0).values()
  reports
    .filter(report => {
      is_affected =
        (report.scope.proposal else id.0) == id.0 and (report.scope.exhibit else id.1) == id.1
      was_over = report.span.until is some(until) and until <= since
      is_affected and report.retraction is none and not was_over
    })
    .map(report => report.span)
}

spec fn is_down(outages: [Outage], moment: Moment) -> Bool {
  any outage in outages {
    outage.from <= moment and not (outage.until is some(until) and until <= moment)
  }
}

// The history has on display just what the rows do, at every moment.
pub spec fn ExhibitRecord.is_shown_by(
  self,
  history: History,
  state: State,
  id: ExhibitId,
  cutoff: Cutoff,
) -> Bool {
  history.versions.size == @versions.size
    and (every at, version in @versions {
      every moment: Moment {
        history.shows(at, moment) == facts.shows(state, id, version.number, moment, cutoff)
      }
    })
    and every moment: Moment {
      history.shows_any(moment) == facts.shows_any(state, id, moment, cutoff)
    }
}

// The history has every outage that came while the exhibit was on display, and none that's untrue.
pub spec fn has_true_outages(
  history: History,
  state: State,
  id: ExhibitId,
  cutoff: Cutoff,
) -> Bool {
  every moment: Moment {
    if facts.shows_any(state, id, moment, cutoff) {
      history.is_down(moment) == facts.is_down(state, id, moment)
    } else {
      facts.is_down(state, id, moment) or not history.is_down(moment)
    }
  }
}

pub fn history(
  state: State,
  proposal: Str,
  found: ExhibitRecord,
  cutoff: Cutoff = none,
) -> History {
  proved require found.is_true(state, proposal, cutoff)
  claim found.is_shown_by(result, state, (proposal, found.number), cutoff)
  claim has_true_outages(result, state, (proposal, found.number), cutoff)
  claim every day: Day {
    counting.qualifies(result, day) == facts.qualifies(state, (proposal, found.number), day, cutoff)
  }

  claim every day: Day {
    counting.qualifies(result.without_outages(), day)
      == facts.would_qualify(state, (proposal, found.number), day, cutoff)
  }

  versions = found.versions.map(version => Version {
    displayed_at: version.upload.displayed_at,
    change: version.change(),
    withdrawn_at: version.withdrawn_at(),
  })

  History {
    versions,
    outages: outages_of(state, (proposal, found.number), found.first_displayed_at()),
  }
}
