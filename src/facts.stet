// What the stored rows say, for claims to use. It's written from the spec and straight from the
// rows. It takes the code's types and calendar.stet's spec functions, but calls none of the code
// that it checks, and nothing that runs uses it.
import time { Date, epoch_day }
import tzdata
import zone { Zone }
import ./calendar {
  Calendar, Day, falls_on, from_the_one_in_force, has_true_display_days, Kind, Period, Revision,
  TownRules,
}
import ./display { Change, Standing }
import ./state { Classification, Cutoff, ExhibitId, Outcome, Refiling, State, Upload, Withdrawal }

pub spec fn upload_of(state: State, id: ExhibitId, version: Int, cutoff: Cutoff) -> Upload? {
  row = try state.uploads.row((id.0, id.1, version))
  if cutoff is some(moment) and moment <= row.displayed_at { none } else { row }
}

pub spec fn withdrawal_of(
  state: State,
  id: ExhibitId,
  version: Int,
  number: Int,
  cutoff: Cutoff,
) -> Withdrawal? {
  row = try state.withdrawals.row((id.0, id.1, version, number))
  if cutoff is some(moment) and moment <= row.recorded_at { none } else { row }
}

// The version's latest ruling says this, or with none, it has no ruling.
pub spec fn is_ruled(state: State, id: ExhibitId, version: Int, change: Classification?) -> Bool {
  if change is none {
    return every number: Int { state.rulings.row((id.0, id.1, version, number)) is none }
  }

  any number: Int {
    state.rulings.row((id.0, id.1, version, number))?.change == change and every later: Int {
      if later > number { state.rulings.row((id.0, id.1, version, later)) is none }
    }
  }
}

// The version's latest withdrawal says this, or with none, it was never withdrawn.
pub spec fn has_outcome(
  state: State,
  id: ExhibitId,
  version: Int,
  outcome: Outcome?,
  cutoff: Cutoff,
) -> Bool {
  if outcome is none {
    return every number: Int { withdrawal_of(state, id, version, number, cutoff) is none }
  }

  any number: Int {
    withdrawal_of(state, id, version, number, cutoff)?.outcome == outcome and every later: Int {
      if later > number { withdrawal_of(state, id, version, later, cutoff) is none }
    }
  }
}

pub spec fn is_uploaded(
  state: State,
  id: ExhibitId,
  version: Int,
  moment: Moment,
  cutoff: Cutoff,
) -> Bool {
  upload_of(state, id, version, cutoff) is some(upload) and upload.displayed_at <= moment
}

pub spec fn is_withdrawn(
  state: State,
  id: ExhibitId,
  version: Int,
  moment: Moment,
  cutoff: Cutoff,
) -> Bool {
  any number: Int {
    withdrawal_of(state, id, version, number, cutoff) is some(withdrawal)
      and withdrawal.recorded_at <= moment
  }
}

pub spec fn has_change(state: State, id: ExhibitId, version: Int, change: Change) -> Bool {
  match change {
    :original => version == 1
    :unclassified => version != 1 and is_ruled(state, id, version, none)
    :minor => version != 1 and is_ruled(state, id, version, :minor)
    :substantial => version != 1 and is_ruled(state, id, version, :substantial)
  }
}

pub spec fn is_latest(state: State, id: ExhibitId, version: Int, cutoff: Cutoff) -> Bool {
  upload_of(state, id, version, cutoff) is not none and every later: Int {
    if later > version { upload_of(state, id, later, cutoff) is none }
  }
}

pub spec fn has_standing(state: State, id: ExhibitId, standing: Standing, cutoff: Cutoff) -> Bool {
  any version: Int {
    is_latest(state, id, version, cutoff) and match standing {
      :displayed => has_outcome(state, id, version, none, cutoff)
      :awaiting_replacement => has_outcome(state, id, version, :awaiting_replacement, cutoff)
      :dropped => has_outcome(state, id, version, :dropped, cutoff)
    }
  }
}

// A version is on display from its upload until it's withdrawn or a later one is uploaded.
pub spec fn shows(
  state: State,
  id: ExhibitId,
  version: Int,
  moment: Moment,
  cutoff: Cutoff,
) -> Bool {
  is_uploaded(state, id, version, moment, cutoff)
    and not is_withdrawn(state, id, version, moment, cutoff)
    and every later: Int {
      if later > version { not is_uploaded(state, id, later, moment, cutoff) }
    }
}

pub spec fn shows_any(state: State, id: ExhibitId, moment: Moment, cutoff: Cutoff) -> Bool {
  any version: Int { shows(state, id, version, moment, cutoff) }
}

// An outage of the town, the proposal or the exhibit was under way, and hasn't been retracted.
pub spec fn is_down(state: State, id: ExhibitId, moment: Moment) -> Bool {
  any key: Text {
    state.outages.row(key) is some(report)
      and (report.scope.proposal is none or report.scope.proposal == id.0)
      and (report.scope.exhibit is none or report.scope.exhibit == id.1)
      and report.retraction is none
      and report.span.from <= moment
      and not (report.span.until is some(until) and until <= moment)
  }
}

// The exhibit could be read all day, and has had only minor changes since the day began.
pub spec fn qualifies(state: State, id: ExhibitId, day: Day, cutoff: Cutoff) -> Bool {
  day.is_display_day
    and (every moment: Moment {
      if day.start <= moment < day.end {
        shows_any(state, id, moment, cutoff) and not is_down(state, id, moment)
      }
    })
    and every version: Int {
      if upload_of(state, id, version, cutoff) is some(upload) and upload.displayed_at > day.start {
        has_change(state, id, version, :minor)
      }
    }
}

// The town's rules are those of the last revision, since revisions are numbered in order.
pub spec fn town_rules(state: State) -> TownRules? {
  state.revisions.row(state.revisions.size())?.rules
}

pub spec fn revisions(state: State) -> [Revision] { state.revisions.entries().map(row => row.1) }

pub spec fn town_zone(state: State) -> Zone? { tzdata.load((try town_rules(state)).time_zone) }

// The calendar is the town's as of `moment`, from the day that has `since` until `ahead` days after
// `moment`.
pub spec fn is_calendar(
  state: State,
  calendar: Calendar,
  since: Moment,
  moment: Moment,
  ahead: Int,
) -> Bool {
  rules = town_rules(state) else return false
  clocks = town_zone(state) else return false
  (first, date) = (clocks.to_local(min(since, moment)).date, clocks.to_local(moment).date)
  rules.is_calendar(clocks, calendar.days, epoch_day(first), epoch_day(date) + ahead)
    and has_true_display_days(calendar.days, revisions(state))
    and clocks.start_of_day(first) <= since
    and calendar.is_as_of(moment)
}

pub spec fn has_no_upload_before(
  state: State,
  id: ExhibitId,
  since: Moment,
  cutoff: Cutoff,
) -> Bool {
  every version: Int {
    if upload_of(state, id, version, cutoff) is some(upload) { since <= upload.displayed_at }
  }
}

// An exhibit is added with its first version.
pub spec fn is_listed(state: State, id: ExhibitId, cutoff: Cutoff) -> Bool {
  state.exhibits.row(id) is not none
    and (cutoff is none or upload_of(state, id, 1, cutoff) is not none)
}

pub spec fn refiling_of(state: State, id: ExhibitId, number: Int, cutoff: Cutoff) -> Refiling? {
  row = try state.refilings.row((id.0, id.1, number))
  if cutoff is some(moment) and moment <= row.recorded_at { none } else { row }
}

// The exhibit's kind after its first `count` refilings, of which the latest stands.
pub spec fn kind_after(state: State, id: ExhibitId, count: Int, cutoff: Cutoff) -> Kind? {
  if count <= 0 { return state.exhibits.row(id)?.kind }
  refiling_of(state, id, count, cutoff)?.to else kind_after(state, id, count - 1, cutoff)
}

// Refilings are numbered in order.
pub spec fn kind_of(state: State, id: ExhibitId, cutoff: Cutoff) -> Kind? {
  kind_after(state, id, state.refilings.count_under(id), cutoff)
}

// The exhibit was refiled from this kind before that revision was saved.
pub spec fn had_left(state: State, id: ExhibitId, kind: Kind, revision: Int) -> Bool {
  any number: Int {
    state.refilings.row((id.0, id.1, number)) is some(row)
      and row.from == kind
      and row.revision < revision
  }
}

// At a cutoff it's the period in force then. Only a wrong clock can leave a kind without one. It
// then has its last if the exhibit had already left it, or else the first that it was given
// afterward.
pub spec fn period(state: State, id: ExhibitId, cutoff: Cutoff) -> Period? {
  kind = try kind_of(state, id, cutoff)
  moment = cutoff else return (try town_rules(state)).display_periods.get(kind)
  since = from_the_one_in_force(revisions(state), moment)
  in_force = revisions(state).size - since.size + 1
  if had_left(state, id, kind, in_force) {
    so_far = revisions(state).first_items(in_force)
    last = try so_far.find_last_where(revision => revision.rules.display_periods.has(kind))
    return so_far[last].rules.display_periods.get(kind)
  }

  at = try since.find_where(revision => revision.rules.display_periods.has(kind))
  since[at].rules.display_periods.get(kind)
}

// From here on, a day is given by its position in the calendar.
pub spec fn days_before(state: State, id: ExhibitId, days: [Day], at: Int, cutoff: Cutoff) -> Int {
  days.first_items(max(at, 0)).count(day => qualifies(state, id, day, cutoff))
}

pub spec fn has_served(state: State, id: ExhibitId, days: [Day], at: Int, cutoff: Cutoff) -> Bool {
  period(state, id, cutoff) is some(needed) and days_before(state, id, days, at, cutoff) >= needed
}

pub spec fn is_ready(state: State, id: ExhibitId, days: [Day], at: Int, cutoff: Cutoff) -> Bool {
  has_standing(state, id, :dropped, cutoff)
    or (has_standing(state, id, :displayed, cutoff) and has_served(state, id, days, at, cutoff))
}

// It's a hearing day that isn't past, in a calendar as of now.
pub spec fn is_open(calendar: Calendar, at: Int) -> Bool {
  calendar.as_of <= at < calendar.days.size and calendar.days[at].is_hearing_day
}

pub spec fn is_allowed(state: State, proposal: Text, calendar: Calendar, at: Int) -> Bool {
  is_open(calendar, at)
    and (any number: Int {
      is_listed(state, (proposal, number), cutoff: none)
        and not has_standing(state, (proposal, number), :dropped, cutoff: none)
    })
    and every number: Int {
      if is_listed(state, (proposal, number), cutoff: none) {
        is_ready(state, (proposal, number), calendar.days, at, cutoff: none)
      }
    }
}

// There's an open day before `earliest`, and this exhibit alone rules out every such day.
pub spec fn delays(state: State, id: ExhibitId, calendar: Calendar, earliest: Int) -> Bool {
  (any at in calendar.as_of..earliest { is_open(calendar, at) })
    and every at in calendar.as_of..earliest {
      if is_open(calendar, at) { not is_ready(state, id, calendar.days, at, cutoff: none) }
    }
}

// The day would qualify if there had been no outages.
pub spec fn would_qualify(state: State, id: ExhibitId, day: Day, cutoff: Cutoff) -> Bool {
  day.is_display_day
    and (every moment: Moment {
      if day.start <= moment < day.end { shows_any(state, id, moment, cutoff) }
    })
    and every version: Int {
      if upload_of(state, id, version, cutoff) is some(upload) and upload.displayed_at > day.start {
        has_change(state, id, version, :minor)
      }
    }
}

// Without its outages, the exhibit would have had its period by some open day before `earliest`.
pub spec fn would_serve_sooner(
  state: State,
  id: ExhibitId,
  calendar: Calendar,
  earliest: Int,
) -> Bool {
  needed = period(state, id, cutoff: none) else return false
  any at in calendar.as_of..earliest {
    is_open(calendar, at)
      and calendar.days.first_items(at).count(day => would_qualify(state, id, day, cutoff: none))
        >= needed
  }
}

// An upcoming hearing is a forecast from the whole record.
pub spec fn cutoff_for(starts_at: Moment, now: Moment) -> Cutoff {
  if starts_at <= now { starts_at } else { none }
}

pub spec fn is_hearing_day(state: State, date: Date, cutoff: Cutoff) -> Bool {
  in_force: TownRules? = match cutoff {
    none => town_rules(state)
    some(moment) => from_the_one_in_force(revisions(state), moment).first()?.rules.value
  }

  in_force is some(rules)
    and falls_on(date, rules.hearing_weekdays)
    and not rules.holidays.has(date)
}

// The calendar is the town's, from the proposal's first upload, and is as of the hearing's start.
pub spec fn leads_up_to(
  state: State,
  proposal: Text,
  calendar: Calendar,
  starts_at: Moment,
  cutoff: Cutoff,
) -> Bool {
  any since: Moment {
    is_calendar(state, calendar, since, starts_at, 0) and every number: Int {
      if is_listed(state, (proposal, number), cutoff) {
        has_no_upload_before(state, (proposal, number), since, cutoff)
      }
    }
  }
}

// The hearing is on `date`, which is a hearing day. Some exhibit isn't dropped, and all are ready.
pub spec fn notice_holds(
  state: State,
  proposal: Text,
  date: Date,
  calendar: Calendar,
  cutoff: Cutoff,
) -> Bool {
  is_hearing_day(state, date, cutoff)
    and (any number: Int {
      is_listed(state, (proposal, number), cutoff)
        and not has_standing(state, (proposal, number), :dropped, cutoff)
    })
    and every number: Int {
      if is_listed(state, (proposal, number), cutoff) {
        is_ready(state, (proposal, number), calendar.days, calendar.as_of, cutoff)
      }
    }
}

// However the outages and withdrawals fall, neighbors get a whole period after the day of any
// upload that isn't ruled minor. `uploaded_on` is that day.
pub proof fn no_hearing_comes_too_soon(
  state: State,
  id: ExhibitId,
  version: Int,
  days: [Day],
  uploaded_on: Size,
  heard_on: Size,
  cutoff: Cutoff,
) {
  require heard_on < days.size, uploaded_on < days.size
  require upload_of(state, id, version, cutoff) is some(upload)
    and every at in 0..=uploaded_on { days[at].start < upload.displayed_at }
  require not has_change(state, id, version, :minor), not has_standing(state, id, :dropped, cutoff)
  claim if is_ready(state, id, days, heard_on, cutoff) {
    period(state, id, cutoff) is some(needed) and heard_on > uploaded_on + needed
  }

  // None of the days up to the upload's qualifies.
  count_range(days[..min(heard_on, uploaded_on + 1)], day => qualifies(state, id, day, cutoff))
}
