// Proves that once a hearing has begun, only a correction about the time before it can change
// whether its notice holds. `before` and `after` are the rows at any two times since it began.
part of notice

// No row has changed, and the new exhibits, uploads, withdrawals, refilings and revisions are all
// dated from `starts_at` on. State.rules sees to that, so long as the clock doesn't go back.
spec fn has_only_later_rows(before: State, after: State, id: ExhibitId, starts_at: Moment) -> Bool {
  (after.exhibits.row(id) == before.exhibits.row(id)
      or (before.exhibits.row(id) is none and before.uploads.row((id.0, id.1, 1)) is none))
    and (every version: Int {
      key = (id.0, id.1, version)
      identical(after.uploads.row(key), before.uploads.row(key))
        or (before.uploads.row(key) is none
          and after.uploads.row(key) is some(new)
          and starts_at <= new.displayed_at)
    })
    and (every version: Int {
      every number: Int {
        key = (id.0, id.1, version, number)
        after.withdrawals.row(key) == before.withdrawals.row(key)
          or (before.withdrawals.row(key) is none
            and after.withdrawals.row(key) is some(new)
            and starts_at <= new.recorded_at)
      }
    })
    and has_only_later_refilings(before, after, id, starts_at)
    and only_adds_from(facts.revisions(before), facts.revisions(after), starts_at)
}

spec fn has_only_later_refilings(
  before: State,
  after: State,
  id: ExhibitId,
  starts_at: Moment,
) -> Bool {
  before.refilings.count_under(id) <= after.refilings.count_under(id) and every number: Int {
    key = (id.0, id.1, number)
    if number <= before.refilings.count_under(id) {
      after.refilings.row(key) == before.refilings.row(key)
    } else {
      before.refilings.row(key) is none
        and (after.refilings.row(key) is not some(new)
          or (starts_at <= new.recorded_at and facts.revisions(before).size <= new.revision))
    }
  }
}

// There's no new ruling on an earlier upload, and no change to the outages before `starts_at`.
spec fn is_uncorrected(before: State, after: State, id: ExhibitId, starts_at: Moment) -> Bool {
  (every version: Int {
    if facts.upload_of(before, id, version, starts_at) is not none {
      every number: Int {
        key = (id.0, id.1, version, number)
        after.rulings.row(key) == before.rulings.row(key)
      }
    }
  })
    and every moment: Moment {
      if moment < starts_at {
        facts.is_down(after, id, moment) == facts.is_down(before, id, moment)
      }
    }
}

spec fn has_same_rows(before: State, after: State, id: ExhibitId, starts_at: Moment) -> Bool {
  (every version: Int {
    identical(
      facts.upload_of(after, id, version, starts_at),
      facts.upload_of(before, id, version, starts_at),
    )
  })
    and every version: Int {
      every number: Int {
        facts.withdrawal_of(after, id, version, number, starts_at)
          == facts.withdrawal_of(before, id, version, number, starts_at)
      }
    }
}

proof fn later_rows_are_ignored(before: State, after: State, id: ExhibitId, starts_at: Moment) {
  require has_only_later_rows(before, after, id, starts_at)
  claim has_same_rows(before, after, id, starts_at)
  claim facts.is_listed(after, id, starts_at) == facts.is_listed(before, id, starts_at)
}

proof fn standing_is_settled(
  before: State,
  after: State,
  id: ExhibitId,
  starts_at: Moment,
  standing: Standing,
) {
  require has_same_rows(before, after, id, starts_at)
  claim facts.has_standing(after, id, standing, starts_at)
    == facts.has_standing(before, id, standing, starts_at)
}

proof fn day_is_settled(before: State, after: State, id: ExhibitId, starts_at: Moment, day: Day) {
  require has_same_rows(before, after, id, starts_at), is_uncorrected(before, after, id, starts_at)
  require day.end <= starts_at
  claim facts.qualifies(after, id, day, starts_at) == facts.qualifies(before, id, day, starts_at)
}

proof fn kind_is_settled(
  before: State,
  after: State,
  id: ExhibitId,
  starts_at: Moment,
  count: Int,
) {
  require has_only_later_refilings(before, after, id, starts_at)
  require after.exhibits.row(id) == before.exhibits.row(id)
  claim facts.kind_after(after, id, count, starts_at)
    == facts.kind_after(before, id, min(count, before.refilings.count_under(id)), starts_at)

  if count > 0 { kind_is_settled(before, after, id, starts_at, count - 1) }
}

proof fn period_is_settled(before: State, after: State, id: ExhibitId, starts_at: Moment) {
  require has_only_later_rows(before, after, id, starts_at)
  require facts.is_listed(before, id, starts_at), facts.period(before, id, starts_at) is not none
  claim facts.period(after, id, starts_at) == facts.period(before, id, starts_at)

  kind_is_settled(before, after, id, starts_at, after.refilings.count_under(id))
  later_revisions_come_last(facts.revisions(before), facts.revisions(after), starts_at)
}

proof fn exhibit_is_settled(
  before: State,
  after: State,
  id: ExhibitId,
  starts_at: Moment,
  calendar: Calendar,
) {
  require has_only_later_rows(before, after, id, starts_at),
    is_uncorrected(before, after, id, starts_at)
  require calendar.is_as_of(starts_at)
  require facts.is_listed(before, id, starts_at), facts.period(before, id, starts_at) is not none
  claim facts.is_ready(after, id, calendar.days, calendar.as_of, starts_at)
    == facts.is_ready(before, id, calendar.days, calendar.as_of, starts_at)

  period_is_settled(before, after, id, starts_at)
  standing_is_settled(before, after, id, starts_at, :dropped)
  days = calendar.days.first_items(calendar.as_of)
  prove every day in days {
    facts.qualifies(after, id, day, starts_at) == facts.qualifies(before, id, day, starts_at)
  } by {
    day_is_settled(before, after, id, starts_at, day)
  }
}

// With no ruling or outage to correct it, the notice stands as it did over the same days. Those
// stay display days unless one is listed as a holiday (`calendar.only_a_holiday_takes_a_day`).
pub proof fn notice_is_settled(
  before: State,
  after: State,
  proposal: Text,
  starts_at: Moment,
  date: Date,
  calendar: Calendar,
) {
  require calendar.is_as_of(starts_at)
  require every number: Int {
    id = (proposal, number)
    has_only_later_rows(before, after, id, starts_at)
      and is_uncorrected(before, after, id, starts_at)
      and (not facts.is_listed(before, id, starts_at)
        or facts.period(before, id, starts_at) is not none)
  }

  claim facts.notice_holds(after, proposal, date, calendar, starts_at)
    == facts.notice_holds(before, proposal, date, calendar, starts_at)

  later_revisions_come_last(facts.revisions(before), facts.revisions(after), starts_at)
  prove every number: Int {
    facts.is_listed(after, (proposal, number), starts_at)
        == facts.is_listed(before, (proposal, number), starts_at)
      and facts.has_standing(after, (proposal, number), :dropped, starts_at)
        == facts.has_standing(before, (proposal, number), :dropped, starts_at)
  } by {
    later_rows_are_ignored(before, after, (proposal, number), starts_at)
  }

  prove every number: Int {
    if facts.is_listed(before, (proposal, number), starts_at) {
      facts.is_ready(after, (proposal, number), calendar.days, calendar.as_of, starts_at)
        == facts.is_ready(before, (proposal, number), calendar.days, calendar.as_of, starts_at)
    }
  } by {
    exhibit_is_settled(before, after, (proposal, number), starts_at, calendar)
  }
}
