// The forecast for a proposal: how far each exhibit has got, when it can be heard, and what's
// delaying that. src/notice.stet judges a hearing that has a date.
part proofs/forecast

import json { Json }
import time { Date }
import ./calendar { Calendar, Day }
import ./counting
import ./display { Standing }
import ./earliest_date { ExhibitToSchedule }
import ./facts
import ./record { ExhibitRecord }
import ./state { ExhibitId, State }

// How far to look for a hearing. That's ten years, and the longest period takes seven in a town
// that counts one day a week.
const days_ahead = 3_653

pub type Cause = display_period | outage | outage_with_no_end | awaiting_replacement

pub data Delay { exhibit: Int, title: Text, cause: Cause }

pub data Progress {
  exhibit: Int,
  title: Text,
  kind: Text,
  standing: Standing,
  awaits_ruling: Bool,
  required_days: Int,
  qualifying_days: Int,  // Only days that are over.
  last_day_needed: Date?,
}

pub Progress is Json { writes_null = true }

pub data Forecast {
  today: Date,
  earliest_hearing: Date?,
  delayed_by: List<Delay>,
  exhibits: List<Progress>,
}

pub Forecast is Json { writes_null = true }

// `earliest` is the position of the earliest hearing, or else the calendar's size.
fn cause_of_delay(
  exhibit: ExhibitToSchedule,
  progress: Progress,
  calendar: Calendar,
  earliest: Size,
) -> Cause {
  if exhibit.standing is :awaiting_replacement { return :awaiting_replacement }

  // This is only for speed. The tests below would give the same cause, by counting the days again.
  if exhibit.history.outages.is_empty() { return :display_period }

  has_open_outage = exhibit.history.outages.any(outage => outage.until is none)
  if has_open_outage and progress.last_day_needed is none {
    :outage_with_no_end
  } else if exhibit.without_outages().is_ready_before(calendar.days, calendar.as_of, earliest) {
    :outage
  } else {
    :display_period
  }
}

// The exhibit that's scheduled has the qualifying days, with its outages and without them, the
// period and the standing that its rows do.
spec fn is_true(exhibit: ExhibitToSchedule, state: State, id: ExhibitId) -> Bool {
  (every day: Day {
    counting.qualifies(exhibit.history, day) == facts.qualifies(state, id, day, cutoff: none)
  })
    and (every day: Day {
      counting.qualifies(exhibit.history.without_outages(), day)
        == facts.would_qualify(state, id, day, cutoff: none)
    })
    and facts.period(state, id, cutoff: none) == exhibit.period
    and every standing: Standing {
      facts.has_standing(state, id, standing, cutoff: none) == (exhibit.standing == standing)
    }
}

fn exhibit_to_schedule(state: State, proposal: Str, found: ExhibitRecord) -> ExhibitToSchedule {
  proved require found.is_true(state, proposal, cutoff: none)
  claim is_true(result, state, (proposal, found.number))

  ExhibitToSchedule {
    history: record.history(state, proposal, found),
    period: record.period(state, (proposal, found.number)),
    standing: found.standing(),
  }
}

// The exhibit's kind, standing, period, count and last day needed are as its rows have them.
spec fn Progress.is_true(self, state: State, proposal: Text, calendar: Calendar) -> Bool {
  (id, days) = ((proposal, @exhibit), calendar.days)
  facts.has_standing(state, id, @standing, cutoff: none)
    and facts.kind_of(state, id, cutoff: none) == @kind
    and facts.period(state, id, cutoff: none) == @required_days
    and @qualifying_days == facts.days_before(state, id, days, calendar.as_of, cutoff: none)
    and match @last_day_needed {
      none => not facts.has_served(state, id, days, days.size, cutoff: none)
      some(date) => any at in 0..days.size {
        days[at].date == date
          and facts.has_served(state, id, days, at + 1, cutoff: none)
          and not facts.has_served(state, id, days, at, cutoff: none)
      }
    }
}

fn progress_of(
  state: State,
  proposal: Str,
  found: ExhibitRecord,
  exhibit: ExhibitToSchedule,
  calendar: Calendar,
) -> Progress {
  proved require found.is_true(state, proposal, cutoff: none)
  proved require is_true(exhibit, state, (proposal, found.number))
  claim result.exhibit == found.number and result.is_true(state, proposal, calendar)

  Calendar { days, as_of: today } = calendar
  prove every at in 0..=days.size {
    exhibit.days_before(days, at)
      == facts.days_before(state, (proposal, found.number), days, at, cutoff: none)
  } by {
    counts_agree(exhibit, state, (proposal, found.number), days, at)
  }

  Progress {
    exhibit: found.number,
    title: found.exhibit.title,
    kind: found.kind,
    standing: exhibit.standing,
    awaits_ruling: found.awaits_ruling(),
    required_days: exhibit.period,
    qualifying_days: counting.count_qualifying(exhibit.history, days[..today]),
    last_day_needed: exhibit.last_day_needed(days).map(at => days[at].date),
  }
}

// `earliest` is the position of the first day on which the rows allow a hearing, or else the
// calendar's size.
spec fn is_earliest(state: State, proposal: Text, calendar: Calendar, earliest: Int) -> Bool {
  0 <= earliest <= calendar.days.size
    and (earliest == calendar.days.size or facts.is_allowed(state, proposal, calendar, earliest))
    and every at in 0..earliest { not facts.is_allowed(state, proposal, calendar, at) }
}

// The display period is blamed only for a delay that there would be with no outages at all, and an
// outage only for one that there wouldn't.
spec fn Delay.is_true(
  self,
  state: State,
  proposal: Text,
  calendar: Calendar,
  earliest: Int,
) -> Bool {
  (id, days) = ((proposal, @exhibit), calendar.days)
  (@cause is :awaiting_replacement)
      == facts.has_standing(state, id, :awaiting_replacement, cutoff: none)
    and match @cause {
      :display_period => not facts.would_serve_sooner(state, id, calendar, earliest)
      :outage => facts.would_serve_sooner(state, id, calendar, earliest)
      :outage_with_no_end => not facts.has_served(state, id, days, days.size, cutoff: none)
      :awaiting_replacement => true
    }
}

// The forecast gives the earliest hearing, each exhibit's progress, and just the exhibits that
// delay it, each with a true cause.
spec fn Forecast.is_true(
  self,
  state: State,
  proposal: Text,
  calendar: Calendar,
  earliest: Int,
) -> Bool {
  calendar.days.get(calendar.as_of)?.date == @today
    and is_earliest(state, proposal, calendar, earliest)
    and calendar.days.get(earliest)?.date == @earliest_hearing
    and (every progress in @exhibits { progress.is_true(state, proposal, calendar) })
    and (every delay in @delayed_by { delay.is_true(state, proposal, calendar, earliest) })
    and every number: Int {
      id = (proposal, number)
      (any progress in @exhibits { progress.exhibit == number })
          == facts.is_listed(state, id, cutoff: none)
        and (any delay in @delayed_by { delay.exhibit == number })
          == (facts.is_listed(state, id, cutoff: none)
            and facts.delays(state, id, calendar, earliest))
    }
}

fn assess_on(
  state: State,
  proposal: Str,
  records: [ExhibitRecord],
  calendar: Calendar,
) -> Forecast {
  proved require record.are_true(records, state, proposal, cutoff: none)
  claim any earliest in 0..=calendar.days.size {
    result.is_true(state, proposal, calendar, earliest)
  }

  Calendar { days, as_of: today } = calendar
  exhibits = records.map(found => exhibit_to_schedule(state, proposal, found))
  schedule = earliest_date.schedule(exhibits, days, today)
  earliest = schedule.earliest else days.size
  prove every at in 0..days.size {
    earliest_date.is_allowed(exhibits, days, today, at)
      == facts.is_allowed(state, proposal, calendar, at)
  } by {
    allowed_days_agree(exhibits, records, state, proposal, calendar, at)
  }

  prove is_earliest(state, proposal, calendar, earliest)
  prove every index, found in records {
    schedule.is_delaying[index] == facts.delays(state, (proposal, found.number), calendar, earliest)
  } by {
    delays_agree(exhibits[index], state, (proposal, found.number), calendar, earliest)
  }

  var delayed_by = List<Delay>(), progresses = List<Progress>()
  for index, found in records {
    invariant progresses.size == index
    invariant every at in 0..index {
      progresses[at].exhibit == records[at].number
        and progresses[at].is_true(state, proposal, calendar)
    }

    invariant every delay in delayed_by { delay.is_true(state, proposal, calendar, earliest) }
    invariant every delay in delayed_by {
      any at in 0..index {
        schedule.is_delaying[at] and delay.exhibit == records[at].number
      }
    }

    invariant every at in 0..index {
      if schedule.is_delaying[at] {
        any delay in delayed_by { delay.exhibit == records[at].number }
      }
    }

    progress = progress_of(state, proposal, found, exhibits[index], calendar)
    if schedule.is_delaying[index] {
      cause = cause_of_delay(exhibits[index], progress, calendar, earliest)
      delay = Delay { exhibit: found.number, title: found.exhibit.title, cause }
      proof cause_is_true(delay, exhibits[index], progress, state, proposal, calendar, earliest)
      delayed_by.push(delay)
    }

    progresses.push(progress)
  }

  Forecast {
    today: days[today].date,
    earliest_hearing: schedule.earliest.map(at => days[at].date),
    delayed_by,
    exhibits: progresses,
  }
}

// The calendar is the town's, from the proposal's first upload until ten years from now.
spec fn is_long_enough(calendar: Calendar, state: State, proposal: Text, now: Moment) -> Bool {
  any since: Moment {
    facts.is_calendar(state, calendar, since, now, 3_653) and every number: Int {
      if facts.is_listed(state, (proposal, number), cutoff: none) {
        facts.has_no_upload_before(state, (proposal, number), since, cutoff: none)
      }
    }
  }
}

// Fails with 404 if there's no such proposal.
pub fn assess(state: State, proposal: Str, now: Moment) -> Forecast {
  claim succeeds == (state.proposals.row(proposal) is not none)
  claim if succeeds {
    any calendar: Calendar {
      is_long_enough(calendar, state, proposal, now) and any earliest in 0..=calendar.days.size {
        result.is_true(state, proposal, calendar, earliest)
      }
    }
  }

  records = record.of_proposal(state, proposal)
  since = records.map(found => found.first_displayed_at()).min() else now
  calendar = record.calendar_for(state, since, now, days_ahead)
  prove every found in records {
    facts.has_no_upload_before(state, (proposal, found.number), since, cutoff: none)
  }

  prove is_long_enough(calendar, state, proposal, now)
  assess_on(state, proposal, records, calendar)
}
