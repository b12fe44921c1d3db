// Whether the notice of a hearing holds, and how each exhibit stands for it.
import time { Date }
import ./calendar { Calendar }
import ./counting
import ./facts { Cutoff }
import ./hearing { Standing }
import ./record { ExhibitRecord }
import ./state { State }

pub data Readiness {
  exhibit: Int,
  title: Text,
  version: Int,
  standing: Standing,
  awaits_ruling: Bool,
  required_days: Int,
  days_by_hearing: Int,
  ready: Bool,
}

pub data Finding { notice_holds: Bool, on_hearing_day: Bool, exhibits: List<Readiness> }

// The calendar's `today` is the day of the hearing.
fn readiness_of(
  state: State,
  proposal: Str,
  found: ExhibitRecord,
  calendar: Calendar,
  cutoff: Cutoff,
) -> Readiness {
  history = record.history(state, proposal, found, cutoff)
  days_by_hearing = counting.count_qualifying(history, calendar.days[..calendar.today])
  required_days = record.period(state, found.exhibit.kind, cutoff)
  standing = found.standing()
  Readiness {
    exhibit: found.number,
    title: found.exhibit.title,
    version: found.latest().number,
    standing,
    awaits_ruling: found.awaits_ruling(),
    required_days,
    days_by_hearing,
    ready: match standing {
      :displayed => days_by_hearing >= required_days
      :awaiting_replacement => false
      :dropped => true
    },
  }
}

pub fn date_of(state: State, starts_at: Moment) -> Date {
  record.town_rules(state).zone().to_local(starts_at).date
}

// An upcoming hearing is a forecast from the whole record, and one that has begun is judged as
// things stood just before it did. Fails with 404 if there's no such proposal.
pub fn judge(state: State, proposal: Str, starts_at: Moment, now: Moment) -> Finding {
  cutoff: Cutoff = if now < starts_at { none } else { starts_at }
  records = record.of_proposal(state, proposal, cutoff)
  since = records.map(found => found.first_displayed_at()).min() else starts_at
  calendar = record.calendar_for(state, since, starts_at, 0)
  exhibits = records.map(found => readiness_of(state, proposal, found, calendar, cutoff))
  on_hearing_day = record.is_hearing_day(state, date_of(state, starts_at), cutoff)
  notice_holds = on_hearing_day
    and exhibits.any(exhibit => exhibit.standing is not :dropped)
    and exhibits.all(exhibit => exhibit.ready)
  Finding { notice_holds, on_hearing_day, exhibits }
}
