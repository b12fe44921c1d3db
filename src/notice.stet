// Whether the notice of a hearing holds, and how each exhibit stands for it.
part proofs/notice

import time { Date }
import ./calendar { Calendar, Day, later_revisions_come_last, only_adds_from, Revision }
import ./counting
import ./display { Standing }
import ./facts
import ./record { ExhibitRecord }
import ./state { Cutoff, ExhibitId, State }

pub data Readiness {
  exhibit: Int,
  title: Text,
  version: Int,
  standing: Standing,
  awaits_ruling: Bool,
  required_days: Int,
  days_by_hearing: Int,
  ready: Bool,
}

pub data Finding { notice_holds: Bool, on_hearing_day: Bool, exhibits: List<Readiness> }

// In this file a calendar is as of the hearing's start.
spec fn Readiness.is_true(
  self,
  state: State,
  proposal: Text,
  calendar: Calendar,
  cutoff: Cutoff,
) -> Bool {
  id = (proposal, @exhibit)
  facts.is_latest(state, id, @version, cutoff)
    and facts.has_standing(state, id, @standing, cutoff)
    and facts.period(state, id, cutoff) == @required_days
    and @days_by_hearing == facts.days_before(state, id, calendar.days, calendar.as_of, cutoff)
    and @ready == facts.is_ready(state, id, calendar.days, calendar.as_of, cutoff)
}

// The list has each exhibit that there was, once and in order.
spec fn are_true(
  exhibits: [Readiness],
  state: State,
  proposal: Text,
  calendar: Calendar,
  cutoff: Cutoff,
) -> Bool {
  (every listed in exhibits { listed.is_true(state, proposal, calendar, cutoff) })
    and (every later in 0..exhibits.size {
      every at in 0..later { exhibits[at].exhibit < exhibits[later].exhibit }
    })
    and every number: Int {
      (any listed in exhibits { listed.exhibit == number })
        == facts.is_listed(state, (proposal, number), cutoff)
    }
}

// The finding is what the rows say at `now` of a hearing at `starts_at`.
pub spec fn Finding.is_true(
  self,
  state: State,
  proposal: Text,
  starts_at: Moment,
  now: Moment,
) -> Bool {
  town_zone = facts.town_zone(state) else return false
  (date, cutoff) = (town_zone.to_local(starts_at).date, facts.cutoff_for(starts_at, now))
  @on_hearing_day == facts.is_hearing_day(state, date, cutoff) and any calendar: Calendar {
    facts.leads_up_to(state, proposal, calendar, starts_at, cutoff)
      and @notice_holds == facts.notice_holds(state, proposal, date, calendar, cutoff)
      and are_true(@exhibits, state, proposal, calendar, cutoff)
  }
}

fn readiness_of(
  state: State,
  proposal: Str,
  found: ExhibitRecord,
  calendar: Calendar,
  cutoff: Cutoff,
) -> Readiness {
  proved require found.is_true(state, proposal, cutoff)
  claim result.exhibit == found.number and result.is_true(state, proposal, calendar, cutoff)

  history = record.history(state, proposal, found, cutoff)
  days_by_hearing = counting.count_qualifying(history, calendar.days[..calendar.as_of])
  required_days = record.period(state, (proposal, found.number), cutoff)
  standing = found.standing()
  Readiness {
    exhibit: found.number,
    title: found.exhibit.title,
    version: found.latest().number,
    standing,
    awaits_ruling: found.awaits_ruling(),
    required_days,
    days_by_hearing,
    ready: match standing {
      :displayed => days_by_hearing >= required_days
      :awaiting_replacement => false
      :dropped => true
    },
  }
}

pub fn date_of(state: State, starts_at: Moment) -> Date {
  claim facts.town_zone(state) is some(town_zone) and result == town_zone.to_local(starts_at).date

  record.town_rules(state).zone().to_local(starts_at).date
}

// An upcoming hearing is a forecast from the whole record, and one that has begun is judged as
// things stood just before it did. Fails with 404 if there's no such proposal.
pub fn judge(state: State, proposal: Str, starts_at: Moment, now: Moment) -> Finding {
  claim succeeds == (state.proposals.row(proposal) is not none)
  claim if succeeds { result.is_true(state, proposal, starts_at, now) }

  cutoff: Cutoff = if now < starts_at { none } else { starts_at }
  records = record.of_proposal(state, proposal, cutoff)
  since = records.map(found => found.first_displayed_at()).min() else starts_at
  calendar = record.calendar_for(state, since, starts_at, 0)
  exhibits = records.map(found => readiness_of(state, proposal, found, calendar, cutoff))
  prove every found in records {
    facts.has_no_upload_before(state, (proposal, found.number), since, cutoff)
  }

  prove facts.leads_up_to(state, proposal, calendar, starts_at, cutoff)
  prove every at, found in records { exhibits[at].exhibit == found.number }
  prove are_true(exhibits, state, proposal, calendar, cutoff)
  date = date_of(state, starts_at)
  on_hearing_day = record.is_hearing_day(state, date, cutoff)
  notice_holds = on_hearing_day
    and exhibits.any(exhibit => exhibit.standing is not :dropped)
    and exhibits.all(exhibit => exhibit.ready)
  prove notice_holds == facts.notice_holds(state, proposal, date, calendar, cutoff)
  Finding { notice_holds, on_hearing_day, exhibits }
}
