// The route that says why each of an exhibit's past days did or didn't count.
import json { Json }
import time { Date }
import server/http { Anyone, Request }
import server/verbs { Verbs }
import ./calendar { Calendar }
import ./counting { Verdict }
import ./facts
import ./record
import ./state { database, ExhibitId, State }

pub fn add_routes(edit router: http.Router<Text>) {
  router.read("GET /proposals/:proposal/exhibits/:exhibit/days", list)
}

data DayView { date: Date, verdict: Verdict }
data DayList is Json { days: List<DayView> }

// The list has each day that's over, and says that it counts exactly when the rows do.
spec fn DayList.is_true(self, state: State, id: ExhibitId, calendar: Calendar) -> Bool {
  @days.size == calendar.as_of and every at, listed in @days {
    calendar.days.get(at) is some(day)
      and listed.date == day.date
      and (listed.verdict is :counts) == facts.qualifies(state, id, day, cutoff: none)
  }
}

// Says why each day that's over did or didn't count.
fn judge_days(state: State, proposal: Str, exhibit: Int, now: Moment) -> DayList {
  claim succeeds == facts.is_listed(state, (proposal, exhibit), cutoff: none)
  claim if succeeds {
    any since: Moment {
      facts.has_no_upload_before(state, (proposal, exhibit), since, cutoff: none)
        and any calendar: Calendar {
          facts.is_calendar(state, calendar, since, now, 0)
            and result.is_true(state, (proposal, exhibit), calendar)
        }
    }
  }

  found = record.of_exhibit(state, proposal, exhibit)
  history = record.history(state, proposal, found)
  since = found.first_displayed_at()
  calendar = record.calendar_for(state, since, now, 0)
  days = calendar.days[..calendar.as_of].map(day => DayView {
    date: day.date,
    verdict: counting.judge(history, day),
  })

  prove facts.has_no_upload_before(state, (proposal, exhibit), since, cutoff: none)
  DayList { days }
}

fn list(_: Anyone, request: Request, proposal: Str, exhibit: Int) -> DayList {
  now = Clock.now()
  database.read(request, state => judge_days(state, proposal, exhibit, now))
}
