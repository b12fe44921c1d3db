// The routes that say how far a proposal's notice has got, and when it can be heard.
import json { Json }
import time { Date }
import server/http { Anyone, Request }
import server/verbs { Verbs }
import ./calendar { Calendar }
import ./counting { Verdict }
import ./hearing { Standing }
import ./record { ExhibitRecord }
import ./state { database, State }

// How far to look for a hearing. That's ten years, and the longest period takes seven in a town
// that counts one day a week.
const days_ahead = 3_653

pub fn add_routes(edit router: http.Router<Text>) {
  router.read("GET /proposals/:proposal/hearing", show_hearing)
  router.read("GET /proposals/:proposal/exhibits/:exhibit/days", list_days)
}

// Returns the days from the first of these exhibits' uploads until `ahead` days from now.
fn calendar_for(state: State, records: [ExhibitRecord], now: Moment, ahead: Size) -> Calendar {
  first_upload = records.map(found => found.first_displayed_at()).min() else now
  record.town_rules(state).calendar(first_upload, now, ahead)
}

type Cause = display_period | outage_with_no_end | awaiting_replacement

data Delay { exhibit: Int, title: Text, cause: Cause }

data Progress {
  exhibit: Int,
  title: Text,
  kind: Text,
  standing: Standing,
  awaits_ruling: Bool,
  required_days: Int,
  qualifying_days: Int,  // Only days that are over.
  last_day_needed: Date?,
}

Progress is Json { writes_null = true }

data HearingView {
  today: Date,
  earliest_hearing: Date?,
  delayed_by: List<Delay>,
  exhibits: List<Progress>,
}

HearingView is Json { writes_null = true }

fn cause_of_delay(exhibit: hearing.Exhibit, progress: Progress) -> Cause {
  if exhibit.standing is :awaiting_replacement { return :awaiting_replacement }
  has_open_outage = exhibit.history.outages.any(outage => outage.until is none)
  if has_open_outage and progress.last_day_needed is none {
    :outage_with_no_end
  } else {
    :display_period
  }
}

fn assess(state: State, proposal: Str, now: Moment) -> HearingView {
  records = record.of_proposal(state, proposal)
  Calendar { days, today } = calendar_for(state, records, now, days_ahead)
  exhibits = records.map(found => hearing.Exhibit {
    history: record.history(state, proposal, found),
    period: state.period_of(found.exhibit.kind) else panic("a kind that's in use has a period"),
    standing: found.standing(),
  })

  schedule = hearing.schedule(exhibits, days, today)
  var view = HearingView {
    today: days[today].date,
    earliest_hearing: schedule.hearing.map(at => days[at].date),
    delayed_by: [],
    exhibits: [],
  }

  for index, exhibit in exhibits {
    found = records[index]
    progress = Progress {
      exhibit: found.number,
      title: found.exhibit.title,
      kind: found.exhibit.kind,
      standing: exhibit.standing,
      awaits_ruling: found.versions.any(version => version.change() is :unclassified),
      required_days: exhibit.period,
      qualifying_days: counting.count_qualifying(exhibit.history, days[..today]),
      last_day_needed: exhibit.last_day_needed(days).map(at => days[at].date),
    }

    if schedule.is_delaying[index] {
      cause = cause_of_delay(exhibit, progress)
      view.delayed_by.push(Delay { exhibit: found.number, title: found.exhibit.title, cause })
    }

    view.exhibits.push(progress)
  }

  view
}

fn show_hearing(_: Anyone, request: Request, proposal: Str) -> HearingView {
  now = Clock.now()
  database.read(request, state => assess(state, proposal, now))
}

data DayView { date: Date, verdict: Verdict }
data DayList is Json { days: List<DayView> }

// Says why each day that's over did or didn't count.
fn list_days(_: Anyone, request: Request, proposal: Str, exhibit: Int) -> DayList {
  now = Clock.now()
  database.read(request, state => {
    found = record.of_exhibit(state, proposal, exhibit)
    history = record.history(state, proposal, found)
    Calendar { days, today } = calendar_for(state, [found], now, 0)
    DayList {
      days: days[..today].map(day => DayView {
        date: day.date,
        verdict: counting.judge(history, day),
      }),
    }
  })
}
