// The routes by which a clerk sets or cancels a hearing, and anyone reads it or the forecast for
// one.
import error
import format { Flat }
import json { Json }
import time { Date }
import server/http { Anyone, Created, Request, Response, Staff }
import server/verbs { Verbs }
import ./facts
import ./forecast { Forecast }
import ./notice { Finding, Readiness }
import ./paging
import ./state { Cancellation, database, Hearing, HearingKey, Place, Reason, State, Status }

pub fn add_routes(edit router: http.Router<Text>) {
  // This counts up to ten years of days for every exhibit, and `State.rules` does it again.
  router.with(http.Options { cpu: 2s }, group => {
    group.write("POST /proposals/:proposal/hearings", set)
  })

  router.write("POST /proposals/:proposal/hearings/:hearing/cancellation", cancel)
  router.read("GET /proposals/:proposal/hearing", show_report)
  router.read("GET /proposals/:proposal/hearings/:hearing", show)
  router.read("GET /proposals/:proposal/hearings", list)
  router.read("GET /hearings", list_agenda)
}

data CancellationView { reason: Text, recorded_at: Moment }

data HearingView {
  proposal: Text,
  title: Text,
  hearing: Int,
  starts_at: Moment,
  date: Date,
  place: Text,
  recorded_at: Moment,
  status: Status,
  cancellation: CancellationView?,
  notice_holds: Bool?,
  on_hearing_day: Bool?,
  exhibits: List<Readiness>,
}

HearingView is Json { writes_null = true }

// It shows the hearing as it was set, and unless it's cancelled, a true finding about its notice.
spec fn HearingView.is_true(
  self,
  state: State,
  key: HearingKey,
  row: Hearing,
  now: Moment,
) -> Bool {
  (@proposal, @hearing) == key
    and (@starts_at, @place, @recorded_at) == (row.starts_at, row.place, row.recorded_at)
    and facts.town_zone(state) is some(town_zone)
    and @date == town_zone.to_local(row.starts_at).date
    and if row.cancellation is none {
      @status == (if now < row.starts_at { Status.upcoming } else { Status.past })
        and @notice_holds is some(notice_holds)
        and @on_hearing_day is some(on_hearing_day)
        and Finding { notice_holds, on_hearing_day, exhibits: @exhibits }.is_true(
          state, key.0, row.starts_at, now,
        )
    } else {
      @status is :cancelled
        and @notice_holds is none
        and @on_hearing_day is none
        and @exhibits.is_empty()
    }
}

// A cancelled hearing has no finding.
fn view_with(
  state: State,
  key: HearingKey,
  row: Hearing,
  now: Moment,
  finding: Finding?,
) -> HearingView {
  (proposal, number) = key
  HearingView {
    proposal,
    title: state.proposals.get(proposal)?.title else panic("a hearing is of a proposal"),
    hearing: number,
    starts_at: row.starts_at,
    date: notice.date_of(state, row.starts_at),
    place: row.place,
    recorded_at: row.recorded_at,
    status: row.status(now),
    cancellation: row.cancellation.map(it => CancellationView {
      reason: it.reason,
      recorded_at: it.recorded_at,
    }),
    notice_holds: finding?.notice_holds,
    on_hearing_day: finding?.on_hearing_day,
    exhibits: finding?.exhibits else [],
  }
}

fn view(state: State, key: HearingKey, row: Hearing, now: Moment) -> HearingView {
  claim if succeeds { result.is_true(state, key, row, now) }
  claim if state.proposals.row(key.0) is not none { succeeds }

  if row.cancellation is not none { return view_with(state, key, row, now, none) }
  view_with(state, key, row, now, notice.judge(state, key.0, row.starts_at, now))
}

fn show(_: Anyone, request: Request, proposal: Str, hearing: Int) -> HearingView {
  now = Clock.now()
  database.read(request, state => {
    view(state, (proposal, hearing), error.found(state.hearings.get((proposal, hearing))), now)
  })
}

// Returns the proposal's newest hearing that isn't cancelled.
fn view_latest(state: State, proposal: Str, now: Moment) -> HearingView? {
  for entry in state.hearings.all().under(proposal).reversed() {
    row = entry.value()
    if row.cancellation is none { return view(state, entry.key(), row, now) }
  }

  none
}

data Report { forecast: Flat<Forecast>, set_hearing: HearingView? }
Report is Json { writes_null = true }

fn show_report(_: Anyone, request: Request, proposal: Str) -> Report {
  now = Clock.now()
  database.read(request, state => Report {
    forecast: Flat(forecast.assess(state, proposal, now)),
    set_hearing: view_latest(state, proposal, now),
  })
}

data HearingPage { hearings: List<HearingView>, next: Text? }
HearingPage is Json { writes_null = true }

fn list(_: Anyone, request: Request, proposal: Str, wanted: paging.Wanted) -> HearingPage {
  now = Clock.now()
  database.read(request, state => {
    _ = error.found(state.proposals.get(proposal))
    newest_first = state.hearings.all().under(proposal).reversed()
    page = newest_first.page(wanted.cursor, wanted.limit, (key, row) => view(state, key, row, now))
    HearingPage { hearings: page.items, next: page.next }
  })
}

fn list_agenda(_: Anyone, request: Request, wanted: paging.Wanted) -> HearingPage {
  now = Clock.now()
  database.read(request, state => {
    upcoming = state.hearings.all_by(it => it.agenda).after(now)
    page = upcoming.page(wanted.cursor, wanted.limit, (key, row) => view(state, key, row, now))
    HearingPage { hearings: page.items, next: page.next }
  })
}

fn ten_years_after(now: Moment) -> Moment {
  date = time.date(now).plus_months(120) else panic("it's before the year 9980")
  date.at(time.time_of_day(now))
}

// An error's message can hold numbers, but not a Date or its text.
fn in_words(date: Date) -> error.Sentence {
  "{date.year}-{date.month / 10}{date.month % 10}-{date.day / 10}{date.day % 10}"
}

fn not_allowed(earliest_hearing: Date?) -> error.Error {
  advice: error.Sentence = match earliest_hearing {
    some(date) => "the earliest hearing is {in_words(date)}"
    none => "there's no earliest hearing yet"
  }

  error.conflict("its notice wouldn't hold, and {advice}", code: "not_allowed")
}

data NewHearing is Json { starts_at: Moment, place: Place }

fn set(clerk: Staff<Text>, request: Request, proposal: Str, new: NewHearing) -> Response {
  database.write(request, clerk, (state, tx) => {
    _ = error.found(state.proposals.get(proposal))
    error.check(
      tx.now < new.starts_at <= ten_years_after(tx.now),
      "a hearing has to start in the future, and within ten years",
    )

    if state.has_upcoming_hearing(proposal, tx.now) {
      fail error.conflict("the proposal already has an upcoming hearing", code: "already_set")
    }

    finding = notice.judge(state, proposal, new.starts_at, tx.now)
    if not finding.notice_holds {
      fail not_allowed(forecast.assess(state, proposal, tx.now).earliest_hearing)
    }

    key: HearingKey = (proposal, state.hearings.count_under(proposal) + 1)
    row = Hearing {
      starts_at: new.starts_at,
      place: new.place,
      sequence: state.hearings.size() + 1,
      recorded_at: tx.now,
      clerk: tx.user_id,
    }

    state.hearings.insert(key, row)
    Created(view_with(state, key, row, tx.now, finding)).respond()
  })
}

data NewCancellation is Json { reason: Reason }

fn cancel(
  clerk: Staff<Text>,
  request: Request,
  proposal: Str,
  hearing: Int,
  new: NewCancellation,
) -> Response {
  database.write(request, clerk, (state, tx) => {
    key: HearingKey = (proposal, hearing)
    var row = error.found(state.hearings.get(key))
    match row.status(tx.now) {
      :cancelled => fail error.conflict("that hearing is already cancelled", code: "cancelled")
      :past => fail error.conflict("that hearing has begun", code: "begun")
      :upcoming => {}
    }

    row.cancellation = Cancellation { reason: new.reason, recorded_at: tx.now, clerk: tx.user_id }
    state.hearings.put(key, row)
    http.json_of(200, view(state, key, row, tx.now))
  })
}
