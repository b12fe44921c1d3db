// The routes for outages, which a clerk may record before, during or after the event.
import error
import json { Json }
import time
import server/http { Anyone, Created, Request, Response, Staff }
import server/verbs { Verbs }
import ./display { Outage }
import ./paging
import ./state { database, Ending, OutageReport, Reason, Retraction, Scope, State }

pub fn add_routes(edit router: http.Router<Text>) {
  router.read("GET /outages", list)
  router.write("POST /outages", report)
  router.write("POST /outages/:id/end", end)
  router.write("POST /outages/:id/retraction", retract)
}

data RetractionView { reason: Text, recorded_at: Moment }

// A clerk's `from` or `until` may be outside RFC 3339's years once it's in UTC. A Moment's JSON
// would show that, and `time.format` gives the nearest time that's inside them.
data OutageView {
  id: Text,
  proposal: Text?,
  exhibit: Int?,
  from: Text,
  until: Text?,
  reason: Text,
  recorded_at: Moment,
  end_recorded_at: Moment?,
  retraction: RetractionView?,
}

OutageView is Json { writes_null = true }

fn view(id: Str, row: OutageReport) -> OutageView {
  OutageView {
    id,
    proposal: row.scope.proposal,
    exhibit: row.scope.exhibit,
    from: time.format(row.span.from),
    until: row.span.until.map(until => time.format(until)),
    reason: row.reason,
    recorded_at: row.recorded_at,
    end_recorded_at: row.ending?.recorded_at,
    retraction: row.retraction.map(it => RetractionView {
      reason: it.reason,
      recorded_at: it.recorded_at,
    }),
  }
}

data OutagePage { outages: List<OutageView>, next: Text? }
OutagePage is Json { writes_null = true }

fn list(_: Anyone, request: Request, wanted: paging.Wanted) -> OutagePage {
  database.read(request, state => {
    page =
      state.outages.all().reversed().page(wanted.cursor, wanted.limit, (id, row) => view(id, row))
    OutagePage { outages: page.items, next: page.next }
  })
}

fn checked_span(from: Moment, until: Moment?) -> Outage {
  if until is some(last) and last <= from {
    fail error.bad_request("an outage has to end after it starts")
  }

  Outage { from, until }
}

fn checked_scope(state: State, take proposal: Text?, exhibit: Int?) -> Scope {
  if proposal is some(id) {
    error.check(state.proposals.has(id), "there's no such proposal")
  }

  if exhibit is some(number) {
    error.check(
      proposal is some(id) and state.exhibits.has((id, number)),
      "there's no such exhibit",
    )
  }

  Scope { proposal, exhibit }
}

data NewOutage is Json {
  proposal: Text?,
  exhibit: Int?,
  from: Moment,
  until: Moment?,
  reason: Reason,
}

fn report(clerk: Staff<Text>, request: Request, new: NewOutage) -> Response {
  database.write(request, clerk, (state, tx) => {
    row = OutageReport {
      scope: checked_scope(state, new.proposal, new.exhibit),
      span: checked_span(new.from, new.until),
      reason: new.reason,
      recorded_at: tx.now,
      clerk: tx.user_id,
    }

    id = tx.new_id()
    state.outages.insert(id, row)
    Created(view(id, row)).respond()
  })
}

data NewEnding is Json { until: Moment }

fn end(clerk: Staff<Text>, request: Request, id: Str, new: NewEnding) -> Response {
  database.write(request, clerk, (state, tx) => {
    var row = error.found(state.outages.get(id))
    if row.span.until is not none {
      fail error.conflict("that outage already has an end", code: "ended")
    }

    row.span = checked_span(row.span.from, new.until)
    row.ending = Ending { recorded_at: tx.now, clerk: tx.user_id }
    state.outages.put(id, row)
    http.json_of(200, view(id, row))
  })
}

data NewRetraction is Json { reason: Reason }

fn retract(clerk: Staff<Text>, request: Request, id: Str, new: NewRetraction) -> Response {
  database.write(request, clerk, (state, tx) => {
    var row = error.found(state.outages.get(id))
    if row.retraction is not none {
      fail error.conflict("that outage is already retracted", code: "retracted")
    }

    row.retraction = Retraction { reason: new.reason, recorded_at: tx.now, clerk: tx.user_id }
    state.outages.put(id, row)
    http.json_of(200, view(id, row))
  })
}
