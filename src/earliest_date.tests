import ./display { Change, Outage, Version }
import ./times { hour, row_of_days }

// Four weeks, each of five display days and then a weekend. Hearings are on a week's second and
// fourth days.
fn four_weeks() -> List<Day> {
  row_of_days(
    28,
    is_display_day: number => number % 7 < 5,
    is_hearing_day: number => number % 7 is 1 | 3,
  )
}

// Returns an exhibit that was uploaded during day 0.
fn needing(period: Period, standing: Standing = :displayed) -> ExhibitToSchedule {
  history = History { versions: [Version { displayed_at: hour(9), change: :original }] }
  ExhibitToSchedule { history, period, standing }
}

fn outcome(exhibits: [ExhibitToSchedule], today: Size = 0) -> (Size?, List<Bool>) {
  found = schedule(exhibits, four_weeks(), today)
  (found.earliest, found.is_delaying)
}

test "a hearing comes after the last day that's needed, and never on it" {
  expect outcome([needing(2)]) == (3, [true])
  expect outcome([needing(3)]) == (8, [true])
}

test "the slowest exhibit is the delay, and so is one that would give the same date" {
  expect outcome([needing(2), needing(5), needing(3)]) == (8, [false, true, true])
}

test "a hearing is never in the past, and waiting for a hearing day is nobody's fault" {
  expect outcome([needing(2)], today: 11) == (15, [false])
  expect outcome([needing(2)], today: 3) == (3, [false])
}

test "a dropped exhibit doesn't matter, but one that awaits a replacement leaves no date" {
  expect outcome([needing(2), needing(9, :dropped)]) == (3, [true, false])
  expect outcome([needing(9), needing(1, :awaiting_replacement)], today: 5) == (none, [false, true])
}

test "a proposal with nothing to read gets no hearing" {
  expect outcome([]) == (none, [])
  expect outcome([needing(1, :dropped)]) == (none, [false])
}

test "an outage with no end leaves no date, unless the period was already served" {
  var exhibit = needing(2)
  exhibit.history.outages = [Outage { from: hour(71), until: none }]
  expect outcome([exhibit]) == (none, [true])
  exhibit.history.outages = [Outage { from: hour(72), until: none }]
  expect outcome([exhibit]) == (3, [true])
}
