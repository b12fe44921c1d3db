fn march(day: Int) -> Date { Date.of(2027, 3, day) else panic("March has that day") }

fn rules_in(time_zone: Str) -> TownRules {
  TownRules {
    time_zone,
    display_periods: Map.of_pairs([("plan", 3)]),
    display_weekdays: [:monday, :tuesday, :wednesday, :sunday],
    hearing_weekdays: [:tuesday, :saturday],
    holidays: Set.of([march(9)]),
  }
}

fn TownRules.saved_at(self, recorded_at: Moment) -> Revision {
  Revision { rules: Frozen.of(self), recorded_at, clerk: "clerk" }
}

// The town has never had other rules.
fn days_in(time_zone: Str, first: Date, last: Date) -> List<Day> {
  rules = rules_in(time_zone)
  rules.days([rules.saved_at(Moment.epoch())], first, last)
}

test "weekdays and holidays decide which days count, and which can have a hearing" {
  days = days_in("UTC", march(1), march(10))
  expect days.filter(day => day.is_display_day).map(day => Int(day.date.day)) == [1, 2, 3, 7, 8, 10]
  expect days.filter(day => day.is_hearing_day).map(day => Int(day.date.day)) == [2, 6]
}

test "a day runs between the town's midnights, even when the clocks change" {
  days = days_in("America/New_York", march(13), march(15))
  expect "{days[0].start}" == "2027-03-13T05:00:00.000Z"
  expect days.map(day => day.end - day.start) == [24h, 23h, 24h]
}

test "days follow one another with no gap, wherever the town is" {
  // Havana's clocks skip a midnight, and Apia skipped 30 December 2011.
  name = each("America/Havana", "Pacific/Apia", "Australia/Lord_Howe", "Asia/Kathmandu")
  days = days_in(name, Date { year: 2011, month: 1, day: 1 }, march(1))
  for at in 1..days.size { expect days[at - 1].end == days[at].start }
}

test "a calendar starts by the first upload, and today changes at the town's midnight" {
  midnight = march(15).start_of_day() + 4h
  (now, today) = each((midnight - 1us, march(14)), (midnight, march(15)))
  (since, first) = each((midnight - 24h, march(13)), (midnight + 48h, today))
  rules = rules_in("America/New_York")
  found = rules.calendar([rules.saved_at(Moment.epoch())], since, now, 2)
  expect (found.days[0].date, found.days[found.as_of].date) == (first, today)
  expect found.days.size == found.as_of + 3
}

fn display_days(revisions: [Revision]) -> List<Int> {
  days = revisions[revisions.size - 1].rules.days(revisions, march(1), march(10))
  days.filter(day => day.is_display_day).map(day => Int(day.date.day))
}

test "a change at midnight is too late for the day that begins then" {
  (first, midnight) = (rules_in("UTC"), march(9).start_of_day())
  second = TownRules { ..first, display_weekdays: [:tuesday], holidays: Set() }
  (at, expected) = each((midnight - 1ms, "[1, 2, 3, 7, 8, 9]"), (midnight, "[1, 2, 3, 7, 8]"))
  expect "{display_days([first.saved_at(Moment.epoch()), second.saved_at(at)])}" == expected
}

test "a day from before the town had rules goes by the first ones, and any holiday since" {
  (first, at) = (rules_in("UTC"), march(20).start_of_day())
  second = TownRules { ..first, display_weekdays: [:friday], holidays: Set.of([march(2)]) }
  expect display_days([first.saved_at(at), second.saved_at(at + 1h)]) == [1, 3, 7, 8, 10]
}

test "a revision that's dated before an earlier one is in force no sooner than that" {
  first = rules_in("UTC")
  second = TownRules { ..first, display_weekdays: [:friday, :tuesday], holidays: Set() }
  revisions = [first.saved_at(march(7).start_of_day()), second.saved_at(Moment.epoch())]
  expect display_days(revisions) == [1, 2, 3, 7, 9]
}
