fn march(day: Int) -> Date { Date.of(2027, 3, day) else panic("March has that day") }

fn rules_in(time_zone: Str) -> TownRules {
  TownRules {
    time_zone,
    display_periods: Map.of_pairs([("plan", 3)]),
    display_weekdays: [:monday, :tuesday, :wednesday, :sunday],
    hearing_weekdays: [:tuesday, :saturday],
    holidays: Set.of([march(9)]),
  }
}

test "weekdays and holidays decide which days count, and which can have a hearing" {
  days = rules_in("UTC").days(march(1), march(10))
  expect days.filter(day => day.is_display_day).map(day => Int(day.date.day)) == [1, 2, 3, 7, 8, 10]
  expect days.filter(day => day.is_hearing_day).map(day => Int(day.date.day)) == [2, 6]
}

test "a day runs between the town's midnights, even when the clocks change" {
  days = rules_in("America/New_York").days(march(13), march(15))
  expect "{days[0].start}" == "2027-03-13T05:00:00.000Z"
  expect days.map(day => day.end - day.start) == [24h, 23h, 24h]
}

test "days follow one another with no gap, wherever the town is" {
  // Havana's clocks skip a midnight, and Apia skipped 30 December 2011.
  name = each("America/Havana", "Pacific/Apia", "Australia/Lord_Howe", "Asia/Kathmandu")
  days = rules_in(name).days(Date { year: 2011, month: 1, day: 1 }, march(1))
  for at in 1..days.size { expect days[at - 1].end == days[at].start }
}

test "a calendar starts by the first upload, and today changes at the town's midnight" {
  midnight = march(15).start_of_day() + 4h
  (now, today) = each((midnight - 1us, march(14)), (midnight, march(15)))
  (since, first) = each((midnight - 24h, march(13)), (midnight + 48h, today))
  found = rules_in("America/New_York").calendar(since, now, 2)
  expect (found.days[0].date, found.days[found.today].date) == (first, today)
  expect found.days.size == found.today + 3
}
