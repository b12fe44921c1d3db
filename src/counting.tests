import ./display { Outage }
import ./times { hour, row_of_days }

// Judges five days, of which the fourth is a holiday.
fn verdicts(take versions: List<Version>, take outages: List<Outage> = []) -> List<Verdict> {
  history = History { versions, outages }
  days = row_of_days(5, is_display_day: number => number != 3, is_hearing_day: _ => true)
  days.map(day => judge(history, day))
}

const original = Version { displayed_at: hour(9), change: :original }

test "the day of the upload doesn't count, and nor does a holiday" {
  expect verdicts([original]) == [:not_displayed, :counts, :counts, :not_a_display_day, :counts]
}

test "a minor replacement keeps every day, including its own" {
  expect verdicts([original, Version { displayed_at: hour(60), change: :minor }])
    == verdicts([original])
}

test "a substantial or unclassified replacement restarts the count, whatever minor one follows" {
  replacement = Version { displayed_at: hour(60), change: each(:substantial, :unclassified) }
  expect verdicts([original, replacement, Version { displayed_at: hour(61), change: :minor }])
    == [:not_displayed, :before_restart, :before_restart, :not_a_display_day, :counts]
}

test "a substantial replacement at midnight counts from that day" {
  expect verdicts([original, Version { displayed_at: hour(48), change: :substantial }])[1..3]
    == [:before_restart, :counts]
}

test "an outage loses only the days that it touches" {
  expect verdicts([original], [Outage { from: hour(50), until: hour(51) }])
    == [:not_displayed, :counts, :outage, :not_a_display_day, :counts]
}

test "a minor replacement of a withdrawn version keeps the days before the gap" {
  withdrawn = Version { ..original, withdrawn_at: hour(50) }
  expect verdicts([withdrawn, Version { displayed_at: hour(80), change: :minor }])
    == [:not_displayed, :counts, :not_displayed, :not_a_display_day, :counts]
}

test "a long count loses just the days that an outage touches, wherever it falls" {
  days = row_of_days(200, is_display_day: _ => true, is_hearing_day: _ => true)
  for first in 1..199 {
    outage = Outage { from: hour(24 * first + 23), until: hour(24 * first + 25) }
    expect count_qualifying(History { versions: [original], outages: [outage] }, days) == 197
  }
}
