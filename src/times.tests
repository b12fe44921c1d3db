// Plain times and days, for the tests that need no time zone.
import time
import ./calendar { Day }

pub fn hour(number: Int) -> Moment { Moment.epoch() + 1h * number }

// Returns days of 24 hours, of which day 0 starts at hour 0.
pub fn row_of_days(
  count: Size,
  is_display_day: fn(Int) -> Bool,
  is_hearing_day: fn(Int) -> Bool,
) -> List<Day> {
  List.filled_by(count, number => {
    start = hour(24 * number)
    Day {
      date: time.date(start),
      start,
      end: start + 24h,
      is_display_day: is_display_day(number),
      is_hearing_day: is_hearing_day(number),
    }
  })
}
