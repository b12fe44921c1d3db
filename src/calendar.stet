// The town's notice rules, and the calendar that they make.
import json { Json }
import time { Date }
import tzdata
import zone { Zone }

pub type Weekday = monday | tuesday | wednesday | thursday | friday | saturday | sunday
pub type Weekdays = List<Weekday> where 1 <= it.size <= 7, "must list 1 to 7 weekdays"

// A kind of exhibit, in the town's own words, such as "site_plan".
pub type Kind = Text where 1 <= it.size <= 64

// How many qualifying days an exhibit needs before its hearing.
pub type Period = Int where 1 <= it <= 365

pub type Periods = Map<Kind, Period> where 1 <= it.size <= 200, "must list 1 to 200 kinds"

pub data TownRules {
  time_zone: Text,  // An IANA name. A day runs from one midnight to the next in this zone.
  display_periods: Periods,
  display_weekdays: Weekdays,
  hearing_weekdays: Weekdays,
  holidays: Set<Date>,
}

pub TownRules is Json

pub fn TownRules.zone(self) -> Zone {
  tzdata.load(@time_zone) else panic("a time zone is checked before it's saved")
}

// One of the town's days, which isn't 24 hours long if the clocks change.
pub data Day { date: Date, start: Moment, end: Moment, is_display_day: Bool, is_hearing_day: Bool }
  where start < end

fn weekday_of(date: Date) -> Weekday { Weekday.all[date.weekday() - 1] }

// Lists the days from `first` to `last`, including both.
pub fn TownRules.days(self, first: Date, last: Date) -> List<Day> {
  claim every day in result {
    if @holidays.has(day.date) { not day.is_display_day and not day.is_hearing_day }
  }

  town_zone = @zone()
  var days = List<Day>()
  for date in first.through(last) {
    start = town_zone.start_of_day(date)
    end = town_zone.start_of_day(date.plus_days(1) else panic("the calendar ends before year 9999"))
    if start >= end { continue }  // A place that moves across the date line skips a date.

    is_holiday = @holidays.has(date)
    is_display_day = not is_holiday and @display_weekdays.has(weekday_of(date))
    is_hearing_day = not is_holiday and @hearing_weekdays.has(weekday_of(date))
    days.push(Day { date, start, end, is_display_day, is_hearing_day })
  }

  days
}
