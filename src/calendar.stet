// The town's notice rules, and the calendar that they make.
import json { Json }
import time { Date, date_of_epoch_day, epoch_day }
import tzdata
import zone { Zone }

pub type Weekday = monday | tuesday | wednesday | thursday | friday | saturday | sunday
pub type Weekdays = List<Weekday> where 1 <= it.size <= 7, "must list 1 to 7 weekdays"

// A kind of exhibit, in the town's own words, such as "site_plan".
pub type Kind = Text where 1 <= it.size <= 64

// How many qualifying days an exhibit needs before its hearing.
pub type Period = Int where 1 <= it <= 365

pub type Periods = Map<Kind, Period> where 1 <= it.size <= 200, "must list 1 to 200 kinds"

pub data TownRules {
  time_zone: Text,  // An IANA name. A day runs from one midnight to the next in this zone.
  display_periods: Periods,
  display_weekdays: Weekdays,
  hearing_weekdays: Weekdays,
  holidays: Set<Date>,
}

pub TownRules is Json

pub fn TownRules.zone(self) -> Zone {
  tzdata.load(@time_zone) else panic("a time zone is checked before it's saved")
}

// The rules are `Frozen` because every calendar reads all of the revisions, which only pile up.
pub data Revision { rules: Frozen<TownRules>, recorded_at: Moment, clerk: Text }

// One of the town's days, which isn't 24 hours long if the clocks change.
pub data Day { date: Date, start: Moment, end: Moment, is_display_day: Bool, is_hearing_day: Bool }
  where start < end

fn weekday_of(date: Date) -> Weekday { Weekday.all[date.weekday() - 1] }

pub fn TownRules.hears_on(self, date: Date) -> Bool {
  claim result == (falls_on(date, @hearing_weekdays) and not @holidays.has(date))

  not @holidays.has(date) and @hearing_weekdays.has(weekday_of(date))
}

pub spec fn falls_on(date: Date, weekdays: [Weekday]) -> Bool {
  weekdays.has(match time.weekday_of(date) {
    1 => :monday
    2 => :tuesday
    3 => :wednesday
    4 => :thursday
    5 => :friday
    6 => :saturday
    else => :sunday
  })
}

pub spec fn end_of_day(town_zone: Zone, date: Date) -> Moment {
  town_zone.start_of_day(date_of_epoch_day(epoch_day(date) + 1))
}

// From here on, `revisions` is all of the town's, in the order that they were saved.
spec fn were_saved_before(revisions: [Revision], count: Int, moment: Moment) -> Bool {
  every at, revision in revisions {
    if at < count { revision.recorded_at < moment }
  }
}

// A revision is in force once it and those before it have been saved, until the next one is. The
// first also covers the time before it.
spec fn is_in_force(revisions: [Revision], at: Int, moment: Moment) -> Bool {
  (at == 0 or were_saved_before(revisions, at + 1, moment))
    and (at == revisions.size - 1 or not were_saved_before(revisions, at + 2, moment))
}

// The revision that's in force, and then all the later ones.
pub spec fn from_the_one_in_force(revisions: [Revision], moment: Moment) -> [Revision] {
  in_force = range_list(0, revisions.size).find_where(at => is_in_force(revisions, at, moment))
  revisions[(in_force else revisions.size)..]
}

// The day that begins at `start` goes by the weekdays that were in force then, and wasn't a listed
// holiday then or at any time since.
pub spec fn is_for_display(revisions: [Revision], date: Date, start: Moment) -> Bool {
  any at in 0..revisions.size {
    is_in_force(revisions, at, start)
      and falls_on(date, revisions[at].rules.display_weekdays)
      and every since in at..revisions.size { not revisions[since].rules.holidays.has(date) }
  }
}

// Once a day has begun, no change of the rules turns it into a display day.
pub proof fn no_day_is_given_back(before: [Revision], after: [Revision], new: Revision, day: Day) {
  require not before.is_empty(), identical(after, before + [new])
  require any revision in after { day.start <= revision.recorded_at }
  claim if is_for_display(after, day.date, day.start) {
    is_for_display(before, day.date, day.start)
  }
}

// `after` has the revisions of `before`, and then only ones that were recorded from `moment` on.
pub spec fn only_adds_from(before: [Revision], after: [Revision], moment: Moment) -> Bool {
  0 < before.size <= after.size and every at, revision in after {
    if at < before.size { identical(revision, before[at]) } else { moment <= revision.recorded_at }
  }
}

// The same revision stays in force at `moment`, and those after it keep their order.
pub proof fn later_revisions_come_last(before: [Revision], after: [Revision], moment: Moment) {
  require only_adds_from(before, after, moment)

  spec earlier = from_the_one_in_force(before, moment)
  spec later = from_the_one_in_force(after, moment)
  claim 0 < earlier.size <= later.size
  claim before.size - earlier.size == after.size - later.size
  claim every at in 0..earlier.size { identical(later[at], earlier[at]) }

  saved = before.find_where(revision => moment <= revision.recorded_at) else before.size
  at = max(saved - 1, 0)
  prove is_in_force(before, at, moment) and is_in_force(after, at, moment)

  prove range_list(0, before.size)[at] == at and range_list(0, after.size)[at] == at
}

// A later revision takes a day from those that had begun only by listing it as a holiday.
pub proof fn only_a_holiday_takes_a_day(
  before: [Revision],
  after: [Revision],
  moment: Moment,
  day: Day,
) {
  require only_adds_from(before, after, moment), day.start <= moment
  claim is_for_display(after, day.date, day.start)
    == (is_for_display(before, day.date, day.start)
      and every at in before.size..after.size { not after[at].rules.holidays.has(day.date) })
}

// A day that begins after the last change goes by the latest rules alone.
pub proof fn later_days_follow_the_latest_rules(revisions: [Revision], day: Day) {
  require every revision in revisions { revision.recorded_at < day.start }
  claim if revisions.last() is some(latest) {
    is_for_display(revisions, day.date, day.start)
      == (falls_on(day.date, latest.rules.display_weekdays)
        and not latest.rules.holidays.has(day.date))
  }
}

// Returns the revision that was in force just before `moment`, followed by all the later ones.
pub fn revisions_since(revisions: [Revision], moment: Moment) -> [Revision] {
  claim identical(result, from_the_one_in_force(revisions, moment))

  saved = revisions.find_where(revision => moment <= revision.recorded_at) else revisions.size
  revisions[max(saved - 1, 0)..]
}

// Returns the revisions that had come into force just before `moment`. The last of them still was.
pub fn revisions_until(revisions: [Revision], moment: Moment) -> [Revision] {
  saved = revisions.find_where(revision => moment <= revision.recorded_at) else revisions.size
  revisions.first_items(max(saved, 1))
}

pub fn rules_in_force(revisions: [Revision], moment: Moment) -> Frozen<TownRules> {
  revisions_since(revisions, moment).first()?.rules else panic("the town has rules")
}

fn is_display_day(revisions: [Revision], date: Date, start: Moment) -> Bool {
  claim result == is_for_display(revisions, date, start)

  since = revisions_since(revisions, start)
  in_force = since.first() else panic("the town has rules")
  in_force.rules.display_weekdays.has(weekday_of(date))
    and not since.any(revision => revision.rules.holidays.has(date))
}

pub spec fn has_true_display_days(days: [Day], revisions: [Revision]) -> Bool {
  every day in days {
    day.is_display_day == is_for_display(revisions, day.date, day.start)
  }
}

// The day runs between the town's midnights, and is a hearing day if these rules make it one.
pub spec fn TownRules.describes(self, town_zone: Zone, day: Day) -> Bool {
  day.start == town_zone.start_of_day(day.date)
    and day.end == end_of_day(town_zone, day.date)
    and day.is_hearing_day
      == (falls_on(day.date, @hearing_weekdays) and not @holidays.has(day.date))
}

// `days` has each of the town's dates from `first` to `last`, once and in order, and nothing else.
pub spec fn TownRules.is_calendar(
  self,
  town_zone: Zone,
  days: [Day],
  first: Int,
  last: Int,
) -> Bool {
  (every day in days {
    first <= epoch_day(day.date) <= last and @describes(town_zone, day)
  })
    and (every later in 0..days.size {
      every at in 0..later { epoch_day(days[at].date) < epoch_day(days[later].date) }
    })
    and every date: Date {
      if first <= epoch_day(date) <= last
          and town_zone.start_of_day(date) < end_of_day(town_zone, date) {
        any day in days { day.date == date }
      }
    }
}

// Every moment from `start` until `end` is in just one of the days.
pub spec fn spans(days: [Day], start: Moment, end: Moment) -> Bool {
  if days.is_empty() { return start == end }
  days[0].start == start
    and days[days.size - 1].end == end
    and every at in 1..days.size { days[at - 1].end == days[at].start }
}

// The time zone library makes no claims about years 0 and 9999.
fn is_ordinary(date: Date) -> Bool { 0 < date.year < 9998 }

proof fn day_never_runs_backward(town_zone: Zone, date: Date) {
  require is_ordinary(date)
  claim town_zone.start_of_day(date) <= end_of_day(town_zone, date)
}

// Lists the days from `first` to `last`, including both. Call it on the latest rules, which give
// the time zone and the hearing days.
pub fn TownRules.days(self, revisions: [Revision], first: Date, last: Date) -> List<Day> {
  claim @is_calendar(@zone(), result, epoch_day(first), epoch_day(last))
  claim has_true_display_days(result, revisions)
  claim if is_ordinary(first) and is_ordinary(last) and epoch_day(first) <= epoch_day(last) {
    spans(result, @zone().start_of_day(first), end_of_day(@zone(), last))
  }

  town_zone = @zone()
  var days = List<Day>()
  for at, date in first.through(last) {
    invariant @is_calendar(town_zone, days, epoch_day(first), epoch_day(first) + at - 1)
    invariant if is_ordinary(first) and is_ordinary(last) {
      spans(
        days,
        town_zone.start_of_day(first),
        town_zone.start_of_day(date_of_epoch_day(epoch_day(first) + at)),
      )
    }

    start = town_zone.start_of_day(date)
    end = town_zone.start_of_day(date.plus_days(1) else panic("the calendar ends before year 9999"))
    prove if is_ordinary(date) { start <= end } by { day_never_runs_backward(town_zone, date) }
    if start >= end { continue }  // A place that moves across the date line skips a date.

    days.push(Day {
      date,
      start,
      end,
      is_display_day: is_display_day(revisions, date, start),
      is_hearing_day: @hears_on(date),
    })
  }

  days
}

// A calendar is made as of some moment, and `as_of` is the position in `days` of the day that has
// it. That's today in a forecast, and a hearing's own day when its notice is judged.
pub data Calendar { days: List<Day>, as_of: Size }

// The days before `as_of` are just the ones that are over at `moment`, and that day has begun.
pub spec fn Calendar.is_as_of(self, moment: Moment) -> Bool {
  @as_of <= @days.size
    and (every at, day in @days { (at < @as_of) == (day.end <= moment) })
    and (@as_of == @days.size or @days[@as_of].start <= moment)
}

// Returns the calendar as of `moment`. It runs from the day that has `since`, or `moment` if that's
// sooner, until `ahead` days after `moment`.
pub fn TownRules.calendar(
  self,
  revisions: [Revision],
  since: Moment,
  moment: Moment,
  ahead: Size,
) -> Calendar {
  spec days = result.days
  claim @is_calendar(
    @zone(),
    days,
    epoch_day(@zone().to_local(min(since, moment)).date),
    epoch_day(@zone().to_local(moment).date) + ahead,
  )

  claim has_true_display_days(days, revisions)

  // It starts early enough to have every day that begins after `since`.
  claim @zone().start_of_day(@zone().to_local(min(since, moment)).date) <= min(since, moment)

  claim result.is_as_of(moment)

  town_zone = @zone()
  first = town_zone.to_local(min(since, moment)).date
  last = town_zone.to_local(moment).date.plus_days(ahead) else panic("it's before the year 9980")
  if not (is_ordinary(first) and is_ordinary(last)) { panic("it's between the years 1 and 9980") }
  listed = @days(revisions, first, last)
  Calendar { as_of: listed.find_where(day => moment < day.end) else listed.size, days: listed }
}
