// A slow, plain model of the service, which main.tests compares with the real one. It's written
// from SPEC.md and NOTES.md, and imports neither the server's code nor the time zone library.
//
// The town is in New York. A day is given by its number, and day 0 is Monday 1 March 2027.
import json { Json }
import time { Date }

pub fn date_of(day: Int) -> Date {
  Date { year: 2027, month: 3, day: 1 }.plus_days(day) else panic("it's near")
}

// The clocks go forward on 14 March, and back on 7 November.
pub fn midnight(day: Int) -> Moment {
  date_of(day).start_of_day() + if 13 < day <= 251 { 4h } else { 5h }
}

// The tests' periods and outages are short, so what hasn't happened in this many days never will.
const horizon = 90

// What the routes should reply

pub data Delay { exhibit: Int, cause: Text }

pub data Progress {
  exhibit: Int,
  kind: Text,
  standing: Text,
  awaits_ruling: Bool,
  required_days: Int,
  qualifying_days: Int,
  last_day_needed: Date?,
}

pub data Hearing {
  today: Date,
  earliest_hearing: Date?,
  delayed_by: List<Delay>,
  exhibits: List<Progress>,
}

pub data JudgedDay { date: Date, verdict: Text }
pub data Days { days: List<JudgedDay> }
pub data File { exhibit: Int, version: Int, had_outage: Bool }
pub data FileSet { date: Date, files: List<File> }

pub Hearing is Json
pub Days is Json
pub FileSet is Json

// What has happened

pub data Version { day: Int, change: Text }

pub data Exhibit {
  proposal: Size,
  number: Int,
  kind: Text,
  uploaded_at: Moment,
  versions: List<Version>,
  standing: Text = "displayed",
  days_with_a_gap: Set<Int>,
  shown_at_end_of: Map<Int, Int> = Map(),  // The version that each past day ended with, if any.
}

// `proposal` or `exhibit` is none if the outage covers them all.
pub data Outage {
  id: Text,
  proposal: Size?,
  exhibit: Int?,
  from: Moment,
  until: Moment?,
  is_retracted: Bool = false,
}

// Monday is weekday 0.
pub data Rules {
  plan_days: Int,
  study_days: Int,
  display_weekdays: List<Int>,
  hearing_weekdays: List<Int>,
  holidays: List<Int>,
}

pub data Model {
  today: Int,
  now: Moment,
  rules: Rules,
  display_days: Set<Int> = Set(),  // Of the days that have begun. Day 0 comes before any upload.
  exhibits: List<Exhibit> = [],
  outages: List<Outage> = [],
}

pub fn Model.exhibits_of(self, proposal: Size) -> List<Exhibit> {
  @exhibits.filter(exhibit => exhibit.proposal == proposal)
}

pub fn Model.go_to(edit self, moment: Moment) {
  @now = moment
  while midnight(@today + 1) <= moment {
    for edit exhibit in @exhibits {
      if exhibit.standing == "displayed" {
        exhibit.shown_at_end_of[@today] = exhibit.versions.size
      } else {
        exhibit.days_with_a_gap.add(@today + 1)
      }
    }

    @today += 1
    if @is_one_of(@rules.display_weekdays, @today) { @display_days.add(@today) }
  }
}

pub fn Model.revise(edit self, take rules: Rules) {
  @display_days.retain(day => not rules.holidays.has(day))
  @rules = rules
}

// The rules

fn Model.is_one_of(self, weekdays: [Int], day: Int) -> Bool {
  weekdays.has(day % 7) and not @rules.holidays.has(day)
}

fn Model.is_display_day(self, day: Int) -> Bool {
  if day <= @today { @display_days.has(day) } else { @is_one_of(@rules.display_weekdays, day) }
}

fn Model.period_of(self, exhibit: Exhibit) -> Int {
  if exhibit.kind == "study" { @rules.study_days } else { @rules.plan_days }
}

fn Model.outages_of(self, exhibit: Exhibit) -> List<Outage> {
  @outages.filter(outage => {
    not outage.is_retracted
      and (outage.proposal is none or outage.proposal == exhibit.proposal)
      and (outage.exhibit is none or outage.exhibit == exhibit.number)
  })
}

fn Model.was_down(self, exhibit: Exhibit, start: Moment, end: Moment) -> Bool {
  @outages_of(exhibit).any(outage => max(outage.from, start) < min(outage.until else end, end))
}

fn Model.verdict(self, exhibit: Exhibit, day: Int) -> Str {
  if not @is_display_day(day) { return "not_a_display_day" }
  stays_off = day > @today and exhibit.standing != "displayed"
  if stays_off or exhibit.days_with_a_gap.has(day) { return "not_displayed" }
  if @was_down(exhibit, midnight(day), midnight(day + 1)) { return "outage" }
  if exhibit.versions.any(it => it.day >= day and it.change != "minor") { return "before_restart" }
  "counts"
}

pub fn Model.days(self, exhibit: Exhibit) -> Days {
  first = exhibit.versions[0].day
  Days {
    days: List.filled_by(@today - first, at => JudgedDay {
      date: date_of(first + at),
      verdict: @verdict(exhibit, first + at),
    }),
  }
}

fn Model.last_day_needed(self, exhibit: Exhibit) -> Int? {
  var count = 0
  for day in exhibit.versions[0].day..@today + horizon {
    if @verdict(exhibit, day) == "counts" { count += 1 }
    if count == @period_of(exhibit) { return day }
  }

  none
}

fn Model.allows(self, exhibit: Exhibit, hearing: Int) -> Bool {
  if exhibit.standing != "displayed" { return exhibit.standing == "dropped" }
  @last_day_needed(exhibit) is some(last) and last < hearing
}

fn Model.cause(self, exhibit: Exhibit) -> Str {
  if exhibit.standing == "awaiting_replacement" { return "awaiting_replacement" }
  if @last_day_needed(exhibit) is none { "outage_with_no_end" } else { "display_period" }
}

fn Model.progress(self, exhibit: Exhibit) -> Progress {
  Progress {
    exhibit: exhibit.number,
    kind: exhibit.kind,
    standing: exhibit.standing,
    awaits_ruling: exhibit.versions.any(version => version.change == "unclassified"),
    required_days: @period_of(exhibit),
    qualifying_days: @days(exhibit).days.count(day => day.verdict == "counts"),
    last_day_needed: @last_day_needed(exhibit).map(day => date_of(day)),
  }
}

pub fn Model.hearing(self, proposal: Size) -> Hearing {
  exhibits = @exhibits_of(proposal)
  has_exhibits = exhibits.any(exhibit => exhibit.standing != "dropped")
  var hearing: Int? = none, missed: Int? = none
  for day in @today..@today + horizon {
    if not @is_one_of(@rules.hearing_weekdays, day) { continue }
    if has_exhibits and exhibits.all(exhibit => @allows(exhibit, day)) {
      hearing = day
      break
    }

    missed = day
  }

  // An exhibit that rules out the last hearing day to be missed rules out the earlier ones too.
  delaying = exhibits.filter(exhibit => missed is some(day) and not @allows(exhibit, day))
  Hearing {
    today: date_of(@today),
    earliest_hearing: hearing.map(day => date_of(day)),
    delayed_by: delaying.map(exhibit => Delay { exhibit: exhibit.number, cause: @cause(exhibit) }),
    exhibits: exhibits.map(exhibit => @progress(exhibit)),
  }
}

pub fn Model.file_set(self, proposal: Size, day: Int) -> FileSet {
  files = @exhibits_of(proposal).filter_map(exhibit => {
    if day == @today and exhibit.standing != "displayed" { return none }
    version = if day == @today {
      exhibit.versions.size
    } else {
      try exhibit.shown_at_end_of.get(day)
    }

    (start, end) = (max(midnight(day), exhibit.uploaded_at), min(midnight(day + 1), @now + 1us))
    File { exhibit: exhibit.number, version, had_outage: @was_down(exhibit, start, end) }
  })

  FileSet { date: date_of(day), files }
}
