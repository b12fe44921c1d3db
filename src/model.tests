// A slow, plain model of the service, which scenes/trials.tests compares with the real one. It's
// written from SPEC.md, README.md and NOTES.md, and imports neither the server's code nor the time
// zone library.
//
// The town is in New York. A day is given by its number, and day 0 is Monday 1 March 2027.
import json { Json }
import time { Date }

pub fn date_of(day: Int) -> Date {
  Date { year: 2027, month: 3, day: 1 }.plus_days(day) else panic("it's near")
}

// The clocks go forward on 14 March, and back on 7 November.
pub fn midnight(day: Int) -> Moment {
  date_of(day).start_of_day() + if 13 < day <= 251 { 4h } else { 5h }
}

// The tests' periods are short, and an outage lasts for days or else for decades. So what hasn't
// happened in this many days won't in ten years.
const horizon = 90

// What the routes should reply

pub data Delay { exhibit: Int, cause: Text }

pub data Progress {
  exhibit: Int,
  kind: Text,
  standing: Text,
  awaits_ruling: Bool,
  required_days: Int,
  qualifying_days: Int,
  last_day_needed: Date?,
}

pub data Readiness {
  exhibit: Int,
  version: Int,
  standing: Text,
  awaits_ruling: Bool,
  required_days: Int,
  days_by_hearing: Int,
  ready: Bool,
}

pub data ListedHearing {
  title: Text,
  hearing: Int,
  date: Date,
  status: Text,
  notice_holds: Bool? = none,
  on_hearing_day: Bool? = none,
  exhibits: List<Readiness> = [],
}

pub data Hearings { hearings: List<ListedHearing> }

pub data Forecast {
  today: Date,
  earliest_hearing: Date?,
  delayed_by: List<Delay>,
  exhibits: List<Progress>,
  set_hearing: ListedHearing?,
}

pub data Refiling { from: Text, to: Text }
pub data Filed { kind: Text, refilings: List<Refiling> }
pub data JudgedDay { date: Date, verdict: Text }
pub data Days { days: List<JudgedDay> }
pub data File { exhibit: Int, version: Int, had_outage: Bool }
pub data FileSet { date: Date, files: List<File> }

pub Forecast is Json
pub Hearings is Json
pub Filed is Json
pub Days is Json
pub FileSet is Json

// What has happened

pub data Version { day: Int, change: Text }

pub data Exhibit {
  proposal: Size,
  number: Int,
  kind: Text,
  uploaded_at: Moment,
  versions: List<Version>,
  refilings: List<Refiling> = [],
  standing: Text = "displayed",
  days_with_a_gap: Set<Int>,
  shown_at_end_of: Map<Int, Int> = Map(),  // The version that each past day ended with, if any.
}

// `proposal` or `exhibit` is none if the outage covers them all.
pub data Outage {
  id: Text,
  proposal: Size?,
  exhibit: Int?,
  from: Moment,
  until: Moment?,
  is_retracted: Bool = false,
}

// Monday is weekday 0.
pub data Rules {
  plan_days: Int,
  study_days: Int,
  display_weekdays: List<Int>,
  hearing_weekdays: List<Int>,
  holidays: List<Int>,
}

// A copy of the rules and of a proposal's exhibits.
pub data Snapshot { rules: Rules, exhibits: List<Exhibit> }

pub data SetHearing {
  proposal: Size,
  number: Int,
  day: Int,
  starts_at: Moment,
  is_cancelled: Bool = false,
  as_it_began: Snapshot? = none,
}

pub data Model {
  today: Int,
  now: Moment,
  rules: Rules,
  display_days: Set<Int> = Set(),  // Of the days that have begun. Day 0 comes before any upload.
  exhibits: List<Exhibit> = [],
  outages: List<Outage> = [],
  hearings: List<SetHearing> = [],
}

pub fn Model.exhibits_of(self, proposal: Size) -> List<Exhibit> {
  @exhibits.filter(exhibit => exhibit.proposal == proposal)
}

fn Model.snapshot(self, proposal: Size) -> Snapshot {
  Snapshot { rules: @rules, exhibits: @exhibits_of(proposal) }
}

pub fn Model.go_to(edit self, moment: Moment) {
  for at in 0..@hearings.size {
    if @now < @hearings[at].starts_at <= moment {
      @hearings[at].as_it_began = @snapshot(@hearings[at].proposal)
    }
  }

  @now = moment
  while midnight(@today + 1) <= moment {
    for edit exhibit in @exhibits {
      if exhibit.standing == "displayed" {
        exhibit.shown_at_end_of[@today] = exhibit.versions.size
      } else {
        exhibit.days_with_a_gap.add(@today + 1)
      }
    }

    @today += 1
    if @is_one_of(@rules.display_weekdays, @today) { @display_days.add(@today) }
  }
}

pub fn Model.revise(edit self, take rules: Rules) {
  @display_days.retain(day => not rules.holidays.has(day))
  @rules = rules
}

pub fn Exhibit.refile(edit self, kind: Str) {
  @refilings.push(Refiling { from: @kind, to: kind })
  @kind = kind
}

// The rules

fn Model.is_one_of(self, weekdays: [Int], day: Int) -> Bool {
  weekdays.has(day % 7) and not @rules.holidays.has(day)
}

fn Model.is_display_day(self, day: Int) -> Bool {
  if day <= @today { @display_days.has(day) } else { @is_one_of(@rules.display_weekdays, day) }
}

fn Rules.period_of(self, exhibit: Exhibit) -> Int {
  if exhibit.kind == "study" { @study_days } else { @plan_days }
}

fn Model.outages_of(self, exhibit: Exhibit) -> List<Outage> {
  @outages.filter(outage => {
    not outage.is_retracted
      and (outage.proposal is none or outage.proposal == exhibit.proposal)
      and (outage.exhibit is none or outage.exhibit == exhibit.number)
  })
}

fn Model.was_down(self, exhibit: Exhibit, start: Moment, end: Moment) -> Bool {
  @outages_of(exhibit).any(outage => max(outage.from, start) < min(outage.until else end, end))
}

fn Model.verdict(self, exhibit: Exhibit, day: Int) -> Str {
  if not @is_display_day(day) { return "not_a_display_day" }
  stays_off = day > @today and exhibit.standing != "displayed"
  if stays_off or exhibit.days_with_a_gap.has(day) { return "not_displayed" }
  if @was_down(exhibit, midnight(day), midnight(day + 1)) { return "outage" }
  if exhibit.versions.any(it => it.day >= day and it.change != "minor") { return "before_restart" }
  "counts"
}

pub fn Model.days(self, exhibit: Exhibit) -> Days {
  first = exhibit.versions[0].day
  Days {
    days: List.filled_by(@today - first, at => JudgedDay {
      date: date_of(first + at),
      verdict: @verdict(exhibit, first + at),
    }),
  }
}

fn Model.last_day_needed(self, exhibit: Exhibit) -> Int? {
  var count = 0
  for day in exhibit.versions[0].day..@today + horizon {
    if @verdict(exhibit, day) == "counts" { count += 1 }
    if count == @rules.period_of(exhibit) { return day }
  }

  none
}

fn Model.allows(self, exhibit: Exhibit, hearing_day: Int) -> Bool {
  if exhibit.standing != "displayed" { return exhibit.standing == "dropped" }
  @last_day_needed(exhibit) is some(last) and last < hearing_day
}

// `missed` is the last hearing day before the earliest hearing.
fn Model.cause(self, exhibit: Exhibit, missed: Int) -> Str {
  if exhibit.standing == "awaiting_replacement" { return "awaiting_replacement" }
  if @last_day_needed(exhibit) is none and @outages_of(exhibit).any(it => it.until is none) {
    return "outage_with_no_end"
  }

  if Model { ..self, outages: [] }.allows(exhibit, missed) { "outage" } else { "display_period" }
}

fn Model.progress(self, exhibit: Exhibit) -> Progress {
  Progress {
    exhibit: exhibit.number,
    kind: exhibit.kind,
    standing: exhibit.standing,
    awaits_ruling: exhibit.versions.any(version => version.change == "unclassified"),
    required_days: @rules.period_of(exhibit),
    qualifying_days: @days(exhibit).days.count(day => day.verdict == "counts"),
    last_day_needed: @last_day_needed(exhibit).map(day => date_of(day)),
  }
}

pub fn SetHearing.status(self) -> Str {
  if @is_cancelled { "cancelled" } else if @as_it_began is none { "upcoming" } else { "past" }
}

// `then` is from the snapshot. Its versions take the rulings that they have now.
fn Model.readiness(self, then: Exhibit, rules: Rules, hearing_day: Int) -> Readiness {
  var exhibit = copy @exhibits_of(then.proposal)[then.number - 1]
  exhibit.versions.truncate(then.versions.size)

  var days = 0
  for day in exhibit.versions[0].day..hearing_day {
    if @verdict(exhibit, day) == "counts" { days += 1 }
  }

  Readiness {
    exhibit: then.number,
    version: then.versions.size,
    standing: then.standing,
    awaits_ruling: exhibit.versions.any(version => version.change == "unclassified"),
    required_days: rules.period_of(then),
    days_by_hearing: days,
    ready: then.standing == "dropped"
      or (then.standing == "displayed" and days >= rules.period_of(then)),
  }
}

pub fn Model.listed(self, set: SetHearing) -> ListedHearing {
  listed = ListedHearing {
    title: if set.proposal == 0 { "Barn" } else { "Shed" },
    hearing: set.number,
    date: date_of(set.day),
    status: set.status(),
  }

  if set.is_cancelled { return listed }
  Snapshot { rules, exhibits } = (set.as_it_began else @snapshot(set.proposal))
  readiness = exhibits.map(exhibit => @readiness(exhibit, rules, set.day))
  on_hearing_day = rules.hearing_weekdays.has(set.day % 7) and not rules.holidays.has(set.day)
  ListedHearing {
    ..listed,
    notice_holds: on_hearing_day
      and exhibits.any(exhibit => exhibit.standing != "dropped")
      and readiness.all(exhibit => exhibit.ready),
    on_hearing_day,
    exhibits: readiness,
  }
}

pub fn Model.hearings_of(self, proposal: Size) -> List<SetHearing> {
  @hearings.filter(set => set.proposal == proposal)
}

pub fn Model.list_hearings(self, proposal: Size) -> Hearings {
  Hearings { hearings: @hearings_of(proposal).reversed().map(set => @listed(set)) }
}

pub fn Model.agenda(self) -> Hearings {
  upcoming = @hearings.filter(set => set.status() == "upcoming").sorted_by(set => set.starts_at)
  Hearings { hearings: upcoming.map(set => @listed(set)) }
}

// Returns the code that it's refused with, or "" if it's set.
pub fn Model.set_hearing(edit self, proposal: Size, starts_at: Moment) -> Text {
  if starts_at <= @now { return "bad_request" }
  earlier = @hearings_of(proposal)
  if earlier.any(set => set.status() == "upcoming") { return "already_set" }

  var day = @today
  while midnight(day + 1) <= starts_at { day += 1 }
  new = SetHearing { proposal, number: earlier.size + 1, day, starts_at }
  if @listed(new).notice_holds != true { return "not_allowed" }
  @hearings.push(new)
  ""
}

pub fn Model.forecast(self, proposal: Size) -> Forecast {
  exhibits = @exhibits_of(proposal)
  has_exhibits = exhibits.any(exhibit => exhibit.standing != "dropped")
  var earliest: Int? = none, missed: Int? = none
  for day in @today..@today + horizon {
    if not @is_one_of(@rules.hearing_weekdays, day) { continue }
    if has_exhibits and exhibits.all(exhibit => @allows(exhibit, day)) {
      earliest = day
      break
    }

    missed = day
  }

  // An exhibit that rules out the last hearing day to be missed rules out the earlier ones too.
  delayed_by = exhibits.filter_map(exhibit => {
    day = try missed
    if @allows(exhibit, day) { return none }
    Delay { exhibit: exhibit.number, cause: @cause(exhibit, day) }
  })

  Forecast {
    today: date_of(@today),
    earliest_hearing: earliest.map(day => date_of(day)),
    delayed_by,
    exhibits: exhibits.map(exhibit => @progress(exhibit)),
    set_hearing: @list_hearings(proposal).hearings.filter(it => it.status != "cancelled").first(),
  }
}

pub fn Model.file_set(self, proposal: Size, day: Int) -> FileSet {
  files = @exhibits_of(proposal).filter_map(exhibit => {
    if day == @today and exhibit.standing != "displayed" { return none }
    version = if day == @today {
      exhibit.versions.size
    } else {
      try exhibit.shown_at_end_of.get(day)
    }

    (start, end) = (max(midnight(day), exhibit.uploaded_at), min(midnight(day + 1), @now + 1us))
    File { exhibit: exhibit.number, version, had_outage: @was_down(exhibit, start, end) }
  })

  FileSet { date: date_of(day), files }
}
