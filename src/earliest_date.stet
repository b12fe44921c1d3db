// The earliest hearing that the notice rules allow, and which exhibits are delaying it.
//
// A day is given here by its position in `days`, a calendar that starts no later than the first
// upload. Days that aren't over are judged as if nothing more were going to happen. `earliest` is
// the position of the earliest hearing, or the calendar's size if there's none.
import ./calendar { Day, Period }
import ./counting { qualifies }
import ./display { History, Standing }

pub data ExhibitToSchedule { history: History, period: Period, standing: Standing }

pub spec fn ExhibitToSchedule.days_before(self, days: [Day], at: Int) -> Int {
  days.first_items(max(at, 0)).count(day => qualifies(@history, day))
}

// The hearing's own day doesn't count, since the hearing is held before it's over.
pub spec fn ExhibitToSchedule.is_ready(self, days: [Day], at: Int) -> Bool {
  @standing is :dropped or (@standing is :displayed and @days_before(days, at) >= @period)
}

spec fn is_open(days: [Day], today: Int, at: Int) -> Bool {
  0 <= today <= at < days.size and days[at].is_hearing_day
}

pub spec fn is_allowed(exhibits: [ExhibitToSchedule], days: [Day], today: Int, at: Int) -> Bool {
  is_open(days, today, at)
    and (any exhibit in exhibits { exhibit.standing is not :dropped })
    and every exhibit in exhibits { exhibit.is_ready(days, at) }
}

// There's a day before `earliest` on which a hearing could have been held, and this exhibit alone
// would rule out every such day.
pub spec fn ExhibitToSchedule.delays(self, days: [Day], today: Int, earliest: Int) -> Bool {
  (any at in today..earliest { is_open(days, today, at) }) and every at in today..earliest {
    if is_open(days, today, at) { not @is_ready(days, at) }
  }
}

// Returns the day that completes the exhibit's display period.
pub fn ExhibitToSchedule.last_day_needed(self, days: [Day]) -> Size? {
  claim if result is some(last) { last < days.size }
  claim every at in 0..=days.size {
    (@days_before(days, at) >= @period) == (result is some(last) and last < at)
  }

  var count = 0
  for at, day in days {
    invariant count == @days_before(days, at) and count < @period

    if counting.judge(@history, day) is :counts { count += 1 }
    if count == @period { return at }
  }

  none
}

// Returns the calendar's size if it has no such day.
fn next_hearing_day(days: [Day], from: Size) -> Size {
  require from <= days.size
  claim from <= result <= days.size, result == days.size or days[result].is_hearing_day
  claim every at in from..result { not days[at].is_hearing_day }

  for at in from..days.size {
    if days[at].is_hearing_day { return at }
  }

  days.size
}

// Returns the first hearing day that this exhibit allows, or the calendar's size if there's none.
fn ExhibitToSchedule.first_chance(self, days: [Day], today: Size) -> Size {
  require today <= days.size
  claim today <= result <= days.size, result == days.size or is_open(days, today, result)
  claim every at in today..days.size {
    if is_open(days, today, at) { @is_ready(days, at) == (result <= at) }
  }

  match @standing {
    :dropped => next_hearing_day(days, today)
    :awaiting_replacement => days.size
    :displayed => {
      last = @last_day_needed(days) else return days.size
      next_hearing_day(days, max(today, last + 1))
    }
  }
}

pub fn ExhibitToSchedule.without_outages(self) -> ExhibitToSchedule {
  ExhibitToSchedule { ..self, history: @history.without_outages() }
}

// Returns whether it's ready for some hearing day from today on that comes before `earliest`.
pub fn ExhibitToSchedule.is_ready_before(self, days: [Day], today: Size, earliest: Size) -> Bool {
  require today <= days.size, earliest <= days.size
  claim result == any at in today..earliest { is_open(days, today, at) and @is_ready(days, at) }

  @first_chance(days, today) < earliest
}

// Here `earliest` is none if no day will do. `is_delaying` has an item for each exhibit.
pub data Schedule { earliest: Size?, is_delaying: List<Bool> }

pub fn schedule(exhibits: [ExhibitToSchedule], days: [Day], today: Size) -> Schedule {
  require today <= days.size
  spec earliest = result.earliest else days.size

  // The hearing is allowed, and no earlier one is.
  claim if result.earliest is some(at) { is_allowed(exhibits, days, today, at) }
  claim every at in 0..earliest { not is_allowed(exhibits, days, today, at) }

  claim result.is_delaying.size == exhibits.size
  claim every index, exhibit in exhibits {
    result.is_delaying[index] == exhibit.delays(days, today, earliest)
  }

  chances = exhibits.map(exhibit => exhibit.first_chance(days, today))
  soonest = next_hearing_day(days, today)
  latest = chances.max() else soonest
  has_exhibits = exhibits.any(exhibit => exhibit.standing is not :dropped)
  Schedule {
    earliest: if has_exhibits and latest < days.size { latest } else { none },
    is_delaying: chances.map(chance => chance == latest and soonest < latest),
  }
}
