// When an exhibit could be read. Every span of time here includes its start and not its end.

// How a version relates to the one before it.
pub type Change = original | unclassified | minor | substantial

pub data Version { displayed_at: Moment, change: Change, withdrawn_at: Moment? = none }
  where (withdrawn_at else displayed_at) >= displayed_at

// A withdrawn exhibit is either awaiting a replacement, or dropped from its proposal.
pub type Standing = displayed | awaiting_replacement | dropped

// An outage that hasn't ended has no `until`.
pub data Outage { from: Moment, until: Moment? } where until is not some(end) or from < end

// All that has happened to one exhibit. The versions are in the order that they were uploaded.
pub data History { versions: List<Version>, outages: List<Outage> = [] }

pub fn History.without_outages(self) -> History { History { versions: @versions } }

// A version is on display from its upload until it's withdrawn or a later one is uploaded.
pub spec fn History.shows(self, index: Int, moment: Moment) -> Bool {
  0 <= index < @versions.size
    and @versions[index].displayed_at <= moment
    and not (@versions[index].withdrawn_at is some(withdrawn) and withdrawn <= moment)
    and every later in index + 1..@versions.size { moment < @versions[later].displayed_at }
}

pub spec fn History.shows_any(self, moment: Moment) -> Bool {
  any index in 0..@versions.size { @shows(index, moment) }
}

pub spec fn History.is_down(self, moment: Moment) -> Bool {
  any outage in @outages {
    outage.from <= moment and not (outage.until is some(until) and until <= moment)
  }
}

// Returns the position of the version that was on display, whether or not there was an outage.
pub fn History.version_at(self, moment: Moment) -> Size? {
  claim if result is some(index) { @shows(index, moment) } else { not @shows_any(moment) }

  index = try @versions.find_last_where(version => version.displayed_at <= moment)
  if @versions[index].withdrawn_at is some(withdrawn) and withdrawn <= moment { return none }
  index
}

// Returns whether there was always a version on display, though not always the same one.
pub fn History.is_displayed_throughout(self, start: Moment, end: Moment) -> Bool {
  require start < end
  claim result == every moment: Moment {
    if start <= moment < end { @shows_any(moment) }
  }

  prove every moment: Moment { @gap_has_a_cause(start, moment) } by {
    find_cause(self, start, moment)
  }

  // Once an exhibit is on display, only a withdrawal can take it off.
  @version_at(start) is not none and @versions.all(version => {
    withdrawn = version.withdrawn_at else return true
    withdrawn <= start or end <= withdrawn or @version_at(withdrawn) is not none
  })
}

// If an exhibit was on display at `start` and off at `moment`, a withdrawal in between left a gap.
spec fn History.gap_has_a_cause(self, start: Moment, moment: Moment) -> Bool {
  if start <= moment and @shows_any(start) and not @shows_any(moment) {
    any version in @versions {
      version.withdrawn_at is some(withdrawn)
        and start < withdrawn <= moment
        and not @shows_any(withdrawn)
    }
  }
}

proof fn find_cause(history: History, start: Moment, moment: Moment) {
  claim history.gap_has_a_cause(start, moment)

  if history.versions.find_last_where(version => version.displayed_at <= moment) is some(last) {
    prove history.shows(last, moment) or history.versions[last].withdrawn_at is not none
  }
}

pub fn Outage.overlaps(self, start: Moment, end: Moment) -> Bool {
  @from < end and not (@until is some(until) and until <= start)
}

pub fn History.has_outage_during(self, start: Moment, end: Moment) -> Bool {
  require start < end
  claim result == any moment: Moment { start <= moment < end and @is_down(moment) }

  @outages.any(outage => outage.overlaps(start, end))
}
