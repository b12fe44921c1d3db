// Which days count toward an exhibit's display period.
import ./calendar { Day }
import ./display { Change, History, Version }

pub type Verdict = counts | not_a_display_day | not_displayed | outage | before_restart

// Until a clerk has ruled on a replacement, it may be substantial, so it's treated as one.
table restarts_count(change: Change) -> Bool {
  :original or :unclassified or :substantial => true
  :minor                                     => false
}

// The spec's rule: the exhibit could be read all day, and has had only minor changes since the day
// began.
pub spec fn qualifies(history: History, day: Day) -> Bool {
  day.is_display_day
    and (every moment: Moment {
      if day.start <= moment < day.end { history.shows_any(moment) and not history.is_down(moment) }
    })
    and every version in history.versions {
      if version.displayed_at > day.start { version.change is :minor }
    }
}

// A day that isn't over is judged as if nothing more were going to happen.
pub fn judge(history: History, day: Day) -> Verdict {
  claim (result is :counts) == qualifies(history, day)

  if not day.is_display_day { return :not_a_display_day }
  if not history.is_displayed_throughout(day.start, day.end) { return :not_displayed }
  if history.has_outage_during(day.start, day.end) { return :outage }
  if history.versions.any(
    version => version.displayed_at > day.start and restarts_count(version.change)
  ) {
    return :before_restart
  }

  :counts
}

// Looks only at the outages that come during these days.
fn count_run(history: History, days: [Day]) -> Size {
  claim result == days.count(day => qualifies(history, day))

  start = days.map(day => day.start).min() else return 0
  end = days.map(day => day.end).max() else return 0
  outages = history.outages.filter(outage => outage.overlaps(start, end))
  nearby = History { versions: history.versions, outages }
  days.count(day => judge(nearby, day) is :counts)
}

// A hearing may be ten years off, and it's judged inside a write. So the days are taken in runs,
// which saves comparing each of them with every outage.
pub fn count_qualifying(history: History, days: [Day]) -> Size {
  claim result == days.count(day => qualifies(history, day))

  var count = 0, done = 0
  while done < days.size {
    // The runs so far add up to the count of the days that they cover.
    invariant 0 <= done <= days.size and count == days[..done].count(day => qualifies(history, day))

    next = min(done + 64, days.size)
    count += count_run(history, days[done..next])
    done = next
  }

  count
}

// Whenever a minor replacement comes, every day that qualified without it still does.
pub proof fn minor_replacement_loses_no_day(
  before: History,
  after: History,
  new: Version,
  day: Day,
) {
  require after.versions == before.versions + [new], after.outages == before.outages
  require new.change is :minor, new.withdrawn_at is none
  claim if qualifies(before, day) { qualifies(after, day) }
}

// Nobody is credited with a day on which they could only have read what was substantially replaced.
pub proof fn replaced_text_earns_no_day(history: History, replacement: Size, day: Day) {
  require replacement < history.versions.size, history.versions[replacement].change is not :minor
  claim if qualifies(history, day) {
    every moment: Moment {
      if day.start <= moment {
        every index in 0..replacement { not history.shows(index, moment) }
      }
    }
  }
}
