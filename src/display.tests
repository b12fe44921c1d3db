import ./times { hour }

fn version(displayed: Int, withdrawn: Int? = none) -> Version {
  Version {
    displayed_at: hour(displayed),
    change: :minor,
    withdrawn_at: withdrawn.map(at => hour(at)),
  }
}

fn covers_day(take versions: List<Version>) -> Bool {
  History { versions }.is_displayed_throughout(hour(24), hour(48))
}

test "a version is displayed from its upload until it's replaced or withdrawn" {
  history = History { versions: [version(1), version(3, withdrawn: 5), version(7)] }
  shown = [0, 1, 2, 3, 4, 5, 6, 7].map(at => history.version_at(hour(at)) else -1)
  expect shown == [-1, 0, 0, 1, 1, -1, -1, 2]
}

test "a day is covered only from midnight to midnight" {
  expect covers_day([version(24, withdrawn: 48)])
  expect not covers_day([version(25)])
  expect not covers_day([version(24, withdrawn: 47)])
  expect not covers_day([])
}

test "a replacement leaves no gap, unless it comes after a withdrawal" {
  expect covers_day([version(0), version(30)])
  expect covers_day([version(0, withdrawn: 30), version(30)])
  expect not covers_day([version(0, withdrawn: 30), version(31)])
}

fn spoils_day(from: Moment, until: Moment?) -> Bool {
  History { versions: [], outages: [Outage { from, until }] }.has_outage_during(hour(24), hour(48))
}

test "the shortest outage spoils a day, but one that only touches its midnight doesn't" {
  expect spoils_day(hour(0), hour(24) + 1ms)
  expect spoils_day(hour(48) - 1ms, hour(48))
  expect spoils_day(hour(0), none)
  expect not spoils_day(hour(0), hour(24))
  expect not spoils_day(hour(48), none)
}
