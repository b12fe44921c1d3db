// Lemmas that carry earliest_date.stet's claims, which are about histories, over to the stored
// rows.
part of forecast

proof fn counts_agree(
  exhibit: ExhibitToSchedule,
  state: State,
  id: ExhibitId,
  days: [Day],
  at: Int,
) {
  require is_true(exhibit, state, id)
  claim exhibit.days_before(days, at) == facts.days_before(state, id, days, at, cutoff: none)
  claim exhibit.is_ready(days, at) == facts.is_ready(state, id, days, at, cutoff: none)
}

spec fn are_true(
  exhibits: [ExhibitToSchedule],
  records: [ExhibitRecord],
  state: State,
  proposal: Text,
) -> Bool {
  record.are_true(records, state, proposal, cutoff: none)
    and exhibits.size == records.size
    and every index, exhibit in exhibits {
      is_true(exhibit, state, (proposal, records[index].number))
    }
}

proof fn allowed_days_agree(
  exhibits: [ExhibitToSchedule],
  records: [ExhibitRecord],
  state: State,
  proposal: Text,
  calendar: Calendar,
  at: Int,
) {
  require are_true(exhibits, records, state, proposal)
  claim earliest_date.is_allowed(exhibits, calendar.days, calendar.as_of, at)
    == facts.is_allowed(state, proposal, calendar, at)

  prove every index, exhibit in exhibits {
    exhibit.is_ready(calendar.days, at)
      == facts.is_ready(state, (proposal, records[index].number), calendar.days, at, cutoff: none)
  }
}

proof fn delays_agree(
  exhibit: ExhibitToSchedule,
  state: State,
  id: ExhibitId,
  calendar: Calendar,
  earliest: Int,
) {
  require is_true(exhibit, state, id)
  claim exhibit.delays(calendar.days, calendar.as_of, earliest)
    == facts.delays(state, id, calendar, earliest)
}

proof fn sooner_days_agree(
  exhibit: ExhibitToSchedule,
  state: State,
  id: ExhibitId,
  calendar: Calendar,
  earliest: Size,
) {
  require is_true(exhibit, state, id), exhibit.standing is :displayed
  require calendar.as_of <= calendar.days.size, earliest <= calendar.days.size
  claim exhibit.without_outages().is_ready_before(calendar.days, calendar.as_of, earliest)
    == facts.would_serve_sooner(state, id, calendar, earliest)
}

proof fn cause_is_true(
  delay: Delay,
  exhibit: ExhibitToSchedule,
  progress: Progress,
  state: State,
  proposal: Text,
  calendar: Calendar,
  earliest: Size,
) {
  require is_true(exhibit, state, (proposal, delay.exhibit))
  require progress.exhibit == delay.exhibit, progress.is_true(state, proposal, calendar)
  require calendar.as_of <= calendar.days.size, earliest <= calendar.days.size
  require exhibit.delays(calendar.days, calendar.as_of, earliest)
  require delay.cause == cause_of_delay(exhibit, progress, calendar, earliest)
  claim delay.is_true(state, proposal, calendar, earliest)

  if exhibit.standing is :displayed {
    sooner_days_agree(exhibit, state, (proposal, delay.exhibit), calendar, earliest)
  }
}
