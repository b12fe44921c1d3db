// Gathers the stored rows about one exhibit.
import error
import ./calendar { TownRules }
import ./display { Change, History, Outage, Version }
import ./hearing { Standing }
import ./state { Exhibit, Ruling, State, Upload, Withdrawal }

pub data VersionRecord {
  number: Int,
  upload: Upload,
  rulings: List<Ruling>,
  withdrawals: List<Withdrawal>,
}

// The latest ruling is the one that stands.
pub fn VersionRecord.change(self) -> Change {
  if @number == 1 { return :original }
  match @rulings.last()?.change {
    none => :unclassified
    some(:minor) => :minor
    some(:substantial) => :substantial
  }
}

// A version comes off display at its first withdrawal. Later ones only change the outcome.
pub fn VersionRecord.withdrawn_at(self) -> Moment? { @withdrawals.first()?.recorded_at }

// `versions` is never empty, and starts with the original.
pub data ExhibitRecord { number: Int, exhibit: Exhibit, versions: List<VersionRecord> }

pub fn ExhibitRecord.latest(self) -> read VersionRecord {
  @versions.last() else panic("an exhibit is saved with its first version")
}

pub fn ExhibitRecord.first_displayed_at(self) -> Moment { @versions[0].upload.displayed_at }

pub fn ExhibitRecord.standing(self) -> Standing {
  match @latest().withdrawals.last()?.outcome {
    none => :displayed
    some(:awaiting_replacement) => :awaiting_replacement
    some(:dropped) => :dropped
  }
}

// Fails with 404 if there's no such exhibit.
pub fn of_exhibit(state: State, proposal: Str, number: Int) -> ExhibitRecord {
  exhibit = error.found(state.exhibits.get((proposal, number)))
  versions = state.uploads.all().under((proposal, number)).map(row => {
    key = row.key()
    VersionRecord {
      number: key.2,
      upload: row.value(),
      rulings: state.rulings.all().under(key).values(),
      withdrawals: state.withdrawals.all().under(key).values(),
    }
  })

  ExhibitRecord { number, exhibit, versions }
}

// Fails with 404 if there's no such proposal.
pub fn of_proposal(state: State, proposal: Str) -> List<ExhibitRecord> {
  _ = error.found(state.proposals.get(proposal))
  state.exhibits.all()
    .under(proposal)
    .keys()
    .map(((_, number)) => of_exhibit(state, proposal, number))
}

// Call this only once a proposal has been found.
pub fn town_rules(state: State) -> TownRules {
  state.town_rules() else panic("the town's rules are set before its first proposal")
}

pub fn history(state: State, proposal: Str, found: ExhibitRecord) -> History {
  versions = found.versions.map(version => Version {
    displayed_at: version.upload.displayed_at,
    change: version.change(),
    withdrawn_at: version.withdrawn_at(),
  })

  var outages = List<Outage>()
  for scope in ["", proposal] {
    for row in state.outages.all_with_key(it => it.proposal, scope) {
      report = row.value()
      is_affected = (report.scope.exhibit else found.number) == found.number

      // The town's outages pile up, and most are older than any one exhibit.
      was_over = report.span.until is some(until) and until <= found.first_displayed_at()
      if is_affected and report.retraction is none and not was_over { outages.push(report.span) }
    }
  }

  History { versions, outages }
}
