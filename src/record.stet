// Gathers the stored rows about one exhibit.
import error
import ./display { Change }
import ./hearing { Standing }
import ./state { Exhibit, Ruling, State, Upload, Withdrawal }

pub data VersionRecord {
  number: Int,
  upload: Upload,
  rulings: List<Ruling>,
  withdrawals: List<Withdrawal>,
}

// The latest ruling is the one that stands.
pub fn VersionRecord.change(self) -> Change {
  if @number == 1 { return :original }
  match @rulings.last()?.change {
    none => :unclassified
    some(:minor) => :minor
    some(:substantial) => :substantial
  }
}

// A version comes off display at its first withdrawal. Later ones only change the outcome.
pub fn VersionRecord.withdrawn_at(self) -> Moment? { @withdrawals.first()?.recorded_at }

// Returns the time to record for what happens to this version `now`. That keeps an exhibit's
// history in order, even if the clock has been set back.
pub fn VersionRecord.next_moment(self, now: Moment) -> Moment {
  max(now, @withdrawals.last()?.recorded_at else @upload.displayed_at)
}

// `versions` is never empty, and starts with the original.
pub data ExhibitRecord { number: Int, exhibit: Exhibit, versions: List<VersionRecord> }

pub fn ExhibitRecord.latest(self) -> read VersionRecord {
  @versions.last() else panic("an exhibit is saved with its first version")
}

pub fn ExhibitRecord.standing(self) -> Standing {
  match @latest().withdrawals.last()?.outcome {
    none => :displayed
    some(:awaiting_replacement) => :awaiting_replacement
    some(:dropped) => :dropped
  }
}

// Fails with 404 if there's no such exhibit.
pub fn of_exhibit(state: State, proposal: Str, number: Int) -> ExhibitRecord {
  exhibit = error.found(state.exhibits.get((proposal, number)))
  versions = state.uploads.all().under((proposal, number)).map(row => {
    key = row.key()
    VersionRecord {
      number: key.2,
      upload: row.value(),
      rulings: state.rulings.all().under(key).values(),
      withdrawals: state.withdrawals.all().under(key).values(),
    }
  })

  ExhibitRecord { number, exhibit, versions }
}

// Fails with 404 if there's no such proposal.
pub fn of_proposal(state: State, proposal: Str) -> List<ExhibitRecord> {
  _ = error.found(state.proposals.get(proposal))
  state.exhibits.all()
    .under(proposal)
    .keys()
    .map(((_, number)) => of_exhibit(state, proposal, number))
}
