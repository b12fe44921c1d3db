// Gathers the stored rows about one exhibit.
import error
import ./state { Exhibit, State, Upload }

pub data VersionRecord { number: Int, upload: Upload }

// `versions` is never empty, and starts with the original.
pub data ExhibitRecord { number: Int, exhibit: Exhibit, versions: List<VersionRecord> }

pub fn ExhibitRecord.latest(self) -> read VersionRecord {
  @versions.last() else panic("an exhibit is saved with its first version")
}

// Fails with 404 if there's no such exhibit.
pub fn of_exhibit(state: State, proposal: Str, number: Int) -> ExhibitRecord {
  exhibit = error.found(state.exhibits.get((proposal, number)))
  versions = state.uploads.all()
    .under((proposal, number))
    .map(row => { VersionRecord { number: row.key().2, upload: row.value() } })

  ExhibitRecord { number, exhibit, versions }
}

// Fails with 404 if there's no such proposal.
pub fn of_proposal(state: State, proposal: Str) -> List<ExhibitRecord> {
  _ = error.found(state.proposals.get(proposal))
  state.exhibits.all()
    .under(proposal)
    .keys()
    .map(((_, number)) => of_exhibit(state, proposal, number))
}
