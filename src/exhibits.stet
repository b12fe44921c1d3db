// The routes that show residents each exhibit and every version of it.
import error
import json { Json }
import server/attachments
import server/http { Anyone, Request }
import server/verbs { Verbs }
import ./display { Change, Standing }
import ./facts
import ./record { ExhibitRecord, VersionRecord }
import ./state { Classification, database, ExhibitId, Outcome, Refiling, State }

pub fn add_routes(edit router: http.Router<Text>) {
  router.read("GET /proposals/:proposal/exhibits", list)
  router.read("GET /proposals/:proposal/exhibits/:exhibit", show)
  router.stream("GET /proposals/:proposal/exhibits/:exhibit/versions/:version/file", download)
}

pub data RulingView { change: Classification, reason: Text, recorded_at: Moment }
pub data WithdrawalView { outcome: Outcome, reason: Text, recorded_at: Moment }
pub data RefilingView { from: Text, to: Text, reason: Text, recorded_at: Moment }

pub data VersionView {
  version: Int,
  filename: Text,
  bytes: Int,
  sha256: Text,
  url: Text,
  displayed_at: Moment,
  change: Change,
  rulings: List<RulingView>,
  withdrawals: List<WithdrawalView>,
}

pub VersionView is Json

pub data ExhibitView {
  exhibit: Int,
  title: Text,
  kind: Text,
  standing: Standing,
  versions: List<VersionView>,
  refilings: List<RefilingView>,
}

pub ExhibitView is Json

pub fn file_url(proposal: Str, exhibit: Int, version: Int) -> Text {
  "/proposals/{proposal}/exhibits/{exhibit}/versions/{version}/file"
}

fn version_view(proposal: Str, exhibit: Int, version: VersionRecord) -> VersionView {
  VersionView {
    version: version.number,
    filename: version.upload.filename,
    bytes: version.upload.file.blob.size,
    sha256: version.upload.file.sha256,
    url: file_url(proposal, exhibit, version.number),
    displayed_at: version.upload.displayed_at,
    change: version.change(),
    rulings: version.rulings.map(ruling => {
      RulingView { change: ruling.change, reason: ruling.reason, recorded_at: ruling.recorded_at }
    }),
    withdrawals: version.withdrawals.map(row => {
      WithdrawalView { outcome: row.outcome, reason: row.reason, recorded_at: row.recorded_at }
    }),
  }
}

spec fn RefilingView.shows(self, stored: Refiling?) -> Bool {
  stored is some(row)
    and (@from, @to, @reason, @recorded_at) == (row.from, row.to, row.reason, row.recorded_at)
}

// Every refiling of the exhibit is listed as it's stored, and no other is.
spec fn are_listed(refilings: [RefilingView], state: State, id: ExhibitId) -> Bool {
  (every listed in refilings {
    any number: Int { listed.shows(state.refilings.row((id.0, id.1, number))) }
  })
    and refilings.size == state.refilings.count_under(id)
    and every number: Int {
      stored = state.refilings.row((id.0, id.1, number))
      if stored is not none {
        any listed in refilings { listed.shows(stored) }
      }
    }
}

fn refiling_views(state: State, id: ExhibitId) -> List<RefilingView> {
  claim are_listed(result, state, id)

  record.refiling_rows(state, id).map(((_, row)) => {
    RefilingView { from: row.from, to: row.to, reason: row.reason, recorded_at: row.recorded_at }
  })
}

spec fn VersionView.is_true(self, state: State, id: ExhibitId) -> Bool {
  state.uploads.row((id.0, id.1, @version)) is some(upload)
    and @displayed_at == upload.displayed_at
    and @filename == upload.filename
    and @bytes == upload.file.blob.size
    and @sha256 == upload.file.sha256
    and facts.has_change(state, id, @version, @change)
}

// Every version that was ever uploaded is listed as it's stored, and no other is.
spec fn ExhibitView.is_true(self, state: State, proposal: Text) -> Bool {
  id = (proposal, @exhibit)
  facts.has_standing(state, id, @standing, cutoff: none)
    and facts.kind_of(state, id, cutoff: none) == @kind
    and are_listed(@refilings, state, id)
    and (every listed in @versions { listed.is_true(state, id) })
    and every version: Int {
      if state.uploads.row((proposal, @exhibit, version)) is not none {
        any listed in @versions { listed.version == version }
      }
    }
}

// Fails with 404 if there's no such exhibit.
pub fn view(state: State, proposal: Str, number: Int) -> ExhibitView {
  claim succeeds == facts.is_listed(state, (proposal, number), cutoff: none)
  claim if succeeds { result.exhibit == number and result.is_true(state, proposal) }

  found = record.of_exhibit(state, proposal, number)
  standing = found.standing()
  proof record.standing_is_true(found, state, proposal, standing, cutoff: none)
  versions = found.versions.map(version => version_view(proposal, number, version))
  prove every at, version in found.versions {
    versions[at].version == version.number and versions[at].is_true(state, (proposal, number))
  } by {
    record.change_is_true(version, state, (proposal, number), versions[at].change, cutoff: none)
  }

  ExhibitView {
    exhibit: number,
    title: found.exhibit.title,
    kind: found.kind,
    standing,
    versions,
    refilings: refiling_views(state, (proposal, number)),
  }
}

data ExhibitList is Json { exhibits: List<ExhibitView> }

fn view_all(state: State, proposal: Str) -> ExhibitList {
  claim succeeds == (state.proposals.row(proposal) is not none)
  claim if succeeds {
    every listed in result.exhibits { listed.is_true(state, proposal) }
  }

  claim if succeeds {
    every number: Int {
      (any listed in result.exhibits { listed.exhibit == number })
        == facts.is_listed(state, (proposal, number), cutoff: none)
    }
  }

  _ = error.found(state.proposals.get(proposal))
  keys = state.exhibits.all().under(proposal).keys()
  prove every number: Int {
    facts.is_listed(state, (proposal, number), cutoff: none) == any key in keys { key.1 == number }
  }

  ExhibitList { exhibits: keys.map(((_, number)) => view(state, proposal, number)) }
}

fn list(_: Anyone, request: Request, proposal: Str) -> ExhibitList {
  database.read(request, state => view_all(state, proposal))
}

fn show(_: Anyone, request: Request, proposal: Str, exhibit: Int) -> ExhibitView {
  database.read(request, state => view(state, proposal, exhibit))
}

fn download(
  _: Anyone,
  edit out: http.Stream,
  request: Request,
  proposal: Str,
  exhibit: Int,
  version: Int,
) {
  upload = error.found(database.state().uploads.get((proposal, exhibit, version)))

  // Two exhibits may have files of the same name, and a resident saves them side by side.
  name = "exhibit-{exhibit}-v{version}-{upload.filename}"
  folder = database.upload_folder()
  attachments.send(request, folder, upload.file, "application/octet-stream", name, edit out)
}
