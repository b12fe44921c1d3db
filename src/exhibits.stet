// The routes that show residents each exhibit and every version of it.
import error
import json { Json }
import server/attachments
import server/http { Anyone, Request }
import server/verbs { Verbs }
import ./display { Change }
import ./hearing { Standing }
import ./record { ExhibitRecord, VersionRecord }
import ./state { Classification, database, Outcome }

pub fn add_routes(edit router: http.Router<Text>) {
  router.read("GET /proposals/:proposal/exhibits", list)
  router.read("GET /proposals/:proposal/exhibits/:exhibit", show)
  router.stream("GET /proposals/:proposal/exhibits/:exhibit/versions/:version/file", download)
}

pub data RulingView { change: Classification, reason: Text, recorded_at: Moment }
pub data WithdrawalView { outcome: Outcome, reason: Text, recorded_at: Moment }

pub data VersionView {
  version: Int,
  filename: Text,
  bytes: Int,
  sha256: Text,
  url: Text,
  displayed_at: Moment,
  change: Change,
  rulings: List<RulingView>,
  withdrawals: List<WithdrawalView>,
}

pub VersionView is Json

pub data ExhibitView {
  exhibit: Int,
  title: Text,
  kind: Text,
  standing: Standing,
  versions: List<VersionView>,
}

pub ExhibitView is Json

pub fn file_url(proposal: Str, exhibit: Int, version: Int) -> Text {
  "/proposals/{proposal}/exhibits/{exhibit}/versions/{version}/file"
}

fn version_view(proposal: Str, exhibit: Int, version: VersionRecord) -> VersionView {
  VersionView {
    version: version.number,
    filename: version.upload.filename,
    bytes: version.upload.file.blob.size,
    sha256: version.upload.file.sha256,
    url: file_url(proposal, exhibit, version.number),
    displayed_at: version.upload.displayed_at,
    change: version.change(),
    rulings: version.rulings.map(ruling => {
      RulingView { change: ruling.change, reason: ruling.reason, recorded_at: ruling.recorded_at }
    }),
    withdrawals: version.withdrawals.map(row => {
      WithdrawalView { outcome: row.outcome, reason: row.reason, recorded_at: row.recorded_at }
    }),
  }
}

pub fn view(proposal: Str, found: ExhibitRecord) -> ExhibitView {
  ExhibitView {
    exhibit: found.number,
    title: found.exhibit.title,
    kind: found.exhibit.kind,
    standing: found.standing(),
    versions: found.versions.map(version => version_view(proposal, found.number, version)),
  }
}

data ExhibitList is Json { exhibits: List<ExhibitView> }

fn list(_: Anyone, request: Request, proposal: Str) -> ExhibitList {
  database.read(request, state => {
    ExhibitList {
      exhibits: record.of_proposal(state, proposal).map(found => view(proposal, found)),
    }
  })
}

fn show(_: Anyone, request: Request, proposal: Str, exhibit: Int) -> ExhibitView {
  database.read(request, state => view(proposal, record.of_exhibit(state, proposal, exhibit)))
}

fn download(
  _: Anyone,
  edit out: http.Stream,
  request: Request,
  proposal: Str,
  exhibit: Int,
  version: Int,
) {
  upload = error.found(database.state().uploads.get((proposal, exhibit, version)))

  // Two exhibits may have files of the same name, and a resident saves them side by side.
  name = "exhibit-{exhibit}-v{version}-{upload.filename}"
  folder = database.upload_folder()
  attachments.send(request, folder, upload.file, "application/octet-stream", name, edit out)
}
