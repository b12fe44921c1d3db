// The routes for a proposal's files as they stood on a given day.
import error
import json { Json }
import time { Date }
import server/blobs
import server/http { Anyone, Request }
import server/verbs { Verbs }
import ./exhibits
import ./record { VersionRecord }
import ./state { database, State }
import ./zip_writer

pub fn add_routes(edit router: http.Router<Text>) {
  router.read("GET /proposals/:proposal/files/:date", list)
  router.stream("GET /proposals/:proposal/files/:date/zip", download)
}

data Member { exhibit: Int, title: Text, version: VersionRecord, had_outage: Bool }

// Returns the versions that were on display at the end of the day, or so far if it's today.
fn file_set(state: State, proposal: Str, date: Date, now: Moment) -> List<Member> {
  records = record.of_proposal(state, proposal)
  rules = record.town_rules(state)
  error.check(date <= rules.zone().to_local(now).date, "that day hasn't come yet", code: "future")
  day = error.found(rules.days(date, date).first())
  records.filter_map(found => {
    history = record.history(state, proposal, found)
    shown = try history.version_at(day.end - 1us)
    Member {
      exhibit: found.number,
      title: found.exhibit.title,
      version: found.versions[shown],
      had_outage: history.has_outage_during(day.start, day.end),
    }
  })
}

data FileView {
  exhibit: Int,
  title: Text,
  version: Int,
  filename: Text,
  bytes: Int,
  sha256: Text,
  url: Text,
  had_outage: Bool,
}

data FileList is Json { date: Date, files: List<FileView> }

fn list(_: Anyone, request: Request, proposal: Str, date: Date) -> FileList {
  now = Clock.now()
  members = database.read(request, state => file_set(state, proposal, date, now))
  files = members.map(member => FileView {
    exhibit: member.exhibit,
    title: member.title,
    version: member.version.number,
    filename: member.version.upload.filename,
    bytes: member.version.upload.file.blob.size,
    sha256: member.version.upload.file.sha256,
    url: exhibits.file_url(proposal, member.exhibit, member.version.number),
    had_outage: member.had_outage,
  })

  FileList { date, files }
}

fn download(_: Anyone, edit out: http.Stream, request: Request, proposal: Str, date: Date) {
  now = Clock.now()
  members = database.read(request, state => file_set(state, proposal, date, now))
  town_zone = record.town_rules(database.state()).zone()
  out.send_with(http.download("exhibits-{date}.zip", []), to => {
    var archive = zip_writer.Writer.new()
    for member in members {
      // Two exhibits may have files of the same name.
      upload = member.version.upload
      name = "exhibit-{member.exhibit}-v{member.version.number}-{upload.filename}"
      to.add(archive.begin_file(name, town_zone.to_local(upload.displayed_at)))
      blobs.read(database.upload_folder(), upload.file.blob, 0, upload.file.blob.size, chunk => {
        archive.add(chunk)
        to.add(chunk)
      })

      to.add(archive.end_file())
    }

    to.add(archive.finish())
  })
}
