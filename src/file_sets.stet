// The route for a proposal's files as they stood on a given day.
import error
import json { Json }
import time { Date }
import server/http { Anyone, Request }
import server/verbs { Verbs }
import ./exhibits
import ./record
import ./state { database, State }

pub fn add_routes(edit router: http.Router<Text>) {
  router.read("GET /proposals/:proposal/files/:date", list)
}

data FileView {
  exhibit: Int,
  title: Text,
  version: Int,
  filename: Text,
  bytes: Int,
  sha256: Text,
  url: Text,
  had_outage: Bool,
}

// Returns the versions that were on display at the end of the day, or so far if it's today.
fn files_on(state: State, proposal: Str, date: Date, now: Moment) -> List<FileView> {
  records = record.of_proposal(state, proposal)
  rules = record.town_rules(state)
  error.check(date <= rules.zone().to_local(now).date, "that day hasn't come yet", code: "future")
  day = error.found(rules.days(date, date).first())

  // A clerk may have recorded an outage for later today.
  so_far = min(day.end, now + 1us)
  records.filter_map(found => {
    history = record.history(state, proposal, found)
    shown = found.versions[try history.version_at(day.end - 1us)]
    FileView {
      exhibit: found.number,
      title: found.exhibit.title,
      version: shown.number,
      filename: shown.upload.filename,
      bytes: shown.upload.file.blob.size,
      sha256: shown.upload.file.sha256,
      url: exhibits.file_url(proposal, found.number, shown.number),
      had_outage: history.has_outage_during(day.start, so_far),
    }
  })
}

data FileSet is Json { date: Date, files: List<FileView> }

fn list(_: Anyone, request: Request, proposal: Str, date: Date) -> FileSet {
  now = Clock.now()
  database.read(request, state => FileSet { date, files: files_on(state, proposal, date, now) })
}
