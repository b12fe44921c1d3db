// The route for a proposal's files as they stood on a given day.
import error
import json { Json }
import time { Date }
import server/http { Anyone, Request }
import server/verbs { Verbs }
import ./calendar { Day }
import ./exhibits
import ./facts
import ./record { ExhibitRecord }
import ./state { database, State }

pub fn add_routes(edit router: http.Router<Text>) {
  router.read("GET /proposals/:proposal/files/:date", list)
}

data FileView {
  exhibit: Int,
  title: Text,
  version: Int,
  filename: Text,
  bytes: Int,
  sha256: Text,
  url: Text,
  had_outage: Bool,
}

// A day's `end` is the next day's first moment, and the clock counts in microseconds. The code
// works this out for itself, so that one slip can't change both it and its claims.
spec fn last_moment_of(day: Day) -> Moment { day.end - 1us }

// The file is the stored version that was on display at `moment`.
spec fn FileView.is_true(self, state: State, proposal: Text, moment: Moment) -> Bool {
  facts.shows(state, (proposal, @exhibit), @version, moment, cutoff: none)
    and state.exhibits.row((proposal, @exhibit))?.title == @title
    and state.uploads.row((proposal, @exhibit, @version)) is some(upload)
    and @filename == upload.filename
    and @bytes == upload.file.blob.size
    and @sha256 == upload.file.sha256
}

// It's marked if an outage came while it was on display, and never if there was none.
spec fn FileView.is_marked_truly(
  self,
  state: State,
  proposal: Text,
  day: Day,
  now: Moment,
) -> Bool {
  id = (proposal, @exhibit)
  if @had_outage {
    any moment: Moment {
      day.start <= moment < day.end and moment <= now and facts.is_down(state, id, moment)
    }
  } else {
    every moment: Moment {
      if day.start <= moment < day.end
          and moment <= now
          and facts.shows_any(state, id, moment, cutoff: none) {
        not facts.is_down(state, id, moment)
      }
    }
  }
}

fn file_on(state: State, proposal: Str, found: ExhibitRecord, day: Day, now: Moment) -> FileView? {
  proved require found.is_true(state, proposal, cutoff: none)
  claim (result is not none)
    == facts.shows_any(state, (proposal, found.number), last_moment_of(day), cutoff: none)
  claim if result is some(file) {
    file.exhibit == found.number
      and file.is_true(state, proposal, last_moment_of(day))
      and file.is_marked_truly(state, proposal, day, now)
  }

  history = record.history(state, proposal, found)
  last_moment = day.end - 1us
  shown = found.versions[try history.version_at(last_moment)]

  // A clerk may have recorded an outage for later today.
  so_far = if now < day.end { now + 1us } else { day.end }
  FileView {
    exhibit: found.number,
    title: found.exhibit.title,
    version: shown.number,
    filename: shown.upload.filename,
    bytes: shown.upload.file.blob.size,
    sha256: shown.upload.file.sha256,
    url: exhibits.file_url(proposal, found.number, shown.number),
    had_outage: history.has_outage_during(day.start, so_far),
  }
}

// The list has a file for each exhibit that was on display as the day ended, and nothing else.
spec fn is_file_set(
  files: [FileView],
  state: State,
  proposal: Text,
  day: Day,
  now: Moment,
) -> Bool {
  (every file in files {
    file.is_true(state, proposal, last_moment_of(day))
      and file.is_marked_truly(state, proposal, day, now)
  })
    and (every later in 0..files.size {
      every at in 0..later { files[at].exhibit < files[later].exhibit }
    })
    and every number: Int {
      if state.exhibits.row((proposal, number)) is not none
          and facts.shows_any(state, (proposal, number), last_moment_of(day), cutoff: none) {
        any file in files { file.exhibit == number }
      }
    }
}

fn files_among(
  state: State,
  proposal: Str,
  records: [ExhibitRecord],
  day: Day,
  now: Moment,
) -> List<FileView> {
  proved require record.are_true(records, state, proposal, cutoff: none)
  claim is_file_set(result, state, proposal, day, now)

  var files = List<FileView>()
  for done, found in records {
    invariant every file in files {
      every at in done..records.size { file.exhibit < records[at].number }
    }

    if file_on(state, proposal, found, day, now) is some(file) { files.push(file) }
  }

  files
}

// Returns the versions that were on display at the end of the day, or so far if it's today.
fn files_on(state: State, proposal: Str, date: Date, now: Moment) -> List<FileView> {
  claim if succeeds {
    facts.town_rules(state) is some(rules)
      and facts.town_zone(state) is some(town_zone)
      and any day: Day {
        day.date == date
          and rules.describes(town_zone, day)
          and is_file_set(result, state, proposal, day, now)
      }
  }

  // It's only refused for an unknown proposal, or a date that hasn't come or that the town skipped.
  claim if facts.town_zone(state) is some(town_zone) {
    succeeds
      == (state.proposals.row(proposal) is not none
        and date <= town_zone.to_local(now).date
        and town_zone.start_of_day(date) < calendar.end_of_day(town_zone, date))
  }

  records = record.of_proposal(state, proposal)
  rules = record.town_rules(state)
  error.check(date <= rules.zone().to_local(now).date, "that day hasn't come yet", code: "future")
  day = error.found(rules.days(record.revisions(state), date, date).first())
  files_among(state, proposal, records, day, now)
}

data FileSet is Json { date: Date, files: List<FileView> }

fn list(_: Anyone, request: Request, proposal: Str, date: Date) -> FileSet {
  now = Clock.now()
  database.read(request, state => FileSet { date, files: files_on(state, proposal, date, now) })
}
