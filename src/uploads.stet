// The routes by which an applicant puts files on display. The request's body is the file.
import error
import server/attachments { File }
import server/http { Created, Request, Response, SignedIn }
import server/rules
import server/saved_state { Tx }
import server/verbs { Verbs }
import ./calendar { Kind }
import ./exhibits
import ./record
import ./state { database, Exhibit, Filename, State, Title, Upload }

const max_file_bytes = 200 << 20
const max_exhibits = 200
const max_versions = 100

// This covers every version of a proposal's exhibits.
pub const max_proposal_bytes = 3 << 30

pub fn add_routes(edit router: http.Router<Text>) {
  options = http.Options { max_body: max_file_bytes, stream_body: true, time_limit: 2h }
  router.with(options, group => {
    group.write_stream("POST /proposals/:proposal/exhibits", add_exhibit)
    group.write_stream("POST /proposals/:proposal/exhibits/:exhibit/versions", replace_exhibit)
  })
}

fn check_applicant(state: State, tx: Tx, proposal: Str) {
  if error.found(state.proposals.get(proposal)).applicant != tx.user_id {
    fail error.forbidden("only the proposal's applicant can upload to it")
  }
}

// Saves the file as the exhibit's next version. It's on display from when the whole of it is saved,
// and not from when the upload began.
fn add_version(
  edit state: State,
  tx: Tx,
  proposal: Str,
  exhibit: Int,
  take file: File,
  take filename: Filename,
) -> Response {
  // The proofs can't see the check that's made before the body.
  check_applicant(state, tx, proposal)
  error.check(file.blob.size > 0, "the file is empty")
  state.check_clock(proposal, tx.now)
  version = state.uploads.count_under((proposal, exhibit)) + 1
  upload = Upload { file, filename, displayed_at: tx.now }
  state.uploads.insert((proposal, exhibit, version), upload)
  Created(exhibits.view(state, proposal, exhibit)).respond()
}

data NewExhibit is http.Query { title: Title, kind: Kind, filename: Filename }

fn add_exhibit(
  caller: SignedIn<Text>,
  edit out: http.Stream,
  request: Request,
  proposal: Str,
  new: NewExhibit,
) {
  attachments.receive(
    request,
    rules.caller(caller),
    database.upload_folder(),
    max_file_bytes,
    edit out,
    database,
    (state, tx) => {
      check_applicant(state, tx, proposal)
      state.check_kind(new.kind)
      if state.exhibits.count_under(proposal) >= max_exhibits {
        fail error.conflict("a proposal has at most {max_exhibits} exhibits", code: "too_many")
      }

      proposal  // The quota is the proposal's.
    },
    (state, tx, file) => {
      exhibit = state.exhibits.count_under(proposal) + 1
      state.exhibits.insert((proposal, exhibit), Exhibit { title: new.title, kind: new.kind })
      add_version(edit state, tx, proposal, exhibit, file, new.filename)
    },
  )
}

data Replacement is http.Query { filename: Filename }

fn replace_exhibit(
  caller: SignedIn<Text>,
  edit out: http.Stream,
  request: Request,
  proposal: Str,
  exhibit: Int,
  new: Replacement,
) {
  attachments.receive(
    request,
    rules.caller(caller),
    database.upload_folder(),
    max_file_bytes,
    edit out,
    database,
    (state, tx) => {
      check_applicant(state, tx, proposal)
      _ = error.found(state.exhibits.get((proposal, exhibit)))
      if state.uploads.count_under((proposal, exhibit)) >= max_versions {
        fail error.conflict("an exhibit has at most {max_versions} versions", code: "too_many")
      }

      proposal
    },
    (state, tx, file) => {
      found = record.of_exhibit(state, proposal, exhibit)
      latest = found.latest()

      // An upload that's sent twice by mistake would restart the count until a clerk saw it.
      if latest.withdrawn_at() is none and file.sha256 == latest.upload.file.sha256 {
        fail error.conflict("that file is already on display", code: "unchanged")
      }

      add_version(edit state, tx, proposal, exhibit, file, new.filename)
    },
  )
}
