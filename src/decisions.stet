// The routes by which a clerk decides about a version or an exhibit. A later decision corrects an
// earlier one, and both stay listed.
import error
import json { Json }
import server/http { Created, Request, Response, Staff }
import server/saved_state { Tx }
import server/verbs { Verbs }
import ./calendar { Day, Kind }
import ./exhibits
import ./facts
import ./record
import ./state {
  Classification, database, ExhibitId, Outcome, Reason, Refiling, Ruling, State, Withdrawal,
}

pub fn add_routes(edit router: http.Router<Text>) {
  router.write("POST /proposals/:proposal/exhibits/:exhibit/versions/:version/rulings", classify)
  router.write(
    "POST /proposals/:proposal/exhibits/:exhibit/versions/:version/withdrawals",
    withdraw,
  )

  router.write("POST /proposals/:proposal/exhibits/:exhibit/refilings", refile)
}

data NewRuling is Json { change: Classification, reason: Reason }

fn classify(
  clerk: Staff<Text>,
  request: Request,
  proposal: Str,
  exhibit: Int,
  version: Int,
  new: NewRuling,
) -> Response {
  database.write(request, clerk, (state, tx) => {
    _ = error.found(state.uploads.get((proposal, exhibit, version)))
    if version == 1 {
      fail error.conflict("an original isn't a replacement", code: "not_a_replacement")
    }

    number = state.rulings.count_under((proposal, exhibit, version)) + 1
    ruling = Ruling {
      change: new.change,
      reason: new.reason,
      recorded_at: tx.now,
      clerk: tx.user_id,
    }

    state.rulings.insert((proposal, exhibit, version, number), ruling)
    Created(exhibits.view(state, proposal, exhibit)).respond()
  })
}

data NewWithdrawal is Json { outcome: Outcome, reason: Reason }

// The clerk names the version, so as not to withdraw a replacement that they haven't seen.
fn withdraw(
  clerk: Staff<Text>,
  request: Request,
  proposal: Str,
  exhibit: Int,
  version: Int,
  new: NewWithdrawal,
) -> Response {
  database.write(request, clerk, (state, tx) => {
    _ = error.found(state.uploads.get((proposal, exhibit, version)))
    if version != state.uploads.count_under((proposal, exhibit)) {
      fail error.conflict("that version has been replaced", code: "replaced")
    }

    state.check_clock(proposal, tx.now)
    withdrawal = Withdrawal {
      outcome: new.outcome,
      reason: new.reason,
      recorded_at: tx.now,
      clerk: tx.user_id,
    }

    number = state.withdrawals.count_under((proposal, exhibit, version)) + 1
    state.withdrawals.insert((proposal, exhibit, version, number), withdrawal)
    Created(exhibits.view(state, proposal, exhibit)).respond()
  })
}

data NewRefiling is Json { kind: Kind, reason: Reason }

fn add_refiling(edit state: State, tx: Tx, id: ExhibitId, new: NewRefiling) {
  claim if state.refilings.count_under(id) returns _ {
    if succeeds { facts.kind_of(state, id, cutoff: none) == new.kind }
  }

  // No exhibit gains or loses a day, and nothing else in the record changes.
  claim every any_id: ExhibitId {
    every day: Day {
      facts.qualifies(state, any_id, day, cutoff: none)
        == facts.qualifies(old state, any_id, day, cutoff: none)
    }
  }

  claim identical(state, State { ..old state, refilings: state.refilings })

  from = error.found(record.kind_of(state, id))
  state.check_kind(new.kind)
  if new.kind == from {
    fail error.conflict("the exhibit is already of that kind", code: "unchanged")
  }

  number = state.refilings.count_under(id) + 1
  refiling = Refiling {
    from,
    to: new.kind,
    reason: new.reason,
    revision: state.revisions.size(),
    recorded_at: tx.now,
    clerk: tx.user_id,
  }

  state.refilings.insert((id.0, id.1, number), refiling)
}

fn refile(
  clerk: Staff<Text>,
  request: Request,
  proposal: Str,
  exhibit: Int,
  new: NewRefiling,
) -> Response {
  database.write(request, clerk, (state, tx) => {
    add_refiling(edit state, tx, (proposal, exhibit), new)
    Created(exhibits.view(state, proposal, exhibit)).respond()
  })
}
