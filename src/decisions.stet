// The routes by which a clerk decides about a version. A later decision corrects an earlier one,
// and both stay listed.
import error
import json { Json }
import server/http { Created, Request, Response, Staff }
import server/verbs { Verbs }
import ./exhibits
import ./record
import ./state { Classification, database, Reason, Ruling }

pub fn add_routes(edit router: http.Router<Text>) {
  router.write("POST /proposals/:proposal/exhibits/:exhibit/versions/:version/rulings", classify)
}

data NewRuling is Json { change: Classification, reason: Reason }

fn classify(
  clerk: Staff<Text>,
  request: Request,
  proposal: Str,
  exhibit: Int,
  version: Int,
  new: NewRuling,
) -> Response {
  database.write(request, clerk, (state, tx) => {
    _ = error.found(state.uploads.get((proposal, exhibit, version)))
    if version == 1 {
      fail error.conflict("an original isn't a replacement", code: "not_a_replacement")
    }

    number = state.rulings.count_under((proposal, exhibit, version)) + 1
    ruling = Ruling {
      change: new.change,
      reason: new.reason,
      recorded_at: tx.now,
      clerk: tx.user_id,
    }

    state.rulings.insert((proposal, exhibit, version, number), ruling)
    Created(exhibits.view(proposal, record.of_exhibit(state, proposal, exhibit))).respond()
  })
}
