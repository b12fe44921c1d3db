// The routes for proposals. A clerk opens each one, so that a stranger can't publish files here.
import error
import json { Json }
import server/http { Anyone, Created, Request, Response, Staff }
import server/verbs { Verbs }
import ./paging
import ./state { clerk_role, database, Proposal, Title }

pub fn add_routes(edit router: http.Router<Text>) {
  router.write("POST /proposals", open)
  router.read("GET /proposals", list)
  router.read("GET /proposals/:proposal", show)
}

data ProposalView is Json { id: Text, title: Text, applicant: Text, opened_at: Moment }

fn view(id: Str, proposal: Proposal) -> ProposalView {
  ProposalView {
    id,
    title: proposal.title,
    applicant: proposal.applicant_name,
    opened_at: proposal.opened_at,
  }
}

data NewProposal is Json { title: Title, applicant: Text }

fn open(clerk: Staff<Text>, request: Request, new: NewProposal) -> Response {
  database.write(request, clerk, (state, tx) => {
    if state.town_rules() is none {
      fail error.conflict("the town's rules have to be set first", code: "no_town_rules")
    }

    named = tx.members.any_by_name(new.applicant)
    applicant = error.check_field("applicant", named, "has no account")

    // A clerk would be ruling on their own replacements.
    error.check(applicant.role < clerk_role, "a clerk can't be an applicant")

    id = tx.new_id()
    proposal = Proposal {
      title: new.title,
      applicant: applicant.id,
      applicant_name: applicant.name,
      opened_at: tx.now,
      clerk: tx.user_id,
    }

    state.proposals.insert(id, proposal)
    Created(view(id, proposal)).respond()
  })
}

data ProposalPage { proposals: List<ProposalView>, next: Text? }
ProposalPage is Json { writes_null = true }

fn list(_: Anyone, request: Request, wanted: paging.Wanted) -> ProposalPage {
  database.read(request, state => {
    page =
      state.proposals.all().reversed().page(wanted.cursor, wanted.limit, (id, row) => view(id, row))
    ProposalPage { proposals: page.items, next: page.next }
  })
}

fn show(_: Anyone, request: Request, proposal: Str) -> ProposalView {
  database.read(request, state => view(proposal, error.found(state.proposals.get(proposal))))
}
