// The routes for posting and editing proposals, reading them and saying so.
import error
import json { Json }
import server/http { Created, Reply, Request, Response, SignedIn }
import server/rate
import server/verbs { Verbs }
import ./access
import ./allowance
import ./paging { SizedPage }
import ./proposal { Proposal, Status }
import ./proposal_view { ProposalView, Summary, summary, view }
import ./state { Reading, State, Version, database }
import ./wording { Wording }

const max_open = 500
const max_open_per_author = 25
const max_versions = 100

// Every version is kept for good, so this stops one author from filling the store.
const daily_versions = rate.Rate { name: "versions", n: 200, per: 24h }

pub fn add_routes(edit router: http.Router<Text>) {
  router.read("GET /proposals", list)
  router.write("POST /proposals", post)
  router.read("GET /proposals/:id", show)
  router.write("PUT /proposals/:id", revise)
  router.read("GET /proposals/:id/versions/:number", show_version)
  router.write("POST /proposals/:id/withdrawal", withdraw)
  router.write("POST /proposals/:id/readers", add_reader)
}

data Filter is http.Query { status: Status = :open }

data ProposalPage { proposals: List<Summary>, next: Text? }
ProposalPage is Json { writes_null = true }

fn list(
  caller: SignedIn<Text>,
  request: Request,
  filter: Filter,
  wanted: SizedPage,
) -> ProposalPage {
  database.read(request, state => {
    _ = access.viewer(state, caller)
    newest_first = state.proposals.all_with_key(it => it.status, filter.status.name).reversed()
    page =
      newest_first.page(wanted.from, wanted.limit, (id, proposal) => summary(state, id, proposal))
    ProposalPage { proposals: page.items, next: page.next }
  })
}

fn show(caller: SignedIn<Text>, request: Request, id: Str) -> ProposalView {
  database.read(request, state => {
    _ = access.viewer(state, caller)
    view(state, id)
  })
}

fn post(caller: SignedIn<Text>, request: Request, wording: Wording) -> Response {
  allowance.spend_on(daily_versions, caller, request, () => {
    database.write(request, caller, (state, tx) => {
      author = access.writer(state, tx).sign(tx)
      check_room(state, author.id)
      check_followed(state, wording.part_names())

      state.catch_up(tx.now)
      id = tx.new_id()
      proposal = Proposal(author, wording.part_names(), state.all_groups(), state.timesheet)
      add_version(edit state, id, proposal, wording)
      state.proposals.insert(id, proposal)
      Created(summary(state, id, proposal)).respond()
    })
  })
}

fn revise(caller: SignedIn<Text>, request: Request, id: Str, wording: Wording) -> Response {
  allowance.spend_on(daily_versions, caller, request, () => {
    database.write(request, caller, (state, tx) => {
      member = access.writer(state, tx)
      var proposal = error.found(state.proposals.get(id))
      member.check_wrote(proposal.author)
      proposal.check_open()
      current = state.wording(id, proposal.version)
      if wording == current { return http.json_of(200, summary(state, id, proposal)) }
      if proposal.version >= max_versions {
        fail error.conflict(
          "a proposal can have {max_versions} versions",
          code: "too_many_versions",
        )
      }

      check_followed(state, wording.part_names().difference(proposal.parts))
      state.catch_up(tx.now)
      proposal.revise(
        wording.part_names(),
        current.change_to(wording),
        state.all_groups(),
        state.timesheet,
      )
      add_version(edit state, id, proposal, wording)
      state.proposals.put(id, proposal)
      http.json_of(200, summary(state, id, proposal))
    })
  })
}

fn add_version(edit state: State, id: Str, proposal: Proposal, wording: Wording) {
  clocks_started =
    proposal.reviews.filter((_, review) => review.since_version == proposal.version).keys()
  state.versions.insert((id, proposal.version), Version {
    wording,
    at: state.timesheet.at,
    clocks_started,
  })
}

data VersionView is Json { version: Int, at: Moment, wording: Wording, clocks_started: List<Text> }

fn show_version(caller: SignedIn<Text>, request: Request, id: Str, number: Int) -> VersionView {
  database.read(request, state => {
    _ = access.viewer(state, caller)
    Version { wording, at, clocks_started } = error.found(state.versions.get((id, number)))
    VersionView { version: number, at, wording, clocks_started }
  })
}

fn withdraw(caller: SignedIn<Text>, request: Request, id: Str) -> Response {
  database.write(request, caller, (state, tx) => {
    member = access.writer(state, tx)
    var proposal = error.found(state.proposals.get(id))
    member.check_wrote(proposal.author)
    state.catch_up(tx.now)
    proposal.abandon(:withdrawn, state.timesheet)
    state.proposals.put(id, proposal)
    http.json_of(200, summary(state, id, proposal))
  })
}

fn check_room(state: State, author_id: Str) {
  if state.proposals.count_by(it => it.open_by_author, author_id) >= max_open_per_author {
    fail error.conflict("you can have {max_open_per_author} open proposals", code: "too_many_open")
  }

  if state.proposals.count_by(it => it.status, Status.open.name) >= max_open {
    fail error.conflict("the forum can have {max_open} open proposals", code: "too_many_open")
  }
}

// A part that nobody follows is probably misspelled, and a change to it would pass unseen.
fn check_followed(state: State, parts: Set<Text>) {
  groups = state.groups.all().values()
  for part in parts {
    if not groups.any(group => group.interests.has(part)) {
      unknown = error.new(422, "no group follows that part", code: "unknown_part")
      fail error.with_field(unknown, "parts.{part}")
    }
  }
}

// A reader names the version that they read, so that an edit in the meantime isn't taken as read.
data Confirmation is Json { version: Int }

fn add_reader(caller: SignedIn<Text>, request: Request, id: Str, read: Confirmation) -> Response {
  database.write(request, caller, (state, tx) => {
    member = access.writer(state, tx)
    var proposal = error.found(state.proposals.get(id))
    state.catch_up(tx.now)

    // A higher minimum may still be in the backlog, and this may be the reader who makes it up.
    proposal.raise_terms(state.all_terms())
    proposal.confirm(member.id, member.groups, read.version, state.timesheet)
    state.proposals.put(id, proposal)
    if state.readings.get((id, member.id))?.version != read.version {
      state.readings.put((id, member.id), Reading { by: member.sign(tx), version: read.version })
    }

    http.empty(204)
  })
}
