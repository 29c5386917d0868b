// The route that says what a proposal is waiting on.
import error
import json { Json }
import server/http { Request, SignedIn }
import server/store
import server/verbs { Verbs }
import ./access
import ./holdup { Holdup, Kind, Survey }
import ./objection_routes { Wanted, page_size }
import ./proposal { Proposal }
import ./state { database }

pub fn add_routes(edit router: http.Router<Text>) {
  router.read("GET /proposals/:id/holdups", list)
}

data HoldupView is Json { kind: Kind, group: Text, needed: Int, unread: List<Text> }

fn view(survey: Survey, proposal: Proposal, holdup: Holdup) -> HoldupView {
  Holdup { kind, subject } = holdup
  HoldupView {
    kind,
    group: subject,
    needed: proposal.readers_needed(subject),
    unread: survey.unread(proposal, subject),
  }
}

// Puts holdups in the order that they're listed in. A table's cursor is a key, so none is skipped
// when an earlier one ends between two pages.
fn in_order(holdups: [Holdup]) -> store.Table<(Text, Int), Holdup> {
  var sorted = store.Table<(Text, Int), Holdup>()
  for holdup in holdups { sorted.insert((holdup.subject, Int(holdup.kind)), holdup) }

  sorted
}

data HoldupPage { holdups: List<HoldupView>, next: Text? }
HoldupPage is Json { writes_null = true }

fn list(caller: SignedIn<Text>, request: Request, id: Str, wanted: Wanted) -> HoldupPage {
  database.read(request, state => {
    _ = access.reader(state, caller)
    proposal = error.found(state.proposals.get(id))
    survey = Survey(state, [Text(id)])
    page = in_order(survey.holdups(proposal))
      .all()
      .page(wanted.from, page_size, (_, holdup) => view(survey, proposal, holdup))
    HoldupPage { holdups: page.items, next: page.next }
  })
}
