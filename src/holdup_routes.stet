// The route that says what a proposal is waiting on.
import error
import json { Json }
import server/http { Request, SignedIn }
import server/store
import server/verbs { Verbs }
import ./access
import ./holdup { Holdup, Kind, Survey }
import ./paging { FixedPage, fixed_page_size }
import ./proposal { Proposal }
import ./state { database }

pub fn add_routes(edit router: http.Router<Text>) {
  router.read("GET /proposals/:id/holdups", list)
}

data HoldupView is Json {
  kind: Kind,
  group: Text? = none,
  needed: Int? = none,
  unread: List<Text>? = none,
  objection: Text? = none,
}

fn view(survey: Survey, proposal: Proposal, holdup: Holdup) -> HoldupView {
  Holdup { kind, subject } = holdup
  if kind.is_of_objection { return HoldupView { kind, objection: subject } }
  HoldupView {
    kind,
    group: subject,
    needed: proposal.readers_needed(subject),
    unread: survey.unread(proposal, subject),
  }
}

// Groups come first, by name and then by kind. Objections follow by id, which is oldest first, and
// keep their place when their kind changes.
type Place = (Int, Text, Int)

fn place_of(holdup: Holdup) -> Place {
  Holdup { kind, subject } = holdup
  if kind.is_of_objection { (1, subject, 0) } else { (0, subject, Int(kind)) }
}

// A table's cursor is a key, so no holdup is skipped when an earlier one ends between two pages.
fn in_order(holdups: [Holdup]) -> store.Table<Place, Holdup> {
  var sorted = store.Table<Place, Holdup>()
  for holdup in holdups { sorted.insert(place_of(holdup), holdup) }

  sorted
}

data HoldupPage { holdups: List<HoldupView>, next: Text? }
HoldupPage is Json { writes_null = true }

fn list(caller: SignedIn<Text>, request: Request, id: Str, wanted: FixedPage) -> HoldupPage {
  accounts = database.members()
  database.read(request, state => {
    _ = access.viewer(state, caller)
    proposal = error.found(state.proposals.get(id))
    survey = Survey(state, accounts, [Text(id)])
    page = in_order(survey.holdups(id, proposal))
      .all()
      .page(wanted.from, fixed_page_size, (_, holdup) => view(survey, proposal, holdup))
    HoldupPage { holdups: page.items, next: page.next }
  })
}
