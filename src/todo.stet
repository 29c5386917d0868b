// Each member's to-do list: the proposals with a holdup that waits on them.
import json { Json }
import server/http { Request, SignedIn }
import server/members { Members }
import server/verbs { Verbs }
import ./access { Member }
import ./holdup { Kind, Survey }
import ./proposal_view { Summary, summary }
import ./state { State, database }

pub fn add_routes(edit router: http.Router<Text>) { router.read("GET /todo", show) }

data Item { proposal: Summary, kinds: List<Kind> }

// The limit on open proposals keeps this small enough to send whole.
data Todo is Json { items: List<Item> }

fn show(caller: SignedIn<Text>, request: Request) -> Todo {
  accounts = database.members()
  database.read(request, state => todo_of(state, accounts, access.reader(state, caller)))
}

// This reads each proposal where it is, since copies of them all may not fit in a request's memory.
fn todo_of(state: State, accounts: Members, member: Member) -> Todo {
  ids = state.open_proposal_ids()
  survey = Survey(state, accounts, ids)
  var items = List<Item>()
  for id in ids {
    item = state.proposals.read(id, proposal => {
      own = survey.holdups(id, proposal).filter(it => it.waits_on(member, state, id, proposal))
      kinds = Kind.all.filter(kind => own.any(holdup => holdup.kind == kind))
      Item { proposal: summary(state, id, proposal), kinds }
    }) else panic("it was just listed")

    if not item.kinds.is_empty() { items.push(item) }
  }

  Todo { items }
}
