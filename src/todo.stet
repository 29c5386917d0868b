// Each member's to-do list: the proposals with a holdup that waits on them, apart from what they've
// skipped and can leave to someone else.
import error
import json { Json }
import server/http { Request, Response, SignedIn }
import server/verbs { Verbs }
import ./access
import ./holdup { Kind, TodoList }
import ./proposal_view { Summary, summary }
import ./state { Skip, database }

pub fn add_routes(edit router: http.Router<Text>) {
  router.read("GET /todo", show)
  router.write("PUT /proposals/:id/skip", skip)
  router.write("DELETE /proposals/:id/skip", unskip)
}

fn skip(caller: SignedIn<Text>, request: Request, id: Str) -> Response {
  set_skipped(caller, request, id, true)
}

fn unskip(caller: SignedIn<Text>, request: Request, id: Str) -> Response {
  set_skipped(caller, request, id, false)
}

fn set_skipped(caller: SignedIn<Text>, request: Request, id: Str, is_skipped: Bool) -> Response {
  database.write(request, caller, (state, tx) => {
    member = access.writer(state, tx)
    proposal = error.found(state.proposals.get(id))
    proposal.check_open()
    if is_skipped {
      state.skips.put((id, member.id), Skip { version: proposal.version })
    } else {
      state.skips.remove((id, member.id))
    }

    http.empty(204)
  })
}

data Item { proposal: Summary, kinds: List<Kind> }

// The limit on open proposals keeps this small enough to send whole.
data Todo is Json { items: List<Item> }

fn show(caller: SignedIn<Text>, request: Request) -> Todo {
  accounts = database.members()
  database.read(request, state => {
    member = access.viewer(state, caller)
    ids = state.open_proposal_ids()
    todo_of(TodoList(state, accounts, ids, member), ids)
  })
}

// This reads each proposal where it is, since copies of them all may not fit in a request's memory.
fn todo_of(list: TodoList, ids: [Text]) -> Todo {
  // It has just the proposals with a holdup that's for the member's list, and those holdups' kinds.
  claim every id in ids {
    if is_on(list, id) { result.lists(id) }
  }

  claim every item in result.items { is_right_on(list, item) }

  var items = List<Item>()
  for id in ids {
    item = list.survey.state.proposals.read(id, proposal => {
      Item { proposal: summary(list.survey.state, id, proposal), kinds: list.kinds(id, proposal) }
    }) else panic("it was just listed")

    if not item.kinds.is_empty() { items.push(item) }
  }

  Todo { items }
}

spec fn Todo.lists(self, id: Str) -> Bool {
  any item in @items { item.proposal.id == id }
}

spec fn is_on(list: TodoList, id: Str) -> Bool {
  list.survey.state.proposals.row(id) is some(proposal) and not list.kinds(id, proposal).is_empty()
}

spec fn is_right_on(list: TodoList, item: Item) -> Bool {
  list.survey.state.proposals.row(item.proposal.id) is some(proposal)
    and item.kinds == list.kinds(item.proposal.id, proposal)
    and not item.kinds.is_empty()
}
