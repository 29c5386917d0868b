// Each member's inbox: the open proposals by others that affect one of their groups.
import json { Json }
import server/http { Request, SignedIn }
import server/verbs { Verbs }
import ./access { Member }
import ./forecast { Forecast }
import ./proposal { Proposal }
import ./proposal_view { Summary, summary }
import ./state { State, database }

pub fn add_routes(edit router: http.Router<Text>) { router.read("GET /inbox", show) }

// Where a member's silence stands, from most to least urgent.
type Silence =
  | about_to_count
  | counted  // The hours are over and they've read it, so it only waits for other readers.
  | paused

data Item {
  proposal: Summary,
  silence: Silence,
  earliest_adoption: Moment?,
  has_read: Bool,      // for all of `groups`, since their clocks last started
  groups: List<Text>,  // the member's own that are affected
}

Item is Json { writes_null = true }

// The limit on open proposals keeps this small enough to send whole.
data Inbox is Json { items: List<Item> }

fn show(caller: SignedIn<Text>, request: Request) -> Inbox {
  database.read(request, state => inbox_of(state, access.viewer(state, caller)))
}

// This reads each proposal where it is, since copies of them all may not fit in a request's memory.
fn inbox_of(state: State, member: Member) -> Inbox {
  // It has just the open proposals by others that one of the member's groups is reviewing.
  claim every id: Text {
    result.lists(id) == (state.proposals.row(id) is some(proposal) and is_for(proposal, member))
  }

  // So nothing that names a part which one of their groups follows is left out, once the group has
  // been brought in.
  claim if state.no_group_is_missed() {
    every id: Text {
      if state.proposals.row(id) is some(proposal)
          and state.backlog.row(id) is none
          and affects(proposal, member, state) {
        result.lists(id)
      }
    }
  }

  claim every item in result.items { is_marked_rightly(item, state, member) }
  claim is_in_order(result.items)

  ids = proposals_for(state, member)
  forecast = Forecast(state, ids)
  var items = List<Item>()
  for done, id in ids {
    invariant items.size == done
    invariant every i in 0..done {
      items[i].proposal.id == ids[i] and is_marked_rightly(items[i], state, member)
    }

    item = state.proposals.read(id, proposal => item_for(state, member, forecast, id, proposal))
    items.push(item else panic("it was just listed"))
  }

  spec unsorted = items
  sorted = most_urgent_first(items)
  prove every item in sorted {
    any other in unsorted { identical(other, item) }
  }

  prove every item in unsorted {
    any other in sorted { identical(other, item) }
  }

  Inbox { items: sorted }
}

fn proposals_for(state: State, member: Member) -> List<Text> {
  claim every id: Text {
    result.has(id) == (state.proposals.row(id) is some(proposal) and is_for(proposal, member))
  }

  state.open_proposal_ids().filter(id => {
    state.proposals.read(id, proposal => {
      proposal.author.id != member.id and member.groups.any(group => proposal.reviews.has(group))
    }) == true
  })
}

fn item_for(state: State, member: Member, forecast: Forecast, id: Str, proposal: Proposal) -> Item {
  claim result.proposal.id == id
  claim if proposal.status is :open and identical(state.proposals.row(id), some(proposal)) {
    is_marked_rightly(result, state, member)
  }

  groups = member.groups.keys().filter(group => proposal.reviews.has(group))
  has_read = groups.all(group => proposal.reviews[group].readers.has(member.id))
  earliest_adoption = forecast.earliest_adoption(proposal)
  silence: Silence = if not proposal.is_running() {
    :paused
  } else if has_read and proposal.lacks_only_readers(state.timesheet) {
    :counted
  } else {
    :about_to_count
  }

  Item { proposal: summary(state, id, proposal), silence, earliest_adoption, has_read, groups }
}

// Ties go to what's unread, and then keep their order.
fn most_urgent_first(take items: List<Item>) -> List<Item> {
  claim is_permutation(result, old items)
  claim is_in_order(result)

  items.sorted_by(item => {
    (
      Int(item.silence),
      item.earliest_adoption is none,
      item.earliest_adoption else Moment.epoch(),
      item.has_read,
    )
  })
}

// ## Terms for claims

spec fn Inbox.lists(self, id: Str) -> Bool {
  any item in @items { item.proposal.id == id }
}

spec fn is_for(proposal: Proposal, member: Member) -> Bool {
  proposal.status is :open
    and proposal.author.id != member.id
    and any name in member.groups { proposal.reviews.has(name) }
}

spec fn affects(proposal: Proposal, member: Member, state: State) -> Bool {
  proposal.status is :open and proposal.author.id != member.id and any name in member.groups {
    state.groups.row(name) is some(group)
      and any part in proposal.parts { group.interests.has(part) }
  }
}

// It's marked as paused just when it is, and otherwise as urgent unless the member has read it and
// it only waits for other readers.
spec fn is_marked_rightly(item: Item, state: State, member: Member) -> Bool {
  proposal = state.proposals.row(item.proposal.id) else return false
  is_paused = not proposal.objections.is_empty()
  has_read = every name, review in proposal.reviews {
    not member.groups.has(name) or review.readers.has(member.id)
  }

  (item.silence is :paused) == is_paused
    and (item.silence is :counted)
      == (not is_paused and has_read and needs_only_readers(proposal, state))
}

// Whether some group lacks readers, and all hours are over, with each last hour that has begun.
spec fn needs_only_readers(proposal: Proposal, state: State) -> Bool {
  (any _, review in proposal.reviews { review.readers.size < review.terms.min_readers })
    and every name, review in proposal.reviews {
      had = proposal.time_had(name, state.timesheet)
      had >= 1h * review.terms.working_hours
        and (review.readers.size < review.terms.min_readers or had >= review.last_hour_end)
    }
}

spec fn is_in_order(items: [Item]) -> Bool {
  every i in 0..items.size {
    every j in i + 1..items.size { not is_more_urgent(items[j], items[i]) }
  }
}

spec fn is_more_urgent(item: Item, other: Item) -> Bool {
  if item.silence is not :about_to_count { return false }
  if other.silence is not :about_to_count { return true }
  item.earliest_adoption is some(at) and (other.earliest_adoption is not some(later) or at < later)
}
