// Each member's inbox: the open proposals by others that affect one of their groups.
import json { Json }
import server/http { Request, SignedIn }
import server/verbs { Verbs }
import ./access { Member }
import ./forecast { Forecast }
import ./proposal { Proposal }
import ./proposal_view { Summary, summary }
import ./state { State, database }

pub fn add_routes(edit router: http.Router<Text>) { router.read("GET /inbox", show) }

// Where a member's silence stands, from most to least urgent.
type Silence =
  | about_to_count
  | counted  // The hours are over and they've read it, so it only waits for other readers.
  | paused

data Item {
  proposal: Summary,
  silence: Silence,
  earliest_adoption: Moment?,
  has_read: Bool,      // for all of `groups`, since their clocks last started
  groups: List<Text>,  // the member's own that are affected
}

Item is Json { writes_null = true }

// The limit on open proposals keeps this small enough to send whole.
data Inbox is Json { items: List<Item> }

fn show(caller: SignedIn<Text>, request: Request) -> Inbox {
  database.read(request, state => inbox_of(state, access.reader(state, caller)))
}

// This reads each proposal where it is, since copies of them all may not fit in a request's memory.
fn inbox_of(state: State, member: Member) -> Inbox {
  ids = state.open_proposal_ids()
    .filter(id => state.proposals.read(id, proposal => concerns(proposal, member)) == true)
  forecast = Forecast(state, ids)
  var items = List<Item>()
  for id in ids {
    item = state.proposals.read(id, proposal => item_for(state, member, forecast, id, proposal))
    items.push(item else panic("it was just listed"))
  }

  Inbox { items: most_urgent_first(items) }
}

fn concerns(proposal: Proposal, member: Member) -> Bool {
  proposal.author.id != member.id and member.groups.any(group => proposal.reviews.has(group))
}

fn item_for(state: State, member: Member, forecast: Forecast, id: Str, proposal: Proposal) -> Item {
  groups = member.groups.keys().filter(group => proposal.reviews.has(group))
  has_read = groups.all(group => proposal.reviews[group].readers.has(member.id))
  earliest_adoption = forecast.earliest_adoption(proposal)
  silence: Silence = if not proposal.is_running() {
    :paused
  } else if has_read and earliest_adoption == state.timesheet.at {
    :counted
  } else {
    :about_to_count
  }

  Item { proposal: summary(state, id, proposal), silence, earliest_adoption, has_read, groups }
}

// Ties go to what's unread, and then keep their order.
fn most_urgent_first(take items: List<Item>) -> List<Item> {
  claim is_permutation(result, old items)
  claim every i in 0..result.size {
    every j in i + 1..result.size { not is_more_urgent(result[j], result[i]) }
  }

  items.sorted_by(item => {
    (
      Int(item.silence),
      item.earliest_adoption is none,
      item.earliest_adoption else Moment.epoch(),
      item.has_read,
    )
  })
}

spec fn is_more_urgent(item: Item, other: Item) -> Bool {
  if item.silence is not :about_to_count { return false }
  if other.silence is not :about_to_count { return true }
  item.earliest_adoption is some(at) and (other.earliest_adoption is not some(later) or at < later)
}
