// States for the tests that need no server.
import error
import ./proposal { Proposal }
import ./samples { at, group_of, signed, wording_of }
import ./state { Seat, State, Version }

// Ann is in Nairobi, which follows billing. Bo has posted "p" about billing.
pub fn forum() -> State {
  var state = State()
  state.switch_clocks_on(Moment.epoch())
  state.groups.put("nairobi", group_of(["billing"]))
  state.seats.put(("nairobi", "ann"), Seat { member_name: "ann" })
  post(edit state, "p", "bo")
  state
}

pub fn post(edit state: State, id: Str, author: Str) {
  proposal = Proposal(signed(author), Set.of(["billing"]), state.all_groups(), state.timesheet)
  state.proposals.put(id, proposal)
  state.versions.put((id, 1), Version {
    wording: wording_of(["billing"]),
    at: Moment.epoch(),
    clocks_started: ["nairobi"],
  })
}

pub fn change_proposal(edit state: State, change: fn(edit Proposal) fails error.Error) {
  _ = state.proposals.update("p", change)
}

pub fn count_reader(edit state: State, name: Str) {
  sheet = state.timesheet
  change_proposal(
    edit state,
    proposal => proposal.confirm(name, Set.of(["nairobi"]), proposal.version, sheet),
  )
}

// Returns the forum once Ann has read the proposal and Nairobi has had its hours, at 11:00.
pub fn ready_forum() -> State {
  var state = forum()
  count_reader(edit state, "ann")
  for minute in 0..=120 { state.switch_clocks_on(at("2027-03-01T09:00") + 1m * minute) }

  state
}
