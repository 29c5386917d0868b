// What keeps a proposal from adoption, besides time. None of this is saved, so it can't fall behind
// a change of seats, roles or calendars.
import ./forecast { Forecast }
import ./proposal { Proposal }
import ./state { Seat, State }

pub type Kind = readers | members | calendar

// `subject` is a group's name.
pub data Holdup { kind: Kind, subject: Text }

// What it takes to find the holdups of some proposals. `seats` is by group, and then by member id.
pub type Survey { state: read State, forecast: Forecast, seats: Map<Text, Map<Text, Seat>> }

pub fn Survey.new(state: State, ids: [Text]) -> Survey {
  seats = Map.of(state.groups.all().keys(), group => (group, state.seats_in(group)))
  Survey { state, forecast: Forecast(state, ids, with_paused: true), seats }
}

pub fn Survey.holdups(self, proposal: Proposal) -> List<Holdup> {
  var found = List<Holdup>()
  if proposal.status is not :open { return found }
  for group, _ in proposal.reviews {
    if @lack_of_people(proposal, group) is some(kind) {
      found.push(Holdup { kind, subject: group })
    }

    if @forecast.hours_end_if_running(proposal, group) is none {
      found.push(Holdup { kind: :calendar, subject: group })
    }
  }

  found
}

fn Survey.lack_of_people(self, proposal: Proposal, group: Str) -> Kind? {
  (seats, needed) = (@seats[group], proposal.readers_needed(group))
  if needed > 0 {
    unread = seats.count((member_id, _) => proposal.could_count(group, member_id))
    return if unread >= needed { :readers } else { :members }
  }

  if seats.is_empty() and proposal.time_left(group, @state.timesheet) > 0s {
    :members
  } else {
    none
  }
}

// Returns the names of the group's unread members, sorted.
pub fn Survey.unread(self, proposal: Proposal, group: Str) -> List<Text> {
  unread = @seats[group].filter((member_id, _) => proposal.could_count(group, member_id))
  unread.map((_, seat) => seat.member_name).sorted()
}
