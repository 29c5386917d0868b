// Says when groups' hours will end, if no proposal or calendar changes. This is only shown to
// people. Adoption goes by the time that was really counted.
import ./calendar { Outlook, Schedule }
import ./proposal { Proposal }
import ./state { State }
import ./timesheet { Timesheet }

// When some open proposals' hours would end if their clocks ran, even those that are paused.
pub type Lookahead { sheet: read Timesheet, outlooks: Map<Text, Outlook> }

// This goes through each group's calendar only once, which can still be slow.
pub fn Lookahead.new(state: State, ids: [Text]) -> Lookahead {
  var longest = Map<Text, Duration>()
  for id in ids {
    _ = state.proposals.read(id, proposal => {
      if proposal.status is not :open { return }
      for name, _ in proposal.reviews {
        longest[name] =
          max(longest.get(name) else 0s, proposal.time_left_once_read(name, state.timesheet))
      }
    })
  }

  var outlooks = Map<Text, Outlook>()
  for name, time_left in longest {
    group = state.groups.get(name) else panic("groups are never removed")
    outlooks[name] = Schedule(group.calendar).outlook(state.timesheet.at, time_left)
  }

  Lookahead { sheet: state.timesheet, outlooks }
}

// Returns the present if the group's hours are already over, and none if their end is too far off
// to say.
pub fn Lookahead.hours_end_if_running(self, proposal: Proposal, group: Str) -> Moment? {
  @outlooks[group].end_of(proposal.time_left(group, @sheet))
}

// The times that some proposals show. A paused or decided one shows none, so it costs nothing.
pub type Forecast { ahead: Lookahead }

pub fn Forecast.new(state: State, ids: [Text]) -> Forecast {
  running = ids.filter(id => state.proposals.read(id, proposal => proposal.is_running()) == true)
  Forecast { ahead: Lookahead(state, running) }
}

pub fn Forecast.hours_end(self, proposal: Proposal, group: Str) -> Moment? {
  if not proposal.is_running() { return none }
  @ahead.hours_end_if_running(proposal, group)
}

// When the last of the affected groups would have had its time, if each had its readers from now.
pub fn Forecast.earliest_adoption(self, proposal: Proposal) -> Moment? {
  if not proposal.is_running() { return none }
  Lookahead { sheet, outlooks } = @ahead
  var latest = sheet.at
  for name, _ in proposal.reviews {
    latest = max(latest, try outlooks[name].end_of(proposal.time_left_once_read(name, sheet)))
  }

  latest
}
