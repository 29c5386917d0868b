// Says when groups' hours will end, if no proposal or calendar changes. This is only shown to
// people. Adoption goes by the time that was really counted.
import ./calendar { Outlook, Schedule }
import ./proposal { Proposal }
import ./state { State }
import ./timesheet { Timesheet }

pub type Forecast { sheet: read Timesheet, outlooks: Map<Text, Outlook> }

// Makes a forecast for these proposals, which goes through each group's calendar only once. That
// can be slow, so paused ones are left out unless they're asked for.
pub fn Forecast.new(state: State, ids: [Text], with_paused: Bool = false) -> Forecast {
  var longest = Map<Text, Duration>()
  for id in ids {
    _ = state.proposals.read(id, proposal => {
      if proposal.status is not :open or not (with_paused or proposal.is_running()) { return }
      for name, _ in proposal.reviews {
        longest[name] =
          max(longest.get(name) else 0s, proposal.time_left_once_read(name, state.timesheet))
      }
    })
  }

  var outlooks = Map<Text, Outlook>()
  for name, time_left in longest {
    group = state.groups.get(name) else panic("groups are never removed")
    outlooks[name] = Schedule(group.calendar).outlook(state.timesheet.at, time_left)
  }

  Forecast { sheet: state.timesheet, outlooks }
}

// Returns the present if the group's hours are already over, and none if its clock is stopped or
// the end is too far off to say.
pub fn Forecast.hours_end(self, proposal: Proposal, group: Str) -> Moment? {
  if not proposal.is_running() { return none }
  @hours_end_if_running(proposal, group)
}

// The same as if its clock were running. A paused proposal needs a forecast made `with_paused`.
pub fn Forecast.hours_end_if_running(self, proposal: Proposal, group: Str) -> Moment? {
  @outlooks[group].end_of(proposal.time_left(group, @sheet))
}

// When the last of the affected groups would have had its time, if each had its readers from now.
pub fn Forecast.earliest_adoption(self, proposal: Proposal) -> Moment? {
  if not proposal.is_running() { return none }
  var latest = @sheet.at
  for name, _ in proposal.reviews {
    latest = max(latest, try @outlooks[name].end_of(proposal.time_left_once_read(name, @sheet)))
  }

  latest
}
