// The tick and the backlog.
import ./sample_states { forum, ready_forum }
import ./samples { group_of }

test "a tick rewrites no proposal, and leaves what's ready to a change of its own" {
  var state = ready_forum()
  was = state.proposals.get("p")
  state.tick(state.timesheet.at)
  expect state.proposals.get("p") == was and state.backlog.all().keys() == ["p"]

  state.attend_to("p", state.timesheet.at)
  expect state.proposals.get("p")?.status == :adopted and state.backlog.size() == 0
}

test "an objection that arrives after the tick still stops the adoption" {
  var state = ready_forum()
  state.tick(state.timesheet.at)
  _ = state.proposals.update("p", proposal => proposal.add_objection("o", state.timesheet))
  state.attend_to("p", state.timesheet.at)
  expect state.proposals.get("p")?.status == :open and state.backlog.size() == 0
}

test "a change to a group that's too large to make at once is finished from the backlog" {
  (name, group) = each(
    ("lima", group_of(["billing"])),
    ("nairobi", group_of(["billing"], hours: 3)),
    ("nairobi", group_of([], readers: 2)),
  )
  var state = ready_forum()
  (ready, now) = (state.proposals.get("p") else panic("it's there"), state.timesheet.at)
  state.proposals.put("q", ready)
  state.save_group(name, group, now, max_entries: ready.entry_count())
  expect state.proposals.get("p") != ready and state.proposals.get("q") == ready
  expect state.backlog.all().keys() == ["q"]

  // It looks ready, but isn't adopted ahead of the change.
  state.tick(now)
  state.attend_to("q", now)
  expect state.proposals.get("q") == state.proposals.get("p") and state.backlog.size() == 0
}

test "a proposal that's withdrawn while it's in the backlog is left as it is" {
  var state = forum()
  state.save_group("lima", group_of(["billing"]), Moment.epoch(), max_entries: 0)
  _ = state.proposals.update("p", proposal => proposal.abandon(:withdrawn, state.timesheet))
  was = state.proposals.get("p")
  state.attend_to("p", Moment.epoch())
  expect state.proposals.get("p") == was and state.backlog.size() == 0
}
