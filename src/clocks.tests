// outages.tests and lone_author.tests have the scenes in which the clocks stop.
import ./sample_states { forum }
import ./samples { at }

test "a date that's set back doesn't let small writes keep the clocks running" {
  var state = forum()
  state.switch_clocks_on(at("2027-03-08T09:00"))
  for minute in 0..60 { state.catch_up(at("2027-03-01T09:00") + 1m * minute) }

  expect state.timesheet.worked("nairobi") == 5m
}
