import ./samples { at, group_of }

fn groups() -> Map<Text, Attendance> {
  Map.of_pairs([
    ("london", Attendance { group: group_of(["labs"]), only_member: "ann" }),
    ("lima", Attendance { group: group_of(["labs"], zone: "America/Lima") }),
  ])
}

fn started(when: Str) -> Timesheet {
  var sheet = Timesheet()
  sheet.advance(groups(), at(when))
  sheet
}

test "each group is credited with its own working time" {
  var sheet = started("2027-03-01T08:00")
  for _ in 0..7 * 60 { sheet.advance(groups(), sheet.at + 1m) }

  expect sheet.worked("london") == 6h and sheet.worked("lima") == 1h
  expect sheet.worked_besides("london", "ann") == 0s and sheet.worked_besides("london", "bo") == 6h
  expect sheet.worked_besides("lima", "ann") == 1h
}

test "a gap of over five minutes isn't counted" {
  var sheet = started("2027-03-01T09:00")
  sheet.advance(groups(), sheet.at + 5m)
  sheet.advance(groups(), sheet.at + 5m + 1ms)
  expect sheet.worked("london") == 5m
}

test "counting goes on after a wrong date has been put right" {
  var sheet = started("2027-03-01T09:00")
  for when in ["2037-03-02T09:00", "2027-03-01T09:10", "2027-03-01T09:11"] {
    sheet.advance(groups(), at(when))
  }

  expect sheet.worked("london") == 1m
}

test "time that an earlier release saved stays counted for a lone author" {
  var sheet = Timesheet { at: at("2027-03-01T09:00"), totals: Map.of_pairs([("london", 3h)]) }
  sheet.advance(groups(), sheet.at + 1m)
  expect sheet.worked_besides("london", "ann") == 3h
}
