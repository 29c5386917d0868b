import ./samples { at, holiday, office_hours }

fn calendar(text: Str) -> Calendar { json.decode<Calendar>(text) }

fn worked(calendar: Calendar, start: Str, end: Str) -> Duration {
  Schedule(calendar).working_time(at(start), at(end))
}

test "only the hours on the group's own clocks count" {
  nairobi = office_hours("Africa/Nairobi")  // 06:00 to 14:00 UTC
  expect worked(nairobi, "2027-03-01T00:00", "2027-03-01T06:00") == 0s
  expect worked(nairobi, "2027-03-01T13:30", "2027-03-02T06:15") == 45m
  expect worked(nairobi, "2027-03-05T14:00", "2027-03-08T06:00") == 0s  // a weekend
  expect worked(nairobi, "2027-03-01T00:00", "2027-03-08T00:00") == 40h

  // Monday's work in Auckland begins on Sunday in UTC.
  expect worked(office_hours("Pacific/Auckland"), "2027-02-28T00:00", "2027-03-01T00:00") == 4h
}

test "a holiday includes its first and last days" {
  var away = office_hours("Africa/Nairobi")
  away.holidays = [holiday("2027-03-02", "2027-03-04")]
  expect worked(away, "2027-03-01T00:00", "2027-03-08T00:00") == 16h
}

test "an hour that the clocks skip isn't counted, and one that they repeat is counted twice" {
  nights =
    calendar(`{"zone":"Europe/Berlin","hours":[{"days":["sun"],"from":"01:00","to":"04:00"}]}`)
  expect worked(nights, "2027-03-27T00:00", "2027-03-29T00:00") == 2h
  expect worked(nights, "2027-10-30T00:00", "2027-11-01T00:00") == 4h
}

test "shifts that overlap are counted once" {
  var twice = office_hours("UTC")
  twice.hours.push(Shift { days: Set.of([Weekday.mon]), from: "08:00", to: "24:00" })
  expect worked(twice, "2027-03-01T00:00", "2027-03-02T00:00") == 16h
}

// This is JSON, since a Calendar can't hold what's wrong with it.
fn one_shift(
  zone: Str = "UTC",
  days: Str = `"mon"`,
  from: Str = "09:00",
  to: Str = "17:00",
  holidays: Str = "",
) -> Text {
  hours = "\{\"days\":[{days}],\"from\":\"{from}\",\"to\":\"{to}\"}"
  "\{\"zone\":\"{zone}\",\"hours\":[{hours}],\"holidays\":[{holidays}]}"
}

test "a calendar that makes no sense is refused" {
  _ = calendar(one_shift())
  bad = each(
    one_shift(zone: "Mars/Olympus"),
    one_shift(to: "05:00"),
    one_shift(to: "09:00"),
    one_shift(to: "24:01"),
    one_shift(to: "17:60"),
    one_shift(from: "9:00"),
    one_shift(days: ""),
    Text(`{"zone":"UTC","hours":[],"holidays":[]}`),
    one_shift(holidays: `{"first":"2027-03-02","last":"2027-03-01"}`),
  )
  expect calendar(bad) fails json.Error { .. }
}

// The clocks change in each of these zones during the ten days that the next test covers.
table Place | zone: Str             | first_day: Str {
  berlin    | "Europe/Berlin"       | "2027-03-23T00:00"
  new_york  | "America/New_York"    | "2027-11-02T00:00"
  santiago  | "America/Santiago"    | "2027-03-30T00:00"  // They change at midnight.
  lord_howe | "Australia/Lord_Howe" | "2027-09-28T00:00"  // They change by half an hour.
}

type HalfHour = Int where 0 <= it <= 48
type DayIndex = Int where 0 <= it <= 9
type MinuteIndex = Int where 0 <= it <= 14_400

fn clock_time(half: HalfHour) -> Text { "{(half / 2).zero_pad(2)}:{(half % 2 * 30).zero_pad(2)}" }

fn generated(
  place: Place,
  shifts: [(Weekday, HalfHour, HalfHour)],
  days_off: [DayIndex],
) -> Calendar {
  var hours: List<Shift> = [Shift { days: Set.of([Weekday.sun]), from: "00:00", to: "02:30" }]
  for (day, a, b) in shifts.first_items(49) {
    if a == b { continue }
    hours.push(Shift {
      days: Set.of([day]),
      from: clock_time(min(a, b)),
      to: clock_time(max(a, b)),
    })
  }

  dates = days_off.first_items(200).map(day => time.date(at(place.first_day) + 24h * day))
  Calendar {
    zone: place.zone,
    hours,
    holidays: dates.map(day => Holiday { first: day, last: day }),
  }
}

// The plain version looks at the wall clock once for each minute.
fn minutes_at_work(calendar: Calendar, start: Moment, minutes: Int) -> Int {
  clocks = tzdata.load(calendar.zone) else panic("it's a zone")
  var count = 0
  for minute in 0..minutes {
    now = start + 1m * minute
    (date, day) = (clocks.to_local(now).date, clocks.format("%a", now).lower_ascii())
    shown = clocks.format("%H:%M", now)
    if calendar.holidays.any(off => off.first <= date and date <= off.last) { continue }
    if calendar.hours.any(
      shift => shift.days.any(d => d.name == day) and shift.from <= shown < shift.to
    ) {
      count += 1
    }
  }

  count
}

test "working time agrees with a count of each minute" (
  place: Place,
  shifts: List<(Weekday, HalfHour, HalfHour)>,
  days_off: List<DayIndex>,
  a: MinuteIndex,
  b: MinuteIndex,
) {
  calendar = generated(place, shifts, days_off)
  (start, minutes) = (at(place.first_day) + 1m * min(a, b), (a - b).abs())
  expect Schedule(calendar).working_time(start, start + 1m * minutes)
    == 1m * minutes_at_work(calendar, start, minutes)
}

test "an outlook gives the first moment by which that much has been worked" (
  place: Place,
  shifts: List<(Weekday, HalfHour, HalfHour)>,
  days_off: List<DayIndex>,
  offset: MinuteIndex,
  minutes: MinuteIndex,
) {
  schedule = Schedule(generated(place, shifts, days_off))
  (start, wanted) = (at(place.first_day) + 1m * offset, 1m * minutes)
  end = schedule.outlook(start, wanted).end_of(wanted) else panic("it works every Sunday")
  expect schedule.working_time(start, end) == wanted
  expect end == start or schedule.working_time(start, end - 1ms) < wanted
}

test "an outlook gives up on a group that's away for years" {
  var away = office_hours("UTC")
  away.holidays = [holiday("2027-01-01", "9999-12-31")]
  expect Schedule(away).outlook(at("2027-03-01T09:00"), 1h).end_of(1h) is none
}
