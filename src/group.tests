// Draws a calendar and a change to it, and judges the change by looking at each hour and each day.
import time
import ./calendar { Holiday, Schedule, Shift, Weekday }
import ./samples { at, group_of }

// These are few, so that shifts and holidays often touch and overlap.
type Hour = Int where 0 <= it <= 4
type Day = Int where 0 <= it <= 9
type HourOfTheDays = Int where 0 <= it < 240
type Shifts = List<(Weekday, Hour, Hour)> where it.size <= 8
type Holidays = List<(Day, Day)> where it.size <= 4

table Place | zone: Str          | utc_offset: Int {
  east      | "Pacific/Auckland" | 13
  west      | "America/Lima"     | -5
}

fn midnight(day: Int) -> Moment { at("2027-03-01T00:00") + 24h * day }

fn clock_time(hour: Int) -> Text { "{(hour + 20).zero_pad(2)}:00" }

fn drawn(place: Place, shifts: Shifts, holidays: Holidays) -> Group {
  var group = group_of(["labs"], zone: place.zone)
  group.calendar.hours = group.calendar.hours
    + shifts.filter(((_, a, b)) => a != b).map(((day, a, b)) => Shift {
      days: Set.of([day]),
      from: clock_time(min(a, b)),
      to: clock_time(max(a, b)),
    })

  group.calendar.holidays = holidays.map(((a, b)) => Holiday {
    first: time.date(midnight(min(a, b))),
    last: time.date(midnight(max(a, b))),
  })

  group
}

fn works(shifts: Shifts, day: Weekday, hour: Int) -> Bool {
  shifts.any(((on, a, b)) => on == day and min(a, b) <= hour < max(a, b))
}

fn is_off(holidays: Holidays, day: Int) -> Bool {
  holidays.any(((a, b)) => min(a, b) <= day <= max(a, b))
}

test "new hours are a risk just when they have an hour that the old ones lack" (
  was: Shifts,
  now: Shifts,
) {
  var expected: Risk? = none
  for day in Weekday.all {
    for hour in 0..4 {
      if works(now, day, hour) and not works(was, day, hour) { expected = :more_hours }
    }
  }

  expect drawn(:east, was, []).risk_in(drawn(:east, now, []), midnight(0)) == expected
}

test "new holidays are a risk just when they lack a day off that isn't past there" (
  place: Place,
  was: Holidays,
  now: Holidays,
  local_hour: HourOfTheDays,
) {
  var expected: Risk? = none
  for day in local_hour / 24..10 {
    if is_off(was, day) and not is_off(now, day) { expected = :fewer_holidays }
  }

  moment = midnight(0) + 1h * (local_hour - place.utc_offset)
  expect drawn(place, [], was).risk_in(drawn(place, [], now), moment) == expected
}

test "a change that's no risk never has an hour counted that wouldn't have been" (
  place: Place,
  shifts: (Shifts, Shifts),
  holidays: (Holidays, Holidays),
  hour: HourOfTheDays,
) {
  (was, changed) = (drawn(place, shifts.0, holidays.0), drawn(place, shifts.1, holidays.1))
  now = midnight(0) + 1h * hour
  if was.risk_in(changed, now) is not none { return }
  (before, after) = (Schedule(was.calendar), Schedule(changed.calendar))
  for i in 0..240 {
    (start, end) = (now + 1h * i, now + 1h * (i + 1))
    expect after.working_time(start, end) <= before.working_time(start, end)
  }
}

test "a holiday may last until the end of the calendar" {
  var away = group_of(["labs"]), back = group_of(["labs"])
  away.calendar.holidays = [json.decode<Holiday>(`{"first":"0000-01-01","last":"9999-12-31"}`)]
  back.calendar.holidays = [json.decode<Holiday>(`{"first":"2027-03-01","last":"9999-12-30"}`)]
  expect back.risk_in(away, midnight(0)) is none
  expect away.risk_in(back, midnight(0)) == :fewer_holidays
}
