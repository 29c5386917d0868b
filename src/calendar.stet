// When a group is at work: its weekly hours and its holidays, by the clocks of its own time zone.
import json { Json }
import time
import tzdata
import zone
import ./span { Span, covers }

pub type Weekday = mon | tue | wed | thu | fri | sat | sun

pub type ZoneName = Text
  where tzdata.load(it) is not none, "must be a time zone, such as Africa/Nairobi"

pub type ClockTime = Text where since_midnight(it) is not none, "must be a time from 00:00 to 24:00"

// Hours that pass midnight are written as two shifts. If one could wrap around, 09:00 to 05:00
// written for 9 to 5 would count the group's whole night.
pub data Shift is Json { days: Set<Weekday>, from: ClockTime, to: ClockTime }
  where not days.is_empty() and from < to, "needs a day, and has to end after it starts"

// Whole local days, including both ends.
pub data Holiday is Json { first: time.Date, last: time.Date }
  where first <= last, "can't end before it starts"

pub type Shifts = List<Shift> where 1 <= it.size <= 50, "must have 1 to 50 shifts"
pub type Holidays = List<Holiday> where it.size <= 200, "can have at most 200 holidays"

// Shifts and holidays may overlap, and may come in any order.
pub data Calendar is Json { zone: ZoneName, hours: Shifts, holidays: Holidays = [] }

// Reads HH:MM.
fn since_midnight(text: Str) -> Duration? {
  if text == "24:00" { return 24h }
  if text.size != 5 { return none }
  Duration.from_ms((try time.TimeOfDay.parse("{text}:00")).ms_since_midnight())
}

fn minute_of(time: ClockTime) -> Int {
  (since_midnight(time) else panic("a ClockTime can be read")) / 1m
}

// Whether every minute of its weekly hours is one of the other's.
pub fn Calendar.works_within(self, other: Calendar) -> Bool {
  Weekday.all.all(day => covers(other.minutes_on(day), @minutes_on(day)))
}

fn Calendar.minutes_on(self, day: Weekday) -> List<Span> {
  @hours
    .filter(shift => shift.days.has(day))
    .map(shift => Span { from: minute_of(shift.from), to: minute_of(shift.to) })
}

// Whether each of the other's days off is one here too, from today on by the other's own date.
pub fn Calendar.keeps_holidays_of(self, other: Calendar, now: Moment) -> Bool {
  clocks = tzdata.load(other.zone) else panic("a ZoneName names a zone")
  today = time.date(now + 1s * clocks.offset_at(now).seconds)
  covers(@days_off_from(today), other.days_off_from(today))
}

fn Calendar.days_off_from(self, today: time.Date) -> List<Span> {
  @holidays.map(holiday => Span {
    from: max(holiday.first.day_number(), today.day_number()),
    to: Int(holiday.last.day_number()) + 1,
  })
}

// A shift on one day, measured from midnight.
data Hours { from: Duration, to: Duration }

// A calendar that's ready for looking up many times. `week` has each day's hours, from Monday.
pub type Schedule { zone: zone.Zone, week: List<List<Hours>>, holidays: List<Holiday> }

pub fn Schedule.new(calendar: Calendar) -> Schedule {
  var week = List.filled(7, List<Hours>())
  for shift in calendar.hours {
    from = since_midnight(shift.from) else panic("a ClockTime can be read")
    to = since_midnight(shift.to) else panic("a ClockTime can be read")
    for day in shift.days { week[Int(day)].push(Hours { from, to }) }
  }

  zone = tzdata.load(calendar.zone) else panic("a ZoneName names a zone")
  Schedule { zone, week, holidays: calendar.holidays }
}

// A time throughout which the group is at work, or throughout which it isn't.
data Stretch { is_working: Bool, length: Duration }

// Returns the stretch that begins at `start`. It's cut short at midnight and where the zone's
// clocks change, so that local time passes evenly within it.
fn Schedule.stretch_from(self, start: Moment) -> Stretch {
  claim result.length > 0s

  local = @zone.to_local(start)
  time_of_day = Duration.from_ms(local.time.ms_since_midnight())
  var is_working = false, end = 24h
  if not @holidays.any(holiday => holiday.first <= local.date <= holiday.last) {
    for hours in @week[local.date.weekday() - 1] {
      if hours.from <= time_of_day < hours.to {
        is_working = true
        end = hours.to
        break
      }

      if time_of_day < hours.from { end = min(end, hours.from) }
    }
  }

  var length = end - time_of_day
  if @zone.next_change(start) is some(change) { length = min(length, change - start) }
  if length <= 0s { panic("a stretch ends after it starts") }
  Stretch { is_working, length }
}

// Returns how much of the time from `start` to `end` the group is at work.
pub fn Schedule.working_time(self, start: Moment, end: Moment) -> Duration {
  require start <= end
  claim 0s <= result <= end - start

  var worked = 0s, at = start
  while at < end {
    stretch = @stretch_from(at)
    length = min(stretch.length, end - at)
    if stretch.is_working { worked += length }
    at += length
  }

  worked
}

// How far ahead an Outlook goes.
const horizon = 24h * 730

// The end of a stretch of work, and the working time from the outlook's start until then.
data Milestone { at: Moment, worked: Duration }

// A group's working time from some moment on.
pub type Outlook { milestones: List<Milestone> }

// Looks ahead from `start` until the group has worked for `enough`.
pub fn Schedule.outlook(self, start: Moment, enough: Duration) -> Outlook {
  var milestones: List<Milestone> = [Milestone { at: start, worked: 0s }], worked = 0s, at = start
  while worked < enough and at < start + horizon {
    stretch = @stretch_from(at)
    at += stretch.length
    if stretch.is_working {
      worked += stretch.length
      milestones.push(Milestone { at, worked })
    }
  }

  Outlook { milestones }
}

// Returns when the group will first have worked this long, or none if that's beyond the outlook.
pub fn Outlook.end_of(self, working_time: Duration) -> Moment? {
  require working_time >= 0s

  reached =
    try @milestones.get(@milestones.partition_point(milestone => milestone.worked < working_time))
  reached.at - (reached.worked - working_time)
}
