// Values that several files' tests use.
import time
import ./calendar { Calendar, Holiday, Shift, Weekday }
import ./group { Group, Name, ReaderCount, Terms, WorkingHours }
import ./proposal { Signature }
import ./wording { Wording }

// Reads a time in UTC, such as 2027-03-01T09:00. That day is a Monday.
pub fn at(text: Str) -> Moment { time.parse("{text}:00Z") else panic("that isn't a time") }

// Hours on the first `days` days of the week, which begins on Monday.
pub fn shift(from: Str, to: Str, days: Int = 5) -> Shift {
  Shift { days: Set.of(Weekday.all[..days]), from, to }
}

pub fn holiday(first: Str, last: Str) -> Holiday {
  Holiday { first: time.date(at("{first}T00:00")), last: time.date(at("{last}T00:00")) }
}

pub fn office_hours(zone: Str) -> Calendar { Calendar { zone, hours: [shift("09:00", "17:00")] } }

// When a scene begins, one of these is past and one is to come.
pub fn february_holiday() -> Holiday { holiday("2027-02-15", "2027-02-16") }

pub fn march_holiday() -> Holiday { holiday("2027-03-10", "2027-03-12") }

// Office hours, with those two holidays.
pub fn nairobi_calendar() -> Calendar {
  Calendar { ..office_hours("Africa/Nairobi"), holidays: [february_holiday(), march_holiday()] }
}

pub fn with_holiday(calendar: Calendar, first: Str, last: Str) -> Calendar {
  Calendar { ..calendar, holidays: [holiday(first, last)] + calendar.holidays }
}

pub fn group_of(
  parts: [Name],
  hours: WorkingHours = 2,
  readers: ReaderCount = 1,
  zone: Str = "UTC",
) -> Group {
  terms = Terms { working_hours: hours, min_readers: readers }
  Group { calendar: office_hours(zone), interests: Set.of(parts), terms }
}

pub fn signed(name: Str) -> Signature { Signature { id: name, name, at: Moment.epoch() } }

pub fn wording_of(parts: [Name]) -> Wording {
  Wording {
    title: "Use metric units",
    text: "Doses go in mg.",
    parts: Map.of(parts, part => (part, "Change {part}.")),
  }
}

pub const short_reason = "Our scales show pounds."

// One of over 500 bytes counts towards a daily limit. `start` tells two of the same size apart.
pub fn long_reason(bytes: Int, start: Str = "") -> Text { start.pad_end(bytes, 'x') }

// The most characters that a reason may have, at four bytes each.
pub fn longest_reason() -> Text { "🩺".repeat(4_000) }
