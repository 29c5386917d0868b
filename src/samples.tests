// Values that several files' tests use.
import time
import ./calendar { Calendar, Shift, Weekday }
import ./group { Group, Name, ReaderCount, Terms, WorkingHours }
import ./proposal { Signature }
import ./wording { Wording }

// Reads a time in UTC, such as 2027-03-01T09:00. That day is a Monday.
pub fn at(text: Str) -> Moment { time.parse("{text}:00Z") else panic("that isn't a time") }

// From 09:00 to 17:00, Monday to Friday.
pub fn office_hours(zone: Str) -> Calendar {
  Calendar { zone, hours: [Shift { days: Set.of(Weekday.all[..5]), from: "09:00", to: "17:00" }] }
}

pub fn group_of(
  parts: [Name],
  hours: WorkingHours = 2,
  readers: ReaderCount = 1,
  zone: Str = "UTC",
) -> Group {
  terms = Terms { working_hours: hours, min_readers: readers }
  Group { calendar: office_hours(zone), interests: Set.of(parts), terms }
}

pub fn signed(name: Str) -> Signature { Signature { id: name, name, at: Moment.epoch() } }

pub fn wording_of(parts: [Name]) -> Wording {
  Wording {
    title: "Use metric units",
    text: "Doses go in mg.",
    parts: Map.of(parts, part => (part, "Change {part}.")),
  }
}

pub const short_reason = "Our scales show pounds."

// One of over 500 bytes counts towards a daily limit. `start` tells two of the same size apart.
pub fn long_reason(bytes: Int, start: Str = "") -> Text { start.pad_end(bytes, 'x') }

// The most characters that a reason may have, at four bytes each.
pub fn longest_reason() -> Text { "🩺".repeat(4_000) }
