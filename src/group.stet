// A group of volunteers, such as a region's team, and what it's owed before its silence counts.
import json { Json }
import ./calendar { Calendar }

const name_bytes = ascii_set("abcdefghijklmnopqrstuvwxyz0123456789-")

// The name of a group or of a part of the project. Each has only one spelling, so that a proposal
// about "Billing" can't miss the group that follows "billing".
pub type Name = Text
  where 1 <= it.size <= 64 and it.skip(0, name_bytes) == it.size,
    "must be 1 to 64 lower-case letters, digits and hyphens"

pub type Interests = Set<Name> where it.size <= 200, "can have at most 200 parts"
pub type WorkingHours = Int where 1 <= it <= 500
pub type ReaderCount = Int where 1 <= it <= 100

// What a group has to have had before a proposal that affects it is adopted.
pub data Terms is Json { working_hours: WorkingHours, min_readers: ReaderCount }

pub fn Terms.stricter(self, other: Terms) -> Terms {
  Terms {
    working_hours: max(@working_hours, other.working_hours),
    min_readers: max(@min_readers, other.min_readers),
  }
}

pub data Group { calendar: Calendar, interests: Interests, terms: Terms }

// The whole of one thing that a request can set.
pub type Setting = calendar(Calendar) | interests(Interests) | terms(Terms)

// Returns the setting that this one replaces.
pub fn Group.set(edit self, setting: Setting) -> Setting {
  match setting {
    :calendar(calendar) => :calendar(replace(edit @calendar, calendar))
    :interests(interests) => :interests(replace(edit @interests, interests))
    :terms(terms) => :terms(replace(edit @terms, terms))
  }
}

// A change that could cost a group some of its chance to respond, so only a steward may make it.
pub table Risk    | action: Literal {
  other_zone      | "change a group's time zone"
  more_hours      | "add to a group's working hours"
  fewer_holidays  | "take away a holiday that isn't over"
  fewer_interests | "drop one of a group's interests"
}

// Returns the first risk in replacing this group's calendar and interests with those of `changed`.
pub fn Group.risk_in(self, changed: Group, now: Moment) -> Risk? {
  if changed.calendar.zone != @calendar.zone { return :other_zone }
  if not changed.calendar.works_within(@calendar) { return :more_hours }
  if not changed.calendar.keeps_holidays_of(@calendar, now) { return :fewer_holidays }
  if not changed.interests.has_all(@interests) { return :fewer_interests }
  none
}
