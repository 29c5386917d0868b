// Counts the working time that each group has had while it could respond. clocks.stet says when
// that is.
//
// The totals only grow, like an odometer's, and a proposal's clocks are differences between two
// readings. So a change of calendar applies from then on, and can't rewrite what was counted.
import server/store
import ./calendar { Schedule }
import ./group { Group }

// A longer gap between two advances means that the server was stuck or couldn't save, or that the
// machine's date was changed. Either way nobody had a chance to respond, so none of it is counted.
const longest_gap = 5m

pub type Timesheet {
  pub readonly at: Moment = Moment.epoch(),  // when it was last advanced
  totals: Map<Text, Duration> = Map(),       // by group
  // The part of a total in which the group had just one member, by group and that member's id.
  alone: Map<(Text, Text), Duration> = Map(),
}

pub Timesheet is store.Row
pub Timesheet is Equal

pub fn Timesheet.new() -> Timesheet { Timesheet {} }

pub fn Timesheet.worked(self, group: Str) -> Duration { @totals.get(group) else 0s }

// What the group has worked while it had a member besides this one. An author's proposals go by it.
pub fn Timesheet.worked_besides(self, group: Str, member_id: Str) -> Duration {
  @worked(group) - (@alone.get((group, member_id)) else 0s)
}

// A group that can respond. `only_member` is the id of its member, if it has just one.
pub data Attendance { group: Group, only_member: Text? = none }

pub fn Timesheet.advance(edit self, groups: Map<Text, Attendance>, now: Moment) {
  // No group is credited with more time than has passed, or with any of an outage.
  claim every name: Text {
    if 0s <= now - old @at <= 5m {
      (old self).worked(name) <= @worked(name) <= (old self).worked(name) + (now - old @at)
    } else {
      @worked(name) == (old self).worked(name)
    }
  }

  claim every name: Text { groups.has(name) or @worked(name) == (old self).worked(name) }

  // No author's proposals get more than that, and an only member's get none of it.
  claim every name: Text {
    every member_id: Text { @gained_fairly(old self, groups, name, member_id) }
  }

  claim @at == now

  since = replace(edit @at, now)
  if now <= since or now - since > longest_gap { return }

  for name, present in groups {
    invariant every other: Text {
      credit = @worked(other) - (old self).worked(other)
      0s <= credit <= if _rest.has(other) or not groups.has(other) { 0s } else { now - since }
    }

    invariant every other: Text {
      every member_id: Text { @gained_fairly(old self, groups, other, member_id) }
    }

    @credit(name, present.only_member, Schedule(present.group.calendar).working_time(since, now))
  }
}

// An only member's time alone grows with the total, so their own proposals gain nothing.
fn Timesheet.credit(edit self, group: Str, only_member: Text?, time: Duration) {
  require time >= 0s

  was = @worked(group)
  total = was + time
  if only_member is some(member_id) and total > was {
    // A sum of Durations is clamped to their range. The proof that the two grow alike has to allow
    // for that, so this tests that there's room, and adds what the total really gained.
    alone = @alone.get((group, member_id)) else 0s
    if not 0s <= alone <= was { panic("time alone is a part of the total") }
    @alone[(group, member_id)] = alone + (total - was)
  }

  @totals[group] = total
}

spec fn Timesheet.gained_fairly(
  self,
  earlier: Timesheet,
  groups: Map<Text, Attendance>,
  name: Str,
  member_id: Str,
) -> Bool {
  gain = @worked_besides(name, member_id) - earlier.worked_besides(name, member_id)
  if groups.get(name) is some(present) and present.only_member == member_id { return gain == 0s }
  0s <= gain <= @worked(name) - earlier.worked(name)
}
