// When the clocks run. A proposal's clock for a group gains time only while all of these hold:
//
// 1. The clocks are switched on. They're off when the server starts, and `watch_room` keeps them on
//    just while it has the memory and the disk space to save any objection.
// 2. The disk has had room lately. If it's full without saying so, it refuses the ticks.
// 3. The group has a member besides the proposal's author.
// 4. The group is at work, by its calendar.
// 5. The time isn't part of a long gap between two counts, as when the server is stuck.
// 6. The proposal is open, and no objection to it stands.
//
// Nothing runs between changes. Instead `catch_up` counts the time since it was last called, and a
// tick calls it each minute. If 1 and 2 hold, it tells the Timesheet which groups have members, and
// which have just one. The Timesheet adds to their totals, going by 4 and 5. `Proposal.time_had`
// reads a clock from those totals, going by 3 and 6. rules/clocks.stet checks the result.
part of state

import serving
import tasks
import unix { FileInfo }
import server/rules

// How often time is counted when nothing else changes, and how often the room is looked at.
pub const tick_interval = 1m

// How long the clocks run on after the disk last showed that it had room.
const full_disk_grace = 5m

// The store begins to refuse long objections at about 75% of the memory limit.
const max_memory_percent = 70

// An objection rewrites its proposal, which with 100 readers in each of 50 groups takes 250 KB.
const min_free_bytes = 1 << 20

// The clocks are switched on while State's `up` has a row under this key.
const up_key = "forum"

// ## Counting time

// Call this before changing a group, a seat or a proposal, so that the time until now is counted as
// things stood.
pub fn State.catch_up(edit self, now: Moment) {
  claim @clocks_ran_only_for_others(old self)
  claim if (old self).hours_fit_the_dates() and old @timesheet.at <= now { @hours_fit_the_dates() }

  @timesheet.advance(@groups_that_can_respond(now), now)
  @allow_for_date_set_back(now)
}

fn State.groups_that_can_respond(self, now: Moment) -> Map<Text, Attendance> {
  claim every name, _ in result { @clocks_can_run(now) and @seats.count_under(name) > 0 }
  claim every name, present in result {
    every author_id: Text {
      present.only_member == author_id or @has_member_besides(name, author_id)
    }
  }

  var found = Map<Text, Attendance>()
  if not @clocks_can_run(now) { return found }
  for name, group in take @all_groups() {
    if @seats.count_under(name) > 0 {
      found[name] = Attendance { group, only_member: @only_member(name) }
    }
  }

  found
}

fn State.only_member(self, group: Str) -> Text? {
  claim if @seats.count_under(group) > 0 {
    every author_id: Text { result == author_id or @has_member_besides(group, author_id) }
  }

  [(_, member_id)] = @seats.all().under(group).limit(2).keys() else return none
  member_id
}

fn State.clocks_can_run(self, now: Moment) -> Bool {
  @up.get(up_key) is some(up) and now - up.had_room_at <= full_disk_grace
}

// ## Noticing a full disk

// A full disk still takes a few kinds of small change, so call this only in one that it refuses.
fn State.note_disk_has_room(edit self, now: Moment) {
  _ = @up.update(up_key, up => { up.had_room_at = now })
}

// If the machine's date is set back, the last note of room is in the future, and would hide a full
// disk until then. This has its grace begin now instead.
fn State.allow_for_date_set_back(edit self, now: Moment) {
  _ = @up.update(up_key, up => { up.had_room_at = min(up.had_room_at, now) })
}

// ## Switching the clocks on and off

fn State.are_clocks_switched_on(self) -> Bool { @up.has(up_key) }

// The disk's grace begins now, so call this only in a change that a full disk refuses.
pub fn State.switch_clocks_on(edit self, now: Moment) {
  @catch_up(now)
  @up.put(up_key, Up { had_room_at: now })
}

fn State.switch_clocks_off(edit self, now: Moment) {
  @catch_up(now)
  @up.remove(up_key)
}

// Runs until the server stops.
pub fn watch_room() {
  loop {
    has_room = has_memory() and has_disk_space()
    if has_room != database.state().are_clocks_switched_on() {
      database.change(rules.no_caller(), (state, tx) => {
        if has_room {
          state.switch_clocks_on(tx.now)
        } else {
          tx.allow_when_full()
          state.switch_clocks_off(tx.now)
        }
      }) catch e {
        Log.line("couldn't start or stop the clocks, and will try again: {e}")
      }
    }

    if tasks.sleep(tick_interval) is not :woke { return }
  }
}

fn has_memory() -> Bool {
  if not serving.lasts_past(max_memory_percent, 0) { return true }
  Log.line("memory is nearly full, so the clocks are stopped. Raise STET_MEMORY")
  false
}

// A disk may not tell, or may have a quota that doesn't show. The clocks then stop once it refuses
// the ticks.
fn has_disk_space() -> Bool {
  :ok(space) = FileInfo.disk_space(database.upload_folder().path) else return true
  if space.total == 0 or space.available >= min_free_bytes { return true }
  Log.line("the disk is nearly full, so the clocks are stopped. Free some space")
  false
}
