// The clocks count no time in which the forum couldn't take an objection, whether it was down or
// was short of memory or disk space.
import runtime
import unix { FileInfo }
import server/scenarios { Reply, kill, main_host, move_clock, set_disk_fault, start, wait }
import ./samples { long_reason, longest_reason, short_reason }
import ./scenes {
  Forum, confirm, group_json, log_in, minutes_worked, object_with, pass, propose, seated,
  with_forum, with_server,
}

with scenarios

// ## The server is down, or its date is wrong

test "working time is counted only while the forum is up" {
  with_server(() => {
    olga = log_in("olga")
    _ = olga.post("/groups", group_json("london", ["labs"]))
    _ = seated(olga, "ann", "london")
    pass(61m)
    expect minutes_worked(olga, "london") == 60

    kill()
    wait(2h)
    start([])
    wait(3m)
    expect minutes_worked(olga, "london") == 63
  })
}

test "a wrong date on the machine neither adds time nor stops the count for good" {
  with_server(() => {
    olga = log_in("olga")
    _ = olga.post("/groups", group_json("london", ["labs"]))
    _ = seated(olga, "ann", "london")
    for jump in [24h * 7, -24h * 7] {
      move_clock(jump)
      wait(5m)
    }

    expect minutes_worked(olga, "london") == 8
  })
}

test "nothing is adopted for hours that passed while the forum was down" {
  with_forum(forum => {
    path = propose(forum.ann, ["labs"])
    _ = confirm(forum.bo, path)
    kill()
    wait(3h)
    start([])
    pass(1h + 55m)
    expect forum.status_of(path) == "open"
    pass(10m)
    expect forum.status_of(path) == "adopted"
  })
}

test "nothing is adopted while the server keeps crashing and coming back for a moment" {
  with_forum(forum => {
    path = propose(forum.ann, ["labs"])
    _ = confirm(forum.bo, path)
    for _ in 0..31 {
      kill()
      wait(4m)
      start([])
      wait(1s)
    }

    expect forum.status_of(path) == "open"
    expect forum.bo.get(path).int_at("groups.nairobi.minutes_counted") == 0
  })
}

// ## Memory is short

test "hours in which a lack of memory refused objections aren't counted" {
  with_forum(forum => {
    _ = forum.olga.put("/groups/nairobi/terms", `{"working_hours":1,"min_readers":1}`)
    path = propose(forum.ann, ["labs"])
    _ = confirm(forum.bo, path)
    runtime.simulate_memory_shortage(true)
    expect object_with(forum.luz, path, long_reason(3_020)).status() == 507
    pass(70m)
    runtime.simulate_memory_shortage(false)
    pass(10m)
    expect forum.status_of(path) == "open"
    pass(1h)
    expect forum.status_of(path) == "adopted"
  })
}

// ## The disk is full

test "hours in which a full disk refused objections aren't counted" {
  with_forum(forum => {
    path = propose(forum.ann, ["labs"])
    _ = confirm(forum.bo, path)
    set_disk_fault(:full)
    expect object_with(forum.bo, path, short_reason).status() == 507
    pass(3h)
    set_disk_fault(:ok)
    pass(10m)
    expect forum.status_of(path) == "open"
    pass(2h)
    expect forum.status_of(path) == "adopted"
  })
}

// From here on, it's too full for an objection, but the store's reserve lets the shortest writes
// in.
const plenty = 1_000_000_000

fn leave_free(bytes: Int) {
  main_host().edit_disk(disk => { disk.free_bytes = bytes })
}

type SmallWrite = objection | seating

fn Forum.send(self, write: SmallWrite, path: Str) -> Reply {
  match write {
    :objection => object_with(@ann, path, "no")
    :seating => @olga.put("/groups/nairobi/members/bo", "")
  }
}

test "the hours of a full disk aren't counted, though small writes get through" {
  write = each(SmallWrite.all)
  with_forum(forum => {
    path = propose(forum.ann, ["labs"])
    _ = confirm(forum.bo, path)
    (other, reason) = (propose(forum.bo, ["labs"]), long_reason(1_680))
    wait(10m)
    leave_free(0)
    for minute in 1..=180 {
      expect object_with(forum.cruz, path, reason).status() == 507
      pass(1m)
      if minute % 4 == 0 { expect forum.send(write, other).status() / 100 == 2 }
    }

    leave_free(plenty)
    wait(5m)
    expect forum.status_of(path) == "open" and 14 <= forum.minutes_counted(path) <= 21
    expect object_with(forum.cruz, path, reason).status() == 201
  })
}

type Event = nothing | send(SmallWrite) | restart

// Some of these leave room for the forum's own writes for a while, but not for a long objection.
type FreeBytes = Int where 0 <= it <= 100_000
type Events = List<Event> where 1 <= it.size <= 5

// The events come one a minute, over and over.
fn fill_disk(free: FreeBytes, events: Events) {
  with_forum(forum => {
    (path, other) = (propose(forum.ann, ["labs"]), propose(forum.bo, ["labs"]))
    leave_free(free)
    var minutes_with_room = 0
    for minute in 0..20 {
      status = object_with(forum.cruz, other, longest_reason()).status()
      expect status is 201 | 507
      if status == 201 { minutes_with_room += 1 }
      pass(1m)
      match events[minute % events.size] {
        :nothing => {}
        :send(write) => _ = forum.send(write, other)
        :restart => {
          kill()
          start([])
        }
      }
    }

    leave_free(plenty)
    pass(1m)
    counted = forum.minutes_counted(path)
    expect counted <= minutes_with_room + 5

    wait(10m)
    expect 9 <= forum.minutes_counted(path) - counted <= 11
  })
}

test "no clock runs on while a disk has no room for the longest objection" (
  free: FreeBytes,
  events: Events,
) {
  set_time_limit(120s)
  fill_disk(free, events)
}

test "the forum's own writes don't keep the clocks running" {
  fill_disk(each(10_000, 15_000), [:nothing])
}

test "a restart doesn't start the clocks on a full disk" {
  fill_disk(0, [:restart, :nothing, :nothing, :send(:seating)])
}

test "the clocks stop on a disk that doesn't say that it's full" {
  for _ in 0..21 { FileInfo.disk_space.answer_next(:failed(:unsupported)) }

  fill_disk(0, [each(Event.send(:objection), :send(:seating), :restart), :nothing, :send(:seating)])
}

test "a repeat gets its first reply on a full disk" {
  with_forum(forum => {
    (path, reason) = (propose(forum.ann, ["labs"]), long_reason(1_680))
    bo = forum.bo.with_header("idempotency-key", "once")
    first = object_with(bo, path, reason)
    leave_free(0)
    expect object_with(forum.cruz, path, reason).status() == 507
    expect first.status() == 201 and object_with(bo, path, reason).body == first.body
  })
}

// ## One after another

type Trouble = stopped | full_disk | short_memory

// Keeps the forum from taking objections for a while.
fn suffer(trouble: Trouble, length: Duration) {
  match trouble {
    :stopped => {
      kill()
      pass(length)
      start([])
    }
    :full_disk => {
      set_disk_fault(:full)
      pass(length)
      set_disk_fault(:ok)
    }
    :short_memory => {
      runtime.simulate_memory_shortage(true)
      pass(length)
      runtime.simulate_memory_shortage(false)
    }
  }
}

type BadMinutes = Int where 6 <= it <= 40
type Troubles = List<(Trouble, BadMinutes)> where 1 <= it.size <= 4

test "a clock shows only the time in which the forum took objections" (troubles: Troubles) {
  with_forum(forum => {
    path = propose(forum.ann, ["labs"])
    for (trouble, minutes) in troubles {
      suffer(trouble, 1m * minutes)
      wait(10m)
    }

    // The forum looks once a minute, so it may be that late to see a trouble begin or end.
    counted = forum.bo.get(path).int_at("groups.nairobi.minutes_counted")
    expect (counted - 10 * troubles.size).abs() <= troubles.size
  })
}
