// A disk that's too full for an objection, though the store's reserve lets the shortest writes in.
import unix { FileInfo }
import server/scenarios { Reply, TestClient, kill, main_host, start, wait }
import ./samples { long_reason, longest_reason }
import ./scenes { Forum, confirm, object_with, pass, propose, with_forum }

with scenarios

const plenty = 1_000_000_000

fn leave_free(bytes: Int) {
  main_host().edit_disk(disk => { disk.free_bytes = bytes })
}

fn Forum.minutes_counted(self, path: Str) -> Int {
  @olga.get(path).int_at("groups.nairobi.minutes_counted")
}

type SmallWrite = objection | seating

fn Forum.send(self, write: SmallWrite, path: Str) -> Reply {
  match write {
    :objection => object_with(@ann, path, "no")
    :seating => @olga.put("/groups/nairobi/members/bo", "")
  }
}

test "the hours of a full disk aren't counted, though small writes get through" {
  write = each(SmallWrite.all)
  with_forum(forum => {
    path = propose(forum.ann, ["labs"])
    _ = confirm(forum.bo, path)
    (other, reason) = (propose(forum.bo, ["labs"]), long_reason(1_680))
    wait(10m)
    leave_free(0)
    for minute in 1..=180 {
      expect object_with(forum.cruz, path, reason).status() == 507
      pass(1m)
      if minute % 4 == 0 { expect forum.send(write, other).status() / 100 == 2 }
    }

    leave_free(plenty)
    wait(5m)
    expect forum.status_of(path) == "open" and 14 <= forum.minutes_counted(path) <= 21
    expect object_with(forum.cruz, path, reason).status() == 201
  })
}

type Event = nothing | send(SmallWrite) | restart

// Some of these leave room for the forum's own writes for a while, but not for a long objection.
type FreeBytes = Int where 0 <= it <= 100_000
type Events = List<Event> where 1 <= it.size <= 5

// The events come one a minute, over and over.
fn fill_disk(free: FreeBytes, events: Events) {
  with_forum(forum => {
    (path, other) = (propose(forum.ann, ["labs"]), propose(forum.bo, ["labs"]))
    leave_free(free)
    var minutes_with_room = 0
    for minute in 0..20 {
      status = object_with(forum.cruz, other, longest_reason()).status()
      expect status is 201 | 507
      if status == 201 { minutes_with_room += 1 }
      pass(1m)
      match events[minute % events.size] {
        :nothing => {}
        :send(write) => _ = forum.send(write, other)
        :restart => {
          kill()
          start([])
        }
      }
    }

    leave_free(plenty)
    pass(1m)
    counted = forum.minutes_counted(path)
    expect counted <= minutes_with_room + 5

    wait(10m)
    expect 9 <= forum.minutes_counted(path) - counted <= 11
  })
}

test "no clock runs on while a disk has no room for the longest objection" (
  free: FreeBytes,
  events: Events,
) {
  set_time_limit(120s)
  fill_disk(free, events)
}

test "the forum's own writes don't keep the clocks running" {
  fill_disk(each(10_000, 15_000), [:nothing])
}

test "a restart doesn't start the clocks on a full disk" {
  fill_disk(0, [:restart, :nothing, :nothing, :send(:seating)])
}

test "the clocks stop on a disk that doesn't say that it's full" {
  for _ in 0..21 { FileInfo.disk_space.answer_next(:failed(:unsupported)) }

  fill_disk(0, [each(Event.send(:objection), :send(:seating), :restart), :nothing, :send(:seating)])
}

test "a repeat gets its first reply on a full disk" {
  with_forum(forum => {
    (path, reason) = (propose(forum.ann, ["labs"]), long_reason(1_680))
    bo = forum.bo.with_header("idempotency-key", "once")
    first = object_with(bo, path, reason)
    leave_free(0)
    expect object_with(forum.cruz, path, reason).status() == 507
    expect first.status() == 201 and object_with(bo, path, reason).body == first.body
  })
}
