// A disk that's too full for an objection, though the store's reserve lets the shortest writes in.
import json
import server/scenarios { Reply, TestClient, main_host, wait }
import ./scenes { Forum, confirm, pass, propose, with_nairobi }

with scenarios

const plenty = 1_000_000_000

fn leave_free(bytes: Int) {
  main_host().edit_disk(disk => { disk.free_bytes = bytes })
}

fn object_with(member: TestClient, path: Str, reason: Str) -> Reply {
  member.post("{path}/objections", json.object().put("reason", reason).finish())
}

fn Forum.minutes_counted(self, path: Str) -> Int {
  @olga.get(path).int_at("groups.nairobi.minutes_counted")
}

type SmallWrite = objection | seating

fn Forum.send(self, write: SmallWrite, path: Str) -> Reply {
  match write {
    :objection => object_with(@ann, path, "no")
    :seating => @olga.put("/groups/nairobi/members/bo", "")
  }
}

test "the hours of a full disk aren't counted, though small writes get through" {
  write = each(SmallWrite.all)
  with_nairobi(forum => {
    path = propose(forum.ann, ["labs"])
    _ = confirm(forum.bo, path)
    (other, reason) = (propose(forum.bo, ["labs"]), "x".repeat(1_680))
    wait(10m)
    leave_free(0)
    for minute in 1..=180 {
      expect object_with(forum.cruz, path, reason).status() == 507
      pass(1m)
      if minute % 4 == 0 { expect forum.send(write, other).status() / 100 == 2 }
    }

    leave_free(plenty)
    wait(5m)
    expect forum.status_of(path) == "open" and 14 <= forum.minutes_counted(path) <= 21
    expect object_with(forum.cruz, path, reason).status() == 201
  })
}
