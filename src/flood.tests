// One member saves the longest texts as fast as they can, in each way that there is.
import server/scenarios { TestClient, wait }
import ./samples { longest_reason }
import ./scenes { object_to, object_with, objection_json, propose, with_forum, wording_json }

with scenarios

type Flood = posts | edits | objections

const max_daily_bytes = 20_000_000

fn long_wording(i: Int) -> Text {
  wording_json(["labs"], text: "Doses go in {"{i}".pad_end(64_000)}.")
}

// Returns how many bytes were accepted before one was refused, or before there were far too many.
fn flood(member: TestClient, kind: Flood) -> Int {
  var sent = 0, count = 0, path = ""
  while sent <= max_daily_bytes {
    // A fresh proposal gets round the limits on each one.
    if kind is not :posts and count % 90 == 0 { path = propose(member, ["labs"]) }
    body = if kind is :objections { objection_json(longest_reason()) } else { long_wording(count) }
    reply = match kind {
      :posts => member.post("/proposals", body)
      :edits => member.put(path, body)
      :objections => member.post("{path}/objections", body)
    }

    if reply.status() >= 400 {
      expect reply.status() == 429
      break
    }

    if kind is :posts {
      _ = member.post("/proposals/{reply.text_at("id")}/withdrawal", "")
    }

    sent += body.size
    count += 1
  }

  sent
}

test "a member adds only so much in a day, and holds up nobody else" {
  set_time_limit(120s)
  with_forum(forum => {
    expect 10_000_000 < flood(forum.ann, each(Flood.all)) <= max_daily_bytes
    path = propose(forum.bo, ["labs"])
    for member in [forum.luz, forum.ann] { _ = object_to(member, path) }  // It's a short one.

    wait(25h)
    own = propose(forum.ann, ["labs"])
    expect object_with(forum.ann, own, longest_reason()).status() == 201
  })
}
