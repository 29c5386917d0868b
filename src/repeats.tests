// Writes that are repeated under an Idempotency-Key, at each daily limit.
import json
import server/scenarios { Reply, TestClient }
import ./scenes { nairobi_calendar, object_to, propose, refusal, with_nairobi, wording_json }

with scenarios

// `left` is what Ann has of the day's allowance once she has posted one proposal.
table Write      | left: Int | status: Int {
  post           | 199       | 201
  revise         | 199       | 200
  reply          | 200       | 201
  calendar       | 200       | 200
  interests      | 200       | 200
  terms          | 200       | 200
  long_objection | 1_000     | 201
}

// Ann, who is a steward here, with her proposal and Bo's objection to it.
data Sender { ann: TestClient, write: Write, proposal: Text, objection: Text }

fn with_sender(write: Write, scene: fn(Sender)) {
  with_nairobi(forum => {
    expect forum.olga.put("/stewards/ann", "").status() == 204
    proposal = propose(forum.ann, ["labs"])
    scene(Sender { ann: forum.ann, write, proposal, objection: object_to(forum.bo, proposal) })
  })
}

// Each `n` makes a different request. One that isn't valid names something that doesn't exist.
fn Sender.send(self, key: Str?, n: Int, is_valid: Bool = true) -> Reply {
  ann = if key is some(text) { @ann.with_header("idempotency-key", text) } else { @ann }
  typo = if is_valid { "" } else { "x" }
  (group, wording) = ("/groups/nairobi{typo}", wording_json(["labs{typo}"]).replace("mg", "{n}"))
  match @write {
    :post => ann.post("/proposals", wording)
    :revise => ann.put(@proposal, wording)
    :reply => ann.post("{@objection}{typo}/replies", json.object().put("text", "{n}").finish())
    :calendar => ann.put("{group}/calendar", nairobi_calendar.replace("2027", "{2027 + n}"))
    :interests =>
      ann.put("{group}/interests", json.object().put("interests", ["labs", "part-{n}"]).finish())
    :terms => ann.put(
      "{group}/terms",
      json.object().put("working_hours", 1 + n).put("min_readers", 1).finish(),
    )
    :long_objection => ann.post(
      "{@proposal}{typo}/objections",
      json.object().put("reason", "{n}".pad_end(501)).finish(),
    )
  }
}

// Refused tries count, and keep clear of the limits on proposals, versions and objections.
fn Sender.use_all_but(self, left: Int) {
  for _ in left..@write.left { expect @send(none, 0, is_valid: false).status() is 404 | 422 }
}

fn is_same(repeat: Reply, first: Reply) -> Bool {
  repeat.status() == first.status() and repeat.body == first.body
}

test "the day's last write gets its first reply again, and the next is refused" {
  with_sender(each(Write.all), sender => {
    sender.use_all_but(1)
    first = sender.send("last", 1)
    expect first.status() == sender.write.status and is_same(sender.send("last", 1), first)
    expect refusal(sender.send("next", 2)) == "429 too_many"
    expect is_same(sender.send("last", 1), first)
  })
}

test "a post that's sent 205 times under one key is one post" {
  with_nairobi(forum => {
    bo = forum.bo.with_header("idempotency-key", "once")
    first = bo.post("/proposals", wording_json(["labs"]))
    expect first.status() == 201
    for _ in 1..205 {
      expect is_same(bo.post("/proposals", wording_json(["labs"])), first)
    }

    expect forum.bo.get("/proposals").int_at("proposals.size") == 1
    expect forum.bo.post("/proposals", wording_json(["labs"])).status() == 201
  })
}
