// Writes that are repeated under an Idempotency-Key, at each daily limit.
import json
import tasks
import server/scenarios { Reply, TestClient }
import ./samples { long_reason, nairobi_calendar, with_holiday }
import ./scenes { object_to, object_with, propose, put_calendar, refusal, with_forum, wording_json }

with scenarios

// `left` is what Ann has of the day's allowance once she has posted one proposal.
table Write      | left: Int | status: Int {
  post           | 199       | 201
  revise         | 199       | 200
  reply          | 200       | 201
  calendar       | 200       | 200
  interests      | 200       | 200
  terms          | 200       | 200
  long_objection | 1_000     | 201
}

// Ann, who is a steward here, with her proposal and Bo's objection to it.
data Sender { ann: TestClient, write: Write, proposal: Text, objection: Text }

fn with_sender(write: Write, scene: fn(Sender)) {
  with_forum(forum => {
    forum.appoint("ann")
    proposal = propose(forum.ann, ["labs"])
    scene(Sender { ann: forum.ann, write, proposal, objection: object_to(forum.bo, proposal) })
  })
}

// Each `n` makes a different request. One that isn't valid names something that doesn't exist.
fn Sender.send(self, key: Str?, n: Int, is_valid: Bool = true) -> Reply {
  ann = if key is some(text) { @ann.with_header("idempotency-key", text) } else { @ann }
  typo = if is_valid { "" } else { "x" }
  (group, wording) = ("/groups/nairobi{typo}", wording_json(["labs{typo}"], text: "Take {n}."))
  match @write {
    :post => ann.post("/proposals", wording)
    :revise => ann.put(@proposal, wording)
    :reply => ann.post("{@objection}{typo}/replies", json.object().put("text", "{n}").finish())
    :calendar => {
      new_year = "{2027 + n}-01-01"
      put_calendar(ann, with_holiday(nairobi_calendar(), new_year, new_year), "nairobi{typo}")
    }
    :interests =>
      ann.put("{group}/interests", json.object().put("interests", ["labs", "part-{n}"]).finish())
    :terms => ann.put(
      "{group}/terms",
      json.object().put("working_hours", 1 + n).put("min_readers", 1).finish(),
    )
    :long_objection => object_with(ann, "{@proposal}{typo}", long_reason(501, start: "{n}"))
  }
}

// Refused tries count, and keep clear of the limits on proposals, versions and objections.
fn Sender.use_all_but(self, left: Int) {
  for _ in left..@write.left { expect @send(none, 0, is_valid: false).status() is 404 | 422 }
}

fn is_same(repeat: Reply, first: Reply) -> Bool {
  repeat.status() == first.status() and repeat.body == first.body
}

fn expect_last_write(sender: Sender) {
  first = sender.send("last", 1)
  expect first.status() == sender.write.status and is_same(sender.send("last", 1), first)
  expect refusal(sender.send("next", 2)) == "429 too_many"
  expect is_same(sender.send("last", 1), first)
}

test "the day's last write gets its first reply again, and the next is refused" {
  with_sender(each(Write.all), sender => {
    sender.use_all_but(1)
    expect_last_write(sender)
  })
}

test "the 200th post gets its 201 again, after 199 that were saved" {
  with_sender(:post, sender => {
    expect sender.ann.post("{sender.proposal}/withdrawal", "").status() == 200
    for _ in 1..199 {
      expect sender.ann.post("{propose(sender.ann, ["labs"])}/withdrawal", "").status() == 200
    }

    expect_last_write(sender)
  })
}

test "a post that's sent 205 times under one key is one post" {
  with_forum(forum => {
    bo = forum.bo.with_header("idempotency-key", "once")
    first = bo.post("/proposals", wording_json(["labs"]))
    expect first.status() == 201
    for _ in 1..205 {
      expect is_same(bo.post("/proposals", wording_json(["labs"])), first)
    }

    expect forum.bo.get("/proposals").int_at("proposals.size") == 1
    expect forum.bo.post("/proposals", wording_json(["labs"])).status() == 201
  })
}

type Step =
  | keyless
  | keyed
  | invalid  // always under one key, which nothing is saved for
  | repeat(u8)
  | reuse(u8)  // another request under a saved write's key
  | twins      // one request, sent three times at once
  | crowd      // three requests at once, beside a repeat

data Saved { key: Text, n: Int, reply: Reply }

// A plain count of the allowance. Each new request takes one, and no repeat takes any.
type Day { sender: Sender, left: Int, sent: Int = 0, saved: List<Saved> = [] }

fn Day.new_request(edit self) -> (Text, Int) {
  @sent += 1
  ("key-{@sent}", @sent)
}

// Returns the status that a new request should get, if it would get this one with no limit.
fn Day.charge(edit self, status: Int) -> Int {
  if @left == 0 { return 429 }
  @left -= 1
  status
}

fn Day.take_step(edit self, step: Step) {
  (key, n) = @new_request()
  sender = @sender
  match step {
    :keyless => expect sender.send(none, n).status() == @charge(sender.write.status)
    :keyed | :twins => {
      replies = tasks.map_index(if step is :twins { 3 } else { 1 }, _ => sender.send(key, n))
      expect replies[0].status() == @charge(sender.write.status)
      expect replies.all(reply => is_same(reply, replies[0]))
      if replies[0].status() != 429 { @saved.push(Saved { key, n, reply: replies[0] }) }
    }
    :invalid => expect sender.send("invalid", n, is_valid: false).status()
      == @charge(if sender.write is :post | :revise { 422 } else { 404 })
    :repeat(i) => {
      saved = @saved[i % @saved.size]
      expect is_same(sender.send(saved.key, saved.n), saved.reply)
    }
    :reuse(i) => expect sender.send(@saved[i % @saved.size].key, n).status() == @charge(409)
    :crowd => {
      var requests: List<(Text, Int)> = [(@saved[0].key, @saved[0].n), (key, n)]
      for _ in 0..2 { requests.push(@new_request()) }

      replies = tasks.map_index(4, i => sender.send(requests[i].0, requests[i].1))
      expect is_same(replies[0], @saved[0].reply)
      expect replies[1..].map(reply => reply.status()).sorted()
        == List.filled_by(3, _ => @charge(sender.write.status))
    }
  }
}

type Left = Int where 1 <= it <= 8
type Steps = List<Step> where it.size <= 30

fn spend_day(write: Write, left: Left, steps: [Step]) {
  with_sender(write, sender => {
    sender.use_all_but(left)
    var day = Day { sender, left }
    day.take_step(:keyed)
    for step in steps { day.take_step(step) }

    for _ in 0..=day.left { day.take_step(:keyless) }
  })
}

test "only new requests use up an allowance, or are told that it's used up" (
  write: Write,
  left: Left,
  steps: Steps,
) {
  set_time_limit(120s)
  spend_day(write, left, steps)
}

test "each kind of write is charged as it should be, in each kind of step" {
  spend_day(each(Write.all), each(2, 8), [:twins, :reuse(1), :invalid, :crowd, :twins, :repeat(1)])
}

test "requests that come at once are charged once each, in whatever order they run" {
  step = each(Step.twins, :crowd)
  with_sender(:reply, sender => {
    sender.use_all_but(3)
    var day = Day { sender, left: 3 }
    day.take_step(:keyed)
    simulate(only: [], () => day.take_step(step))
    for _ in 0..=day.left { day.take_step(:keyless) }
  })
}

test "a repeat whose first reply is withheld costs nothing either" {
  with_forum(forum => {
    forum.appoint("ann")
    sender = Sender { ann: forum.ann, write: :interests, proposal: "", objection: "" }
    sender.use_all_but(2)
    expect sender.send("once", 1).status() == 200
    forum.dismiss("ann")
    for status in [200, 429] {
      expect refusal(sender.send("once", 1)) == "409 role_lowered"
      expect sender.send(none, 1).status() == status
    }
  })
}
