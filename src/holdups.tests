// What keeps a proposal from adoption, and whom it waits on. Times are Nairobi's.
import json
import server/scenarios { TestClient, kill, start }
import ./samples { nairobi_calendar }
import ./scenes {
  Forum, confirm, go_away, group_json, object_to, pass, propose, put_calendar, refer, refusal,
  reply_to, rewrite, rule_on, seated, with_forum,
}

with scenarios

// Posts a proposal, which Bo and Cruz confirm.
fn Forum.read_proposal(self, author: TestClient) -> Text {
  path = propose(author, ["labs"])
  for reader in [@bo, @cruz] { expect confirm(reader, path).status() == 204 }

  path
}

test "a group that's short of readers waits on its unread members" {
  with_forum(readers: 2, forum => {
    path = propose(forum.ann, ["labs"])
    expect forum.luz.get("{path}/holdups").body
      == `{"holdups":[{"kind":"readers","group":"nairobi","needed":2,"unread":["bo","cruz"]}],"next":null}`
    expect forum.lists(path) == "bo: readers; cruz: readers"

    _ = confirm(forum.bo, path)
    expect forum.holdups(path) == ["readers nairobi 1 cruz"]
    expect forum.lists(path) == "cruz: readers"

    _ = confirm(forum.cruz, path)
    expect forum.holdups(path).is_empty()
    expect forum.lists(path) == ""

    expect rewrite(forum.ann, path).status() == 200
    expect forum.holdups(path) == ["readers nairobi 2 bo,cruz"]
    expect forum.lists(path) == "bo: readers; cruz: readers"
  })
}

test "a group that's short of members waits on the stewards" {
  with_forum(readers: 2, forum => {
    path = propose(forum.ann, ["labs"])
    _ = confirm(forum.bo, path)
    forum.unseat("nairobi", "cruz")
    expect forum.holdups(path) == ["members nairobi 1"]
    expect forum.lists(path) == "olga: members; sam: members"

    forum.unseat("nairobi", "bo")
    forum.seat("nairobi", "luz")
    expect forum.holdups(path) == ["readers nairobi 1 luz"]
    expect forum.lists(path) == "luz: readers"

    _ = confirm(forum.luz, path)
    expect forum.holdups(path).is_empty()

    pass(30m)
    for name in ["ann", "luz"] { forum.unseat("nairobi", name) }

    expect forum.holdups(path) == ["members nairobi 0"]
    expect forum.lists(path) == "olga: members; sam: members"
  })
}

test "someone who confirmed before they were seated is still unread" {
  with_forum(readers: 2, forum => {
    path = propose(forum.ann, ["labs"])
    _ = confirm(forum.luz, path)
    forum.seat("nairobi", "luz")
    expect forum.holdups(path) == ["readers nairobi 2 bo,cruz,luz"]
  })
}

test "a reader who is then seated in a second group has to confirm for that one too" {
  with_forum(forum => {
    forum.add_mombasa("dee")
    path = propose(forum.ann, ["labs"])
    expect confirm(forum.bo, path).status() == 204
    forum.seat("mombasa", "bo")
    inbox = forum.bo.get("/inbox")
    expect inbox.json_at("items.0.groups") == `["mombasa","nairobi"]`
    expect inbox.json_at("items.0.has_read") == "false"
    expect forum.holdups(path) == ["readers mombasa 1 bo,dee"]

    expect confirm(forum.bo, path).status() == 204
    expect forum.bo.get("/inbox").json_at("items.0.has_read") == "true"
    shown = forum.bo.get(path)
    for group in ["mombasa", "nairobi"] {
      expect shown.json_at("groups.{group}.readers") == `["bo"]`
    }

    expect shown.int_at("seen_by.size") == 1 and shown.text_at("seen_by.0.name") == "bo"
    expect forum.holdups(path).is_empty()
  })
}

test "a group that's owed no more time is no holdup, even if it's empty and away" {
  with_forum(readers: 2, forum => {
    path = propose(forum.ann, ["labs", "billing"])
    for reader in [forum.bo, forum.cruz] { _ = confirm(reader, path) }

    pass(2h + 2m)
    go_away(forum.bo, "9999-12-31")
    for name in ["ann", "bo", "cruz"] { forum.unseat("nairobi", name) }

    expect forum.holdups(path) == ["readers lima 1 luz"]
  })
}

test "a calendar is a holdup once the end is over two years off" {
  with_forum(readers: 2, forum => {
    path = forum.read_proposal(forum.ann)
    go_away(forum.bo, "2029-02-26")
    expect forum.holdups(path).is_empty()
    go_away(forum.bo, "2029-03-01")
    expect forum.holdups(path) == ["calendar nairobi 0"]
  })
}

test "a last hour counts as time that's owed once it has begun" {
  with_forum(readers: 2, forum => {
    path = propose(forum.ann, ["labs"])
    _ = confirm(forum.bo, path)
    pass(3h)
    go_away(forum.bo, "9999-12-31")
    expect forum.holdups(path) == ["readers nairobi 1 cruz"]
    _ = confirm(forum.cruz, path)
    expect forum.holdups(path) == ["calendar nairobi 0"]
  })
}

test "groups' holdups come by name and then by kind" {
  with_forum(readers: 2, forum => {
    path = propose(forum.ann, ["labs", "billing"])
    _ = forum.olga.post("/groups", group_json("accra", ["labs"], readers: 3))
    for name in ["zoe", "abe"] { _ = seated(forum.olga, name, "accra") }

    go_away(forum.bo, "9999-12-31")
    expect forum.holdups(path) == [
      "members accra 3 abe,zoe",
      "readers lima 1 luz",
      "readers nairobi 2 bo,cruz",
      "calendar nairobi 2 bo,cruz",
    ]
    expect forum.luz.get("/proposals/x/holdups").status() == 404
    expect refusal(forum.dee.get("{path}/holdups")) == "403 not_a_member"
  })
}

test "a holiday without end is a holdup even during a pause" {
  with_forum(readers: 2, forum => {
    path = forum.read_proposal(forum.ann)
    pass(30m)
    go_away(forum.bo, "9999-12-31")
    expect forum.holdups(path) == ["calendar nairobi 0"]
    expect forum.lists(path) == "olga: calendar; sam: calendar"

    objection = object_to(forum.luz, path)
    expect forum.holdups(path) == ["calendar nairobi 0", "answer {objection}"]

    expect put_calendar(forum.olga, nairobi_calendar()).status() == 200
    expect forum.luz.get("{path}/holdups").json_at("holdups.0")
      == json.object().put("kind", "answer").put("objection", objection.last_bytes(32)).finish()
    expect forum.holdups(path) == ["answer {objection}"]
    expect forum.lists(path) == "ann: answer"
  })
}

test "the parties take turns, and the clocks wait until the objection is withdrawn" {
  with_forum(readers: 2, forum => {
    path = forum.read_proposal(forum.ann)
    pass(30m + 1s)
    objection = object_to(forum.bo, path)
    expect forum.holdups(path) == ["answer {objection}"]
    expect forum.lists(path) == "ann: answer"

    for member in [forum.ann, forum.sam] {
      expect reply_to(member, objection).status() == 201
      expect forum.holdups(path) == ["reconsider {objection}"]
      expect forum.lists(path) == "bo: reconsider"
    }

    expect reply_to(forum.bo, objection).status() == 201
    expect refusal(reply_to(forum.luz, objection)) == "403 not_a_party"
    for _ in 0..2 {
      expect forum.holdups(path) == ["answer {objection}"]
      expect forum.lists(path) == "ann: answer"
      listed = forum.luz.get("{objection}/replies")
      expect List.filled_by(listed.int_at("replies.size"), i => listed.text_at("replies.{i}.by"))
        == ["ann", "sam", "bo"]
      kill()
      start([])
    }

    shown = forum.luz.get(path)
    expect shown.int_at("standing_objections") == 1
    expect shown.int_at("groups.nairobi.minutes_counted") == 30

    pass(2h + 30m)
    expect forum.bo.post("{objection}/withdrawal", "").status() == 200
    expect refusal(reply_to(forum.ann, objection)) == "409 not_standing"
    pass(89m)
    expect forum.status_of(path) == "open"
    pass(3m)
    expect forum.status_of(path) == "adopted"
  })
}

test "a new version answers every objection, until its objector replies" {
  with_forum(readers: 2, forum => {
    path = propose(forum.ann, ["labs"])
    (first, second) = (object_to(forum.bo, path), object_to(forum.cruz, path))
    expect forum.lists(path) == "ann: answer; bo: readers; cruz: readers"

    expect rewrite(forum.ann, path).status() == 200
    unread = "readers nairobi 2 bo,cruz"
    expect forum.holdups(path) == [unread, "reconsider {first}", "reconsider {second}"]
    expect forum.lists(path) == "bo: readers,reconsider; cruz: readers,reconsider"

    expect reply_to(forum.cruz, second).status() == 201
    expect forum.holdups(path) == [unread, "reconsider {first}", "answer {second}"]
    expect refusal(reply_to(forum.cruz, first)) == "403 not_a_party"

    // Saving the same words makes no version, but one more blank does.
    expect rewrite(forum.ann, path).status() == 200
    expect forum.holdups(path).last() == "answer {second}"
    expect rewrite(forum.ann, path, "Doses go in g. ").status() == 200
    expect forum.holdups(path).last() == "reconsider {second}"
  })
}

test "an objection to one's own proposal is always on the objector's turn" {
  with_forum(readers: 2, forum => {
    path = forum.read_proposal(forum.ann)
    objection = object_to(forum.ann, path)
    for _ in 0..3 {
      expect forum.holdups(path) == ["reconsider {objection}"]
      expect forum.lists(path) == "ann: reconsider"
      expect reply_to(forum.ann, objection).status() == 201
    }
  })
}

test "a referred objection waits for a ruling, whoever replies" {
  with_forum(readers: 2, forum => {
    path = forum.read_proposal(forum.ann)
    objection = object_to(forum.sam, path)
    expect refer(forum.ann, objection).status() == 200
    expect forum.holdups(path) == ["ruling {objection}"]
    expect forum.lists(path) == "olga: ruling"

    expect refer(forum.sam, objection).text_at("referral.by") == "ann"
    expect reply_to(forum.ann, objection).status() == 201
    expect forum.holdups(path) == ["ruling {objection}"]
    expect refusal(refer(forum.olga, objection)) == "403 not_a_party"

    expect rule_on(forum.olga, objection, "overruled").status() == 200
    expect forum.holdups(path).is_empty()
    expect forum.lists(path) == ""

    // Nobody may rule on this one, so the owner has to appoint someone.
    own = forum.read_proposal(forum.olga)
    disputed = object_to(forum.sam, own)
    expect refer(forum.sam, disputed).status() == 200
    expect forum.lists(own) == "olga: ruling"
    expect rule_on(forum.olga, disputed, "overruled").status() == 403
    forum.appoint("luz")
    expect forum.lists(own) == "luz: ruling; olga: ruling"
  })
}

test "an objection waits for a ruling while the party whose turn it is has no seat" {
  with_forum(readers: 2, forum => {
    path = forum.read_proposal(forum.ann)
    objection = object_to(forum.luz, path)
    expect reply_to(forum.ann, objection).status() == 201
    forum.unseat("lima", "luz")
    expect forum.holdups(path) == ["ruling {objection}"]
    expect forum.ann.get("{path}/objections").json_at("objections.0.referral") == "null"
    expect forum.lists(path) == "olga: ruling; sam: ruling"
    expect refusal(forum.luz.get("/todo")) == "403 not_a_member"

    forum.seat("lima", "luz")
    expect forum.holdups(path) == ["reconsider {objection}"]
    expect forum.lists(path) == "luz: reconsider"

    forum.unseat("nairobi", "ann")
    expect forum.holdups(path) == ["reconsider {objection}"]
    expect reply_to(forum.luz, objection).status() == 201
    expect forum.holdups(path) == ["ruling {objection}"]
  })
}

test "a steward with no seat takes their turn until they're dismissed" {
  with_forum(readers: 2, forum => {
    path = forum.read_proposal(forum.sam)
    objection = object_to(forum.bo, path)
    expect forum.holdups(path) == ["answer {objection}"]
    expect forum.lists(path) == "sam: answer"

    forum.dismiss("sam")
    expect forum.holdups(path) == ["ruling {objection}"]
    expect forum.lists(path) == "olga: ruling"
  })
}

test "a decided proposal has no holdups, and keeps its replies" {
  with_forum(readers: 2, forum => {
    path = propose(forum.ann, ["labs"])
    objection = object_to(forum.bo, path)
    expect reply_to(forum.ann, objection, " ").status() == 400
    expect reply_to(forum.ann, objection).status() == 201
    expect forum.ann.post("{path}/withdrawal", "").status() == 200
    expect forum.holdups(path).is_empty()
    expect forum.lists(path) == ""

    expect refusal(reply_to(forum.bo, objection)) == "409 decided"
    expect refusal(refer(forum.bo, objection)) == "409 decided"
    expect forum.luz.get("{objection}/replies").int_at("replies.size") == 1
  })
}

test "holdups come in pages, and none is skipped or repeated when others change in between" {
  with_forum(readers: 2, forum => {
    path = propose(forum.ann, ["labs"])
    objections =
      List.filled_by(102, i => object_to(if i < 51 { forum.bo } else { forum.luz }, path))
    expect forum.bo.post("{objections[0]}/withdrawal", "").status() == 200
    expect forum.holdups(path)
      == [Text("readers nairobi 2 bo,cruz")] + objections[1..100].map(each => "answer {each}")

    next = forum.luz.get("{path}/holdups").text_at("next")
    expect forum.bo.post("{objections[1]}/withdrawal", "").status() == 200
    expect refer(forum.luz, objections[99]).status() == 200
    expect forum.holdups(path, next) == objections[100..].map(each => "answer {each}")
    expect forum.luz.get("{path}/holdups?from={next}").json_at("next") == "null"
  })
}

test "a to-do list has the oldest proposal first, and each kind once in the table's order" {
  with_forum(readers: 2, forum => {
    forum.seat("nairobi", "sam")
    (oldest, not_his) = (propose(forum.ann, ["labs", "billing"]), propose(forum.ann, ["billing"]))
    newest = propose(forum.sam, ["labs"])
    for path in [newest, newest, not_his] { _ = object_to(forum.bo, path) }

    _ = refer(forum.bo, object_to(forum.bo, oldest))
    _ = reply_to(forum.ann, object_to(forum.sam, oldest))
    go_away(forum.bo, "9999-12-31")
    _ = forum.olga.post("/groups", group_json("accra", ["labs"]))

    list = forum.sam.get("/todo")
    expect list.int_at("items.size") == 2
    expect list.json_at("items.0.proposal") == forum.sam.get("/inbox").json_at("items.0.proposal")
    expect list.json_at("items.0.kinds") == `["readers","members","calendar","reconsider","ruling"]`
    expect newest.ends_with(list.text_at("items.1.proposal.id"))
    expect list.json_at("items.1.kinds") == `["members","calendar","answer"]`
  })
}

test "the owner can't step down, so a ruling always waits on somebody" {
  with_forum(readers: 2, forum => {
    expect forum.olga.put("/stewards/olga", "").status() == 403
    expect forum.olga.delete("/stewards/olga").status() == 403
  })
}
