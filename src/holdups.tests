// What keeps a proposal from adoption, and whom it waits on. Times are Nairobi's.
import json
import server/scenarios { TestClient, kill, start }
import ./scenes {
  Cast, confirm, go_away, group_json, nairobi_calendar, object_to, pass, propose, refer, refusal,
  reply_to, rule_on, seated, sign_up, with_cast, wording_json,
}

with scenarios

// Each is written as in "readers nairobi 2 bo,cruz", or as its kind and its objection's path.
fn Cast.holdups(self, path: Str, from: Str = "") -> List<Text> {
  page = @olga.get("{path}/holdups?from={from}")
  List.filled_by(page.int_at("holdups.size"), i => {
    kind = page.text_at("holdups.{i}.kind")
    if kind is "answer" | "reconsider" | "ruling" {
      return "{kind} {path}/objections/{page.text_at("holdups.{i}.objection")}"
    }

    (group, needed) = (page.text_at("holdups.{i}.group"), page.int_at("holdups.{i}.needed"))
    unread = json.decode<List<Text>>(page.json_at("holdups.{i}.unread")).join(",")
    Text("{kind} {group} {needed} {unread}".trim_end())
  })
}

// Posts a proposal, which Bo and Cruz confirm.
fn Cast.read_proposal(self, author: TestClient) -> Text {
  path = propose(author, ["labs"])
  for reader in [@bo, @cruz] { expect confirm(reader, path).status() == 204 }

  path
}

test "a group that's short of readers waits on its unread members" {
  with_cast(cast => {
    path = propose(cast.ann, ["labs"])
    expect cast.dee.get("{path}/holdups").body
      == `{"holdups":[{"kind":"readers","group":"nairobi","needed":2,"unread":["bo","cruz"]}],"next":null}`
    expect cast.lists(path) == "bo: readers; cruz: readers"

    _ = confirm(cast.bo, path)
    expect cast.holdups(path) == ["readers nairobi 1 cruz"]
    expect cast.lists(path) == "cruz: readers"

    _ = confirm(cast.cruz, path)
    expect cast.holdups(path).is_empty()
    expect cast.lists(path) == ""

    cast.change_text(path)
    expect cast.holdups(path) == ["readers nairobi 2 bo,cruz"]
    expect cast.lists(path) == "bo: readers; cruz: readers"
  })
}

test "a group that's short of members waits on the stewards" {
  with_cast(cast => {
    path = propose(cast.ann, ["labs"])
    _ = confirm(cast.bo, path)
    cast.unseat("nairobi", "cruz")
    expect cast.holdups(path) == ["members nairobi 1"]
    expect cast.lists(path) == "olga: members; sam: members"

    cast.unseat("nairobi", "bo")
    cast.seat("nairobi", "dee")
    expect cast.holdups(path) == ["readers nairobi 1 dee"]
    expect cast.lists(path) == "dee: readers"

    _ = confirm(cast.dee, path)
    expect cast.holdups(path).is_empty()

    pass(30m)
    for name in ["ann", "dee"] { cast.unseat("nairobi", name) }

    expect cast.holdups(path) == ["members nairobi 0"]
    expect cast.lists(path) == "olga: members; sam: members"
  })
}

test "someone who confirmed before they were seated is still unread" {
  with_cast(cast => {
    path = propose(cast.ann, ["labs"])
    _ = confirm(cast.dee, path)
    cast.seat("nairobi", "dee")
    expect cast.holdups(path) == ["readers nairobi 2 bo,cruz,dee"]
  })
}

test "a group that's owed no more time is no holdup, even if it's empty and away" {
  with_cast(cast => {
    path = propose(cast.ann, ["labs", "billing"])
    for reader in [cast.bo, cast.cruz] { _ = confirm(reader, path) }

    pass(2h + 2m)
    go_away(cast.bo, "9999-12-31")
    for name in ["ann", "bo", "cruz"] { cast.unseat("nairobi", name) }

    expect cast.holdups(path) == ["readers lima 1 dee"]
  })
}

test "a calendar is a holdup once the end is over two years off" {
  with_cast(cast => {
    path = cast.read_proposal(cast.ann)
    go_away(cast.bo, "2029-02-26")
    expect cast.holdups(path).is_empty()
    go_away(cast.bo, "2029-03-01")
    expect cast.holdups(path) == ["calendar nairobi 0"]
  })
}

test "a last hour counts as time that's owed once it has begun" {
  with_cast(cast => {
    path = propose(cast.ann, ["labs"])
    _ = confirm(cast.bo, path)
    pass(3h)
    go_away(cast.bo, "9999-12-31")
    expect cast.holdups(path) == ["readers nairobi 1 cruz"]
    _ = confirm(cast.cruz, path)
    expect cast.holdups(path) == ["calendar nairobi 0"]
  })
}

test "groups' holdups come by name and then by kind" {
  with_cast(cast => {
    path = propose(cast.ann, ["labs", "billing"])
    _ = cast.olga.post("/groups", group_json("accra", "labs", readers: 3))
    for name in ["zoe", "abe"] { _ = seated(cast.olga, name, "accra") }

    go_away(cast.bo, "9999-12-31")
    expect cast.holdups(path) == [
      "members accra 3 abe,zoe",
      "readers lima 1 dee",
      "readers nairobi 2 bo,cruz",
      "calendar nairobi 2 bo,cruz",
    ]
    expect cast.dee.get("/proposals/x/holdups").status() == 404
    expect refusal(sign_up("eve").get("{path}/holdups")) == "403 not_a_member"
  })
}

test "a holiday without end is a holdup even during a pause" {
  with_cast(cast => {
    path = cast.read_proposal(cast.ann)
    pass(30m)
    go_away(cast.bo, "9999-12-31")
    expect cast.holdups(path) == ["calendar nairobi 0"]
    expect cast.lists(path) == "olga: calendar; sam: calendar"

    objection = object_to(cast.dee, path)
    expect cast.holdups(path) == ["calendar nairobi 0", "answer {objection}"]

    expect cast.olga.put("/groups/nairobi/calendar", nairobi_calendar).status() == 200
    expect cast.dee.get("{path}/holdups").json_at("holdups.0")
      == json.object().put("kind", "answer").put("objection", objection.last_bytes(32)).finish()
    expect cast.holdups(path) == ["answer {objection}"]
    expect cast.lists(path) == "ann: answer"
  })
}

test "the parties take turns, and the clocks wait until the objection is withdrawn" {
  with_cast(cast => {
    path = cast.read_proposal(cast.ann)
    pass(30m + 1s)
    objection = object_to(cast.bo, path)
    expect cast.holdups(path) == ["answer {objection}"]
    expect cast.lists(path) == "ann: answer"

    for member in [cast.ann, cast.sam] {
      expect reply_to(member, objection).status() == 201
      expect cast.holdups(path) == ["reconsider {objection}"]
      expect cast.lists(path) == "bo: reconsider"
    }

    expect reply_to(cast.bo, objection).status() == 201
    expect refusal(reply_to(cast.dee, objection)) == "403 not_a_party"
    for _ in 0..2 {
      expect cast.holdups(path) == ["answer {objection}"]
      expect cast.lists(path) == "ann: answer"
      listed = cast.dee.get("{objection}/replies")
      expect List.filled_by(listed.int_at("replies.size"), i => listed.text_at("replies.{i}.by"))
        == ["ann", "sam", "bo"]
      kill()
      start([])
    }

    shown = cast.dee.get(path)
    expect shown.int_at("standing_objections") == 1
    expect shown.int_at("groups.nairobi.minutes_counted") == 30

    pass(2h + 30m)
    expect cast.bo.post("{objection}/withdrawal", "").status() == 200
    expect refusal(reply_to(cast.ann, objection)) == "409 not_standing"
    pass(89m)
    expect cast.dee.get(path).text_at("status") == "open"
    pass(3m)
    expect cast.dee.get(path).text_at("status") == "adopted"
  })
}

test "a new version answers every objection, until its objector replies" {
  with_cast(cast => {
    path = propose(cast.ann, ["labs"])
    (first, second) = (object_to(cast.bo, path), object_to(cast.cruz, path))
    expect cast.lists(path) == "ann: answer; bo: readers; cruz: readers"

    cast.change_text(path)
    unread = "readers nairobi 2 bo,cruz"
    expect cast.holdups(path) == [unread, "reconsider {first}", "reconsider {second}"]
    expect cast.lists(path) == "bo: readers,reconsider; cruz: readers,reconsider"

    expect reply_to(cast.cruz, second).status() == 201
    expect cast.holdups(path) == [unread, "reconsider {first}", "answer {second}"]
    expect refusal(reply_to(cast.cruz, first)) == "403 not_a_party"

    // Saving the same words makes no version, but one more blank does.
    cast.change_text(path)
    expect cast.holdups(path).last() == "answer {second}"
    expect cast.ann.put(path, wording_json(["labs"]).replace("mg.", "g. ")).status() == 200
    expect cast.holdups(path).last() == "reconsider {second}"
  })
}

test "an objection to one's own proposal is always on the objector's turn" {
  with_cast(cast => {
    path = cast.read_proposal(cast.ann)
    objection = object_to(cast.ann, path)
    for _ in 0..3 {
      expect cast.holdups(path) == ["reconsider {objection}"]
      expect cast.lists(path) == "ann: reconsider"
      expect reply_to(cast.ann, objection).status() == 201
    }
  })
}

test "a referred objection waits for a ruling, whoever replies" {
  with_cast(cast => {
    path = cast.read_proposal(cast.ann)
    objection = object_to(cast.sam, path)
    expect refer(cast.ann, objection).status() == 200
    expect cast.holdups(path) == ["ruling {objection}"]
    expect cast.lists(path) == "olga: ruling"

    expect refer(cast.sam, objection).text_at("referral.by") == "ann"
    expect reply_to(cast.ann, objection).status() == 201
    expect cast.holdups(path) == ["ruling {objection}"]
    expect refusal(refer(cast.olga, objection)) == "403 not_a_party"

    expect rule_on(cast.olga, objection, "overruled").status() == 200
    expect cast.holdups(path).is_empty()
    expect cast.lists(path) == ""

    // Nobody may rule on this one, so the owner has to appoint someone.
    own = cast.read_proposal(cast.olga)
    disputed = object_to(cast.sam, own)
    expect refer(cast.sam, disputed).status() == 200
    expect cast.lists(own) == "olga: ruling"
    expect rule_on(cast.olga, disputed, "overruled").status() == 403
    expect cast.olga.put("/stewards/dee", "").status() == 204
    expect cast.lists(own) == "dee: ruling; olga: ruling"
  })
}

test "an objection waits for a ruling while the party whose turn it is has no seat" {
  with_cast(cast => {
    path = cast.read_proposal(cast.ann)
    objection = object_to(cast.dee, path)
    expect reply_to(cast.ann, objection).status() == 201
    cast.unseat("lima", "dee")
    expect cast.holdups(path) == ["ruling {objection}"]
    expect cast.ann.get("{path}/objections").json_at("objections.0.referral") == "null"
    expect cast.lists(path) == "olga: ruling; sam: ruling"
    expect refusal(cast.dee.get("/todo")) == "403 not_a_member"

    cast.seat("lima", "dee")
    expect cast.holdups(path) == ["reconsider {objection}"]
    expect cast.lists(path) == "dee: reconsider"

    cast.unseat("nairobi", "ann")
    expect cast.holdups(path) == ["reconsider {objection}"]
    expect reply_to(cast.dee, objection).status() == 201
    expect cast.holdups(path) == ["ruling {objection}"]
  })
}

test "a steward with no seat takes their turn until they're dismissed" {
  with_cast(cast => {
    path = cast.read_proposal(cast.sam)
    objection = object_to(cast.bo, path)
    expect cast.holdups(path) == ["answer {objection}"]
    expect cast.lists(path) == "sam: answer"

    expect cast.olga.delete("/stewards/sam").status() == 204
    expect cast.holdups(path) == ["ruling {objection}"]
    expect cast.lists(path) == "olga: ruling"
  })
}

test "a decided proposal has no holdups, and keeps its replies" {
  with_cast(cast => {
    path = propose(cast.ann, ["labs"])
    objection = object_to(cast.bo, path)
    expect reply_to(cast.ann, objection, " ").status() == 400
    expect reply_to(cast.ann, objection).status() == 201
    expect cast.ann.post("{path}/withdrawal", "").status() == 200
    expect cast.holdups(path).is_empty()
    expect cast.lists(path) == ""

    expect refusal(reply_to(cast.bo, objection)) == "409 decided"
    expect refusal(refer(cast.bo, objection)) == "409 decided"
    expect cast.dee.get("{objection}/replies").int_at("replies.size") == 1
  })
}

test "holdups come in pages, and none is skipped or repeated when others change in between" {
  with_cast(cast => {
    path = propose(cast.ann, ["labs"])
    objections = List.filled_by(102, i => object_to(if i < 51 { cast.bo } else { cast.dee }, path))
    expect cast.bo.post("{objections[0]}/withdrawal", "").status() == 200
    expect cast.holdups(path)
      == [Text("readers nairobi 2 bo,cruz")] + objections[1..100].map(each => "answer {each}")

    next = cast.dee.get("{path}/holdups").text_at("next")
    expect cast.bo.post("{objections[1]}/withdrawal", "").status() == 200
    expect refer(cast.dee, objections[99]).status() == 200
    expect cast.holdups(path, next) == objections[100..].map(each => "answer {each}")
    expect cast.dee.get("{path}/holdups?from={next}").json_at("next") == "null"
  })
}

test "a to-do list has the oldest proposal first, and each kind once in the table's order" {
  with_cast(cast => {
    cast.seat("nairobi", "sam")
    (oldest, not_his) = (propose(cast.ann, ["labs", "billing"]), propose(cast.ann, ["billing"]))
    newest = propose(cast.sam, ["labs"])
    for path in [newest, newest, not_his] { _ = object_to(cast.bo, path) }

    _ = refer(cast.bo, object_to(cast.bo, oldest))
    _ = reply_to(cast.ann, object_to(cast.sam, oldest))
    go_away(cast.bo, "9999-12-31")
    _ = cast.olga.post("/groups", group_json("accra", "labs"))

    list = cast.sam.get("/todo")
    expect list.int_at("items.size") == 2
    expect list.json_at("items.0.proposal") == cast.sam.get("/inbox").json_at("items.0.proposal")
    expect list.json_at("items.0.kinds") == `["readers","members","calendar","reconsider","ruling"]`
    expect newest.ends_with(list.text_at("items.1.proposal.id"))
    expect list.json_at("items.1.kinds") == `["members","calendar","answer"]`
  })
}

test "the owner can't step down, so a ruling always waits on somebody" {
  with_cast(cast => {
    expect cast.olga.put("/stewards/olga", "").status() == 403
    expect cast.olga.delete("/stewards/olga").status() == 403
  })
}
