// Skipping a proposal on one's to-do list. Times are Nairobi's.
import server/scenarios { TestClient, kill, start }
import ./scenes {
  Forum, confirm, go_away, object_to, pass, propose, race, refer, refusal, reply_to, rewrite,
  rule_on, sign_up, skip, unskip, with_forum,
}

with scenarios

// Seats Dee in Nairobi, and has Ann post a proposal, which then has three unread members.
fn Forum.propose_to_three(self) -> Text {
  @seat("nairobi", "dee")
  propose(@ann, ["labs"])
}

// Expects that the proposal was adopted at 11:00, having been seen by just this reader.
fn Forum.expect_record(self, path: Str, reader: Str) {
  shown = @olga.get(path)
  expect shown.text_at("status") == "adopted"
  expect shown.text_at("decided_at").starts_with("2027-03-01T08:0")
  expect shown.int_at("seen_by.size") == 1 and shown.text_at("seen_by.0.name") == reader
}

// The paths of the proposals on a member's list.
fn listed(member: TestClient) -> List<Text> {
  list = member.get("/todo")
  List.filled_by(
    list.int_at("items.size"),
    i => "/proposals/{list.text_at("items.{i}.proposal.id")}",
  )
}

test "a skip takes a proposal off just its member's list, until it's taken back" {
  with_forum(forum => {
    path = forum.propose_to_three()
    for _ in 0..2 {
      expect skip(forum.bo, path).status() == 204
      expect forum.lists(path) == "cruz: readers; dee: readers"
    }

    expect forum.bo.get("{path}/holdups").json_at("holdups")
      == `[{"kind":"readers","group":"nairobi","needed":1,"unread":["bo","cruz","dee"]}]`
    expect forum.bo.get(path).json_at("seen_by") == "[]"
    inbox = forum.bo.get("/inbox")
    expect inbox.text_at("items.0.silence") == "about_to_count"
    expect inbox.json_at("items.0.has_read") == "false"

    kill()
    start([])
    expect forum.lists(path) == "cruz: readers; dee: readers"
    for _ in 0..2 {
      expect unskip(forum.bo, path).status() == 204
      expect forum.lists(path) == "bo: readers; cruz: readers; dee: readers"
    }
  })
}

test "any new version ends a skip, but saving the same words doesn't" {
  with_forum(forum => {
    first = forum.propose_to_three()
    second = propose(forum.ann, ["labs"])
    expect skip(forum.bo, first).status() == 204
    expect listed(forum.bo) == [second]
    expect rewrite(forum.ann, first).status() == 200
    expect listed(forum.bo) == [first, second]

    expect skip(forum.bo, first).status() == 204
    expect rewrite(forum.ann, first).status() == 200
    expect listed(forum.bo) == [second]
    expect rewrite(forum.ann, first, "Doses go in g. ").status() == 200
    expect listed(forum.bo) == [first, second]
  })
}

test "someone who has skipped a proposal may still confirm it" {
  with_forum(forum => {
    path = forum.propose_to_three()
    expect skip(forum.bo, path).status() == 204
    pass(30m)
    expect confirm(forum.bo, path).status() == 204
    expect forum.olga.get(path).json_at("groups.nairobi.readers") == `["bo"]`
    expect forum.lists(path) == ""
    pass(89m)
    expect forum.status_of(path) == "open"
    pass(3m)
    forum.expect_record(path, "bo")
  })
}

test "a steward who has skipped a proposal may still rule, and that doesn't end the skip" {
  with_forum(forum => {
    path = forum.propose_to_three()
    _ = confirm(forum.cruz, path)
    objection = object_to(forum.bo, path)
    _ = refer(forum.bo, objection)
    expect forum.lists(path) == "olga: ruling; sam: ruling"
    expect skip(forum.sam, path).status() == 204
    expect forum.lists(path) == "olga: ruling"
    expect forum.sam.get(path).int_at("standing_objections") == 1
    expect rule_on(forum.sam, objection, "overruled").status() == 200

    _ = refer(forum.bo, object_to(forum.bo, path))
    expect forum.lists(path) == "olga: ruling"
  })
}

test "confirming, objecting and losing a seat don't end a skip" {
  with_forum(forum => {
    path = forum.propose_to_three()
    forum.unseat("nairobi", "bo")
    forum.appoint("bo")
    expect skip(forum.bo, path).status() == 204
    expect confirm(forum.bo, path).status() == 204  // He has no seat, so he's still unread.
    _ = object_to(forum.bo, path)
    forum.dismiss("bo")
    forum.seat("nairobi", "bo")
    expect forum.lists(path) == "ann: answer; cruz: readers; dee: readers"
  })
}

test "a proposal can be skipped before it's on one's list" {
  with_forum(forum => {
    path = forum.propose_to_three()
    expect skip(forum.sam, path).status() == 204
    for name in ["bo", "cruz", "dee"] { forum.unseat("nairobi", name) }

    expect forum.lists(path) == "olga: members"
    expect unskip(forum.sam, path).status() == 204
    expect forum.lists(path) == "olga: members; sam: members"
  })
}

test "a skip isn't a reading, and is refused once the proposal is decided" {
  with_forum(forum => {
    path = forum.propose_to_three()
    expect skip(forum.bo, path).status() == 204
    pass(30m)
    expect confirm(forum.cruz, path).status() == 204
    pass(89m)
    expect forum.status_of(path) == "open"
    pass(3m)
    forum.expect_record(path, "cruz")
    expect refusal(skip(forum.bo, path)) == "409 decided"
    expect refusal(unskip(forum.bo, path)) == "409 decided"
  })
}

test "skips leave the proposal, its holdups, its objections and the inbox as they were" {
  with_forum(forum => {
    path = forum.propose_to_three()
    _ = object_to(forum.bo, path)
    pages = [path, "{path}/holdups", "{path}/objections", "/inbox"]
    before = pages.map(page => forum.bo.get(page).body)
    for member in [forum.ann, forum.bo, forum.cruz, forum.dee, forum.olga, forum.sam] {
      expect skip(member, path).status() == 204
    }

    expect pages.map(page => forum.bo.get(page).body) == before
  })
}

test "a skip is refused for a stranger, then for an unknown proposal, then for a decided one" {
  with_forum(forum => {
    path = forum.propose_to_three()
    (eve, withdrawn) = (sign_up("eve"), propose(forum.ann, ["labs"]))
    expect forum.ann.post("{withdrawn}/withdrawal", "").status() == 200
    for target in [path, "/proposals/x", withdrawn] {
      expect refusal(skip(eve, target)) == "403 not_a_member"
      expect refusal(unskip(eve, target)) == "403 not_a_member"
    }

    expect skip(forum.bo, "/proposals/x").status() == 404
    expect unskip(forum.bo, "/proposals/x").status() == 404
    expect refusal(skip(forum.bo, withdrawn)) == "409 decided"
    expect refusal(unskip(forum.bo, withdrawn)) == "409 decided"
  })
}

// ## A holdup is always on somebody's list

test "a proposal that every unread member has skipped is on all of their lists" {
  with_forum(forum => {
    path = forum.propose_to_three()
    for member in [forum.bo, forum.cruz] { _ = skip(member, path) }

    expect forum.lists(path) == "dee: readers"
    expect skip(forum.dee, path).status() == 204
    expect forum.lists(path) == "bo: readers; cruz: readers; dee: readers"

    // The skips were kept.
    forum.seat("nairobi", "sam")
    expect forum.lists(path) == "sam: readers"
  })
}

test "a skipped proposal returns when the member it was left to has read it, or has gone" {
  with_forum(forum => {
    path = forum.propose_to_three()
    _ = forum.olga.put("/groups/nairobi/terms", `{"working_hours":2,"min_readers":2}`)
    for member in [forum.bo, forum.cruz] { _ = skip(member, path) }

    expect forum.lists(path) == "dee: readers"
    if each(true, false) { _ = confirm(forum.dee, path) } else { forum.unseat("nairobi", "dee") }
    expect forum.lists(path) == "bo: readers; cruz: readers"
  })
}

test "a skip doesn't hide a party's turn, though it hides what's left to others" {
  with_forum(forum => {
    path = forum.propose_to_three()
    for member in [forum.ann, forum.bo] { _ = skip(member, path) }

    objection = object_to(forum.bo, path)
    expect forum.lists(path) == "ann: answer; cruz: readers; dee: readers"
    _ = reply_to(forum.ann, objection)
    expect forum.lists(path) == "bo: reconsider; cruz: readers; dee: readers"
  })
}

test "what waits on the stewards stays on their lists while every one of them has skipped it" {
  with_forum(forum => {
    path = forum.propose_to_three()
    go_away(forum.bo, "9999-12-31")
    _ = refer(forum.bo, object_to(forum.bo, path))
    for name in ["bo", "cruz", "dee"] { forum.unseat("nairobi", name) }

    kinds = "members,calendar,ruling"
    _ = skip(forum.olga, path)
    expect forum.lists(path) == "sam: {kinds}"
    _ = skip(forum.sam, path)
    expect forum.lists(path) == "olga: {kinds}; sam: {kinds}"

    forum.appoint("dee")
    expect forum.lists(path) == "dee: {kinds}"
    forum.dismiss("dee")
    expect forum.lists(path) == "olga: {kinds}; sam: {kinds}"
  })
}

test "a ruling can't be left to a steward who is a party, unless they're the owner" {
  with_forum(forum => {
    _ = forum.propose_to_three()
    (author, objector) = each((forum.sam, forum.bo), (forum.bo, forum.sam))
    path = propose(author, ["labs"])
    _ = refer(objector, object_to(objector, path))
    _ = skip(forum.olga, path)
    expect listed(forum.olga) == [path] and listed(forum.sam).is_empty()

    own = propose(forum.olga, ["labs"])
    _ = refer(forum.bo, object_to(forum.bo, own))
    _ = skip(forum.sam, own)
    expect listed(forum.olga) == [path, own] and listed(forum.sam).is_empty()
  })
}

test "members who all skip at once don't leave it on nobody's list" {
  with_forum(forum => {
    path = forum.propose_to_three()
    readers = [forum.bo, forum.cruz, forum.dee]
    replies = race(3, i => skip(readers[i], path))
    expect replies.all(reply => reply.status() == 204)
    expect forum.lists(path) == "bo: readers; cruz: readers; dee: readers"
    _ = unskip(forum.bo, path)
    expect forum.lists(path) == "bo: readers"
  })
}
