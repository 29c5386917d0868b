// Skipping a proposal on one's to-do list. Times are Nairobi's.
import tasks
import server/scenarios { TestClient, kill, start }
import ./scenes {
  Cast, Forum, confirm, go_away, object_to, pass, propose, refer, refusal, reply_to, rule_on,
  sign_up, skip, unskip, with_forum, wording_json,
}

with scenarios

// Olga is the owner and Sam is a steward. Ann, Bo, Cruz and Dee are in Nairobi, which is owed one
// reader. The scene is given the path of a proposal that Ann has just posted.
fn with_proposal(scene: fn(Cast, Str)) {
  with_forum(scene: forum => {
    Forum { olga, sam, ann, bo, cruz, dee, .. } = forum
    forum.seat("nairobi", "dee")
    scene(Cast { olga, sam, ann, bo, cruz, dee }, propose(ann, ["labs"]))
  })
}

// Expects the proposal to be adopted at 11:00, having been seen by just this reader.
fn Cast.expect_adoption(self, path: Str, reader: Str) {
  shown = @olga.get(path)
  expect shown.text_at("status") == "adopted"
  expect shown.text_at("decided_at").starts_with("2027-03-01T08:0")
  expect shown.int_at("seen_by.size") == 1 and shown.text_at("seen_by.0.name") == reader
}

// The paths of the proposals on a member's list.
fn listed(member: TestClient) -> List<Text> {
  list = member.get("/todo")
  List.filled_by(
    list.int_at("items.size"),
    i => "/proposals/{list.text_at("items.{i}.proposal.id")}",
  )
}

test "a skip takes a proposal off just its member's list, until it's taken back" {
  with_proposal((cast, path) => {
    for _ in 0..2 {
      expect skip(cast.bo, path).status() == 204
      expect cast.lists(path) == "cruz: readers; dee: readers"
    }

    expect cast.bo.get("{path}/holdups").json_at("holdups")
      == `[{"kind":"readers","group":"nairobi","needed":1,"unread":["bo","cruz","dee"]}]`
    expect cast.bo.get(path).json_at("seen_by") == "[]"
    inbox = cast.bo.get("/inbox")
    expect inbox.text_at("items.0.silence") == "about_to_count"
    expect inbox.json_at("items.0.has_read") == "false"

    kill()
    start([])
    expect cast.lists(path) == "cruz: readers; dee: readers"
    for _ in 0..2 {
      expect unskip(cast.bo, path).status() == 204
      expect cast.lists(path) == "bo: readers; cruz: readers; dee: readers"
    }
  })
}

test "any new version ends a skip, but saving the same words doesn't" {
  with_proposal((cast, first) => {
    second = propose(cast.ann, ["labs"])
    expect skip(cast.bo, first).status() == 204
    expect listed(cast.bo) == [second]
    cast.change_text(first)
    expect listed(cast.bo) == [first, second]

    expect skip(cast.bo, first).status() == 204
    cast.change_text(first)
    expect listed(cast.bo) == [second]
    expect cast.ann.put(first, wording_json(["labs"]).replace("mg.", "g. ")).status() == 200
    expect listed(cast.bo) == [first, second]
  })
}

test "someone who has skipped a proposal may still confirm it" {
  with_proposal((cast, path) => {
    expect skip(cast.bo, path).status() == 204
    pass(30m)
    expect confirm(cast.bo, path).status() == 204
    expect cast.olga.get(path).json_at("groups.nairobi.readers") == `["bo"]`
    expect cast.lists(path) == ""
    pass(89m)
    expect cast.olga.get(path).text_at("status") == "open"
    pass(3m)
    cast.expect_adoption(path, "bo")
  })
}

test "a steward who has skipped a proposal may still rule, and that doesn't end the skip" {
  with_proposal((cast, path) => {
    _ = confirm(cast.cruz, path)
    objection = object_to(cast.bo, path)
    _ = refer(cast.bo, objection)
    expect cast.lists(path) == "olga: ruling; sam: ruling"
    expect skip(cast.sam, path).status() == 204
    expect cast.lists(path) == "olga: ruling"
    expect cast.sam.get(path).int_at("standing_objections") == 1
    expect rule_on(cast.sam, objection, "overruled").status() == 200

    _ = refer(cast.bo, object_to(cast.bo, path))
    expect cast.lists(path) == "olga: ruling"
  })
}

test "confirming, objecting and losing a seat don't end a skip" {
  with_proposal((cast, path) => {
    cast.unseat("nairobi", "bo")
    expect cast.olga.put("/stewards/bo", "").status() == 204
    expect skip(cast.bo, path).status() == 204
    expect confirm(cast.bo, path).status() == 204  // He has no seat, so he's still unread.
    _ = object_to(cast.bo, path)
    expect cast.olga.delete("/stewards/bo").status() == 204
    cast.seat("nairobi", "bo")
    expect cast.lists(path) == "ann: answer; cruz: readers; dee: readers"
  })
}

test "a proposal can be skipped before it's on one's list" {
  with_proposal((cast, path) => {
    expect skip(cast.sam, path).status() == 204
    for name in ["bo", "cruz", "dee"] { cast.unseat("nairobi", name) }

    expect cast.lists(path) == "olga: members"
    expect unskip(cast.sam, path).status() == 204
    expect cast.lists(path) == "olga: members; sam: members"
  })
}

test "a skip isn't a reading, and is refused once the proposal is decided" {
  with_proposal((cast, path) => {
    expect skip(cast.bo, path).status() == 204
    pass(30m)
    expect confirm(cast.cruz, path).status() == 204
    pass(89m)
    expect cast.olga.get(path).text_at("status") == "open"
    pass(3m)
    cast.expect_adoption(path, "cruz")
    expect refusal(skip(cast.bo, path)) == "409 decided"
    expect refusal(unskip(cast.bo, path)) == "409 decided"
  })
}

test "skips leave the proposal, its holdups, its objections and the inbox as they were" {
  with_proposal((cast, path) => {
    _ = object_to(cast.bo, path)
    pages = [path, "{path}/holdups", "{path}/objections", "/inbox"]
    before = pages.map(page => cast.bo.get(page).body)
    for member in [cast.ann, cast.bo, cast.cruz, cast.dee, cast.olga, cast.sam] {
      expect skip(member, path).status() == 204
    }

    expect pages.map(page => cast.bo.get(page).body) == before
  })
}

test "a skip is refused for a stranger, then for an unknown proposal, then for a decided one" {
  with_proposal((cast, path) => {
    (eve, withdrawn) = (sign_up("eve"), propose(cast.ann, ["labs"]))
    expect cast.ann.post("{withdrawn}/withdrawal", "").status() == 200
    for target in [path, "/proposals/x", withdrawn] {
      expect refusal(skip(eve, target)) == "403 not_a_member"
      expect refusal(unskip(eve, target)) == "403 not_a_member"
    }

    expect skip(cast.bo, "/proposals/x").status() == 404
    expect unskip(cast.bo, "/proposals/x").status() == 404
    expect refusal(skip(cast.bo, withdrawn)) == "409 decided"
    expect refusal(unskip(cast.bo, withdrawn)) == "409 decided"
  })
}

// ## A holdup is always on somebody's list

test "a proposal that every unread member has skipped is on all of their lists" {
  with_proposal((cast, path) => {
    for member in [cast.bo, cast.cruz] { _ = skip(member, path) }

    expect cast.lists(path) == "dee: readers"
    expect skip(cast.dee, path).status() == 204
    expect cast.lists(path) == "bo: readers; cruz: readers; dee: readers"

    // The skips were kept.
    cast.seat("nairobi", "sam")
    expect cast.lists(path) == "sam: readers"
  })
}

test "a skipped proposal returns when the member it was left to has read it, or has gone" {
  with_proposal((cast, path) => {
    _ = cast.olga.put("/groups/nairobi/terms", `{"working_hours":2,"min_readers":2}`)
    for member in [cast.bo, cast.cruz] { _ = skip(member, path) }

    expect cast.lists(path) == "dee: readers"
    if each(true, false) { _ = confirm(cast.dee, path) } else { cast.unseat("nairobi", "dee") }
    expect cast.lists(path) == "bo: readers; cruz: readers"
  })
}

test "a skip doesn't hide a party's turn, though it hides what's left to others" {
  with_proposal((cast, path) => {
    for member in [cast.ann, cast.bo] { _ = skip(member, path) }

    objection = object_to(cast.bo, path)
    expect cast.lists(path) == "ann: answer; cruz: readers; dee: readers"
    _ = reply_to(cast.ann, objection)
    expect cast.lists(path) == "bo: reconsider; cruz: readers; dee: readers"
  })
}

test "what waits on the stewards stays on their lists while every one of them has skipped it" {
  with_proposal((cast, path) => {
    go_away(cast.bo, "9999-12-31")
    _ = refer(cast.bo, object_to(cast.bo, path))
    for name in ["bo", "cruz", "dee"] { cast.unseat("nairobi", name) }

    kinds = "members,calendar,ruling"
    _ = skip(cast.olga, path)
    expect cast.lists(path) == "sam: {kinds}"
    _ = skip(cast.sam, path)
    expect cast.lists(path) == "olga: {kinds}; sam: {kinds}"

    expect cast.olga.put("/stewards/dee", "").status() == 204
    expect cast.lists(path) == "dee: {kinds}"
    expect cast.olga.delete("/stewards/dee").status() == 204
    expect cast.lists(path) == "olga: {kinds}; sam: {kinds}"
  })
}

test "a ruling can't be left to a steward who is a party, unless they're the owner" {
  with_proposal((cast, _) => {
    (author, objector) = each((cast.sam, cast.bo), (cast.bo, cast.sam))
    path = propose(author, ["labs"])
    _ = refer(objector, object_to(objector, path))
    _ = skip(cast.olga, path)
    expect listed(cast.olga) == [path] and listed(cast.sam).is_empty()

    own = propose(cast.olga, ["labs"])
    _ = refer(cast.bo, object_to(cast.bo, own))
    _ = skip(cast.sam, own)
    expect listed(cast.olga) == [path, own] and listed(cast.sam).is_empty()
  })
}

test "members who all skip at once don't leave it on nobody's list" {
  with_proposal((cast, path) => {
    readers = [cast.bo, cast.cruz, cast.dee]
    replies = simulate(only: [], () => tasks.map_index(3, i => skip(readers[i], path)))
    expect replies.all(reply => reply.status() == 204)
    expect cast.lists(path) == "bo: readers; cruz: readers; dee: readers"
    _ = unskip(cast.bo, path)
    expect cast.lists(path) == "bo: readers"
  })
}
