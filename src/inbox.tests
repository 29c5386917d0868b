import server/scenarios { TestClient }
import ./scenes {
  confirm, march, object_to, pass, pass_until, propose, seated, with_forum, with_nairobi,
  wording_json,
}

with scenarios

// The path of each proposal in the inbox, with where the member's silence stands.
fn listed(member: TestClient) -> List<(Text, Text)> {
  inbox = member.get("/inbox")
  List.filled_by(inbox.int_at("items.size"), i => {
    ("/proposals/{inbox.text_at("items.{i}.proposal.id")}", inbox.text_at("items.{i}.silence"))
  })
}

fn paths(member: TestClient) -> List<Text> { listed(member).map(item => item.0) }

test "the inbox begins with what can be adopted soonest, and ends with what's paused" {
  with_forum(forum => {
    paused = propose(forum.ann, ["labs"])
    _ = object_to(forum.cruz, paused)
    waits_for_lima = propose(forum.ann, ["labs", "billing"])
    edited = propose(forum.ann, ["labs"])
    soonest = propose(forum.ann, ["labs"])
    pass(30m)
    _ = forum.ann.put(edited, wording_json(["labs"]).replace("mg", "g"))
    _ = confirm(forum.bo, soonest)  // Reading it isn't answering it.

    expect listed(forum.bo) == [
      (soonest, "about_to_count"),
      (edited, "about_to_count"),
      (waits_for_lima, "about_to_count"),
      (paused, "paused"),
    ]
    expect forum.bo.get("/inbox").text_at("items.2.earliest_adoption") == "2027-03-01T16:00:00.000Z"
  })
}

test "the inbox leaves out one's own proposals, other groups' and decided ones" {
  with_forum(forum => {
    (labs, billing) = (propose(forum.ann, ["labs"]), propose(forum.ann, ["billing"]))
    _ = forum.ann.post("{propose(forum.ann, ["labs"])}/withdrawal", "")
    expect paths(forum.ann).is_empty() and paths(forum.olga).is_empty()
    expect paths(forum.bo) == [labs] and paths(forum.cruz) == [billing]
  })
}

test "once the hours are over, a proposal stays on top only for those who haven't read it" {
  with_forum(forum => {
    _ = forum.olga.put("/groups/london/terms", `{"working_hours":1,"min_readers":2}`)
    dee = seated(forum.olga, "dee", "london")
    stalled = propose(forum.ann, ["labs"])
    _ = confirm(forum.bo, stalled)
    pass(2h)
    fresh = propose(forum.ann, ["labs"])
    expect listed(dee) == [(stalled, "about_to_count"), (fresh, "about_to_count")]
    expect listed(forum.bo) == [(fresh, "about_to_count"), (stalled, "counted")]
  })
}

test "of two that can be adopted at the same time, the unread one comes first" {
  with_forum(forum => {
    (first, second) = (propose(forum.ann, ["billing"]), propose(forum.ann, ["billing"]))
    expect paths(forum.cruz) == [first, second]
    _ = confirm(forum.cruz, first)
    expect paths(forum.cruz) == [second, first]
  })
}

test "a proposal stays on top between the end of its hours and its adoption" {
  with_nairobi(forum => {
    pass_until(march(1, "09:00") + 20s)
    first = propose(forum.ann, ["labs"])
    _ = confirm(forum.bo, first)
    pass_until(march(1, "09:10"))
    second = propose(forum.ann, ["labs"])
    _ = confirm(forum.bo, second)
    pass_until(march(1, "11:00") + 21s)
    expect forum.olga.put("/groups/nairobi/members/bo", "").status() == 204
    expect listed(forum.bo) == [(first, "about_to_count"), (second, "about_to_count")]
  })
}
