import server/scenarios { TestClient }
import ./scenes {
  confirm, go_away, march, object_to, pass, pass_until, propose, rewrite, shows, with_forum,
}

with scenarios

// The path of each proposal in the inbox, with where the member's silence stands.
fn listed(member: TestClient) -> List<(Text, Text)> {
  inbox = member.get("/inbox")
  List.filled_by(inbox.int_at("items.size"), i => {
    ("/proposals/{inbox.text_at("items.{i}.proposal.id")}", inbox.text_at("items.{i}.silence"))
  })
}

fn paths(member: TestClient) -> List<Text> { listed(member).map(item => item.0) }

test "the inbox begins with what can be adopted soonest, and ends with what's paused" {
  with_forum(forum => {
    paused = propose(forum.ann, ["labs"])
    _ = object_to(forum.luz, paused)
    waits_for_lima = propose(forum.ann, ["labs", "billing"])
    edited = propose(forum.ann, ["labs"])
    soonest = propose(forum.ann, ["labs"])
    pass(30m)
    _ = rewrite(forum.ann, edited)
    _ = confirm(forum.bo, soonest)  // Reading it isn't answering it.

    expect listed(forum.bo) == [
      (soonest, "about_to_count"),
      (edited, "about_to_count"),
      (waits_for_lima, "about_to_count"),
      (paused, "paused"),
    ]
    expect forum.bo.get("/inbox").text_at("items.2.earliest_adoption") == "2027-03-01T16:00:00.000Z"
  })
}

test "the inbox leaves out one's own proposals, other groups' and decided ones" {
  with_forum(forum => {
    (labs, billing) = (propose(forum.ann, ["labs"]), propose(forum.ann, ["billing"]))
    _ = forum.ann.post("{propose(forum.ann, ["labs"])}/withdrawal", "")
    expect paths(forum.ann).is_empty() and paths(forum.olga).is_empty()
    expect paths(forum.bo) == [labs] and paths(forum.luz) == [billing]
  })
}

test "once the hours are over, a proposal stays on top only for those who haven't read it" {
  with_forum(forum => {
    _ = forum.olga.put("/groups/nairobi/terms", `{"working_hours":1,"min_readers":2}`)
    stalled = propose(forum.ann, ["labs"])
    _ = confirm(forum.bo, stalled)
    pass(2h)
    fresh = propose(forum.ann, ["labs"])
    expect listed(forum.cruz) == [(stalled, "about_to_count"), (fresh, "about_to_count")]
    expect listed(forum.bo) == [(fresh, "about_to_count"), (stalled, "counted")]
  })
}

test "of two that can be adopted at the same time, the unread one comes first" {
  with_forum(forum => {
    (first, second) = (propose(forum.ann, ["billing"]), propose(forum.ann, ["billing"]))
    expect paths(forum.luz) == [first, second]
    _ = confirm(forum.luz, first)
    expect paths(forum.luz) == [second, first]
  })
}

test "a proposal stays on top between the end of its hours and its adoption" {
  with_forum(forum => {
    pass_until(march(1, "09:00") + 20s)
    first = propose(forum.ann, ["labs"])
    _ = confirm(forum.bo, first)
    pass_until(march(1, "09:10"))
    second = propose(forum.ann, ["labs"])
    _ = confirm(forum.bo, second)
    pass_until(march(1, "11:00") + 21s)
    forum.seat("nairobi", "bo")
    expect listed(forum.bo) == [(first, "about_to_count"), (second, "about_to_count")]
  })
}

test "a proposal that lacks a reader is at least a working hour from adoption" {
  with_forum(forum => {
    unread = propose(forum.ann, ["labs"])
    pass_until(march(1, "09:30"))
    read = propose(forum.ann, ["labs"])
    _ = confirm(forum.cruz, read)
    pass_until(march(1, "09:45"))
    expect shows(forum.bo.get(unread), "earliest_adoption", march(1, "11:00"))

    pass_until(march(1, "11:20") + 500ms)
    expect listed(forum.bo) == [(read, "about_to_count"), (unread, "about_to_count")]
    inbox = forum.bo.get("/inbox")
    expect shows(inbox, "items.0.earliest_adoption", march(1, "11:30"))
    expect shows(inbox, "items.1.earliest_adoption", march(1, "12:20"))
    expect shows(forum.bo.get(unread), "groups.nairobi.hours_end_at", march(1, "11:20"))

    pass_until(march(1, "16:30") + 500ms)
    expect shows(forum.bo.get(unread), "earliest_adoption", march(2, "09:30"))
    _ = confirm(forum.bo, unread)
    forum.expect_adoption(unread, march(2, "09:30"))
  })
}

test "the last hour that's to come is shown to those who have read it too" {
  with_forum(readers: 2, forum => {
    path = propose(forum.ann, ["labs"])
    _ = confirm(forum.bo, path)
    pass_until(march(1, "11:30") + 500ms)
    expect listed(forum.bo) == [(path, "counted")]
    expect listed(forum.cruz) == [(path, "about_to_count")]
    for member in [forum.bo, forum.cruz] {
      expect shows(member.get("/inbox"), "items.0.earliest_adoption", march(1, "12:30"))
    }

    _ = confirm(forum.cruz, path)
    for member in [forum.bo, forum.cruz] { expect listed(member) == [(path, "about_to_count")] }

    forum.expect_adoption(path, march(1, "12:30"))
  })
}

test "a last hour that would be over two years off leaves no time to show" {
  with_forum(forum => {
    path = propose(forum.ann, ["labs"])
    pass(3h)
    go_away(forum.bo, "9999-12-31")
    shown = forum.bo.get(path)
    expect shown.json_at("earliest_adoption") == "null"
    expect shows(shown, "groups.nairobi.hours_end_at", march(1, "12:00"))
    expect forum.bo.get("/inbox").json_at("items.0.earliest_adoption") == "null"
  })
}
