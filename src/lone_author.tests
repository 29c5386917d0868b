// A group whose only member is the proposal's author. Times are Nairobi's.
import server/scenarios { kill, start }
import ./scenes { Forum, confirm, march, pass_until, propose, shows, with_forum }

with scenarios

// Requests take a moment, so this may be a minute short.
fn Forum.has_counted(self, path: Str, minutes: Int) -> Bool {
  minutes - 1 <= @minutes_counted(path) <= minutes
}

test "a group's hours begin once it has a member besides the author" {
  with_forum(forum => {
    for name in ["bo", "cruz"] { forum.unseat("nairobi", name) }

    path = propose(forum.ann, ["labs"])
    pass_until(march(3, "09:00"))
    expect forum.has_counted(path, 0)
    expect forum.holdups(path) == ["members nairobi 1"]
    expect forum.ann.get("/groups/nairobi").int_at("working_minutes_so_far") is 959 | 960

    for name in ["bo", "cruz"] { forum.seat("nairobi", name) }

    expect confirm(forum.bo, path).status() == 204
    pass_until(march(3, "10:30") + 1s)
    expect forum.status_of(path) == "open" and forum.has_counted(path, 90)
    forum.expect_adoption(path, march(3, "11:00"))
  })
}

test "an author who is left alone stops the clocks of just their own proposals" {
  with_forum(forum => {
    forum.unseat("nairobi", "cruz")
    (own, other) = (propose(forum.ann, ["labs"]), propose(forum.bo, ["labs"]))
    expect confirm(forum.bo, own).status() == 204 and confirm(forum.ann, other).status() == 204
    pass_until(march(1, "09:30"))
    forum.unseat("nairobi", "bo")
    forum.expect_adoption(other, march(1, "11:00"))

    kill()
    start([])
    pass_until(march(1, "13:00"))
    forum.seat("nairobi", "ann")  // This only counts the time up to now.
    expect forum.status_of(own) == "open" and forum.has_counted(own, 30)
    expect shows(forum.olga.get(own), "earliest_adoption", march(1, "14:30"))
    expect forum.holdups(own) == ["members nairobi 0"]
    list = forum.olga.get("/todo")
    expect own.ends_with(list.text_at("items.0.proposal.id"))
    expect list.json_at("items.0.kinds") == `["members"]`

    forum.seat("nairobi", "cruz")
    expect forum.holdups(own).is_empty()
    forum.expect_adoption(own, march(1, "14:30"))
  })
}

test "a last hour stands still while the author is alone" {
  with_forum(forum => {
    path = propose(forum.ann, ["labs"])
    pass_until(march(1, "12:00"))
    expect confirm(forum.bo, path).status() == 204
    pass_until(march(1, "12:20"))
    for name in ["bo", "cruz"] { forum.unseat("nairobi", name) }

    pass_until(march(1, "15:00"))
    expect forum.holdups(path) == ["members nairobi 0"]
    forum.seat("nairobi", "bo")
    forum.expect_adoption(path, march(1, "15:40"))
  })
}

test "an author's being alone in one group doesn't stop her other group's clock" {
  with_forum(forum => {
    forum.add_mombasa("ann")
    path = propose(forum.ann, ["labs"])
    expect confirm(forum.bo, path).status() == 204
    pass_until(march(1, "12:00") + 500ms)
    expect forum.has_counted(path, 180) and forum.minutes_counted(path, "mombasa") == 0
    expect forum.holdups(path) == ["members mombasa 1"]
    inbox = forum.bo.get("/inbox")
    expect inbox.text_at("items.0.silence") == "about_to_count"
    expect inbox.json_at("items.0.has_read") == "true"
    expect shows(inbox, "items.0.earliest_adoption", march(1, "14:00"))

    forum.seat("mombasa", "dee")
    expect confirm(forum.dee, path).status() == 204
    forum.expect_adoption(path, march(1, "14:00"))
  })
}
