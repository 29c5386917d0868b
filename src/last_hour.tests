// The hour that a group is owed once it has its readers. Times are Nairobi's.
import server/scenarios { kill, start, wait }
import ./scenes {
  Forum, confirm, confirm_at, march, object_to, pass, pass_until, propose, rewrite, shows,
  with_forum,
}

with scenarios

fn expect_hours_end(forum: Forum, path: Str, moment: Moment) {
  shown = forum.olga.get(path)
  expect shows(shown, "groups.nairobi.hours_end_at", moment)
  expect shows(shown, "earliest_adoption", moment)
}

test "the last reader begins the last hour, and nobody adds to it" {
  with_forum(forum => {
    path = propose(forum.ann, ["labs"])
    pass_until(march(2, "10:00") + 500ms)
    expect shows(forum.bo.get(path), "groups.nairobi.hours_end_at", march(2, "10:00"))
    expect shows(forum.bo.get(path), "earliest_adoption", march(2, "11:00"))
    _ = confirm(forum.bo, path)
    expect_hours_end(forum, path, march(2, "11:00"))

    confirm_at(march(2, "10:40"), forum.bo, path)
    confirm_at(march(2, "10:50"), forum.cruz, path)
    forum.expect_adoption(path, march(2, "11:00"))
  })
}

test "the last reader has time to object, which pauses the last hour" {
  with_forum(forum => {
    path = propose(forum.ann, ["labs"])
    confirm_at(march(2, "10:00"), forum.bo, path)
    pass_until(march(2, "10:10"))
    objection = object_to(forum.bo, path)
    pass_until(march(2, "12:00"))
    expect forum.bo.post("{objection}/withdrawal", "").status() == 200
    forum.expect_adoption(path, march(2, "12:50"))
  })
}

test "a last hour runs alongside the ordinary hours, and only while the group is at work" {
  with_forum(forum => {
    paths = List.filled_by(3, _ => propose(forum.ann, ["labs"]))
    confirm_at(march(1, "09:30"), forum.bo, paths[0])
    confirm_at(march(1, "10:30"), forum.bo, paths[1])
    forum.expect_adoption(paths[0], march(1, "11:00"))
    forum.expect_adoption(paths[1], march(1, "11:30"))

    wait(march(5, "16:00") - Clock.now())
    confirm_at(march(5, "16:40"), forum.bo, paths[2])
    expect_hours_end(forum, paths[2], march(8, "09:40"))
    forum.expect_adoption(paths[2], march(8, "09:40"))
  })
}

test "a last hour outlasts a crash, and the outage isn't counted" {
  with_forum(forum => {
    path = propose(forum.ann, ["labs"])
    confirm_at(march(1, "12:00"), forum.bo, path)
    pass(20m + 1s)
    kill()
    wait(2h)
    start([])
    forum.expect_adoption(path, march(1, "15:00"))
  })
}

test "a last hour is urgent in the inbox, and begins again after an edit" {
  with_forum(readers: 2, forum => {
    path = propose(forum.ann, ["labs"])
    confirm_at(march(2, "10:00"), forum.bo, path)
    expect forum.bo.get("/inbox").text_at("items.0.silence") == "counted"
    confirm_at(march(2, "14:00"), forum.cruz, path)
    inbox = forum.bo.get("/inbox")
    expect inbox.text_at("items.0.silence") == "about_to_count"
    expect shows(inbox, "items.0.earliest_adoption", march(2, "15:00"))

    pass_until(march(2, "14:30"))
    expect rewrite(forum.ann, path).status() == 200
    confirm_at(march(2, "14:45"), forum.bo, path, version: 2)
    expect_hours_end(forum, path, march(2, "16:30"))
    confirm_at(march(2, "15:50"), forum.cruz, path, version: 2)
    forum.expect_adoption(path, march(2, "16:50"))
  })
}

const two_readers = `{"working_hours":2,"min_readers":2}`

test "a group that a higher minimum leaves short gets a new last hour" {
  with_forum(forum => {
    path = propose(forum.ann, ["labs"])
    confirm_at(march(1, "10:30"), forum.bo, path)
    pass_until(march(1, "11:15"))
    expect forum.olga.put("/groups/nairobi/terms", two_readers).status() == 200
    expect forum.bo.get("/inbox").text_at("items.0.silence") == "counted"
    confirm_at(march(1, "13:00"), forum.cruz, path)
    forum.expect_adoption(path, march(1, "14:00"))
  })
}

test "a higher minimum that the group already meets leaves its last hour alone" {
  with_forum(forum => {
    path = propose(forum.ann, ["labs"])
    confirm_at(march(1, "10:30"), forum.bo, path)
    confirm_at(march(1, "11:00"), forum.cruz, path)
    expect forum.olga.put("/groups/nairobi/terms", two_readers).status() == 200
    forum.expect_adoption(path, march(1, "11:30"))
  })
}
