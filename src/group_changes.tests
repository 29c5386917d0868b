// What a group's members may change without a steward, and the record of its changes.
import json
import server/scenarios { Reply, TestClient, kill, move_clock, start, wait }
import ./calendar { Calendar, Holiday, Shift }
import ./samples { february_holiday, holiday, march_holiday, nairobi_calendar, shift, with_holiday }
import ./scenes { confirm, group_json, pass, propose, put_calendar, race, with_forum, wording_json }

with scenarios

fn put_interests(member: TestClient, parts: [Str]) -> Reply {
  member.put("/groups/nairobi/interests", json.object().put("interests", parts).finish())
}

fn needs_steward(reply: Reply, what: Str) -> Bool {
  reply.status() == 403
    and reply.text_at("error") == "needs_steward"
    and reply.text_at("message").contains(what)
}

fn changes(member: TestClient) -> List<Text> {
  page = member.get("/groups/nairobi/changes")
  List.filled_by(page.int_at("changes.size"), i => {
    (what, by) = (page.text_at("changes.{i}.what"), page.text_at("changes.{i}.by"))
    "{what} by {by}, from {page.json_at("changes.{i}.was")} to {page.json_at("changes.{i}.now")}"
  })
}

fn working(hours: [Shift]) -> Calendar { Calendar { ..nairobi_calendar(), hours } }

fn taking_off(holidays: [Holiday]) -> Calendar { Calendar { ..nairobi_calendar(), holidays } }

fn round_the_clock() -> Calendar { working([shift("00:00", "24:00", days: 7)]) }

test "an author can't have her own group's night counted" {
  with_forum(forum => {
    _ = forum.olga.put("/groups/nairobi/terms", `{"working_hours":16,"min_readers":1}`)
    pass(8h + 6m)
    reply = put_calendar(forum.ann, round_the_clock())
    path = propose(forum.ann, ["labs"])
    _ = confirm(forum.bo, path)
    pass(16h + 2m)
    expect forum.status_of(path) == "open"
    expect forum.bo.get(path).int_at("groups.nairobi.minutes_counted") == 8
    expect needs_steward(reply, "hours")
  })
}

test "an author can't keep her proposal out of her own group's inboxes" {
  with_forum(forum => {
    _ = forum.olga.post("/groups", group_json("london", ["labs"]))
    reply = put_interests(forum.ann, [])
    _ = propose(forum.ann, ["labs"])
    expect forum.bo.get("/inbox").int_at("items.size") == 1
    expect needs_steward(reply, "interest")
  })
}

test "a member's calendar is refused whole if any of it needs a steward" {
  later = working([shift("10:00", "18:00")])
  with_saturday = working([shift("09:00", "17:00", days: 6)])
  refused = [
    (round_the_clock(), "hours"),
    (later, "hours"),
    (Calendar { ..nairobi_calendar(), zone: "Africa/Kampala" }, "zone"),
    (taking_off([february_holiday(), holiday("2027-03-10", "2027-03-11")]), "holiday"),
    (with_holiday(with_saturday, "2027-03-05", "2027-03-05"), "hours"),
  ]

  with_forum(forum => {
    was = forum.bo.get("/groups/nairobi").body
    for (calendar, what) in refused {
      expect needs_steward(put_calendar(forum.ann, calendar), what)
    }

    expect forum.bo.get("/groups/nairobi").body == was
    expect forum.bo.get("/groups/nairobi/changes").body == `{"changes":[],"next":null}`
    expect put_calendar(forum.olga, later).json_at("calendar") == json.encode(later)
    expect changes(forum.bo)
      == ["calendar by olga, from {json.encode(nairobi_calendar())} to {json.encode(later)}"]
  })
}

test "a member may rearrange a calendar, drop what's past, and take time off" {
  two_shifts = working([shift("13:00", "17:00"), shift("09:00", "13:00")])
  no_february = taking_off([march_holiday()])
  longer_march =
    taking_off([holiday("2027-03-10", "2027-03-10"), holiday("2027-03-11", "2027-03-15")])
  no_friday = Calendar { ..longer_march, hours: [shift("09:00", "17:00", days: 4)] }

  with_forum(forum => {
    for calendar in [two_shifts, nairobi_calendar(), no_february, longer_march, no_friday] {
      expect put_calendar(forum.ann, calendar).json_at("calendar") == json.encode(calendar)
    }

    expect needs_steward(put_calendar(forum.ann, longer_march), "hours")
  })
}

test "a holiday is past once the group's own day is over" {
  with_forum(forum => {
    monday_off = taking_off([holiday("2027-02-15", "2027-03-01"), march_holiday()])
    expect put_calendar(forum.ann, monday_off).status() == 200
    wait(14h + 59m)
    expect needs_steward(put_calendar(forum.ann, nairobi_calendar()), "holiday")
    wait(2m)  // It's still Monday in UTC.
    expect put_calendar(forum.ann, nairobi_calendar()).status() == 200
  })
}

test "other refusals come before the one that asks for a steward" {
  with_forum(forum => {
    expect put_interests(forum.dee, []).text_at("error") == "not_a_member"
    expect put_interests(forum.luz, []).text_at("error") == "not_in_group"
    expect put_interests(forum.ann, ["Billing"]).status() == 400
    expect forum.ann.put("/groups/nowhere/interests", `{"interests":[]}`).status() == 404
  })
}

test "of two members who each add an interest at once, neither drops the other's" {
  with_forum(forum => {
    (members, added) = ([forum.ann, forum.bo], ["billing", "pharmacy"])
    replies = race(2, i => put_interests(members[i], ["labs", added[i]]))
    (first, second) = (replies[0], replies[1])
    (kept, refused) = if first.status() == 200 { (first, second) } else { (second, first) }
    expect needs_steward(refused, "interest")
    expect forum.cruz.get("/groups/nairobi").json_at("interests") == kept.json_at("interests")
    expect changes(forum.cruz).size == 1
  })
}

test "a group's changes are listed oldest first, for any member, after a restart" {
  with_forum(forum => {
    expect put_interests(forum.ann, ["labs", "billing"]).status() == 200
    expect needs_steward(put_interests(forum.ann, ["billing", "pharmacy"]), "interest")
    pass(10m)
    expect put_interests(forum.olga, ["billing"]).status() == 200
    _ = forum.olga.put("/groups/nairobi/terms", `{"working_hours":3,"min_readers":1}`)
    kill()
    start([])

    expect changes(forum.bo) == [
      `interests by ann, from ["labs"] to ["labs","billing"]`,
      `interests by olga, from ["labs","billing"] to ["billing"]`,
      `terms by olga, from {"working_hours":2,"min_readers":1} to {"working_hours":3,"min_readers":1}`,
    ]
    listed = forum.bo.get("/groups/nairobi/changes")
    expect listed.text_at("changes.0.at").starts_with("2027-03-01T06:00")
    expect listed.text_at("changes.1.at").starts_with("2027-03-01T06:10")

    expect changes(forum.luz) == changes(forum.bo)
    expect forum.bo.get("/groups/lima/changes").json_at("changes") == "[]"
    expect forum.dee.get("/groups/nairobi/changes").status() == 403
    expect forum.bo.get("/groups/nowhere/changes").status() == 404
  })
}

test "a request that changes nothing is recorded, but a repeat of its key isn't" {
  with_forum(forum => {
    for _ in 0..2 {
      expect put_interests(forum.ann.with_header("idempotency-key", "once"), ["labs"]).status()
        == 200
    }

    expect changes(forum.bo) == [`interests by ann, from ["labs"] to ["labs"]`]
  })
}

test "changes come in pages, in the order they were made even if the date is set back" {
  with_forum(forum => {
    for i in 1..=51 {
      _ = put_interests(forum.olga, ["part-{i}"])
      move_clock(-1m)
    }

    first = forum.bo.get("/groups/nairobi/changes")
    expect first.int_at("changes.size") == 50 and first.text_at("changes.49.now.0") == "part-50"
    rest = forum.bo.get("/groups/nairobi/changes?from={first.text_at("next")}")
    expect rest.text_at("changes.0.now.0") == "part-51" and rest.json_at("next") == "null"
    expect forum.bo.get("/groups/nairobi/changes?limit=2").int_at("changes.size") == 2
  })
}

test "a member sends 200 changes in a day, refused or not, apart from their posts" {
  with_forum(forum => {
    path = propose(forum.ann, ["labs"])
    for _ in 0..100 {
      expect put_calendar(forum.ann, nairobi_calendar()).status() == 200
      expect needs_steward(put_interests(forum.ann, []), "interest")
    }

    expect put_calendar(forum.ann, nairobi_calendar()).status() == 429
    expect put_interests(forum.ann, []).status() == 429
    expect forum.bo.get("/groups/nairobi/changes?limit=200").int_at("changes.size") == 100
    expect forum.ann.put(path, wording_json(["labs"])).status() == 200
    expect put_interests(forum.bo, ["labs"]).status() == 200

    wait(23h)
    expect put_interests(forum.ann, ["labs"]).status() == 429
    wait(2h)
    expect put_interests(forum.ann, ["labs"]).status() == 200
  })
}

test "a steward has the same limit, which counts terms too" {
  with_forum(forum => {
    terms = `{"working_hours":3,"min_readers":1}`
    for _ in 0..200 {
      expect forum.olga.put("/groups/nairobi/terms", terms).status() == 200
    }

    expect forum.olga.put("/groups/nairobi/terms", terms).status() == 429
    expect put_interests(forum.olga, []).status() == 429
  })
}
