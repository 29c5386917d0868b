// What a group's members may change without a steward.
import json
import server/scenarios { Reply, TestClient }
import ./scenes { confirm, group_json, nairobi_calendar, pass, propose, with_nairobi }

with scenarios

fn set_calendar(member: TestClient, calendar: Str) -> Reply {
  member.put("/groups/nairobi/calendar", calendar)
}

fn set_interests(member: TestClient, parts: [Str]) -> Reply {
  member.put("/groups/nairobi/interests", json.object().put("interests", parts).finish())
}

fn needs_steward(reply: Reply, what: Str) -> Bool {
  reply.status() == 403
    and reply.text_at("error") == "needs_steward"
    and reply.text_at("message").contains(what)
}

fn round_the_clock() -> Text {
  nairobi_calendar.replace(
    `"fri"],"from":"09:00","to":"17:00"`,
    `"fri","sat","sun"],"from":"00:00","to":"24:00"`,
  )
}

test "an author can't have her own group's night counted" {
  with_nairobi(forum => {
    _ = forum.olga.put("/groups/nairobi/terms", `{"working_hours":16,"min_readers":1}`)
    pass(8h + 6m)
    reply = set_calendar(forum.ann, round_the_clock())
    path = propose(forum.ann, ["labs"])
    _ = confirm(forum.bo, path)
    pass(16h + 2m)
    expect forum.status_of(path) == "open"
    expect forum.bo.get(path).int_at("groups.nairobi.minutes_counted") == 8
    expect needs_steward(reply, "hours")
  })
}

test "an author can't keep her proposal out of her own group's inboxes" {
  with_nairobi(forum => {
    _ = forum.olga.post("/groups", group_json("london", "labs"))
    reply = set_interests(forum.ann, [])
    _ = propose(forum.ann, ["labs"])
    expect forum.bo.get("/inbox").int_at("items.size") == 1
    expect needs_steward(reply, "interest")
  })
}
