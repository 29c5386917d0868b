// What keeps a proposal from adoption, and whom it waits on. Times are Nairobi's.
import json
import server/scenarios { TestClient }
import ./scenes {
  Cast, confirm, group_json, nairobi_calendar, object_to, pass, propose, refusal, seated, sign_up,
  with_cast, wording_json,
}

with scenarios

// Each is written as in "readers nairobi 2 bo,cruz".
fn Cast.holdups(self, path: Str) -> List<Text> {
  page = @olga.get("{path}/holdups")
  List.filled_by(page.int_at("holdups.size"), i => {
    (kind, group) = (page.text_at("holdups.{i}.kind"), page.text_at("holdups.{i}.group"))
    unread = json.decode<List<Text>>(page.json_at("holdups.{i}.unread")).join(",")
    Text("{kind} {group} {page.int_at("holdups.{i}.needed")} {unread}".trim_end())
  })
}

// Posts a proposal, which Bo and Cruz confirm.
fn Cast.read_proposal(self, author: TestClient) -> Text {
  path = propose(author, ["labs"])
  for reader in [@bo, @cruz] { expect confirm(reader, path).status() == 204 }

  path
}

fn Cast.seat(self, group: Str, name: Str) {
  expect @olga.put("/groups/{group}/members/{name}", "").status() == 204
}

fn Cast.unseat(self, group: Str, name: Str) {
  expect @olga.delete("/groups/{group}/members/{name}").status() == 204
}

fn Cast.change_text(self, path: Str) {
  expect @ann.put(path, wording_json(["labs"]).replace("mg", "g")).status() == 200
}

// Adds a holiday for Nairobi, from the scene's first day.
fn go_away(member: TestClient, last_day: Str) {
  calendar = nairobi_calendar
    .replace(`"holidays":[`, `"holidays":[{"first":"2027-03-01","last":"LAST"},`)
    .replace("LAST", last_day)
  expect member.put("/groups/nairobi/calendar", calendar).status() == 200
}

test "a group that's short of readers waits on its unread members" {
  with_cast(cast => {
    path = propose(cast.ann, ["labs"])
    expect cast.dee.get("{path}/holdups").body
      == `{"holdups":[{"kind":"readers","group":"nairobi","needed":2,"unread":["bo","cruz"]}],"next":null}`

    _ = confirm(cast.bo, path)
    expect cast.holdups(path) == ["readers nairobi 1 cruz"]

    _ = confirm(cast.cruz, path)
    expect cast.holdups(path).is_empty()

    cast.change_text(path)
    expect cast.holdups(path) == ["readers nairobi 2 bo,cruz"]
  })
}

test "a group that's short of members waits on the stewards" {
  with_cast(cast => {
    path = propose(cast.ann, ["labs"])
    _ = confirm(cast.bo, path)
    cast.unseat("nairobi", "cruz")
    expect cast.holdups(path) == ["members nairobi 1"]

    cast.unseat("nairobi", "bo")
    cast.seat("nairobi", "dee")
    expect cast.holdups(path) == ["readers nairobi 1 dee"]

    _ = confirm(cast.dee, path)
    expect cast.holdups(path).is_empty()

    pass(30m)
    for name in ["ann", "dee"] { cast.unseat("nairobi", name) }

    expect cast.holdups(path) == ["members nairobi 0"]
  })
}

test "someone who confirmed before they were seated is still unread" {
  with_cast(cast => {
    path = propose(cast.ann, ["labs"])
    _ = confirm(cast.dee, path)
    cast.seat("nairobi", "dee")
    expect cast.holdups(path) == ["readers nairobi 2 bo,cruz,dee"]
  })
}

test "a group that's owed no more time is no holdup, even if it's empty and away" {
  with_cast(cast => {
    path = propose(cast.ann, ["labs", "billing"])
    for reader in [cast.bo, cast.cruz] { _ = confirm(reader, path) }

    pass(2h + 2m)
    go_away(cast.bo, "9999-12-31")
    for name in ["ann", "bo", "cruz"] { cast.unseat("nairobi", name) }

    expect cast.holdups(path) == ["readers lima 1 dee"]
  })
}

test "a calendar is a holdup once the end is over two years off" {
  with_cast(cast => {
    path = cast.read_proposal(cast.ann)
    go_away(cast.bo, "2029-02-26")
    expect cast.holdups(path).is_empty()
    go_away(cast.bo, "2029-03-01")
    expect cast.holdups(path) == ["calendar nairobi 0"]
  })
}

test "a last hour counts as time that's owed once it has begun" {
  with_cast(cast => {
    path = propose(cast.ann, ["labs"])
    _ = confirm(cast.bo, path)
    pass(3h)
    go_away(cast.bo, "9999-12-31")
    expect cast.holdups(path) == ["readers nairobi 1 cruz"]
    _ = confirm(cast.cruz, path)
    expect cast.holdups(path) == ["calendar nairobi 0"]
  })
}

test "groups' holdups come by name and then by kind" {
  with_cast(cast => {
    path = propose(cast.ann, ["labs", "billing"])
    _ = cast.olga.post("/groups", group_json("accra", "labs", readers: 3))
    for name in ["zoe", "abe"] { _ = seated(cast.olga, name, "accra") }

    go_away(cast.bo, "9999-12-31")
    expect cast.holdups(path) == [
      "members accra 3 abe,zoe",
      "readers lima 1 dee",
      "readers nairobi 2 bo,cruz",
      "calendar nairobi 2 bo,cruz",
    ]
    expect cast.dee.get("/proposals/x/holdups").status() == 404
    expect refusal(sign_up("eve").get("{path}/holdups")) == "403 not_a_member"
  })
}
