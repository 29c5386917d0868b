// Steps for the tests that run the real server on a simulated network, disk and clock. Most scenes
// begin `with_forum`.
import json
import tasks
import time
import server/scenarios { Reply, TestClient, anonymous, as_user, move_clock, wait }
import ./calendar { Calendar }
import ./main
import ./samples { at, nairobi_calendar, office_hours, short_reason, with_holiday }

// ## Setting up

// An empty server with just its owner, just after 09:00 UTC on Monday 2027-03-01.
pub fn with_server(scene: fn()) {
  scenarios.run(main.main, settings: ["OWNER_NAME=olga", "OWNER_PASSWORD=olga password"], scene)
}

pub fn sign_up(name: Str) -> TestClient {
  as_user(name).with_login(anonymous().post("/join", "name={name}&password={name}+password", :form))
}

pub fn log_in(name: Str) -> TestClient {
  as_user(name)
    .with_login(anonymous().post("/login", "name={name}&password={name}+password", :form))
}

// Signs someone up, and gives them a seat in a group.
pub fn seated(steward: TestClient, name: Str, group: Str) -> TestClient {
  member = sign_up(name)
  expect steward.put("/groups/{group}/members/{name}", "").status() == 204
  member
}

pub data Forum {
  olga: TestClient,  // the owner, who is in no group
  sam: TestClient,   // a steward, who is in no group
  ann: TestClient,   // in Nairobi
  bo: TestClient,    // in Nairobi
  cruz: TestClient,  // in Nairobi
  luz: TestClient,   // in Lima
  dee: TestClient,   // who has an account, and no seat
}

// Nairobi follows labs, and is owed two working hours and this many readers. Lima follows billing,
// and is owed two hours and one reader. Both keep office hours. The scene begins at 09:00 in
// Nairobi, which is 06:00 UTC, and Lima starts work eight hours later.
pub fn with_forum(readers: Int = 1, scene: fn(Forum)) {
  with_server(() => {
    move_clock(-3h)
    olga = log_in("olga")
    nairobi = group_json("nairobi", ["labs"], readers: readers, calendar: nairobi_calendar())
    lima = group_json("lima", ["billing"], calendar: office_hours("America/Lima"))
    for group in [nairobi, lima] { expect olga.post("/groups", group).status() == 201 }

    forum = Forum {
      olga,
      sam: sign_up("sam"),
      ann: seated(olga, "ann", "nairobi"),
      bo: seated(olga, "bo", "nairobi"),
      cruz: seated(olga, "cruz", "nairobi"),
      luz: seated(olga, "luz", "lima"),
      dee: sign_up("dee"),
    }

    forum.appoint("sam")
    scene(forum)
  })
}

// ## Time

// Lets time pass with the server running. A plain `wait` takes jumps so long that they'd be
// outages.
pub fn pass(length: Duration) { wait(length, jumps: length / 4m + 1) }

// Reads a day and a time in Nairobi in March 2027, which begins on a Monday.
pub fn march(day: Int, clock: Str) -> Moment { at("2027-03-{day.zero_pad(2)}T{clock}") - 3h }

pub fn pass_until(moment: Moment) { pass(moment - Clock.now()) }

// Whether the field has this time, to the second, since requests and long waits are a moment off.
pub fn shows(reply: Reply, field: Str, moment: Moment) -> Bool {
  time.parse(reply.text_at(field)) is some(shown) and moment - 1s < shown < moment + 1s
}

// ## Groups and stewards

// The body that creates a group.
pub fn group_json(
  name: Str,
  parts: [Str],
  hours: Int = 2,
  readers: Int = 1,
  calendar: Calendar = office_hours("UTC"),
) -> Text {
  json.object()
    .put("name", name)
    .put("calendar", calendar)
    .put("interests", parts)
    .object("terms", json.object().put("working_hours", hours).put("min_readers", readers))
    .finish()
}

// Creates a group that's just like Nairobi, with one member.
pub fn Forum.add_mombasa(self, member: Str) {
  mombasa = group_json("mombasa", ["labs"], calendar: nairobi_calendar())
  expect @olga.post("/groups", mombasa).status() == 201
  @seat("mombasa", member)
}

pub fn Forum.seat(self, group: Str, name: Str) {
  expect @olga.put("/groups/{group}/members/{name}", "").status() == 204
}

pub fn Forum.unseat(self, group: Str, name: Str) {
  expect @olga.delete("/groups/{group}/members/{name}").status() == 204
}

pub fn Forum.appoint(self, name: Str) { expect @olga.put("/stewards/{name}", "").status() == 204 }

pub fn Forum.dismiss(self, name: Str) { expect @olga.delete("/stewards/{name}").status() == 204 }

pub fn put_calendar(member: TestClient, calendar: Calendar, group: Str = "nairobi") -> Reply {
  member.put("/groups/{group}/calendar", json.encode(calendar))
}

// Adds a holiday for Nairobi, from the scene's first day.
pub fn go_away(member: TestClient, last_day: Str) {
  calendar = with_holiday(nairobi_calendar(), "2027-03-01", last_day)
  expect put_calendar(member, calendar).status() == 200
}

pub fn minutes_worked(client: TestClient, group: Str) -> Int {
  client.get("/groups/{group}").int_at("working_minutes_so_far")
}

// ## Proposals

pub fn wording_json(parts: [Str], text: Str = "Doses go in mg.") -> Text {
  var sections = json.object()
  for part in parts { sections = sections.put(part, "Change {part}.") }

  json.object()
    .put("title", "Use metric units")
    .put("text", text)
    .object("parts", sections)
    .finish()
}

// Posts a proposal, and returns its path.
pub fn propose(author: TestClient, parts: [Str]) -> Text {
  "/proposals/{author.post("/proposals", wording_json(parts)).text_at("id")}"
}

// Gives a proposal on labs another text, which restarts every clock.
pub fn rewrite(author: TestClient, proposal: Str, text: Str = "Doses go in g.") -> Reply {
  author.put(proposal, wording_json(["labs"], text))
}

pub fn confirm(reader: TestClient, proposal: Str, version: Int = 1) -> Reply {
  reader.post("{proposal}/readers", json.object().put("version", version).finish())
}

pub fn confirm_at(moment: Moment, reader: TestClient, path: Str, version: Int = 1) {
  pass_until(moment)
  expect confirm(reader, path, version).status() == 204
}

pub fn Forum.status_of(self, proposal: Str) -> Text { @olga.get(proposal).text_at("status") }

pub fn Forum.minutes_counted(self, proposal: Str, group: Str = "nairobi") -> Int {
  @olga.get(proposal).int_at("groups.{group}.minutes_counted")
}

// Lets time pass, and expects the proposal to be adopted at this moment, to within a minute or two.
pub fn Forum.expect_adoption(self, path: Str, moment: Moment) {
  pass_until(moment - 1m)
  expect @status_of(path) == "open"
  pass(3m)
  expect @status_of(path) == "adopted"
}

// ## Objections

pub fn objection_json(reason: Str) -> Text { json.object().put("reason", reason).finish() }

pub fn object_with(objector: TestClient, proposal: Str, reason: Str) -> Reply {
  objector.post("{proposal}/objections", objection_json(reason))
}

// Objects to a proposal, and returns the objection's path.
pub fn object_to(objector: TestClient, proposal: Str) -> Text {
  "{proposal}/objections/{object_with(objector, proposal, short_reason).text_at("id")}"
}

pub fn rule_on(steward: TestClient, objection: Str, decision: Str) -> Reply {
  body = json.object().put("decision", decision).put("reason", "We discussed it.").finish()
  steward.post("{objection}/ruling", body)
}

pub fn reply_to(member: TestClient, objection: Str, text: Str = "We'll send new scales.") -> Reply {
  member.post("{objection}/replies", json.object().put("text", text).finish())
}

pub fn refer(party: TestClient, objection: Str) -> Reply { party.post("{objection}/referral", "") }

// ## Holdups and to-do lists

// Each holdup is written as in "readers nairobi 2 bo,cruz", or as its kind and its objection's
// path.
pub fn Forum.holdups(self, path: Str, from: Str = "") -> List<Text> {
  page = @olga.get("{path}/holdups?from={from}")
  List.filled_by(page.int_at("holdups.size"), i => {
    kind = page.text_at("holdups.{i}.kind")
    if kind is "answer" | "reconsider" | "ruling" {
      return "{kind} {path}/objections/{page.text_at("holdups.{i}.objection")}"
    }

    (group, needed) = (page.text_at("holdups.{i}.group"), page.int_at("holdups.{i}.needed"))
    unread = json.decode<List<Text>>(page.json_at("holdups.{i}.unread")).join(",")
    Text("{kind} {group} {needed} {unread}".trim_end())
  })
}

// Everyone's to-do list, as in "bo: readers,answer; sam: ruling". It may only have this proposal.
pub fn Forum.lists(self, path: Str) -> Text {
  everyone = [
    ("ann", @ann),
    ("bo", @bo),
    ("cruz", @cruz),
    ("dee", @dee),
    ("luz", @luz),
    ("olga", @olga),
    ("sam", @sam),
  ]
  var lines = List<Text>()
  for (name, member) in everyone {
    list = member.get("/todo")
    if list.status() == 403 or list.int_at("items.size") == 0 { continue }
    expect list.int_at("items.size") == 1 and path.ends_with(list.text_at("items.0.proposal.id"))
    lines.push("{name}: {json.decode<List<Text>>(list.json_at("items.0.kinds")).join(",")}")
  }

  lines.join("; ")
}

pub fn skip(member: TestClient, proposal: Str) -> Reply { member.put("{proposal}/skip", "") }

pub fn unskip(member: TestClient, proposal: Str) -> Reply { member.delete("{proposal}/skip") }

// ## Races and errors

// Sends `count` requests at once, and returns their replies. A simulation only tries so many orders
// of a long scene, so this runs one for each request that could be sent first.
pub fn race(count: Int, send: concurrent fn(Int) -> Reply) -> List<Reply> {
  first = each(0..count)
  replies = simulate(only: [], () => tasks.map_index(count, i => send((first + i) % count)))
  List.filled_by(count, i => replies[(i - first).floor_mod(count)])
}

// The status and the code of an error, as in "403 not_a_party".
pub fn refusal(reply: Reply) -> Text { "{reply.status()} {reply.text_at("error")}" }
