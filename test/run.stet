// Fills the built server to its limits, uses each route there, and kills and restarts it.
//
// It runs in an empty folder, with the program's path in PROGRAM, a free port in PORT, and its
// address in URL.
import exec
import json
import tasks
import unix
import web
import ./driver {
  author_count, await_terms, call, enter, group_count, long_name, part_count, proposals_per_author,
  start,
}

// The calendar that's slowest to forecast has the most shifts and holidays, and the least work.
fn sparse_calendar() -> json.RawJson {
  days = `["mon","tue","wed","thu","fri","sat","sun"]`
  shifts = List.filled_by(50, i => {
    (hour, minute) = ((i / 5).zero_pad(2), i % 5)
    "\{\"days\":{days},\"from\":\"{hour}:{minute}0\",\"to\":\"{hour}:{minute}1\"}"
  })

  holidays = List.filled(200, Text(`{"first":"2020-01-01","last":"2020-01-02"}`))
  json.decode<json.RawJson>(
    "\{\"zone\":\"Europe/Berlin\",\"hours\":[{shifts.join(",")}],\"holidays\":[{holidays.join(",")}]}"
  )
}

fn terms(hours: Int) -> Text {
  json.object().put("working_hours", hours).put("min_readers", 100).finish()
}

fn add_group(owner: web.Client, i: Int) {
  group = json.object()
    .put("name", long_name(i))
    .put("calendar", sparse_calendar())
    .put("interests", List.filled_by(200, long_name))
    .put("terms", json.decode<json.RawJson>(terms(499)))
  _ = call(owner, "POST", "/groups", group.finish())
}

fn wording(letter: Str) -> Text {
  parts = Map.of(List.filled_by(part_count, long_name), name => (name, "Change it."))
  json.object()
    .put("title", "é".repeat(200))
    .put("text", letter.repeat(60_000))
    .put("parts", parts)
    .finish()
}

// Counts a list's entries on all of its pages. Large ones end a page before its limit.
fn count_listed(member: web.Client, path: Url, list: Str) -> Int {
  var count = 0, from = ""
  loop {
    page = call(member, "GET", "{path}?limit=200&from={from}")
    for _ in page.at(list).items() { count += 1 }

    from = page.at("next").opt_text() else return count
  }
}

// Sends a write three times at once under one key, as a client that's retrying may.
fn repeat(member: web.Client, method: Str, path: Url, body: Str, key: Str) -> json.Doc {
  replies = tasks.map_index(3, _ => call(member, method, path, body, [("idempotency-key", key)]))
  if not replies.all(reply => reply.root().json() == replies[0].root().json()) {
    panic("a repeat got another reply")
  }

  replies[0]
}

// Makes all the objections that one member may, refers the last, and sends it a day's replies.
// Returns its path.
fn dispute(objector: web.Client, id: Str) -> Url {
  longest = "🩺".repeat(4_000)
  var objection_id = ""
  for i in 0..100 {
    body = json.object().put("reason", longest).finish()
    objection_id =
      repeat(objector, "POST", "/proposals/{id}/objections", body, "objection-{i}").at("id").text()
  }

  path: Url = "/proposals/{id}/objections/{objection_id}"
  _ = call(objector, "POST", "{path}/referral")
  for i in 0..200 {
    _ = repeat(
      objector,
      "POST",
      "{path}/replies",
      json.object().put("text", longest).finish(),
      "reply-{i}",
    )
  }

  path
}

fn main() {
  var server = start()
  (owner, reader) = (enter("/login", "olga"), enter("/join", "reader"))
  for i in 1..group_count { add_group(owner, i) }

  var author = copy owner, id = ""
  for i in 0..author_count {
    author = enter("/join", "author{i}")
    _ = call(owner, "PUT", "/groups/{long_name(1)}/members/author{i}")
    for _ in 0..proposals_per_author {
      id = call(author, "POST", "/proposals", wording("a")).at("id").text()
      _ = call(owner, "PUT", "/proposals/{id}/skip")
    }
  }

  // Each of the first two rewrites every open proposal, most of them from the backlog.
  add_group(owner, 0)
  _ = call(owner, "PUT", "/groups/{long_name(1)}/terms", terms(500))
  await_terms(owner, id, long_name(0), 499)
  await_terms(owner, id, long_name(1), 500)
  for i in 0..200 {
    _ = repeat(
      author,
      "PUT",
      "/groups/{long_name(1)}/calendar",
      json.encode(sparse_calendar()),
      "calendar-{i}",
    )
  }

  _ = call(owner, "PUT", "/groups/{long_name(1)}/interests", `{"interests":[]}`)
  for i in 0..group_count {
    _ = call(owner, "PUT", "/groups/{long_name(i)}/members/reader")
  }

  _ = repeat(author, "PUT", "/proposals/{id}", wording("b"), "edit")
  _ = call(reader, "POST", "/proposals/{id}/readers", `{"version":2}`)
  _ = call(reader, "GET", "/proposals/{id}")
  _ = call(reader, "GET", "/proposals?limit=200")
  objection = dispute(reader, id)

  _ = exec.stop(server, :kill, 0s)
  server = start()
  inbox = call(reader, "GET", "/inbox")
  last = inbox.at("items").item(author_count * proposals_per_author - 1)
  if last.at("proposal").at("id").text() != id or last.at("silence").text() != "paused" {
    panic("the objection is lost")
  }

  if count_listed(reader, "/groups/{long_name(1)}/changes", "changes") != 202 {
    panic("a change to a group is lost")
  }

  if count_listed(author, "{objection}/replies", "replies") != 200 { panic("a reply is lost") }
  if count_listed(author, "/proposals/{id}/holdups", "holdups") != group_count + 100 {
    panic("a holdup is missing")
  }

  // No group has enough members, so every proposal waits on the owner. She has skipped them, but
  // there's no other steward to leave them to.
  waiting = call(owner, "GET", "/todo").at("items").item(author_count * proposals_per_author - 1)
  if waiting.at("kinds").json() != `["members","ruling"]` { panic("the referral is lost") }

  // Once there is, she only has the one that was edited.
  _ = call(owner, "PUT", "/stewards/reader")
  if count_listed(owner, "/todo", "items") != 1 { panic("a skip is lost") }
  _ = call(owner, "PUT", "/proposals/{id}/skip")
  _ = call(owner, "DELETE", "/proposals/{id}/skip")

  // On Windows, :term is a kill.
  stopped = exec.stop(server, :term, 10s)
  if stopped is not :exited(0) and Process.system() is not :windows {
    panic("the server didn't stop cleanly")
  }
}
