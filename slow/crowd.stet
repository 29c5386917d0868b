// Gives every open proposal a crowd of readers in every group, so that the proposals together are
// more than one change may write or one request may copy. README.md says how to run it.
import exec
import json
import web
import ../test/driver {
  author_count, await_terms, call, enter, group_count, long_name, part_count, proposals_per_author,
  start,
}

const reader_count = 100

const always_at_work = `{"zone":"UTC","hours":[{"days":["mon","tue","wed","thu","fri","sat","sun"],"from":"00:00","to":"24:00"}]}`

fn add_group(owner: web.Client, i: Int) {
  group = json.object()
    .put("name", long_name(i))
    .put("calendar", json.decode<json.RawJson>(always_at_work))
    .put("interests", List.filled_by(part_count, long_name))
    .object("terms", json.object().put("working_hours", 1).put("min_readers", reader_count))
  _ = call(owner, "POST", "/groups", group.finish())
}

// Returns their ids.
fn post_proposals(owner: web.Client) -> List<Text> {
  parts = Map.of(List.filled_by(part_count, long_name), name => (name, "Change it."))
  wording = json.object().put("title", "A change").put("text", "").put("parts", parts).finish()
  var ids = List<Text>()
  for i in 0..author_count {
    author = enter("/join", "author{i}")
    _ = call(owner, "PUT", "/groups/{long_name(1)}/members/author{i}")
    for _ in 0..proposals_per_author {
      ids.push(call(author, "POST", "/proposals", wording).at("id").text())
    }
  }

  ids
}

fn main() {
  var server = start()
  owner = enter("/login", "olga")
  for i in 1..group_count { add_group(owner, i) }

  ids = post_proposals(owner)
  var reader = copy owner
  for i in 0..reader_count {
    reader = enter("/join", "reader{i}")
    for group in 1..group_count {
      _ = call(owner, "PUT", "/groups/{long_name(group)}/members/reader{i}")
    }

    for id in ids {
      _ = call(reader, "POST", "/proposals/{id}/readers", `{"version":1}`)
    }
  }

  // The kill comes while most proposals are still in the backlog.
  add_group(owner, 0)
  _ = call(owner, "PUT", "/groups/{long_name(1)}/terms", `{"working_hours":2,"min_readers":1}`)
  _ = exec.stop(server, :kill, 0s)
  server = start()
  for id in ids {
    await_terms(owner, id, long_name(0), 1)
    await_terms(owner, id, long_name(1), 2)
  }

  last = call(reader, "GET", "/inbox").at("items").item(ids.size - 1)
  if not last.at("has_read").bool() { panic("the confirmations are lost") }

  // Only the new group holds anything up, since it has no members.
  waiting = call(owner, "GET", "/todo").at("items").item(ids.size - 1)
  if waiting.at("kinds").json() != `["members"]` { panic("a holdup is missing") }
  _ = call(reader, "GET", "/proposals/{ids[0]}/holdups")
  _ = exec.stop(server, :term, 10s)
}
