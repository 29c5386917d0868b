import json
import server/scenarios { kill, start }
import ./group { Name }
import ./samples { office_hours, wording_of }
import ./scenes {
  confirm, confirm_at, go_away, group_json, march, object_to, pass, pass_until, propose,
  put_calendar, rewrite, rule_on, seated, shows, with_forum, wording_json,
}
import ./wording { Wording }

with scenarios

test "a proposal is reviewed by the groups that follow its parts, in their own hours" {
  with_forum(forum => {
    labs = propose(forum.ann, ["labs"])
    both = propose(forum.ann, ["labs", "billing"])
    pass(31m)
    kill()
    start([])

    expect not forum.bo.get(labs).contains("lima")
    shown = forum.bo.get(both)
    expect shown.text_at("author") == "ann" and shown.text_at("status") == "open"
    expect shown.json_at("wording") == wording_json(["labs", "billing"])
    expect shown.int_at("groups.nairobi.minutes_counted") == 30
    expect shown.int_at("groups.lima.minutes_counted") == 0  // It's 01:30 there.
  })
}

test "a proposal has to name parts that some group follows" {
  with_forum(forum => {
    expect forum.ann.post("/proposals", wording_json([])).status() == 400
    misspelled = forum.ann.post("/proposals", wording_json(["labs", "biling"]))
    expect misspelled.status() == 422 and misspelled.text_at("field") == "parts.biling"
    expect forum.ann.get("/proposals").int_at("proposals.size") == 0
  })
}

test "proposals are listed in pages, newest first" {
  with_forum(forum => {
    (first, second) = (propose(forum.ann, ["labs"]), propose(forum.bo, ["labs"]))
    page = forum.ann.get("/proposals?limit=1")
    expect second.ends_with(page.text_at("proposals.0.id"))
    rest = forum.ann.get("/proposals?limit=1&from={page.text_at("next")}")
    expect first.ends_with(rest.text_at("proposals.0.id")) and rest.json_at("next") == "null"
    expect forum.ann.get("/proposals?status=adopted").int_at("proposals.size") == 0
  })
}

test "proposals are listed by their status" {
  with_forum(forum => {
    paths = List.filled_by(3, _ => propose(forum.ann, ["labs"]))
    expect forum.ann.post("{paths[0]}/withdrawal", "").status() == 200
    expect rule_on(forum.olga, object_to(forum.bo, paths[1]), "upheld").status() == 200
    expect confirm(forum.bo, paths[2]).status() == 204
    pass_until(march(1, "11:05"))
    for i, status in ["withdrawn", "rejected", "adopted"] {
      page = forum.bo.get("/proposals?status={status}")
      expect page.int_at("proposals.size") == 1
      expect paths[i].ends_with(page.text_at("proposals.0.id"))
    }

    expect forum.bo.get("/proposals?status=open").json_at("proposals") == "[]"

    // A bad status is named ahead of a bad limit.
    for query in ["status=paused", "limit=0&status=paused"] {
      refused = forum.bo.get("/proposals?{query}")
      expect refused.status() == 400 and refused.text_at("field") == "status"
    }
  })
}

test "an author has at most 25 open proposals, and the forum 500" {
  with_forum(forum => {
    for i in 0..20 {
      author = seated(forum.olga, "author{i}", "nairobi")
      for _ in 0..25 { _ = propose(author, ["labs"]) }

      expect author.post("/proposals", wording_json(["labs"])).contains("25 open proposals")
    }

    expect forum.ann.post("/proposals", wording_json(["labs"])).contains("500 open proposals")
  })
}

test "withdrawing proposals doesn't let an author post without end" {
  with_forum(forum => {
    for _ in 0..200 {
      expect forum.ann.post("{propose(forum.ann, ["labs"])}/withdrawal", "").status() == 200
    }

    expect forum.ann.post("/proposals", wording_json(["labs"])).status() == 429
  })
}

test "nothing is adopted while one region is asleep, and then it shows who had seen it" {
  with_forum(forum => {
    path = propose(forum.ann, ["labs", "billing"])
    expect confirm(forum.bo, path).status() == 204
    pass(1m)
    expect confirm(forum.luz, path).status() == 204

    pass(9h + 58m)  // Nairobi's hours ended long ago, and Lima's end in a minute.
    expect forum.status_of(path) == "open"
    pass(2m)
    adopted = forum.ann.get(path)
    expect adopted.text_at("status") == "adopted"
    expect adopted.text_at("decided_at").starts_with("2027-03-01T16:0")
    expect adopted.json_at("groups.nairobi.readers") == `["bo"]`
    expect adopted.json_at("groups.lima.readers") == `["luz"]`
    expect adopted.int_at("seen_by.size") == 2 and adopted.text_at("seen_by.1.name") == "luz"

    // The record is final.
    expect confirm(forum.olga, path).text_at("error") == "decided"
    forum.unseat("lima", "luz")
    pass(1h)
    expect forum.ann.get(path).body == adopted.body
  })
}

fn has_seen(shown: scenarios.Reply, place: Int, name: Str, version: Int, moment: Moment) -> Bool {
  shown.text_at("seen_by.{place}.name") == name
    and shown.int_at("seen_by.{place}.version") == version
    and shows(shown, "seen_by.{place}.at", moment)
}

test "`seen_by` has when each member first confirmed the latest version that they've read" {
  with_forum(forum => {
    path = propose(forum.ann, ["labs"])
    for (clock, reader) in [("09:10", forum.bo), ("09:20", forum.cruz), ("09:30", forum.bo)] {
      confirm_at(march(1, clock), reader, path)
    }

    first = forum.ann.get(path)
    expect first.int_at("seen_by.size") == 2
    expect has_seen(first, 0, "bo", 1, march(1, "09:10"))
    expect has_seen(first, 1, "cruz", 1, march(1, "09:20"))

    expect rewrite(forum.ann, path, "Doses go in mg. ").int_at("version") == 2
    confirm_at(march(1, "09:40"), forum.bo, path, version: 2)
    second = forum.ann.get(path)
    expect second.int_at("seen_by.size") == 2
    expect has_seen(second, 0, "cruz", 1, march(1, "09:20"))
    expect has_seen(second, 1, "bo", 2, march(1, "09:40"))
    expect second.json_at("groups.nairobi.readers") == `["bo","cruz"]`
    expect shows(second, "earliest_adoption", march(1, "11:00"))
    for number in [0, 3] {
      expect forum.ann.get("{path}/versions/{number}").status() == 404
    }
  })
}

test "silence isn't consent until enough different members of the group have read it" {
  with_forum(forum => {
    _ = forum.olga.put("/groups/nairobi/terms", `{"working_hours":1,"min_readers":2}`)
    path = propose(forum.ann, ["labs"])
    expect confirm(forum.ann, path).text_at("error") == "own_proposal"
    for reader in [forum.bo, forum.bo, forum.luz, forum.olga] {
      expect confirm(reader, path).status() == 204
    }

    _ = forum.cruz.get(path)
    expect confirm(forum.cruz, path, version: 2).text_at("error") == "wrong_version"
    pass(3h)
    expect forum.status_of(path) == "open"

    expect confirm(forum.cruz, path).status() == 204
    pass(59m)
    expect forum.status_of(path) == "open"
    pass(2m)
    expect forum.status_of(path) == "adopted"
    expect forum.ann.get(path).int_at("seen_by.size") == 4
  })
}

test "a group that takes an interest in an open proposal gets its full hours" {
  with_forum(forum => {
    path = propose(forum.ann, ["labs"])
    _ = confirm(forum.bo, path)
    pass(1h + 30m)
    _ = forum.olga.post(
      "/groups",
      group_json("kampala", ["labs"], calendar: office_hours("Africa/Kampala")),
    )
    _ = confirm(seated(forum.olga, "esi", "kampala"), path)
    pass(1h + 59m)
    expect forum.status_of(path) == "open"
    pass(2m)
    expect forum.status_of(path) == "adopted"
  })
}

test "a new group's hours begin once someone is in it" {
  with_forum(forum => {
    path = propose(forum.ann, ["labs"])
    _ = confirm(forum.bo, path)
    _ = forum.olga.post(
      "/groups",
      group_json("kampala", ["labs"], calendar: office_hours("Africa/Kampala")),
    )
    pass(3h)
    _ = confirm(seated(forum.olga, "esi", "kampala"), path)
    pass(1h + 59m)
    expect forum.status_of(path) == "open"
    pass(2m)
    expect forum.status_of(path) == "adopted"
  })
}

test "a group that takes up another of a proposal's parts starts again" {
  with_forum(forum => {
    path = propose(forum.ann, ["labs", "billing"])
    _ = confirm(forum.bo, path)
    pass(31m)
    _ = forum.bo.put("/groups/nairobi/interests", `{"interests":["labs","pharmacy"]}`)
    expect forum.bo.get(path).int_at("groups.nairobi.minutes_counted") == 31

    _ = forum.bo.put("/groups/nairobi/interests", `{"interests":["labs","pharmacy","billing"]}`)
    expect forum.bo.get(path).int_at("groups.nairobi.minutes_counted") == 0
    expect forum.bo.get(path).json_at("groups.nairobi.readers") == "[]"
  })
}

test "dropping an interest or easing terms doesn't hurry an open proposal" {
  with_forum(forum => {
    path = propose(forum.ann, ["labs", "billing"])
    expect forum.olga.put("/groups/lima/interests", `{"interests":[]}`).status() == 200
    _ = forum.olga.put("/groups/lima/terms", `{"working_hours":1,"min_readers":3}`)
    expect forum.ann.get(path).json_at("groups.lima.terms") == `{"working_hours":2,"min_readers":3}`
  })
}

test "a holiday that's recorded during a review stops the group's clock" {
  with_forum(forum => {
    path = propose(forum.ann, ["labs"])
    _ = confirm(forum.bo, path)
    pass(1h)
    go_away(forum.bo, "2027-03-01")

    pass(23h + 58m)
    expect forum.status_of(path) == "open"
    pass(4m)
    expect forum.status_of(path) == "adopted"
  })
}

fn with_section(take wording: Wording, part: Name, text: Str) -> Wording {
  wording.parts[part] = text
  wording
}

test "an edit restarts the clocks and readers of just the groups that it affects" {
  was = wording_of(["labs", "billing"])
  (wording, restarted): (Wording, List<Text>) = each(
    (with_section(was, "labs", "Drop labs."), ["nairobi"]),
    (with_section(was, "billing", "Drop billing."), ["lima"]),
    (wording_of(["labs"]), ["lima"]),
    (Wording { ..was, text: "Doses go in g." }, ["lima", "nairobi"]),
    (Wording { ..was, title: "Use imperial units" }, ["lima", "nairobi"]),
    (Wording { ..was, text: "Doses go  in mg." }, ["lima", "nairobi"]),
    (Wording { ..was, text: "Doses go in mg. " }, []),
  )
  with_forum(forum => {
    _ = put_calendar(forum.olga, office_hours("Africa/Nairobi"), "lima")
    path = propose(forum.ann, ["labs", "billing"])
    for reader in [forum.bo, forum.luz] { _ = confirm(reader, path) }

    pass(31m)
    expect forum.ann.put(path, json.encode(wording)).status() == 200
    edited = forum.ann.get(path)
    for group in ["lima", "nairobi"] {
      expect edited.int_at("groups.{group}.minutes_counted")
        == if restarted.has(group) { 0 } else { 31 }
      expect edited.int_at("groups.{group}.readers.size")
        == if restarted.has(group) { 0 } else { 1 }
    }

    expect forum.bo.get("{path}/versions/2").json_at("clocks_started") == json.encode(restarted)
    expect forum.bo.get("{path}/versions/1").json_at("wording") == wording_json(["labs", "billing"])
  })
}

test "a last-minute edit has to be read again, and gets the full hours" {
  with_forum(forum => {
    path = propose(forum.ann, ["labs"])
    _ = confirm(forum.bo, path)
    pass(1h + 59m)
    expect rewrite(forum.ann, path).int_at("version") == 2
    expect confirm(forum.bo, path, version: 1).text_at("error") == "wrong_version"
    expect forum.ann.get(path).int_at("seen_by.0.version") == 1
    expect confirm(forum.bo, path, version: 2).status() == 204

    pass(1h + 59m)
    expect forum.status_of(path) == "open"
    pass(2m)
    expect forum.status_of(path) == "adopted"
    expect forum.ann.put(path, wording_json(["labs"])).text_at("error") == "decided"
  })
}

test "an edit that only changes a line's indentation has to be read again" {
  with_forum(forum => {
    was = wording_json(["labs"], text: "if is_safe:\n  log()\n  dispense()")
    path = "/proposals/{forum.ann.post("/proposals", was).text_at("id")}"
    _ = confirm(forum.bo, path)
    pass(1h + 59m)
    expect rewrite(forum.ann, path, "if is_safe:\n  log()\ndispense()").int_at("version") == 2
    pass(2m)
    expect forum.status_of(path) == "open"
    expect forum.bo.get(path).json_at("groups.nairobi.readers") == "[]"
  })
}

test "an edit that adds a part brings in its groups, and clears no objection" {
  with_forum(forum => {
    path = propose(forum.ann, ["labs"])
    pass(31m)
    _ = object_to(forum.bo, path)
    expect forum.ann.put(path, wording_json(["labs", "biling"])).status() == 422
    expect forum.ann.put(path, wording_json(["labs", "billing"])).status() == 200
    edited = forum.ann.get(path)
    expect edited.int_at("groups.lima.since_version") == 2
    expect edited.int_at("groups.nairobi.minutes_counted") == 31
    expect edited.int_at("standing_objections") == 1
  })
}

test "only its author edits or withdraws a proposal" {
  with_forum(forum => {
    path = propose(forum.ann, ["labs"])
    _ = confirm(forum.bo, path)
    for other in [forum.bo, forum.olga] {
      expect other.put(path, wording_json(["billing"])).text_at("error") == "not_author"
      expect other.post("{path}/withdrawal", "").text_at("error") == "not_author"
    }

    expect forum.ann.post("{path}/withdrawal", "").status() == 200
    pass(3h)
    expect forum.status_of(path) == "withdrawn"
  })
}

test "a proposal has at most 100 versions, and the same wording isn't a new one" {
  with_forum(forum => {
    path = propose(forum.ann, ["labs"])
    expect forum.ann.put(path, wording_json(["labs"])).int_at("version") == 1
    for i in 2..=100 {
      expect rewrite(forum.ann, path, "Take {i}.").int_at("version") == i
    }

    expect forum.ann.put(path, wording_json(["labs"])).text_at("error") == "too_many_versions"
  })
}

test "a proposal says when each group's hours will end, unless it's paused" {
  with_forum(forum => {
    _ = forum.olga.put("/groups/nairobi/terms", `{"working_hours":41,"min_readers":1}`)
    path = propose(forum.ann, ["labs", "billing"])
    pass(1h)
    shown = forum.bo.get(path)
    expect shown.text_at("groups.lima.hours_end_at") == "2027-03-01T16:00:00.000Z"
    expect shown.text_at("groups.nairobi.hours_end_at").starts_with("2027-03-08T07:00")
    expect shown.text_at("earliest_adoption") == shown.text_at("groups.nairobi.hours_end_at")

    _ = object_to(forum.bo, path)
    expect forum.bo.get(path).json_at("earliest_adoption") == "null"
  })
}
