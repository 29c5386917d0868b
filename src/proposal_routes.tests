import server/scenarios { kill, start }
import ./scenes { pass, propose, seated, with_forum, wording_json }

with scenarios

test "a proposal is reviewed by the groups that follow its parts, in their own hours" {
  with_forum(forum => {
    labs = propose(forum.ann, ["labs"])
    both = propose(forum.ann, ["labs", "billing"])
    pass(31m)
    kill()
    start([])

    expect not forum.bo.get(labs).contains("lima")
    shown = forum.bo.get(both)
    expect shown.text_at("author") == "ann" and shown.text_at("status") == "open"
    expect shown.json_at("wording") == wording_json(["labs", "billing"])
    expect shown.int_at("groups.london.minutes_counted") == 30
    expect shown.int_at("groups.lima.minutes_counted") == 0  // It's 04:30 there.
  })
}

test "a proposal has to name parts that some group follows" {
  with_forum(forum => {
    expect forum.ann.post("/proposals", wording_json([])).status() == 400
    misspelled = forum.ann.post("/proposals", wording_json(["labs", "biling"]))
    expect misspelled.status() == 422 and misspelled.text_at("field") == "parts.biling"
    expect forum.ann.get("/proposals").int_at("proposals.size") == 0
  })
}

test "proposals are listed in pages, newest first" {
  with_forum(forum => {
    (first, second) = (propose(forum.ann, ["labs"]), propose(forum.bo, ["labs"]))
    page = forum.ann.get("/proposals?limit=1")
    expect second.ends_with(page.text_at("proposals.0.id"))
    rest = forum.ann.get("/proposals?limit=1&from={page.text_at("next")}")
    expect first.ends_with(rest.text_at("proposals.0.id")) and rest.json_at("next") == "null"
    expect forum.ann.get("/proposals?status=adopted").int_at("proposals.size") == 0
  })
}

test "an author has at most 25 open proposals, and the forum 500" {
  with_forum(forum => {
    for i in 0..20 {
      author = seated(forum.olga, "author{i}", "london")
      for _ in 0..25 { _ = propose(author, ["labs"]) }

      expect author.post("/proposals", wording_json(["labs"])).contains("25 open proposals")
    }

    expect forum.ann.post("/proposals", wording_json(["labs"])).contains("500 open proposals")
  })
}
