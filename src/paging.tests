// How the lists are split into pages.
import server/scenarios { Reply }
import ./scenes { object_to, propose, reply_to, with_forum }

with scenarios

// How many entries the page has, and whether there's another.
fn extent(page: Reply, list: Str) -> (Int, Bool) {
  (page.int_at("{list}.size"), page.json_at("next") != "null")
}

test "proposals and changes take a limit of 1 to 200, and the other lists ignore one" {
  with_forum(forum => {
    paths = List.filled_by(3, _ => propose(forum.ann, ["labs"]))
    objections = List.filled_by(3, _ => object_to(forum.bo, paths[0]))
    for _ in 0..3 {
      terms = `{"working_hours":2,"min_readers":1}`
      expect forum.olga.put("/groups/nairobi/terms", terms).status() == 200
      expect reply_to(forum.ann, objections[0]).status() == 201
    }

    for (path, list) in [("/proposals", "proposals"), ("/groups/nairobi/changes", "changes")] {
      expect extent(forum.bo.get("{path}?limit=2"), list) == (2, true)
      for limit in [0, 201] {
        refused = forum.bo.get("{path}?limit={limit}")
        expect refused.status() == 400 and refused.text_at("field") == "limit"
      }
    }

    for limit in [2, 0, 201] {
      expect extent(forum.bo.get("{paths[0]}/objections?limit={limit}"), "objections") == (3, false)
      expect extent(forum.bo.get("{paths[0]}/holdups?limit={limit}"), "holdups") == (4, false)
      expect extent(forum.bo.get("{objections[0]}/replies?limit={limit}"), "replies") == (3, false)
    }
  })
}

test "a page has 50 proposals unless more are asked for" {
  with_forum(forum => {
    for author in [forum.ann, forum.bo, forum.cruz] {
      for _ in 0..17 { _ = propose(author, ["labs"]) }
    }

    expect extent(forum.bo.get("/proposals"), "proposals") == (50, true)
    expect extent(forum.bo.get("/proposals?limit=200"), "proposals") == (51, false)
  })
}
