// Skipping a proposal on one's to-do list. Times are Nairobi's.
import server/scenarios { TestClient }
import ./scenes {
  Cast, Forum, confirm, object_to, pass, propose, refusal, seated, sign_up, skip, unskip,
  with_nairobi,
}

with scenarios

// Olga is the owner and Sam is a steward. Ann, Bo, Cruz and Dee are in Nairobi, which is owed one
// reader. The scene is given the path of a proposal that Ann has just posted.
fn with_proposal(scene: fn(Cast, Str)) {
  with_nairobi(scene: forum => {
    Forum { olga, ann, bo, cruz } = forum
    (sam, dee) = (sign_up("sam"), seated(olga, "dee", "nairobi"))
    expect olga.put("/stewards/sam", "").status() == 204
    scene(Cast { olga, sam, ann, bo, cruz, dee }, propose(ann, ["labs"]))
  })
}

// Expects the proposal to be adopted at 11:00, having been seen by just this reader.
fn Cast.expect_adoption(self, path: Str, reader: Str) {
  shown = @olga.get(path)
  expect shown.text_at("status") == "adopted"
  expect shown.text_at("decided_at").starts_with("2027-03-01T08:0")
  expect shown.int_at("seen_by.size") == 1 and shown.text_at("seen_by.0.name") == reader
}

test "a skip isn't a reading, and is refused once the proposal is decided" {
  with_proposal((cast, path) => {
    expect skip(cast.bo, path).status() == 204
    pass(30m)
    expect confirm(cast.cruz, path).status() == 204
    pass(89m)
    expect cast.olga.get(path).text_at("status") == "open"
    pass(3m)
    cast.expect_adoption(path, "cruz")
    expect refusal(skip(cast.bo, path)) == "409 decided"
    expect refusal(unskip(cast.bo, path)) == "409 decided"
  })
}

test "skips leave the proposal, its holdups, its objections and the inbox as they were" {
  with_proposal((cast, path) => {
    _ = object_to(cast.bo, path)
    pages = [path, "{path}/holdups", "{path}/objections", "/inbox"]
    before = pages.map(page => cast.bo.get(page).body)
    for member in [cast.ann, cast.bo, cast.cruz, cast.dee, cast.olga, cast.sam] {
      expect skip(member, path).status() == 204
    }

    expect pages.map(page => cast.bo.get(page).body) == before
  })
}

test "a skip is refused for a stranger, then for an unknown proposal, then for a decided one" {
  with_proposal((cast, path) => {
    (eve, withdrawn) = (sign_up("eve"), propose(cast.ann, ["labs"]))
    expect cast.ann.post("{withdrawn}/withdrawal", "").status() == 200
    for target in [path, "/proposals/x", withdrawn] {
      expect refusal(skip(eve, target)) == "403 not_a_member"
      expect refusal(unskip(eve, target)) == "403 not_a_member"
    }

    expect skip(cast.bo, "/proposals/x").status() == 404
    expect unskip(cast.bo, "/proposals/x").status() == 404
    expect refusal(skip(cast.bo, withdrawn)) == "409 decided"
    expect refusal(unskip(cast.bo, withdrawn)) == "409 decided"
  })
}
