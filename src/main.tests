// Tests that find every route by themselves. If one can't make a route work, send that route a
// request in the set-up.
import server/access_test { Customer }
import server/request_search
import server/scenarios
import ./samples { office_hours }
import ./scenes {
  confirm, group_json, log_in, object_to, propose, put_calendar, refer, reply_to, rule_on, seated,
  sign_up, skip, unskip, with_server, wording_json,
}

with scenarios

// Sets up a group with a member, and an account that has no seat.
fn set_up_team(name: Str) -> Customer {
  olga = log_in("olga")
  expect olga.post("/groups", group_json(name, ["billing", "labs"])).status() == 201
  (member, outsider) = (seated(olga, name, name), sign_up("{name}-outsider"))
  expect put_calendar(member, office_hours("UTC"), name).status() == 200
  expect olga.put("/stewards/{name}-outsider", "").status() == 204
  expect olga.delete("/stewards/{name}-outsider").status() == 204
  _ = seated(olga, "{name}-leaver", name)
  expect olga.delete("/groups/{name}/members/{name}-leaver").status() == 204
  path = propose(olga, ["billing"])
  expect skip(member, path).status() == 204
  expect unskip(member, path).status() == 204
  expect confirm(member, path).status() == 204
  expect member.post("{object_to(member, path)}/withdrawal", "").status() == 200
  own = propose(member, ["billing", "labs"])
  expect rule_on(olga, object_to(member, own), "overruled").status() == 200
  standing = object_to(member, own)
  expect reply_to(member, standing).status() == 201
  expect refer(member, standing).status() == 200
  expect member.put(own, wording_json(["billing", "labs"], text: "Doses go in g.")).status() == 200
  expect member.get("{own}/versions/1").status() == 200
  expect member.post("{propose(member, ["billing"])}/withdrawal", "").status() == 200

  Customer {
    people: [member, outsider],
    staff: [olga],
    staff_only: [
      "POST /groups", "/groups/:group/terms", "/groups/:group/members/*", "/stewards/*",
      "/proposals/:id/objections/:objection_id/ruling",
    ],
    refused: [(outsider, "/* except /join /login /logout /healthz")],
  }
}

// Members share everything, so this tests the roles.
test "each route refuses those who may not use it" {
  set_time_limit(5m)
  access_test.run(with_server, set_up_team, [:shared("/*")])
}

test "no sequence of requests breaks a rule" (seed: request_search.Seed) {
  set_time_limit(120s)
  request_search.run(with_server, seed, set_up_team)
}
