// Tests that find every route by themselves.
import server/access_test { Customer }
import server/request_search
import server/scenarios
import ./scenes { group_json, log_in, sign_up, with_server }

with scenarios

fn set_up_team(name: Str) -> Customer {
  olga = log_in("olga")
  expect olga.post("/groups", group_json(name, "billing")).status() == 201
  Customer { people: [olga, sign_up(name)] }
}

test "no sequence of requests breaks a rule" (seed: request_search.Seed) {
  request_search.run(with_server, seed, set_up_team)
}
