// Steps for the tests that run the real server on a simulated network, disk and clock. Each scene
// begins just after 09:00 UTC on Monday 2027-03-01.
import json
import server/scenarios { TestClient, anonymous, as_user, wait }
import ./main
import ./samples { office_hours }

pub fn with_server(scene: fn()) {
  scenarios.run(main.main, settings: ["OWNER_NAME=olga", "OWNER_PASSWORD=olga password"], scene)
}

pub fn sign_up(name: Str) -> TestClient {
  as_user(name).with_login(anonymous().post("/join", "name={name}&password={name}+password", :form))
}

pub fn log_in(name: Str) -> TestClient {
  as_user(name)
    .with_login(anonymous().post("/login", "name={name}&password={name}+password", :form))
}

// The body that creates a group which follows one part, and keeps office hours.
pub fn group_json(
  name: Str,
  part: Str,
  hours: Int = 2,
  readers: Int = 1,
  zone: Str = "UTC",
) -> Text {
  json.object()
    .put("name", name)
    .put("calendar", office_hours(zone))
    .put("interests", [part])
    .object("terms", json.object().put("working_hours", hours).put("min_readers", readers))
    .finish()
}

// Signs someone up, and gives them a seat in a group.
pub fn seated(steward: TestClient, name: Str, group: Str) -> TestClient {
  member = sign_up(name)
  expect steward.put("/groups/{group}/members/{name}", "").status() == 204
  member
}

// Lets time pass with the server running. A plain `wait` takes jumps so long that they'd be
// outages.
pub fn pass(time: Duration) { wait(time, jumps: time / 4m + 1) }
