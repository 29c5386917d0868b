import server/scenarios
import ./scenes { with_forum }

with scenarios

test "logging out ends a token, and logging in again gives a new one" {
  with_forum(forum => {
    expect forum.bo.post("/logout", "").status() == 204
    expect forum.bo.get("/inbox").status() == 401
    expect scenes.log_in("bo").get("/inbox").status() == 200
  })
}
