import server/scenarios { anonymous, kill, start }
import ./scenes { group_json, log_in, sign_up, with_server }

with scenarios

test "only a steward creates a group, and its name stays taken after a crash" {
  with_server(() => {
    (olga, body) = (log_in("olga"), group_json("nairobi", "billing"))
    expect anonymous().post("/groups", body).status() == 401
    expect sign_up("ann").post("/groups", body).status() == 403
    expect olga.post("/groups", body).status() == 201

    kill()
    start([])
    expect olga.post("/groups", body).text_at("error") == "taken"
  })
}

test "a group needs plain names, some hours and a reader" {
  with_server(() => {
    olga = log_in("olga")
    expect olga.post("/groups", group_json("Nairobi", "billing")).status() == 400
    expect olga.post("/groups", group_json("nairobi", "Billing")).status() == 400
    expect olga.post("/groups", group_json("nairobi", "billing", hours: 0)).status() == 400
    expect olga.post("/groups", group_json("nairobi", "billing", readers: 0)).status() == 400
  })
}

test "the forum has at most 100 groups" {
  with_server(() => {
    olga = log_in("olga")
    for i in 0..100 {
      expect olga.post("/groups", group_json("g{i}", "labs")).status() == 201
    }

    expect olga.post("/groups", group_json("more", "labs")).text_at("error") == "too_many_groups"
  })
}
