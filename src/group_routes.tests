import json
import server/scenarios { anonymous, kill, start }
import ./samples { nairobi_calendar, office_hours }
import ./scenes {
  group_json, log_in, minutes_worked, pass, put_calendar, seated, sign_up, with_server,
}

with scenarios

test "only a steward creates a group, and its name stays taken after a crash" {
  with_server(() => {
    (olga, body) = (log_in("olga"), group_json("nairobi", ["billing"]))
    expect anonymous().post("/groups", body).status() == 401
    expect sign_up("ann").post("/groups", body).status() == 403
    expect olga.post("/groups", body).status() == 201

    kill()
    start([])
    expect olga.post("/groups", body).text_at("error") == "taken"
  })
}

test "a group needs plain names, some hours and a reader" {
  with_server(() => {
    olga = log_in("olga")
    expect olga.post("/groups", group_json("Nairobi", ["billing"])).status() == 400
    expect olga.post("/groups", group_json("nairobi", ["Billing"])).status() == 400
    expect olga.post("/groups", group_json("nairobi", ["billing"], hours: 0)).status() == 400
    expect olga.post("/groups", group_json("nairobi", ["billing"], readers: 0)).status() == 400
  })
}

test "the forum has at most 50 groups" {
  with_server(() => {
    olga = log_in("olga")
    for i in 0..50 {
      expect olga.post("/groups", group_json("g{i}", ["labs"])).status() == 201
    }

    expect olga.post("/groups", group_json("more", ["labs"])).text_at("error") == "too_many_groups"
  })
}

test "an account can use the forum only while it has a seat" {
  with_server(() => {
    (olga, ann) = (log_in("olga"), sign_up("ann"))
    _ = olga.post("/groups", group_json("nairobi", ["billing"]))
    expect ann.get("/groups").text_at("error") == "not_a_member"
    expect ann.put("/groups/nairobi/members/ann", "").status() == 403
    expect olga.put("/groups/nairobi/members/nobody", "").status() == 404
    expect olga.put("/groups/nowhere/members/ann", "").status() == 404

    expect olga.put("/groups/nairobi/members/ann", "").status() == 204
    expect ann.get("/groups").json_at("groups") == `["nairobi"]`
    expect ann.get("/groups/nairobi").json_at("members") == `["ann"]`

    expect olga.delete("/groups/nairobi/members/ann").status() == 204
    expect ann.get("/groups/nairobi").status() == 403
  })
}

fn join_as(name: Str) -> scenarios.Reply {
  anonymous()
    .post("/join", json.object().put("name", name).put("password", "my own words").finish())
}

test "an email address isn't taken as a name, since no steward could seat it" {
  with_server(() => { expect join_as("ann@clinic.example").status() == 400 })
}

test "whoever can join can be seated and unseated" {
  with_server(() => {
    olga = log_in("olga")
    _ = olga.post("/groups", group_json("nairobi", ["billing"]))
    var marks: List<Text> = ["é", "李", "%41", "@b.example"]
    for byte in 32..127 { marks.push("{Char(u8(byte))}") }

    var joined = 0
    for name in marks.flat_map(mark => ["{mark}a", "b{mark}c", "d{mark}"]) {
      if join_as(name).status() >= 400 { continue }
      joined += 1
      seat = "/groups/nairobi/members/{name.percent_encode()}"
      expect olga.put(seat, "").status() == 204 and olga.delete(seat).status() == 204
    }

    expect joined > 100
  })
}

test "a group records its own interests, and a steward sets its terms" {
  with_server(() => {
    olga = log_in("olga")
    for name in ["nairobi", "lima"] { _ = olga.post("/groups", group_json(name, ["billing"])) }

    (ann, luz) = (seated(olga, "ann", "nairobi"), seated(olga, "luz", "lima"))
    interests = `{"interests":["billing","labs"]}`
    expect luz.put("/groups/nairobi/interests", interests).text_at("error") == "not_in_group"
    expect ann.put("/groups/nairobi/interests", interests).json_at("interests")
      == `["billing","labs"]`

    terms = `{"working_hours":1,"min_readers":3}`
    expect ann.put("/groups/nairobi/terms", terms).status() == 403
    expect olga.put("/groups/nairobi/terms", terms).json_at("terms") == terms
  })
}

test "only the owner appoints and dismisses stewards" {
  with_server(() => {
    (olga, sam, _) = (log_in("olga"), sign_up("sam"), sign_up("ann"))
    expect olga.put("/stewards/sam", "").status() == 204
    expect sam.post("/groups", group_json("lima", ["labs"])).status() == 201
    expect sam.put("/stewards/ann", "").text_at("error") == "not_owner"
    expect olga.delete("/stewards/olga").status() == 403

    expect olga.delete("/stewards/sam").status() == 204
    expect sam.post("/groups", group_json("oslo", ["labs"])).status() == 403
  })
}

test "a group records its own working hours" {
  with_server(() => {
    olga = log_in("olga")
    created = olga.post("/groups", group_json("nairobi", ["billing"], calendar: nairobi_calendar()))
    expect created.json_at("calendar") == json.encode(nairobi_calendar())
    _ = olga.post("/groups", group_json("lima", ["billing"]))
    (ann, luz) = (seated(olga, "ann", "nairobi"), seated(olga, "luz", "lima"))
    calendar = `{"zone":"Africa/Nairobi","hours":[{"days":["mon","tue","wed","thu","fri"],"from":"09:00","to":"16:00"}],"holidays":[{"first":"2027-02-15","last":"2027-02-16"},{"first":"2027-03-10","last":"2027-03-12"}]}`
    no_such_zone = `{"zone":"Africa/X","hours":[{"days":["mon"],"from":"09:00","to":"16:00"}]}`
    expect luz.put("/groups/nairobi/calendar", calendar).status() == 403
    expect ann.put("/groups/nairobi/calendar", no_such_zone).status() == 400
    expect ann.put("/groups/nairobi/calendar", calendar).status() == 200
    expect luz.get("/groups/nairobi").json_at("calendar") == calendar
  })
}

test "a new calendar applies from when it's recorded" {
  with_server(() => {
    olga = log_in("olga")
    _ = olga.post("/groups", group_json("lima", ["labs"], calendar: office_hours("America/Lima")))
    _ = seated(olga, "luz", "lima")
    pass(1h)
    _ = put_calendar(olga, office_hours("UTC"), "lima")
    expect minutes_worked(olga, "lima") == 0
    pass(31m)
    expect minutes_worked(olga, "lima") == 30
  })
}
