import server/scenarios
import ./scenes { confirm, object_to, object_with, pass, propose, rule_on, with_forum }

with scenarios

test "an objection pauses every clock, and they go on from there once it's withdrawn" {
  with_forum(forum => {
    path = propose(forum.ann, ["labs"])
    _ = confirm(forum.bo, path)
    pass(1h + 30m)

    // Any member may, even from a group that isn't affected.
    objection = object_to(forum.luz, path)
    pass(3h)
    paused = forum.ann.get(path)
    expect paused.text_at("status") == "open" and paused.int_at("standing_objections") == 1
    expect paused.int_at("groups.nairobi.minutes_counted") == 90

    expect forum.luz.post("{objection}/withdrawal", "").status() == 200
    pass(29m)
    expect forum.status_of(path) == "open"
    pass(2m)
    expect forum.status_of(path) == "adopted"
    expect object_with(forum.luz, path, "Late.").text_at("error") == "decided"
  })
}

test "only the objector withdraws an objection, and each one has to be cleared" {
  with_forum(forum => {
    path = propose(forum.ann, ["labs"])
    pass(3h)
    (first, second) = (object_to(forum.bo, path), object_to(forum.luz, path))
    _ = confirm(forum.bo, path)
    for other in [forum.ann, forum.luz, forum.olga] {
      expect other.post("{first}/withdrawal", "").text_at("error") == "not_author"
    }

    expect forum.bo.post("{first}/withdrawal", "").status() == 200
    expect forum.bo.post("{first}/withdrawal", "").text_at("error") == "not_standing"

    // An objection outlasts its author's seat.
    forum.unseat("lima", "luz")
    pass(70m)
    expect forum.status_of(path) == "open"

    // Bo confirmed during the pause, so all of Nairobi's last hour is still to come.
    expect rule_on(forum.olga, second, "overruled").status() == 200
    pass(59m)
    expect forum.status_of(path) == "open"
    pass(2m)
    expect forum.status_of(path) == "adopted"
  })
}

test "a ruling is recorded with its reason, and can't be replaced" {
  with_forum(forum => {
    path = propose(forum.ann, ["labs"])
    objection = object_to(forum.bo, path)
    expect rule_on(forum.luz, objection, "overruled").status() == 403
    expect forum.olga.post("{objection}/ruling", `{"decision":"overruled","reason":" "}`).status()
      == 400
    expect rule_on(forum.olga, objection, "overruled").status() == 200
    expect rule_on(forum.olga, objection, "upheld").text_at("error") == "not_standing"

    record = forum.luz.get("{path}/objections")
    expect record.text_at("objections.0.by") == "bo"
    expect record.text_at("objections.0.ruling.by") == "olga"
    expect record.text_at("objections.0.ruling.decision") == "overruled"
    expect record.text_at("objections.0.ruling.reason") == "We discussed it."
  })
}

test "a steward doesn't rule on their own proposal or objection" {
  with_forum(forum => {
    to_olga = object_to(forum.bo, propose(forum.olga, ["labs"]))
    by_olga = object_to(forum.olga, propose(forum.ann, ["labs"]))
    expect rule_on(forum.olga, to_olga, "overruled").text_at("error") == "own_case"
    expect rule_on(forum.olga, by_olga, "upheld").text_at("error") == "own_case"
  })
}

test "upholding an objection rejects the proposal" {
  with_forum(forum => {
    path = propose(forum.ann, ["labs"])
    _ = confirm(forum.bo, path)
    (first, second) = (object_to(forum.bo, path), object_to(forum.luz, path))
    expect rule_on(forum.olga, first, "upheld").status() == 200
    expect forum.luz.post("{second}/withdrawal", "").text_at("error") == "decided"
    pass(3h)
    expect forum.status_of(path) == "rejected"
  })
}

test "a member who has used up their objections doesn't stop another from objecting" {
  with_forum(forum => {
    path = propose(forum.ann, ["labs"])
    for _ in 0..100 { _ = object_to(forum.bo, path) }

    expect object_with(forum.bo, path, "No.").status() == 409
    _ = object_to(forum.luz, path)
    next = forum.ann.get("{path}/objections").text_at("next")
    expect forum.ann.get("{path}/objections?from={next}").text_at("objections.0.by") == "luz"
  })
}
