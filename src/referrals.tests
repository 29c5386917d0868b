// Asking for a ruling on an objection. Times are Nairobi's.
import server/scenarios { power_loss, start }
import ./scenes { object_to, pass, propose, refer, refusal, reply_to, rule_on, with_forum }

with scenarios

test "either party refers an objection, and only the first referral is kept" {
  with_forum(readers: 2, forum => {
    path = propose(forum.ann, ["labs"])
    objection = object_to(forum.bo, path)
    expect forum.luz.get("{path}/objections").json_at("objections.0.referral") == "null"
    pass(10m)
    (name, party) = each(("ann", forum.ann), ("bo", forum.bo))
    shown = forum.luz.get(path).body
    first = refer(party, objection)
    expect first.status() == 200 and first.text_at("referral.by") == name
    expect first.text_at("referral.at").starts_with("2027-03-01T06:10")

    power_loss()
    start([])
    pass(10m)
    for again in [forum.ann, forum.bo] { expect refer(again, objection).body == first.body }

    expect forum.luz.get("{path}/objections").json_at("objections.0") == first.body
    expect forum.luz.get(path).body == shown
  })
}

test "a referred objection is still answered, withdrawn or ruled on, and keeps its referral" {
  with_forum(readers: 2, forum => {
    objection = object_to(forum.bo, propose(forum.ann, ["labs"]))
    referral = refer(forum.ann, objection).json_at("referral")
    expect reply_to(forum.bo, objection).status() == 201
    ended = match each(0..3) {
      0 => forum.bo.post("{objection}/withdrawal", "")
      1 => rule_on(forum.sam, objection, "overruled")
      else => rule_on(forum.sam, objection, "upheld")
    }

    expect ended.status() == 200 and ended.json_at("referral") == referral
    expect refusal(refer(forum.ann, objection)) == "409 not_standing"
  })
}

test "a referral is refused for the first thing that's wrong" {
  with_forum(readers: 2, forum => {
    (path, other) = (propose(forum.ann, ["labs"]), propose(forum.ann, ["labs"]))
    (upheld, standing) = (object_to(forum.bo, path), object_to(forum.bo, path))
    expect refer(forum.bo, standing).status() == 200
    expect rule_on(forum.sam, upheld, "upheld").status() == 200
    for unknown in [standing.replace(path, "/proposals/x"), standing.replace(path, other)] {
      expect refer(forum.luz, unknown).status() == 404
    }

    for member in [forum.luz, forum.sam, forum.olga] {
      expect refusal(refer(member, upheld)) == "403 not_a_party"
    }

    expect refusal(refer(forum.bo, upheld)) == "409 not_standing"
    expect refusal(refer(forum.bo, standing)) == "409 decided"
  })
}
