// Asking for a ruling on an objection. Times are Nairobi's.
import server/scenarios { power_loss, start }
import ./scenes { object_to, pass, propose, refer, refusal, reply_to, rule_on, with_cast }

with scenarios

test "either party refers an objection, and only the first referral is kept" {
  with_cast(cast => {
    path = propose(cast.ann, ["labs"])
    objection = object_to(cast.bo, path)
    expect cast.dee.get("{path}/objections").json_at("objections.0.referral") == "null"
    pass(10m)
    (name, party) = each(("ann", cast.ann), ("bo", cast.bo))
    shown = cast.dee.get(path).body
    first = refer(party, objection)
    expect first.status() == 200 and first.text_at("referral.by") == name
    expect first.text_at("referral.at").starts_with("2027-03-01T06:10")

    power_loss()
    start([])
    pass(10m)
    for again in [cast.ann, cast.bo] { expect refer(again, objection).body == first.body }

    expect cast.dee.get("{path}/objections").json_at("objections.0") == first.body
    expect cast.dee.get(path).body == shown
  })
}

test "a referred objection is still answered, withdrawn or ruled on, and keeps its referral" {
  with_cast(cast => {
    objection = object_to(cast.bo, propose(cast.ann, ["labs"]))
    referral = refer(cast.ann, objection).json_at("referral")
    expect reply_to(cast.bo, objection).status() == 201
    ended = match each(0..3) {
      0 => cast.bo.post("{objection}/withdrawal", "")
      1 => rule_on(cast.sam, objection, "overruled")
      else => rule_on(cast.sam, objection, "upheld")
    }

    expect ended.status() == 200 and ended.json_at("referral") == referral
    expect refusal(refer(cast.ann, objection)) == "409 not_standing"
  })
}

test "a referral is refused for the first thing that's wrong" {
  with_cast(cast => {
    (path, other) = (propose(cast.ann, ["labs"]), propose(cast.ann, ["labs"]))
    (upheld, standing) = (object_to(cast.bo, path), object_to(cast.bo, path))
    expect refer(cast.bo, standing).status() == 200
    expect rule_on(cast.sam, upheld, "upheld").status() == 200
    for unknown in [standing.replace(path, "/proposals/x"), standing.replace(path, other)] {
      expect refer(cast.dee, unknown).status() == 404
    }

    for member in [cast.dee, cast.sam, cast.olga] {
      expect refusal(refer(member, upheld)) == "403 not_a_party"
    }

    expect refusal(refer(cast.bo, upheld)) == "409 not_standing"
    expect refusal(refer(cast.bo, standing)) == "409 decided"
  })
}
