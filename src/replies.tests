// Replies to objections. Times are Nairobi's.
import server/scenarios { TestClient, move_clock, power_loss, start, wait }
import ./scenes { object_to, pass, propose, refusal, reply_to, rule_on, sign_up, with_cast }

with scenarios

fn replies(member: TestClient, objection: Str) -> List<Text> {
  page = member.get("{objection}/replies")
  List.filled_by(page.int_at("replies.size"), i => {
    "{page.text_at("replies.{i}.by")}: {page.text_at("replies.{i}.text")}"
  })
}

test "the parties and stewards reply, and any member reads what they said" {
  with_cast(cast => {
    path = propose(cast.ann, ["labs"])
    (objection, other) = (object_to(cast.bo, path), object_to(cast.cruz, path))
    pass(10m)
    first = reply_to(cast.ann, objection, " Why? ")
    expect first.status() == 201 and first.text_at("at").starts_with("2027-03-01T06:10")
    expect first.body == "\{\"by\":\"ann\",\"at\":{first.json_at("at")},\"text\":\" Why? \"}"
    expect reply_to(cast.sam, objection, "Go on.").status() == 201
    expect reply_to(cast.bo, objection, "Cost.").status() == 201
    expect refusal(reply_to(each(cast.cruz, cast.dee), objection)) == "403 not_a_party"

    power_loss()
    start([])
    expect replies(cast.dee, objection) == ["ann:  Why? ", "sam: Go on.", "bo: Cost."]
    expect cast.dee.get("{objection}/replies").json_at("replies.0") == first.body
    expect cast.dee.get("{other}/replies").body == `{"replies":[],"next":null}`
    expect refusal(sign_up("eve").get("{objection}/replies")) == "403 not_a_member"
  })
}

test "a reply clears no objection, moves no clock and confirms no reading" {
  with_cast(cast => {
    path = propose(cast.ann, ["labs"])
    pass(30m)
    objection = object_to(cast.bo, path)
    (shown, listed) = (cast.dee.get(path).body, cast.dee.get("{path}/objections").body)
    for member in [cast.ann, cast.sam, cast.bo] {
      expect reply_to(member, objection).status() == 201
      pass(5m)
      expect cast.dee.get(path).body == shown and cast.dee.get("{path}/objections").body == listed
    }
  })
}

test "a reply's text is limited as a reason is" {
  with_cast(cast => {
    objection = object_to(cast.bo, propose(cast.ann, ["labs"]))
    for text in [Text(""), " \n", "é".repeat(4_001)] {
      expect reply_to(cast.ann, objection, text).status() == 400
    }

    expect reply_to(cast.ann, objection, "é".repeat(4_000)).status() == 201
  })
}

test "a reply is refused for the first thing that's wrong" {
  with_cast(cast => {
    (path, other) = (propose(cast.ann, ["labs"]), propose(cast.ann, ["labs"]))
    (upheld, standing) = (object_to(cast.bo, path), object_to(cast.bo, path))
    expect rule_on(cast.sam, upheld, "upheld").status() == 200
    for unknown in [standing.replace(path, "/proposals/x"), standing.replace(path, other)] {
      expect reply_to(cast.dee, unknown).status() == 404
      expect cast.dee.get("{unknown}/replies").status() == 404
    }

    expect refusal(reply_to(cast.dee, upheld)) == "403 not_a_party"
    expect refusal(reply_to(cast.bo, upheld)) == "409 not_standing"
    expect refusal(reply_to(cast.bo, standing)) == "409 decided"

    expect cast.olga.delete("/groups/nairobi/members/bo").status() == 204
    expect refusal(reply_to(cast.bo, standing)) == "403 not_a_member"
  })
}

test "replies come in pages, in the order they were made even if the date is set back" {
  with_cast(cast => {
    objection = object_to(cast.bo, propose(cast.ann, ["labs"]))
    for i in 1..=101 {
      _ = reply_to(cast.ann, objection, "{i}")
      move_clock(-1s)
    }

    expect replies(cast.dee, objection) == List.filled_by(100, i => "ann: {i + 1}")
    next = cast.dee.get("{objection}/replies").text_at("next")
    rest = cast.dee.get("{objection}/replies?from={next}")
    expect rest.text_at("replies.0.text") == "101" and rest.json_at("next") == "null"
  })
}

test "a member sends 200 replies in a day, refused or not, apart from their posts" {
  with_cast(cast => {
    own = object_to(cast.bo, propose(cast.ann, ["labs"]))
    others = object_to(cast.bo, propose(cast.cruz, ["labs"]))
    for _ in 0..100 {
      expect reply_to(cast.ann, own).status() == 201
      expect reply_to(cast.ann, others).status() == 403
    }

    refused = reply_to(cast.ann, own)
    expect refused.status() == 429 and refused.header("retry-after").to_int() is not none
    expect cast.dee.get("{own}/replies").json_at("next") == "null"
    expect reply_to(cast.bo, own).status() == 201
    _ = propose(cast.ann, ["labs"])

    wait(23h)
    expect reply_to(cast.ann, own).status() == 429
    wait(2h)
    expect reply_to(cast.ann, own).status() == 201
  })
}
