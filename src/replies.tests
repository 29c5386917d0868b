// Replies to objections. Times are Nairobi's.
import server/scenarios { TestClient, move_clock, power_loss, start, wait }
import ./scenes { object_to, pass, propose, refusal, reply_to, rule_on, with_forum }

with scenarios

fn replies(member: TestClient, objection: Str) -> List<Text> {
  page = member.get("{objection}/replies")
  List.filled_by(page.int_at("replies.size"), i => {
    "{page.text_at("replies.{i}.by")}: {page.text_at("replies.{i}.text")}"
  })
}

test "the parties and stewards reply, and any member reads what they said" {
  with_forum(readers: 2, forum => {
    path = propose(forum.ann, ["labs"])
    (objection, other) = (object_to(forum.bo, path), object_to(forum.cruz, path))
    pass(10m)
    first = reply_to(forum.ann, objection, " Why? ")
    expect first.status() == 201 and first.text_at("at").starts_with("2027-03-01T06:10")
    expect first.body == "\{\"by\":\"ann\",\"at\":{first.json_at("at")},\"text\":\" Why? \"}"
    expect reply_to(forum.sam, objection, "Go on.").status() == 201
    expect reply_to(forum.bo, objection, "Cost.").status() == 201
    expect refusal(reply_to(each(forum.cruz, forum.luz), objection)) == "403 not_a_party"

    power_loss()
    start([])
    expect replies(forum.luz, objection) == ["ann:  Why? ", "sam: Go on.", "bo: Cost."]
    expect forum.luz.get("{objection}/replies").json_at("replies.0") == first.body
    expect forum.luz.get("{other}/replies").body == `{"replies":[],"next":null}`
    expect refusal(forum.dee.get("{objection}/replies")) == "403 not_a_member"
  })
}

test "a reply clears no objection, moves no clock and confirms no reading" {
  with_forum(readers: 2, forum => {
    path = propose(forum.ann, ["labs"])
    pass(30m)
    objection = object_to(forum.bo, path)
    (shown, listed) = (forum.luz.get(path).body, forum.luz.get("{path}/objections").body)
    for member in [forum.ann, forum.sam, forum.bo] {
      expect reply_to(member, objection).status() == 201
      pass(5m)
      expect forum.luz.get(path).body == shown and forum.luz.get("{path}/objections").body == listed
    }
  })
}

test "a reply's text is limited as a reason is" {
  with_forum(readers: 2, forum => {
    objection = object_to(forum.bo, propose(forum.ann, ["labs"]))
    for text in [Text(""), " \n", "é".repeat(4_001)] {
      expect reply_to(forum.ann, objection, text).status() == 400
    }

    expect reply_to(forum.ann, objection, "é".repeat(4_000)).status() == 201
  })
}

test "a reply is refused for the first thing that's wrong" {
  with_forum(readers: 2, forum => {
    (path, other) = (propose(forum.ann, ["labs"]), propose(forum.ann, ["labs"]))
    (upheld, standing) = (object_to(forum.bo, path), object_to(forum.bo, path))
    expect rule_on(forum.sam, upheld, "upheld").status() == 200
    for unknown in [standing.replace(path, "/proposals/x"), standing.replace(path, other)] {
      expect reply_to(forum.luz, unknown).status() == 404
      expect forum.luz.get("{unknown}/replies").status() == 404
    }

    expect refusal(reply_to(forum.luz, upheld)) == "403 not_a_party"
    expect refusal(reply_to(forum.bo, upheld)) == "409 not_standing"
    expect refusal(reply_to(forum.bo, standing)) == "409 decided"

    forum.unseat("nairobi", "bo")
    expect refusal(reply_to(forum.bo, standing)) == "403 not_a_member"
  })
}

test "replies come in pages, in the order they were made even if the date is set back" {
  with_forum(readers: 2, forum => {
    objection = object_to(forum.bo, propose(forum.ann, ["labs"]))
    for i in 1..=101 {
      _ = reply_to(forum.ann, objection, "{i}")
      move_clock(-1s)
    }

    expect replies(forum.luz, objection) == List.filled_by(100, i => "ann: {i + 1}")
    next = forum.luz.get("{objection}/replies").text_at("next")
    rest = forum.luz.get("{objection}/replies?from={next}")
    expect rest.text_at("replies.0.text") == "101" and rest.json_at("next") == "null"
  })
}

test "a member sends 200 replies in a day, refused or not, apart from their posts" {
  with_forum(readers: 2, forum => {
    own = object_to(forum.bo, propose(forum.ann, ["labs"]))
    others = object_to(forum.bo, propose(forum.cruz, ["labs"]))
    for _ in 0..100 {
      expect reply_to(forum.ann, own).status() == 201
      expect reply_to(forum.ann, others).status() == 403
    }

    refused = reply_to(forum.ann, own)
    expect refused.status() == 429 and refused.header("retry-after").to_int() is not none
    expect forum.luz.get("{own}/replies").json_at("next") == "null"
    expect reply_to(forum.bo, own).status() == 201
    _ = propose(forum.ann, ["labs"])

    wait(23h)
    expect reply_to(forum.ann, own).status() == 429
    wait(2h)
    expect reply_to(forum.ann, own).status() == 201
  })
}
