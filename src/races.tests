// Several members acting at once, and failures in the middle of their requests.
import tasks
import server/scenarios { Reply, TestClient, checkpoint, wait }
import ./samples { short_reason }
import ./scenes {
  confirm, object_to, object_with, pass, propose, race, refer, reply_to, rewrite, rule_on, seated,
  with_forum,
}

with scenarios

test "an objection that races with adoption either stops it or is refused" {
  with_forum(forum => {
    _ = forum.olga.put("/groups/nairobi/terms", `{"working_hours":1,"min_readers":1}`)
    path = propose(forum.ann, ["labs"])
    _ = confirm(forum.bo, path)
    pass(1h + 1s)
    _ = confirm(forum.bo, path)  // This counts the time up to now.
    expect forum.bo.get("/inbox").text_at("items.0.silence") == "about_to_count"

    // The proposal is ready, and the next tick is on the minute.
    wait(1m - Duration.from_ms(checkpoint().at % 60_000) - 20ms + each(0ms, 10ms, 20ms, 2s))
    reply = simulate(only: [], () => object_with(forum.luz, path, short_reason))
    pass(2m)
    if reply.status() == 201 {
      expect forum.status_of(path) == "open"
    } else {
      expect reply.text_at("error") == "decided" and forum.status_of(path) == "adopted"
    }
  })
}

test "readers who confirm at the same time leave the group one last hour" {
  with_forum(forum => {
    _ = forum.olga.put("/groups/nairobi/terms", `{"working_hours":1,"min_readers":2}`)
    readers = [forum.bo, forum.cruz, seated(forum.olga, "eve", "nairobi")]
    path = propose(forum.ann, ["labs"])
    wait(1m)
    _ = race(3, i => confirm(readers[i], path))
    expect forum.bo.get(path).text_at("earliest_adoption").starts_with("2027-03-01T07:01")
  })
}

test "a confirmation that races with an edit never counts for the new text" {
  with_forum(forum => {
    path = propose(forum.ann, ["labs"])
    _ = race(2, i => if i == 0 { confirm(forum.bo, path) } else { rewrite(forum.ann, path) })
    shown = forum.bo.get(path)
    expect shown.int_at("version") == 2 and shown.json_at("groups.nairobi.readers") == "[]"
  })
}

test "when a withdrawal races with a ruling, one is recorded, and another objection stands" {
  with_forum(forum => {
    path = propose(forum.ann, ["labs"])
    objection = object_to(forum.bo, path)
    replies = race(3, i => match i {
      0 => forum.bo.post("{objection}/withdrawal", "")
      1 => rule_on(forum.olga, objection, "overruled")
      else => object_with(forum.luz, path, short_reason)
    })

    (withdrawal, ruling) = (replies[0], replies[1])
    expect replies[2].status() == 201
    expect (withdrawal.status(), ruling.status()) is (200, 409) | (409, 200)
    was_ruled = forum.bo.get("{path}/objections").json_at("objections.0.ruling") != "null"
    expect was_ruled == (ruling.status() == 200)
    expect forum.bo.get(path).int_at("standing_objections") == 1
  })
}

test "when both parties refer at once, both are told of the one referral that's kept" {
  with_forum(forum => {
    path = propose(forum.ann, ["labs"])
    (objection, parties) = (object_to(forum.bo, path), [forum.ann, forum.bo])
    answers = race(2, i => refer(parties[i], objection))
    kept = forum.luz.get("{path}/objections").json_at("objections.0")
    for answer in answers { expect answer.body == kept }
  })
}

test "a reply or a referral that races with a withdrawal is kept or refused, and undoes nothing" {
  with_forum(forum => {
    path = propose(forum.ann, ["labs"])
    objection = object_to(forum.bo, path)
    replies = race(3, i => match i {
      0 => reply_to(forum.ann, objection)
      1 => refer(forum.ann, objection)
      else => forum.bo.post("{objection}/withdrawal", "")
    })

    (reply, referral, withdrawal) = (replies[0], replies[1], replies[2])
    kept = forum.luz.get("{path}/objections")
    expect kept.json_at("objections.0") == withdrawal.body
    expect (referral.status(), withdrawal.json_at("referral") == "null") is (200, false)
      | (409, true)
    expect (reply.status(), forum.luz.get("{objection}/replies").int_at("replies.size")) is (201, 1)
      | (409, 0)
  })
}

fn object_once(member: TestClient, path: Str) -> Reply {
  object_with(member.with_header("idempotency-key", "once"), path, short_reason)
}

test "whatever fails, an acknowledged objection stands, and a retry doesn't make two" {
  with_forum(forum => {
    path = propose(forum.ann, ["labs"])
    members = [forum.bo, forum.luz]
    replies = simulate(() => tasks.map_index(2, i => object_once(members[i], path)))

    saved = forum.ann.get("{path}/objections")
    expect forum.ann.get(path).int_at("standing_objections") == saved.int_at("objections.size")
    for reply in replies {
      if reply.end is :status(201) { expect saved.contains(reply.text_at("id")) }
    }

    for member in members { expect object_once(member, path).status() == 201 }

    expect forum.ann.get(path).int_at("standing_objections") == 2
  })
}
