// Charges a write to one of its member's daily allowances, unless it repeats one that was saved.
import error
import server/http { Request, Response }
import server/rate { Rate }
import server/slots
import ./state { database }

// Makes the write if the member has any allowance left, and otherwise fails with `refusal` or the
// library's 429. A try counts even if the write then refuses it.
pub fn spend_on(
  allowance: Rate,
  caller: http.SignedIn<Text>,
  request: Request,
  refusal: error.Error? = none,
  write: fn() -> Response fails error.Error,
) -> Response {
  key = request.header("idempotency-key") else {
    charge(allowance, caller.id, refusal)
    return write()
  }

  // A repeat waits for the first request, which it would otherwise take for unsaved.
  slots.run_when_free("{caller.id} {key}", () => 1, forever, () => {
    stored = stored_reply(caller, request) catch e {
      // Only a different request under a used key is known not to be a repeat.
      if e.code == "key_reused" { charge(allowance, caller.id, refusal) }
      fail e
    }

    if stored is some(reply) { return reply }
    charge(allowance, caller.id, refusal)
    write()
  }) else fail error.unavailable("an earlier request with that key is still running")
}

fn charge(allowance: Rate, member_id: Str, refusal: error.Error?) {
  if not rate.spend(allowance, member_id, 1) {
    fail refusal else rate.over_limit_error(allowance, member_id)
  }
}

// The store only looks a key up as part of a write. One that's rolled back and refused leaves the
// key unused, and lets the request make another.
fn stored_reply(caller: http.SignedIn<Text>, request: Request) -> Response? {
  reply = database.write(request, caller, (_, tx) => {
    tx.rollback()
    http.empty(409)
  })

  if reply.is_repeat { reply } else { none }
}
