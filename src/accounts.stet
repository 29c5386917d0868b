// Accounts, and appointing stewards.
import error
import server/account
import server/http { Anyone, NoLimit, Request, Response, SignedIn, Staff }
import server/members
import server/verbs { Verbs }
import ./state { database, no_role, owner_role, steward_role }

pub fn add_routes(edit router: http.Router<Text>) {
  router.write("POST /logout", log_out)
  router.write("PUT /stewards/:name", appoint_steward)
  router.write("DELETE /stewards/:name", dismiss_steward)

  // These hash a password, so they get a longer time limit.
  router.with(members.slow, group => {
    group.write("POST /join", join)
    group.write("POST /login", log_in)
  })
}

// server/members limits the rate of these two itself.
fn join(_: Anyone<NoLimit>, request: Request) -> Response {
  // The library takes such a name for an email address, and won't find it until that's confirmed.
  if account.text_in(request, "name").has('@') {
    fail error.bad_request("a name can't have an @", code: "bad_name")
  }

  members.sign_up_by_name(request, database)
}

fn log_in(_: Anyone<NoLimit>, request: Request) -> Response {
  members.log_in_by_name(request, database)
}

fn log_out(caller: SignedIn<Text>, request: Request) -> Response {
  members.log_out(request, caller, database)
}

fn appoint_steward(caller: Staff<Text>, request: Request, name: Str) -> Response {
  set_role(caller, request, name, steward_role)
}

fn dismiss_steward(caller: Staff<Text>, request: Request, name: Str) -> Response {
  set_role(caller, request, name, no_role)
}

fn set_role(caller: Staff<Text>, request: Request, name: Str, role: Int) -> Response {
  if caller.role < owner_role {
    fail error.forbidden("only the owner can do that", code: "not_owner")
  }

  database.write(request, caller, (_, tx) => {
    member = error.found(tx.members.by_name(name))
    members.set_role(edit tx, member.id, role, members.as_staff(caller), database)
    http.empty(204)
  })
}
