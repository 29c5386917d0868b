// The routes that set up groups.
import error
import json { Json }
import server/http { Created, Reply, Request, Response, Staff }
import server/verbs { Verbs }
import ./group { Group, Interests, Name, Terms }
import ./state { database }

const max_groups = 100

pub fn add_routes(edit router: http.Router<Text>) { router.write("POST /groups", create) }

data NewGroup is Json { name: Name, interests: Interests, terms: Terms }

fn create(caller: Staff<Text>, request: Request, new: NewGroup) -> Response {
  database.write(request, caller, (state, _) => {
    if state.groups.has(new.name) { fail error.conflict("that name is in use", code: "taken") }
    if state.groups.size() >= max_groups {
      fail error.conflict("the forum can have {max_groups} groups", code: "too_many_groups")
    }

    state.groups.insert(new.name, Group { interests: new.interests, terms: new.terms })
    Created(new).respond()
  })
}
