// The routes for groups. Stewards decide who is in one and what its terms are, and its members
// record the rest, so long as that can't cost it any of its chance to respond.
import error
import json { Json, RawJson }
import server/http { Created, Reply, Request, Response, SignedIn, Staff }
import server/rate
import server/saved_state { Tx }
import server/verbs { Verbs }
import ./access
import ./allowance
import ./calendar { Calendar }
import ./group { Group, Interests, Name, Setting, Terms }
import ./paging { SizedPage }
import ./state { GroupChange, Seat, State, database }

// Each open proposal may have a review by every group, and each change counts every group's time.
const max_groups = 50

// Every change to a group is kept for good, so this stops one member from filling the store.
const daily_changes = rate.Rate { name: "group_changes", n: 200, per: 24h }

pub fn add_routes(edit router: http.Router<Text>) {
  router.read("GET /groups", list)
  router.write("POST /groups", create)
  router.read("GET /groups/:group", show)
  router.read("GET /groups/:group/changes", list_changes)
  router.write("PUT /groups/:group/terms", set_terms)
  router.write("PUT /groups/:group/calendar", set_calendar)
  router.write("PUT /groups/:group/interests", set_interests)
  router.write("PUT /groups/:group/members/:name", add_member)
  router.write("DELETE /groups/:group/members/:name", remove_member)
}

data GroupNames is Json { groups: List<Text> }

data GroupView is Json {
  name: Text,
  calendar: Calendar,
  interests: Interests,
  terms: Terms,
  members: List<Text>,
  working_minutes_so_far: Int,
}

fn view(state: State, name: Str) -> GroupView {
  Group { calendar, interests, terms } = error.found(state.groups.get(name))
  members = state.seats.all().under(name).values().map(seat => seat.member_name)
  GroupView {
    name,
    calendar,
    interests,
    terms,
    members: members.sorted(),
    working_minutes_so_far: state.timesheet.worked(name) / 1m,
  }
}

fn list(caller: SignedIn<Text>, request: Request) -> GroupNames {
  database.read(request, state => {
    _ = access.viewer(state, caller)
    GroupNames { groups: state.groups.all().keys() }
  })
}

fn show(caller: SignedIn<Text>, request: Request, group: Str) -> GroupView {
  database.read(request, state => {
    _ = access.viewer(state, caller)
    view(state, group)
  })
}

data NewGroup is Json { name: Name, calendar: Calendar, interests: Interests, terms: Terms }

fn create(caller: Staff<Text>, request: Request, new: NewGroup) -> Response {
  database.write(request, caller, (state, tx) => {
    if state.groups.has(new.name) { fail error.conflict("that name is in use", code: "taken") }
    if state.groups.size() >= max_groups {
      fail error.conflict("the forum can have {max_groups} groups", code: "too_many_groups")
    }

    group = Group { calendar: new.calendar, interests: new.interests, terms: new.terms }
    state.save_group(new.name, group, tx.now)
    Created(view(state, new.name)).respond()
  })
}

fn set_terms(caller: Staff<Text>, request: Request, group: Str, terms: Terms) -> Response {
  allowance.spend_on(daily_changes, http.caller_of_staff(caller), request, () => {
    database.write(request, caller, (state, tx) => {
      change_group(edit state, edit tx, group, :terms(terms))
    })
  })
}

fn set_calendar(
  caller: SignedIn<Text>,
  request: Request,
  group: Str,
  calendar: Calendar,
) -> Response {
  allowance.spend_on(daily_changes, caller, request, () => {
    database.write(request, caller, (state, tx) => {
      change_group(edit state, edit tx, group, :calendar(calendar))
    })
  })
}

data NewInterests is Json { interests: Interests }

fn set_interests(
  caller: SignedIn<Text>,
  request: Request,
  group: Str,
  new: NewInterests,
) -> Response {
  allowance.spend_on(daily_changes, caller, request, () => {
    database.write(request, caller, (state, tx) => {
      change_group(edit state, edit tx, group, :interests(new.interests))
    })
  })
}

fn change_group(edit state: State, edit tx: Tx, name: Str, setting: Setting) -> Response {
  member = access.writer(state, tx)
  group = error.found(state.groups.get(name))
  member.check_speaks_for(name)
  var changed = copy group
  was = changed.set(setting)
  member.check_may_change(group, changed, tx.now)
  state.save_group(name, changed, tx.now)
  change = GroupChange { by: member.sign(tx), was, now: setting }
  state.group_changes.insert((name, tx.new_id()), change)
  http.json_of(200, view(state, name))
}

data ChangeView { by: Text, at: Moment, what: Text, was: RawJson, now: RawJson }

fn view_change(change: GroupChange) -> ChangeView {
  ((what, was), (_, now)) = (view_setting(change.was), view_setting(change.now))
  ChangeView { by: change.by.name, at: change.by.at, what, was, now }
}

fn view_setting(setting: Setting) -> (Text, RawJson) {
  match setting {
    :calendar(calendar) => ("calendar", json.encode_raw(calendar))
    :interests(interests) => ("interests", json.encode_raw(interests))
    :terms(terms) => ("terms", json.encode_raw(terms))
  }
}

data ChangePage { changes: List<ChangeView>, next: Text? }
ChangePage is Json { writes_null = true }

fn list_changes(
  caller: SignedIn<Text>,
  request: Request,
  group: Str,
  wanted: SizedPage,
) -> ChangePage {
  database.read(request, state => {
    _ = access.viewer(state, caller)
    if not state.groups.has(group) { fail error.not_found() }
    page = state.group_changes.all()
      .under(group)
      .page(wanted.from, wanted.limit, (_, change) => view_change(change))
    ChangePage { changes: page.items, next: page.next }
  })
}

fn add_member(caller: Staff<Text>, request: Request, group: Str, name: Str) -> Response {
  database.write(request, caller, (state, tx) => {
    account = error.found(tx.members.by_name(name))
    if not state.groups.has(group) { fail error.not_found() }
    state.catch_up(tx.now)
    state.seats.put((group, account.id), Seat { member_name: account.name })
    http.empty(204)
  })
}

fn remove_member(caller: Staff<Text>, request: Request, group: Str, name: Str) -> Response {
  database.write(request, caller, (state, tx) => {
    account = error.found(tx.members.by_name(name))
    if not state.seats.has((group, account.id)) { fail error.not_found() }
    state.catch_up(tx.now)
    state.seats.remove((group, account.id))
    http.empty(204)
  })
}
