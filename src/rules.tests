// These tests break each rule in rules/ on purpose. The routes never do, so nothing else
// would notice if one were weakened.
import error
import time
import ./calendar { Calendar, Holiday, Shift, Weekday }
import ./group { Risk }
import ./objection { Outcome, Ruling }
import ./sample_states { change_proposal, count_reader, forum, post, ready_forum }
import ./samples { at, group_of, office_hours, signed, wording_of }
import ./wording { Change }

// Returns the name of the rule that this edit breaks, or "" if it's allowed. Only Sam is a steward.
fn broken_by(user_id: Str, before: State, make_edit: fn(edit State) fails error.Error) -> Text {
  role = if user_id == "sam" { steward_role } else { 0 }
  var after = copy before, tx = saved_state.fake_tx(user_id, Moment.epoch(), role)
  make_edit(edit after)
  saved_state.run_rules(before, after, edit tx)
  if tx.broken_rule is some(broken) { "{broken.text()}" } else { "" }
}

// ## Adoption

fn adopt(edit state: State) { state.attend_to("p", Moment.epoch()) }

fn adopted_forum() -> State {
  var state = ready_forum()
  state.attend_to("p", state.timesheet.at)
  state
}

test "every affected group is heard before adoption" {
  expect broken_by("", ready_forum(), adopt) == ""

  var missed = ready_forum()
  (name, group) = each(
    ("lima", group_of(["billing"])),
    ("nairobi", group_of(["billing"], hours: 3)),
    ("nairobi", group_of(["billing"], readers: 2)),
  )
  missed.groups.put(name, group)
  expect broken_by("", missed, state => {
    _ = state.proposals.update("p", proposal => proposal.adopt(state.timesheet))
    state.catch_up(Moment.epoch())
  }) == "every affected group is heard before adoption"
}

test "no group is dropped from a review, or has its terms eased" {
  var changed = forum()
  changed.groups.put("nairobi", each(group_of([]), group_of(["billing"], hours: 1)))

  // This builds the proposal again from the groups as they are now.
  expect broken_by("sam", changed, state => {
    proposal = Proposal(signed("bo"), Set.of(["billing"]), state.all_groups(), state.timesheet)
    state.proposals.put("p", proposal)
  }) == "no group is dropped from a review, or has its terms eased"
}

test "a last hour begins when a group gets its readers, and its end doesn't move" {
  rule = "a last hour begins when a group gets its readers, and its end doesn't move"
  var unread = busy_forum()
  unread.catch_up(Moment.epoch())
  add_reading(edit unread, 1)
  expect broken_by("ann", unread, state => count_reader(edit state, "ann")) == ""

  // This would begin it when the proposal was posted.
  var early = forum()
  count_reader(edit early, "ann")
  backdated = early.proposals.get("p") else panic("it's there")
  expect broken_by("ann", unread, state => state.proposals.put("p", backdated)) == rule

  var read = copy unread
  count_reader(edit read, "ann")
  expect broken_by("ann", read, state => state.proposals.put("p", backdated)) == rule
}

test "a new reader counts towards the group's present minimum" {
  var lagging = ready_forum()
  lagging.seats.put(("nairobi", "cy"), Seat { member_name: "cy" })
  lagging.readings.put(("p", "cy"), Reading { by: signed("cy"), version: 1 })
  lagging.save_group("nairobi", group_of(["billing"], readers: 2), Moment.epoch(), max_entries: 0)
  expect broken_by("cy", lagging, state => count_reader(edit state, "cy"))
    == "a new reader counts towards the group's present minimum"

  terms = lagging.all_terms()
  expect broken_by("cy", lagging, state => {
    change_proposal(edit state, proposal => proposal.raise_terms(terms))
    count_reader(edit state, "cy")
    adopt(edit state)
    expect state.proposals.get("p")?.time_left("nairobi", state.timesheet) == 1h
  }) == ""
}

// ## Clocks

test "time is counted before anything that it depends on changes" {
  var stale = forum()
  stale.catch_up(Moment.epoch() - 1m)
  rule = "time is counted before anything that it depends on changes"
  expect broken_by_setting("sam", stale, no_interests()) == rule
  expect broken_by("sam", stale, state => state.seats.remove(("nairobi", "ann"))) == rule
}

// Returns the forum a minute before the tests' changes are made, with Nairobi always at work.
fn busy_forum() -> State {
  var state = forum()
  hours = Shift { days: Set.of(Weekday.all), from: "00:00", to: "24:00" }
  _ = state.groups.update("nairobi", group => { group.calendar.hours = [hours] })
  for minutes_ago in [2, 1] { state.catch_up(Moment.epoch() - 1m * minutes_ago) }

  state
}

test "no group is credited with more time than has passed" {
  rule = "no group is credited with more time than has passed"
  now = Moment.epoch()
  expect broken_by("", busy_forum(), state => state.catch_up(now)) == ""
  expect broken_by("", busy_forum(), state => state.catch_up(now + 1m)) == rule
  expect broken_by("", busy_forum(), state => {
    for moment in [now + 1m, now] { state.catch_up(moment) }
  }) == rule

  // An outage isn't made up for in small steps.
  var was_down = busy_forum()
  was_down.catch_up(now - 6m)
  expect broken_by("", was_down, state => {
    for moment in [now - 3m, now] { state.catch_up(moment) }
  }) == rule
}

test "a group is credited only while it has a member and the forum is up" {
  var shut_out = busy_forum()
  match each(0..3) {
    0 => shut_out.seats.remove(("nairobi", "ann"))
    1 => shut_out.switch_clocks_off(shut_out.timesheet.at)

    // The disk has refused every tick for over five minutes, and has taken a small write since.
    else => for minutes_ago in [6, 1] { shut_out.catch_up(Moment.epoch() - 1m * minutes_ago) }
  }

  now = Moment.epoch()
  expect broken_by("", shut_out, state => state.catch_up(now)) == ""
  present = Map.of(["nairobi"], name => {
    (Text(name), Attendance { group: shut_out.groups.get(name) else panic("it's there") })
  })

  expect broken_by("", shut_out, state => state.timesheet.advance(present, now))
    == "a group is credited only while it has a member and the forum is up"
}

test "a clock starts from nothing, and only the timesheet moves it" {
  rule = "a clock starts from nothing, and only the timesheet moves it"

  // This would start with the time that Nairobi had worked before it was posted.
  expect broken_by("bo", busy_forum(), state => {
    state.catch_up(Moment.epoch())
    state.proposals.put(
      "q",
      Proposal(signed("bo"), Set.of(["billing"]), state.all_groups(), Timesheet()),
    )
  }) == rule

  // This would count the time that it was paused for.
  var paused = busy_forum()
  put_objection(edit paused, "ann", :standing)
  pause(edit paused)
  expect broken_by("ann", paused, state => {
    state.catch_up(Moment.epoch())
    end_objection(edit state, "ann", :withdrawn(Moment.epoch()))
  }) == rule
}

// ## Readers

fn add_reading(edit state: State, version: Int) {
  state.readings.put(("p", "ann"), Reading { by: signed("ann"), version })
}

test "only a member says that they've read an open proposal" {
  rule = "only a member says that they've read an open proposal"
  expect broken_by("ann", forum(), state => add_reading(edit state, 1)) == ""
  expect broken_by("sam", forum(), state => add_reading(edit state, 1)) == rule
  expect broken_by("ann", forum(), state => add_reading(edit state, 2)) == rule
  expect broken_by("ann", adopted_forum(), state => add_reading(edit state, 1)) == rule
  expect broken_by("ann", forum(), state => {
    state.readings.put(("p", "ann"), Reading { by: signed("sam"), version: 1 })
  }) == rule
}

test "a group's new reader is the caller, is in the group, and has read this version" {
  rule = "a group's new reader is the caller, is in the group, and has read this version"
  var has_read = forum()
  add_reading(edit has_read, 1)
  expect broken_by("ann", has_read, state => count_reader(edit state, "ann")) == ""
  expect broken_by("sam", has_read, state => count_reader(edit state, "ann")) == rule
  expect broken_by("ann", forum(), state => count_reader(edit state, "ann")) == rule

  var has_left = copy has_read, edited = copy has_read
  has_left.seats.remove(("nairobi", "ann"))
  add_second_version(edit edited)
  expect broken_by("ann", has_left, state => count_reader(edit state, "ann")) == rule
  expect broken_by("ann", edited, state => count_reader(edit state, "ann")) == rule
}

// ## Edits

test "a version is never rewritten" {
  expect broken_by("bo", forum(), state => {
    _ = state.versions.update(("p", 1), version => { version.wording.text = "Something else." })
  }) == "a version is never rewritten"
}

fn add_second_version(edit state: State) {
  wording = wording_of(["billing"])
  change = wording.change_to(wording)
  _ = state.proposals.update(
    "p",
    proposal => proposal.revise(wording.part_names(), change, Map(), Timesheet()),
  )
  state.versions.put(("p", 2), Version { wording, at: Moment.epoch(), clocks_started: [] })
}

test "only its author adds a version to an open proposal" {
  expect broken_by("bo", forum(), add_second_version) == ""
  expect broken_by("sam", forum(), add_second_version)
    == "only its author adds a version to an open proposal"
}

// Saves the wording as version 2, and tells the proposal that it's this much of a change.
fn revise(edit state: State, wording: Wording, parts: Set<Text>, change: Change) {
  (groups, sheet) = (state.all_groups(), state.timesheet)
  change_proposal(edit state, proposal => proposal.revise(parts, change, groups, sheet))
  state.versions.put(("p", 2), Version { wording, at: Moment.epoch(), clocks_started: [] })
}

test "a group starts again when the words that it's reviewing change" {
  rule = "a group starts again when the words that it's reviewing change"
  was = wording_of(["billing"])
  edited = each(
    Wording { ..was, title: "Use any units" },
    Wording { ..was, text: "Doses go in g." },
    Wording { ..was, text: "  Doses go in mg." },
    Wording { ..was, parts: Map.of_pairs([("billing", "Drop billing.")]) },
    wording_of(["labs"]),
  )

  // Nairobi has had some time, or has a reader.
  var begun = forum()
  if each(true, false) {
    for minute in 0..=1 { begun.switch_clocks_on(at("2027-03-01T09:00") + 1m * minute) }

    begun.catch_up(Moment.epoch())
  } else {
    count_reader(edit begun, "ann")
  }

  (parts, no_change) = (edited.part_names(), was.change_to(was))
  expect broken_by("bo", begun, state => revise(edit state, edited, parts, was.change_to(edited)))
    == ""
  expect broken_by("bo", begun, state => revise(edit state, edited, parts, no_change)) == rule

  respaced = Wording { ..was, text: "Doses go in mg. " }
  expect broken_by("bo", begun, state => revise(edit state, respaced, was.part_names(), no_change))
    == ""
}

test "a proposal's version is a saved one, and it has that version's parts" {
  rule = "a group starts again when the words that it's reviewing change"
  (was, wider) = (wording_of(["billing"]), wording_of(["billing", "labs"]))
  change = was.change_to(wider)
  expect broken_by("bo", forum(), state => revise(edit state, wider, was.part_names(), change))
    == rule
  expect broken_by("bo", forum(), state => {
    change_proposal(
      edit state,
      proposal => proposal.revise(wider.part_names(), change, Map(), Timesheet()),
    )
  }) == rule
}

// ## Decisions

test "a proposal is never removed, or changed once it's decided" {
  rule = "a proposal is never removed, or changed once it's decided"
  expect broken_by("sam", forum(), state => state.proposals.remove("p")) == rule
  expect broken_by("sam", adopted_forum(), state => {
    state.catch_up(Moment.epoch())
    state.proposals.put("p", forum().proposals.get("p") else panic("it's there"))
  }) == rule
}

test "a proposal's author is whoever posted it" {
  rule = "a proposal's author is whoever posted it"
  expect broken_by("ann", forum(), state => post(edit state, "q", "ann")) == ""
  expect broken_by("ann", forum(), state => post(edit state, "q", "bo")) == rule
  expect broken_by("ann", forum(), state => post(edit state, "p", "ann")) == rule
}

fn abandon(edit state: State, status: Status) {
  change_proposal(edit state, proposal => proposal.abandon(status, Timesheet()))
}

fn uphold(edit state: State) {
  ruling = Ruling { by: signed("sam"), decision: :upheld, reason: "Quite." }
  end_objection(edit state, "ann", :ruled(ruling))
}

test "an upheld objection rejects its proposal" {
  expect broken_by("sam", objected_forum(), uphold) == "an upheld objection rejects its proposal"
  expect broken_by("sam", objected_forum(), state => {
    uphold(edit state)
    abandon(edit state, :rejected)
  }) == ""
}

test "only its author withdraws a proposal, and only an upheld objection rejects it" {
  rule = "only its author withdraws a proposal, and only an upheld objection rejects it"
  expect broken_by("bo", forum(), state => abandon(edit state, :withdrawn)) == ""
  expect broken_by(each("ann", "sam"), forum(), state => abandon(edit state, :withdrawn)) == rule
  expect broken_by("sam", objected_forum(), state => abandon(edit state, :rejected)) == rule
  expect broken_by("sam", objected_forum(), state => {
    end_objection(edit state, "ann", overruled_by("sam"))
    abandon(edit state, :rejected)
  }) == rule
}

// ## Objections

fn put_objection(edit state: State, by: Str, outcome: Outcome) {
  state.objections.put(("p", "o"), Objection { by: signed(by), version: 1, reason: "No.", outcome })
}

fn pause(edit state: State) {
  change_proposal(edit state, proposal => proposal.add_objection("o", Timesheet()))
}

fn resume(edit state: State) {
  change_proposal(edit state, proposal => proposal.remove_objection("o", Timesheet()))
}

// Returns the forum once Ann has objected.
fn objected_forum() -> State {
  var state = forum()
  put_objection(edit state, "ann", :standing)
  pause(edit state)
  state
}

fn end_objection(edit state: State, by: Str, outcome: Outcome) {
  put_objection(edit state, by, outcome)
  resume(edit state)
}

fn overruled_by(name: Str) -> Outcome {
  :ruled(Ruling { by: signed(name), decision: :overruled, reason: "Yes." })
}

test "only its author or a recorded ruling clears an objection" {
  rule = "only its author or a recorded ruling clears an objection"
  withdrawn = Outcome.withdrawn(Moment.epoch())
  objected = objected_forum()
  expect broken_by("ann", objected, state => end_objection(edit state, "ann", withdrawn)) == ""
  expect broken_by("sam", objected, state => end_objection(edit state, "ann", overruled_by("sam")))
    == ""

  expect broken_by("sam", objected, state => end_objection(edit state, "ann", withdrawn)) == rule
  expect broken_by("bo", objected, state => end_objection(edit state, "bo", withdrawn)) == rule
  expect broken_by("cy", objected, state => end_objection(edit state, "ann", overruled_by("cy")))
    == rule
  expect broken_by("sam", objected, state => end_objection(edit state, "ann", overruled_by("cy")))
    == rule
  expect broken_by("sam", objected, state => state.objections.remove(("p", "o"))) == rule
}

test "a proposal is paused by just its saved objections that stand" {
  rule = "a proposal is paused by just its saved objections that stand"
  expect broken_by("ann", forum(), state => {
    put_objection(edit state, "ann", :standing)
    pause(edit state)
  }) == ""

  expect broken_by("ann", forum(), state => put_objection(edit state, "ann", :standing)) == rule
  expect broken_by("ann", forum(), pause) == rule
  expect broken_by("bo", objected_forum(), resume) == rule
  expect broken_by("ann", objected_forum(), state => {
    put_objection(edit state, "ann", :withdrawn(Moment.epoch()))
  }) == rule
}

test "nothing is adopted over an objection" {
  var objected = ready_forum()
  put_objection(edit objected, "ann", :standing)
  expect broken_by("", objected, adopt) == "nothing is adopted over an objection"
}

// ## Replies and referrals

fn put_reply(edit state: State, by: Signature, version: Int = 1) {
  state.replies.put(("p", "o", "r"), ObjectionReply { by, version, text: "Why?" })
}

// Returns the forum once Ann's objection has been withdrawn, or the proposal has.
fn settled_forum() -> State {
  var state = objected_forum()
  if each(true, false) {
    end_objection(edit state, "ann", :withdrawn(Moment.epoch()))
  } else {
    abandon(edit state, :withdrawn)
  }

  state
}

test "a reply stays as a party or a steward made it" {
  rule = "a reply stays as a party or a steward made it"
  (objected, ann) = (objected_forum(), signed("ann"))
  for name in ["ann", "bo", "sam"] {
    expect broken_by(name, objected, state => put_reply(edit state, signed(name))) == ""
  }

  expect broken_by("cy", objected, state => put_reply(edit state, signed("cy"))) == rule
  expect broken_by("sam", objected, state => put_reply(edit state, ann)) == rule
  expect broken_by("ann", objected, state => put_reply(edit state, ann, version: 2)) == rule
  backdated = Signature { ..ann, at: ann.at - 1m }
  expect broken_by("ann", objected, state => put_reply(edit state, backdated)) == rule
  expect broken_by("ann", settled_forum(), state => put_reply(edit state, ann)) == rule

  var answered = copy objected
  put_reply(edit answered, ann)
  expect broken_by("sam", answered, state => state.replies.remove(("p", "o", "r"))) == rule
  expect broken_by("ann", answered, state => {
    _ = state.replies.update(("p", "o", "r"), reply => { reply.text = "Never mind." })
  }) == rule
}

fn put_referral(edit state: State, referral: Signature?) {
  _ = state.objections.update(("p", "o"), objection => { objection.referral = referral })
}

test "a referral stays as a party made it" {
  rule = "a referral stays as a party made it"
  (objected, ann) = (objected_forum(), signed("ann"))
  for name in ["ann", "bo"] {
    expect broken_by(name, objected, state => put_referral(edit state, signed(name))) == ""
  }

  expect broken_by("sam", objected, state => put_referral(edit state, signed("sam"))) == rule
  expect broken_by("bo", objected, state => put_referral(edit state, ann)) == rule
  backdated = Signature { ..ann, at: ann.at - 1m }
  expect broken_by("ann", objected, state => put_referral(edit state, backdated)) == rule
  expect broken_by("ann", settled_forum(), state => put_referral(edit state, ann))
    == "only its author or a recorded ruling clears an objection"

  var referred = copy objected
  put_referral(edit referred, ann)
  expect broken_by("ann", referred, state => put_referral(edit state, none)) == rule
  expect broken_by("bo", referred, state => put_referral(edit state, signed("bo"))) == rule

  // This would lose the referral along with the objection.
  expect broken_by("sam", referred, state => end_objection(edit state, "ann", overruled_by("sam")))
    == rule
}

test "a reply or a referral changes no outcome, clock or reader" {
  (slip, is_reply) = (each(0..4), each(true, false))
  var objected = objected_forum()
  if slip == 3 { objected.catch_up(Moment.epoch() - 1m) }
  if slip == 2 { add_reading(edit objected, 1) }
  expect broken_by("ann", objected, state => {
    match slip {
      0 => end_objection(edit state, "ann", :withdrawn(Moment.epoch()))
      1 => add_reading(edit state, 1)
      2 => count_reader(edit state, "ann")
      else => state.catch_up(Moment.epoch())
    }

    ann = signed("ann")
    if is_reply { put_reply(edit state, ann) } else { put_referral(edit state, ann) }
  }) == "a reply or a referral changes no outcome, clock or reader"
}

// ## Groups

test "only a steward decides who is in a group" {
  expect broken_by("sam", forum(), state => state.seats.remove(("nairobi", "ann"))) == ""
  expect broken_by("ann", forum(), state => state.seats.remove(("nairobi", "ann")))
    == "only a steward decides who is in a group"
}

// Changes Nairobi, and records that in someone's name.
fn set(edit state: State, by: Str, setting: Setting) {
  var group = state.groups.get("nairobi") else panic("it's there")
  was = group.set(setting)
  state.groups.put("nairobi", group)
  state.group_changes.put(("nairobi", "c"), GroupChange { by: signed(by), was, now: setting })
}

// The same as `broken_by`, for a change that's recorded as it should be.
fn broken_by_setting(user_id: Str, before: State, setting: Setting) -> Text {
  broken_by(user_id, before, state => set(edit state, user_id, setting))
}

fn shorter_terms() -> Setting { :terms(group_of([], hours: 1).terms) }

fn no_interests() -> Setting { :interests(Set()) }

fn more_interests() -> Setting { :interests(Set.of(["billing", "labs"])) }

test "only a steward sets a group's terms" {
  expect broken_by_setting("sam", forum(), shorter_terms()) == ""
  expect broken_by_setting("ann", forum(), shorter_terms()) == "only a steward sets a group's terms"
}

test "only its members or a steward change a group" {
  expect broken_by_setting(each("ann", "sam"), forum(), more_interests()) == ""
  expect broken_by_setting("bo", forum(), each(more_interests(), no_interests()))
    == "only its members or a steward change a group"
}

test "only a steward makes a change that could cost a group" {
  var away = forum(), group = group_of(["billing"])
  today = time.date(Moment.epoch())
  group.calendar.holidays = [Holiday { first: today, last: today }]
  away.groups.put("nairobi", group)
  setting: Setting = match each(Risk.all) {
    :other_zone => :calendar(Calendar { ..group.calendar, zone: "Africa/Accra" })
    :more_hours => {
      group.calendar.hours[0].to = "17:01"
      :calendar(group.calendar)
    }
    :fewer_holidays => :calendar(Calendar { ..group.calendar, holidays: [] })
    :fewer_interests => :interests(Set.of(["labs"]))
  }

  expect broken_by_setting("sam", away, setting) == ""
  expect broken_by_setting("ann", away, setting)
    == "only a steward makes a change that could cost a group"
}

fn edit_entry(edit state: State, change: fn(edit GroupChange)) {
  _ = state.group_changes.update(("nairobi", "c"), change)
}

test "each change to a group is recorded" {
  rule = "each change to a group is recorded"
  setting = each(shorter_terms(), no_interests(), Setting.calendar(office_hours("Africa/Accra")))
  expect broken_by("sam", forum(), state => {
    set(edit state, "sam", setting)
    state.group_changes.remove(("nairobi", "c"))
  }) == rule

  expect broken_by("sam", forum(), state => state.groups.remove("nairobi")) == rule
}

test "an entry has the whole of what changed, as it was and as it is" {
  setting = each(shorter_terms(), no_interests(), Setting.calendar(office_hours("Africa/Accra")))
  slip = each(0..3)
  expect broken_by("sam", forum(), state => {
    set(edit state, "sam", setting)
    match slip {
      0 => edit_entry(edit state, entry => { entry.was = entry.now })
      1 => edit_entry(edit state, entry => { entry.now = entry.was })
      else => set(edit state, "sam", more_interests())  // This writes over the first entry.
    }
  }) == "a group's record only gains true entries, in the caller's name"
}

test "a group's record only gains true entries, in the caller's name" {
  rule = "a group's record only gains true entries, in the caller's name"
  expect broken_by("ann", forum(), state => set(edit state, "sam", more_interests())) == rule
  expect broken_by("ann", forum(), state => {
    set(edit state, "ann", more_interests())
    edit_entry(edit state, entry => { entry.by.at -= 1m })
  }) == rule

  var changed = forum()
  set(edit changed, "ann", more_interests())
  entry = changed.group_changes.get(("nairobi", "c")) else panic("it's there")
  expect broken_by("ann", forum(), state => state.group_changes.put(("nairobi", "c"), entry))
    == rule
  expect broken_by("sam", changed, state => state.group_changes.remove(("nairobi", "c"))) == rule
  expect broken_by_setting("ann", changed, more_interests()) == rule
}

// ## Skips

fn put_skip(edit state: State, version: Int = 1) { state.skips.put(("p", "ann"), Skip { version }) }

test "only a member skips an open proposal's current version, or takes that back" {
  rule = "only a member skips an open proposal's current version, or takes that back"
  expect broken_by("ann", forum(), state => put_skip(edit state)) == ""
  expect broken_by(each("bo", "sam", ""), forum(), state => put_skip(edit state)) == rule
  expect broken_by("ann", forum(), state => put_skip(edit state, version: 2)) == rule
  expect broken_by("ann", adopted_forum(), state => put_skip(edit state)) == rule

  var skipped = forum()
  put_skip(edit skipped)
  expect broken_by("ann", skipped, state => state.skips.remove(("p", "ann"))) == ""
  expect broken_by("sam", skipped, state => state.skips.remove(("p", "ann"))) == rule
}

test "a skip changes nothing else" {
  slip = each(0..5)
  var before = objected_forum()
  if slip == 1 { add_reading(edit before, 1) }
  if slip == 2 { before.catch_up(Moment.epoch() - 1m) }
  expect broken_by("ann", before, state => {
    match slip {
      0 => add_reading(edit state, 1)
      1 => count_reader(edit state, "ann")
      2 => state.catch_up(Moment.epoch())
      3 => end_objection(edit state, "ann", :withdrawn(Moment.epoch()))
      else => state.switch_clocks_off(Moment.epoch())
    }

    put_skip(edit state)
  }) == "a skip changes nothing else"
}
