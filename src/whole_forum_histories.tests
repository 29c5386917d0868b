// Sends generated histories of requests to the server, and after each one compares every proposal,
// inbox and to-do list with whole_forum_model.tests.
//
// Each request is sent at half past a minute, and the comparison comes just after the next tick.
// Requests and restarts take a moment, and a clock that lost a millisecond could be a minute short.
// So what starts a clock is a little early, and what stops one a little late. That puts the server
// ahead by ten seconds at most, which changes no whole minute, so the comparison can be exact.
import json
import time
import server/scenarios { Reply, TestClient, checkpoint, kill, power_loss, start, wait }
import ./calendar { Calendar, Holiday, Shift, Weekday }
import ./group { Terms }
import ./samples { at, wording_of }
import ./scenes {
  confirm, log_in, object_with, pass, refer, reply_to, rule_on, sign_up, skip, unskip, with_server,
}
import ./whole_forum_model { Edit, Hours, Kind, Model, Motion, Part, Person, Region, Request, Slot }
import ./wording { Wording }

with scenarios

type Minutes = Int where 1 <= it <= 70
type DownHours = Int where 1 <= it <= 12
type DownMinutes = Int where 0 <= it <= 6

type Step =
  | send(Request)
  | read_by_all(Slot)
  | pass(Minutes)
  | outage(DownHours)
  | lose_power(DownMinutes)

// What the clients remember of a proposal. `objections` has the paths of those that stand.
data Posted { path: Text, wording: Wording, objections: List<Text> = [] }

type Run { model: Model, clients: List<TestClient>, posted: List<Posted> = [] }

fn monday() -> Moment { at("2027-03-01T00:00") }

fn wait_until(since_monday: Duration) {
  loop {
    left = monday() + since_monday - Clock.now()
    if left <= 0s { return }
    wait(min(left, 10m))  // A longer wait would skip ticks.
  }
}

fn Run.take_step(edit self, step: Step) {
  match step {
    :send(request) => @send_to_both(request)
    :read_by_all(slot) => for person in Person.all { @send_to_both(:confirm(slot, person)) }
    :pass(minutes) => for _ in 0..2 * minutes { @model.pass_half_minute() }
    :outage(hours) => {
      kill()
      @restart_after(1h * hours)
    }
    :lose_power(minutes) => {
      power_loss()
      @restart_after(1m * minutes)
    }
  }

  wait_until(@model.now + 5s)
}

// The model counts none of the time since the last tick, however short the outage is.
fn Run.restart_after(edit self, outage: Duration) {
  @model.now += outage + 30s
  wait_until(@model.now - 300ms)
  start([])
  @model.pass_half_minute()
}

// ## Requests

fn Run.send_to_both(edit self, request: Request) {
  if not @has_target(request) { return }
  @model.pass_half_minute()

  var after = copy @model
  is_accepted = after.accepts(request)
  stops_a_clock = match request {
    :object(_, _) | :withdraw(_) | :uphold(_) | :unseat(_, _) => true
    :set_calendar(region, _, _) => is_accepted and not after.is_at_work(region, after.now)
    else => false
  }

  wait_until(@model.now + if stops_a_clock { 50ms } else { -50ms })
  expect @send(request).status() / 100 == if is_accepted { 2 } else { 4 }
  @model = after
  @model.pass_half_minute()
}

fn Run.has_target(self, request: Request) -> Bool {
  match request {
    :post(_, _, _) => @posted.size < 3
    :edit_it(slot, _) | :withdraw(slot) | :confirm(slot, _) | :object(slot, _) =>
      slot < @posted.size
    :skip(slot, _) | :unskip(slot, _) => slot < @posted.size
    :take_back(slot) | :overrule(slot) | :uphold(slot) | :reply(slot, _) | :refer(slot, _) =>
      slot < @posted.size and not @posted[slot].objections.is_empty()
    else => true
  }
}

fn Run.client(self, person: Person) -> TestClient { @clients[Int(person)] }

fn Run.send(edit self, request: Request) -> Reply {
  olga = @client(:olga)
  match request {
    :post(author, first, second) => {
      wording = wording_of([first.name, second.name])
      reply = @client(author).post("/proposals", json.encode(wording))
      if reply.status() == 201 {
        @posted.push(Posted { path: "/proposals/{reply.text_at("id")}", wording })
      }

      reply
    }
    :edit_it(slot, change) => {
      (motion, posted) = (@model.motions[slot], @posted[slot])
      body = edited_json(posted.wording, change, motion.version)
      reply = @client(motion.author).put(posted.path, body)
      if reply.status() == 200 { @posted[slot].wording = json.decode<Wording>(body) }
      reply
    }
    :withdraw(slot) =>
      @client(@model.motions[slot].author).post("{@posted[slot].path}/withdrawal", "")
    :confirm(slot, reader) =>
      confirm(@client(reader), @posted[slot].path, @model.motions[slot].version)
    :skip(slot, person) => skip(@client(person), @posted[slot].path)
    :unskip(slot, person) => unskip(@client(person), @posted[slot].path)
    :object(slot, objector) => {
      path = @posted[slot].path
      reply = object_with(@client(objector), path, "No.")
      if reply.status() == 201 {
        @posted[slot].objections.push("{path}/objections/{reply.text_at("id")}")
      }

      reply
    }
    :take_back(slot) | :overrule(slot) | :uphold(slot) => {
      objection = @posted[slot].objections[0]
      reply = match request {
        :overrule(_) => rule_on(olga, objection, "overruled")
        :uphold(_) => rule_on(olga, objection, "upheld")
        else =>
          @client(@model.motions[slot].disputes[0].objector).post("{objection}/withdrawal", "")
      }

      if reply.status() == 200 { @posted[slot].objections.remove(0) }
      reply
    }
    :reply(slot, person) => reply_to(@client(person), @posted[slot].objections[0])
    :refer(slot, person) => refer(@client(person), @posted[slot].objections[0])
    :follow(region, parts) => {
      body = json.object().put("interests", parts.map(part => Text(part.name)))
      if @model.teams.has(region) { return olga.put("/groups/{region}/interests", body.finish()) }
      group = body.put("name", region.name).put("calendar", calendar_of(region, :all_day, false))
      olga.post("/groups", group.put("terms", terms_of(1, 1)).finish())
    }
    :set_terms(region, hours, readers) =>
      olga.put("/groups/{region}/terms", json.encode(terms_of(hours, readers)))
    :set_calendar(region, hours, has_monday_off) =>
      olga.put("/groups/{region}/calendar", json.encode(calendar_of(region, hours, has_monday_off)))
    :seat(region, person) => olga.put("/groups/{region}/members/{person}", "")
    :unseat(region, person) => olga.delete("/groups/{region}/members/{person}")
  }
}

// It's JSON, since dropping the last part leaves something that isn't a Wording.
fn edited_json(wording: Wording, change: Edit, version: Int) -> Text {
  var title: Text = wording.title, text = wording.text
  var parts = Map.of(wording.parts.keys(), name => (Text(name), wording.parts[name]))
  match change {
    :retitle => title = "Take {version}"
    :rewrite => text += " And more."
    :respace => text += " "
    :reword(part) => parts[part.name] = "As of version {version}."
    :drop(part) => parts.retain((name, _) => name != part.name)
  }

  json.object().put("title", title).put("text", text).put("parts", parts).finish()
}

fn terms_of(hours: Int, readers: Int) -> Terms {
  Terms { working_hours: hours, min_readers: readers }
}

fn calendar_of(region: Region, hours: Hours, has_monday_off: Bool) -> Calendar {
  if hours is :away {
    last = time.date(at("9999-12-31T00:00"))
    holidays: List<Holiday> = [Holiday { first: time.date(monday()), last }]
    return Calendar { ..calendar_of(region, :all_day, false), holidays }
  }

  shift = Shift {
    days: Set.of(Weekday.all[..hours.days]),
    from: "{hours.from.zero_pad(2)}:00",
    to: "{hours.to.zero_pad(2)}:00",
  }

  var calendar = Calendar { zone: region.zone, hours: [shift] }
  if has_monday_off {
    calendar.holidays = [Holiday { first: time.date(monday()), last: time.date(monday()) }]
  }

  calendar
}

// ## Comparing

fn texts_at(reply: Reply, path: Str) -> Set<Text> { json.decode<Set<Text>>(reply.json_at(path)) }

// Reads a time, to the nearest half minute.
fn time_at(reply: Reply, path: Str) -> Duration? {
  moment = try json.decode<Moment?>(reply.json_at(path))
  30s * ((moment - monday() + 15s) / 30s)
}

fn Run.compare(self) {
  adoptions = @model.motions.map(motion => @model.earliest_adoption(motion))
  for slot, motion in @model.motions {
    shown = @client(:olga).get(@posted[slot].path)
    compare_proposal(shown, motion)
    expect time_at(shown, "earliest_adoption") == adoptions[slot]
    @compare_hours_ends(shown, motion)
    @compare_holdups(@posted[slot], motion)
  }

  for person in Person.all {
    @compare_inbox(person, adoptions)
    @compare_todo(person)
  }
}

fn Run.compare_hours_ends(self, shown: Reply, motion: Motion) {
  for region, tally in motion.tallies {
    expect time_at(shown, "groups.{region}.hours_end_at")
      == if motion.is_running() { @model.hours_end(region, tally) } else { none }
  }
}

fn Run.compare_holdups(self, posted: Posted, motion: Motion) {
  shown = @client(:olga).get("{posted.path}/holdups")
  listed = List.filled_by(shown.int_at("holdups.size"), i => {
    kind = shown.text_at("holdups.{i}.kind")
    if kind is "answer" | "reconsider" | "ruling" {
      path = "{posted.path}/objections/{shown.text_at("holdups.{i}.objection")}"
      return "{kind} {posted.objections.find(path) else panic("it doesn't stand")}"
    }

    (group, needed) = (shown.text_at("holdups.{i}.group"), shown.int_at("holdups.{i}.needed"))
    "{kind} {group} {needed} {json.decode<List<Text>>(shown.json_at("holdups.{i}.unread")).join(",")}"
  })

  expect listed == @model.holdups(motion).map(holdup => "{holdup.kind} {holdup.about}")
}

fn Run.compare_todo(self, person: Person) {
  shown = @client(person).get("/todo")
  expect shown.status() == if @model.is_member(person) { 200 } else { 403 }
  if not @model.is_member(person) { return }

  var expected = List<(Text, List<Text>)>()
  for slot, motion in @model.motions {
    own = @model.holdups(motion).filter(holdup => holdup.listed_for(motion).has(person))
    kinds = Kind.all.filter(kind => own.any(holdup => holdup.kind == kind))
    if not own.is_empty() {
      expected.push((@posted[slot].path, kinds.map(kind => Text(kind.name))))
    }
  }

  expect expected == List.filled_by(shown.int_at("items.size"), i => {
    kinds = json.decode<List<Text>>(shown.json_at("items.{i}.kinds"))
    ("/proposals/{shown.text_at("items.{i}.proposal.id")}", kinds)
  })
}

fn compare_proposal(shown: Reply, motion: Motion) {
  expect shown.text_at("status") == motion.standing.name
    and shown.int_at("version") == motion.version
  expect shown.int_at("standing_objections") == motion.disputes.size
  if motion.standing is :adopted { expect time_at(shown, "decided_at") == motion.adopted_at }

  expect json.decode<Map<Text, json.RawJson>>(shown.json_at("groups")).size == motion.tallies.size
  for region, tally in motion.tallies {
    expect shown.int_at("groups.{region}.minutes_counted") == tally.had / 1m
    expect texts_at(shown, "groups.{region}.readers")
      == Set.of(tally.readers.map(reader => Text(reader.name)))
    expect shown.json_at("groups.{region}.terms")
      == json.encode(terms_of(tally.hours_owed, tally.readers_owed))
  }

  seen_by = List.filled_by(
    shown.int_at("seen_by.size"),
    i => (shown.text_at("seen_by.{i}.name"), shown.int_at("seen_by.{i}.version")),
  )
  expect seen_by.sorted()
    == motion.seen_by.map((person, version) => (Text(person.name), version)).sorted()
}

type Silence = about_to_count | counted | paused
data Line { silence: Silence, adoption: Duration?, has_read: Bool }

fn Run.compare_inbox(self, person: Person, adoptions: [Duration?]) {
  inbox = @client(person).get("/inbox")
  expect inbox.status() == if @model.is_member(person) { 200 } else { 403 }
  if not @model.is_member(person) { return }

  var expected = Map<Text, Line>()
  for slot, motion in @model.motions {
    own = motion.tallies.filter((region, _) => @model.teams[region].members.has(person))
    if motion.standing is not :open or motion.author == person or own.is_empty() { continue }
    has_read = own.all((_, tally) => tally.readers.has(person))
    silence: Silence = if not motion.disputes.is_empty() {
      :paused
    } else if has_read and motion.needs_only_readers() {
      :counted
    } else {
      :about_to_count
    }

    expected[@posted[slot].path] = Line { silence, adoption: adoptions[slot], has_read }
  }

  listed = List.filled_by(inbox.int_at("items.size"), i => {
    (
      "/proposals/{inbox.text_at("items.{i}.proposal.id")}",
      Line {
        silence: Silence.from_name(inbox.text_at("items.{i}.silence"))
          else panic("that's no silence"),
        adoption: time_at(inbox, "items.{i}.earliest_adoption"),
        has_read: inbox.json_at("items.{i}.has_read") == "true",
      },
    )
  })

  expect listed.size == expected.size and Map.of_pairs(listed) == expected
  expect listed
    .map(((_, line)) => (Int(line.silence), line.adoption is none, line.adoption else 0s))
    .is_sorted()
}

// ## Histories

// Two groups and two proposals, the first of which only lacks its hours. There's no west yet.
fn opening() -> List<Step> {
  requests: List<Request> = [
    :follow(:east, Set.of([Part.labs])),
    :follow(:middle, Set.of([Part.billing])),
    :seat(:east, :ann),
    :seat(:east, :bo),
    :seat(:middle, :bo),
    :seat(:middle, :cruz),
    :post(:ann, :labs, :billing),
    :post(:cruz, :labs, :labs),
    :confirm(0, :bo),
  ]
  requests.map(request => Step.send(request))
}

// Returns what became of each proposal.
fn run(steps: List<Step>) -> List<Text> {
  var standings = List<Text>()
  with_server(() => {
    clients: List<TestClient> = [sign_up("ann"), sign_up("bo"), sign_up("cruz"), log_in("olga")]
    var run = Run { model: Model { now: 9h + 1m }, clients }
    for step in opening() { run.take_step(step) }

    for step in steps {
      run.take_step(step)
      run.compare()
    }

    standings = run.model.motions.map(motion => Text(motion.standing.name))
  })

  standings
}

type History = List<Step> where 10 <= it.size <= 30

test "the server agrees with a plain model of the forum" (steps: History) {
  set_time_limit(120s)
  _ = run(steps + [Step.read_by_all(0), :read_by_all(1), :pass(61)])
}

type Exchange = List<Request> where 10 <= it.size <= 20

// Few of the histories above have an objection for long enough to get it answered.
test "they agree on whose turn it is" (requests: Exchange) {
  set_time_limit(120s)
  objections: List<Request> = [
    :object(0, :cruz),
    :object(1, :bo),
    :reply(1, :cruz),
    :object(0, :ann),
  ]
  _ = run((objections + requests).map(request => Step.send(request)))
}

// Nor do many have a skip that leaves a holdup to someone else.
test "they agree on whose list a skipped proposal is on" (requests: Exchange) {
  set_time_limit(120s)
  skips: List<Request> = [
    :seat(:east, :olga),
    :skip(1, :ann),
    :skip(1, :bo),
    :set_terms(:east, 1, 2),
    :skip(0, :olga),
  ]
  _ = run((skips + requests).map(request => Step.send(request)))
}

// Nor do many leave an author alone in a group, with time to pass.
test "they agree on the clocks of a group that has just an author" (steps: History) {
  set_time_limit(120s)
  alone: List<Step> = [
    :send(:unseat(:east, :bo)),
    :send(:confirm(1, :ann)),
    :send(:post(:cruz, :billing, :labs)),
    :send(:unseat(:middle, :bo)),
    :pass(5),
  ]
  _ = run(alone + steps)
}

test "they agree on a history that has every kind of step" {
  set_time_limit(120s)
  steps: List<Step> = [
    :send(:set_terms(:east, 2, 2)),
    :send(:set_terms(:east, 1, 1)),
    :pass(20),
    :send(:follow(:west, Set.of([Part.billing, :pharmacy]))),
    :send(:set_calendar(:west, :office, false)),
    :send(:seat(:west, :cruz)),
    :send(:post(:bo, :pharmacy, :billing)),
    :send(:skip(1, :ann)),
    :send(:skip(1, :bo)),
    :send(:unskip(1, :ann)),
    :send(:object(0, :cruz)),
    :send(:object(0, :bo)),
    :send(:object(2, :ann)),
    :send(:reply(0, :ann)),
    :send(:reply(0, :olga)),
    :send(:reply(0, :cruz)),
    :send(:refer(0, :bo)),
    :send(:refer(0, :cruz)),
    :send(:set_calendar(:middle, :away, false)),
    :send(:set_calendar(:middle, :mornings, true)),
    :pass(30),
    :send(:overrule(0)),
    :send(:edit_it(0, :respace)),
    :send(:take_back(0)),
    :send(:edit_it(0, :reword(:billing))),
    :send(:edit_it(1, :retitle)),
    :send(:edit_it(2, :drop(:billing))),
    :send(:edit_it(2, :rewrite)),
    :lose_power(2),
    :send(:seat(:east, :cruz)),
    :read_by_all(0),
    :send(:unseat(:east, :bo)),
    :send(:withdraw(1)),
    :send(:uphold(2)),
    :send(:set_calendar(:middle, :office, false)),
    :outage(3),
    :pass(70),
    :pass(70),
  ]
  expect run(steps) == ["adopted", "withdrawn", "rejected"]
}
