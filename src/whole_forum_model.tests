// The whole forum, written from NOTES.md in the plainest way, with none of the server's code. Each
// clock is a counter that's added to every half minute. whole_forum_histories.tests runs it beside
// the server.

pub type Person = ann | bo | cruz | olga  // Olga is the owner, and the only steward.
pub type Part = labs | billing | pharmacy

pub table Region | zone: Str        | utc_offset: Int {
  east           | "Africa/Nairobi" | 3
  middle         | "UTC"            | 0
  west           | "America/Lima"   | -5
}

// Each is kept on the first `days` days of the week.
pub table Hours | days: Int | from: Int | to: Int {
  all_day       | 7         | 0         | 24
  office        | 5         | 9         | 17
  mornings      | 7         | 5         | 11
  away          | 0         | 0         | 24  // on a holiday without end
}

pub type OneOrTwo = Int where 1 <= it <= 2

pub data Team {
  follows: Set<Part>,
  hours: Hours = :all_day,
  has_monday_off: Bool = false,
  hours_owed: OneOrTwo = 1,
  readers_owed: OneOrTwo = 1,
  members: Set<Person> = Set(),
}

fn Team.has_member_besides(self, author: Person) -> Bool {
  @members.any(person => person != author)
}

pub data Tally {
  parts: Set<Part> = Set(),
  hours_owed: Int = 0,
  readers_owed: Int = 0,
  had: Duration = 0s,
  readers: Set<Person> = Set(),
  had_with_readers: Duration = 0s,  // since it was last short of them
}

fn Tally.has_readers(self) -> Bool { @readers.size >= @readers_owed }

fn Tally.count_half_minute(edit self) {
  @had += 30s
  if @has_readers() { @had_with_readers += 30s }
}

// Whether its hours, or a last hour that has begun, aren't over.
fn Tally.is_owed_time(self) -> Bool {
  @had < 1h * @hours_owed or (@has_readers() and @had_with_readers < 1h)
}

pub type Standing = open | adopted | withdrawn | rejected

pub data Dispute { objector: Person, is_authors_turn: Bool = true, is_referred: Bool = false }

pub data Motion {
  author: Person,
  parts: Set<Part>,
  version: Int = 1,
  standing: Standing = :open,
  tallies: Map<Region, Tally> = Map(),
  disputes: List<Dispute> = [],  // one for each objection that stands, oldest first
  seen_by: Map<Person, Int> = Map(),
  skipped_by: Set<Person> = Set(),
  adopted_at: Duration? = none,
}

pub fn Motion.needs_only_readers(self) -> Bool {
  @tallies.all((_, tally) => not tally.is_owed_time())
    and @tallies.any((_, tally) => not tally.has_readers())
}

// Rewording a part adds it if it isn't named.
pub type Edit = retitle | rewrite | respace | reword(Part) | drop(Part)

// The position of a proposal, among those that were posted.
pub type Slot = Int where 0 <= it <= 2

pub type Request =
  | post(Person, Part, Part)
  | edit_it(Slot, Edit)
  | withdraw(Slot)
  | confirm(Slot, Person)
  | skip(Slot, Person)
  | unskip(Slot, Person)
  | object(Slot, Person)
  | take_back(Slot)  // This and the next four are about its oldest objection.
  | overrule(Slot)
  | uphold(Slot)
  | reply(Slot, Person)
  | refer(Slot, Person)
  | follow(Region, Set<Part>)  // This creates the group if there's none.
  | set_terms(Region, OneOrTwo, OneOrTwo)
  | set_calendar(Region, Hours, Bool)
  | seat(Region, Person)
  | unseat(Region, Person)

// Times are measured from the start of Monday in UTC.
pub data Model { now: Duration, teams: Map<Region, Team> = Map(), motions: List<Motion> = [] }

// ## Time

pub fn Model.is_at_work(self, region: Region, at: Duration) -> Bool {
  (team, hour) = (@teams[region], at / 1h + region.utc_offset)
  if team.has_monday_off and hour < 24 { return false }
  hour / 24 % 7 < team.hours.days and team.hours.from <= hour % 24 < team.hours.to
}

pub fn Model.pass_half_minute(edit self) {
  at_work = @teams.keys().filter(region => @is_at_work(region, @now))
  @now += 30s
  for edit motion in @motions {
    if not motion.is_running() { continue }
    for region, edit tally in motion.tallies {
      if at_work.has(region) and @teams[region].has_member_besides(motion.author) {
        tally.count_half_minute()
      }
    }

    all_heard = motion.tallies.all((_, tally) => tally.has_readers() and not tally.is_owed_time())
    if all_heard and @now.seconds() % 60 == 0 {
      motion.standing = :adopted
      motion.adopted_at = @now
    }
  }
}

// When the group will be owed no more time, if its clock runs. It's none if that will never be.
pub fn Model.hours_end(self, region: Region, tally: Tally) -> Duration? {
  if tally.is_owed_time() and @teams[region].hours is :away { return none }
  var at = @now, ahead = copy tally
  while ahead.is_owed_time() {
    if @is_at_work(region, at) { ahead.count_half_minute() }
    at += 30s
  }

  at
}

pub fn Motion.is_running(self) -> Bool { @standing is :open and @disputes.is_empty() }

// When it could be adopted, if every group had its readers from now on.
pub fn Model.earliest_adoption(self, motion: Motion) -> Duration? {
  if not motion.is_running() { return none }
  var latest = @now
  for region, tally in motion.tallies {
    latest = max(latest, try @hours_end(region, Tally { ..tally, readers: Set.of(Person.all) }))
  }

  latest
}

// ## Holdups

pub type Kind = readers | members | calendar | answer | reconsider | ruling

// `about` is a group with its lack of readers and its unread members, or an objection's position.
pub data Holdup { kind: Kind, about: Text, waits_on: List<Person> }

// Whose lists it's on. Skips give way if they'd leave it on nobody's.
pub fn Holdup.listed_for(self, motion: Motion) -> List<Person> {
  left = @waits_on.filter(person => not motion.skipped_by.has(person))
  if left.is_empty() { @waits_on } else { left }
}

pub fn Model.holdups(self, motion: Motion) -> List<Holdup> {
  var found = List<Holdup>()
  if motion.standing is not :open { return found }
  stewards: List<Person> = [:olga]
  for region in Region.all {
    (tally, team) = (motion.tallies.get(region) else continue, @teams[region])
    unread = Person.all.filter(person => {
      team.members.has(person) and person != motion.author and not tally.readers.has(person)
    })

    needed = if tally.has_readers() { 0 } else { tally.readers_owed - tally.readers.size }
    about = "{region} {needed} {unread.map(person => Text(person.name)).join(",")}"
    if 0 < needed <= unread.size {
      found.push(Holdup { kind: :readers, about, waits_on: unread })
    }

    if needed > unread.size
        or (not team.has_member_besides(motion.author) and tally.is_owed_time()) {
      found.push(Holdup { kind: :members, about, waits_on: stewards })
    }

    if team.hours is :away and tally.is_owed_time() {
      found.push(Holdup { kind: :calendar, about, waits_on: stewards })
    }
  }

  for i, dispute in motion.disputes {
    is_authors = dispute.is_authors_turn and dispute.objector != motion.author
    party = if is_authors { motion.author } else { dispute.objector }
    found.push(
      if dispute.is_referred or not @is_member(party) {
        Holdup { kind: :ruling, about: "{i}", waits_on: stewards }
      } else {
        Holdup {
          kind: if is_authors { :answer } else { :reconsider },
          about: "{i}",
          waits_on: [party],
        }
      }
    )
  }

  found
}

// ## Requests

pub fn Model.is_member(self, person: Person) -> Bool {
  person is :olga or @teams.any((_, team) => team.members.has(person))
}

fn Model.is_followed(self, part: Part) -> Bool { @teams.any((_, team) => team.follows.has(part)) }

fn Tally.restart(edit self) {
  @had = 0s
  @readers.clear()
  @had_with_readers = 0s
}

fn Model.notice_teams(edit self) {
  for edit motion in @motions {
    if motion.standing is not :open { continue }
    for region, team in @teams {
      for part in team.follows.intersection(motion.parts) {
        edit tally = motion.tallies.get_or_insert(region, Tally {})
        if not tally.parts.has(part) { tally.restart() }
        tally.parts.add(part)
      }

      if edit motion.tallies.get(region) is some(tally) {
        tally.hours_owed = max(tally.hours_owed, team.hours_owed)
        tally.readers_owed = max(tally.readers_owed, team.readers_owed)
        if not tally.has_readers() { tally.had_with_readers = 0s }
      }
    }
  }
}

// Makes the request, and returns whether it's accepted.
pub fn Model.accepts(edit self, request: Request) -> Bool {
  var changed = copy self
  if not changed.apply(request) { return false }
  changed.notice_teams()
  self = changed
  true
}

fn Model.apply(edit self, request: Request) -> Bool {
  match request {
    :post(author, first, second) => {
      @motions.push(Motion { author, parts: Set.of([first, second]) })
      @is_member(author) and @is_followed(first) and @is_followed(second)
    }
    :edit_it(slot, change) => @may_act(@motions[slot].author, slot) and @revise(slot, change)
    :withdraw(slot) => {
      may = @may_act(@motions[slot].author, slot)
      @motions[slot].standing = :withdrawn
      may
    }
    :confirm(slot, reader) => {
      edit motion = @motions[slot]
      motion.seen_by[reader] = motion.version
      for region, edit tally in motion.tallies {
        if @teams[region].members.has(reader) { tally.readers.add(reader) }
      }

      reader != motion.author and @may_act(reader, slot)
    }
    :skip(slot, person) => {
      @motions[slot].skipped_by.add(person)
      @may_act(person, slot)
    }
    :unskip(slot, person) => {
      @motions[slot].skipped_by.swap_remove(person)
      @may_act(person, slot)
    }
    :object(slot, objector) => {
      @motions[slot].disputes.push(Dispute { objector })
      @may_act(objector, slot)
    }
    :take_back(slot) => {
      objector = @motions[slot].disputes.remove(0).objector
      @may_act(objector, slot)
    }
    :overrule(slot) | :uphold(slot) => {
      objector = @motions[slot].disputes.remove(0).objector
      may = @may_act(:olga, slot) and objector is not :olga and @motions[slot].author is not :olga
      if request is :uphold(_) { @motions[slot].standing = :rejected }
      may
    }
    :reply(slot, person) => {
      (author, objector) = (@motions[slot].author, @motions[slot].disputes[0].objector)
      if person == author { @motions[slot].disputes[0].is_authors_turn = false }
      if person == objector { @motions[slot].disputes[0].is_authors_turn = true }
      @may_act(person, slot) and [author, objector, :olga].has(person)
    }
    :refer(slot, person) => {
      (author, objector) = (@motions[slot].author, @motions[slot].disputes[0].objector)
      @motions[slot].disputes[0].is_referred = true
      @may_act(person, slot) and [author, objector].has(person)
    }
    :follow(region, parts) => {
      @teams.get_or_insert(region, Team { follows: parts }).follows = parts
      true
    }
    :set_terms(region, hours_owed, readers_owed) => {
      team = @teams.get(region) else return false
      @teams[region] = Team { ..team, hours_owed, readers_owed }
      true
    }
    :set_calendar(region, hours, has_monday_off) => {
      team = @teams.get(region) else return false
      @teams[region] = Team { ..team, hours, has_monday_off }
      true
    }
    :seat(region, person) => {
      edit team = @teams.get(region) else return false
      team.members.add(person)
      true
    }
    :unseat(region, person) => {
      edit team = @teams.get(region) else return false
      team.members.swap_remove(person)
    }
  }
}

fn Model.may_act(self, person: Person, slot: Slot) -> Bool {
  @is_member(person) and @motions[slot].standing is :open
}

fn Model.revise(edit self, slot: Slot, change: Edit) -> Bool {
  if change is :reword(part) and not @motions[slot].parts.has(part) and not @is_followed(part) {
    return false
  }

  edit motion = @motions[slot]
  if change is :reword(part) { motion.parts.add(part) }
  if change is :drop(part) and not motion.parts.swap_remove(part) { return true }
  motion.version += 1
  motion.skipped_by.clear()
  for edit dispute in motion.disputes { dispute.is_authors_turn = false }

  for _, edit tally in motion.tallies {
    is_affected = match change {
      :retitle | :rewrite => true
      :respace => false
      :reword(part) | :drop(part) => tally.parts.has(part)
    }

    if is_affected { tally.restart() }
  }

  not motion.parts.is_empty()
}
