// The stored data. rules.stet has the rules that every change to it has to pass, and clocks.stet
// says when time is counted.
part clocks, rules
part rules/adoption, rules/clocks, rules/readers, rules/edits, rules/decisions
part rules/objections, rules/replies, rules/groups, rules/skips

import server/saved_state { Tx }
import server/store
import ./group { Group, Setting, Terms }
import ./objection { Objection, ObjectionReply }
import ./proposal { Proposal, Signature, Status }
import ./timesheet { Attendance, Timesheet }
import ./wording { Wording }

// Stewards run the forum, and its owner is the steward who appoints the others.
pub const no_role = 0
pub const steward_role = 1
pub const owner_role = 2

// An accepted request to change a group.
pub data GroupChange { by: Signature, was: Setting, now: Setting }

// A member's place in a group. Accounts are never renamed, so rows can keep their names.
pub data Seat { member_name: Text }

pub data SeatIndexes { member: store.Index<Text> }

pub SeatIndexes is store.Indexes<(Text, Text), Seat> {
  fn add_keys(edit self, key: (Text, Text), _seat: Seat) { @member.add(key.1) }
}

pub data ProposalIndexes { status: store.Index<Text>, open_by_author: store.Index<Text> }

pub ProposalIndexes is store.Indexes<Text, Proposal> {
  fn add_keys(edit self, _id: Text, proposal: Proposal) {
    @status.add(proposal.status.name)
    if proposal.status is :open { @open_by_author.add(proposal.author.id) }
  }
}

// `clocks_started` names the groups whose clocks this version started or restarted.
pub data Version { wording: Wording, at: Moment, clocks_started: List<Text> }

// The latest version that a member has confirmed reading.
pub data Reading { by: Signature, version: Int }

// The version that a member has skipped. It lapses when the proposal has a newer one.
pub data Skip { version: Int }

pub data ObjectionIndexes { objector: store.Index<(Text, Text)> }  // by proposal id and member id

pub ObjectionIndexes is store.Indexes<(Text, Text), Objection> {
  fn add_keys(edit self, key: (Text, Text), objection: Objection) {
    @objector.add((key.0, objection.by.id))
  }
}

// An open proposal that's waiting for a change of its own. It's due at once, whatever the date.
pub data Waiting {}

pub data BacklogIndexes { due: store.Due }

pub BacklogIndexes is store.Indexes<Text, Waiting> {
  fn add_keys(edit self, _id: Text, _waiting: Waiting) { @due.add(Moment.epoch()) }
}

// The clocks are switched on, and this is when the disk last showed that it had room.
pub data Up { had_room_at: Moment }

pub type State {
  // By name.
  pub groups: store.Table<Text, Group> = store.Table(),
  // By group and an id that sorts oldest first.
  pub group_changes: store.Table<(Text, Text), GroupChange> = store.Table(),
  // By group and member id.
  pub seats: store.Table<(Text, Text), Seat, store.InMemory, SeatIndexes> = store.Table(),
  // By id.
  pub proposals: store.Table<Text, Proposal, store.InMemory, ProposalIndexes> = store.Table(),
  // By proposal id and version number.
  pub versions: store.Table<(Text, Int), Version> = store.Table(),
  // By proposal id and member id.
  pub readings: store.Table<(Text, Text), Reading> = store.Table(),
  // By proposal id and objection id.
  pub objections: store.Table<(Text, Text), Objection, store.InMemory, ObjectionIndexes> =
    store.Table(),
  // By proposal id, objection id and an id that sorts oldest first.
  pub replies: store.Table<(Text, Text, Text), ObjectionReply> = store.Table(),
  // By proposal id and member id.
  pub skips: store.Table<(Text, Text), Skip> = store.Table(),
  pub readonly timesheet: Timesheet = Timesheet(),
  // By proposal id.
  pub readonly backlog: store.Table<Text, Waiting, store.InMemory, BacklogIndexes> = store.Table(),
  // It has one row while the clocks are switched on. That isn't saved, so they're off after any
  // restart, and no outage is too short to notice.
  up: store.Table<Text, Up, store.Unsaved> = store.Table(),
}

pub State is store.Tables

pub fn State.new() -> State { State {} }

pub fn State.groups_of(self, member_id: Str) -> Set<Text> {
  claim every group: Text { result.has(group) == @seats.has((group, member_id)) }

  Set.of(@seats.all_with_key(it => it.member, member_id).keys().map(((group, _)) => group))
}

// By member id.
pub fn State.seats_in(self, group: Str) -> Map<Text, Seat> {
  claim every member_id: Text { result.has(member_id) == @seats.has((group, member_id)) }

  Map.of(@seats.all().under(group).to_list(), ((key, seat)) => (key.1, seat))
}

pub fn State.all_groups(self) -> Map<Text, Group> {
  claim every name: Text { identical(result.get(name), @groups.row(name)) }

  @groups.all().to_map()
}

pub fn State.all_terms(self) -> Map<Text, Terms> {
  claim every name: Text { result.get(name) == @groups.row(name)?.terms }

  Map.of(@groups.all().keys(), name => {
    (name, @groups.read(name, group => group.terms) else panic("it was listed"))
  })
}

pub fn State.wording(self, id: Str, version: Int) -> Wording {
  @versions.get((id, version))?.wording else panic("each version of a proposal is saved")
}

// Returns the latest reply to an objection by one of these members.
pub fn State.last_reply(self, id: Str, objection_id: Str, member_ids: [Str]) -> ObjectionReply? {
  for row in @replies.all().under((id, objection_id)).reversed() {
    reply = row.value()
    if member_ids.has(reply.by.id) { return reply }
  }

  none
}

pub fn State.has_skipped(self, id: Str, proposal: Proposal, member_id: Str) -> Bool {
  claim result == (@skips.row((id, member_id)) is some(skip) and skip.version == proposal.version)

  @skips.get((id, member_id))?.version == proposal.version
}

// Returns the ids of all who have skipped it, which is quicker than asking about each member.
pub fn State.skippers(self, id: Str, proposal: Proposal) -> Set<Text> {
  claim every member_id: Text {
    result.has(member_id) == @has_skipped(id, proposal, member_id)
  }

  ever_skipped = Set.of(@skips.all().under(id).keys().map(((_, member_id)) => member_id))
  prove every member_id: Text { ever_skipped.has(member_id) == @skips.has((id, member_id)) }
  ever_skipped.filter(member_id => @has_skipped(id, proposal, member_id))
}

pub fn State.open_proposal_ids(self) -> List<Text> {
  claim every id: Text { result.has(id) == (@proposals.row(id)?.status == :open) }

  @proposals.all_with_key(it => it.status, Status.open.name).keys()
}

// How many of proposals' entries a change to a group rewrites at once. That's under 10 MB.
const batch_entries = 100_000

// Saves a new or changed group, and brings it into the open proposals that affect it. Those that
// don't fit in this change go in the backlog.
pub fn State.save_group(
  edit self,
  name: Str,
  group: Group,
  now: Moment,
  max_entries: Int = batch_entries,
) {
  claim @only_took_in_groups(old self)
  claim every id: Text {
    if @proposals.row(id) is some(proposal) {
      has_true_clocks((old @proposals).row(id), proposal, @timesheet)
    }
  }

  claim every id: Text {
    if @proposals.row(id) is some(proposal) {
      has_whole_last_hours((old @proposals).row(id), proposal, @timesheet)
    }
  }

  claim if (old self).readers_are_on_record() { @readers_are_on_record() }
  claim if (old self).no_group_is_missed() { @no_group_is_missed() }
  claim if (old self).hours_fit_the_dates() and old @timesheet.at <= now { @hours_fit_the_dates() }

  @catch_up(now)
  spec caught_up = self
  @groups.put(name, group)
  var room = max_entries
  ids = @open_proposal_ids()
  for done, id in ids {
    invariant every i in 0..done { @has_told(ids[i], name, group) }
    invariant if caught_up.hours_fit_the_dates() { @hours_fit_the_dates() }
    invariant every other: Text {
      (old @backlog).row(other) is none or @backlog.row(other) is not none
    }

    invariant @only_took_in_groups(old self)

    if @proposals.read(id, proposal => proposal.lags(name, group)) != true { continue }
    entries = @proposals.read(id, proposal => proposal.entry_count()) else panic("it was listed")
    if entries <= room {
      room -= entries
      _ = @proposals.update(id, proposal => proposal.involve(name, group, @timesheet))
    } else {
      @backlog.put(id, Waiting {})
    }
  }
}

spec fn State.only_took_in_groups(self, earlier: State) -> Bool {
  every id: Text {
    identical(@proposals.row(id), earlier.proposals.row(id))
      or (@proposals.row(id) is some(proposal)
        and earlier.proposals.row(id) is some(was)
        and proposal.only_took_in_groups(was, @timesheet))
  }
}

// Counts the time that has passed, and puts what's ready in the backlog. It rewrites no proposal,
// since a row grows with its readers, and many together may be more than one change can write.
pub fn State.tick(edit self, now: Moment) {
  @catch_up(now)
  @note_disk_has_room(now)  // A full disk would refuse this change.
  for id in @open_proposal_ids() {
    if @proposals.read(id, proposal => proposal.is_ready(@timesheet)) == true {
      @backlog.put(id, Waiting {})
    }
  }
}

// Takes a proposal out of the backlog, brings in the groups as they are now, and adopts it if it's
// ready. Nothing else adopts one.
pub fn State.attend_to(edit self, id: Str, now: Moment) {
  claim if (old self).hours_fit_the_dates() and old @timesheet.at <= now { @hours_fit_the_dates() }

  @catch_up(now)
  @backlog.remove(id)
  var proposal = @proposals.get(id) else panic("proposals are never removed")
  if proposal.status is not :open { return }
  proposal.involve_all(@all_groups(), @timesheet)
  if proposal.is_ready(@timesheet) { proposal.adopt(@timesheet) }
  @proposals.put(id, proposal)
}

pub const database = saved_state.Database<State>.new()
