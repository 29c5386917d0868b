// The stored data, and the rules that every change to it has to pass.
import server/saved_state { Tx }
import server/store
import ./group { Group }
import ./objection { Objection }
import ./proposal { Proposal, Signature, Status }
import ./timesheet { Timesheet }
import ./wording { Wording }

// Stewards run the forum, and its owner is the steward who appoints the others.
pub const steward_role = 1
pub const owner_role = 2

// A member's place in a group. Accounts are never renamed, so rows can keep their names.
pub data Seat { member_name: Text }

pub data SeatIndexes { member: store.Index<Text> }

pub SeatIndexes is store.Indexes<(Text, Text), Seat> {
  fn add_keys(edit self, key: (Text, Text), _seat: Seat) { @member.add(key.1) }
}

pub data ProposalIndexes { status: store.Index<Text>, open_by_author: store.Index<Text> }

pub ProposalIndexes is store.Indexes<Text, Proposal> {
  fn add_keys(edit self, _id: Text, proposal: Proposal) {
    @status.add(proposal.status.name)
    if proposal.status is :open { @open_by_author.add(proposal.author.id) }
  }
}

// `clocks_started` names the groups whose clocks this version started or restarted.
pub data Version { wording: Wording, at: Moment, clocks_started: List<Text> }

// The latest version that a member has confirmed reading.
pub data Reading { by: Signature, version: Int }

pub data ObjectionIndexes { objector: store.Index<(Text, Text)> }  // by proposal id and member id

pub ObjectionIndexes is store.Indexes<(Text, Text), Objection> {
  fn add_keys(edit self, key: (Text, Text), objection: Objection) {
    @objector.add((key.0, objection.by.id))
  }
}

// An open proposal that's waiting for a change of its own. It's due at once, whatever the date.
pub data Waiting {}

pub data BacklogIndexes { due: store.Due }

pub BacklogIndexes is store.Indexes<Text, Waiting> {
  fn add_keys(edit self, _id: Text, _waiting: Waiting) { @due.add(Moment.epoch()) }
}

pub type State {
  // By name.
  pub groups: store.Table<Text, Group> = store.Table(),
  // By group and member id.
  pub seats: store.Table<(Text, Text), Seat, store.InMemory, SeatIndexes> = store.Table(),
  // By id.
  pub proposals: store.Table<Text, Proposal, store.InMemory, ProposalIndexes> = store.Table(),
  // By proposal id and version number.
  pub versions: store.Table<(Text, Int), Version> = store.Table(),
  // By proposal id and member id.
  pub readings: store.Table<(Text, Text), Reading> = store.Table(),
  // By proposal id and objection id.
  pub objections: store.Table<(Text, Text), Objection, store.InMemory, ObjectionIndexes> =
    store.Table(),
  pub readonly timesheet: Timesheet = Timesheet(),
  // By proposal id.
  pub readonly backlog: store.Table<Text, Waiting, store.InMemory, BacklogIndexes> = store.Table(),
}

pub State is store.Tables

pub fn State.new() -> State { State {} }

pub fn State.groups_of(self, member_id: Str) -> Set<Text> {
  Set.of(@seats.all_with_key(it => it.member, member_id).keys().map(((group, _)) => group))
}

pub fn State.all_groups(self) -> Map<Text, Group> { @groups.all().to_map() }

pub fn State.wording(self, id: Str, version: Int) -> Wording {
  @versions.get((id, version))?.wording else panic("each version of a proposal is saved")
}

// Call this before changing a group or a proposal, so that the time until now is counted as things
// stood.
pub fn State.catch_up(edit self, now: Moment) { @timesheet.advance(@all_groups(), now) }

pub fn State.open_proposal_ids(self) -> List<Text> {
  @proposals.all_with_key(it => it.status, Status.open.name).keys()
}

// How many of proposals' entries a change to a group rewrites at once. That's under 10 MB.
const batch_entries = 100_000

// Saves a new or changed group, and brings it into the open proposals that affect it. Those that
// don't fit in this change go in the backlog.
pub fn State.save_group(
  edit self,
  name: Str,
  group: Group,
  now: Moment,
  max_entries: Int = batch_entries,
) {
  @catch_up(now)
  @groups.put(name, group)
  var room = max_entries
  for id in @open_proposal_ids() {
    if @proposals.read(id, proposal => proposal.lags(name, group)) != true { continue }
    entries = @proposals.read(id, proposal => proposal.entry_count()) else panic("it was listed")
    if entries <= room {
      room -= entries
      _ = @proposals.update(id, proposal => proposal.involve(name, group, @timesheet))
    } else {
      @backlog.put(id, Waiting {})
    }
  }
}

// Counts the time that has passed, and puts what's ready in the backlog. It rewrites no proposal,
// since a row grows with its readers, and many together may be more than one change can write.
pub fn State.tick(edit self, now: Moment) {
  @catch_up(now)
  for id in @open_proposal_ids() {
    if @proposals.read(id, proposal => proposal.is_ready(@timesheet)) == true {
      @backlog.put(id, Waiting {})
    }
  }
}

// Takes a proposal out of the backlog, brings in the groups as they are now, and adopts it if it's
// ready. Nothing else adopts one.
pub fn State.attend_to(edit self, id: Str, now: Moment) {
  @catch_up(now)
  @backlog.remove(id)
  var proposal = @proposals.get(id) else panic("proposals are never removed")
  if proposal.status is not :open { return }
  proposal.involve_all(@all_groups(), @timesheet)
  if proposal.is_ready(@timesheet) { proposal.adopt(@timesheet) }
  @proposals.put(id, proposal)
}

pub const database = saved_state.Database<State>.new()

pub State is saved_state.Stored {
  keeps_members = true
  keeps_jobs = true

  fn rules(before: State, after: State, edit tx: Tx) {
    // A new table won't compile until it's listed here.
    State { groups, seats, proposals, versions, readings, objections, timesheet, backlog: _ } =
      after
    is_steward = tx.role >= steward_role

    stewards_set_terms =
      is_steward or groups.all_changes(before.groups, (_, was, group) => was?.terms == group?.terms)
    tx.guard_rule("only a steward sets a group's terms", stewards_set_terms)

    groups_speak_for_themselves = is_steward
      or groups.all_changes(before.groups, (name, _, _) => before.seats.has((name, tx.user_id)))
    tx.guard_rule("only its members or a steward change a group", groups_speak_for_themselves)

    stewards_give_seats = is_steward or seats.all_changes(before.seats, (_, _, _) => false)
    tx.guard_rule("only a steward decides who is in a group", stewards_give_seats)

    is_caught_up = timesheet.at == tx.now
      or (groups.all_changes(before.groups, (_, _, _) => false)
        and proposals.all_changes(before.proposals, (_, _, _) => false))
    kept_is_caught_up =
      tx.keeps_rule("time is counted before anything that it depends on changes", is_caught_up)
    proved require kept_is_caught_up

    versions_are_fixed = versions.all_old_rows(before.versions, _ => false)
    kept_versions_are_fixed = tx.keeps_rule("a version is never rewritten", versions_are_fixed)
    proved require kept_versions_are_fixed

    adopted_fairly = proposals.all_changes(before.proposals, (_, _, changed) => {
      changed is not some(proposal)
        or proposal.status is not :adopted
        or after.every_group_was_heard(proposal)
    })

    tx.guard_rule("every affected group is heard before adoption", adopted_fairly)

    decisions_are_final = proposals.all_changes(before.proposals, (_, was, proposal) => {
      proposal is not none and (was is none or was?.status == :open)
    })

    kept_decisions_are_final = tx.keeps_rule(
      "a proposal is never removed, or changed once it's decided",
      decisions_are_final,
    )
    proved require kept_decisions_are_final

    authors_edit = versions.all_changes(before.versions, ((id, number), _, _) => {
      proposals.get(id) is some(proposal)
        and proposal.status is :open
        and proposal.version == number
        and proposal.author.id == tx.user_id
    })

    kept_authors_edit =
      tx.keeps_rule("only its author adds a version to an open proposal", authors_edit)
    proved require kept_authors_edit

    readings_are_true = readings.all_changes(before.readings, ((id, member_id), _, reading) => {
      member_id == tx.user_id
        and proposals.get(id) is some(proposal)
        and proposal.status is :open
        and reading?.version == proposal.version
    })

    kept_readings_are_true =
      tx.keeps_rule("only a member says that they've read an open proposal", readings_are_true)
    proved require kept_readings_are_true

    cleared_rightly = objections.all_changes(before.objections, ((id, _), was, objection) => {
      before.may_change_objection(tx, id, was, objection)
    })

    kept_cleared_rightly =
      tx.keeps_rule("only its author or a recorded ruling clears an objection", cleared_rightly)
    proved require kept_cleared_rightly

    none_stands = proposals.all_changes(before.proposals, (id, _, proposal) => {
      proposal?.status != :adopted
        or objections.all().under(id).values().all(objection => objection.is_cleared())
    })

    tx.guard_rule("nothing is adopted over an objection", none_stands)
  }
}

// A Proposal only knows of the groups that it has been told about, so this starts from all of them.
fn State.every_group_was_heard(self, proposal: Proposal) -> Bool {
  @all_groups().all((name, group) => {
    if not proposal.parts.any(part => group.interests.has(part)) { return true }
    review = proposal.reviews.get(name) else return false
    review.counted >= 1h * group.terms.working_hours
      and review.readers.size >= group.terms.min_readers
  })
}

fn State.may_change_objection(
  self,
  tx: Tx,
  proposal_id: Str,
  was: Objection?,
  changed: Objection?,
) -> Bool {
  proposal = @proposals.get(proposal_id) else return false
  objection = changed else return false
  if proposal.status is not :open { return false }
  if was is some(earlier) and earlier != Objection { ..objection, outcome: :standing } {
    return false
  }

  match objection.outcome {
    :standing | :withdrawn(_) => tx.user_id == objection.by.id
    :ruled(ruling) => tx.role >= steward_role
      and ruling.by.id == tx.user_id
      and tx.user_id != objection.by.id
      and tx.user_id != proposal.author.id
  }
}
