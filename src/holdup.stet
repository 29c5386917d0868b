// What keeps a proposal from adoption, besides time. None of this is saved, so it can't fall behind
// a change of seats, roles or calendars.
import server/members { Members }
import ./access { Member }
import ./forecast { Lookahead }
import ./objection { Objection }
import ./proposal { Proposal, Signature }
import ./state { Seat, State, owner_role, steward_role }

pub table Kind | is_of_objection: Bool {
  readers      | false
  members      | false
  calendar     | false
  answer       | true
  reconsider   | true
  ruling       | true
}

// `subject` is a group's name or an objection's id.
pub data Holdup { kind: Kind, subject: Text }

fn Holdup.waits_on(self, member: Member, state: State, id: Str, proposal: Proposal) -> Bool {
  match @kind {
    :readers => member.groups.has(@subject) and proposal.could_count(@subject, member.id)
    :members | :calendar => member.is_steward
    :answer => member.id == proposal.author.id
    :reconsider => member.id == @objector(state, id).id

    // The owner can appoint a steward, if there's none who may rule.
    :ruling => member.is_owner or member.may_rule(proposal.author, @objector(state, id))
  }
}

fn Holdup.objector(self, state: State, id: Str) -> Signature {
  state.objections.read((id, @subject), objection => objection.by)
    else panic("each objection is saved")
}

// What it takes to find the holdups of some proposals.
pub type Survey {
  pub readonly state: read State,
  accounts: read Members,
  ahead: Lookahead,
  seats: Map<Text, Map<Text, Seat>>,  // by group, and then by member id
  stewards: Map<Text, Int>,           // each one's role, by member id
}
  claim every member_id, role in @stewards {
    role >= steward_role and @accounts.get(member_id)?.role == role
  }
  claim every group, seated in @seats {
    every member_id: Text {
      seated.has(member_id) == @state.seats.has((group, member_id))
    }
  }

// Finding the stewards means reading every account, so they're left out unless they're asked for.
pub fn Survey.new(
  state: State,
  accounts: Members,
  ids: [Text],
  with_stewards: Bool = false,
) -> Survey {
  var stewards = Map<Text, Int>()
  if with_stewards {
    for listed in accounts.list().items {
      account = accounts.get(listed.id) else panic("it was just listed")  // Claims go by `get`.
      if account.role >= steward_role { stewards[listed.id] = account.role }
    }
  }

  seats = Map.of(state.groups.all().keys(), group => (group, state.seats_in(group)))
  Survey { state, accounts, ahead: Lookahead(state, ids), seats, stewards }
}

pub fn Survey.holdups(self, id: Str, proposal: Proposal) -> List<Holdup> {
  claim proposal.status is :open or result.is_empty()

  // Nothing but time is left out.
  claim if proposal.status is :open {
    every group, _ in proposal.reviews {
      @needs_only_time(proposal, group) or names(result, group, false)
    }
  }

  claim if proposal.status is :open {
    every objection_id in proposal.objections { names(result, objection_id, true) }
  }

  claim every holdup in result { @can_be_acted_on(holdup, id, proposal) }

  var found = List<Holdup>()
  if proposal.status is not :open { return found }
  for group, _ in proposal.reviews {
    if @lack_of_people(proposal, group) is some(kind) {
      found.push(Holdup { kind, subject: group })
    }

    if @ahead.hours_end_if_running(proposal, group) is none {
      found.push(Holdup { kind: :calendar, subject: group })
    }
  }

  for objection_id in proposal.objections {
    kind = @state.objections.read((id, objection_id), objection => {
      @next_step(id, proposal, objection_id, objection)
    })

    found.push(Holdup { kind: kind else panic("each objection is saved"), subject: objection_id })
  }

  found
}

// Returns the kinds of the proposal's holdups that are on the member's list, once each and in
// order. For a steward who has skipped it, this needs a survey made `with_stewards`.
pub fn Survey.kinds_for(self, member: Member, id: Str, proposal: Proposal) -> List<Kind> {
  // It has only what waits on the member.
  claim if @holdups(id, proposal) returns all {
    every kind in result {
      any holdup in all {
        holdup.kind == kind and holdup.waits_on(member, @state, id, proposal)
      }
    }
  }

  // It has all of that, except what they've skipped and can leave to someone who hasn't.
  claim if @holdups(id, proposal) returns all {
    every holdup in all {
      if holdup.waits_on(member, @state, id, proposal)
          and @stays_with(member.id, holdup, id, proposal) {
        result.has(holdup.kind)
      }
    }
  }

  var own = @holdups(id, proposal).filter(holdup => holdup.waits_on(member, @state, id, proposal))
  if @state.has_skipped(id, proposal, member.id) { own = @skipped_by_all(own, id, proposal) }
  Kind.all.filter(kind => own.any(holdup => holdup.kind == kind))
}

// Returns the holdups that wait only on members who have skipped the proposal. A skip doesn't hide
// those, since they'd then be on nobody's list.
fn Survey.skipped_by_all(self, holdups: [Holdup], id: Str, proposal: Proposal) -> List<Holdup> {
  claim every holdup in result { holdups.has(holdup) }
  claim every holdup in holdups {
    result.has(holdup) or any member_id: Text { @can_be_left_to(member_id, holdup, id, proposal) }
  }

  skippers = @state.skippers(id, proposal)
  stewards_left = @stewards.filter((member_id, _) => not skippers.has(member_id))
  holdups.filter(holdup => match holdup.kind {
    :readers => @seats[holdup.subject].all((member_id, _) => {
      skippers.has(member_id) or not proposal.could_count(holdup.subject, member_id)
    })
    :members | :calendar => stewards_left.is_empty()
    :answer | :reconsider => true  // Each waits on one member alone.
    :ruling => {
      parties = [proposal.author.id, holdup.objector(@state, id).id]
      stewards_left.all((member_id, role) => role < owner_role and parties.has(member_id))
    }
  })
}

fn Survey.next_step(
  self,
  id: Str,
  proposal: Proposal,
  objection_id: Str,
  objection: Objection,
) -> Kind {
  if objection.referral is not none { return :ruling }
  last_word = @state.last_reply(id, objection_id, [proposal.author.id, objection.by.id])
  awaits_answer = objection.awaits_answer(proposal, last_word)
  party = if awaits_answer { proposal.author } else { objection.by }
  if not access.is_member(@state, @accounts, party.id) { return :ruling }
  if awaits_answer { :answer } else { :reconsider }
}

fn Survey.lack_of_people(self, proposal: Proposal, group: Str) -> Kind? {
  require proposal.reviews.has(group)
  claim result is none | some(:readers) | some(:members)
  claim if result is none {
    proposal.readers_needed(group) == 0
      and (proposal.time_left(group, @state.timesheet) == 0s
        or @state.has_member_besides(group, proposal.author.id))
  }

  claim if result is some(:readers) {
    any member_id: Text {
      @state.seats.has((group, member_id)) and proposal.could_count(group, member_id)
    }
  }

  (seats, needed) = (@seats[group], proposal.readers_needed(group))
  if needed > 0 {
    unread = seats.count((member_id, _) => proposal.could_count(group, member_id))
    return if unread >= needed { :readers } else { :members }
  }

  has_nobody_else = seats.all((member_id, _) => member_id == proposal.author.id)
  if has_nobody_else and proposal.time_left(group, @state.timesheet) > 0s { :members } else { none }
}

// Returns the names of the group's unread members, sorted.
pub fn Survey.unread(self, proposal: Proposal, group: Str) -> List<Text> {
  unread = @seats[group].filter((member_id, _) => proposal.could_count(group, member_id))
  unread.map((_, seat) => seat.member_name).sorted()
}

// `everyone` has each member by id, as their own request would find them.
pub proof fn a_holdup_waits_on_a_member(
  survey: Survey,
  everyone: Map<Text, Member>,
  holdup: Holdup,
  id: Text,
  proposal: Proposal,
) {
  require survey.can_be_acted_on(holdup, id, proposal)
  require any _, member in everyone { member.is_owner and member.is_steward }
  require every member_id: Text {
    if survey.may_use_forum(member_id) {
      everyone.get(member_id) is some(member) and member.id == member_id and every group: Text {
        member.groups.has(group) == survey.state.seats.has((group, member_id))
      }
    }
  }

  claim any _, member in everyone { holdup.waits_on(member, survey.state, id, proposal) }
}

// Whoever has skipped what, a holdup is on somebody's list.
pub proof fn skips_leave_a_holdup_on_a_list(
  survey: Survey,
  everyone: Map<Text, Member>,
  holdup: Holdup,
  id: Text,
  proposal: Proposal,
) {
  require survey.can_be_acted_on(holdup, id, proposal)
  require any _, member in everyone { member.is_owner and member.is_steward }
  require every member_id: Text {
    if survey.may_use_forum(member_id) {
      everyone.get(member_id) is some(member)
        and member.id == member_id
        and member.is_steward == survey.has_role(member_id, steward_role)
        and member.is_owner == survey.has_role(member_id, owner_role)
        and every group: Text {
          member.groups.has(group) == survey.state.seats.has((group, member_id))
        }
    }
  }

  claim any _, member in everyone {
    holdup.waits_on(member, survey.state, id, proposal)
      and survey.stays_with(member.id, holdup, id, proposal)
  }

  a_holdup_waits_on_a_member(survey, everyone, holdup, id, proposal)
  prove every other: Text {
    if survey.can_be_left_to(other, holdup, id, proposal) {
      survey.may_use_forum(other)
        and everyone.get(other) is some(member)
        and holdup.waits_on(member, survey.state, id, proposal)
        and survey.stays_with(member.id, holdup, id, proposal)
    }
  }
}

// ## Terms for claims

spec fn names(holdups: [Holdup], subject: Str, is_objection: Bool) -> Bool {
  any holdup in holdups {
    holdup.subject == subject and holdup.kind.is_of_objection == is_objection
  }
}

// Whether the group has its readers, and any time that it's still owed will pass by itself.
spec fn Survey.needs_only_time(self, proposal: Proposal, group: Str) -> Bool {
  proposal.reviews.get(group) is some(review)
    and review.readers.size >= review.terms.min_readers
    and @ahead.hours_end_if_running(proposal, group) is not none
    and (proposal.time_had(group, @state.timesheet)
        >= max(1h * review.terms.working_hours, review.last_hour_end)
      or @state.has_member_besides(group, proposal.author.id))
}

// Whether there's a member who can do what the holdup asks. The owner always is one.
spec fn Survey.can_be_acted_on(self, holdup: Holdup, id: Str, proposal: Proposal) -> Bool {
  match holdup.kind {
    :readers => proposal.reviews.get(holdup.subject) is some(review) and any member_id: Text {
      @state.seats.has((holdup.subject, member_id))
        and member_id != proposal.author.id
        and not review.readers.has(member_id)
    }
    :answer => @may_use_forum(proposal.author.id)
    :reconsider => @state.objections.row((id, holdup.subject)) is some(objection)
      and @may_use_forum(objection.by.id)
    :ruling => @state.objections.row((id, holdup.subject)) is not none
    :members | :calendar => true
  }
}

spec fn Survey.may_use_forum(self, member_id: Str) -> Bool {
  (any group: Text { @state.seats.has((group, member_id)) })
    or (@accounts.get(member_id) is some(account) and account.role >= steward_role)
}

spec fn Survey.has_role(self, member_id: Str, role: Int) -> Bool {
  @accounts.get(member_id) is some(account) and account.role >= role
}

// Whether the member hasn't skipped the proposal, or has nobody to leave the holdup to.
spec fn Survey.stays_with(
  self,
  member_id: Str,
  holdup: Holdup,
  id: Str,
  proposal: Proposal,
) -> Bool {
  not @state.has_skipped(id, proposal, member_id)
    or every other: Text { not @can_be_left_to(other, holdup, id, proposal) }
}

// Whether this is someone who hasn't skipped the proposal, and can do what the holdup asks.
spec fn Survey.can_be_left_to(
  self,
  member_id: Str,
  holdup: Holdup,
  id: Str,
  proposal: Proposal,
) -> Bool {
  not @state.has_skipped(id, proposal, member_id) and match holdup.kind {
    :readers => @state.seats.has((holdup.subject, member_id))
      and member_id != proposal.author.id
      and proposal.reviews.get(holdup.subject) is some(review)
      and not review.readers.has(member_id)
    :members | :calendar => @has_role(member_id, steward_role)
    :answer | :reconsider => false
    :ruling => @has_role(member_id, owner_role)
      or (@has_role(member_id, steward_role)
        and member_id != proposal.author.id
        and @state.objections.row((id, holdup.subject))?.by.id != member_id)
  }
}
