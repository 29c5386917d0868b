// What keeps a proposal from adoption, besides time. None of this is saved, so it can't fall behind
// a change of seats, roles or calendars.
import server/members { Members }
import ./access { Member }
import ./forecast { Forecast }
import ./objection { Objection }
import ./proposal { Proposal, Signature }
import ./state { Seat, State, owner_role, steward_role }

pub table Kind | is_of_objection: Bool {
  readers      | false
  members      | false
  calendar     | false
  answer       | true
  reconsider   | true
  ruling       | true
}

// `subject` is a group's name or an objection's id.
pub data Holdup { kind: Kind, subject: Text }

fn Holdup.waits_on(self, member: Member, state: State, id: Str, proposal: Proposal) -> Bool {
  match @kind {
    :readers => member.groups.has(@subject) and proposal.could_count(@subject, member.id)
    :members | :calendar => member.is_steward
    :answer => member.id == proposal.author.id
    :reconsider => member.id == @objector(state, id).id

    // The owner can appoint a steward, if there's none who may rule.
    :ruling => member.is_owner or member.may_rule(proposal.author, @objector(state, id))
  }
}

fn Holdup.objector(self, state: State, id: Str) -> Signature {
  state.objections.read((id, @subject), objection => objection.by)
    else panic("each objection is saved")
}

// What it takes to find the holdups of some proposals.
pub type Survey {
  pub readonly state: read State,
  accounts: read Members,
  forecast: Forecast,
  seats: Map<Text, Map<Text, Seat>>,  // by group, and then by member id
  steward_ids: List<Text>,
}
  claim every group, seated in @seats {
    every member_id: Text {
      seated.has(member_id) == @state.seats.has((group, member_id))
    }
  }

// Finding the stewards means reading every account, so they're left out unless they're asked for.
pub fn Survey.new(
  state: State,
  accounts: Members,
  ids: [Text],
  with_stewards: Bool = false,
) -> Survey {
  var steward_ids = List<Text>()
  if with_stewards {
    for account in accounts.list().items {
      if account.role >= steward_role { steward_ids.push(account.id) }
    }
  }

  seats = Map.of(state.groups.all().keys(), group => (group, state.seats_in(group)))
  Survey { state, accounts, forecast: Forecast(state, ids, with_paused: true), seats, steward_ids }
}

pub fn Survey.holdups(self, id: Str, proposal: Proposal) -> List<Holdup> {
  claim proposal.status is :open or result.is_empty()

  // Nothing but time is left out.
  claim if proposal.status is :open {
    every group, _ in proposal.reviews {
      @needs_only_time(proposal, group) or names(result, group, false)
    }
  }

  claim if proposal.status is :open {
    every objection_id in proposal.objections { names(result, objection_id, true) }
  }

  claim every holdup in result { @can_be_acted_on(holdup, id, proposal) }

  var found = List<Holdup>()
  if proposal.status is not :open { return found }
  for group, _ in proposal.reviews {
    if @lack_of_people(proposal, group) is some(kind) {
      found.push(Holdup { kind, subject: group })
    }

    if @forecast.hours_end_if_running(proposal, group) is none {
      found.push(Holdup { kind: :calendar, subject: group })
    }
  }

  for objection_id in proposal.objections {
    kind = @state.objections.read((id, objection_id), objection => {
      @next_step(id, proposal, objection_id, objection)
    })

    found.push(Holdup { kind: kind else panic("each objection is saved"), subject: objection_id })
  }

  found
}

// Returns the kinds of the proposal's holdups that are on the member's list, once each and in
// order. For a steward who has skipped it, this needs a survey made `with_stewards`.
pub fn Survey.kinds_for(self, member: Member, id: Str, proposal: Proposal) -> List<Kind> {
  claim if @holdups(id, proposal) returns all {
    every kind: Kind {
      result.has(kind) == any holdup in all {
        holdup.kind == kind and holdup.waits_on(member, @state, id, proposal)
      }
    }
  }

  var own = @holdups(id, proposal).filter(holdup => holdup.waits_on(member, @state, id, proposal))
  if @state.has_skipped(id, proposal, member.id) { own = @skipped_by_all(own, id, proposal) }
  Kind.all.filter(kind => own.any(holdup => holdup.kind == kind))
}

// Returns the holdups that wait only on members who have skipped the proposal. A skip doesn't hide
// those, since they'd then be on nobody's list.
fn Survey.skipped_by_all(self, holdups: [Holdup], id: Str, proposal: Proposal) -> List<Holdup> {
  skippers = @state.skippers(id, proposal)
  stewards_left = @steward_ids
    .filter(member_id => not skippers.has(member_id))
    .filter_map(member_id => @accounts.get(member_id))
  holdups.filter(holdup => match holdup.kind {
    :readers => @seats[holdup.subject].all((member_id, _) => {
      skippers.has(member_id) or not proposal.could_count(holdup.subject, member_id)
    })
    :members | :calendar => stewards_left.is_empty()
    :answer | :reconsider => true  // Each waits on one member alone.
    :ruling => {
      parties = [proposal.author.id, holdup.objector(@state, id).id]
      stewards_left.all(steward => steward.role < owner_role and parties.has(steward.id))
    }
  })
}

fn Survey.next_step(
  self,
  id: Str,
  proposal: Proposal,
  objection_id: Str,
  objection: Objection,
) -> Kind {
  if objection.referral is not none { return :ruling }
  last_word = @state.last_reply(id, objection_id, [proposal.author.id, objection.by.id])
  awaits_answer = objection.awaits_answer(proposal, last_word)
  party = if awaits_answer { proposal.author } else { objection.by }
  if not access.is_member(@state, @accounts, party.id) { return :ruling }
  if awaits_answer { :answer } else { :reconsider }
}

fn Survey.lack_of_people(self, proposal: Proposal, group: Str) -> Kind? {
  (seats, needed) = (@seats[group], proposal.readers_needed(group))
  if needed > 0 {
    unread = seats.count((member_id, _) => proposal.could_count(group, member_id))
    return if unread >= needed { :readers } else { :members }
  }

  if seats.is_empty() and proposal.time_left(group, @state.timesheet) > 0s {
    :members
  } else {
    none
  }
}

// Returns the names of the group's unread members, sorted.
pub fn Survey.unread(self, proposal: Proposal, group: Str) -> List<Text> {
  unread = @seats[group].filter((member_id, _) => proposal.could_count(group, member_id))
  unread.map((_, seat) => seat.member_name).sorted()
}

// `everyone` has each member by id, as their own request would find them.
pub proof fn a_holdup_waits_on_a_member(
  survey: Survey,
  everyone: Map<Text, Member>,
  holdup: Holdup,
  id: Text,
  proposal: Proposal,
) {
  require survey.can_be_acted_on(holdup, id, proposal)
  require any _, member in everyone { member.is_owner and member.is_steward }
  require every member_id: Text {
    if survey.may_use_forum(member_id) {
      everyone.get(member_id) is some(member) and member.id == member_id and every group: Text {
        member.groups.has(group) == survey.state.seats.has((group, member_id))
      }
    }
  }

  claim any _, member in everyone { holdup.waits_on(member, survey.state, id, proposal) }
}

// ## Terms for claims

spec fn names(holdups: [Holdup], subject: Str, is_objection: Bool) -> Bool {
  any holdup in holdups {
    holdup.subject == subject and holdup.kind.is_of_objection == is_objection
  }
}

// Whether the group has its readers, and any time that it's still owed will pass by itself.
spec fn Survey.needs_only_time(self, proposal: Proposal, group: Str) -> Bool {
  proposal.reviews.get(group) is some(review)
    and review.readers.size >= review.terms.min_readers
    and @forecast.hours_end_if_running(proposal, group) is not none
    and (proposal.time_had(group, @state.timesheet)
        >= max(1h * review.terms.working_hours, review.last_hour_end)
      or any member_id: Text { @state.seats.has((group, member_id)) })
}

// Whether there's a member who can do what the holdup asks. The owner always is one.
spec fn Survey.can_be_acted_on(self, holdup: Holdup, id: Str, proposal: Proposal) -> Bool {
  match holdup.kind {
    :readers => proposal.reviews.get(holdup.subject) is some(review) and any member_id: Text {
      @state.seats.has((holdup.subject, member_id))
        and member_id != proposal.author.id
        and not review.readers.has(member_id)
    }
    :answer => @may_use_forum(proposal.author.id)
    :reconsider => @state.objections.row((id, holdup.subject)) is some(objection)
      and @may_use_forum(objection.by.id)
    :members | :calendar | :ruling => true
  }
}

spec fn Survey.may_use_forum(self, member_id: Str) -> Bool {
  (any group: Text { @state.seats.has((group, member_id)) })
    or (@accounts.get(member_id) is some(account) and account.role >= steward_role)
}
