// Whose to-do lists a holdup is on. It's on the list of each member whom it waits on, unless
// they've skipped the proposal and can leave it to someone who hasn't.
part of holdup

fn Survey.waits_on(
  self,
  holdup: Holdup,
  member_id: Str,
  role: Int,
  id: Str,
  proposal: Proposal,
) -> Bool {
  match holdup.kind {
    :readers =>
      @seats[holdup.subject].has(member_id) and proposal.could_count(holdup.subject, member_id)
    :members | :calendar => role >= steward_role
    :answer => member_id == proposal.author.id
    :reconsider => member_id == @objector(holdup, id).id

    // The owner can appoint a steward, if there's none who may rule.
    :ruling =>
      role >= owner_role or access.may_rule(member_id, role, proposal.author, @objector(holdup, id))
  }
}

fn Survey.objector(self, holdup: Holdup, id: Str) -> Signature {
  @state.objections.read((id, holdup.subject), objection => objection.by)
    else panic("each objection is saved")
}

// One member's to-do list, among some proposals.
pub type TodoList {
  pub readonly survey: Survey,
  member: read Member,
  stewards: Map<Text, Int>,  // the role of each that this member could leave a holdup to, by id
}
  claim every member_id, role in @stewards {
    role >= steward_role and @survey.accounts.get(member_id)?.role == role
  }

pub fn TodoList.new(state: State, accounts: Members, ids: [Text], member: Member) -> TodoList {
  survey = Survey(state, accounts, ids)

  // Finding the stewards means reading every account, and only a steward who has skipped something
  // could leave it to another.
  needs_stewards = member.is_steward() and ids.any(id => state.skips.has((id, member.id)))
  stewards = if needs_stewards { stewards_in(survey.accounts) } else { Map<Text, Int>() }
  TodoList { survey, member, stewards }
}

fn stewards_in(accounts: Members) -> Map<Text, Int> {
  claim every member_id, role in result {
    role >= steward_role and accounts.get(member_id)?.role == role
  }

  var stewards = Map<Text, Int>()
  for listed in accounts.list().items {
    account = accounts.get(listed.id) else panic("it was just listed")  // Claims go by `get`.
    if account.role >= steward_role { stewards[listed.id] = account.role }
  }

  stewards
}

// Returns the kinds of the proposal's holdups that are on the list, once each and in order.
pub fn TodoList.kinds(self, id: Str, proposal: Proposal) -> List<Kind> {
  // It has only what waits on the member.
  claim if @survey.holdups(id, proposal) returns all {
    every kind in result {
      any holdup in all {
        holdup.kind == kind and @waits_on_member(holdup, id, proposal)
      }
    }
  }

  // It has all of that, except what they've skipped and can leave to someone who hasn't.
  claim if @survey.holdups(id, proposal) returns all {
    every holdup in all {
      if @waits_on_member(holdup, id, proposal)
          and @survey.stays_with(@member.id, holdup, id, proposal) {
        result.has(holdup.kind)
      }
    }
  }

  own = @survey.holdups(id, proposal).filter(holdup => @waits_on_member(holdup, id, proposal))
  if @survey.state.has_skipped(id, proposal, @member.id) {
    return @kinds_despite_skip(own, id, proposal)
  }

  Kind.all.filter(kind => own.any(holdup => holdup.kind == kind))
}

// A skip doesn't hide a holdup that waits on nobody else, since it would then be on nobody's list.
fn TodoList.kinds_despite_skip(self, own: [Holdup], id: Str, proposal: Proposal) -> List<Kind> {
  claim every kind in result {
    any holdup in own { holdup.kind == kind }
  }

  claim every holdup in own {
    result.has(holdup.kind)
      or any other: Text { @survey.can_be_left_to(other, holdup, id, proposal) }
  }

  skippers = @survey.state.skippers(id, proposal)
  Kind.all.filter(kind => {
    own.any(holdup => holdup.kind == kind and not @waits_on_others(holdup, skippers, id, proposal))
  })
}

fn TodoList.waits_on_member(self, holdup: Holdup, id: Str, proposal: Proposal) -> Bool {
  @survey.waits_on(holdup, @member.id, @member.role, id, proposal)
}

// Whether the holdup waits on someone who isn't among the skippers. This only has the stewards and
// the members of its group to ask, since any other holdup waits on one member alone.
fn TodoList.waits_on_others(
  self,
  holdup: Holdup,
  skippers: Set<Text>,
  id: Str,
  proposal: Proposal,
) -> Bool {
  claim if result
      and (every other: Text {
        skippers.has(other) == @survey.state.has_skipped(id, proposal, other)
      }) {
    any other: Text { @survey.can_be_left_to(other, holdup, id, proposal) }
  }

  on_a_steward = @stewards.any((other, role) => {
    not skippers.has(other) and @survey.waits_on(holdup, other, role, id, proposal)
  })

  if on_a_steward or holdup.kind.is_of_objection { return on_a_steward }
  @survey.seats[holdup.subject].any((other, _) => {
    not skippers.has(other) and @survey.waits_on(holdup, other, no_role, id, proposal)
  })
}
