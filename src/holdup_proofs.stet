// The terms that the claims on holdups use, and the proofs that each holdup is on somebody's list.
// They repeat the code on purpose, so that a slip there can't hide here.
part of holdup

// ## Finding holdups

spec fn names(holdups: [Holdup], subject: Str, is_objection: Bool) -> Bool {
  any holdup in holdups {
    holdup.subject == subject and holdup.kind.is_of_objection == is_objection
  }
}

// Whether the group has its readers, and any time that it's still owed will pass by itself.
spec fn Survey.needs_only_time(self, proposal: Proposal, group: Str) -> Bool {
  proposal.reviews.get(group) is some(review)
    and review.readers.size >= review.terms.min_readers
    and @ahead.hours_end_if_running(proposal, group) is not none
    and (proposal.time_had(group, @state.timesheet)
        >= max(1h * review.terms.working_hours, review.last_hour_end)
      or @state.has_member_besides(group, proposal.author.id))
}

// Whether there's a member who can do what the holdup asks. The owner always is one.
spec fn Survey.can_be_acted_on(self, holdup: Holdup, id: Str, proposal: Proposal) -> Bool {
  match holdup.kind {
    :readers => @seats.has(holdup.subject)
      and proposal.reviews.get(holdup.subject) is some(review)
      and any member_id: Text {
        @state.seats.has((holdup.subject, member_id))
          and member_id != proposal.author.id
          and not review.readers.has(member_id)
      }
    :answer => @may_use_forum(proposal.author.id)
    :reconsider => @state.objections.row((id, holdup.subject)) is some(objection)
      and @may_use_forum(objection.by.id)
    :ruling => @state.objections.row((id, holdup.subject)) is not none
    :members | :calendar => true
  }
}

spec fn Survey.may_use_forum(self, member_id: Str) -> Bool {
  (any group: Text { @state.seats.has((group, member_id)) })
    or (@accounts.get(member_id) is some(account) and account.role >= steward_role)
}

// ## Whose lists they're on

spec fn Survey.has_role(self, member_id: Str, role: Int) -> Bool {
  @accounts.get(member_id) is some(account) and account.role >= role
}

// Whether the member hasn't skipped the proposal, or has nobody to leave the holdup to.
spec fn Survey.stays_with(
  self,
  member_id: Str,
  holdup: Holdup,
  id: Str,
  proposal: Proposal,
) -> Bool {
  not @state.has_skipped(id, proposal, member_id)
    or every other: Text { not @can_be_left_to(other, holdup, id, proposal) }
}

// Whether this is someone who hasn't skipped the proposal, and can do what the holdup asks.
spec fn Survey.can_be_left_to(
  self,
  member_id: Str,
  holdup: Holdup,
  id: Str,
  proposal: Proposal,
) -> Bool {
  not @state.has_skipped(id, proposal, member_id) and match holdup.kind {
    :readers => @state.seats.has((holdup.subject, member_id))
      and member_id != proposal.author.id
      and proposal.reviews.get(holdup.subject) is some(review)
      and not review.readers.has(member_id)
    :members | :calendar => @has_role(member_id, steward_role)
    :answer => member_id == proposal.author.id
    :reconsider => @state.objections.row((id, holdup.subject))?.by.id == member_id
    :ruling => @has_role(member_id, owner_role)
      or (@has_role(member_id, steward_role)
        and member_id != proposal.author.id
        and @state.objections.row((id, holdup.subject))?.by.id != member_id)
  }
}

// What `waits_on` says of this account, with the role that it has.
spec fn Survey.waits_on_account(
  self,
  holdup: Holdup,
  member_id: Str,
  id: Str,
  proposal: Proposal,
) -> Bool {
  @waits_on(holdup, member_id, @accounts.get(member_id)?.role else no_role, id, proposal)
}

pub proof fn a_holdup_waits_on_a_member(
  survey: Survey,
  holdup: Holdup,
  id: Text,
  proposal: Proposal,
) {
  require survey.can_be_acted_on(holdup, id, proposal)
  require any owner_id: Text { survey.has_role(owner_id, owner_role) }

  claim any member_id: Text {
    survey.may_use_forum(member_id) and survey.waits_on_account(holdup, member_id, id, proposal)
  }
}

// Whoever has skipped what, a holdup is on somebody's list.
pub proof fn skips_leave_a_holdup_on_a_list(
  survey: Survey,
  holdup: Holdup,
  id: Text,
  proposal: Proposal,
) {
  require survey.can_be_acted_on(holdup, id, proposal)
  require any owner_id: Text { survey.has_role(owner_id, owner_role) }

  claim any member_id: Text {
    survey.may_use_forum(member_id)
      and survey.waits_on_account(holdup, member_id, id, proposal)
      and survey.stays_with(member_id, holdup, id, proposal)
  }

  a_holdup_waits_on_a_member(survey, holdup, id, proposal)
  prove every other: Text {
    if survey.can_be_left_to(other, holdup, id, proposal) {
      survey.may_use_forum(other)
        and survey.waits_on_account(holdup, other, id, proposal)
        and survey.stays_with(other, holdup, id, proposal)
    }
  }
}
