// Whose to-do lists a holdup is on.
part of holdup

fn Holdup.waits_on(self, member: Member, state: State, id: Str, proposal: Proposal) -> Bool {
  match @kind {
    :readers => member.groups.has(@subject) and proposal.could_count(@subject, member.id)
    :members | :calendar => member.is_steward
    :answer => member.id == proposal.author.id
    :reconsider => member.id == @objector(state, id).id

    // The owner can appoint a steward, if there's none who may rule.
    :ruling => member.is_owner or member.may_rule(proposal.author, @objector(state, id))
  }
}

fn Holdup.objector(self, state: State, id: Str) -> Signature {
  state.objections.read((id, @subject), objection => objection.by)
    else panic("each objection is saved")
}

// Returns the kinds of the proposal's holdups that are on the member's list, once each and in
// order. For a steward who has skipped it, this needs a survey made `with_stewards`.
pub fn Survey.kinds_for(self, member: Member, id: Str, proposal: Proposal) -> List<Kind> {
  // It has only what waits on the member.
  claim if @holdups(id, proposal) returns all {
    every kind in result {
      any holdup in all {
        holdup.kind == kind and holdup.waits_on(member, @state, id, proposal)
      }
    }
  }

  // It has all of that, except what they've skipped and can leave to someone who hasn't.
  claim if @holdups(id, proposal) returns all {
    every holdup in all {
      if holdup.waits_on(member, @state, id, proposal)
          and @stays_with(member.id, holdup, id, proposal) {
        result.has(holdup.kind)
      }
    }
  }

  var own = @holdups(id, proposal).filter(holdup => holdup.waits_on(member, @state, id, proposal))
  if @state.has_skipped(id, proposal, member.id) { own = @skipped_by_all(own, id, proposal) }
  Kind.all.filter(kind => own.any(holdup => holdup.kind == kind))
}

// Returns the holdups that wait only on members who have skipped the proposal. A skip doesn't hide
// those, since they'd then be on nobody's list.
fn Survey.skipped_by_all(self, holdups: [Holdup], id: Str, proposal: Proposal) -> List<Holdup> {
  claim every holdup in result { holdups.has(holdup) }
  claim every holdup in holdups {
    result.has(holdup) or any member_id: Text { @can_be_left_to(member_id, holdup, id, proposal) }
  }

  skippers = @state.skippers(id, proposal)
  stewards_left = @stewards.filter((member_id, _) => not skippers.has(member_id))
  holdups.filter(holdup => match holdup.kind {
    :readers => @seats[holdup.subject].all((member_id, _) => {
      skippers.has(member_id) or not proposal.could_count(holdup.subject, member_id)
    })
    :members | :calendar => stewards_left.is_empty()
    :answer | :reconsider => true  // Each waits on one member alone.
    :ruling => {
      parties = [proposal.author.id, holdup.objector(@state, id).id]
      stewards_left.all((member_id, role) => role < owner_role and parties.has(member_id))
    }
  })
}
