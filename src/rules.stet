// The rules that every change to the stored data has to pass.
part of state

pub State is saved_state.Stored {
  keeps_members = true
  keeps_jobs = true

  fn rules(before: State, after: State, edit tx: Tx) {
    // A new table won't compile until it's listed here.
    State { groups, seats, proposals, versions, readings, objections, timesheet, backlog: _ } =
      after
    is_steward = tx.role >= steward_role

    stewards_set_terms =
      is_steward or groups.all_changes(before.groups, (_, was, group) => was?.terms == group?.terms)
    tx.guard_rule("only a steward sets a group's terms", stewards_set_terms)

    groups_speak_for_themselves = is_steward
      or groups.all_changes(before.groups, (name, _, _) => before.seats.has((name, tx.user_id)))
    tx.guard_rule("only its members or a steward change a group", groups_speak_for_themselves)

    stewards_give_seats = is_steward or seats.all_changes(before.seats, (_, _, _) => false)
    tx.guard_rule("only a steward decides who is in a group", stewards_give_seats)

    is_caught_up = timesheet.at == tx.now
      or (groups.all_changes(before.groups, (_, _, _) => false)
        and proposals.all_changes(before.proposals, (_, _, _) => false))
    kept_is_caught_up =
      tx.keeps_rule("time is counted before anything that it depends on changes", is_caught_up)
    proved require kept_is_caught_up

    versions_are_fixed = versions.all_old_rows(before.versions, _ => false)
    kept_versions_are_fixed = tx.keeps_rule("a version is never rewritten", versions_are_fixed)
    proved require kept_versions_are_fixed

    adopted_fairly = proposals.all_changes(before.proposals, (_, _, changed) => {
      changed is not some(proposal)
        or proposal.status is not :adopted
        or after.every_group_was_heard(proposal)
    })

    tx.guard_rule("every affected group is heard before adoption", adopted_fairly)

    decisions_are_final = proposals.all_changes(before.proposals, (_, was, proposal) => {
      proposal is not none and (was is none or was?.status == :open)
    })

    kept_decisions_are_final = tx.keeps_rule(
      "a proposal is never removed, or changed once it's decided",
      decisions_are_final,
    )
    proved require kept_decisions_are_final

    authors_edit = versions.all_changes(before.versions, ((id, number), _, _) => {
      proposals.get(id) is some(proposal)
        and proposal.status is :open
        and proposal.version == number
        and proposal.author.id == tx.user_id
    })

    kept_authors_edit =
      tx.keeps_rule("only its author adds a version to an open proposal", authors_edit)
    proved require kept_authors_edit

    readings_are_true = readings.all_changes(before.readings, ((id, member_id), _, reading) => {
      member_id == tx.user_id
        and proposals.get(id) is some(proposal)
        and proposal.status is :open
        and reading?.version == proposal.version
    })

    kept_readings_are_true =
      tx.keeps_rule("only a member says that they've read an open proposal", readings_are_true)
    proved require kept_readings_are_true

    cleared_rightly = objections.all_changes(before.objections, ((id, _), was, objection) => {
      before.may_change_objection(tx, id, was, objection)
    })

    kept_cleared_rightly =
      tx.keeps_rule("only its author or a recorded ruling clears an objection", cleared_rightly)
    proved require kept_cleared_rightly

    none_stands = proposals.all_changes(before.proposals, (id, _, proposal) => {
      proposal?.status != :adopted
        or objections.all().under(id).values().all(objection => objection.is_cleared())
    })

    tx.guard_rule("nothing is adopted over an objection", none_stands)
  }
}

// A Proposal only knows of the groups that it has been told about, so this starts from all of them.
fn State.every_group_was_heard(self, proposal: Proposal) -> Bool {
  @all_groups().all((name, group) => {
    if not proposal.parts.any(part => group.interests.has(part)) { return true }
    review = proposal.reviews.get(name) else return false
    review.counted >= 1h * group.terms.working_hours
      and review.readers.size >= group.terms.min_readers
  })
}

fn State.may_change_objection(
  self,
  tx: Tx,
  proposal_id: Str,
  was: Objection?,
  changed: Objection?,
) -> Bool {
  proposal = @proposals.get(proposal_id) else return false
  objection = changed else return false
  if proposal.status is not :open { return false }
  if was is some(earlier) and earlier != Objection { ..objection, outcome: :standing } {
    return false
  }

  match objection.outcome {
    :standing | :withdrawn(_) => tx.user_id == objection.by.id
    :ruled(ruling) => tx.role >= steward_role
      and ruling.by.id == tx.user_id
      and tx.user_id != objection.by.id
      and tx.user_id != proposal.author.id
  }
}
