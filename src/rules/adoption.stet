// Nothing is adopted until each affected group has had its hours, its readers and its last hour.
// This is rule 1 in NOTES.md. Proposal's own claims say so of the groups in its review, and these
// rules see that the review has the right groups, terms and last hours.
part of state

fn check_adoption(before: State, after: State, edit tx: Tx) {
  State { groups, proposals, timesheet, .. } = after

  adopted_fairly = proposals.all_changes(before.proposals, (_, _, changed) => {
    changed is not some(proposal)
      or proposal.status is not :adopted
      or after.every_group_was_heard(proposal)
  })

  kept_adopted_fairly =
    tx.keeps_rule("every affected group is heard before adoption", adopted_fairly)
  proved require kept_adopted_fairly

  reviews_are_kept = proposals.all_changes(before.proposals, (_, was, changed) => {
    earlier = was else return true
    proposal = changed else return true
    earlier.reviews.all((name, had) => {
      proposal.reviews.get(name) is some(review)
        and review.terms.working_hours >= had.terms.working_hours
        and review.terms.min_readers >= had.terms.min_readers
    })
  })

  kept_reviews_are_kept =
    tx.keeps_rule("no group is dropped from a review, or has its terms eased", reviews_are_kept)
  proved require kept_reviews_are_kept

  // A Proposal's own claim says that it isn't adopted before its last hours end.
  last_hours_are_whole = proposals.all_changes(before.proposals, (_, was, changed) => {
    changed is not some(proposal) or has_whole_last_hours(was, proposal, timesheet)
  })

  kept_last_hours_are_whole = tx.keeps_rule(
    "a last hour begins when a group gets its readers, and its end doesn't move",
    last_hours_are_whole,
  )
  proved require kept_last_hours_are_whole

  // Otherwise a minimum that's in the backlog could be made up with no last hour.
  minimums_are_current = proposals.all_changes(before.proposals, (_, was, changed) => {
    earlier = was else return true
    proposal = changed else return true
    proposal.reviews.all((name, review) => {
      had = earlier.reviews.get(name) else return true
      terms = groups.read(name, group => group.terms) else return true
      review.readers.size <= had.readers.size or review.terms.min_readers >= terms.min_readers
    })
  })

  kept_minimums_are_current =
    tx.keeps_rule("a new reader counts towards the group's present minimum", minimums_are_current)
  proved require kept_minimums_are_current
}

// A Proposal only knows of the groups that it has been told about, so this starts from all of them.
fn State.every_group_was_heard(self, proposal: Proposal) -> Bool {
  @all_groups().all((name, group) => {
    if not proposal.parts.any(part => group.interests.has(part)) { return true }
    review = proposal.reviews.get(name) else return false
    review.counted >= 1h * group.terms.working_hours
      and review.readers.size >= group.terms.min_readers
  })
}

// Whether each group that has its readers either had enough before, and keeps its last hour, or has
// all of one to come.
fn has_whole_last_hours(was: Proposal?, proposal: Proposal, sheet: Timesheet) -> Bool {
  proposal.reviews.all((name, review) => {
    needed = review.terms.min_readers
    if review.readers.size < needed { return true }
    if was is some(earlier)
        and earlier.reviews.get(name) is some(had)
        and had.readers.size >= needed {
      review.last_hour_end == had.last_hour_end
    } else {
      review.last_hour_end == proposal.time_had(name, sheet) + 1h
    }
  })
}

// ## Terms for claims

// Each group that follows a part of an open proposal is reviewing it, or is about to be.
pub spec fn State.no_group_is_missed(self) -> Bool {
  every id: Text {
    every name: Text {
      if @groups.row(name) is some(group) { @has_told(id, name, group) }
    }
  }
}

spec fn State.has_told(self, id: Str, name: Str, group: Group) -> Bool {
  @proposals.row(id) is not some(proposal)
    or proposal.status is not :open
    or proposal.involves(name, group)
    or @backlog.row(id) is not none
}
