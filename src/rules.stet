// The rules that every change to the stored data has to pass.
part of state

import server/store { Indexes, Place, SavedKey }

pub State is saved_state.Stored {
  keeps_members = true
  keeps_jobs = true

  fn rules(before: State, after: State, edit tx: Tx) {
    State { groups, seats, proposals, timesheet, .. } = after

    is_caught_up = timesheet.at == tx.now
      or (is_unchanged(groups, before.groups)
        and is_unchanged(seats, before.seats)
        and is_unchanged(proposals, before.proposals))
    kept_is_caught_up =
      tx.keeps_rule("time is counted before anything that it depends on changes", is_caught_up)
    proved require kept_is_caught_up

    time_has_passed =
      timesheet == before.timesheet or after.credits_no_more_than_passed(before, tx.now)
    kept_time_has_passed =
      tx.keeps_rule("no group is credited with more time than has passed", time_has_passed)
    proved require kept_time_has_passed

    could_respond =
      timesheet == before.timesheet or after.credits_only_who_could_respond(before, tx.now)
    kept_could_respond = tx.keeps_rule(
      "a group is credited only while it has a member and the forum is up",
      could_respond,
    )
    proved require kept_could_respond

    // With the rules on credit, this means that a clock never shows more than has passed since it
    // started.
    clocks_are_true = proposals.all_changes(before.proposals, (_, was, changed) => {
      changed is not some(proposal) or has_true_clocks(was, proposal, timesheet)
    })

    kept_clocks_are_true =
      tx.keeps_rule("a clock starts from nothing, and only the timesheet moves it", clocks_are_true)
    proved require kept_clocks_are_true

    // A Proposal's own claim says that it isn't adopted before its last hours end.
    last_hours_are_whole = proposals.all_changes(before.proposals, (_, was, changed) => {
      changed is not some(proposal) or has_whole_last_hours(was, proposal, timesheet)
    })

    kept_last_hours_are_whole = tx.keeps_rule(
      "a last hour begins when a group gets its readers, and its end doesn't move",
      last_hours_are_whole,
    )
    proved require kept_last_hours_are_whole

    adopted_fairly = proposals.all_changes(before.proposals, (_, _, changed) => {
      changed is not some(proposal)
        or proposal.status is not :adopted
        or after.every_group_was_heard(proposal)
    })

    kept_adopted_fairly =
      tx.keeps_rule("every affected group is heard before adoption", adopted_fairly)
    proved require kept_adopted_fairly

    reviews_are_kept = proposals.all_changes(before.proposals, (_, was, changed) => {
      earlier = was else return true
      proposal = changed else return true
      earlier.reviews.all((name, had) => {
        proposal.reviews.get(name) is some(review)
          and review.terms.working_hours >= had.terms.working_hours
          and review.terms.min_readers >= had.terms.min_readers
      })
    })

    kept_reviews_are_kept =
      tx.keeps_rule("no group is dropped from a review, or has its terms eased", reviews_are_kept)
    proved require kept_reviews_are_kept

    // Otherwise a minimum that's in the backlog could be made up with no last hour.
    minimums_are_current = proposals.all_changes(before.proposals, (_, was, changed) => {
      earlier = was else return true
      proposal = changed else return true
      proposal.reviews.all((name, review) => {
        had = earlier.reviews.get(name) else return true
        terms = groups.read(name, group => group.terms) else return true
        review.readers.size <= had.readers.size or review.terms.min_readers >= terms.min_readers
      })
    })

    kept_minimums_are_current =
      tx.keeps_rule("a new reader counts towards the group's present minimum", minimums_are_current)
    proved require kept_minimums_are_current

    check_readers(before, after, edit tx)
    check_decisions(before, after, edit tx)
    check_edits(before, after, edit tx)
    check_objections(before, after, edit tx)
    check_replies(before, after, edit tx)
    check_groups(before, after, edit tx)
    check_skips(before, after, edit tx)

    if not tx.skips_proof {
      // This is about every proposal, so it would be too slow to test at each change.
      proved require after.clocks_ran_only_for_others(before)

      // These follow from one change to the next, starting from an empty forum.
      proved require if before.no_group_is_missed() { after.no_group_is_missed() }
      proved require if before.hours_fit_the_dates() and before.timesheet.at <= tx.now {
        after.hours_fit_the_dates()
      }
    }
  }
}

inline fn is_unchanged<K: SavedKey, V: Copy + Owned + Equal, In: Place<V>, By: Indexes<K, V>>(
  rows: store.Table<K, V, In, By>,
  before: store.Table<K, V, In, By>,
) -> Bool {
  rows.all_changes(before, (_, _, _) => false)
}

pub proof fn an_empty_forum_is_in_order() {
  claim State {}.objections_agree()
  claim State {}.readers_are_on_record()
  claim State {}.no_group_is_missed()
  claim State {}.hours_fit_the_dates()
}

// Time moves a proposal's clock only by what the group worked with a member besides its author.
spec fn State.clocks_ran_only_for_others(self, before: State) -> Bool {
  every id: Text {
    if before.proposals.row(id) is some(proposal) {
      every name, _ in proposal.reviews {
        gain = proposal.time_had(name, @timesheet) - proposal.time_had(name, before.timesheet)
        gain == 0s
          or (before.has_member_besides(name, proposal.author.id)
            and 0s < gain <= @timesheet.worked(name) - before.timesheet.worked(name))
      }
    }
  }
}

pub spec fn State.has_member_besides(self, group: Str, author_id: Str) -> Bool {
  any member_id: Text { member_id != author_id and @seats.has((group, member_id)) }
}

// Each group that follows a part of an open proposal is reviewing it, or is about to be.
pub spec fn State.no_group_is_missed(self) -> Bool {
  every id: Text {
    every name: Text {
      if @groups.row(name) is some(group) { @has_told(id, name, group) }
    }
  }
}

spec fn State.has_told(self, id: Str, name: Str, group: Group) -> Bool {
  @proposals.row(id) is not some(proposal)
    or proposal.status is not :open
    or proposal.involves(name, group)
    or @backlog.row(id) is not none
}

// No group has had more time than has passed since the version that its clock started on was saved.
// That can only hold while the machine's date isn't set back.
spec fn State.hours_fit_the_dates(self) -> Bool {
  every id: Text {
    if @proposals.row(id) is some(proposal) {
      @versions.row((id, proposal.version)) is some(current)
        and current.at <= @timesheet.at
        and every name, review in proposal.reviews {
          @versions.row((id, review.since_version)) is some(version)
            and proposal.time_had(name, @timesheet) <= @timesheet.at - version.at
        }
    }
  }
}

fn State.credits_no_more_than_passed(self, before: State, now: Moment) -> Bool {
  gap = now - before.timesheet.at
  passed = if 0s <= gap <= 5m { gap } else { 0s }
  @timesheet.at == now and @groups.all().keys().all(name => {
    0s <= @timesheet.worked(name) - before.timesheet.worked(name) <= passed
  })
}

fn State.credits_only_who_could_respond(self, before: State, now: Moment) -> Bool {
  was_up = before.up.get(up_key) is some(up) and now - up.had_room_at <= 5m
  @groups.all().keys().all(name => {
    @timesheet.worked(name) == before.timesheet.worked(name)
      or (was_up and before.seats.count_under(name) > 0)
  })
}

// Whether each group has either nothing yet, or the parts and the time that it had before.
fn has_true_clocks(was: Proposal?, proposal: Proposal, sheet: Timesheet) -> Bool {
  proposal.reviews.all((name, review) => {
    time_had = proposal.time_had(name, sheet)
    (time_had == 0s and review.readers.is_empty())
      or (was is some(earlier)
        and earlier.reviews.get(name) is some(had)
        and had.parts == review.parts
        and earlier.time_had(name, sheet) == time_had)
  })
}

// Whether each group that has its readers either had enough before, and keeps its last hour, or has
// all of one to come.
fn has_whole_last_hours(was: Proposal?, proposal: Proposal, sheet: Timesheet) -> Bool {
  proposal.reviews.all((name, review) => {
    needed = review.terms.min_readers
    if review.readers.size < needed { return true }
    if was is some(earlier)
        and earlier.reviews.get(name) is some(had)
        and had.readers.size >= needed {
      review.last_hour_end == had.last_hour_end
    } else {
      review.last_hour_end == proposal.time_had(name, sheet) + 1h
    }
  })
}

// A Proposal only knows of the groups that it has been told about, so this starts from all of them.
fn State.every_group_was_heard(self, proposal: Proposal) -> Bool {
  @all_groups().all((name, group) => {
    if not proposal.parts.any(part => group.interests.has(part)) { return true }
    review = proposal.reviews.get(name) else return false
    review.counted >= 1h * group.terms.working_hours
      and review.readers.size >= group.terms.min_readers
  })
}
