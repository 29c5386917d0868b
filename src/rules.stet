// The rules that every change to the stored data has to pass.
part of state

import server/store { Indexes, Place, SavedKey }

pub State is saved_state.Stored {
  keeps_members = true
  keeps_jobs = true

  fn rules(before: State, after: State, edit tx: Tx) {
    State { groups, seats, proposals, versions, readings, objections, timesheet, .. } = after

    is_caught_up = timesheet.at == tx.now
      or (is_unchanged(groups, before.groups)
        and is_unchanged(seats, before.seats)
        and is_unchanged(proposals, before.proposals))
    kept_is_caught_up =
      tx.keeps_rule("time is counted before anything that it depends on changes", is_caught_up)
    proved require kept_is_caught_up

    time_has_passed =
      timesheet == before.timesheet or after.credits_no_more_than_passed(before, tx.now)
    kept_time_has_passed =
      tx.keeps_rule("no group is credited with more time than has passed", time_has_passed)
    proved require kept_time_has_passed

    could_respond =
      timesheet == before.timesheet or after.credits_only_who_could_respond(before, tx.now)
    kept_could_respond = tx.keeps_rule(
      "a group is credited only while it has a member and the forum is up",
      could_respond,
    )
    proved require kept_could_respond

    // With the rules on credit, this means that a clock never shows more than has passed since it
    // started.
    clocks_are_true = proposals.all_changes(before.proposals, (_, was, changed) => {
      changed is not some(proposal) or has_true_clocks(was, proposal, timesheet)
    })

    kept_clocks_are_true =
      tx.keeps_rule("a clock starts from nothing, and only the timesheet moves it", clocks_are_true)
    proved require kept_clocks_are_true

    // A Proposal's own claim says that it isn't adopted before its last hours end.
    last_hours_are_whole = proposals.all_changes(before.proposals, (_, was, changed) => {
      changed is not some(proposal) or has_whole_last_hours(was, proposal, timesheet)
    })

    kept_last_hours_are_whole = tx.keeps_rule(
      "a last hour begins when a group gets its readers, and its end doesn't move",
      last_hours_are_whole,
    )
    proved require kept_last_hours_are_whole

    versions_are_fixed = versions.all_old_rows(before.versions, _ => false)
    kept_versions_are_fixed = tx.keeps_rule("a version is never rewritten", versions_are_fixed)
    proved require kept_versions_are_fixed

    adopted_fairly = proposals.all_changes(before.proposals, (_, _, changed) => {
      changed is not some(proposal)
        or proposal.status is not :adopted
        or after.every_group_was_heard(proposal)
    })

    kept_adopted_fairly =
      tx.keeps_rule("every affected group is heard before adoption", adopted_fairly)
    proved require kept_adopted_fairly

    reviews_are_kept = proposals.all_changes(before.proposals, (_, was, changed) => {
      earlier = was else return true
      proposal = changed else return true
      earlier.reviews.all((name, had) => {
        proposal.reviews.get(name) is some(review)
          and review.terms.working_hours >= had.terms.working_hours
          and review.terms.min_readers >= had.terms.min_readers
      })
    })

    kept_reviews_are_kept =
      tx.keeps_rule("no group is dropped from a review, or has its terms eased", reviews_are_kept)
    proved require kept_reviews_are_kept

    decisions_are_final = proposals.all_changes(before.proposals, (_, was, proposal) => {
      proposal is not none and (was is none or was?.status == :open)
    })

    kept_decisions_are_final = tx.keeps_rule(
      "a proposal is never removed, or changed once it's decided",
      decisions_are_final,
    )
    proved require kept_decisions_are_final

    authors_post = proposals.all_changes(before.proposals, (_, was, proposal) => {
      if was is some(earlier) {
        proposal?.author == earlier.author
      } else {
        proposal?.author.id == tx.user_id
      }
    })

    kept_authors_post = tx.keeps_rule("a proposal's author is whoever posted it", authors_post)
    proved require kept_authors_post

    authors_edit = versions.all_changes(before.versions, ((id, number), _, _) => {
      proposals.get(id) is some(proposal)
        and proposal.status is :open
        and proposal.version == number
        and proposal.author.id == tx.user_id
    })

    kept_authors_edit =
      tx.keeps_rule("only its author adds a version to an open proposal", authors_edit)
    proved require kept_authors_edit

    edits_restart = proposals.all_changes(before.proposals, (id, was, changed) => {
      changed is not some(proposal) or after.goes_by_its_wording(id, was, proposal)
    })

    kept_edits_restart =
      tx.keeps_rule("a group starts again when the words that it's reviewing change", edits_restart)
    proved require kept_edits_restart

    readings_are_true = readings.all_changes(before.readings, ((id, member_id), _, reading) => {
      member_id == tx.user_id
        and reading?.by.id == member_id
        and proposals.get(id) is some(proposal)
        and proposal.status is :open
        and reading?.version == proposal.version
    })

    kept_readings_are_true =
      tx.keeps_rule("only a member says that they've read an open proposal", readings_are_true)
    proved require kept_readings_are_true

    readers_are_real = proposals.all_changes(before.proposals, (id, was, changed) => {
      proposal = changed else return true
      has_read = readings.get((id, tx.user_id))?.version == proposal.version
      proposal.reviews.all((name, review) => {
        review.readers.all(reader => {
          (was is some(earlier)
              and earlier.reviews.get(name) is some(had)
              and had.readers.has(reader))
            or (reader == tx.user_id and has_read and before.seats.has((name, reader)))
        })
      })
    })

    kept_readers_are_real = tx.keeps_rule(
      "a group's new reader is the caller, is in the group, and has read this version",
      readers_are_real,
    )
    proved require kept_readers_are_real

    // Otherwise a minimum that's in the backlog could be made up with no last hour.
    minimums_are_current = proposals.all_changes(before.proposals, (_, was, changed) => {
      earlier = was else return true
      proposal = changed else return true
      proposal.reviews.all((name, review) => {
        had = earlier.reviews.get(name) else return true
        terms = groups.read(name, group => group.terms) else return true
        review.readers.size <= had.readers.size or review.terms.min_readers >= terms.min_readers
      })
    })

    kept_minimums_are_current =
      tx.keeps_rule("a new reader counts towards the group's present minimum", minimums_are_current)
    proved require kept_minimums_are_current

    cleared_rightly = objections.all_changes(before.objections, ((id, _), was, objection) => {
      before.may_change_objection(tx, id, was, objection)
    })

    kept_cleared_rightly =
      tx.keeps_rule("only its author or a recorded ruling clears an objection", cleared_rightly)
    proved require kept_cleared_rightly

    objections_pause = objections.all_changes(
      before.objections,
      (key, _, _) => after.agrees_on(key),
    )
      and proposals.all_changes(before.proposals, (id, was, proposal) => {
        was?.objections == proposal?.objections or after.agrees_on_all(id, was, proposal)
      })

    kept_objections_pause = tx.keeps_rule(
      "a proposal is paused by just its saved objections that stand",
      objections_pause,
    )
    proved require kept_objections_pause

    upheld_rejects = objections.all_changes(before.objections, ((id, _), _, objection) => {
      objection?.is_upheld() != true or proposals.get(id)?.status == :rejected
    })

    kept_upheld_rejects = tx.keeps_rule("an upheld objection rejects its proposal", upheld_rejects)
    proved require kept_upheld_rejects

    ended_rightly = proposals.all_changes(before.proposals, (id, _, changed) => {
      proposal = changed else return true
      match proposal.status {
        :open | :adopted => true
        :withdrawn => tx.user_id == proposal.author.id
        :rejected => not objections.all_changes(before.objections, (key, _, objection) => {
          key.0 != id or objection?.is_upheld() != true
        })
      }
    })

    kept_ended_rightly = tx.keeps_rule(
      "only its author withdraws a proposal, and only an upheld objection rejects it",
      ended_rightly,
    )
    proved require kept_ended_rightly

    none_stands = proposals.all_changes(before.proposals, (id, _, proposal) => {
      proposal?.status != :adopted
        or objections.all().under(id).all(row => row.value().is_cleared())
    })

    tx.guard_rule("nothing is adopted over an objection", none_stands)

    check_replies(before, after, edit tx)
    check_groups(before, after, edit tx)
    check_skips(before, after, edit tx)

    if not tx.skips_proof {
      // This is about every proposal, so it would be too slow to test at each change.
      proved require after.clocks_ran_only_for_others(before)

      // These follow from one change to the next, starting from an empty forum.
      proved require if before.objections_agree() { after.objections_agree() }
      proved require if before.readers_are_on_record() { after.readers_are_on_record() }
      proved require if before.no_group_is_missed() { after.no_group_is_missed() }
      proved require if before.hours_fit_the_dates() and before.timesheet.at <= tx.now {
        after.hours_fit_the_dates()
      }
    }
  }
}

inline fn is_unchanged<K: SavedKey, V: Copy + Owned + Equal, In: Place<V>, By: Indexes<K, V>>(
  rows: store.Table<K, V, In, By>,
  before: store.Table<K, V, In, By>,
) -> Bool {
  rows.all_changes(before, (_, _, _) => false)
}

pub proof fn an_empty_forum_is_in_order() {
  claim State {}.objections_agree()
  claim State {}.readers_are_on_record()
  claim State {}.no_group_is_missed()
  claim State {}.hours_fit_the_dates()
}

// Time moves a proposal's clock only by what the group worked with a member besides its author.
spec fn State.clocks_ran_only_for_others(self, before: State) -> Bool {
  every id: Text {
    if before.proposals.row(id) is some(proposal) {
      every name, _ in proposal.reviews {
        gain = proposal.time_had(name, @timesheet) - proposal.time_had(name, before.timesheet)
        gain == 0s
          or (before.has_member_besides(name, proposal.author.id)
            and 0s < gain <= @timesheet.worked(name) - before.timesheet.worked(name))
      }
    }
  }
}

pub spec fn State.has_member_besides(self, group: Str, author_id: Str) -> Bool {
  any member_id: Text { member_id != author_id and @seats.has((group, member_id)) }
}

// A proposal is paused by exactly its saved objections that stand, and is rejected if one is
// upheld.
spec fn State.objections_agree(self) -> Bool {
  every id: Text {
    every objection_id: Text {
      (proposal, objection) = (@proposals.row(id), @objections.row((id, objection_id)))
      (proposal is some(found) and found.objections.has(objection_id))
          == (objection?.outcome == :standing)
        and (objection?.is_upheld() != true or proposal?.status == :rejected)
    }
  }
}

pub proof fn adoption_leaves_no_objection(state: State, id: Text, objection_id: Text) {
  require state.objections_agree(), state.proposals.row(id)?.status == :adopted

  claim state.objections.row((id, objection_id))?.is_cleared() != false
}

// Each reader who counts for a group has a saved reading, of the version that its clock started on
// or a later one.
spec fn State.readers_are_on_record(self) -> Bool {
  every id: Text {
    if @proposals.row(id) is some(proposal) {
      every _, review in proposal.reviews {
        review.since_version <= proposal.version and every reader in review.readers {
          @readings.row((id, reader)) is some(reading) and reading.version >= review.since_version
        }
      }
    }
  }
}

// Each group that follows a part of an open proposal is reviewing it, or is about to be.
pub spec fn State.no_group_is_missed(self) -> Bool {
  every id: Text {
    every name: Text {
      if @groups.row(name) is some(group) { @has_told(id, name, group) }
    }
  }
}

spec fn State.has_told(self, id: Str, name: Str, group: Group) -> Bool {
  @proposals.row(id) is not some(proposal)
    or proposal.status is not :open
    or proposal.involves(name, group)
    or @backlog.row(id) is not none
}

// No group has had more time than has passed since the version that its clock started on was saved.
// That can only hold while the machine's date isn't set back.
spec fn State.hours_fit_the_dates(self) -> Bool {
  every id: Text {
    if @proposals.row(id) is some(proposal) {
      @versions.row((id, proposal.version)) is some(current)
        and current.at <= @timesheet.at
        and every name, review in proposal.reviews {
          @versions.row((id, review.since_version)) is some(version)
            and proposal.time_had(name, @timesheet) <= @timesheet.at - version.at
        }
    }
  }
}

fn State.credits_no_more_than_passed(self, before: State, now: Moment) -> Bool {
  gap = now - before.timesheet.at
  passed = if 0s <= gap <= 5m { gap } else { 0s }
  @timesheet.at == now and @groups.all().keys().all(name => {
    0s <= @timesheet.worked(name) - before.timesheet.worked(name) <= passed
  })
}

fn State.credits_only_who_could_respond(self, before: State, now: Moment) -> Bool {
  was_up = before.up.get(up_key) is some(up) and now - up.had_room_at <= 5m
  @groups.all().keys().all(name => {
    @timesheet.worked(name) == before.timesheet.worked(name)
      or (was_up and before.seats.count_under(name) > 0)
  })
}

// Whether each group has either nothing yet, or the parts and the time that it had before.
fn has_true_clocks(was: Proposal?, proposal: Proposal, sheet: Timesheet) -> Bool {
  proposal.reviews.all((name, review) => {
    time_had = proposal.time_had(name, sheet)
    (time_had == 0s and review.readers.is_empty())
      or (was is some(earlier)
        and earlier.reviews.get(name) is some(had)
        and had.parts == review.parts
        and earlier.time_had(name, sheet) == time_had)
  })
}

// Whether each group that has its readers either had enough before, and keeps its last hour, or has
// all of one to come.
fn has_whole_last_hours(was: Proposal?, proposal: Proposal, sheet: Timesheet) -> Bool {
  proposal.reviews.all((name, review) => {
    needed = review.terms.min_readers
    if review.readers.size < needed { return true }
    if was is some(earlier)
        and earlier.reviews.get(name) is some(had)
        and had.readers.size >= needed {
      review.last_hour_end == had.last_hour_end
    } else {
      review.last_hour_end == proposal.time_had(name, sheet) + 1h
    }
  })
}

fn State.agrees_on(self, key: (Text, Text)) -> Bool {
  pauses = @proposals.read(key.0, proposal => proposal.objections.has(key.1)) == true
  pauses == (@objections.read(key, objection => objection.outcome is :standing) == true)
}

// Whether they agree on each objection that this change added to a proposal, or took from it.
fn State.agrees_on_all(self, id: Str, was: Proposal?, changed: Proposal?) -> Bool {
  proposal = changed else return false
  earlier = was else return proposal.objections.is_empty()
  proposal.objections.all(each => earlier.objections.has(each) or @agrees_on((id, each)))
    and earlier.objections.all(each => proposal.objections.has(each) or @agrees_on((id, each)))
}

// Whether the proposal names the parts of its saved wording, and has kept a group's time and
// readers only if that wording says to the group what the last one did.
fn State.goes_by_its_wording(self, id: Str, was: Proposal?, proposal: Proposal) -> Bool {
  if was is some(earlier) and earlier.version == proposal.version {
    return proposal.parts == earlier.parts
  }

  version = @versions.get((id, proposal.version)) else return false
  if proposal.parts != version.wording.part_names() { return false }
  earlier = was else return proposal.version == 1
  previous = @versions.get((id, earlier.version)) else return false
  proposal.version == earlier.version + 1 and proposal.reviews.all((name, review) => {
    (proposal.time_had(name, @timesheet) == 0s and review.readers.is_empty())
      or says_the_same(previous.wording, version.wording, review.parts)
  })
}

// Whether the two say the same to a group that's reviewing these parts. The code doesn't use
// `Wording.change_to` or its helpers, so that a slip there can't hide here.
fn says_the_same(was: Wording, now: Wording, parts: Set<Text>) -> Bool {
  claim if was.change_to(now) returns change {
    result == (not change.is_general and every part in change.parts { not parts.has(part) })
  }

  reads_alike(was.title, now.title)
    and reads_alike(was.text, now.text)
    and parts.all(part => section_reads_alike(was, now, part))
}

fn reads_alike(was: Str, now: Str) -> Bool {
  was.trim_end().lines().map(line => line.trim_end())
    == now.trim_end().lines().map(line => line.trim_end())
}

fn section_reads_alike(was: Wording, now: Wording, part: Str) -> Bool {
  match (was.parts.get(part), now.parts.get(part)) {
    (some(old_text), some(new_text)) => reads_alike(old_text, new_text)
    (none, none) => true
    else => false
  }
}

// A Proposal only knows of the groups that it has been told about, so this starts from all of them.
fn State.every_group_was_heard(self, proposal: Proposal) -> Bool {
  @all_groups().all((name, group) => {
    if not proposal.parts.any(part => group.interests.has(part)) { return true }
    review = proposal.reviews.get(name) else return false
    review.counted >= 1h * group.terms.working_hours
      and review.readers.size >= group.terms.min_readers
  })
}

fn State.may_change_objection(
  self,
  tx: Tx,
  proposal_id: Str,
  was: Objection?,
  changed: Objection?,
) -> Bool {
  proposal = @proposals.get(proposal_id) else return false
  objection = changed else return false
  if proposal.status is not :open { return false }

  // Referrals have a rule of their own.
  if was is some(earlier)
      and earlier != Objection { ..objection, outcome: :standing, referral: earlier.referral } {
    return false
  }

  match objection.outcome {
    :standing => was is not none or tx.user_id == objection.by.id
    :withdrawn(_) => tx.user_id == objection.by.id
    :ruled(ruling) => tx.role >= steward_role
      and ruling.by.id == tx.user_id
      and tx.user_id != objection.by.id
      and tx.user_id != proposal.author.id
  }
}
