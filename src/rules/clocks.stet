// Only a real chance to respond is counted. This is rule 2 in NOTES.md. These checks repeat
// ../clocks.stet on purpose, down to the five minutes, so that a slip there can't hide here.
part of state

fn check_clocks(before: State, after: State, edit tx: Tx) {
  State { groups, seats, proposals, timesheet, .. } = after

  is_caught_up = timesheet.at == tx.now
    or (is_unchanged(groups, before.groups)
      and is_unchanged(seats, before.seats)
      and is_unchanged(proposals, before.proposals))
  kept_is_caught_up =
    tx.keeps_rule("time is counted before anything that it depends on changes", is_caught_up)
  proved require kept_is_caught_up

  time_has_passed =
    timesheet == before.timesheet or after.credits_no_more_than_passed(before, tx.now)
  kept_time_has_passed =
    tx.keeps_rule("no group is credited with more time than has passed", time_has_passed)
  proved require kept_time_has_passed

  could_respond =
    timesheet == before.timesheet or after.credits_only_who_could_respond(before, tx.now)
  kept_could_respond = tx.keeps_rule(
    "a group is credited only while it has a member and the forum is up",
    could_respond,
  )
  proved require kept_could_respond

  // With the rules on credit, this means that a clock never shows more than has passed since it
  // started.
  clocks_are_true = proposals.all_changes(before.proposals, (_, was, changed) => {
    changed is not some(proposal) or has_true_clocks(was, proposal, timesheet)
  })

  kept_clocks_are_true =
    tx.keeps_rule("a clock starts from nothing, and only the timesheet moves it", clocks_are_true)
  proved require kept_clocks_are_true

  if not tx.skips_proof {
    // This is about every proposal, so it would be too slow to test at each change.
    proved require after.clocks_ran_only_for_others(before)
  }
}

fn State.credits_no_more_than_passed(self, before: State, now: Moment) -> Bool {
  gap = now - before.timesheet.at
  passed = if 0s <= gap <= 5m { gap } else { 0s }
  @timesheet.at == now and @groups.all().keys().all(name => {
    0s <= @timesheet.worked(name) - before.timesheet.worked(name) <= passed
  })
}

fn State.credits_only_who_could_respond(self, before: State, now: Moment) -> Bool {
  was_up = before.up.get(up_key) is some(up) and now - up.had_room_at <= 5m
  @groups.all().keys().all(name => {
    @timesheet.worked(name) == before.timesheet.worked(name)
      or (was_up and before.seats.count_under(name) > 0)
  })
}

// Whether each group has either nothing yet, or the parts and the time that it had before.
fn has_true_clocks(was: Proposal?, proposal: Proposal, sheet: Timesheet) -> Bool {
  proposal.reviews.all((name, review) => {
    time_had = proposal.time_had(name, sheet)
    (time_had == 0s and review.readers.is_empty())
      or (was is some(earlier)
        and earlier.reviews.get(name) is some(had)
        and had.parts == review.parts
        and earlier.time_had(name, sheet) == time_had)
  })
}

// ## Terms for claims

// Time moves a proposal's clock only by what the group worked with a member besides its author.
spec fn State.clocks_ran_only_for_others(self, before: State) -> Bool {
  every id: Text {
    if before.proposals.row(id) is some(proposal) {
      every name, _ in proposal.reviews {
        gain = proposal.time_had(name, @timesheet) - proposal.time_had(name, before.timesheet)
        gain == 0s
          or (before.has_member_besides(name, proposal.author.id)
            and 0s < gain <= @timesheet.worked(name) - before.timesheet.worked(name))
      }
    }
  }
}

pub spec fn State.has_member_besides(self, group: Str, author_id: Str) -> Bool {
  any member_id: Text { member_id != author_id and @seats.has((group, member_id)) }
}

// No group has had more time than has passed since the version that its clock started on was saved.
// That can only hold while the machine's date isn't set back.
spec fn State.hours_fit_the_dates(self) -> Bool {
  every id: Text {
    if @proposals.row(id) is some(proposal) {
      @versions.row((id, proposal.version)) is some(current)
        and current.at <= @timesheet.at
        and every name, review in proposal.reviews {
          @versions.row((id, review.since_version)) is some(version)
            and proposal.time_had(name, @timesheet) <= @timesheet.at - version.at
        }
    }
  }
}
