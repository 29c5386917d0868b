// A skip is its member's own, and does nothing else. This is rule 9 in NOTES.md.
part of state

fn check_skips(before: State, after: State, edit tx: Tx) {
  // A new table won't compile until it's listed here. Add it to `skips_do_no_more` too.
  State {
    groups,
    group_changes,
    seats,
    proposals,
    versions,
    readings,
    objections,
    replies,
    skips,
    timesheet,
    backlog,
    up,
  } = after

  skips_are_own = skips.all_changes(before.skips, ((id, member_id), _, skip) => {
    member_id == tx.user_id
      and proposals.get(id) is some(proposal)
      and proposal.status is :open
      and (skip is none or skip?.version == proposal.version)
  })

  kept_skips_are_own = tx.keeps_rule(
    "only a member skips an open proposal's current version, or takes that back",
    skips_are_own,
  )
  proved require kept_skips_are_own

  skips_do_no_more = is_unchanged(skips, before.skips)
    or (timesheet == before.timesheet
      and is_unchanged(groups, before.groups)
      and is_unchanged(group_changes, before.group_changes)
      and is_unchanged(seats, before.seats)
      and is_unchanged(proposals, before.proposals)
      and is_unchanged(versions, before.versions)
      and is_unchanged(readings, before.readings)
      and is_unchanged(objections, before.objections)
      and is_unchanged(replies, before.replies)
      and is_unchanged(backlog, before.backlog)
      and is_unchanged(up, before.up))
  kept_skips_do_no_more = tx.keeps_rule("a skip changes nothing else", skips_do_no_more)
  proved require kept_skips_do_no_more
}
