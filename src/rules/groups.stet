// Who may change a group, and the record of its changes. This is rule 8 in NOTES.md.
part of state

fn check_groups(before: State, after: State, edit tx: Tx) {
  State { groups, group_changes, seats, .. } = after
  is_steward = tx.role >= steward_role

  stewards_give_seats = is_steward or is_unchanged(seats, before.seats)
  tx.guard_rule("only a steward decides who is in a group", stewards_give_seats)

  stewards_set_terms =
    is_steward or groups.all_changes(before.groups, (_, was, group) => was?.terms == group?.terms)
  tx.guard_rule("only a steward sets a group's terms", stewards_set_terms)

  groups_speak_for_themselves = is_steward
    or groups.all_changes(before.groups, (name, _, _) => before.seats.has((name, tx.user_id)))
  tx.guard_rule("only its members or a steward change a group", groups_speak_for_themselves)

  stewards_take_risks = is_steward or groups.all_changes(before.groups, (_, was, changed) => {
    was is some(earlier) and changed is some(group) and earlier.risk_in(group, tx.now) is none
  })

  kept_stewards_take_risks =
    tx.keeps_rule("only a steward makes a change that could cost a group", stewards_take_risks)
  proved require kept_stewards_take_risks

  changes_are_recorded = groups.all_changes(before.groups, (name, was, _) => {
    was is none or group_changes.count_under(name) > before.group_changes.count_under(name)
  })

  kept_changes_are_recorded =
    tx.keeps_rule("each change to a group is recorded", changes_are_recorded)
  proved require kept_changes_are_recorded

  record_is_true = group_changes.all_changes(before.group_changes, ((name, _), was, entry) => {
    was is none
      and entry is some(change)
      and change.by.id == tx.user_id
      and change.by.at == tx.now
      and before.groups.get(name) is some(earlier)
      and groups.get(name) is some(group)
      and tells_of(change, earlier, group)
  })

  kept_record_is_true =
    tx.keeps_rule("a group's record only gains true entries, in the caller's name", record_is_true)
  proved require kept_record_is_true
}

// Whether the entry has a setting as it was and as it is now, and nothing else differs.
fn tells_of(change: GroupChange, earlier: Group, group: Group) -> Bool {
  match (change.was, change.now) {
    (:calendar(was), :calendar(now)) => was == earlier.calendar
      and group == Group { ..earlier, calendar: now }
    (:interests(was), :interests(now)) => was == earlier.interests
      and group == Group { ..earlier, interests: now }
    (:terms(was), :terms(now)) => was == earlier.terms and group == Group { ..earlier, terms: now }
    else => false
  }
}
