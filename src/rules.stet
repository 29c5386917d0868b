// The rules that every change to the stored data has to pass. The first nine rules in NOTES.md each
// have a file in rules/. The other three aren't about what's stored, so see inbox.stet, holdup.stet
// and allowance.stet for them.
//
// A `keeps_rule` is checked on every change, and the `proved require` below it has it proved of
// every route and job as well. A `guard_rule` is only checked, and what's under `skips_proof` is
// only proved. rules.tests breaks each one that's checked.
part of state

import server/store { Indexes, Place, SavedKey }

pub State is saved_state.Stored {
  keeps_members = true
  keeps_jobs = true

  fn rules(before: State, after: State, edit tx: Tx) {
    // If a change breaks several rules, the log names the first, and so does rules.tests.
    check_clocks(before, after, edit tx)
    check_adoption(before, after, edit tx)
    check_readers(before, after, edit tx)
    check_decisions(before, after, edit tx)
    check_edits(before, after, edit tx)
    check_objections(before, after, edit tx)
    check_replies(before, after, edit tx)
    check_groups(before, after, edit tx)
    check_skips(before, after, edit tx)

    // These follow from one change to the next, starting from an empty forum. They have to stay in
    // this function: without a `proved require` of its own, it would have to prove those of the
    // checks above itself, and not leave them to each route.
    if not tx.skips_proof {
      proved require if before.objections_agree() { after.objections_agree() }
      proved require if before.readers_are_on_record() { after.readers_are_on_record() }
      proved require if before.no_group_is_missed() { after.no_group_is_missed() }
      proved require if before.hours_fit_the_dates() and before.timesheet.at <= tx.now {
        after.hours_fit_the_dates()
      }
    }
  }
}

inline fn is_unchanged<K: SavedKey, V: Copy + Owned + Equal, In: Place<V>, By: Indexes<K, V>>(
  rows: store.Table<K, V, In, By>,
  before: store.Table<K, V, In, By>,
) -> Bool {
  rows.all_changes(before, (_, _, _) => false)
}

pub proof fn an_empty_forum_is_in_order() {
  claim State {}.objections_agree()
  claim State {}.readers_are_on_record()
  claim State {}.no_group_is_missed()
  claim State {}.hours_fit_the_dates()
}
