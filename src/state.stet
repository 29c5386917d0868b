// The stored data, and the rules that every change to it has to pass.
import server/saved_state { Tx }
import server/store
import ./group { Group }

// The role of those who run the forum.
pub const steward_role = 1

pub type State { pub groups: store.Table<Text, Group> = store.Table() }
pub State is store.Tables

pub const database = saved_state.Database<State>.new()

pub State is saved_state.Stored {
  keeps_members = true

  fn rules(before: State, after: State, edit tx: Tx) {
    State { groups } = after  // A new table won't compile until it's listed here.

    stewards_set_terms = groups.all_changes(before.groups, (_, was, group) => {
      tx.role >= steward_role or was?.terms == group?.terms
    })

    tx.guard_rule("only a steward sets a group's terms", stewards_set_terms)
  }
}
