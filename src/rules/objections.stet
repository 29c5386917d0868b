// An objection pauses its proposal until it's rightly cleared. This is rule 6 in NOTES.md.
part of state

fn check_objections(before: State, after: State, edit tx: Tx) {
  State { proposals, objections, .. } = after

  cleared_rightly = objections.all_changes(before.objections, ((id, _), was, objection) => {
    before.may_change_objection(tx, id, was, objection)
  })

  kept_cleared_rightly =
    tx.keeps_rule("only its author or a recorded ruling clears an objection", cleared_rightly)
  proved require kept_cleared_rightly

  objections_pause = objections.all_changes(before.objections, (key, _, _) => after.agrees_on(key))
    and proposals.all_changes(before.proposals, (id, was, proposal) => {
      was?.objections == proposal?.objections or after.agrees_on_all(id, was, proposal)
    })

  kept_objections_pause =
    tx.keeps_rule("a proposal is paused by just its saved objections that stand", objections_pause)
  proved require kept_objections_pause

  none_stands = proposals.all_changes(before.proposals, (id, _, proposal) => {
    proposal?.status != :adopted or objections.all().under(id).all(row => row.value().is_cleared())
  })

  tx.guard_rule("nothing is adopted over an objection", none_stands)
}

fn State.may_change_objection(
  self,
  tx: Tx,
  proposal_id: Str,
  was: Objection?,
  changed: Objection?,
) -> Bool {
  proposal = @proposals.get(proposal_id) else return false
  objection = changed else return false
  if proposal.status is not :open { return false }

  // Referrals have a rule of their own.
  if was is some(earlier)
      and earlier != Objection { ..objection, outcome: :standing, referral: earlier.referral } {
    return false
  }

  match objection.outcome {
    :standing => was is not none or tx.user_id == objection.by.id
    :withdrawn(_) => tx.user_id == objection.by.id
    :ruled(ruling) => tx.role >= steward_role
      and ruling.by.id == tx.user_id
      and tx.user_id != objection.by.id
      and tx.user_id != proposal.author.id
  }
}

fn State.agrees_on(self, key: (Text, Text)) -> Bool {
  pauses = @proposals.read(key.0, proposal => proposal.objections.has(key.1)) == true
  pauses == (@objections.read(key, objection => objection.outcome is :standing) == true)
}

// Whether they agree on each objection that this change added to a proposal, or took from it.
fn State.agrees_on_all(self, id: Str, was: Proposal?, changed: Proposal?) -> Bool {
  proposal = changed else return false
  earlier = was else return proposal.objections.is_empty()
  proposal.objections.all(each => earlier.objections.has(each) or @agrees_on((id, each)))
    and earlier.objections.all(each => proposal.objections.has(each) or @agrees_on((id, each)))
}

// ## Terms for claims

// A proposal is paused by exactly its saved objections that stand, and is rejected if one is
// upheld.
spec fn State.objections_agree(self) -> Bool {
  every id: Text {
    every objection_id: Text {
      (proposal, objection) = (@proposals.row(id), @objections.row((id, objection_id)))
      (proposal is some(found) and found.objections.has(objection_id))
          == (objection?.outcome == :standing)
        and (objection?.is_upheld() != true or proposal?.status == :rejected)
    }
  }
}

pub proof fn adoption_leaves_no_objection(state: State, id: Text, objection_id: Text) {
  require state.objections_agree(), state.proposals.row(id)?.status == :adopted

  claim state.objections.row((id, objection_id))?.is_cleared() != false
}
