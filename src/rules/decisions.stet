// Whose a proposal is, who may end it, and that its end is final. This is rule 5 in NOTES.md. Its
// versions, readings and objections are final too, since the rules on those only let an open
// proposal's change.
part of state

fn check_decisions(before: State, after: State, edit tx: Tx) {
  State { proposals, objections, .. } = after

  decisions_are_final = proposals.all_changes(before.proposals, (_, was, proposal) => {
    proposal is not none and (was is none or was?.status == :open)
  })

  kept_decisions_are_final =
    tx.keeps_rule("a proposal is never removed, or changed once it's decided", decisions_are_final)
  proved require kept_decisions_are_final

  authors_post = proposals.all_changes(before.proposals, (_, was, proposal) => {
    if was is some(earlier) {
      proposal?.author == earlier.author
    } else {
      proposal?.author.id == tx.user_id
    }
  })

  kept_authors_post = tx.keeps_rule("a proposal's author is whoever posted it", authors_post)
  proved require kept_authors_post

  upheld_rejects = objections.all_changes(before.objections, ((id, _), _, objection) => {
    objection?.is_upheld() != true or proposals.get(id)?.status == :rejected
  })

  kept_upheld_rejects = tx.keeps_rule("an upheld objection rejects its proposal", upheld_rejects)
  proved require kept_upheld_rejects

  ended_rightly = proposals.all_changes(before.proposals, (id, _, changed) => {
    proposal = changed else return true
    match proposal.status {
      :open | :adopted => true
      :withdrawn => tx.user_id == proposal.author.id
      :rejected => not objections.all_changes(before.objections, (key, _, objection) => {
        key.0 != id or objection?.is_upheld() != true
      })
    }
  })

  kept_ended_rightly = tx.keeps_rule(
    "only its author withdraws a proposal, and only an upheld objection rejects it",
    ended_rightly,
  )
  proved require kept_ended_rightly
}
