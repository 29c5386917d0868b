// Replies and referrals stay as they were made, and settle nothing. This is rule 7 in NOTES.md.
part of state

fn check_replies(before: State, after: State, edit tx: Tx) {
  State { proposals, readings, objections, replies, timesheet, .. } = after
  is_steward = tx.role >= steward_role

  replies_are_true = replies.all_changes(before.replies, ((id, objection_id, _), was, entry) => {
    was is none
      and entry is some(reply)
      and reply.by.id == tx.user_id
      and reply.by.at == tx.now
      and reply.version == before.proposals.get(id)?.version
      and before.is_in_dispute(id, objection_id)
      and (is_steward or before.is_party(id, objection_id, tx.user_id))
  })

  kept_replies_are_true =
    tx.keeps_rule("a reply stays as a party or a steward made it", replies_are_true)
  proved require kept_replies_are_true

  referrals_are_true = objections.all_changes(before.objections, (key, was, objection) => {
    referral_of(objection) == referral_of(was)
      or (referral_of(was) is none
        and referral_of(objection) is some(by)
        and by.id == tx.user_id
        and by.at == tx.now
        and before.is_in_dispute(key.0, key.1)
        and before.is_party(key.0, key.1, tx.user_id))
  })

  kept_referrals_are_true = tx.keeps_rule("a referral stays as a party made it", referrals_are_true)
  proved require kept_referrals_are_true

  has_no_reply_or_referral = is_unchanged(replies, before.replies)
    and objections.all_changes(before.objections, (_, was, objection) => {
      referral_of(objection) == referral_of(was)
    })

  talk_settles_nothing = has_no_reply_or_referral
    or (timesheet == before.timesheet
      and is_unchanged(proposals, before.proposals)
      and is_unchanged(readings, before.readings)
      and objections.all_changes(before.objections, (_, was, objection) => {
        was?.outcome == objection?.outcome
      }))

  kept_talk_settles_nothing =
    tx.keeps_rule("a reply or a referral changes no outcome, clock or reader", talk_settles_nothing)
  proved require kept_talk_settles_nothing
}

// Whether the objection stands, and its proposal is open.
fn State.is_in_dispute(self, id: Str, objection_id: Str) -> Bool {
  @proposals.get(id)?.status == :open and @objections.get((id, objection_id))?.outcome == :standing
}

fn State.is_party(self, id: Str, objection_id: Str, member_id: Str) -> Bool {
  @proposals.get(id)?.author.id == member_id
    or @objections.get((id, objection_id))?.by.id == member_id
}

fn referral_of(objection: Objection?) -> Signature? { (try objection).referral }
