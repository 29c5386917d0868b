// An objection to a proposal, and what became of it.
import unicode
import ./proposal { Proposal, Signature }

pub type Reason = Text
  where not unicode.trim(it).is_empty() and it.char_count() <= 4_000,
    "must have 1 to 4,000 characters"

// Overruling an objection clears it, and upholding one rejects the proposal.
pub type Decision = overruled | upheld

pub data Ruling { by: Signature, decision: Decision, reason: Reason }

pub type Outcome = standing | withdrawn(Moment) | ruled(Ruling)

pub data Objection {
  by: Signature,
  version: Int,
  reason: Reason,
  outcome: Outcome = :standing,
  referral: Signature? = none,  // the party who first asked for a ruling
}

pub fn Objection.is_cleared(self) -> Bool {
  match @outcome {
    :standing => false
    :withdrawn(_) => true
    :ruled(ruling) => ruling.decision is :overruled
  }
}

pub fn Objection.is_upheld(self) -> Bool {
  @outcome is :ruled(ruling) and ruling.decision is :upheld
}

// `version` is the one that the proposal was on when the reply was sent.
pub data ObjectionReply { by: Signature, version: Int, text: Reason }

// Whether it's the turn of the proposal's author, and not the objector's. `last_word` is the latest
// reply by either of them.
pub fn Objection.awaits_answer(self, proposal: Proposal, last_word: ObjectionReply?) -> Bool {
  if @by.id == proposal.author.id { return false }
  reply = last_word else return @version == proposal.version
  reply.by.id == @by.id and reply.version == proposal.version
}
