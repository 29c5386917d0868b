// Who edits a proposal, and what an edit restarts. This is rule 4 in NOTES.md.
part of state

fn check_edits(before: State, after: State, edit tx: Tx) {
  State { proposals, versions, .. } = after

  versions_are_fixed = versions.all_old_rows(before.versions, _ => false)
  kept_versions_are_fixed = tx.keeps_rule("a version is never rewritten", versions_are_fixed)
  proved require kept_versions_are_fixed

  authors_edit = versions.all_changes(before.versions, ((id, number), _, _) => {
    proposals.get(id) is some(proposal)
      and proposal.status is :open
      and proposal.version == number
      and proposal.author.id == tx.user_id
  })

  kept_authors_edit =
    tx.keeps_rule("only its author adds a version to an open proposal", authors_edit)
  proved require kept_authors_edit

  edits_restart = proposals.all_changes(before.proposals, (id, was, changed) => {
    changed is not some(proposal) or after.goes_by_its_wording(id, was, proposal)
  })

  kept_edits_restart =
    tx.keeps_rule("a group starts again when the words that it's reviewing change", edits_restart)
  proved require kept_edits_restart
}

// Whether the proposal names the parts of its saved wording, and has kept a group's time and
// readers only if that wording says to the group what the last one did.
fn State.goes_by_its_wording(self, id: Str, was: Proposal?, proposal: Proposal) -> Bool {
  if was is some(earlier) and earlier.version == proposal.version {
    return proposal.parts == earlier.parts
  }

  version = @versions.get((id, proposal.version)) else return false
  if proposal.parts != version.wording.part_names() { return false }
  earlier = was else return proposal.version == 1
  previous = @versions.get((id, earlier.version)) else return false
  proposal.version == earlier.version + 1 and proposal.reviews.all((name, review) => {
    (proposal.time_had(name, @timesheet) == 0s and review.readers.is_empty())
      or says_the_same(previous.wording, version.wording, review.parts)
  })
}

// Whether the two say the same to a group that's reviewing these parts. The code doesn't use
// `Wording.change_to` or its helpers, so that a slip there can't hide here.
fn says_the_same(was: Wording, now: Wording, parts: Set<Text>) -> Bool {
  claim if was.change_to(now) returns change {
    result == (not change.is_general and every part in change.parts { not parts.has(part) })
  }

  reads_alike(was.title, now.title)
    and reads_alike(was.text, now.text)
    and parts.all(part => section_reads_alike(was, now, part))
}

fn reads_alike(was: Str, now: Str) -> Bool {
  was.trim_end().lines().map(line => line.trim_end())
    == now.trim_end().lines().map(line => line.trim_end())
}

fn section_reads_alike(was: Wording, now: Wording, part: Str) -> Bool {
  match (was.parts.get(part), now.parts.get(part)) {
    (some(old_text), some(new_text)) => reads_alike(old_text, new_text)
    (none, none) => true
    else => false
  }
}
