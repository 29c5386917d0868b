// A group's readers are real ones. This is rule 3 in NOTES.md.
part of state

fn check_readers(before: State, after: State, edit tx: Tx) {
  State { proposals, readings, .. } = after

  readings_are_true = readings.all_changes(before.readings, ((id, member_id), _, reading) => {
    member_id == tx.user_id
      and reading?.by.id == member_id
      and proposals.get(id) is some(proposal)
      and proposal.status is :open
      and reading?.version == proposal.version
  })

  kept_readings_are_true =
    tx.keeps_rule("only a member says that they've read an open proposal", readings_are_true)
  proved require kept_readings_are_true

  readers_are_real = proposals.all_changes(before.proposals, (id, was, changed) => {
    proposal = changed else return true
    has_read = readings.get((id, tx.user_id))?.version == proposal.version
    proposal.reviews.all((name, review) => {
      review.readers.all(reader => {
        (was is some(earlier)
            and earlier.reviews.get(name) is some(had)
            and had.readers.has(reader))
          or (reader == tx.user_id and has_read and before.seats.has((name, reader)))
      })
    })
  })

  kept_readers_are_real = tx.keeps_rule(
    "a group's new reader is the caller, is in the group, and has read this version",
    readers_are_real,
  )
  proved require kept_readers_are_real
}

// ## Terms for claims

// Each reader who counts for a group has a saved reading, of the version that its clock started on
// or a later one.
spec fn State.readers_are_on_record(self) -> Bool {
  every id: Text {
    if @proposals.row(id) is some(proposal) {
      every _, review in proposal.reviews {
        review.since_version <= proposal.version and every reader in review.readers {
          @readings.row((id, reader)) is some(reading) and reading.version >= review.since_version
        }
      }
    }
  }
}
