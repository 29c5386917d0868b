import ./samples { group_of, signed }

test "a group that had its readers before there were last hours is owed none" {
  // A review that was saved then is read with the default for its last hour.
  review = Review {
    parts: Set.of(["labs"]),
    terms: group_of(["labs"]).terms,
    since_version: 1,
    counted: 2h,
    mark: 0s,
    readers: Set.of(["bo"]),
  }

  var proposal = Proposal {
    author: signed("ann"),
    parts: review.parts,
    reviews: Map.of_pairs([("nairobi", review)]),
  }

  expect proposal.is_ready(Timesheet())
  proposal.confirm(each("bo", "cruz"), Set.of(["nairobi"]), 1, Timesheet())
  expect proposal.is_ready(Timesheet())
}
