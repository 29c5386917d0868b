// A proposal's progress towards adoption. Only this module can change one.
//
// Each function that takes a Timesheet treats that as the present.
import error
import server/store
import ./group { Group, Terms }
import ./timesheet { Timesheet }
import ./wording { Change }

// Who did something, and when.
pub data Signature { id: Text, name: Text, at: Moment }

pub type Status = open | adopted | withdrawn | rejected

// One group's chance to respond, since its clock last started.
pub data Review {
  parts: Set<Text>,  // the parts that the group is reviewing
  terms: Terms,
  since_version: Int,
  // The working time that the group had had when its timesheet read `mark`.
  counted: Duration = 0s,
  mark: Duration,
  readers: Set<Text> = Set(),  // member ids
}

fn Review.restart(edit self, since_version: Int, mark: Duration) {
  self = Review { parts: @parts, terms: @terms, since_version, mark }
}

pub type Proposal {
  pub readonly author: Signature,
  pub readonly version: Int = 1,
  pub readonly parts: Set<Text>,
  pub readonly reviews: Map<Text, Review> = Map(),  // by group
  pub readonly objections: Set<Text> = Set(),       // the ids of those that stand
  pub readonly status: Status = :open,
  pub readonly decided_at: Moment? = none,
}
  // Nothing is adopted until every affected group has had its full hours and its readers.
  claim if @status is :adopted {
    not @reviews.is_empty() and every _, review in @reviews {
      review.counted >= 1h * review.terms.working_hours
        and review.readers.size >= review.terms.min_readers
    }
  }
  // Nothing is adopted over an objection.
  claim if @status is :adopted { @objections.is_empty() }
  // An author is never counted as a reader.
  claim every _, review in @reviews { not review.readers.has(@author.id) }

pub Proposal is store.Row
pub Proposal is Equal

pub fn Proposal.new(
  author: Signature,
  parts: Set<Text>,
  groups: Map<Text, Group>,
  sheet: Timesheet,
) -> Proposal {
  var proposal = Proposal { author, parts }
  for name, group in groups { proposal.involve(name, group, sheet) }

  proposal
}

// Takes account of a group as it is now. If it follows a part that it wasn't yet reviewing, its
// clock starts afresh. Nothing that a group changes can hurry the proposal, so it keeps reviewing
// parts that it no longer follows, and keeps the stricter of its old and new terms.
pub fn Proposal.involve(edit self, name: Str, group: Group, sheet: Timesheet) {
  require @status is :open

  followed = @parts.filter(part => group.interests.has(part))
  if edit @reviews.get(name) is some(review) {
    review.terms = review.terms.stricter(group.terms)
    if review.parts.has_all(followed) { return }
    review.parts.add_all(followed)
    review.restart(@version, sheet.worked(name))
  } else if not followed.is_empty() {
    @reviews[name] = Review {
      parts: followed,
      terms: group.terms,
      since_version: @version,
      mark: sheet.worked(name),
    }
  }
}

pub fn Proposal.is_running(self) -> Bool { @status is :open and @objections.is_empty() }

// The working time that an affected group has had to respond.
pub fn Proposal.time_had(self, group: Str, sheet: Timesheet) -> Duration {
  require @reviews.has(group)

  review = @reviews[group]
  if @is_running() { review.counted + (sheet.worked(group) - review.mark) } else { review.counted }
}

pub fn Proposal.time_left(self, group: Str, sheet: Timesheet) -> Duration {
  require @reviews.has(group)

  max(1h * @reviews[group].terms.working_hours - @time_had(group, sheet), 0s)
}

// Moves the time that has run into `counted`. Do this before the clocks stop or start.
fn Proposal.settle(edit self, sheet: Timesheet) {
  is_running = @is_running()
  for name, edit review in @reviews {
    if is_running { review.counted += sheet.worked(name) - review.mark }
    review.mark = sheet.worked(name)
  }
}

pub fn Proposal.check_open(self) {
  if @status is not :open {
    fail error.conflict("the proposal was {@status}", code: "decided")
  }
}

// Counts a member as a reader for each affected group that they're in.
pub fn Proposal.confirm(edit self, member_id: Str, groups: Set<Text>, version: Int) {
  @check_open()
  if member_id == @author.id {
    fail error.forbidden("an author doesn't count as a reader", code: "own_proposal")
  }

  if version != @version {
    fail error.conflict("the current version is {@version}", code: "wrong_version")
  }

  for name, edit review in @reviews {
    if groups.has(name) { review.readers.add(member_id) }
  }
}

// Moves on to a new version, which names `parts`. A group whose part is removed stays in the
// review, since what's left may still affect it.
pub fn Proposal.revise(
  edit self,
  parts: Set<Text>,
  change: Change,
  groups: Map<Text, Group>,
  sheet: Timesheet,
) {
  @check_open()
  @version += 1
  @parts = parts
  for name, edit review in @reviews {
    if change.is_general or review.parts.has_any(change.parts) {
      review.restart(@version, sheet.worked(name))
    }
  }

  for name, group in groups { @involve(name, group, sheet) }
}

pub fn Proposal.add_objection(edit self, id: Str, sheet: Timesheet) {
  @check_open()
  @settle(sheet)
  @objections.add(id)
}

pub fn Proposal.remove_objection(edit self, id: Str, sheet: Timesheet) {
  @check_open()
  @settle(sheet)
  @objections.swap_remove(id)
}

pub fn Proposal.is_ready(self, sheet: Timesheet) -> Bool {
  @is_running() and not @reviews.is_empty() and @reviews.all((name, review) => {
    @time_had(name, sheet) >= 1h * review.terms.working_hours
      and review.readers.size >= review.terms.min_readers
  })
}

pub fn Proposal.adopt(edit self, sheet: Timesheet) {
  require @is_ready(sheet)

  @settle(sheet)
  @status = :adopted
  @decided_at = sheet.at
}

pub fn Proposal.abandon(edit self, status: Status, sheet: Timesheet) {
  require status is :withdrawn | :rejected

  @check_open()
  @settle(sheet)
  @status = status
  @decided_at = sheet.at
}
