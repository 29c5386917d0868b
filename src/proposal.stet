// A proposal's progress towards adoption. Only this module can change one.
//
// Each function that takes a Timesheet treats that as the present.
import error
import server/store
import ./group { Group, Terms }
import ./timesheet { Timesheet }

// Who did something, and when.
pub data Signature { id: Text, name: Text, at: Moment }

pub type Status = open | adopted | withdrawn | rejected

// One group's chance to respond, since its clock last started.
pub data Review {
  parts: Set<Text>,  // the parts that the group is reviewing
  terms: Terms,
  since_version: Int,
  // The working time that the group had had when its timesheet read `mark`.
  counted: Duration = 0s,
  mark: Duration,
  readers: Set<Text> = Set(),  // member ids
}

pub type Proposal {
  pub readonly author: Signature,
  pub readonly version: Int = 1,
  pub readonly parts: Set<Text>,
  pub readonly reviews: Map<Text, Review> = Map(),  // by group
  pub readonly status: Status = :open,
  pub readonly decided_at: Moment? = none,
}
  // Nothing is adopted until every affected group has had its full hours and its readers.
  claim if @status is :adopted {
    not @reviews.is_empty() and every _, review in @reviews {
      review.counted >= 1h * review.terms.working_hours
        and review.readers.size >= review.terms.min_readers
    }
  }
  // An author is never counted as a reader.
  claim every _, review in @reviews { not review.readers.has(@author.id) }

pub Proposal is store.Row
pub Proposal is Equal

pub fn Proposal.new(
  author: Signature,
  parts: Set<Text>,
  groups: Map<Text, Group>,
  sheet: Timesheet,
) -> Proposal {
  var proposal = Proposal { author, parts }
  for name, group in groups { proposal.involve(name, group, sheet) }

  proposal
}

// Starts a group's clock if it follows any of the proposal's parts.
fn Proposal.involve(edit self, name: Str, group: Group, sheet: Timesheet) {
  require @status is :open

  parts = @parts.filter(part => group.interests.has(part))
  if parts.is_empty() { return }
  @reviews[name] = Review {
    parts,
    terms: group.terms,
    since_version: @version,
    mark: sheet.worked(name),
  }
}

pub fn Proposal.is_running(self) -> Bool { @status is :open }

// The working time that an affected group has had to respond.
pub fn Proposal.time_had(self, group: Str, sheet: Timesheet) -> Duration {
  require @reviews.has(group)

  review = @reviews[group]
  if @is_running() { review.counted + (sheet.worked(group) - review.mark) } else { review.counted }
}

// Moves the time that has run into `counted`. Do this before the clocks stop or start.
fn Proposal.settle(edit self, sheet: Timesheet) {
  is_running = @is_running()
  for name, edit review in @reviews {
    if is_running { review.counted += sheet.worked(name) - review.mark }
    review.mark = sheet.worked(name)
  }
}

fn Proposal.check_open(self) {
  if @status is not :open {
    fail error.conflict("the proposal was {@status}", code: "decided")
  }
}

// Counts a member as a reader for each affected group that they're in.
pub fn Proposal.confirm(edit self, member_id: Str, groups: Set<Text>, version: Int) {
  @check_open()
  if member_id == @author.id {
    fail error.forbidden("an author doesn't count as a reader", code: "own_proposal")
  }

  if version != @version {
    fail error.conflict("the current version is {@version}", code: "wrong_version")
  }

  for name, edit review in @reviews {
    if groups.has(name) { review.readers.add(member_id) }
  }
}

pub fn Proposal.is_ready(self, sheet: Timesheet) -> Bool {
  @is_running() and not @reviews.is_empty() and @reviews.all((name, review) => {
    @time_had(name, sheet) >= 1h * review.terms.working_hours
      and review.readers.size >= review.terms.min_readers
  })
}

pub fn Proposal.adopt(edit self, sheet: Timesheet) {
  require @is_ready(sheet)

  @settle(sheet)
  @status = :adopted
  @decided_at = sheet.at
}
