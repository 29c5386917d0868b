// A proposal's progress towards adoption. Only this module can change one.
//
// Each function that takes a Timesheet treats that as the present.
import server/store
import ./group { Group, Terms }
import ./timesheet { Timesheet }

// Who did something, and when.
pub data Signature { id: Text, name: Text, at: Moment }

pub type Status = open | adopted | withdrawn | rejected

// One group's chance to respond, since its clock last started.
pub data Review {
  parts: Set<Text>,  // the parts that the group is reviewing
  terms: Terms,
  since_version: Int,
  // The working time that the group had had when its timesheet read `mark`.
  counted: Duration = 0s,
  mark: Duration,
  readers: Set<Text> = Set(),  // member ids
}

pub type Proposal {
  pub readonly author: Signature,
  pub readonly version: Int = 1,
  pub readonly parts: Set<Text>,
  pub readonly reviews: Map<Text, Review> = Map(),  // by group
  pub readonly status: Status = :open,
}

pub Proposal is store.Row
pub Proposal is Equal

pub fn Proposal.new(
  author: Signature,
  parts: Set<Text>,
  groups: Map<Text, Group>,
  sheet: Timesheet,
) -> Proposal {
  var proposal = Proposal { author, parts }
  for name, group in groups { proposal.involve(name, group, sheet) }

  proposal
}

// Starts a group's clock if it follows any of the proposal's parts.
fn Proposal.involve(edit self, name: Str, group: Group, sheet: Timesheet) {
  parts = @parts.filter(part => group.interests.has(part))
  if parts.is_empty() { return }
  @reviews[name] = Review {
    parts,
    terms: group.terms,
    since_version: @version,
    mark: sheet.worked(name),
  }
}

pub fn Proposal.is_running(self) -> Bool { @status is :open }

// The working time that an affected group has had to respond.
pub fn Proposal.time_had(self, group: Str, sheet: Timesheet) -> Duration {
  require @reviews.has(group)

  review = @reviews[group]
  if @is_running() { review.counted + (sheet.worked(group) - review.mark) } else { review.counted }
}
