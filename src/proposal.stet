// A proposal's progress towards adoption. Only this module can change one.
//
// Each function that takes a Timesheet treats that as the present.
import error
import server/store
import ./group { Group, Terms }
import ./timesheet { Timesheet }
import ./wording { Change }

// Who did something, and when.
pub data Signature { id: Text, name: Text, at: Moment }

pub type Status = open | adopted | withdrawn | rejected

// What a group is still owed once it has its readers, so that the last of them has time to object.
const last_hour = 1h

// One group's chance to respond, since its clock last started.
pub data Review {
  parts: Set<Text>,  // the parts that the group is reviewing
  terms: Terms,
  since_version: Int,
  // The working time that the group had had when its timesheet read `mark` for the author.
  counted: Duration = 0s,
  mark: Duration,
  readers: Set<Text> = Set(),  // member ids
  // The working time that the group will have had when its last hour ends. That only applies while
  // it has its readers. Reviews that were saved before there were last hours are owed none.
  last_hour_end: Duration = 0s,
}

fn Review.has_its_readers(self) -> Bool { @readers.size >= @terms.min_readers }

// Its `counted` has to be up to date.
fn Review.add_reader(edit self, member_id: Str) {
  was_short = not @has_its_readers()
  @readers.add(member_id)
  if was_short and @has_its_readers() { @last_hour_end = @counted + last_hour }
}

// The working time that the group is owed in all, with its last hour once that has begun.
fn Review.time_owed(self) -> Duration {
  hours = 1h * @terms.working_hours
  if @has_its_readers() { max(hours, @last_hour_end) } else { hours }
}

fn Review.restart(edit self, since_version: Int, mark: Duration) {
  self = Review { parts: @parts, terms: @terms, since_version, mark, last_hour_end: 0s }
}

pub type Proposal {
  pub readonly author: Signature,
  pub readonly version: Int = 1,
  pub readonly parts: Set<Text>,
  pub readonly reviews: Map<Text, Review> = Map(),  // by group
  pub readonly objections: Set<Text> = Set(),       // the ids of those that stand
  pub readonly status: Status = :open,
  pub readonly decided_at: Moment? = none,
}
  // Nothing is adopted until every affected group has had its full hours, its readers and its last
  // hour.
  claim if @status is :adopted {
    not @reviews.is_empty() and every _, review in @reviews {
      review.counted >= 1h * review.terms.working_hours
        and review.readers.size >= review.terms.min_readers
        and review.counted >= review.last_hour_end
    }
  }
  // Nothing is adopted over an objection.
  claim if @status is :adopted { @objections.is_empty() }
  // An author is never counted as a reader.
  claim every _, review in @reviews { not review.readers.has(@author.id) }
  // A decision is final.
  claim every method {
    if (old @status) is not :open { identical(self, old self) }
  }
  // Nothing else, such as an edit, makes an objection go away.
  claim every method except [remove_objection] { @objections.has_all(old @objections) }
  // No group stops reviewing a part.
  claim every method {
    every name, review in old @reviews {
      @reviews.has(name) and @reviews[name].parts.has_all(review.parts)
    }
  }
  // No group is dropped from a review, or has its terms eased.
  claim every method {
    every name, review in old @reviews { @owes(name, review.terms) }
  }

pub Proposal is store.Row
pub Proposal is Equal

// ## Terms for claims

// Whether the group is in the review, on at least these terms.
spec fn Proposal.owes(self, group: Str, terms: Terms) -> Bool {
  @reviews.get(group) is some(review)
    and review.terms.working_hours >= terms.working_hours
    and review.terms.min_readers >= terms.min_readers
}

// Whether the group is reviewing each of the proposal's parts that it follows, on its terms.
pub spec fn Proposal.involves(self, name: Str, group: Group) -> Bool {
  every part in @parts {
    if group.interests.has(part) { @owes(name, group.terms) and @reviews[name].parts.has(part) }
  }
}

spec fn is_affected(review: Review, change: Change) -> Bool {
  change.is_general or any part in change.parts { review.parts.has(part) }
}

// Whether the group has had no time and no readers, as of this timesheet.
spec fn Proposal.is_fresh_for(self, group: Str, sheet: Timesheet) -> Bool {
  @reviews.get(group) is some(review)
    and review.since_version == @version
    and review.counted == 0s
    and review.mark == sheet.worked_besides(group, @author.id)
    and review.readers.is_empty()
}

// Whether the group's parts, clock and readers are as they were in `earlier`.
spec fn Proposal.has_review_of(self, earlier: Proposal, group: Str) -> Bool {
  @reviews.get(group) is some(review)
    and earlier.reviews.get(group) is some(was)
    and identical(review, Review { ..was, terms: review.terms })
}

// Whether this is `earlier` with some groups started afresh or given other terms, and no more.
pub spec fn Proposal.only_took_in_groups(self, earlier: Proposal, sheet: Timesheet) -> Bool {
  @status is :open
    and earlier.status is :open
    and @author == earlier.author
    and @version == earlier.version
    and identical(@parts, earlier.parts)
    and identical(@objections, earlier.objections)
    and every name, _ in @reviews { @is_fresh_for(name, sheet) or @has_review_of(earlier, name) }
    and every name, was in earlier.reviews {
      @owes(name, was.terms) and @reviews[name].parts.has_all(was.parts)
    }
}

// Whether every group has had just as much time as in `earlier`, as of this timesheet.
spec fn Proposal.has_clocks_of(self, earlier: Proposal, sheet: Timesheet) -> Bool {
  every name, _ in earlier.reviews {
    @reviews.has(name) and @time_had(name, sheet) == earlier.time_had(name, sheet)
  }
}

// Whether each review is one that `earlier` had, with the same start, terms, readers and last hour.
spec fn Proposal.has_no_new_start(self, earlier: Proposal) -> Bool {
  every name, review in @reviews {
    earlier.reviews.get(name) is some(was)
      and identical(review, Review { ..was, counted: review.counted, mark: review.mark })
  }
}

// ## Changes

pub fn Proposal.new(
  author: Signature,
  parts: Set<Text>,
  groups: Map<Text, Group>,
  sheet: Timesheet,
) -> Proposal {
  claim every name, group in groups { result.involves(name, group) }

  claim every name, _ in result.reviews { result.is_fresh_for(name, sheet) }
  claim result.parts == parts and result.is_running()

  var proposal = Proposal { author, parts }
  proposal.involve_all(groups, sheet)
  proposal
}

pub fn Proposal.involve_all(edit self, groups: Map<Text, Group>, sheet: Timesheet) {
  require @status is :open
  claim every name, group in groups { @involves(name, group) }
  claim every name: Text {
    if (old self).is_fresh_for(name, sheet) { @is_fresh_for(name, sheet) }
  }

  claim every name, _ in @reviews { @is_fresh_for(name, sheet) or @has_review_of(old self, name) }

  for name, group in groups { @involve(name, group, sheet) }
}

// Takes account of a group as it is now. If it follows a part that it wasn't yet reviewing, its
// clock starts afresh. So that an open review can't be cut short, the group keeps reviewing
// parts that it no longer follows, and keeps the stricter of its old and new terms.
pub fn Proposal.involve(edit self, name: Str, group: Group, sheet: Timesheet) {
  require @status is :open
  claim @involves(name, group)
  claim every other: Text {
    identical(@reviews.get(other), (old @reviews).get(other)) or other == name
  }

  // The group's clock and readers are either started afresh or left alone.
  claim if @reviews.has(name) { @is_fresh_for(name, sheet) or @has_review_of(old self, name) }

  followed = @parts.filter(part => group.interests.has(part))
  if edit @reviews.get(name) is some(review) {
    review.terms = review.terms.stricter(group.terms)
    if review.parts.has_all(followed) { return }
    review.parts.add_all(followed)
    review.restart(@version, sheet.worked_besides(name, @author.id))
  } else if not followed.is_empty() {
    @reviews[name] = Review {
      parts: followed,
      terms: group.terms,
      since_version: @version,
      mark: sheet.worked_besides(name, @author.id),
    }
  }
}

// Takes account of just the groups' terms, which restarts no clock.
pub fn Proposal.raise_terms(edit self, by_group: Map<Text, Terms>) {
  claim every name, _ in @reviews { @has_review_of(old self, name) }
  claim if succeeds {
    every name, terms in by_group { not @reviews.has(name) or @owes(name, terms) }
  }

  @check_open()
  for name, edit review in @reviews {
    if by_group.get(name) is some(terms) { review.terms = review.terms.stricter(terms) }
  }
}

// Whether `involve` has anything to do for this group.
pub fn Proposal.lags(self, name: Str, group: Group) -> Bool {
  claim result or @involves(name, group)

  review = @reviews.get(name) else return @parts.any(part => group.interests.has(part))
  review.terms.stricter(group.terms) != review.terms
    or @parts.any(part => group.interests.has(part) and not review.parts.has(part))
}

// How many names and ids it holds, as a measure of what it takes to save.
pub fn Proposal.entry_count(self) -> Int {
  var count = @parts.size + @objections.size
  for _, review in @reviews { count += 1 + review.parts.size + review.readers.size }

  count
}

pub fn Proposal.is_running(self) -> Bool { @status is :open and @objections.is_empty() }

// The working time that an affected group has had to respond.
pub fn Proposal.time_had(self, group: Str, sheet: Timesheet) -> Duration {
  require @reviews.has(group)

  review = @reviews[group]
  if @is_running() {
    review.counted + (sheet.worked_besides(group, @author.id) - review.mark)
  } else {
    review.counted
  }
}

// While an objection stands, no amount of working time moves a clock. Otherwise a clock never gains
// more than its own group has worked with a member besides the author.
pub proof fn clocks_count_only_unpaused_work(
  proposal: Proposal,
  group: Text,
  earlier: Timesheet,
  later: Timesheet,
) {
  require proposal.reviews.has(group)
  require earlier.worked_besides(group, proposal.author.id)
    <= later.worked_besides(group, proposal.author.id)

  claim proposal.objections.is_empty()
    or proposal.time_had(group, later) == proposal.time_had(group, earlier)
  claim proposal.time_had(group, later) - proposal.time_had(group, earlier)
    <= later.worked_besides(group, proposal.author.id)
      - earlier.worked_besides(group, proposal.author.id)
}

pub fn Proposal.time_left(self, group: Str, sheet: Timesheet) -> Duration {
  require @reviews.has(group)

  max(@reviews[group].time_owed() - @time_had(group, sheet), 0s)
}

// The same, if the group got any readers that it lacks now, and so began its last hour.
pub fn Proposal.time_left_once_read(self, group: Str, sheet: Timesheet) -> Duration {
  require @reviews.has(group)

  left = @time_left(group, sheet)
  if @reviews[group].has_its_readers() { left } else { max(left, last_hour) }
}

pub fn Proposal.readers_needed(self, group: Str) -> Int {
  require @reviews.has(group)

  max(@reviews[group].terms.min_readers - @reviews[group].readers.size, 0)
}

// Whether no group has time left, and some group is short of readers.
pub fn Proposal.lacks_only_readers(self, sheet: Timesheet) -> Bool {
  @reviews.all((name, _) => @time_left(name, sheet) == 0s)
    and @reviews.any((_, review) => not review.has_its_readers())
}

// Whether a member of the group would add to its readers by confirming.
pub fn Proposal.could_count(self, group: Str, member_id: Str) -> Bool {
  require @reviews.has(group)

  member_id != @author.id and not @reviews[group].readers.has(member_id)
}

// Moves the time that has run into `counted`. Do this before the clocks stop or start.
fn Proposal.settle(edit self, sheet: Timesheet) {
  require @status is :open
  claim @has_clocks_of(old self, sheet)
  claim every name, review in @reviews { review.mark == sheet.worked_besides(name, @author.id) }

  is_running = @is_running()
  for name, edit review in @reviews {
    if is_running {
      review.counted += sheet.worked_besides(name, @author.id) - review.mark
    }

    review.mark = sheet.worked_besides(name, @author.id)
  }
}

pub fn Proposal.check_open(self) {
  if @status is not :open {
    fail error.conflict("the proposal was {@status}", code: "decided")
  }
}

// Counts a member as a reader for each affected group that they're in, and begins the last hour of
// any whose number they make up.
pub fn Proposal.confirm(
  edit self,
  member_id: Str,
  groups: Set<Text>,
  version: Int,
  sheet: Timesheet,
) {
  claim succeeds == ((old @status) is :open and member_id != @author.id and version == @version)
  claim every name, was in old @reviews {
    @reviews.get(name) is some(review)
      and identical(review.parts, was.parts)
      and review.terms == was.terms
      and review.since_version == was.since_version
      and every reader: Text {
        review.readers.has(reader)
          == (was.readers.has(reader) or (succeeds and reader == member_id and groups.has(name)))
      }
  }

  claim every name, _ in @reviews { (old @reviews).has(name) }
  claim @has_clocks_of(old self, sheet)
  claim every name, was in old @reviews {
    @reviews.get(name) is some(review)
      and review.readers.size >= was.readers.size
      and review.last_hour_end
        == if review.has_its_readers() and not was.has_its_readers() {
          @time_had(name, sheet) + 1h
        } else {
          was.last_hour_end
        }
  }

  @check_open()
  if member_id == @author.id {
    fail error.forbidden("an author doesn't count as a reader", code: "own_proposal")
  }

  if version != @version {
    fail error.conflict("the current version is {@version}", code: "wrong_version")
  }

  @settle(sheet)
  for name, edit review in @reviews {
    if groups.has(name) { review.add_reader(member_id) }
  }
}

// Moves on to a new version, which names `parts`. A group whose part is removed stays in the
// review, since what's left may still affect it.
pub fn Proposal.revise(
  edit self,
  parts: Set<Text>,
  change: Change,
  groups: Map<Text, Group>,
  sheet: Timesheet,
) {
  // Each group that the edit affects starts again, with no time and no readers.
  claim if succeeds {
    every name, was in old @reviews {
      if is_affected(was, change) { @is_fresh_for(name, sheet) }
    }
  }

  claim if succeeds {
    every name, review in @reviews {
      @is_fresh_for(name, sheet) or not is_affected(review, change)
    }
  }

  claim if succeeds { @version == old @version + 1 }

  // The groups that follow a new part are brought in, and start from nothing too.
  claim if succeeds {
    identical(@parts, parts) and every name, group in groups { @involves(name, group) }
  }

  claim every name, _ in @reviews { @is_fresh_for(name, sheet) or @has_review_of(old self, name) }

  // So each clock has either started on this version, or shows what it did.
  claim every name, review in @reviews {
    (review.since_version == @version and @time_had(name, sheet) == 0s)
      or ((old @reviews).get(name)?.since_version == review.since_version
        and @time_had(name, sheet) == (old self).time_had(name, sheet))
  }

  @check_open()
  @version += 1
  @parts = parts
  @restart_affected(change, sheet)
  @involve_all(groups, sheet)
}

fn Proposal.restart_affected(edit self, change: Change, sheet: Timesheet) {
  require @status is :open
  claim every name, was in old @reviews {
    if is_affected(was, change) {
      @is_fresh_for(name, sheet)
    } else {
      identical(@reviews.get(name), some(was))
    }
  }

  for name, edit review in @reviews {
    if change.is_general or review.parts.has_any(change.parts) {
      review.restart(@version, sheet.worked_besides(name, @author.id))
    }
  }
}

pub fn Proposal.add_objection(edit self, id: Str, sheet: Timesheet) {
  claim if (old @status) is :open { succeeds and @objections.has(id) }
  claim @has_clocks_of(old self, sheet) and @has_no_new_start(old self)

  @check_open()
  @settle(sheet)
  @objections.add(id)
}

pub fn Proposal.remove_objection(edit self, id: Str, sheet: Timesheet) {
  claim every other in old @objections { other == id or @objections.has(other) }
  claim @has_clocks_of(old self, sheet) and @has_no_new_start(old self)

  @check_open()
  @settle(sheet)
  @objections.swap_remove(id)
}

pub fn Proposal.is_ready(self, sheet: Timesheet) -> Bool {
  @is_running() and not @reviews.is_empty() and @reviews.all((name, review) => {
    review.has_its_readers() and @time_had(name, sheet) >= review.time_owed()
  })
}

pub fn Proposal.adopt(edit self, sheet: Timesheet) {
  proved require @is_ready(sheet)
  claim @status is :adopted and @has_clocks_of(old self, sheet)

  @settle(sheet)
  @status = :adopted
  @decided_at = sheet.at
}

pub fn Proposal.abandon(edit self, status: Status, sheet: Timesheet) {
  require status is :withdrawn | :rejected
  claim @has_clocks_of(old self, sheet) and @has_no_new_start(old self)

  @check_open()
  @settle(sheet)
  @status = status
  @decided_at = sheet.at
}
