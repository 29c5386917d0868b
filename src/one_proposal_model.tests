// Takes one proposal through generated histories, beside a model that follows the rules in the
// plainest way: it gives each group a counter, and adds to it a minute at a time.
//
// It calls State with no server, so a history can last for days. whole_forum_model.tests has the
// rest of the forum, and is compared through the routes.
import ./proposal { Proposal }
import ./samples { at, group_of, signed, wording_of }
import ./state { Seat, State }
import ./wording { Wording }

// Each keeps office hours, and is owed two of them.
table Region | zone: Str        | utc_offset: Int | readers: Int {
  east       | "Africa/Nairobi" | 3               | 1
  middle     | "UTC"            | 0               | 2
  west       | "America/Lima"   | -5              | 1
}

type Part = labs | billing | pharmacy
type Person = ann | bo
type Minutes = Int where 1 <= it <= 600

type Step =
  | pass(Minutes)
  | outage(Minutes)
  | confirm(Person, Region)
  | object(Person)
  | clear(Person)
  | reword_all
  | reword(Part)  // This adds the part if it isn't named.
  | drop(Part)
  | respace
  | follow(Region, Part)  // in place of what it followed before

type Tally {
  parts: Set<Part> = Set(),
  minutes: Int = 0,
  readers: Set<Person> = Set(),
  minutes_with_readers: Int = 0,
}

type Model {
  minute: Int = 0,  // since the start of a Monday in UTC
  follows: Map<Region, Part>,
  parts: Set<Part>,
  tallies: Map<Region, Tally> = Map(),
  objectors: Set<Person> = Set(),
  adopted_at: Int? = none,
}

fn Model.restart(edit self, region: Region) {
  edit tally = @tallies.get_or_insert(region, Tally {})
  tally.minutes = 0
  tally.readers.clear()
  tally.minutes_with_readers = 0
}

fn Model.notice_groups(edit self) {
  for region in Region.all {
    part = @follows[region]
    if @parts.has(part) and @tallies.get(region)?.parts.has(part) != true {
      @restart(region)
      @tallies[region].parts.add(part)
    }
  }
}

fn Model.restart_reviewers_of(edit self, part: Part) {
  for region in @tallies.keys() {
    if @tallies[region].parts.has(part) { @restart(region) }
  }
}

fn Model.pass_minute(edit self) {
  for region, edit tally in @tallies {
    hour_of_week = (@minute / 60 + region.utc_offset).floor_mod(7 * 24)
    is_at_work = hour_of_week / 24 < 5 and 9 <= hour_of_week % 24 < 17
    if not is_at_work or not @objectors.is_empty() { continue }
    tally.minutes += 1
    if tally.readers.size >= region.readers { tally.minutes_with_readers += 1 }
  }

  @minute += 1
  all_heard = @tallies.all((_, tally) => tally.minutes >= 120 and tally.minutes_with_readers >= 60)
  if all_heard and @objectors.is_empty() { @adopted_at = @minute }
}

fn Model.take_step(edit self, step: Step) {
  match step {
    :pass(minutes) => for _ in 0..minutes {
      if @adopted_at is none { @pass_minute() }
    }
    :outage(minutes) => @minute += 5 + minutes
    :confirm(person, region) => if edit @tallies.get(region) is some(tally) {
      tally.readers.add(person)
    }
    :object(person) => @objectors.add(person)
    :clear(person) => @objectors.swap_remove(person)
    :reword_all => for region in @tallies.keys() { @restart(region) }
    :reword(part) => {
      @parts.add(part)
      @restart_reviewers_of(part)
    }
    :drop(part) => if @parts.size > 1 and @parts.swap_remove(part) { @restart_reviewers_of(part) }
    :respace => {}
    :follow(region, part) => @follows[region] = part
  }

  @notice_groups()
}

fn moment(minute: Int) -> Moment { at("2027-03-01T00:00") + 1m * minute }

type Real { state: State, wording: Wording }

fn Real.proposal(self) -> Proposal { @state.proposals.get("p") else panic("it was posted") }

fn Real.follow(edit self, region: Region, part: Part) {
  group = group_of([part.name], readers: region.readers, zone: region.zone)
  @state.save_group(region.name, group, @state.timesheet.at)
}

fn Real.take_step(edit self, step: Step) {
  var proposal = @proposal(), wording = copy @wording
  sheet = @state.timesheet
  match step {
    :pass(minutes) => {
      for _ in 0..minutes {
        @state.tick(@state.timesheet.at + 1m)
        for id in @state.backlog.all().keys() { @state.attend_to(id, @state.timesheet.at) }
      }

      return
    }
    :outage(minutes) => return @state.switch_clocks_on(sheet.at + 1m * (5 + minutes))
    :follow(region, part) => return @follow(region, part)
    :confirm(person, region) =>
      proposal.confirm(person.name, Set.of([Text(region.name)]), proposal.version, sheet)
    :object(person) => proposal.add_objection(person.name, sheet)
    :clear(person) => proposal.remove_objection(person.name, sheet)
    :reword_all => wording.text += " And more."
    :reword(part) => wording.parts[part.name] = "As of version {proposal.version}."
    :drop(part) => if wording.parts.size > 1 {
      wording.parts = wording.parts.filter((name, _) => name != part.name)
    }
    :respace => wording.text += " "
  }

  if wording != @wording {
    proposal.revise(wording.part_names(), @wording.change_to(wording), @state.all_groups(), sheet)
  }

  @wording = wording
  @state.proposals.put("p", proposal)
}

// Steps after which any proposal has been adopted.
fn ending() -> List<Step> {
  var steps = List<Step>()
  for person in Person.all {
    steps.push(:clear(person))
    for region in Region.all { steps.push(:confirm(person, region)) }
  }

  steps + List.filled(10, Step.pass(600))
}

// Counted from 13:00 UTC on Monday, so that small values fall where every group is soon at work.
type StartHour = Int where 0 <= it < 7 * 24

test "a proposal is adopted in the same minute as in the model" (
  hour: StartHour,
  steps: List<Step>,
) {
  follows = Map.of_pairs([
    (Region.east, Part.labs),
    (Region.middle, Part.billing),
    (Region.west, Part.pharmacy),
  ])
  var model = Model { minute: (13 + hour) * 60, follows, parts: Set.of([Part.labs, Part.billing]) }
  model.notice_groups()

  var real = Real { state: State(), wording: wording_of(["labs", "billing"]) }
  real.state.switch_clocks_on(moment(model.minute))
  for region, part in model.follows {
    real.follow(region, part)
    real.state.seats.put((region.name, "ann"), Seat { member_name: "ann" })
  }

  real.state.proposals.put(
    "p",
    Proposal(
      signed("cruz"),
      real.wording.part_names(),
      real.state.all_groups(),
      real.state.timesheet,
    ),
  )

  for step in steps + ending() {
    model.take_step(step)
    real.take_step(step)
    proposal = real.proposal()
    expect proposal.reviews.size == model.tallies.size
    for region, tally in model.tallies {
      expect proposal.time_had(region.name, real.state.timesheet) == 1m * tally.minutes
      expect proposal.reviews[region.name].readers.size == tally.readers.size
    }

    expect proposal.decided_at == model.adopted_at.map(minute => moment(minute))
    if proposal.status is :adopted { return }
  }

  panic("it should have been adopted by now")
}
