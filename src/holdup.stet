// What keeps a proposal from adoption, besides time. None of this is saved, so it can't fall behind
// a change of seats, roles or calendars.
import server/members { Members }
import ./access { Member }
import ./forecast { Forecast }
import ./objection { Objection }
import ./proposal { Proposal, Signature }
import ./state { Seat, State }

pub table Kind | is_of_objection: Bool {
  readers      | false
  members      | false
  calendar     | false
  answer       | true
  reconsider   | true
  ruling       | true
}

// `subject` is a group's name or an objection's id.
pub data Holdup { kind: Kind, subject: Text }

pub fn Holdup.waits_on(self, member: Member, state: State, id: Str, proposal: Proposal) -> Bool {
  match @kind {
    :readers => member.groups.has(@subject) and proposal.could_count(@subject, member.id)
    :members | :calendar => member.is_steward
    :answer => member.id == proposal.author.id
    :reconsider => member.id == @objector(state, id).id

    // The owner can appoint a steward, if there's none who may rule.
    :ruling => member.is_owner or member.may_rule(proposal.author, @objector(state, id))
  }
}

fn Holdup.objector(self, state: State, id: Str) -> Signature {
  state.objections.read((id, @subject), objection => objection.by)
    else panic("each objection is saved")
}

// What it takes to find the holdups of some proposals.
pub type Survey {
  state: read State,
  accounts: read Members,
  forecast: Forecast,
  seats: Map<Text, Map<Text, Seat>>,  // by group, and then by member id
}

pub fn Survey.new(state: State, accounts: Members, ids: [Text]) -> Survey {
  seats = Map.of(state.groups.all().keys(), group => (group, state.seats_in(group)))
  Survey { state, accounts, forecast: Forecast(state, ids, with_paused: true), seats }
}

pub fn Survey.holdups(self, id: Str, proposal: Proposal) -> List<Holdup> {
  var found = List<Holdup>()
  if proposal.status is not :open { return found }
  for group, _ in proposal.reviews {
    if @lack_of_people(proposal, group) is some(kind) {
      found.push(Holdup { kind, subject: group })
    }

    if @forecast.hours_end_if_running(proposal, group) is none {
      found.push(Holdup { kind: :calendar, subject: group })
    }
  }

  for objection_id in proposal.objections {
    kind = @state.objections.read((id, objection_id), objection => {
      @next_step(id, proposal, objection_id, objection)
    })

    found.push(Holdup { kind: kind else panic("each objection is saved"), subject: objection_id })
  }

  found
}

fn Survey.next_step(
  self,
  id: Str,
  proposal: Proposal,
  objection_id: Str,
  objection: Objection,
) -> Kind {
  if objection.referral is not none { return :ruling }
  last_word = @state.last_reply(id, objection_id, [proposal.author.id, objection.by.id])
  awaits_answer = objection.awaits_answer(proposal, last_word)
  party = if awaits_answer { proposal.author } else { objection.by }
  if not access.is_member(@state, @accounts, party.id) { return :ruling }
  if awaits_answer { :answer } else { :reconsider }
}

fn Survey.lack_of_people(self, proposal: Proposal, group: Str) -> Kind? {
  (seats, needed) = (@seats[group], proposal.readers_needed(group))
  if needed > 0 {
    unread = seats.count((member_id, _) => proposal.could_count(group, member_id))
    return if unread >= needed { :readers } else { :members }
  }

  if seats.is_empty() and proposal.time_left(group, @state.timesheet) > 0s {
    :members
  } else {
    none
  }
}

// Returns the names of the group's unread members, sorted.
pub fn Survey.unread(self, proposal: Proposal, group: Str) -> List<Text> {
  unread = @seats[group].filter((member_id, _) => proposal.could_count(group, member_id))
  unread.map((_, seat) => seat.member_name).sorted()
}
