// What keeps a proposal from adoption, besides time. None of this is saved, so it can't fall behind
// a change of seats, roles or calendars.
//
// This file finds the holdups, and holdup_lists.stet says whose to-do lists they're on.
part holdup_lists, holdup_proofs

import server/members { Members }
import ./access { Member }
import ./forecast { Lookahead }
import ./objection { Objection }
import ./proposal { Proposal, Signature }
import ./state { Seat, State, no_role, owner_role, steward_role }

pub table Kind | is_of_objection: Bool {
  readers      | false
  members      | false
  calendar     | false
  answer       | true
  reconsider   | true
  ruling       | true
}

// `subject` is a group's name or an objection's id.
pub data Holdup { kind: Kind, subject: Text }

// What it takes to find the holdups of some proposals.
pub type Survey {
  pub readonly state: read State,
  accounts: read Members,
  ahead: Lookahead,
  seats: Map<Text, Map<Text, Seat>>,  // by group, and then by member id
}
  claim every group, seated in @seats {
    every member_id: Text {
      seated.has(member_id) == @state.seats.has((group, member_id))
    }
  }

pub fn Survey.new(state: State, accounts: Members, ids: [Text]) -> Survey {
  seats = Map.of(state.groups.all().keys(), group => (group, state.seats_in(group)))
  Survey { state, accounts, ahead: Lookahead(state, ids), seats }
}

pub fn Survey.holdups(self, id: Str, proposal: Proposal) -> List<Holdup> {
  claim proposal.status is :open or result.is_empty()

  // Nothing but time is left out.
  claim if proposal.status is :open {
    every group, _ in proposal.reviews {
      @needs_only_time(proposal, group) or names(result, group, false)
    }
  }

  claim if proposal.status is :open {
    every objection_id in proposal.objections { names(result, objection_id, true) }
  }

  claim every holdup in result { @can_be_acted_on(holdup, id, proposal) }

  var found = List<Holdup>()
  if proposal.status is not :open { return found }
  for group, _ in proposal.reviews {
    if @lack_of_people(proposal, group) is some(kind) {
      found.push(Holdup { kind, subject: group })
    }

    if @ahead.hours_end_if_running(proposal, group) is none {
      found.push(Holdup { kind: :calendar, subject: group })
    }
  }

  for objection_id in proposal.objections {
    kind = @state.objections.read((id, objection_id), objection => {
      @next_step(id, proposal, objection_id, objection)
    })

    found.push(Holdup { kind: kind else panic("each objection is saved"), subject: objection_id })
  }

  found
}

fn Survey.next_step(
  self,
  id: Str,
  proposal: Proposal,
  objection_id: Str,
  objection: Objection,
) -> Kind {
  if objection.referral is not none { return :ruling }
  last_word = @state.last_reply(id, objection_id, [proposal.author.id, objection.by.id])
  awaits_answer = objection.awaits_answer(proposal, last_word)
  party = if awaits_answer { proposal.author } else { objection.by }
  if not access.is_member(@state, @accounts, party.id) { return :ruling }
  if awaits_answer { :answer } else { :reconsider }
}

fn Survey.lack_of_people(self, proposal: Proposal, group: Str) -> Kind? {
  require proposal.reviews.has(group)
  claim @seats.has(group)
  claim result is none | some(:readers) | some(:members)
  claim if result is none {
    proposal.readers_needed(group) == 0
      and (proposal.time_left(group, @state.timesheet) == 0s
        or @state.has_member_besides(group, proposal.author.id))
  }

  claim if result is some(:readers) {
    any member_id: Text {
      @state.seats.has((group, member_id)) and proposal.could_count(group, member_id)
    }
  }

  (seats, needed) = (@seats[group], proposal.readers_needed(group))
  if needed > 0 {
    unread = seats.count((member_id, _) => proposal.could_count(group, member_id))
    return if unread >= needed { :readers } else { :members }
  }

  has_nobody_else = seats.all((member_id, _) => member_id == proposal.author.id)
  if has_nobody_else and proposal.time_left(group, @state.timesheet) > 0s { :members } else { none }
}

// Returns the names of the group's unread members, sorted.
pub fn Survey.unread(self, proposal: Proposal, group: Str) -> List<Text> {
  unread = @seats[group].filter((member_id, _) => proposal.could_count(group, member_id))
  unread.map((_, seat) => seat.member_name).sorted()
}
