// Who may do what. Anyone can make an account, but only members can use the forum. A member is a
// steward, or someone whom a steward has given a seat in a group.
import error
import server/http { SignedIn }
import server/members { Members }
import server/saved_state { Tx }
import ./group { Group }
import ./proposal { Signature }
import ./state { State, no_role, steward_role }

// Someone who was a member when this was made. It can't be saved, so each request makes its own.
pub check Member { pub readonly id: Text, pub readonly groups: Set<Text>, pub readonly role: Int }

pub fn Member.is_steward(self) -> Bool { @role >= steward_role }

// The caller of a request that only looks. It fails unless they're a member.
pub fn viewer(state: State, caller: SignedIn<Text>) -> Member {
  claim if succeeds {
    result.id == caller.id and every group: Text {
      result.groups.has(group) == state.seats.has((group, caller.id))
    }
  }

  admit(state, caller.id, caller.role)
}

// The same for a request that makes a change.
pub fn writer(state: State, tx: Tx) -> Member { admit(state, tx.user_id, tx.role) }

// Whether someone other than the caller is a member.
pub fn is_member(state: State, accounts: Members, id: Str) -> Bool {
  has_seat = state.seats.count_by(it => it.member, id) > 0
  belongs(has_seat, () => accounts.get(id)?.role else no_role)
}

// The test for membership. Finding a role may mean reading an account, so it's left until needed.
fn belongs(has_seat: Bool, find_role: fn() -> Int) -> Bool {
  has_seat or find_role() >= steward_role
}

fn admit(state: State, id: Str, role: Int) -> Member {
  groups = state.groups_of(id)
  if not belongs(not groups.is_empty(), () => role) {
    fail error.forbidden("ask a steward to add you to a group", code: "not_a_member")
  }

  Member { id, groups, role }
}

pub fn Member.check_speaks_for(self, group: Str) {
  if not @is_steward() and not @groups.has(group) {
    fail error.forbidden("only the group's members and stewards can do that", code: "not_in_group")
  }
}

pub fn Member.check_may_change(self, group: Group, changed: Group, now: Moment) {
  if not @is_steward() and group.risk_in(changed, now) is some(risk) {
    fail error.forbidden("only a steward can {risk.action}", code: "needs_steward")
  }
}

pub fn Member.check_wrote(self, author: Signature) {
  if @id != author.id {
    fail error.forbidden("only its author can do that", code: "not_author")
  }
}

fn is_party(id: Str, proposer: Signature, objector: Signature) -> Bool {
  id == proposer.id or id == objector.id
}

pub fn Member.check_may_reply(self, proposer: Signature, objector: Signature) {
  if not @is_steward() and not is_party(@id, proposer, objector) {
    fail error.forbidden("only a party to it or a steward can reply", code: "not_a_party")
  }
}

pub fn Member.check_may_refer(self, proposer: Signature, objector: Signature) {
  if not is_party(@id, proposer, objector) {
    fail error.forbidden("only a party to it can ask for a ruling", code: "not_a_party")
  }
}

pub fn may_rule(id: Str, role: Int, proposer: Signature, objector: Signature) -> Bool {
  role >= steward_role and not is_party(id, proposer, objector)
}

pub fn Member.check_may_rule(self, proposer: Signature, objector: Signature) {
  if not may_rule(@id, @role, proposer, objector) {
    fail error.forbidden("a ruling needs a steward who isn't a party to it", code: "own_case")
  }
}

pub fn Member.sign(self, tx: Tx) -> Signature {
  account = tx.members.get(@id) else panic("accounts are never removed")
  Signature { id: @id, name: account.name, at: tx.now }
}
