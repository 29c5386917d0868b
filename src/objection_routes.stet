// The routes for objections, and for the replies, referrals and rulings on them.
import error
import json { Json }
import server/http { Created, Reply, Request, Response, SignedIn, Staff }
import server/rate
import server/saved_state { Tx }
import server/verbs { Verbs }
import ./access { Member }
import ./allowance
import ./objection { Decision, Objection, ObjectionReply, Reason, Ruling }
import ./paging { FixedPage, fixed_page_size }
import ./proposal { Proposal }
import ./state { State, database }

// This is for each member, so that nobody can use up someone else's right to object.
const max_objections_per_proposal = 100

// Every objection is kept for good, so this stops one member from filling the store. A short one
// is left out, since the clocks would run on while it was refused.
const daily_long_objections = rate.Rate { name: "long_objections", n: 1_000, per: 24h }
const max_short_bytes = 500

// Every reply is kept for good too.
const daily_replies = rate.Rate { name: "replies", n: 200, per: 24h }

pub fn add_routes(edit router: http.Router<Text>) {
  router.read("GET /proposals/:id/objections", list)
  router.write("POST /proposals/:id/objections", object)
  router.write("POST /proposals/:id/objections/:objection_id/withdrawal", withdraw)
  router.write("POST /proposals/:id/objections/:objection_id/ruling", rule)
  router.read("GET /proposals/:id/objections/:objection_id/replies", list_replies)
  router.write("POST /proposals/:id/objections/:objection_id/replies", add_reply)
  router.write("POST /proposals/:id/objections/:objection_id/referral", refer)
}

data ReferralView { by: Text, at: Moment }
data RulingView { by: Text, at: Moment, decision: Decision, reason: Text }

data ObjectionView {
  id: Text,
  by: Text,
  at: Moment,
  version: Int,
  reason: Text,
  withdrawn_at: Moment?,
  referral: ReferralView?,
  ruling: RulingView?,
}

ObjectionView is Json { writes_null = true }

fn view(id: Str, objection: Objection) -> ObjectionView {
  Objection { by, version, reason, outcome, referral } = objection
  var shown = ObjectionView {
    id,
    by: by.name,
    at: by.at,
    version,
    reason,
    withdrawn_at: none,
    referral: referral.map(party => ReferralView { by: party.name, at: party.at }),
    ruling: none,
  }

  match outcome {
    :standing => {}
    :withdrawn(at) => shown.withdrawn_at = at
    :ruled(ruling) => shown.ruling = RulingView {
      by: ruling.by.name,
      at: ruling.by.at,
      decision: ruling.decision,
      reason: ruling.reason,
    }
  }

  shown
}

data ObjectionPage { objections: List<ObjectionView>, next: Text? }
ObjectionPage is Json { writes_null = true }

fn list(caller: SignedIn<Text>, request: Request, id: Str, wanted: FixedPage) -> ObjectionPage {
  database.read(request, state => {
    _ = access.viewer(state, caller)
    if not state.proposals.has(id) { fail error.not_found() }
    page = state.objections.all()
      .under(id)
      .page(wanted.from, fixed_page_size, (key, objection) => view(key.1, objection))
    ObjectionPage { objections: page.items, next: page.next }
  })
}

data NewObjection is Json { reason: Reason }

fn object(caller: SignedIn<Text>, request: Request, id: Str, new: NewObjection) -> Response {
  if new.reason.size <= max_short_bytes { return add_objection(caller, request, id, new) }
  too_many =
    error.new(429, "for now, keep your reason to {max_short_bytes} bytes", code: "too_many")
  allowance.spend_on(daily_long_objections, caller, request, too_many, () => {
    add_objection(caller, request, id, new)
  })
}

fn add_objection(caller: SignedIn<Text>, request: Request, id: Str, new: NewObjection) -> Response {
  database.write(request, caller, (state, tx) => {
    by = access.writer(state, tx).sign(tx)
    var proposal = error.found(state.proposals.get(id))
    if state.objections.count_by(it => it.objector, (id, by.id)) >= max_objections_per_proposal {
      fail error.conflict(
        "you can object to a proposal {max_objections_per_proposal} times",
        code: "too_many_objections",
      )
    }

    // The clocks take up to a minute to stop when the store fills. This lets a short objection in.
    tx.allow_when_full()
    state.catch_up(tx.now)
    objection_id = tx.new_id()
    objection = Objection { by, version: proposal.version, reason: new.reason }
    proposal.add_objection(objection_id, state.timesheet)
    state.proposals.put(id, proposal)
    state.objections.insert((id, objection_id), objection)
    Created(view(objection_id, objection)).respond()
  })
}

fn withdraw(caller: SignedIn<Text>, request: Request, id: Str, objection_id: Str) -> Response {
  database.write(request, caller, (state, tx) => {
    member = access.writer(state, tx)
    var objection = error.found(state.objections.get((id, objection_id)))
    member.check_wrote(objection.by)
    check_standing(objection)
    objection.outcome = :withdrawn(tx.now)
    save_outcome(edit state, id, objection_id, objection, tx.now)
  })
}

fn refer(caller: SignedIn<Text>, request: Request, id: Str, objection_id: Str) -> Response {
  database.write(request, caller, (state, tx) => {
    var (member, proposal, objection) = find_dispute(state, tx, id, objection_id)
    member.check_may_refer(proposal.author, objection.by)
    check_standing(objection)
    proposal.check_open()

    // The proof that the proposal is paused by just its standing objections starts from any rows at
    // all, so it has to be told that these two agree. Only this route saves an objection without
    // also telling its proposal.
    if not proposal.objections.has(objection_id) { panic("a standing objection pauses it") }
    if objection.referral is none {
      objection.referral = member.sign(tx)
      state.objections.put((id, objection_id), objection)
    }

    http.json_of(200, view(objection_id, objection))
  })
}

data NewRuling is Json { decision: Decision, reason: Reason }

fn rule(
  caller: Staff<Text>,
  request: Request,
  id: Str,
  objection_id: Str,
  new: NewRuling,
) -> Response {
  database.write(request, caller, (state, tx) => {
    var (member, proposal, objection) = find_dispute(state, tx, id, objection_id)
    member.check_may_rule(proposal.author, objection.by)
    check_standing(objection)
    objection.outcome =
      :ruled(Ruling { by: member.sign(tx), decision: new.decision, reason: new.reason })
    save_outcome(edit state, id, objection_id, objection, tx.now)
  })
}

data ReplyView is Json { by: Text, at: Moment, text: Text }

fn view_reply(reply: ObjectionReply) -> ReplyView {
  ReplyView { by: reply.by.name, at: reply.by.at, text: reply.text }
}

data ReplyPage { replies: List<ReplyView>, next: Text? }
ReplyPage is Json { writes_null = true }

fn list_replies(
  caller: SignedIn<Text>,
  request: Request,
  id: Str,
  objection_id: Str,
  wanted: FixedPage,
) -> ReplyPage {
  database.read(request, state => {
    _ = access.viewer(state, caller)
    if not state.objections.has((id, objection_id)) { fail error.not_found() }
    page = state.replies.all()
      .under((id, objection_id))
      .page(wanted.from, fixed_page_size, (_, reply) => view_reply(reply))
    ReplyPage { replies: page.items, next: page.next }
  })
}

data NewReply is Json { text: Reason }

fn add_reply(
  caller: SignedIn<Text>,
  request: Request,
  id: Str,
  objection_id: Str,
  new: NewReply,
) -> Response {
  allowance.spend_on(daily_replies, caller, request, () => {
    database.write(request, caller, (state, tx) => {
      (member, proposal, objection) = find_dispute(state, tx, id, objection_id)
      member.check_may_reply(proposal.author, objection.by)
      check_standing(objection)
      proposal.check_open()
      reply = ObjectionReply { by: member.sign(tx), version: proposal.version, text: new.text }
      state.replies.insert((id, objection_id, tx.new_id()), reply)
      Created(view_reply(reply)).respond()
    })
  })
}

// Returns the caller, the proposal and the objection, or refuses for the first that isn't there.
fn find_dispute(state: State, tx: Tx, id: Str, objection_id: Str) -> (Member, Proposal, Objection) {
  member = access.writer(state, tx)
  proposal = error.found(state.proposals.get(id))
  (member, proposal, error.found(state.objections.get((id, objection_id))))
}

fn check_standing(objection: Objection) {
  if objection.outcome is not :standing {
    fail error.conflict("that objection no longer stands", code: "not_standing")
  }
}

fn save_outcome(
  edit state: State,
  id: Str,
  objection_id: Str,
  objection: Objection,
  now: Moment,
) -> Response {
  var proposal = error.found(state.proposals.get(id))
  state.catch_up(now)
  proposal.remove_objection(objection_id, state.timesheet)
  if not objection.is_cleared() { proposal.abandon(:rejected, state.timesheet) }
  state.proposals.put(id, proposal)
  state.objections.put((id, objection_id), objection)
  http.json_of(200, view(objection_id, objection))
}
