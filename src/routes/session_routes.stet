// Opening, widening and ending sessions.
import error
import json { Json }
import server/http { Created, Reply, Request, Response, SignedIn, Staff }
import server/jobs
import server/verbs { Verbs }
import /src/access
import /src/grants { Grant }
import /src/pointers
import /src/sessions { AccessRequest, Answer, Ending, Session }
import /src/state { State, database }
import /src/tickets { Remark }
import ./inputs { Branches, Paging }

pub fn add_routes(edit router: http.Router<Text>) {
  router.write("POST /tickets/:id/sessions", open)
  router.read("GET /tickets/:id/sessions", list)
  router.read("GET /sessions/:id", show)
  router.write("POST /sessions/:id/end", end)
  router.write("POST /sessions/:id/requests", ask)
  router.write("POST /sessions/:id/requests/:number/answer", answer)

  // Each use tests the time anyway. This makes an expiry final, even if the clock is set back.
  router.background(() => {
    jobs.when_due(
      database,
      state => state.sessions.times(it => it.expires),
      (state, tx, id) => { state.end_session(id, :expired, tx.now) },
    )
  })
}

pub data RequestReply {
  number: Int,
  branches: List<Text>,
  reason: Text,
  asked_at: Moment,
  answer: Answer?,
}

pub RequestReply is Json { writes_null = true }

fn RequestReply.new(number: Int, asked: AccessRequest) -> RequestReply {
  RequestReply {
    number,
    branches: asked.branches.map(branch => pointers.format(branch)),
    reason: asked.reason,
    asked_at: asked.asked_at,
    answer: asked.answer,
  }
}

fn request_replies(state: State, id: Str, session: Session) -> List<RequestReply> {
  var replies = List<RequestReply>()
  loop {
    number = replies.size + 1
    asked = state.request(id, session, number) else return replies
    replies.push(RequestReply(number, asked))
  }
}

pub data SessionReply {
  id: Text,
  ticket: Text,
  employee: Text,
  technician: Text,
  branches: List<Text>,
  opened_at: Moment,
  expires_at: Moment,
  ended: Ending?,
  requests: List<RequestReply>,
}

pub SessionReply is Json { writes_null = true }

pub fn SessionReply.new(state: State, id: Str, session: Session, now: Moment) -> SessionReply {
  SessionReply {
    id,
    ticket: session.ticket,
    employee: session.employee.name,
    technician: session.technician.name,
    branches: session.grant.branches.map(branch => pointers.format(branch)),
    opened_at: session.opened_at,
    expires_at: session.expires_at,
    ended: state.ending_of(session, now),
    requests: request_replies(state, id, session),
  }
}

data SessionsReply { sessions: List<SessionReply>, next: Text? }
SessionsReply is Json { writes_null = true }

type Minutes = Int where 1 <= it <= 24 * 60

// The employee names the technician, so that a ticket that was reassigned a moment ago doesn't let
// in someone they never chose.
data NewSession is Json { technician: Text, branches: Branches, minutes: Minutes }

fn open(caller: SignedIn<Text>, request: Request, id: Str, new: NewSession) -> Response {
  grant = Grant { branches: inputs.parse_branches(new.branches) }
  database.write(request, caller, (state, tx) => {
    var ticket = access.own_ticket(state, tx, id)
    inputs.check_open(ticket)
    technician = access.technician_for(tx, ticket, new.technician)
    if not ticket.is_assigned_to(technician.id) {
      fail error.conflict("the ticket isn't assigned to that technician", code: "not_assigned")
    }

    if ticket.session is some(previous) {
      if state.sessions.get(previous) is some(session) and state.is_live(session, tx.now) {
        fail error.conflict("the ticket already has a live session", code: "session_live")
      }

      state.end_session(previous, :expired, tx.now)
    }

    session_id = tx.new_id()
    session = Session {
      ticket: id,
      employee: ticket.employee,
      stint: state.stint_of(technician.id),
      technician,
      grant,
      opened_at: tx.now,
      expires_at: tx.now + 1m * new.minutes,
    }

    state.reserve_departure(technician.id)
    state.sessions.insert(session_id, session)
    ticket.session = session_id
    state.tickets.put(id, ticket)
    Created(SessionReply(state, session_id, session, tx.now)).respond()
  })
}

fn list(caller: SignedIn<Text>, request: Request, id: Str, paging: Paging) -> SessionsReply {
  now = Clock.now()
  database.read(request, state => {
    _ = access.ticket(state, caller.id, caller.role, id)
    rows = state.sessions.all_with_key(it => it.ticket, id).reversed()
    page = rows.page(paging.from, paging.limit, (session_id, session) => {
      if not access.is_party_to(session, caller.id, caller.role) { return none }
      SessionReply(state, session_id, session, now)
    })

    SessionsReply { sessions: page.items, next: page.next }
  })
}

fn show(caller: SignedIn<Text>, request: Request, id: Str) -> SessionReply {
  now = Clock.now()
  database.read(request, state => {
    SessionReply(state, id, access.session(state, caller.id, caller.role, id), now)
  })
}

fn end(caller: SignedIn<Text>, request: Request, id: Str) -> Response {
  database.write(request, caller, (state, tx) => {
    tx.allow_when_full()
    reason = access.reason_for_ending(access.session(state, tx.user_id, tx.role, id), tx)
    state.end_session(id, reason, tx.now)
    ended = access.session(state, tx.user_id, tx.role, id)
    http.json_of(200, SessionReply(state, id, ended, tx.now))
  })
}

data NewRequest is Json { branches: Branches, reason: Remark }

fn ask(caller: Staff<Text>, request: Request, id: Str, new: NewRequest) -> Response {
  branches = inputs.parse_branches(new.branches)
  database.write(request, caller, (state, tx) => {
    session = access.session(state, tx.user_id, tx.role, id)
    access.check_technician(session, tx)
    access.check_live(state, session, tx)
    number = state.request_count(id, session) + 1
    if number > sessions.max_requests {
      fail error.conflict("this session has too many requests", code: "too_many_requests")
    }

    asked = AccessRequest { branches, reason: new.reason, asked_at: tx.now }
    state.requests.insert((id, number), asked)
    Created(RequestReply(number, asked)).respond()
  })
}

data NewAnswer is Json { approved: Bool }

// A request is never edited, so the employee approves just the branches that they were shown.
fn answer(
  caller: SignedIn<Text>,
  request: Request,
  id: Str,
  number: Int,
  new: NewAnswer,
) -> Response {
  database.write(request, caller, (state, tx) => {
    var session = access.owner_in(tx).session(state, tx.role, id)
    access.check_live(state, session, tx)
    var asked = error.found(state.request(id, session, number))
    if asked.answer is not none {
      fail error.conflict("that request was already answered", code: "already_answered")
    }

    asked.answer = Answer { at: tx.now, approved: new.approved }
    if new.approved { session.grant.branches.extend(asked.branches) }
    state.requests.put((id, number), asked)
    state.sessions.put(id, session)
    http.json_of(200, SessionReply(state, id, session, tx.now))
  })
}
