// Filing, assigning and closing tickets.
import error
import json { Json }
import server/http { Created, Reply, Request, Response, SignedIn, Staff }
import server/verbs { Verbs }
import /src/access
import /src/state { database }
import /src/tickets { Person, Remark, Ticket }
import ./inputs { Paging }

pub fn add_routes(edit router: http.Router<Text>) {
  router.write("POST /tickets", file)
  router.read("GET /tickets", list_own)
  router.read("GET /queue", list_open)
  router.read("GET /tickets/:id", show)
  router.write("POST /tickets/:id/assign", set_technician)
  router.write("POST /tickets/:id/close", close)
}

data TicketReply {
  id: Text,
  employee: Text,
  subject: Text,
  technician: Text?,
  opened_at: Moment,
  closed_at: Moment?,
}

TicketReply is Json { writes_null = true }

fn TicketReply.new(id: Str, ticket: Ticket) -> TicketReply {
  TicketReply {
    id,
    employee: ticket.employee.name,
    subject: ticket.subject,
    technician: ticket.technician?.name,
    opened_at: ticket.opened_at,
    closed_at: ticket.closed_at,
  }
}

data TicketsReply { tickets: List<TicketReply>, next: Text? }
TicketsReply is Json { writes_null = true }

data NewTicket is Json { subject: Remark }

fn file(caller: SignedIn<Text>, request: Request, new: NewTicket) -> Response {
  database.write(request, caller, (state, tx) => {
    id = tx.new_id()
    ticket = Ticket { employee: access.actor(tx), subject: new.subject, opened_at: tx.now }
    state.tickets.insert(id, ticket)
    Created(TicketReply(id, ticket)).respond()
  })
}

fn list_own(caller: SignedIn<Text>, request: Request, paging: Paging) -> TicketsReply {
  database.read(request, state => {
    rows = state.tickets.all_with_key(it => it.employee, caller.id).reversed()
    page = rows.page(paging.from, paging.limit, (id, ticket) => TicketReply(id, ticket))
    TicketsReply { tickets: page.items, next: page.next }
  })
}

fn list_open(_: Staff<Text>, request: Request, paging: Paging) -> TicketsReply {
  database.read(request, state => {
    rows = state.tickets.all_by(it => it.waiting_since)
    page = rows.page(paging.from, paging.limit, (id, ticket) => TicketReply(id, ticket))
    TicketsReply { tickets: page.items, next: page.next }
  })
}

fn show(caller: SignedIn<Text>, request: Request, id: Str) -> TicketReply {
  database.read(request, state => TicketReply(id, access.ticket(state, caller.id, caller.role, id)))
}

// A null puts the ticket back in the queue with nobody on it.
data Assignment is Json { technician: Text?? }

fn set_technician(
  caller: Staff<Text>,
  request: Request,
  id: Str,
  assignment: Assignment,
) -> Response {
  name = error.check_field("technician", assignment.technician, "is needed")
  database.write(request, caller, (state, tx) => {
    var ticket = access.ticket(state, tx.user_id, tx.role, id)
    inputs.check_open(ticket)
    technician: Person? = if name is some(given) {
      access.technician_for(tx, ticket, given)
    } else {
      none
    }

    if technician != ticket.technician and ticket.session is some(session) {
      state.end_session(session, :ticket_reassigned, tx.now)
    }

    ticket.technician = technician
    state.tickets.put(id, ticket)
    http.json_of(200, TicketReply(id, ticket))
  })
}

fn close(caller: SignedIn<Text>, request: Request, id: Str) -> Response {
  database.write(request, caller, (state, tx) => {
    var ticket = access.ticket(state, tx.user_id, tx.role, id)
    inputs.check_open(ticket)
    if ticket.session is some(session) { state.end_session(session, :ticket_closed, tx.now) }
    ticket.closed_at = tx.now
    tx.allow_when_full()
    state.tickets.put(id, ticket)
    http.json_of(200, TicketReply(id, ticket))
  })
}
