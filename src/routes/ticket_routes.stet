// Filing tickets.
import json { Json }
import server/http { Created, Reply, Request, Response, SignedIn }
import server/verbs { Verbs }
import /src/access
import /src/state { database }
import /src/tickets { Remark, Ticket }

pub fn add_routes(edit router: http.Router<Text>) { router.write("POST /tickets", file) }

data TicketReply { id: Text, employee: Text, subject: Text, opened_at: Moment }
TicketReply is Json { writes_null = true }

fn TicketReply.new(id: Str, ticket: Ticket) -> TicketReply {
  TicketReply {
    id,
    employee: ticket.employee.name,
    subject: ticket.subject,
    opened_at: ticket.opened_at,
  }
}

data NewTicket is Json { subject: Remark }

fn file(caller: SignedIn<Text>, request: Request, new: NewTicket) -> Response {
  database.write(request, caller, (state, tx) => {
    id = tx.new_id()
    ticket = Ticket { employee: access.actor(tx), subject: new.subject, opened_at: tx.now }
    state.tickets.insert(id, ticket)
    Created(TicketReply(id, ticket)).respond()
  })
}
