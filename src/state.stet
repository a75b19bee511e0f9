// The stored data, and the rules that every change to it has to pass.
import server/private_rows { Private }
import server/saved_state { Tx }
import server/store
import ./setting_tree { Settings }
import ./tickets { Ticket }

// Only open tickets are in `waiting_since`.
pub data TicketIndexes { employee: store.Index<Text>, waiting_since: store.Index<Moment> }

pub TicketIndexes is store.Indexes<Text, Ticket> {
  fn add_keys(edit self, _id: Text, ticket: Ticket) {
    @employee.add(ticket.employee.id)
    if ticket.is_open() { @waiting_since.add(ticket.opened_at) }
  }
}

pub type State {
  pub settings: store.Table<Text, Private<Settings>> = store.Table(),  // by employee
  pub tickets: store.Table<Text, Ticket, store.InMemory, TicketIndexes> = store.Table(),
}

pub State is store.Tables

pub const database = saved_state.Database<State>.new()

pub State is saved_state.Stored {
  keeps_members = true

  // This runs after every change. If a rule is broken, nothing is saved.
  fn rules(before: State, after: State, edit tx: Tx) {
    State { settings, tickets } = after  // A new table won't compile until it's listed here.

    own_settings = settings.all_changes(before.settings, (employee, _, _) => employee == tx.user_id)
    tx.guard_rule("only an employee changes their settings", own_settings)

    own_tickets =
      tickets.all_new_values(before.tickets, ticket => ticket.employee.id, id => id == tx.user_id)
    tx.guard_rule("a ticket belongs to the employee who filed it", own_tickets)

    closed_for_good = tickets.all_old_rows(before.tickets, ticket => ticket.is_open())
    tx.guard_rule("a closed ticket never changes", closed_for_good)

    few_tickets = tickets.count_by(it => it.employee, tx.user_id) <= 10_000
    tx.guard_rule(
      "an employee has at most 10,000 tickets",
      few_tickets,
      message: "You have too many tickets.",
    )
  }
}
