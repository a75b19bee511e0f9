// These tests break each rule in `State.rules` on purpose. The routes never do, so nothing else
// would notice if a rule were weakened or removed.
import ./tickets { Person }

fn person(name: Str) -> Person { Person { id: name, name } }

fn add_ticket(edit state: State, id: Str, employee: Str) {
  ticket = Ticket { employee: person(employee), subject: "No mail", opened_at: Moment.epoch() }
  state.tickets.put(id, ticket)
}

// A State in which Ann has the ticket "t".
fn starting_state() -> State {
  var state = State {}
  add_ticket(edit state, "t", "ann")
  state
}

// Returns whether the rules let `user_id` make this edit to `before`.
fn is_allowed_from(before: State, user_id: Str, make_edit: fn(edit State)) -> Bool {
  var after = copy before, tx = saved_state.fake_tx(user_id, Moment.epoch())
  make_edit(edit after)
  saved_state.run_rules(before, after, edit tx)
  tx.broken_rule is none
}

fn is_allowed(user_id: Str, make_edit: fn(edit State)) -> Bool {
  is_allowed_from(starting_state(), user_id, make_edit)
}

fn change_ticket(edit state: State, change: fn(edit Ticket)) {
  expect state.tickets.update("t", change)
}

test "a ticket belongs to the employee who filed it" {
  expect is_allowed("bo", state => add_ticket(edit state, "u", "bo"))
  expect not is_allowed("bo", state => add_ticket(edit state, "u", "ann"))
}

test "an employee has at most 10,000 tickets" {
  expect is_allowed("ann", state => for i in 1..10_000 { add_ticket(edit state, "{i}", "ann") })
  expect not is_allowed("ann", state => for i in 0..10_000 { add_ticket(edit state, "{i}", "ann") })
}

test "only an employee changes their settings" {
  empty = Private("ann", Settings.empty())
  expect is_allowed("ann", state => state.settings.put("ann", empty))
  expect not is_allowed("bo", state => state.settings.put("ann", empty))
}

test "a closed ticket never changes" {
  var closed = starting_state()
  change_ticket(edit closed, ticket => ticket.closed_at = Moment.epoch())
  expect not is_allowed_from(closed, "ann", state => {
    change_ticket(edit state, ticket => ticket.closed_at = none)
  })
}
