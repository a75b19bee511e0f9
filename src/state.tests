// These tests break each rule in `State.rules` on purpose. The routes never do, so nothing else
// would notice if a rule were weakened or removed. Those in bookkeeping.stet never run, and so
// aren't here.
import server/members
import ./access { Role }
import ./grants { Grant }
import ./setting_tree { Document }
import ./tickets { Person }

fn person(name: Str) -> Person { Person { id: name, name } }

fn add_ticket(edit state: State, id: Str, employee: Str) {
  ticket = Ticket { employee: person(employee), subject: "No mail", opened_at: Moment.epoch() }
  state.tickets.put(id, ticket)
}

// Lends /vpn to Tess for an hour, on the ticket "t".
fn add_session(edit state: State, id: Str) {
  session = Session {
    ticket: "t",
    employee: person("ann"),
    technician: person("tess"),
    grant: Grant { branches: [["vpn"]] },
    opened_at: Moment.epoch(),
    expires_at: Moment.epoch() + 1h,
  }

  state.reserve_departure("tess")
  state.sessions.put(id, session)
  change_ticket(edit state, ticket => ticket.session = id)
}

// A State in which Tess has Ann's ticket "t", with the session "s".
fn starting_state() -> State {
  var state = State {}
  add_ticket(edit state, "t", "ann")
  change_ticket(edit state, ticket => ticket.technician = person("tess"))
  add_session(edit state, "s")
  state
}

fn ended_state() -> State {
  var state = starting_state()
  state.end_session("s", :ended_by_employee, Moment.epoch())
  state
}

// Returns whether the rules let `user_id` make this edit to `before`.
fn is_allowed_from(before: State, user_id: Str, make_edit: fn(edit State)) -> Bool {
  var after = copy before, tx = saved_state.fake_tx(user_id, Moment.epoch())
  make_edit(edit after)
  saved_state.run_rules(before, after, edit tx)
  tx.broken_rule is none
}

fn is_allowed(user_id: Str, make_edit: fn(edit State)) -> Bool {
  is_allowed_from(starting_state(), user_id, make_edit)
}

fn change_ticket(edit state: State, change: fn(edit Ticket)) {
  expect state.tickets.update("t", change)
}

fn change_session(edit state: State, change: fn(edit Session)) {
  expect state.sessions.update("s", change)
}

test "a ticket belongs to the employee who filed it" {
  expect is_allowed("bo", state => add_ticket(edit state, "u", "bo"))
  expect not is_allowed("bo", state => add_ticket(edit state, "u", "ann"))
}

test "an employee has at most 10,000 tickets" {
  expect is_allowed("ann", state => for i in 1..10_000 { add_ticket(edit state, "{i}", "ann") })
  expect not is_allowed("ann", state => for i in 0..10_000 { add_ticket(edit state, "{i}", "ann") })
}

test "a closed ticket never changes" {
  var closed = ended_state()
  change_ticket(edit closed, ticket => ticket.closed_at = Moment.epoch())
  expect not is_allowed_from(closed, "ann", state => {
    change_ticket(edit state, ticket => ticket.closed_at = none)
  })
}

type TicketChange = close | reassign | unassign

test "closing or reassigning a ticket ends its session" {
  change = each(TicketChange.all)
  for (before, has_ended) in [(starting_state(), false), (ended_state(), true)] {
    expect has_ended == is_allowed_from(before, "tess", state => {
      change_ticket(edit state, ticket => match change {
        :close => ticket.closed_at = Moment.epoch()
        :reassign => ticket.technician = person("tom")
        :unassign => ticket.technician = none
      })
    })
  }
}

test "leaving the help desk ends a member's sessions" {
  (role, has_ended, has_left) = (each(Role.all), each(false, true), each(false, true))
  var tx = saved_state.fake_tx("root", Moment.epoch())
  tess = members.add_account(edit tx, "tess", members.no_password(), database)
  var before = if has_ended { ended_state() } else { starting_state() }
  change_session(edit before, session => session.technician.id = tess.id)

  var after = copy before
  if has_left { after.end_stint(tess.id, Moment.epoch()) }
  members.set_role(edit tx, tess.id, role.rank, members.allowed_by_app(), database)
  saved_state.run_rules(before, after, edit tx)
  expect (tx.broken_rule is none) == (has_ended or has_left or role is not :employee)
}

test "a stint ends for good, and no session is in any but the current one" {
  var left = starting_state()
  left.end_stint("tess", Moment.epoch())
  expect not is_allowed_from(left, "tess", state => add_entry(edit state, 1))
  expect not is_allowed_from(left, "root", state => state.departures.remove(("tess", 0)))
  expect not is_allowed_from(left, "ann", state => change_session(edit state, it => it.stint = 1))

  left.end_session("s", :expired, Moment.epoch())
  stint = each(0..3)
  expect (stint == 1) == is_allowed_from(
    left,
    "root",
    state => state.departures.put(("tess", stint), Moment.epoch() + 1s),
  )
  expect (stint == 1) == is_allowed_from(left, "ann", state => {
    add_session(edit state, "s2")
    expect state.sessions.update("s2", session => session.stint = stint)
  })

  expect not is_allowed_from(ended_state(), "ann", state => {
    add_session(edit state, "s2")
    state.reserves.remove("tess")
  })
}

test "only the employee opens or widens a session, for the ticket's technician" {
  expect is_allowed_from(ended_state(), "ann", state => add_session(edit state, "s2"))
  expect not is_allowed_from(ended_state(), "tess", state => add_session(edit state, "s2"))
  expect not is_allowed("ann", state => add_session(edit state, "s2"))
  expect not is_allowed_from(ended_state(), "ann", state => {
    add_session(edit state, "s2")
    change_ticket(edit state, ticket => ticket.technician = person("tom"))
  })

  expect not is_allowed("tess", state => {
    change_session(edit state, session => session.grant.branches.push(["pay"]))
  })
}

test "the branches of a request in a session's row never change" {
  asked = sessions.AccessRequest { branches: [["mail"]], reason: "Why", asked_at: Moment.epoch() }
  var before = starting_state()
  change_session(edit before, session => session.requests.push(asked))
  expect is_allowed_from(
    before,
    "tess",
    state => change_session(edit state, it => it.requests.push(asked)),
  )
  expect not is_allowed_from(
    before,
    "tess",
    state => change_session(edit state, it => it.requests[0].branches = [["pay"]]),
  )
  expect not is_allowed_from(
    before,
    "tess",
    state => change_session(edit state, it => it.requests.clear()),
  )
}

test "a request's own row keeps its branches, wherever the request was before" {
  asked = sessions.AccessRequest { branches: [["mail"]], reason: "Why", asked_at: Moment.epoch() }
  var before = starting_state()
  if each(false, true) {
    change_session(edit before, session => session.requests.push(asked))
  } else {
    before.requests.put(("s", 1), asked)
    expect not is_allowed_from(before, "tess", state => state.requests.remove(("s", 1)))
  }

  session = before.sessions.get("s") else panic("it's there")
  expect before.request_count("s", session) == 1 and before.request("s", session, 1) == asked
  swapped = sessions.AccessRequest { ..asked, branches: [["pay"]] }
  expect is_allowed_from(before, "tess", state => state.requests.put(("s", 2), swapped))
  expect not is_allowed_from(before, "tess", state => state.requests.put(("s", 1), swapped))
}

test "a session isn't extended, handed on or reopened" {
  expect not is_allowed("ann", state => change_session(edit state, it => it.expires_at += 1s))
  expect not is_allowed("ann", state => change_session(edit state, it => it.technician.id = "tom"))
  expect not is_allowed("ann", state => state.sessions.remove("s"))
  expect not is_allowed_from(ended_state(), "ann", state => {
    change_session(edit state, session => session.ending = none)
  })
}

test "a ticket has at most 100 sessions" {
  var state = ended_state()
  for i in 2..=101 {
    expect is_allowed_from(state, "ann", after => add_session(edit after, "{i}")) == (i <= 100)
    add_session(edit state, "{i}")
    state.end_session("{i}", :ended_by_employee, Moment.epoch())
  }
}

fn add_entry(edit state: State, number: Int) {
  entry = Entry(Moment.epoch(), [], :read(none))
  state.receipts.put(("s", number), Private("ann", entry))
}

test "only a live session's technician adds to its receipt, and nobody takes from it" {
  expect is_allowed("tess", state => add_entry(edit state, 1))
  expect not is_allowed("tom", state => add_entry(edit state, 1))
  expect not is_allowed_from(ended_state(), "tess", state => add_entry(edit state, 1))

  var before = starting_state()
  add_entry(edit before, 1)
  expect not is_allowed_from(before, "tess", state => state.receipts.remove(("s", 1)))
}

// Gives Ann settings that hold just this one value.
fn set_value(edit state: State, name: Str, value: Str = "1") {
  var settings = Settings.empty(), wanted = Document.empty()
  wanted.add([copy name], :value(value))
  _ = settings.replace(Scope.everything(), [], wanted, by: none) catch _ { panic("it's small") }
  state.settings.put("ann", Private("ann", settings))
}

fn set_and_record(edit state: State, name: Str) {
  set_value(edit state, name)
  add_entry(edit state, 1)
}

test "others change settings only within a grant, and on its receipt" {
  expect is_allowed("ann", state => set_value(edit state, "pay"))
  expect is_allowed("tess", state => set_and_record(edit state, "vpn"))
  expect not is_allowed("bo", state => set_value(edit state, "vpn"))
  expect not is_allowed("tess", state => set_value(edit state, "vpn"))
  expect not is_allowed("tess", state => set_and_record(edit state, "pay"))

  var before = starting_state()
  set_value(edit before, "pay")
  expect not is_allowed_from(before, "tess", state => set_and_record(edit state, "vpn"))
}

test "only the employee undoes an edit, and only once" {
  var before = starting_state()
  add_entry(edit before, 1)
  expect is_allowed_from(before, "ann", state => state.undone_at.put(("s", 1), Moment.epoch()))
  expect not is_allowed_from(before, "tess", state => state.undone_at.put(("s", 1), Moment.epoch()))

  before.undone_at.put(("s", 1), Moment.epoch())
  expect not is_allowed_from(before, "ann", state => state.undone_at.remove(("s", 1)))
}

fn mark_secret(edit state: State, take path: Pointer) {
  state.secrets.put("ann", Private("ann", Secrets { paths: [path] }))
}

test "only the employee changes their list of secrets" {
  expect is_allowed("ann", state => mark_secret(edit state, ["vpn"]))
  expect not is_allowed("tess", state => mark_secret(edit state, ["vpn"]))

  var before = starting_state()
  mark_secret(edit before, ["vpn"])
  expect not is_allowed_from(before, "tess", state => state.secrets.remove("ann"))
}

// Whether Tess, who has /vpn, may take it from one value to another. None is no value.
fn may_change_vpn(take secret: Pointer, was: Str?, now: Str?) -> Bool {
  var before = starting_state()
  mark_secret(edit before, secret)
  if was is some(value) { set_value(edit before, "vpn", value) }
  is_allowed_from(before, "tess", state => {
    if now is some(value) {
      set_value(edit state, "vpn", value)
    } else {
      state.settings.remove("ann")
    }

    add_entry(edit state, 1)
  })
}

test "others change a secret only by a reset" {
  expect may_change_vpn(["vpn"], "1", `"new"`)
  expect may_change_vpn(["vpn", "key"], "1", "2")
  expect not may_change_vpn(["vpn"], "1", "2")
  expect not may_change_vpn(["vpn"], "1", none)
  expect not may_change_vpn(["vpn"], none, "1")
  expect not may_change_vpn(["vpn"], "1", "\"{"x".repeat(4_097)}\"")
  expect not may_change_vpn(["vpn", "key"], "[]", `"new"`)
  expect not may_change_vpn(["vpn", "key"], "1", "[]")
}
