// The stored data, and the rules that every change to it has to pass.
part bookkeeping

import server/private_rows { Private, Reader }
import server/saved_state { Tx }
import server/store
import ./access
import ./documents
import ./grants { Scope }
import ./pointers { Pointer }
import ./receipts { Entry }
import ./secrets { Secrets }
import ./sessions { AccessRequest, Ending, Reason, Session }
import ./setting_tree { Changes, EditId, Settings }
import ./tickets { Ticket }

// Only open tickets are in `waiting_since`.
pub data TicketIndexes { employee: store.Index<Text>, waiting_since: store.Index<Moment> }

pub TicketIndexes is store.Indexes<Text, Ticket> {
  fn add_keys(edit self, _id: Text, ticket: Ticket) {
    @employee.add(ticket.employee.id)
    if ticket.is_open() { @waiting_since.add(ticket.opened_at) }
  }
}

pub data SessionIndexes {
  ticket: store.Index<Text>,
  unended_by_stint: store.Index<(Text, Int)>,
  expires: store.Due,
}

pub SessionIndexes is store.Indexes<Text, Session> {
  fn add_keys(edit self, _id: Text, session: Session) {
    @ticket.add(session.ticket)
    if session.ending is none {
      @unended_by_stint.add((copy session.technician.id, session.stint))
      @expires.add(session.expires_at)
    }
  }
}

pub type State {
  pub settings: store.Table<Text, Private<Settings>> = store.Table(),  // by employee
  pub secrets: store.Table<Text, Private<Secrets>> = store.Table(),    // by employee
  pub tickets: store.Table<Text, Ticket, store.InMemory, TicketIndexes> = store.Table(),
  pub sessions: store.Table<Text, Session, store.InMemory, SessionIndexes> = store.Table(),
  pub receipts: store.Table<(Text, Int), Private<Entry>> = store.Table(),  // by session and number
  pub undone_at: store.Table<(Text, Int), Moment> = store.Table(),         // by the same key
  pub requests: store.Table<(Text, Int), AccessRequest> = store.Table(),   // by session and number
  pub departures: store.Table<(Text, Int), Moment> = store.Table(),        // by member and stint
  pub reserves: store.Table<Text, Text> = store.Table(),                   // by technician
}

pub State is store.Tables

pub const database = saved_state.Database<State>.new()

pub fn State.settings_for(self, reader: Reader) -> Settings {
  claim if @settings.row(reader.owner) is some(stored) {
    stored.read(reader) is some(found) and identical(result, found)
  } else {
    result.turn == 0
      and every path: Pointer { result.node(path) is none and result.stamp(path) is none }
  }

  stored = @settings.get(reader.owner) else return Settings.empty()
  stored.read(reader) else panic("settings are stored under their owner's id")
}

pub fn State.save_settings(edit self, reader: Reader, take settings: Settings) {
  @settings.put(reader.owner, Private(reader.owner, settings))
}

pub fn State.secrets_for(self, reader: Reader) -> Secrets {
  stored = @secrets.get(reader.owner) else return Secrets {}
  stored.read(reader) else panic("secrets are stored under their owner's id")
}

// Requests have their own rows, or a technician could make a session's too large to end.
pub fn State.request(self, id: Str, session: Session, number: Int) -> AccessRequest? {
  if number < 1 { return none }
  @requests.get((id, number)) else session.requests.get(number - 1)
}

// A session has a request for each number from 1 to this.
pub fn State.request_count(self, id: Str, session: Session) -> Int {
  var count = session.requests.size
  while @requests.has((id, count + 1)) { count += 1 }
  count
}

// A stint is one spell on the help desk. This numbers a member's current one, or else their next.
pub fn State.stint_of(self, member_id: Str) -> Int { @departures.count_under(member_id) }

// Ends every session of a member's stint. It's one small row, since the member chooses how many
// sessions they have and how large those are, and could make a change to them all fail.
pub fn State.end_stint(edit self, member_id: Str, now: Moment) {
  if not @has_sessions(member_id) { return }

  @reserves.remove(member_id)
  @departures.insert((member_id, @stint_of(member_id)), now)
}

// Returns whether a member's current stint has a session whose ending hasn't been saved.
pub fn State.has_sessions(self, member_id: Str) -> Bool {
  @sessions.count_by(it => it.unended_by_stint, (member_id, @stint_of(member_id))) > 0
}

// Once memory is full, the store refuses any change that adds more than it removes. So whoever has
// a session also has a row of padding, which is larger than the departure that will replace it.
pub fn State.reserve_departure(edit self, member_id: Str) {
  @reserves.put(member_id, " ".repeat(256))
}

// Returns how the session ended, or none if it's still live.
pub fn State.ending_of(self, session: Session, now: Moment) -> Ending? {
  if session.ending is not none { return session.ending }

  expiry = Ending { at: session.expires_at, reason: :expired }
  if @departures.get((session.technician.id, session.stint)) is some(at) {
    return if at < expiry.at { Ending { at, reason: :technician_left } } else { expiry }
  }

  if now < expiry.at { none } else { expiry }
}

pub fn State.is_live(self, session: Session, now: Moment) -> Bool {
  claim result
    == (session.ending is none
      and now < session.expires_at
      and @departures.row((session.technician.id, session.stint)) is none)

  @ending_of(session, now) is none
}

// A session that's already over keeps the reason that came first.
pub fn State.end_session(edit self, id: Str, reason: Reason, now: Moment) {
  var session = @sessions.get(id) else panic("sessions are never removed")
  session.ending = @ending_of(session, now) else Ending { at: now, reason }
  @sessions.put(id, session)
}

pub State is saved_state.Stored {
  keeps_members = true

  // This runs after every change. If a rule is broken, nothing is saved.
  fn rules(before: State, after: State, edit tx: Tx) {
    // A new table won't compile until it's listed here.
    State {
      settings,
      secrets,
      tickets,
      sessions,
      receipts,
      undone_at,
      requests,
      departures,
      reserves,
    } = after

    within_grant = settings.all_changes(before.settings, (employee, _, _) => {
      if employee == tx.user_id { return true }

      reader = private_rows.read_as(employee)
      (was, now) = (before.settings_for(reader), after.settings_for(reader))
      stint = (copy tx.user_id, before.stint_of(tx.user_id))
      before.sessions.all_with_key(it => it.unended_by_stint, stint).any(row => {
        (id, session) = (row.key(), row.value())
        session.employee.id == employee
          and before.is_live(session, tx.now)
          and receipts.count_under(id) > before.receipts.count_under(id)
          and now.differs_only_within(was, session.grant)
          and now.leaves_secrets(was, Scope {
            grant: session.grant,
            secrets: before.secrets_for(reader),
          })
      })
    })

    tx.guard_rule("others change settings only within a grant, and on its receipt", within_grant)

    own_secrets = secrets.all_changes(before.secrets, (employee, _, _) => employee == tx.user_id)
    kept_own_secrets = tx.keeps_rule("only the employee changes their list of secrets", own_secrets)
    proved require kept_own_secrets

    own_tickets =
      tickets.all_new_values(before.tickets, ticket => ticket.employee.id, id => id == tx.user_id)
    tx.guard_rule("a ticket belongs to the employee who filed it", own_tickets)

    closed_for_good = tickets.all_old_rows(before.tickets, ticket => ticket.is_open())
    kept_closed_for_good = tx.keeps_rule("a closed ticket never changes", closed_for_good)
    proved require kept_closed_for_good

    ends_with_ticket = tickets.all_changes(before.tickets, (_, old_ticket, new_ticket) => {
      was = old_ticket else return true
      id = was.session else return true
      is_same_work = new_ticket is some(now)
        and now.is_open()
        and now.technician == was.technician
        and now.session == was.session
      is_same_work or (sessions.get(id) is some(session) and session.ending is not none)
    })

    kept_ends_with_ticket =
      tx.keeps_rule("closing or reassigning a ticket ends its session", ends_with_ticket)
    proved require kept_ends_with_ticket

    ends_with_role = tx.members.new_roles().all(given => {
      access.is_staff(given.role) or not after.has_sessions(given.id)
    })

    tx.guard_rule("leaving the help desk ends a member's sessions", ends_with_role)

    // These two leave no session in a stint that's neither over nor the current one.
    stints_in_turn = departures.all_changes(before.departures, ((member, stint), old_time, _) => {
      old_time is none and stint == before.stint_of(member)
    })

    kept_stints_in_turn = tx.keeps_rule("stints end in turn, and for good", stints_in_turn)
    proved require kept_stints_in_turn

    opened_in_stint = sessions.all_changes(before.sessions, (_, old_session, new_session) => {
      session = new_session else return true
      old_session is not none
        or (session.stint == before.stint_of(session.technician.id)
          and reserves.has(session.technician.id))
    })

    kept_opened_in_stint =
      tx.keeps_rule("a session is opened in a stint that has room to end", opened_in_stint)
    proved require kept_opened_in_stint

    opened_on_ticket = sessions.all_changes(before.sessions, (id, old_session, new_session) => {
      session = new_session else return true
      old_session is not none
        or (tickets.get(session.ticket) is some(ticket) and is_current(ticket, id, session))
    })

    kept_opened_on_ticket =
      tx.keeps_rule("a session is opened for an open ticket's technician", opened_on_ticket)
    proved require kept_opened_on_ticket

    by_consent = sessions.all_changes(before.sessions, (_, old_session, new_session) => {
      session = new_session else return true
      old_session?.grant == session.grant or session.employee.id == tx.user_id
    })

    kept_by_consent = tx.keeps_rule("only the employee grants access", by_consent)
    proved require kept_by_consent

    // Otherwise a technician could swap a request's branches while the employee was reading it.
    requests_stay = sessions.all_changes(before.sessions, (_, old_session, new_session) => {
      was = old_session else return true
      now = new_session else return true
      now.keeps_requests_of(was)
    })
      and requests.all_changes(before.requests, ((id, number), _, new_request) => {
        now = new_request else return false
        session = before.sessions.get(id) else return false
        was = before.request(id, session, number) else return true
        now.branches == was.branches
      })

    kept_requests_stay = tx.keeps_rule("a request's branches never change", requests_stay)
    proved require kept_requests_stay

    terms_hold = sessions.all_changes(before.sessions, (_, old_session, new_session) => {
      was = old_session else return true
      now = new_session else return false
      now.ticket == was.ticket
        and now.employee == was.employee
        and now.technician == was.technician
        and now.stint == was.stint
        and now.expires_at == was.expires_at
        and (was.ending is none or now.ending == was.ending)
    })

    kept_terms_hold = tx.keeps_rule("a session isn't extended, handed on or reopened", terms_hold)
    proved require kept_terms_hold

    receipts_stay = receipts.all_old_rows(before.receipts, _ => false)
    kept_receipts_stay = tx.keeps_rule("nothing is changed on a receipt", receipts_stay)
    proved require kept_receipts_stay

    only_while_live = receipts.all_changes(before.receipts, ((id, _), _, new_entry) => {
      entry = new_entry else return true
      session = before.sessions.get(id) else return false
      before.is_live(session, tx.now)
        and session.technician.id == tx.user_id
        and session.employee.id == entry.owner
    })

    kept_only_while_live =
      tx.keeps_rule("only a live session's technician acts in it", only_while_live)
    proved require kept_only_while_live

    own_undo = undone_at.all_changes(before.undone_at, (key, old_time, _) => {
      old_time is none and receipts.get(key) is some(entry) and entry.owner == tx.user_id
    })

    kept_own_undo = tx.keeps_rule("only the employee undoes an edit, and only once", own_undo)
    proved require kept_own_undo

    // A request may reach these quotas, so each has a message, which is sent with a 409.
    few_tickets = tickets.count_by(it => it.employee, tx.user_id) <= 10_000
    tx.guard_rule(
      "an employee has at most 10,000 tickets",
      few_tickets,
      message: "You have too many tickets.",
    )

    few_sessions = sessions.all_new_values(
      before.sessions,
      session => session.ticket,
      ticket => sessions.count_by(it => it.ticket, ticket) <= 100,
    )

    tx.guard_rule(
      "a ticket has at most 100 sessions",
      few_sessions,
      message: "This ticket has too many sessions.",
    )

    // These are proved, and never run. Only tests may skip a proof.
    if not tx.skips_proof {
      proved require if before.are_sessions_current() { after.are_sessions_current() }
      proved require are_entries_true(before, after)
      proved require are_moves_true(before, after)
      proved require are_undos_true(before, after, tx.user_id)
      proved require are_undos_discreet(before, after, tx.user_id)
      proved require are_changes_stamped(before, after, tx.user_id)
    }
  }
}

// Returns whether this is the session of an open ticket, between the two people who are on it.
fn is_current(ticket: Ticket, id: Str, session: Session) -> Bool {
  claim if result {
    ticket.closed_at is none and ticket.technician?.id == session.technician.id
  }

  ticket.is_open()
    and ticket.session == id
    and ticket.employee == session.employee
    and ticket.is_assigned_to(session.technician.id)
}

// No session outlasts its ticket, or its technician's turn on it. Unlike the rules above, this
// doesn't rely on a ticket's `session` to say which one has to end.
spec fn State.are_sessions_current(self) -> Bool {
  every id: Text {
    if @sessions.row(id) is some(session) and session.ending is none {
      @tickets.row(session.ticket) is some(ticket) and is_current(ticket, id, session)
    }
  }
}

pub proof fn a_new_state_has_no_stray_session() { claim State {}.are_sessions_current() }
