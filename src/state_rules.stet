// The rules that every change to the stored data has to pass. Each has a function below the list.
//
// `keeps_rule` and `guard_rule` do the same as the server runs: a change that breaks the rule saves
// nothing. With `keeps_rule` and its `proved require`, it's also proved that no route or job can
// break it. So use that where you can. Each `guard_rule` here says why it isn't proved.
part of state

pub State is saved_state.Stored {
  keeps_members = true

  // This runs after every change. The first rule that's broken is the one that's reported.
  fn rules(before: State, after: State, edit tx: Tx) {
    // A new table won't compile until it's listed here, as a reminder to give it rules.
    State {
      settings: _,
      secrets: _,
      tickets: _,
      sessions: _,
      receipts: _,
      undone_at: _,
      requests: _,
      departures: _,
      reserves: _,
    } = after

    change = Transition { before, after, user_id: tx.user_id, now: tx.now }

    // This is a second opinion as the server runs. The rules at the end are the proof of it.
    tx.guard_rule(
      "others change settings only within a grant, and on its receipt",
      change.edits_within_grants(),
    )

    own_secrets = tx.keeps_rule(
      "only the employee changes their list of secrets",
      change.changes_only_own_secrets(),
    )
    proved require own_secrets

    own_tickets = tx.keeps_rule(
      "a ticket belongs to the employee who filed it",
      change.files_only_own_tickets(),
    )
    proved require own_tickets

    closed_for_good = tx.keeps_rule("a closed ticket never changes", change.leaves_closed_tickets())
    proved require closed_for_good

    ends_with_ticket = tx.keeps_rule(
      "closing or reassigning a ticket ends its session",
      change.ends_sessions_with_tickets(),
    )
    proved require ends_with_ticket

    // The members library keeps the roles, and the prover can't tell which ones a change gives.
    tx.guard_rule(
      "leaving the help desk ends a member's sessions",
      change.ends_sessions_with_roles(tx),
    )

    // These two leave no session in a stint that's neither over nor the current one.
    stints_in_turn = tx.keeps_rule("stints end in turn, and for good", change.ends_stints_in_turn())
    proved require stints_in_turn

    opened_in_stint = tx.keeps_rule(
      "a session is opened in a stint that has room to end",
      change.opens_sessions_in_stints(),
    )
    proved require opened_in_stint

    opened_on_ticket = tx.keeps_rule(
      "a session is opened for an open ticket's technician",
      change.opens_sessions_on_tickets(),
    )
    proved require opened_on_ticket

    by_consent = tx.keeps_rule("only the employee grants access", change.grants_only_own_settings())
    proved require by_consent

    requests_stay = tx.keeps_rule("a request's branches never change", change.keeps_requests())
    proved require requests_stay

    terms_hold =
      tx.keeps_rule("a session isn't extended, handed on or reopened", change.keeps_session_terms())
    proved require terms_hold

    receipts_stay = tx.keeps_rule("nothing is changed on a receipt", change.keeps_receipts())
    proved require receipts_stay

    only_while_live = tx.keeps_rule(
      "only a live session's technician acts in it",
      change.acts_only_in_live_sessions(),
    )
    proved require only_while_live

    own_undo = tx.keeps_rule(
      "only the employee undoes an edit, and only once",
      change.undoes_only_own_edits_once(),
    )
    proved require own_undo

    // An honest request may reach these quotas, so they can't be proved. It then gets 409, with
    // the message.
    tx.guard_rule(
      "an employee has at most 10,000 tickets",
      change.is_within_ticket_quota(),
      message: "You have too many tickets.",
    )

    tx.guard_rule(
      "a ticket has at most 100 sessions",
      change.is_within_session_quota(),
      message: "This ticket has too many sessions.",
    )

    // These, from bookkeeping.stet, are proved and never run. Only tests may skip a proof.
    if not tx.skips_proof {
      proved require if before.are_sessions_current() { after.are_sessions_current() }
      proved require are_entries_true(before, after)
      proved require are_moves_true(before, after)
      proved require are_undos_true(before, after, tx.user_id)
      proved require are_undos_discreet(before, after, tx.user_id)
      proved require are_changes_stamped(before, after, tx.user_id)
    }
  }
}

// One change to the stored data, with who it's made for and when.
data Transition { before: read State, after: read State, user_id: Text, now: Moment }

fn Transition.edits_within_grants(self) -> Bool {
  @after.settings.all_changes(@before.settings, (employee, _, _) => {
    if employee == @user_id { return true }

    reader = private_rows.read_as(employee)
    (was, now) = (@before.settings_for(reader), @after.settings_for(reader))
    stint = (copy @user_id, @before.stint_of(@user_id))
    @before.sessions.all_with_key(it => it.unended_by_stint, stint).any(row => {
      (id, session) = (row.key(), row.value())
      session.employee.id == employee
        and @before.is_live(session, @now)
        and @after.receipts.count_under(id) > @before.receipts.count_under(id)
        and now.differs_only_within(was, session.grant)
        and now.leaves_secrets(was, Scope {
          grant: session.grant,
          secrets: @before.secrets_for(reader),
        })
    })
  })
}

fn Transition.changes_only_own_secrets(self) -> Bool {
  @after.secrets.all_changes(@before.secrets, (employee, _, _) => employee == @user_id)
}

fn Transition.files_only_own_tickets(self) -> Bool {
  @after.tickets.all_new_values(@before.tickets, ticket => ticket.employee.id, id => id == @user_id)
}

fn Transition.leaves_closed_tickets(self) -> Bool {
  @after.tickets.all_old_rows(@before.tickets, ticket => ticket.is_open())
}

fn Transition.ends_sessions_with_tickets(self) -> Bool {
  @after.tickets.all_changes(@before.tickets, (_, old_ticket, new_ticket) => {
    was = old_ticket else return true
    id = was.session else return true
    is_same_work = new_ticket is some(now)
      and now.is_open()
      and now.technician == was.technician
      and now.session == was.session
    is_same_work or (@after.sessions.get(id) is some(session) and session.ending is not none)
  })
}

fn Transition.ends_sessions_with_roles(self, tx: Tx) -> Bool {
  tx.members.new_roles().all(given => {
    access.is_staff(given.role) or not @after.has_sessions(given.id)
  })
}

fn Transition.ends_stints_in_turn(self) -> Bool {
  @after.departures.all_changes(@before.departures, ((member, stint), old_time, _) => {
    old_time is none and stint == @before.stint_of(member)
  })
}

fn Transition.opens_sessions_in_stints(self) -> Bool {
  @after.sessions.all_changes(@before.sessions, (_, old_session, new_session) => {
    session = new_session else return true
    old_session is not none
      or (session.stint == @before.stint_of(session.technician.id)
        and @after.reserves.has(session.technician.id))
  })
}

fn Transition.opens_sessions_on_tickets(self) -> Bool {
  @after.sessions.all_changes(@before.sessions, (id, old_session, new_session) => {
    session = new_session else return true
    old_session is not none
      or (@after.tickets.get(session.ticket) is some(ticket) and is_current(ticket, id, session))
  })
}

// Returns whether this is the session of an open ticket, between the two people who are on it.
fn is_current(ticket: Ticket, id: Str, session: Session) -> Bool {
  claim if result {
    ticket.closed_at is none and ticket.technician?.id == session.technician.id
  }

  ticket.is_open()
    and ticket.session == id
    and ticket.employee == session.employee
    and ticket.is_assigned_to(session.technician.id)
}

fn Transition.grants_only_own_settings(self) -> Bool {
  @after.sessions.all_changes(@before.sessions, (_, old_session, new_session) => {
    session = new_session else return true
    old_session?.grant == session.grant or session.employee.id == @user_id
  })
}

fn Transition.keeps_session_terms(self) -> Bool {
  @after.sessions.all_changes(@before.sessions, (_, old_session, new_session) => {
    was = old_session else return true
    now = new_session else return false
    now.ticket == was.ticket
      and now.employee == was.employee
      and now.technician == was.technician
      and now.stint == was.stint
      and now.expires_at == was.expires_at
      and (was.ending is none or now.ending == was.ending)
  })
}

fn Transition.keeps_receipts(self) -> Bool {
  @after.receipts.all_old_rows(@before.receipts, _ => false)
}

fn Transition.acts_only_in_live_sessions(self) -> Bool {
  @after.receipts.all_changes(@before.receipts, ((id, _), _, new_entry) => {
    entry = new_entry else return true
    session = @before.sessions.get(id) else return false
    @before.is_live(session, @now)
      and session.technician.id == @user_id
      and session.employee.id == entry.owner
  })
}

fn Transition.undoes_only_own_edits_once(self) -> Bool {
  @after.undone_at.all_changes(@before.undone_at, (key, old_time, _) => {
    old_time is none and @after.receipts.get(key) is some(entry) and entry.owner == @user_id
  })
}

fn Transition.is_within_ticket_quota(self) -> Bool {
  @after.tickets.count_by(it => it.employee, @user_id) <= 10_000
}

fn Transition.is_within_session_quota(self) -> Bool {
  @after.sessions.all_new_values(
    @before.sessions,
    session => session.ticket,
    ticket => @after.sessions.count_by(it => it.ticket, ticket) <= 100,
  )
}
