// The stored data. state_rules.stet has the rules that every change to it has to pass.
part bookkeeping
part requests
part state_rules
part stints

import server/private_rows { Private, Reader }
import server/saved_state { Tx }
import server/store
import ./access
import ./documents
import ./grants { Scope }
import ./pointers { Pointer }
import ./receipts { Entry }
import ./secrets { Secrets }
import ./sessions { AccessRequest, Ending, Reason, Session }
import ./setting_tree { Changes, EditId, Settings }
import ./tickets { Ticket }

// Only open tickets are in `waiting_since`.
pub data TicketIndexes { employee: store.Index<Text>, waiting_since: store.Index<Moment> }

pub TicketIndexes is store.Indexes<Text, Ticket> {
  fn add_keys(edit self, _id: Text, ticket: Ticket) {
    @employee.add(ticket.employee.id)
    if ticket.is_open() { @waiting_since.add(ticket.opened_at) }
  }
}

pub data SessionIndexes {
  ticket: store.Index<Text>,
  unended_by_stint: store.Index<(Text, Int)>,
  expires: store.Due,
}

pub SessionIndexes is store.Indexes<Text, Session> {
  fn add_keys(edit self, _id: Text, session: Session) {
    @ticket.add(session.ticket)
    if session.ending is none {
      @unended_by_stint.add((copy session.technician.id, session.stint))
      @expires.add(session.expires_at)
    }
  }
}

pub type State {
  pub settings: store.Table<Text, Private<Settings>> = store.Table(),  // by employee
  pub secrets: store.Table<Text, Private<Secrets>> = store.Table(),    // by employee
  pub tickets: store.Table<Text, Ticket, store.InMemory, TicketIndexes> = store.Table(),
  pub sessions: store.Table<Text, Session, store.InMemory, SessionIndexes> = store.Table(),
  pub receipts: store.Table<(Text, Int), Private<Entry>> = store.Table(),  // by session and number
  pub undone_at: store.Table<(Text, Int), Moment> = store.Table(),         // by the same key
  pub requests: store.Table<(Text, Int), AccessRequest> = store.Table(),   // by session and number
  pub departures: store.Table<(Text, Int), Moment> = store.Table(),        // by member and stint
  pub reserves: store.Table<Text, Text> = store.Table(),                   // by technician
}

pub State is store.Tables

pub const database = saved_state.Database<State>.new()

pub fn State.settings_for(self, reader: Reader) -> Settings {
  claim if @settings.row(reader.owner) is some(stored) {
    stored.read(reader) is some(found) and identical(result, found)
  } else {
    result.turn == 0
      and every path: Pointer { result.node(path) is none and result.stamp(path) is none }
  }

  stored = @settings.get(reader.owner) else return Settings.empty()
  stored.read(reader) else panic("settings are stored under their owner's id")
}

pub fn State.save_settings(edit self, reader: Reader, take settings: Settings) {
  @settings.put(reader.owner, Private(reader.owner, settings))
}

pub fn State.secrets_for(self, reader: Reader) -> Secrets {
  stored = @secrets.get(reader.owner) else return Secrets {}
  stored.read(reader) else panic("secrets are stored under their owner's id")
}

// Returns how the session ended, or none if it's still live.
pub fn State.ending_of(self, session: Session, now: Moment) -> Ending? {
  if session.ending is not none { return session.ending }

  expiry = Ending { at: session.expires_at, reason: :expired }
  if @departures.get((session.technician.id, session.stint)) is some(at) {
    return if at < expiry.at { Ending { at, reason: :technician_left } } else { expiry }
  }

  if now < expiry.at { none } else { expiry }
}

pub fn State.is_live(self, session: Session, now: Moment) -> Bool {
  claim result
    == (session.ending is none
      and now < session.expires_at
      and @departures.row((session.technician.id, session.stint)) is none)

  @ending_of(session, now) is none
}

// A session that's already over keeps the reason that came first.
pub fn State.end_session(edit self, id: Str, reason: Reason, now: Moment) {
  var session = @sessions.get(id) else panic("sessions are never removed")
  session.ending = @ending_of(session, now) else Ending { at: now, reason }
  @sessions.put(id, session)
}
