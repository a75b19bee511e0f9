// The stored data. state_rules.stet has the rules that every change to it has to pass.
part bookkeeping
part state_rules

import server/private_rows { Private, Reader }
import server/saved_state { Tx }
import server/store
import ./access
import ./documents
import ./grants { Scope }
import ./pointers { Pointer }
import ./receipts { Entry }
import ./secrets { Secrets }
import ./sessions { AccessRequest, Ending, Reason, Session }
import ./setting_tree { Changes, EditId, Settings }
import ./tickets { Ticket }

// Only open tickets are in `waiting_since`.
pub data TicketIndexes { employee: store.Index<Text>, waiting_since: store.Index<Moment> }

pub TicketIndexes is store.Indexes<Text, Ticket> {
  fn add_keys(edit self, _id: Text, ticket: Ticket) {
    @employee.add(ticket.employee.id)
    if ticket.is_open() { @waiting_since.add(ticket.opened_at) }
  }
}

pub data SessionIndexes {
  ticket: store.Index<Text>,
  unended_by_stint: store.Index<(Text, Int)>,
  expires: store.Due,
}

pub SessionIndexes is store.Indexes<Text, Session> {
  fn add_keys(edit self, _id: Text, session: Session) {
    @ticket.add(session.ticket)
    if session.ending is none {
      @unended_by_stint.add((copy session.technician.id, session.stint))
      @expires.add(session.expires_at)
    }
  }
}

pub type State {
  pub settings: store.Table<Text, Private<Settings>> = store.Table(),  // by employee
  pub secrets: store.Table<Text, Private<Secrets>> = store.Table(),    // by employee
  pub tickets: store.Table<Text, Ticket, store.InMemory, TicketIndexes> = store.Table(),
  pub sessions: store.Table<Text, Session, store.InMemory, SessionIndexes> = store.Table(),
  pub receipts: store.Table<(Text, Int), Private<Entry>> = store.Table(),  // by session and number
  pub undone_at: store.Table<(Text, Int), Moment> = store.Table(),         // by the same key
  pub requests: store.Table<(Text, Int), AccessRequest> = store.Table(),   // by session and number
  pub departures: store.Table<(Text, Int), Moment> = store.Table(),        // by member and stint
  pub reserves: store.Table<Text, Text> = store.Table(),                   // by technician
}

pub State is store.Tables

pub const database = saved_state.Database<State>.new()

pub fn State.settings_for(self, reader: Reader) -> Settings {
  claim if @settings.row(reader.owner) is some(stored) {
    stored.read(reader) is some(found) and identical(result, found)
  } else {
    result.turn == 0
      and every path: Pointer { result.node(path) is none and result.stamp(path) is none }
  }

  stored = @settings.get(reader.owner) else return Settings.empty()
  stored.read(reader) else panic("settings are stored under their owner's id")
}

pub fn State.save_settings(edit self, reader: Reader, take settings: Settings) {
  @settings.put(reader.owner, Private(reader.owner, settings))
}

pub fn State.secrets_for(self, reader: Reader) -> Secrets {
  stored = @secrets.get(reader.owner) else return Secrets {}
  stored.read(reader) else panic("secrets are stored under their owner's id")
}

// Requests have their own rows, or a technician could make a session's too large to end.
pub fn State.request(self, id: Str, session: Session, number: Int) -> AccessRequest? {
  if number < 1 { return none }
  @requests.get((id, number)) else session.requests.get(number - 1)
}

// A session has a request for each number from 1 to this.
pub fn State.request_count(self, id: Str, session: Session) -> Int {
  var count = session.requests.size
  while @requests.has((id, count + 1)) { count += 1 }
  count
}

// A stint is one spell on the help desk. This numbers a member's current one, or else their next.
pub fn State.stint_of(self, member_id: Str) -> Int { @departures.count_under(member_id) }

// Ends every session of a member's stint. It's one small row, since the member chooses how many
// sessions they have and how large those are, and could make a change to them all fail.
pub fn State.end_stint(edit self, member_id: Str, now: Moment) {
  if not @has_sessions(member_id) { return }

  @reserves.remove(member_id)
  @departures.insert((member_id, @stint_of(member_id)), now)
}

// Returns whether a member's current stint has a session whose ending hasn't been saved.
pub fn State.has_sessions(self, member_id: Str) -> Bool {
  @sessions.count_by(it => it.unended_by_stint, (member_id, @stint_of(member_id))) > 0
}

// Once memory is full, the store refuses any change that adds more than it removes. So whoever has
// a session also has a row of padding, which is larger than the departure that will replace it.
pub fn State.reserve_departure(edit self, member_id: Str) {
  @reserves.put(member_id, " ".repeat(256))
}

// Returns how the session ended, or none if it's still live.
pub fn State.ending_of(self, session: Session, now: Moment) -> Ending? {
  if session.ending is not none { return session.ending }

  expiry = Ending { at: session.expires_at, reason: :expired }
  if @departures.get((session.technician.id, session.stint)) is some(at) {
    return if at < expiry.at { Ending { at, reason: :technician_left } } else { expiry }
  }

  if now < expiry.at { none } else { expiry }
}

pub fn State.is_live(self, session: Session, now: Moment) -> Bool {
  claim result
    == (session.ending is none
      and now < session.expires_at
      and @departures.row((session.technician.id, session.stint)) is none)

  @ending_of(session, now) is none
}

// A session that's already over keeps the reason that came first.
pub fn State.end_session(edit self, id: Str, reason: Reason, now: Moment) {
  var session = @sessions.get(id) else panic("sessions are never removed")
  session.ending = @ending_of(session, now) else Ending { at: now, reason }
  @sessions.put(id, session)
}
