// Who may do what. Handlers reach rows through these functions, and don't test the caller
// themselves.
import error
import json { Json }
import settings
import server/http
import server/members { Member }
import server/private_rows { Private, Reader }
import server/saved_state { Tx }
import ./receipts { Entry }
import ./secrets { Secrets }
import ./sessions { Reason, Session }
import ./setting_tree { Settings }
import ./state { State }
import ./tickets { Person, Ticket }

// Each role includes those with a lower rank, but none of them opens anyone else's settings.
pub table Role | rank: Int {
  employee     | 0
  technician   | 1
  admin        | 2
}

pub Role is Json

pub fn is_staff(rank: Int) -> Bool { rank >= Role.technician.rank }

pub fn check_admin(caller: http.Staff<Text>) {
  if caller.role < Role.admin.rank { fail error.forbidden("only an admin may do that") }
}

// The name in ADMIN_NAME. Its member is the head admin only if they're an admin.
pub data HeadAdmin { name: Text? }

fn is_head_admin(tx: Tx) -> Bool {
  name = settings.Given<HeadAdmin>.get().name else return false
  member = member_named(tx, name) else return false
  member.id == tx.user_id and member.role >= Role.admin.rank
}

// The head admin may give anyone else a role. Otherwise the caller has to outrank the member.
pub fn permission_to_set_role(
  caller: http.Staff<Text>,
  tx: Tx,
  member: Member,
) -> members.Permission {
  if is_head_admin(tx) and member.id != tx.user_id {
    members.allowed_by_app()
  } else {
    members.as_staff(caller)
  }
}

// The member who a change is made for.
pub fn actor(tx: Tx) -> Person {
  claim result.id == tx.user_id

  member = tx.members.get(tx.user_id) else panic("the store checked that the caller is a member")
  Person { id: tx.user_id, name: member.name }
}

// No name is verified here, so one that looks like an email address is found as any other is.
pub fn member_named(tx: Tx, name: Str) -> Member? { tx.members.any_by_name(name) }

// A ticket is for its employee and the help desk. Anyone else gets 404, as if it didn't exist.
pub fn ticket(state: State, member_id: Str, rank: Int, id: Str) -> Ticket {
  found = error.found(state.tickets.get(id))
  if found.employee.id != member_id and not is_staff(rank) { fail error.not_found() }
  found
}

// A ticket, for something that only its employee may do.
pub fn own_ticket(state: State, tx: Tx, id: Str) -> Ticket {
  found = ticket(state, tx.user_id, tx.role, id)
  if found.employee.id != tx.user_id { fail only_the_employee() }
  found
}

fn only_the_employee() -> error.Error {
  error.forbidden("only the employee may do that", code: "not_the_employee")
}

// The member with this name, if they may work on the ticket.
pub fn technician_for(tx: Tx, on: Ticket, name: Str) -> Person {
  member = member_named(tx, name) else fail not_a_technician()
  if not is_staff(member.role) { fail not_a_technician() }
  if member.id == on.employee.id {
    fail error.conflict("nobody works on their own ticket", code: "own_ticket")
  }

  Person { id: member.id, name: member.name }
}

fn not_a_technician() -> error.Error {
  error.conflict("no technician has that name", code: "not_a_technician")
}

pub fn is_party_to(found: Session, member_id: Str, rank: Int) -> Bool {
  found.employee.id == member_id or (found.technician.id == member_id and is_staff(rank))
}

// A session is for its employee and its technician. Anyone else gets 404.
pub fn session(state: State, member_id: Str, rank: Int, id: Str) -> Session {
  found = error.found(state.sessions.get(id))
  if not is_party_to(found, member_id, rank) { fail error.not_found() }
  found
}

pub fn check_technician(found: Session, tx: Tx) {
  if found.technician.id != tx.user_id {
    fail error.forbidden("only the technician may do that", code: "not_the_technician")
  }
}

pub fn check_live(state: State, found: Session, tx: Tx) {
  if not state.is_live(found, tx.now) {
    fail error.forbidden("the session has ended", code: "session_ended")
  }
}

pub fn reason_for_ending(found: Session, tx: Tx) -> Reason {
  if found.employee.id == tx.user_id { :ended_by_employee } else { :ended_by_technician }
}

// An employee, acting on their own account.
pub check Owner { reader: Reader }

pub fn owner_for(caller: http.SignedIn<Text>) -> Owner {
  claim result.reader.owner == caller.id

  Owner { reader: private_rows.read_as(caller.id) }
}

// The same inside a change, for the member who it's made for.
pub fn owner_in(tx: Tx) -> Owner {
  claim result.reader.owner == tx.user_id

  Owner { reader: private_rows.read_as(tx.user_id) }
}

pub fn Owner.settings(self, state: State) -> Settings { state.settings_for(@reader) }

pub fn Owner.save_settings(self, edit state: State, take settings: Settings) {
  state.save_settings(@reader, settings)
}

pub fn Owner.secrets(self, state: State) -> Secrets { state.secrets_for(@reader) }

pub fn Owner.save_secrets(self, edit state: State, take secrets: Secrets) {
  state.secrets.put(@reader.owner, Private(@reader.owner, secrets))
}

// A session, for something that only its employee may do.
pub fn Owner.session(self, state: State, rank: Int, id: Str) -> Session {
  found = session(state, @reader.owner, rank, id)
  if found.employee.id != @reader.owner { fail only_the_employee() }
  found
}

// An entry on the receipt of one of their sessions.
pub fn Owner.entry(self, stored: Private<Entry>) -> read Entry {
  stored.read(@reader) else panic("a receipt belongs to its session's employee")
}
