// What a technician does within a session. This is their only way to an employee's settings, and it
// adds to the receipt in the same change.
import error
import server/private_rows { Private, Reader }
import server/saved_state { Tx }
import ./access
import ./documents
import ./grants { Scope }
import ./pointers { Pointer }
import ./receipts { Action, Entry }
import ./sessions { Session }
import ./setting_tree { Document, EditId, Move, Node, Refusal, Settings }
import ./state { State }

// Permission to do one thing, which will be the receipt's entry with this number.
pub check Loan { id: Text, session: Session, pub readonly number: Int, now: Moment, reader: Reader }

pub fn borrow(state: State, tx: Tx, id: Str) -> Loan {
  claim if succeeds {
    state.sessions.row(id) is some(stored)
      and stored.technician.id == tx.user_id
      and stored.ending is none
      and tx.now < stored.expires_at
      and state.departures.row((stored.technician.id, stored.stint)) is none
      and result.id == id
      and result.session.grant == stored.grant
      and result.reader.owner == stored.employee.id
      and result.now == tx.now
  }

  // The technician is let in for as long as the session is live and its receipt has room.
  claim if state.sessions.row(id) is some(stored)
      and stored.technician.id == tx.user_id
      and tx.role >= access.Role.technician.rank
      and state.is_live(stored, tx.now)
      and stored.receipt_size < 8 * 1_024 * 1_024 {
    succeeds
  }

  session = access.session(state, tx.user_id, tx.role, id)
  access.check_technician(session, tx)
  access.check_live(state, session, tx)

  // This doesn't depend on what's being done, or a refusal would tell of the settings unrecorded.
  if session.receipt_size >= receipts.max_size {
    fail error.conflict("the receipt is full, so a new session is needed", code: "receipt_full")
  }

  Loan {
    id,
    session,
    number: state.receipts.count_under(id) + 1,
    now: tx.now,
    reader: private_rows.read_as(session.employee.id),
  }
}

// Reads the masked view of the branch at `top`, and returns what was put on the receipt.
pub fn Loan.read(self, edit state: State, top: Pointer) -> Action {
  claim @is_on_receipt(state, top, result, to: none)
  claim identical(state.settings, (old state).settings)

  // It's the view that this session's grant gives of its employee's settings, less their secrets.
  spec was = (old state).settings_for(@reader)
  spec within = @scope(old state)
  claim if @session.grant.reaches(top) and not was.hides(within.secrets, top) {
    result is :read(shown) and shown == documents.render(top, was.view(within, top))
  } else {
    result is :refused(:outside_grant)
  }

  (settings, scope) = (state.settings_for(@reader), @scope(state))
  action: Action = if settings.is_open_to(scope, top) {
    :read(documents.render(top, settings.view(scope, top)))
  } else {
    :refused(:outside_grant)
  }

  @record(edit state, Entry(@now, top, action))
  action
}

// Replaces the granted part of the branch at `top`, and returns what was put on the receipt.
pub fn Loan.replace(self, edit state: State, top: Pointer, wanted: Document) -> Action {
  claim @is_on_receipt(state, top, result, to: none)
  claim state.settings.differs_only_at((old state).settings, @reader.owner)
    or identical(state.settings, (old state).settings)

  // An edit is within this session's grant, and its changes are stamped with its own entry.
  spec was = (old state).settings_for(@reader)
  spec within = @scope(old state)
  claim match result {
    :edited(changes) => {
      now = state.settings_for(@reader)
      now.keeps_what_is_outside(was, @session.grant)
        and now.keeps_secrets(was, within, top)
        and now.has_what_was_asked(was, within, top, wanted)
        and now.differs_just_by(was, changes, @next_edit(was))
    }
    :refused(reason) => identical(state.settings, (old state).settings)
      and (was.objection(within, top, wanted) == reason or reason is :too_large | :too_many_paths)
      and Settings.replace failed _
    :read(_) => false
  }

  var settings = state.settings_for(@reader)
  (scope, by) = (@scope(state), @next_edit(settings))
  changes = settings.replace(scope, top, wanted, by) catch Refusal(refusal) {
    @record(edit state, Entry(@now, top, :refused(refusal)))
    return :refused(refusal)
  }

  state.save_settings(@reader, settings)
  reset_to = wanted.reset_to(scope, top)
  @record(edit state, Entry(@now, top, :edited(changes), by.turn), reset_to)
  :edited(changes)
}

// Moves a value or a record within the grant, and returns what was put on the receipt.
pub fn Loan.move(self, edit state: State, move: Move) -> Action {
  claim @is_on_receipt(state, move.from, result, move.to)
  claim state.receipts.differs_only_at((old state).receipts, (@id, @number))
  claim state.settings.differs_only_at((old state).settings, @reader.owner)
    or identical(state.settings, (old state).settings)

  // It's the move that was asked for, within this session's grant, and stamped with its own entry.
  spec was = (old state).settings_for(@reader)
  spec within = @scope(old state)
  claim match result {
    :edited(changes) => {
      now = state.settings_for(@reader)
      now.keeps_what_is_outside(was, @session.grant)
        and now.keeps_secrets(was, within, move.from)
        and now.has_moved(was, move.from, move.to)
        and state.receipts.row((@id, @number)) is some(stored)
        and stored.read(@reader)?.turn == was.turn + 1
        and now.differs_just_by(was, changes, @next_edit(was))
    }
    :refused(reason) => identical(state.settings, (old state).settings)
      and (was.objection_to(within, move) == reason or reason is :too_large | :too_many_paths)
      and Settings.move failed _
    :read(_) => false
  }

  var settings = state.settings_for(@reader)
  (scope, by) = (@scope(state), @next_edit(settings))
  changes = settings.move(scope, move, by) catch Refusal(refusal) {
    @record(edit state, Entry(@now, move.from, :refused(refusal), to: move.to))
    return :refused(refusal)
  }

  // What's true of these settings is true of the stored ones, which the receipt leaves alone.
  spec moved = settings
  prove moved.keeps_secrets(was, within, move.from) and moved.has_moved(was, move.from, move.to)
  state.save_settings(@reader, settings)
  @record(edit state, Entry(@now, move.from, :edited(changes), by.turn, move.to))
  prove identical(state.settings_for(@reader), moved)
  :edited(changes)
}

// The list is read each time, so a change to it takes effect at once.
fn Loan.scope(self, state: State) -> Scope {
  Scope { grant: @session.grant, secrets: state.secrets_for(@reader) }
}

fn Loan.next_edit(self, settings: Settings) -> EditId {
  EditId { session: @id, number: @number, turn: settings.turn + 1 }
}

spec fn Loan.is_on_receipt(
  self,
  state: State,
  path: Pointer,
  action: Action,
  to: Pointer?,
) -> Bool {
  state.receipts.row((@id, @number)) is some(stored)
    and stored.read(@reader) is some(entry)
    and entry.at == @now
    and entry.path == path
    and entry.to == to
    and identical(entry.action, action)
}

fn Loan.record(self, edit state: State, take entry: Entry, reset_to: Node? = none) {
  size = entry.size(reset_to)
  state.receipts.insert((@id, @number), Private(@reader.owner, entry))
  if not state.sessions.update(@id, session => session.receipt_size += size) {
    panic("sessions are never removed")
  }
}
