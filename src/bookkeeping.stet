// Rules that tie sessions to tickets, and settings and their stamps to receipts. `State.rules` has
// them proved for every route and job. They never run, since they'd read every row, or do each
// request's work again.
part of state

// No session outlasts its ticket, or its technician's turn on it. Unlike the rules that run, this
// doesn't rely on a ticket's `session` to say which one has to end.
spec fn State.are_sessions_current(self) -> Bool {
  every id: Text {
    if @sessions.row(id) is some(session) and session.ending is none {
      @tickets.row(session.ticket) is some(ticket) and is_current(ticket, id, session)
    }
  }
}

pub proof fn a_new_state_has_no_stray_session() { claim State {}.are_sessions_current() }

// Each new entry on a receipt says what really happened, and that was within its session's grant
// and kept to the employee's secrets.
spec fn are_entries_true(before: State, after: State) -> Bool {
  every id: EditId {
    if before.entry(id) is none and after.entry(id) is some(entry) {
      before.sessions.row(id.session) is some(session)
        and is_what_happened(
          entry,
          id,
          Scope { grant: session.grant, secrets: before.secrets_of(session.employee.id) },
          before.settings_of(session.employee.id),
          after.settings_of(session.employee.id),
        )
    }
  }
}

spec fn is_what_happened(
  entry: Entry,
  id: EditId,
  scope: Scope,
  was: Settings,
  now: Settings,
) -> Bool {
  match entry.action {
    :read(shown) => if was.view(scope, entry.path) returns nodes {
      if documents.render(entry.path, nodes) returns text { shown == text }
    }
    :edited(changes) => now.keeps_what_is_outside(was, scope.grant)
      and now.keeps_secrets(was, scope, entry.path)
      and now.differs_just_by(was, changes, EditId { ..id, turn: entry.turn })
      and entry.turn > was.turn
    :refused(_) => true
  }
}

// A new edit that has a `to` moved just what was at its path to there, and overwrote nothing.
spec fn are_moves_true(before: State, after: State) -> Bool {
  every id: EditId {
    if before.entry(id) is none
        and after.entry(id) is some(entry)
        and entry.action is :edited(_)
        and entry.to is some(to) {
      before.sessions.row(id.session)?.employee is some(employee)
        and after.settings_of(employee.id)
          .has_moved(before.settings_of(employee.id), entry.path, to)
    }
  }
}

// Only its employee marks an edit as undone, and just that edit is then put back.
spec fn are_undos_true(before: State, after: State, user_id: Str) -> Bool {
  every id: EditId {
    if is_newly_undone(before, after, id) {
      before.changes_to(user_id, id) is some(changes)
        and after.settings_of(user_id).is_undo_of(before.settings_of(user_id), id, changes)
    }
  }
}

// No undo of a move carries anything from a secret to a path that isn't one.
spec fn are_undos_discreet(before: State, after: State, user_id: Str) -> Bool {
  every id: EditId {
    if is_newly_undone(before, after, id)
        and before.entry(id) is some(entry)
        and entry.action is :edited(changes)
        and entry.to is some(to) {
      setting_tree.returns_secrets_safely(entry.path, to, changes, before.secrets_of(user_id))
    }
  }
}

// Whoever changes a path replaces its stamp, or an undo could erase that change. The employee
// clears it, a technician puts their new entry's there, and an undo takes its own edit's away.
// An undo may also remove a record that an undo kept, which isn't any standing edit's, or bring
// one back.
spec fn are_changes_stamped(before: State, after: State, user_id: Str) -> Bool {
  every employee: Text {
    every path: Pointer {
      (was, now) = (before.settings_of(employee), after.settings_of(employee))
      (now.node(path) == was.node(path) and now.stamp(path) == was.stamp(path))
        or (employee == user_id and now.stamp(path) is none)
        or (now.stamp(path) is some(made)
          and before.entry(made) is none
          and after.changes_to(employee, made) is not none)
        or (employee == user_id
          and was.stamp(path) is some(undone)
          and is_newly_undone(before, after, undone))
        or (employee == user_id and now.stamp(path) == was.stamp(path) and any id: EditId {
          is_newly_undone(before, after, id)
            and before.changes_to(user_id, id) is some(changes)
            and was.is_kept_after(id, changes, path)
            and (now.node(path) is none
              or (now.node(path) is some(:record) and was.can_come_back(id, path)))
        })
    }
  }
}

spec fn is_newly_undone(before: State, after: State, id: EditId) -> Bool {
  before.undone_at.row((id.session, id.number)) is none
    and after.undone_at.row((id.session, id.number)) is not none
    and (before.entry(id) is not some(entry) or entry.turn == id.turn)
}

spec fn State.settings_of(self, employee: Str) -> Settings {
  stored = @settings.row(employee) else return Settings.empty()
  stored.read(private_rows.read_as(stored.owner)) else Settings.empty()
}

spec fn State.secrets_of(self, employee: Str) -> Secrets {
  stored = @secrets.row(employee) else return Secrets {}
  stored.read(private_rows.read_as(stored.owner)) else Secrets {}
}

spec fn State.entry(self, id: EditId) -> Entry? {
  stored = try @receipts.row((id.session, id.number))
  stored.read(private_rows.read_as(stored.owner))
}

// What the entry `id` changed, if it's an edit of this employee's settings.
spec fn State.changes_to(self, employee: Str, id: EditId) -> Changes? {
  if @receipts.row((id.session, id.number))?.owner != employee { return none }
  if @entry(id)?.turn != id.turn { return none }
  if @entry(id)?.action is some(:edited(changes)) { changes } else { none }
}
