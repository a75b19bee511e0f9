// Turns put the changes to one employee's settings in order, so that an undo can tell which came
// after its edit. Each edit begins a new turn, and all else happens in that of the latest edit.
part of setting_tree

// Edits that were saved without a turn can only be put in order within a session.
fn EditId.is_before(self, other: EditId) -> Bool {
  @turn < other.turn
    or (@turn == other.turn and @session == other.session and @number < other.number)
}

// Whether a change at `path` that came after the edit `id` still stands.
fn Settings.has_changed_since(self, id: EditId, path: Pointer) -> Bool {
  (@stamp(path) is some(stamp) and not stamp.is_before(id))
    or (@employee_changed.get(path) is some(turn) and turn >= id.turn)
}

// Whether the last change at `path` is that of an edit which is known to have come after `id`.
fn Settings.is_edited_after(self, id: EditId, path: Pointer) -> Bool {
  @stamp(path) is some(stamp) and id.is_before(stamp)
}

// Whether the turn when the employee changed `path` is `turn`, or else no undo could ask for it.
spec fn Settings.remembers(self, path: Pointer, turn: Int?) -> Bool {
  @employee_changed.get(path) == turn
    or (not @employee_changed.has(path) and every inner, _ in @stamps { not is_above(path, inner) })
}

spec fn Settings.keeps_turns(self, before: Settings) -> Bool {
  @turn == before.turn
    and every path: Pointer { @remembers(path, before.employee_changed.get(path)) }
}

spec fn Settings.notes_turn(self, before: Settings, changes: Changes, by: EditId?) -> Bool {
  opaque
  @turn == (by?.turn else before.turn) and every path: Pointer {
    is_changed = by is none and changes.has(path)
    @remembers(path, if is_changed { some(@turn) } else { before.employee_changed.get(path) })
  }
}

// Follows a write, so that a later undo can tell what came after its edit.
fn Settings.note_turn(edit self, changes: Changes, by: EditId?) {
  claim identical(@nodes, old @nodes)
    and identical(@stamps, old @stamps)
    and identical(@kept, old @kept)
  claim @notes_turn(old self, changes, by)

  if by is some(id) {
    @turn = id.turn
  } else {
    for path, _ in changes {
      invariant every other: Pointer {
        is_done = changes.has(other) and not _rest.has(other)
        @employee_changed.get(other)
          == if is_done { some(@turn) } else { (old @employee_changed).get(other) }
      }

      @employee_changed[path] = @turn
    }

    @forget_unneeded()
  }
}

// Only an undo that's below a path asks about it, and that needs a stamp there.
fn Settings.forget_unneeded(edit self) {
  claim identical(@nodes, old @nodes)
    and identical(@stamps, old @stamps)
    and identical(@kept, old @kept)
  claim @keeps_turns(old self)

  if @gone.is_empty() and @employee_changed.is_empty() { return }

  var holders = Set<Pointer>()
  for path, _ in @stamps {
    invariant pointers.has_all_above(holders)
    invariant every done, _ in @stamps {
      every holder: Pointer {
        _rest.has(done) or not is_above(holder, done) or holders.has(holder)
      }
    }

    pointers.add_holders(edit holders, path)
  }

  @gone.retain((path, _) => holders.has(path))
  @employee_changed.retain((path, _) => holders.has(path))
}
