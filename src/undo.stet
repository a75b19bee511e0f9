// Undoing one of a technician's edits, whatever has happened since.
//
// The receipt has what the edit did at each path. Five fields of `Settings` say what came after:
// - `stamps` has the edit that last changed each path, unless the employee has changed it since. An
//   edit can be undone only while all of its paths have its stamp. Its undo puts back the stamps
//   from before, so the edits at one path form a chain through the receipts, newest first.
// - `kept` has the records that an undo left in place, or brought back, only for the sake of what
//   they hold. The undo that empties one removes it (undo/kept.stet).
// - `gone` has the records that undos removed, so that another undo can bring one back if it has
//   something to put there (undo/gone.stet).
// - `turn` counts the edits. Each stamp and each gone record has its turn, which tells an undo
//   whether that came after its own edit (undo/turns.stet).
// - `employee_changed` has the turns of the employee's changes, since those leave no stamp. With
//   the stamps, it stops a record from coming back over a later change.
//
// Say that edit 1 makes the record /a, the employee puts x in it, and edit 2 removes x. Undoing 1
// removes /a, which is then gone. Undoing 2 brings /a back to hold x, as a kept record, unless
// someone has changed /a since turn 2.
part of setting_tree

// An edit, as its entry on a receipt has it. `move` is none unless it was one.
pub data Edit { id: EditId, changes: read Changes, move: Move? }

pub type UndoRefusal =
  | changed_since(List<Pointer>)  // The paths whose later changes it would erase or strand.
  | would_reveal_secret

// Puts back what an edit changed, or fails with an UndoRefusal and changes nothing. `change_by`
// looks up what an edit that hasn't been undone did at a path.
pub fn Settings.undo(
  edit self,
  made: Edit,
  secrets: Secrets,
  change_by: fn(EditId, Pointer) -> Change,
) {
  proved require is_from_a_tree(made.changes)
  claim if fails { identical(self, old self) and Settings.check_undo failed _ }
  claim if succeeds {
    Settings.check_undo returned _ and @is_undo_of(old self, made.id, made.changes) and @is_tidy()
  }

  // Whatever is traced, only a later edit can be stranded.
  spec is_latest = every path: Pointer {
    not (old self).is_obstacle(made.id, made.changes, path)
      and not (old self).is_edited_after(made.id, path)
  }

  claim if is_latest and made.is_safe_to_undo(secrets) { succeeds }

  var swaps = Swaps()
  @trace_swaps(edit swaps, made.id, made.changes, change_by)
  @check_undo(made, secrets, swaps)
  @take_back(made.id, made.changes)
}

spec fn Edit.is_safe_to_undo(self, secrets: Secrets) -> Bool {
  @move is not some(move) or returns_secrets_safely(move.from, move.to, @changes, secrets)
}

// Fails if the undo has to be refused.
fn Settings.check_undo(self, made: Edit, secrets: Secrets, swaps: Swaps) {
  claim if succeeds { @can_put_back(made.id, made.changes) }

  // It's refused just for its conflicts, which are all named, or else for a secret.
  spec is_clear = every path: Pointer { not @is_conflict(made.id, made.changes, swaps, path) }
  claim succeeds == (is_clear and made.is_safe_to_undo(secrets))
  claim if fails UndoRefusal(refusal) {
    match refusal {
      :changed_since(paths) => not is_clear and every path: Pointer {
        paths.has(path) == @is_conflict(made.id, made.changes, swaps, path)
      }
      :would_reveal_secret => is_clear
    }
  }

  conflicts = @conflicts(made.id, made.changes, swaps)
  if not conflicts.is_empty() {
    prove @is_conflict(made.id, made.changes, swaps, conflicts.keys()[0])
    fail UndoRefusal.changed_since(conflicts.keys())
  }

  if made.move is some(move) and move.undo_reveals(made.changes, secrets) {
    fail UndoRefusal.would_reveal_secret
  }
}

// The edit's paths all still had its stamp. Each goes back to what it was, except that a record is
// kept if it holds anything else. All else that changes is that a kept record goes if it's empty,
// and that one which has gone comes back if it's needed.
pub spec fn Settings.is_undo_of(self, before: Settings, id: EditId, changes: Changes) -> Bool {
  every path: Pointer {
    is_emptied = before.is_kept_after(id, changes, path) and not @holds_anything(path)
    @node(path) == (if is_emptied { none } else { before.put_back(changes, path) })
      and (not before.is_needed_by(changes, path) or before.can_come_back(id, path))
      and if changes.get(path) is some(change) {
        before.stamp(path) == id and @stamp(path) == change.stamp_before
      } else {
        @stamp(path) == before.stamp(path)
      }
  }
}

spec fn Settings.put_back(self, changes: Changes, path: Pointer) -> Node? {
  if @is_needed_by(changes, path) { return :record }

  change = changes.get(path) else return @node(path)
  if @holds_others(path, changes) { @node(path) } else { change.before }
}

// Whether undoing the edit `id` leaves a record at `path` that this undo or an earlier one kept.
pub spec fn Settings.is_kept_after(self, id: EditId, changes: Changes, path: Pointer) -> Bool {
  if @put_back(changes, path) is not some(:record) { return false }
  if @is_needed_by(changes, path) { return true }
  if changes.get(path) is some(made) and made.before is none { return true }

  stamp = if changes.get(path) is some(change) { change.stamp_before } else { @stamp(path) }
  @keeping_without(id, KeptRecord { path, stamp }) is some(:while_needed)
}

// Makes the changes of an undo that has been accepted.
fn Settings.take_back(edit self, id: EditId, changes: Changes) {
  proved require is_from_a_tree(changes) and @can_put_back(id, changes)
  claim @is_undo_of(old self, id, changes) and @is_tidy()
  claim @keeps_turns(old self)

  // A record counts as kept just if an undo kept it or brought it back.
  claim every path, _ in @nodes {
    @is_kept(path) == (old self).is_kept_after(id, changes, path)
  }

  claim every record, _ in @kept {
    (old @kept).has(record)
      or ((old self).is_needed_by(changes, record.path) and record.stamp == @stamp(record.path))
      or (changes.get(record.path) is some(change)
        and change.before is none
        and change.stamp_before == record.stamp
        and (old self).holds_others(record.path, changes))
  }

  // A path that anyone has changed since no longer has this edit's stamp, and is left alone
  // unless it has a kept record, or had one that can come back.
  claim every path: Pointer {
    if (old self).stamp(path) != id {
      @stamp(path) == (old self).stamp(path)
        and (@node(path) == (old self).node(path)
          or (@node(path) is none and (old self).is_kept_after(id, changes, path))
          or (@node(path) is some(:record) and (old self).can_come_back(id, path)))
    }
  }

  prove every path: Pointer { @can_be_made(id, changes, path) } by {
    needed_records_can_be_made(self, id, changes, path)
  }

  prove every path, _ in changes {
    if @lacks_holder(changes, path) { @is_needed_by(changes, pointers.parent(path)) }
  } by {
    a_missing_holder_is_needed(self, id, changes, path)
  }

  additions = @additions_to(changes)
  @bring_back(changes)
  for path, change in changes {
    invariant every other: Pointer {
      if changes.get(other) is some(done) and not _rest.has(other) {
        @stamps.get(other) == done.stamp_before
          and @nodes.get(other) == (old self).put_back(changes, other)
      } else {
        is_back = (old self).is_needed_by(changes, other)
        @nodes.get(other) == (if is_back { some(Node.record) } else { (old self).node(other) })
          and @stamps.get(other) == (old self).stamp(other)
      }
    }

    // A record that the edit made has to stay, if something else has since been put in it.
    if not additions.has(path) { put_or_remove(edit @nodes, path, change.before) }

    // With the earlier stamp back, the edit before this one can be undone in its turn.
    put_or_remove(edit @stamps, path, change.stamp_before)
  }

  @note_gone(changes)
  prove every path: Pointer { @node(path) == (old self).put_back(changes, path) }
  @note_undo(id, changes)
  prove every path: Pointer {
    @is_kept(path) == (old self).is_kept_after(id, changes, path)
  }

  @tidy()
  @forget_unneeded()
}
