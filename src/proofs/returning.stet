// What holds of the records that an undo brings back.
part of setting_tree

// If the undo needs a record at `path`, it can come back, and the edit didn't touch its holder.
spec fn Settings.can_be_made(self, id: EditId, changes: Changes, path: Pointer) -> Bool {
  parent = copy pointers.parent(path)
  if @is_needed_by(changes, path) {
    not path.is_empty()
      and @can_come_back(id, path)
      and @stamp(path) != id
      and not changes.has(path)
      and not changes.has(parent)
      and (@has_record(parent) or @is_needed_by(changes, parent))
  }
}

proof fn needed_records_can_be_made(
  settings: Settings,
  id: EditId,
  changes: Changes,
  path: Pointer,
) {
  require every child, _ in changes {
    not child.is_empty()
      and settings.stamp(child) == id
      and (not settings.lacks_holder(changes, child)
        or settings.is_way_clear(id, pointers.parent(child)))
  }

  claim settings.can_be_made(id, changes, path)
}

proof fn a_missing_holder_is_needed(
  settings: Settings,
  id: EditId,
  changes: Changes,
  path: Pointer,
) {
  require settings.lacks_holder(changes, path), settings.is_way_clear(id, pointers.parent(path))
  claim settings.is_needed_by(changes, pointers.parent(path))
}

// Once `later` has changed a path, no undo of an earlier edit brings a record back there or below
// it, whatever writes and undos come between. Only undoing `later` itself lifts that.
pub fn no_undo_brings_a_record_back_over_a_later_change(
  edit settings: Settings,
  later: Act,
  path: Pointer,
  inner: Pointer,
  steps: [Step],
) -> Bool fails nothing {
  proved require is_within(inner, path)
  proved require every step in steps { step is not :undo(_, changes, _) or is_from_a_tree(changes) }

  // Each new edit has a later turn than those from before the run.
  proved require comes_after(later.by, settings.turn)
  proved require every step in steps {
    step is not :write(write) or comes_after(write.by, settings.turn)
  }

  claim result

  start = settings.turn
  changed = settings.act(later) catch _ { return true }
  if not changed.has(path) { return true }

  // `fresh` has the edits since the settings forgot that the employee changed the path.
  var newer = Map<EditId, Changes>(), fresh = Set<EditId>(), is_cleared = later.by is none
  for step in steps {
    invariant settings.turn >= start and not path.is_empty()
    invariant is_late(settings.stamp(path), start, is_cleared)
    invariant every _, changes in newer {
      is_from_a_tree(changes)
        and (changes.get(path) is not some(change)
          or is_late(change.stamp_before, start, is_cleared))
    }

    invariant are_closed(path, newer, fresh)
    invariant if is_cleared {
      if settings.employee_changed.get(path) is some(turn) {
        turn >= start
      } else {
        settings.has_only(path, fresh)
      }
    }

    is_forgotten = is_cleared and not settings.employee_changed.has(path)
    if not is_forgotten { fresh.clear() }
    prove are_closed(path, newer, fresh)
    spec was = settings
    match step {
      :write(write) => {
        changes = settings.act(write) catch _ { continue }

        prove settings.turn >= start
          and settings.remembers(
            path,
            if write.by is none and changes.has(path) {
              some(was.turn)
            } else {
              was.employee_changed.get(path)
            },
          )
        if write.by is some(id) {
          spec (known, were_fresh) = (newer, fresh)
          newer[id] = copy changes
          if is_forgotten { _ = fresh.add(id) }
          proof an_edit_is_fresh(
            was, settings, path, id, changes, known, newer, were_fresh, fresh, is_forgotten,
          )
        } else {
          if is_forgotten {
            proof the_employee_adds_no_stamp(was, settings, path, changes, fresh)
          }

          if changes.has(path) { is_cleared = true }
        }
      }
      :undo(id, given, context) => {
        is_earlier = not newer.has(id)
        if is_earlier and id.turn > start { continue }

        changes = newer.get(id) else given
        comes_back = settings.records_needed(changes).has(inner)
        settings.undo_in(context, id, changes) catch _ { continue }
        proof undone_at(was, settings, id, changes, path)
        prove settings.remembers(path, was.employee_changed.get(path))
        if is_forgotten {
          proof only_fresh_edits_are_undone(was, settings, path, id, changes, newer, fresh)
        }

        if is_earlier and comes_back {
          proof a_record_comes_back_unopposed(was, settings, id, changes, path, inner)
          return false
        }
      }
    }
  }

  true
}

spec fn comes_after(by: EditId?, start: Int) -> Bool { by is not some(id) or id.turn > start }

spec fn is_late(stamp: EditId?, start: Int, is_cleared: Bool) -> Bool {
  if stamp is some(id) { id.turn > start } else { is_cleared }
}

// Whether each stamp below `path` is one of these edits'.
spec fn Settings.has_only(self, path: Pointer, edits: Set<EditId>) -> Bool {
  every below, stamp in @stamps { not is_above(path, below) or edits.has(stamp) }
}

// Whether undoing a `fresh` edit could only put another's stamp below `path`.
spec fn are_closed(path: Pointer, newer: Map<EditId, Changes>, fresh: Set<EditId>) -> Bool {
  opaque
  every id in fresh {
    newer.get(id) is some(changes) and every below, change in changes {
      not is_above(path, below) or change.stamp_before is not some(stamp) or fresh.has(stamp)
    }
  }
}

proof fn an_edit_is_fresh(
  before: Settings,
  after: Settings,
  path: Pointer,
  id: EditId,
  changes: Changes,
  known: Map<EditId, Changes>,
  newer: Map<EditId, Changes>,
  were_fresh: Set<EditId>,
  fresh: Set<EditId>,
  is_forgotten: Bool,
) {
  require after.differs_just_by(before, changes, id), are_closed(path, known, were_fresh)
  require if is_forgotten { before.has_only(path, were_fresh) } else { were_fresh.is_empty() }
  require every other: EditId {
    fresh.has(other) == (were_fresh.has(other) or (is_forgotten and other == id))
  }

  require every other: EditId {
    identical(newer.get(other), if other == id { some(changes) } else { known.get(other) })
  }

  claim are_closed(path, newer, fresh)
  claim if is_forgotten { after.has_only(path, fresh) }
}

proof fn the_employee_adds_no_stamp(
  before: Settings,
  after: Settings,
  path: Pointer,
  changes: Changes,
  fresh: Set<EditId>,
) {
  require after.differs_just_by(before, changes, none), before.has_only(path, fresh)
  claim after.has_only(path, fresh)
}

proof fn only_fresh_edits_are_undone(
  before: Settings,
  after: Settings,
  path: Pointer,
  id: EditId,
  changes: Changes,
  newer: Map<EditId, Changes>,
  fresh: Set<EditId>,
) {
  require after.is_undo_of(before, id, changes),
    newer.get(id) is not some(own) or identical(own, changes)
  require before.has_only(path, fresh), are_closed(path, newer, fresh)
  claim after.has_only(path, fresh)
  claim if not newer.has(id) {
    every below, _ in changes { not is_above(path, below) }
  }
}

proof fn a_record_comes_back_unopposed(
  before: Settings,
  after: Settings,
  id: EditId,
  changes: Changes,
  path: Pointer,
  inner: Pointer,
) {
  require after.is_undo_of(before, id, changes), before.is_needed_by(changes, inner)
  require is_within(inner, path), not path.is_empty()
  claim not before.has_changed_since(id, path)
  claim any below, _ in changes { is_above(path, below) }
}
