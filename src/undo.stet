// Undoing one of a technician's edits, whatever has happened since.
part of setting_tree

// The paths whose later changes an undo would erase or strand.
pub data Conflicts { paths: List<Pointer> }

// The edit's paths all still had its stamp. Each goes back to what it was, except that a record is
// kept if it holds anything else. All else that changes is that a kept record goes if it's empty,
// and that one which has gone comes back if it's needed.
pub spec fn Settings.is_undo_of(self, before: Settings, id: EditId, changes: Changes) -> Bool {
  every path: Pointer {
    is_emptied = before.is_kept_after(id, changes, path) and not @holds_anything(path)
    @node(path) == (if is_emptied { none } else { before.put_back(changes, path) })
      and (not before.is_needed_by(changes, path) or before.can_come_back(id, path))
      and if changes.get(path) is some(change) {
        before.stamp(path) == id and @stamp(path) == change.stamp_before
      } else {
        @stamp(path) == before.stamp(path)
      }
  }
}

spec fn Settings.put_back(self, changes: Changes, path: Pointer) -> Node? {
  if @is_needed_by(changes, path) { return :record }

  change = changes.get(path) else return @node(path)
  if @holds_others(path, changes) { @node(path) } else { change.before }
}

// Whether undoing the edit `id` leaves a record at `path` that this undo or an earlier one kept.
pub spec fn Settings.is_kept_after(self, id: EditId, changes: Changes, path: Pointer) -> Bool {
  if @put_back(changes, path) is not some(:record) { return false }
  if @is_needed_by(changes, path) { return true }
  if changes.get(path) is some(made) and made.before is none { return true }

  stamp = if changes.get(path) is some(change) { change.stamp_before } else { @stamp(path) }
  @keeping_without(id, KeptRecord { path, stamp }) is some(:while_needed)
}

// Puts back what the edit `id` changed, or changes nothing if there's a conflict.
pub fn Settings.undo(edit self, id: EditId, changes: Changes, swaps: Swaps) {
  proved require is_from_a_tree(changes)
  claim if fails { identical(self, old self) }

  // It's refused just if there's a conflict, and the refusal names each one.
  claim succeeds == every path: Pointer { not (old self).is_conflict(id, changes, swaps, path) }
  claim if fails Conflicts(refusal) {
    every path: Pointer {
      refusal.paths.has(path) == (old self).is_conflict(id, changes, swaps, path)
    }
  }

  claim if succeeds { @is_undo_of(old self, id, changes) and @is_tidy() }

  claim @keeps_turns(old self)

  // A record counts as kept just if an undo kept it or brought it back.
  claim if succeeds {
    every path, _ in @nodes {
      @is_kept(path) == (old self).is_kept_after(id, changes, path)
    }
  }

  claim every record, _ in @kept {
    (old @kept).has(record)
      or ((old self).is_needed_by(changes, record.path) and record.stamp == @stamp(record.path))
      or (changes.get(record.path) is some(change)
        and change.before is none
        and change.stamp_before == record.stamp
        and (old self).holds_others(record.path, changes))
  }

  // A path that anyone has changed since no longer has this edit's stamp, and is left alone
  // unless it has a kept record, or had one that can come back.
  claim every path: Pointer {
    if (old self).stamp(path) != id {
      @stamp(path) == (old self).stamp(path)
        and (@node(path) == (old self).node(path)
          or (@node(path) is none and (old self).is_kept_after(id, changes, path))
          or (@node(path) is some(:record) and (old self).can_come_back(id, path)))
    }
  }

  conflicts = @conflicts(id, changes, swaps)
  if not conflicts.is_empty() {
    prove @is_conflict(id, changes, swaps, conflicts.keys()[0])
    fail Conflicts { paths: conflicts.keys() }
  }

  prove every path: Pointer { @can_be_made(id, changes, path) } by {
    needed_records_can_be_made(self, id, changes, path)
  }

  prove every path, _ in changes {
    if @lacks_holder(changes, path) { @is_needed_by(changes, pointers.parent(path)) }
  } by {
    a_missing_holder_is_needed(self, id, changes, path)
  }

  additions = @additions_to(changes)
  @bring_back(changes)
  for path, change in changes {
    invariant every other: Pointer {
      if changes.get(other) is some(done) and not _rest.has(other) {
        @stamps.get(other) == done.stamp_before
          and @nodes.get(other) == (old self).put_back(changes, other)
      } else {
        is_back = (old self).is_needed_by(changes, other)
        @nodes.get(other) == (if is_back { some(Node.record) } else { (old self).node(other) })
          and @stamps.get(other) == (old self).stamp(other)
      }
    }

    // A record that the edit made has to stay, if something else has since been put in it.
    if not additions.has(path) { put_or_remove(edit @nodes, path, change.before) }

    // With the earlier stamp back, the edit before this one can be undone in its turn.
    put_or_remove(edit @stamps, path, change.stamp_before)
  }

  @note_gone(changes)
  prove every path: Pointer { @node(path) == (old self).put_back(changes, path) }
  @note_undo(id, changes)
  prove every path: Pointer {
    @is_kept(path) == (old self).is_kept_after(id, changes, path)
  }

  @tidy()
  @forget_unneeded()
}
