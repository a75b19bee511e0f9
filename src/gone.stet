// An undo brings back a record that another undo removed, if it has something to put there. It
// mustn't if anyone has changed that path since its own edit, or a path above it.
part of setting_tree

// Edits that were saved without a turn can only be put in order within a session.
fn EditId.is_before(self, other: EditId) -> Bool {
  @turn < other.turn
    or (@turn == other.turn and @session == other.session and @number < other.number)
}

// Whether a change at `path` that came after the edit `id` still stands.
fn Settings.has_changed_since(self, id: EditId, path: Pointer) -> Bool {
  (@stamp(path) is some(stamp) and not stamp.is_before(id))
    or (@employee_changed.get(path) is some(turn) and turn >= id.turn)
}

fn Settings.has_gone_since(self, id: EditId, path: Pointer) -> Bool {
  @node(path) is none and @gone.get(path) is some(turn) and turn >= id.turn
}

pub spec fn Settings.can_come_back(self, id: EditId, path: Pointer) -> Bool {
  @has_gone_since(id, path) and @is_way_clear(id, path)
}

// Whether each record down to this one is there or can come back, with no change since the edit.
spec fn Settings.is_way_clear(self, id: EditId, record: Pointer) -> Bool {
  opaque
  every path: Pointer {
    if is_within(record, path) and not path.is_empty() {
      not @has_changed_since(id, path) and (@has_record(path) or @has_gone_since(id, path))
    }
  }
}

fn Settings.can_bring_back(self, id: EditId, record: Pointer) -> Bool {
  claim result == @is_way_clear(id, record)

  pointers.way_to(record).all(path => {
    not @has_changed_since(id, path) and (@has_record(path) or @has_gone_since(id, path))
  })
}

// Whether undoing an edit would put something at `path`, where no record is there to hold it.
fn Settings.lacks_holder(self, changes: Changes, path: Pointer) -> Bool {
  parent = copy pointers.parent(path)
  changes.get(path)?.before is not none and not changes.has(parent) and not @has_record(parent)
}

// Whether undoing an edit has to make a record at `path` again.
spec fn Settings.is_needed_by(self, changes: Changes, path: Pointer) -> Bool {
  opaque
  not path.is_empty()
    and @node(path) is none
    and any child, _ in changes { @lacks_holder(changes, child) and is_above(path, child) }
}

fn Settings.records_needed(self, changes: Changes) -> Set<Pointer> {
  claim every path: Pointer { result.has(path) == @is_needed_by(changes, path) }

  var holders = Set<Pointer>()
  for path, _ in changes {
    invariant has_all_above(holders)
    invariant every other: Pointer {
      holders.has(other) == any child, _ in changes {
        not _rest.has(child) and @lacks_holder(changes, child) and is_above(other, child)
      }
    }

    if @lacks_holder(changes, path) { add_holders(edit holders, path) }
  }

  holders.retain(path => not path.is_empty() and @node(path) is none)
  holders
}

spec fn is_above(holder: Pointer, path: Pointer) -> Bool {
  is_within(path, holder) and holder.size < path.size
}

spec fn has_all_above(paths: Set<Pointer>) -> Bool {
  every path in paths {
    every holder: Pointer {
      if is_above(holder, path) { paths.has(holder) }
    }
  }
}

// Adds each path that's above `path`. It stops at the first that's there, since the rest are too.
fn add_holders(edit holders: Set<Pointer>, path: Pointer) {
  proved require has_all_above(holders)
  claim every other: Pointer {
    holders.has(other) == ((old holders).has(other) or is_above(other, path))
  }

  for level in reverse 0..path.size {
    invariant every other: Pointer {
      holders.has(other)
        == ((old holders).has(other) or (is_above(other, path) and other.size >= level))
    }

    if holders.has(path[..level]) { return }
    _ = holders.add(copy path[..level])
  }
}

// Makes the missing records that the undo of an edit needs, as kept ones.
fn Settings.bring_back(edit self, changes: Changes) {
  proved require every path: Pointer {
    if @is_needed_by(changes, path) { @node(pointers.parent(path)) is not some(:value(_)) }
  }

  claim identical(@stamps, old @stamps)
  claim every path: Pointer {
    is_back = (old self).is_needed_by(changes, path)
    @node(path) == if is_back { some(Node.record) } else { (old self).node(path) }
  }

  claim every record: KeptRecord {
    is_back = (old self).is_needed_by(changes, record.path) and record.stamp == @stamp(record.path)
    @kept.get(record) == if is_back { some(Keeping.while_needed) } else { (old @kept).get(record) }
  }

  needed = @records_needed(changes)
  for path in needed {
    invariant every other: Pointer {
      is_back = needed.has(other) and not _rest.has(other)
      @nodes.get(other) == if is_back { some(Node.record) } else { (old self).node(other) }
    }

    invariant every record: KeptRecord {
      is_back = needed.has(record.path)
        and not _rest.has(record.path)
        and record.stamp == @stamps.get(record.path)
      @kept.get(record)
        == if is_back { some(Keeping.while_needed) } else { (old @kept).get(record) }
    }

    @nodes[path] = :record
    @kept[KeptRecord { path, stamp: @stamps.get(path) }] = :while_needed
  }
}

// Follows an undo, and notes which of the records that its edit made have gone.
fn Settings.note_gone(edit self, changes: Changes) {
  claim identical(self, Settings { ..old self, gone: @gone })

  for path, change in changes {
    if change.after is some(:record) and not @has_record(path) { @gone[path] = @turn }
  }
}

// Whether the turn when the employee changed `path` is `turn`, or else no undo could ask for it.
spec fn Settings.remembers(self, path: Pointer, turn: Int?) -> Bool {
  @employee_changed.get(path) == turn
    or (not @employee_changed.has(path) and every inner, _ in @stamps { not is_above(path, inner) })
}

spec fn Settings.keeps_turns(self, before: Settings) -> Bool {
  @turn == before.turn
    and every path: Pointer { @remembers(path, before.employee_changed.get(path)) }
}

spec fn Settings.notes_turn(self, before: Settings, changes: Changes, by: EditId?) -> Bool {
  opaque
  @turn == (by?.turn else before.turn) and every path: Pointer {
    is_changed = by is none and changes.has(path)
    @remembers(path, if is_changed { some(@turn) } else { before.employee_changed.get(path) })
  }
}

// Follows a write, so that a later undo can tell what came after its edit.
fn Settings.note_turn(edit self, changes: Changes, by: EditId?) {
  claim identical(@nodes, old @nodes)
    and identical(@stamps, old @stamps)
    and identical(@kept, old @kept)
  claim @notes_turn(old self, changes, by)

  if by is some(id) {
    @turn = id.turn
  } else {
    for path, _ in changes {
      invariant every other: Pointer {
        is_done = changes.has(other) and not _rest.has(other)
        @employee_changed.get(other)
          == if is_done { some(@turn) } else { (old @employee_changed).get(other) }
      }

      @employee_changed[path] = @turn
    }

    @forget_unneeded()
  }
}

// Only an undo that's below a path asks about it, and that needs a stamp there.
fn Settings.forget_unneeded(edit self) {
  claim identical(@nodes, old @nodes)
    and identical(@stamps, old @stamps)
    and identical(@kept, old @kept)
  claim @keeps_turns(old self)

  if @gone.is_empty() and @employee_changed.is_empty() { return }

  var holders = Set<Pointer>()
  for path, _ in @stamps {
    invariant has_all_above(holders)
    invariant every done, _ in @stamps {
      every holder: Pointer {
        _rest.has(done) or not is_above(holder, done) or holders.has(holder)
      }
    }

    add_holders(edit holders, path)
  }

  @gone.retain((path, _) => holders.has(path))
  @employee_changed.retain((path, _) => holders.has(path))
}
