// An undo brings back a record that another undo removed, if it has something to put there. It
// mustn't if anyone has changed that path since its own edit, or a path above it.
part of setting_tree

fn Settings.has_gone_since(self, id: EditId, path: Pointer) -> Bool {
  @node(path) is none and @gone.get(path) is some(turn) and turn >= id.turn
}

pub spec fn Settings.can_come_back(self, id: EditId, path: Pointer) -> Bool {
  @has_gone_since(id, path) and @is_way_clear(id, path)
}

// Whether each record down to this one is there or can come back, with no change since the edit.
spec fn Settings.is_way_clear(self, id: EditId, record: Pointer) -> Bool {
  opaque
  every path: Pointer {
    if is_within(record, path) and not path.is_empty() {
      not @has_changed_since(id, path) and (@has_record(path) or @has_gone_since(id, path))
    }
  }
}

fn Settings.finds_way_clear(self, id: EditId, record: Pointer) -> Bool {
  claim result == @is_way_clear(id, record)

  pointers.way_to(record).all(path => {
    not @has_changed_since(id, path) and (@has_record(path) or @has_gone_since(id, path))
  })
}

// Whether undoing an edit would put something at `path`, where no record is there to hold it.
fn Settings.lacks_holder(self, changes: Changes, path: Pointer) -> Bool {
  parent = copy pointers.parent(path)
  changes.get(path)?.before is not none and not changes.has(parent) and not @has_record(parent)
}

// Whether undoing an edit has to make a record at `path` again.
spec fn Settings.is_needed_by(self, changes: Changes, path: Pointer) -> Bool {
  opaque
  not path.is_empty()
    and @node(path) is none
    and any child, _ in changes { @lacks_holder(changes, child) and is_above(path, child) }
}

fn Settings.records_needed(self, changes: Changes) -> Set<Pointer> {
  claim every path: Pointer { result.has(path) == @is_needed_by(changes, path) }

  var holders = Set<Pointer>()
  for path, _ in changes {
    invariant pointers.has_all_above(holders)
    invariant every other: Pointer {
      holders.has(other) == any child, _ in changes {
        not _rest.has(child) and @lacks_holder(changes, child) and is_above(other, child)
      }
    }

    if @lacks_holder(changes, path) { pointers.add_holders(edit holders, path) }
  }

  holders.retain(path => not path.is_empty() and @node(path) is none)
  holders
}

// Makes the missing records that the undo of an edit needs, as kept ones.
fn Settings.bring_back(edit self, changes: Changes) {
  proved require every path: Pointer {
    if @is_needed_by(changes, path) { @node(pointers.parent(path)) is not some(:value(_)) }
  }

  claim identical(@stamps, old @stamps)
  claim every path: Pointer {
    is_back = (old self).is_needed_by(changes, path)
    @node(path) == if is_back { some(Node.record) } else { (old self).node(path) }
  }

  claim every record: KeptRecord {
    is_back = (old self).is_needed_by(changes, record.path) and record.stamp == @stamp(record.path)
    @kept.get(record) == if is_back { some(Keeping.while_needed) } else { (old @kept).get(record) }
  }

  needed = @records_needed(changes)
  for path in needed {
    invariant every other: Pointer {
      is_back = needed.has(other) and not _rest.has(other)
      @nodes.get(other) == if is_back { some(Node.record) } else { (old self).node(other) }
    }

    invariant every record: KeptRecord {
      is_back = needed.has(record.path)
        and not _rest.has(record.path)
        and record.stamp == @stamps.get(record.path)
      @kept.get(record)
        == if is_back { some(Keeping.while_needed) } else { (old @kept).get(record) }
    }

    @nodes[path] = :record
    @kept[KeptRecord { path, stamp: @stamps.get(path) }] = :while_needed
  }
}

// Follows an undo, and notes which of the records that its edit made have gone.
fn Settings.note_gone(edit self, changes: Changes) {
  claim identical(self, Settings { ..old self, gone: @gone })

  for path, change in changes {
    if change.after is some(:record) and not @has_record(path) { @gone[path] = @turn }
  }
}
