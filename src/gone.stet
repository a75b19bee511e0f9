// An undo brings back a kept record that another undo emptied and removed, if it has something to
// put there. It mustn't if anyone has changed that path since its own edit, or a path above it.
part of setting_tree

// Edits that were saved without a turn can only be put in order within a session.
fn EditId.is_before(self, other: EditId) -> Bool {
  @turn < other.turn
    or (@turn == other.turn and @session == other.session and @number < other.number)
}

// Whether a change at `path` that came after the edit `id` still stands.
fn Settings.has_changed_since(self, id: EditId, path: Pointer) -> Bool {
  (@stamp(path) is some(stamp) and not stamp.is_before(id))
    or (@employee_changed.get(path) is some(turn) and turn >= id.turn)
}

fn Settings.has_gone_since(self, id: EditId, path: Pointer) -> Bool {
  @node(path) is none and @gone.get(path) is some(turn) and turn >= id.turn
}

pub spec fn Settings.can_come_back(self, id: EditId, path: Pointer) -> Bool {
  @has_gone_since(id, path) and @is_way_clear(id, path)
}

// Whether each record down to this one is there or can come back, with no change since the edit.
spec fn Settings.is_way_clear(self, id: EditId, record: Pointer) -> Bool {
  every path: Pointer {
    if is_within(record, path) and not path.is_empty() {
      not @has_changed_since(id, path) and (@has_record(path) or @has_gone_since(id, path))
    }
  }
}

fn Settings.can_bring_back(self, id: EditId, record: Pointer) -> Bool {
  claim result == @is_way_clear(id, record)

  pointers.way_to(record).all(path => {
    not @has_changed_since(id, path) and (@has_record(path) or @has_gone_since(id, path))
  })
}

// Whether undoing an edit would put something at `path`, where no record is there to hold it.
fn Settings.lacks_holder(self, changes: Changes, path: Pointer) -> Bool {
  parent = copy pointers.parent(path)
  changes.get(path)?.before is not none and not changes.has(parent) and not @has_record(parent)
}

// Whether undoing an edit has to make a record at `path` again.
spec fn Settings.is_needed_by(self, changes: Changes, path: Pointer) -> Bool {
  not path.is_empty() and @node(path) is none and any child, _ in changes {
    @lacks_holder(changes, child) and is_within(pointers.parent(child), path)
  }
}

// Makes the missing records that the undo of an edit needs, as kept ones.
fn Settings.bring_back(edit self, changes: Changes) {
  needed = changes.keys()
    .filter(path => @lacks_holder(changes, path))
    .flat_map(path => pointers.way_to(pointers.parent(path)))
    .filter(path => @node(path) is none)
  for path in needed {
    @nodes[path] = :record
    @kept[KeptRecord { path, stamp: @stamps.get(path) }] = :while_needed
  }
}

// Follows a write, so that a later undo can tell what came after its edit.
fn Settings.note_turn(edit self, changes: Changes, by: EditId?) {
  if by is some(id) {
    @turn = id.turn
  } else {
    for path, _ in changes { @employee_changed[path] = @turn }
    @forget_unneeded()
  }
}

// Only an undo that's below a path asks about it, and that needs a stamp there.
fn Settings.forget_unneeded(edit self) {
  if @gone.is_empty() and @employee_changed.is_empty() { return }

  var holders = Set<Pointer>()
  for path, _ in @stamps {
    if not holders.has(pointers.parent(path)) {
      holders.extend(pointers.way_to(pointers.parent(path)))
    }
  }

  @gone.retain((path, _) => holders.has(path))
  @employee_changed.retain((path, _) => holders.has(path))
}
