// Undoing one of a technician's edits, whatever has happened since.
part of setting_tree

// The paths whose later changes an undo would erase.
pub data Conflicts { paths: List<Pointer> }

// Returns the paths of the later changes that stop the edit `id` from being undone.
pub fn Settings.conflicts(self, id: EditId, changes: Changes) -> Set<Pointer> {
  additions = @additions_to(changes)
  var found = Set<Pointer>()
  for path, change in changes {
    parent = copy pointers.parent(path)
    if @stamp(path) != id {
      _ = found.add(path)
    } else if change.before is not none and not changes.has(parent) and not @has_record(parent) {
      _ = found.add(parent)  // The record that it would go back into has gone.
    } else if change.before is some(:value(_)) and additions.get(path) is some(added) {
      found.extend(added)  // The value would replace the record that these are in.
    }
  }

  found
}

// Puts back what the edit `id` changed, or changes nothing if there's a conflict.
pub fn Settings.undo(edit self, id: EditId, changes: Changes) {
  conflicts = @conflicts(id, changes)
  if not conflicts.is_empty() { fail Conflicts { paths: conflicts.keys() } }

  additions = @additions_to(changes)
  for path, change in changes {
    // A record that the edit made has to stay, if something else has since been put in it.
    node = if additions.has(path) { @node(path) } else { change.before }

    // With the earlier stamp back, the edit before this one can be undone in its turn.
    @set(path, node, change.stamp_before)
  }
}

// For each record at a path that an edit changed, returns what's in it that isn't the edit's.
fn Settings.additions_to(self, changes: Changes) -> Map<Pointer, List<Pointer>> {
  // Most edits only change values, and so leave no level to look at.
  levels = Set.of(changes.keys().filter(path => @has_record(path)).map(path => path.size))
  var additions = Map<Pointer, List<Pointer>>()
  for path, _ in @nodes {
    if changes.has(path) { continue }
    for level in 0..path.size {
      if not levels.has(level) { continue }
      holder = copy path[..level]
      if changes.has(holder) { additions.get_or_insert(holder, []).push(path) }
    }
  }

  additions
}
