// The later changes that stop an undo. An obstacle is one that the undo would erase, or a missing
// record that it can't bring back. If there's none, a conflict is an edit that it would strand.
part of setting_tree

// Finds the conflicts of several edits, as for a page of a receipt, and traces each path only once.
// It borrows the settings, so what it has traced can't go out of date.
pub type ConflictFinder { pub readonly settings: read Settings, swaps: Swaps = Map() }

pub fn ConflictFinder.new(settings: Settings) -> ConflictFinder { ConflictFinder { settings } }

// Returns the conflicts that undoing the edit `id` would meet. `change_by` is as in
// `Settings.undo`.
pub fn ConflictFinder.find(
  edit self,
  id: EditId,
  changes: Changes,
  change_by: fn(EditId, Pointer) -> Change,
) -> Set<Pointer> {
  @settings.trace_swaps(edit @swaps, id, changes, change_by)
  @settings.conflicts(id, changes, @swaps)
}

// Whether `found` is a reason not to put back what the edit `id` changed at `path`.
spec fn Settings.blocks(self, id: EditId, changes: Changes, path: Pointer, found: Pointer) -> Bool {
  change = changes.get(path) else return false
  if @stamp(path) != id { return found == path }

  parent = pointers.parent(path)
  if @lacks_holder(changes, path) and not @is_way_clear(id, parent) { return found == parent }

  change.before is some(:value(_)) and @is_addition(changes, path, found)
}

spec fn Settings.is_obstacle(self, id: EditId, changes: Changes, found: Pointer) -> Bool {
  any path, _ in changes { @blocks(id, changes, path, found) }
}

// What an undo would strand only matters once nothing else is in its way.
spec fn Settings.is_conflict(
  self,
  id: EditId,
  changes: Changes,
  swaps: Swaps,
  found: Pointer,
) -> Bool {
  @is_obstacle(id, changes, found)
    or (@strands(id, changes, swaps, found)
      and every path: Pointer { not @is_obstacle(id, changes, path) })
}

// Returns the paths of the later changes that stop the edit `id` from being undone. `swaps` has to
// have been traced for it.
fn Settings.conflicts(self, id: EditId, changes: Changes, swaps: Swaps) -> Set<Pointer> {
  claim every path: Pointer { result.has(path) == @is_conflict(id, changes, swaps, path) }
  claim if result.is_empty() { @can_put_back(id, changes) }

  obstacles = @obstacles(id, changes)
  if obstacles.is_empty() { @stranded(id, changes, swaps) } else { obstacles }
}

// What `undo` needs, when there's no obstacle.
spec fn Settings.can_put_back(self, id: EditId, changes: Changes) -> Bool {
  every path, change in changes {
    @stamp(path) == id
      and (not @lacks_holder(changes, path) or @is_way_clear(id, pointers.parent(path)))
      and not (change.before is some(:value(_)) and @holds_others(path, changes))
  }
}

fn Settings.obstacles(self, id: EditId, changes: Changes) -> Set<Pointer> {
  claim every path: Pointer { result.has(path) == @is_obstacle(id, changes, path) }
  claim if result.is_empty() { @can_put_back(id, changes) }

  additions = @additions_to(changes)
  var found = Set<Pointer>()
  for path, change in changes {
    invariant every other: Pointer {
      found.has(other)
        == any done, _ in changes { not _rest.has(done) and @blocks(id, changes, done, other) }
    }

    parent = copy pointers.parent(path)
    if @stamp(path) != id {
      _ = found.add(path)
    } else if @lacks_holder(changes, path) and not @finds_way_clear(id, parent) {
      _ = found.add(parent)  // The record that it would go back into has gone for good.
    } else if change.before is some(:value(_)) and additions.get(path) is some(added) {
      found.extend(added)  // The value would replace the record that these are in.
    }
  }

  found
}

// Whether `holder` is a record, and `path` is something in it that isn't among an edit's changes.
spec fn Settings.is_addition(self, changes: Changes, holder: Pointer, path: Pointer) -> Bool {
  is_record_in(@nodes, holder)
    and @nodes.has(path)
    and not changes.has(path)
    and is_within(path, holder)
}

pub spec fn Settings.holds_others(self, holder: Pointer, changes: Changes) -> Bool {
  any path, _ in @nodes { @is_addition(changes, holder, path) }
}

// For each record at a path that an edit changed, returns what's in it that isn't the edit's.
fn Settings.additions_to(self, changes: Changes) -> Map<Pointer, List<Pointer>> {
  claim every holder, _ in changes { result.has(holder) == @holds_others(holder, changes) }
  claim every holder, _ in changes {
    every path: Pointer {
      lists(result, holder, path) == @is_addition(changes, holder, path)
    }
  }

  records = Set.of(changes.keys().filter(path => @has_record(path)))
  levels = Set.of(records.keys().map(path => path.size))
  prove every record in records { levels.has(record.size) }
  var additions = Map<Pointer, List<Pointer>>()
  for path, _ in @nodes {
    invariant every holder, _ in additions { @holds_others(holder, changes) }
    invariant every holder, _ in changes {
      every other: Pointer {
        lists(additions, holder, other)
          == (@is_addition(changes, holder, other) and not _rest.has(other))
      }
    }

    if changes.has(path) { continue }
    spec earlier = additions
    holders = pointers.records_above(path, records, levels)
    for at, holder in holders {
      invariant every key: Pointer {
        additions.has(key) == (earlier.has(key) or holders[..at].has(key))
      }

      invariant every key: Pointer {
        every other: Pointer {
          lists(additions, key, other)
            == (lists(earlier, key, other) or (other == path and holders[..at].has(key)))
        }
      }

      additions.get_or_insert(holder, []).push(path)
    }
  }

  additions
}

spec fn lists(additions: Map<Pointer, List<Pointer>>, holder: Pointer, path: Pointer) -> Bool {
  additions.get(holder) is some(added) and added.has(path)
}
