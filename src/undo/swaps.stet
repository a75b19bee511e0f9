// Where a value and a record have changed places, an undo that erases nothing could still strand a
// later edit, by leaving it no way to be undone. This finds those edits.
part of setting_tree

// For some paths, the latest edit that stands and that removed or replaced a value there. A stamp
// only has the last edit at its path, so these are traced through the receipts.
type Swaps = Map<Pointer, EditId?>

// Adds to `swaps` what undoing the edit `id` has to know. `change_by` looks up what an edit did at
// a path. Edits can share one Swaps, for as long as the settings stay the same.
fn Settings.trace_swaps(
  self,
  edit swaps: Swaps,
  id: EditId,
  changes: Changes,
  change_by: fn(EditId, Pointer) -> Change,
) {
  for holder in holders_refilled(changes) {
    if not @is_edited_after(id, holder) or swaps.has(holder) { continue }

    var stamp = @stamp(holder)
    while stamp is some(editor) {
      change = change_by(editor, holder)
      if change.before is some(:value(_)) { break }
      stamp = change.stamp_before
    }

    swaps[holder] = stamp
  }
}

// Whether undoing an edit would put a value where a record is, or could come back.
fn Settings.displaces_record(self, id: EditId, changes: Changes, path: Pointer) -> Bool {
  changes.get(path)?.before is some(:value(_)) and (@has_record(path) or @has_gone_since(id, path))
}

// Whether undoing an edit would put something back below `holder`.
spec fn refills(changes: Changes, holder: Pointer) -> Bool {
  any path, change in changes { change.before is not none and is_above(holder, path) }
}

fn holders_refilled(changes: Changes) -> Set<Pointer> {
  claim every holder: Pointer { result.has(holder) == refills(changes, holder) }

  var holders = Set<Pointer>()
  for path, change in changes {
    invariant pointers.has_all_above(holders)
    invariant every holder: Pointer {
      holders.has(holder) == any done, made in changes {
        not _rest.has(done) and made.before is not none and is_above(holder, done)
      }
    }

    if change.before is not none { pointers.add_holders(edit holders, path) }
  }

  holders
}

// Whether undoing the edit `id` would strand a later one at `found`. That's if it would put a value
// above that path, or put something below it when a later edit's undo has a value to put there.
spec fn Settings.strands(self, id: EditId, changes: Changes, swaps: Swaps, found: Pointer) -> Bool {
  opaque
  @is_edited_after(id, found)
    and (@is_below_displaced(id, changes, found)
      or (refills(changes, found) and swaps.get(found) is some(some(swap)) and id.is_before(swap)))
}

spec fn Settings.is_below_displaced(self, id: EditId, changes: Changes, found: Pointer) -> Bool {
  any path, _ in changes {
    @displaces_record(id, changes, path) and is_within(found, path)
  }
}

fn Settings.stranded(self, id: EditId, changes: Changes, swaps: Swaps) -> Set<Pointer> {
  claim every path: Pointer { result.has(path) == @strands(id, changes, swaps, path) }

  var found = @edited_below_displaced(id, changes)
  var holders = holders_refilled(changes)
  holders.retain(
    path => @is_edited_after(id, path) and swaps[path] is some(swap) and id.is_before(swap)
  )
  found.add_all(holders)
  found
}

fn Settings.edited_below_displaced(self, id: EditId, changes: Changes) -> Set<Pointer> {
  claim every path: Pointer {
    result.has(path) == (@is_edited_after(id, path) and @is_below_displaced(id, changes, path))
  }

  var found = Set<Pointer>()
  records = Set.of(changes.keys().filter(path => @displaces_record(id, changes, path)))
  if records.is_empty() { return found }

  levels = Set.of(records.keys().map(path => path.size))
  prove every record in records { levels.has(record.size) }
  for path, stamp in @stamps {
    invariant every other: Pointer {
      found.has(other)
        == (not _rest.has(other)
          and @is_edited_after(id, other)
          and @is_below_displaced(id, changes, other))
    }

    if id.is_before(stamp) and pointers.is_within_any(path, records, levels) { _ = found.add(path) }
  }

  found
}
