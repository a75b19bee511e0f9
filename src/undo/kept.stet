// An undo keeps a record that its edit made, if something else is in it. This remembers those
// records, so that the undo that empties one can remove it.
part of setting_tree

// A record's path, and the stamp that the path had once the record was kept. While a later edit has
// its own stamp there, what's at the path is that edit's, and undoing it brings this record back.
data KeptRecord { path: Pointer, stamp: EditId? }

// A record that an edit has emptied is left as that edit left it, until the edit is undone.
type Keeping = while_needed | emptied_by(EditId)

spec fn Settings.keeping(self, path: Pointer) -> Keeping? {
  @kept.get(KeptRecord { path, stamp: @stamp(path) })
}

// Whether the record at `path` is there only for the sake of what it holds.
pub spec fn Settings.is_kept(self, path: Pointer) -> Bool {
  @node(path) is some(:record) and @keeping(path) is some(:while_needed)
}

spec fn Settings.holds_anything(self, record: Pointer) -> Bool {
  any path, _ in @nodes { pointers.parent(path) == record }
}

// Whether no such record is empty. Every write and undo leaves that true.
pub spec fn Settings.is_tidy(self) -> Bool {
  every path: Pointer { not @is_kept(path) or @holds_anything(path) }
}

// Returns those of the `paths` that have an empty record.
fn Settings.empty_records(self, paths: [Pointer]) -> Set<Pointer> {
  claim every path: Pointer {
    result.has(path)
      == (paths.has(path) and @node(path) is some(:record) and not @holds_anything(path))
  }

  var found = Set.of(paths.filter(path => @node(path) is some(:record)))
  if found.is_empty() { return found }

  for path, _ in @nodes {
    invariant every record: Pointer {
      found.has(record)
        == (paths.has(record)
          and @node(record) is some(:record)
          and every done, _ in @nodes { _rest.has(done) or pointers.parent(done) != record })
    }

    _ = found.swap_remove(copy pointers.parent(path))
  }

  found
}

fn Settings.empty_kept_records(self) -> Set<Pointer> {
  claim every path: Pointer {
    result.has(path) == (@is_kept(path) and not @holds_anything(path))
  }

  current = @kept.filter((it, keeping) => keeping is :while_needed and it.stamp == @stamp(it.path))
  @empty_records(current.keys().map(it => it.path))
}

spec fn Settings.keeping_after_write(
  self,
  changes: Changes,
  by: EditId?,
  record: KeptRecord,
) -> Keeping? {
  path = record.path
  is_empty = @node(path) is some(:record) and not @holds_anything(path)
  if by is some(id) {
    if is_empty and record.stamp == @stamp(path) and @is_kept(path) { return :emptied_by(id) }
  } else if changes.has(path)
      or (is_empty and any child, _ in changes { pointers.parent(child) == path }) {
    return none
  }

  @kept.get(record)
}

// No write makes a record a kept one, and one that the employee changes or empties is their own.
spec fn Settings.notes_kept(self, before: Settings, changes: Changes, by: EditId?) -> Bool {
  opaque
  (not before.is_tidy() or @is_tidy()) and every record, keeping in @kept {
    is_as_it_was = before.kept.get(record) == keeping
    if by is some(id) {
      is_as_it_was
        or (keeping == :emptied_by(id) and before.kept.get(record) is some(:while_needed))
    } else {
      is_as_it_was
        and not changes.has(record.path)
        and (@node(record.path) is not some(:record)
          or @holds_anything(record.path)
          or not before.holds_anything(record.path))
    }
  }
}

// Follows a write. What the employee changes or empties is their own from then on.
fn Settings.note_write(edit self, changes: Changes, by: EditId?) {
  claim identical(@nodes, old @nodes) and identical(@stamps, old @stamps)
  claim every record: KeptRecord {
    @kept.get(record) == (old self).keeping_after_write(changes, by, record)
  }

  if @kept.is_empty() { return }

  if by is some(id) {
    emptied = @empty_kept_records()
    for path in emptied {
      invariant every record: KeptRecord {
        @kept.get(record)
          == if emptied.has(record.path)
              and not _rest.has(record.path)
              and record.stamp == @stamp(record.path) {
                some(Keeping.emptied_by(id))
              } else {
                (old @kept).get(record)
              }
      }

      @kept[KeptRecord { path, stamp: @stamp(path) }] = :emptied_by(id)
    }
  } else {
    emptied = @empty_records(changes.keys().map(path => copy pointers.parent(path)))
    @kept.retain((it, _) => not changes.has(it.path) and not emptied.has(it.path))
  }
}

spec fn Settings.was_just_kept(self, changes: Changes, record: KeptRecord) -> Bool {
  changes.get(record.path) is some(change)
    and change.before is none
    and change.stamp_before == record.stamp
    and @node(record.path) is not none
}

// How a record that was already kept stands, once the edit `id` is undone.
spec fn Settings.keeping_without(self, id: EditId, record: KeptRecord) -> Keeping? {
  if record.stamp == id { return none }
  if @kept.get(record) == some(Keeping.emptied_by(id)) { :while_needed } else { @kept.get(record) }
}

// Follows the undo of the edit `id`, once its paths have been put back.
fn Settings.note_undo(edit self, id: EditId, changes: Changes) {
  claim identical(@nodes, old @nodes) and identical(@stamps, old @stamps)
  claim every record: KeptRecord {
    @kept.get(record)
      == if @was_just_kept(changes, record) {
        some(Keeping.while_needed)
      } else {
        (old self).keeping_without(id, record)
      }
  }

  @kept.retain((it, _) => it.stamp != id)
  for record in @kept.filter((_, keeping) => keeping == :emptied_by(id)).keys() {
    @kept[record] = :while_needed
  }

  for path, change in changes {
    invariant every record: KeptRecord {
      @kept.get(record)
        == if @was_just_kept(changes, record) and not _rest.has(record.path) {
          some(Keeping.while_needed)
        } else {
          (old self).keeping_without(id, record)
        }
    }

    if change.before is none and @node(path) is not none {
      @kept[KeptRecord { path, stamp: change.stamp_before }] = :while_needed
    }
  }
}

// Nothing differs, but that some kept records are gone.
spec fn Settings.is_tidied_from(self, before: Settings) -> Bool {
  identical(@stamps, before.stamps)
    and every path: Pointer {
      if @node(path) == before.node(path) {
        @keeping(path) == before.keeping(path)
      } else {
        @node(path) is none and before.is_kept(path)
      }
    }
    and every record, _ in @kept { before.kept.has(record) }
}

// Removes the kept records that are empty, and then those that this empties.
fn Settings.tidy(edit self) {
  claim @is_tidy() and @is_tidied_from(old self)

  loop {
    invariant is_tree(@nodes) and @is_tidied_from(old self)

    emptied = @empty_kept_records()
    if emptied.is_empty() { return }

    @remove_kept(emptied)
  }
}

fn Settings.remove_kept(edit self, emptied: Set<Pointer>) {
  proved require every path, _ in @nodes { not emptied.has(pointers.parent(path)) }
  claim identical(@stamps, old @stamps)
  claim every path: Pointer {
    @node(path) == if emptied.has(path) { none } else { (old self).node(path) }
  }

  claim every record: KeptRecord {
    is_removed = emptied.has(record.path) and record.stamp == @stamp(record.path)
    @kept.get(record) == if is_removed { none } else { (old @kept).get(record) }
  }

  for path in emptied {
    invariant every other: Pointer {
      @nodes.get(other)
        == if emptied.has(other) and not _rest.has(other) { none } else { (old self).node(other) }
    }

    invariant every record: KeptRecord {
      is_removed = emptied.has(record.path)
        and not _rest.has(record.path)
        and record.stamp == @stamps.get(record.path)
      @kept.get(record) == if is_removed { none } else { (old @kept).get(record) }
    }

    _ = @nodes.swap_remove(path)
    @gone[path] = @turn
    _ = @kept.swap_remove(KeptRecord { path, stamp: @stamps.get(path) })
  }
}
