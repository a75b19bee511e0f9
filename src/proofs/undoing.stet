// What holds of undo over several calls. Nothing runs these functions: each is proved to return
// true for every input.
part of setting_tree

pub data Write { scope: Scope, top: Pointer, wanted: Document, by: EditId? }

// An undo has `changes` only for an edit from before the run. The run remembers those of its own.
pub type Step = write(Write) | undo(id: EditId, changes: Changes)

// Once `later` has changed a path, no undo of an earlier edit touches that path, whatever writes
// and undos come between. Only undoing `later` itself lifts that. The exception is a record that a
// still later edit made there and its undo kept, which may go, and is never what `later` put there.
pub fn no_undo_erases_a_later_change(
  edit settings: Settings,
  later: Write,
  path: Pointer,
  steps: [Step],
) -> Bool fails nothing {
  proved require every step in steps { step is not :undo(_, changes) or is_from_a_tree(changes) }
  proved require every record, _ in settings.kept {
    record.stamp is none or not is_in_run(record.stamp, later, steps)  // Each edit has a new id.
  }

  claim result

  changed = settings.replace(later.scope, later.top, later.wanted, later.by) catch _ { return true }
  if not changed.has(path) { return true }

  var newer = Map<EditId, Changes>(), was_kept = false
  var is_put = settings.node(path) is not none  // Whether `later`'s stamp stands for a node there.
  spec var is_cleared = later.by is none        // Whether the employee has changed the path.
  for step in steps {
    invariant is_recent(settings.stamp(path), later, newer, is_cleared)
    invariant if is_put and settings.stamp(path) == later.by { settings.node(path) is not none }
    invariant every id, changes in newer {
      is_from_a_tree(changes)
        and is_in_run(id, later, steps)
        and (changes.get(path) is not some(change)
          or (is_recent(change.stamp_before, later, newer, is_cleared)
            and not (is_put and change.stamp_before == later.by and change.before is none)))
    }

    invariant every record, _ in settings.kept {
      record.path != path
        or (if record.stamp is none {
          not is_cleared
        } else {
          not is_in_run(record.stamp, later, steps)
        })
        or (was_kept and not (is_put and record.stamp == later.by))
    }

    match step {
      :write(write) => {
        changes = settings.replace(write.scope, write.top, write.wanted, write.by) catch _ {
          continue
        }

        if write.by is some(id) { newer[id] = changes }
        if changes.has(path) and write.by == later.by { is_put = false }
        spec is_cleared = is_cleared or (changes.has(path) and write.by is none)
      }
      :undo(id, changes) => if newer.get(id) is some(own) {
        settings.undo(id, own) catch _ { continue }
        if own.get(path) is some(change) and change.before is none { was_kept = true }
      } else if id != later.by {
        before = settings.node(path)
        may_go =
          was_kept and before is some(:record) and not (is_put and settings.stamp(path) == later.by)
        settings.undo(id, changes) catch _ {}
        if settings.node(path) != before and not (may_go and settings.node(path) is none) {
          return false
        }
      }
    }
  }

  true
}

spec fn is_in_run(stamp: EditId?, later: Write, steps: [Step]) -> Bool {
  stamp == later.by or any step in steps { step is :write(write) and write.by == stamp }
}

// Whether a stamp is the employee's, or is that of `later` or of an edit after it.
spec fn is_recent(
  stamp: EditId?,
  later: Write,
  newer: Map<EditId, Changes>,
  is_cleared: Bool,
) -> Bool {
  if stamp is some(id) { id == later.by or newer.has(id) } else { is_cleared }
}

// If nothing has happened since an edit, its undo is accepted, and leaves no trace of it.
pub fn the_latest_edit_can_be_undone(before: Settings, write: Write, id: EditId) -> ProofOnly<Bool>
    fails nothing {
  proved require before.is_tidy()
  proved require every _, keeping in before.kept { keeping != :emptied_by(id) }  // The id is new.
  claim result

  var settings = copy before
  changes = settings.replace(write.scope, write.top, write.wanted, id) catch _ {
    return proof_only(true)
  }

  prove every path, _ in before.nodes {
    every holder: Pointer {
      if is_within(path, holder) and holder != path { is_record_in(before.nodes, holder) }
    }
  } by {
    only_records_hold(before.nodes, path, holder)
  }

  prove every holder, _ in changes { not settings.holds_others(holder, changes) }
  prove every path: Pointer { not settings.is_conflict(id, changes, path) }

  prove every path: Pointer { settings.put_back(changes, path) == before.node(path) }
  prove every path: Pointer {
    if settings.is_kept_after(id, changes, path) { before.is_kept(path) }
  }

  settings.undo(id, changes) catch _ { return proof_only(false) }
  prove every path: Pointer {
    settings.node(path) == before.node(path)
      or (settings.node(path) is none and before.is_kept(path))
  }

  prove every path, _ in before.nodes { settings.nodes.has(path) } by {
    nothing_to_tidy(before, settings, path, SpecMap.of(before.nodes))
  }

  proof_only(
    every path: Pointer {
      settings.node(path) == before.node(path) and settings.stamp(path) == before.stamp(path)
    }
  )
}

// A kept record could only go after what it holds, and so on down. `left` has what's that deep.
proof fn nothing_to_tidy(
  before: Settings,
  after: Settings,
  path: Pointer,
  left: SpecMap<Pointer, Node>,
) {
  require before.is_tidy(), before.nodes.has(path)
  require every other, _ in before.nodes { after.nodes.has(other) or before.is_kept(other) }
  require every other, _ in before.nodes { other.size < path.size or left.has(other) }
  claim after.nodes.has(path)
  decreases left.size()

  if before.nodes.keys().first_where(it => pointers.parent(it) == path) is some(child) {
    nothing_to_tidy(before, after, child, left.without(path))
  }
}

proof fn only_records_hold(nodes: Nodes, path: Pointer, holder: Pointer) {
  require is_tree(nodes), nodes.has(path), is_within(path, holder), holder != path
  claim is_record_in(nodes, holder)
  decreases path.size

  if holder != pointers.parent(path) { only_records_hold(nodes, pointers.parent(path), holder) }
}
