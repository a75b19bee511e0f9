// What holds of undo over several calls. Nothing runs these functions: each is proved to return
// true for every input.
part of setting_tree

pub data Write { grant: Grant, top: Pointer, wanted: Document, by: EditId? }

// An undo has `changes` only for an edit from before the run. The run remembers those of its own.
pub type Step = write(Write) | undo(id: EditId, changes: Changes)

// Once `later` has changed a path, no undo of an earlier edit touches that path, whatever writes
// and undos come between. Only undoing `later` itself lifts that.
pub fn no_undo_erases_a_later_change(
  edit settings: Settings,
  later: Write,
  path: Pointer,
  steps: [Step],
) -> Bool fails nothing {
  proved require every step in steps { step is not :undo(_, changes) or is_from_a_tree(changes) }
  claim result

  changed = settings.replace(later.grant, later.top, later.wanted, later.by) catch _ { return true }
  if not changed.has(path) { return true }

  var newer = Map<EditId, Changes>()
  for step in steps {
    invariant is_recent(settings.stamp(path), later, newer)
    invariant every _, changes in newer {
      is_from_a_tree(changes)
        and (changes.get(path) is not some(change) or is_recent(change.stamp_before, later, newer))
    }

    match step {
      :write(write) => {
        changes = settings.replace(write.grant, write.top, write.wanted, write.by) catch _ {
          continue
        }

        if write.by is some(id) { newer[id] = changes }
      }
      :undo(id, changes) => if newer.get(id) is some(own) {
        settings.undo(id, own) catch _ {}
      } else if id != later.by {
        before = settings.node(path)
        settings.undo(id, changes) catch _ {}
        if settings.node(path) != before { return false }
      }
    }
  }

  true
}

// Whether a stamp is the employee's, or is that of `later` or of an edit after it.
spec fn is_recent(stamp: EditId?, later: Write, newer: Map<EditId, Changes>) -> Bool {
  stamp is not some(id) or id == later.by or newer.has(id)
}

// If nothing has happened since an edit, its undo is accepted, and leaves no trace of it.
pub fn the_latest_edit_can_be_undone(before: Settings, write: Write, id: EditId) -> ProofOnly<Bool>
    fails nothing {
  claim result

  var settings = copy before
  changes = settings.replace(write.grant, write.top, write.wanted, id) catch _ {
    return proof_only(true)
  }

  prove every path, _ in before.nodes {
    every holder: Pointer {
      if is_within(path, holder) and holder != path { is_record_in(before.nodes, holder) }
    }
  } by {
    only_records_hold(before.nodes, path, holder)
  }

  prove every holder, _ in changes { not settings.holds_others(holder, changes) }
  prove every path: Pointer { not settings.is_conflict(id, changes, path) }

  settings.undo(id, changes) catch _ { return proof_only(false) }
  proof_only(
    every path: Pointer {
      settings.node(path) == before.node(path) and settings.stamp(path) == before.stamp(path)
    }
  )
}

proof fn only_records_hold(nodes: Nodes, path: Pointer, holder: Pointer) {
  require is_tree(nodes), nodes.has(path), is_within(path, holder), holder != path
  claim is_record_in(nodes, holder)
  decreases path.size

  if holder != pointers.parent(path) { only_records_hold(nodes, pointers.parent(path), holder) }
}
