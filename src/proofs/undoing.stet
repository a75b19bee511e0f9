// What holds of undo over several calls. Nothing runs these functions: each is proved to return
// true for every input.
part of setting_tree

// All else that an undo is given. The proofs hold whatever it is.
pub data UndoContext { move: Move?, secrets: Secrets, receipts: Map<EditId, Changes> }

fn Settings.undo_in(edit self, context: UndoContext, id: EditId, changes: Changes) {
  proved require is_from_a_tree(changes)

  made = Edit { id, changes, move: context.move }
  @undo(made, context.secrets, (by, path) => copy context.receipts[by][path])
}

// An undo has `changes` only for an edit from before the run. The run remembers those of its own.
pub type Step = write(Act) | undo(id: EditId, changes: Changes, context: UndoContext)

// Once `later` has changed a path, no undo of an earlier edit touches that path, whatever writes
// and undos come between. Only undoing `later` itself lifts that. The exception is a record that a
// still later edit made there and its undo kept, which may go, and is never what `later` put there.
pub fn no_undo_erases_a_later_change(
  edit settings: Settings,
  later: Act,
  path: Pointer,
  steps: [Step],
) -> Bool fails nothing {
  proved require every step in steps { step is not :undo(_, changes, _) or is_from_a_tree(changes) }
  proved require every record, _ in settings.kept {
    record.stamp is none or not is_in_run(record.stamp, later, steps)  // Each edit has a new id.
  }

  claim result

  changed = settings.act(later) catch _ { return true }
  if not changed.has(path) { return true }

  var newer = Map<EditId, Changes>(), was_kept = false
  var is_put = settings.node(path) is not none  // Whether `later`'s stamp stands for a node there.
  spec var is_cleared = later.by is none        // Whether the employee has changed the path.
  for step in steps {
    invariant is_recent(settings.stamp(path), later, newer, is_cleared)
    invariant if is_put and settings.stamp(path) == later.by { settings.node(path) is not none }
    invariant every id, changes in newer {
      is_from_a_tree(changes)
        and is_in_run(id, later, steps)
        and (changes.get(path) is not some(change)
          or (is_recent(change.stamp_before, later, newer, is_cleared)
            and not (is_put and change.stamp_before == later.by and change.before is none)))
    }

    invariant every record, _ in settings.kept {
      record.path != path
        or (if record.stamp is none {
          not is_cleared
        } else {
          not is_in_run(record.stamp, later, steps)
        })
        or (was_kept and not (is_put and record.stamp == later.by))
    }

    match step {
      :write(write) => {
        changes = settings.act(write) catch _ { continue }

        if write.by is some(id) { newer[id] = changes }
        if changes.has(path) and write.by == later.by { is_put = false }
        spec is_cleared = is_cleared or (changes.has(path) and write.by is none)
      }
      :undo(id, changes, context) => if newer.get(id) is some(own) {
        comes_back = settings.records_needed(own).has(path)
        spec was = settings
        settings.undo_in(context, id, own) catch _ { continue }
        proof undone_at(was, settings, id, own, path)
        if comes_back { was_kept = true }
        if own.get(path) is some(change) and change.before is none { was_kept = true }
      } else if id != later.by {
        // `no_undo_brings_a_record_back_over_a_later_change` shows that such an undo is refused.
        if settings.records_needed(changes).has(path) { continue }

        before = settings.node(path)
        may_go =
          was_kept and before is some(:record) and not (is_put and settings.stamp(path) == later.by)
        spec was = settings
        settings.undo_in(context, id, changes) catch _ { continue }
        proof undone_at(was, settings, id, changes, path)
        if settings.node(path) != before and not (may_go and settings.node(path) is none) {
          return false
        }
      }
    }
  }

  true
}

// What an undo does at one path.
proof fn undone_at(before: Settings, after: Settings, id: EditId, changes: Changes, path: Pointer) {
  require after.is_undo_of(before, id, changes), is_from_a_tree(changes)
  claim if changes.get(path) is some(change) {
    before.stamp(path) == id
      and after.stamp(path) == change.stamp_before
      and not before.is_needed_by(changes, path)
      and (after.node(path) is not none
        or change.before is none
        or before.kept.has(KeptRecord { path, stamp: change.stamp_before }))
  } else {
    after.stamp(path) == before.stamp(path)
      and if before.is_needed_by(changes, path) {
        before.node(path) is none
      } else {
        after.node(path) == before.node(path)
          or (after.node(path) is none
            and before.node(path) is some(:record)
            and before.kept.has(KeptRecord { path, stamp: before.stamp(path) }))
      }
  }
}

spec fn is_in_run(stamp: EditId?, later: Act, steps: [Step]) -> Bool {
  stamp == later.by or any step in steps { step is :write(write) and write.by == stamp }
}

// Whether a stamp is the employee's, or is that of `later` or of an edit after it.
spec fn is_recent(
  stamp: EditId?,
  later: Act,
  newer: Map<EditId, Changes>,
  is_cleared: Bool,
) -> Bool {
  if stamp is some(id) { id == later.by or newer.has(id) } else { is_cleared }
}

// If nothing has happened since an edit, its undo leaves no trace of it, and is accepted unless it
// would reveal a secret.
pub fn the_latest_edit_can_be_undone(
  before: Settings,
  write: Act,
  id: EditId,
  context: UndoContext,
) -> ProofOnly<Bool> fails nothing {
  proved require before.is_tidy()
  proved require every _, keeping in before.kept { keeping != :emptied_by(id) }  // The id is new.
  proved require every _, stamp in before.stamps { not id.is_before(stamp) }
  claim result

  var settings = copy before
  changes = settings.act(Act { ..write, by: id }) catch _ { return proof_only(true) }

  proof nothing_is_in_the_way(before, settings, id, changes)

  // The undo could only tidy away records that were already kept, and none of those was empty.
  prove every path: Pointer {
    if settings.is_kept_after(id, changes, path) { before.is_kept(path) }
  }

  settings.undo_in(context, id, changes) catch _ {
    return proof_only(not Edit { id, changes, move: context.move }.is_safe_to_undo(context.secrets))
  }

  prove every path, _ in before.nodes { settings.nodes.has(path) } by {
    nothing_to_tidy(before, settings, path, SpecMap.of(before.nodes))
  }

  proof_only(
    every path: Pointer {
      settings.node(path) == before.node(path) and settings.stamp(path) == before.stamp(path)
    }
  )
}

proof fn nothing_is_in_the_way(before: Settings, after: Settings, id: EditId, changes: Changes) {
  require after.differs_just_by(before, changes, id)
  claim every path: Pointer { not after.is_obstacle(id, changes, path) }
  claim every path: Pointer { not after.is_needed_by(changes, path) }
  claim every path: Pointer { after.put_back(changes, path) == before.node(path) }

  prove every path, _ in before.nodes {
    every holder: Pointer {
      if is_within(path, holder) and holder != path { is_record_in(before.nodes, holder) }
    }
  } by {
    only_records_hold(before.nodes, path, holder)
  }

  prove every holder, _ in changes {
    every path: Pointer { not after.is_addition(changes, holder, path) }
  }

  prove every path, _ in changes { not after.lacks_holder(changes, path) }
}

// A kept record could only go after what it holds, and so on down. `left` has what's that deep.
proof fn nothing_to_tidy(
  before: Settings,
  after: Settings,
  path: Pointer,
  left: SpecMap<Pointer, Node>,
) {
  require before.is_tidy(), before.nodes.has(path)
  require every other, _ in before.nodes { after.nodes.has(other) or before.is_kept(other) }
  require every other, _ in before.nodes { other.size < path.size or left.has(other) }
  claim after.nodes.has(path)
  decreases left.size()

  if before.nodes.keys().first_where(it => pointers.parent(it) == path) is some(child) {
    nothing_to_tidy(before, after, child, left.without(path))
  }
}

proof fn only_records_hold(nodes: Nodes, path: Pointer, holder: Pointer) {
  require is_tree(nodes), nodes.has(path), is_within(path, holder), holder != path
  claim is_record_in(nodes, holder)
  decreases path.size

  if holder != pointers.parent(path) { only_records_hold(nodes, pointers.parent(path), holder) }
}
