// Replacing or removing a branch. A write is planned as a whole, and only then applied.
part of setting_tree

// What a client wants a branch to hold. `nodes` also has the records that lead to the branch, and
// `masked` has the paths where they sent the mask back.
pub type Document { pub readonly nodes: Nodes = Map(), pub masked: List<Pointer> = [] }
  claim is_tree(@nodes)

pub fn Document.empty() -> Document { Document {} }

pub fn Document.add(edit self, path: Pointer, node: Node) {
  require not @nodes.has(path)  // A JSON object that repeats a name is refused as it's read.
  proved require not path.is_empty() and is_record_in(@nodes, pointers.parent(path))
  claim every other: Pointer {
    @nodes.get(other) == if other == path { node } else { (old @nodes).get(other) }
  }

  @nodes[path] = node
}

// Nothing outside the grant is overwritten or removed. All that can appear there is a record on the
// way to a branch.
pub spec fn Settings.keeps_what_is_outside(self, before: Settings, grant: Grant) -> Bool {
  every path: Pointer {
    grant.covers(path)
      or @node(path) == before.node(path)
      or (before.node(path) is none and @node(path) is some(:record) and grant.leads_through(path))
  }
}

pub spec fn Settings.has_what_was_asked(
  self,
  before: Settings,
  scope: Scope,
  top: Pointer,
  wanted: Document,
) -> Bool {
  opaque
  every path: Pointer {
    if before.is_replaced(scope, top, wanted, path) { @node(path) == wanted.nodes.get(path) }
  }
}

// Every change is among `changes`, and each of those is a real change, which is stamped with `by`.
pub spec fn Settings.differs_just_by(
  self,
  before: Settings,
  changes: Changes,
  by: EditId?,
) -> Bool {
  every path: Pointer {
    if changes.get(path) is some(change) {
      change.before == before.node(path)
        and change.after == @node(path)
        and change.after != change.before
        and change.stamp_before == before.stamp(path)
        and @stamp(path) == by
    } else {
      @node(path) == before.node(path) and @stamp(path) == before.stamp(path)
    }
  }
}

// Makes the granted part of the branch at `top` hold just what's `wanted`, and returns what
// changed. An empty document removes that part. Secrets stay, with the records that hold them,
// unless the write is a reset. `by` is none for the employee's own changes.
pub fn Settings.replace(
  edit self,
  scope: Scope,
  top: Pointer,
  wanted: Document,
  by: EditId?,
) -> Changes {
  claim if fails { identical(self, old self) }

  claim @keeps_what_is_outside(old self, scope.grant) and @keeps_secrets(old self, scope, top)
  claim if succeeds { @has_what_was_asked(old self, scope, top, wanted) }
  claim if succeeds {
    @differs_just_by(old self, result, by) and is_from_a_tree(result)
  }

  // Nothing else is touched, but for the records that lead to the branch.
  claim if succeeds {
    every path, _ in result { is_within(path, top) or wanted.nodes.has(path) }
  }

  // It notes what an earlier edit's undo has to know of it.
  claim if succeeds {
    @notes_kept(old self, result, by) and @notes_turn(old self, result, by)
  }

  // Each change is a reset's, or else is one that the writer may see on both sides.
  claim if succeeds {
    every path, change in result { is_in_scope(scope, top, wanted, path, change) }
  }

  // A write is refused only for an objection, or for a limit.
  claim if fails Refusal(reason) {
    (old self).objection(scope, top, wanted) == reason or reason is :too_large | :too_many_paths
  }

  claim if (old self).objection(scope, top, wanted) is some(reason) {
    fails Refusal(given) and given == reason
  }

  claim if (old self).plan(scope, top, wanted) returns changes {
    if not (old self).writer_has_room_for(scope, changes, by) {
      fails Refusal.too_large
    } else if by is not none and not (old self).grant_has_room_to_stamp(scope, changes) {
      fails Refusal.too_many_paths
    } else {
      succeeds and identical(result, changes)
    }
  }

  changes = @plan(scope, top, wanted)
  prove @is_plan(scope, top, wanted, changes)
  proof a_plan_leaves_a_tree(self, scope, top, wanted, changes)
  prove every path, change in changes { is_in_scope(scope, top, wanted, path, change) } by {
    a_plan_stays_in_scope(self, scope, top, wanted, changes, path)
  }

  @apply(scope, changes, by)
  changes
}

// Makes the changes that were planned for a write, if they're within the writer's limits.
fn Settings.apply(edit self, scope: Scope, changes: Changes, by: EditId?) {
  proved require @can_apply(changes)
  claim if fails { identical(self, old self) }
  claim if succeeds {
    @differs_just_by(old self, changes, by)
      and @notes_kept(old self, changes, by)
      and @notes_turn(old self, changes, by)
  }

  claim if not (old self).writer_has_room_for(scope, changes, by) {
    fails Refusal.too_large
  } else if by is not none and not (old self).grant_has_room_to_stamp(scope, changes) {
    fails Refusal.too_many_paths
  } else {
    succeeds
  }

  if not @writer_has_room_for(scope, changes, by) { fail Refusal.too_large }
  if by is not none and not @grant_has_room_to_stamp(scope, changes) { fail Refusal.too_many_paths }

  for path, change in changes {
    invariant every other: Pointer {
      if changes.get(other) is some(done) and not _rest.has(other) {
        @nodes.get(other) == done.after and @stamps.get(other) == by
      } else {
        @nodes.get(other) == (old self).node(other)
          and @stamps.get(other) == (old self).stamp(other)
      }
    }

    put_or_remove(edit @nodes, path, change.after)
    put_or_remove(edit @stamps, path, by)
  }

  prove every path: Pointer { @nodes.get(path) == (old self).node_after(changes, path) }
  @note_write(changes, by)
  @note_turn(changes, by)
}

// Whether a write at `top` may overwrite or remove what's at `path`.
spec fn Settings.is_replaced(
  self,
  scope: Scope,
  top: Pointer,
  wanted: Document,
  path: Pointer,
) -> Bool {
  is_within(path, top)
    and scope.grant.covers(path)
    and (is_reset(scope, top, wanted.nodes.get(top))
      or not (@hides(scope.secrets, path) or @holds_secret(scope.secrets, path)))
}

spec fn Settings.can_take(self, scope: Scope, path: Pointer, node: Node) -> Bool {
  is_allowed(scope, path, node)
    and not @hides(scope.secrets, path)
    and (node is :record or not @holds_secret(scope.secrets, path))
}

spec fn is_in_scope(
  scope: Scope,
  top: Pointer,
  wanted: Document,
  path: Pointer,
  change: Change,
) -> Bool {
  opaque
  if is_reset(scope, top, wanted.nodes.get(top)) and is_within(path, top) {
    return scope.secrets.covers(path) and scope.grant.covers(path)
  }

  (change.before is not some(node) or (scope.grant.covers(path) and is_allowed(scope, path, node)))
    and (change.after is not some(node) or is_allowed(scope, path, node))
}

// Why a write is refused, whatever room the grant has.
pub spec fn Settings.objection(self, scope: Scope, top: Pointer, wanted: Document) -> Refusal? {
  opaque
  resets = is_reset(scope, top, wanted.nodes.get(top))
  is_outside = not scope.grant.reaches(top)
    or (@hides(scope.secrets, top) and not resets)
    or any path, node in wanted.nodes {
      not (@can_take(scope, path, node) or (resets and path == top))
    }

  if is_outside { return :outside_grant }
  if resets and not fits_a_reset(wanted.nodes.get(top)) { return :too_large }

  is_stale = any path in wanted.masked { @is_unmasked(scope, path) }
  if is_stale { return :stale_mask }

  is_in_the_way = any path, node in wanted.nodes {
    @node(path) is some(stored) and stored != node and not @is_replaced(scope, top, wanted, path)
  }

  if is_in_the_way { :value_in_the_way } else { none }
}

spec fn Settings.is_unmasked(self, scope: Scope, path: Pointer) -> Bool {
  not @hides(scope.secrets, path)
    and (scope.grant.covers(path)
      or (scope.grant.leads_through(path) and is_record_in(@nodes, path)))
}

// What a write that's accepted does at `path`.
spec fn Settings.change_at(
  self,
  scope: Scope,
  top: Pointer,
  wanted: Document,
  path: Pointer,
) -> Change? {
  after = wanted.nodes.get(path)
  if after == @node(path) or (after is none and not @is_replaced(scope, top, wanted, path)) {
    return none
  }

  Change { before: @node(path), after, stamp_before: @stamp(path) }
}

fn Settings.plan(self, scope: Scope, top: Pointer, wanted: Document) -> Changes {
  claim if succeeds {
    every path: Pointer { result.get(path) == @change_at(scope, top, wanted, path) }
  }

  claim succeeds == (@objection(scope, top, wanted) is none)
  claim if fails Refusal(reason) { @objection(scope, top, wanted) == reason }

  // This comes before any comparison with what's stored, so that a right guess at a hidden value is
  // refused just as a wrong one is.
  (grant, held) = (scope.grant, @held_back(scope.secrets))
  resets = is_reset(scope, top, wanted.nodes.get(top))
  is_inside = grant.reaches(top)
    and (resets or not held.hides(top))
    and wanted.nodes.all(
      (path, node) => held.can_take(scope, path, node) or (resets and path == top)
    )
  if not is_inside { fail Refusal.outside_grant }
  if resets and not fits_a_reset(wanted.nodes.get(top)) { fail Refusal.too_large }

  // A mask over what the writer can now see is from an older view, and would erase what it hid.
  for path in wanted.masked {
    if held.hides(path) { continue }
    if grant.covers(path) or (grant.leads_through(path) and @has_record(path)) {
      fail Refusal.stale_mask
    }
  }

  var changes = Changes()
  for path, node in wanted.nodes {
    // Each wanted node so far has its change.
    invariant every other: Pointer {
      changes.get(other)
        == if wanted.nodes.has(other) and not _rest.has(other) {
          @change_at(scope, top, wanted, other)
        } else {
          none
        }
    }

    // None of them found a value in its way.
    invariant every other, given in wanted.nodes {
      _rest.has(other)
        or @node(other) is none
        or @node(other) == given
        or @is_replaced(scope, top, wanted, other)
    }

    before = @node(path)
    if before == node { continue }
    if before is not none and not held.is_replaced(scope, top, resets, path) {
      fail Refusal.value_in_the_way
    }

    changes[path] = Change { before, after: node, stamp_before: @stamp(path) }
  }

  for path, node in @nodes {
    invariant every other: Pointer {
      changes.get(other)
        == if wanted.nodes.has(other) or not _rest.has(other) {
          @change_at(scope, top, wanted, other)
        } else {
          none
        }
    }

    if held.is_replaced(scope, top, resets, path) and not wanted.nodes.has(path) {
      changes[path] = Change { before: node, after: none, stamp_before: @stamp(path) }
    }
  }

  changes
}

// Returns whether all that's outside the grant is as it was `before`, apart from new records on the
// way to a branch. It's a second opinion on `replace`, for the store's rules.
pub fn Settings.differs_only_within(self, before: Settings, grant: Grant) -> Bool {
  before.nodes.all((path, node) => @node(path) == node or grant.covers(path))
    and @nodes.all((path, node) => before.nodes.has(path) or is_granted(grant, path, node))
}
