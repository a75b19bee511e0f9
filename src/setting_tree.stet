// One employee's settings. They're kept flat, with a node for each record and each value, so that a
// change can be worked out, checked and recorded one path at a time.
part held_back
part moves
part undo
part undo/conflicts
part undo/gone
part undo/kept
part undo/swaps
part undo/turns
part proofs/hiding
part proofs/hiding_moves
part proofs/moving
part proofs/returning
part proofs/sizing
part proofs/undoing
part proofs/writing

import json
import server/store
import ./grants { Grant, Scope }
import ./pointers { Pointer, is_above, is_within }
import ./secrets { Secrets }

// A value is any JSON but an object, as text. So a list is one value, whatever it holds.
pub type Node = record | value(Text)

pub type Nodes = Map<Pointer, Node>

// Each node's parent is a record. The top is one too, but isn't stored.
pub spec fn is_tree(nodes: Nodes) -> Bool {
  every path, _ in nodes {
    not path.is_empty() and is_record_in(nodes, pointers.parent(path))
  }
}

// The same for the part of a tree that's at `top` and below it.
pub spec fn is_branch(nodes: Nodes, top: Pointer) -> Bool {
  every path, _ in nodes {
    is_within(path, top) and (path == top or is_record_in(nodes, pointers.parent(path)))
  }
}

pub spec fn is_record_in(nodes: Nodes, path: [Text]) -> Bool {
  path.is_empty() or nodes.get(path) is some(:record)
}

// A technician's edit, by its entry on a session's receipt. `turn` counts the edits to one
// employee's settings, across sessions. It's 0 for an edit from before they were counted.
pub data EditId { session: Text, number: Int, turn: Int = 0 }

// A path has a stamp if the last change to it was a technician's edit, even one that removed it.
// Undo goes by stamps, since a value that was changed and then changed back would look untouched.
// The other fields are for undo too, and undo.stet says how they work together.
pub type Settings {
  nodes: Nodes = Map(),
  stamps: Map<Pointer, EditId> = Map(),
  kept: Map<KeptRecord, Keeping> = Map(),
  pub readonly turn: Int = 0,                   // That of the latest edit.
  gone: Map<Pointer, Int> = Map(),              // The turn when an undo removed a record.
  employee_changed: Map<Pointer, Int> = Map(),  // The turn when the employee last changed a path.
}
  claim is_tree(@nodes)

pub Settings is store.Row

// What a client wants a branch to hold. `nodes` also has the records that lead to the branch, and
// `masked` has the paths where they sent the mask back.
pub type Document { pub readonly nodes: Nodes = Map(), pub masked: List<Pointer> = [] }
  claim is_tree(@nodes)

pub fn Document.empty() -> Document { Document {} }

pub fn Document.add(edit self, path: Pointer, node: Node) {
  require not @nodes.has(path)  // A JSON object that repeats a name is refused as it's read.
  proved require not path.is_empty() and is_record_in(@nodes, pointers.parent(path))
  claim every other: Pointer {
    @nodes.get(other) == if other == path { node } else { (old @nodes).get(other) }
  }

  @nodes[path] = node
}

// What an edit did at one path. None means that nothing is there.
pub data Change { before: Node?, after: Node?, stamp_before: EditId? }

pub type Changes = Map<Pointer, Change>

// Whether these could be changes to a tree, where whatever was there before was in a record.
pub spec fn is_from_a_tree(changes: Changes) -> Bool {
  every path, change in changes {
    not path.is_empty()
      and (change.before is none
        or changes.get(pointers.parent(path)) is not some(holder)
        or holder.before is some(:record))
  }
}

pub type Refusal =
  | outside_grant
  | value_in_the_way
  | stale_mask
  | too_large
  | too_many_paths
  | nothing_to_move
  | already_there

// A view shows this in place of a hidden value or record. It's an object, so no value is like it.
pub const mask = `{"$masked":true}`

pub const max_size = 256 << 10

// A removed path keeps its stamp, so stamps need a limit of their own.
const max_stamps_size = 1 << 20

// What a node counts toward `max_size`, which is roughly the bytes that it takes to store.
pub fn size_of(path: [Text], node: Node?) -> Int {
  claim result == exact_size(path, node)

  text_size = match node {
    none => return 0
    some(:record) => 0
    some(:value(text)) => text.size
  }

  32 + path.sum(name => 8 + name.size) + text_size
}

pub spec fn exact_size(path: [Text], node: Node?) -> Int {
  given = node else return 0
  32 + path.sum(name => 8 + name.size) + if given is :value(text) { text.size } else { 0 }
}

pub fn Settings.empty() -> Settings { Settings {} }

pub fn Settings.node(self, path: Pointer) -> Node? { @nodes.get(path) }

pub fn Settings.stamp(self, path: Pointer) -> EditId? { @stamps.get(path) }

fn put_or_remove<V: Copy + Owned>(edit map: Map<Pointer, V>, path: Pointer, value: V?) {
  if value is some(given) { map[path] = given } else { _ = map.swap_remove(path) }
}

fn Settings.has_record(self, path: Pointer) -> Bool {
  path.is_empty() or @node(path) is some(:record)
}

// A record on the way to a branch counts, since the node says nothing of what the record holds.
fn is_granted(grant: Grant, path: Pointer, node: Node) -> Bool {
  grant.covers(path) or (node is :record and grant.leads_through(path))
}

// Returns whether someone with this scope may see or write such a node.
fn is_allowed(scope: Scope, path: Pointer, node: Node) -> Bool {
  is_granted(scope.grant, path, node) and not is_secret(scope.secrets, path, node)
}

// What someone with this scope may know of a path. Something that's hidden has its mask if it's
// directly in a record that they can see, and anywhere deeper there's no sign of it.
pub spec fn Settings.seen(self, scope: Scope, path: Pointer) -> Node? {
  node = @node(path) else return none
  if is_allowed(scope, path, node) { return node }

  parent = pointers.parent(path)
  if scope.grant.reaches(parent) and not scope.secrets.covers(parent) { :value(mask) } else { none }
}

// Returns whether someone with this scope may ask for a view of `top`.
pub fn Settings.is_open_to(self, scope: Scope, top: Pointer) -> Bool {
  claim result == (scope.grant.reaches(top) and not @hides(scope.secrets, top))

  scope.grant.reaches(top) and not @held_back(scope.secrets).hides(top)
}

// Returns the nodes at `top` and below it, as they look to someone with this scope. Where a record
// that they can see has something hidden, they get its name and the mask.
pub fn Settings.view(self, scope: Scope, top: Pointer) -> Nodes {
  claim every path: Pointer {
    result.get(path) == if is_within(path, top) { @seen(scope, path) } else { none }
  }

  // No value from outside the grant is shown.
  claim every path, node in result {
    scope.grant.covers(path) or node is :record or node == :value(mask)
  }

  // Nor is any name that's in a hidden record.
  claim every path, _ in result { scope.grant.reaches(pointers.parent(path)) }

  // Whatever is granted, a secret shows at most a mask, and so does a value that could hold it.
  claim every secret in scope.secrets.paths {
    every path, node in result {
      is_a_list = @node(path) is some(:value(text)) and text.starts_with("[")
      if is_within(path, secret) or (is_a_list and is_within(secret, path)) {
        node == :value(mask) and path.size <= secret.size
      }
    }
  }

  // All else that's granted is shown as it is.
  claim every path: Pointer {
    if is_within(path, top) and scope.grant.covers(path) and not @hides(scope.secrets, path) {
      result.get(path) == @nodes.get(path)
    }
  }

  claim is_branch(result, top)

  var shown = Nodes()
  for path, node in @nodes {
    if not is_within(path, top) { continue }

    parent = pointers.parent(path)
    if is_allowed(scope, path, node) {
      shown[path] = node
    } else if scope.grant.reaches(parent) and not scope.secrets.covers(parent) {
      shown[path] = :value(mask)
    }
  }

  shown
}

// Nothing outside the grant is overwritten or removed. All that can appear there is a record on the
// way to a branch.
pub spec fn Settings.keeps_what_is_outside(self, before: Settings, grant: Grant) -> Bool {
  every path: Pointer {
    grant.covers(path)
      or @node(path) == before.node(path)
      or (before.node(path) is none and @node(path) is some(:record) and grant.leads_through(path))
  }
}

pub spec fn Settings.has_what_was_asked(
  self,
  before: Settings,
  scope: Scope,
  top: Pointer,
  wanted: Document,
) -> Bool {
  opaque
  every path: Pointer {
    if before.is_replaced(scope, top, wanted, path) { @node(path) == wanted.nodes.get(path) }
  }
}

// Every change is among `changes`, and each of those is a real change, which is stamped with `by`.
pub spec fn Settings.differs_just_by(
  self,
  before: Settings,
  changes: Changes,
  by: EditId?,
) -> Bool {
  every path: Pointer {
    if changes.get(path) is some(change) {
      change.before == before.node(path)
        and change.after == @node(path)
        and change.after != change.before
        and change.stamp_before == before.stamp(path)
        and @stamp(path) == by
    } else {
      @node(path) == before.node(path) and @stamp(path) == before.stamp(path)
    }
  }
}

// Makes the granted part of the branch at `top` hold just what's `wanted`, and returns what
// changed. An empty document removes that part. Secrets stay, with the records that hold them,
// unless the write is a reset. `by` is none for the employee's own changes.
pub fn Settings.replace(
  edit self,
  scope: Scope,
  top: Pointer,
  wanted: Document,
  by: EditId?,
) -> Changes {
  claim if fails { identical(self, old self) }

  claim @keeps_what_is_outside(old self, scope.grant) and @keeps_secrets(old self, scope, top)
  claim if succeeds { @has_what_was_asked(old self, scope, top, wanted) }
  claim if succeeds {
    @differs_just_by(old self, result, by) and is_from_a_tree(result)
  }

  // Nothing else is touched, but for the records that lead to the branch.
  claim if succeeds {
    every path, _ in result { is_within(path, top) or wanted.nodes.has(path) }
  }

  // It notes what an earlier edit's undo has to know of it.
  claim if succeeds {
    @notes_kept(old self, result, by) and @notes_turn(old self, result, by)
  }

  // Each change is a reset's, or else is one that the writer may see on both sides.
  claim if succeeds {
    every path, change in result { is_in_scope(scope, top, wanted, path, change) }
  }

  // A write is refused only for an objection, or for a limit.
  claim if fails Refusal(reason) {
    (old self).objection(scope, top, wanted) == reason or reason is :too_large | :too_many_paths
  }

  claim if (old self).objection(scope, top, wanted) is some(reason) {
    fails Refusal(given) and given == reason
  }

  claim if (old self).plan(scope, top, wanted) returns changes {
    if not (old self).fits(scope, changes, by) {
      fails Refusal.too_large
    } else if by is not none and not (old self).has_room_to_stamp(scope, changes) {
      fails Refusal.too_many_paths
    } else {
      succeeds and identical(result, changes)
    }
  }

  changes = @plan(scope, top, wanted)
  prove @is_plan(scope, top, wanted, changes)
  proof a_plan_leaves_a_tree(self, scope, top, wanted, changes)
  prove every path, change in changes { is_in_scope(scope, top, wanted, path, change) } by {
    a_plan_stays_in_scope(self, scope, top, wanted, changes, path)
  }

  @apply(scope, changes, by)
  changes
}

// Makes the changes that were planned for a write, if they're within the writer's limits.
fn Settings.apply(edit self, scope: Scope, changes: Changes, by: EditId?) {
  proved require @can_apply(changes)
  claim if fails { identical(self, old self) }
  claim if succeeds {
    @differs_just_by(old self, changes, by)
      and @notes_kept(old self, changes, by)
      and @notes_turn(old self, changes, by)
  }

  claim if not (old self).fits(scope, changes, by) {
    fails Refusal.too_large
  } else if by is not none and not (old self).has_room_to_stamp(scope, changes) {
    fails Refusal.too_many_paths
  } else {
    succeeds
  }

  if not @fits(scope, changes, by) { fail Refusal.too_large }
  if by is not none and not @has_room_to_stamp(scope, changes) { fail Refusal.too_many_paths }

  for path, change in changes {
    invariant every other: Pointer {
      if changes.get(other) is some(done) and not _rest.has(other) {
        @nodes.get(other) == done.after and @stamps.get(other) == by
      } else {
        @nodes.get(other) == (old self).node(other)
          and @stamps.get(other) == (old self).stamp(other)
      }
    }

    put_or_remove(edit @nodes, path, change.after)
    put_or_remove(edit @stamps, path, by)
  }

  prove every path: Pointer { @nodes.get(path) == (old self).node_after(changes, path) }
  @note_write(changes, by)
  @note_turn(changes, by)
}

// Whether a write at `top` may overwrite or remove what's at `path`.
spec fn Settings.is_replaced(
  self,
  scope: Scope,
  top: Pointer,
  wanted: Document,
  path: Pointer,
) -> Bool {
  is_within(path, top)
    and scope.grant.covers(path)
    and (is_reset(scope, top, wanted.nodes.get(top))
      or not (@hides(scope.secrets, path) or @holds_secret(scope.secrets, path)))
}

spec fn Settings.can_take(self, scope: Scope, path: Pointer, node: Node) -> Bool {
  is_allowed(scope, path, node)
    and not @hides(scope.secrets, path)
    and (node is :record or not @holds_secret(scope.secrets, path))
}

spec fn is_in_scope(
  scope: Scope,
  top: Pointer,
  wanted: Document,
  path: Pointer,
  change: Change,
) -> Bool {
  opaque
  if is_reset(scope, top, wanted.nodes.get(top)) and is_within(path, top) {
    return scope.secrets.covers(path) and scope.grant.covers(path)
  }

  (change.before is not some(node) or (scope.grant.covers(path) and is_allowed(scope, path, node)))
    and (change.after is not some(node) or is_allowed(scope, path, node))
}

// Why a write is refused, whatever room the grant has.
pub spec fn Settings.objection(self, scope: Scope, top: Pointer, wanted: Document) -> Refusal? {
  opaque
  resets = is_reset(scope, top, wanted.nodes.get(top))
  is_outside = not scope.grant.reaches(top)
    or (@hides(scope.secrets, top) and not resets)
    or any path, node in wanted.nodes {
      not (@can_take(scope, path, node) or (resets and path == top))
    }

  if is_outside { return :outside_grant }
  if resets and not fits_a_reset(wanted.nodes.get(top)) { return :too_large }

  is_stale = any path in wanted.masked { @is_unmasked(scope, path) }
  if is_stale { return :stale_mask }

  is_in_the_way = any path, node in wanted.nodes {
    @node(path) is some(stored) and stored != node and not @is_replaced(scope, top, wanted, path)
  }

  if is_in_the_way { :value_in_the_way } else { none }
}

spec fn Settings.is_unmasked(self, scope: Scope, path: Pointer) -> Bool {
  not @hides(scope.secrets, path)
    and (scope.grant.covers(path)
      or (scope.grant.leads_through(path) and is_record_in(@nodes, path)))
}

// What a write that's accepted does at `path`.
spec fn Settings.change_at(
  self,
  scope: Scope,
  top: Pointer,
  wanted: Document,
  path: Pointer,
) -> Change? {
  after = wanted.nodes.get(path)
  if after == @node(path) or (after is none and not @is_replaced(scope, top, wanted, path)) {
    return none
  }

  Change { before: @node(path), after, stamp_before: @stamp(path) }
}

fn Settings.plan(self, scope: Scope, top: Pointer, wanted: Document) -> Changes {
  claim if succeeds {
    every path: Pointer { result.get(path) == @change_at(scope, top, wanted, path) }
  }

  claim succeeds == (@objection(scope, top, wanted) is none)
  claim if fails Refusal(reason) { @objection(scope, top, wanted) == reason }

  // This comes before any comparison with what's stored, so that a right guess at a hidden value is
  // refused just as a wrong one is.
  (grant, held) = (scope.grant, @held_back(scope.secrets))
  resets = is_reset(scope, top, wanted.nodes.get(top))
  is_inside = grant.reaches(top)
    and (resets or not held.hides(top))
    and wanted.nodes.all(
      (path, node) => held.can_take(scope, path, node) or (resets and path == top)
    )
  if not is_inside { fail Refusal.outside_grant }
  if resets and not fits_a_reset(wanted.nodes.get(top)) { fail Refusal.too_large }

  // A mask over what the writer can now see is from an older view, and would erase what it hid.
  for path in wanted.masked {
    if held.hides(path) { continue }
    if grant.covers(path) or (grant.leads_through(path) and @has_record(path)) {
      fail Refusal.stale_mask
    }
  }

  var changes = Changes()
  for path, node in wanted.nodes {
    // Each wanted node so far has its change.
    invariant every other: Pointer {
      changes.get(other)
        == if wanted.nodes.has(other) and not _rest.has(other) {
          @change_at(scope, top, wanted, other)
        } else {
          none
        }
    }

    // None of them found a value in its way.
    invariant every other, given in wanted.nodes {
      _rest.has(other)
        or @node(other) is none
        or @node(other) == given
        or @is_replaced(scope, top, wanted, other)
    }

    before = @node(path)
    if before == node { continue }
    if before is not none and not held.is_replaced(scope, top, resets, path) {
      fail Refusal.value_in_the_way
    }

    changes[path] = Change { before, after: node, stamp_before: @stamp(path) }
  }

  for path, node in @nodes {
    invariant every other: Pointer {
      changes.get(other)
        == if wanted.nodes.has(other) or not _rest.has(other) {
          @change_at(scope, top, wanted, other)
        } else {
          none
        }
    }

    if held.is_replaced(scope, top, resets, path) and not wanted.nodes.has(path) {
      changes[path] = Change { before: node, after: none, stamp_before: @stamp(path) }
    }
  }

  changes
}

// The size of all that someone with this scope sees unmasked, which is all that they can write.
spec fn size_seen(scope: Scope, nodes: SpecMap<Pointer, Node>) -> Int {
  nodes.entry_list()
    .sum(it => if is_allowed(scope, it.key, it.value) { exact_size(it.key, it.value) } else { 0 })
}

// How much some changes add to that.
spec fn size_added(scope: Scope, changes: SpecMap<Pointer, Change>) -> Int {
  changes.entry_list().sum(it => size_added_at(scope, it.key, it.value))
}

spec fn size_added_at(scope: Scope, path: Pointer, change: Change) -> Int {
  if scope.secrets.covers(path) { return 0 }
  exact_size(path, change.after) - exact_size(path, change.before)
}

// What the stamps within a grant count toward `max_stamps_size`, and how much some changes add.
spec fn Settings.stamps_within(self, scope: Scope, stamps: SpecMap<Pointer, EditId>) -> Int {
  stamps.entry_list().sum(it => @stamp_size(scope, it.key))
}

spec fn Settings.stamp_size(self, scope: Scope, path: Pointer) -> Int {
  is_counted = scope.grant.covers(path) and not @hides(scope.secrets, path)
  if is_counted { exact_size(path, :record) } else { 0 }
}

spec fn stamps_added(scope: Scope, changes: SpecMap<Pointer, Change>) -> Int {
  changes.entry_list().sum(it => stamp_added_at(scope, it.key, it.value))
}

spec fn stamp_added_at(scope: Scope, path: Pointer, change: Change) -> Int {
  is_counted = change.stamp_before is none and not scope.secrets.covers(path)
  if is_counted { exact_size(path, :record) } else { 0 }
}

// The employee's write also fits if it would but for what technicians have put there.
fn Settings.fits(self, scope: Scope, changes: Changes, by: EditId?) -> Bool {
  @has_room_for(scope, changes) or (by is none and @has_own_room_for(changes))
}

// Whether what's at `path` is the employee's, and not an edit's or a record that's left from one.
fn Settings.is_own(self, path: Pointer) -> Bool {
  @stamp(path) is none and not @kept.has(KeptRecord { path, stamp: none })
}

// The size of what's the employee's own, apart from the paths that they're changing.
spec fn Settings.own_size_beside(self, changes: Changes, nodes: SpecMap<Pointer, Node>) -> Int {
  nodes.entry_list().sum(it => {
    if @is_own(it.key) and not changes.has(it.key) { exact_size(it.key, it.value) } else { 0 }
  })
}

spec fn size_written(changes: SpecMap<Pointer, Change>) -> Int {
  changes.entry_list().sum(it => exact_size(it.key, it.value.after))
}

fn Settings.has_own_room_for(self, changes: Changes) -> Bool {
  spec left = @own_size_beside(changes, SpecMap.of(@nodes))
  spec written = size_written(SpecMap.of(changes))
  claim result == (left + written <= 256 * 1_024)

  var size = 0
  for path, node in @nodes {
    invariant size + @own_size_beside(changes, _rest) == left

    if @is_own(path) and not changes.has(path) { size += size_of(path, node) }
  }

  for path, change in changes {
    invariant size + size_written(_rest) == left + written

    size += size_of(path, change.after)
  }

  size <= max_size
}

// What's hidden doesn't count. Otherwise a technician could learn the size of what's hidden, by
// padding a value until it was refused.
fn Settings.has_room_for(self, scope: Scope, changes: Changes) -> Bool {
  spec used = size_seen(scope, SpecMap.of(@nodes))
  spec added = size_added(scope, SpecMap.of(changes))
  claim result == (added <= 0 or used + added <= 256 * 1_024)

  var size = 0, growth = 0
  for path, node in @nodes {
    invariant size + size_seen(scope, _rest) == used

    if is_allowed(scope, path, node) { size += size_of(path, node) }
  }

  for path, change in changes {
    invariant growth + size_added(scope, _rest) == added

    if scope.secrets.covers(path) { continue }
    growth += size_of(path, change.after) - size_of(path, change.before)
  }

  growth <= 0 or size + growth <= max_size
}

fn Settings.has_room_to_stamp(self, scope: Scope, changes: Changes) -> Bool {
  spec used = @stamps_within(scope, SpecMap.of(@stamps))
  spec added = stamps_added(scope, SpecMap.of(changes))
  claim result == (added == 0 or used + added <= 1_024 * 1_024)

  held = @held_back(scope.secrets)
  var size = 0, growth = 0
  for path, _ in @stamps {
    invariant size + @stamps_within(scope, _rest) == used

    if scope.grant.covers(path) and not held.hides(path) { size += size_of(path, :record) }
  }

  for path, change in changes {
    invariant growth + stamps_added(scope, _rest) == added

    if scope.secrets.covers(path) { continue }
    if change.stamp_before is none { growth += size_of(path, :record) }
  }

  growth == 0 or size + growth <= max_stamps_size
}

// Returns whether all that's outside the grant is as it was `before`, apart from new records on the
// way to a branch. It's a second opinion on `replace`, for the store's rules.
pub fn Settings.differs_only_within(self, before: Settings, grant: Grant) -> Bool {
  before.nodes.all((path, node) => @node(path) == node or grant.covers(path))
    and @nodes.all((path, node) => before.nodes.has(path) or is_granted(grant, path, node))
}
