// The three limits on a write. Two are each grant's, on the size of what it shows and on the paths
// that technicians have changed in it. The third is the employee's, on the size of what's their
// own.
part of setting_tree

pub const max_size = 256 << 10

// A removed path keeps its stamp, so stamps need a limit of their own.
const max_stamps_size = 1 << 20

// What a node counts toward `max_size`, which is roughly the bytes that it takes to store.
pub fn size_of(path: [Text], node: Node?) -> Int {
  claim result == exact_size(path, node)

  text_size = match node {
    none => return 0
    some(:record) => 0
    some(:value(text)) => text.size
  }

  32 + path.sum(name => 8 + name.size) + text_size
}

pub spec fn exact_size(path: [Text], node: Node?) -> Int {
  given = node else return 0
  32 + path.sum(name => 8 + name.size) + if given is :value(text) { text.size } else { 0 }
}

// The employee's grant is the whole account. If that's too full, they may still have room of their
// own, which leaves out what technicians have put there.
fn Settings.writer_has_room_for(self, scope: Scope, changes: Changes, by: EditId?) -> Bool {
  @grant_has_room_for(scope, changes) or (by is none and @employee_has_room_for(changes))
}

// The size of all that someone with this scope sees unmasked, which is all that they can write.
spec fn size_seen(scope: Scope, nodes: SpecMap<Pointer, Node>) -> Int {
  nodes.entry_list()
    .sum(it => if is_allowed(scope, it.key, it.value) { exact_size(it.key, it.value) } else { 0 })
}

// How much some changes add to that.
spec fn size_added(scope: Scope, changes: SpecMap<Pointer, Change>) -> Int {
  changes.entry_list().sum(it => size_added_at(scope, it.key, it.value))
}

spec fn size_added_at(scope: Scope, path: Pointer, change: Change) -> Int {
  if scope.secrets.covers(path) { return 0 }
  exact_size(path, change.after) - exact_size(path, change.before)
}

// What's hidden doesn't count. Otherwise a technician could learn the size of what's hidden, by
// padding a value until it was refused.
fn Settings.grant_has_room_for(self, scope: Scope, changes: Changes) -> Bool {
  spec used = size_seen(scope, SpecMap.of(@nodes))
  spec added = size_added(scope, SpecMap.of(changes))
  claim result == (added <= 0 or used + added <= 256 * 1_024)

  var size = 0, growth = 0
  for path, node in @nodes {
    invariant size + size_seen(scope, _rest) == used

    if is_allowed(scope, path, node) { size += size_of(path, node) }
  }

  for path, change in changes {
    invariant growth + size_added(scope, _rest) == added

    if scope.secrets.covers(path) { continue }
    growth += size_of(path, change.after) - size_of(path, change.before)
  }

  growth <= 0 or size + growth <= max_size
}

// What the stamps within a grant count toward `max_stamps_size`, and how much some changes add.
spec fn Settings.stamps_within(self, scope: Scope, stamps: SpecMap<Pointer, EditId>) -> Int {
  stamps.entry_list().sum(it => @stamp_size(scope, it.key))
}

spec fn Settings.stamp_size(self, scope: Scope, path: Pointer) -> Int {
  is_counted = scope.grant.covers(path) and not @hides(scope.secrets, path)
  if is_counted { exact_size(path, :record) } else { 0 }
}

spec fn stamps_added(scope: Scope, changes: SpecMap<Pointer, Change>) -> Int {
  changes.entry_list().sum(it => stamp_added_at(scope, it.key, it.value))
}

spec fn stamp_added_at(scope: Scope, path: Pointer, change: Change) -> Int {
  is_counted = change.stamp_before is none and not scope.secrets.covers(path)
  if is_counted { exact_size(path, :record) } else { 0 }
}

fn Settings.grant_has_room_to_stamp(self, scope: Scope, changes: Changes) -> Bool {
  spec used = @stamps_within(scope, SpecMap.of(@stamps))
  spec added = stamps_added(scope, SpecMap.of(changes))
  claim result == (added == 0 or used + added <= 1_024 * 1_024)

  held = @held_back(scope.secrets)
  var size = 0, growth = 0
  for path, _ in @stamps {
    invariant size + @stamps_within(scope, _rest) == used

    if scope.grant.covers(path) and not held.hides(path) { size += size_of(path, :record) }
  }

  for path, change in changes {
    invariant growth + stamps_added(scope, _rest) == added

    if scope.secrets.covers(path) { continue }
    if change.stamp_before is none { growth += size_of(path, :record) }
  }

  growth == 0 or size + growth <= max_stamps_size
}

// Whether what's at `path` is the employee's, and not an edit's or a record that's left from one.
fn Settings.is_own(self, path: Pointer) -> Bool {
  @stamp(path) is none and not @kept.has(KeptRecord { path, stamp: none })
}

// The size of what's the employee's own, apart from the paths that they're changing.
spec fn Settings.own_size_beside(self, changes: Changes, nodes: SpecMap<Pointer, Node>) -> Int {
  nodes.entry_list().sum(it => {
    if @is_own(it.key) and not changes.has(it.key) { exact_size(it.key, it.value) } else { 0 }
  })
}

spec fn size_written(changes: SpecMap<Pointer, Change>) -> Int {
  changes.entry_list().sum(it => exact_size(it.key, it.value.after))
}

fn Settings.employee_has_room_for(self, changes: Changes) -> Bool {
  spec left = @own_size_beside(changes, SpecMap.of(@nodes))
  spec written = size_written(SpecMap.of(changes))
  claim result == (left + written <= 256 * 1_024)

  var size = 0
  for path, node in @nodes {
    invariant size + @own_size_beside(changes, _rest) == left

    if @is_own(path) and not changes.has(path) { size += size_of(path, node) }
  }

  for path, change in changes {
    invariant size + size_written(_rest) == left + written

    size += size_of(path, change.after)
  }

  size <= max_size
}
