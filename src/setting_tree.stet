// One employee's settings. They're kept flat, with a node for each record and each value, so that a
// change can be worked out, checked and recorded one path at a time.
import server/store
import ./grants { Grant }
import ./pointers { Pointer, is_within }

// A value is any JSON but an object, as text. So a list is one value, whatever it holds.
pub type Node = record | value(Text)

pub type Nodes = Map<Pointer, Node>

// Each node's parent is a record. The top is one too, but isn't stored.
pub type Settings { nodes: Nodes = Map() }
pub Settings is store.Row

pub type Refusal = outside_grant | value_in_the_way | too_large

// A view shows this in place of a hidden value or record. It's an object, so no value is like it.
pub const mask = `{"$masked":true}`

pub const max_size = 256 << 10

// What a node counts toward `max_size`, which is roughly the bytes that it takes to store.
pub fn size_of(path: [Text], node: Node?) -> Int {
  text_size = match node {
    none => return 0
    some(:record) => 0
    some(:value(text)) => text.size
  }

  32 + path.sum(name => 8 + name.size) + text_size
}

pub fn Settings.empty() -> Settings { Settings {} }

pub fn Settings.node(self, path: Pointer) -> Node? { @nodes.get(path) }

// Returns whether someone with this grant may see or write such a node. A record on the way to a
// branch counts, since the node says nothing of what the record holds.
fn is_allowed(grant: Grant, path: Pointer, node: Node) -> Bool {
  grant.covers(path) or (node is :record and grant.leads_through(path))
}

// Returns the nodes at `top` and below it, as they look to someone with this grant. Where a record
// that they can see has something hidden, they get its name and the mask.
pub fn Settings.view(self, grant: Grant, top: Pointer) -> Nodes {
  var shown = Nodes()
  for path, node in @nodes {
    if not is_within(path, top) { continue }
    if is_allowed(grant, path, node) {
      shown[path] = node
    } else if grant.leads_through(pointers.parent(path)) {
      shown[path] = :value(mask)
    }
  }

  shown
}

// Makes the branch at `top` hold just what's `wanted`, which also lists the records above it. If
// nothing is wanted, the branch is removed.
pub fn Settings.replace(edit self, top: Pointer, wanted: Nodes) {
  var changes = Map<Pointer, Node?>()
  for path, node in wanted {
    current = @node(path)
    if current == node { continue }
    if current is not none and not is_within(path, top) { fail Refusal.value_in_the_way }
    changes[path] = node
  }

  for path, _ in @nodes {
    if is_within(path, top) and not wanted.has(path) { changes[path] = none }
  }

  if not @has_room_for(changes) { fail Refusal.too_large }

  for path, after in changes {
    if after is some(node) { @nodes[path] = node } else { _ = @nodes.swap_remove(path) }
  }
}

fn Settings.has_room_for(self, changes: Map<Pointer, Node?>) -> Bool {
  var size = 0, growth = 0
  for path, node in @nodes { size += size_of(path, node) }
  for path, after in changes { growth += size_of(path, after) - size_of(path, @node(path)) }

  growth <= 0 or size + growth <= max_size
}
