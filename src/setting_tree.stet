// One employee's settings. They're kept flat, with a node for each record and each value, so that a
// change can be worked out, checked and recorded one path at a time. This file has the types, and
// each part does one job with them.
part held_back
part limits
part moves
part undo
part views
part writes
part undo/conflicts
part undo/gone
part undo/kept
part undo/swaps
part undo/turns
part proofs/acts
part proofs/hiding
part proofs/hiding_moves
part proofs/hiding_writes
part proofs/moving
part proofs/returning
part proofs/sizing
part proofs/undoing
part proofs/writing

import json
import server/store
import ./grants { Grant, Scope }
import ./pointers { Pointer, is_above, is_within }
import ./secrets { Secrets }

// A value is any JSON but an object, as text. So a list is one value, whatever it holds.
pub type Node = record | value(Text)

pub type Nodes = Map<Pointer, Node>

// Each node's parent is a record. The top is one too, but isn't stored.
pub spec fn is_tree(nodes: Nodes) -> Bool {
  every path, _ in nodes {
    not path.is_empty() and is_record_in(nodes, pointers.parent(path))
  }
}

// The same for the part of a tree that's at `top` and below it.
pub spec fn is_branch(nodes: Nodes, top: Pointer) -> Bool {
  every path, _ in nodes {
    is_within(path, top) and (path == top or is_record_in(nodes, pointers.parent(path)))
  }
}

pub spec fn is_record_in(nodes: Nodes, path: [Text]) -> Bool {
  path.is_empty() or nodes.get(path) is some(:record)
}

// A technician's edit, by its entry on a session's receipt. `turn` counts the edits to one
// employee's settings, across sessions. It's 0 for an edit from before they were counted.
pub data EditId { session: Text, number: Int, turn: Int = 0 }

// A path has a stamp if the last change to it was a technician's edit, even one that removed it.
// Undo goes by stamps, since a value that was changed and then changed back would look untouched.
// The other fields are for undo too, and undo.stet says how they work together.
pub type Settings {
  nodes: Nodes = Map(),
  stamps: Map<Pointer, EditId> = Map(),
  kept: Map<KeptRecord, Keeping> = Map(),
  pub readonly turn: Int = 0,                   // That of the latest edit.
  gone: Map<Pointer, Int> = Map(),              // The turn when an undo removed a record.
  employee_changed: Map<Pointer, Int> = Map(),  // The turn when the employee last changed a path.
}
  claim is_tree(@nodes)

pub Settings is store.Row

// What an edit did at one path. None means that nothing is there.
pub data Change { before: Node?, after: Node?, stamp_before: EditId? }

pub type Changes = Map<Pointer, Change>

// Whether these could be changes to a tree, where whatever was there before was in a record.
pub spec fn is_from_a_tree(changes: Changes) -> Bool {
  every path, change in changes {
    not path.is_empty()
      and (change.before is none
        or changes.get(pointers.parent(path)) is not some(holder)
        or holder.before is some(:record))
  }
}

pub type Refusal =
  | outside_grant
  | value_in_the_way
  | stale_mask
  | too_large
  | too_many_paths
  | nothing_to_move
  | already_there

pub fn Settings.empty() -> Settings { Settings {} }

pub fn Settings.node(self, path: Pointer) -> Node? { @nodes.get(path) }

pub fn Settings.stamp(self, path: Pointer) -> EditId? { @stamps.get(path) }

fn put_or_remove<V: Copy + Owned>(edit map: Map<Pointer, V>, path: Pointer, value: V?) {
  if value is some(given) { map[path] = given } else { _ = map.swap_remove(path) }
}

fn Settings.has_record(self, path: Pointer) -> Bool {
  path.is_empty() or @node(path) is some(:record)
}
