// Moving a value or a record to another path, as one edit.
part of setting_tree

pub type Move { pub readonly from: Pointer, pub readonly to: Pointer }
  claim not is_within(@from, @to) and not is_within(@to, @from)

// Returns none if one path is at or inside the other, as every path is inside the top.
pub fn Move.of(take from: Pointer, take to: Pointer) -> Move? {
  if is_within(from, to) or is_within(to, from) { none } else { Move { from, to } }
}

// Where a path that's at or inside `from` ends up.
fn Move.destination(self, path: Pointer) -> Pointer { @to + path[@from.size..] }

// Moves all that's at `from` to `to`, and returns what changed at both.
pub fn Settings.move(edit self, scope: Scope, move: Move, by: EditId) -> Changes {
  changes = @plan_move(scope, move)
  @apply(scope, changes, by)
  changes
}

fn Settings.plan_move(self, scope: Scope, move: Move) -> Changes {
  (from, to, secrets) = (move.from, move.to, scope.secrets)
  held = @held_back(secrets)
  if not scope.grant.covers(from) or not scope.grant.covers(to) { fail Refusal.outside_grant }
  if held.hides(from) or held.hides(to) { fail Refusal.outside_grant }
  if not @nodes.has(from) { fail Refusal.nothing_to_move }
  if @nodes.has(to) { fail Refusal.already_there }

  way = pointers.way_to(pointers.parent(to))
  if way.any(path => @node(path) is some(:value(_))) { fail Refusal.value_in_the_way }

  // Secrets come before sizes, or a refusal would tell how deep or how large one is.
  if held.holds_secret(from) { fail Refusal.outside_grant }
  moved = @nodes.filter((path, _) => is_within(path, from))
  if moved.any((path, node) => is_secret(secrets, move.destination(path), node)) {
    fail Refusal.outside_grant
  }

  if not moved.all((path, _) => pointers.is_valid(move.destination(path))) {
    fail Refusal.too_large
  }

  var changes = Changes()
  for path in way {
    if not @nodes.has(path) { changes[path] = @change_to(path, :record) }
  }

  for path, node in moved {
    destination = move.destination(path)
    changes[path] = @change_to(path, none)
    changes[destination] = @change_to(destination, node)
  }

  changes
}

fn Settings.change_to(self, path: Pointer, after: Node?) -> Change {
  Change { before: @node(path), after, stamp_before: @stamp(path) }
}
