// Moving a value or a record to another path, as one edit.
part of setting_tree

pub type Move { pub readonly from: Pointer, pub readonly to: Pointer }
  claim not is_within(@from, @to) and not is_within(@to, @from)

// Returns none if one path is at or inside the other, as every path is inside the top.
pub fn Move.of(take from: Pointer, take to: Pointer) -> Move? {
  if is_within(from, to) or is_within(to, from) { none } else { Move { from, to } }
}

// Where a path that's at or inside `from` ends up.
fn Move.destination(self, path: Pointer) -> Pointer {
  proved require is_within(path, @from)
  claim rebased(path, @from, @to) == result

  @to + path[@from.size..]
}

// `path` with `to` in the place of `from`. It's none if `path` doesn't begin with that, or if no
// list could be so long.
spec fn rebased(path: Pointer, from: Pointer, to: Pointer) -> Pointer? {
  opaque
  fits = to.size + path.size - from.size <= Size.max_items()
  if is_within(path, from) and fits { to + path[from.size..] } else { none }
}

spec fn Settings.node_if_rebased(self, path: Pointer, from: Pointer, to: Pointer) -> Node? {
  @node(try rebased(path, from, to))
}

// All that was at `from` is at `to` instead, where nothing was. The way there has records, and had
// no value. Nothing else differs.
pub spec fn Settings.has_moved(self, before: Settings, from: Pointer, to: Pointer) -> Bool {
  opaque
  before.nodes.has(from) and every path: Pointer {
    if is_within(path, from) {
      @node(path) is none
    } else if is_within(path, to) {
      before.node(path) is none and @node(path) == before.node_if_rebased(path, to, from)
    } else if is_within(to, path) and not path.is_empty() {
      before.node(path) is not some(:value(_)) and @node(path) is some(:record)
    } else {
      @node(path) == before.node(path)
    }
  }
}

// Whatever the rule is, each setting is either still in its place or else in its new one.
spec fn Settings.has_all_of(self, before: Settings, move: Move) -> Bool {
  opaque
  every path, node in before.nodes {
    @node(path) == node
      or (@node(path) is none and @node_if_rebased(path, move.from, move.to) == node)
  }
}

// No secret is taken anywhere, and none is made, even by what would be a reset.
spec fn Settings.has_same_secrets(self, before: Settings, secrets: Secrets) -> Bool {
  opaque
  every path: Pointer {
    @node(path) == before.node(path)
      or not (is_secret(secrets, path, before.node(path)) or is_secret(secrets, path, @node(path)))
  }
}

// Moves all that's at `from` to `to`, and returns what changed at both.
pub fn Settings.move(edit self, scope: Scope, move: Move, by: EditId) -> Changes {
  claim if fails { identical(self, old self) }
  claim if succeeds { @has_moved(old self, move.from, move.to) }
  claim @has_all_of(old self, move) and @has_same_secrets(old self, scope.secrets)
  claim @keeps_what_is_outside(old self, scope.grant) and @keeps_secrets(old self, scope, move.from)
  claim if succeeds {
    @differs_just_by(old self, result, by)
      and is_from_a_tree(result)
      and @notes_kept(old self, result, by)
      and @notes_turn(old self, result, by)
      and (old self).is_move_plan(scope, move, result)
  }

  // It's refused just for an objection, or for a limit.
  claim if (old self).objection_to(scope, move) is some(reason) {
    fails Refusal(given) and given == reason
  }

  claim if fails Refusal(reason) {
    (old self).objection_to(scope, move) == reason or reason is :too_large | :too_many_paths
  }

  claim if (old self).plan_move(scope, move) returns changes {
    if not (old self).grant_has_room_for(scope, changes) {
      fails Refusal.too_large
    } else if not (old self).grant_has_room_to_stamp(scope, changes) {
      fails Refusal.too_many_paths
    } else {
      succeeds and identical(result, changes)
    }
  }

  changes = @plan_move(scope, move)
  proof a_move_leaves_a_tree(self, scope, move, changes)
  @apply(scope, changes, by)
  proof a_move_is_exact(old self, self, scope, move, changes, by)
  proof a_move_loses_nothing(old self, self, scope, move)
  proof a_move_stays_in_scope(old self, self, scope, move)
  changes
}

// Whether undoing a move with these changes takes each part of a secret to where it's still one.
pub spec fn returns_secrets_safely(
  from: Pointer,
  to: Pointer,
  changes: Changes,
  secrets: Secrets,
) -> Bool {
  opaque
  every path, change in changes {
    if rebased(path, from, to) is some(moved) and is_secret(secrets, moved, change.before) {
      is_secret(secrets, path, change.before)
    }
  }
}

// Returns whether undoing this move, which made these changes, would carry anything out of a
// secret.
fn Move.undo_reveals(self, changes: Changes, secrets: Secrets) -> Bool {
  claim result == not returns_secrets_safely(@from, @to, changes, secrets)

  changes.any((path, change) => {
    is_within(path, @from)
      and is_secret(secrets, @destination(path), change.before)
      and not is_secret(secrets, path, change.before)
  })
}

// Why a move is refused, whatever room the grant has.
pub spec fn Settings.objection_to(self, scope: Scope, move: Move) -> Refusal? {
  opaque
  (from, to, secrets) = (move.from, move.to, scope.secrets)
  is_lent = scope.grant.covers(from) and scope.grant.covers(to)
  if not is_lent or @hides(secrets, from) or @hides(secrets, to) { return :outside_grant }
  if @node(from) is none { return :nothing_to_move }
  if @node(to) is not none { return :already_there }
  if @has_value_on_way(to) { return :value_in_the_way }
  if @holds_secret(secrets, from) or @would_make_secret(secrets, move) { return :outside_grant }
  if @would_be_too_long(move) { :too_large } else { none }
}

spec fn Settings.has_value_on_way(self, to: Pointer) -> Bool {
  opaque
  any path, node in @nodes { is_within(to, path) and node is :value(_) }
}

spec fn Settings.would_make_secret(self, secrets: Secrets, move: Move) -> Bool {
  opaque
  any path, node in @nodes {
    rebased(path, move.from, move.to) is some(moved) and is_secret(secrets, moved, node)
  }
}

spec fn Settings.would_be_too_long(self, move: Move) -> Bool {
  opaque
  any path, _ in @nodes {
    is_within(path, move.from)
      and not (rebased(path, move.from, move.to) is some(moved) and pointers.is_valid(moved))
  }
}

spec fn Settings.node_once_moved(self, move: Move, path: Pointer) -> Node? {
  if is_within(path, move.from) { return none }
  if is_within(path, move.to) { return @node_if_rebased(path, move.to, move.from) }
  if is_within(move.to, path) and not path.is_empty() { :record } else { @node(path) }
}

// What a move that's accepted does at `path`.
spec fn Settings.move_at(self, move: Move, path: Pointer) -> Change? {
  after = @node_once_moved(move, path)
  if after == @node(path) { none } else { @change_to(path, after) }
}

spec fn Settings.is_move_plan(self, scope: Scope, move: Move, changes: Changes) -> Bool {
  opaque
  @objection_to(scope, move) is none
    and every path: Pointer { changes.get(path) == @move_at(move, path) }
}

fn Settings.plan_move(self, scope: Scope, move: Move) -> Changes {
  claim if succeeds { @is_move_plan(scope, move, result) }
  claim succeeds == (@objection_to(scope, move) is none)
  claim if fails Refusal(reason) { @objection_to(scope, move) == reason }

  (from, to) = (move.from, move.to)
  held = @held_back(scope.secrets)
  if not scope.grant.covers(from) or not scope.grant.covers(to) { fail Refusal.outside_grant }
  if held.hides(from) or held.hides(to) { fail Refusal.outside_grant }
  if not @nodes.has(from) { fail Refusal.nothing_to_move }
  if @nodes.has(to) { fail Refusal.already_there }
  if @finds_value_on_way(to) { fail Refusal.value_in_the_way }

  // Secrets come before sizes, or a refusal would tell how deep or how large one is.
  if held.holds_secret(from) or @makes_secret(scope.secrets, move) { fail Refusal.outside_grant }
  if not @fits_once_moved(move) { fail Refusal.too_large }

  @changes_for(move)
}

fn Settings.finds_value_on_way(self, to: Pointer) -> Bool {
  claim result == @has_value_on_way(to)

  pointers.way_to(to).any(path => @node(path) is some(:value(_)))
}

fn Settings.makes_secret(self, secrets: Secrets, move: Move) -> Bool {
  claim result == @would_make_secret(secrets, move)

  @nodes.any((path, node) => {
    is_within(path, move.from) and is_secret(secrets, move.destination(path), node)
  })
}

fn Settings.fits_once_moved(self, move: Move) -> Bool {
  claim result == not @would_be_too_long(move)

  @nodes.all(
    (path, _) => not is_within(path, move.from) or pointers.is_valid(move.destination(path))
  )
}

fn Settings.changes_for(self, move: Move) -> Changes {
  proved require @node(move.to) is none and not @has_value_on_way(move.to)
  claim every path: Pointer { result.get(path) == @move_at(move, path) }

  var changes = Changes()
  way = pointers.way_to(pointers.parent(move.to))
  for at, path in way {
    invariant every other: Pointer {
      is_made = way[..at].has(other) and not @nodes.has(other)
      changes.get(other) == if is_made { some(@change_to(other, :record)) } else { none }
    }

    if not @nodes.has(path) { changes[path] = @change_to(path, :record) }
  }

  prove every path: Pointer {
    way.has(path) == (is_above(path, move.to) and not path.is_empty())
  }

  prove every path: Pointer {
    is_moved = is_within(path, move.from) or is_within(path, move.to)
    changes.get(path) == if is_moved { none } else { @move_at(move, path) }
  }

  spec records = changes
  proof rebasing_goes_back(move.from, move.to)
  proof nothing_is_below(self, move.to)
  for path, node in @nodes {
    // Each path that has moved so far has its two changes.
    invariant every other: Pointer {
      source = if is_within(other, move.from) {
        some(other)
      } else {
        rebased(other, move.to, move.from)
      }

      is_done = source is some(moved) and @nodes.has(moved) and not _rest.has(moved)
      changes.get(other) == if is_done { @move_at(move, other) } else { records.get(other) }
    }

    if not is_within(path, move.from) { continue }

    destination = move.destination(path)
    changes[path] = @change_to(path, none)
    changes[destination] = @change_to(destination, node)
  }

  changes
}

fn Settings.change_to(self, path: Pointer, after: Node?) -> Change {
  Change { before: @node(path), after, stamp_before: @stamp(path) }
}
