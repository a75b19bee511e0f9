// Lemmas about a move that's accepted, which `Settings.move` needs.
part of setting_tree

spec fn goes_back(path: Pointer, from: Pointer, to: Pointer) -> Bool {
  moved = rebased(path, from, to) else return true
  is_within(path, from) and is_within(moved, to) and rebased(moved, to, from) == path
}

proof fn rebasing_goes_back(from: Pointer, to: Pointer) {
  claim every path: Pointer { goes_back(path, from, to) and goes_back(path, to, from) }
  claim rebased(to, to, from) == from
}

proof fn rebasing_keeps_parents(path: Pointer, from: Pointer, to: Pointer) {
  claim if path != from and rebased(path, from, to) is some(moved) {
    rebased(pointers.parent(path), from, to) == pointers.parent(moved)
  }
}

proof fn nothing_is_below(settings: Settings, top: Pointer) {
  require not top.is_empty(), settings.node(top) is none
  claim every path, _ in settings.nodes { not is_within(path, top) } by {
    if is_within(path, top) { only_records_hold(settings.nodes, path, top) }
  }
}

// What's at `path` once a move's changes are made.
proof fn moved_at(settings: Settings, scope: Scope, move: Move, changes: Changes, path: Pointer) {
  require settings.is_move_plan(scope, move, changes)
  claim settings.node_after(changes, path) == settings.node_once_moved(move, path)
}

proof fn a_move_leaves_a_tree(settings: Settings, scope: Scope, move: Move, changes: Changes) {
  require settings.is_move_plan(scope, move, changes)
  claim is_from_a_tree(changes) and settings.can_apply(changes)

  prove every path: Pointer {
    parent = pointers.parent(path)
    if settings.node_after(changes, path) is not none {
      not path.is_empty()
        and (parent.is_empty() or settings.node_after(changes, parent) is some(:record))
    }
  } by {
    moved_at(settings, scope, move, changes, path)
    moved_at(settings, scope, move, changes, pointers.parent(path))
    rebasing_keeps_parents(path, move.to, move.from)
    held_after_a_move(settings, move, path)
  }
}

proof fn held_after_a_move(settings: Settings, move: Move, path: Pointer) {
  require settings.node_once_moved(move, path) is not none
  claim not path.is_empty()
  claim path.size == 1 or settings.node_once_moved(move, pointers.parent(path)) is some(:record)
}

proof fn a_move_is_exact(
  before: Settings,
  after: Settings,
  scope: Scope,
  move: Move,
  changes: Changes,
  by: EditId,
) {
  require before.is_move_plan(scope, move, changes), after.differs_just_by(before, changes, by)
  claim after.has_moved(before, move.from, move.to) and before.objection_to(scope, move) is none

  nothing_is_below(before, move.to)
  prove every path: Pointer { after.node(path) == before.node_once_moved(move, path) }
}

proof fn a_move_loses_nothing(before: Settings, after: Settings, scope: Scope, move: Move) {
  require after.has_moved(before, move.from, move.to), before.objection_to(scope, move) is none
  claim after.has_all_of(before, move)

  rebasing_goes_back(move.from, move.to)
}

proof fn a_move_stays_in_scope(before: Settings, after: Settings, scope: Scope, move: Move) {
  require after.has_moved(before, move.from, move.to), before.objection_to(scope, move) is none
  claim after.keeps_what_is_outside(before, scope.grant)
  claim after.has_same_secrets(before, scope.secrets)
    and after.keeps_secrets(before, scope, move.from)

  prove every path, node in before.nodes {
    if is_within(path, move.from) { not is_secret(scope.secrets, path, node) }
  } by {
    a_secret_is_held(before, scope.secrets, move.from, path)
  }

  prove every path: Pointer {
    if after.node(path) != before.node(path) {
      not is_secret(scope.secrets, path, after.node(path))
    }
  } by {
    a_move_makes_no_secret(before, after, scope, move, path)
  }
}

proof fn a_move_makes_no_secret(
  before: Settings,
  after: Settings,
  scope: Scope,
  move: Move,
  path: Pointer,
) {
  require after.has_moved(before, move.from, move.to), before.objection_to(scope, move) is none
  claim after.node(path) == before.node(path)
    or not is_secret(scope.secrets, path, after.node(path))

  prove not scope.secrets.covers(move.to) and not before.would_make_secret(scope.secrets, move)
  prove goes_back(path, move.to, move.from)
  prove if is_within(move.to, path) { not scope.secrets.covers(path) }
}

// A secret that's at or inside `top` begins either there or below it, or else above it.
proof fn a_secret_is_held(settings: Settings, secrets: Secrets, top: Pointer, path: Pointer) {
  require is_within(path, top)
  claim if is_secret(secrets, path, settings.node(path)) {
    settings.hides(secrets, top) or settings.holds_secret(secrets, top)
  }

  decreases path.size

  if path != top {
    a_secret_is_held(settings, secrets, top, pointers.parent(path))
  }
}
