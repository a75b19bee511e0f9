// Lemmas about a move, which `an_edit_tells_nothing_hidden` needs.
part of setting_tree

// Whether all of the branch at `top` is granted, and none of it is held back.
spec fn Settings.shows_all_of(self, scope: Scope, top: Pointer) -> Bool {
  scope.grant.covers(top)
    and not @hides(scope.secrets, top)
    and not @holds_secret(scope.secrets, top)
}

proof fn same_inside(a: Settings, b: Settings, scope: Scope, top: Pointer, path: Pointer) {
  require look_alike(a, b, scope), a.shows_all_of(scope, top), b.shows_all_of(scope, top)
  claim if is_within(path, top) { a.node(path) == b.node(path) }

  if is_within(path, top) {
    a_secret_is_held(a, scope.secrets, top, path)
    a_secret_is_held(b, scope.secrets, top, path)
  }
}

proof fn same_objection_to(a: Settings, b: Settings, scope: Scope, move: Move) {
  require look_alike(a, b, scope), are_alike_everywhere(a, b, scope)
  claim a.objection_to(scope, move) == b.objection_to(scope, move)

  (from, to, secrets) = (move.from, move.to, scope.secrets)
  if scope.grant.covers(to) and not a.hides(secrets, to) { same_way(a, b, scope, to) }
  if a.shows_all_of(scope, from) {
    prove every path: Pointer {
      if is_within(path, from) { a.node(path) == b.node(path) }
    } by {
      same_inside(a, b, scope, from, path)
    }

    same_once_moved(a, b, secrets, move)
  }
}

proof fn same_way(a: Settings, b: Settings, scope: Scope, to: Pointer) {
  require are_alike_everywhere(a, b, scope), scope.grant.covers(to), not a.hides(scope.secrets, to)
  claim a.has_value_on_way(to) == b.has_value_on_way(to)

  prove every path: Pointer {
    if is_within(to, path) {
      (a.node(path) is some(:value(_))) == (b.node(path) is some(:value(_)))
    }
  }
}

proof fn same_once_moved(a: Settings, b: Settings, secrets: Secrets, move: Move) {
  require every path: Pointer {
    if is_within(path, move.from) { a.node(path) == b.node(path) }
  }

  claim a.would_make_secret(secrets, move) == b.would_make_secret(secrets, move)
  claim a.would_be_too_long(move) == b.would_be_too_long(move)
}

proof fn same_move_at(
  a: Settings,
  b: Settings,
  scope: Scope,
  move: Move,
  in_a: Changes,
  in_b: Changes,
  path: Pointer,
) {
  require look_alike(a, b, scope), is_alike_at(a, b, scope, path)
  require a.is_move_plan(scope, move, in_a), b.is_move_plan(scope, move, in_b)
  claim in_a.get(path) == in_b.get(path)

  (from, to, secrets) = (move.from, move.to, scope.secrets)
  prove a.shows_all_of(scope, from) and b.shows_all_of(scope, from)
  prove scope.grant.covers(to) and not a.hides(secrets, to)
  prove in_a.get(path) == a.move_at(move, path) and in_b.get(path) == b.move_at(move, path)
  if is_within(path, from) {
    a_secret_is_held(a, secrets, from, path)
  } else if is_within(path, to) {
    nothing_is_below(a, to)
    nothing_is_below(b, to)
    if rebased(path, to, from) is some(source) {
      prove goes_back(path, to, from)
      same_inside(a, b, scope, from, source)
      prove not a.would_make_secret(secrets, move)
      prove a.node(source) is none or not secrets.covers(path)
    }
  } else {
    prove not a.has_value_on_way(to)
  }
}

proof fn alike_after_same_changes(
  a: Settings,
  b: Settings,
  after_a: Settings,
  after_b: Settings,
  scope: Scope,
  in_a: Changes,
  in_b: Changes,
  by: EditId?,
) {
  require look_alike(a, b, scope), every path: Pointer { in_a.get(path) == in_b.get(path) }
  require after_a.differs_just_by(a, in_a, by), after_b.differs_just_by(b, in_b, by)
  claim look_alike(after_a, after_b, scope)
}
