// A technician can't tell two employees' settings apart by what's hidden in them.
part of setting_tree

// Outside the grant and in secrets, `a` and `b` may have any values, and anything at all below a
// mask. But where a list is on the way to both a secret and a branch, they both have one.
pub spec fn look_alike(a: Settings, b: Settings, scope: Scope) -> Bool {
  every path: Pointer {
    a.seen(scope, path) == b.seen(scope, path)
      and if scope.grant.reaches(path) and not scope.secrets.covers(path) {
        a.stamp(path) == b.stamp(path)
          and a.has_secret_at(scope.secrets, path) == b.has_secret_at(scope.secrets, path)
      }
  }
}

pub proof fn a_view_tells_nothing_hidden(a: Settings, b: Settings, scope: Scope, top: Pointer) {
  require look_alike(a, b, scope)
  claim a.is_open_to(scope, top) == b.is_open_to(scope, top)
  claim a.view(scope, top) == b.view(scope, top)

  alike_at(a, b, scope, top)
}

// All that a write asks about a path has the same answer in both.
spec fn is_alike_at(a: Settings, b: Settings, scope: Scope, path: Pointer) -> Bool {
  (grant, secrets) = (scope.grant, scope.secrets)
  if not grant.reaches(path) { return true }
  if a.hides(secrets, path) != b.hides(secrets, path) { return false }
  if a.hides(secrets, path) { return true }

  a.stamp(path) == b.stamp(path)
    and if grant.covers(path) {
      a.node(path) == b.node(path)
        and a.holds_secret(secrets, path) == b.holds_secret(secrets, path)
    } else {
      (a.node(path) is none) == (b.node(path) is none)
        and (a.node(path) is some(:record)) == (b.node(path) is some(:record))
    }
}

proof fn alike_at(a: Settings, b: Settings, scope: Scope, path: Pointer) {
  require look_alike(a, b, scope)
  claim is_alike_at(a, b, scope, path)

  (grant, secrets) = (scope.grant, scope.secrets)
  prove every top: Pointer {
    if grant.reaches(top) {
      a.has_secret_at(secrets, top) == b.has_secret_at(secrets, top)
    }
  } by {
    prove a.seen(scope, top) == b.seen(scope, top)
  }

  prove every top: Pointer {
    if grant.reaches(path) and is_within(path, top) { grant.reaches(top) }
  }

  prove every top: Pointer {
    if grant.covers(path) and is_within(top, path) { grant.reaches(top) }
  }

  prove if grant.reaches(path) { a.hides(secrets, path) == b.hides(secrets, path) }
  prove if grant.covers(path) {
    a.holds_secret(secrets, path) == b.holds_secret(secrets, path)
  }
}

spec fn are_alike_everywhere(a: Settings, b: Settings, scope: Scope) -> Bool {
  every path: Pointer { is_alike_at(a, b, scope, path) }
}

type Outcome = accepted(Changes) | refused(Refusal)

// Both are refused for the same reason, or both make the same changes outside the secrets.
spec fn are_alike(a: Outcome, b: Outcome, secrets: Secrets) -> Bool {
  match (a, b) {
    (:accepted(in_a), :accepted(in_b)) => agree_outside(in_a, in_b, secrets)
    (:refused(for_a), :refused(for_b)) => for_a == for_b
    else => false
  }
}

spec fn agree_outside(a: Changes, b: Changes, secrets: Secrets) -> Bool {
  every path: Pointer { secrets.covers(path) or a.get(path) == b.get(path) }
}

// A technician's write, reset or move gets the same answer from both, and leaves them looking
// alike. So no series of edits and views tells them apart either.
pub fn an_edit_tells_nothing_hidden(a: Settings, b: Settings, act: Act) -> ProofOnly<Bool>
    fails nothing {
  proved require look_alike(a, b, act.scope) and act.by is not none
  claim result

  scope = act.scope
  prove every path: Pointer { is_alike_at(a, b, scope, path) } by { alike_at(a, b, scope, path) }
  proof same_objection_to_act(a, b, act)

  var after_a = copy a, after_b = copy b
  (plan_a, outcome_a) = attempt(edit after_a, act)
  (plan_b, outcome_b) = attempt(edit after_b, act)
  if (plan_a, plan_b) is (some(in_a), some(in_b)) {
    proof same_plan(a, b, act, in_a, in_b)
    proof same_room(a, b, scope, in_a, in_b)
    if outcome_a is :accepted(_) {
      proof still_alike(a, b, after_a, after_b, act, in_a, in_b)
    }
  }

  proof_only(are_alike(outcome_a, outcome_b, scope.secrets) and look_alike(after_a, after_b, scope))
}

proof fn same_objection_to_act(a: Settings, b: Settings, act: Act) {
  require look_alike(a, b, act.scope), are_alike_everywhere(a, b, act.scope)
  claim a.objection_to_act(act) == b.objection_to_act(act)

  match act.kind {
    :replace(top, wanted) => same_objection(a, b, act.scope, top, wanted)
    :move(move) => same_objection_to(a, b, act.scope, move)
  }
}

proof fn same_plan(a: Settings, b: Settings, act: Act, in_a: Changes, in_b: Changes) {
  require look_alike(a, b, act.scope), are_alike_everywhere(a, b, act.scope)
  require a.is_act_plan(act, in_a), b.is_act_plan(act, in_b)
  claim agree_outside(in_a, in_b, act.scope.secrets)
  claim if act.kind is :move(_) {
    every path: Pointer { in_a.get(path) == in_b.get(path) }
  }

  match act.kind {
    :replace(top, wanted) => {
      prove every path: Pointer {
        if not act.scope.secrets.covers(path) { in_a.get(path) == in_b.get(path) }
      } by {
        same_change(a, b, act.scope, top, wanted, path)
      }
    }
    :move(move) => {
      prove every path: Pointer { in_a.get(path) == in_b.get(path) } by {
        same_move_at(a, b, act.scope, move, in_a, in_b, path)
      }
    }
  }
}

// Whether an act that was accepted took the settings from `before` to these.
spec fn Settings.is_result_of(self, before: Settings, act: Act, changes: Changes) -> Bool {
  opaque
  before.is_act_plan(act, changes) and @differs_just_by(before, changes, act.by)
}

proof fn still_alike(
  a: Settings,
  b: Settings,
  after_a: Settings,
  after_b: Settings,
  act: Act,
  in_a: Changes,
  in_b: Changes,
) {
  require look_alike(a, b, act.scope), are_alike_everywhere(a, b, act.scope)
  require after_a.is_result_of(a, act, in_a), after_b.is_result_of(b, act, in_b)
  claim look_alike(after_a, after_b, act.scope)

  same_plan(a, b, act, in_a, in_b)
  match act.kind {
    :replace(_, _) => alike_after_a_write(a, b, after_a, after_b, act, in_a, in_b)
    :move(_) => alike_after_same_changes(a, b, after_a, after_b, act.scope, in_a, in_b, act.by)
  }
}

spec fn Settings.limit_passed(self, scope: Scope, by: EditId?, changes: Changes) -> Refusal? {
  added = size_added(scope, SpecMap.of(changes))
  if added > 0 and size_seen(scope, SpecMap.of(@nodes)) + added > max_size { return :too_large }

  stamped = stamps_added(scope, SpecMap.of(changes))
  is_full = stamped != 0 and @stamps_within(scope, SpecMap.of(@stamps)) + stamped > max_stamps_size
  if by is not none and is_full { :too_many_paths } else { none }
}

// Makes an edit. Unless there's an objection, this also returns what it would have changed.
fn attempt(edit settings: Settings, act: Act) -> (Changes?, Outcome) {
  proved require act.by is not none
  spec was = old settings
  spec objection = was.objection_to_act(act)
  claim if result.0 is some(planned) {
    was.is_act_plan(act, planned) and objection is none
  } else {
    objection is not none
  }

  claim match result.1 {
    :accepted(changes) => result.0 is some(planned)
      and identical(changes, planned)
      and was.limit_passed(act.scope, act.by, planned) is none
      and settings.is_result_of(was, act, planned)
    :refused(reason) => identical(settings, was)
      and (if result.0 is some(planned) {
        was.limit_passed(act.scope, act.by, planned)
      } else {
        objection
      }) == reason
  }

  plan = settings.plan_act(act)
  if plan is some(planned) {
    // What `replace` and `move` claim about the limits supposes that these two return, since their
    // sums could overflow. Calling them shows that they do, so their answers aren't needed.
    _ = settings.grant_has_room_for(act.scope, planned)
    _ = settings.grant_has_room_to_stamp(act.scope, planned)
  }

  changes = settings.act(act) catch Refusal(reason) { return (plan, :refused(reason)) }
  (plan, :accepted(changes))
}

proof fn same_room(a: Settings, b: Settings, scope: Scope, in_a: Changes, in_b: Changes) {
  require look_alike(a, b, scope), are_alike_everywhere(a, b, scope)
  require agree_outside(in_a, in_b, scope.secrets)
  claim size_seen(scope, SpecMap.of(a.nodes)) == size_seen(scope, SpecMap.of(b.nodes))
  claim a.stamps_within(scope, SpecMap.of(a.stamps)) == b.stamps_within(scope, SpecMap.of(b.stamps))
  claim size_added(scope, SpecMap.of(in_a)) == size_added(scope, SpecMap.of(in_b))
  claim stamps_added(scope, SpecMap.of(in_a)) == stamps_added(scope, SpecMap.of(in_b))

  same_sum(SpecMap.of(a.nodes), SpecMap.of(b.nodes), it => if is_allowed(scope, it.key, it.value) {
    exact_size(it.key, it.value)
  } else {
    0
  })

  same_sum(SpecMap.of(a.stamps), SpecMap.of(b.stamps), it => a.stamp_size(scope, it.key))

  same_sum(SpecMap.of(in_a), SpecMap.of(in_b), it => size_added_at(scope, it.key, it.value))
  same_sum(SpecMap.of(in_a), SpecMap.of(in_b), it => stamp_added_at(scope, it.key, it.value))
}

// Two maps have the same sum if each path adds the same to both, in whatever order they're kept.
proof fn same_sum<V>(
  a: SpecMap<Pointer, V>,
  b: SpecMap<Pointer, V>,
  amount: fn(MapEntry<Pointer, V>) -> Int,
) {
  require every key: Pointer {
    (if a.get(key) is some(value) { amount(MapEntry { key, value }) } else { 0 })
      == (if b.get(key) is some(value) { amount(MapEntry { key, value }) } else { 0 })
  }

  claim a.entry_list().sum(amount) == b.entry_list().sum(amount)
  decreases a.size() + b.size()

  if (a.entry_list().first() else b.entry_list().first()) is some(entry) {
    same_sum(a.without(entry.key), b.without(entry.key), amount)
  }
}
