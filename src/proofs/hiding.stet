// A technician can't tell two employees' settings apart by what's hidden in them.
part of setting_tree

// Outside the grant and in secrets, `a` and `b` may have any values, and anything at all below a
// mask. But where a list is on the way to both a secret and a branch, they both have one.
pub spec fn look_alike(a: Settings, b: Settings, scope: Scope) -> Bool {
  every path: Pointer {
    a.seen(scope, path) == b.seen(scope, path)
      and if scope.grant.reaches(path) and not scope.secrets.covers(path) {
        a.stamp(path) == b.stamp(path)
          and a.has_secret_at(scope.secrets, path) == b.has_secret_at(scope.secrets, path)
      }
  }
}

pub proof fn a_view_tells_nothing_hidden(a: Settings, b: Settings, scope: Scope, top: Pointer) {
  require look_alike(a, b, scope)
  claim a.is_open_to(scope, top) == b.is_open_to(scope, top)
  claim a.view(scope, top) == b.view(scope, top)

  alike_at(a, b, scope, top)
}

// All that a write asks about a path has the same answer in both.
spec fn is_alike_at(a: Settings, b: Settings, scope: Scope, path: Pointer) -> Bool {
  (grant, secrets) = (scope.grant, scope.secrets)
  if not grant.reaches(path) { return true }
  if a.hides(secrets, path) != b.hides(secrets, path) { return false }
  if a.hides(secrets, path) { return true }

  a.stamp(path) == b.stamp(path)
    and if grant.covers(path) {
      a.node(path) == b.node(path)
        and a.holds_secret(secrets, path) == b.holds_secret(secrets, path)
    } else {
      (a.node(path) is none) == (b.node(path) is none)
        and (a.node(path) is some(:record)) == (b.node(path) is some(:record))
    }
}

proof fn alike_at(a: Settings, b: Settings, scope: Scope, path: Pointer) {
  require look_alike(a, b, scope)
  claim is_alike_at(a, b, scope, path)

  (grant, secrets) = (scope.grant, scope.secrets)
  prove every top: Pointer {
    if grant.reaches(top) {
      a.has_secret_at(secrets, top) == b.has_secret_at(secrets, top)
    }
  } by {
    prove a.seen(scope, top) == b.seen(scope, top)
  }

  prove every top: Pointer {
    if grant.reaches(path) and is_within(path, top) { grant.reaches(top) }
  }

  prove every top: Pointer {
    if grant.covers(path) and is_within(top, path) { grant.reaches(top) }
  }

  prove if grant.reaches(path) { a.hides(secrets, path) == b.hides(secrets, path) }
  prove if grant.covers(path) {
    a.holds_secret(secrets, path) == b.holds_secret(secrets, path)
  }
}

spec fn are_alike_everywhere(a: Settings, b: Settings, scope: Scope) -> Bool {
  every path: Pointer { is_alike_at(a, b, scope, path) }
}

proof fn same_objection(a: Settings, b: Settings, scope: Scope, top: Pointer, wanted: Document) {
  require are_alike_everywhere(a, b, scope)
  claim a.objection(scope, top, wanted) == b.objection(scope, top, wanted)

  prove every path, node in wanted.nodes {
    a.can_take(scope, path, node) == b.can_take(scope, path, node)
  }

  prove every path in wanted.masked { a.is_unmasked(scope, path) == b.is_unmasked(scope, path) }

  prove every path, node in wanted.nodes {
    if a.can_take(scope, path, node)
        or (is_reset(scope, top, wanted.nodes.get(top)) and path == top) {
      (a.node(path) is some(stored)
          and stored != node
          and not a.is_replaced(scope, top, wanted, path))
        == (b.node(path) is some(found)
          and found != node
          and not b.is_replaced(scope, top, wanted, path))
    }
  }
}

proof fn same_change(
  a: Settings,
  b: Settings,
  scope: Scope,
  top: Pointer,
  wanted: Document,
  path: Pointer,
) {
  require is_alike_at(a, b, scope, path), not scope.secrets.covers(path)
  require a.objection(scope, top, wanted) is none, b.objection(scope, top, wanted) is none
  claim a.change_at(scope, top, wanted, path) == b.change_at(scope, top, wanted, path)
}

pub data Write { scope: Scope, top: Pointer, wanted: Document, by: EditId? }

// Whether a write that was accepted took the settings from `before` to these.
spec fn Settings.is_written(self, before: Settings, write: Write, changes: Changes) -> Bool {
  opaque
  before.is_plan(write.scope, write.top, write.wanted, changes)
    and @differs_just_by(before, changes, write.by)
}

proof fn still_alike(
  a: Settings,
  b: Settings,
  after_a: Settings,
  after_b: Settings,
  write: Write,
  in_a: Changes,
  in_b: Changes,
) {
  require look_alike(a, b, write.scope), agree_outside(in_a, in_b, write.scope.secrets)
  require after_a.is_written(a, write, in_a), after_b.is_written(b, write, in_b)
  claim look_alike(after_a, after_b, write.scope)

  Write { scope, top, wanted, .. } = write
  prove every path: Pointer {
    if scope.secrets.covers(path) {
      after_a.has_secret_from(a, write, path) and after_b.has_secret_from(b, write, path)
    }
  } by {
    // A secret has what a reset put there in both, or else is untouched in both.
    only_a_reset_writes_a_secret(a, after_a, write, in_a, path)
    only_a_reset_writes_a_secret(b, after_b, write, in_b, path)
  }

  prove every path: Pointer {
    after_a.node(path) == after_b.node(path)
      or (after_a.node(path) == a.node(path) and after_b.node(path) == b.node(path))
  }
}

spec fn Settings.has_secret_from(self, before: Settings, write: Write, path: Pointer) -> Bool {
  Write { scope, top, wanted, .. } = write
  is_replaced = is_reset(scope, top, wanted.nodes.get(top)) and is_within(path, top)
  @node(path) == if is_replaced { wanted.nodes.get(path) } else { before.node(path) }
}

proof fn only_a_reset_writes_a_secret(
  before: Settings,
  after: Settings,
  write: Write,
  changes: Changes,
  path: Pointer,
) {
  require after.is_written(before, write, changes), write.scope.secrets.covers(path)
  claim after.has_secret_from(before, write, path)

  a_plan_stays_in_scope(before, write.scope, write.top, write.wanted, changes, path)
}

type Outcome = accepted(Changes) | refused(Refusal)

// Both are refused for the same reason, or both make the same changes outside the secrets.
spec fn are_alike(a: Outcome, b: Outcome, secrets: Secrets) -> Bool {
  match (a, b) {
    (:accepted(in_a), :accepted(in_b)) => agree_outside(in_a, in_b, secrets)
    (:refused(for_a), :refused(for_b)) => for_a == for_b
    else => false
  }
}

spec fn agree_outside(a: Changes, b: Changes, secrets: Secrets) -> Bool {
  every path: Pointer { secrets.covers(path) or a.get(path) == b.get(path) }
}

// A technician's write, even a reset, gets the same answer from both, and leaves them looking
// alike. So no series of writes and views tells them apart either.
pub fn a_write_tells_nothing_hidden(a: Settings, b: Settings, write: Write) -> ProofOnly<Bool>
    fails nothing {
  proved require look_alike(a, b, write.scope) and write.by is not none
  claim result

  Write { scope, top, wanted, .. } = write
  prove every path: Pointer { is_alike_at(a, b, scope, path) } by { alike_at(a, b, scope, path) }
  proof same_objection(a, b, scope, top, wanted)

  var after_a = copy a, after_b = copy b
  (plan_a, outcome_a) = attempt(edit after_a, write)
  (plan_b, outcome_b) = attempt(edit after_b, write)
  if (plan_a, plan_b) is (some(in_a), some(in_b)) {
    prove every path: Pointer {
      if not scope.secrets.covers(path) { in_a.get(path) == in_b.get(path) }
    } by {
      same_change(a, b, scope, top, wanted, path)
    }

    proof same_room(a, b, scope, in_a, in_b)
    if outcome_a is :accepted(_) {
      proof still_alike(a, b, after_a, after_b, write, in_a, in_b)
    }
  }

  proof_only(are_alike(outcome_a, outcome_b, scope.secrets) and look_alike(after_a, after_b, scope))
}

spec fn Settings.limit_passed(self, scope: Scope, by: EditId?, changes: Changes) -> Refusal? {
  added = size_added(scope, SpecMap.of(changes))
  if added > 0 and size_seen(scope, SpecMap.of(@nodes)) + added > max_size { return :too_large }

  stamped = stamps_added(scope, SpecMap.of(changes))
  is_full = stamped != 0 and @stamps_within(scope, SpecMap.of(@stamps)) + stamped > max_stamps_size
  if by is not none and is_full { :too_many_paths } else { none }
}

// Makes a write. Unless there's an objection, this also returns what it would have changed.
fn attempt(edit settings: Settings, write: Write) -> (Changes?, Outcome) {
  proved require write.by is not none
  spec was = old settings
  spec objection = was.objection(write.scope, write.top, write.wanted)
  claim if result.0 is some(planned) {
    was.is_plan(write.scope, write.top, write.wanted, planned)
  } else {
    objection is not none
  }

  claim match result.1 {
    :accepted(changes) => result.0 is some(planned)
      and identical(changes, planned)
      and was.limit_passed(write.scope, write.by, planned) is none
      and settings.is_written(was, write, planned)
    :refused(reason) => identical(settings, was)
      and (if result.0 is some(planned) {
        was.limit_passed(write.scope, write.by, planned)
      } else {
        objection
      }) == reason
  }

  plan = plan_or_none(settings, write)
  if plan is some(planned) {
    _ = (
      settings.grant_has_room_for(write.scope, planned),
      settings.grant_has_room_to_stamp(write.scope, planned),
    )
  }

  changes = settings.replace(write.scope, write.top, write.wanted, write.by) catch Refusal(reason) {
    return (plan, :refused(reason))
  }

  (plan, :accepted(changes))
}

fn plan_or_none(settings: Settings, write: Write) -> Changes? {
  settings.plan(write.scope, write.top, write.wanted) catch _ { return none }
}

proof fn same_room(a: Settings, b: Settings, scope: Scope, in_a: Changes, in_b: Changes) {
  require look_alike(a, b, scope), are_alike_everywhere(a, b, scope)
  require agree_outside(in_a, in_b, scope.secrets)
  claim size_seen(scope, SpecMap.of(a.nodes)) == size_seen(scope, SpecMap.of(b.nodes))
  claim a.stamps_within(scope, SpecMap.of(a.stamps)) == b.stamps_within(scope, SpecMap.of(b.stamps))
  claim size_added(scope, SpecMap.of(in_a)) == size_added(scope, SpecMap.of(in_b))
  claim stamps_added(scope, SpecMap.of(in_a)) == stamps_added(scope, SpecMap.of(in_b))

  same_sum(SpecMap.of(a.nodes), SpecMap.of(b.nodes), it => if is_allowed(scope, it.key, it.value) {
    exact_size(it.key, it.value)
  } else {
    0
  })

  same_sum(SpecMap.of(a.stamps), SpecMap.of(b.stamps), it => a.stamp_size(scope, it.key))

  same_sum(SpecMap.of(in_a), SpecMap.of(in_b), it => size_added_at(scope, it.key, it.value))
  same_sum(SpecMap.of(in_a), SpecMap.of(in_b), it => stamp_added_at(scope, it.key, it.value))
}

// Two maps have the same sum if each path adds the same to both, in whatever order they're kept.
proof fn same_sum<V>(
  a: SpecMap<Pointer, V>,
  b: SpecMap<Pointer, V>,
  amount: fn(MapEntry<Pointer, V>) -> Int,
) {
  require every key: Pointer {
    (if a.get(key) is some(value) { amount(MapEntry { key, value }) } else { 0 })
      == (if b.get(key) is some(value) { amount(MapEntry { key, value }) } else { 0 })
  }

  claim a.entry_list().sum(amount) == b.entry_list().sum(amount)
  decreases a.size() + b.size()

  if (a.entry_list().first() else b.entry_list().first()) is some(entry) {
    same_sum(a.without(entry.key), b.without(entry.key), amount)
  }
}
