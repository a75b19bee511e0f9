// A technician can't tell two employees' settings apart by what's hidden in them.
part of setting_tree

// Outside the grant and in secrets, `a` and `b` may have any values, and anything at all below a
// mask. But where a list is on the way to both a secret and a branch, they both have one.
pub spec fn look_alike(a: Settings, b: Settings, scope: Scope) -> Bool {
  every path: Pointer {
    a.seen(scope, path) == b.seen(scope, path)
      and if scope.grant.reaches(path) and not scope.secrets.covers(path) {
        a.stamp(path) == b.stamp(path)
          and a.has_secret_at(scope.secrets, path) == b.has_secret_at(scope.secrets, path)
      }
  }
}

pub proof fn a_view_tells_nothing_hidden(a: Settings, b: Settings, scope: Scope, top: Pointer) {
  require look_alike(a, b, scope)
  claim a.is_open_to(scope, top) == b.is_open_to(scope, top)
  claim a.view(scope, top) == b.view(scope, top)
}

type Outcome = accepted(Changes) | refused(Refusal)

// Both are refused for the same reason, or both make the same changes outside the secrets.
spec fn are_alike(a: Outcome, b: Outcome, secrets: Secrets) -> Bool {
  match (a, b) {
    (:accepted(in_a), :accepted(in_b)) => agree_outside(in_a, in_b, secrets)
    (:refused(for_a), :refused(for_b)) => for_a == for_b
    else => false
  }
}

spec fn agree_outside(a: Changes, b: Changes, secrets: Secrets) -> Bool {
  every path: Pointer { secrets.covers(path) or a.get(path) == b.get(path) }
}

// A write, even a reset, gets the same answer from both, and leaves them looking alike. So no
// series of writes and views tells them apart either.
pub fn a_write_tells_nothing_hidden(a: Settings, b: Settings, write: Write) -> ProofOnly<Bool>
    fails nothing {
  proved require look_alike(a, b, write.scope)
  claim result

  Write { scope, top, wanted, .. } = write
  prove a.objection(scope, top, wanted) == b.objection(scope, top, wanted)
  if (plan_or_none(a, write), plan_or_none(b, write)) is (some(in_a), some(in_b)) {
    proof same_room(a, b, scope, in_a, in_b)
    same_size = a.has_room_for(scope, in_a) == b.has_room_for(scope, in_b)
    same_stamps = a.has_room_to_stamp(scope, in_a) == b.has_room_to_stamp(scope, in_b)
    prove same_size and same_stamps
  }

  var after_a = copy a, after_b = copy b
  outcomes = (attempt(edit after_a, write), attempt(edit after_b, write))
  prove are_alike(outcomes.0, outcomes.1, scope.secrets)
  prove look_alike(after_a, after_b, scope)
  proof_only(
    are_alike(outcomes.0, outcomes.1, scope.secrets) and look_alike(after_a, after_b, scope)
  )
}

fn plan_or_none(settings: Settings, write: Write) -> Changes? {
  settings.plan(write.scope, write.top, write.wanted) catch _ { return none }
}

fn attempt(edit settings: Settings, write: Write) -> Outcome {
  changes = settings.replace(write.scope, write.top, write.wanted, write.by) catch Refusal(reason) {
    return :refused(reason)
  }

  :accepted(changes)
}

proof fn same_room(a: Settings, b: Settings, scope: Scope, in_a: Changes, in_b: Changes) {
  require look_alike(a, b, scope), agree_outside(in_a, in_b, scope.secrets)
  claim size_seen(scope, SpecMap.of(a.nodes)) == size_seen(scope, SpecMap.of(b.nodes))
  claim a.stamps_within(scope, SpecMap.of(a.stamps)) == b.stamps_within(scope, SpecMap.of(b.stamps))
  claim size_added(scope, SpecMap.of(in_a)) == size_added(scope, SpecMap.of(in_b))
  claim stamps_added(scope, SpecMap.of(in_a)) == stamps_added(scope, SpecMap.of(in_b))

  same_sum(SpecMap.of(a.nodes), SpecMap.of(b.nodes), it => if is_allowed(scope, it.key, it.value) {
    exact_size(it.key, it.value)
  } else {
    0
  })

  same_sum(SpecMap.of(a.stamps), SpecMap.of(b.stamps), it => a.stamp_size(scope, it.key))

  same_sum(SpecMap.of(in_a), SpecMap.of(in_b), it => size_added_at(scope, it.key, it.value))
  same_sum(SpecMap.of(in_a), SpecMap.of(in_b), it => stamp_added_at(scope, it.key, it.value))
}

// Two maps have the same sum if each path adds the same to both, in whatever order they're kept.
proof fn same_sum<V>(
  a: SpecMap<Pointer, V>,
  b: SpecMap<Pointer, V>,
  amount: fn(MapEntry<Pointer, V>) -> Int,
) {
  require every key: Pointer {
    (if a.get(key) is some(value) { amount(MapEntry { key, value }) } else { 0 })
      == (if b.get(key) is some(value) { amount(MapEntry { key, value }) } else { 0 })
  }

  claim a.entry_list().sum(amount) == b.entry_list().sum(amount)
  decreases a.size() + b.size()

  if (a.entry_list().first() else b.entry_list().first()) is some(entry) {
    same_sum(a.without(entry.key), b.without(entry.key), amount)
  }
}
