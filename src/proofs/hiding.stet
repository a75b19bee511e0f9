// A technician can't tell two employees' settings apart by what's hidden in them.
part of setting_tree

// Outside the grant, `a` and `b` may have any values, and anything at all below a mask.
pub spec fn look_alike(a: Settings, b: Settings, grant: Grant) -> Bool {
  every path: Pointer {
    a.seen(grant, path) == b.seen(grant, path)
      and (not grant.reaches(path) or a.stamp(path) == b.stamp(path))
  }
}

pub proof fn a_view_tells_nothing_hidden(a: Settings, b: Settings, grant: Grant, top: Pointer) {
  require look_alike(a, b, grant)
  claim a.view(grant, top) == b.view(grant, top)
}

type Outcome = accepted(Changes) | refused(Refusal)

// A write gets the same answer from both, and leaves them looking alike. So no series of writes
// and views tells them apart either.
pub fn a_write_tells_nothing_hidden(a: Settings, b: Settings, write: Write) -> ProofOnly<Bool>
    fails nothing {
  proved require look_alike(a, b, write.grant)
  claim result

  Write { grant, top, wanted, .. } = write
  prove a.objection(grant, top, wanted) == b.objection(grant, top, wanted)
  if (plan_or_none(a, write), plan_or_none(b, write)) is (some(in_a), some(in_b)) {
    proof same_room(a, b, grant, in_a, in_b)
    same_size = a.has_room_for(grant, in_a) == b.has_room_for(grant, in_b)
    same_stamps = a.has_room_to_stamp(grant, in_a) == b.has_room_to_stamp(grant, in_b)
    prove same_size and same_stamps
  }

  var after_a = copy a, after_b = copy b
  outcomes = (attempt(edit after_a, write), attempt(edit after_b, write))
  prove outcomes.0 == outcomes.1
  prove look_alike(after_a, after_b, grant)
  proof_only(outcomes.0 == outcomes.1 and look_alike(after_a, after_b, grant))
}

fn plan_or_none(settings: Settings, write: Write) -> Changes? {
  settings.plan(write.grant, write.top, write.wanted) catch _ { return none }
}

fn attempt(edit settings: Settings, write: Write) -> Outcome {
  changes = settings.replace(write.grant, write.top, write.wanted, write.by) catch Refusal(reason) {
    return :refused(reason)
  }

  :accepted(changes)
}

proof fn same_room(a: Settings, b: Settings, grant: Grant, in_a: Changes, in_b: Changes) {
  require look_alike(a, b, grant), in_a == in_b
  claim size_seen(grant, SpecMap.of(a.nodes)) == size_seen(grant, SpecMap.of(b.nodes))
  claim stamps_within(grant, SpecMap.of(a.stamps)) == stamps_within(grant, SpecMap.of(b.stamps))
  claim size_added(SpecMap.of(in_a)) == size_added(SpecMap.of(in_b))
  claim stamps_added(SpecMap.of(in_a)) == stamps_added(SpecMap.of(in_b))

  same_sum(SpecMap.of(a.nodes), SpecMap.of(b.nodes), it => if is_allowed(grant, it.key, it.value) {
    exact_size(it.key, it.value)
  } else {
    0
  })

  same_sum(SpecMap.of(a.stamps), SpecMap.of(b.stamps), it => if grant.covers(it.key) {
    exact_size(it.key, :record)
  } else {
    0
  })

  same_sum(
    SpecMap.of(in_a),
    SpecMap.of(in_b),
    it => exact_size(it.key, it.value.after) - exact_size(it.key, it.value.before),
  )
  same_sum(SpecMap.of(in_a), SpecMap.of(in_b), it => if it.value.stamp_before is none {
    exact_size(it.key, :record)
  } else {
    0
  })
}

// Two maps have the same sum if each path adds the same to both, in whatever order they're kept.
proof fn same_sum<V>(
  a: SpecMap<Pointer, V>,
  b: SpecMap<Pointer, V>,
  amount: fn(MapEntry<Pointer, V>) -> Int,
) {
  require every key: Pointer {
    (if a.get(key) is some(value) { amount(MapEntry { key, value }) } else { 0 })
      == (if b.get(key) is some(value) { amount(MapEntry { key, value }) } else { 0 })
  }

  claim a.entry_list().sum(amount) == b.entry_list().sum(amount)
  decreases a.size() + b.size()

  if (a.entry_list().first() else b.entry_list().first()) is some(entry) {
    same_sum(a.without(entry.key), b.without(entry.key), amount)
  }
}
