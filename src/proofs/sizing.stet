// No technician can fill an employee's settings past the limit.
part of setting_tree

// What the writer sees is within 256 KiB afterward, or else is no larger than it was.
pub fn no_edit_grows_past_the_limit(before: Settings, act: Act) -> ProofOnly<Bool> fails nothing {
  proved require act.by is not none
  claim result

  scope = act.scope
  var after = copy before
  changes = after.act(act) catch _ { return proof_only(true) }

  spec (was, now) = (SpecMap.of(before.nodes), SpecMap.of(after.nodes))
  proof changes_add_up(scope, was, now, SpecMap.of(changes))
  proof_only(size_seen(scope, now) <= max(size_seen(scope, was), 256 * 1_024))
}

proof fn changes_add_up(
  scope: Scope,
  was: SpecMap<Pointer, Node>,
  now: SpecMap<Pointer, Node>,
  changes: SpecMap<Pointer, Change>,
) {
  require every path: Pointer {
    if changes.get(path) is some(change) {
      change.before == was.get(path)
        and change.after == now.get(path)
        and (scope.secrets.covers(path)
          or ((change.before is not some(node) or is_allowed(scope, path, node))
            and (change.after is not some(node) or is_allowed(scope, path, node))))
    } else {
      was.get(path) == now.get(path)
    }
  }

  claim size_seen(scope, now) == size_seen(scope, was) + size_added(scope, changes)
  decreases changes.size()

  if changes.entry_list().first() is some(entry) {
    changes_add_up(
      scope,
      was.without(entry.key),
      now.without(entry.key),
      changes.without(entry.key),
    )
  } else {
    same_sum(was, now, it => if is_allowed(scope, it.key, it.value) {
      exact_size(it.key, it.value)
    } else {
      0
    })
  }
}
