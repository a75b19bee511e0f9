// Lemmas about a write that's accepted, which `Settings.replace` needs.
part of setting_tree

proof fn secrets_are_hidden(settings: Settings, secrets: Secrets, path: Pointer) {
  claim if secrets.covers(path) or is_secret(secrets, path, settings.node(path)) {
    settings.hides(secrets, path)
  }
}

spec fn Settings.node_after(self, changes: Changes, path: Pointer) -> Node? {
  if changes.get(path) is some(change) { change.after } else { @node(path) }
}

// Whether each of these is a real change to what's stored, and together they leave a tree.
spec fn Settings.can_apply(self, changes: Changes) -> Bool {
  every path: Pointer {
    parent = pointers.parent(path)
    (changes.get(path) is not some(change)
        or (change.before == @node(path)
          and change.after != change.before
          and change.stamp_before == @stamp(path)))
      and if @node_after(changes, path) is not none {
        not path.is_empty() and (parent.is_empty() or @node_after(changes, parent) is some(:record))
      }
  }
}

// Whether `changes` are just what an accepted write does.
spec fn Settings.is_plan(
  self,
  scope: Scope,
  top: Pointer,
  wanted: Document,
  changes: Changes,
) -> Bool {
  opaque
  @objection(scope, top, wanted) is none
    and every path: Pointer { changes.get(path) == @change_at(scope, top, wanted, path) }
}

proof fn a_plan_leaves_a_tree(
  settings: Settings,
  scope: Scope,
  top: Pointer,
  wanted: Document,
  changes: Changes,
) {
  require settings.is_plan(scope, top, wanted, changes)
  claim is_from_a_tree(changes) and settings.can_apply(changes)

  // A record is replaced only along with all that it holds.
  prove every path, _ in settings.nodes {
    if settings.is_replaced(scope, top, wanted, pointers.parent(path)) {
      settings.is_replaced(scope, top, wanted, path)
    }
  }
}

proof fn a_plan_stays_in_scope(
  settings: Settings,
  scope: Scope,
  top: Pointer,
  wanted: Document,
  changes: Changes,
  path: Pointer,
) {
  require settings.is_plan(scope, top, wanted, changes)
  claim if changes.get(path) is some(change) { is_in_scope(scope, top, wanted, path, change) }

  secrets_are_hidden(settings, scope.secrets, path)
}
