// What someone may see of the settings, and the masked view that they get.
part of setting_tree

// A view shows this in place of a hidden value or record. It's an object, so no value is like it.
pub const mask = `{"$masked":true}`

// A record on the way to a branch counts, since the node says nothing of what the record holds.
fn is_granted(grant: Grant, path: Pointer, node: Node) -> Bool {
  grant.covers(path) or (node is :record and grant.leads_through(path))
}

// Returns whether someone with this scope may see or write such a node.
fn is_allowed(scope: Scope, path: Pointer, node: Node) -> Bool {
  is_granted(scope.grant, path, node) and not is_secret(scope.secrets, path, node)
}

// What someone with this scope may know of a path. Something that's hidden has its mask if it's
// directly in a record that they can see, and anywhere deeper there's no sign of it.
pub spec fn Settings.seen(self, scope: Scope, path: Pointer) -> Node? {
  node = @node(path) else return none
  if is_allowed(scope, path, node) { return node }

  parent = pointers.parent(path)
  if scope.grant.reaches(parent) and not scope.secrets.covers(parent) { :value(mask) } else { none }
}

// Returns whether someone with this scope may ask for a view of `top`.
pub fn Settings.is_open_to(self, scope: Scope, top: Pointer) -> Bool {
  claim result == (scope.grant.reaches(top) and not @hides(scope.secrets, top))

  scope.grant.reaches(top) and not @held_back(scope.secrets).hides(top)
}

// Returns the nodes at `top` and below it, as they look to someone with this scope. Where a record
// that they can see has something hidden, they get its name and the mask.
pub fn Settings.view(self, scope: Scope, top: Pointer) -> Nodes {
  claim every path: Pointer {
    result.get(path) == if is_within(path, top) { @seen(scope, path) } else { none }
  }

  // No value from outside the grant is shown.
  claim every path, node in result {
    scope.grant.covers(path) or node is :record or node == :value(mask)
  }

  // Nor is any name that's in a hidden record.
  claim every path, _ in result { scope.grant.reaches(pointers.parent(path)) }

  // Whatever is granted, a secret shows at most a mask, and so does a value that could hold it.
  claim every secret in scope.secrets.paths {
    every path, node in result {
      is_a_list = @node(path) is some(:value(text)) and text.starts_with("[")
      if is_within(path, secret) or (is_a_list and is_within(secret, path)) {
        node == :value(mask) and path.size <= secret.size
      }
    }
  }

  // All else that's granted is shown as it is.
  claim every path: Pointer {
    if is_within(path, top) and scope.grant.covers(path) and not @hides(scope.secrets, path) {
      result.get(path) == @nodes.get(path)
    }
  }

  claim is_branch(result, top)

  var shown = Nodes()
  for path, node in @nodes {
    if not is_within(path, top) { continue }

    parent = pointers.parent(path)
    if is_allowed(scope, path, node) {
      shown[path] = node
    } else if scope.grant.reaches(parent) and not scope.secrets.covers(parent) {
      shown[path] = :value(mask)
    }
  }

  shown
}
