// What an employee's secrets hold back from a grant, which depends on what's stored.
part of setting_tree

fn Node.is_list(self) -> Bool { self is :value(text) and text.starts_with("[") }

fn Node.is_text(self) -> Bool { self is :value(text) and text.starts_with("\"") }

// The bytes in a text, however it's escaped, or none if this is anything else.
fn Node.text_size(self) -> Int? {
  :value(text) = self else return none
  json.try_decode<Text>(text)?.size
}

// A list is one value, so one that's on the way to a secret counts as the secret.
pub fn is_secret(secrets: Secrets, path: Pointer, node: Node?) -> Bool {
  given = node else return false
  secrets.covers(path) or (given.is_list() and secrets.leads_through(path))
}

const max_reset_size = 4_096

// Whether `node` is a text for a secret's own path, which is itself a granted branch.
fn is_reset(scope: Scope, top: Pointer, node: Node?) -> Bool {
  given = node else return false
  scope.secrets.paths.has(top) and scope.grant.branches.has(top) and given.is_text()
}

// The text that a write at `top` resets a secret to, or none if it isn't a reset.
pub fn Document.reset_to(self, scope: Scope, top: Pointer) -> Node? {
  if is_reset(scope, top, @nodes.get(top)) { @nodes.get(top) } else { none }
}

fn fits_a_reset(node: Node?) -> Bool {
  node is some(given) and given.text_size() is some(size) and size <= max_reset_size
}

fn begins_secret(secrets: Secrets, path: Pointer, node: Node?) -> Bool {
  is_secret(secrets, path, node) and not secrets.covers(pointers.parent(path))
}

spec fn Settings.has_secret_at(self, secrets: Secrets, path: Pointer) -> Bool {
  begins_secret(secrets, path, @node(path))
}

// Whether `path` is at or inside a secret, or a list that counts as one.
pub spec fn Settings.hides(self, secrets: Secrets, path: Pointer) -> Bool {
  opaque
  secrets.covers(path)
    or any top, _ in @nodes { @has_secret_at(secrets, top) and is_within(path, top) }
}

// Whether a secret is stored at `path`, or somewhere below it.
spec fn Settings.holds_secret(self, secrets: Secrets, path: Pointer) -> Bool {
  opaque
  any top, _ in @nodes { @has_secret_at(secrets, top) and is_within(top, path) }
}

// Answers those two questions for many paths, after one search of the settings.
type HeldBack { listed: Secrets, stored: Secrets }

fn HeldBack.hides(self, path: Pointer) -> Bool { @listed.covers(path) or @stored.covers(path) }

fn HeldBack.holds_secret(self, path: Pointer) -> Bool { @stored.leads_through(path) }

fn HeldBack.is_replaced(self, scope: Scope, top: Pointer, resets: Bool, path: Pointer) -> Bool {
  is_within(path, top)
    and scope.grant.covers(path)
    and (resets or not (@hides(path) or @holds_secret(path)))
}

fn HeldBack.can_take(self, scope: Scope, path: Pointer, node: Node) -> Bool {
  is_allowed(scope, path, node)
    and not @hides(path)
    and (node is :record or not @holds_secret(path))
}

fn Settings.held_back(self, secrets: Secrets) -> HeldBack {
  claim every path: Pointer { result.hides(path) == @hides(secrets, path) }
  claim every path: Pointer { result.holds_secret(path) == @holds_secret(secrets, path) }

  var paths = List<Pointer>()
  for path, node in @nodes {
    if begins_secret(secrets, path, node) { paths.push(path) }
  }

  HeldBack { listed: secrets, stored: Secrets { paths } }
}

// No secret is changed, removed or made, unless `top` is exactly a secret and a granted branch, and
// now has a text.
pub spec fn Settings.keeps_secrets(self, before: Settings, scope: Scope, top: Pointer) -> Bool {
  opaque
  was_reset = scope.secrets.paths.has(top)
    and scope.grant.branches.has(top)
    and @node(top) is some(:value(text))
    and text.starts_with("\"")
  every path: Pointer {
    @node(path) == before.node(path)
      or (was_reset and is_within(path, top))
      or not (is_secret(scope.secrets, path, before.node(path))
        or is_secret(scope.secrets, path, @node(path)))
  }
}

// Returns whether each secret is as it was `before`, or has been reset. It's a second opinion on
// `replace`, for the store's rules.
pub fn Settings.leaves_secrets(self, before: Settings, scope: Scope) -> Bool {
  reset = Secrets {
    paths: scope.secrets.paths.filter(path => {
      is_reset(scope, path, @node(path)) and fits_a_reset(@node(path))
    }),
  }

  @has_secrets_of(before, scope.secrets, reset)
    and before.has_secrets_of(self, scope.secrets, reset)
}

fn Settings.has_secrets_of(self, other: Settings, secrets: Secrets, except_for: Secrets) -> Bool {
  other.nodes.all((path, node) => {
    not is_secret(secrets, path, node) or except_for.covers(path) or @node(path) == node
  })
}
