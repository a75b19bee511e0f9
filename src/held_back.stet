// What an employee's secrets hold back from a grant, which depends on what's stored.
part of setting_tree

fn Node.is_list(self) -> Bool { self is :value(text) and text.starts_with("[") }

// A list is one value, so one that's on the way to a secret counts as the secret.
pub fn is_secret(secrets: Secrets, path: Pointer, node: Node?) -> Bool {
  given = node else return false
  secrets.covers(path) or (given.is_list() and secrets.leads_through(path))
}

// Whether a stored secret begins at `path`.
fn Settings.has_secret_at(self, secrets: Secrets, path: Pointer) -> Bool {
  secrets.leads_through(path) and is_secret(secrets, path, @node(path))
}

// Whether `path` is at or inside a secret, or a list that counts as one.
pub spec fn Settings.hides(self, secrets: Secrets, path: Pointer) -> Bool {
  secrets.covers(path)
    or any top, _ in @nodes { @has_secret_at(secrets, top) and is_within(path, top) }
}

// Whether a secret is stored at `path`, or somewhere below it.
spec fn Settings.holds_secret(self, secrets: Secrets, path: Pointer) -> Bool {
  any top, _ in @nodes { @has_secret_at(secrets, top) and is_within(top, path) }
}

// Answers those two questions for many paths, after one search of the settings.
type HeldBack { listed: Secrets, stored: Secrets }

fn HeldBack.hides(self, path: Pointer) -> Bool { @listed.covers(path) or @stored.covers(path) }

fn HeldBack.holds_secret(self, path: Pointer) -> Bool { @stored.leads_through(path) }

fn HeldBack.is_replaced(self, scope: Scope, top: Pointer, path: Pointer) -> Bool {
  is_within(path, top) and scope.grant.covers(path) and not @hides(path) and not @holds_secret(path)
}

fn HeldBack.can_take(self, scope: Scope, path: Pointer, node: Node) -> Bool {
  is_allowed(scope, path, node)
    and not @hides(path)
    and (node is :record or not @holds_secret(path))
}

fn Settings.held_back(self, secrets: Secrets) -> HeldBack {
  claim every path: Pointer { result.hides(path) == @hides(secrets, path) }
  claim every path: Pointer { result.holds_secret(path) == @holds_secret(secrets, path) }

  var paths = List<Pointer>()
  for path, _ in @nodes {
    if @has_secret_at(secrets, path) { paths.push(path) }
  }

  HeldBack { listed: secrets, stored: Secrets { paths } }
}

// No secret is changed, removed or made.
pub spec fn Settings.keeps_secrets(self, before: Settings, scope: Scope) -> Bool {
  every path: Pointer {
    @node(path) == before.node(path)
      or not (is_secret(scope.secrets, path, before.node(path))
        or is_secret(scope.secrets, path, @node(path)))
  }
}
