// The paths that an employee keeps back from every session.
import server/store
import ./pointers { Pointer, is_within }

pub data Secrets { paths: List<Pointer> = [] }

pub Secrets is store.Row

// Returns whether `path` is at or inside a secret.
pub fn Secrets.covers(self, path: [Text]) -> Bool {
  claim result == any secret in @paths { is_within(path, secret) }

  @paths.any(secret => is_within(path, secret))
}

// Returns whether `path` is at a secret, or on the way to one.
pub fn Secrets.leads_through(self, path: [Text]) -> Bool {
  claim result == any secret in @paths { is_within(secret, path) }

  @paths.any(secret => is_within(secret, path))
}
