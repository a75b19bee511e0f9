// The part of an employee's settings that someone may act within.
import ./pointers { Pointer, is_within }
import ./secrets { Secrets }

pub data Grant { branches: List<Pointer> }

// A grant, less the employee's secrets as they are at the moment.
pub data Scope { grant: Grant, secrets: Secrets }

// What an employee has of their own settings.
pub fn Scope.everything() -> Scope {
  claim every path: Pointer { result.grant.covers(path) }
  claim result.secrets.paths.is_empty()

  Scope { grant: Grant { branches: [[]] }, secrets: Secrets {} }
}

// Returns whether `path` is in a granted branch.
pub fn Grant.covers(self, path: [Text]) -> Bool {
  claim result == any branch in @branches { is_within(path, branch) }

  @branches.any(branch => is_within(path, branch))
}

// Returns whether `path` is on the way to a granted branch.
pub fn Grant.leads_through(self, path: [Text]) -> Bool {
  claim result == any branch in @branches { is_within(branch, path) }

  @branches.any(branch => is_within(branch, path))
}

pub fn Grant.reaches(self, path: [Text]) -> Bool {
  claim result == any branch in @branches { is_within(path, branch) or is_within(branch, path) }

  @covers(path) or @leads_through(path)
}
