// An employee has the same room for their own writes, whatever technicians do beside them.
import random
import ./account { Account }
import ./grants { Grant, Scope }
import ./scenes { letters }
import ./secrets { Secrets }

// The most that the employee can put at a path of their own.
fn room_in(account: Account) -> Int {
  var fits = 0, too_much = 262_000
  while too_much - fits > 1 {
    var trial = copy account
    size = (fits + too_much) / 2
    if trial.write_as_employee("/notes", letters(size)) { fits = size } else { too_much = size }
  }

  fits
}

// The undos leave kept records, which have no edit's stamp.
test "no edits or undos change how much the employee can write" (seed: u32) {
  set_time_limit(120s)
  lent = Scope { grant: Grant { branches: [["lent"]] }, secrets: Secrets {} }
  var rng = random.new(seed), account = Account()
  expect account.write_as_employee("/own", letters(260_000))
  room = room_in(account)
  for _ in 0..8 {
    is_accepted = if not account.standing.is_empty() and rng.below(3) == 0 {
      account.undo(rng.below(account.standing.size))
    } else {
      path = "/lent/{rng.below(2)}/{rng.below(3)}"
      account.write(path, letters([1, 1_000, 100_000][rng.below(3)]), lent)
    }

    if is_accepted { expect room_in(account) == room }
  }
}
