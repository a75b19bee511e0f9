// Whichever undos were accepted, the rest can be undone newest first, and any order that's accepted
// puts the settings back. This knows nothing of when an undo should be accepted, so it can't share
// a mistake with that rule, as the model can.
import random { Rng }
import ./account { Account }
import ./grants { Scope }
import ./pointers
import ./setting_tree { EditId, Nodes }

// Goes on from every undo that's accepted, which the newest always is.
fn undo_in_every_order(account: Account, original: Nodes) {
  if account.standing.is_empty() { expect account.nodes() == original }
  for at in 0..account.standing.size {
    var after = copy account
    if after.undo(at) {
      undo_in_every_order(after, original)
    } else {
      expect at < account.standing.size - 1
    }
  }
}

// `count` runs from each of the `initial` settings. One step in `undo_odds` is an undo, and so is
// each one while `most_standing` edits stand.
data Runs { initial: List<Text>, count: Int, steps: Int, undo_odds: Int, most_standing: Int }

// Undos come between the edits, so that edits fill, empty, remove and remake what those kept.
// `try_edit` draws an edit, and returns whether it was accepted.
fn Runs.run(self, seed: u32, try_edit: fn(edit Account, edit Rng) -> Bool) {
  var rng = random.new(seed)
  for settings in @initial {
    for _ in 0..@count {
      var account = Account(settings)
      original = account.nodes()
      for _ in 0..@steps {
        (before, standing) = (account.nodes(), account.standing.size)
        if standing == @most_standing or (standing > 0 and rng.below(@undo_odds) == 0) {
          if not account.undo(rng.below(standing)) { continue }
        } else {
          if not try_edit(edit account, edit rng) { continue }

          // Nothing has followed this edit, so its undo is exact.
          var undone = copy account
          if undone.standing.size > standing { expect undone.undo(standing) }
          expect undone.nodes() == before
        }

        undo_in_every_order(account, original)
      }
    }
  }
}

fn pick(edit rng: Rng, choices: [Text]) -> Text { copy choices[rng.below(choices.size)] }

// Some paths, and what may be put at any of them.
data Kind { paths: List<Text>, bodies: List<Text> }

fn Kind.write(self, edit account: Account, edit rng: Rng) -> Bool {
  path = pick(edit rng, @paths)
  account.write(path, pick(edit rng, @bodies))
}

// Draws a write, or a move within one of the kinds.
fn edit_among(kinds: [Kind], edit account: Account, edit rng: Rng) -> Bool {
  kind = kinds[rng.below(kinds.size)]
  if rng.below(4) > 0 { return kind.write(edit account, edit rng) }

  from = pick(edit rng, kind.paths)
  account.move(from, pick(edit rng, kind.paths))
}

const nested = Kind {
  paths: ["/a", "/a/a", "/a/b", "/a/a/a", "/a/a/b"],
  bodies: ["", "", "1", `"2"`, `{}`],
}

test "undoing every write, in any order that's accepted, puts the settings back" (seed: u32) {
  set_time_limit(120s)
  initial: List<Text> = [`{}`, `{"a":1}`, `{"a":{}}`, `{"a":{"a":1,"b":"2"}}`]
  runs = Runs { initial, count: 10, steps: 16, undo_odds: 3, most_standing: 5 }
  runs.run(seed, (account, rng) => nested.write(edit account, edit rng))
}

// A move between two drawn paths seldom has anything to move, so these start from what's there.
test "no undo strands another, as settings are moved about" (seed: u32) {
  set_time_limit(120s)
  kind = Kind { ..nested, paths: nested.paths + ["/b", "/b/a", "/b/b"] }
  initial: List<Text> = [`{}`, `{"a":1}`, `{"a":{"a":{"a":1,"b":"2"},"b":"2"}}`]
  runs = Runs { initial, count: 5, steps: 24, undo_odds: 4, most_standing: 5 }
  runs.run(seed, (account, rng) => {
    if rng.below(3) > 0 and rng.choice(account.nodes().keys()) is some(from) {
      account.move(pointers.format(from), pick(edit rng, kind.paths))
    } else {
      kind.write(edit account, edit rng)
    }
  })
}

const long_runs = Runs {
  initial: [`{}`, `{"a":{"v":1}}`, `{"a":{"a":{"v":1}},"v":2}`],
  count: 12,
  steps: 16,
  undo_odds: 5,
  most_standing: 6,
}

test "no undo strands another, as records come and go" (seed: u32) {
  set_time_limit(120s)
  kinds = [
    Kind { paths: ["/a", "/a/a", "/a/b"], bodies: ["", `{}`, `{"v":2}`] },
    Kind { paths: ["/v", "/a/v", "/a/w", "/a/a/v", "/a/a/w"], bodies: ["", "", "1", "2"] },
  ]
  long_runs.run(seed, (account, rng) => edit_among(kinds, edit account, edit rng))
}

test "no undo strands another, as values and records change places" (seed: u32) {
  set_time_limit(120s)
  bodies: List<Text> = ["", "", "1", `{}`, `{"a":2}`]
  kinds = [
    Kind { paths: ["/a", "/a/a"], bodies },
    Kind { paths: ["/a", "/a/a", "/a/v", "/a/a/a", "/a/a/v", "/v"], bodies },
  ]
  long_runs.run(seed, (account, rng) => edit_among(kinds, edit account, edit rng))
}

test "edits that were saved without a turn bring a record back, if they're known to be in order" {
  maker = each("s", "another")
  writes = [
    (maker, "/a", `{}`),
    ("s", "/a/a", `{}`),
    ("s", "/a/a/a", "1"),
    ("s", "/a/a/b", `"2"`),
    ("s", "/a/a/a", ""),
  ]
  var account = Account()
  for number, (session, path, body) in writes {
    expect account.write_as(EditId { session, number }, Scope.everything(), path, body)
  }

  // These are the second and the fourth edits, and then the last.
  expect account.undo(1) and account.undo(2)
  expect account.nodes().size == 1
  expect account.undo(2) == (maker == "s")
}
