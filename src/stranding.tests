// Whichever undos were accepted, the rest can be undone newest first. This knows nothing of when an
// undo should be accepted, so it can't share a mistake with that rule, as the model can.
import json
import random
import ./documents
import ./grants { Scope }
import ./pointers { Pointer }
import ./secrets { Secrets }
import ./setting_tree { Changes, Document, Edit, EditId, Move, Nodes, Settings }

// `standing` has the edits that haven't been undone, oldest first.
type Account { settings: Settings = Settings.empty(), standing: List<(EditId, Changes)> = [] }

fn Account.nodes(self) -> Nodes { @settings.view(Scope.everything(), []) }

fn path_of(text: Str) -> Pointer { pointers.parse(text) else panic("it's a path") }

// A blank `body` removes what's there.
fn Account.write(edit self, path: Str, body: Str, by: EditId?) -> Changes? {
  top = path_of(path)
  wanted = if body.is_empty() {
    Document.empty()
  } else {
    documents.parse(top, json.parse(body).tree())
  }

  @settings.replace(Scope.everything(), top, wanted, by) catch _ { return none }
}

fn Account.move(edit self, from: Str, to: Str, by: EditId) -> Changes? {
  move = try Move.of(path_of(from), path_of(to))
  @settings.move(Scope.everything(), move, by) catch _ { return none }
}

fn Account.undo(edit self, at: Int) -> Bool {
  (id, changes) = copy @standing[at]
  @settings.undo(Edit { id, changes, move: none }, Secrets {}, (by, path) => {
    (_, made) = @standing.first_where(it => it.0 == by) else panic("a stamp's edit stands")
    copy made[path]
  }) catch _ {
    return false
  }

  _ = @standing.remove(at)
  true
}

// Goes on from every undo that's accepted, which the newest always is.
fn Account.undo_in_every_order(self, original: Nodes) {
  if @standing.is_empty() { expect @nodes() == original }
  for at in 0..@standing.size {
    var after = copy self
    if after.undo(at) {
      after.undo_in_every_order(original)
    } else {
      expect at < @standing.size - 1
    }
  }
}

// Some paths, and what may be put at any of them.
data Kind { paths: List<Text>, bodies: List<Text> }

// Draws writes, moves within a kind, and undos, starting from each of some settings.
fn try_runs(seed: u32, kinds: [Kind]) {
  var rng = random.new(seed)
  for initial in [`{}`, `{"a":{"v":1}}`, `{"a":{"a":{"v":1}},"v":2}`] {
    for _ in 0..12 {
      var account = Account {}
      _ = account.write("", initial, by: none)
      original = account.nodes()
      for number in 1..=16 {
        count = account.standing.size
        if count == 6 or (count > 0 and rng.below(5) == 0) {
          account.undo_in_every_order(original)
          _ = account.undo(rng.below(count))
          continue
        }

        kind = kinds[rng.below(kinds.size)]
        (id, path) = (EditId { session: "s", number, turn: number }, pick(edit rng, kind.paths))
        made = if rng.below(4) == 0 {
          account.move(path, pick(edit rng, kind.paths), id)
        } else {
          account.write(path, pick(edit rng, kind.bodies), id)
        }

        if made is some(changes) and not changes.is_empty() { account.standing.push((id, changes)) }
      }

      account.undo_in_every_order(original)
    }
  }
}

fn pick(edit rng: random.Rng, choices: [Text]) -> Text { copy choices[rng.below(choices.size)] }

test "no undo strands another, as records come and go" (seed: u32) {
  set_time_limit(120s)
  try_runs(seed, [
    Kind { paths: ["/a", "/a/a", "/a/b"], bodies: ["", `{}`, `{"v":2}`] },
    Kind { paths: ["/v", "/a/v", "/a/w", "/a/a/v", "/a/a/w"], bodies: ["", "", "1", "2"] },
  ])
}

test "no undo strands another, as values and records change places" (seed: u32) {
  set_time_limit(120s)
  bodies: List<Text> = ["", "", "1", `{}`, `{"a":2}`]
  try_runs(seed, [
    Kind { paths: ["/a", "/a/a"], bodies },
    Kind { paths: ["/a", "/a/a", "/a/v", "/a/a/a", "/a/a/v", "/v"], bodies },
  ])
}
