// An employee has the same room for their own writes, whatever technicians do beside them.
import json
import random
import ./documents
import ./grants { Grant, Scope }
import ./secrets { Secrets }
import ./setting_tree { Changes, Edit, EditId, Settings }

fn write(
  edit settings: Settings,
  scope: Scope,
  top: List<Text>,
  size: Int,
  by: EditId?,
) -> Changes? {
  wanted = documents.parse(top, json.parse("\"{"x".repeat(size)}\"").tree())
  settings.replace(scope, top, wanted, by) catch _ { return none }
}

// The most that the employee can put at a path of their own.
fn room_in(settings: Settings) -> Int {
  var fits = 0, too_much = 262_000
  while too_much - fits > 1 {
    var trial = copy settings
    size = (fits + too_much) / 2
    if write(edit trial, Scope.everything(), ["notes"], size, by: none) is none {
      too_much = size
    } else {
      fits = size
    }
  }

  fits
}

// The undos leave kept records, which have no edit's stamp.
test "no edits or undos change how much the employee can write" (seed: u32) {
  set_time_limit(120s)
  lent = Scope { grant: Grant { branches: [["lent"]] }, secrets: Secrets {} }
  var rng = random.new(seed), settings = Settings.empty(), standing = Map<EditId, Changes>()
  _ = write(edit settings, Scope.everything(), ["own"], 260_000, by: none)
  room = room_in(settings)
  for number in 1..=8 {
    if not standing.is_empty() and rng.below(3) == 0 {
      id = copy standing.key_at(rng.below(standing.size))
      made = Edit { id, changes: standing[id], move: none }
      settings.undo(made, Secrets {}, (by, path) => copy standing[by][path]) catch _ { continue }
      _ = standing.swap_remove(id)
    } else {
      id = EditId { session: "s", number, turn: number }
      top: List<Text> = ["lent", "{rng.below(2)}", "{rng.below(3)}"]
      standing[id] =
        write(edit settings, lent, top, [1, 1_000, 100_000][rng.below(3)], id) else continue
    }

    expect room_in(settings) == room
  }
}
