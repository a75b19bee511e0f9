// One employee's settings, for tests that edit and undo without a server. It knows nothing of the
// model, or of when an edit or an undo should be accepted.
import json
import ./documents
import ./grants { Scope }
import ./pointers { Pointer }
import ./secrets { Secrets }
import ./setting_tree { Changes, Document, Edit, EditId, Move, Nodes, Settings }

// `standing` has the edits that changed something and haven't been undone, oldest first.
pub type Account {
  settings: Settings = Settings.empty(),
  pub readonly standing: Map<EditId, Changes> = Map(),
}

pub fn Account.new(settings: Str = `{}`) -> Account {
  var account = Account {}
  expect account.write_as_employee("", settings)
  account
}

pub fn Account.nodes(self) -> Nodes { @settings.view(Scope.everything(), []) }

fn path_of(text: Str) -> Pointer { pointers.parse(text) else panic("it's a path") }

// Edits come from two sessions in turn.
fn Account.next_edit(self) -> EditId {
  turn = @settings.turn + 1
  EditId { session: "s{turn % 2}", number: turn, turn }
}

// This and the other changes return whether they were accepted. A blank `body` removes what's
// there.
pub fn Account.write_as(edit self, by: EditId?, scope: Scope, path: Str, body: Str) -> Bool {
  top = path_of(path)
  wanted = if body.is_empty() {
    Document.empty()
  } else {
    documents.parse(top, json.parse(body).tree())
  }

  changes = @settings.replace(scope, top, wanted, by) catch _ { return false }
  if by is some(id) and not changes.is_empty() { @standing[id] = changes }
  true
}

pub fn Account.write_as_employee(edit self, path: Str, body: Str) -> Bool {
  @write_as(none, Scope.everything(), path, body)
}

pub fn Account.write(edit self, path: Str, body: Str, scope: Scope = Scope.everything()) -> Bool {
  @write_as(@next_edit(), scope, path, body)
}

pub fn Account.move(edit self, from: Str, to: Str) -> Bool {
  move = Move.of(path_of(from), path_of(to)) else return false
  id = @next_edit()
  @standing[id] = @settings.move(Scope.everything(), move, id) catch _ { return false }
  true
}

// Undoes the edit at this position in `standing`.
pub fn Account.undo(edit self, at: Int) -> Bool {
  id = copy @standing.key_at(at)

  // With no secrets, it makes no difference whether the edit was a move.
  made = Edit { id, changes: @standing[id], move: none }
  @settings.undo(made, Secrets {}, (by, path) => copy @standing[by][path]) catch _ { return false }
  @standing.retain((other, _) => other != id)
  true
}
