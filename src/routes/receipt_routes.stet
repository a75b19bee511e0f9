// The employee's receipt for a session, and undoing the edits on it.
import error
import json { Json, RawJson }
import server/http { Request, Response, SignedIn }
import server/verbs { Verbs }
import /src/access { Owner }
import /src/documents
import /src/pointers { Pointer }
import /src/receipts { Entry }
import /src/setting_tree { Change, Changes, ConflictFinder, EditId, Settings, UndoRefusal }
import /src/state { State, database }
import ./inputs { Paging }
import ./session_routes { SessionReply }

pub fn add_routes(edit router: http.Router<Text>) {
  router.read("GET /sessions/:id/receipt", show)
  router.write("POST /sessions/:id/receipt/:number/undo", undo)
}

// Looks up what an edit did at a path, without copying the rest of its entry.
fn change_by(state: State, owner: Owner, by: EditId, path: Pointer) -> Change {
  state.receipts.read((by.session, by.number), stored => {
    :edited(changes) = owner.entry(stored).action else panic("only an edit leaves a stamp")
    copy changes[path]
  }) else panic("an edit stays on its receipt")
}

// A side is left out if nothing was there.
data ChangeReply { path: Text, before: RawJson?, after: RawJson? }

fn change_replies(changes: Changes) -> List<ChangeReply> {
  changes.keys().sorted().map(path => ChangeReply {
    path: pointers.format(path),
    before: changes[path].before.map(node => documents.raw_node(node)),
    after: changes[path].after.map(node => documents.raw_node(node)),
  })
}

// `session` and `entry` say which edit made the later change. Without them, it was the employee.
data ConflictReply { path: Text, now: RawJson?, session: Text?, entry: Int? }

fn conflict_replies(settings: Settings, paths: [Pointer]) -> List<ConflictReply> {
  paths.sorted().map(path => ConflictReply {
    path: pointers.format(path),
    now: settings.node(path).map(node => documents.raw_node(node)),
    session: settings.stamp(path)?.session,
    entry: settings.stamp(path)?.number,
  })
}

data ReadReply { number: Int, at: Moment, path: Text, shown: RawJson? }
data RefusalReply { number: Int, at: Moment, path: Text, to: Text?, error: Text }

data EditReply {
  number: Int,
  at: Moment,
  path: Text,
  to: Text?,
  changes: List<ChangeReply>,
  conflicts: List<ConflictReply>,
  undone_at: Moment?,
}

type EntryReply = read(ReadReply) | edited(EditReply) | refused(RefusalReply)
EntryReply is Json { tag = :member("kind") }

fn EntryReply.new(
  state: State,
  owner: Owner,
  edit finder: ConflictFinder,
  id: EditId,
  entry: Entry,
) -> EntryReply {
  (number, at, path) = (id.number, entry.at, pointers.format(entry.path))
  to = entry.to.map(it => pointers.format(it))
  match entry.action {
    :read(shown) =>
      :read(ReadReply { number, at, path, shown: shown.map(text => documents.raw(text)) })
    :edited(changes) => {
      undone_at = state.undone_at.get((id.session, number))
      paths: List<Pointer> = if undone_at is none {
        finder.find(id, changes, (by, changed) => change_by(state, owner, by, changed)).keys()
      } else {
        []
      }

      conflicts = conflict_replies(finder.settings, paths)
      :edited(EditReply {
        number,
        at,
        path,
        to,
        changes: change_replies(changes),
        conflicts,
        undone_at,
      })
    }
    :refused(refusal) => :refused(RefusalReply { number, at, path, to, error: refusal.name })
  }
}

data ReceiptReply { session: SessionReply, entries: List<EntryReply>, next: Text? }
ReceiptReply is Json { writes_null = true }

fn show(caller: SignedIn<Text>, request: Request, id: Str, paging: Paging) -> ReceiptReply {
  now = Clock.now()
  database.read(request, state => {
    owner = access.owner_for(caller)
    session = owner.session(state, caller.role, id)
    settings = owner.settings(state)
    var finder = ConflictFinder(settings)
    page = state.receipts.all().under(id).page(paging.from, paging.limit, ((_, number), stored) => {
      entry = owner.entry(stored)
      EntryReply(state, owner, edit finder, entry.edit_id(id, number), entry)
    })

    ReceiptReply {
      session: SessionReply(state, id, session, now),
      entries: page.items,
      next: page.next,
    }
  })
}

data ConflictsReply is Json { error: Text, message: Text, conflicts: List<ConflictReply> }

fn refuse_undo(settings: Settings, refusal: UndoRefusal) -> Response {
  match refusal {
    :changed_since(paths) => http.json(409, json.encode(ConflictsReply {
      error: "changed_since",
      message: "undoing that edit would erase later changes",
      conflicts: conflict_replies(settings, paths),
    }))
    :would_reveal_secret => fail error.conflict(
      "undoing that move would carry a secret to a path that isn't one",
      code: "would_reveal_secret",
    )
  }
}

fn undo(caller: SignedIn<Text>, request: Request, id: Str, number: Int) -> Response {
  database.write(request, caller, (state, tx) => {
    owner = access.owner_in(tx)
    _ = owner.session(state, tx.role, id)
    entry = owner.entry(error.found(state.receipts.get((id, number))))
    made =
      entry.as_edit(id, number) else fail error.conflict("that isn't an edit", code: "not_an_edit")
    if state.undone_at.has((id, number)) {
      fail error.conflict("that edit was already undone", code: "already_undone")
    }

    var settings = owner.settings(state)
    secrets = owner.secrets(state)
    settings.undo(made, secrets, (by, path) => change_by(state, owner, by, path)) catch refusal {
      return refuse_undo(settings, refusal)
    }

    tx.allow_when_full()  // This only helps a small undo.
    owner.save_settings(edit state, settings)
    state.undone_at.insert((id, number), tx.now)
    http.empty(204)
  })
}
