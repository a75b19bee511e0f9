// The employee's receipt for a session.
import json { Json, RawJson }
import server/http { Request, SignedIn }
import server/verbs { Verbs }
import /src/access
import /src/documents
import /src/pointers
import /src/receipts { Entry }
import /src/setting_tree { Changes }
import /src/state { database }
import ./inputs { Paging }
import ./session_routes { SessionReply }

pub fn add_routes(edit router: http.Router<Text>) { router.read("GET /sessions/:id/receipt", show) }

// A side is left out if nothing was there.
data ChangeReply { path: Text, before: RawJson?, after: RawJson? }

fn change_replies(changes: Changes) -> List<ChangeReply> {
  changes.keys().sorted().map(path => ChangeReply {
    path: pointers.format(path),
    before: changes[path].before.map(node => documents.raw_node(node)),
    after: changes[path].after.map(node => documents.raw_node(node)),
  })
}

data ReadReply { number: Int, at: Moment, path: Text, shown: RawJson? }
data EditReply { number: Int, at: Moment, path: Text, changes: List<ChangeReply> }
data RefusalReply { number: Int, at: Moment, path: Text, error: Text }

type EntryReply = read(ReadReply) | edited(EditReply) | refused(RefusalReply)
EntryReply is Json { tag = :member("kind") }

fn EntryReply.new(number: Int, entry: Entry) -> EntryReply {
  (at, path) = (entry.at, pointers.format(entry.path))
  match entry.action {
    :read(shown) =>
      :read(ReadReply { number, at, path, shown: shown.map(text => documents.raw(text)) })
    :edited(changes) => :edited(EditReply { number, at, path, changes: change_replies(changes) })
    :refused(refusal) => :refused(RefusalReply { number, at, path, error: refusal.name })
  }
}

data ReceiptReply { session: SessionReply, entries: List<EntryReply>, next: Text? }
ReceiptReply is Json { writes_null = true }

fn show(caller: SignedIn<Text>, request: Request, id: Str, paging: Paging) -> ReceiptReply {
  now = Clock.now()
  database.read(request, state => {
    owner = access.owner_for(caller)
    session = owner.session(state, caller.role, id)
    page = state.receipts.all().under(id).page(paging.from, paging.limit, ((_, number), stored) => {
      EntryReply(number, owner.entry(stored))
    })

    ReceiptReply { session: SessionReply(id, session, now), entries: page.items, next: page.next }
  })
}
