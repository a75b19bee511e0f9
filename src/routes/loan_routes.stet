// What a technician does in a session.
//
// These routes use `database.change`, since `write` would discard a refusal's entry on the receipt.
// It would also answer a repeated request unrecorded, even after the session had ended.
import json { Json, RawJson }
import server/http { Response, Staff }
import server/verbs { Verbs }
import /src/documents
import /src/loans
import /src/pointers
import /src/receipts { Action }
import /src/state { database }
import ./inputs

pub fn add_routes(edit router: http.Router<Text>) {
  // This is a POST because it adds to the receipt.
  router.write("POST /sessions/:id/view", view)
}

data ViewRequest is Json { path: Text = "" }
data ViewReply is Json { value: RawJson? }

fn view(caller: Staff<Text>, id: Str, wanted: ViewRequest) -> Response {
  top = pointers.parse(wanted.path) else fail documents.bad_path()
  respond(database.change(caller, (state, tx) => loans.borrow(state, tx, id).read(edit state, top)))
}

fn respond(action: Action) -> Response {
  match action {
    :read(shown) => http.json_of(200, ViewReply { value: shown.map(text => documents.raw(text)) })
    :refused(refusal) => fail inputs.error_for(refusal)
  }
}
