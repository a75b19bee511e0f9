// An employee's own settings.
import error
import json { Tree }
import server/http { Request, Response, Rest, SignedIn }
import server/verbs { Verbs }
import /src/access
import /src/documents
import /src/grants { Scope }
import /src/pointers { Pointer }
import /src/setting_tree { Document, Refusal }
import /src/state { database }
import ./inputs { pointer_in }

pub fn add_routes(edit router: http.Router<Text>) {
  router.read("GET /settings", (caller: SignedIn<Text>, request: Request) => {
    show(caller, request, [])
  })

  router.read("GET /settings/*", (caller: SignedIn<Text>, request: Request, rest: Rest) => {
    show(caller, request, pointer_in(rest))
  })

  router.with(inputs.large_bodies, group => {
    group.write("PUT /settings", put_all)
    group.write("PUT /settings/*", put)
  })

  router.write("DELETE /settings/*", delete)
}

fn show(caller: SignedIn<Text>, request: Request, top: Pointer) -> Response {
  body = database.read(request, state => {
    settings = access.owner_for(caller).settings(state)
    documents.render(top, settings.view(Scope.everything(), top))
  })

  http.json(200, error.found(body))
}

fn put_all(caller: SignedIn<Text>, request: Request, tree: Tree) -> Response {
  save(caller, request, [], documents.parse([], tree))
}

fn put(caller: SignedIn<Text>, request: Request, rest: Rest, tree: Tree) -> Response {
  top = pointer_in(rest)
  save(caller, request, top, documents.parse(top, tree))
}

fn delete(caller: SignedIn<Text>, request: Request, rest: Rest) -> Response {
  save(caller, request, pointer_in(rest), Document.empty())
}

fn save(caller: SignedIn<Text>, request: Request, top: Pointer, document: Document) -> Response {
  database.write(request, caller, (state, tx) => {
    owner = access.owner_in(tx)
    var settings = owner.settings(state)
    _ = settings.replace(Scope.everything(), top, document, by: none) catch Refusal(refusal) {
      fail inputs.error_for(refusal)
    }

    owner.save_settings(edit state, settings)
    http.empty(204)
  })
}
