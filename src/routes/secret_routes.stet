// An employee's own list of secrets.
import error
import json { Json }
import server/http { Request, Response, SignedIn }
import server/verbs { Verbs }
import /src/access
import /src/pointers { is_within }
import /src/secrets { Secrets }
import /src/state { database }
import ./inputs

pub fn add_routes(edit router: http.Router<Text>) {
  router.read("GET /secrets", show)

  // A full list of the longest paths is over the usual limit.
  router.with(inputs.large_bodies, group => group.write("PUT /secrets", put))
}

type Paths = List<Text> where it.size <= 64

data SecretList is Json { paths: Paths }

fn show(caller: SignedIn<Text>, request: Request) -> SecretList {
  secrets = database.read(request, state => access.owner_for(caller).secrets(state))
  SecretList { paths: secrets.paths.map(path => pointers.format(path)).sorted() }
}

fn put(caller: SignedIn<Text>, request: Request, new: SecretList) -> Response {
  paths = inputs.parse_branches(new.paths)
  if paths.any(path => paths.count(other => is_within(path, other)) > 1) {
    fail error.bad_request("a path is at or inside another on the list", code: "bad_path")
  }

  database.write(request, caller, (state, tx) => {
    tx.allow_when_full()  // Views go on after employees' other writes have stopped.
    access.owner_in(tx).save_secrets(edit state, Secrets { paths })
    http.empty(204)
  })
}
