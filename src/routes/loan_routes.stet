// What a technician does in a session.
//
// These routes use `database.change`, since `write` would discard a refusal's entry on the receipt.
// It would also answer a repeated request unrecorded, even after the session had ended.
import error
import json { Json, RawJson, Tree }
import server/config
import server/http { Response, Rest, Staff }
import server/verbs { Verbs }
import /src/documents
import /src/loans { Loan }
import /src/pointers { Pointer }
import /src/receipts { Action }
import /src/setting_tree { Document, Move }
import /src/state { State, database }
import ./inputs { parse_branch, pointer_in }

pub fn add_routes(edit router: http.Router<Text>) {
  // This is a POST because it adds to the receipt.
  router.write("POST /sessions/:id/view", view)

  router.with(inputs.large_bodies, group => {
    group.write("PUT /sessions/:id/settings", put_all)
    group.write("PUT /sessions/:id/settings/*", put)
  })

  router.write("DELETE /sessions/:id/settings/*", delete)
  router.write("POST /sessions/:id/move", move)
}

data ViewRequest is Json { path: Text = "" }

fn view(caller: Staff<Text>, id: Str, wanted: ViewRequest) -> Response {
  top = pointers.parse(wanted.path) else fail documents.bad_path()
  (number, action) = database.change(caller, (state, tx) => {
    loan = loans.borrow(state, tx, id)
    (loan.number, loan.read(edit state, top))
  })

  respond(number, action)
}

fn put_all(caller: Staff<Text>, id: Str, tree: Tree) -> Response {
  save(caller, id, [], documents.parse([], tree))
}

fn put(caller: Staff<Text>, id: Str, rest: Rest, tree: Tree) -> Response {
  top = pointer_in(rest)
  save(caller, id, top, documents.parse(top, tree))
}

fn delete(caller: Staff<Text>, id: Str, rest: Rest) -> Response {
  save(caller, id, pointer_in(rest), Document.empty())
}

fn save(caller: Staff<Text>, id: Str, top: Pointer, document: Document) -> Response {
  make_edit(caller, id, (loan, state) => loan.replace(edit state, top, document))
}

data MoveRequest is Json { from: Text, to: Text }

fn move(caller: Staff<Text>, id: Str, wanted: MoveRequest) -> Response {
  paths = Move.of(parse_branch(wanted.from), parse_branch(wanted.to))
    else fail error.bad_request("one path is at or inside the other", code: "bad_path")

  make_edit(caller, id, (loan, state) => loan.move(edit state, paths))
}

fn make_edit(caller: Staff<Text>, id: Str, act: fn(Loan, edit State) -> Action) -> Response {
  // The store would let staff go on editing after the employee's undo no longer fits. This turns
  // false a little before it refuses employees.
  has_room = config.has_memory_for_growth()
  (number, action) = database.change(caller, (state, tx) => {
    loan = loans.borrow(state, tx, id)
    if not has_room {
      fail error.new(507, "memory is too short for an edit", code: "memory")
    }

    (loan.number, act(loan, edit state))
  })

  respond(number, action)
}

// `entry` is the number on the receipt.
data ActionReply is Json { entry: Int, value: RawJson? = none }

fn respond(entry: Int, action: Action) -> Response {
  // Nothing of the settings is sent but what a read's entry has.
  claim before http.json_of<ActionReply>(_, sent) {
    sent.entry == entry
      and if action is :read(some(text)) {
        sent.value is some(value) and identical(value, documents.raw(text))
      } else {
        sent.value is none
      }
  }

  reply = match action {
    :read(shown) => ActionReply { entry, value: shown.map(text => documents.raw(text)) }
    :edited(_) => ActionReply { entry }  // To show what it replaced would be a read.
    :refused(refusal) => fail inputs.error_for(refusal)
  }

  http.json_of(200, reply)
}
