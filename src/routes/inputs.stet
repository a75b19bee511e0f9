// What several routes read from a request, and how they word a refusal.
import error
import server/http
import /src/documents
import /src/pointers { Pointer }
import /src/setting_tree { Refusal }
import /src/tickets { Ticket }

type PageSize = Int where 1 <= it <= 200

// `from` is the `next` of the previous page.
pub data Paging is http.Query { from: Text = "", limit: PageSize = 50 }

// The routes that take settings accept a body as large as the settings themselves, with as much
// again for white space.
pub const large_bodies = http.Options { max_body: 2 * setting_tree.max_size }

// The pointer that a route's final `*` matched.
pub fn pointer_in(rest: http.Rest) -> Pointer {
  pointers.parse("/{rest.text}") else fail documents.bad_path()
}

pub type Branches = List<Text> where 1 <= it.size <= 32

pub fn parse_branches(branches: [Text]) -> List<Pointer> { branches.map(it => parse_branch(it)) }

// A branch can't be the top, so a blank that's sent by mistake doesn't grant the whole account.
pub fn parse_branch(text: Str) -> Pointer {
  if text.is_empty() { fail documents.bad_path() }
  pointers.parse(text) else fail documents.bad_path()
}

pub fn error_for(refusal: Refusal) -> error.Error {
  match refusal {
    :outside_grant => error.forbidden("that's outside the granted branches", code: "outside_grant")
    :value_in_the_way =>
      error.conflict("there's a value where a record is needed", code: "value_in_the_way")
    :stale_mask => error.conflict("a mask is over something that isn't hidden", code: "stale_mask")
    :too_many_paths =>
      error.conflict("technicians have changed too many paths here", code: "too_many_paths")
    :too_large => documents.too_large()
    :nothing_to_move => error.conflict("there's nothing to move", code: "nothing_to_move")
    :already_there => error.conflict("something is already there", code: "already_there")
  }
}

pub fn check_open(ticket: Ticket) {
  if not ticket.is_open() {
    fail error.conflict("the ticket is closed", code: "ticket_closed")
  }
}
