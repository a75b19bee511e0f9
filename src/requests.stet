// A session's requests for more branches, which are numbered from 1. Each has its own row, or a
// technician could make their session's row too large to end.
part of state

pub fn State.request(self, id: Str, session: Session, number: Int) -> AccessRequest? {
  @read_request(id, session, number, request => copy request)
}

// A session has a request for each number from 1 to this. They can be large, so none is copied.
pub fn State.request_count(self, id: Str, session: Session) -> Int {
  var count = 0
  while @read_request(id, session, count + 1, _ => true) is not none { count += 1 }
  count
}

// Without this rule, a technician could swap a request's branches while the employee was reading
// it.
fn Transition.keeps_requests(self) -> Bool { @keeps_request_rows() and @keeps_old_requests() }

fn Transition.keeps_request_rows(self) -> Bool {
  @after.requests.all_changes(@before.requests, ((id, number), _, new_request) => {
    now = new_request else return false
    session = @before.sessions.get(id) else return false
    was = @before.request(id, session, number) else return true
    now.branches == was.branches
  })
}

// Earlier releases kept requests in `Session.requests`, which only the rest of this file reads.
// Answering one gives it a row of its own, which then takes its place.
fn State.read_request<T: Owned>(
  self,
  id: Str,
  session: Session,
  number: Int,
  look: fn(AccessRequest) -> T,
) -> T? {
  if number < 1 { return none }
  @requests.read((id, number), look) else look(try session.requests.get(number - 1))
}

fn Transition.keeps_old_requests(self) -> Bool {
  @after.sessions.all_changes(@before.sessions, (_, old_session, new_session) => {
    was = old_session else return true
    now = new_session else return true
    has_requests_of(now, was)
  })
}

// Returns whether each request that was in a session's row is still there, for the same branches.
fn has_requests_of(now: Session, was: Session) -> Bool {
  claim if identical(now.requests, was.requests) { result }

  every i, asked in was.requests { now.requests.get(i)?.branches == asked.branches }
}
