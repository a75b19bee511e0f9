// Fills the built server's memory, which a scene can't. The store refuses employees first and staff
// later. Between the two a small edit has to be undoable, and after both a session has to end.
import exec
import tasks
import web
import ./driver { call, open_session, send, sign_in, start }

// Each read in one of Bo's sessions adds 250 KB to its receipt.
type Filler { bo: web.Client, root: web.Client, sessions: List<Url>, reads: Int = 0 }

fn Filler.new(take root: web.Client) -> Filler {
  bo = sign_in("/join", "bo")
  _ = call(bo, "PUT", "/settings/large", "\"{"x".repeat(250_000)}\"", 204)
  sessions = List.filled_by(30, _ => open_session(bo, root, ["/large"]))
  Filler { bo, root, sessions }
}

type Caller = employee | staff

// Reads until such a caller has had ten writes in a row refused.
fn Filler.fill_until_refused(edit self, caller: Caller) {
  var refusals = 0
  while refusals < 10 {
    session = @sessions.get(@reads / 32) else panic("memory didn't fill")
    var status = send(@root, "POST", "{session}/view", `{}`).status
    @reads += 1
    if caller is :employee {
      status = send(@bo, "POST", "/tickets", `{"subject":"Room?"}`).status
    }

    refusals = if status == 507 { refusals + 1 } else { 0 }
  }
}

// When memory first runs short, the store may refuse even staff for a moment.
fn call_when_settled(api: web.Client, method: Str, path: Url, status: Int) {
  for _ in 0..10 {
    reply = send(api, method, path, "")
    if reply.status == status { return }
    if reply.status != 507 { panic("{method} {Str(path)} got {reply.status}") }
    _ = tasks.sleep(200ms)
  }

  panic("{method} {Str(path)} kept getting 507")
}

fn try_undo(ann: web.Client, tess: web.Client, session: Url) {
  before = call(ann, "GET", "/settings", "", 200).json()
  call_when_settled(tess, "DELETE", "{session}/settings/vpn", 200)
  call_when_settled(ann, "POST", "{session}/receipt/1/undo", 204)
  if call(ann, "GET", "/settings", "", 200).json() != before { panic("the undo left a trace") }
}

type Ending = end_session | close_ticket | reassign_ticket | take_role

fn try_ending(ann: web.Client, root: web.Client, session: Url, ending: Ending) {
  ticket = call(ann, "GET", session, "", 200).at("ticket").text()
  _ = match ending {
    :end_session => call(ann, "POST", "{session}/end", "", 200)
    :close_ticket => call(ann, "POST", "/tickets/{ticket}/close", "", 200)
    :reassign_ticket => call(root, "POST", "/tickets/{ticket}/assign", `{"technician":"root"}`, 200)
    :take_role => call(root, "PUT", "/members/tess/role", `{"role":"employee"}`, 204)
  }

  if call(ann, "GET", session, "", 200).at("ended").json() == "null" {
    panic("the session is still live after {ending.name}")
  }
}

fn main() {
  server = start([exec.EnvVar { name: "STET_MEMORY", value: "200M" }])
  (ann, tess) = (sign_in("/join", "ann"), sign_in("/join", "tess"))
  root = sign_in("/login", "root")
  _ = call(root, "PUT", "/members/tess/role", `{"role":"technician"}`, 204)
  _ = call(ann, "PUT", "/settings/vpn", "\"{"v".repeat(1_000)}\"", 204)
  sessions = Ending.all.map(_ => open_session(ann, root, ["/vpn"], technician: "tess"))

  var filler = Filler(sign_in("/login", "root"))
  filler.fill_until_refused(:employee)
  try_undo(ann, tess, sessions[0])

  filler.fill_until_refused(:staff)
  for i, ending in Ending.all { try_ending(ann, root, sessions[i], ending) }

  if exec.stop(server, :term, 10s) is not :exited(0) { panic("the server didn't stop cleanly") }
}
