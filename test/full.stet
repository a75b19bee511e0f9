// Fills the built server's memory, which a scene can't. The store refuses employees first and staff
// later. Between the two, edits have to be refused while views, a small undo and marking a secret
// work. After both, a session has to end.
import exec
import tasks
import web
import ./driver {
  call, check_settings, largest_request, open_session, send, settings_of, sign_in, start, stop,
}

// Each read in one of Bo's sessions adds 250 KB to its receipt, which has room for 32 of them. So
// 30 sessions hold more than the server's 200 MB.
type Filler { bo: web.Client, root: web.Client, sessions: List<Url>, reads: Int = 0 }

fn Filler.new(take root: web.Client) -> Filler {
  bo = sign_in("/join", "bo")
  _ = call(bo, "PUT", "/settings/large", "\"{"x".repeat(250_000)}\"", 204)
  sessions = List.filled_by(30, _ => open_session(bo, root, ["/large"]))
  Filler { bo, root, sessions }
}

type Caller = employee | staff

// Reads until such a caller has had ten writes in a row refused.
fn Filler.fill_until_refused(edit self, caller: Caller) {
  var refusals = 0
  while refusals < 10 {
    session = @sessions.get(@reads / 32) else panic("memory didn't fill")
    var status = send(@root, "POST", "{session}/view", `{}`).status
    @reads += 1
    if caller is :employee {
      status = send(@bo, "POST", "/tickets", `{"subject":"Room?"}`).status
    }

    refusals = if status == 507 { refusals + 1 } else { 0 }
  }
}

// When memory first runs short, the store may refuse even staff for a moment.
fn call_when_settled(api: web.Client, method: Str, path: Url, body: Str, status: Int) {
  for _ in 0..10 {
    reply = send(api, method, path, body)
    if reply.status == status { return }
    if reply.status != 507 { panic("{method} {Str(path)} got {reply.status}") }
    _ = tasks.sleep(200ms)
  }

  panic("{method} {Str(path)} kept getting 507")
}

// No kind of edit gets through or is recorded, but a view still does.
fn try_editing(ann: web.Client, technician: web.Client, session: Url) {
  before = settings_of(ann)
  _ = call(technician, "DELETE", "{session}/settings/mail/rules", "", 507)
  _ = call(technician, "PUT", "{session}/settings/mail/rules", "1", 507)
  _ = call(technician, "PUT", "{session}/settings", `{"mail":{}}`, 507)
  _ = call(technician, "POST", "{session}/move", `{"from":"/mail/rules","to":"/mail/r"}`, 507)
  check_settings(ann, before, "an edit got through")

  call_when_settled(technician, "POST", "{session}/view", `{"path":"/mail"}`, 200)
  entries = call(ann, "GET", "{session}/receipt", "", 200).at("entries").items().count()
  if entries != 1 {
    panic("the receipt has {entries} entries, and not just the view")
  }
}

type Ending = end_session | close_ticket | reassign_ticket | take_role

fn try_ending(ann: web.Client, root: web.Client, session: Url, ending: Ending) {
  ticket = call(ann, "GET", session, "", 200).at("ticket").text()
  _ = match ending {
    :end_session => call(ann, "POST", "{session}/end", "", 200)
    :close_ticket => call(ann, "POST", "/tickets/{ticket}/close", "", 200)
    :reassign_ticket => call(root, "POST", "/tickets/{ticket}/assign", `{"technician":"root"}`, 200)
    :take_role => call(root, "PUT", "/members/tess/role", `{"role":"employee"}`, 204)
  }

  if call(ann, "GET", session, "", 200).at("ended").json() == "null" {
    panic("the session is still live after {ending.name}")
  }
}

// The same client, whose writes have their responses stored.
fn with_key(api: web.Client, key: Str) -> web.Client {
  var keyed = copy api
  keyed.headers.push(("idempotency-key", key))
  keyed
}

fn main() {
  server = start([exec.EnvVar { name: "STET_MEMORY", value: "200M" }])
  (ann, tess) = (sign_in("/join", "ann"), sign_in("/join", "tess"))
  root = sign_in("/login", "root")
  _ = call(root, "PUT", "/members/tess/role", `{"role":"technician"}`, 204)
  _ = call(ann, "PUT", "/settings/vpn", "\"{"v".repeat(1_000)}\"", 204)
  sessions = Ending.all.map(_ => open_session(ann, root, ["/vpn"], technician: "tess"))
  crowded = List.filled_by(3, _ => open_session(ann, root, ["/vpn"], technician: "tess"))
  for session in crowded {
    for _ in 0..20 {
      _ = call(tess, "POST", "{session}/requests", largest_request(), 201)
    }
  }

  _ = call(ann, "PUT", "/settings/mail/rules", "\"{"r".repeat(20_000)}\"", 204)
  tess_on_mail = open_session(ann, root, ["/mail"], technician: "tess")
  root_on_mail = open_session(ann, root, ["/mail"])
  original = settings_of(ann)
  _ = call(tess, "DELETE", "{sessions[0]}/settings/vpn", "", 200)

  // Tom has no session. Both he and Tess have stored responses, which a removal may withhold.
  tom = sign_in("/join", "tom")
  _ = call(root, "PUT", "/members/tom/role", `{"role":"admin"}`, 204)
  for member in [copy tess, tom] {
    _ = call(with_key(member, "k"), "PUT", "/settings/a", "1", 204)
  }

  var filler = Filler(sign_in("/login", "root"))
  filler.fill_until_refused(:employee)
  call_when_settled(ann, "PUT", "/secrets", `{"paths":["/mail/password"]}`, 204)
  try_editing(ann, tess, tess_on_mail)
  try_editing(ann, root, root_on_mail)
  call_when_settled(ann, "POST", "{sessions[0]}/receipt/1/undo", "", 204)
  check_settings(ann, original, "the undo left a trace")

  // A session can be ended, and an edit in it is then refused for that.
  try_ending(ann, root, tess_on_mail, :end_session)
  _ = call(tess, "DELETE", "{tess_on_mail}/settings/mail/rules", "", 403)

  // So can one that its technician has made as large as she can.
  for i, session in crowded { try_ending(ann, root, session, Ending.all[i]) }

  filler.fill_until_refused(:staff)
  for name in ["root", "tess"] { _ = sign_in("/login", name) }
  for i, ending in Ending.all { try_ending(ann, root, sessions[i], ending) }
  _ = call(with_key(root, "k"), "PUT", "/members/tom/role", `{"role":"employee"}`, 204)
  _ = call(root, "PUT", "/members/tess/role", `{"role":"technician"}`, 204)
  _ = call(tess, "POST", "{sessions[3]}/view", `{}`, 403)

  stop(server)
}
