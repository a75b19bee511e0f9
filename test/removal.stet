// Takes a technician off the help desk after she has done all that she can to stop that. A scene
// has neither the store's limit on one change nor a limit on memory.
import exec
import json
import web
import ./driver {
  call, kill, largest_branches, largest_request, open_session, send, sign_in, start, stop,
}

// `second` is an account that Tess has signed up, to file tickets for herself.
data Siege { ann: web.Client, tess: web.Client, root: web.Client, second: web.Client }

fn Siege.new() -> Siege {
  siege = Siege {
    ann: sign_in("/join", "ann"),
    tess: sign_in("/join", "tess"),
    root: sign_in("/login", "root"),
    second: sign_in("/join", "second"),
  }

  _ = call(siege.ann, "PUT", "/settings", `{"mail":{"sig":"A"}}`, 204)
  siege.give_role("technician")
  siege
}

fn Siege.give_role(self, role: Str) {
  _ = call(@root, "PUT", "/members/tess/role", json.object().put("role", role).finish(), 204)
}

fn Siege.lend_mail(self) -> Url { open_session(@ann, @tess, ["/mail", "/archive"], "tess") }

fn Siege.open_large(self, count: Int) -> List<Url> {
  List.filled_by(count, _ => open_session(@second, @tess, largest_branches(), "tess"))
}

// Fills each session with requests. Returns false if memory runs short first.
fn Siege.fill(self, sessions: [Url]) -> Bool {
  asked = largest_request()
  for session in sessions {
    for _ in 0..20 {
      status = send(@tess, "POST", "{session}/requests", asked).status
      if status == 507 { return false }
      if status != 201 { panic("a request got {status}") }
    }
  }

  true
}

// Returns the error that Tess's view gets.
fn Siege.check_shut_out(self, session: Url) -> Text {
  _ = call(@tess, "PUT", "{session}/settings/mail", `{}`, 403)
  call(@tess, "POST", "{session}/view", `{"path":"/mail"}`, 403).at("error").text()
}

fn check_ended(employee: web.Client, session: Url) {
  reason = call(employee, "GET", session, "", 200).at("ended").at("reason").text()
  if reason != "technician_left" { panic("the session ended as {reason}") }
}

// With their requests, 100 of the largest sessions are over the 64 MiB that one change may write.
fn try_many_large_sessions() {
  data_folder = exec.EnvVar { name: "DATA", value: "large" }
  var server = start([data_folder])
  siege = Siege()
  (mail, others) = (siege.lend_mail(), siege.open_large(100))
  if not siege.fill(others) { panic("memory ran short") }

  siege.give_role("employee")
  _ = siege.check_shut_out(mail)
  check_ended(siege.ann, mail)
  for session in others { check_ended(siege.second, session) }

  kill(server)
  server = start([data_folder])
  siege.give_role("technician")
  if siege.check_shut_out(mail) != "session_ended" { panic("the old session came back") }
  _ = call(siege.tess, "POST", "{siege.lend_mail()}/view", `{"path":"/mail"}`, 200)
  stop(server, 30s)
}

// 400 sessions have room for more requests than fit in 200 MB.
fn try_with_memory_short() {
  environment = [
    exec.EnvVar { name: "DATA", value: "short" },
    exec.EnvVar { name: "STET_MEMORY", value: "200M" },
  ]
  var server = start(copy environment)
  siege = Siege()
  mail = siege.lend_mail()
  if siege.fill(siege.open_large(400)) { panic("memory didn't fill") }

  siege.give_role("employee")
  _ = siege.check_shut_out(mail)

  kill(server)
  server = start(copy environment)
  _ = siege.check_shut_out(mail)
  check_ended(siege.ann, mail)
  stop(server, 30s)
}

fn main() {
  try_many_large_sessions()
  try_with_memory_short()
}
