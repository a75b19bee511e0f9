// Helpers for the scripts that start the built server and call it.
import exec
import json
import settings
import web

// Starts the server, and waits until it says that it's ready.
pub fn start(take extra_settings: List<exec.EnvVar> = []) -> exec.Child {
  program = settings.program("PROGRAM") else panic("PROGRAM isn't set")
  options = exec.Start {
    output: :pipe,
    error: :inherit,
    overrides: exec.any_environment(),
    settings: extra_settings + [
      exec.EnvVar { name: "ADMIN_NAME", value: "root" },
      exec.EnvVar { name: "ADMIN_PASSWORD", value: "a long password" },
    ],
  }

  :started(server) = exec.start(program, options) else panic("the server didn't start")
  if Exec.stream(server, :output)?.next() is none { panic("the server didn't start") }
  server
}

pub fn stop(server: exec.Child, time_limit: Duration = 10s) {
  if exec.stop(server, :term, time_limit) is not :exited(0) {
    panic("the server didn't stop cleanly")
  }
}

pub fn kill(server: exec.Child) { _ = exec.stop(server, :kill, 0s) }

pub fn send(api: web.Client, method: Str, path: Url, body: Str) -> web.Response {
  request = web.Request {
    method,
    body: if body.is_empty() { :empty } else { :bytes("application/json", body) },
  }

  :response(reply) = api.send(path, request) else panic("{method} {Str(path)} got no reply")
  reply
}

// Makes a call that has to get `status`, and returns its body.
pub fn call(api: web.Client, method: Str, path: Url, body: Str, status: Int) -> json.Doc {
  reply = send(api, method, path, body)
  if reply.status != status { panic("{method} {Str(path)} got {reply.status}") }
  json.parse(if reply.body.is_empty() { "null".bytes } else { reply.body })
}

pub fn sign_in(path: Url, name: Str) -> web.Client {
  url = settings.url("URL") else panic("URL isn't set")
  var api = web.Client { site: web.site(url) }
  login = json.object().put("name", name).put("password", "a long password").finish()
  token = call(api, "POST", path, login, 200).at("token").text()
  api.auth = web.bearer_from_secret(copy token, url)
  api
}

pub fn settings_of(employee: web.Client) -> Text {
  call(employee, "GET", "/settings", "", 200).json()
}

// Panics with `problem` unless the employee's settings are the `expected` ones.
pub fn check_settings(employee: web.Client, expected: Str, problem: Literal) {
  if settings_of(employee) != expected { panic("{problem}") }
}

// As many branches as a list may have, each as deep and as long as a path may be.
pub fn largest_branches() -> List<Text> { List.filled_by(32, i => "/{i.zero_pad(32)}".repeat(32)) }

pub fn largest_request() -> Text {
  json.object().put("branches", largest_branches()).put("reason", "r".repeat(1_000)).finish()
}

// Returns the address of a new session, on a new ticket.
pub fn open_session(
  ann: web.Client,
  root: web.Client,
  granted: List<Text>,
  technician: Str = "root",
) -> Url {
  ticket = call(ann, "POST", "/tickets", `{"subject":"No mail"}`, 201).at("id").text()
  assignment = json.object().put("technician", technician).finish()
  _ = call(root, "POST", "/tickets/{ticket}/assign", assignment, 200)
  terms = json.object().put("technician", technician).put("branches", granted).put("minutes", 60)
  id = call(ann, "POST", "/tickets/{ticket}/sessions", terms.finish(), 201).at("id").text()
  "/sessions/{id}"
}
