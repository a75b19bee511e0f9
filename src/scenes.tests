// Helpers for the tests that run the real server on a simulated network, disk and clock.
import json
import server/scenarios { Reply, TestClient, anonymous, as_user, wait }
import ./main
import ./sessions { Reason }

pub fn with_server(scene: fn()) {
  scenarios.run(main.main, settings: ["ADMIN_NAME=root", "ADMIN_PASSWORD=root password"], scene)
}

pub fn sign_up(name: Str) -> TestClient {
  as_user(name).with_login(anonymous().post("/join", "name={name}&password={name}+password", :form))
}

pub fn log_in(name: Str) -> TestClient {
  as_user(name)
    .with_login(anonymous().post("/login", "name={name}&password={name}+password", :form))
}

pub fn admin() -> TestClient { log_in("root") }

// Signs someone up, and makes them a technician.
pub fn hire(name: Str) -> TestClient {
  technician = sign_up(name)
  expect admin().put("/members/{name}/role", `{"role":"technician"}`).status() == 204
  technician
}

// Returns the ticket's id.
pub fn file_ticket(employee: TestClient) -> Text {
  body = json.object().put("subject", "{employee.name} has no mail").finish()
  employee.post("/tickets", body).text_at("id")
}

pub fn assign(by: TestClient, ticket: Str, technician: Str) -> Reply {
  by.post("/tickets/{ticket}/assign", json.object().put("technician", technician).finish())
}

// Opens a session for half an hour.
pub fn open_session(by: TestClient, ticket: Str, technician: Str, branches: List<Text>) -> Reply {
  body = json.object().put("technician", technician).put("branches", branches).put("minutes", 30)
  by.post("/tickets/{ticket}/sessions", body.finish())
}

pub fn set_secrets(employee: TestClient, paths: List<Text>) -> Reply {
  employee.put("/secrets", json.object().put("paths", paths).finish())
}

// Writes the placeholder for a hidden value as MASK.
pub fn masked(text: Str) -> Text { text.replace("MASK", `{"$masked":true}`) }

// Ann, her ticket, and a session on it for Tess. `session` is that session's address.
pub data Desk { ann: TestClient, tess: TestClient, ticket: Text, session: Text }

pub const anns_settings = `{"mail":{"forward":{"to":"home"},"signature":"Ann"},"pay":{"iban":"DE89"},"vpn":{"host":"old","port":1}}`

// Sets up a Desk whose session covers /mail/signature and /vpn.
pub fn set_up_desk() -> Desk {
  (ann, tess) = (sign_up("ann"), hire("tess"))
  expect ann.put("/settings", anns_settings).status() == 204
  ticket = file_ticket(ann)
  expect assign(tess, ticket, "tess").status() == 200
  id = open_session(ann, ticket, "tess", ["/mail/signature", "/vpn"]).text_at("id")
  Desk { ann, tess, ticket, session: "/sessions/{id}" }
}

// Sets up a Desk where Ann has these settings, and lends these branches.
pub fn desk_lending(settings: Str, branches: List<Text> = ["/mail", "/archive"]) -> Desk {
  first = set_up_desk()
  first.end_session(:ended_by_employee)
  expect first.ann.put("/settings", settings).status() == 204
  id = open_session(first.ann, first.ticket, "tess", branches).text_at("id")
  Desk { ..first, session: "/sessions/{id}" }
}

// Does what should end the session for this reason.
pub fn Desk.end_session(self, reason: Reason) {
  reply = match reason {
    :expired => return wait(30m)
    :ended_by_employee => @ann.post("{@session}/end", "")
    :ended_by_technician => @tess.post("{@session}/end", "")
    :ticket_closed => @tess.post("/tickets/{@ticket}/close", "")
    :ticket_reassigned => assign(@tess, @ticket, "root")
    :technician_left => admin().put("/members/tess/role", `{"role":"employee"}`)
  }

  expect reply.status() is 200 | 204
}

// Has Tess read the branch at `path`.
pub fn Desk.look(self, path: Str) -> Reply {
  @tess.post("{@session}/view", json.object().put("path", path).finish())
}

// Has Tess replace the branch at `path`.
pub fn Desk.put(self, path: Str, body: Str) -> Reply {
  @tess.put("{@session}/settings{path}", body)
}

pub fn Desk.delete(self, path: Str) -> Reply { @tess.delete("{@session}/settings{path}") }

pub fn Desk.move(self, from: Str, to: Str) -> Reply {
  @tess.post("{@session}/move", json.object().put("from", from).put("to", to).finish())
}

// What Ann has at `path`.
pub fn Desk.stored(self, path: Str) -> Text { @ann.get("/settings{path}").body }

pub fn Desk.receipt(self) -> Reply { @ann.get("{@session}/receipt") }

pub fn Desk.undo(self, number: Int) -> Reply { @ann.post("{@session}/receipt/{number}/undo", "") }
