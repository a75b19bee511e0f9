// Helpers for the tests that run the real server on a simulated network, disk and clock.
import json
import server/scenarios { Reply, TestClient, anonymous, as_user, wait }
import ./main
import ./sessions { Reason }

pub fn with_server(scene: fn()) {
  scenarios.run(main.main, settings: ["ADMIN_NAME=root", "ADMIN_PASSWORD=root password"], scene)
}

pub fn sign_up(name: Str) -> TestClient {
  as_user(name).with_login(anonymous().post("/join", "name={name}&password={name}+password", :form))
}

pub fn log_in(name: Str) -> TestClient {
  as_user(name)
    .with_login(anonymous().post("/login", "name={name}&password={name}+password", :form))
}

pub fn admin() -> TestClient { log_in("root") }

// Signs someone up, and makes them a technician.
pub fn hire(name: Str) -> TestClient {
  technician = sign_up(name)
  expect admin().put("/members/{name}/role", `{"role":"technician"}`).status() == 204
  technician
}

// Returns the ticket's id.
pub fn file_ticket(employee: TestClient) -> Text {
  body = json.object().put("subject", "{employee.name} has no mail").finish()
  employee.post("/tickets", body).text_at("id")
}

pub fn assign(by: TestClient, ticket: Str, technician: Str) -> Reply {
  by.post("/tickets/{ticket}/assign", json.object().put("technician", technician).finish())
}

pub fn open_session(
  by: TestClient,
  ticket: Str,
  technician: Str,
  branches: List<Text>,
  minutes: Int = 30,
) -> Reply {
  terms = json.object().put("technician", technician).put("branches", branches)
  by.post("/tickets/{ticket}/sessions", terms.put("minutes", minutes).finish())
}

pub fn set_secrets(employee: TestClient, paths: List<Text>) -> Reply {
  employee.put("/secrets", json.object().put("paths", paths).finish())
}

// A refusal's status and code, such as "403 outside_grant".
pub fn refusal(reply: Reply) -> Text { "{reply.status()} {reply.text_at("error")}" }

// The JSON of a text with this many letters.
pub fn letters(count: Int) -> Text { json.quote("x".repeat(count)) }

// Writes the placeholder for a hidden value as MASK.
pub fn masked(text: Str) -> Text { text.replace("MASK", `{"$masked":true}`) }

// Ann, her ticket, and a session on it for Tess. `session` is that session's address.
pub data Desk { ann: TestClient, tess: TestClient, ticket: Text, session: Text }

pub const anns_settings = `{"mail":{"forward":{"to":"home"},"signature":"Ann"},"pay":{"iban":"DE89"},"vpn":{"host":"old","port":1}}`

// Has Ann file a ticket, which the technician takes, and lend them these branches on it.
pub fn Desk.new(take ann: TestClient, take tess: TestClient, branches: List<Text>) -> Desk {
  ticket = file_ticket(ann)
  expect assign(tess, ticket, tess.name).status() == 200
  session = address_of(open_session(ann, ticket, tess.name, branches))
  Desk { ann, tess, ticket, session }
}

// Opens another session on the same ticket, once this one is over.
pub fn Desk.next_session(self, branches: List<Text>, minutes: Int = 30) -> Desk {
  Desk { ..self, session: address_of(open_session(@ann, @ticket, @tess.name, branches, minutes)) }
}

fn address_of(opened: Reply) -> Text { "/sessions/{opened.text_at("id")}" }

pub fn Desk.session_id(self) -> Str { @session.trim_prefix("/sessions/") }

// Sets up a Desk where Ann has these settings, and lends these branches.
pub fn desk_lending(settings: Str, branches: List<Text> = ["/mail", "/archive"]) -> Desk {
  (ann, tess) = (sign_up("ann"), hire("tess"))
  expect ann.put("/settings", settings).status() == 204
  Desk(ann, tess, branches)
}

// Sets up a Desk whose session covers /mail/signature and /vpn.
pub fn set_up_desk(settings: Str = anns_settings) -> Desk {
  desk_lending(settings, ["/mail/signature", "/vpn"])
}

// Does what should end the session for this reason.
pub fn Desk.end_session(self, reason: Reason) {
  reply = match reason {
    :expired => return wait(30m)
    :ended_by_employee => @ann.post("{@session}/end", "")
    :ended_by_technician => @tess.post("{@session}/end", "")
    :ticket_closed => @tess.post("/tickets/{@ticket}/close", "")
    :ticket_reassigned => assign(@tess, @ticket, "root")
    :technician_left => admin().put("/members/tess/role", `{"role":"employee"}`)
  }

  expect reply.status() is 200 | 204
}

// Has Tess read the branch at `path`.
pub fn Desk.look(self, path: Str) -> Reply {
  @tess.post("{@session}/view", json.object().put("path", path).finish())
}

// Has Tess replace the branch at `path`.
pub fn Desk.put(self, path: Str, body: Str) -> Reply {
  @tess.put("{@session}/settings{path}", body)
}

pub fn Desk.delete(self, path: Str) -> Reply { @tess.delete("{@session}/settings{path}") }

pub fn Desk.move(self, from: Str, to: Str) -> Reply {
  @tess.post("{@session}/move", json.object().put("from", from).put("to", to).finish())
}

// Has Tess ask for more branches.
pub fn Desk.ask_for(self, branches: List<Text>, reason: Str = "Why") -> Reply {
  body = json.object().put("branches", branches).put("reason", reason).finish()
  @tess.post("{@session}/requests", body)
}

// Has Ann answer the request with this number.
pub fn Desk.answer(self, number: Int, approved: Bool) -> Reply {
  body = json.object().put("approved", approved).finish()
  @ann.post("{@session}/requests/{number}/answer", body)
}

// Has Tess ask for more branches, and Ann approve.
pub fn Desk.widen(self, branches: List<Text>) {
  expect @answer(@ask_for(branches).int_at("number"), approved: true).status() == 200
}

// What Ann has at `path`.
pub fn Desk.stored(self, path: Str) -> Text { @ann.get("/settings{path}").body }

pub fn Desk.receipt(self) -> Reply { @ann.get("{@session}/receipt") }

// A field of the latest entry on the receipt.
pub fn Desk.last_entry(self, field: Str) -> Text {
  receipt = @receipt()
  receipt.text_at("entries.{receipt.int_at("entries.size") - 1}.{field}")
}

// The `refusal` of Tess's latest call, which has to be on the receipt too.
pub fn Desk.recorded_refusal(self, reply: Reply) -> Text {
  expect @last_entry("kind") == "refused" and @last_entry("error") == reply.text_at("error")
  refusal(reply)
}

pub fn Desk.undo(self, number: Int) -> Reply { @ann.post("{@session}/receipt/{number}/undo", "") }
