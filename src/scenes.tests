// Helpers for the tests that run the real server on a simulated network, disk and clock.
import json
import server/scenarios { Reply, TestClient, anonymous, as_user }
import ./main

pub fn with_server(scene: fn()) {
  scenarios.run(main.main, settings: ["ADMIN_NAME=root", "ADMIN_PASSWORD=root password"], scene)
}

pub fn sign_up(name: Str) -> TestClient {
  as_user(name).with_login(anonymous().post("/join", "name={name}&password={name}+password", :form))
}

pub fn log_in(name: Str) -> TestClient {
  as_user(name)
    .with_login(anonymous().post("/login", "name={name}&password={name}+password", :form))
}

pub fn admin() -> TestClient { log_in("root") }

// Signs someone up, and makes them a technician.
pub fn hire(name: Str) -> TestClient {
  technician = sign_up(name)
  expect admin().put("/members/{name}/role", `{"role":"technician"}`).status() == 204
  technician
}

// Returns the ticket's id.
pub fn file_ticket(employee: TestClient) -> Text {
  body = json.object().put("subject", "{employee.name} has no mail").finish()
  employee.post("/tickets", body).text_at("id")
}

pub fn assign(by: TestClient, ticket: Str, technician: Str) -> Reply {
  by.post("/tickets/{ticket}/assign", json.object().put("technician", technician).finish())
}
