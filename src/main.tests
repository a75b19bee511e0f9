// Tests of the whole server, which find each route by themselves.
import server/access_test { Customer }
import server/request_search
import server/scenarios
import ./scenes { admin, assign, file_ticket, hire, log_in, open_session, sign_up, with_server }

with scenarios

fn set_up_customer(name: Str) -> Customer {
  (owner, spare) = (sign_up(name), log_in(name))
  settings = `{"mail":{"signature":"NAME's mail"},"pay":"NAME's pay"}`.replace("NAME", name)
  _ = owner.put("/settings", settings)
  _ = owner.put("/settings/mail", `{"signature":"NAME"}`.replace("NAME", name))
  _ = owner.get("/settings/mail")

  technician = hire("{name}_technician")
  ticket = file_ticket(owner)
  _ = assign(technician, ticket, technician.name)
  id = open_session(owner, ticket, technician.name, ["/mail", "/vpn"]).text_at("id")
  _ = technician.post("/sessions/{id}/view", `{"path":"/mail"}`)
  _ = technician.put("/sessions/{id}/settings", `{"mail":{},"vpn":{"host":"old"}}`)
  _ = technician.put("/sessions/{id}/settings/vpn", `{"host":"NAME"}`.replace("NAME", name))
  _ = technician.delete("/sessions/{id}/settings/mail")
  _ = owner.post("/sessions/{id}/receipt/4/undo", "")
  for _ in 0..2 {
    _ = technician.post("/sessions/{id}/requests", `{"branches":["/a","/b"],"reason":"Why"}`)
  }

  _ = owner.post("/sessions/{id}/requests/1/answer", `{"approved":true}`)
  Customer {
    people: [owner],
    staff: [admin(), technician],
    staff_only: [
      "/queue", "/tickets/:id/assign", "/members/*", "/sessions/:id/view", "/sessions/:id/requests",
      "/sessions/:id/settings/*",
    ],
    leavers: [(spare, spare.new_request("POST", "/logout", ""))],
  }
}

test "each route keeps employees apart" {
  set_time_limit(5m)
  access_test.run(with_server, set_up_customer)
}

// This fails if a generated request breaks a rule in state.stet, causes a panic or gets a 500.
test "no sequence of requests breaks a rule" (seed: request_search.Seed) {
  request_search.run(with_server, seed, set_up_customer)
}
