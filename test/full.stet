// Fills the built server's memory, which a scene can't. Technicians can still work then, so every
// way to stop them, or to take back what they did, has to work too.
import exec
import web
import ./driver { call, open_session, send, sign_in, start }

const large_value = "\"{"x".repeat(250_000)}\""

// Adds large reads to Bo's receipts, until he has been refused a new ticket five times in a row.
fn fill_memory(root: web.Client) {
  bo = sign_in("/join", "bo")
  _ = call(bo, "PUT", "/settings/large", large_value, 204)

  var refusals = 0
  for session in List.filled_by(25, _ => open_session(bo, root, ["/large"])) {
    for _ in 0..32 {
      _ = call(root, "POST", "{session}/view", `{}`, 200)
      is_refused = send(bo, "POST", "/tickets", `{"subject":"No room"}`).status == 507
      refusals = if is_refused { refusals + 1 } else { 0 }
      if refusals == 5 { return }
    }
  }

  panic("memory didn't fill")
}

type Ending = end_session | close_ticket | reassign_ticket | take_role

fn main() {
  server = start([exec.EnvVar { name: "STET_MEMORY", value: "200M" }])
  (ann, root) = (sign_in("/join", "ann"), sign_in("/login", "root"))
  tess = sign_in("/join", "tess")
  _ = call(root, "PUT", "/members/tess/role", `{"role":"technician"}`, 204)
  _ = call(ann, "PUT", "/settings/vpn/key", large_value, 204)
  sessions = Ending.all.map(_ => open_session(ann, root, ["/vpn"], technician: "tess"))
  fill_memory(root)

  for i, ending in Ending.all {
    session = sessions[i]
    ticket = call(ann, "GET", session, "", 200).at("ticket").text()
    _ = call(tess, "DELETE", "{session}/settings/vpn/key", "", 200)
    _ = match ending {
      :end_session => call(ann, "POST", "{session}/end", "", 200)
      :close_ticket => call(ann, "POST", "/tickets/{ticket}/close", "", 200)
      :reassign_ticket =>
        call(root, "POST", "/tickets/{ticket}/assign", `{"technician":"root"}`, 200)
      :take_role => call(root, "PUT", "/members/tess/role", `{"role":"employee"}`, 204)
    }

    _ = call(tess, "POST", "{session}/view", `{}`, 403)
    _ = call(ann, "POST", "{session}/receipt/1/undo", "", 204)
    if call(ann, "GET", "/settings/vpn/key", "", 200).json() != large_value {
      panic("the undo didn't put the value back")
    }
  }

  if exec.stop(server, :term, 10s) is not :exited(0) { panic("the server didn't stop cleanly") }
}
