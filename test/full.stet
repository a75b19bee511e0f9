// Fills the built server's memory, which a simulation can't, and has an employee undo an edit.
import exec
import web
import ./driver { call, open_session, send, sign_in, start }

const large_value = "\"{"x".repeat(250_000)}\""

// Adds large reads to Bo's receipts, until he has been refused a new ticket five times in a row.
fn fill_memory(root: web.Client) {
  bo = sign_in("/join", "bo")
  _ = call(bo, "PUT", "/settings/large", large_value, 204)

  var refusals = 0
  for session in List.filled_by(25, _ => open_session(bo, root, ["/large"])) {
    for _ in 0..32 {
      _ = call(root, "POST", "{session}/view", `{}`, 200)
      is_refused = send(bo, "POST", "/tickets", `{"subject":"No room"}`).status == 507
      refusals = if is_refused { refusals + 1 } else { 0 }
      if refusals == 5 { return }
    }
  }

  panic("memory didn't fill")
}

fn main() {
  server = start([exec.EnvVar { name: "STET_MEMORY", value: "200M" }])
  (ann, root) = (sign_in("/join", "ann"), sign_in("/login", "root"))
  _ = call(ann, "PUT", "/settings/vpn/key", large_value, 204)
  session = open_session(ann, root, ["/vpn"])
  fill_memory(root)

  _ = call(root, "DELETE", "{session}/settings/vpn/key", "", 200)
  _ = call(ann, "POST", "{session}/receipt/1/undo", "", 204)
  if call(ann, "GET", "/settings/vpn/key", "", 200).json() != large_value {
    panic("the undo didn't put the value back")
  }

  if exec.stop(server, :term, 10s) is not :exited(0) { panic("the server didn't stop cleanly") }
}
