import server/scenarios
import /src/scenes { admin, assign, hire, set_up_desk, with_server }
import /src/sessions { Reason }

with scenarios

// Writes the placeholder for a hidden value as MASK.
fn masked(text: Str) -> Text { text.replace("MASK", `{"$masked":true}`) }

test "a technician sees the granted branches, and only the names of what's beside them" {
  with_server(() => {
    desk = set_up_desk()
    expect desk.look("").json_at("value") == masked(
      `{"mail":{"forward":MASK,"signature":"Ann"},"pay":MASK,"vpn":{"host":"old","port":1}}`
    )

    expect desk.look("/vpn/port").body == `{"value":1}`
    expect desk.look("/vpn/proxy").body == `{}`
    for path in ["/pay", "/pay/iban", "/pay/none", "/mail/forward/to", "/vpn2"] {
      expect desk.look(path).text_at("error") == "outside_grant"
    }

    // A value where the way to a branch should be is still outside that branch.
    _ = desk.ann.put("/settings/mail", `"off"`)
    expect desk.look("/mail").json_at("value") == masked("MASK")
    expect desk.look("/mail/signature").body == `{}`
  })
}

test "a session is for its own technician" {
  with_server(() => {
    desk = set_up_desk()
    expect hire("tom").post("{desk.session}/view", `{}`).status() == 404
    expect admin().post("{desk.session}/view", `{}`).status() == 404
    expect desk.ann.post("{desk.session}/view", `{}`).status() == 403
    expect desk.tess.get("/settings").body == `{}`
  })
}

test "nothing can be read once the session is over, even by repeating a request" {
  with_server(() => {
    desk = set_up_desk()
    tess = desk.tess.with_header("idempotency-key", "k")
    expect tess.post("{desk.session}/view", `{}`).status() == 200
    desk.end_session(each(Reason.all))

    _ = admin().put("/members/tess/role", `{"role":"technician"}`)
    _ = assign(admin(), desk.ticket, "tess")
    expect tess.post("{desk.session}/view", `{}`).text_at("error") == "session_ended"
  })
}
