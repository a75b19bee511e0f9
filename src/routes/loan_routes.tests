import server/scenarios
import /src/scenes {
  admin, anns_settings, assign, desk_lending, hire, letters, masked, set_up_desk, with_server,
}
import /src/sessions { Reason }

with scenarios

test "a technician sees the granted branches, and only the names of what's beside them" {
  with_server(() => {
    desk = set_up_desk()
    expect desk.look("").json_at("value") == masked(
      `{"mail":{"forward":MASK,"signature":"Ann"},"pay":MASK,"vpn":{"host":"old","port":1}}`
    )

    expect desk.look("/vpn/port").body == `{"entry":2,"value":1}`
    expect desk.look("/vpn/proxy").body == `{"entry":3}`
    for path in ["/pay", "/pay/iban", "/pay/none", "/mail/forward/to", "/vpn2"] {
      expect desk.look(path).text_at("error") == "outside_grant"
    }

    // A value where the way to a branch should be is still outside that branch.
    _ = desk.ann.put("/settings/mail", `"off"`)
    expect desk.look("/mail").json_at("value") == masked("MASK")
    expect desk.look("/mail/signature").body == `{"entry":10}`
  })
}

test "a session is for its own technician" {
  with_server(() => {
    desk = set_up_desk()
    expect hire("tom").post("{desk.session}/view", `{}`).status() == 404
    expect admin().post("{desk.session}/view", `{}`).status() == 404
    expect desk.ann.post("{desk.session}/view", `{}`).status() == 403
    expect desk.tess.get("/settings").body == `{}`
  })
}

test "nothing can be read or changed once the session is over, even by repeating a request" {
  with_server(() => {
    desk = set_up_desk()
    tess = desk.tess.with_header("idempotency-key", "k")
    expect tess.post("{desk.session}/view", `{}`).status() == 200
    desk.end_session(each(Reason.all))

    _ = admin().put("/members/tess/role", `{"role":"technician"}`)
    _ = assign(admin(), desk.ticket, "tess")
    expect tess.post("{desk.session}/view", `{}`).text_at("error") == "session_ended"
    expect desk.put("/vpn/port", "2").text_at("error") == "session_ended"
    expect desk.delete("/vpn").text_at("error") == "session_ended"
    expect desk.move("/vpn/port", "/vpn/new").text_at("error") == "session_ended"
    expect desk.stored("") == anns_settings
  })
}

test "replacing or removing a parent record leaves what's hidden in it" {
  with_server(() => {
    desk = set_up_desk()
    expect desk.put("/mail", `{"signature":"A."}`).body == `{"entry":1}`
    expect desk.stored("/mail") == `{"forward":{"to":"home"},"signature":"A."}`
    expect desk.delete("/mail").status() == 200
    expect desk.stored("/mail") == `{"forward":{"to":"home"}}`
    expect desk.put("", `{}`).status() == 200
    expect desk.stored("") == `{"mail":{"forward":{"to":"home"}},"pay":{"iban":"DE89"}}`
  })
}

test "a write outside the grant is refused whole, even if it guesses the hidden value" {
  with_server(() => {
    desk = set_up_desk()
    attempts = [
      ("/pay/iban", `"DE89"`),
      ("/pay/iban", `"FR14"`),
      ("/pay", `{}`),
      ("/vpn2", "1"),
      ("/mail", "null"),
      ("/mail", `[]`),
      ("/mail", `{"signature":"A.","forward":{"to":"home"}}`),
      ("/mail", `{"signature":"A.","new":{}}`),
      ("", `{"vpn":{},"pay":1}`),
    ]

    for (path, body) in attempts {
      expect desk.put(path, body).text_at("error") == "outside_grant"
    }

    expect desk.delete(each("/pay", "/mail/forward", "/none")).text_at("error") == "outside_grant"
    expect desk.put("/vpn/../pay", "1").status() == 400
    expect desk.put("/vpn%2F..%2Fpay", "1").status() == 400
    expect desk.stored("") == anns_settings
  })
}

test "the way to a branch is made if it's missing, but never over a value" {
  with_server(() => {
    desk = set_up_desk()
    _ = desk.ann.put("/settings/mail", `"off"`)
    expect desk.put("/mail/signature", `"A."`).text_at("error") == "value_in_the_way"
    expect desk.put("/mail", `{}`).text_at("error") == "value_in_the_way"
    expect desk.delete("/mail").status() == 200 and desk.stored("/mail") == `"off"`

    _ = desk.ann.delete("/settings/mail")
    expect desk.put("/mail/signature", `"A."`).status() == 200
    expect desk.stored("/mail") == `{"signature":"A."}`
  })
}

test "a view can be edited and sent back, but its mask is never stored" {
  with_server(() => {
    desk = set_up_desk()
    expect desk.put("", desk.look("").json_at("value").replace("old", "new")).status() == 200
    expect desk.put(each("/vpn/host", "/mail"), masked("MASK")).text_at("error") == "stale_mask"
    expect desk.put("/vpn", `{"$masked":false}`).text_at("error") == "bad_path"
    expect desk.stored("") == anns_settings.replace("old", "new")
  })
}

test "the limit on size tells a technician nothing of what's hidden" {
  with_server(() => {
    desk = set_up_desk()
    large = letters(200_000)
    expect desk.ann.put("/settings/pay/note", large).status() == 204
    expect desk.put("/vpn/a", large).status() == 200
    expect desk.put("/vpn/b", large).status() == 413

    // The account is now over the limit, but what's Ann's own isn't.
    expect desk.ann.put("/settings/vpn/port", "2").status() == 204
    expect desk.ann.put("/settings/vpn/port", "22").status() == 204
    expect desk.ann.put("/settings/vpn/b", large).status() == 413
  })
}

test "the records on the way to a branch count toward the limit on size" {
  with_server(() => {
    // The way to each branch counts about 36,000 bytes, so seven of them fit.
    ways = List.filled_by(8, i => "/{"x".repeat(989)}{i}{"/a".repeat(30)}")
    desk = desk_lending(anns_settings, ways.map(way => "{way}/b"))
    for way in ways[..7] { expect desk.put(way, `{}`).status() == 200 }
    expect desk.put(ways[7], `{}`).status() == 413
  })
}
