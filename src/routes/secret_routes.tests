import server/scenarios { Reply, kill, start }
import /src/scenes {
  Desk, anns_settings, desk_lending, letters, masked, refusal, set_secrets, set_up_desk, sign_up,
  with_server,
}

with scenarios

test "an employee has a list of secrets, which outlasts a crash and is theirs alone" {
  with_server(() => {
    desk = set_up_desk()
    expect desk.ann.get("/secrets").body == `{"paths":[]}`
    expect set_secrets(desk.ann, ["/vpn/host"]).status() == 204
    expect set_secrets(desk.ann, ["/b", "/ab", "/a"]).status() == 204

    kill()
    start([])
    expect desk.ann.get("/secrets").body == `{"paths":["/a","/ab","/b"]}`
    expect desk.tess.get("/secrets").body == `{"paths":[]}`
    expect desk.stored("") == anns_settings

    expect set_secrets(desk.ann, ["/a/b", "/a~1b", "/a-b"]).status() == 204
    expect desk.ann.get("/secrets").body == `{"paths":["/a-b","/a/b","/a~1b"]}`
  })
}

test "a bad list is refused, and the old one stays" {
  with_server(() => {
    ann = sign_up("ann")
    _ = set_secrets(ann, ["/old"])
    lists: List<List<Text>> = [
      ["/a", "/a/b"],
      ["/a/b", "/c", "/a"],
      ["/a", "/a"],
      [""],
      ["a"],
      ["/a/$masked"],
    ]
    for paths in lists { expect refusal(set_secrets(ann, paths)) == "400 bad_path" }

    expect set_secrets(ann, List.filled_by(65, i => "/{i}")).status() == 400
    for body in [`{}`, `{"paths":null}`] { expect ann.put("/secrets", body).status() == 400 }
    expect ann.get("/secrets").body == `{"paths":["/old"]}`
  })
}

test "a list can have 64 of the longest paths" {
  with_server(() => {
    ann = sign_up("ann")
    paths = List.filled_by(64, i => "/{i.zero_pad(2)}{"~0".repeat(1_022)}")
    expect set_secrets(ann, paths).status() == 204
    expect ann.get("/secrets").json_at("paths") == json.encode(paths)
  })
}

const with_secrets =
  `{"mail":{"imap":{"host":"old","password":"hunter2"},"signature":"Ann"},"vpn":{"keys":{"a":"K"}}}`

// Ann keeps back /mail/imap/password and /vpn/keys, and lends these branches to Tess.
fn desk_with_secrets(branches: List<Text> = ["/mail", "/vpn"]) -> Desk {
  desk = desk_lending(with_secrets, branches)
  expect set_secrets(desk.ann, ["/mail/imap/password", "/vpn/keys"]).status() == 204
  desk
}

const outside_grant = "403 outside_grant"

test "a view shows a secret as one mask, whatever is approved" {
  with_server(() => {
    desk = desk_with_secrets()
    shown = masked(
      `{"mail":{"imap":{"host":"old","password":MASK},"signature":"Ann"},"vpn":{"keys":MASK}}`
    )
    for round in 0..2 {
      expect desk.look("").json_at("value") == shown
      expect desk.receipt().json_at("entries.{round * 5}.shown") == shown
      for path in ["/mail/imap/password", "/vpn/keys/a", "/vpn/keys/zz"] {
        expect desk.recorded_refusal(desk.look(path)) == outside_grant
      }

      expect desk.recorded_refusal(desk.put("/vpn/keys/a", `"x"`)) == outside_grant
      desk.widen(["/vpn/keys/a"])
      kill()
      start([])
    }

    expect desk.stored("") == with_secrets
  })
}

test "a write above a secret leaves it, and anything but its mask there is refused" {
  with_server(() => {
    desk = desk_with_secrets()
    expect desk.put("/mail/imap", masked(`{"host":"new","password":MASK}`)).status() == 200
    expect desk.receipt().json_at("entries.0.changes")
      == `[{"path":"/mail/imap/host","before":"old","after":"new"}]`
    attempts = [
      ("/mail/imap", `{"host":"x","password":"hunter2"}`),
      ("/mail/imap", `"off"`),
      ("/mail", `{"imap":null}`),
      ("/mail/imap/password", `"n3w"`),
      ("/mail/imap/password", "MASK"),
      ("/vpn", `{"keys":{}}`),
      ("/vpn", `{"keys":{"a":MASK}}`),
    ]
    for (path, body) in attempts {
      expect desk.recorded_refusal(desk.put(path, masked(body))) == outside_grant
    }

    for path in ["/vpn/keys", "/vpn/keys/a", "/vpn/keys/zz"] {
      expect desk.recorded_refusal(desk.delete(path)) == outside_grant
    }

    number = desk.delete("/mail").int_at("entry")
    expect desk.stored("/mail") == `{"imap":{"password":"hunter2"}}`
    expect desk.undo(number).status() == 204
    expect desk.stored("") == with_secrets.replace("old", "new")
  })
}

test "a secret that isn't there can't be made, and doesn't hold its records" {
  with_server(() => {
    desk = desk_with_secrets()
    expect desk.ann.delete("/settings/mail/imap/password").status() == 204
    expect desk.ann.get("/secrets").body == `{"paths":["/mail/imap/password","/vpn/keys"]}`
    expect desk.look("/mail/imap").json_at("value") == `{"host":"old"}`
    expect desk.recorded_refusal(desk.look("/mail/imap/password")) == outside_grant
    expect desk.recorded_refusal(desk.put("/mail/imap", `{"password":"mine"}`)) == outside_grant
    expect desk.recorded_refusal(desk.put("/mail/imap", ` []`)) == outside_grant
    expect desk.put("/mail/imap", masked(`{"password":MASK}`)).status() == 200
    if each(false, true) { expect desk.put("/mail/imap", `"off"`).status() == 200 }
    expect desk.delete("/mail").status() == 200
    expect desk.stored("") == `{"vpn":{"keys":{"a":"K"}}}`
  })
}

test "a change to the secrets takes effect at once, and an earlier write can still be undone" {
  with_server(() => {
    desk = desk_with_secrets()
    _ = desk.put("/mail/signature", `"Ann Lee"`)
    entries = desk.receipt().json_at("entries")
    _ = set_secrets(desk.ann, ["/mail/imap/password", "/vpn/keys", "/mail/signature"])
    expect desk.receipt().json_at("entries") == entries
    expect desk.look("/mail").json_at("value")
      == masked(`{"imap":{"host":"old","password":MASK},"signature":MASK}`)
    expect desk.undo(1).status() == 204 and desk.stored("/mail/signature") == `"Ann"`

    _ = set_secrets(desk.ann, [])
    expect desk.look("/mail/imap/password").json_at("value") == `"hunter2"`
    expect refusal(desk.put("/mail/imap", masked(`{"host":"old","password":MASK}`)))
      == "409 stale_mask"
  })
}

test "a list on the way to a secret is hidden whole" {
  with_server(() => {
    desk = desk_with_secrets()
    _ = desk.ann.put("/settings/mail/accounts", ` [{"password":"p"}]`)
    _ = set_secrets(desk.ann, ["/mail/imap/password", "/vpn/keys", "/mail/accounts/0/password"])
    shown = desk.look("/mail")
    expect shown.json_at("value.accounts") == masked("MASK")
    expect desk.put("/mail", shown.json_at("value")).status() == 200
    for path in ["/mail/accounts", "/mail/accounts/1"] {
      expect desk.recorded_refusal(desk.look(path)) == outside_grant
      expect desk.recorded_refusal(desk.delete(path)) == outside_grant
      for body in [`[]`, `{}`, `"x"`] {
        expect desk.recorded_refusal(desk.put(path, body)) == outside_grant
      }
    }

    expect desk.put("/mail", `{}`).status() == 200
    expect desk.stored("/mail") == `{"accounts":[{"password":"p"}],"imap":{"password":"hunter2"}}`
  })
}

test "secrets don't count toward the limit on size" {
  with_server(() => {
    desk = desk_with_secrets()
    large = letters(200_000)
    expect desk.ann.put("/settings/vpn/keys/b", large).status() == 204
    expect desk.put("/vpn/a", large).status() == 200
    expect desk.put("/vpn/b", large).status() == 413
  })
}

test "secrets' masks don't count toward the limit on size, when a view is sent back" {
  with_server(() => {
    desk = desk_with_secrets(["/vpn"])
    name = "k".repeat(1_000)
    _ = desk.ann.put("/settings/vpn/{name}", "1")
    _ = set_secrets(desk.ann, ["/vpn/keys", "/vpn/{name}"])
    expect desk.put("/vpn/a", letters(261_500)).status() == 200
    expect desk.put("/vpn", desk.look("/vpn").json_at("value")).status() == 200
  })
}

// A record of 220 long names that no other round has. Four rounds fit in the limit on paths.
fn long_names(round: Int) -> Text {
  json.encode(Map.of(List.filled_by(220, i => i), i => ("{round}.{i}".pad_end(1_000, 'x'), 1)))
}

test "secrets don't count toward the limit on changed paths" {
  with_server(() => {
    desk = desk_with_secrets()
    for round in 0..4 { expect desk.put("/vpn/a", long_names(round)).status() == 200 }
    expect desk.put("/vpn/a", `{}`).status() == 200
    expect desk.put("/vpn/b", long_names(4)).text_at("error") == "too_many_paths"
    _ = set_secrets(desk.ann, ["/vpn/a"])
    expect desk.put("/vpn/b", long_names(4)).status() == 200
  })
}

test "a secret can be reset to a text where its exact path is lent, and that can be undone" {
  with_server(() => {
    exact: List<Text> = ["/mail/imap/password", "/vpn/keys"]
    is_requested = each(false, true)
    desk = if is_requested { desk_with_secrets() } else { desk_with_secrets(exact) }
    if is_requested { desk.widen(exact) }
    for i, path in exact {
      expect desk.put(path, `"n3w"`).body == "\{\"entry\":{i + 1}}"
    }

    expect desk.receipt().json_at("entries.0.changes")
      == `[{"path":"/mail/imap/password","before":"hunter2","after":"n3w"}]`
    expect desk.stored("/vpn") == `{"keys":"n3w"}`

    path = exact[0]
    expect desk.recorded_refusal(desk.look(path)) == outside_grant
    expect desk.recorded_refusal(desk.delete(path)) == outside_grant
    expect desk.recorded_refusal(desk.put("/mail/imap", `{"password":"x"}`)) == outside_grant
    expect desk.recorded_refusal(desk.put("/vpn/keys/a", `"x"`)) == outside_grant
    for body in ["7", "null", "true", `["x"]`, `{}`, `{"a":"x"}`, "MASK"] {
      expect desk.recorded_refusal(desk.put(path, masked(body))) == outside_grant
    }

    expect refusal(desk.put(path, letters(4_097))) == "413 too_large"
    expect desk.receipt().text_at("entries.13.error") == "too_large"

    expect desk.undo(1).status() == 204 and desk.undo(2).status() == 204
    expect desk.stored("") == with_secrets
  })
}

test "a reset's text is measured in bytes, however it's escaped" {
  with_server(() => {
    desk = desk_with_secrets(["/vpn/keys"])
    (piece, most) = each(("x", 4_096), ("é", 2_048), (`\u0001`, 4_096), (`\"`, 4_096))
    expect desk.put("/vpn/keys", "\"{piece.repeat(most)}\"").status() == 200
    expect desk.put("/vpn/keys", "\"{piece.repeat(most)}x\"").status() == 413
    expect desk.put("/vpn/keys", `""`).status() == 200
    expect desk.recorded_refusal(desk.put("/mail/imap/password", "\"{piece.repeat(most)}x\""))
      == outside_grant
  })
}

test "a reset makes the way to its secret, but never over a value or a list" {
  with_server(() => {
    desk = desk_with_secrets(["/mail", "/mail/imap", "/mail/imap/password"])
    _ = desk.ann.put("/settings/mail/imap", `["hunter2"]`)
    for path in ["/mail/imap", "/mail/imap/password"] {
      expect desk.recorded_refusal(desk.put(path, `"n3w"`)) == outside_grant
    }

    _ = desk.ann.put("/settings/mail/imap", `"off"`)
    expect desk.put("/mail/imap/password", `"n3w"`).text_at("error") == "value_in_the_way"
    _ = desk.ann.delete("/settings/mail")
    expect desk.put("/mail/imap/password", `"n3w"`).status() == 200
    expect desk.stored("/mail") == `{"imap":{"password":"n3w"}}`
  })
}

test "a reset works at both of the grant's limits" {
  with_server(() => {
    desk = desk_with_secrets(["/vpn", "/vpn/keys"])
    for round in 0..4 { expect desk.put("/vpn/a", long_names(round)).status() == 200 }
    _ = desk.ann.put("/settings/vpn/keys", `{"a":1}`)
    expect desk.put("/vpn/b", letters(28_000)).status() == 200
    expect desk.put("/vpn/c", letters(4_096)).status() == 413
    expect desk.put("/vpn/keys", letters(4_096)).status() == 200

    for name in ["a", "b"] { _ = desk.ann.delete("/settings/vpn/{name}") }
    expect desk.put("/vpn/a", long_names(4)).status() == 200
    expect desk.put("/vpn/a", `{}`).status() == 200
    expect desk.ann.put("/settings/vpn/keys", long_names(5)).status() == 204
    expect desk.put("/vpn/keys", `"n3w"`).status() == 200
  })
}

test "a reset gets the same reply whatever the secret held" {
  with_server(() => {
    desk = desk_with_secrets(["/vpn/keys"])
    _ = desk.ann.delete("/settings/vpn/keys")
    if each(none, some(`"n3w"`), some("7"), some(`[1]`), some(`{}`), some(`{"a":{"b":1}}`))
        is some(held) {
      expect desk.ann.put("/settings/vpn/keys", held).status() == 204
    }

    before = desk.stored("")
    reply = desk.put("/vpn/keys", `"n3w"`)
    expect reply.status() == 200 and reply.body == `{"entry":1}`
    expect desk.stored("/vpn/keys") == `"n3w"`
    expect desk.undo(1).status() == 204 and desk.stored("") == before
  })
}

test "when the receipt fills says nothing of what a reset replaced" {
  with_server(() => {
    desk = desk_with_secrets(["/mail", "/vpn/keys"])
    guess = json.quote("g".repeat(4_000))
    held = each(copy guess, "1", letters(10_000))
    expect desk.ann.put("/settings/vpn/keys", held).status() == 204
    expect desk.ann.put("/settings/mail/a", letters(245_000)).status() == 204
    for _ in 0..34 { expect desk.look("/mail/a").status() == 200 }
    for _ in 0..6 { expect desk.put("/vpn/keys", guess).status() == 200 }
    expect desk.put("/vpn/keys", guess).text_at("error") == "receipt_full"
  })
}
