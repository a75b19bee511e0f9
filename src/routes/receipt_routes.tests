import server/scenarios { kill, start }
import /src/scenes {
  Desk, admin, anns_settings, desk_lending, letters, refusal, set_up_desk, with_server,
}

with scenarios

test "the receipt has what each read showed, and each refusal, for the employee alone" {
  with_server(() => {
    desk = set_up_desk()
    shown = desk.look("/mail").json_at("value")
    _ = desk.look("/pay")
    _ = desk.look("/vpn/proxy")
    _ = desk.ann.put("/settings/mail/signature", `"A."`)
    desk.end_session(:ticket_closed)

    receipt = desk.receipt()
    expect receipt.text_at("session.technician") == "tess" and receipt.int_at("entries.size") == 3
    expect receipt.text_at("entries.0.path") == "/mail"
    expect receipt.json_at("entries.0.shown") == shown
    expect receipt.text_at("entries.1.kind") == "refused"
    expect receipt.text_at("entries.1.error") == "outside_grant"
    expect receipt.text_at("entries.2.kind") == "read"
    expect not receipt.json_at("entries.2").contains("shown")

    next = desk.ann.get("{desk.session}/receipt?limit=2").text_at("next")
    expect desk.ann.get("{desk.session}/receipt?from={next}").int_at("entries.0.number") == 3
    expect desk.tess.get("{desk.session}/receipt").status() == 403
    expect admin().get("{desk.session}/receipt").status() == 404
  })
}

test "a read that doesn't fit on the receipt isn't answered" {
  with_server(() => {
    desk = set_up_desk()
    expect desk.ann.put("/settings/vpn/key", letters(250_000)).status() == 204
    for _ in 0..34 { expect desk.look("/vpn/key").status() == 200 }
    expect desk.look("/vpn/port").text_at("error") == "receipt_full"
  })
}

test "the receipt has each path that an edit changed, before and after" {
  with_server(() => {
    desk = set_up_desk()
    _ = desk.put("/vpn", `{"port":1,"proxy":{"on":null}}`)
    _ = desk.put("/vpn/port", "1")

    receipt = desk.receipt()
    expect receipt.text_at("entries.0.kind") == "edited"
    expect receipt.int_at("entries.0.changes.size") == 3
    expect receipt.json_at("entries.0.changes.0") == `{"path":"/vpn/host","before":"old"}`
    expect receipt.json_at("entries.0.changes.1") == `{"path":"/vpn/proxy","after":{}}`
    expect receipt.json_at("entries.0.changes.2") == `{"path":"/vpn/proxy/on","after":null}`
    expect receipt.json_at("entries.1.changes") == "[]"
  })
}

test "the employee undoes one edit, once, and the others stay" {
  with_server(() => {
    desk = set_up_desk()
    _ = desk.put("/vpn", `{"host":"new"}`)
    _ = desk.put("/mail/signature", `"A."`)
    _ = desk.look("")
    expect desk.tess.post("{desk.session}/receipt/1/undo", "").status() == 403
    desk.end_session(:ticket_closed)

    expect desk.undo(1).status() == 204
    expect desk.stored("") == anns_settings.replace("Ann", "A.")
    expect desk.receipt().is_time_near("entries.0.undone_at", 0s)
    expect desk.receipt().json_at("entries.0.conflicts") == "[]"
    expect desk.undo(1).text_at("error") == "already_undone"
    expect desk.undo(3).text_at("error") == "not_an_edit"
    expect desk.undo(4).status() == 404
  })
}

test "an edit repeated with one key is a new entry, but a repeated undo gets its first reply" {
  with_server(() => {
    original = `{"mail":{"sig":"A"}}`
    desk = desk_lending(original)
    keyed = Desk {
      ..desk,
      ann: desk.ann.with_header("idempotency-key", "k"),
      tess: desk.tess.with_header("idempotency-key", "k"),
    }

    expect keyed.put("/mail/sig", `"T"`).body == `{"entry":1}`
    expect keyed.put("/mail/sig", `"T"`).body == `{"entry":2}`
    expect desk.receipt().json_at("entries.1.changes") == "[]"
    for _ in 0..2 { expect keyed.undo(1).status() == 204 }
    expect refusal(desk.undo(1)) == "409 already_undone" and desk.stored("") == original
  })
}

test "a later change stops an undo, even if it put the same value back" {
  with_server(() => {
    desk = set_up_desk()
    _ = desk.put("/vpn", `{"host":"new"}`)
    for host in [`"mine"`, `"new"`] { _ = desk.ann.put("/settings/vpn/host", host) }
    _ = desk.ann.put("/settings/vpn/port", "2")
    _ = desk.ann.delete("/settings/vpn/port")

    conflicts = `[{"path":"/vpn/host","now":"new"},{"path":"/vpn/port"}]`
    expect desk.receipt().json_at("entries.0.conflicts") == conflicts
    refused = desk.undo(1)
    expect refused.status() == 409 and refused.json_at("conflicts") == conflicts
    expect desk.stored("/vpn") == `{"host":"new"}`
  })
}

test "edits to one value are undone from the last, across sessions" {
  with_server(() => {
    first = set_up_desk()
    _ = first.put("/vpn/port", "2")
    first.end_session(:expired)
    second = first.next_session(["/vpn"])
    _ = second.put("/vpn/port", "3")

    refused = first.undo(1)
    expect refused.text_at("conflicts.0.session") == second.session_id()
    expect refused.int_at("conflicts.0.entry") == 1
    expect second.undo(1).status() == 204 and first.stored("/vpn/port") == "2"
    expect first.undo(1).status() == 204 and first.stored("") == anns_settings
  })
}

test "an undo keeps what the employee put in a record, and doesn't restore one that they removed" {
  with_server(() => {
    desk = set_up_desk()
    _ = desk.put("/vpn/proxy/a", "1")
    _ = desk.put("/vpn/host", `{"name":{}}`)
    _ = desk.delete("/mail/signature")
    _ = desk.ann.put("/settings/vpn/proxy/b", "2")
    _ = desk.ann.put("/settings/vpn/host/name/short", "3")
    _ = desk.ann.delete("/settings/mail")

    expect desk.undo(1).status() == 204 and desk.stored("/vpn/proxy") == `{"b":2}`
    expect desk.undo(2).json_at("conflicts") == `[{"path":"/vpn/host/name/short","now":3}]`
    expect desk.undo(3).json_at("conflicts") == `[{"path":"/mail"}]`
  })
}

test "a record that an undo had to keep stops an earlier undo, until an undo empties it" {
  with_server(() => {
    desk = set_up_desk()
    _ = desk.put("/vpn/host", `{}`)
    _ = desk.put("/vpn/host/names", `{}`)
    _ = desk.put("/vpn/host/names/short", "1")
    expect desk.undo(2).status() == 204

    expect desk.undo(1).json_at("conflicts.0") == `{"path":"/vpn/host/names","now":{}}`
    expect desk.undo(3).status() == 204
    expect desk.undo(1).status() == 204 and desk.stored("") == anns_settings
  })
}

// Undoes an edit, and returns all of Ann's settings.
fn after_undo(desk: Desk, number: Int) -> Text {
  expect desk.undo(number).status() == 204
  desk.stored("")
}

test "the undo that empties a kept record removes it" {
  with_server(() => {
    desk = set_up_desk(`{"vpn":"off"}`)
    _ = desk.put("/vpn", `{"mode":"on"}`)
    _ = desk.put("/vpn/proxy/host", `"p1"`)
    _ = desk.put("/vpn/proxy/port", "8080")
    changes = desk.receipt().json_at("entries.2.changes")

    expect after_undo(desk, 2) == `{"vpn":{"mode":"on","proxy":{"port":8080}}}`
    expect after_undo(desk, 3) == `{"vpn":{"mode":"on"}}`
    expect desk.receipt().json_at("entries.0.conflicts") == "[]"
    expect desk.receipt().json_at("entries.2.changes") == changes
    expect after_undo(desk, 1) == `{"vpn":"off"}`
  })
}

test "an undo removes each kept record that it empties on the way up, even after a restart" {
  with_server(() => {
    desk = set_up_desk(`{}`)
    _ = desk.put("/vpn/proxy", `{}`)
    _ = desk.put("/vpn/proxy/host", `"p1"`)
    expect after_undo(desk, 1) == `{"vpn":{"proxy":{"host":"p1"}}}`

    kill()
    start([])
    expect after_undo(desk, 2) == `{}`
  })
}

test "a record that the employee made stays" {
  with_server(() => {
    desk = set_up_desk(`{"vpn":{"proxy":{}}}`)
    _ = desk.put("/vpn/proxy/host", `"p1"`)
    _ = desk.put("/vpn/proxy/port", "8080")
    _ = after_undo(desk, 1)
    expect after_undo(desk, 2) == `{"vpn":{"proxy":{}}}`
  })
}

test "a kept record that the employee emptied stays" {
  with_server(() => {
    desk = set_up_desk(`{"vpn":{}}`)
    _ = desk.put("/vpn/proxy/host", `"p1"`)
    _ = desk.ann.put("/settings/vpn/proxy/user", `"ann"`)
    _ = after_undo(desk, 1)
    _ = desk.ann.delete("/settings/vpn/proxy/user")
    expect desk.stored("") == `{"vpn":{"proxy":{}}}`

    _ = desk.put("/vpn/proxy/port", "8080")
    expect after_undo(desk, 2) == `{"vpn":{"proxy":{}}}`
  })
}

// Edits 1 and 2 set a host and a port in /vpn/proxy, and undoing 1 keeps that record.
fn desk_with_kept_proxy() -> Desk {
  desk = set_up_desk(`{"vpn":{}}`)
  _ = desk.put("/vpn/proxy/host", `"p1"`)
  _ = desk.put("/vpn/proxy/port", "8080")
  _ = after_undo(desk, 1)
  desk
}

test "a kept record that an edit emptied stays until that edit is undone" {
  with_server(() => {
    desk = desk_with_kept_proxy()
    _ = desk.delete("/vpn/proxy/port")
    _ = desk.put("/vpn/proxy/user", `"ann"`)
    expect after_undo(desk, 4) == `{"vpn":{"proxy":{}}}`
    expect after_undo(desk, 3) == `{"vpn":{"proxy":{"port":8080}}}`
    expect after_undo(desk, 2) == `{"vpn":{}}`
  })
}

test "a record that's made in a kept one's place isn't taken for it" {
  with_server(() => {
    desk = desk_with_kept_proxy()
    _ = desk.delete("/vpn/proxy")
    is_anns = each(false, true)
    _ = if is_anns {
      desk.ann.put("/settings/vpn/proxy", `{}`)
    } else {
      desk.put("/vpn/proxy", `{}`)
    }

    number = desk.put("/vpn/proxy/user", `"ann"`).int_at("entry")
    expect after_undo(desk, number) == `{"vpn":{"proxy":{}}}`
    if is_anns { return }

    expect after_undo(desk, 4) == `{"vpn":{}}`
    expect after_undo(desk, 3) == `{"vpn":{"proxy":{"port":8080}}}`
    expect after_undo(desk, 2) == `{"vpn":{}}`
  })
}

// Edit 3 removes Ann's user from /vpn/proxy, which undoing 1 has kept. Edit 2 set a port there.
fn desk_without_user(settings: Str) -> Desk {
  desk = set_up_desk(settings)
  _ = desk.put("/vpn/proxy/host", `"p1"`)
  _ = desk.ann.put("/settings/vpn/proxy/user", `"ann"`)
  _ = after_undo(desk, 1)
  _ = desk.put("/vpn/proxy/port", "8080")
  _ = desk.delete("/vpn/proxy/user")
  desk
}

const with_user = `{"vpn":{"proxy":{"user":"ann"}}}`

test "an undo brings back the kept records that another undo removed, even after a restart" {
  with_server(() => {
    settings = each(`{"vpn":{}}`, `{}`)
    desk = desk_without_user(settings)
    expect after_undo(desk, 2) == settings

    kill()
    start([])
    expect desk.receipt().json_at("entries.2.conflicts") == "[]"
    expect after_undo(desk, 3) == with_user
  })
}

test "records that came back count as kept" {
  with_server(() => {
    desk = set_up_desk(`{}`)
    _ = desk.put("/vpn/proxy/host", `"p1"`)
    _ = desk.put("/vpn/proxy/user", `"ann"`)
    _ = desk.put("/vpn/proxy/port", "8080")
    _ = desk.delete("/vpn/proxy/user")
    _ = after_undo(desk, 1)
    expect after_undo(desk, 3) == `{}`
    expect after_undo(desk, 4) == with_user
    expect after_undo(desk, 2) == `{}`
  })
}

test "a record doesn't come back over the employee's later change, at its path or above" {
  with_server(() => {
    desk = desk_without_user(`{"vpn":{}}`)
    _ = after_undo(desk, 2)
    match each(0..3) {
      0 => _ = desk.ann.delete("/settings/vpn")
      1 => _ = (desk.ann.delete("/settings/vpn"), desk.ann.put("/settings/vpn", `{}`))
      else => _ = (desk.ann.put("/settings/vpn/proxy", "1"), desk.ann.put("/settings/vpn", `{}`))
    }

    refused = desk.undo(3)
    expect refused.status() == 409 and refused.json_at("conflicts") == `[{"path":"/vpn/proxy"}]`
  })
}

test "a technician's later change keeps a record away until it's undone" {
  with_server(() => {
    desk = desk_without_user(`{"vpn":{}}`)
    _ = after_undo(desk, 2)
    _ = desk.delete("/vpn")
    _ = desk.put("/vpn", `{}`)
    for number in [5, 4] {
      expect desk.undo(3).json_at("conflicts") == `[{"path":"/vpn/proxy"}]`
      _ = after_undo(desk, number)
    }

    expect after_undo(desk, 3) == with_user
  })
}

test "a record that someone removed doesn't come back because a later one there was kept" {
  with_server(() => {
    desk = set_up_desk(with_user)
    _ = desk.delete("/vpn/proxy/user")
    _ = if each(false, true) {
      desk.ann.delete("/settings/vpn/proxy")
    } else {
      desk.delete("/vpn/proxy")
    }

    first = desk.put("/vpn/proxy/host", `"p1"`).int_at("entry")
    _ = desk.put("/vpn/proxy/port", "8080")
    _ = after_undo(desk, first)
    expect after_undo(desk, first + 1) == `{"vpn":{}}`
    expect desk.undo(1).text_at("conflicts.0.path") == "/vpn/proxy"
  })
}

test "a record that an undo removed comes back, even if it was never kept" {
  with_server(() => {
    desk = set_up_desk(`{"vpn":{}}`)
    _ = desk.put("/vpn/proxy", `{}`)
    _ = desk.ann.put("/settings/vpn/proxy/user", `"ann"`)
    _ = desk.delete("/vpn/proxy/user")
    expect after_undo(desk, 1) == `{"vpn":{}}`
    expect after_undo(desk, 2) == with_user
  })
}

test "undoing the move that made a record doesn't strand the edits that need it" {
  with_server(() => {
    original = `{"mail":{"imap":{"host":"old","port":143},"signature":"Ann"}}`
    desk = desk_lending(original)
    _ = desk.move("/mail/signature", "/archive/2026/signature")
    _ = desk.move("/mail/imap", "/archive/2026/imap")
    _ = desk.delete("/archive/2026/imap")
    expect after_undo(desk, 1) == `{"mail":{"signature":"Ann"}}`

    kill()
    start([])
    _ = after_undo(desk, 3)
    expect desk.stored("/archive") == `{"2026":{"imap":{"host":"old","port":143}}}`
    expect after_undo(desk, 2) == original
  })
}

test "a record comes back where an earlier edit had removed another" {
  with_server(() => {
    original = `{"mail":{"a":{"a":1}}}`
    desk = desk_lending(original)
    _ = desk.delete("/mail/a")
    _ = desk.put("/mail/a/b", "2")
    _ = desk.put("/mail/a/a", `{}`)
    _ = desk.delete("/mail/a/a")
    for number in [2, 4, 3] { _ = after_undo(desk, number) }
    expect after_undo(desk, 1) == original
  })
}

// The undo has to be refused and change nothing, with one conflict, which the receipt shows too.
fn check_blocked(desk: Desk, number: Int, path: Str, by_entry: Int) {
  (before, refused) = (desk.stored(""), desk.undo(number))
  expect refusal(refused) == "409 changed_since"
  expect refused.int_at("conflicts.size") == 1 and refused.text_at("conflicts.0.path") == path
  expect refused.int_at("conflicts.0.entry") == by_entry
  expect desk.receipt().json_at("entries.{number - 1}.conflicts") == refused.json_at("conflicts")
  expect desk.stored("") == before
}

test "an undo doesn't put a value in the place of a record that a later edit's undo needs" {
  with_server(() => {
    original = `{"mail":{"imap":"off","port":143}}`
    desk = desk_lending(original)
    _ = desk.put("/mail/imap", `{}`)
    _ = desk.move("/mail/port", "/mail/imap/port")
    _ = desk.delete("/mail/imap/port")
    check_blocked(desk, 1, "/mail/imap/port", by_entry: 3)
    for number in [3, 2] { _ = after_undo(desk, number) }
    expect after_undo(desk, 1) == original
  })
}

test "an edit that would be stranded is named once the undo has no other conflict, newest first" {
  with_server(() => {
    original = `{"mail":{"imap":"off","port":143}}`
    desk = desk_lending(original)
    _ = desk.put("/mail", `{"imap":{},"port":993}`)
    _ = desk.put("/mail/imap/a", "1")
    _ = desk.delete("/mail/imap/a")
    _ = desk.put("/mail/port", "25")
    for (path, number) in [("/mail/port", 4), ("/mail/imap/a", 3), ("/mail/imap/a", 2)] {
      check_blocked(desk, 1, path, by_entry: number)
      _ = after_undo(desk, number)
    }

    expect after_undo(desk, 1) == original
  })
}

test "an undo doesn't put anything in a record that a later edit put in a value's place" {
  with_server(() => {
    desk = desk_lending(`{}`)
    _ = desk.put("/mail/b", `{"b":2}`)
    _ = desk.delete("/mail/b")
    _ = desk.put("/mail", "1")
    _ = desk.put("/mail", `{"a":1}`)
    check_blocked(desk, 2, "/mail", by_entry: 4)
    for number in [4, 3, 2] { _ = after_undo(desk, number) }
    expect after_undo(desk, 1) == `{}`
  })
}

test "a record that was removed and made again stops an undo only if a value came between" {
  with_server(() => {
    (desk, has_value) = (desk_lending(`{"mail":{"b":2}}`), each(false, true))
    _ = desk.delete("/mail/b")
    if has_value { _ = desk.put("/mail", "1") }
    for _ in 0..2 { _ = (desk.delete("/mail"), desk.put("/mail", `{}`)) }
    if has_value {
      check_blocked(desk, 1, "/mail", by_entry: 6)
    } else {
      expect after_undo(desk, 1) == `{"mail":{"b":2}}`
    }
  })
}

test "the employee's own changes between a value and a record strand nothing, and stop no undo" {
  with_server(() => {
    desk = desk_lending(`{"archive":"off","mail":{"b":2}}`)
    _ = (
      desk.put("/archive", `{}`),
      desk.put("/archive/a", "1"),
      desk.ann.delete("/settings/archive/a"),
    )
    _ = (desk.delete("/mail/b"), desk.put("/mail", "1"), desk.ann.put("/settings/mail", `{}`))
    _ = after_undo(desk, 1)
    expect after_undo(desk, 3) == `{"archive":"off","mail":{"b":2}}`
  })
}
