// A technician's moves, through the whole server.
import random
import tasks
import server/scenarios { Reply, kill, start }
import /src/scenes { Desk, admin, desk_lending, hire, masked, refusal, set_secrets, with_server }

with scenarios

const original =
  `{"mail":{"imap":{"host":"old","port":143},"signature":"Ann"},"pay":{"iban":"DE89"}}`

// Ann has the `original` settings, and lends these branches to Tess.
fn desk_for_moves(branches: List<Text> = ["/mail", "/archive"]) -> Desk {
  desk_lending(original, branches)
}

// Has Tess try a move that has to go on the receipt and change nothing, and returns its `refusal`.
fn refused_move(desk: Desk, from: Str, to: Str) -> Text {
  (before, entries) = (desk.stored(""), desk.receipt().int_at("entries.size"))
  reply = desk.move(from, to)
  expect desk.receipt().int_at("entries.size") == entries + 1
  expect desk.last_entry("path") == from and desk.last_entry("to") == to
  expect desk.stored("") == before
  desk.recorded_refusal(reply)
}

test "a move is one edit on the receipt, and one undo takes it back" {
  with_server(() => {
    desk = desk_for_moves()
    reply = desk.move("/mail/imap", "/mail/incoming")
    expect reply.status() == 200 and reply.body == `{"entry":1}`
    expect desk.stored("/mail") == `{"incoming":{"host":"old","port":143},"signature":"Ann"}`

    kill()
    start([])
    receipt = desk.receipt()
    expect receipt.int_at("entries.size") == 1
    expect ["kind", "path", "to"].map(it => receipt.text_at("entries.0.{it}"))
      == ["edited", "/mail/imap", "/mail/incoming"]
    changes = [
      `{"path":"/mail/imap","before":{}}`,
      `{"path":"/mail/imap/host","before":"old"}`,
      `{"path":"/mail/imap/port","before":143}`,
      `{"path":"/mail/incoming","after":{}}`,
      `{"path":"/mail/incoming/host","after":"old"}`,
      `{"path":"/mail/incoming/port","after":143}`,
    ]
    expect receipt.json_at("entries.0.changes") == "[{changes.join(",")}]"
    expect desk.undo(1).status() == 204 and desk.stored("") == original
  })
}

test "only a move's entry has a second path" {
  with_server(() => {
    desk = desk_for_moves()
    expect desk.put("/mail/signature", "1").status() == 200 and desk.delete("/pay").status() == 403
    expect not desk.receipt().body.contains(`"to"`)
  })
}

test "a move makes the records on its way, and its undo removes them" {
  with_server(() => {
    desk = desk_for_moves()
    expect desk.move("/mail/signature", "/archive/2026/signature").status() == 200
    expect desk.stored("/archive") == `{"2026":{"signature":"Ann"}}`
    expect desk.stored("/mail") == `{"imap":{"host":"old","port":143}}`
    expect desk.undo(1).status() == 204 and desk.stored("") == original
  })
}

test "the record that a move empties stays" {
  with_server(() => {
    desk = desk_for_moves()
    expect desk.move("/mail/imap/host", "/mail/host").status() == 200
    expect desk.move("/mail/imap/port", "/mail/port").status() == 200
    expect desk.stored("/mail") == `{"host":"old","imap":{},"port":143,"signature":"Ann"}`
    expect desk.undo(1).status() == 204
    expect desk.stored("/mail") == `{"imap":{"host":"old"},"port":143,"signature":"Ann"}`
  })
}

test "a move gets the first refusal that applies, which is on the receipt with both paths" {
  with_server(() => {
    desk = desk_for_moves()
    expect refused_move(desk, "/pay/iban", "/mail/iban") == "403 outside_grant"
    expect refused_move(desk, "/pay/none", "/mail/iban") == "403 outside_grant"
    expect refused_move(desk, "/mail/signature", "/pay/iban") == "403 outside_grant"
    expect refused_move(desk, "/mail/none", "/mail/signature") == "409 nothing_to_move"
    expect refused_move(desk, "/mail/imap", "/mail/signature") == "409 already_there"
    expect refused_move(desk, "/mail/imap", "/mail/signature/x") == "409 value_in_the_way"
    expect desk.stored("") == original and desk.receipt().int_at("entries.size") == 6
  })
}

test "a record that's only on the way to a branch isn't moved or moved to, but may be made" {
  with_server(() => {
    desk = desk_for_moves(["/mail/imap", "/old/mail/imap", "/pay/iban/x"])
    expect refused_move(desk, "/mail", "/old/mail/imap") == "403 outside_grant"
    expect refused_move(desk, "/mail/imap", "/old/mail") == "403 outside_grant"
    expect refused_move(desk, "/mail/imap", "/pay/iban/x") == "409 value_in_the_way"
    expect desk.move("/mail/imap", "/old/mail/imap").status() == 200
    expect desk.stored("/old") == `{"mail":{"imap":{"host":"old","port":143}}}`
    expect desk.undo(4).status() == 204 and desk.stored("") == original
  })
}

test "bad paths, other callers and an ended session leave no entry" {
  with_server(() => {
    desk = desk_for_moves()
    attempts: List<(Text, Text)> = [
      ("/mail", "/mail/old"),
      ("/mail/imap", "/mail"),
      ("/mail", "/mail"),
      ("", "/archive"),
      ("/mail", ""),
      ("mail", "/archive"),
      ("/mail", "/archive/$masked"),
      ("/mail", "/archive".repeat(33)),
    ]
    for (from, to) in attempts { expect refusal(desk.move(from, to)) == "400 bad_path" }
    expect desk.tess.post("{desk.session}/move", `{"from":"/mail"}`).status() == 400
    for (caller, status) in [(copy desk.ann, 403), (hire("tom"), 404), (admin(), 404)] {
      expect Desk { ..desk, tess: caller }.move("/mail", "/archive").status() == status
    }

    desk.end_session(:ticket_closed)
    expect refusal(desk.move("/mail/imap", "/mail/incoming")) == "403 session_ended"
    expect desk.stored("") == original and desk.receipt().int_at("entries.size") == 0
  })
}

test "a later change to what was moved stops the undo" {
  with_server(() => {
    desk = desk_for_moves()
    _ = desk.move("/mail/imap", "/mail/incoming")
    _ = desk.ann.put("/settings/mail/incoming/port", "993")
    reply = desk.undo(1)
    expect reply.status() == 409
    expect reply.json_at("conflicts") == `[{"path":"/mail/incoming/port","now":993}]`
    expect desk.stored("/mail") == `{"incoming":{"host":"old","port":993},"signature":"Ann"}`
  })
}

test "nothing is moved to a path that's too deep or too long" {
  with_server(() => {
    desk = desk_for_moves()
    to = each("/archive{"/a".repeat(31)}", "/archive/{"a".repeat(1_014)}")
    expect refused_move(desk, "/mail/imap", to) == "413 too_large"
    expect desk.ann.get("/settings/archive").status() == 404
    expect desk.move("/mail/signature", to).status() == 200
  })
}

test "a move can't grow the grant past its limit, since each path counts in full" {
  with_server(() => {
    desk = desk_for_moves()
    names = List.filled_by(300, i => "\"{i}\":1")
    expect desk.put("/mail/rules", "\{{names.join(",")}}").status() == 200
    expect refused_move(desk, "/mail/rules", "/archive/{"a".repeat(900)}") == "413 too_large"
    expect desk.move("/mail/rules", "/archive/{"a".repeat(700)}").status() == 200
  })
}

test "no move reads, removes or makes a secret, even if its exact path is lent" {
  with_server(() => {
    desk = desk_for_moves(["/mail", "/archive", "/mail/imap/host", "/archive/key"])
    _ = desk.put("/mail/spare", `{"key":"K"}`)
    expect set_secrets(desk.ann, ["/mail/imap/host", "/archive/key"]).status() == 204
    attempts: List<(Text, Text)> = [
      ("/mail/imap/host", "/mail/host"),
      ("/mail/imap/host/none", "/mail/host"),
      ("/mail/imap", "/mail/incoming"),
      ("/mail/imap", "/archive{"/a".repeat(31)}"),
      ("/archive/key", "/mail/key"),
      ("/mail/signature", "/mail/imap/host"),
      ("/mail/signature", "/mail/imap/host/x"),
      ("/mail/signature", "/archive/key"),
      ("/mail/spare", "/archive"),
    ]
    for (from, to) in attempts { expect refused_move(desk, from, to) == "403 outside_grant" }

    // These give nothing away, so they're refused as they would be without the secret.
    expect refused_move(desk, "/mail/imap", "/mail/signature") == "409 already_there"
    expect refused_move(desk, "/mail/spare", "/mail/imap") == "409 already_there"
    expect desk.move("/mail/imap/port", "/archive/port").status() == 200
  })
}

test "a list on the way to a secret isn't moved, and none is moved there" {
  with_server(() => {
    desk = desk_for_moves()
    _ = desk.put("/mail", `{"rules":{"all":[{"key":"K"}]},"spare":{"all":[]}}`)
    _ = set_secrets(desk.ann, ["/mail/rules/all/0/key", "/archive/all/0"])
    attempts: List<(Text, Text)> = [
      ("/mail/rules/all", "/mail/all"),
      ("/mail/rules", "/mail/new"),
      ("/mail/spare", "/mail/rules/all/x"),
      ("/mail/spare/all", "/archive"),
      ("/mail/spare", "/archive"),
    ]
    for (from, to) in attempts { expect refused_move(desk, from, to) == "403 outside_grant" }
  })
}

test "a secret that isn't there doesn't stop a move from above it, or to above it" {
  with_server(() => {
    desk = desk_for_moves()
    _ = set_secrets(desk.ann, ["/mail/imap/password", "/archive/password"])
    expect desk.move("/mail/imap", "/archive").status() == 200
    expect desk.stored("/archive") == `{"host":"old","port":143}`
  })
}

test "the undo of a move doesn't carry a secret out, until its old place is marked too" {
  with_server(() => {
    desk = desk_lending(`{"mail":{"password":"hunter2"}}`)
    _ = desk.move("/mail/password", "/mail/p")
    _ = set_secrets(desk.ann, ["/mail/p"])
    expect refusal(desk.undo(1)) == "409 would_reveal_secret"
    expect desk.look("/mail").json_at("value") == masked(`{"p":MASK}`)

    _ = set_secrets(desk.ann, ["/mail/p", "/mail/password"])
    expect desk.undo(1).status() == 204
    expect desk.look("/mail").json_at("value") == masked(`{"password":MASK}`)
  })
}

test "a secret in any part of a move stops its undo, even after the session, if no conflict does" {
  with_server(() => {
    desk = desk_lending(`{"mail":{"imap":{"keys":["K"],"port":143}}}`)
    _ = (desk.move("/mail/imap", "/archive/imap"), desk.put("/archive/imap/port", "993"))
    desk.end_session(:ticket_closed)
    secret = each("/archive", "/archive/imap", "/archive/imap/port", "/archive/imap/keys/0")
    _ = set_secrets(desk.ann, [copy secret, "/mail/imap/other"])
    expect refusal(desk.undo(1)) == "409 changed_since" and desk.undo(2).status() == 204

    before = desk.stored("")
    expect refusal(desk.undo(1)) == "409 would_reveal_secret" and desk.stored("") == before
    _ = set_secrets(desk.ann, [])
    expect desk.undo(1).status() == 204
  })
}

test "a secret that the move didn't carry doesn't stop its undo, and stays where it is" {
  with_server(() => {
    desk = desk_for_moves()
    _ = desk.move("/mail/imap", "/archive")
    _ = set_secrets(desk.ann, ["/archive/password", "/mail/imap/host"])
    _ = desk.ann.put("/settings/archive/password", `"hunter2"`)
    expect desk.undo(1).status() == 204 and desk.stored("/archive") == `{"password":"hunter2"}`
  })
}

// The parts that this looks for are each in the settings once, wherever they've been moved to.
test "whatever was moved and marked, no undo shows a technician what was hidden" (seed: u32) {
  set_time_limit(120s)
  places: List<Text> = ["/mail/a", "/mail/a/N1", "/mail/b", "/mail/b/N1", "/mail/c", "/archive"]
  with_server(() => {
    desk = desk_lending(`{"mail":{"a":{"N1":"V1","N2":{"N3":["V2"]}},"b":"V3"}}`)
    var rng = random.new(seed), moves = List<Int>()
    for _ in 0..8 {
      _ = set_secrets(desk.ann, [])
      for _ in 0..4 {
        reply = desk.move(places[rng.below(places.size)], places[rng.below(places.size)])
        if reply.status() == 200 { moves.push(reply.int_at("entry")) }
      }

      inner = ["", "", "/N2", "/N2/N3/0"][rng.below(4)]
      _ = set_secrets(desk.ann, List.filled_by(2, _ => places[rng.below(places.size)] + inner))
      number = rng.choice(moves.last_items(2)) else continue
      before = desk.look("").body
      _ = desk.undo(number)
      after = desk.look("").body
      for part in ["V1", "V2", "V3", "N2", "N3"] {
        expect before.contains(part) or not after.contains(part)
      }
    }
  })
}

test "of two moves that race for one place, one is refused, and nothing is overwritten" {
  with_server(() => {
    desk = desk_for_moves()
    names = ["host", "port"]
    statuses = simulate(only: [], () => tasks.map_index(2, i => {
      desk.move("/mail/imap/{names[i]}", "/archive").status()
    }))

    expect statuses is [200, 409] | [409, 200]
    expect [desk.stored("/archive"), desk.stored("/mail/imap")]
      == if statuses[0] == 200 { [`"old"`, `{"port":143}`] } else { ["143", `{"host":"old"}`] }
  })
}

test "whatever fails, a move is whole and on the receipt, or else didn't happen" {
  with_server(() => {
    desk = desk_for_moves()
    reply = simulate(() => desk.move("/mail/imap", "/mail/incoming"))
    is_recorded = desk.receipt().body.contains(`"kind":"edited"`)
    expect desk.stored("")
      == original.replace("imap", if is_recorded { "incoming" } else { "imap" })
    if reply.end is :status(200) { expect is_recorded }
  })
}
