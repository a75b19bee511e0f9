import server/scenarios
import /src/scenes { admin, set_up_desk, with_server }

with scenarios

test "the receipt has what each read showed, and each refusal, for the employee alone" {
  with_server(() => {
    desk = set_up_desk()
    shown = desk.look("/mail").json_at("value")
    _ = desk.look("/pay")
    _ = desk.look("/vpn/proxy")
    _ = desk.ann.put("/settings/mail/signature", `"A."`)
    desk.end_session(:ticket_closed)

    receipt = desk.receipt()
    expect receipt.text_at("session.technician") == "tess" and receipt.int_at("entries.size") == 3
    expect receipt.text_at("entries.0.path") == "/mail"
    expect receipt.json_at("entries.0.shown") == shown
    expect receipt.text_at("entries.1.kind") == "refused"
    expect receipt.text_at("entries.1.error") == "outside_grant"
    expect receipt.text_at("entries.2.kind") == "read"
    expect not receipt.json_at("entries.2").contains("shown")

    next = desk.ann.get("{desk.session}/receipt?limit=2").text_at("next")
    expect desk.ann.get("{desk.session}/receipt?from={next}").int_at("entries.0.number") == 3
    expect desk.tess.get("{desk.session}/receipt").status() == 403
    expect admin().get("{desk.session}/receipt").status() == 404
  })
}

test "a read that doesn't fit on the receipt isn't answered" {
  with_server(() => {
    desk = set_up_desk()
    expect desk.ann.put("/settings/vpn/key", "\"{"k".repeat(250_000)}\"").status() == 204
    for _ in 0..34 { expect desk.look("/vpn/key").status() == 200 }
    expect desk.look("/vpn/port").text_at("error") == "receipt_full"
  })
}

test "the receipt has each path that an edit changed, before and after" {
  with_server(() => {
    desk = set_up_desk()
    _ = desk.put("/vpn", `{"port":1,"proxy":{"on":null}}`)
    _ = desk.put("/vpn/port", "1")

    receipt = desk.receipt()
    expect receipt.text_at("entries.0.kind") == "edited"
    expect receipt.int_at("entries.0.changes.size") == 3
    expect receipt.json_at("entries.0.changes.0") == `{"path":"/vpn/host","before":"old"}`
    expect receipt.json_at("entries.0.changes.1") == `{"path":"/vpn/proxy","after":{}}`
    expect receipt.json_at("entries.0.changes.2") == `{"path":"/vpn/proxy/on","after":null}`
    expect receipt.json_at("entries.1.changes") == "[]"
  })
}
