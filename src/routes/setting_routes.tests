import server/scenarios { kill, start }
import /src/scenes { desk_lending, letters, refusal, sign_up, with_server }

with scenarios

test "an employee keeps nested settings, which outlast a crash and are theirs alone" {
  with_server(() => {
    ann = sign_up("ann")
    expect ann.get("/settings").body == `{}`
    expect ann.put("/settings", `{"vpn":{},"mail":{"size":1.50,"to":[{"a":null}]}}`).status() == 204
    expect ann.put("/settings/open/text~1html/with", `"édit"`).status() == 204
    expect ann.delete("/settings/mail/to").status() == 204

    kill()
    start([])
    expect ann.get("/settings").body
      == `{"mail":{"size":1.50},"open":{"text/html":{"with":"édit"}},"vpn":{}}`
    expect ann.get("/settings/mail/size").body == "1.50"
    expect ann.get("/settings/mail/to").status() == 404
    expect sign_up("bo").get("/settings").body == `{}`
  })
}

test "a record is replaced whole, and a value isn't lost to a path through it" {
  with_server(() => {
    ann = sign_up("ann")
    _ = ann.put("/settings", `{"mail":{"a":1,"b":{"c":2}},"mailbox":3}`)
    expect ann.put("/settings/mail", `{"b":null}`).status() == 204
    expect ann.put("/settings/mailbox/a", "4").text_at("error") == "value_in_the_way"
    expect ann.put("/settings/my%20caf%C3%A9", "5").status() == 204
    expect ann.get("/settings").body == `{"mail":{"b":null},"mailbox":3,"my café":5}`
  })
}

test "what can't be kept is refused" {
  with_server(() => {
    ann = sign_up("ann")
    expect ann.put("/settings", "1").text_at("error") == "not_a_record"
    expect ann.put("/settings", `{"a":{"":1}}`).text_at("error") == "bad_path"
    expect ann.put("/settings", `{"a":1,"a":2}`).status() == 400
    expect ann.put("/settings/a", "[".repeat(33) + "]".repeat(33)).text_at("error") == "too_deep"
    expect ann.put("/settings/a", "[".repeat(500) + "]".repeat(500)).status() == 400
    expect ann.delete("/settings/").status() == 400

    half = letters(140_000)
    expect ann.put("/settings/a", half).status() == 204
    expect ann.put("/settings/b", half).status() == 413
    expect ann.get("/settings/b").status() == 404
  })
}

test "what a technician has put in an account doesn't count toward its employee's limit" {
  with_server(() => {
    desk = desk_lending(`{"mail":{"password":"hunter2"}}`, ["/archive"])
    expect desk.put("/archive", letters(262_000)).status() == 200
    expect desk.ann.put("/settings/mail/password", `"hunter22"`).status() == 204
    expect desk.ann.put("/settings/notes/a", letters(200_000)).status() == 204
    expect refusal(desk.ann.put("/settings/notes/b", letters(100_000))) == "413 too_large"
    expect desk.undo(1).status() == 204 and desk.ann.get("/settings/archive").status() == 404
  })
}

test "a technician's value counts once the employee changes it, but may always be made smaller" {
  with_server(() => {
    desk = desk_lending(`{}`)
    _ = desk.put("/archive", letters(200_000))
    expect desk.ann.put("/settings/notes", letters(100_000)).status() == 204
    expect desk.ann.put("/settings", desk.stored("")).status() == 413  // It's too much at once.
    expect desk.ann.put("/settings/archive", letters(200_001)).status() == 413
    expect desk.ann.put("/settings/archive", letters(199_999)).status() == 204
    expect desk.ann.put("/settings/more", "1").status() == 413
  })
}

test "a technician's value doesn't become the employee's when they write the same again" {
  with_server(() => {
    desk = desk_lending(`{}`)
    expect desk.put("/archive", letters(200_000)).status() == 200
    expect desk.ann.put("/settings/archive", letters(200_000)).status() == 204
    expect desk.ann.put("/settings/notes", letters(100_000)).status() == 204
    expect desk.undo(1).status() == 204 and desk.stored("") == "\{\"notes\":{letters(100_000)}}"
  })
}
