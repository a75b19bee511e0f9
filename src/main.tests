// Tests of the whole server: who can learn what, races, and failures.
import tasks
import server/access_test { Customer }
import server/request_search
import server/scenarios
import server/two_worlds
import ./scenes { Desk, admin, assign, hire, log_in, set_up_desk, sign_up, with_server }
import ./sessions { Reason }

with scenarios

fn set_up_customer(name: Str) -> Customer {
  (owner, spare) = (sign_up(name), log_in(name))
  settings = `{"mail":{"signature":"NAME's mail"},"pay":"NAME's pay"}`.replace("NAME", name)
  _ = owner.put("/settings", settings)
  _ = owner.put("/settings/mail", `{"signature":"NAME"}`.replace("NAME", name))
  _ = owner.get("/settings/mail")
  _ = scenes.set_secrets(owner, ["/{name}_password", "/mail/password"])

  technician = hire("{name}_technician")
  desk = Desk(owner, technician, ["/mail", "/vpn"])
  _ = desk.look("/mail")
  _ = desk.put("", `{"mail":{},"vpn":{"host":"old"}}`)
  _ = desk.put("/vpn", `{"host":"NAME"}`.replace("NAME", name))
  _ = desk.delete("/mail")
  _ = desk.undo(4)
  _ = desk.move("/vpn/host", "/vpn/server")
  for _ in 0..2 { _ = desk.ask_for(["/a", "/b"]) }
  _ = desk.answer(1, approved: true)
  Customer {
    people: [owner],
    staff: [admin(), technician],
    staff_only: [
      "/queue", "/tickets/:id/assign", "/members/*", "/sessions/:id/view", "/sessions/:id/requests",
      "/sessions/:id/settings/*", "/sessions/:id/move",
    ],
    leavers: [(spare, spare.new_request("POST", "/logout", ""))],
  }
}

test "each route keeps employees apart" {
  set_time_limit(5m)
  access_test.run(with_server, set_up_customer)
}

// This fails if a generated request breaks one of `State.rules`, causes a panic or gets a 500.
test "no sequence of requests breaks a rule" (seed: request_search.Seed) {
  request_search.run(with_server, seed, set_up_customer)
}

// This runs twice, with different hidden settings, and fails if Tess or Bo is sent anything
// different.
test "nobody else can tell what's outside the grant" {
  set_time_limit(5m)
  hidden = each("/pay", "/mail/forward")  // The second is in a record that Tess can replace.
  two_worlds.run(with_server, worlds => {
    (desk, bo) = (set_up_desk(), sign_up("bo"))
    _ = worlds.secretly_either(
      owner: desk.ann,
      outsiders: [desk.tess, bo],
      () => desk.ann.put("/settings{hidden}", `{"iban":"FR14","bonus":{"due":1}}`),
      () => desk.ann.put("/settings{hidden}", "7"),
    )

    for outsider in [desk.tess, bo] {
      trying = Desk { ..desk, ann: outsider, tess: outsider }
      _ = trying.ask_for(["/pay/bonus"])
      _ = trying.answer(1, approved: true)
      _ = trying.put("", `{"pay":{"$masked":true}}`)
      for path in [copy hidden, "{hidden}/iban", "{hidden}/bonus", "/vpn", "/mail"] {
        _ = trying.look(path)
        for guess in ["7", `"FR14"`, `{"$masked":true}`] { _ = trying.put(path, guess) }
        _ = trying.move(path, "/vpn/taken")
        _ = trying.move("/mail/signature", path)
        _ = trying.delete(path)
      }

      _ = trying.look("")
    }
  })
}

test "a technician can't tell what a secret holds, even by resetting it" {
  set_time_limit(5m)
  two_worlds.run(with_server, worlds => {
    desk = set_up_desk()
    _ = scenes.set_secrets(desk.ann, ["/vpn/key"])
    _ = worlds.secretly_either(
      owner: desk.ann,
      outsiders: [desk.tess],
      () => desk.ann.put("/settings/vpn/key", `{"a":"K","b":[1]}`),
      () => desk.ann.put("/settings/vpn/key", `"guess"`),
    )

    desk.widen(["/vpn/key"])
    for path in ["/vpn/key/a", "/vpn", "/vpn/key"] {
      _ = desk.look(path)
      _ = desk.move("/mail/signature", path)
      _ = desk.delete("/mail/signature")
      for depth in [0, 29] { _ = desk.move(path, "/mail/signature{"/a".repeat(depth)}") }
      _ = desk.put("/mail/signature", "1")
      _ = desk.delete(path)
      for guess in [`{"key":"guess"}`, `{"$masked":true}`, `"guess"`] { _ = desk.put(path, guess) }
    }

    _ = desk.look("")
  })
}

// With `only: []` there are no faults, and just the order of the server's tasks changes.
test "an undo that races with a change never erases it" {
  with_server(() => {
    desk = set_up_desk()
    _ = desk.put("/vpn/port", "2")
    statuses = simulate(only: [], () => tasks.map_index(3, i => {
      (if i < 2 { desk.undo(1) } else { desk.ann.put("/settings/vpn/port", "3") }).status()
    }))

    expect statuses is [204, 409, 204] | [409, 204, 204] | [409, 409, 204]
    expect desk.stored("/vpn/port") == "3"
  })
}

test "a view or an edit that races with marking a secret comes wholly before or after it" {
  with_server(() => {
    desk = set_up_desk()
    replies = simulate(only: [], () => tasks.map_index(3, i => {
      if i == 0 { return desk.put("/vpn/host", `"new"`) }
      if i == 1 { return desk.look("/vpn/host") }
      expect scenes.set_secrets(desk.ann, ["/vpn/host"]).status() == 204
      desk.look("/vpn/host")
    }))

    statuses = replies.map(reply => reply.status())
    expect statuses is [200 | 403, 200 | 403, 403]
    expect desk.stored("/vpn/host") == if statuses[0] == 200 { `"new"` } else { `"old"` }
    kinds = List.filled_by(3, i => desk.receipt().text_at("entries.{i}.kind"))
    expect kinds.map(kind => kind == "refused") == statuses.sorted().map(status => status == 403)
  })
}

test "edits that race with the end of a session are done and recorded, or neither" {
  with_server(() => {
    desk = set_up_desk()
    reason = each(Reason.ticket_closed, :ticket_reassigned)
    statuses = simulate(only: [], () => tasks.map_index(3, i => {
      if i < 2 { return desk.put("/vpn/new{i}", "1").status() }
      desk.end_session(reason)
      desk.put("/vpn/new{i}", "1").status()
    }))

    expect statuses.all(status => status is 200 | 403) and statuses[2] == 403
    expect desk.receipt().int_at("entries.size") == statuses.count(status => status == 200)
    for i, status in statuses {
      expect desk.stored("/vpn").contains("new{i}") == (status == 200)
    }
  })
}

// This runs many times, each with a different crash, power loss, full disk or failed sync.
test "whatever fails, each read that was answered and each change is on the receipt" {
  with_server(() => {
    desk = set_up_desk()
    replies = simulate(() => tasks.map_index(2, i => {
      if i == 0 { desk.look("/mail/signature") } else { desk.put("/vpn/host", `"new"`) }
    }))

    (receipt, is_changed) = (desk.receipt(), desk.stored("/vpn/host") == `"new"`)
    expect receipt.body.contains(`"after":"new"`) == is_changed
    if replies[0].end is :status(200) { expect receipt.body.contains(`"shown":"Ann"`) }
    if replies[1].end is :status(200) { expect is_changed }
  })
}

test "whatever fails, an undo is whole and a closed ticket's session has ended" {
  with_server(() => {
    desk = set_up_desk()
    _ = desk.put("/vpn", `{"host":"new"}`)
    simulate(() => {
      _ = desk.ann.post("/tickets/{desk.ticket}/close", "")
      _ = desk.undo(1)
    })

    is_closed = desk.ann.get("/tickets/{desk.ticket}").json_at("closed_at") != "null"
    expect desk.look("").status() == if is_closed { 403 } else { 200 }
    is_undone = desk.receipt().body.contains("undone_at")
    expect desk.stored("/vpn")
      == if is_undone { `{"host":"old","port":1}` } else { `{"host":"new"}` }
  })
}
