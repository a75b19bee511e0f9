import server/scenarios { move_clock, wait }
import /src/scenes {
  Desk, admin, assign, desk_lending, hire, open_session, refusal, set_up_desk, sign_up, with_server,
}
import /src/sessions { Reason }

with scenarios

test "only the employee opens a session, for the technician who has the ticket" {
  with_server(() => {
    desk = set_up_desk()
    (ann, tess, ticket) = (desk.ann, desk.tess, desk.ticket)
    expect ann.get(desk.session).json_at("branches") == `["/mail/signature","/vpn"]`
    expect tess.get(desk.session).json_at("ended") == "null"
    expect open_session(ann, ticket, "tess", ["/vpn"]).text_at("error") == "session_live"
    expect ann.post("{desk.session}/end", "").text_at("ended.reason") == "ended_by_employee"

    (bo, tom) = (sign_up("bo"), hire("tom"))
    expect open_session(tess, ticket, "tess", ["/vpn"]).status() == 403
    expect open_session(admin(), ticket, "tess", ["/vpn"]).status() == 403
    expect open_session(bo, ticket, "tess", ["/vpn"]).status() == 404
    expect open_session(ann, ticket, "tom", ["/vpn"]).text_at("error") == "not_assigned"
    for branch in ["", "/", "vpn"] {
      expect open_session(ann, ticket, "tess", [branch]).text_at("error") == "bad_path"
    }

    expect open_session(ann, ticket, "tess", []).status() == 400
    expect open_session(ann, ticket, "tess", ["/vpn"]).status() == 201
    expect tess.get("/tickets/{ticket}/sessions").int_at("sessions.size") == 2
    expect tom.get("/tickets/{ticket}/sessions").int_at("sessions.size") == 0
    expect tom.get(desk.session).status() == 404
    expect tom.post("{desk.session}/end", "").status() == 404
  })
}

test "a session ends for good, and keeps the first reason" {
  with_server(() => {
    desk = set_up_desk()
    reason = each(Reason.all)
    desk.end_session(reason)
    expect desk.ann.get(desk.session).text_at("ended.reason") == reason.name

    _ = admin().put("/members/tess/role", `{"role":"technician"}`)
    _ = assign(admin(), desk.ticket, "tess")
    expect desk.ann.get(desk.session).text_at("ended.reason") == reason.name
    _ = desk.ann.post("/tickets/{desk.ticket}/close", "")
    expect desk.ann.get(desk.session).text_at("ended.reason") == reason.name
  })
}

const signed = `{"mail":{"sig":"A"}}`

test "a closed ticket can't be closed again or lent on, and ending its session changes nothing" {
  with_server(() => {
    desk = desk_lending(signed)
    expect desk.ann.post("/tickets/{desk.ticket}/close", "").status() == 200
    expect refusal(desk.ann.post("/tickets/{desk.ticket}/close", "")) == "409 ticket_closed"
    expect refusal(open_session(desk.ann, desk.ticket, "tess", ["/mail"])) == "409 ticket_closed"

    ended = desk.tess.post("{desk.session}/end", "")
    expect ended.status() == 200 and ended.text_at("ended.reason") == "ticket_closed"
  })
}

test "removing a technician ends only their sessions, and their edits can still be undone" {
  with_server(() => {
    desk = desk_lending(signed)
    toms_desk = Desk(desk.ann, hire("tom"), ["/mail"])
    expect desk.put("/mail/sig", `"T"`).status() == 200 and desk.ask_for(["/pay"]).status() == 201
    desk.end_session(:technician_left)

    view = toms_desk.look("/mail")
    expect view.status() == 200 and view.json_at("value") == `{"sig":"T"}`
    expect refusal(desk.answer(1, approved: true)) == "403 session_ended"
    expect desk.undo(1).status() == 204 and desk.stored("") == signed
  })
}

test "a session lasts its whole time, even if the ticket is given to its technician again" {
  with_server(() => {
    desk = set_up_desk()
    expect assign(desk.tess, desk.ticket, "tess").status() == 200
    wait(29m)
    expect desk.ann.get(desk.session).json_at("ended") == "null"
    wait(1m)
    expect open_session(desk.ann, desk.ticket, "tess", ["/vpn"]).status() == 201
    expect desk.ann.get(desk.session).text_at("ended.reason") == "expired"
  })
}

test "a session lasts the minutes that the employee chose, up to a day" {
  with_server(() => {
    first = set_up_desk()
    first.end_session(:ended_by_employee)
    for minutes in [-1, 0, 1_441] {
      expect open_session(first.ann, first.ticket, "tess", ["/vpn"], minutes).status() == 400
    }

    for minutes in [1, 1_440] {
      desk = first.next_session(["/vpn"], minutes)
      wait(1m * minutes - 2s)
      expect desk.look("/vpn").status() == 200
      wait(2s)
      expect desk.look("/vpn").text_at("error") == "session_ended"
    }
  })
}

test "an expired session stays over if the clock is set back" {
  with_server(() => {
    desk = set_up_desk()
    wait(31m)
    move_clock(-20m)
    expect desk.look("").text_at("error") == "session_ended"
  })
}

test "a technician gets more branches only once the employee approves" {
  with_server(() => {
    desk = set_up_desk()
    expect desk.ask_for(["/mail/forward"]).int_at("number") == 1
    expect desk.ask_for(["/pay"]).int_at("number") == 2
    expect desk.ann.get(desk.session).json_at("requests.0.branches") == `["/mail/forward"]`
    expect Desk { ..desk, ann: desk.tess }.answer(1, approved: true).status() == 403
    expect desk.look("/mail/forward").status() == 403

    old_view = desk.look("/mail").json_at("value")
    expect desk.answer(1, approved: true).status() == 200
    expect desk.put("/mail", old_view).text_at("error") == "stale_mask"
    expect desk.look("/mail/forward/to").text_at("value") == "home"

    expect desk.answer(2, approved: false).status() == 200
    expect desk.answer(2, approved: true).text_at("error") == "already_answered"
    expect desk.answer(each(0, 3), approved: true).status() == 404
    expect desk.look("/pay").status() == 403
    expect desk.ann.get(desk.session).json_at("branches")
      == `["/mail/signature","/vpn","/mail/forward"]`
    expect desk.receipt().json_at("session.requests.1.answer.approved") == "false"
  })
}

test "requests are limited, and end with their session" {
  with_server(() => {
    desk = set_up_desk()
    for _ in 0..20 { expect desk.ask_for(["/pay"]).status() == 201 }
    expect desk.ask_for(["/pay"]).text_at("error") == "too_many_requests"

    desk.end_session(:expired)
    expect desk.ask_for(["/pay"]).text_at("error") == "session_ended"
    expect desk.answer(1, approved: true).text_at("error") == "session_ended"
  })
}
