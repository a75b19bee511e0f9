import random
import tasks
import server/scenarios { Reply, TestClient, kill, start, stored_rows, wait }
import /src/access { Role }
import /src/scenes {
  Desk, admin, assign, file_ticket, hire, open_session, refusal, set_up_desk, sign_up, with_server,
}

with scenarios

fn give(by: TestClient, name: Str, role: Role) -> Reply {
  by.put("/members/{name}/role", `{"role":"ROLE"}`.replace("ROLE", role.name))
}

fn appoint(by: TestClient, name: Str) -> TestClient {
  member = sign_up(name)
  expect give(by, name, :admin).status() == 204
  member
}

// A Desk whose session is held by an admin.
fn admins_desk() -> Desk {
  desk = set_up_desk()
  expect give(admin(), "tess", :admin).status() == 204
  desk
}

test "only the head admin lowers an admin, and nobody lowers the head admin" {
  with_server(() => {
    (root, lower) = (admin(), each(Role.employee, :technician))
    ada = appoint(root, "ada")
    bob = appoint(ada, "bob")
    for name in ["bob", "root", "ada"] { expect refusal(give(ada, name, lower)) == "403 outranked" }
    for name in ["root", "Root"] { expect refusal(give(root, name, lower)) == "403 outranked" }

    expect give(root, "bob", :admin).status() == 204
    expect give(root, "bob", lower).status() == 204
    expect give(bob, "bob", :admin).status() == 403
    expect give(ada, "bob", :technician).status() == 204
    expect root.put("/members/bob/role", `{"role":"head_admin"}`).status() == 400
  })
}

test "an admin who's made an employee has no way back into a session" {
  with_server(() => {
    desk = admins_desk()
    keyed = Desk { ..desk, tess: desk.tess.with_header("idempotency-key", "k") }
    expect keyed.ask_for(["/pay"]).status() == 201
    expect give(admin(), "tess", :employee).status() == 204

    expect desk.ann.get(desk.session).text_at("ended.reason") == "technician_left"
    expect desk.look("/vpn").status() == 403 and desk.put("/vpn", "1").status() == 403
    expect desk.tess.get("/queue").status() == 403
    expect keyed.ask_for(["/pay"]).status() == 403
    expect desk.tess.get(desk.session).status() == 404
    expect assign(desk.tess, desk.ticket, "root").status() == 403
    expect desk.tess.post("/tickets/{desk.ticket}/close", "").status() == 404
    expect open_session(desk.ann, desk.ticket, "tess", ["/vpn"]).text_at("error")
      == "not_a_technician"

    expect give(admin(), "tess", :technician).status() == 204
    expect refusal(desk.look("/vpn")) == "403 session_ended"
  })
}

// Roles are stored as they always were, so this is also what happens on older data.
test "an admin who's made a technician keeps their sessions" {
  with_server(() => {
    desk = admins_desk()
    start([])
    expect give(admin(), "tess", :technician).status() == 204
    expect desk.look("/vpn").status() == 200
    expect give(desk.tess, "ann", each(Role.all)).status() == 403
  })
}

test "ADMIN_NAME gives an employee or a technician nothing" {
  with_server(() => {
    (ann, tess, ada) = (sign_up("ann"), hire("tess"), appoint(admin(), "ada"))
    named = if each(false, true) { tess } else { ann }
    start(["ADMIN_NAME={named.name}"])
    expect ann.get("/queue").status() == 403
    for name in ["ann", "tess", "ada"] {
      for role in Role.all { expect give(named, name, role).status() == 403 }
    }

    expect refusal(give(admin(), "ada", :employee)) == "403 outranked"
    expect ada.get("/queue").status() == 200
  })
}

test "the head admin is whichever admin ADMIN_NAME now names" {
  with_server(() => {
    _ = appoint(admin(), "ada")
    name = each("ada", "Ada", "newcomer")
    start(["ADMIN_NAME={name}", "ADMIN_PASSWORD={name.lower_ascii()} password"])
    expect refusal(give(admin(), name, :employee)) == "403 outranked"
    expect give(scenes.log_in(name.lower_ascii()), "root", :employee).status() == 204
    expect admin().get("/queue").status() == 403
  })
}

test "whatever races with an admin's removal, they're left with no session" {
  with_server(() => {
    (desk, root) = (admins_desk(), admin())
    ticket = file_ticket(desk.ann)
    _ = assign(root, ticket, "tess")
    statuses = simulate(only: [], () => tasks.map_index(4, i => {
      reply = match i {
        0 => give(root, "tess", :employee)
        1 => desk.put("/vpn/port", "2")
        2 => give(desk.tess, "tess", :admin)
        else => open_session(desk.ann, ticket, "tess", ["/pay"])
      }

      reply.status()
    }))

    expect statuses is [204, 200 | 403, 403, 201 | 409]
    expect desk.receipt().int_at("entries.size") == if statuses[1] == 200 { 1 } else { 0 }
    expect desk.tess.get("/queue").status() == 403
    for id in [desk.ticket, ticket] {
      expect not desk.ann.get("/tickets/{id}/sessions").body.contains(`"ended":null`)
    }
  })
}

// Whether the rows that `act` adds to the store or rewrites there come to under 1,000 bytes.
fn is_small(act: fn()) -> Bool {
  before = stored_rows()
  act()
  stored_rows().filter(row => not before.has(row)).sum(row => row.key.size + row.value.size) < 1_000
}

// The store refuses a change that's too large, and any but a small one when memory is short.
test "whatever a technician has done, ending their access is a small change, and lasts" (
  seed: u32,
) {
  set_time_limit(120s)
  with_server(() => {
    (first, root) = (set_up_desk(), admin())
    long = "x".repeat(1_000)
    var rng = random.new(seed), desks: List<Desk> = [first], endings = Map<Text, Text>()
    for _ in 0..3 {
      expect give(root, "tess", if rng.below(2) == 0 { :technician } else { :admin }).status()
        == 204
      for _ in 0..12 {
        desk = copy desks[rng.below(desks.size)]
        match rng.below(10) {
          0..=2 => desks.push(Desk(first.ann, first.tess, ["/vpn"]))
          3..=4 => _ = desk.ask_for(["/{long}"], reason: long)
          5 => _ = desk.put("/vpn/host", "\"{long}\"")
          6 => expect is_small(() => _ = desk.ann.post("{desk.session}/end", ""))
          7 => expect is_small(() => _ = desk.ann.post("/tickets/{desk.ticket}/close", ""))
          8 => expect is_small(() => _ = assign(root, desk.ticket, "root"))
          else => wait(16m)
        }
      }

      // Since the last removal, no session has come back or changed how it ended.
      for desk in desks {
        ending = desk.ann.get(desk.session).json_at("ended")
        if endings.get(desk.session) is some(first_ending) { expect ending == first_ending }
        expect desk.look("/vpn").status() == if ending == "null" { 200 } else { 403 }
      }

      expect is_small(() => expect give(root, "tess", :employee).status() == 204)
      if rng.below(2) == 0 {
        kill()
        start([])
      }

      for desk in desks {
        endings[desk.session] = desk.ann.get(desk.session).json_at("ended")
        expect endings[desk.session] != "null" and desk.look("/vpn").status() == 403
      }
    }
  })
}
