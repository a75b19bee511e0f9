import server/scenarios { anonymous }
import /src/scenes { admin, assign, file_ticket, hire, open_session, sign_up, with_server }

with scenarios

test "an employee files a ticket, which only they and the help desk see" {
  with_server(() => {
    (ann, bo, tess) = (sign_up("ann"), sign_up("bo"), hire("tess"))
    filed = ann.post("/tickets", `{"subject":"No mail"}`)
    expect filed.status() == 201 and filed.text_at("employee") == "ann"
    expect ann.post("/tickets", `{"subject":""}`).status() == 400
    expect anonymous().post("/tickets", `{"subject":"No mail"}`).status() == 401

    id = filed.text_at("id")
    expect ann.get("/tickets").text_at("tickets.0.id") == id
    expect tess.get("/queue").text_at("tickets.0.id") == id
    expect tess.get("/tickets/{id}").body == filed.body
    expect bo.get("/tickets").int_at("tickets.size") == 0
    expect bo.get("/tickets/{id}").status() == 404 and bo.get("/queue").status() == 403
    expect bo.post("/tickets/{id}/close", "").status() == 404
  })
}

fn subjects_on(page: scenarios.Reply) -> List<Text> {
  List.filled_by(page.int_at("tickets.size"), i => page.text_at("tickets.{i}.subject"))
}

test "an employee's tickets come newest first and the queue oldest first, in pages of up to 200" {
  with_server(() => {
    (ann, tess) = (sign_up("ann"), hire("tess"))
    for subject in ["A", "B", "C"] {
      expect ann.post("/tickets", `{"subject":"S"}`.replace("S", subject)).status() == 201
    }

    lists = [(ann, "/tickets", ["C", "B", "A"]), (tess, "/queue", ["A", "B", "C"])]
    for (caller, route, order) in lists {
      first = caller.get("{route}?limit=2")
      second = caller.get("{route}?limit=2&from={first.text_at("next")}")
      expect subjects_on(first) == [copy order[0], copy order[1]]
      expect subjects_on(second) == [copy order[2]] and second.json_at("next") == "null"
      expect caller.get("{route}?limit=200").status() == 200
      for limit in [0, 201] { expect caller.get("{route}?limit={limit}").status() == 400 }
    }
  })
}

test "the help desk assigns a ticket to a technician, until it's closed" {
  with_server(() => {
    (ann, tess) = (sign_up("ann"), hire("tess"))
    _ = sign_up("bo")
    id = file_ticket(ann)
    expect assign(ann, id, "tess").status() == 403
    expect assign(tess, id, "bo").text_at("error") == "not_a_technician"
    expect assign(tess, file_ticket(tess), "tess").text_at("error") == "own_ticket"
    expect assign(tess, id, "tess").text_at("technician") == "tess"
    expect tess.post("/tickets/{id}/assign", `{}`).status() == 400
    expect tess.post("/tickets/{id}/assign", `{"technician":null}`).json_at("technician") == "null"

    expect ann.post("/tickets/{id}/close", "").status() == 200
    expect assign(tess, id, "tess").text_at("error") == "ticket_closed"
    expect not tess.get("/queue").contains(id)
  })
}

test "only an admin gives roles" {
  with_server(() => {
    (ann, tess) = (sign_up("ann"), hire("tess"))
    expect ann.put("/members/ann/role", `{"role":"technician"}`).status() == 403
    expect tess.put("/members/ann/role", `{"role":"technician"}`).status() == 403
    expect admin().put("/members/zed/role", `{"role":"technician"}`).status() == 404
    expect admin().put("/members/tess/role", `{"role":"employee"}`).status() == 204
    expect tess.get("/queue").status() == 403
  })
}

test "someone who joined under an email address can work as a technician" {
  with_server(() => {
    (ann, tom) = (sign_up("ann"), hire("tom@example.com"))
    id = file_ticket(ann)
    expect assign(tom, id, "Tom@Example.com").text_at("technician") == "tom@example.com"
    expect open_session(ann, id, "tom@example.com", ["/vpn"]).status() == 201

    expect admin().put("/members/tom@example.com/role", `{"role":"employee"}`).status() == 204
    expect tom.get("/queue").status() == 403
  })
}
