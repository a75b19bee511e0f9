import server/scenarios { anonymous }
import /src/scenes { sign_up, with_server }

with scenarios

test "an employee files a ticket" {
  with_server(() => {
    ann = sign_up("ann")
    filed = ann.post("/tickets", `{"subject":"No mail"}`)
    expect filed.status() == 201 and filed.text_at("employee") == "ann"
    expect ann.post("/tickets", `{"subject":""}`).status() == 400
    expect anonymous().post("/tickets", `{"subject":"No mail"}`).status() == 401
  })
}
