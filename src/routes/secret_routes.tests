import server/scenarios { kill, start }
import /src/scenes { anns_settings, set_secrets, set_up_desk, sign_up, with_server }

with scenarios

test "an employee has a list of secrets, which outlasts a crash and is theirs alone" {
  with_server(() => {
    desk = set_up_desk()
    expect desk.ann.get("/secrets").body == `{"paths":[]}`
    expect set_secrets(desk.ann, ["/vpn/host"]).status() == 204
    expect set_secrets(desk.ann, ["/b", "/ab", "/a"]).status() == 204

    kill()
    start([])
    expect desk.ann.get("/secrets").body == `{"paths":["/a","/ab","/b"]}`
    expect desk.tess.get("/secrets").body == `{"paths":[]}`
    expect desk.stored("") == anns_settings

    expect set_secrets(desk.ann, ["/a/b", "/a~1b", "/a-b"]).status() == 204
    expect desk.ann.get("/secrets").body == `{"paths":["/a-b","/a/b","/a~1b"]}`
  })
}

test "a bad list is refused, and the old one stays" {
  with_server(() => {
    ann = sign_up("ann")
    _ = set_secrets(ann, ["/old"])
    lists: List<List<Text>> = [
      ["/a", "/a/b"],
      ["/a/b", "/c", "/a"],
      ["/a", "/a"],
      [""],
      ["a"],
      ["/a/$masked"],
    ]
    for paths in lists {
      refused = set_secrets(ann, paths)
      expect refused.status() == 400 and refused.text_at("error") == "bad_path"
    }

    expect set_secrets(ann, List.filled_by(65, i => "/{i}")).status() == 400
    for body in [`{}`, `{"paths":null}`] { expect ann.put("/secrets", body).status() == 400 }
    expect ann.get("/secrets").body == `{"paths":["/old"]}`
  })
}

test "a list can have 64 of the longest paths" {
  with_server(() => {
    ann = sign_up("ann")
    paths = List.filled_by(64, i => "/{i.zero_pad(2)}{"~0".repeat(1_022)}")
    expect set_secrets(ann, paths).status() == 204
    expect ann.get("/secrets").json_at("paths") == json.encode(paths)
  })
}
