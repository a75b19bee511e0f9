// Runs a session on the built server at the largest sizes that it allows, and then kills it.
import exec
import json
import web
import ./driver { call, open_session, sign_in, start }

// The most names that fit in one record of the settings.
const widest = 4_500

fn record(first_name: Int, size: Int) -> Text {
  json.encode(Map.of(List.filled_by(size, i => first_name + i), name => ("{name}", 1)))
}

// A record of `widest` names that no other round has.
fn wide_record(round: Int) -> Text { record(round * widest, widest) }

// The most branches that one request may name.
fn branches(round: Int) -> List<Text> { List.filled_by(32, i => "/other/{round}/{i}") }

// Finds the conflicts of a full page of edits, in settings that are as deep as they may be.
fn try_deepest(ann: web.Client, root: web.Client) {
  deepest = `{"d":`.repeat(31) + record(0, 680) + "}".repeat(31)
  _ = call(ann, "PUT", "/settings", deepest, 204)
  session = open_session(ann, root, ["/d"])
  for i in 0..200 {
    _ = call(root, "PUT", "{session}/settings/d/new{i}/a", "1", 200)
  }

  page = call(ann, "GET", "{session}/receipt?limit=200", "", 200)
  if page.at("entries").items().count() != 200 { panic("the page isn't full") }
  _ = call(root, "DELETE", "{session}/settings/d", "", 200)
  _ = call(ann, "POST", "{session}/receipt/201/undo", "", 204)
}

// One edit makes records and the next fills them, so the first undo keeps what the second removes.
fn try_kept(ann: web.Client, root: web.Client, records: Str, filled: Str) {
  _ = call(ann, "PUT", "/settings", `{}`, 204)
  session = open_session(ann, root, ["/k"])
  for body in [records, filled] { _ = call(root, "PUT", "{session}/settings/k", body, 200) }
  for number in 1..=2 {
    _ = call(ann, "POST", "{session}/receipt/{number}/undo", "", 204)
  }

  if call(ann, "GET", "/settings", "", 200).json() != `{}` { panic("a kept record is left") }
}

// Each of the `records` has an "a", then a "b" too, and then only that. Undoing the "b"s removes
// every record, and putting the "a"s back brings them all back.
fn try_bringing_back(ann: web.Client, root: web.Client, records: Str) {
  _ = call(ann, "PUT", "/settings", `{}`, 204)
  session = open_session(ann, root, ["/k"])
  for filling in [`:{}`, `:{"a":1}`, `:{"a":1,"b":1}`, `:{"b":1}`] {
    _ = call(root, "PUT", "{session}/settings/k", records.replace(":1", filling), 200)
  }

  for (number, is_empty) in [(1, false), (3, true), (4, false), (2, true)] {
    _ = call(ann, "POST", "{session}/receipt/{number}/undo", "", 204)
    if (call(ann, "GET", "/settings", "", 200).json() == `{}`) != is_empty {
      panic("undoing {number} left the wrong records")
    }
  }
}

// A page of edits each remove a value from the deepest record. Another session puts a value at its
// top, and then removes and remakes the whole way to it, about as often as a receipt has room for.
fn try_swapping(ann: web.Client, root: web.Client) {
  (opening, closing) = (`{"d":`.repeat(30), "}".repeat(30))
  _ = call(ann, "PUT", "/settings", `{}`, 204)
  _ = call(ann, "PUT", "/settings/d", opening + record(0, 200) + closing, 204)
  (first, second) = (open_session(ann, root, ["/d"]), open_session(ann, root, ["/d"]))
  for left in reverse 0..200 {
    _ = call(root, "PUT", "{first}/settings/d", opening + record(0, left) + closing, 200)
  }

  _ = call(root, "PUT", "{second}/settings/d", "1", 200)
  for _ in 0..700 {
    _ = call(root, "DELETE", "{second}/settings/d", "", 200)
    _ = call(root, "PUT", "{second}/settings/d", opening + `{}` + closing, 200)
  }

  page = call(ann, "GET", "{first}/receipt?limit=200", "", 200)
  if page.json().count(`"entry":1401`) != 200 { panic("an edit doesn't show its conflict") }
  _ = call(ann, "POST", "{first}/receipt/1/undo", "", 409)
}

// The longest list of the deepest secrets, each of which is a record, is kept back and reset.
fn try_secrets(ann: web.Client, root: web.Client) {
  way = "/d".repeat(30)
  secrets = List.filled_by(64, i => "{way}/{i}")
  _ = call(ann, "PUT", "/secrets", json.object().put("paths", secrets).finish(), 204)
  deepest = `{"d":`.repeat(30) + record(0, 64).replace(":1", ":" + record(0, 9)) + "}".repeat(30)
  _ = call(ann, "PUT", "/settings", deepest, 204)
  original = call(ann, "GET", "/settings", "", 200).json()

  session = open_session(ann, root, ["/d", secrets[63]])
  shown = call(root, "POST", "{session}/view", `{}`, 200).at("value").json()
  if shown.count("$masked") != 64 or shown.contains(":1") { panic("a secret was shown") }

  filled = `{"d":`.repeat(29) + record(64, 680) + "}".repeat(29)
  _ = call(root, "PUT", "{session}/settings/d", filled, 200)
  _ = call(root, "DELETE", "{session}/settings/d", "", 200)
  if call(ann, "GET", "/settings", "", 200).json() != original { panic("a secret was changed") }

  reset: Url = "{session}/settings/d/d/d/d/d/d/d/d/d/d/d/d/d/d/d/d/d/d/d/d/d/d/d/d/d/d/d/d/d/d/63"
  _ = call(root, "PUT", reset, json.quote("x".repeat(4_096)), 200)
  _ = call(ann, "POST", "{session}/receipt/4/undo", "", 204)
  if call(ann, "GET", "/settings", "", 200).json() != original { panic("the undo left a trace") }
}

fn move(root: web.Client, session: Url, from: Str, to: Str, status: Int) -> json.Doc {
  paths = json.object().put("from", from).put("to", to).finish()
  call(root, "POST", "{session}/move", paths, status)
}

// Moves the largest `branch` about beside a full list of secrets, until it meets each limit.
// `longer` is a path that it doesn't fit at, and a receipt holds `moves` moves of it.
fn try_moving(ann: web.Client, root: web.Client, branch: Str, longer: Str, moves: Int) {
  secrets = List.filled_by(64, i => "/{i % 5}/secret{i}")
  _ = call(ann, "PUT", "/secrets", json.object().put("paths", secrets).finish(), 204)
  _ = call(ann, "PUT", "/settings", `{}`, 204)
  _ = call(ann, "PUT", "/settings/0", branch, 204)
  original = call(ann, "GET", "/settings", "", 200).json()

  session = open_session(ann, root, branches(0)[..27] + ["/0", "/1", "/2", "/3", "/4"])
  _ = move(root, session, "/0", longer, 413)
  for i in 0..3 { _ = move(root, session, "/{i}", "/{i + 1}", 200) }
  if move(root, session, "/3", "/4", 409).at("error").text() != "too_many_paths" {
    panic("the limit on paths wasn't reached")
  }

  for i in 3..moves { _ = move(root, session, "/{i % 4}", "/{(i + 1) % 4}", 200) }
  if move(root, session, "/{moves % 4}", "/4", 409).at("error").text() != "receipt_full" {
    panic("the receipt didn't fill")
  }

  for number in reverse 2..=moves + 2 {
    status = if number == 5 { 409 } else { 204 }
    _ = call(ann, "POST", "{session}/receipt/{number}/undo", "", status)
  }

  if call(ann, "GET", "/settings", "", 200).json() != original { panic("a move left a trace") }
}

fn main() {
  var server = start()
  (ann, root) = (sign_in("/join", "ann"), sign_in("/login", "root"))
  _ = call(ann, "PUT", "/settings/w", wide_record(0), 204)
  original = call(ann, "GET", "/settings", "", 200).json()

  // A full list of secrets has to be searched for every path.
  secrets = List.filled_by(64, i => "/w/secret{i}")
  _ = call(ann, "PUT", "/secrets", json.object().put("paths", secrets).finish(), 204)
  session = open_session(ann, root, branches(0))

  // The branch that matters comes last, where it takes longest to find.
  for number in 1..=20 {
    var wanted = branches(number)
    if number == 20 { wanted[31] = "/w" }
    asked = json.object().put("branches", wanted).put("reason", "r".repeat(1_000)).finish()
    _ = call(root, "POST", "{session}/requests", asked, 201)
    _ = call(ann, "POST", "{session}/requests/{number}/answer", `{"approved":true}`, 200)
  }

  // Each edit replaces every name. Four rounds of names reach the limit on paths, and then they
  // take turns until the receipt is full.
  for round in 1..=3 {
    _ = call(root, "PUT", "{session}/settings/w", wide_record(round), 200)
  }

  _ = call(root, "PUT", "{session}/settings/w", wide_record(4), 409)
  for round in 4..=18 {
    _ = call(root, "PUT", "{session}/settings/w", wide_record(round % 4), 200)
  }

  _ = call(root, "POST", "{session}/view", `{}`, 409)

  _ = exec.stop(server, :kill, 0s)
  server = start()

  var entries = 0, from: Text? = ""
  while from is some(cursor) {
    page = call(ann, "GET", "{session}/receipt?limit=200&from={cursor}", "", 200)
    entries += page.at("entries").items().count()
    from = page.at("next").opt_text()
  }

  if entries != 19 { panic("the receipt has {entries} entries") }

  _ = call(ann, "POST", "{session}/receipt/1/undo", "", 409)
  for number in reverse 1..=entries {
    _ = call(
      ann,
      "POST",
      "{session}/receipt/{number}/undo",
      "",
      if number == 4 { 409 } else { 204 },
    )
  }

  if call(ann, "GET", "/settings", "", 200).json() != original { panic("the undos left a trace") }

  try_deepest(ann, root)
  wide = record(0, 2_200)
  try_kept(ann, root, wide.replace(":1", `:{}`), wide.replace(":1", `:{"a":1}`))
  (opening, closing) = (`{"d":`.repeat(30), "}".repeat(30))
  try_kept(ann, root, opening + `{}` + closing, opening + record(0, 680) + closing)
  try_bringing_back(ann, root, record(0, 1_400))
  try_bringing_back(ann, root, `{"d":`.repeat(29) + record(0, 220) + "}".repeat(29))
  try_swapping(ann, root)
  try_secrets(ann, root)
  try_moving(ann, root, wide_record(0), longer: "/1{"/{"x".repeat(33)}".repeat(30)}", moves: 18)
  try_moving(
    ann,
    root,
    opening + record(0, 680) + closing,
    longer: "/1/{"x".repeat(900)}",
    moves: 19,
  )
  if exec.stop(server, :term, 10s) is not :exited(0) { panic("the server didn't stop cleanly") }
}
