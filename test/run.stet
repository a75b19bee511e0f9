// Runs sessions on the built server at about the largest sizes that it allows.
import exec
import json
import web
import ./driver { call, check_settings, kill, open_session, settings_of, sign_in, start, stop }

// Each of these counts comes near the 256 KiB that a grant or an employee may have. A value or a
// record counts about 55 bytes near the top, and about 320 at the deepest level.
const widest = 4_500  // Values in a record at the top.
const deepest = 680  // Values at the deepest level, with room to spare for a page of small edits.
const wide_singles = 2_200  // Records near the top, with one value each.
const wide_pairs = 1_400  // Records near the top, with two values each.
const deep_pairs = 220  // Records whose two values are at the deepest level.

const max_secrets = 64
const max_page = 200

fn record(first_name: Int, size: Int) -> Text {
  json.encode(Map.of(List.filled_by(size, i => first_name + i), name => ("{name}", 1)))
}

// Puts `inner` this many levels down, each of which is named "d".
fn nested(levels: Int, inner: Str) -> Text { `{"d":`.repeat(levels) + inner + "}".repeat(levels) }

// A record of `widest` names that no other round has.
fn wide_record(round: Int) -> Text { record(round * widest, widest) }

// The most branches that one request may name.
fn branches(round: Int) -> List<Text> { List.filled_by(32, i => "/other/{round}/{i}") }

fn set_secrets(ann: web.Client, paths: List<Text>) {
  _ = call(ann, "PUT", "/secrets", json.object().put("paths", paths).finish(), 204)
}

fn undo(ann: web.Client, session: Url, number: Int, status: Int = 204) {
  _ = call(ann, "POST", "{session}/receipt/{number}/undo", "", status)
}

// Lends /w, with as many secrets and other branches as there may be.
fn open_widest_session(ann: web.Client, root: web.Client) -> Url {
  // A full list of secrets has to be searched for every path.
  secrets = List.filled_by(max_secrets, i => "/w/secret{i}")
  set_secrets(ann, secrets)
  session = open_session(ann, root, branches(0))

  // The branch that matters comes last, where it takes longest to find.
  for number in 1..=20 {
    var wanted = branches(number)
    if number == 20 { wanted[31] = "/w" }
    asked = json.object().put("branches", wanted).put("reason", "r".repeat(1_000)).finish()
    _ = call(root, "POST", "{session}/requests", asked, 201)
    _ = call(ann, "POST", "{session}/requests/{number}/answer", `{"approved":true}`, 200)
  }

  session
}

fn fill_receipt(root: web.Client, session: Url) {
  // Each edit replaces every name. Four rounds of names reach the limit on paths, and then they
  // take turns until the receipt is full.
  for round in 1..=3 {
    _ = call(root, "PUT", "{session}/settings/w", wide_record(round), 200)
  }

  _ = call(root, "PUT", "{session}/settings/w", wide_record(4), 409)
  for round in 4..=18 {
    _ = call(root, "PUT", "{session}/settings/w", wide_record(round % 4), 200)
  }

  _ = call(root, "POST", "{session}/view", `{}`, 409)
}

fn undo_full_receipt(ann: web.Client, session: Url) {
  var entries = 0, from: Text? = ""
  while from is some(cursor) {
    page = call(ann, "GET", "{session}/receipt?limit={max_page}&from={cursor}", "", 200)
    entries += page.at("entries").items().count()
    from = page.at("next").opt_text()
  }

  if entries != 19 { panic("the receipt has {entries} entries") }

  undo(ann, session, 1, 409)

  // Entry 4 is the edit that was refused.
  for number in reverse 1..=entries {
    undo(ann, session, number, if number == 4 { 409 } else { 204 })
  }
}

// A receipt that's full of the widest edits outlasts a kill, and they can then all be undone.
fn try_widest(edit server: exec.Child, ann: web.Client, root: web.Client) {
  _ = call(ann, "PUT", "/settings/w", wide_record(0), 204)
  original = settings_of(ann)
  session = open_widest_session(ann, root)
  fill_receipt(root, session)

  kill(server)
  server = start()
  undo_full_receipt(ann, session)
  check_settings(ann, original, "the undos left a trace")
}

// Finds the conflicts of a full page of edits, in settings that are as deep as they may be.
fn try_deepest(ann: web.Client, root: web.Client) {
  initial = nested(31, record(0, deepest))
  _ = call(ann, "PUT", "/settings", initial, 204)
  session = open_session(ann, root, ["/d"])
  for i in 0..max_page {
    _ = call(root, "PUT", "{session}/settings/d/new{i}/a", "1", 200)
  }

  page = call(ann, "GET", "{session}/receipt?limit={max_page}", "", 200)
  if page.at("entries").items().count() != max_page { panic("the page isn't full") }
  _ = call(root, "DELETE", "{session}/settings/d", "", 200)
  undo(ann, session, max_page + 1)
}

// One edit makes records and the next fills them, so the first undo keeps what the second removes.
fn try_kept(ann: web.Client, root: web.Client, records: Str, filled: Str) {
  _ = call(ann, "PUT", "/settings", `{}`, 204)
  session = open_session(ann, root, ["/k"])
  for body in [records, filled] { _ = call(root, "PUT", "{session}/settings/k", body, 200) }
  for number in 1..=2 { undo(ann, session, number) }

  check_settings(ann, `{}`, "a kept record is left")
}

// Each of the `records` has an "a", then a "b" too, and then only that. Undoing the "b"s removes
// every record, and putting the "a"s back brings them all back.
fn try_bringing_back(ann: web.Client, root: web.Client, records: Str) {
  _ = call(ann, "PUT", "/settings", `{}`, 204)
  session = open_session(ann, root, ["/k"])
  for filling in [`:{}`, `:{"a":1}`, `:{"a":1,"b":1}`, `:{"b":1}`] {
    _ = call(root, "PUT", "{session}/settings/k", records.replace(":1", filling), 200)
  }

  for (number, is_empty) in [(1, false), (3, true), (4, false), (2, true)] {
    undo(ann, session, number)
    if (settings_of(ann) == `{}`) != is_empty { panic("undoing {number} left the wrong records") }
  }
}

// A page of edits each remove a value from the deepest record. Another session puts a value at its
// top, and then removes and remakes the whole way to it, about as often as a receipt has room for.
fn try_swapping(ann: web.Client, root: web.Client) {
  _ = call(ann, "PUT", "/settings", `{}`, 204)
  _ = call(ann, "PUT", "/settings/d", nested(30, record(0, max_page)), 204)
  (first, second) = (open_session(ann, root, ["/d"]), open_session(ann, root, ["/d"]))
  for left in reverse 0..max_page {
    _ = call(root, "PUT", "{first}/settings/d", nested(30, record(0, left)), 200)
  }

  _ = call(root, "PUT", "{second}/settings/d", "1", 200)

  // Each of these edits adds about 5.7 KB to the receipt, which may have 8 MiB.
  for _ in 0..700 {
    _ = call(root, "DELETE", "{second}/settings/d", "", 200)
    _ = call(root, "PUT", "{second}/settings/d", nested(30, `{}`), 200)
  }

  page = call(ann, "GET", "{first}/receipt?limit={max_page}", "", 200)
  if page.json().count(`"entry":1401`) != max_page { panic("an edit doesn't show its conflict") }
  undo(ann, first, 1, 409)
}

// The longest list of the deepest secrets, each of which is a record, is kept back and reset.
fn try_secrets(ann: web.Client, root: web.Client) {
  way = "/d".repeat(30)
  secrets = List.filled_by(max_secrets, i => "{way}/{i}")
  set_secrets(ann, secrets)

  // With nine values each, they come to about 200 KiB.
  initial = nested(30, record(0, max_secrets).replace(":1", ":" + record(0, 9)))
  _ = call(ann, "PUT", "/settings", initial, 204)
  original = settings_of(ann)

  session = open_session(ann, root, ["/d", secrets[63]])
  shown = call(root, "POST", "{session}/view", `{}`, 200).at("value").json()
  if shown.count("$masked") != max_secrets or shown.contains(":1") { panic("a secret was shown") }

  filled = nested(29, record(max_secrets, deepest))
  _ = call(root, "PUT", "{session}/settings/d", filled, 200)
  _ = call(root, "DELETE", "{session}/settings/d", "", 200)
  check_settings(ann, original, "a secret was changed")

  reset: Url = "{session}/settings/d/d/d/d/d/d/d/d/d/d/d/d/d/d/d/d/d/d/d/d/d/d/d/d/d/d/d/d/d/d/63"
  _ = call(root, "PUT", reset, json.quote("x".repeat(4_096)), 200)
  undo(ann, session, 4)
  check_settings(ann, original, "the undo left a trace")
}

fn move(root: web.Client, session: Url, from: Str, to: Str, status: Int) -> json.Doc {
  paths = json.object().put("from", from).put("to", to).finish()
  call(root, "POST", "{session}/move", paths, status)
}

// Moves the largest `branch` about beside a full list of secrets, until it meets each limit.
// `longer` is a path that it doesn't fit at, and a receipt holds `moves` moves of it.
fn try_moving(ann: web.Client, root: web.Client, branch: Str, longer: Str, moves: Int) {
  secrets = List.filled_by(max_secrets, i => "/{i % 5}/secret{i}")
  set_secrets(ann, secrets)
  _ = call(ann, "PUT", "/settings", `{}`, 204)
  _ = call(ann, "PUT", "/settings/0", branch, 204)
  original = settings_of(ann)

  session = open_session(ann, root, branches(0)[..27] + ["/0", "/1", "/2", "/3", "/4"])
  _ = move(root, session, "/0", longer, 413)
  for i in 0..3 { _ = move(root, session, "/{i}", "/{i + 1}", 200) }
  if move(root, session, "/3", "/4", 409).at("error").text() != "too_many_paths" {
    panic("the limit on paths wasn't reached")
  }

  for i in 3..moves { _ = move(root, session, "/{i % 4}", "/{(i + 1) % 4}", 200) }
  if move(root, session, "/{moves % 4}", "/4", 409).at("error").text() != "receipt_full" {
    panic("the receipt didn't fill")
  }

  for number in reverse 2..=moves + 2 {
    status = if number == 5 { 409 } else { 204 }
    undo(ann, session, number, status)
  }

  check_settings(ann, original, "a move left a trace")
}

fn main() {
  var server = start()
  (ann, root) = (sign_in("/join", "ann"), sign_in("/login", "root"))
  try_widest(edit server, ann, root)
  try_deepest(ann, root)

  (wide, deep) = (record(0, wide_singles), nested(30, record(0, deepest)))
  try_kept(ann, root, wide.replace(":1", `:{}`), wide.replace(":1", `:{"a":1}`))
  try_kept(ann, root, nested(30, `{}`), deep)
  try_bringing_back(ann, root, record(0, wide_pairs))
  try_bringing_back(ann, root, nested(29, record(0, deep_pairs)))
  try_swapping(ann, root)
  try_secrets(ann, root)
  try_moving(ann, root, wide_record(0), longer: "/1{"/{"x".repeat(33)}".repeat(30)}", moves: 18)
  try_moving(ann, root, deep, longer: "/1/{"x".repeat(900)}", moves: 19)
  stop(server)
}
