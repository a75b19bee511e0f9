// Where a setting is: the names that lead to it from the top of an employee's settings.

// The empty pointer is the top itself.
pub type Pointer = List<Text>

pub const max_levels = 32
const max_bytes = 1_024

// Returns whether `path` is `branch` itself, or is somewhere below it.
pub fn is_within(path: [Text], branch: [Text]) -> Bool {
  claim result == (branch.size <= path.size and every i in 0..branch.size { path[i] == branch[i] })

  branch.size <= path.size and path[..branch.size] == branch
}

// The record that holds `path`. The top is its own parent.
pub fn parent(path: [Text]) -> [Text] {
  claim result.size == max(path.size - 1, 0) and is_within(path, result)

  if path.is_empty() { path } else { path[..path.size - 1] }
}

// Every path that `path` is within, but for the top.
pub fn way_to(path: [Text]) -> List<Pointer> {
  claim every other: Pointer {
    result.has(other) == (is_within(path, other) and not other.is_empty())
  }

  List.filled_by(path.size, i => copy path[..i + 1])
}

// Returns whether a setting may be kept at `path`. A URL couldn't name "", "." or "..", and
// "$masked" marks what a view hides.
pub fn is_valid(path: [Text]) -> Bool {
  path.size <= max_levels
    and path.sum(name => name.size) <= max_bytes
    and not path.any(name => name is "" | "." | ".." | "$masked")
}

// Writes a JSON Pointer (RFC 6901), such as "/mail/signature".
pub fn format(path: [Text]) -> Text {
  path.map(name => "/" + name.replace("~", "~0").replace("/", "~1")).join("")
}

// Reads a JSON Pointer, or returns none if no setting could be there.
pub fn parse(text: Str) -> Pointer? {
  if text.is_empty() { return Pointer() }

  names = try text.strip_prefix("/")
  path = names.split('/').map(name => name.replace("~1", "/").replace("~0", "~"))

  // Writing it back catches a "~" that escapes nothing.
  if is_valid(path) and format(path) == text { path } else { none }
}

expect parse("/types/text~1html/~0") == ["types", "text/html", "~"]
expect parse("/~01") == ["~1"]
expect parse("") == Pointer()
expect parse(each("mail", "/", "/mail/", "/a//b", "/a/../b", "/~", "/~2", "/$masked")) is none
expect parse("/a".repeat(32)) is not none and parse("/a".repeat(33)) is none
expect parse("/" + "a".repeat(1_024)) is not none and parse("/" + "a".repeat(1_025)) is none

test "a branch holds whole names, and not those that begin the same way" {
  expect is_within(["mail", "rules"], ["mail"]) and is_within(["mail"], ["mail"])
  expect not is_within(["mailbox"], ["mail"]) and not is_within(["mail"], ["mail", "rules"])
}

test "a pointer reads back" (path: Pointer) {
  if is_valid(path) { expect parse(format(path)) == path }
}
