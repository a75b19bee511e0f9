// Where a setting is: the names that lead to it from the top of an employee's settings.

// The empty pointer is the top itself.
pub type Pointer = List<Text>

pub const max_levels = 32
const max_bytes = 1_024

// Returns whether `path` is `branch` itself, or is somewhere below it.
pub fn is_within(path: [Text], branch: [Text]) -> Bool {
  claim result == (branch.size <= path.size and every i in 0..branch.size { path[i] == branch[i] })

  branch.size <= path.size and path[..branch.size] == branch
}

// The record that holds `path`. The top is its own parent.
pub fn parent(path: [Text]) -> [Text] {
  claim result.size == max(path.size - 1, 0) and is_within(path, result)

  if path.is_empty() { path } else { path[..path.size - 1] }
}

// Every path that `path` is within, but for the top.
pub fn way_to(path: [Text]) -> List<Pointer> {
  claim every other: Pointer {
    result.has(other) == (is_within(path, other) and not other.is_empty())
  }

  List.filled_by(path.size, i => copy path[..i + 1])
}

pub spec fn is_above(holder: Pointer, path: Pointer) -> Bool {
  is_within(path, holder) and holder.size < path.size
}

pub spec fn has_all_above(paths: Set<Pointer>) -> Bool {
  every path in paths {
    every holder: Pointer {
      if is_above(holder, path) { paths.has(holder) }
    }
  }
}

// Adds each path that's above `path`. It stops at the first that's there, since the rest are too.
pub fn add_holders(edit holders: Set<Pointer>, path: Pointer) {
  proved require has_all_above(holders)
  claim every other: Pointer {
    holders.has(other) == ((old holders).has(other) or is_above(other, path))
  }

  for level in reverse 0..path.size {
    invariant every other: Pointer {
      holders.has(other)
        == ((old holders).has(other) or (is_above(other, path) and other.size >= level))
    }

    if holders.has(path[..level]) { return }
    _ = holders.add(copy path[..level])
  }
}

// Returns those of the `records` that hold `path`. `levels` has their depths, which saves a search
// at each of the others.
pub fn records_above(path: Pointer, records: Set<Pointer>, levels: Set<Int>) -> List<Pointer> {
  proved require every record in records { levels.has(record.size) }
  claim every record: Pointer {
    result.has(record) == (records.has(record) and is_within(path, record))
  }

  var found = List<Pointer>()
  for level in 0..path.size + 1 {
    if levels.has(level) and records.has(copy path[..level]) { found.push(copy path[..level]) }
  }

  found
}

pub fn is_within_any(path: Pointer, records: Set<Pointer>, levels: Set<Int>) -> Bool {
  proved require every record in records { levels.has(record.size) }
  claim result == any record in records { is_within(path, record) }

  not records_above(path, records, levels).is_empty()
}

// Returns whether a setting may be kept at `path`. A URL couldn't name "", "." or "..", and
// "$masked" marks what a view hides.
pub fn is_valid(path: [Text]) -> Bool {
  path.size <= max_levels
    and path.sum(name => name.size) <= max_bytes
    and not path.any(name => name is "" | "." | ".." | "$masked")
}

// Writes a JSON Pointer (RFC 6901), such as "/mail/signature".
pub fn format(path: [Text]) -> Text {
  path.map(name => "/" + name.replace("~", "~0").replace("/", "~1")).join("")
}

// Reads a JSON Pointer, or returns none if no setting could be there.
pub fn parse(text: Str) -> Pointer? {
  if text.is_empty() { return Pointer() }

  names = try text.strip_prefix("/")
  path = names.split('/').map(name => name.replace("~1", "/").replace("~0", "~"))

  // Writing it back catches a "~" that escapes nothing.
  if is_valid(path) and format(path) == text { path } else { none }
}

expect parse("/types/text~1html/~0") == ["types", "text/html", "~"]
expect parse("/~01") == ["~1"]
expect parse("") == Pointer()
expect parse(each("mail", "/", "/mail/", "/a//b", "/a/../b", "/~", "/~2", "/$masked")) is none
expect parse("/a".repeat(32)) is not none and parse("/a".repeat(33)) is none
expect parse("/" + "a".repeat(1_024)) is not none and parse("/" + "a".repeat(1_025)) is none

test "a branch holds whole names, and not those that begin the same way" {
  expect is_within(["mail", "rules"], ["mail"]) and is_within(["mail"], ["mail"])
  expect not is_within(["mailbox"], ["mail"]) and not is_within(["mail"], ["mail", "rules"])
}

test "a pointer reads back" (path: Pointer) {
  if is_valid(path) { expect parse(format(path)) == path }
}
