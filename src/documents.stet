// Converts between nested JSON and the flat nodes that settings are kept as.
import error
import json { RawJson, Tree }
import ./pointers { Pointer }
import ./setting_tree { Document, Node, Nodes, is_branch, is_record_in }

type Parser { document: Document = Document.empty(), size: Int = 0, masks_size: Int = 0 }

// Reads the JSON that's meant for the branch at `top`.
pub fn parse(top: Pointer, tree: Tree) -> Document {
  if top.is_empty() and tree is not :object(_) {
    fail error.bad_request("the top of the settings has to be a record", code: "not_a_record")
  }

  var parser = Parser {}
  for size in 1..top.size { parser.add(copy top[..size], :record) }

  parser.add_tree(top, tree)
  parser.document
}

fn Parser.add_tree(edit self, path: Pointer, tree: Tree) {
  proved require is_record_in(@document.nodes, pointers.parent(path))
  proved require not path.is_empty() or tree is :object(_)
  claim every other, node in old @document.nodes { @document.nodes.get(other) == node }

  if not pointers.is_valid(path) { fail bad_path() }

  if is_mask(tree) {
    // Masks are counted apart, since what they hide takes none of the grant's room.
    @masks_size = add_size(@masks_size, path, :record)
    @document.masked.push(path)
  } else if tree is :object(fields) {
    if not path.is_empty() { @add(path, :record) }
    for i, name in fields.names {
      invariant every other, node in old @document.nodes { @document.nodes.get(other) == node }

      @add_tree(copy path + [copy name], fields.values[i])
    }
  } else if tree.is_within(json.max_size, pointers.max_levels) {
    @add(path, :value(tree.json()))
  } else {
    fail error.bad_request("a list is nested too deeply", code: "too_deep")
  }
}

fn is_mask(tree: Tree) -> Bool {
  tree.get("$masked") is not none and tree.json() == setting_tree.mask
}

fn Parser.add(edit self, path: Pointer, node: Node) {
  proved require not path.is_empty() and is_record_in(@document.nodes, pointers.parent(path))

  @size = add_size(@size, path, node)
  @document.add(path, node)
}

// Each node repeats its path, so a small body could take a great deal of memory without this limit.
fn add_size(so_far: Int, path: Pointer, node: Node) -> Int {
  size = so_far + setting_tree.size_of(path, node)
  if size > setting_tree.max_size { fail too_large() }
  size
}

pub fn bad_path() -> error.Error {
  error.bad_request(
    "a path is malformed or too long, or has a name that can't be used",
    code: "bad_path",
  )
}

pub fn too_large() -> error.Error {
  error.new(413, "the settings would be too large", code: "too_large")
}

// Writes the branch at `top` from its nodes, with each record's names in order. Returns none if
// there's nothing there.
pub fn render(top: Pointer, nodes: Nodes) -> Text? {
  proved require is_branch(nodes, top)

  if not top.is_empty() and not nodes.has(top) { return none }

  var tree = empty_record()
  for path in nodes.keys().sorted() {
    part = match nodes[path] {
      :record => empty_record()
      :value(text) => Tree.read_json(text) else panic("a value is stored as JSON")
    }

    if path == top {
      tree = part
    } else if not tree.put_at(path[top.size..].map(name => name[..]), part) {
      panic("a node's parent is a record")
    }
  }

  tree.json()
}

fn empty_record() -> Tree { json.from_members([]) }

// Lets a reply hold stored JSON as it is.
pub fn raw(text: Str) -> RawJson { RawJson.read_json(text) else panic("it was stored as JSON") }

// A node by itself, as a receipt shows it. A record is empty, since what it holds has its own
// paths.
pub fn raw_node(node: Node) -> RawJson {
  match node {
    :record => raw(`{}`)
    :value(text) => raw(text)
  }
}
