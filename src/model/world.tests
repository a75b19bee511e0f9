// Compares the flat, stamped settings with the model, without a server.
import error
import json
import random
import /src/documents
import /src/grants { Grant, Scope }
import /src/secrets { Secrets }
import /src/setting_tree {
  Change, Changes, ConflictFinder, Document, Edit, EditId, Move, Refusal, Settings,
}
import ./history { Event, conflicts_of, is_kept }
import ./shapes { Name, Place, Shape, begins_with, differences, empty_record, moved, way_to }
import ./terms { Terms, hidden_places, move_error, seen, whole, written }

pub fn pointer(place: [Name]) -> List<Text> { place.map(name => copy name.name) }

fn pointers_to(places: [List<Name>]) -> Set<List<Text>> { Set.of(places.map(it => pointer(it))) }

fn edit_id(number: Int) -> EditId {
  EditId { session: "s{number % 2}", number, turn: number + 1 }
}

fn scope_of(terms: Terms) -> Scope {
  Scope {
    grant: Grant { branches: terms.branches.map(it => pointer(it)) },
    secrets: Secrets { paths: terms.secrets.map(it => pointer(it)) },
  }
}

fn shape_of(tree: json.Tree) -> Shape {
  match tree {
    :number(_) => return :one
    :text(_) => return :two
    :list(_) => return :list
    else => {}
  }

  parts = Name.all.map(name => if tree.get(name.name) is some(part) {
    shape_of(part)
  } else {
    Shape.absent
  })

  :record(parts[0], parts[1])
}

fn document_for(top: [Name], wanted: Shape) -> Document {
  text = seen(wanted, [], whole) else return Document.empty()
  documents.parse(pointer(top), json.parse(text).tree())
}

// The real settings beside the model's history. Each step is taken in both, and has to agree.
pub type World {
  settings: Settings = Settings.empty(),
  pub readonly history: List<Event> = [],
  pub readonly secrets: List<Place> = [],
}

pub fn World.new() -> World { World {} }

// Returns whether the list was accepted.
pub fn World.set_secrets(edit self, secrets: List<Place>) -> Bool {
  is_bad = secrets.any(it => it.is_empty() or secrets.count(other => begins_with(it, other)) > 1)
  if not is_bad { @secrets = secrets }
  not is_bad
}

pub fn World.terms(self, branches: [Place], is_in_session: Bool) -> Terms {
  secrets: List<Place> = if is_in_session { @secrets } else { [] }
  Terms { branches, secrets, hidden: hidden_places(@shape(), secrets) }
}

pub fn World.shape(self) -> Shape {
  nodes = @settings.view(Scope.everything(), [])
  expect nodes.all(
    (path, _) => path.size == 1 or nodes.get(copy path[..path.size - 1]) is some(:record)
  )
  text = documents.render([], nodes) else panic("the top is always there")
  shape_of(json.Tree.read_json(text) else panic("it's JSON"))
}

pub fn World.write(edit self, branches: [Place], top: Place, wanted: Shape, is_edit: Bool) {
  is_too_deep = wanted.places(top).any(place => place.size > 32)
  if is_too_deep or (top.is_empty() and wanted.is_value()) {
    expect document_for(top, wanted) fails error.Error { status: 400, .. }
    return
  }

  (before, terms) = (@shape(), @terms(branches, is_edit))
  expect @settings.is_open_to(scope_of(terms), pointer(top)) == terms.allow(top)
  is_let_in = terms.allow(top) or terms.is_reset(top, wanted)
  expected: Shape? = if is_let_in { written(before, [], top, wanted, terms) } else { none }
  document = document_for(top, wanted)
  by: EditId? = if is_edit { edit_id(@history.size) } else { none }
  changes = @settings.replace(scope_of(terms), pointer(top), document, by) catch _ {
    expect expected is none and @shape() == before
    return
  }

  after = @shape()
  expect expected is some(shape)
    and after == if shape is :absent { before.outline() } else { shape }
  @add_event(before, after, changes, is_edit)

  view = documents.render(pointer(top), @settings.view(scope_of(terms), pointer(top)))
  expect view == seen(after.at(top), top, branches, terms.hidden)
}

// Returns the move's error, or none if it was accepted.
pub fn World.move(edit self, branches: [Place], from: Place, to: Place) -> Text? {
  (before, terms) = (@shape(), @terms(branches, is_in_session: true))
  expected = move_error(before, from, to, terms)
  move = Move.of(pointer(from), pointer(to)) else {
    expect expected == "bad_path"
    return expected
  }

  changes = @settings.move(scope_of(terms), move, edit_id(@history.size)) catch Refusal(refusal) {
    expect expected == refusal.name and @shape() == before
    return expected
  }

  after = @shape()
  expect expected is none and after == moved(before, from, to)
  @add_event(before, after, changes, is_edit: true)

  // Nothing has followed the move, so its undo is exact.
  var undone = copy self
  expect undone.undo(@history.size - 1) and undone.shape() == before
  none
}

fn World.add_event(edit self, before: Shape, after: Shape, changes: Changes, is_edit: Bool) {
  places = differences(before, after)
  expect Set.of(changes.keys()) == pointers_to(places)
  emptied = after.places([]).filter(place => {
    after.at(place) == empty_record
      and before.at(place).places(place).size > 1
      and (not is_edit or is_kept(@history, place))
  })

  @history.push(Event { before, places, changes: if is_edit { changes } else { none }, emptied })
}

fn change_by(history: [Event], by: EditId, path: List<Text>) -> Change {
  copy (history[by.number].changes else panic("it's an edit"))[path]
}

// Returns whether the edit with this number was undone.
pub fn World.undo(edit self, number: Int) -> Bool {
  event = copy @history[number]
  changes = event.changes else return false
  if not event.stands { return false }

  (before, places) = (@shape(), event.places)
  later = copy @history[number + 1..]
  id = edit_id(number)
  conflicts = conflicts_of(@history, number, before)
  var finder = ConflictFinder(@settings)
  expect finder.find(id, changes, (by, path) => change_by(@history, by, path))
    == pointers_to(conflicts)

  // `Office` checks the undos that would reveal a secret.
  made = Edit { id, changes, move: none }
  @settings.undo(made, Secrets {}, (by, path) => change_by(@history, by, path)) catch refusal {
    expect not conflicts.is_empty()
    expect refusal is :changed_since(paths) and Set.of(paths) == pointers_to(conflicts)

    // Whatever the rule is, each place that's named was changed after the edit.
    expect conflicts.all(place => later.any(it => it.places.has(place)))
    expect @shape() == before
    return false
  }

  expect conflicts.is_empty()
  after = @shape()
  kept = places.filter(place => {
    holds_others = before.at(place).places(place).any(inner => not places.has(inner))
    holds_others and event.before.at(place) is :absent
  })

  brought_back = places
    .filter(place => event.before.at(place) is not :absent)
    .flat_map(place => way_to(place))
    .filter(place => not places.has(place) and before.at(place) is :absent)

  // Each of the edit's places has its earlier record again, and not one that was kept since.
  @history[number].stands = false
  for edit since in @history[number + 1..] {
    since.kept.retain(place => not places.has(place))
    if since.changes is not none { since.emptied.retain(place => not places.has(place)) }
  }

  @history.push(Event {
    before,
    places: differences(before, after),
    changes: none,
    stands: false,
    kept: kept + brought_back,
  })

  for place in before.places([]) + after.places([]) + places {
    is_put_back = places.has(place) and not kept.has(place)
    is_as_it_was = is_put_back or brought_back.has(place)
    expected = (if is_as_it_was { event.before } else { before }).at(place).outline()
    is_emptied = expected == empty_record and after.at(place).places(place).size <= 1
    is_removed = is_emptied and is_kept(@history, place)
    expect after.at(place).outline() == if is_removed { Shape.absent } else { expected }
    if before.at(place) is :record(_, _) and after.at(place) is not :record(_, _) {
      @history[@history.size - 1].removed.push(place)
    }
  }

  // Whatever the rule is, a place is as it was, or else as the last change there left it.
  for place in later.filter(it => it.stands).flat_map(it => it.places) {
    last =
      @history.find_last_where(it => it.stands and it.places.has(place)) else panic("it's there")
    expect after.at(place).outline() == before.at(place).outline()
      or (after.at(place) is :absent and @history[last + 1].before.at(place) is :absent)
  }

  true
}

// The numbers of the edits that haven't been undone.
fn World.standing(self) -> List<Int> {
  List
    .filled_by(@history.size, i => i)
    .filter(i => @history[i].stands and @history[i].changes is not none)
}

type Branches = List<Place> where 1 <= it.size <= 2

type Step =
  | employee(Place, Shape)
  | technician(Branches, Place, Shape)
  | move(Branches, Place, Place)
  | undo(u8)
  | secrets(Branches)

test "writes, views and undos agree with the model" (steps: List<Step>) {
  var world = World()
  for step in steps {
    match step {
      :employee(top, wanted) => world.write(whole, top, wanted, is_edit: false)
      :technician(branches, top, wanted) => world.write(branches, top, wanted, is_edit: true)
      :move(branches, from, to) => _ = world.move(branches, from, to)
      :undo(n) => if not world.history.is_empty() { _ = world.undo(Int(n) % world.history.size) }
      :secrets(places) => _ = world.set_secrets(places)
    }
  }
}

test "undoing every edit from the last puts the settings back" (
  initial: Shape,
  edits: List<(Branches, Place, Shape)>,
) {
  set_time_limit(120s)
  var world = World()
  world.write(whole, [], initial, is_edit: false)
  (original, first) = (world.shape(), world.history.size)
  for (branches, top, wanted) in edits { world.write(branches, top, wanted, is_edit: true) }
  for number in reverse first..world.history.size { expect world.undo(number) }

  expect world.shape() == original
}

const nested_places: List<Place> = [[:a], [:a, :a], [:a, :b], [:a, :a, :a], [:a, :a, :b]]
const small_shapes: List<Shape> = [:absent, :absent, :one, :two, :record(:absent, :absent)]

// Generated steps seldom put a secret, a branch and a write on one path.
test "secrets are kept back as in the model" (seed: u32) {
  set_time_limit(120s)
  shapes = small_shapes + [:list, :record(:list, :one), :record(:record(:two, :one), :two)]
  var world = World(), rng = random.new(seed)
  for _ in 0..100 {
    places = List.filled_by(3, _ => nested_places[rng.below(nested_places.size)])
    wanted = shapes[rng.below(shapes.size)]
    match rng.below(12) {
      0 => _ = world.set_secrets(copy places[..rng.below(3)])
      1..=3 => world.write(whole, places[0], wanted, is_edit: false)
      4..=10 => world.write(places[1..], places[0], wanted, is_edit: true)
      else => if rng.choice(world.standing().last_items(3)) is some(number) {
        _ = world.undo(number)
      }
    }
  }
}

// Generated lists are mostly too short for one undo to empty what another kept.
test "kept records come and go as in the model" (seed: u32) {
  set_time_limit(120s)
  var world = World(), rng = random.new(seed)
  for _ in 0..100 {
    (top, wanted) =
      (nested_places[rng.below(nested_places.size)], small_shapes[rng.below(small_shapes.size)])
    standing = world.standing()
    match rng.below(12) {
      0 => world.write(whole, top, wanted, is_edit: false)
      1..=4 => world.write(whole, top, wanted, is_edit: true)
      else => if rng.choice(standing.last_items(5)) is some(number) { _ = world.undo(number) }
    }
  }
}

// Generated steps seldom have something to move, and a free place for it.
test "moves, among writes, undos and secrets, go as in the model" (seed: u32) {
  set_time_limit(120s)
  places = nested_places + [[:b], [:b, :a], [:b, :a, :b]]
  shapes = small_shapes + [:list, :record(:list, :one), :record(:record(:two, :one), :two)]
  var world = World(), rng = random.new(seed)
  for _ in 0..100 {
    drawn = List.filled_by(4, _ => places[rng.below(places.size)])
    wanted = shapes[rng.below(shapes.size)]
    match rng.below(16) {
      0 => _ = world.set_secrets(copy drawn[..rng.below(3)])
      1 => world.write(whole, drawn[0], wanted, is_edit: false)
      2..=4 => world.write(whole, drawn[0], wanted, is_edit: true)
      5..=6 => _ = world.move(drawn[2..], drawn[0], drawn[1])
      7..=12 => _ = world.move(whole, drawn[0], drawn[1])
      else => if rng.choice(world.standing().last_items(4)) is some(number) {
        _ = world.undo(number)
      }
    }
  }
}

// Even those runs seldom need a record back. So in these, edit 3 takes a value out of two kept
// records. It's left until last, and tried on a copy after each random step.
test "kept records come back as in the model" (seed: u32) {
  set_time_limit(120s)
  var rng = random.new(seed)
  for _ in 0..6 {
    var world = World()
    world.write(whole, [:a, :a], empty_record, is_edit: true)
    world.write(whole, [:a, :a], :record(:one, :absent), is_edit: true)
    world.write(whole, [:a, :a, :b], :two, is_edit: false)
    world.write(whole, [:a, :a, :b], :absent, is_edit: true)
    expect world.undo(0)
    for _ in 0..16 {
      (top, wanted) =
        (nested_places[rng.below(nested_places.size)], small_shapes[rng.below(small_shapes.size)])
      match rng.below(12) {
        0 => world.write(whole, top, wanted, is_edit: false)
        1..=4 => world.write(whole, top, wanted, is_edit: true)
        else => if rng.choice(world.standing().filter(i => i != 3)) is some(number) {
          _ = world.undo(number)
        }
      }

      var attempt = copy world
      _ = attempt.undo(3)
    }
  }
}

// Random runs seldom pile changes on one place, so this tries every three in a small world.
test "any three changes along one path can be undone in any order, or are refused" {
  set_time_limit(120s)
  places: List<Place> = [[:a], [:a, :a], [:a, :b]]
  shapes: List<Shape> = [:absent, :one, :record(:two, :absent)]
  writes = places.flat_map(place => shapes.map(shape => (copy place, copy shape)))
  initial = each(Shape.absent, :two, :record(:one, :one))
  employees_turn = each(1, 2, 3)
  for i in 0..writes.size.pow(3) {
    var world = World()
    world.write(whole, [:a], initial, is_edit: false)
    for turn in 0..3 {
      (top, wanted) = writes[i / writes.size.pow(turn) % writes.size]
      world.write(whole, top, wanted, is_edit: turn != employees_turn)
    }

    for order in [[1, 2, 3], [1, 3, 2], [2, 1, 3], [2, 3, 1], [3, 1, 2], [3, 2, 1]] {
      var attempt = copy world
      for number in order {
        if number < world.history.size { _ = attempt.undo(number) }
      }
    }
  }
}
