// Compares the flat, stamped settings with a plain model: a nested tree, and a history of it.
import error
import json
import random
import server/scenarios { kill, start }
import ./documents
import ./grants { Grant, Scope }
import ./secrets { Secrets }
import ./scenes { Desk, assign, file_ticket, hire, open_session, sign_up, with_server }
import ./setting_tree {
  Change, Changes, ConflictFinder, Document, Edit, EditId, Move, Refusal, Settings,
}

// With two names and three values, random steps often meet.
type Name = a | b
type Shape = absent | one | two | list | record(Shape, Shape)
type Place = List<Name> where it.size <= 3

fn Shape.child(self, name: Name) -> Shape {
  :record(left, right) = self else return :absent
  if name is :a { left } else { right }
}

fn Shape.at(self, place: [Name]) -> Shape {
  if place.first() is some(name) { @child(name).at(place[1..]) } else { self }
}

fn Shape.is_value(self) -> Bool { self is :one | :two | :list }

// What's at a place, without what it holds.
fn Shape.outline(self) -> Shape {
  if self is :record(_, _) { :record(:absent, :absent) } else { self }
}

// Every place that has something, from this one down.
fn Shape.places(self, here: [Name]) -> List<List<Name>> {
  if self is :absent { return [] }
  [copy here] + Name.all.flat_map(name => @child(name).places(below(here, name)))
}

fn below(place: [Name], name: Name) -> List<Name> { copy place + [name] }

fn begins_with(place: [Name], prefix: [Name]) -> Bool { place.first_items(prefix.size) == prefix }

fn is_granted(branches: [Place], place: [Name]) -> Bool {
  branches.any(it => begins_with(place, it))
}

fn is_on_the_way(branches: [Place], place: [Name]) -> Bool {
  branches.any(it => begins_with(it, place))
}

// The secrets, with any list that's on the way to one in its place.
fn hidden_places(whole_shape: Shape, secrets: [Place]) -> List<Place> {
  secrets.map(
    secret => copy way_to(secret).first_where(it => whole_shape.at(it) is :list) else copy secret
  )
}

// The JSON that someone with these branches sees of a shape.
fn seen(shape: Shape, here: [Name], branches: [Place], hidden: [Place] = []) -> Text? {
  if shape is :absent { return none }

  is_outside =
    not is_granted(branches, here) and (shape.is_value() or not is_on_the_way(branches, here))
  if is_outside or is_granted(hidden, here) { return `{"$masked":true}` }

  match shape {
    :one => return "1"
    :two => return `"2"`
    :list => return "[]"
    else => {}
  }

  members = Name.all.filter_map(name => {
    "\"{name.name}\":{try seen(shape.child(name), below(here, name), branches, hidden)}"
  })

  "\{{members.join(",")}}"
}

// What someone has been lent, and what's kept back from them.
data Terms { branches: List<Place>, secrets: List<Place>, hidden: List<Place> }

fn Terms.allow(self, top: [Name]) -> Bool {
  (is_granted(@branches, top) or is_on_the_way(@branches, top)) and not is_granted(@hidden, top)
}

fn Terms.is_reset(self, top: Place, wanted: Shape) -> Bool {
  wanted is :two and @secrets.has(top) and @hidden.has(top) and @branches.has(top)
}

// What `current` becomes when `wanted` is written at `top`, or none if that's refused.
fn written(current: Shape, here: [Name], top: [Name], wanted: Shape, terms: Terms) -> Shape? {
  (is_above, branches) = (here.size < top.size, terms.branches)
  if here == top and terms.is_reset(copy top, wanted) { return wanted }
  if is_granted(terms.hidden, here) {
    return if wanted is :absent { current } else { none }
  }

  if not is_above and is_granted(branches, here) {
    if wanted is :list and is_on_the_way(terms.secrets, here) { return none }

    has_secret = current.places(here).any(place => is_granted(terms.hidden, place))
    if has_secret and wanted.is_value() { return none }
    if not has_secret and wanted is not :record(_, _) { return wanted }
  } else {
    if wanted is :absent and current is not :record(_, _) { return current }
    if current.is_value() { return none }
    if not is_above and (wanted.is_value() or not is_on_the_way(branches, here)) {
      return if wanted is :absent { current } else { none }
    }
  }

  var children = List<Shape>()
  for name in Name.all {
    (child, place) = (current.child(name), below(here, name))
    if not is_above {
      children.push(try written(child, place, top, wanted.child(name), terms))
    } else if name == top[here.size] {
      children.push(try written(child, place, top, wanted, terms))
    } else {
      children.push(child)
    }
  }

  :record(children[0], children[1])
}

// The shape with `part` at a place, and with any missing records on the way there.
fn Shape.with_part(self, place: [Name], part: Shape) -> Shape {
  first = place.first() else return part
  (left, right, inner) = (@child(:a), @child(:b), @child(first).with_part(place[1..], part))
  if first is :a { :record(inner, right) } else { :record(left, inner) }
}

fn moved(current: Shape, from: Place, to: Place) -> Shape {
  current.with_part(from, :absent).with_part(to, current.at(from))
}

// The error that a move gets, or none if it's accepted.
fn move_error(current: Shape, from: Place, to: Place, terms: Terms) -> Text? {
  if from.is_empty() or to.is_empty() or begins_with(from, to) or begins_with(to, from) {
    return "bad_path"
  }

  is_lent = [from, to].all(it => is_granted(terms.branches, it) and terms.allow(it))
  if not is_lent { return "outside_grant" }
  if current.at(from) is :absent { return "nothing_to_move" }
  if current.at(to) is not :absent { return "already_there" }
  if way_to(to).any(place => current.at(place).is_value()) { return "value_in_the_way" }

  after = moved(current, from, to)
  hidden = terms.hidden + hidden_places(after, terms.secrets)
  if hidden.any(place => after.at(place) != current.at(place)) { return "outside_grant" }
  if after.places([]).any(place => place.size > 32) { "too_large" } else { none }
}

// One write or undo, and the places that it changed. An edit and its undo both stop standing.
// An undo lists the records that it `kept`. A write lists those that it `emptied`, and a
// technician's only the kept ones. An undo also lists the records that it `removed`.
data Event {
  before: Shape,
  places: List<List<Name>>,
  changes: Changes?,
  stands: Bool = true,
  kept: List<List<Name>> = [],
  emptied: List<List<Name>> = [],
  removed: List<List<Name>> = [],
}

const empty_record: Shape = :record(:absent, :absent)

// Whether an undo kept the record at this place, and nobody has since changed or emptied it.
fn is_kept(history: [Event], place: List<Name>) -> Bool {
  last = history.last_where(event => {
    event.kept.has(place) or (event.stands and (event.places + event.emptied).has(place))
  })

  last is some(event) and event.kept.has(place)
}

fn differences(before: Shape, after: Shape) -> List<List<Name>> {
  Set.of(before.places([]) + after.places([]))
    .keys()
    .filter(place => before.at(place).outline() != after.at(place).outline())
}

fn way_to(place: [Name]) -> List<List<Name>> {
  List.filled_by(place.size, i => copy place[..i + 1])
}

// Whether the `later` events include an undo that took a record away, and none that stands has
// changed its place or one above it.
fn can_come_back(later: [Event], record: [Name], now: Shape) -> Bool {
  way_to(record).all(place => {
    is_gone = now.at(place) is :absent and later.any(it => it.removed.has(place))
    (is_gone or now.at(place) is :record(_, _))
      and not later.any(it => it.stands and it.places.has(place))
  })
}

// The places that stop the edit with this number from being undone, if the settings are as `now`.
fn conflicts_of(history: [Event], number: Int, now: Shape) -> List<List<Name>> {
  obstacles = obstacles_to(history, number, now)
  if obstacles.is_empty() { stranded_by(history, number) } else { obstacles }
}

// The places where this edit's undo would leave a later edit none, since one of the two has a value
// to put back where the other needs a record. An edit that the employee has overwritten has none.
fn stranded_by(history: [Event], number: Int) -> List<List<Name>> {
  event = history[number]
  var found = List<List<Name>>()
  for at, later in history {
    if at <= number or not later.stands { continue }
    found.extend(later.places.filter(place => {
      is_overwritten =
        history[at..].any(it => it.stands and it.changes is none and it.places.has(place))
      not is_overwritten and event.places.any(own => {
        was = event.before.at(own)
        (was.is_value() and begins_with(place, own))
          or (was is not :absent and begins_with(own, place) and later.before.at(place).is_value())
      })
    }))
  }

  found
}

fn obstacles_to(history: [Event], number: Int, now: Shape) -> List<List<Name>> {
  event = history[number]
  event.places.flat_map(place => {
    (was, holder) = (event.before.at(place), copy place[..place.size - 1])
    if history[number + 1..].any(later => later.stands and later.places.has(place)) {
      [copy place]
    } else if was is not :absent
        and not event.places.has(holder)
        and now.at(holder) is not :record(_, _)
        and not can_come_back(history[number + 1..], holder, now) {
      [holder]
    } else if was.is_value() {
      now.at(place).places(place).filter(inner => not event.places.has(inner))
    } else {
      []
    }
  })
}

const whole: List<Place> = [[]]

fn pointer(place: [Name]) -> List<Text> { place.map(name => copy name.name) }

fn pointers_to(places: [List<Name>]) -> Set<List<Text>> { Set.of(places.map(it => pointer(it))) }

fn edit_id(number: Int) -> EditId {
  EditId { session: "s{number % 2}", number, turn: number + 1 }
}

fn Terms.scope(self) -> Scope {
  Scope {
    grant: Grant { branches: @branches.map(it => pointer(it)) },
    secrets: Secrets { paths: @secrets.map(it => pointer(it)) },
  }
}

fn shape_of(tree: json.Tree) -> Shape {
  match tree {
    :number(_) => return :one
    :text(_) => return :two
    :list(_) => return :list
    else => {}
  }

  parts = Name.all.map(name => if tree.get(name.name) is some(part) {
    shape_of(part)
  } else {
    Shape.absent
  })

  :record(parts[0], parts[1])
}

fn document_for(top: [Name], wanted: Shape) -> Document {
  text = seen(wanted, [], whole) else return Document.empty()
  documents.parse(pointer(top), json.parse(text).tree())
}

type World {
  settings: Settings = Settings.empty(),
  history: List<Event> = [],
  secrets: List<Place> = [],
}

// Returns whether the list was accepted.
fn World.set_secrets(edit self, secrets: List<Place>) -> Bool {
  is_bad = secrets.any(it => it.is_empty() or secrets.count(other => begins_with(it, other)) > 1)
  if not is_bad { @secrets = secrets }
  not is_bad
}

fn World.terms(self, branches: [Place], is_in_session: Bool) -> Terms {
  secrets: List<Place> = if is_in_session { @secrets } else { [] }
  Terms { branches, secrets, hidden: hidden_places(@shape(), secrets) }
}

fn World.shape(self) -> Shape {
  nodes = @settings.view(Scope.everything(), [])
  expect nodes.all(
    (path, _) => path.size == 1 or nodes.get(copy path[..path.size - 1]) is some(:record)
  )
  text = documents.render([], nodes) else panic("the top is always there")
  shape_of(json.Tree.read_json(text) else panic("it's JSON"))
}

fn World.write(edit self, branches: [Place], top: Place, wanted: Shape, is_edit: Bool) {
  is_too_deep = wanted.places(top).any(place => place.size > 32)
  if is_too_deep or (top.is_empty() and wanted.is_value()) {
    expect document_for(top, wanted) fails error.Error { status: 400, .. }
    return
  }

  (before, terms) = (@shape(), @terms(branches, is_edit))
  expect @settings.is_open_to(terms.scope(), pointer(top)) == terms.allow(top)
  is_let_in = terms.allow(top) or terms.is_reset(top, wanted)
  expected: Shape? = if is_let_in { written(before, [], top, wanted, terms) } else { none }
  document = document_for(top, wanted)
  by: EditId? = if is_edit { edit_id(@history.size) } else { none }
  changes = @settings.replace(terms.scope(), pointer(top), document, by) catch _ {
    expect expected is none and @shape() == before
    return
  }

  after = @shape()
  expect expected is some(shape)
    and after == if shape is :absent { before.outline() } else { shape }
  @add_event(before, after, changes, is_edit)

  view = documents.render(pointer(top), @settings.view(terms.scope(), pointer(top)))
  expect view == seen(after.at(top), top, branches, terms.hidden)
}

// Returns the move's error, or none if it was accepted.
fn World.move(edit self, branches: [Place], from: Place, to: Place) -> Text? {
  (before, terms) = (@shape(), @terms(branches, is_in_session: true))
  expected = move_error(before, from, to, terms)
  move = Move.of(pointer(from), pointer(to)) else {
    expect expected == "bad_path"
    return expected
  }

  changes = @settings.move(terms.scope(), move, edit_id(@history.size)) catch Refusal(refusal) {
    expect expected == refusal.name and @shape() == before
    return expected
  }

  after = @shape()
  expect expected is none and after == moved(before, from, to)
  @add_event(before, after, changes, is_edit: true)

  // Nothing has followed the move, so its undo is exact.
  var undone = copy self
  expect undone.undo(@history.size - 1) and undone.shape() == before
  none
}

fn World.add_event(edit self, before: Shape, after: Shape, changes: Changes, is_edit: Bool) {
  places = differences(before, after)
  expect Set.of(changes.keys()) == pointers_to(places)
  emptied = after.places([]).filter(place => {
    after.at(place) == empty_record
      and before.at(place).places(place).size > 1
      and (not is_edit or is_kept(@history, place))
  })

  @history.push(Event { before, places, changes: if is_edit { changes } else { none }, emptied })
}

fn change_by(history: [Event], by: EditId, path: List<Text>) -> Change {
  copy (history[by.number].changes else panic("it's an edit"))[path]
}

// Returns whether the edit with this number was undone.
fn World.undo(edit self, number: Int) -> Bool {
  event = copy @history[number]
  changes = event.changes else return false
  if not event.stands { return false }

  (before, places) = (@shape(), event.places)
  later = copy @history[number + 1..]
  id = edit_id(number)
  conflicts = conflicts_of(@history, number, before)
  var finder = ConflictFinder(@settings)
  expect finder.find(id, changes, (by, path) => change_by(@history, by, path))
    == pointers_to(conflicts)

  // `Office` checks the undos that would reveal a secret.
  made = Edit { id, changes, move: none }
  @settings.undo(made, Secrets {}, (by, path) => change_by(@history, by, path)) catch refusal {
    expect not conflicts.is_empty()
    expect refusal is :changed_since(paths) and Set.of(paths) == pointers_to(conflicts)

    // Whatever the rule is, each place that's named was changed after the edit.
    expect conflicts.all(place => later.any(it => it.places.has(place)))
    expect @shape() == before
    return false
  }

  expect conflicts.is_empty()
  after = @shape()
  kept = places.filter(place => {
    holds_others = before.at(place).places(place).any(inner => not places.has(inner))
    holds_others and event.before.at(place) is :absent
  })

  brought_back = places
    .filter(place => event.before.at(place) is not :absent)
    .flat_map(place => way_to(place))
    .filter(place => not places.has(place) and before.at(place) is :absent)

  // Each of the edit's places has its earlier record again, and not one that was kept since.
  @history[number].stands = false
  for edit since in @history[number + 1..] {
    since.kept.retain(place => not places.has(place))
    if since.changes is not none { since.emptied.retain(place => not places.has(place)) }
  }

  @history.push(Event {
    before,
    places: differences(before, after),
    changes: none,
    stands: false,
    kept: kept + brought_back,
  })

  for place in before.places([]) + after.places([]) + places {
    is_put_back = places.has(place) and not kept.has(place)
    is_as_it_was = is_put_back or brought_back.has(place)
    expected = (if is_as_it_was { event.before } else { before }).at(place).outline()
    is_emptied = expected == empty_record and after.at(place).places(place).size <= 1
    is_removed = is_emptied and is_kept(@history, place)
    expect after.at(place).outline() == if is_removed { Shape.absent } else { expected }
    if before.at(place) is :record(_, _) and after.at(place) is not :record(_, _) {
      @history[@history.size - 1].removed.push(place)
    }
  }

  // Whatever the rule is, a place is as it was, or else as the last change there left it.
  for place in later.filter(it => it.stands).flat_map(it => it.places) {
    last =
      @history.find_last_where(it => it.stands and it.places.has(place)) else panic("it's there")
    expect after.at(place).outline() == before.at(place).outline()
      or (after.at(place) is :absent and @history[last + 1].before.at(place) is :absent)
  }

  true
}

type Branches = List<Place> where 1 <= it.size <= 2

type Step =
  | employee(Place, Shape)
  | technician(Branches, Place, Shape)
  | move(Branches, Place, Place)
  | undo(u8)
  | secrets(Branches)

test "writes, views and undos agree with the model" (steps: List<Step>) {
  var world = World {}
  for step in steps {
    match step {
      :employee(top, wanted) => world.write(whole, top, wanted, is_edit: false)
      :technician(branches, top, wanted) => world.write(branches, top, wanted, is_edit: true)
      :move(branches, from, to) => _ = world.move(branches, from, to)
      :undo(n) => if not world.history.is_empty() { _ = world.undo(Int(n) % world.history.size) }
      :secrets(places) => _ = world.set_secrets(places)
    }
  }
}

test "undoing every edit from the last puts the settings back" (
  initial: Shape,
  edits: List<(Branches, Place, Shape)>,
) {
  set_time_limit(120s)
  var world = World {}
  world.write(whole, [], initial, is_edit: false)
  (original, first) = (world.shape(), world.history.size)
  for (branches, top, wanted) in edits { world.write(branches, top, wanted, is_edit: true) }
  for number in reverse first..world.history.size { expect world.undo(number) }

  expect world.shape() == original
}

const nested_places: List<Place> = [[:a], [:a, :a], [:a, :b], [:a, :a, :a], [:a, :a, :b]]
const small_shapes: List<Shape> = [:absent, :absent, :one, :two, :record(:absent, :absent)]

// Generated steps seldom put a secret, a branch and a write on one path.
test "secrets are kept back as in the model" (seed: u32) {
  set_time_limit(120s)
  shapes = small_shapes + [:list, :record(:list, :one), :record(:record(:two, :one), :two)]
  var world = World {}, rng = random.new(seed)
  for _ in 0..100 {
    places = List.filled_by(3, _ => nested_places[rng.below(nested_places.size)])
    wanted = shapes[rng.below(shapes.size)]
    match rng.below(12) {
      0 => _ = world.set_secrets(copy places[..rng.below(3)])
      1..=3 => world.write(whole, places[0], wanted, is_edit: false)
      4..=10 => world.write(places[1..], places[0], wanted, is_edit: true)
      else => if rng.choice(world.standing().last_items(3)) is some(number) {
        _ = world.undo(number)
      }
    }
  }
}

// The numbers of the edits that haven't been undone.
fn World.standing(self) -> List<Int> {
  List
    .filled_by(@history.size, i => i)
    .filter(i => @history[i].stands and @history[i].changes is not none)
}

// Generated lists are mostly too short for one undo to empty what another kept.
test "kept records come and go as in the model" (seed: u32) {
  set_time_limit(120s)
  var world = World {}, rng = random.new(seed)
  for _ in 0..100 {
    (top, wanted) =
      (nested_places[rng.below(nested_places.size)], small_shapes[rng.below(small_shapes.size)])
    standing = world.standing()
    match rng.below(12) {
      0 => world.write(whole, top, wanted, is_edit: false)
      1..=4 => world.write(whole, top, wanted, is_edit: true)
      else => if rng.choice(standing.last_items(5)) is some(number) { _ = world.undo(number) }
    }
  }
}

// Generated steps seldom have something to move, and a free place for it.
test "moves, among writes, undos and secrets, go as in the model" (seed: u32) {
  set_time_limit(120s)
  places = nested_places + [[:b], [:b, :a], [:b, :a, :b]]
  shapes = small_shapes + [:list, :record(:list, :one), :record(:record(:two, :one), :two)]
  var world = World {}, rng = random.new(seed)
  for _ in 0..100 {
    drawn = List.filled_by(4, _ => places[rng.below(places.size)])
    wanted = shapes[rng.below(shapes.size)]
    match rng.below(16) {
      0 => _ = world.set_secrets(copy drawn[..rng.below(3)])
      1 => world.write(whole, drawn[0], wanted, is_edit: false)
      2..=4 => world.write(whole, drawn[0], wanted, is_edit: true)
      5..=6 => _ = world.move(drawn[2..], drawn[0], drawn[1])
      7..=12 => _ = world.move(whole, drawn[0], drawn[1])
      else => if rng.choice(world.standing().last_items(4)) is some(number) {
        _ = world.undo(number)
      }
    }
  }
}

// Even those runs seldom need a record back. So in these, edit 3 takes a value out of two kept
// records. It's left until last, and tried on a copy after each random step.
test "kept records come back as in the model" (seed: u32) {
  set_time_limit(120s)
  var rng = random.new(seed)
  for _ in 0..6 {
    var world = World {}
    world.write(whole, [:a, :a], empty_record, is_edit: true)
    world.write(whole, [:a, :a], :record(:one, :absent), is_edit: true)
    world.write(whole, [:a, :a, :b], :two, is_edit: false)
    world.write(whole, [:a, :a, :b], :absent, is_edit: true)
    expect world.undo(0)
    for _ in 0..16 {
      (top, wanted) =
        (nested_places[rng.below(nested_places.size)], small_shapes[rng.below(small_shapes.size)])
      match rng.below(12) {
        0 => world.write(whole, top, wanted, is_edit: false)
        1..=4 => world.write(whole, top, wanted, is_edit: true)
        else => if rng.choice(world.standing().filter(i => i != 3)) is some(number) {
          _ = world.undo(number)
        }
      }

      var attempt = copy world
      _ = attempt.undo(3)
    }
  }
}

// Random runs seldom pile changes on one place, so this tries every three in a small world.
test "any three changes along one path can be undone in any order, or are refused" {
  set_time_limit(120s)
  places: List<Place> = [[:a], [:a, :a], [:a, :b]]
  shapes: List<Shape> = [:absent, :one, :record(:two, :absent)]
  writes = places.flat_map(place => shapes.map(shape => (copy place, copy shape)))
  initial = each(Shape.absent, :two, :record(:one, :one))
  employees_turn = each(1, 2, 3)
  for i in 0..writes.size.pow(3) {
    var world = World {}
    world.write(whole, [:a], initial, is_edit: false)
    for turn in 0..3 {
      (top, wanted) = writes[i / writes.size.pow(turn) % writes.size]
      world.write(whole, top, wanted, is_edit: turn != employees_turn)
    }

    for order in [[1, 2, 3], [1, 3, 2], [2, 1, 3], [2, 3, 1], [3, 1, 2], [3, 2, 1]] {
      var attempt = copy world
      for number in order {
        if number < world.history.size { _ = attempt.undo(number) }
      }
    }
  }
}

// The same model beside the whole server, where two technicians have sessions that overlap.
// For each edit in the history, `entries` has its desk and its number on that desk's receipt, and
// `moves` has any move's two places.
type Office {
  desks: List<Desk>,
  world: World = World {},
  entries: Map<Int, (Int, Int)> = Map(),
  moves: Map<Int, (Place, Place)> = Map(),
}

// Each desk's branches.
const lent: List<List<Place>> = [[[:a]], [[:a, :a], [:b, :a]]]

fn address(place: [Name]) -> Text { place.map(name => "/{name.name}").join("") }

fn Office.new() -> Office {
  ann = sign_up("ann")
  desks = List.filled_by(lent.size, i => {
    (tess, ticket) = (hire("tess{i}"), file_ticket(ann))
    _ = assign(tess, ticket, tess.name)
    id = open_session(ann, ticket, tess.name, lent[i].map(it => address(it))).text_at("id")
    Desk { ann, tess, ticket, session: "/sessions/{id}" }
  })

  Office { desks }
}

// `by` is a desk's number, or none for the employee.
fn Office.write(edit self, by: Int?, top: Place, wanted: Shape) {
  number = @world.history.size
  @world.write(if by is some(i) { lent[i] } else { whole }, top, wanted, is_edit: by is not none)
  (client, path) = if by is some(i) {
    (@desks[i].tess, "{@desks[i].session}/settings{address(top)}")
  } else {
    (@desks[0].ann, "/settings{address(top)}")
  }

  reply = if seen(wanted, [], whole) is some(body) {
    client.put(path, body)
  } else {
    client.delete(path)
  }

  if @world.history.size == number {
    expect reply.text_at("error") is "outside_grant" | "value_in_the_way"
  } else if by is some(i) {
    @add_entry(i, reply.int_at("entry"))
  } else {
    expect reply.status() == 204
  }
}

fn Office.move(edit self, by: Int, from: Place, to: Place) {
  reply = @desks[by].move(address(from), address(to))
  if @world.move(lent[by], from, to) is some(code) {
    expect reply.text_at("error") == code
  } else {
    @moves[@world.history.size - 1] = (copy from, copy to)
    @add_entry(by, reply.int_at("entry"))
  }
}

// Notes which entry the latest edit is, and checks its changes on the receipt.
fn Office.add_entry(edit self, by: Int, entry: Int) {
  number = @world.history.size - 1
  @entries[number] = (by, entry)
  changes = places_in_order(@world.history[number].places).map(place => {
    json_of([
      ("path", json.quote(address(place))),
      ("before", node_at(@world.history[number].before, place)),
      ("after", node_at(@world.shape(), place)),
    ])
  })

  expect @on_receipt(number, "changes") == "[{changes.join(",")}]"
}

fn Office.look(self, by: Int, top: Place) {
  (desk, branches) = (@desks[by], lent[by])
  reply = desk.look(address(top))
  terms = @world.terms(branches, is_in_session: true)
  if terms.allow(top) {
    (number, shown) =
      (reply.int_at("entry"), seen(@world.shape().at(top), top, branches, terms.hidden))
    expect reply.body == json_of([("entry", "{number}"), ("value", shown)])
    if shown is some(text) {
      expect desk.receipt().json_at("entries.{number - 1}.shown") == text
    }
  } else {
    expect reply.text_at("error") == "outside_grant"
  }
}

fn Office.set_secrets(edit self, secrets: List<Place>) {
  reply = scenes.set_secrets(@desks[0].ann, secrets.map(it => address(it)))
  expect reply.status() == if @world.set_secrets(secrets) { 204 } else { 400 }
}

fn Office.undo(edit self, number: Int) {
  (by, entry) = @entries[number]
  if not @world.history[number].stands {
    expect @desks[by].undo(entry).text_at("error") == "already_undone"
    return
  }

  now = @world.shape()
  conflicts = places_in_order(conflicts_of(@world.history, number, now)).map(place => {
    last = @world.history.find_last_where(event => event.stands and event.places.has(place))
    edited = if last is some(event) { @entries.get(event) } else { none }
    json_of([
      ("path", json.quote(address(place))),
      ("now", node_at(now, place)),
      ("session", edited.map(((i, _)) => json.quote(@desks[i].session.trim_prefix("/sessions/")))),
      ("entry", edited.map(((_, n)) => "{n}")),
    ])
  })

  expected = "[{conflicts.join(",")}]"
  expect @on_receipt(number, "conflicts") == expected
  reply = @desks[by].undo(entry)
  if conflicts.is_empty() and @would_reveal(number) {
    expect reply.status() == 409 and reply.text_at("error") == "would_reveal_secret"
  } else if @world.undo(number) {
    expect reply.status() == 204
  } else {
    expect reply.status() == 409 and reply.json_at("conflicts") == expected
  }
}

// Whether a move took anything to a place that's now hidden, from one where it wouldn't be.
fn Office.would_reveal(self, number: Int) -> Bool {
  (from, to) = @moves.get(number) else return false
  before = @world.history[number].before
  (hidden_there, hidden_back) =
    (hidden_places(moved(before, from, to), @world.secrets), hidden_places(before, @world.secrets))
  before.at(from).places([]).any(inner => {
    is_granted(hidden_there, copy to + inner) and not is_granted(hidden_back, copy from + inner)
  })
}

fn Office.on_receipt(self, number: Int, field: Str) -> Text {
  (by, entry) = @entries[number]
  @desks[by].receipt().json_at("entries.{entry - 1}.{field}")
}

fn places_in_order(places: [List<Name>]) -> List<List<Name>> {
  Set.of(places).keys().sorted_by(place => pointer(place))
}

fn node_at(shape: Shape, place: [Name]) -> Text? { seen(shape.at(place).outline(), [], whole) }

// An object with those of the fields that have a value.
fn json_of(fields: [(Str, Text?)]) -> Text {
  "\{{fields.filter_map(((name, value)) => "\"{name}\":{try value}").join(",")}}"
}

// The steps come from a seed, since generated lists are mostly too short for edits to pile up.
test "the server's views, receipts and undos agree with the model" (seed: u32) with scenarios {
  set_time_limit(120s)
  places: List<Place> = [[:a], [:a, :a], [:a, :b], [:a, :a, :a], [:b], [:b, :a]]
  shapes: List<Shape> = [
    :absent,
    :one,
    :two,
    :list,
    :record(:absent, :absent),
    :record(:one, :absent),
    :record(:record(:two, :one), :two),
  ]
  with_server(() => {
    var office = Office(), rng = random.new(seed)
    for _ in 0..50 {
      (desk, top) = (rng.below(lent.size), places[rng.below(places.size)])
      wanted = shapes[rng.below(shapes.size)]
      match rng.below(28) {
        0..=2 => office.write(none, top, wanted)
        3..=10 => office.write(desk, top, wanted)
        11..=13 => office.look(desk, top)
        14..=18 => if rng.choice(office.entries.keys().last_items(4)) is some(edit_number) {
          office.undo(edit_number)
        }
        19..=20 =>
          office.set_secrets(List.filled_by(rng.below(3), _ => places[rng.below(places.size)]))
        21..=26 => {
          stored = places.filter(place => office.world.shape().at(place) is not :absent)
          if rng.choice(stored) is some(from) { office.move(desk, from, top) }
        }
        else => {
          kill()
          start([])
        }
      }

      expect office.desks[0].stored("") == seen(office.world.shape(), [], whole)
    }
  })
}
