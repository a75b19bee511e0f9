// The model is a slow, plain account of the rules, which shares no code with the program. These are
// its settings: a nested tree. terms.tests and history.tests have its rules, and world.tests and
// office.tests compare it with the program.

// With two names and three values, random steps often meet.
pub type Name = a | b
pub type Shape = absent | one | two | list | record(Shape, Shape)
pub type Place = List<Name> where it.size <= 3

pub const empty_record: Shape = :record(:absent, :absent)

pub fn Shape.child(self, name: Name) -> Shape {
  :record(left, right) = self else return :absent
  if name is :a { left } else { right }
}

pub fn Shape.at(self, place: [Name]) -> Shape {
  if place.first() is some(name) { @child(name).at(place[1..]) } else { self }
}

pub fn Shape.is_value(self) -> Bool { self is :one | :two | :list }

// What's at a place, without what it holds.
pub fn Shape.outline(self) -> Shape {
  if self is :record(_, _) { :record(:absent, :absent) } else { self }
}

// Every place that has something, from this one down.
pub fn Shape.places(self, here: [Name]) -> List<List<Name>> {
  if self is :absent { return [] }
  [copy here] + Name.all.flat_map(name => @child(name).places(below(here, name)))
}

pub fn below(place: [Name], name: Name) -> List<Name> { copy place + [name] }

pub fn begins_with(place: [Name], prefix: [Name]) -> Bool {
  place.first_items(prefix.size) == prefix
}

pub fn differences(before: Shape, after: Shape) -> List<List<Name>> {
  Set.of(before.places([]) + after.places([]))
    .keys()
    .filter(place => before.at(place).outline() != after.at(place).outline())
}

pub fn way_to(place: [Name]) -> List<List<Name>> {
  List.filled_by(place.size, i => copy place[..i + 1])
}

// The shape with `part` at a place, and with any missing records on the way there.
fn Shape.with_part(self, place: [Name], part: Shape) -> Shape {
  first = place.first() else return part
  (left, right, inner) = (@child(:a), @child(:b), @child(first).with_part(place[1..], part))
  if first is :a { :record(inner, right) } else { :record(left, inner) }
}

pub fn moved(current: Shape, from: Place, to: Place) -> Shape {
  current.with_part(from, :absent).with_part(to, current.at(from))
}
