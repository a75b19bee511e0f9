// The model's rules for what a technician sees, and what their writes and moves do.
import ./shapes { Name, Place, Shape, begins_with, below, moved, way_to }

pub const whole: List<Place> = [[]]

pub fn is_granted(branches: [Place], place: [Name]) -> Bool {
  branches.any(it => begins_with(place, it))
}

fn is_on_the_way(branches: [Place], place: [Name]) -> Bool {
  branches.any(it => begins_with(it, place))
}

// The secrets, with any list that's on the way to one in its place.
pub fn hidden_places(whole_shape: Shape, secrets: [Place]) -> List<Place> {
  secrets.map(
    secret => copy way_to(secret).first_where(it => whole_shape.at(it) is :list) else copy secret
  )
}

// The JSON that someone with these branches sees of a shape.
pub fn seen(shape: Shape, here: [Name], branches: [Place], hidden: [Place] = []) -> Text? {
  if shape is :absent { return none }

  is_outside =
    not is_granted(branches, here) and (shape.is_value() or not is_on_the_way(branches, here))
  if is_outside or is_granted(hidden, here) { return `{"$masked":true}` }

  match shape {
    :one => return "1"
    :two => return `"2"`
    :list => return "[]"
    else => {}
  }

  members = Name.all.filter_map(name => {
    "\"{name.name}\":{try seen(shape.child(name), below(here, name), branches, hidden)}"
  })

  "\{{members.join(",")}}"
}

// What someone has been lent, and what's kept back from them.
pub data Terms { branches: List<Place>, secrets: List<Place>, hidden: List<Place> }

pub fn Terms.allow(self, top: [Name]) -> Bool {
  (is_granted(@branches, top) or is_on_the_way(@branches, top)) and not is_granted(@hidden, top)
}

pub fn Terms.is_reset(self, top: Place, wanted: Shape) -> Bool {
  wanted is :two and @secrets.has(top) and @hidden.has(top) and @branches.has(top)
}

// What `current` becomes when `wanted` is written at `top`, or none if that's refused.
pub fn written(current: Shape, here: [Name], top: [Name], wanted: Shape, terms: Terms) -> Shape? {
  (is_above, branches) = (here.size < top.size, terms.branches)
  if here == top and terms.is_reset(copy top, wanted) { return wanted }
  if is_granted(terms.hidden, here) {
    return if wanted is :absent { current } else { none }
  }

  if not is_above and is_granted(branches, here) {
    if wanted is :list and is_on_the_way(terms.secrets, here) { return none }

    has_secret = current.places(here).any(place => is_granted(terms.hidden, place))
    if has_secret and wanted.is_value() { return none }
    if not has_secret and wanted is not :record(_, _) { return wanted }
  } else {
    if wanted is :absent and current is not :record(_, _) { return current }
    if current.is_value() { return none }
    if not is_above and (wanted.is_value() or not is_on_the_way(branches, here)) {
      return if wanted is :absent { current } else { none }
    }
  }

  var children = List<Shape>()
  for name in Name.all {
    (child, place) = (current.child(name), below(here, name))
    if not is_above {
      children.push(try written(child, place, top, wanted.child(name), terms))
    } else if name == top[here.size] {
      children.push(try written(child, place, top, wanted, terms))
    } else {
      children.push(child)
    }
  }

  :record(children[0], children[1])
}

// The error that a move gets, or none if it's accepted.
pub fn move_error(current: Shape, from: Place, to: Place, terms: Terms) -> Text? {
  if from.is_empty() or to.is_empty() or begins_with(from, to) or begins_with(to, from) {
    return "bad_path"
  }

  is_lent = [from, to].all(it => is_granted(terms.branches, it) and terms.allow(it))
  if not is_lent { return "outside_grant" }
  if current.at(from) is :absent { return "nothing_to_move" }
  if current.at(to) is not :absent { return "already_there" }
  if way_to(to).any(place => current.at(place).is_value()) { return "value_in_the_way" }

  after = moved(current, from, to)
  hidden = terms.hidden + hidden_places(after, terms.secrets)
  if hidden.any(place => after.at(place) != current.at(place)) { return "outside_grant" }
  if after.places([]).any(place => place.size > 32) { "too_large" } else { none }
}
