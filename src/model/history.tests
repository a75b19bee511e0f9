// The model's rules for undo, which search the whole history where the program keeps stamps.
import /src/setting_tree { Changes }
import ./shapes { Name, Shape, begins_with, way_to }

// One write or undo, and the places that it changed. An edit and its undo both stop standing.
// An undo lists the records that it `kept`. A write lists those that it `emptied`, and a
// technician's only the kept ones. An undo also lists the records that it `removed`.
pub data Event {
  before: Shape,
  places: List<List<Name>>,
  changes: Changes?,
  stands: Bool = true,
  kept: List<List<Name>> = [],
  emptied: List<List<Name>> = [],
  removed: List<List<Name>> = [],
}

// Whether an undo kept the record at this place, and nobody has since changed or emptied it.
pub fn is_kept(history: [Event], place: List<Name>) -> Bool {
  last = history.last_where(event => {
    event.kept.has(place) or (event.stands and (event.places + event.emptied).has(place))
  })

  last is some(event) and event.kept.has(place)
}

// Whether the `later` events include an undo that took a record away, and none that stands has
// changed its place or one above it.
fn can_come_back(later: [Event], record: [Name], now: Shape) -> Bool {
  way_to(record).all(place => {
    is_gone = now.at(place) is :absent and later.any(it => it.removed.has(place))
    (is_gone or now.at(place) is :record(_, _))
      and not later.any(it => it.stands and it.places.has(place))
  })
}

// The places that stop the edit with this number from being undone, if the settings are as `now`.
pub fn conflicts_of(history: [Event], number: Int, now: Shape) -> List<List<Name>> {
  obstacles = obstacles_to(history, number, now)
  if obstacles.is_empty() { stranded_by(history, number) } else { obstacles }
}

// The places where this edit's undo would leave a later edit none, since one of the two has a value
// to put back where the other needs a record. An edit that the employee has overwritten has none.
fn stranded_by(history: [Event], number: Int) -> List<List<Name>> {
  event = history[number]
  var found = List<List<Name>>()
  for at, later in history {
    if at <= number or not later.stands { continue }
    found.extend(later.places.filter(place => {
      is_overwritten =
        history[at..].any(it => it.stands and it.changes is none and it.places.has(place))
      not is_overwritten and event.places.any(own => {
        was = event.before.at(own)
        (was.is_value() and begins_with(place, own))
          or (was is not :absent and begins_with(own, place) and later.before.at(place).is_value())
      })
    }))
  }

  found
}

fn obstacles_to(history: [Event], number: Int, now: Shape) -> List<List<Name>> {
  event = history[number]
  event.places.flat_map(place => {
    (was, holder) = (event.before.at(place), copy place[..place.size - 1])
    if history[number + 1..].any(later => later.stands and later.places.has(place)) {
      [copy place]
    } else if was is not :absent
        and not event.places.has(holder)
        and now.at(holder) is not :record(_, _)
        and not can_come_back(history[number + 1..], holder, now) {
      [holder]
    } else if was.is_value() {
      now.at(place).places(place).filter(inner => not event.places.has(inner))
    } else {
      []
    }
  })
}
