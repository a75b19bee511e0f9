// Compares the whole server with the model, where two technicians have sessions that overlap.
import json
import random
import server/scenarios { kill, start }
import /src/scenes { Desk, hire, sign_up, with_server }
import ./history { conflicts_of }
import ./shapes { Name, Place, Shape, moved }
import ./terms { hidden_places, is_granted, seen, whole }
import ./world { World, pointer }

// For each edit in the history, `entries` has its desk and its number on that desk's receipt, and
// `moves` has any move's two places.
type Office {
  desks: List<Desk>,
  world: World = World(),
  entries: Map<Int, (Int, Int)> = Map(),
  moves: Map<Int, (Place, Place)> = Map(),
}

// Each desk's branches.
const lent: List<List<Place>> = [[[:a]], [[:a, :a], [:b, :a]]]

fn address(place: [Name]) -> Text { place.map(name => "/{name.name}").join("") }

fn Office.new() -> Office {
  ann = sign_up("ann")
  desks = List.filled_by(lent.size, i => Desk(ann, hire("tess{i}"), lent[i].map(it => address(it))))
  Office { desks }
}

// `by` is a desk's number, or none for the employee.
fn Office.write(edit self, by: Int?, top: Place, wanted: Shape) {
  number = @world.history.size
  @world.write(if by is some(i) { lent[i] } else { whole }, top, wanted, is_edit: by is not none)
  (client, path) = if by is some(i) {
    (@desks[i].tess, "{@desks[i].session}/settings{address(top)}")
  } else {
    (@desks[0].ann, "/settings{address(top)}")
  }

  reply = if seen(wanted, [], whole) is some(body) {
    client.put(path, body)
  } else {
    client.delete(path)
  }

  if @world.history.size == number {
    expect reply.text_at("error") is "outside_grant" | "value_in_the_way"
  } else if by is some(i) {
    @add_entry(i, reply.int_at("entry"))
  } else {
    expect reply.status() == 204
  }
}

fn Office.move(edit self, by: Int, from: Place, to: Place) {
  reply = @desks[by].move(address(from), address(to))
  if @world.move(lent[by], from, to) is some(code) {
    expect reply.text_at("error") == code
  } else {
    @moves[@world.history.size - 1] = (copy from, copy to)
    @add_entry(by, reply.int_at("entry"))
  }
}

// Notes which entry the latest edit is, and checks its changes on the receipt.
fn Office.add_entry(edit self, by: Int, entry: Int) {
  number = @world.history.size - 1
  @entries[number] = (by, entry)
  changes = places_in_order(@world.history[number].places).map(place => {
    json_of([
      ("path", json.quote(address(place))),
      ("before", node_at(@world.history[number].before, place)),
      ("after", node_at(@world.shape(), place)),
    ])
  })

  expect @on_receipt(number, "changes") == "[{changes.join(",")}]"
}

fn Office.look(self, by: Int, top: Place) {
  (desk, branches) = (@desks[by], lent[by])
  reply = desk.look(address(top))
  terms = @world.terms(branches, is_in_session: true)
  if terms.allow(top) {
    (number, shown) =
      (reply.int_at("entry"), seen(@world.shape().at(top), top, branches, terms.hidden))
    expect reply.body == json_of([("entry", "{number}"), ("value", shown)])
    if shown is some(text) {
      expect desk.receipt().json_at("entries.{number - 1}.shown") == text
    }
  } else {
    expect reply.text_at("error") == "outside_grant"
  }
}

fn Office.set_secrets(edit self, secrets: List<Place>) {
  reply = scenes.set_secrets(@desks[0].ann, secrets.map(it => address(it)))
  expect reply.status() == if @world.set_secrets(secrets) { 204 } else { 400 }
}

fn Office.undo(edit self, number: Int) {
  (by, entry) = @entries[number]
  if not @world.history[number].stands {
    expect @desks[by].undo(entry).text_at("error") == "already_undone"
    return
  }

  now = @world.shape()
  conflicts = places_in_order(conflicts_of(@world.history, number, now)).map(place => {
    last = @world.history.find_last_where(event => event.stands and event.places.has(place))
    edited = if last is some(event) { @entries.get(event) } else { none }
    json_of([
      ("path", json.quote(address(place))),
      ("now", node_at(now, place)),
      ("session", edited.map(((i, _)) => json.quote(@desks[i].session_id()))),
      ("entry", edited.map(((_, n)) => "{n}")),
    ])
  })

  expected = "[{conflicts.join(",")}]"
  expect @on_receipt(number, "conflicts") == expected
  reply = @desks[by].undo(entry)
  if conflicts.is_empty() and @would_reveal(number) {
    expect reply.status() == 409 and reply.text_at("error") == "would_reveal_secret"
  } else if @world.undo(number) {
    expect reply.status() == 204
  } else {
    expect reply.status() == 409 and reply.json_at("conflicts") == expected
  }
}

// Whether a move took anything to a place that's now hidden, from one where it wouldn't be.
fn Office.would_reveal(self, number: Int) -> Bool {
  (from, to) = @moves.get(number) else return false
  before = @world.history[number].before
  (hidden_there, hidden_back) =
    (hidden_places(moved(before, from, to), @world.secrets), hidden_places(before, @world.secrets))
  before.at(from).places([]).any(inner => {
    is_granted(hidden_there, copy to + inner) and not is_granted(hidden_back, copy from + inner)
  })
}

fn Office.on_receipt(self, number: Int, field: Str) -> Text {
  (by, entry) = @entries[number]
  @desks[by].receipt().json_at("entries.{entry - 1}.{field}")
}

fn places_in_order(places: [List<Name>]) -> List<List<Name>> {
  Set.of(places).keys().sorted_by(place => pointer(place))
}

fn node_at(shape: Shape, place: [Name]) -> Text? { seen(shape.at(place).outline(), [], whole) }

// An object with those of the fields that have a value.
fn json_of(fields: [(Str, Text?)]) -> Text {
  "\{{fields.filter_map(((name, value)) => "\"{name}\":{try value}").join(",")}}"
}

// The steps come from a seed, since generated lists are mostly too short for edits to pile up.
test "the server's views, receipts and undos agree with the model" (seed: u32) with scenarios {
  set_time_limit(120s)
  places: List<Place> = [[:a], [:a, :a], [:a, :b], [:a, :a, :a], [:b], [:b, :a]]
  shapes: List<Shape> = [
    :absent,
    :one,
    :two,
    :list,
    :record(:absent, :absent),
    :record(:one, :absent),
    :record(:record(:two, :one), :two),
  ]
  with_server(() => {
    var office = Office(), rng = random.new(seed)
    for _ in 0..50 {
      (desk, top) = (rng.below(lent.size), places[rng.below(places.size)])
      wanted = shapes[rng.below(shapes.size)]
      match rng.below(28) {
        0..=2 => office.write(none, top, wanted)
        3..=10 => office.write(desk, top, wanted)
        11..=13 => office.look(desk, top)
        14..=18 => if rng.choice(office.entries.keys().last_items(4)) is some(edit_number) {
          office.undo(edit_number)
        }
        19..=20 =>
          office.set_secrets(List.filled_by(rng.below(3), _ => places[rng.below(places.size)]))
        21..=26 => {
          stored = places.filter(place => office.world.shape().at(place) is not :absent)
          if rng.choice(stored) is some(from) { office.move(desk, from, top) }
        }
        else => {
          kill()
          start([])
        }
      }

      expect office.desks[0].stored("") == seen(office.world.shape(), [], whole)
    }
  })
}
