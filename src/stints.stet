// A stint is one spell on the help desk. Each session belongs to a stint of its technician's, and
// is over once that stint has a departure.
part of state

// The number of a member's current stint, or else of their next.
pub fn State.stint_of(self, member_id: Str) -> Int { @departures.count_under(member_id) }

// Ends every session of a member's stint. It's one small row, since the member chooses how many
// sessions they have and how large those are, and could make a change to them all fail.
pub fn State.end_stint(edit self, member_id: Str, now: Moment) {
  if not @has_sessions(member_id) { return }

  @reserves.remove(member_id)
  @departures.insert((member_id, @stint_of(member_id)), now)
}

// Returns whether a member's current stint has a session whose ending hasn't been saved.
pub fn State.has_sessions(self, member_id: Str) -> Bool {
  @sessions.count_by(it => it.unended_by_stint, (member_id, @stint_of(member_id))) > 0
}

// Once memory is full, the store refuses any change that adds more than it removes. So whoever has
// a session also has a row of padding, which is larger than the departure that will replace it.
pub fn State.reserve_departure(edit self, member_id: Str) {
  @reserves.put(member_id, " ".repeat(256))
}
