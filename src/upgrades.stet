// What's done at startup to the data of an earlier release.
import error
import server/rules
import ./state { database }

// Earlier releases opened sessions without reserving room for their technician's departure.
pub fn reserve_departures() {
  saved = database.state()
  lacking = database.members().list().items.filter(member => {
    saved.has_sessions(member.id) and not saved.reserves.has(member.id)
  })

  for member in lacking {
    database.change(
      rules.no_caller(),
      (state, _) => state.reserve_departure(member.id),
    ) catch error.Error { status: 507, .. } {
      Log.line("there's no room to reserve a departure, so start once with a higher STET_MEMORY")
    }
  }
}
