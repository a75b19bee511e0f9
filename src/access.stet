// Who may do what. Handlers reach rows through these functions, and don't test the caller
// themselves.
import server/http
import server/private_rows { Private, Reader }
import server/saved_state { Tx }
import ./setting_tree { Settings }
import ./state { State }
import ./tickets { Person }

// The member who a change is made for.
pub fn actor(tx: Tx) -> Person {
  claim result.id == tx.user_id

  member = tx.members.get(tx.user_id) else panic("the store checked that the caller is a member")
  Person { id: tx.user_id, name: member.name }
}

// An employee, acting on their own account.
pub check Owner { reader: Reader }

pub fn owner_for(caller: http.SignedIn<Text>) -> Owner {
  claim result.reader.owner == caller.id

  Owner { reader: private_rows.read_as(caller.id) }
}

// The same inside a change, for the member who it's made for.
pub fn owner_in(tx: Tx) -> Owner {
  claim result.reader.owner == tx.user_id

  Owner { reader: private_rows.read_as(tx.user_id) }
}

pub fn Owner.settings(self, state: State) -> Settings {
  stored = state.settings.get(@reader.owner) else return Settings.empty()
  stored.read(@reader) else panic("settings are stored under their owner's id")
}

pub fn Owner.save_settings(self, edit state: State, take settings: Settings) {
  state.settings.put(@reader.owner, Private(@reader.owner, settings))
}
