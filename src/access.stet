// Who may do what. Handlers reach rows through these functions, and don't test the caller
// themselves.
import server/saved_state { Tx }
import ./tickets { Person }

// The member who a change is made for.
pub fn actor(tx: Tx) -> Person {
  claim result.id == tx.user_id

  member = tx.members.get(tx.user_id) else panic("the store checked that the caller is a member")
  Person { id: tx.user_id, name: member.name }
}
