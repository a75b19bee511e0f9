// The entries on a session's receipt. There's one for each thing that the technician did.
import server/store
import ./pointers { Pointer, is_within }
import ./setting_tree { Changes, Edit, EditId, Move, Node, Refusal, is_from_a_tree, size_of }

pub type Action =
  | read(Text?)  // The JSON that they were sent, or none if nothing was there.
  | edited(Changes)
  | refused(Refusal)

pub type Entry {
  pub readonly at: Moment,
  pub readonly path: Pointer,
  pub readonly action: Action,
  pub readonly turn: Int = 0,        // An edit's, as in its EditId.
  pub readonly to: Pointer? = none,  // Only a move has this, and its `path` is where it was from.
}
  // An undo relies on this to leave every setting in a record.
  claim @action is not :edited(changes) or is_from_a_tree(changes)

pub Entry is store.Row, Equal

pub fn Entry.new(
  at: Moment,
  take path: Pointer,
  take action: Action,
  turn: Int = 0,
  take to: Pointer? = none,
) -> Entry {
  proved require action is not :edited(changes) or is_from_a_tree(changes)

  Entry { at, path, action, turn, to }
}

// The stamp of the edit, if this is the entry with that number on that session's receipt.
pub fn Entry.edit_id(self, session: Str, number: Int) -> EditId {
  EditId { session, number, turn: @turn }
}

// Returns none unless this is an edit's entry.
pub fn Entry.as_edit(self, session: Str, number: Int) -> Edit? {
  :edited(changes) = @action else return none
  Edit { id: @edit_id(session, number), changes, move: @move() }
}

// Returns none unless this is a move's entry.
fn Entry.move(self) -> Move? {
  to = try @to
  Move.of(@path, to) else panic("an entry's paths are those of a Move")
}

// Once a receipt's entries add up to this, its session can do no more.
pub const max_size = 8 << 20

// Roughly the bytes that the entry takes to store. A reset counts by the text that it was
// `reset_to`, which is kept again when the next one replaces it. If what the secret held counted, a
// technician could learn its size, or test a guess, by seeing when the receipt filled.
pub fn Entry.size(self, reset_to: Node?) -> Int {
  action_size = match @action {
    :read(shown) => shown?.size else 0
    :edited(changes) => {
      sizes = changes.map((path, change) => {
        if reset_to is not none and is_within(path, @path) { return 0 }
        size_of(path, change.before) + size_of(path, change.after)
      })

      sizes.sum() + 2 * size_of(@path, reset_to)
    }
    :refused(_) => 0
  }

  to_size = if @to is some(to) { size_of(to, :record) } else { 0 }
  200 + size_of(@path, :record) + to_size + action_size
}
