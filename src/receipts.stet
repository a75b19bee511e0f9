// The entries on a session's receipt. There's one for each thing that the technician did.
import ./pointers { Pointer }
import ./setting_tree { Refusal }

pub type Action =
  | read(Text?)  // The JSON that they were sent, or none if nothing was there.
  | refused(Refusal)

pub data Entry { at: Moment, path: Pointer, action: Action }

// Once a receipt's entries add up to this, its session can do no more.
pub const max_size = 8 << 20

// Roughly the bytes that the entry takes to store.
pub fn Entry.size(self) -> Int {
  action_size = match @action {
    :read(shown) => shown?.size else 0
    :refused(_) => 0
  }

  200 + setting_tree.size_of(@path, :record) + action_size
}
