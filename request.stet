// An edit on its way down the tree. It's data and not a closure, because a proof can't follow a
// closure through a recursion.

import ./item { Item }
import ./stretch { Bytes }

pub type Request<T: Owned> = insert(Item<T>) | resize(Bytes) | remove

// Returns how many more items there are after the edit than before it.
pub inline fn Request.added(self) -> Int {
  match self {
    :insert(_) => 1
    :resize(_) => 0
    :remove => -1
  }
}
