// An edit on its way down the tree. It's data and not a closure, because a proof can't follow a
// closure through a recursion.

import ./change { Change }
import ./item { Item }
import ./layout { with_inserted, with_resized }
import ./stretch { Bytes }

pub type Request<T: Owned> = insert(Item<T>) | resize(Bytes) | remove

// Returns how many more items there are after the edit than before it.
pub inline fn Request.added(self) -> Int {
  match self {
    :insert(_) => 1
    :resize(_) => 0
    :remove => -1
  }
}

// Whether the edit can be made at an index, among some number of items.
pub spec fn Request.is_within(self, index: Int, count: Int) -> Bool {
  0 <= index < count or (0 <= index == count and self is :insert(_))
}

// The items before and after the edit.
pub spec fn Request.change_to(self, items: [Item<T>], index: Size) -> Change<T> {
  opaque

  claim identical(result.before, items)
  claim result.first == if self is :remove { index } else { index + 1 }
  claim if @is_within(index, items.size) {
    result.is_valid() and result.after.size == items.size + @added()
  }

  match self {
    :insert(item) => Change {
      before: items,
      after: with_inserted(items, index, item),
      first: index + 1,
    }
    :resize(size) => Change {
      before: items,
      after: with_resized(items, index, size),
      first: index + 1,
    }
    :remove => Change {
      before: items,
      after: if index < items.size { items.without(index) } else { items },
      first: index,
    }
  }
}
