// The three shapes of an edit. A single call goes straight to a Request. In a batch, each Edit that
// counts becomes an Action, from which the layout is planned, and only then a Request.

part proofs/edits

import ./change { Change }
import ./item { Item, max_count }
import ./layout { inside_part, lies_at }
import ./proofs/parts { Parts, differ_at, items_before, joined, one_more_part, one_part_changed }
import ./stretch { Alignment, Bytes }

// One of a batch's edits. Its index is from before the batch.
pub type Edit<T: Owned> = insert(Size, Item<T>) | resize(Size, Bytes) | remove(Size)

// What an Edit does to the layout. It has no index, and leaves a new item's value in the batch, so
// that a batch can be sorted and asked about without taking its values.
pub type Action = insert(Bytes, Alignment) | resize(Bytes) | remove

// An edit on its way down the tree, beside its index. It owns any new item, and only it can
// realign. It's data and not a closure, because a proof can't follow a closure through a recursion.
pub type Request<T: Owned> = insert(Item<T>) | resize(Bytes) | realign(Alignment) | remove

internal fn Edit.index(self) -> Size {
  match self {
    :insert(index, _) | :resize(index, _) | :remove(index) => index
  }
}

// Whether the edit can be made among some number of items.
internal fn Edit.is_within(self, count: Size) -> Bool {
  @index() < count or (@index() == count and self is :insert(_, _))
}

internal fn Edit.action(self) -> Action {
  match self {
    :insert(_, item) => :insert(item.size, item.alignment)
    :resize(_, size) => :resize(size)
    :remove(_) => :remove
  }
}

// Returns how many more items there are after the edit than before it.
pub inline fn Request.added(self) -> Int {
  match self {
    :insert(_) => 1
    :resize(_) | :realign(_) => 0
    :remove => -1
  }
}

// Whether the edit can be made at an index, among some number of items.
pub spec fn Request.is_within(self, index: Int, count: Int) -> Bool {
  0 <= index < count or (0 <= index == count and self is :insert(_))
}

// Whether this is the edit that makes a change, whose layouts both fit.
pub spec fn Request.makes(self, change: Change<T>, index: Size) -> Bool {
  @is_within(index, change.before.size)
    and identical(change, @change_to(change.before, index))
    and change.is_possible()
}

// The items before and after the edit.
pub spec fn Request.change_to(self, items: [Item<T>], index: Size) -> Change<T> {
  opaque

  claim identical(result.before, items)
  claim result.first_movable == if self is :insert(_) | :resize(_) { index + 1 } else { index }
  claim result.first_untouched == if self is :remove { index } else { index + 1 }
  claim if @is_within(index, items.size) {
    result.is_valid() and result.added() == @added() and result.keeps_first(index)
  }

  match self {
    :insert(item) => Change<T>.of_insert(items, index, item)
    :resize(size) => Change<T>.of_resize(items, index, size)
    :realign(alignment) => Change<T>.of_realign(items, index, alignment)
    :remove => Change<T>.of_remove(items, index)
  }
}
