// An edit on its way down the tree. It's data and not a closure, because a proof can't follow a
// closure through a recursion.

import ./change { Change }
import ./item { Item }
import ./layout { inside_part, lies_at }
import ./proofs/parts { Parts, differ_at, items_before, joined, one_more_part, one_part_changed }
import ./stretch { Alignment, Bytes }

pub type Request<T: Owned> = insert(Item<T>) | resize(Bytes) | realign(Alignment) | remove

// Returns how many more items there are after the edit than before it.
pub inline fn Request.added(self) -> Int {
  match self {
    :insert(_) => 1
    :resize(_) | :realign(_) => 0
    :remove => -1
  }
}

// Whether the edit can be made at an index, among some number of items.
pub spec fn Request.is_within(self, index: Int, count: Int) -> Bool {
  0 <= index < count or (0 <= index == count and self is :insert(_))
}

// Whether this is the edit that makes a change, whose layouts both fit.
pub spec fn Request.makes(self, change: Change<T>, index: Size) -> Bool {
  @is_within(index, change.before.size)
    and identical(change, @change_to(change.before, index))
    and change.is_possible()
}

// The items before and after the edit.
pub spec fn Request.change_to(self, items: [Item<T>], index: Size) -> Change<T> {
  opaque

  claim identical(result.before, items)
  claim result.first_movable == if self is :insert(_) | :resize(_) { index + 1 } else { index }
  claim result.first_untouched == if self is :remove { index } else { index + 1 }
  claim if @is_within(index, items.size) {
    result.is_valid() and result.added() == @added() and result.keeps_first(index)
  }

  match self {
    :insert(item) => Change<T>.of_insert(items, index, item)
    :resize(size) => Change<T>.of_resize(items, index, size)
    :realign(alignment) => Change<T>.of_realign(items, index, alignment)
    :remove => Change<T>.of_remove(items, index)
  }
}

// An edit within a node changes that node's items, and leaves the others as they are.
pub proof fn Request.changes_part(
  self,
  whole: Change<T>,
  index: Size,
  items: [Item<T>],
  first: Int,
  start: Int,
) {
  spec change = @change_to(items, index - first)

  require @makes(whole, index), lies_at(items, whole.before, first, start)
  require @is_within(index - first, items.size)

  claim lies_at(change.after, whole.after, first, start) and change.is_possible()

  (earlier, later) = (whole.before[..first], whole.before[first + items.size..])
  @changes_middle(earlier, items, later, index - first)
  inside_part(items, whole.before, first, start, items.size)
  inside_part(change.after, whole.after, first, start, change.after.size)
}

pub proof fn Request.changes_middle(
  self,
  earlier: [Item<T>],
  items: [Item<T>],
  later: [Item<T>],
  index: Size,
) {
  spec all = earlier + items + later

  require @is_within(index, items.size), earlier.size + index <= 1 << 56

  claim identical(
    @change_to(all, earlier.size + index).after,
    earlier + @change_to(items, index).after + later,
  )
}

// An edit to one of a branch's children is the same edit to the branch.
pub proof fn Request.changes_child(self, now: Parts<T>, was: Parts<T>, slot: Int, index: Size) {
  spec inner = index - items_before(was, slot).size

  require differ_at(now, was, slot), 0 <= inner < was[slot].size
  require identical(now[slot], @change_to(was[slot], inner).after)

  claim identical(joined(now), @change_to(joined(was), index).after)
  claim index < joined(was).size and identical(joined(was)[index], was[slot][inner])
  claim items_before(now, slot + 1).size == items_before(was, slot).size + now[slot].size

  one_part_changed(now, was, slot)
  one_more_part(now, slot, 0)
}
