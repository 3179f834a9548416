// What a batch does to a list of items, said item by item. The claims on batches use these terms.

part proofs/revision, revision_answer

import ./change { is_forward, is_reported }
import ./edits { Edit }
import ./gaps { Gap, is_covered }
import ./item { Item, Placement }
import ./layout { is_placed, offset_of }
import ./ripple { Move }
import ./stretch { Bytes }

// A batch, and the items that it's for. Below, an `index` is from after it, unless it's called old.
pub spec data Revision<T: Owned> { before: List<Item<T>>, edits: List<Edit<T>> }

// An item after the batch. One that was inserted has the old index -1.
spec data Entry<T: Owned> { item: Item<T>, old_index: Int, is_written: Bool }

// Whether all of the edits' indexes are in range.
pub spec fn Revision.is_valid(self) -> Bool {
  every asked in @edits {
    match asked {
      :insert(old_index, _) => old_index <= @before.size
      :resize(old_index, _) | :remove(old_index) => old_index < @before.size
    }
  }
}

// The items after the batch.
pub spec fn Revision.after(self) -> [Item<T>] {
  opaque

  claim result.size == @entries().size

  @entries().map(entry => entry.item)
}

// Where an item was before the batch, or -1 if it was inserted.
pub spec fn Revision.old_index(self, index: Int) -> Int {
  opaque

  claim result == -1 or 0 <= index < @after().size

  if 0 <= index < @entries().size { @entries()[index].old_index } else { -1 }
}

pub spec fn Revision.survives(self, index: Int) -> Bool { @old_index(index) >= 0 }

// Whether an item was inserted or resized.
pub spec fn Revision.is_written(self, index: Int) -> Bool {
  opaque
  0 <= index < @entries().size and @entries()[index].is_written
}

pub spec fn Revision.is_removed(self, old_index: Int) -> Bool {
  opaque
  any asked in @edits { asked is :remove(at) and at == old_index }
}

// The removed items from an old index on, as they were.
pub spec fn Revision.removed_from(self, old_index: Int) -> [Item<T>] {
  opaque

  decreases max(@before.size - old_index, 0)

  if not 0 <= old_index < @before.size { return [] }
  later = @removed_from(old_index + 1)
  if @is_removed(old_index) { [@before[old_index]] + later } else { later }
}

spec fn Revision.entries(self) -> [Entry<T>] { @entries_before(@before.size + 1) }

// Each old index gives the items that are inserted there, and then its own item if that's left.
spec fn Revision.entries_before(self, old_index: Int) -> [Entry<T>] {
  opaque

  claim if old_index <= 0 { result.size == 0 }

  if old_index <= 0 { return [] }
  last = old_index - 1
  @entries_before(last) + @inserted_at(last, @edits.size) + @survivor(last)
}

// The items that the first `count` edits insert at an old index, in the order given.
spec fn Revision.inserted_at(self, old_index: Int, count: Int) -> [Entry<T>] {
  opaque

  claim if count <= 0 { result.size == 0 }

  if not 0 < count <= @edits.size { return [] }
  earlier = @inserted_at(old_index, count - 1)
  if @edits[count - 1] is :insert(at, item) and at == old_index {
    earlier + [Entry { item, old_index: -1, is_written: true }]
  } else {
    earlier
  }
}

// A removal beats any resize.
spec fn Revision.survivor(self, old_index: Int) -> [Entry<T>] {
  if not 0 <= old_index < @before.size or @is_removed(old_index) { return [] }
  item = @before[old_index]
  match @last_size(old_index, @edits.size) {
    some(size) => [Entry { item: Item { ..item, size }, old_index, is_written: true }]
    none => [Entry { item, old_index, is_written: false }]
  }
}

// The last size that the first `count` edits give an item, if they give it any.
spec fn Revision.last_size(self, old_index: Int, count: Int) -> Bytes? {
  opaque

  if not 0 < count <= @edits.size { return none }
  if @edits[count - 1] is :resize(at, size) and at == old_index { return size }
  @last_size(old_index, count - 1)
}
