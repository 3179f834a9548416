// An editable sequence of sized items with alignment requirements, as in a file or a GPU buffer.
//
// The items are laid out in order from offset 0, each after the least padding that its alignment
// allows. The sequence only keeps track of where they are, and the bytes stay with the caller.

pub module

import ./item as items
import ./stretch
import ./tree { Tree }

// An Int that isn't negative. Check one from outside with `Bytes.of(n)`.
pub type Bytes = stretch.Bytes

// An Int that's a power of two. Check one from outside with `Alignment.of(n)`.
pub type Alignment = stretch.Alignment

pub type Item<T: Owned> = items.Item<T>
pub type Placement = items.Placement
pub type TooLarge = items.TooLarge

pub type Sequence<T: Owned> { tree: Tree<T> }

pub fn Sequence.new() -> Sequence<T> { Sequence { tree: Tree<T>.new() } }

// Returns the number of items.
pub fn Sequence.count(self) -> Size { @tree.count }

// Returns where the last item ends, which is the size that a buffer for them all has to have.
pub fn Sequence.end(self) -> Bytes { @tree.stretch.end_from(0) }

pub fn Sequence.offset(self, index: Size) -> Bytes {
  require index < @count()

  @tree.placement(index).offset
}

pub fn Sequence.placement(self, index: Size) -> Placement {
  require index < @count()

  @tree.placement(index)
}

pub fn Sequence.value(self, index: Size) -> read T {
  require index < @count()

  @tree.item(index).value
}

// Adds an item at the end, which moves nothing.
pub fn Sequence.push(edit self, take item: Item<T>) fails TooLarge {
  if item.stretch().checked_end_from(@end()) is none { fail TooLarge {} }
  @tree.insert(@count(), item)
}
