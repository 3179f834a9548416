// One item, and where it's placed.

import ./stretch { Alignment, Bytes, Stretch, align }

// The value is the caller's own, such as a name or an id. The size may be 0.
pub data Item<T: Owned> { size: Bytes, alignment: Alignment, value: T }

// Where an item is. `padding` counts the bytes between the previous item's end and `offset`.
pub data Placement { index: Size, offset: Bytes, size: Bytes, alignment: Alignment, padding: Bytes }

// The items would have ended past the largest Int.
pub data TooLarge {}

TooLarge is Shown {
  fn text(self) -> Text { "the items would take more than {Int.max_value()} bytes" }
}

// Returns the offset just past the item's last byte.
pub fn Placement.end(self) -> Bytes { @offset + @size }

// Returns the item's placement if the item before it ends at `start`.
internal fn Item.place(self, index: Size, start: Bytes) -> Placement {
  offset = align(start, @alignment)
  Placement { index, offset, size: @size, alignment: @alignment, padding: offset - start }
}

internal fn Item.stretch(self) -> Stretch { Stretch { size: @size, alignment: @alignment } }
