// One item, and where it's placed.

import ./stretch { Alignment, Bytes, Power, Stretch, align, aligned, power_of }

// The value is the caller's own, such as a name or an id. The size may be 0.
pub data Item<T: Owned> { size: Bytes, alignment: Alignment, value: T }

// Where an item is. `padding` counts the bytes between the previous item's end and `offset`.
pub data Placement { index: Size, offset: Bytes, size: Bytes, alignment: Alignment, padding: Bytes }

// The items would have ended past the largest Int.
pub data TooLarge {}

TooLarge is Shown {
  fn text(self) -> Text { "the items would take more than {Int.max_value()} bytes" }
}

// A sequence has at most this many items, which is the largest Size.
pub const max_count = 1 << 56

internal fn too_many_items() -> never { panic("a sequence can't have more than 2^56 items") }

// Returns a count, with any items that are to be added. Memory runs out long before it could pass
// the largest Size, but a proof doesn't know that.
internal inline fn checked_count(count: Int, added: Size = 0) -> Size {
  if count > max_count - added { too_many_items() }
  count + added
}

// Returns the offset just past the item's last byte.
pub fn Placement.end(self) -> Bytes { @offset + @size }

// Returns an item's placement if the item before it ends at `start`.
internal inline fn place(index: Size, start: Bytes, size: Bytes, power: Power) -> Placement {
  proved require aligned(start, power) <= Int.max_value()

  offset = align(start, power)
  Placement { index, offset, size, alignment: 1 << Int(power), padding: offset - start }
}

internal fn Item.stretch(self) -> Stretch {
  claim result == Stretch { size: @size, power: @power() }

  Stretch { size: @size, power: power_of(@alignment) }
}

internal spec fn Item.power(self) -> Power {
  opaque

  claim 1 << Int(result) == @alignment

  power_of(@alignment)
}
