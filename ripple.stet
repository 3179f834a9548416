// Follows an edit's effect through the items after it, and collects the ranges that move.
//
// An item whose alignment divides the shift moves by just that much. Any other item rounds the
// shift to a multiple of its own alignment, so each new range's shift has more trailing zeros than
// the last. That's why an edit has at most 63 moves, however many items there are.

import ./item { TooLarge }
import ./stretch { Bytes, Stretch }

// The `count` items from `index` on, which all moved by the same distance. The index is from after
// the edit. `size` runs from the first one's start to the last one's end, so it includes padding.
pub data Move { index: Size, count: Size, old_offset: Bytes, new_offset: Bytes, size: Bytes }

pub type Ripple {
  // The index that the next item will have after the edit.
  index: Size,

  // Where the item before that one ends, before the edit and after it.
  old_end: Bytes,
  new_end: Bytes,

  moves: List<Move> = [],
}

internal fn Ripple.new(index: Size, old_end: Bytes, new_end: Bytes) -> Ripple {
  Ripple { index, old_end, new_end }
}

// Once this is true, nothing further on moves.
internal fn Ripple.is_absorbed(self) -> Bool { @old_end == @new_end }

// Adds a whole stretch to the latest move, if all of its items shift as that move's do. Otherwise
// it returns false and changes nothing, and the caller has to cross the stretch in smaller pieces.
internal fn Ripple.carry(edit self, count: Size, stretch: Stretch) -> Bool fails TooLarge {
  shift = @new_end - @old_end
  if @moves.is_empty() or (shift & (stretch.alignment - 1)) != 0 { return false }

  @advance(count, stretch)
  edit latest = @moves[@moves.size - 1]
  latest.count += count
  latest.size = @old_end - latest.old_offset
  true
}

// Crosses the next item, whose stretch this is.
internal fn Ripple.cross(edit self, item: Stretch) fails TooLarge {
  if @carry(1, item) { return }

  index = @index
  @advance(1, item)
  if @is_absorbed() { return }

  old_offset = @old_end - item.tail
  new_offset = @new_end - item.tail
  @moves.push(Move { index, count: 1, old_offset, new_offset, size: item.tail })
}

// Returns the moves in an order in which they can be copied within one buffer. They all go the same
// way, and those that go forward have to start from the far end.
internal fn Ripple.into_moves(take self) -> List<Move> {
  var moves = take @moves
  if moves.size > 1 and moves[0].new_offset > moves[0].old_offset { moves.reverse() }
  moves
}

fn Ripple.advance(edit self, count: Size, stretch: Stretch) fails TooLarge {
  @new_end = stretch.checked_end_from(@new_end) else fail TooLarge {}
  @old_end = stretch.end_from(@old_end)
  @index += count
}
