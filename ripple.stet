// Follows an edit's effect through the items after it, and collects the ranges that move.
//
// An item whose alignment divides the shift moves by just that much. Any other item rounds the
// shift to a multiple of its own alignment, so each new range's shift has more trailing zeros than
// the last. That's why an edit has at most 63 moves, however many items there are.

import ./item { Item, TooLarge }
import ./stretch { Bytes, Stretch }

// The `count` items from `index` on, which all moved by the same distance. The index is from after
// the edit. `size` runs from the first one's start to the last one's end, so it includes padding.
pub data Move { index: Size, count: Size, old_offset: Bytes, new_offset: Bytes, size: Bytes }

pub type Ripple {
  // The index that the next item will have after the edit.
  index: Size,

  // Where the item before that one ends, before the edit and after it.
  old_end: Bytes,
  new_end: Bytes,

  moves: List<Move>,
}

internal fn Ripple.new(index: Size, old_end: Bytes, new_end: Bytes) -> Ripple {
  Ripple { index, old_end, new_end, moves: [] }
}

// Once this is true, nothing further on moves.
internal fn Ripple.is_absorbed(self) -> Bool { @old_end == @new_end }

// Adds a whole stretch to the latest move, if all of its items shift as that move's do. Otherwise
// it returns false and changes nothing, and the caller has to cross the stretch in smaller pieces.
internal fn Ripple.carry(edit self, count: Size, stretch: Stretch) -> Bool fails TooLarge {
  mask = stretch.alignment - 1
  if @moves.is_empty() or (@old_end & mask) != (@new_end & mask) { return false }

  @new_end = stretch.checked_end_from(@new_end) else fail TooLarge {}
  @old_end = stretch.end_from(@old_end)
  @index += count

  edit latest = @moves[@moves.size - 1]
  latest.count += count
  latest.size = @new_end - latest.new_offset
  true
}

// Crosses the next item, which begins a move of its own if it can't join the latest.
internal fn Ripple.cross<T: Owned>(edit self, item: Item<T>) fails TooLarge {
  if @carry(1, item.stretch()) { return }

  @new_end = item.stretch().checked_end_from(@new_end) else fail TooLarge {}
  @old_end = item.stretch().end_from(@old_end)
  if @old_end != @new_end {
    old_offset = @old_end - item.size
    new_offset = @new_end - item.size
    @moves.push(Move { index: @index, count: 1, old_offset, new_offset, size: item.size })
  }

  @index += 1
}

// Returns the moves in an order in which they can be copied within one buffer. They all go the same
// way, and those that go forward have to start from the far end.
internal fn Ripple.into_moves(take self) -> List<Move> {
  var moves = take @moves
  if moves.size > 1 and moves[0].new_offset > moves[0].old_offset { moves.reverse() }
  moves
}
