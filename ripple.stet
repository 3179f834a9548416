// Follows an edit's effect through the items after it, and collects the ranges that move.
//
// An item whose alignment divides the shift moves by just that much. Any other item rounds the
// shift to a multiple of its own alignment, so each new range's shift has more trailing zeros than
// the last. That's why an edit has at most 63 moves, however many items there are.

import ./stretch { Bytes, Power, align }

// The `count` items from `index` on, which all moved by the same distance. The index is from after
// the edit. `size` runs from the first one's start to the last one's end, so it includes padding.
pub data Move { index: Size, count: Size, old_offset: Bytes, new_offset: Bytes, size: Bytes }

pub type Ripple {
  // How far the end of the latest item has moved.
  pub readonly shift: Int = 0,

  // Items whose power is at most this join the open move, so the ripple needn't be shown them. It's
  // -1 until there is one.
  pub readonly tolerance: i8 = -1,

  // Where the open move begins.
  index: Size = 0,
  old_offset: Bytes = 0,
  new_offset: Bytes = 0,

  moves: List<Move> = [],
}

internal inline fn Ripple.new() -> Ripple {
  // Few edits have more moves than this.
  var moves = List<Move>()
  moves.reserve_exact(6)
  Ripple { moves }
}

// Says how far the edit has moved the end that the next item follows.
internal fn Ripple.begin(edit self, shift: Int) { @shift = shift }

// Takes the ripple to an item whose power is over its tolerance, which begins a new move. `new_end`
// is where the item before that one ends after the edit.
internal inline fn Ripple.reach(edit self, index: Size, new_end: Bytes, power: Power) {
  @close_move(index, new_end)
  @index = index
  @new_offset = align(new_end, power)
  @old_offset = align(new_end - @shift, power)
  @shift = @new_offset - @old_offset
  @tolerance = i8(@shift.trailing_zeros())
}

// Returns the moves in an order in which they can be copied within one buffer. They all go the same
// way, and those that go forward have to start from the far end.
internal inline fn Ripple.finish(edit self, count: Size, new_end: Bytes) -> List<Move> {
  if @shift != 0 { @close_move(count, new_end) }
  var moves = @moves.take()
  if moves.size > 1 and moves[0].new_offset > moves[0].old_offset { moves.reverse() }
  moves
}

inline fn Ripple.close_move(edit self, next_index: Size, new_end: Bytes) {
  if @tolerance < 0 { return }
  @moves.push(Move {
    index: @index,
    count: next_index - @index,
    old_offset: @old_offset,
    new_offset: @new_offset,
    size: new_end - @new_offset,
  })
}
