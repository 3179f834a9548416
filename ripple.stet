// Follows an edit's effect through the items after it, and collects the ranges that move.
//
// An item whose alignment divides the shift moves by just that much. Any other item rounds the
// shift to a multiple of its own alignment, so each new range's shift has more trailing zeros than
// the last. That's why an edit has at most 63 moves, however many items there are.

part proofs/ripple

import ./change { Change }
import ./edits { Request }
import ./item { Item }
import ./layout { end_before, end_of, ends_are_in_order, lies_at, offset_of }
import ./stretch { Bytes, Power, align, realigning_is_rounded, shift_is_rounded }

// The `count` items from `index` on, which all moved by the same distance. The index is from after
// the edit. `size` runs from the first one's start to the last one's end, so it includes padding.
pub data Move { index: Size, count: Size, old_offset: Bytes, new_offset: Bytes, size: Bytes }

// A quiet ripple finds no moves, because this tolerance is over every item's power. No other ripple
// has it, since a shift has at most 64 trailing zeros.
const quiet_tolerance: i8 = 65

pub type Ripple<T: Owned> {
  // How far the end of the latest item has moved.
  pub readonly shift: Int = 0,

  // Items whose power is at most this join the open move, so the ripple needn't be shown them. It's
  // -1 until there is one.
  pub readonly tolerance: i8 = -1,

  // Where the open move begins.
  index: Size = 0,
  old_offset: Bytes = 0,
  new_offset: Bytes = 0,

  moves: List<Move> = [],

  // The two layouts that the claims compare. It's never built.
  pub readonly change: ProofOnly<Change<T>>,
}

internal inline fn Ripple.new(change: ProofOnly<Change<T>>) -> Ripple<T> {
  claim result.is_new() and identical(result.change, change) and not result.is_quiet()

  // Few edits have more moves than this.
  var moves = List<Move>()
  moves.reserve_exact(6)
  Ripple { moves, change }
}

// A batch has found its moves already, so its edits use this ripple, which is shown no item.
internal inline fn Ripple.quiet(change: ProofOnly<Change<T>>) -> Ripple<T> {
  claim result.is_new() and identical(result.change, change) and result.is_quiet()

  Ripple { tolerance: quiet_tolerance, change }
}

// Says how far the edit has moved the end that the next item follows.
internal fn Ripple.begin(edit self, shift: Int) {
  proved require @is_new() and @change.is_possible() and not @change.is_realignment()
  proved require shift == @change.drift(@change.first_untouched)

  claim @is_at(@change.first_untouched) and @continues(old self)

  @shift = shift
}

// Like `begin`, for an edit whose own item can move. That item opens the first move.
internal fn Ripple.begin_at_realigned(
  edit self,
  index: Size,
  end: Bytes,
  old_power: Power,
  power: Power,
) {
  proved require @is_new() and @change.is_possible() and @change.is_realignment()
  proved require index == @change.first_movable and @change.added() == 0
  proved require end == end_before(@change.after, index)
    and end == end_before(@change.before, index)
  proved require old_power == @change.before[index].power()
    and power == @change.after[index].power()

  claim @is_at(index + 1) and @continues(old self)

  proof {
    @change.end_moves_with_item(index)
    @change.ends_fit(index + 1)
    realigning_is_rounded(end, old_power, power)
  }

  // Only a quiet ripple tolerates the item.
  if power > @tolerance { @open_move(index, align(end, old_power), align(end, power)) }
}

// Takes the ripple to an item whose power is over its tolerance, which begins a new move. `new_end`
// is where the item before that one ends after the edit.
internal inline fn Ripple.reach(edit self, index: Size, new_end: Bytes, power: Power) {
  proved require @is_at(index) and index < @change.after.size
  proved require new_end == end_before(@change.after, index)
  proved require power == @change.after[index].power() and power > @tolerance

  claim @is_at(index + 1) and @tolerance >= power and @continues(old self)
  claim @shown() == (old self).shown() + 1

  proof {
    @change.ends_of(index)
    @change.ends_fit(index + 1)
    shift_is_rounded(new_end - @shift, new_end, power)
  }

  @close_move(index, new_end)
  @open_move(index, align(new_end - @shift, power), align(new_end, power))
}

inline fn Ripple.open_move(edit self, index: Size, old_offset: Bytes, new_offset: Bytes) {
  (@index, @old_offset, @new_offset) = (index, old_offset, new_offset)
  @shift = new_offset - old_offset
  @tolerance = i8(@shift.trailing_zeros())
}

// Returns the moves in an order in which they can be copied within one buffer. They all go the same
// way, and those that go forward have to start from the far end.
internal inline fn Ripple.finish(edit self, count: Size, new_end: Bytes) -> List<Move> {
  spec change = old @change

  proved require @is_at(count) and count == change.after.size and new_end == end_of(change.after, 0)
  proved require not @is_quiet()

  claim change.has_moves(result) and change.needs_each(result)
  claim (old self).shown() <= result.size + 1

  spec end = if @shift == 0 and @tolerance >= 0 { @index } else { count }
  if @shift != 0 { @close_move(count, new_end) }
  spec in_order = @moves
  var moves = @moves.take()
  if moves.size > 1 and moves[0].new_offset > moves[0].old_offset { moves.reverse() }
  proof change.moves_are_complete(in_order, end, moves)
  moves
}

inline fn Ripple.close_move(edit self, next_index: Size, new_end: Bytes) {
  proved require @is_at(next_index) and (@tolerance < 0 or @shift != 0) and not @is_quiet()
  proved require new_end == end_before(@change.after, next_index)

  claim identical(self, Ripple { ..old self, moves: @moves })
  claim @change.leads_up_to(@moves, next_index)
  claim if @tolerance < 0 {
    @moves.is_empty()
  } else {
    @moves.last() is some(last)
      and last.index == @index
      and last.new_offset - last.old_offset == @shift
  }

  claim @moves.size == (old self).shown()

  if @tolerance < 0 { return }
  proof ends_are_in_order(@change.after, @index + 1, next_index, 0)
  @moves.push(Move {
    index: @index,
    count: next_index - @index,
    old_offset: @old_offset,
    new_offset: @new_offset,
    size: new_end - @new_offset,
  })
}
