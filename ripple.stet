// Follows an edit's effect through the items after it, and collects the ranges that move.
//
// An item whose alignment divides the shift moves by just that much. Any other item rounds the
// shift to a multiple of its own alignment, so each new range's shift has more trailing zeros than
// the last. That's why an edit has at most 63 moves, however many items there are.

import ./change { Change, adjoin, is_forward, is_reported }
import ./item { Item, TooLarge }
import ./layout { end_before, end_of, end_of_range, summarizes }
import ./stretch { Bytes, Stretch, next_is_least, next_multiple }

// The `count` items from `index` on, which all moved by the same distance. The index is from after
// the edit. `size` runs from the first one's start to the last one's end, so it includes padding.
pub data Move { index: Size, count: Size, old_offset: Bytes, new_offset: Bytes, size: Bytes }

pub type Ripple<T: Owned> {
  // The index that the next item will have after the edit.
  pub readonly index: Size,

  // Where the item before that one ends, before the edit and after it.
  old_end: Bytes,
  new_end: Bytes,

  moves: List<Move>,

  // The two layouts that the claims compare. It's never built.
  pub readonly change: ProofOnly<Change<T>>,
}
  claim @change.is_valid() and @change.first <= @index <= @change.after.size
  claim @old_end == end_before(@change.before, @change.old_index(@index))
  claim @new_end == end_before(@change.after, @index)
  claim every move in @moves {
    @change.has_move(move) and is_forward(move) == is_forward(@moves[0])
  }
  claim every i in 1..@moves.size { adjoin(@moves[i - 1], @moves[i]) }
  claim every index in @change.first..@index {
    @change.shift(index) == 0 or is_reported(index, @moves)
  }

  // Until the ripple is absorbed, the latest move reaches up to it.
  claim if @old_end != @new_end and @moves.last() is some(latest) {
    latest.index + latest.count == @index
      and latest.new_offset - latest.old_offset == @new_end - @old_end
  }

internal fn Ripple.new(
  index: Size,
  old_end: Bytes,
  new_end: Bytes,
  change: ProofOnly<Change<T>>,
) -> Ripple<T> {
  proved require change.is_valid() and index == change.first
  proved require old_end == end_before(change.before, change.old_index(index))
  proved require new_end == end_before(change.after, index)

  Ripple { index, old_end, new_end, moves: [], change }
}

// Once this is true, nothing further on moves.
internal fn Ripple.is_absorbed(self) -> Bool { @old_end == @new_end }

// Adds a whole stretch to the latest move, if all of its items shift as that move's do. Otherwise
// it returns false and changes nothing, and the caller has to cross the stretch in smaller pieces.
internal fn Ripple.carry(edit self, count: Size, stretch: Stretch) -> Bool fails TooLarge {
  proved require not @is_absorbed() and @index + count <= @change.after.size
  proved require summarizes(stretch, @change.after[@index..@index + count])

  claim identical(@change, old @change)
  claim if fails { end_of(@change.after, 0) > Int.max_value() }
  claim if succeeds {
    if result { @index == old @index + count } else { identical(self, old self) }
  }

  mask = stretch.alignment - 1
  if @moves.is_empty() or (@old_end & mask) != (@new_end & mask) { return false }

  proof @change.crosses(@index, @index + count)
  proof @change.carries(@index, @index + count, stretch.alignment)
  proof end_of_range(@change.after, @index + count, @change.after.size)
  @new_end = stretch.checked_end_from(@new_end) else fail TooLarge {}
  @old_end = stretch.end_from(@old_end)
  @index += count

  edit latest = @moves[@moves.size - 1]
  latest.count += count
  latest.size = @new_end - latest.new_offset
  true
}

// Crosses the next item, which begins a move of its own if it can't join the latest.
internal fn Ripple.cross(edit self, item: Item<T>) fails TooLarge {
  proved require not @is_absorbed() and @index < @change.after.size
  proved require identical(item, @change.after[@index])

  claim identical(@change, old @change)
  claim if fails { end_of(@change.after, 0) > Int.max_value() } else { @index == old @index + 1 }

  if @carry(1, item.stretch()) { return }

  proof @change.ends_of(@index)
  proof end_of_range(@change.after, @index + 1, @change.after.size)
  proof next_is_least(
    min(@old_end, @new_end),
    item.alignment,
    next_multiple(max(@old_end, @new_end), item.alignment),
  )
  @new_end = item.stretch().checked_end_from(@new_end) else fail TooLarge {}
  @old_end = item.stretch().end_from(@old_end)
  if @old_end != @new_end {
    old_offset = @old_end - item.size
    new_offset = @new_end - item.size
    @moves.push(Move { index: @index, count: 1, old_offset, new_offset, size: item.size })
  }

  @index += 1
}

// Returns the moves in an order in which they can be copied within one buffer. They all go the same
// way, and those that go forward have to start from the far end.
internal fn Ripple.into_moves(take self) -> List<Move> {
  spec change = old @change

  proved require @is_absorbed() or @index == @change.after.size

  claim change.has_moves(result)

  proof if @is_absorbed() { @rest_stays() }
  var moves = take @moves
  if moves.size > 1 and moves[0].new_offset > moves[0].old_offset { moves.reverse() }
  moves
}

internal proof fn Ripple.rest_stays(self) {
  require @is_absorbed()

  claim every index in @index..@change.after.size { @change.shift(index) == 0 }
  claim end_of(@change.after, 0) == end_of(@change.before, 0)
}
