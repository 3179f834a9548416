// What it means for an edit's moves to be exact. It's all said by comparing two layouts.

part proofs/change

import ./item { Item }
import ./layout {
  end_before, ends_are_in_order, fits_at, lies_at, offset_of, with_inserted, with_realigned,
  with_resized,
}
import ./ripple { Move }
import ./stretch { Alignment, Bytes, Word, aligned, shift_is_rounded, shift_passes }

// The items before and after one edit. Every index here is from after it.
pub spec data Change<T: Owned> {
  before: List<Item<T>>,
  after: List<Item<T>>,

  // The first item whose padding may have to be cleared. Those before it stay where they were.
  first_gap: Int,

  // The first item that's in the moves if its offset changes.
  first_movable: Int,

  // The items from this one on are just the ones that were there before.
  first_untouched: Int,
}

pub spec fn Change.of_insert(before: [Item<T>], index: Size, item: Item<T>) -> Change<T> {
  after = with_inserted(before, index, item)
  Change { before, after, first_gap: index, first_movable: index + 1, first_untouched: index + 1 }
}

// A resized item stays where it is.
pub spec fn Change.of_resize(before: [Item<T>], index: Size, size: Bytes) -> Change<T> {
  (after, next) = (with_resized(before, index, size), index + 1)
  Change { before, after, first_gap: next, first_movable: next, first_untouched: next }
}

// This is the only edit that can move its own item.
pub spec fn Change.of_realign(before: [Item<T>], index: Size, alignment: Alignment) -> Change<T> {
  after = with_realigned(before, index, alignment)
  Change { before, after, first_gap: index, first_movable: index, first_untouched: index + 1 }
}

pub spec fn Change.of_remove(before: [Item<T>], index: Size) -> Change<T> {
  after = if index < before.size { before.without(index) } else { before }
  Change { before, after, first_gap: index, first_movable: index, first_untouched: index }
}

// Whether the indexes are in order, the untouched items are as they were, and a realigned item has
// its old size. That's so for each of the four edits above, if its index is in range.
pub spec fn Change.is_valid(self) -> Bool {
  opaque

  claim if result { @has_ordered_indexes() }

  @has_ordered_indexes()
    and identical(@after[@first_untouched..], @before[@old_index(@first_untouched)..])
    and (not @is_realignment()
      or @after[@first_movable].size == @before[@old_index(@first_movable)].size)
}

spec fn Change.has_ordered_indexes(self) -> Bool {
  0 <= @first_gap <= @first_movable <= @first_untouched <= @after.size
    and @first_untouched <= @first_movable + 1
    and 0 <= @old_index(@first_movable)
}

pub spec fn Change.is_realignment(self) -> Bool { @first_movable < @first_untouched }

pub spec fn Change.added(self) -> Int { @after.size - @before.size }

pub spec fn Change.old_index(self, index: Int) -> Int { index + @before.size - @after.size }

// Returns how far one of the movable items has moved.
pub spec fn Change.shift(self, index: Int) -> Int {
  offset_of(@after, index) - offset_of(@before, @old_index(index))
}

// Returns how far the end of the items before an index has moved.
pub spec fn Change.drift(self, index: Int) -> Int {
  end_before(@after, index) - end_before(@before, @old_index(index))
}

// Whether the first `count` items are the ones that were there before.
pub spec fn Change.keeps_first(self, count: Int) -> Bool {
  0 <= count <= min(@before.size, @after.size) and identical(@after[..count], @before[..count])
}

// Whether the items before the first gap stay where they were.
pub spec fn Change.leaves_earlier_items(self) -> Bool {
  every index in 0..@first_gap { offset_of(@after, index) == offset_of(@before, index) }
}

// Whether an item had the same neighbor before it, and the same padding between them.
pub spec fn Change.keeps_padding(self, index: Int) -> Bool {
  index > @first_movable and @shift(index - 1) == @shift(index)
}

// This is all that an edit claims of its moves.
pub spec fn Change.has_exact_moves(self, moves: [Move]) -> Bool {
  @has_moves(moves) and @needs_each(moves) and @leaves_earlier_items()
}

// Whether the moves are all true, leave out no item that moved, and come in copying order.
pub spec fn Change.has_moves(self, moves: [Move]) -> Bool {
  @is_valid()
    and (every move in moves { @has_move(move) })
    and (every index in @first_movable..@after.size {
      @shift(index) == 0 or is_reported(index, moves)
    })
    and are_in_copying_order(moves)
}

// Every item that the move names did move, and by just the distance that it says.
pub spec fn Change.has_move(self, move: Move) -> Bool {
  opaque

  claim if result {
    @first_movable <= move.index < move.index + move.count <= @after.size
  }

  end = move.index + move.count
  @first_movable <= move.index < end <= @after.size
    and move.new_offset != move.old_offset
    and move.new_offset == offset_of(@after, move.index)
    and move.new_offset + move.size == end_before(@after, end)
    and every index in move.index..end { @shift(index) == move.new_offset - move.old_offset }
}

// Whether neighbors that moved equally far share one move. Each further move from the edit also
// begins at a stricter item, which is what limits their number.
pub spec fn Change.needs_each(self, moves: [Move]) -> Bool {
  every i in 1..moves.size {
    if is_forward(moves[0]) {
      @divides(moves[i], moves[i - 1])
    } else {
      @divides(moves[i - 1], moves[i])
    }
  }
}

pub spec fn Change.divides(self, earlier: Move, later: Move) -> Bool {
  earlier.new_offset - earlier.old_offset != later.new_offset - later.old_offset
    and earlier.index < later.index < @after.size
    and @alignment(earlier.index) < @alignment(later.index)
}

// Returns an item's alignment, or the looser of its two if the edit has changed it.
pub spec fn Change.alignment(self, index: Int) -> Int {
  if not (0 <= index < @after.size and 0 <= @old_index(index)) { return 0 }
  min(@after[index].alignment, @before[@old_index(index)].alignment)
}

pub spec fn is_reported(index: Int, moves: [Move]) -> Bool {
  any move in moves { move.index <= index < move.index + move.count }
}

// Whether the item before an index is the last of a move.
pub spec fn follows_move(index: Int, moves: [Move]) -> Bool {
  any move in moves { move.index + move.count == index }
}

// Whether an item is in the same move as the one before it.
pub spec fn is_inside_move(index: Int, moves: [Move]) -> Bool {
  any move in moves { move.index < index < move.index + move.count }
}

// The moves all go one way, and each is for the items just behind those of the one before.
pub spec fn are_in_copying_order(moves: [Move]) -> Bool {
  every i in 1..moves.size {
    is_forward(moves[i]) == is_forward(moves[0])
      and if is_forward(moves[0]) {
        adjoin(moves[i], moves[i - 1])
      } else {
        adjoin(moves[i - 1], moves[i])
      }
  }
}

pub spec fn is_forward(move: Move) -> Bool { move.new_offset > move.old_offset }

pub spec fn adjoin(earlier: Move, later: Move) -> Bool {
  earlier.index + earlier.count == later.index
}
