// What it means for an edit's moves to be exact. It's all said by comparing two layouts.

part proofs/change

import ./item { Item }
import ./layout { end_before, end_of_one_more, ends_are_in_order, fits_at, lies_at, offset_of }
import ./ripple { Move }
import ./stretch { Word, aligned, shift_is_rounded, shift_passes }

// The items before and after an edit. `first` is the new index of the first item that follows the
// edited one, and every other index here is a new one too. A realigned item can move as those do,
// so the change that a caller sees has that item as its first.
pub spec data Change<T: Owned> { before: List<Item<T>>, after: List<Item<T>>, first: Int }

// The items from `first` on are the ones that were there before.
pub spec fn Change.is_valid(self) -> Bool {
  opaque

  claim if result { 0 <= @first <= @after.size and 0 <= @old_index(@first) }

  0 <= @first <= @after.size
    and 0 <= @old_index(@first)
    and identical(@after[@first..], @before[@old_index(@first)..])
}

// The items from `first` on have the sizes that they had, and only that one may have been
// realigned.
pub spec fn Change.keeps_shapes(self) -> Bool {
  opaque

  claim if result { 0 <= @first <= @after.size and 0 <= @old_index(@first) }

  0 <= @first <= @after.size and 0 <= @old_index(@first) and every index in @first..@after.size {
    @after[index].size == @before[@old_index(index)].size
      and (index == @first or @after[index].alignment == @before[@old_index(index)].alignment)
  }
}

pub spec fn Change.added(self) -> Int { @after.size - @before.size }

pub spec fn Change.old_index(self, index: Int) -> Int { index + @before.size - @after.size }

// Returns how far one of the items that follow the edit has moved.
pub spec fn Change.shift(self, index: Int) -> Int {
  offset_of(@after, index) - offset_of(@before, @old_index(index))
}

// Returns how far the end of the items before an index has moved.
pub spec fn Change.drift(self, index: Int) -> Int {
  end_before(@after, index) - end_before(@before, @old_index(index))
}

// Whether the first `count` items are the ones that were there before.
pub spec fn Change.keeps_first(self, count: Int) -> Bool {
  0 <= count <= min(@before.size, @after.size) and identical(@after[..count], @before[..count])
}

// Whether the first `count` items stay where they were.
pub spec fn Change.leaves_first(self, count: Int) -> Bool {
  every index in 0..count { offset_of(@after, index) == offset_of(@before, index) }
}

// Whether an item had the same neighbor before it, and the same padding between them.
pub spec fn Change.keeps_padding(self, index: Int) -> Bool {
  index > @first and @shift(index - 1) == @shift(index)
}

// Whether the moves are all true, leave out no item that moved, and come in copying order.
pub spec fn Change.has_moves(self, moves: [Move]) -> Bool {
  @keeps_shapes()
    and (every move in moves { @has_move(move) })
    and (every index in @first..@after.size { @shift(index) == 0 or is_reported(index, moves) })
    and are_in_copying_order(moves)
}

// Every item that the move names did move, and by just the distance that it says.
pub spec fn Change.has_move(self, move: Move) -> Bool {
  opaque

  claim if result {
    @first <= move.index < move.index + move.count <= @after.size
  }

  end = move.index + move.count
  @first <= move.index < end <= @after.size
    and move.new_offset != move.old_offset
    and move.new_offset == offset_of(@after, move.index)
    and move.new_offset + move.size == end_before(@after, end)
    and every index in move.index..end { @shift(index) == move.new_offset - move.old_offset }
}

// Whether neighbors that moved equally far share one move. Each further move from the edit also
// begins at a stricter item, which is what limits their number.
pub spec fn Change.needs_each(self, moves: [Move]) -> Bool {
  every i in 1..moves.size {
    if is_forward(moves[0]) {
      @divides(moves[i], moves[i - 1])
    } else {
      @divides(moves[i - 1], moves[i])
    }
  }
}

pub spec fn Change.divides(self, earlier: Move, later: Move) -> Bool {
  earlier.new_offset - earlier.old_offset != later.new_offset - later.old_offset
    and earlier.index < later.index < @after.size
    and @alignment(earlier.index) < @alignment(later.index)
}

// Returns an item's alignment, or the looser of its two if the edit has changed it.
pub spec fn Change.alignment(self, index: Int) -> Int {
  if not (0 <= index < @after.size and 0 <= @old_index(index)) { return 0 }
  min(@after[index].alignment, @before[@old_index(index)].alignment)
}

pub spec fn is_reported(index: Int, moves: [Move]) -> Bool {
  any move in moves { move.index <= index < move.index + move.count }
}

// Whether the item before an index is the last of a move.
pub spec fn follows_move(index: Int, moves: [Move]) -> Bool {
  any move in moves { move.index + move.count == index }
}

// Whether an item is in the same move as the one before it.
pub spec fn is_inside_move(index: Int, moves: [Move]) -> Bool {
  any move in moves { move.index < index < move.index + move.count }
}

// The moves all go one way, and each is for the items just behind those of the one before.
pub spec fn are_in_copying_order(moves: [Move]) -> Bool {
  every i in 1..moves.size {
    is_forward(moves[i]) == is_forward(moves[0])
      and if is_forward(moves[0]) {
        adjoin(moves[i], moves[i - 1])
      } else {
        adjoin(moves[i - 1], moves[i])
      }
  }
}

pub spec fn is_forward(move: Move) -> Bool { move.new_offset > move.old_offset }

pub spec fn adjoin(earlier: Move, later: Move) -> Bool {
  earlier.index + earlier.count == later.index
}
