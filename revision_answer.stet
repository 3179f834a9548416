// What it means for a batch's moves, gaps and items to write to be exact.

part of revision

// Returns how far a surviving item has moved.
pub spec fn Revision.shift(self, index: Int) -> Int {
  offset_of(@after(), index) - offset_of(@before, @old_index(index))
}

pub spec fn Revision.has_moved(self, index: Int) -> Bool { @survives(index) and @shift(index) != 0 }

pub spec fn Revision.old_size(self, index: Int) -> Int {
  @before.get(@old_index(index))?.size else 0
}

pub spec fn Revision.new_size(self, index: Int) -> Int { @after().get(index)?.size else 0 }

// How many of its bytes an item takes along.
pub spec fn Revision.kept_size(self, index: Int) -> Int { min(@old_size(index), @new_size(index)) }

// Whether an item moved just as far as the one before it, which has the size that it had, and no
// item was inserted or removed between them.
pub spec fn Revision.is_joined(self, index: Int) -> Bool {
  opaque
  @survives(index - 1)
    and @old_index(index) == @old_index(index - 1) + 1
    and @new_size(index - 1) == @old_size(index - 1)
    and @shift(index - 1) == @shift(index)
}

// Every item that the move names did move, by just the distance that it says, and all but the first
// are joined to the one before. The first isn't, so neighbors that can share a move do.
pub spec fn Revision.has_move(self, move: Move) -> Bool {
  opaque

  claim if result { 0 < move.count <= @after().size - move.index }

  last = move.index + move.count - 1
  move.index <= last < @after().size
    and move.new_offset != move.old_offset
    and move.new_offset == offset_of(@after(), move.index)
    and move.new_offset + move.size == offset_of(@after(), last) + @kept_size(last)
    and every index in move.index..last + 1 {
      @survives(index)
        and @shift(index) == move.new_offset - move.old_offset
        and @is_joined(index) == (index > move.index)
    }
}

// Whether the moves are all true, name each item that moved once, and come in copying order.
pub spec fn Revision.has_moves(self, moves: [Move]) -> Bool {
  (every move in moves { @has_move(move) })
    and (every index in 0..@after().size { not @has_moved(index) or is_reported(index, moves) })
    and every j in 0..moves.size {
      every i in 0..j { is_copied_before(moves[i], moves[j]) }
    }
}

// How many moves begin among the first `count` items. A refused batch has them too.
pub spec fn Revision.moves_before(self, count: Int) -> Int {
  opaque

  claim result >= 0 and (count > 0 or result == 0)

  if count <= 0 { return 0 }
  @moves_before(count - 1) + Int(@has_moved(count - 1) and not @is_joined(count - 1))
}

pub spec fn Revision.move_count(self) -> Int { @moves_before(@after().size) }

// How many runs of items a batch's plan may look up: one for each move, and two more for each range
// of untouched items.
pub spec fn Revision.most_runs(self) -> Int { @move_count() + 2 * (@edits.size + 1) }

// Moves toward the start come first, by rising index, and then the others, by falling index.
pub spec fn is_copied_before(a: Move, b: Move) -> Bool {
  if is_forward(a) {
    is_forward(b) and b.index + b.count <= a.index
  } else {
    is_forward(b) or a.index + a.count <= b.index
  }
}

// Whether these are, in order, the gaps before those of the first `count` items that aren't joined
// to the item before. All other padding is copied with a move or is never touched.
pub spec fn Revision.has_gaps(self, gaps: [Gap], count: Int) -> Bool {
  opaque
  (every gap in gaps {
    gap.is_whole(@after()) and gap.next_index < count and not @is_joined(gap.next_index)
  })
    and (every index in 0..count { @is_joined(index) or is_covered(@after(), index, gaps) })
    and every i in 1..gaps.size { gaps[i - 1].next_index < gaps[i].next_index }
}

// Whether these are, in order, the placements of the items to write among the first `count`.
pub spec fn Revision.has_writes(self, writes: [Placement], count: Int) -> Bool {
  opaque
  (every at in writes {
    is_placed(at, @after(), 0, 0) and at.index < count and @is_written(at.index)
  })
    and (every index in 0..count {
      not @is_written(index) or any at in writes { at.index == index }
    })
    and every i in 1..writes.size { writes[i - 1].index < writes[i].index }
}
