// This file is only here for its proofs. They're about harm that a caller must never come to by
// following an edit's moves. They hold for any moves that satisfy `has_moves`, which every edit
// claims, though for now those claims are only tested.

import ./change { Change, is_forward, is_reported }
import ./layout { end_before, end_of_range, offset_of }
import ./ripple { Move }

// Copying a move never overwrites the bytes that a later one has yet to copy.
pub proof fn no_move_overwrites_a_later_one(change: Change<Int>, moves: [Move], i: Int, j: Int) {
  require change.has_moves(moves), 0 <= i < j < moves.size

  claim are_apart(moves[i].new_offset, moves[i].size, moves[j].old_offset, moves[j].size)

  moves_keep_their_order(change, moves, i, j)
  (low, high) = if is_forward(moves[0]) { (moves[j], moves[i]) } else { (moves[i], moves[j]) }
  end_of_range(change.after, low.index + low.count, high.index)
}

// Copying a move never overwrites the new place of an item that isn't its own. That covers the
// items that stayed, and those that were already copied.
pub proof fn no_move_lands_on_another_item(change: Change<Int>, move: Move, index: Int) {
  require change.is_valid(), change.has_move(move)
  require 0 <= index < change.after.size, not is_reported(index, [move])

  claim are_apart(
    move.new_offset,
    move.size,
    offset_of(change.after, index),
    change.after[index].size,
  )

  if index < move.index {
    end_of_range(change.after, index + 1, move.index)
  } else {
    end_of_range(change.after, move.index + move.count, index)
  }
}

proof fn moves_keep_their_order(change: Change<Int>, moves: [Move], i: Int, j: Int) {
  require change.has_moves(moves), 0 <= i < j < moves.size
  decreases j

  claim if is_forward(moves[0]) {
    moves[j].index + moves[j].count <= moves[i].index
  } else {
    moves[i].index + moves[i].count <= moves[j].index
  }

  if i < j - 1 { moves_keep_their_order(change, moves, i, j - 1) }
}

spec fn are_apart(offset: Int, size: Int, other_offset: Int, other_size: Int) -> Bool {
  offset + size <= other_offset or other_offset + other_size <= offset
}
