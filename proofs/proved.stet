// Why copying an edit's moves is safe, and why there are few of them.

part of proved

// Copying a move never overwrites the bytes that a later one has yet to copy.
pub proof fn no_move_overwrites_a_later_one(change: Change<Int>, moves: [Move], i: Int, j: Int) {
  require change.has_moves(moves), 0 <= i < j < moves.size

  claim are_apart(moves[i].new_offset, moves[i].size, moves[j].old_offset, moves[j].size)

  change.moves_keep_their_order(moves, i, j)
  (low, high) = if is_forward(moves[0]) { (moves[j], moves[i]) } else { (moves[i], moves[j]) }
  end_of_range(change.after, low.index + low.count, high.index)
}

// Copying a move never overwrites the new place of an item that isn't its own, or the padding
// before it. That covers the items that stayed, and those that were already copied.
pub proof fn no_move_lands_on_another_item(change: Change<Int>, move: Move, index: Int) {
  require change.is_valid(), change.has_move(move)
  require 0 <= index < change.after.size, not is_reported(index, [move])

  claim are_apart(
    move.new_offset,
    move.size,
    end_before(change.after, index),
    end_before(change.after, index + 1) - end_before(change.after, index),
  )

  if index < move.index {
    end_of_range(change.after, index + 1, move.index)
  } else {
    end_of_range(change.after, move.index + move.count, index)
  }
}

spec fn are_apart(offset: Int, size: Int, other_offset: Int, other_size: Int) -> Bool {
  offset + size <= other_offset or other_offset + other_size <= offset
}

// Where an item's bytes are before any copy. Those before the first movable one stay put.
spec fn source_of(change: Change<Int>, index: Int) -> Int {
  offset_of(change.after, index)
    - if index < change.first_movable { 0 } else { change.shift(index) }
}

// Where they are once some of the moves have been copied.
spec fn place_of(change: Change<Int>, moves: [Move], copied: Int, index: Int) -> Int {
  opaque

  claim if copied <= 0 { result == source_of(change, index) }

  has_moved = any i in 0..min(copied, moves.size) { names(moves[i], index) }
  if has_moved { offset_of(change.after, index) } else { source_of(change, index) }
}

spec fn names(move: Move, index: Int) -> Bool { move.index <= index < move.index + move.count }

// How much padding comes along with an item.
spec fn lead_of(change: Change<Int>, index: Int) -> Int {
  is_kept = index < change.first_movable or change.keeps_padding(index)
  if is_kept {
    offset_of(change.after, index) - end_before(change.after, index)
  } else {
    0
  }
}

// Whether an item's old bytes are at an offset, after the padding that comes along with it.
spec fn is_whole_at(buffer: [u8], offset: Int, was: [u8], change: Change<Int>, index: Int) -> Bool {
  lead = lead_of(change, index)
  size = change.after.get(index)?.size else 0
  carries(buffer, offset - lead, was, source_of(change, index) - lead, lead + size)
}

// Neighbors that moved equally far share a move, so a move's first item has new padding.
proof fn move_begins_at_seam(change: Change<Int>, moves: [Move], i: Int) {
  require change.has_moves(moves), change.needs_each(moves), 0 <= i < moves.size

  claim not change.keeps_padding(moves[i].index)

  index = moves[i].index
  if moves.find_where(other => names(other, index - 1)) is some(j) {
    if is_forward(moves[0]) {
      if j < i { change.moves_keep_their_order(moves, j, i) }
    } else {
      if j > i { change.moves_keep_their_order(moves, i, j) }
      if j < i - 1 { change.moves_keep_their_order(moves, j, i - 1) }
    }
  }
}

proof fn move_holds_item(change: Change<Int>, moves: [Move], i: Int, index: Int) {
  spec move = moves[i]
  spec offset = offset_of(change.after, index)

  require change.has_moves(moves), change.needs_each(moves), 0 <= i < moves.size, names(move, index)

  claim move.new_offset <= offset - lead_of(change, index)
    and offset + change.after[index].size <= move.new_offset + move.size
  claim source_of(change, index) == offset - move.new_offset + move.old_offset

  move_begins_at_seam(change, moves, i)
  ends_are_in_order(change.after, index + 1, move.index + move.count, 0)
  if move.index < index { ends_are_in_order(change.after, move.index + 1, index, 0) }
}

proof fn move_is_in_buffer(change: Change<Int>, move: Move) {
  spec end = move.index + move.count

  require change.is_valid(), change.has_move(move)

  claim move.new_offset + move.size <= end_of(change.after, 0)
  claim move.old_offset + move.size <= end_of(change.before, 0)

  ends_are_in_order(change.after, 0, end, 0)
  ends_are_in_order(change.before, 0, change.old_index(end), 0)
}

// The next copy either carries an item to its new offset, or doesn't touch it.
proof fn copy_carries_or_spares(change: Change<Int>, moves: [Move], copied: Int, index: Int) {
  spec move = moves[copied]
  spec was = place_of(change, moves, copied, index)
  spec now = place_of(change, moves, copied + 1, index)
  spec size = change.after[index].size
  spec lead = lead_of(change, index)

  require change.has_moves(moves), change.needs_each(moves)
  require 0 <= copied < moves.size, 0 <= index < change.after.size

  claim if names(move, index) {
    now - move.new_offset == was - move.old_offset
      and move.new_offset <= now - lead
      and now + size <= move.new_offset + move.size
  } else {
    now == was and are_apart(move.new_offset, move.size, was - lead, lead + size)
  }

  if names(move, index) {
    move_holds_item(change, moves, copied, index)
    prove every i in 0..copied { not names(moves[i], index) } by {
      change.moves_keep_their_order(moves, i, copied)
    }
  } else {
    no_move_lands_on_another_item(change, move, index)
    if moves.find_where(other => names(other, index)) is some(later) and later > copied {
      move_holds_item(change, moves, later, index)
      no_move_overwrites_a_later_one(change, moves, copied, later)
    }
  }
}

proof fn every_item_arrives(change: Change<Int>, moves: [Move], index: Int) {
  require change.has_moves(moves), 0 <= index < change.after.size

  claim place_of(change, moves, moves.size, index) == offset_of(change.after, index)
}

proof fn alignments_rise(change: Change<Int>, moves: [Move], i: Int, j: Int) {
  spec a = change.power(moves[i].index)
  spec b = change.power(moves[j].index)

  require change.has_moves(moves), change.needs_each(moves), 0 <= i <= j < moves.size
  decreases j

  claim if is_forward(moves[0]) { a >= b + (j - i) } else { b >= a + (j - i) }

  if i < j { alignments_rise(change, moves, i, j - 1) }
}

// Whether each byte of a range that was in the old buffer is now at another offset.
spec fn carries(buffer: [u8], offset: Int, was: [u8], source: Int, size: Int) -> Bool {
  every k in 0..size {
    if 0 <= source + k < was.size {
      0 <= offset + k < buffer.size and buffer[offset + k] == was[source + k]
    }
  }
}

proof fn item_is_in_buffer(items: [Item<Int>], index: Int) {
  require 0 <= index < items.size

  claim 0 <= offset_of(items, index) <= end_of(items, 0) - items[index].size
}

proof fn items_are_in_buffer(items: [Item<Int>]) {
  claim every index, item in items { 0 <= offset_of(items, index) <= end_of(items, 0) - item.size }
}

// Whether the gaps have been filled, no item's byte has changed, and no filler has been lost.
spec fn is_cleared(buffer: [u8], was: [u8], gaps: [Gap], filler: u8, items: [Item<Int>]) -> Bool {
  buffer.size == was.size
    and (every gap in gaps { is_filled(buffer, gap.offset, gap.offset + gap.size, filler) })
    and (every offset in 0..was.size { buffer[offset] == filler or buffer[offset] == was[offset] })
    and every index, item in items {
      carries(buffer, offset_of(items, index), was, offset_of(items, index), item.size)
    }
}

proof fn kept_padding_is_clean(
  buffer: [u8],
  was: [u8],
  change: Change<Int>,
  index: Int,
  filler: u8,
) {
  spec (start, offset) = (end_before(change.after, index), offset_of(change.after, index))

  require change.is_valid(), 0 <= index < change.after.size, change.first_gap <= change.before.size
  require change.keeps_padding(index)
    or (index < change.first_gap
      and offset == offset_of(change.before, index)
      and start == end_before(change.before, index))
  require is_padded(was, change.before, filler), is_whole_at(buffer, offset, was, change, index)

  claim is_filled(buffer, start, offset, filler)

  if index > change.first_movable { change.end_moves_with_item(index - 1) }
  old_index = if index < change.first_gap { index } else { change.old_index(index) }
  prove is_filled(
    was,
    end_before(change.before, old_index),
    offset_of(change.before, old_index),
    filler,
  )
}
