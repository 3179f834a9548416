// Why copying a batch's moves is safe.

part of proved

spec fn old_offset(revision: Revision<Int>, index: Int) -> Int {
  offset_of(revision.before, revision.old_index(index))
}

// Where a surviving item's bytes are once some of the moves have been copied.
spec fn place_in_batch(revision: Revision<Int>, moves: [Move], copied: Int, index: Int) -> Int {
  opaque

  claim if copied <= 0 { result == old_offset(revision, index) }

  has_moved = any i in 0..min(copied, moves.size) { names(moves[i], index) }
  if has_moved { offset_of(revision.after(), index) } else { old_offset(revision, index) }
}

// How much padding comes along with an item.
spec fn padding_kept(revision: Revision<Int>, index: Int) -> Int {
  after = revision.after()
  if revision.is_joined(index) { offset_of(after, index) - end_before(after, index) } else { 0 }
}

// Whether the bytes that an item takes along are at an offset, after any padding that it does.
spec fn is_kept_at(
  buffer: [u8],
  offset: Int,
  was: [u8],
  revision: Revision<Int>,
  index: Int,
) -> Bool {
  lead = padding_kept(revision, index)
  size = lead + revision.kept_size(index)
  not revision.survives(index)
    or carries(buffer, offset - lead, was, old_offset(revision, index) - lead, size)
}

// Whether an item has its new bytes if it has been written, and otherwise the ones that it had.
spec fn has_item(
  buffer: [u8],
  was: [u8],
  contents: [List<u8>],
  items: [Item<Int>],
  index: Int,
  is_new: Bool,
) -> Bool {
  if not 0 <= index < min(items.size, contents.size) { return false }
  (offset, size) = (offset_of(items, index), items[index].size)
  if is_new {
    have_same_bytes(buffer, offset, contents[index], 0, size)
  } else {
    have_same_bytes(buffer, offset, was, offset, size)
  }
}

// What an item takes along lies between its neighbors, both before the batch and after it.
proof fn survivor_has_room(revision: Revision<Int>, index: Int) {
  spec (before, after) = (revision.before, revision.after())
  spec old_index = revision.old_index(index)
  spec (lead, size) = (padding_kept(revision, index), revision.kept_size(index))

  require revision.survives(index)

  claim old_index < before.size and lead >= 0 and size >= 0
  claim end_before(after, index) <= offset_of(after, index) - lead
  claim offset_of(after, index) + size <= end_before(after, index + 1)
  claim end_before(before, old_index) <= offset_of(before, old_index) - lead
  claim offset_of(before, old_index) + size <= end_before(before, old_index + 1)
  claim if revision.is_joined(index) {
    lead == offset_of(before, old_index) - end_before(before, old_index)
  }

  revision.has_old_items()
}

proof fn batch_move_is_in_buffer(revision: Revision<Int>, move: Move) {
  spec last = move.index + move.count - 1

  require revision.has_move(move)

  claim revision.survives(last) and end_before(revision.after(), move.index) <= move.new_offset
  claim move.new_offset + move.size
    <= end_before(revision.after(), last + 1)
    <= end_of(revision.after(), 0)
  claim move.old_offset + move.size
    <= end_before(revision.before, revision.old_index(last) + 1)
    <= end_of(revision.before, 0)

  survivor_has_room(revision, last)
  ends_are_in_order(revision.after(), 0, last + 1, 0)
  ends_are_in_order(revision.before, 0, revision.old_index(last) + 1, 0)
}

proof fn batch_move_holds_item(revision: Revision<Int>, move: Move, index: Int) {
  spec offset = offset_of(revision.after(), index)
  spec last = move.index + move.count - 1

  require revision.has_move(move), names(move, index)

  claim revision.shift(index) == move.new_offset - move.old_offset
  claim move.new_offset <= offset - padding_kept(revision, index)
  claim offset + revision.kept_size(index) <= move.new_offset + move.size

  if index < last { ends_are_in_order(revision.after(), index + 1, last, 0) }
  if move.index < index {
    ends_are_in_order(revision.after(), move.index + 1, index, 0)
  }
}

// The next copy either carries an item to its new offset, or doesn't touch it.
proof fn batch_copy_carries_or_spares(
  revision: Revision<Int>,
  moves: [Move],
  copied: Int,
  index: Int,
) {
  spec move = moves[copied]
  spec was = place_in_batch(revision, moves, copied, index)
  spec now = place_in_batch(revision, moves, copied + 1, index)
  spec (lead, size) = (padding_kept(revision, index), revision.kept_size(index))

  require revision.has_moves(moves), 0 <= copied < moves.size, revision.survives(index)

  claim if names(move, index) {
    now - move.new_offset == was - move.old_offset
      and move.new_offset <= now - lead
      and now + size <= move.new_offset + move.size
  } else {
    now == was and are_apart(move.new_offset, move.size, was - lead, lead + size)
  }

  if names(move, index) {
    batch_move_holds_item(revision, move, index)
    prove every i in 0..copied { not names(moves[i], index) }
  } else {
    last = move.index + move.count - 1
    survivor_has_room(revision, index)
    batch_move_is_in_buffer(revision, move)
    if index < move.index {
      ends_are_in_order(revision.after(), index + 1, move.index, 0)
    } else {
      ends_are_in_order(revision.after(), last + 1, index, 0)
      revision.keeps_order(last, index)
      ends_are_in_order(revision.before, revision.old_index(last) + 1, revision.old_index(index), 0)
    }

    // An item that has yet to move is before this move and goes forward, or this one goes backward.
    if moves.find_where(other => names(other, index)) is some(later) and later > copied {
      batch_move_holds_item(revision, moves[later], index)
      prove if index < move.index { revision.shift(index) > 0 } else { not is_forward(move) }
    }
  }
}

proof fn every_survivor_arrives(revision: Revision<Int>, moves: [Move], index: Int) {
  require revision.has_moves(moves), revision.survives(index)

  claim place_in_batch(revision, moves, moves.size, index) == offset_of(revision.after(), index)
}

proof fn joined_padding_is_clean(
  buffer: [u8],
  was: [u8],
  revision: Revision<Int>,
  index: Int,
  filler: u8,
) {
  spec (start, offset) = (end_before(revision.after(), index), offset_of(revision.after(), index))

  require revision.is_joined(index), is_padded(was, revision.before, filler)
  require is_kept_at(buffer, offset, was, revision, index)

  claim is_filled(buffer, start, offset, filler)

  survivor_has_room(revision, index)
}
