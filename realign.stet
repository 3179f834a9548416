// Changes an item's alignment, and finds the moves.
//
// The tree only reports the items after an edit, since no other edit moves its own item. They only
// move if this one does, and then the same way, beginning with its neighbor.

part of aligned

fn Sequence.realign(edit self, index: Size, alignment: Alignment) -> List<Move> fails TooLarge {
  spec after = with_realigned((old self).items(), index, alignment)
  spec change = Change { before: (old self).items(), after, first: index }

  proved require index < @count()

  claim if succeeds { identical(@items(), after) } else { identical(self, old self) }
  claim fails == (end_of(after, 0) > Int.max_value())
  claim if succeeds { change.has_moves(result) and change.leaves_first(index) }
  claim if succeeds { change.needs_each(result) }
  claim Branch.slot_of.calls.size < 3 * (old self).levels()
  claim if succeeds {
    Directory.start_of.calls.size <= (old self).levels() * (result.size + 3)
  }

  proof end_after_realign(@items(), index, alignment)
  was = @placement(index)
  (start, power) = (was.offset - was.padding, power_of(alignment))
  if not @has_ample_room(0, alignment) {
    @check_room(index + 1, Stretch { size: was.size, power }.checked_end_from(start))
  }

  new_offset = align(start, power)
  own = Move { index, count: 1, old_offset: was.offset, new_offset, size: was.size }
  with_own_move<T>(own, @tree.realign(index, alignment), proof_only(change))
}

// `own` is for just the item, which may have stayed. `moves` has those of the items after it.
fn with_own_move<T: Owned>(
  own: Move,
  take moves: List<Move>,
  change: ProofOnly<Change<T>>,
) -> List<Move> {
  proved require is_own_move(own, change)
  proved require rest_of(change).has_moves(moves) and rest_of(change).needs_each(moves)

  claim change.has_moves(result) and change.needs_each(result) and result.size >= old moves.size

  proof if own.new_offset == own.old_offset { nothing_moves(own, change, moves) }
  spec later = moves
  shift = own.new_offset - own.old_offset
  if shift == 0 { return moves }

  // Moves toward the end come last first.
  var all = moves
  nearest = if shift > 0 { all.size - 1 } else { 0 }
  if all.get(nearest) is some(next) and next.new_offset - next.old_offset == shift {
    proof {
      own_shift(own, change)
      unfold rest_of(change).has_move(next)
      ends_are_in_order(change.after, own.index + 1, next.index + next.count, 0)
    }

    size = next.new_offset + next.size - own.new_offset
    all[nearest] = Move { ..own, count: next.count + 1, size }
    proof own_move_is_shared(own, change, later, all[nearest])
  } else {
    all.insert(if shift > 0 { all.size } else { 0 }, own)
    proof own_move_is_apart(own, change, later, all)
  }

  all
}
