// Adds an item to the moves that a change of its alignment causes.
//
// The tree only reports the items after an edit, since no other edit moves its own item. They only
// move if this one does, and then the same way, beginning with its neighbor.

part of aligned

// `own` is for just the item, which may have stayed. `moves` has those of the items after it.
fn with_own_move(own: Move, take moves: List<Move>) -> List<Move> {
  shift = own.new_offset - own.old_offset
  if shift == 0 { return moves }

  // Moves toward the end come last first.
  var all = moves
  nearest = if shift > 0 { all.size - 1 } else { 0 }
  if all.get(nearest) is some(next) and next.new_offset - next.old_offset == shift {
    size = next.new_offset + next.size - own.new_offset
    all[nearest] = Move { ..own, count: next.count + 1, size }
  } else {
    all.insert(if shift > 0 { all.size } else { 0 }, own)
  }

  all
}
