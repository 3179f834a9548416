// Gaps, and how to find those that an edit can leave old bytes in.
//
// Padding between two items that stayed is never written to, and padding within a move is copied
// with it. That leaves the padding beside the edit, and the padding after each move. A move begins
// at the edit or where another ends, so the padding before it is one of those.

part proofs/gaps

import ./change { Change, follows_move, is_inside_move }
import ./directory { Directory }
import ./item { Item, Placement }
import ./layout { end_before, items_are_in_order, offset_of }
import ./ripple { Move }
import ./stretch { Bytes }
import ./tree { Tree }

// All the padding between two neighbors. `next_index` is the index of the item after it.
pub data Gap { offset: Bytes, size: Bytes, next_index: Size }

// What a buffer needs after an edit. Copy the moves in the order given, and then fill the gaps.
// Those come in order of offset, and include all the padding that could hold anything but filler.
pub data Patch { moves: List<Move>, gaps: List<Gap> }

// The padding that an edit borders on, by the index of the edit.
pub type Border = before(Size) | after(Size) | around(Size)

// Adds the gaps to the moves of an edit that the tree has just had.
internal fn Patch.of<T: Owned>(
  tree: Tree<T>,
  border: Border,
  take moves: List<Move>,
  change: ProofOnly<Change<T>>,
) -> Patch {
  proved require tree.is_valid()
    and identical(change.after, tree.items())
    and change.has_moves(moves)
  proved require border.is_of(change)

  claim result.moves == old moves and result.has_gaps_for(change)
  claim Directory.start_of.calls.size <= tree.height * (result.moves.size + 2)

  var gaps = List<Gap>()
  if border is :before(index) | :around(index) { add_gap(edit gaps, tree, index) }
  if border is :after(index) | :around(index) { add_gap(edit gaps, tree, index + 1) }

  // Moves toward the end come last first.
  is_reversed = moves.size > 0 and moves[0].new_offset > moves[0].old_offset
  for i in 0..moves.size {
    invariant are_gaps_up_to(gaps, change, moves, change.seam(moves, i))

    move = moves[if is_reversed { moves.size - 1 - i } else { i }]
    proof change.next_seam(moves, i)
    add_gap(edit gaps, tree, move.index + move.count)
  }

  proof change.last_seam(moves)
  proof gaps_are_in_order(gaps, change.after)
  Patch { moves, gaps }
}

// Adds the padding before an index, if there's any.
fn add_gap<T: Owned>(edit gaps: List<Gap>, tree: Tree<T>, index: Size) {
  proved require tree.is_valid()

  claim if index < tree.count and end_before(tree.items(), index) < offset_of(tree.items(), index) {
    gaps.last() is some(gap)
      and gaps == old gaps + [gap]
      and gap.next_index == index
      and gap.is_whole(tree.items())
  } else {
    gaps == old gaps
  }

  claim Directory.start_of.calls.size <= tree.height

  if index >= tree.count { return }
  next = tree.placement(index)
  if next.padding > 0 { gaps.push(gap_before(next)) }
}

internal inline fn gap_before(next: Placement) -> Gap {
  Gap { offset: next.offset - next.padding, size: next.padding, next_index: next.index }
}

spec fn Border.is_of<T: Owned>(self, change: Change<T>) -> Bool {
  match self {
    :before(index) => change.first_gap == index and change.first_movable == index
    :after(index) => change.first_gap == index + 1 and change.first_movable == index + 1
    :around(index) => change.first_gap == index and change.first_movable == index + 1
  }
}

// This is all that an edit claims of its patch.
internal spec fn Patch.is_of<T: Owned>(self, change: Change<T>) -> Bool {
  change.has_exact_moves(@moves) and @has_gaps_for(change)
}

// Whether the gaps are the ones to clear after a change.
internal spec fn Patch.has_gaps_for<T: Owned>(self, change: Change<T>) -> Bool {
  (every gap in @gaps {
    gap.is_whole(change.after) and gap.may_be_listed(change, @moves)
  })
    and (every index in change.first_gap..change.after.size {
      change.keeps_padding(index) or is_covered(change.after, index, @gaps)
    })
    and (every i in 1..@gaps.size { @gaps[i - 1].offset + @gaps[i - 1].size <= @gaps[i].offset })
    and @gaps.size <= @moves.size + 2
}

// Whether the gap is all the padding before one of the items, and isn't empty.
internal spec fn Gap.is_whole<T: Owned>(self, items: [Item<T>]) -> Bool {
  @next_index < items.size
    and @size > 0
    and @offset == end_before(items, @next_index)
    and @offset + @size == offset_of(items, @next_index)
}

// Whether the gap borders on the edit or on a move, and isn't inside a move.
internal spec fn Gap.may_be_listed<T: Owned>(self, change: Change<T>, moves: [Move]) -> Bool {
  (change.first_gap <= @next_index <= change.first_movable or follows_move(@next_index, moves))
    and not is_inside_move(@next_index, moves)
}

// Whether the padding before an index is listed, if there's any.
internal spec fn is_covered<T: Owned>(items: [Item<T>], index: Int, gaps: [Gap]) -> Bool {
  end_before(items, index) == offset_of(items, index) or any gap in gaps { gap.next_index == index }
}
