// Finds the padding that an edit can leave old bytes in.
//
// Padding between two items that stayed is never written to, and padding within a move is copied
// with it. That leaves the padding beside the edit, and the padding after each move. A move begins
// at the edit or where another ends, so the padding before it is one of those.

part of aligned

// The padding that an edit borders on, by the index of the edit.
type Border = before(Size) | after(Size) | around(Size)

// Adds the gaps to an edit's moves.
fn Sequence.patch(
  self,
  border: Border,
  take moves: List<Move>,
  change: ProofOnly<Change<T>>,
) -> Patch {
  proved require identical(change.after, @items()) and change.has_moves(moves)
  proved require border.is_of(change)

  claim result.moves == old moves and result.has_gaps_for(change)
  claim Directory.start_of.calls.size <= @levels() * (result.moves.size + 2)

  var gaps = List<Gap>()
  if border is :before(index) | :around(index) { @add_gap(edit gaps, index) }
  if border is :after(index) | :around(index) { @add_gap(edit gaps, index + 1) }

  // Moves toward the end come last first.
  is_reversed = moves.size > 0 and moves[0].new_offset > moves[0].old_offset
  for i in 0..moves.size {
    invariant are_gaps_up_to(gaps, change, moves, change.seam(moves, i))

    move = moves[if is_reversed { moves.size - 1 - i } else { i }]
    proof change.next_seam(moves, i)
    @add_gap(edit gaps, move.index + move.count)
  }

  proof change.last_seam(moves)
  proof gaps_are_in_order(gaps, change.after)
  Patch { moves, gaps }
}

// Adds the padding before an index, if there's any.
fn Sequence.add_gap(self, edit gaps: List<Gap>, index: Size) {
  claim if index < @count() and end_before(@items(), index) < offset_of(@items(), index) {
    gaps.last() is some(gap)
      and gaps == old gaps + [gap]
      and gap.next_index == index
      and gap.is_whole(@items())
  } else {
    gaps == old gaps
  }

  claim Directory.start_of.calls.size <= @levels()

  if index >= @count() { return }
  next = @tree.placement(index)
  if next.padding > 0 { gaps.push(gap_before(next)) }
}

spec fn Border.is_of<T: Owned>(self, change: Change<T>) -> Bool {
  match self {
    :before(index) => change.first_gap == index and change.first_movable == index
    :after(index) => change.first_gap == index + 1 and change.first_movable == index + 1
    :around(index) => change.first_gap == index and change.first_movable == index + 1
  }
}

// Whether the gaps are the ones to clear after a change.
internal spec fn Patch.has_gaps_for<T: Owned>(self, change: Change<T>) -> Bool {
  (every gap in @gaps {
    gap.is_whole(change.after) and gap.may_be_listed(change, @moves)
  })
    and (every index in change.first_gap..change.after.size {
      change.keeps_padding(index) or is_covered(change.after, index, @gaps)
    })
    and (every i in 1..@gaps.size { @gaps[i - 1].offset + @gaps[i - 1].size <= @gaps[i].offset })
    and @gaps.size <= @moves.size + 2
}

// Whether the gap is all the padding before one of the items, and isn't empty.
internal spec fn Gap.is_whole<T: Owned>(self, items: [Item<T>]) -> Bool {
  @next_index < items.size
    and @size > 0
    and @offset == end_before(items, @next_index)
    and @offset + @size == offset_of(items, @next_index)
}

// Whether the gap borders on the edit or on a move, and isn't inside a move.
internal spec fn Gap.may_be_listed<T: Owned>(self, change: Change<T>, moves: [Move]) -> Bool {
  (change.first_gap <= @next_index <= change.first_movable or follows_move(@next_index, moves))
    and not is_inside_move(@next_index, moves)
}

// Whether the padding before an index is listed, if there's any.
internal spec fn is_covered<T: Owned>(items: [Item<T>], index: Int, gaps: [Gap]) -> Bool {
  end_before(items, index) == offset_of(items, index) or any gap in gaps { gap.next_index == index }
}
