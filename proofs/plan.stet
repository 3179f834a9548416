// What a plan knows as it goes.

part of plan

// Whether the plan is right for the items so far, and `next` is the old index that it has reached.
spec fn Plan.is_at<T: Owned>(self, next: Int, revision: Revision<T>) -> Bool {
  @count <= revision.after().size
    and @end == end_before(revision.after(), @count)
    and revision.old_index(@count - 1) < next
    and is_open_shift(@shift, revision, @count, next)
    and @has_lists(@count, revision)
    and revision.has_writes(@writes, @count)
}

// Whether the next item has a size and an alignment.
spec fn Plan.awaits<T: Owned>(self, size: Int, alignment: Int, revision: Revision<T>) -> Bool {
  @count < revision.after().size
    and @end == end_before(revision.after(), @count)
    and revision.after()[@count].size == size
    and revision.after()[@count].alignment == alignment
}

spec fn Plan.has_lists<T: Owned>(self, count: Int, revision: Revision<T>) -> Bool {
  are_moves_up_to(@backward, false, count, revision)
    and are_moves_up_to(@forward, true, count, revision)
    and revision.has_gaps(@gaps, count)
    and @backward.size + @forward.size == revision.moves_before(count)
}

internal spec fn Plan.is_complete<T: Owned>(self, revision: Revision<T>) -> Bool {
  @end == end_of(revision.after(), 0)
    and revision.after().size <= max_count
    and @has_lists(revision.after().size, revision)
    and revision.has_writes(@writes, revision.after().size)
}

// Whether the old item `next` would be joined to the one before `count` just if it had this shift.
spec fn is_open_shift<T: Owned>(shift: Int?, revision: Revision<T>, count: Int, next: Int) -> Bool {
  last = count - 1
  is_open = revision.survives(last)
    and revision.old_index(last) == next - 1
    and revision.new_size(last) == revision.old_size(last)
  if shift is some(distance) { is_open and distance == revision.shift(last) } else { not is_open }
}

// Whether these are, by rising index, the moves that go one way among the first `count` items.
spec fn are_moves_up_to<T: Owned>(
  moves: [Move],
  forward: Bool,
  count: Int,
  revision: Revision<T>,
) -> Bool {
  opaque
  (every move in moves {
    revision.has_move(move) and is_forward(move) == forward and move.index + move.count <= count
  })
    and (every index in 0..count {
      not goes(revision, index, forward) or is_reported(index, moves)
    })
    and every j in 0..moves.size {
      every i in 0..j { moves[i].index + moves[i].count <= moves[j].index }
    }
}

spec fn goes<T: Owned>(revision: Revision<T>, index: Int, forward: Bool) -> Bool {
  revision.has_moved(index) and (revision.shift(index) > 0) == forward
}

// Whether `count` surviving items all moved by `shift`, and each but the first is joined to the one
// before. They take `size` bytes along.
spec fn is_run<T: Owned>(
  revision: Revision<T>,
  first: Int,
  count: Int,
  shift: Int,
  size: Int,
) -> Bool {
  last = first + count - 1
  0 <= first <= last < revision.after().size
    and offset_of(revision.after(), first) + size
      == offset_of(revision.after(), last) + revision.kept_size(last)
    and every index in first..last + 1 {
      revision.survives(index)
        and revision.shift(index) == shift
        and (index == first or revision.is_joined(index))
    }
}

// A shift that's a multiple of every later alignment reaches each untouched item unchanged.
proof fn shift_carries<T: Owned>(
  revision: Revision<T>,
  from: Int,
  to: Int,
  new_from: Int,
  new_to: Int,
  count: Int,
  shift: Word,
) {
  spec (last, old_last) = (new_from + count - 1, from + count - 1)

  require revision.keeps(from, to, new_from, new_to), 0 < count <= to - from
  require shift == offset_of(revision.after(), new_from) - offset_of(revision.before, from)
  require every index in from + 1..from + count {
    revision.before[index].power() <= shift.trailing_zeros()
  }

  decreases count

  claim revision.is_untouched(last, old_last)
  claim end_before(revision.after(), last + 1) == end_before(revision.before, old_last + 1) + shift
  claim is_run(
    revision,
    new_from,
    count,
    shift,
    end_before(revision.before, old_last + 1) - offset_of(revision.before, from),
  )
  claim every index in new_from..last + 1 { not revision.is_written(index) }

  if count > 1 {
    shift_carries(revision, from, to, new_from, new_to, count - 1, shift)
    shift_passes(end_before(revision.before, old_last), shift, revision.before[old_last].power())
  }
}

proof fn moves_pass<T: Owned>(
  moves: [Move],
  forward: Bool,
  from: Int,
  to: Int,
  revision: Revision<T>,
) {
  require are_moves_up_to(moves, forward, from, revision), from <= to
  require every index in from..to { not goes(revision, index, forward) }

  claim are_moves_up_to(moves, forward, to, revision)
}

// Only the last move can name the latest item.
proof fn last_move_is_open<T: Owned>(
  moves: [Move],
  forward: Bool,
  count: Int,
  revision: Revision<T>,
) {
  require are_moves_up_to(moves, forward, count, revision), goes(revision, count - 1, forward)

  claim moves.last() is some(last)
    and last.index + last.count == count
    and revision.has_move(last)
    and last.new_offset - last.old_offset == revision.shift(count - 1)
}

proof fn one_more_move<T: Owned>(moves: [Move], move: Move, revision: Revision<T>) {
  spec end = move.index + move.count

  require are_moves_up_to(moves, is_forward(move), move.index, revision), revision.has_move(move)

  claim are_moves_up_to(moves + [move], is_forward(move), end, revision)
}

// Without its last move, a list is right for the items before that one.
proof fn one_less_move<T: Owned>(moves: [Move], forward: Bool, count: Int, revision: Revision<T>) {
  spec last = moves.size - 1

  require are_moves_up_to(moves, forward, count, revision), moves.size > 0

  claim are_moves_up_to(moves[..last], forward, moves[last].index, revision)
}

proof fn writes_pass<T: Owned>(writes: [Placement], from: Int, to: Int, revision: Revision<T>) {
  require revision.has_writes(writes, from), from <= to
  require every index in from..to { not revision.is_written(index) }

  claim revision.has_writes(writes, to)
}

proof fn one_more_write<T: Owned>(writes: [Placement], at: Placement, revision: Revision<T>) {
  require revision.has_writes(writes, at.index), revision.is_written(at.index)
  require is_placed(at, revision.after(), 0, 0)

  claim revision.has_writes(writes + [at], at.index + 1)
}

proof fn gaps_pass<T: Owned>(gaps: [Gap], from: Int, to: Int, revision: Revision<T>) {
  require revision.has_gaps(gaps, from), from <= to
  require every index in from..to { revision.is_joined(index) }

  claim revision.has_gaps(gaps, to)
}

proof fn moves_are_complete<T: Owned>(backward: [Move], forward: [Move], revision: Revision<T>) {
  spec moves = backward + forward.reversed()

  require are_moves_up_to(backward, false, revision.after().size, revision)
  require are_moves_up_to(forward, true, revision.after().size, revision)

  claim revision.has_moves(moves)
}
