// Works out a batch's final layout, and what a buffer needs to reach it, without changing the tree.
//
// The items between two steps keep their sizes, so a shift travels through them as it does after
// one edit. It's only rounded at an item whose alignment doesn't divide it, and the tree finds the
// next of those without visiting the rest.

part proofs/plan

import ./batch { Step, are_steps_of, new_cursor, old_cursor, step_is_next }
import ./change { is_forward, is_reported }
import ./gaps { Gap, Patch, gap_before }
import ./item { Placement, TooLarge, checked_count, max_count, place }
import ./layout {
  end_before, end_of, end_of_one_more, ends_are_in_order, fits, is_placed, offset_of,
}
import ./revision { Revision }
import ./ripple { Move }
import ./stretch { Alignment, Bytes, Stretch, Word, power_of, shift_is_rounded, shift_passes }
import ./summary { shape_is_exact }
import ./tree { Tree }

pub type Plan {
  // How many items have been laid out so far, and where they end.
  count: Size = 0,
  pub readonly end: Bytes = 0,

  // How far the latest item moved. It's none if the next can't share a move with it.
  shift: Int? = none,

  // The moves toward the start and toward the end, each by rising index.
  backward: List<Move> = [],
  forward: List<Move> = [],

  // Padding is either copied with the items on both sides of it, or stays between them, or is here.
  gaps: List<Gap> = [],

  writes: List<Placement> = [],
}

internal fn Plan.of<T: Owned>(
  tree: Tree<T>,
  steps: [Step],
  revision: ProofOnly<Revision<T>>,
) -> Plan fails TooLarge {
  proved require tree.is_valid() and identical(tree.items(), revision.before)
  proved require are_steps_of(steps, revision) and steps.size <= revision.edits.size

  claim if succeeds { result.is_complete(revision) } else { not fits(revision.after()) }

  claim Tree.next_over.calls.size <= revision.most_runs()
  claim Tree.placement.calls.size <= 2 * revision.most_runs() + steps.size

  var plan = Plan {}, next = 0
  for k, step in steps {
    invariant next == old_cursor(steps, k) and plan.count == new_cursor(steps, k)
    invariant plan.is_at(next, revision)
    invariant Tree.next_over.calls.size <= revision.moves_before(plan.count) + 2 * k
    invariant Tree.placement.calls.size <= 2 * revision.moves_before(plan.count) + 5 * k

    proof step_is_next(steps, k, revision)
    proof revision.moves_add_up(step.new_index, new_cursor(steps, k + 1))
    proof revision.moves_add_up(new_cursor(steps, k + 1), revision.after().size)
    plan.pass(tree, next, step.index, revision)
    match step.action {
      :insert(size, alignment) => plan.insert(size, alignment, proof_only(step.index), revision)
      :resize(size) => plan.resize(tree.placement(step.index), size, revision)
      :remove => plan.shift = none
    }

    next = step.next_index()
  }

  plan.pass(tree, next, tree.count, revision)
  plan
}

// Returns the patch and the items to write. Items keep their order, so a move can only land on the
// old bytes of one that goes the same way and is ahead of it, and that one is copied first.
internal fn Plan.finish<T: Owned>(
  take self,
  revision: ProofOnly<Revision<T>>,
) -> (Patch, List<Placement>) {
  proved require @is_complete(revision)

  claim revision.has_moves(result.0.moves)
    and revision.has_gaps(result.0.gaps, revision.after().size)
  claim revision.has_writes(result.1, revision.after().size)
  claim result.0.moves.size == revision.move_count()

  proof moves_are_complete(@backward, @forward, revision)
  var moves = take @backward, forward = take @forward
  forward.reverse()
  moves.append(forward)
  (Patch { moves, gaps: take @gaps }, take @writes)
}

// Lays out the items whose old indexes are in `from..to`, which the batch doesn't touch.
fn Plan.pass<T: Owned>(
  edit self,
  tree: Tree<T>,
  from: Size,
  to: Size,
  revision: ProofOnly<Revision<T>>,
) fails TooLarge {
  spec new_from = old @count
  spec new_to = new_from + to - from
  spec most_runs = revision.moves_before(new_to) - revision.moves_before(new_from) + 2

  proved require tree.is_valid() and identical(tree.items(), revision.before)
  proved require @is_at(from, revision) and revision.keeps(from, to, new_from, new_to)

  claim if succeeds {
    @is_at(to, revision) and @count == new_to
  } else {
    not fits(revision.after())
  }

  claim Tree.next_over.calls.size <= most_runs and Tree.placement.calls.size <= 2 * most_runs

  var index = from
  spec var runs = 0
  proof revision.moves_add_up(new_from, new_to)
  while index < to {
    invariant from <= index <= to and @count == new_from + index - from and @is_at(index, revision)
    decreases to - index

    // A later run's first item rounds the shift, so it begins a move unless it absorbs the shift.
    invariant index == from
      or index == to
      or (@shift is some(latest) and revision.before[index].power() > latest.trailing_zeros())
    invariant runs
      <= revision.moves_before(@count)
        - revision.moves_before(new_from)
        + Int(index > from)
        + Int(index == to)
    invariant Tree.next_over.calls.size <= runs and Tree.placement.calls.size <= 2 * runs

    proof revision.moves_add_up(@count, new_to)
    proof revision.keeps_rest(from, to, new_from, new_to, index)
    proof revision.keeps_item(index, to, @count, new_to, @count)
    was = tree.placement(index)
    first = @next_placement(was.size, was.alignment, revision)
    shift = first.offset - was.offset
    proof end_of_one_more(revision.after(), @count, 0)
    proof end_of_one_more(revision.before, index, 0)
    proof shift_is_rounded(was.offset - was.padding, @end, revision.before[index].power())
    prove index == from or not revision.is_joined(@count)
    next = min(tree.next_over(index + 1, i8(shift.trailing_zeros())), to)
    proof shift_carries(revision, index, to, @count, new_to, next - index, shift)
    proof end_of_one_more(revision.before, next - 1, 0)
    proof ends_are_in_order(revision.before, index + 1, next, 0)
    proof ends_are_in_order(revision.after(), 0, @count + next - index, 0)
    size = tree.placement(next - 1).end() - was.offset
    end = first.offset.checked_add(size) else fail TooLarge {}
    count = checked_count(@count + next - index)
    proof writes_pass(@writes, @count, count, revision)
    @keep(first, was, next - index, size, revision)
    proof unfold revision.moves_before(@count + 1)
    proof revision.moves_add_up(@count + 1, count)
    spec runs += 1
    (@count, @end) = (count, end)
    index = next
  }
}

fn Plan.insert<T: Owned>(
  edit self,
  size: Bytes,
  alignment: Alignment,
  next: ProofOnly<Size>,
  revision: ProofOnly<Revision<T>>,
) fails TooLarge {
  proved require @is_at(next, revision) and @awaits(size, alignment, revision)
  proved require revision.old_index(@count) == -1 and revision.is_written(@count)

  claim if succeeds {
    @is_at(next, revision) and @count == old @count + 1
  } else {
    not fits(revision.after())
  }

  at = @next_placement(size, alignment, revision)
  proof {
    moves_pass(@backward, false, @count, @count + 1, revision)
    moves_pass(@forward, true, @count, @count + 1, revision)
    one_more_write(@writes, at, revision)
    unfold revision.moves_before(@count + 1)
  }

  add_gap(edit @gaps, at, revision)
  @writes.push(at)
  (@count, @end, @shift) = (checked_count(@count + 1), at.end(), none)
}

fn Plan.resize<T: Owned>(edit self, was: Placement, size: Bytes, revision: ProofOnly<Revision<T>>)
    fails TooLarge {
  proved require @is_at(was.index, revision) and is_placed(was, revision.before, 0, 0)
  proved require revision.has_survivor(@count, was.index, size) and revision.is_written(@count)

  claim if succeeds {
    @is_at(was.index + 1, revision) and @count == old @count + 1
  } else {
    not fits(revision.after())
  }

  at = @next_placement(size, was.alignment, revision)
  count = checked_count(@count + 1)
  proof one_more_write(@writes, at, revision)
  @keep(at, was, 1, min(size, was.size), revision)
  @writes.push(at)
  (@count, @end) = (count, at.end())
  if size != was.size { @shift = none }
}

// Notes `count` surviving items that moved as far as their first, and take `size` bytes along.
fn Plan.keep<T: Owned>(
  edit self,
  first: Placement,
  was: Placement,
  count: Size,
  size: Bytes,
  revision: ProofOnly<Revision<T>>,
) {
  proved require @is_at(was.index, revision) and revision.old_index(@count) == was.index
  proved require first.index == @count and is_placed(first, revision.after(), 0, 0)
  proved require is_run(revision, @count, count, first.offset - was.offset, size)
  proved require @count + count <= max_count and first.offset + size <= Int.max_value()

  claim @has_lists(first.index + count, revision) and @shift == first.offset - was.offset
  claim @count == old @count and @end == old @end and @writes == old @writes

  shift = first.offset - was.offset
  is_joined = @shift == shift
  prove is_joined == revision.is_joined(first.index)
  proof unfold revision.moves_before(first.index + 1)
  proof revision.moves_add_up(first.index + 1, first.index + count)
  @shift = shift
  if not is_joined { add_gap(edit @gaps, first, revision) }
  proof gaps_pass(@gaps, first.index + Int(not is_joined), first.index + count, revision)
  proof if shift >= 0 {
    moves_pass(@backward, false, first.index, first.index + count, revision)
  }

  proof if shift <= 0 {
    moves_pass(@forward, true, first.index, first.index + count, revision)
  }

  move = Move { index: first.index, count, old_offset: was.offset, new_offset: first.offset, size }
  if shift < 0 { add_move(edit @backward, move, is_joined, revision) }
  if shift > 0 { add_move(edit @forward, move, is_joined, revision) }
}

// Adds a move to those that go the same way, or makes it part of the last if it's joined to that.
fn add_move<T: Owned>(
  edit moves: List<Move>,
  move: Move,
  is_joined: Bool,
  revision: ProofOnly<Revision<T>>,
) {
  proved require are_moves_up_to(moves, is_forward(move), move.index, revision)
  proved require is_run(
    revision,
    move.index,
    move.count,
    move.new_offset - move.old_offset,
    move.size,
  )
  proved require move.new_offset == offset_of(revision.after(), move.index)
    and move.new_offset != move.old_offset
  proved require move.index + move.count <= max_count
    and move.new_offset + move.size <= Int.max_value()
  proved require is_joined == revision.is_joined(move.index)

  claim are_moves_up_to(moves, is_forward(move), move.index + move.count, revision)
  claim moves.size == old moves.size + Int(not is_joined)

  var whole = move
  if is_joined {
    proof unfold revision.is_joined(move.index)
    proof last_move_is_open(moves, is_forward(move), move.index, revision)
    proof one_less_move(moves, is_forward(move), move.index, revision)
    last = moves.pop() else panic("a move is only joined to an earlier one")
    proof unfold revision.has_move(last)
    proof ends_are_in_order(revision.after(), last.index + 1, move.index, 0)
    proof end_of_one_more(revision.after(), last.index, 0)
    size = move.new_offset + move.size - last.new_offset
    whole = Move { ..last, count: last.count + move.count, size }
  }

  proof one_more_move(moves, whole, revision)
  moves.push(whole)
}

// Adds the padding before an item, if there's any.
fn add_gap<T: Owned>(edit gaps: List<Gap>, next: Placement, revision: ProofOnly<Revision<T>>) {
  proved require revision.has_gaps(gaps, next.index) and not revision.is_joined(next.index)
  proved require is_placed(next, revision.after(), 0, 0)

  claim revision.has_gaps(gaps, next.index + 1)

  if next.padding > 0 { gaps.push(gap_before(next)) }
}

// Returns where the next item goes.
fn Plan.next_placement<T: Owned>(
  self,
  size: Bytes,
  alignment: Alignment,
  revision: ProofOnly<Revision<T>>,
) -> Placement fails TooLarge {
  proved require @awaits(size, alignment, revision)

  claim if succeeds {
    result.index == @count
      and is_placed(result, revision.after(), 0, 0)
      and result.offset + size == end_before(revision.after(), @count + 1)
      and result.offset + size <= Int.max_value()
  } else {
    not fits(revision.after())
  }

  power = power_of(alignment)
  proof shape_is_exact(Stretch { size, power }, @end)
  proof end_of_one_more(revision.after(), @count, 0)
  proof ends_are_in_order(revision.after(), 0, @count + 1, 0)
  if Stretch { size, power }.checked_end_from(@end) is none { fail TooLarge {} }
  place(@count, @end, size, power)
}
