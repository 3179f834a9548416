// Works out a batch's final layout, and what a buffer needs to reach it, without changing the tree.
//
// The items between two steps keep their sizes, so a shift travels through them as it does after
// one edit. It's only rounded at an item whose alignment doesn't divide it, and the tree finds the
// next of those without visiting the rest.

import ./aligned { Gap, Patch, gap_before }
import ./batch { Step }
import ./item { Placement, TooLarge, checked_count, place }
import ./ripple { Move }
import ./stretch { Alignment, Bytes, Stretch, power_of }
import ./tree { Tree }

pub type Plan {
  // How many items have been laid out so far, and where they end.
  count: Size = 0,
  pub readonly end: Bytes = 0,

  // How far the latest item moved. It's none if the next can't share a move with it.
  shift: Int? = none,

  // The moves toward the start and toward the end, each by rising index.
  backward: List<Move> = [],
  forward: List<Move> = [],

  // Padding is either copied with the items on both sides of it, or stays between them, or is here.
  gaps: List<Gap> = [],

  writes: List<Placement> = [],
}

internal fn Plan.of<T: Owned>(tree: Tree<T>, steps: [Step]) -> Plan fails TooLarge {
  var plan = Plan {}, next = 0
  for step in steps {
    plan.pass(tree, next, step.index)
    match step.action {
      :insert(size, alignment) => plan.insert(size, alignment)
      :resize(size) => plan.resize(tree.placement(step.index), size)
      :remove => plan.shift = none
    }

    next = step.next_index()
  }

  plan.pass(tree, next, tree.count)
  plan
}

// Returns the patch and the items to write. Items keep their order, so a move can only land on the
// old bytes of one that goes the same way and is ahead of it, and that one is copied first.
internal fn Plan.finish(take self) -> (Patch, List<Placement>) {
  var moves = take @backward, forward = take @forward
  forward.reverse()
  moves.append(forward)
  (Patch { moves, gaps: take @gaps }, take @writes)
}

// Lays out the items whose old indexes are in `from..to`, which the batch doesn't touch.
fn Plan.pass<T: Owned>(edit self, tree: Tree<T>, from: Size, to: Size) fails TooLarge {
  var index = from
  while index < to {
    was = tree.placement(index)
    first = @next_placement(was.size, was.alignment)
    tolerance = i8((first.offset - was.offset).trailing_zeros())
    next = min(tree.next_over(index + 1, tolerance), to)
    size = tree.placement(next - 1).end() - was.offset
    end = first.offset.checked_add(size) else fail TooLarge {}
    @keep(first, was.offset, next - index, size)
    (@count, @end) = (checked_count(@count + next - index), end)
    index = next
  }
}

fn Plan.insert(edit self, size: Bytes, alignment: Alignment) fails TooLarge {
  at = @next_placement(size, alignment)
  @add_gap(at)
  @writes.push(at)
  (@count, @end, @shift) = (checked_count(@count + 1), at.end(), none)
}

fn Plan.resize(edit self, was: Placement, size: Bytes) fails TooLarge {
  at = @next_placement(size, was.alignment)
  @keep(at, was.offset, 1, min(size, was.size))
  @writes.push(at)
  (@count, @end) = (checked_count(@count + 1), at.end())
  if size != was.size { @shift = none }
}

// Notes `count` surviving items that moved equally far, and take `size` bytes along.
fn Plan.keep(edit self, first: Placement, old_offset: Bytes, count: Size, size: Bytes) {
  shift = first.offset - old_offset
  is_joined = @shift == shift
  @shift = shift
  if not is_joined { @add_gap(first) }
  if shift == 0 { return }

  edit moves = if shift < 0 { @backward } else { @forward }
  if is_joined {
    edit last = moves[moves.size - 1]
    (last.count, last.size) = (last.count + count, first.offset + size - last.new_offset)
  } else {
    moves.push(Move { index: first.index, count, old_offset, new_offset: first.offset, size })
  }
}

fn Plan.add_gap(edit self, next: Placement) {
  if next.padding > 0 { @gaps.push(gap_before(next)) }
}

// Returns where the next item goes.
fn Plan.next_placement(self, size: Bytes, alignment: Alignment) -> Placement fails TooLarge {
  power = power_of(alignment)
  if Stretch { size, power }.checked_end_from(@end) is none { fail TooLarge {} }
  place(@count, @end, size, power)
}
