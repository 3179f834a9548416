// Works out a batch's final layout and its moves from the old layout, without changing the tree.
//
// The items between two steps keep their sizes, so a shift travels through them as it does after
// one edit. It's only rounded at an item whose alignment doesn't divide it, and the tree finds the
// next of those without visiting the rest.

import ./batch { Step }
import ./item { Placement, TooLarge, checked_count, place }
import ./ripple { Move }
import ./stretch { Alignment, Bytes, Stretch, power_of }
import ./tree { Tree }

pub type Plan {
  // How many items have been laid out so far, and where they end.
  count: Size = 0,
  pub readonly end: Bytes = 0,

  // How far the latest item moved. It's none if the next can't share a move with it.
  shift: Int? = none,

  // The moves toward the start and toward the end, each by rising index.
  backward: List<Move> = [],
  forward: List<Move> = [],
}

internal fn Plan.of<T: Owned>(tree: Tree<T>, steps: [Step]) -> Plan fails TooLarge {
  var plan = Plan {}, next = 0
  for step in steps {
    plan.pass(tree, next, step.index)
    match step.action {
      :insert(size, alignment) => plan.insert(size, alignment)
      :resize(size) => plan.resize(tree.placement(step.index), size)
      :remove => plan.shift = none
    }

    next = step.next_index()
  }

  plan.pass(tree, next, tree.count)
  plan
}

// Returns the moves in an order in which they can be copied within one buffer. Items keep their
// order, so a move can only land on the old bytes of one that goes the same way and is ahead of it.
internal fn Plan.finish(take self) -> List<Move> {
  var moves = take @backward, forward = take @forward
  forward.reverse()
  moves.append(forward)
  moves
}

// Lays out the items whose old indexes are in `from..to`, which the batch doesn't touch.
fn Plan.pass<T: Owned>(edit self, tree: Tree<T>, from: Size, to: Size) fails TooLarge {
  var index = from
  while index < to {
    was = tree.placement(index)
    first = @next_placement(was.size, was.alignment)
    tolerance = i8((first.offset - was.offset).trailing_zeros())
    next = min(tree.next_over(index + 1, tolerance), to)
    size = tree.placement(next - 1).end() - was.offset
    end = first.offset.checked_add(size) else fail TooLarge {}
    @keep(first, was.offset, next - index, size)
    (@count, @end) = (checked_count(@count + next - index), end)
    index = next
  }
}

fn Plan.insert(edit self, size: Bytes, alignment: Alignment) fails TooLarge {
  at = @next_placement(size, alignment)
  (@count, @end, @shift) = (checked_count(@count + 1), at.end(), none)
}

fn Plan.resize(edit self, was: Placement, size: Bytes) fails TooLarge {
  at = @next_placement(size, was.alignment)
  @keep(at, was.offset, 1, min(size, was.size))
  (@count, @end) = (checked_count(@count + 1), at.end())
  if size != was.size { @shift = none }
}

// Notes `count` surviving items that moved equally far, and take `size` bytes along.
fn Plan.keep(edit self, first: Placement, old_offset: Bytes, count: Size, size: Bytes) {
  shift = first.offset - old_offset
  is_joined = @shift == shift
  @shift = shift
  if shift == 0 { return }

  edit moves = if shift < 0 { @backward } else { @forward }
  if is_joined {
    edit last = moves[moves.size - 1]
    (last.count, last.size) = (last.count + count, first.offset + size - last.new_offset)
  } else {
    moves.push(Move { index: first.index, count, old_offset, new_offset: first.offset, size })
  }
}

// Returns where the next item goes.
fn Plan.next_placement(self, size: Bytes, alignment: Alignment) -> Placement fails TooLarge {
  power = power_of(alignment)
  if Stretch { size, power }.checked_end_from(@end) is none { fail TooLarge {} }
  place(@count, @end, size, power)
}
