// Works out a batch's final layout from the old one, without changing the tree.
//
// The items between two steps keep their sizes, so a shift travels through them as it does after
// one edit. It's only rounded at an item whose alignment doesn't divide it, and the tree finds the
// next of those without visiting the rest.

import ./batch { Step }
import ./item { Placement, TooLarge, checked_count, place }
import ./stretch { Alignment, Bytes, Stretch, power_of }
import ./tree { Tree }

pub type Plan {
  // How many items have been laid out so far, and where they end.
  count: Size = 0,
  pub readonly end: Bytes = 0,
}

internal fn Plan.of<T: Owned>(tree: Tree<T>, steps: [Step]) -> Plan fails TooLarge {
  var plan = Plan {}, next = 0
  for step in steps {
    plan.pass(tree, next, step.index)
    match step.action {
      :insert(size, alignment) => plan.add(1, size, alignment)
      :resize(size) => plan.add(1, size, tree.placement(step.index).alignment)
      :remove => {}
    }

    next = step.next_index()
  }

  plan.pass(tree, next, tree.count)
  plan
}

// Lays out the items whose old indexes are in `from..to`, which the batch doesn't touch.
fn Plan.pass<T: Owned>(edit self, tree: Tree<T>, from: Size, to: Size) fails TooLarge {
  var index = from
  while index < to {
    first = tree.placement(index)
    shift = @next_offset(first.alignment) - first.offset
    next = min(tree.next_over(index + 1, i8(shift.trailing_zeros())), to)
    @add(next - index, tree.placement(next - 1).end() - first.offset, first.alignment)
    index = next
  }
}

// Lays out `count` items that take `size` bytes, the first of which has an alignment.
fn Plan.add(edit self, count: Size, size: Bytes, alignment: Alignment) fails TooLarge {
  @end = @next_offset(alignment).checked_add(size) else fail TooLarge {}
  @count = checked_count(@count + count)
}

fn Plan.next_offset(self, alignment: Alignment) -> Bytes fails TooLarge {
  Stretch { power: power_of(alignment) }.checked_end_from(@end) else fail TooLarge {}
}
