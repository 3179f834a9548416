// Makes a batch's edits in the tree, once it's known that the final layout fits.
//
// The tree has to fit after each edit too. Removing or shrinking an item never makes the items end
// later, and inserting or growing one never makes them end sooner. So if all of the first kind go
// first, the end is never past both the old end and the final one.

import ./batch { Edit, Step }
import ./item { Item }
import ./tree { Tree }

// Returns the removed items, in their old order.
internal fn commit<T: Owned>(
  edit tree: Tree<T>,
  steps: [Step],
  take edits: List<Edit<T>>,
) -> List<Item<T>> {
  removed = shrink(edit tree, steps)
  grow(edit tree, steps, edits)
  removed
}

// This goes from the back, so that each item is still at its old index when it's reached.
fn shrink<T: Owned>(edit tree: Tree<T>, steps: [Step]) -> List<Item<T>> {
  var removed = List<Item<T>>()
  for step in reverse steps {
    match step.action {
      :insert(_, _) => {}
      :resize(size) => if size < tree.placement(step.index).size {
        _ = tree.change_quietly(step.index, :resize(size))
      }
      :remove => removed.push(
        tree.change_quietly(step.index, :remove) else panic("a removal returns its item")
      )
    }
  }

  removed.reverse()
  removed
}

// This goes from the front, so that each item is already at its new index when it's reached.
fn grow<T: Owned>(edit tree: Tree<T>, steps: [Step], take edits: List<Edit<T>>) {
  var unused = edits
  for step in steps {
    match step.action {
      :insert(_, _) => {
        item = take_item(edit unused, step.position)
        _ = tree.change_quietly(step.new_index, :insert(item))
      }
      :resize(size) => if size > tree.placement(step.new_index).size {
        _ = tree.change_quietly(step.new_index, :resize(size))
      }
      :remove => {}
    }
  }
}

// Moves an insert's item out of a batch, and leaves an edit that's never read in its place.
fn take_item<T: Owned>(edit edits: List<Edit<T>>, position: Size) -> Item<T> {
  match replace(edit edits[position], :remove(0)) {
    :insert(_, item) => item
    :resize(_, _) | :remove(_) => panic("an insert's step has its position")
  }
}
