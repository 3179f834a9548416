// Makes a batch's edits in the tree, once it's known that the final layout fits.
//
// The tree has to fit after each edit too. Removing or shrinking an item never makes the items end
// later, and inserting or growing one never makes them end sooner. So if all of the first kind go
// first, the end is never past both the old end and the final one.

part proofs/commit

import ./batch { Step, are_steps_of, have_own_positions, new_cursor, old_cursor, step_is_next }
import ./edits { Edit }
import ./item { Item }
import ./layout { fits_at, with_inserted, with_resized }
import ./proofs/room { removal_fits, shrinking_fits }
import ./revision { Revision }
import ./tree { Tree }

// Returns the removed items, in their old order.
internal fn commit<T: Owned>(
  edit tree: Tree<T>,
  steps: [Step],
  take edits: List<Edit<T>>,
  revision: ProofOnly<Revision<T>>,
) -> List<Item<T>> {
  proved require tree.is_valid() and identical(tree.items(), revision.before)
  proved require are_steps_of(steps, revision) and have_own_positions(steps)
  proved require identical(edits, revision.edits) and fits_at(revision.after(), 0, 0)

  claim tree.is_valid() and identical(tree.items(), revision.after())
  claim identical(result, revision.removed_from(0))
  claim Tree.change_quietly.calls.size <= 2 * steps.size
  claim Tree.placement.calls.size <= 2 * steps.size

  proof stages_meet(revision, steps)
  removed = shrink(edit tree, steps, revision)
  grow(edit tree, steps, edits, revision)
  removed
}

// This goes from the back, so that each item is still at its old index when it's reached.
fn shrink<T: Owned>(
  edit tree: Tree<T>,
  steps: [Step],
  revision: ProofOnly<Revision<T>>,
) -> List<Item<T>> {
  proved require tree.is_valid() and identical(tree.items(), revision.before)
  proved require are_steps_of(steps, revision)

  claim tree.is_valid() and identical(tree.items(), while_shrinking(revision, steps, 0))
  claim identical(result, revision.removed_from(0))
  claim Tree.change_quietly.calls.size <= steps.size and Tree.placement.calls.size <= steps.size

  proof stages_meet(revision, steps)
  var removed = List<Item<T>>()
  for k, step in reverse steps {
    invariant tree.is_valid() and identical(tree.items(), while_shrinking(revision, steps, k))
    invariant identical(removed.reversed(), revision.removed_from(old_cursor(steps, k)))

    proof shrinks_one_more(revision, steps, k)
    proof if step.action is :remove { removal_fits(tree.items(), step.index) }
    match step.action {
      :insert(_, _) => {}
      :resize(size) => if size < tree.placement(step.index).size {
        proof shrinking_fits(tree.items(), step.index, size)
        _ = tree.change_quietly(step.index, :resize(size))
      }
      :remove => removed.push(
        tree.change_quietly(step.index, :remove) else panic("a removal returns its item")
      )
    }
  }

  removed.reverse()
  removed
}

// This goes from the front, so that each item is already at its new index when it's reached.
fn grow<T: Owned>(
  edit tree: Tree<T>,
  steps: [Step],
  take edits: List<Edit<T>>,
  revision: ProofOnly<Revision<T>>,
) {
  proved require tree.is_valid() and identical(tree.items(), while_growing(revision, steps, 0))
  proved require are_steps_of(steps, revision) and have_own_positions(steps)
  proved require identical(edits, revision.edits) and fits_at(revision.after(), 0, 0)

  claim tree.is_valid() and identical(tree.items(), while_growing(revision, steps, steps.size))
  claim Tree.change_quietly.calls.size <= steps.size and Tree.placement.calls.size <= steps.size

  var unused = edits
  for k, step in steps {
    invariant tree.is_valid() and identical(tree.items(), while_growing(revision, steps, k))
    invariant unused.size == revision.edits.size and every later in k..steps.size {
      identical(unused.get(steps[later].position), revision.edits.get(steps[later].position))
    }

    proof step_is_next(steps, k, revision)
    proof grows_one_more(revision, steps, k)
    proof growing_fits(revision, steps, k + 1)
    match step.action {
      :insert(_, _) => {
        item = take_item(edit unused, step.position)
        _ = tree.change_quietly(step.new_index, :insert(item))
      }
      :resize(size) => if size > tree.placement(step.new_index).size {
        _ = tree.change_quietly(step.new_index, :resize(size))
      }
      :remove => {}
    }
  }
}

// Moves an insert's item out of a batch, and leaves an edit that's never read in its place.
fn take_item<T: Owned>(edit edits: List<Edit<T>>, position: Size) -> Item<T> {
  match replace(edit edits[position], :remove(0)) {
    :insert(_, item) => item
    :resize(_, _) | :remove(_) => panic("an insert's step has its position")
  }
}
