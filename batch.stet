// A batch of edits, and the steps that it comes to once they're put in order.

import ./item { Item, checked_count }
import ./stretch { Alignment, Bytes }

// One of a batch's edits. Its index is from before the batch.
pub type Edit<T: Owned> = insert(Size, Item<T>) | resize(Size, Bytes) | remove(Size)

fn Edit.index(self) -> Size {
  match self {
    :insert(index, _) | :resize(index, _) | :remove(index) => index
  }
}

// Whether the edit can be made among some number of items.
fn Edit.is_within(self, count: Size) -> Bool {
  @index() < count or (@index() == count and self is :insert(_, _))
}

// An edit that counts. `position` is where it is in the batch, which still has any new value.
// `new_index` is how many items there are before it after the batch.
pub data Step { index: Size, new_index: Size, position: Size, action: Action }

pub type Action = insert(Bytes, Alignment) | resize(Bytes) | remove

// Returns the old index of the first item that follows the step.
pub fn Step.next_index(self) -> Int { @index + Int(@action is not :insert(_, _)) }

// Returns the edits that count, in the order of the items. At one index, the inserts come first and
// in the order given, and then at most one resize or removal.
internal fn steps_of<T: Owned>(edits: [Edit<T>], count: Size) -> List<Step> {
  if not edits.all(asked => asked.is_within(count)) { index_out_of_range() }

  var order: List<Size> = List.filled_by(edits.size, position => position)
  order.sort_by_int(position => edits[position].rank())

  var steps = List<Step>(), added = 0
  for k, position in order {
    (index, action) = (edits[position].index(), edits[position].action())
    is_last_at_index = k + 1 == order.size or edits[order[k + 1]].index() != index
    if action is :insert(_, _) or is_last_at_index {
      steps.push(Step { index, new_index: checked_count(index + added), position, action })
      added += Int(action is :insert(_, _)) - Int(action is :remove)
    }
  }

  steps
}

// This isn't a `require`, since the compiler would warn every caller that checking it takes a loop.
internal fn index_out_of_range() -> never { panic("an index in a batch is out of range") }

pub type Renumbering { steps: List<Step>, pub readonly old_count: Size, new_count: Size }

internal fn Renumbering.of(
  take steps: List<Step>,
  old_count: Size,
  new_count: Size,
) -> Renumbering {
  Renumbering { steps, old_count, new_count }
}

// Returns where an item is after the batch, or none if the batch removed it.
pub fn Renumbering.new_index(self, old_index: Size) -> Size? {
  require old_index < @old_count

  // The items from this one up to the next step are as far from that step as they were.
  passed = @steps.partition_point(step => step.next_index() <= old_index)
  next = @steps.get(passed) else return @new_count - (@old_count - old_index)
  if next.index == old_index and next.action is :remove { return none }
  next.new_index - (next.index - old_index)
}

// Sorting by this puts the resize or the removal that counts after the other edits at its index.
fn Edit.rank(self) -> Int {
  match self {
    :insert(index, _) => 3 * index
    :resize(index, _) => 3 * index + 1
    :remove(index) => 3 * index + 2
  }
}

fn Edit.action(self) -> Action {
  match self {
    :insert(_, item) => :insert(item.size, item.alignment)
    :resize(_, size) => :resize(size)
    :remove(_) => :remove
  }
}
