// A batch of edits, and the steps that it comes to once they're put in order.

part proofs/batch

import ./edits { Action, Edit }
import ./item { checked_count }
import ./revision { Revision }

// An edit that counts. `position` is where it is in the batch, which still has any new value.
// `new_index` is how many items there are before it after the batch.
pub data Step { index: Size, new_index: Size, position: Size, action: Action }

// Returns the old index of the first item that follows the step.
pub fn Step.next_index(self) -> Int { @index + Int(@action is not :insert(_, _)) }

// Returns the edits that count, in the order of the items. At one index, the inserts come first and
// in the order given, and then at most one resize or removal.
internal fn steps_of<T: Owned>(
  edits: [Edit<T>],
  count: Size,
  revision: ProofOnly<Revision<T>>,
) -> List<Step> {
  proved require identical(edits, revision.edits) and count == revision.before.size

  claim revision.is_valid() and are_steps_of(result, revision) and have_own_positions(result)
  claim result.size <= edits.size
  claim if revision.is_valid() { index_out_of_range never called }

  if not edits.all(asked => asked.is_within(count)) { index_out_of_range() }

  order = order_of(edits)
  var steps = List<Step>(), added = 0
  spec var turn = 0
  proof first_is_waiting(order, revision)
  for k, position in order {
    spec next = old_cursor(steps, steps.size)

    // The steps are right up to a cursor, which has passed just the edits that they stand for.
    invariant are_first_steps(steps, revision) and is_waiting(order, k, revision, next, turn)
    invariant 0 <= turn <= edits.size
      and 0 <= next <= count
      and steps.size <= k
      and -k <= added <= k
    invariant new_cursor(steps, steps.size) == revision.count_at(next, turn)
    invariant new_cursor(steps, steps.size) == next + added
    invariant have_own_positions(steps)
    invariant every step in steps {
      any i in 0..k { order[i] == step.position }
    }

    proof order_has_no_holes(order, edits, k)
    (index, action) = (edits[position].index(), edits[position].action())
    is_last_at_index = k + 1 == order.size or edits[order[k + 1]].index() != index
    if action is :insert(_, _) or is_last_at_index {
      proof unfold is_waiting(order, k, revision, next, turn)
      step = Step { index, new_index: checked_count(index + added), position, action }
      proof takes_edit(order, k, revision, next, turn, step)
      proof one_more_step(steps, step, revision)
      steps.push(step)
      added += Int(action is :insert(_, _)) - Int(action is :remove)
      spec turn = if action is :insert(_, _) { position + 1 } else { 0 }
    } else {
      proof skips_edit(order, k, revision, next, turn)
    }
  }

  proof revision.passes_others(old_cursor(steps, steps.size), turn, count, edits.size)
  proof revision.ends_at_last_turn()
  steps
}

// Returns the positions of a batch's edits, sorted by their ranks. Those that tie keep their order.
fn order_of<T: Owned>(edits: [Edit<T>]) -> List<Size> {
  claim is_order_of(result, edits)

  var keys = List.filled_by(edits.size, position => (rank_of(edits[position]), Size(position)))
  spec given = keys

  // A sort by a closure would make every claim on a sequence rest on one that std only assumes.
  keys.sort()
  order = keys.map(key => key.1)
  prove every position in 0..edits.size {
    any k in 0..order.size { order[k] == position }
  } by {
    prove given[position].1 == position
  }

  prove every j in 0..order.size {
    every i in 0..j { goes_before(edits, order[i], order[j]) }
  }

  order
}

// This isn't a `require`, since the compiler would warn every caller that checking it takes a loop.
internal fn index_out_of_range() -> never { panic("an index in a batch is out of range") }

pub type Renumbering<T: Owned> {
  steps: List<Step>,
  pub readonly old_count: Size,
  new_count: Size,

  // The batch that this is for. It's never built.
  internal readonly revision: ProofOnly<Revision<T>>,
}
  claim are_steps_of(@steps, @revision)
  claim @old_count == @revision.before.size and @new_count == @revision.after().size

internal fn Renumbering.of(
  take steps: List<Step>,
  old_count: Size,
  new_count: Size,
  revision: ProofOnly<Revision<T>>,
) -> Renumbering<T> {
  proved require are_steps_of(steps, revision)
  proved require old_count == revision.before.size and new_count == revision.after().size

  claim identical(result.revision, revision)

  Renumbering { steps, old_count, new_count, revision }
}

// Returns where an item is after the batch, or none if the batch removed it.
pub fn Renumbering.new_index(self, old_index: Size) -> Size? {
  require old_index < @old_count

  claim (result is none) == @revision.is_removed(old_index)
  claim if result is some(index) { @revision.old_index(index) == old_index }
  claim never panics
  claim terminates

  // The items from this one up to the next step are as far from that step as they were.
  passed = @steps.partition_point(step => step.next_index() <= old_index)
  proof finds_old_item(@steps, passed, @revision, old_index)
  next = @steps.get(passed) else return @new_count - (@old_count - old_index)
  if next.index == old_index and next.action is :remove { return none }
  next.new_index - (next.index - old_index)
}

// Sorting by this puts the resize or the removal that counts after the other edits at its index.
fn rank_of<T: Owned>(asked: Edit<T>) -> Int {
  match asked {
    :insert(index, _) => 3 * index
    :resize(index, _) => 3 * index + 1
    :remove(index) => 3 * index + 2
  }
}
