// What a batch's steps say about the items before and after it.

part of batch

// The old index and the new index of the item that follows the first `count` steps.
pub spec fn old_cursor(steps: [Step], count: Int) -> Int {
  if 0 < count <= steps.size { steps[count - 1].next_index() } else { 0 }
}

pub spec fn new_cursor(steps: [Step], count: Int) -> Int {
  if not 0 < count <= steps.size { return 0 }
  steps[count - 1].new_index + Int(steps[count - 1].action is not :remove)
}

// Whether the step is what the batch does at its index.
pub spec fn Step.is_of<T: Owned>(self, revision: Revision<T>) -> Bool {
  match @action {
    :insert(size, alignment) => @new_index < revision.after().size
      and @position < revision.edits.size
      and revision.edits[@position] is :insert(_, item)
      and identical(revision.after()[@new_index], item)
      and item.size == size
      and item.alignment == alignment
      and revision.old_index(@new_index) == -1
      and revision.is_written(@new_index)
    :resize(size) =>
      revision.has_survivor(@new_index, @index, size) and revision.is_written(@new_index)
    :remove => @index < revision.before.size and revision.is_removed(@index)
  }
}

// Whether a step is right, and the items between the one before it and itself are untouched.
pub spec fn is_next_step<T: Owned>(steps: [Step], k: Int, revision: Revision<T>) -> Bool {
  0 <= k < steps.size
    and steps[k].is_of(revision)
    and revision.keeps(
      old_cursor(steps, k),
      steps[k].index,
      new_cursor(steps, k),
      steps[k].new_index,
    )
}

spec fn are_first_steps<T: Owned>(steps: [Step], revision: Revision<T>) -> Bool {
  opaque
  every k in 0..steps.size { is_next_step(steps, k, revision) }
}

pub spec fn have_own_positions(steps: [Step]) -> Bool {
  every j in 0..steps.size {
    every i in 0..j { steps[i].position != steps[j].position }
  }
}

// Whether the steps are all that the batch does.
pub spec fn are_steps_of<T: Owned>(steps: [Step], revision: Revision<T>) -> Bool {
  are_first_steps(steps, revision)
    and revision.keeps(
      old_cursor(steps, steps.size),
      revision.before.size,
      new_cursor(steps, steps.size),
      revision.after().size,
    )
}

pub proof fn step_is_next<T: Owned>(steps: [Step], k: Int, revision: Revision<T>) {
  require are_steps_of(steps, revision), 0 <= k < steps.size

  claim is_next_step(steps, k, revision)
}

proof fn one_more_step<T: Owned>(steps: [Step], step: Step, revision: Revision<T>) {
  require are_first_steps(steps, revision), step.is_of(revision)
  require revision.keeps(
    old_cursor(steps, steps.size),
    step.index,
    new_cursor(steps, steps.size),
    step.new_index,
  )

  claim are_first_steps(steps + [step], revision)
}

// Whether these are all of a batch's positions, by rank and then as they were given.
spec fn is_order_of<T: Owned>(order: [Size], edits: [Edit<T>]) -> Bool {
  opaque

  claim if result { order.size == edits.size }

  order.size == edits.size
    and (every position in order { position < edits.size })
    and (every position in 0..edits.size {
      any k in 0..order.size { order[k] == position }
    })
    and every j in 0..order.size {
      every i in 0..j { goes_before(edits, order[i], order[j]) }
    }
}

spec fn goes_before<T: Owned>(edits: [Edit<T>], a: Int, b: Int) -> Bool {
  0 <= a < edits.size
    and 0 <= b < edits.size
    and (rank_of(edits[a]) < rank_of(edits[b])
      or (rank_of(edits[a]) == rank_of(edits[b]) and a < b))
}

// Every other edit is at most the one before some place in the order, or at least the one there.
proof fn order_has_no_holes<T: Owned>(order: [Size], edits: [Edit<T>], k: Int) {
  require is_order_of(order, edits), 0 <= k < order.size

  claim order[k] < edits.size
  claim every i in 0..k { order[i] != order[k] }
  claim if k + 1 < order.size { goes_before(edits, order[k], order[k + 1]) }
  claim every position in 0..edits.size {
    position == order[k]
      or (k > 0 and goes_before(edits, position, order[k]))
      or (k + 1 < order.size
        and (position == order[k + 1] or goes_before(edits, order[k + 1], position)))
  }
}

// Whether the edit at `k` in the order is the first that a cursor hasn't passed.
spec fn is_waiting<T: Owned>(
  order: [Size],
  k: Int,
  revision: Revision<T>,
  old_index: Int,
  turn: Int,
) -> Bool {
  opaque
  if not 0 <= k < order.size {
    return every position in 0..revision.edits.size {
      revision.is_passed(position, old_index, turn)
    }
  }

  (index, next_turn) = (revision.index_of(order[k]), revision.turn_of(order[k]))
  not revision.is_passed(order[k], old_index, turn) and every position in 0..revision.edits.size {
    revision.is_passed(position, old_index, turn)
      or not revision.is_passed(position, index, next_turn)
  }
}

proof fn first_is_waiting<T: Owned>(order: [Size], revision: Revision<T>) {
  require is_order_of(order, revision.edits)

  claim is_waiting(order, 0, revision, 0, 0)
}

// A resize or a removal that another follows at its index leaves the cursor where it is.
proof fn skips_edit<T: Owned>(
  order: [Size],
  k: Int,
  revision: Revision<T>,
  old_index: Int,
  turn: Int,
) {
  require is_order_of(order, revision.edits), 0 <= k < order.size - 1
  require is_waiting(order, k, revision, old_index, turn)
  require revision.turn_of(order[k]) == revision.edits.size
  require revision.index_of(order[k + 1]) == revision.index_of(order[k])

  claim is_waiting(order, k + 1, revision, old_index, turn)
}

// Any other edit is a step, and the cursor goes just past it.
proof fn takes_edit<T: Owned>(
  order: [Size],
  k: Int,
  revision: Revision<T>,
  old_index: Int,
  turn: Int,
  step: Step,
) {
  spec count = revision.count_at(old_index, turn)
  spec next_turn = if step.action is :insert(_, _) { step.position + 1 } else { 0 }

  require revision.is_valid(), is_order_of(order, revision.edits), 0 <= k < order.size
  require is_waiting(order, k, revision, old_index, turn)
  require 0 <= old_index, 0 <= turn <= revision.edits.size
  require step.position == order[k], step.position < revision.edits.size
  require step.index == revision.index_of(step.position)
  require step.action == revision.edits[step.position].action()
  require step.new_index - count == step.index - old_index
  require step.action is :insert(_, _)
    or k + 1 == order.size
    or revision.index_of(order[k + 1]) != step.index

  claim step.is_of(revision) and revision.keeps(old_index, step.index, count, step.new_index)
  claim revision.count_at(step.next_index(), next_turn)
    == step.new_index + Int(step.action is not :remove)
  claim is_waiting(order, k + 1, revision, step.next_index(), next_turn)

  order_has_no_holes(order, revision.edits, k)
  revision.passes_others(old_index, turn, step.index, revision.turn_of(step.position))
  match step.action {
    :insert(_, _) => revision.passes_insert(step.position)
    :resize(_) => revision.passes_resize(step.position)
    :remove => revision.passes_removal(step.position)
  }
}

// An old item that's past some steps, and not past the next, is that step's or is untouched.
proof fn finds_old_item<T: Owned>(steps: [Step], k: Int, revision: Revision<T>, old_index: Int) {
  spec to = if k < steps.size { steps[k].index } else { revision.before.size }
  spec new_to = if k < steps.size { steps[k].new_index } else { revision.after().size }

  require are_steps_of(steps, revision), 0 <= k <= steps.size, old_cursor(steps, k) <= old_index

  claim if old_index < to { revision.is_untouched(new_to - (to - old_index), old_index) }
  claim if k < steps.size { steps[k].is_of(revision) }
}
