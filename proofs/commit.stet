// What the tree holds partway through a batch, and why that fits.

part of commit

// The items from a step's cursor on, with the removals and the shrinks made, and nothing else.
spec fn shrunk_from<T: Owned>(before: [Item<T>], steps: [Step], k: Int) -> [Item<T>] {
  opaque

  decreases max(steps.size - k, 0)

  from = old_cursor(steps, k)
  if not 0 <= k < steps.size { return range_of(before, from, before.size) }
  range_of(before, from, steps[k].index)
    + shrunk(before, steps[k])
    + shrunk_from(before, steps, k + 1)
}

spec fn shrunk<T: Owned>(before: [Item<T>], step: Step) -> [Item<T>] {
  if step.action is :resize(size) and before.get(step.index) is some(item) {
    [Item { ..item, size: min(size, item.size) }]
  } else {
    []
  }
}

spec fn range_of<T: Owned>(items: [Item<T>], from: Int, to: Int) -> [Item<T>] {
  if 0 <= from <= to <= items.size { items[from..to] } else { [] }
}

// The items when `shrink` has yet to reach the first `k` steps.
spec fn while_shrinking<T: Owned>(revision: Revision<T>, steps: [Step], k: Int) -> [Item<T>] {
  opaque
  range_of(revision.before, 0, old_cursor(steps, k)) + shrunk_from(revision.before, steps, k)
}

// The items when `grow` has made the first `k` steps.
spec fn while_growing<T: Owned>(revision: Revision<T>, steps: [Step], k: Int) -> [Item<T>] {
  opaque
  range_of(revision.after(), 0, new_cursor(steps, k)) + shrunk_from(revision.before, steps, k)
}

proof fn stages_meet<T: Owned>(revision: Revision<T>, steps: [Step]) {
  spec (from, new_from) = (old_cursor(steps, steps.size), new_cursor(steps, steps.size))

  require are_steps_of(steps, revision)

  claim identical(while_shrinking(revision, steps, steps.size), revision.before)
  claim identical(while_shrinking(revision, steps, 0), while_growing(revision, steps, 0))
  claim identical(while_growing(revision, steps, steps.size), revision.after())
  claim revision.removed_from(from).size == 0

  revision.keeps_range(from, revision.before.size, new_from, revision.after().size)
}

proof fn shrinks_one_more<T: Owned>(revision: Revision<T>, steps: [Step], k: Int) {
  spec (was, now) = (while_shrinking(revision, steps, k + 1), while_shrinking(revision, steps, k))
  spec index = steps[k].index
  spec later = revision.removed_from(old_cursor(steps, k + 1))

  require are_steps_of(steps, revision), 0 <= k < steps.size

  claim steps[k].action is :insert(_, _)
    or (index < was.size and identical(was[index], revision.before[index]))
  claim match steps[k].action {
    :insert(_, _) => identical(now, was)
    :resize(size) => identical(now, with_resized(was, index, min(size, was[index].size)))
    :remove => identical(now, was.without(index))
  }

  claim identical(
    revision.removed_from(old_cursor(steps, k)),
    if steps[k].action is :remove { [revision.before[index]] + later } else { later },
  )

  revision.keeps_range(old_cursor(steps, k), index, new_cursor(steps, k), steps[k].new_index)
}

proof fn grows_one_more<T: Owned>(revision: Revision<T>, steps: [Step], k: Int) {
  spec (was, now) = (while_growing(revision, steps, k), while_growing(revision, steps, k + 1))
  spec index = steps[k].new_index

  require are_steps_of(steps, revision), 0 <= k < steps.size

  claim match steps[k].action {
    :insert(_, _) => index <= was.size
      and index < revision.after().size
      and identical(now, with_inserted(was, index, revision.after()[index]))
    :resize(size) => index < was.size
      and was[index].size <= size
      and identical(now, with_resized(was, index, size))
    :remove => identical(now, was)
  }

  step_is_next(steps, k, revision)
  revision.keeps_range(old_cursor(steps, k), steps[k].index, new_cursor(steps, k), index)
}

proof fn growing_fits<T: Owned>(revision: Revision<T>, steps: [Step], k: Int) {
  spec items = while_growing(revision, steps, k)

  require are_steps_of(steps, revision), 0 <= k <= steps.size, fits_at(revision.after(), 0, 0)
  decreases steps.size - k

  claim fits_at(items, 0, 0)

  if k == steps.size {
    stages_meet(revision, steps)
  } else {
    (next, index) = (while_growing(revision, steps, k + 1), steps[k].new_index)
    growing_fits(revision, steps, k + 1)
    grows_one_more(revision, steps, k)
    match steps[k].action {
      :insert(_, _) => removal_fits(next, index)
      :resize(_) => shrinking_fits(next, index, items[index].size)
      :remove => {}
    }
  }
}
