// Why the three numbers of a summary say where its items end, and how those of a prefix follow.

part of summary

pub proof fn summary_of_one_more<T: Owned>(items: [Item<T>], index: Int) {
  spec (earlier, through) = (items[..index], items[..index + 1])
  spec power = items[index].power()

  require 0 <= index < items.size

  claim strictest_of(through) == max(strictest_of(earlier), power)
  claim slack_of(through)
    == joined_slack(slack_of(earlier), strictest_of(earlier), -end_of(earlier, 0), power)
}

pub proof fn none_is_stricter<T: Owned>(items: [Item<T>]) {
  decreases items.size

  claim every item in items { item.power() <= strictest_of(items) }

  if items.size > 0 { none_is_stricter(items[..items.size - 1]) }
}

pub proof fn strictest_of_joined<T: Owned>(first: [Item<T>], second: [Item<T>]) {
  decreases second.size

  claim strictest_of(first + second) == max(strictest_of(first), strictest_of(second))

  if second.size > 0 { strictest_of_joined(first, second[..second.size - 1]) }
}

pub proof fn slack_is_small<T: Owned>(items: [Item<T>]) {
  require fits(items)
  decreases items.size

  claim slack_of(items) <= mask_of(strictest_of(items))

  if items.size > 0 {
    earlier = items[..items.size - 1]
    power = items[items.size - 1].power()
    slack_is_small(earlier)
    joined_slack_extends(slack_of(earlier), strictest_of(earlier), -end_of(earlier, 0), power)
  }
}

// This is why one slack serves for every prefix.
pub proof fn slack_of_prefix<T: Owned>(items: [Item<T>], count: Int) {
  spec prefix = items[..count]

  require 0 <= count <= items.size, fits(items)
  decreases items.size

  claim strictest_of(prefix) <= strictest_of(items)
  claim slack_of(prefix) == low_bits_of(slack_of(items), strictest_of(prefix))

  if count == items.size {
    slack_is_small(items)
  } else {
    earlier = items[..items.size - 1]
    power = items[items.size - 1].power()
    slack_of_prefix(earlier, count)
    joined_slack_extends(slack_of(earlier), strictest_of(earlier), -end_of(earlier, 0), power)
    low_bits_twice(slack_of(items), strictest_of(earlier), strictest_of(prefix))
  }
}

pub proof fn shape_is_exact(shape: Stretch, start: Int) {
  require shape.slack == 0

  claim shape.exact_end(start) == aligned(start, shape.power) + shape.size
}

pub proof fn summary_is_exact<T: Owned>(stretch: Stretch, items: [Item<T>], start: Int) {
  require summarizes(stretch, items), start >= 0
  decreases items.size

  claim stretch.exact_end(start) == end_of(items, start)

  if items.size == 0 {} else {
    last = items.size - 1
    earlier = items[..last]
    slack_is_small(earlier)
    before = summary_of(earlier)
    shape = Stretch { size: items[last].size, power: items[last].power() }
    summary_is_exact(before, earlier, start)
    joining_is_exact(before, shape, stretch, start)
  }
}

pub spec fn summary_of<T: Owned>(items: [Item<T>]) -> Stretch {
  require fits(items)

  Stretch { size: end_of(items, 0), power: strictest_of(items), slack: slack_of(items) }
}

// Only one slack gives the right end from every start, and both of these do.
pub proof fn slack_of_joined<T: Owned>(first: [Item<T>], second: [Item<T>]) {
  spec n = slack_of(second) - end_of(first, 0)
  spec slack = joined_slack(slack_of(first), strictest_of(first), n, strictest_of(second))

  require fits(first + second)

  claim slack_of(first + second) == slack

  end_of_joined(first, second, 0)
  later_start_ends_later(second, 0, end_of(first, 0))
  strictest_of_joined(first, second)
  slack_is_small(first)
  whole = summary_of(first + second)
  both = Stretch { ..whole, slack }
  start = max(slack, whole.slack)
  summary_is_exact(summary_of(second), second, end_of(first, 0))
  joining_is_exact(summary_of(first), summary_of(second), both, start)
  summary_is_exact(whole, first + second, start)
  summary_is_exact(summary_of(first), first, start)
  summary_is_exact(summary_of(second), second, end_of(first, start))
  end_of_joined(first, second, start)
  slack_is_absorbed(whole)
  slack_is_absorbed(both)
}

pub proof fn summaries_join<T: Owned>(
  a: Stretch,
  first: [Item<T>],
  b: Stretch,
  second: [Item<T>],
  both: Stretch,
) {
  require summarizes(a, first), summarizes(b, second), are_joined(a, b, both)

  claim summarizes(both, first + second)

  summary_is_exact(b, second, a.size)
  end_of_joined(first, second, 0)
  strictest_of_joined(first, second)
  slack_of_joined(first, second)
}

pub proof fn same_shapes_have_one_summary<T: Owned>(a: [Item<T>], b: [Item<T>], count: Int) {
  require have_same_shapes(a, b), 0 <= count <= a.size
  decreases count

  claim end_of(a[..count], 0) == end_of(b[..count], 0)
  claim strictest_of(a[..count]) == strictest_of(b[..count])
  claim slack_of(a[..count]) == slack_of(b[..count])

  if count > 0 { same_shapes_have_one_summary(a, b, count - 1) }
}

pub spec fn has_stricter<T: Owned>(items: [Item<T>], limit: Int) -> Bool {
  items.size > 0 and strictest_of(items) > limit
}

pub proof fn one_is_strictest<T: Owned>(items: [Item<T>]) {
  decreases items.size

  claim items.size == 0 or any item in items { item.power() == strictest_of(items) }

  if items.size > 0 { one_is_strictest(items[..items.size - 1]) }
}
