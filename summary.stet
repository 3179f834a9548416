// What a node tells its parent about itself.

part proofs/summary

import ./item { Item }
import ./layout { end_of, end_of_joined, fits, have_same_shapes, later_start_ends_later }
import ./stretch {
  Bytes, Power, Stretch, aligned, are_joined, joined_slack, joined_slack_extends, joining_is_exact,
  low_bits_of, low_bits_twice, mask_of, slack_is_absorbed,
}

// A node's front is the items before the first of its strictest ones. Most ripples cross the front
// unchanged and begin a move just after it, which the parent can then report without reading the
// node.
pub data Summary { count: Int = 0, stretch: Stretch = Stretch {}, front: Front = Front {} }

pub data Front { count: Int = 0, stretch: Stretch = Stretch {} }

// Whether this is the summary of some items. A front that's as strict as the whole says nothing.
pub spec fn Summary.is_of<T: Owned>(self, items: [Item<T>]) -> Bool {
  @count == items.size and summarizes(@stretch, items) and @front.is_of(items)
}

pub spec fn Front.is_of<T: Owned>(self, items: [Item<T>]) -> Bool {
  (@stretch.power == strictest_of(items) and @stretch.size <= end_of(items, 0))
    or (0 <= @count < items.size
      and summarizes(@stretch, items[..@count])
      and items[@count].power() == strictest_of(items))
}

pub spec fn summarizes<T: Owned>(stretch: Stretch, items: [Item<T>]) -> Bool {
  stretch.size == end_of(items, 0)
    and stretch.power == strictest_of(items)
    and stretch.slack == slack_of(items)
}

// The greatest power of any of the items.
pub spec fn strictest_of<T: Owned>(items: [Item<T>]) -> Power {
  opaque

  claim if items.size == 0 { result == 0 }

  if items.size == 0 { return 0 }
  max(strictest_of(items[..items.size - 1]), items[items.size - 1].power())
}

// The slack that comes of joining the items one by one.
pub spec fn slack_of<T: Owned>(items: [Item<T>]) -> Bytes {
  opaque

  claim if items.size == 0 { result == 0 }

  if items.size == 0 { return 0 }
  (earlier, last) = (items[..items.size - 1], items[items.size - 1])
  joined_slack(slack_of(earlier), strictest_of(earlier), -end_of(earlier, 0), last.power())
}
