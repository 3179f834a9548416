// What it means to lay items out one by one. The claims are written in these terms.

part proofs/layout

import ./item { Item, Placement, max_count }
import ./stretch { Alignment, Bytes, Word, aligned, next_multiple, shift_passes }

// Where the items end, if whatever is before them ends at `start`.
pub spec fn end_of<T: Owned>(items: [Item<T>], start: Int) -> Int {
  opaque

  claim if start >= 0 { result >= start }
  claim if items.size == 0 { result == start }

  if items.size == 0 { return start }
  last = items[items.size - 1]
  next_multiple(end_of(items[..items.size - 1], start), last.alignment) + last.size
}

// Where the items before an index end.
pub spec fn end_before<T: Owned>(items: [Item<T>], index: Int) -> Int {
  end_of(items[..min(max(index, 0), items.size)], 0)
}

// Where the item at an index starts.
pub spec fn offset_of<T: Owned>(items: [Item<T>], index: Int) -> Int {
  if not 0 <= index < items.size { return end_of(items, 0) }
  next_multiple(end_of(items[..index], 0), items[index].alignment)
}

// Whether a placement is exactly right for one of the items, if the first has the index `first`.
pub spec fn is_placed<T: Owned>(at: Placement, items: [Item<T>], first: Int, start: Int) -> Bool {
  index = at.index - first
  0 <= index < items.size
    and at.size == items[index].size
    and at.alignment == items[index].alignment
    and at.offset == next_multiple(end_of(items[..index], start), at.alignment)
    and at.padding == at.offset - end_of(items[..index], start)
}

pub spec fn fits<T: Owned>(items: [Item<T>]) -> Bool { end_of(items, 0) <= Int.max_value() }

// Whether the items' indexes and offsets would all fit, if they began at an index and an offset.
pub spec fn fits_at<T: Owned>(items: [Item<T>], first: Int, start: Int) -> Bool {
  0 <= first
    and first + items.size <= max_count
    and 0 <= start
    and end_of(items, start) <= Int.max_value()
}

pub spec fn with_inserted<T: Owned>(items: [Item<T>], index: Size, item: Item<T>) -> [Item<T>] {
  if index > items.size { items } else { items[..index] + [item] + items[index..] }
}

pub spec fn with_resized<T: Owned>(items: [Item<T>], index: Size, size: Bytes) -> [Item<T>] {
  if index >= items.size { items } else { items.with_item_at(index, Item { ..items[index], size }) }
}

pub spec fn with_realigned<T: Owned>(
  items: [Item<T>],
  index: Size,
  alignment: Alignment,
) -> [Item<T>] {
  if index >= items.size { return items }
  items.with_item_at(index, Item { ..items[index], alignment })
}

// Whether two lists are the same, apart from the value of the item at an index.
pub spec fn differ_in_value<T: Owned>(a: [Item<T>], b: [Item<T>], index: Int) -> Bool {
  0 <= index < a.size
    and a.size == b.size
    and a[index].size == b[index].size
    and a[index].alignment == b[index].alignment
    and every other in 0..a.size { other == index or identical(a[other], b[other]) }
}

// Whether `part` is the items from the index `first` on, and those before it end at `start`.
pub spec fn lies_at<T: Owned>(part: [Item<T>], items: [Item<T>], first: Int, start: Int) -> Bool {
  opaque

  claim if result {
    first + part.size <= items.size and fits_at(part, first, start) and fits_at(items, 0, 0)
  } by {
    if result {
      end_of_range(items, first, first + part.size)
      ends_are_in_order(items, 0, first + part.size, 0)
    }
  }

  0 <= first
    and first + part.size <= items.size
    and fits_at(items, 0, 0)
    and identical(items[first..first + part.size], part)
    and start == end_before(items, first)
}

// Whether this is the first of the items from `from` on whose power is over a limit, or is none
// because there's no such item.
pub spec fn is_next_over<T: Owned>(found: Size?, items: [Item<T>], from: Int, limit: Int) -> Bool {
  (if found is some(index) {
    from <= index < items.size and items[index].power() > limit
  } else {
    true
  }) and are_within_limit(items, from, found else items.size, limit)
}

pub spec fn are_within_limit<T: Owned>(items: [Item<T>], from: Int, to: Int, limit: Int) -> Bool {
  every index in max(from, 0)..min(to, items.size) { items[index].power() <= limit }
}

// Whether this is where the items end, or is none because that's past the largest Int.
pub spec fn is_checked_end<T: Owned>(end: Bytes?, items: [Item<T>], start: Int) -> Bool {
  if end is some(exact) {
    exact == end_of(items, start)
  } else {
    end_of(items, start) > Int.max_value()
  }
}
