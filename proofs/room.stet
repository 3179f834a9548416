// Where the items end after each kind of edit, which decides whether it fits.

import ../change { Change }
import ../edits { Request }
import ../item { Item }
import ../layout {
  end_of, end_of_one_more, fits, later_start_ends_later, offset_of, shift_passes_through,
  with_resized,
}
import ../stretch { Alignment, Bytes, Stretch, aligned, power_of }

pub proof fn end_after_insert<T: Owned>(items: [Item<T>], index: Size, item: Item<T>) {
  spec change = Change<T>.of_insert(items, index, item)

  require index <= items.size, fits(items)

  claim identical(change, Request<T>.insert(item).change_to(items, index))
    and change.leaves_earlier_items()
  claim end_of(change.after, 0)
    == end_of(items[index..], item.stretch().exact_end(end_of(items[..index], 0)))
  claim item.stretch().exact_end(end_of(items[..index], 0)) >= 0
  claim if item.size + item.alignment <= 1 << 62 {
    end_of(change.after, 0) <= end_of(items, 0) + (1 << 62)
  }

  start = end_of(items[..index], 0)
  end_splits(change.after, index + 1)
  growth_is_limited(items[index..], start, end_of(change.after[..index + 1], 0))
}

pub proof fn end_after_resize<T: Owned>(items: [Item<T>], index: Size, size: Bytes) {
  spec change = Change<T>.of_resize(items, index, size)

  require index < items.size, fits(items)

  claim identical(change, Request<T>.resize(size).change_to(items, index))
    and change.leaves_earlier_items()
  claim end_of(change.after, 0) == end_of(items[index + 1..], offset_of(items, index) + size)
  claim if size <= 1 << 62 { end_of(change.after, 0) <= end_of(items, 0) + (1 << 62) }

  end_splits(change.after, index + 1)
  growth_is_limited(
    items[index + 1..],
    end_of(items[..index + 1], 0),
    offset_of(items, index) + size,
  )
}

pub proof fn end_after_realign<T: Owned>(items: [Item<T>], index: Size, alignment: Alignment) {
  spec change = Change<T>.of_realign(items, index, alignment)
  spec (start, power) = (end_of(items[..index], 0), power_of(alignment))
  spec end = aligned(start, power) + items[index].size

  require index < items.size, fits(items)

  claim identical(change, Request<T>.realign(alignment).change_to(items, index))
    and change.leaves_earlier_items()
  claim end == Stretch { size: items[index].size, power }.exact_end(start)
  claim end_of(change.after, 0) == end_of(items[index + 1..], end)
  claim end_of(change.after, 0) <= end_of(items, 0) + (1 << 62)

  prove change.after[index].power() == power
  end_of_one_more(change.after, index, 0)
  end_splits(items, index + 1)
  growth_is_limited(items[index + 1..], end_of(items[..index + 1], 0), end)
}

pub proof fn removal_fits<T: Owned>(items: [Item<T>], index: Size) {
  spec change = Change<T>.of_remove(items, index)

  require index < items.size, fits(items)

  claim identical(change, Request<T>.remove.change_to(items, index))
    and change.leaves_earlier_items()
  claim end_of(change.after, 0) <= end_of(items, 0)
}

pub proof fn shrinking_fits<T: Owned>(items: [Item<T>], index: Size, size: Bytes) {
  require index < items.size, fits(items), size <= items[index].size

  claim fits(with_resized(items, index, size))

  end_splits(items, index + 1)
  later_start_ends_later(
    items[index + 1..],
    offset_of(items, index) + size,
    end_of(items[..index + 1], 0),
  )
}

proof fn end_splits<T: Owned>(items: [Item<T>], index: Int) {
  require 0 <= index <= items.size

  claim end_of(items, 0) == end_of(items[index..], end_of(items[..index], 0))
}

// Every alignment divides 2^62, so a start that's at most that much later ends at most that much
// later.
proof fn growth_is_limited<T: Owned>(items: [Item<T>], start: Int, later: Int) {
  require start >= 0, later >= 0

  claim if start <= Int.max_value() and later <= start + (1 << 62) {
    end_of(items, later) <= end_of(items, start) + (1 << 62)
  }

  if start <= Int.max_value() and later <= start + (1 << 62) {
    later_start_ends_later(items, later, start + (1 << 62))
    shift_passes_through(items, start, 1 << 62)
  }
}
