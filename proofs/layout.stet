// Facts about laying out one list of items after another.

part of layout

pub proof fn end_of_joined<T: Owned>(first: [Item<T>], second: [Item<T>], start: Int) {
  claim end_of(first + second, start) == end_of(second, end_of(first, start))
}

pub proof fn items_are_in_order<T: Owned>(items: [Item<T>]) {
  claim every index, item in items {
    every later in index + 1..=items.size {
      offset_of(items, index) + item.size <= end_of(items[..later], 0)
    }
  }
}

pub proof fn end_of_range<T: Owned>(items: [Item<T>], from: Int, to: Int) {
  require 0 <= from <= to <= items.size

  claim end_before(items, to) == end_of(items[from..to], end_before(items, from))

  end_of_joined(items[..from], items[from..to], 0)
}

// Starts that differ by a multiple of the strictest alignment give the same padding throughout.
pub proof fn shift_passes_through<T: Owned>(
  items: [Item<T>],
  a: Int,
  b: Int,
  strictest: Alignment,
) {
  require a >= 0, b >= 0, a % strictest == b % strictest
  require every item in items { item.alignment <= strictest }

  claim end_of(items, b) - end_of(items, a) == b - a

  if items.size > 0 {
    earlier = items[..items.size - 1]
    alignment = items[items.size - 1].alignment
    distance = max(a, b) - min(a, b)
    shift_passes_through(earlier, a, b, strictest)
    division_is_unique(distance, strictest, max(a, b) / strictest - min(a, b) / strictest, 0)
    multiple_passes_through(end_of(earlier, min(a, b)), alignment, distance)
  }
}

pub proof fn values_take_no_room<T: Owned>(a: [Item<T>], b: [Item<T>], index: Int) {
  require differ_in_value(a, b, index)

  claim every start: Bytes { end_of(a, start) == end_of(b, start) }
}
