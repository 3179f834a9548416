// Facts about laying out one list of items after another.

part of layout

pub proof fn end_of_joined<T: Owned>(first: [Item<T>], second: [Item<T>], start: Int) {
  claim end_of(first + second, start) == end_of(second, end_of(first, start))
}

pub proof fn items_are_in_order<T: Owned>(items: [Item<T>]) {
  claim every index, item in items {
    every later in index + 1..=items.size {
      offset_of(items, index) + item.size <= end_of(items[..later], 0)
    }
  }
}

pub proof fn end_of_range<T: Owned>(items: [Item<T>], from: Int, to: Int) {
  require 0 <= from <= to <= items.size

  claim end_before(items, to) == end_of(items[from..to], end_before(items, from))
}

pub proof fn end_of_one_more<T: Owned>(items: [Item<T>], index: Int, start: Int) {
  spec offset = aligned(end_of(items[..index], start), items[index].power())

  require 0 <= index < items.size

  claim offset == next_multiple(end_of(items[..index], start), items[index].alignment)
  claim end_of(items[..index + 1], start) == offset + items[index].size
}

pub proof fn ends_are_in_order<T: Owned>(items: [Item<T>], from: Int, to: Int, start: Int) {
  require 0 <= from <= to <= items.size, start >= 0

  claim end_of(items[..from], start) <= end_of(items[..to], start) <= end_of(items, start)
}

// A shift that's a multiple of every alignment leaves the padding as it is.
pub proof fn shift_passes_through<T: Owned>(items: [Item<T>], start: Int, shift: Word) {
  require start >= 0, start + shift >= 0
  require every item in items { item.power() <= shift.trailing_zeros() }
  decreases items.size

  claim end_of(items, start + shift) == end_of(items, start) + shift

  if items.size > 0 {
    last = items.size - 1
    shift_passes_through(items[..last], start, shift)
    shift_passes(end_of(items[..last], start), shift, items[last].power())
  }
}

pub proof fn later_start_ends_later<T: Owned>(items: [Item<T>], start: Int, later: Int) {
  require 0 <= start <= later
  decreases items.size

  claim end_of(items, start) <= end_of(items, later)

  if items.size > 0 {
    last = items.size - 1
    later_start_ends_later(items[..last], start, later)
  }
}

pub proof fn values_take_no_room<T: Owned>(a: [Item<T>], b: [Item<T>], index: Int) {
  require differ_in_value(a, b, index)

  claim have_same_shapes(a, b)
  claim every start: Bytes { end_of(a, start) == end_of(b, start) }
}

pub spec fn have_same_shapes<T: Owned>(a: [Item<T>], b: [Item<T>]) -> Bool {
  a.size == b.size
    and every k in 0..a.size { a[k].size == b[k].size and a[k].alignment == b[k].alignment }
}

pub proof fn same_shapes_end_alike<T: Owned>(a: [Item<T>], b: [Item<T>], count: Int, start: Int) {
  require have_same_shapes(a, b), 0 <= count <= a.size
  decreases count

  claim end_of(a[..count], start) == end_of(b[..count], start)

  if count > 0 { same_shapes_end_alike(a, b, count - 1, start) }
}

pub proof fn inside_part<T: Owned>(
  part: [Item<T>],
  items: [Item<T>],
  first: Int,
  start: Int,
  index: Int,
) {
  require lies_at(part, items, first, start), 0 <= index <= part.size

  claim end_before(items, first + index) == end_of(part[..index], start)
  claim end_of(part[..index], 0) <= end_of(part[..index], start) <= end_of(items, 0)
  claim if index < part.size { identical(items[first + index], part[index]) }

  end_of_range(items, first, first + index)
  ends_are_in_order(items, 0, first + index, 0)
  later_start_ends_later(part[..index], 0, start)
}

pub proof fn placed_in_part<T: Owned>(
  at: Placement,
  part: [Item<T>],
  items: [Item<T>],
  first: Int,
  start: Int,
) {
  require lies_at(part, items, first, start), is_placed(at, part, first, start)

  claim is_placed(at, items, 0, 0)

  inside_part(part, items, first, start, at.index - first)
}

pub proof fn halves_fit<T: Owned>(first: [Item<T>], second: [Item<T>]) {
  require fits_at(first + second, 0, 0)

  claim fits_at(first, 0, 0) and fits_at(second, 0, 0)
  claim end_of(second, end_of(first, 0)) == end_of(first + second, 0)

  later_start_ends_later(second, 0, end_of(first, 0))
}

pub proof fn range_fits<T: Owned>(items: [Item<T>], from: Int, to: Int) {
  require fits_at(items, 0, 0), 0 <= from <= to <= items.size

  claim fits_at(items[from..to], 0, 0)

  halves_fit(items[..to], items[to..])
  halves_fit(items[..from], items[from..to])
}
