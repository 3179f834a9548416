// Facts about laying out one list of items after another.

part of layout

pub proof fn end_of_joined<T: Owned>(first: [Item<T>], second: [Item<T>], start: Int) {
  claim end_of(first + second, start) == end_of(second, end_of(first, start))
}

pub proof fn placed_in_middle<T: Owned>(
  at: Placement,
  before: [Item<T>],
  middle: [Item<T>],
  after: [Item<T>],
  first: Int,
  start: Int,
) {
  require is_placed(at, middle, first + before.size, end_of(before, start))

  claim is_placed(at, before + middle + after, first, start)

  index = at.index - first - before.size
  prove identical((before + middle + after)[..at.index - first], before + middle[..index])
  end_of_joined(before, middle[..index], start)
}

pub proof fn summaries_join<T: Owned>(
  first: Stretch,
  first_items: [Item<T>],
  second: Stretch,
  second_items: [Item<T>],
) {
  require summarizes(first, first_items), summarizes(second, second_items)

  claim every start: Bytes {
    is_same_end(second.exact_end(first.exact_end(start)), end_of(first_items + second_items, start))
  } by {
    end_of_joined(first_items, second_items, start)
    middle = end_of(first_items, start)
    prove is_same_end(first.exact_end(start), middle)
    prove if middle <= Int.max_value() {
      is_same_end(second.exact_end(middle), end_of(second_items, middle))
    }
  }
}

pub proof fn items_are_in_order<T: Owned>(items: [Item<T>]) {
  claim every index, item in items {
    every later in index + 1..=items.size {
      offset_of(items, index) + item.size <= end_of(items[..later], 0)
    }
  } by {
    prove identical(items[..later], items[..index + 1] + items[index + 1..later])
    end_of_joined(items[..index + 1], items[index + 1..later], 0)
  }
}
