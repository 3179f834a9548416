// What a leaf's fields say about its items, at rest and in the middle of an edit.

part of leaf

pub spec fn Leaf.is_valid(self) -> Bool {
  @starts.describes(@items)
    and @powers.describes(@items)
    and @size == end_of(@items, 0)
    and are_values_of(@values, @items)
}

pub spec fn are_values_of<T: Owned>(values: [T], items: [Item<T>]) -> Bool {
  opaque

  claim if result { values.size == items.size }

  values.size == items.size and every k in 0..items.size { identical(values[k], items[k].value) }
}

pub spec fn are_shapes_of<T: Owned>(shapes: [Stretch], items: [Item<T>]) -> Bool {
  opaque

  claim if result { shapes.size == items.size }

  shapes.size == items.size and every k in 0..items.size {
    shapes[k] == Stretch { size: items[k].size, power: items[k].power() }
  }
}

// Whether `change` is an edit at a slot of this leaf, and the one that the ripple is to follow.
spec fn Leaf.is_ready(
  self,
  change: Change<T>,
  slot: Int,
  first: Int,
  start: Int,
  ripple: Ripple<T>,
) -> Bool {
  @is_valid()
    and identical(@items, change.before)
    and change.keeps_first(slot)
    and change.is_part_of(ripple.change, first, start)
    and ripple.is_new()
}

spec fn Leaf.can_sweep(self, change: Change<T>, from: Int, before: Stretch) -> Bool {
  @is_valid()
    and identical(@items, change.before)
    and change.is_possible()
    and from == change.old_index(change.first_untouched)
    and summarizes(before, change.after[..change.first_untouched])
}

// How far a slot's start has moved, as far as a sweep that has reached `end` knows.
spec fn shift_at<T: Owned>(change: Change<T>, end: Int, slot: Int) -> Int {
  if slot + change.added() < change.first_untouched {
    0
  } else {
    change.drift(min(slot, end) + change.added())
  }
}

// The items after the edit have their new starts and peaks, but are still in their old slots.
spec fn Leaf.is_settled(self, was: Leaf<T>, change: Change<T>) -> Bool {
  identical(@items, was.items)
    and identical(@values, was.values)
    and @size == end_of(change.after, 0)
    and @powers.is_swept(change)
    and @starts.is_wide() == was.starts.is_wide()
    and (@starts.is_wide() or are_narrow(change.before))
    and every slot in 0..leaf_width {
      @starts.stored(slot) == @starts.form_of(
        if slot + change.added() < change.first_untouched {
          end_before(change.before, slot)
        } else {
          end_before(change.after, slot + change.added())
        }
      )
    }
}

proof fn one_more_item<T: Owned>(items: [Item<T>], index: Int, before: Stretch, through: Stretch) {
  require 0 <= index < items.size, summarizes(before, items[..index])
  require are_joined(
    before,
    Stretch { size: items[index].size, power: items[index].power() },
    through,
  )

  claim summarizes(through, items[..index + 1])
}

proof fn same_ends<T: Owned>(a: [Item<T>], b: [Item<T>], count: Int) {
  require 0 <= count <= min(a.size, b.size), identical(a[..count], b[..count])

  claim every index in 0..count + 1 { end_before(a, index) == end_before(b, index) }
}

pub proof fn range_of_entries<T: Owned>(
  shapes: [Stretch],
  values: [T],
  items: [Item<T>],
  cut: Int,
) {
  spec end = values.size

  require 0 <= cut <= end <= items.size,
    are_shapes_of(shapes, items),
    are_values_of(values, items[..end])

  claim are_shapes_of(shapes[cut..end], items[cut..end])
  claim are_values_of(values[cut..], items[cut..end]) and are_values_of(values[..cut], items[..cut])
}

proof fn next_item_fits<T: Owned>(items: [Item<T>], index: Int, before: Stretch) {
  spec shape = Stretch { size: items[index].size, power: items[index].power() }

  require 0 <= index < items.size, summarizes(before, items[..index]), fits(items)

  claim shape.exact_end(before.size) <= Int.max_value()
}

proof fn every_end_fits<T: Owned>(items: [Item<T>]) {
  require fits(items)

  claim every index in 0..items.size + 1 { end_before(items, index) <= Int.max_value() }
}
