// Why 16 bits and a count of wraps are enough to give a start, and an item's size.

part of starts

// The number that's kept for a slot, and the one that would be kept for some start.
pub spec fn Starts.stored(self, slot: LeafSlot) -> Int {
  if @wide is some(wide) { wide.value[slot] } else { Int(@low_bits[slot]) }
}

pub spec fn Starts.form_of(self, start: Int) -> Int {
  if @is_wide() { start } else { start & 0xffff }
}

pub spec fn Starts.start(self, slot: LeafSlot) -> Int {
  opaque
  @stored(slot) + if @is_wide() { 0 } else { wraps_before(@wraps, slot) * 0x1_0000 }
}

spec fn wraps_before(wraps: u64, slot: LeafSlot) -> Int { (wraps & bits_below(slot)).count_ones() }

pub spec fn are_narrow<T: Owned>(items: [Item<T>]) -> Bool {
  every item in items { item.size + item.alignment <= 0x1_0000 }
}

// Whether these are the starts of some items, though the wraps may be out of date.
pub spec fn Starts.stores<T: Owned>(self, items: [Item<T>]) -> Bool {
  items.size < leaf_width
    and fits(items)
    and (@is_wide() or are_narrow(items))
    and every slot in 0..leaf_width { @stored(slot) == @form_of(end_before(items, slot)) }
}

pub spec fn Starts.describes<T: Owned>(self, items: [Item<T>]) -> Bool {
  opaque

  claim if result { items.size < leaf_width and fits(items) }

  @stores(items)
    and (@is_wide() or every slot in 0..leaf_width - 1 {
      has_bit(@wraps, slot) == (@low_bits[slot + 1] < @low_bits[slot])
    })
}

pub proof fn Starts.has_each_start<T: Owned>(self, items: [Item<T>]) {
  require @describes(items)

  claim @stores(items)
  claim every slot in 0..leaf_width { @start(slot) == end_before(items, slot) } by {
    @has_start(items, slot)
  }
}

pub proof fn Starts.has_start<T: Owned>(self, items: [Item<T>], slot: LeafSlot) {
  require @describes(items)
  decreases slot

  claim @start(slot) == end_before(items, slot)

  unfold @describes(items)
  if not @is_wide() {
    one_more_wrap(@wraps, slot)
    if slot > 0 {
      @has_start(items, slot - 1)
      if slot <= items.size { end_of_one_more(items, slot - 1, 0) }
      prove 0 <= end_before(items, slot) - end_before(items, slot - 1) < 0x1_0000
    }
  }
}

pub proof fn Starts.ignores_values<T: Owned>(self, items: [Item<T>], was: [Item<T>]) {
  require @describes(was), have_same_shapes(items, was)

  claim @describes(items)

  prove every slot in 0..leaf_width { end_before(items, slot) == end_before(was, slot) } by {
    same_shapes_end_alike(items, was, min(slot, items.size), 0)
  }
}

proof fn one_more_wrap(wraps: u64, slot: LeafSlot) {
  claim wraps_before(wraps, slot)
    == if slot == 0 {
      0
    } else {
      wraps_before(wraps, slot - 1) + Int(has_bit(wraps, slot - 1))
    } by bits
}

proof fn low_bits_align_alike(start: Bytes, power: Power) {
  require mask_of(power) <= 0xffff

  claim aligned(start, power) == aligned(start & 0xffff, power) + start - (start & 0xffff)

  shift_passes(start & 0xffff, start - (start & 0xffff), power)
}
