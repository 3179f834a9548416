// A leaf's row of starts, in its narrow and wide forms.

part proofs/starts

import masks
import ./item { Item }
import ./layout {
  end_before, end_of_one_more, ends_are_in_order, fits, have_same_shapes, same_shapes_end_alike,
}
import ./powers { LeafSlot, bits_below, leaf_width }
import ./stretch { Bytes, Power, Stretch, align, aligned, mask_of, shift_passes }

// A slot's start is where the items before it end, so every unused slot has the leaf's whole size.
//
// The narrow form keeps the low 16 bits of each start, and a bit in `wraps` for each item across
// which they wrap. With an item of 64 KB or more, the starts are in `wide` instead.
pub type Starts {
  low_bits: [u16; leaf_width] = [0; leaf_width],
  wraps: u64 = 0,
  wide: Box<[Bytes; leaf_width]>? = none,
}

pub fn Starts.new() -> Starts { Starts {} }

pub fn Starts.is_wide(self) -> Bool { @wide is not none }

// Whether an item and any padding that it can have take under 64 KB, so that the low 16 bits of the
// starts wrap at most once across it.
pub fn is_narrow(item: Stretch) -> Bool { item.size <= u16.max_value() - mask_of(item.power) }

pub inline fn Starts.at(self, slot: LeafSlot) -> Bytes {
  claim result == @start(slot)

  if @wide is some(wide) { wide.value[slot] } else { @narrow_at(slot) }
}

pub inline fn Starts.narrow_at(self, slot: LeafSlot) -> Bytes {
  claim if not @is_wide() { result == @start(slot) }

  ((@wraps & bits_below(slot)).count_ones() << 16) + @low_bits[slot]
}

// Returns the size of the item in a slot.
internal inline fn Starts.size_at<T: Owned>(
  self,
  slot: LeafSlot,
  power: Power,
  items: ProofOnly<List<Item<T>>>,
) -> Bytes {
  proved require @describes(items) and slot < items.size and power == items[slot].power()

  claim result == items[slot].size

  proof unfold @describes(items)
  proof end_of_one_more(items, slot, 0)
  proof ends_are_in_order(items, slot, slot + 1, 0)
  if @wide is some(wide) { return wide.value[slot + 1] - align(wide.value[slot], power) }
  proof low_bits_align_alike(end_before(items, slot), power)
  @low_bits[slot + 1] -% u16.wrap(align(@low_bits[slot], power))
}

// Returns the last slot whose start is at an offset or before it.
internal inline fn Starts.last_up_to(self, offset: Bytes) -> LeafSlot {
  proved require @stored(0) == 0

  if @wide is some(wide) {
    return wide.value.partition_point(start => start <= offset) - 1
  }

  // Wraps divide the items into pages, by the 64 KB in which they end. The offset is usually in the
  // first page or the second, so choosing between those takes no branch.
  (page, low) = (offset >> 16, u16.wrap(offset))
  var wraps = @wraps
  for _ in 1..min(page, leaf_width) { wraps = masks.clear_first_set_bit(wraps) }
  from_page = if page == 0 { u64.max_value() } else { wraps | (0 -% wraps) }
  next_pages = if page == 0 { wraps } else { masks.clear_first_set_bit(wraps) }
  ends_later = masks.bitmask_x64(k => @low_bits[k] > low) >> 1
  min(((ends_later & from_page) | next_pages).trailing_zeros(), leaf_width - 1)
}

// Keeps the starts in full, if an item of this shape needs that.
internal inline fn Starts.make_room_for<T: Owned>(
  edit self,
  item: Stretch,
  items: ProofOnly<List<Item<T>>>,
) {
  proved require @describes(items)

  claim @describes(items) and (@is_wide() or is_narrow(item))

  if not is_narrow(item) and @wide is none { @widen(items) }
}

internal fn Starts.widen<T: Owned>(edit self, items: ProofOnly<List<Item<T>>>) {
  proved require @describes(items) and not @is_wide()

  claim @describes(items) and @is_wide()

  proof @has_each_start(items)
  var row: [Bytes; leaf_width] = [0; leaf_width]
  for slot in 0..leaf_width { row[slot] = @narrow_at(slot) }

  @wide = Box.of(row)
}

// Adds a start at a slot, and drops the last.
pub inline fn Starts.insert(edit self, slot: LeafSlot, start: Bytes) {
  claim @is_wide() == (old self).is_wide()
  claim every k in 0..leaf_width {
    @stored(k)
      == if k < slot {
        (old self).stored(k)
      } else if k == slot {
        @form_of(start)
      } else {
        (old self).stored(k - 1)
      }
  }

  if edit @wide is some(wide) {
    wide.value.copy_items(slot, slot + 1, leaf_width - 1 - slot)
    wide.value[slot] = start
    return
  }

  var row = copy @low_bits
  for k in 0..leaf_width { row[k] = @low_bits[max(k - 1, 0)] }
  for k in 0..leaf_width {
    row[k] = if u16(k) > u16(slot) { row[k] } else { @low_bits[k] }
  }

  for k in 0..leaf_width {
    @low_bits[k] = if u16(k) == u16(slot) { u16.wrap(start) } else { row[k] }
  }
}

// Drops the start in a slot, and repeats the last.
pub inline fn Starts.remove(edit self, slot: LeafSlot) {
  claim @is_wide() == (old self).is_wide()
  claim every k in 0..leaf_width {
    @stored(k) == (old self).stored(if k < slot { k } else { min(k + 1, leaf_width - 1) })
  }

  if edit @wide is some(wide) {
    return wide.value.copy_items(slot + 1, slot, leaf_width - 1 - slot)
  }

  var row = copy @low_bits
  for k in 0..leaf_width { row[k] = @low_bits[min(k + 1, leaf_width - 1)] }
  for k in 0..leaf_width {
    @low_bits[k] = if u16(k) >= u16(slot) { row[k] } else { @low_bits[k] }
  }
}

pub inline fn Starts.set(edit self, slot: LeafSlot, start: Bytes) {
  claim @is_wide() == (old self).is_wide()
  claim every k in 0..leaf_width {
    @stored(k) == if k == slot { @form_of(start) } else { (old self).stored(k) }
  }

  if edit @wide is some(wide) {
    wide.value[slot] = start
  } else {
    @low_bits[slot] = u16.wrap(start)
  }
}

pub inline fn Starts.set_from(edit self, slot: LeafSlot, start: Bytes) {
  claim @is_wide() == (old self).is_wide()
  claim every k in 0..leaf_width {
    @stored(k) == if k >= slot { @form_of(start) } else { (old self).stored(k) }
  }

  if edit @wide is some(wide) { return wide.value[slot..].fill(start) }
  fill_from(edit @low_bits, slot, u16.wrap(start))
}

internal inline fn Starts.shift_narrow(edit self, shifts: [u16; leaf_width]) {
  proved require not @is_wide()

  claim not @is_wide()
  claim every k in 0..leaf_width { @stored(k) == @form_of((old self).stored(k) + shifts[k]) }

  for k in 0..leaf_width { @low_bits[k] = @low_bits[k] +% shifts[k] }
}

internal inline fn Starts.shift_wide(edit self, shifts: [Int; leaf_width]) {
  proved require @is_wide()
    and every k in 0..leaf_width { 0 <= @stored(k) + shifts[k] <= Int.max_value() }

  claim @is_wide()
  claim every k in 0..leaf_width { @stored(k) == (old self).stored(k) + shifts[k] }

  edit wide = @wide else panic("the caller has checked")
  for k in 0..leaf_width { wide.value[k] += shifts[k] }
}

// This has to follow any change to the low bits.
internal inline fn Starts.find_wraps<T: Owned>(edit self, items: ProofOnly<List<Item<T>>>) {
  proved require @stores(items)

  claim @describes(items)

  var ends = copy @low_bits
  for k in 0..leaf_width { ends[k] = @low_bits[min(k + 1, leaf_width - 1)] }
  @wraps = masks.bitmask_x64(k => ends[k] < @low_bits[k])
}

pub inline fn fill_from(edit row: [u16; leaf_width], slot: LeafSlot, value: u16) {
  claim every k in 0..leaf_width {
    row[k] == if k >= slot { value } else { (old row)[k] }
  }

  for k in 0..leaf_width {
    row[k] = if u16(k) >= u16(slot) { value } else { row[k] }
  }
}

pub inline fn fill_wide_from(edit row: [Int; leaf_width], slot: LeafSlot, value: Int) {
  claim every k in 0..leaf_width {
    row[k] == if k >= slot { value } else { (old row)[k] }
  }

  for k in 0..leaf_width {
    row[k] = if k >= slot { value } else { row[k] }
  }
}
