// A leaf's row of starts, in its narrow and wide forms.

part of leaf

// Whether an item and any padding that it can have take under 64 KB, so that the low 16 bits of the
// starts wrap at most once across it.
fn is_narrow(item: Stretch) -> Bool { item.size <= u16.max_value() - mask_of(item.power) }

inline fn Leaf.start(self, slot: Slot) -> Bytes {
  if @wide is some(wide) { wide.value[slot] } else { @narrow_start(slot) }
}

inline fn Leaf.narrow_start(self, slot: Slot) -> Bytes {
  ((@wraps & bits_below(slot)).count_ones() << 16) + @low_bits[slot]
}

// Returns the summary of one item.
inline fn Leaf.shape(self, slot: Slot) -> Stretch {
  power = @powers.at(slot)
  if @wide is some(wide) {
    return Stretch { size: wide.value[slot + 1] - align(wide.value[slot], power), power }
  }

  Stretch { size: @low_bits[slot + 1] -% u16.wrap(align(@low_bits[slot], power)), power }
}

// Returns the last slot whose start is at an offset or before it.
inline fn Leaf.last_start_up_to(self, offset: Bytes) -> Slot {
  if @wide is some(wide) {
    return wide.value.partition_point(start => start <= offset) - 1
  }

  // Wraps divide the items into pages, by the 64 KB in which they end. The offset is usually in the
  // first page or the second, so choosing between those takes no branch.
  (page, low) = (offset >> 16, u16.wrap(offset))
  var wraps = @wraps
  for _ in 1..min(page, width) { wraps = masks.clear_first_set_bit(wraps) }
  from_page = if page == 0 { u64.max_value() } else { wraps | (0 -% wraps) }
  next_pages = if page == 0 { wraps } else { masks.clear_first_set_bit(wraps) }
  ends_later = masks.bitmask_x64(k => @low_bits[k] > low) >> 1
  min(((ends_later & from_page) | next_pages).trailing_zeros(), width - 1)
}

// Has the leaf keep its starts in full, if an item of this shape needs that.
inline fn Leaf.make_room_for(edit self, item: Stretch) {
  if not is_narrow(item) and @wide is none { @widen() }
}

fn Leaf.widen(edit self) {
  var row: [Bytes; width] = [0; width]
  for slot in 0..width { row[slot] = @narrow_start(slot) }
  @wide = Box.of(row)
}

// Adds a start at a slot, and drops the last.
inline fn Leaf.insert_start(edit self, slot: Slot, start: Bytes) {
  if edit @wide is some(wide) {
    wide.value.copy_items(slot, slot + 1, width - 1 - slot)
    wide.value[slot] = start
    return
  }

  var row = copy @low_bits
  for k in 0..width { row[k] = @low_bits[max(k - 1, 0)] }
  for k in 0..width {
    row[k] = if u16(k) > u16(slot) { row[k] } else { @low_bits[k] }
  }

  for k in 0..width {
    @low_bits[k] = if u16(k) == u16(slot) { u16.wrap(start) } else { row[k] }
  }
}

// Drops the start in a slot, and repeats the last.
inline fn Leaf.remove_start(edit self, slot: Slot) {
  if edit @wide is some(wide) {
    return wide.value.copy_items(slot + 1, slot, width - 1 - slot)
  }

  var row = copy @low_bits
  for k in 0..width { row[k] = @low_bits[min(k + 1, width - 1)] }
  for k in 0..width {
    @low_bits[k] = if u16(k) >= u16(slot) { row[k] } else { @low_bits[k] }
  }
}

inline fn Leaf.set_start(edit self, slot: Slot, start: Bytes) {
  if edit @wide is some(wide) {
    wide.value[slot] = start
  } else {
    @low_bits[slot] = u16.wrap(start)
  }
}

inline fn Leaf.fill_starts_from(edit self, slot: Slot, start: Bytes) {
  if edit @wide is some(wide) { return wide.value[slot..].fill(start) }
  fill_from(edit @low_bits, slot, u16.wrap(start))
}

// This has to follow any change to the low bits.
inline fn Leaf.find_wraps(edit self) {
  var ends = copy @low_bits
  for k in 0..width { ends[k] = @low_bits[min(k + 1, width - 1)] }
  @wraps = masks.bitmask_x64(k => ends[k] < @low_bits[k])
}

inline fn fill_from(edit row: [u16; width], slot: Slot, value: u16) {
  for k in 0..width {
    row[k] = if u16(k) >= u16(slot) { value } else { row[k] }
  }
}

inline fn fill_wide_from(edit row: [Int; width], slot: Slot, value: Int) {
  for k in 0..width {
    row[k] = if k >= slot { value } else { row[k] }
  }
}
