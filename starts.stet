// A leaf's row of starts, in its narrow and wide forms.

part of leaf

inline fn Leaf.start(self, slot: Slot) -> Bytes {
  if @wide is some(wide) { wide.value[slot] } else { @narrow[slot] }
}

// Returns where the last item ends if the leaf starts at 0.
inline fn Leaf.size(self) -> Bytes { @start(width - 1) }

// Returns how many of the starts are at an offset or before it.
inline fn Leaf.count_starts_up_to(self, offset: Bytes) -> Size {
  if @wide is some(wide) { return wide.value.partition_point(start => start <= offset) }

  // Two masks of 32 bits compile to fewer instructions than one of 64.
  limit = u32(min(offset, Int(u32.max_value())))
  first = masks.bitmask_x32(k => @narrow[k] > limit)
  second = masks.bitmask_x32(k => @narrow[k + 32] > limit)
  width - first.count_ones() - second.count_ones()
}

// Repeats the start in a slot, and drops the last.
inline fn Leaf.repeat_start(edit self, slot: Slot) {
  if edit @wide is some(wide) {
    return wide.value.copy_items(slot, slot + 1, width - 1 - slot)
  }

  var moved = copy @narrow
  for k in 0..width { moved[k] = @narrow[max(k - 1, 0)] }
  for k in 0..width {
    @narrow[k] = if u32(k) > u32(slot) { moved[k] } else { @narrow[k] }
  }
}

// Drops the start in a slot, and repeats the last.
inline fn Leaf.remove_start(edit self, slot: Slot) {
  if edit @wide is some(wide) {
    return wide.value.copy_items(slot + 1, slot, width - 1 - slot)
  }

  var moved = copy @narrow
  for k in 0..width { moved[k] = @narrow[min(k + 1, width - 1)] }
  for k in 0..width {
    @narrow[k] = if u32(k) >= u32(slot) { moved[k] } else { @narrow[k] }
  }
}

inline fn Leaf.fill_starts_from(edit self, slot: Slot, start: Bytes) {
  if @wide is none and u32.of(start) is some(narrow) {
    fill_from(edit @narrow, slot, narrow)
  } else {
    for k in slot..width { @set_start(k, start) }
  }
}

fn Leaf.set_start(edit self, slot: Slot, start: Bytes) {
  if @wide is none and start > u32.max_value() {
    var row: [Bytes; width] = [0; width]
    for k in 0..width { row[k] = @narrow[k] }
    @wide = Box.of(row)
  }

  if edit @wide is some(wide) { wide.value[slot] = start } else { @narrow[slot] = u32(start) }
}

inline fn fill_from(edit row: [u32; width], slot: Slot, value: u32) {
  for k in 0..width {
    row[k] = if u32(k) >= u32(slot) { value } else { row[k] }
  }
}
