// A leaf's row of offsets, which takes 32 bits for each unless they don't fit.

import masks
import ./stretch { Bytes }

pub const width = 64

// The offsets never go down. If there's a wide row, the narrow one isn't used.
pub type Starts { narrow: [u32; width] = [0; width], wide: Box<[Bytes; width]>? = none }

pub fn Starts.new() -> Starts { Starts {} }

pub inline fn Starts.at(self, slot: Size) -> Bytes {
  if @wide is some(wide) { wide.value[slot] } else { @narrow[slot] }
}

pub inline fn Starts.last(self) -> Bytes { @at(width - 1) }

// Returns how many of the offsets are no greater than one that's given.
pub inline fn Starts.count_up_to(self, offset: Bytes) -> Size {
  if @wide is some(wide) { return wide.value.partition_point(start => start <= offset) }

  limit = u32(min(offset, Int(u32.max_value())))
  first = masks.bitmask_x32(k => @narrow[k] > limit)
  second = masks.bitmask_x32(k => @narrow[k + 32] > limit)
  width - first.count_ones() - second.count_ones()
}

// Repeats the offset in a slot, and drops the last.
pub inline fn Starts.repeat(edit self, slot: Size) {
  if edit @wide is some(wide) {
    return wide.value.copy_items(slot, slot + 1, width - 1 - slot)
  }

  var moved = copy @narrow
  for k in 0..width { moved[k] = @narrow[max(k - 1, 0)] }
  for k in 0..width {
    @narrow[k] = if u32(k) > u32(slot) { moved[k] } else { @narrow[k] }
  }
}

// Drops the offset in a slot, and repeats the last.
pub inline fn Starts.remove(edit self, slot: Size) {
  if edit @wide is some(wide) {
    return wide.value.copy_items(slot + 1, slot, width - 1 - slot)
  }

  var moved = copy @narrow
  for k in 0..width { moved[k] = @narrow[min(k + 1, width - 1)] }
  for k in 0..width {
    @narrow[k] = if u32(k) >= u32(slot) { moved[k] } else { @narrow[k] }
  }
}

// Adds a shift to each offset, unless that takes a wide row. `last_shift` is the last one in full.
// The others may be cut to 32 bits, since no offset ends up greater than the last.
pub inline fn Starts.try_shift(edit self, shifts: [u32; width], last_shift: Int) -> Bool {
  if @wide is not none or last_shift > Int(u32.max_value() - @narrow[width - 1]) { return false }
  for k in 0..width { @narrow[k] = @narrow[k] +% shifts[k] }
  true
}

// Sets the offsets from a slot on.
pub inline fn Starts.fill_from(edit self, slot: Size, offset: Bytes) {
  if @wide is none and u32.of(offset) is some(narrow) {
    for k in 0..width {
      @narrow[k] = if u32(k) >= u32(slot) { narrow } else { @narrow[k] }
    }
  } else {
    for k in slot..width { @set(k, offset) }
  }
}

pub fn Starts.set(edit self, slot: Size, offset: Bytes) {
  if @wide is none and offset > u32.max_value() {
    var row: [Bytes; width] = [0; width]
    for k in 0..width { row[k] = @narrow[k] }
    @wide = Box.of(row)
  }

  if edit @wide is some(wide) { wide.value[slot] = offset } else { @narrow[slot] = u32(offset) }
}
