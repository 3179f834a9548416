// What a branch knows about its children, so that it can choose one without reading any.

import masks
import ./ripple { Ripple }
import ./stretch { Bytes, Power, Stretch, mask_of }
import ./summary { Front, Summary }
import ./tree { Nodes }

// A branch has fewer children than this.
pub const width = 32

pub type Slot = Int where 0 <= it < width

pub type Directory {
  // These describe all the children before a slot, so every unused slot has the branch's totals:
  // how many items they have, where they end if the branch starts at 0, and their greatest power.
  firsts: [Int; width] = [0; width],
  starts: [Int; width] = [0; width],
  strictest: [Power; width] = [0; width],

  // These describe the child in a slot.
  powers: [Power; width] = [0; width],
  details: [Details; width] = [Details {}; width],

  // The branch's own size and slack, and the slot of the first of its strictest children.
  size: Bytes = 0,
  slack: Bytes = 0,
  peak: Slot = 0,
}

// The rest of a child's summary. A front that doesn't fit is recorded as empty and as strict as the
// whole child, so that a ripple has to look inside.
data Details { slack: Bytes = 0, front_size: u32 = 0, front_count: u16 = 0, front_power: Power = 0 }

inline fn Details.of(child: Summary) -> Details {
  (slack, front) = (child.stretch.slack, child.front)
  if u32.of(front.stretch.size) is some(front_size) and u16.of(front.count) is some(front_count) {
    Details { slack, front_size, front_count, front_power: front.stretch.power }
  } else {
    Details { slack, front_power: child.stretch.power }
  }
}

inline fn Details.front(self) -> Stretch {
  Stretch { size: @front_size, power: @front_power, slack: @slack & mask_of(@front_power) }
}

pub simd fn Directory.of(children: [Summary]) -> Directory {
  require children.size < width

  var directory = Directory {}, before = Stretch {}
  for slot in 0..width - 1 {
    child = children.get(slot) else Summary {}
    if child.stretch.power > before.power { directory.peak = slot }
    directory.powers[slot] = child.stretch.power
    directory.details[slot] = Details.of(child)
    before = before.then(child.stretch)
    directory.firsts[slot + 1] = directory.firsts[slot] + child.count
    directory.starts[slot + 1] = before.size
    directory.strictest[slot + 1] = before.power
  }

  (directory.size, directory.slack) = (before.size, before.slack)
  directory
}

pub inline fn Directory.summary(self) -> Summary {
  details = @details[@peak]
  front = Front {
    count: @firsts[@peak] + details.front_count,
    stretch: @before(@peak).then(details.front()),
  }

  Summary {
    count: @firsts[width - 1],
    stretch: Stretch { size: @size, power: @powers[@peak], slack: @slack },
    front,
  }
}

// Returns the number of items in the children before a slot.
pub inline fn Directory.first(self, slot: Slot) -> Int { @firsts[slot] }

// Returns the summary of the children before a slot.
pub inline fn Directory.before(self, slot: Slot) -> Stretch {
  power = @strictest[slot]
  Stretch { size: @starts[slot], power, slack: @slack & mask_of(power) }
}

// Returns the first slot from `from` on whose child has a power over a limit, or 32 if there's
// none.
inline fn Directory.next_over(self, from: Slot, limit: i8) -> Size {
  (masks.bitmask_x32(k => @powers[k] > limit) >> from <<% from).trailing_zeros()
}

// Returns the slot of the child that has the item at an index.
pub inline fn Directory.slot_of(self, index: Int) -> Slot { last_up_to(@firsts, index) }

// Returns the slot of the first child that ends after the offset.
pub inline fn Directory.search(self, offset: Bytes, start: Bytes) -> Slot {
  // The children are shifted by about as much as the start, so the guess is seldom off.
  var slot = min(last_up_to(@starts, offset - start), width - 2)
  while @before(slot).end_from(start) > offset { slot -= 1 }
  while @before(slot + 1).end_from(start) <= offset { slot += 1 }
  slot
}

// Notes the summary of the last child, which is new or has changed at its end. If it has lost
// its strictest item, the next call has to add the child that now has it.
pub inline fn Directory.set_last(edit self, last: Slot, child: Summary) {
  before = @before(last)
  through = before.then(child.stretch)
  if child.stretch.power != @powers[last] {
    @powers[last] = child.stretch.power
    @strictest[last + 1..].fill(through.power)
    if through.power > before.power { @peak = last }
  }

  @details[last] = Details.of(child)
  (@size, @slack) = (through.size, through.slack)
  fill_from(edit @firsts, last + 1, @firsts[last] + child.count)
  fill_from(edit @starts, last + 1, through.size)
}

// Notes that the child in a slot has more items, or fewer.
pub inline fn Directory.add_items(edit self, slot: Slot, added: Int) {
  for k in 0..width {
    @firsts[k] = if k > slot { @firsts[k] + added } else { @firsts[k] }
  }
}

// Notes a child's new summary, lays out the later children again, and takes the ripple across them.
pub inline fn Directory.settle<T: Owned>(
  edit self,
  changed: Slot,
  child: Summary,
  children: Nodes<T>,
  first: Int,
  start: Bytes,
  edit ripple: Ripple<T>,
) {
  if child.stretch.power != @powers[changed] { @set_power(changed, child.stretch.power) }
  @details[changed] = Details.of(child)
  @note_slack(changed, @starts[changed], child.stretch)
  var shift = child.stretch.end_from(@starts[changed]) - @starts[changed + 1], shifts = [0; width]
  fill_from(edit shifts, changed + 1, shift)

  // Both the shift and the ripple pass through a child whose alignment divides them.
  var slot = changed, limit = min(i8(shift.trailing_zeros()), ripple.tolerance)
  while limit < @strictest[width - 1] {
    slot = @next_over(slot + 1, limit)
    if slot >= children.size() { break }

    old_start = @starts[slot]
    later = @padding_of(slot)
    before = Stretch { ..@before(slot), size: old_start + shift }
    if later.power > ripple.tolerance {
      @cross(slot, children, first, before.end_from(start), edit ripple)
    }

    @note_slack(slot, before.size, later)
    shift = later.shift_from(before.size) - later.shift_from(old_start)
    fill_from(edit shifts, slot + 1, shift)
    limit = min(i8(shift.trailing_zeros()), ripple.tolerance)
  }

  @size += shift

  for k in 0..width { @starts[k] = @starts[k] + shifts[k] }
}

// Takes the ripple across all the children, as `settle` does.
pub inline fn Directory.spread<T: Owned>(
  self,
  children: Nodes<T>,
  first: Int,
  start: Bytes,
  edit ripple: Ripple<T>,
) {
  var slot = @next_over(0, ripple.tolerance)
  while slot < children.size() {
    @cross(slot, children, first, @before(slot).end_from(start), edit ripple)
    slot = @next_over(slot + 1, ripple.tolerance)
  }
}

// Takes the ripple across one child, whose power is over its tolerance.
inline fn Directory.cross<T: Owned>(
  self,
  slot: Slot,
  children: Nodes<T>,
  first: Int,
  child_start: Bytes,
  edit ripple: Ripple<T>,
) {
  (child_first, details) = (first + @firsts[slot], @details[slot])
  if details.front_power > ripple.tolerance {
    return children.spread(slot, child_first, child_start, edit ripple)
  }

  front_end = details.front().end_from(child_start)
  ripple.reach(child_first + details.front_count, front_end, @powers[slot])
}

// Changing a child's power can change which of the later ones add bits to the slack.
fn Directory.set_power(edit self, changed: Slot, power: Power) {
  @powers[changed] = power
  @slack = 0
  var strictest: Power = 0, peak = 0
  for slot in 0..width - 1 {
    if @powers[slot] > strictest {
      (strictest, peak) = (@powers[slot], slot)
      @note_slack(slot, @starts[slot], @padding_of(slot))
    }

    @strictest[slot + 1] = strictest
  }

  @peak = peak
}

// Returns a child's summary without its size.
inline fn Directory.padding_of(self, slot: Slot) -> Stretch {
  Stretch { power: @powers[slot], slack: @details[slot].slack }
}

// Works out again the bits that a child adds to the branch's slack, as `Stretch.then` does.
inline fn Directory.note_slack(edit self, slot: Slot, start: Int, child: Stretch) {
  bits = mask_of(child.power) & ~mask_of(@strictest[slot])
  @slack = (@slack & ~bits) | ((child.slack - start) & bits)
}

inline fn fill_from(edit row: [Int; width], slot: Slot, value: Int) {
  for k in 0..width {
    row[k] = if k >= slot { value } else { row[k] }
  }
}

// Returns the last slot whose number is at most a limit. The first slot has 0.
inline fn last_up_to(row: [Int; width], limit: Int) -> Slot {
  first = masks.bitmask_x16(k => row[k] > limit)
  second = masks.bitmask_x16(k => row[k + 16] > limit)
  width - 1 - first.count_ones() - second.count_ones()
}
