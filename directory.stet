// What a branch knows about its children, so that it can choose one without reading any.

import masks
import ./powers { Powers, Slot }
import ./ripple { Ripple }
import ./stretch { Bytes, Power, Stretch }

// A branch has fewer children than this.
pub const width = 32

// For each slot, `firsts` counts the items in the children before it, and `starts` is where those
// end if the branch starts at 0. So every unused slot has the branch's totals. `slacks` has each
// child's own slack.
pub type Directory {
  powers: Powers<width>,
  firsts: [Int; width] = [0; width],
  starts: [Int; width] = [0; width],
  slacks: [Bytes; width] = [0; width],
}

// Takes each child's count and summary.
pub fn Directory.of(children: [(Size, Stretch)]) -> Directory {
  require children.size < width

  var directory = Directory { powers: Powers<width>() }, count = 0, before = Stretch {}
  for slot in 0..width - 1 {
    (child_count, child) = children.get(slot) else (0, Stretch {})
    through = before.then(child)
    directory.powers.set(slot, child.power)
    directory.powers.note(slot, before, through)
    directory.slacks[slot] = child.slack
    count += child_count
    directory.firsts[slot + 1] = count
    directory.starts[slot + 1] = through.size
    before = through
  }

  directory
}

pub fn Directory.count(self) -> Size { @firsts[width - 1] }

pub inline fn Directory.stretch(self) -> Stretch { @before(width - 1) }

// Returns the number of items in the children before a slot.
pub inline fn Directory.first(self, slot: Slot) -> Int { @firsts[slot] }

// Returns the summary of the children before a slot.
pub inline fn Directory.before(self, slot: Slot) -> Stretch { @powers.before(slot, @starts[slot]) }

// Returns the first slot from `from` on whose child has a power over a limit, or 64 if there's
// none.
pub inline fn Directory.next_over(self, from: Slot, limit: i8) -> Size {
  @powers.next_over(from, limit)
}

// Returns the slot of the child that has the item at an index.
pub inline fn Directory.slot_of(self, index: Int) -> Size { count_up_to(@firsts, index) - 1 }

// Returns the slot of the first child that ends after the offset.
pub inline fn Directory.search(self, offset: Bytes, start: Bytes) -> Size {
  // The last child is shifted by the start as most others are, so the guess is seldom off.
  shift = @stretch().end_from(start) - @starts[width - 1]
  var slot = count_up_to(@starts, max(offset - shift, 0)) - 1
  while @before(slot).end_from(start) > offset { slot -= 1 }
  while @before(slot + 1).end_from(start) <= offset { slot += 1 }
  slot
}

// Notes the last child's summary, now that an item has been pushed onto it.
pub inline fn Directory.push_item(edit self, last: Slot, child: Stretch) -> Stretch {
  before = @before(last)
  through = before.then(child)
  @powers.set(last, child.power)
  @powers.note(last, before, through)
  @slacks[last] = child.slack
  fill_from(edit @firsts, last + 1, @count() + 1)
  fill_from(edit @starts, last + 1, through.size)
  through
}

// Notes that the child in a slot has more items, or fewer.
pub inline fn Directory.add_items(edit self, slot: Slot, added: Int) {
  // A count of what's in memory can't overflow.
  for k in 0..width {
    @firsts[k] = if k > slot { @firsts[k] +% added } else { @firsts[k] }
  }
}

// Notes a child's new summary, lays out the later ones again as `Leaf.settle` does its items, and
// returns the branch's new summary. Every later child that the ripple may have to enter is passed
// to `visit`, as its power, its slot, its first index and the summary of the children before it.
pub inline fn Directory.settle(
  edit self,
  changed: Slot,
  child: Stretch,
  size: Size,
  edit ripple: Ripple,
  visit: fn(Slot, Int, Stretch, edit Ripple),
) -> Stretch {
  before = @before(changed)
  var through = before.then(child)
  @powers.set(changed, child.power)
  @powers.forget_from(changed, before)
  @powers.note(changed, before, through)
  @slacks[changed] = child.slack

  var shift = through.size - @starts[changed + 1], shifts = [0; width]
  fill_from(edit shifts, changed + 1, shift)

  var slot = @powers.next_over(changed + 1, limit_for(shift, through, ripple))
  while slot < size {
    (start, power, slack) = (@starts[slot], @powers.at(slot), @slacks[slot])
    padding = Stretch { power, slack }
    through.size = start + shift
    if power > ripple.tolerance { visit(slot, @firsts[slot], through, edit ripple) }
    padded = through.then(padding)
    @powers.note(slot, through, padded)
    through = copy padded
    shift = padded.size - padding.end_from(start)
    fill_from(edit shifts, slot + 1, shift)
    slot = @powers.next_over(slot + 1, limit_for(shift, through, ripple))
  }

  through.size = @starts[width - 1] + shift

  // No start is past the sequence's end, which is known to fit.
  for k in 0..width { @starts[k] = @starts[k] +% shifts[k] }
  through
}

inline fn limit_for(shift: Int, through: Stretch, ripple: Ripple) -> i8 {
  min(min(i8(shift.trailing_zeros()), through.power), ripple.tolerance)
}

inline fn fill_from(edit shifts: [Int; width], slot: Slot, shift: Int) {
  for k in 0..width {
    shifts[k] = if k >= slot { shift } else { shifts[k] }
  }
}

inline fn count_up_to(row: [Int; width], limit: Int) -> Size {
  first = masks.bitmask_x16(k => row[k] > limit)
  second = masks.bitmask_x16(k => row[k + 16] > limit)
  width - first.count_ones() - second.count_ones()
}
