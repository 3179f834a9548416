// The alignments of a leaf's items, from which the summary of any prefix takes a few steps.

import masks
import ./ripple { Ripple }
import ./stretch { Bytes, Power, Stretch, align, mask_of }

// A leaf has fewer items than this.
pub const width = 64

pub type Slot = Int where 0 <= it < width

// A peak is an item that's stricter than all before it, and `peaks` has a bit for each. `slack` is
// that of the whole leaf. The last slot is never used, and every unused slot has the power 0.
pub type Powers { row: [Power; width] = [0; width], peaks: u64 = 0, slack: Bytes = 0 }

pub fn Powers.new() -> Powers { Powers {} }

pub fn Powers.at(self, slot: Slot) -> Power { @row[slot] }

// Returns the summary of the items before a slot, given where they end if they start at 0.
pub inline fn Powers.before(self, slot: Slot, size: Bytes) -> Stretch {
  // If there's no peak before the slot, this reads the last slot.
  power = @row[((@peaks & bits_below(slot)).bit_width() - 1) & (width - 1)]
  Stretch { size, power, slack: @slack & mask_of(power) }
}

// Returns the slot of the first of the strictest items.
pub inline fn Powers.last_peak(self) -> Slot { (@peaks | 1).bit_width() - 1 }

// Returns the first slot from `from` on whose power is over a limit, or 64 if there's none.
pub inline fn Powers.next_over(self, from: Slot, limit: i8) -> Size {
  (masks.bitmask_x64(k => @row[k] > limit) & ~bits_below(from)).trailing_zeros()
}

// How far a leaf has been laid out again after an edit. An item keeps its padding unless it's
// stricter than all the others from the edit up to it, so only those are visited.
pub type Sweep {
  // The next item to visit, and how far the starts have moved since the latest one.
  pub readonly slot: Size,
  pub readonly shift: Int,

  // The power and the slack of the items before that slot.
  through: Stretch,
}

// Forgets the peaks from a slot on, given the new summary of the items before it and its old start.
pub inline fn Powers.begin_sweep(
  edit self,
  from: Slot,
  before: Stretch,
  old_start: Bytes,
) -> Sweep {
  @peaks &= bits_below(from)
  @slack = before.slack
  Sweep { slot: from, shift: before.size - old_start, through: before }
}

// Notes the sweep's next item again, and takes the ripple up to the one that's visited after it.
pub inline fn Powers.advance<T: Owned>(
  edit self,
  edit sweep: Sweep,
  old_start: Bytes,
  first: Int,
  start: Bytes,
  edit ripple: Ripple<T>,
) {
  (slot, power) = (sweep.slot, @at(sweep.slot))
  before = Stretch { ..sweep.through, size: old_start + sweep.shift }
  if power > ripple.tolerance { ripple.reach(first + slot, before.end_from(start), power) }
  padded = before.then(Stretch { power })
  @note(slot, before, padded)
  shift = padded.size - align(old_start, power)
  sweep = Sweep { slot: @next_over(slot + 1, power), shift, through: padded }
}

// Notes an item, given the summaries of the items before it, and of those together with it.
pub inline fn Powers.note(edit self, slot: Slot, before: Stretch, through: Stretch) {
  @peaks |= u64(Int(through.power > before.power)) << slot
  @slack = through.slack
}

// Adds an item, when those after it have been noted as they'll be with it.
pub inline fn Powers.insert(edit self, slot: Slot, power: Power, is_peak: Bool) {
  var row = copy @row
  for k in 0..width { row[k] = @row[max(k - 1, 0)] }
  for k in 0..width {
    row[k] = if u8(k) > u8(slot) { row[k] } else { @row[k] }
  }

  for k in 0..width {
    @row[k] = if u8(k) == u8(slot) { power } else { row[k] }
  }

  @peaks = (@peaks & bits_below(slot)) | ((@peaks & ~bits_below(slot)) << 1)
  @peaks |= u64(Int(is_peak)) << slot
}

// Drops an item, when those after it have been noted as they'll be without it.
pub inline fn Powers.remove(edit self, slot: Slot) {
  var row = copy @row
  for k in 0..width { row[k] = @row[min(k + 1, width - 1)] }
  for k in 0..width {
    @row[k] = if u8(k) >= u8(slot) { row[k] } else { @row[k] }
  }

  @peaks = (@peaks & bits_below(slot)) | ((@peaks >> 1) & ~bits_below(slot))
}

pub inline fn Powers.set(edit self, slot: Slot, power: Power) { @row[slot] = power }

pub fn bits_below(slot: Slot) -> u64 { (u64(1) << slot) - 1 }
