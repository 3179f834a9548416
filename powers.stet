// The alignments of a node's entries, from which the summary of any prefix takes a few steps.

import ./stretch { Bytes, Power, Stretch, mask_of, power_of }

pub type Slot = Int where 0 <= it < 64

// A peak is an entry that's stricter than all before it, and `peaks` has a bit for each. `slack` is
// that of the whole node. The last slot is never used, and every unused slot has the power 0.
pub type Powers<n> { row: [Power; n] = [0; n], peaks: u64 = 0, slack: Bytes = 0 }

pub fn Powers.new<n>() -> Powers<n> { Powers {} }

pub fn Powers.at<n>(self, slot: Slot) -> Power { @row[slot] }

// Returns the summary of the entries before a slot, given where they end if they start at 0.
pub inline fn Powers.before<n>(self, slot: Slot, size: Bytes) -> Stretch {
  // If there's no peak before the slot, this reads the last slot.
  power = @row[((@peaks & bits_below(slot)).bit_width() - 1) & (n - 1)]
  Stretch { size, power, slack: @slack & mask_of(power) }
}

// Returns the slot of the first of the strictest entries.
pub inline fn Powers.last_peak<n>(self) -> Slot { (@peaks | 1).bit_width() - 1 }

// Returns the first slot from `from` on whose power is over a limit, or 64 if there's none.
pub inline fn Powers.next_over<n>(self, from: Slot, limit: i8) -> Size {
  var over: u64 = 0
  for k in 0..n {
    over |= if @row[k] > limit { u64(1) << k } else { 0 }
  }

  (over & ~bits_below(from)).trailing_zeros()
}

// Forgets the peaks from a slot on. Each later entry that may be one then has to be noted again.
pub inline fn Powers.forget_from<n>(edit self, slot: Slot, before: Stretch) {
  @peaks &= bits_below(slot)
  @slack = before.slack
}

// Notes an entry, given the summaries of the entries before it, and of those together with it.
pub inline fn Powers.note<n>(edit self, slot: Slot, before: Stretch, through: Stretch) {
  @peaks |= u64(Int(through.power > before.power)) << slot
  @slack = through.slack
}

pub inline fn Powers.set<n>(edit self, slot: Slot, power: Power) { @row[slot] = power }

// These two leave the peaks from the slot on out of date.
pub inline fn Powers.insert<n>(edit self, slot: Slot, power: Power) {
  var moved = copy @row
  for k in 0..n { moved[k] = @row[max(k - 1, 0)] }
  for k in 0..n {
    moved[k] = if u8(k) > u8(slot) { moved[k] } else { @row[k] }
  }

  for k in 0..n {
    @row[k] = if u8(k) == u8(slot) { power } else { moved[k] }
  }
}

pub inline fn Powers.remove<n>(edit self, slot: Slot) {
  var moved = copy @row
  for k in 0..n { moved[k] = @row[min(k + 1, n - 1)] }
  for k in 0..n {
    @row[k] = if u8(k) >= u8(slot) { moved[k] } else { @row[k] }
  }
}

fn bits_below(slot: Slot) -> u64 { (u64(1) << slot) - 1 }
