// The alignments of a leaf's items, from which the summary of any prefix takes a few steps.

part proofs/powers

import masks
import ./change { Change }
import ./item { Item }
import ./layout { end_before, end_of, have_same_shapes, inside_part, lies_at }
import ./ripple { Ripple }
import ./stretch { Bytes, Power, Stretch, align, aligned, low_bits_of, mask_of }
import ./summary {
  same_shapes_have_one_summary, slack_of, slack_of_prefix, strictest_of, summarizes,
  summary_is_exact, summary_of_one_more,
}

// A leaf has fewer items than this.
pub const leaf_width = 64

pub type LeafSlot = Int where 0 <= it < leaf_width

// A peak is an item that's stricter than all before it, and `peaks` has a bit for each. `slack` is
// that of the whole leaf. The last slot is never used, and every unused slot has the power 0.
pub type Powers { row: [Power; leaf_width] = [0; leaf_width], peaks: u64 = 0, slack: Bytes = 0 }

pub fn Powers.new() -> Powers { Powers {} }

pub fn Powers.at(self, slot: LeafSlot) -> Power { @row[slot] }

// Returns the summary of the items before a slot, given where they end if they start at 0.
pub inline fn Powers.before(self, slot: LeafSlot, size: Bytes) -> Stretch {
  claim result == @summary_before(slot, size)

  // If there's no peak before the slot, this reads the last slot.
  power = @row[((@peaks & bits_below(slot)).bit_width() - 1) & (leaf_width - 1)]
  Stretch { size, power, slack: @slack & mask_of(power) }
}

// Returns the slot of the first of the strictest items.
pub inline fn Powers.last_peak(self) -> LeafSlot { (@peaks | 1).bit_width() - 1 }

// Returns the first slot from `from` on whose power is over a limit, or the width if there's none.
pub inline fn Powers.next_over(self, from: LeafSlot, limit: i8) -> Size {
  claim from <= result <= leaf_width and (result == leaf_width or @at(result) > limit)
  claim every slot in from..result { @at(slot) <= limit }

  over = masks.bitmask_x64(k => @row[k] > limit)
  (over & ~bits_below(from)).trailing_zeros()
}

// How far a leaf has been laid out again after an edit. An item keeps its padding unless it's
// stricter than all the others from the edit up to it, so only those are visited.
pub type Sweep<T: Owned> {
  // The next item to visit, and how far the starts have moved since the latest one.
  pub readonly slot: Size,
  pub readonly shift: Int,

  // The power and the slack of the items before that slot.
  through: Stretch,

  // The leaf's items before and after the edit. A slot is an index from before it.
  pub readonly change: ProofOnly<Change<T>>,
}

// Forgets the peaks from a slot on, given the new summary of the items before it and its old start.
internal inline fn Powers.begin_sweep<T: Owned>(
  edit self,
  from: LeafSlot,
  before: Stretch,
  old_start: Bytes,
  change: ProofOnly<Change<T>>,
) -> Sweep<T> {
  proved require @describes(change.before) and change.is_possible()
  proved require from == change.old_index(change.first_untouched)
  proved require summarizes(before, change.after[..change.first_untouched])
  proved require old_start == end_before(change.before, from)

  claim result.is_under_way(self) and result.slot == from and identical(result.change, change)

  @peaks &= bits_below(from)
  @slack = before.slack
  Sweep { slot: from, shift: before.size - old_start, through: before, change }
}

// Notes the sweep's next item again, and takes the ripple up to the one that's visited after it.
internal inline fn Powers.advance<T: Owned>(
  edit self,
  edit sweep: Sweep<T>,
  old_start: Bytes,
  first: Int,
  start: Bytes,
  edit ripple: Ripple<T>,
) {
  spec change = old sweep.change

  proved require sweep.is_under_way(self) and sweep.slot < change.before.size
  proved require old_start == end_before(change.before, sweep.slot)
  proved require lies_at(change.after, ripple.change.after, first - change.added(), start)
  proved require ripple.is_at(first + sweep.slot)

  claim sweep.is_under_way(self) and sweep.slot > old sweep.slot
  claim identical(sweep.change, change) and ripple.continues(old ripple)
  claim every slot in old sweep.slot + 1..sweep.position() + 1 {
    change.drift(slot + change.added()) == sweep.shift
  }

  claim ripple.is_at(first + sweep.position())

  spec index = sweep.slot + change.added()
  spec (was, leaf_first) = (self, first - change.added())
  spec old_sweep = sweep
  (slot, power) = (sweep.slot, @at(sweep.slot))
  proof sweep.next_item(self)
  proof change.ends_fit(index)
  before = Stretch { ..sweep.through, size: old_start + sweep.shift }
  proof summary_is_exact(before, change.after[..index], start)
  proof inside_part(change.after, ripple.change.after, leaf_first, start, index)
  proof change.ends_of(index)
  proof change.ends_fit(index + 1)

  if power > ripple.tolerance { ripple.reach(first + slot, before.end_from(start), power) }
  padded = before.then(Stretch { power })
  @note(slot, before, padded)
  shift = padded.size - align(old_start, power)
  sweep = Sweep { slot: @next_over(slot + 1, power), shift, through: padded, change: sweep.change }
  proof old_sweep.goes_on(was, sweep, self)
  proof ripple.skips(change.after, leaf_first, start, index + 1, sweep.position() + change.added())
}

// Notes an item, given the summaries of the items before it, and of those together with it.
inline fn Powers.note(edit self, slot: LeafSlot, before: Stretch, through: Stretch) {
  claim @row == old @row and @slack == through.slack
  claim every k in 0..leaf_width {
    has_bit(@peaks, k) == (has_bit(old @peaks, k) or (k == slot and through.power > before.power))
  }

  @peaks |= u64(Int(through.power > before.power)) << slot
  @slack = through.slack
}

// Adds the item that comes next, given the summaries of the items without it and with it.
internal inline fn Powers.push<T: Owned>(
  edit self,
  slot: LeafSlot,
  power: Power,
  before: Stretch,
  through: Stretch,
  items: ProofOnly<List<Item<T>>>,
) {
  proved require slot < items.size < leaf_width and @describes(items[..slot])
  proved require power == items[slot].power()
  proved require summarizes(before, items[..slot]) and summarizes(through, items[..slot + 1])

  claim @describes(items[..slot + 1])

  @row[slot] = power
  @note(slot, before, through)
  proof {
    same_peaks(items[..slot], items[..slot + 1], slot)
    summary_of_one_more(items, slot)
  }
}

// Adds an item, when those after it have been noted as they'll be with it.
internal inline fn Powers.insert<T: Owned>(
  edit self,
  slot: LeafSlot,
  power: Power,
  is_stricter: Bool,
  change: ProofOnly<Change<T>>,
) {
  proved require @is_swept(change) and change.added() == 1 and change.after.size < leaf_width
  proved require change.first_untouched == slot + 1 and change.keeps_first(slot)
  proved require power == change.after[slot].power()
  proved require is_stricter == (power > strictest_of(change.after[..slot]))

  claim @describes(change.after)

  proof unfold @is_swept(change)
  proof bit_is_inserted(@peaks, slot, is_stricter)
  insert_in_row(edit @row, slot, power)
  @peaks = (@peaks & bits_below(slot)) | ((@peaks & ~bits_below(slot)) <<% 1)
  @peaks |= u64(Int(is_stricter)) << slot
  proof {
    same_peaks(change.before, change.after, slot)
    same_powers(change)
    unfold @describes(change.after)
  }
}

// Drops an item, when those after it have been noted as they'll be without it.
internal inline fn Powers.remove<T: Owned>(
  edit self,
  slot: LeafSlot,
  change: ProofOnly<Change<T>>,
) {
  proved require @is_swept(change) and change.added() == -1
  proved require change.first_untouched == slot and change.keeps_first(slot)

  claim @describes(change.after)

  remove_from_row(edit @row, slot)
  @peaks = (@peaks & bits_below(slot)) | ((@peaks >> 1) & ~bits_below(slot))
  proof { same_peaks(change.before, change.after, slot) }
}

// Changes an item's power, when those after it have been noted as they'll be with the new one.
internal inline fn Powers.realign<T: Owned>(
  edit self,
  slot: LeafSlot,
  power: Power,
  is_stricter: Bool,
  change: ProofOnly<Change<T>>,
) {
  proved require @is_swept(change) and change.added() == 0
  proved require change.first_untouched == slot + 1 and change.keeps_first(slot)
  proved require power == change.after[slot].power()
  proved require is_stricter == (power > strictest_of(change.after[..slot]))

  claim @describes(change.after)

  proof unfold @is_swept(change)
  @row[slot] = power
  @peaks = (@peaks & ~(u64(1) << slot)) | (u64(Int(is_stricter)) << slot)
  proof {
    same_peaks(change.before, change.after, slot)
    same_powers(change)
  }
}

inline fn insert_in_row(edit row: [Power; leaf_width], slot: LeafSlot, power: Power) {
  claim every k in 0..leaf_width {
    row[k] == if k < slot { (old row)[k] } else if k == slot { power } else { (old row)[k - 1] }
  }

  var moved = copy row
  for k in 0..leaf_width { moved[k] = row[max(k - 1, 0)] }
  for k in 0..leaf_width {
    moved[k] = if u8(k) > u8(slot) { moved[k] } else { row[k] }
  }

  for k in 0..leaf_width {
    row[k] = if u8(k) == u8(slot) { power } else { moved[k] }
  }
}

inline fn remove_from_row(edit row: [Power; leaf_width], slot: LeafSlot) {
  claim every k in 0..leaf_width {
    row[k] == (old row)[if k < slot { k } else { min(k + 1, leaf_width - 1) }]
  }

  var moved = copy row
  for k in 0..leaf_width { moved[k] = row[min(k + 1, leaf_width - 1)] }
  for k in 0..leaf_width {
    row[k] = if u8(k) >= u8(slot) { moved[k] } else { row[k] }
  }
}

pub fn bits_below(slot: LeafSlot) -> u64 { (u64(1) << slot) - 1 }
