// What a leaf's powers say about its items, at rest and during a sweep.

part of powers

pub spec fn power_at<T: Owned>(items: [Item<T>], index: Int) -> Power {
  if 0 <= index < items.size { items[index].power() } else { 0 }
}

spec fn is_peak<T: Owned>(items: [Item<T>], index: Int) -> Bool {
  opaque

  claim if result { 0 <= index < items.size }

  0 <= index < items.size and items[index].power() > strictest_of(items[..index])
}

pub spec fn Powers.describes<T: Owned>(self, items: [Item<T>]) -> Bool {
  opaque

  claim if result { items.size < leaf_width }

  items.size < leaf_width and @slack == slack_of(items) and every slot in 0..leaf_width {
    @row[slot] == power_at(items, slot) and has_bit(@peaks, slot) == is_peak(items, slot)
  }
}

pub proof fn Powers.has_each_power<T: Owned>(self, items: [Item<T>]) {
  require @describes(items)

  claim every slot in 0..leaf_width { @at(slot) == power_at(items, slot) }
}

pub spec fn Powers.summary_before(self, slot: LeafSlot, size: Bytes) -> Stretch {
  opaque
  power = @row[peak_before(@peaks, slot)]
  Stretch { size, power, slack: low_bits_of(@slack, power) }
}

spec fn peak_before(peaks: u64, slot: LeafSlot) -> LeafSlot {
  ((peaks & bits_below(slot)).bit_width() - 1) & (leaf_width - 1)
}

pub proof fn Powers.knows_prefix<T: Owned>(self, items: [Item<T>], slot: LeafSlot, size: Bytes) {
  require @describes(items), end_of(items, 0) <= Int.max_value(), size == end_before(items, slot)

  claim summarizes(@summary_before(slot, size), items[..min(slot, items.size)])

  @peak_is_strictest(items, slot)
  slack_of_prefix(items, min(slot, items.size))
}

proof fn Powers.peak_is_strictest<T: Owned>(self, items: [Item<T>], slot: LeafSlot) {
  require @describes(items)
  decreases slot

  claim @row[peak_before(@peaks, slot)] == strictest_of(items[..min(slot, items.size)])

  unfold @describes(items)
  peak_before_next(@peaks, slot)
  if slot > 0 { @peak_is_strictest(items, slot - 1) }
}

proof fn peak_before_next(peaks: u64, slot: LeafSlot) {
  claim peak_before(peaks, slot)
    == if slot == 0 {
      leaf_width - 1
    } else if has_bit(peaks, slot - 1) {
      slot - 1
    } else {
      peak_before(peaks, slot - 1)
    } by bits
}

pub proof fn Powers.last_peak_is_strictest<T: Owned>(self, items: [Item<T>]) {
  spec peak = @last_peak()

  require @describes(items)

  claim (peak == 0 and strictest_of(items) == 0)
    or (peak < items.size and items[peak].power() == strictest_of(items))

  unfold @describes(items)
  @peak_is_strictest(items, leaf_width - 1)
  last_bit(@peaks)
}

proof fn last_bit(peaks: u64) {
  spec last = (peaks | 1).bit_width() - 1

  require not has_bit(peaks, leaf_width - 1)

  claim if peaks == 0 {
    last == 0 and peak_before(peaks, leaf_width - 1) == leaf_width - 1
  } else {
    has_bit(peaks, last) and peak_before(peaks, leaf_width - 1) == last
  } by bits
}

proof fn same_peaks<T: Owned>(a: [Item<T>], b: [Item<T>], count: Int) {
  require 0 <= count <= min(a.size, b.size), identical(a[..count], b[..count])

  claim every index in 0..count { is_peak(a, index) == is_peak(b, index) }
}

pub proof fn Powers.ignores_values<T: Owned>(self, items: [Item<T>], was: [Item<T>]) {
  require @describes(was), have_same_shapes(items, was)

  claim @describes(items)

  prove every index in 0..items.size { is_peak(items, index) == is_peak(was, index) } by {
    same_shapes_have_one_summary(items, was, index)
  }

  same_shapes_have_one_summary(items, was, items.size)
}

proof fn same_powers<T: Owned>(change: Change<T>) {
  require change.is_valid()

  claim every index in change.first_untouched..change.after.size {
    change.after[index].power() == change.before[change.old_index(index)].power()
  }
}

// The sweep's slot, or the leaf's count once it has passed the last item.
pub spec fn Sweep.position(self) -> Int { min(@slot, @change.before.size) }

pub spec fn Sweep.is_under_way(self, powers: Powers) -> Bool {
  opaque

  claim if result {
    @change.is_possible()
      and @change.before.size < leaf_width
      and @change.first_untouched <= @position() + @change.added()
      and @shift == @change.drift(@position() + @change.added())
  }

  index = @position() + @change.added()
  @change.is_possible()
    and @change.before.size < leaf_width
    and @change.first_untouched <= index
    and @shift == @change.drift(index)
    and @through.power == strictest_of(@change.after[..index])
    and @through.slack == slack_of(@change.after[..index])
    and powers.slack == @through.slack
    and powers.has_peaks_up_to(@change, @position())
}

// The peaks before the edit are as they were, and those after it are as they'll be.
spec fn Powers.has_peaks_up_to<T: Owned>(self, change: Change<T>, end: Int) -> Bool {
  every slot in 0..leaf_width {
    @row[slot] == power_at(change.before, slot)
      and has_bit(@peaks, slot)
        == if slot + change.added() < change.first_untouched {
          is_peak(change.before, slot)
        } else {
          slot < end and is_peak(change.after, slot + change.added())
        }
  }
}

pub spec fn Powers.is_swept<T: Owned>(self, change: Change<T>) -> Bool {
  opaque

  claim if result { change.is_valid() and change.before.size < leaf_width }

  change.is_valid()
    and change.before.size < leaf_width
    and @slack == slack_of(change.after)
    and @has_peaks_up_to(change, leaf_width)
}

proof fn Sweep.next_item(self, powers: Powers) {
  spec index = @slot + @change.added()

  require @is_under_way(powers), @slot < @change.before.size

  claim powers.at(@slot) == @change.after[index].power()
  claim @through.power == strictest_of(@change.after[..index])
  claim @through.slack == slack_of(@change.after[..index])
  claim @change.drift(index + 1)
    == aligned(end_before(@change.after, index), powers.at(@slot))
      - aligned(end_before(@change.before, @slot), powers.at(@slot))

  unfold @is_under_way(powers)
}

// The items that a sweep skips keep their padding, and none of them is a peak.
proof fn Sweep.goes_on(self, powers: Powers, next: Sweep<T>, noted: Powers) {
  spec (change, index) = (@change, @slot + @change.added())
  spec end = next.position() + change.added()

  require @is_under_way(powers), @slot < change.before.size
  require identical(next.change, change), @slot < next.slot <= leaf_width, noted.row == powers.row
  require every slot in @slot + 1..next.slot { powers.at(slot) <= powers.at(@slot) }
  require next.shift == change.drift(index + 1)
  require next.through.power == strictest_of(change.after[..index + 1])
  require next.through.slack == slack_of(change.after[..index + 1])
  require noted.slack == next.through.slack
  require every k in 0..leaf_width {
    has_bit(noted.peaks, k)
      == (has_bit(powers.peaks, k) or (k == @slot and next.through.power > @through.power))
  }

  claim next.is_under_way(noted)
  claim every later in index + 1..end + 1 { change.drift(later) == next.shift }
  claim every later in index + 1..end { change.after[later].power() <= powers.at(@slot) }

  @next_item(powers)
  same_powers(change)
  prove every later in index + 1..end { change.after[later].power() <= powers.at(@slot) }

  change.shift_is_a_multiple(index)
  change.carries(index + 1, end, next.shift)
  summary_of_one_more(change.after, index)
  looser_items_add_nothing(change.after, index + 1, end)
}

proof fn looser_items_add_nothing<T: Owned>(items: [Item<T>], from: Int, to: Int) {
  require 0 <= from <= to <= items.size
  require every index in from..to { items[index].power() <= strictest_of(items[..from]) }
  decreases to

  claim strictest_of(items[..to]) == strictest_of(items[..from])
  claim slack_of(items[..to]) == slack_of(items[..from])
  claim every index in from..to { not is_peak(items, index) }

  if from < to { looser_items_add_nothing(items, from, to - 1) }
}

pub proof fn Sweep.has_ended(self, powers: Powers) {
  require @is_under_way(powers), @slot >= @change.before.size

  claim powers.is_swept(@change)
}

// An item that's resized stays in its slot, so the sweep is all that's needed.
pub proof fn Powers.is_resized<T: Owned>(self, change: Change<T>, slot: Int) {
  require @is_swept(change),
    change.added() == 0,
    change.first_untouched == slot + 1,
    change.keeps_first(slot)
  require change.after[slot].alignment == change.before[slot].alignment

  claim @describes(change.after)

  unfold @is_swept(change)
}

proof fn bit_is_inserted(word: u64, slot: LeafSlot, bit: Bool) {
  spec moved = (word & bits_below(slot)) | ((word & ~bits_below(slot)) <<% 1)

  claim every k in 0..leaf_width {
    has_bit(moved | (u64(Int(bit)) <<% slot), k)
      == if k < slot { has_bit(word, k) } else if k == slot { bit } else { has_bit(word, k - 1) }
  } by bits
}
