// The arithmetic of padding, and a summary of a stretch of items that holds wherever it starts.

part proofs/stretch

// A number of bytes, or an offset.
pub type Bytes = Int where it >= 0

// What an item's offset has to be a multiple of.
pub type Alignment = Int where it.is_power_of_two()

// An alignment as an exponent, so that 4 stands for 16.
pub type Power = i8 where 0 <= it <= 62

pub fn power_of(alignment: Alignment) -> Power {
  claim 1 << Int(result) == alignment

  i8(alignment.trailing_zeros())
}

// Returns the bits that are zero in an offset that's aligned to a power.
pub fn mask_of(power: Power) -> Bytes { (1 << Int(power)) - 1 }

// Returns the first multiple of an alignment that isn't before the offset. It only overflows if
// that multiple is too large for an Int.
internal fn align(offset: Bytes, power: Power) -> Bytes {
  proved require aligned(offset, power) <= Int.max_value()

  claim result == aligned(offset, power)

  (offset + mask_of(power)) & ~mask_of(power)
}

// How a stretch of items behaves for any start. From offset 0 it takes `size` bytes. Its strictest
// item can only be at a multiple of 2^`power`, and from there on the padding is always the same,
// so a later start moves its end by such a multiple. The padding up to that item absorbs the first
// `slack` bytes.
//
// Each item that's stricter than all before it adds only higher bits to the slack. So the slack of
// the first few items is the low bits of the whole stretch's, and one number serves for them all.
//
// The defaults describe a stretch with no items.
pub data Stretch { size: Bytes = 0, power: Power = 0, slack: Bytes = 0 }

// Returns where the stretch ends if whatever is before it ends at `start`.
internal inline fn Stretch.end_from(self, start: Bytes) -> Bytes {
  proved require @exact_end(start) <= Int.max_value()

  claim result == @exact_end(start)

  @shift_from(start) + @size
}

// Like `end_from`, for a start that isn't known to leave room for the stretch.
pub fn Stretch.checked_end_from(self, start: Bytes) -> Bytes? {
  claim never panics
  claim match result {
    some(end) => end == @exact_end(start)
    none => @exact_end(start) > Int.max_value()
  }

  if start > Int.max_value() - (~@slack & mask_of(@power)) { return none }
  try @shift_from(start).checked_add(@size)
}

// Returns how much later the stretch ends if it starts at `start` than if it starts at 0.
internal inline fn Stretch.shift_from(self, start: Bytes) -> Bytes {
  proved require @exact_end(start) - @size <= Int.max_value()

  claim result == @exact_end(start) - @size

  mask = mask_of(@power)
  (start + (~@slack & mask)) & ~mask
}

// Returns the summary of this stretch followed by the next.
internal inline fn Stretch.then(self, next: Stretch) -> Stretch {
  proved require next.exact_end(@size) <= Int.max_value()

  claim are_joined(self, next, result)

  new_bits = mask_of(next.power) & ~mask_of(@power)
  Stretch {
    size: next.end_from(@size),
    power: max(@power, next.power),
    slack: @slack | ((next.slack - @size) & new_bits),
  }
}

// The claims above are written in terms of these definitions, whose numbers have no limit.

pub spec fn next_multiple(n: Int, step: Int) -> Int {
  opaque

  claim if n >= 0 and step > 0 { result % step == 0 and n <= result < n + step }

  if step > 0 { (n + step - 1) / step * step } else { n }
}

pub spec fn aligned(n: Int, power: Power) -> Int {
  opaque

  claim if n >= 0 { result >= n }

  next_multiple(n, 1 << Int(power))
}

pub spec fn Stretch.alignment(self) -> Alignment { 1 << Int(@power) }

// The slack is padding before a multiple of the alignment, so there is less of it than that.
pub spec fn Stretch.is_valid(self) -> Bool { @slack < @alignment() }

pub spec fn Stretch.exact_end(self, start: Int) -> Int {
  opaque
  next_multiple(start - @slack % @alignment(), @alignment()) + @size
}

// Whether `both` is what `Stretch.then` makes of the other two.
pub spec fn are_joined(first: Stretch, second: Stretch, both: Stretch) -> Bool {
  both.size == second.exact_end(first.size)
    and both.power == max(first.power, second.power)
    and both.slack
      == joined_slack(first.slack, first.power, second.slack - first.size, second.power)
}

// A slack, with the bits of `n` that a stricter power adds to it.
pub spec fn joined_slack(slack: Bytes, power: Power, n: Int, stricter: Power) -> Bytes {
  opaque

  claim if stricter <= power { result == slack }

  slack | (n & (mask_of(stricter) & ~mask_of(power)))
}

pub spec fn low_bits_of(n: Bytes, power: Power) -> Bytes {
  opaque
  n & mask_of(power)
}
