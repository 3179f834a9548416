// The arithmetic of padding, and a summary of a stretch of items that holds wherever it starts.

part proofs/stretch

// A number of bytes, or an offset.
pub type Bytes = Int where it >= 0

// What an item's offset has to be a multiple of.
pub type Alignment = Int where it.is_power_of_two()

// An alignment as an exponent, so that 4 stands for 16.
pub type Power = i8 where 0 <= it <= 62

pub fn power_of(alignment: Alignment) -> Power { i8(alignment.trailing_zeros()) }

// Returns the bits that are zero in an offset that's aligned to a power.
pub fn mask_of(power: Power) -> Bytes { (1 << Int(power)) - 1 }

pub fn align_to(offset: Bytes, power: Power) -> Bytes { align(offset, 1 << Int(power)) }

// Returns the first multiple of the alignment that isn't before the offset. It only overflows if
// that multiple is too large for an Int.
pub fn align(offset: Bytes, alignment: Alignment) -> Bytes {
  claim result % alignment == 0 and offset <= result < offset + alignment
  claim result == next_multiple(offset, alignment)

  (offset + (alignment - 1)) & ~(alignment - 1)
}

// How a stretch of items behaves for any start. From offset 0 it takes `size` bytes. Its strictest
// item can only be at a multiple of `alignment`, and from there on the padding is always the same,
// so a later start moves its end by such a multiple. The padding up to that item absorbs the first
// `slack` bytes.
//
// Each item that's stricter than all before it adds only higher bits to the slack. So the slack of
// the first few items is the low bits of the whole stretch's, and one number serves for them all.
//
// The defaults describe a stretch with no items.
pub data Stretch { size: Bytes = 0, alignment: Alignment = 1, slack: Bytes = 0 }
  where slack < alignment

// Returns how much later a stretch ends if it starts at `start` than if it starts at 0. `mask` is
// its alignment less 1, and `slack` may be that of a longer stretch that begins with this one.
pub fn shift_from(start: Bytes, mask: Bytes, slack: Bytes) -> Bytes {
  (start + (~slack & mask)) & ~mask
}

// Returns where the stretch ends if whatever is before it ends at `start`.
pub fn Stretch.end_from(self, start: Bytes) -> Bytes {
  tested claim result == @exact_end(start)

  shift_from(start, @alignment - 1, @slack) + @size
}

// Like `end_from`, for a start that isn't known to leave room for the stretch.
pub fn Stretch.checked_end_from(self, start: Bytes) -> Bytes? {
  tested claim never panics
  tested claim match result {
    some(end) => end == @exact_end(start)
    none => @exact_end(start) > Int.max_value()
  }

  mask = @alignment - 1
  if start > Int.max_value() - (~@slack & mask) { return none }
  try shift_from(start, mask, @slack).checked_add(@size)
}

// Returns the summary of this stretch followed by the next.
pub fn Stretch.then(self, next: Stretch) -> Stretch {
  tested claim result.alignment == max(@alignment, next.alignment)

  new_bits = (next.alignment - 1) & ~(@alignment - 1)
  Stretch {
    size: next.end_from(@size),
    alignment: max(@alignment, next.alignment),
    slack: @slack | ((next.slack - @size) & new_bits),
  }
}

// The claims above are written in terms of these definitions, whose numbers have no limit.

pub spec fn next_multiple(n: Int, step: Int) -> Int {
  claim if n >= 0 and step > 0 { result % step == 0 and n <= result < n + step }

  if step > 0 { (n + step - 1) / step * step } else { n }
}

pub spec fn Stretch.exact_end(self, start: Int) -> Int {
  next_multiple(start - @slack, @alignment) + @size
}
