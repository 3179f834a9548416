// The arithmetic of padding, and a summary of a stretch of items that holds wherever it starts.

part proofs/stretch

// A number of bytes, or an offset.
pub type Bytes = Int where it >= 0

// What an item's offset has to be a multiple of.
pub type Alignment = Int where it.is_power_of_two()

// Returns the first multiple of the alignment that isn't before the offset. It only overflows if
// that multiple is too large for an Int.
pub fn align(offset: Bytes, alignment: Alignment) -> Bytes {
  claim result % alignment == 0 and offset <= result < offset + alignment
  claim result == next_multiple(offset, alignment)

  (offset + (alignment - 1)) & ~(alignment - 1)
}

// Any stretch of items behaves like this: `lead` bytes, padding up to one alignment, and then
// `tail` bytes. The alignment is the strictest of its items'. At that item the offset is a
// multiple of every other alignment too, so the rest of the padding doesn't depend on the start.
//
// The defaults describe a stretch with no items.
pub data Stretch { lead: Bytes = 0, alignment: Alignment = 1, tail: Bytes = 0 }

// Returns where the stretch ends if whatever is before it ends at `start`.
pub fn Stretch.end_from(self, start: Bytes) -> Bytes {
  claim result == @exact_end(start)

  align(start + @lead, @alignment) + @tail
}

// Like `end_from`, for a start that isn't known to leave room for the stretch.
pub fn Stretch.checked_end_from(self, start: Bytes) -> Bytes? {
  claim never panics
  claim match result {
    some(end) => end == @exact_end(start)
    none => @exact_end(start) > Int.max_value()
  }

  led = try start.checked_add(@lead)
  if led > Int.max_value() - (@alignment - 1) {
    proof last_multiple_that_fits(led, @alignment)
    return none
  }

  try align(led, @alignment).checked_add(@tail)
}

// Returns the summary of this stretch followed by the next.
pub fn Stretch.then(self, next: Stretch) -> Stretch {
  claim result.alignment == max(@alignment, next.alignment)
  claim every start: Bytes { result.exact_end(start) == next.exact_end(@exact_end(start)) } by {
    aligning_twice(start + @lead, @alignment, @tail + next.lead, next.alignment)
  }

  between = align(@tail + next.lead, min(@alignment, next.alignment))
  if next.alignment <= @alignment {
    Stretch { ..self, tail: between + next.tail }
  } else {
    Stretch { ..next, lead: @lead + between }
  }
}

// The claims above are written in terms of these definitions, whose numbers have no limit.

pub spec fn next_multiple(n: Int, step: Int) -> Int {
  claim if n >= 0 and step > 0 { result % step == 0 and n <= result < n + step }

  if step > 0 { (n + step - 1) / step * step } else { n }
}

pub spec fn Stretch.exact_end(self, start: Int) -> Int {
  next_multiple(start + @lead, @alignment) + @tail
}
