// The checks that an edit will fit, which a sequence makes before it changes anything.

part of aligned

// Whether such an item would fit wherever it went. It adds no more than its size, its own padding
// and the padding of the strictest item after it, so four numbers under 2^61 can't overflow.
fn Sequence.has_ample_room(self, size: Bytes, alignment: Alignment) -> Bool {
  claim if result { max(@end(), max(size, alignment)) < 1 << 61 }

  (@end() | size | alignment) < 1 << 61 and @tree.strictest() < 61
}

// Fails unless the items from an index on would fit after a new end, which is none if it doesn't.
fn Sequence.check_room(self, index: Size, new_end: Bytes?) fails TooLarge {
  require index <= @count()

  claim succeeds == (new_end is some(end) and end_of(@items()[index..], end) <= Int.max_value())

  start = new_end else fail TooLarge {}
  if @tree.checked_end_from(index, start) is none { fail TooLarge {} }
}

// Returns where the items before an index end.
fn Sequence.end_before(self, index: Size) -> Bytes {
  require index <= @count()

  claim result == end_of(@items()[..index], 0)

  if index == 0 { 0 } else { @tree.placement(index - 1).end() }
}
