// Facts about rounding up to powers of two.

part of stretch

// A lemma's Int can be any size, but a fact about bits needs one that fits in 64.
pub type Word = Int where Int.min_value() <= it <= Int.max_value()

pub proof fn joining_is_exact(first: Stretch, second: Stretch, both: Stretch, start: Int) {
  require first.is_valid(), are_joined(first, second, both), start >= 0

  claim both.is_valid()
  claim both.exact_end(start) == second.exact_end(first.exact_end(start))

  unfold both.exact_end(start)
  unfold first.exact_end(start)
  unfold second.exact_end(first.exact_end(start))
  unfold second.exact_end(first.size)
  unfold joined_slack(first.slack, first.power, second.slack - first.size, second.power)
  (a, b) = (first.alignment(), second.alignment())
  between = first.size - second.slack % b
  if b <= a {
    prove both.slack == first.slack
    looser_follows(start - first.slack, a, between, b)
  } else {
    padding = next_multiple(between, b) - between
    prove padding == (second.slack - first.size) & (b - 1)
    prove mask_of(first.power) == a - 1 and mask_of(second.power) == b - 1
    new_bits_add(first.slack, first.power, second.slack - first.size, second.power)
    prove both.slack == first.slack + padding - (padding & (a - 1))
    prove padding & (a - 1) == padding % a
    prove both.slack < b
    stricter_follows(start - first.slack, a, between, b)
  }
}

// The bits that a stricter stretch adds to the slack are all above the old ones.
proof fn new_bits_add(slack: Bytes, first: Power, n: Word, second: Power) {
  spec (low, high) = (mask_of(first), mask_of(second))

  require slack <= low, first < second

  claim slack | (n & (high & ~low)) == slack + (n & high) - (n & high & low)
  claim slack | (n & (high & ~low)) <= high by bits

  prove slack | (n & (high & ~low)) == slack + (n & (high & ~low)) by bits
  prove n & high == (n & (high & ~low)) + (n & high & low) by bits
}

proof fn looser_follows(n: Int, first: Alignment, between: Int, second: Alignment) {
  require second <= first, n > -first, between > -second

  spec rounded = next_multiple(n, first)
  claim next_multiple(rounded + between, second) == rounded + next_multiple(between, second)

  step_passes_through(n, first)
  multiple_passes_through(between + second, second, rounded)
}

// The padding before the second alignment absorbs as many whole first ones as fit in it.
proof fn stricter_follows(n: Int, first: Alignment, between: Int, second: Alignment) {
  spec padded = next_multiple(between, second)
  spec absorbed = padded - between - (padded - between) % first

  require first < second, n > -first, between > -second

  claim next_multiple(next_multiple(n, first) + between, second)
    == next_multiple(n - absorbed, second) + padded

  step_passes_through(n, first)
  prove next_multiple(between + second, first) == padded + second - absorbed
  multiple_passes_through(n + first, first, second - first)
  aligning_twice(n + second, first, between + second, second)
  step_passes_through(next_multiple(n, first) + between + second, second)
  step_passes_through(n - absorbed, second)
  multiple_passes_through(n - absorbed + second, second, padded + second)
}

proof fn step_passes_through(n: Int, step: Int) {
  require step > 0, n > -step

  claim next_multiple(n + step, step) == next_multiple(n, step) + step
}

// Two alignments with some bytes between them act as the stricter one alone.
proof fn aligning_twice(start: Int, first: Alignment, between: Int, second: Alignment) {
  require start >= 0, between >= 0

  claim next_multiple(next_multiple(start, first) + between, second)
    == if second <= first {
      next_multiple(start, first) + next_multiple(between, second)
    } else {
      next_multiple(start + next_multiple(between, first), second)
    }

  rounded = next_multiple(start, first)
  if second <= first {
    multiple_passes_through(between, second, rounded)
  } else {
    stricter_hides_looser(rounded + between, first, second)
    stricter_hides_looser(start + next_multiple(between, first), first, second)
    multiple_passes_through(between, first, rounded)
    multiple_passes_through(start, first, next_multiple(between, first))
  }
}

proof fn stricter_hides_looser(n: Int, looser: Alignment, stricter: Alignment) {
  require n >= 0, looser <= stricter

  claim next_multiple(next_multiple(n, looser), stricter) == next_multiple(n, stricter)

  multiple_of_looser(next_multiple(n, stricter), looser, stricter)
}

// This is why alignments have to be powers of two.
proof fn multiple_of_looser(n: Int, looser: Alignment, stricter: Alignment) {
  require looser <= stricter, n >= 0, n % stricter == 0

  claim n % looser == 0
}

pub proof fn multiple_passes_through(n: Int, step: Int, multiple: Int) {
  require n >= 0, multiple >= 0, step > 0, multiple % step == 0

  claim next_multiple(n + multiple, step) == next_multiple(n, step) + multiple

  division_is_unique(
    n + multiple + step - 1,
    step,
    (n + step - 1) / step + multiple / step,
    (n + step - 1) % step,
  )
}

// A shift that's a multiple of an alignment comes through it unchanged.
pub proof fn shift_passes(n: Int, shift: Word, power: Power) {
  require n >= 0, n + shift >= 0, power <= shift.trailing_zeros()

  claim aligned(n + shift, power) == aligned(n, power) + shift

  zeros_are_a_multiple(shift, power)
  multiple_passes_through(min(n, n + shift), 1 << Int(power), max(shift, -shift))
}

proof fn zeros_are_a_multiple(n: Word, power: Power) {
  claim (power <= n.trailing_zeros()) == (n % (1 << Int(power)) == 0)

  prove (power <= n.trailing_zeros()) == (n & mask_of(power) == 0) by bits
}

// Any other shift is rounded to a multiple, and is never turned round.
pub proof fn shift_is_rounded(old_end: Bytes, new_end: Bytes, power: Power) {
  spec shift = aligned(new_end, power) - aligned(old_end, power)

  require aligned(old_end, power) <= Int.max_value(), aligned(new_end, power) <= Int.max_value()

  claim power <= shift.trailing_zeros()
  claim if new_end >= old_end { shift >= 0 }
  claim if new_end <= old_end { shift <= 0 }

  step = 1 << Int(power)
  (low, high) = (aligned(min(old_end, new_end), power), aligned(max(old_end, new_end), power))
  division_is_unique(high - low, step, high / step - low / step, 0)
  zeros_are_a_multiple(shift, power)
}

// The offsets that two alignments give an item are both multiples of the looser one.
pub proof fn realigning_is_rounded(start: Bytes, was: Power, now: Power) {
  spec (old_offset, new_offset) = (aligned(start, was), aligned(start, now))

  require old_offset <= Int.max_value(), new_offset <= Int.max_value()

  claim min(was, now) <= (new_offset - old_offset).trailing_zeros()

  // Either may be the stricter one.
  looser_moves_nothing(start, min(was, now), was)
  looser_moves_nothing(start, min(was, now), now)
  shift_is_rounded(old_offset, new_offset, min(was, now))
}

proof fn looser_moves_nothing(start: Bytes, looser: Power, stricter: Power) {
  spec offset = aligned(start, stricter)

  require looser <= stricter

  claim aligned(offset, looser) == offset

  multiple_of_looser(offset, 1 << Int(looser), 1 << Int(stricter))
}

// A stretch's slack is the latest start from which it ends where it would from 0.
pub proof fn slack_is_absorbed(stretch: Stretch) {
  require stretch.is_valid()

  claim stretch.exact_end(0) == stretch.size
  claim every start: Bytes {
    (stretch.exact_end(start) == stretch.size) == (start <= stretch.slack)
  }
}

pub proof fn joined_slack_extends(slack: Bytes, power: Power, n: Word, stricter: Power) {
  spec both = joined_slack(slack, power, n, stricter)

  require slack <= mask_of(power)

  claim both <= mask_of(max(power, stricter))
  claim low_bits_of(both, power) == slack
}

pub proof fn low_bits_twice(n: Bytes, high: Power, low: Power) {
  require low <= high

  claim low_bits_of(low_bits_of(n, high), low) == low_bits_of(n, low)
}

pub spec fn bits_between(low: Power, high: Power) -> Int { mask_of(high) & ~mask_of(low) }

// Whether two numbers have the same bits from one power up to another.
pub spec fn agree(word: Bytes, n: Int, low: Power, high: Power) -> Bool {
  opaque

  claim if high <= low { result }

  word & bits_between(low, high) == n & bits_between(low, high)
}

// Whether they have the same bits everywhere else.
pub spec fn agree_outside(a: Bytes, b: Bytes, low: Power, high: Power) -> Bool {
  opaque
  a & ~bits_between(low, high) == b & ~bits_between(low, high)
}

pub proof fn joined_slack_agrees(word: Bytes, slack: Bytes, low: Power, n: Word, high: Power) {
  require slack <= mask_of(low)

  claim (low_bits_of(word, max(low, high)) == joined_slack(slack, low, n, high))
    == (low_bits_of(word, low) == slack and agree(word, n, low, high))

  masks_are_nested(low, high)
  word_splits(word, slack, n, mask_of(low), bits_between(low, high))
}

proof fn masks_are_nested(low: Power, high: Power) {
  claim mask_of(max(low, high)) == mask_of(low) | bits_between(low, high) by bits
  claim mask_of(low) & bits_between(low, high) == 0 by bits
  claim every n: Bytes { n > mask_of(low) or n & mask_of(low) == n }
}

proof fn word_splits(word: Bytes, slack: Bytes, n: Word, low: Bytes, high: Bytes) {
  require low & high == 0, slack & low == slack

  claim (word & (low | high) == slack | (n & high))
    == (word & low == slack and word & high == n & high) by bits
}

pub proof fn shift_keeps_low_bits(
  word: Bytes,
  n: Word,
  shifted: Word,
  shift: Word,
  low: Power,
  high: Power,
) {
  require shifted == n - shift, high <= shift.trailing_zeros()

  claim agree(word, shifted, low, high) == agree(word, n, low, high)

  same_within(shifted, n, mask_of(high), bits_between(low, high))
}

pub proof fn other_bits_agree(
  a: Bytes,
  b: Bytes,
  low: Power,
  high: Power,
  n: Int,
  from: Power,
  to: Power,
) {
  require agree_outside(a, b, low, high), to <= low or high <= from

  claim agree(a, n, from, to) == agree(b, n, from, to)

  same_within(a, b, ~bits_between(low, high), bits_between(from, to))
}

proof fn same_within(a: Word, b: Word, wide: Word, narrow: Word) {
  require a & wide == b & wide, wide & narrow == narrow

  claim a & narrow == b & narrow by bits
}

pub proof fn other_bits_stay(a: Bytes, b: Bytes, low: Power, high: Power, top: Power) {
  require agree_outside(a, b, low, high), high <= top, b <= mask_of(top)

  claim a <= mask_of(top) and low_bits_of(a, low) == low_bits_of(b, low)

  unfold agree_outside(a, b, low, high)
  prove a <= mask_of(top) and a & mask_of(low) == b & mask_of(low) by bits
}
