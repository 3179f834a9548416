// Facts about rounding up to powers of two.

part of stretch

// `both` is what `Stretch.then` makes of the other two.
proof fn joining_is_exact(first: Stretch, second: Stretch, both: Stretch) {
  spec new_bits = mask_of(second.power) & ~mask_of(first.power)

  require first.is_valid(), both.size == second.exact_end(first.size)
  require both.power == max(first.power, second.power)
  require both.slack == first.slack | ((second.slack - first.size) & new_bits)

  claim every start: Bytes {
    both.exact_end(start) == second.exact_end(first.exact_end(start))
  } by {
    (a, b) = (first.alignment(), second.alignment())
    between = first.size - second.slack % b
    if b <= a {
      prove both.slack == first.slack
      looser_follows(start - first.slack, a, between, b)
    } else {
      padding = next_multiple(between, b) - between
      prove padding == (second.slack - first.size) & (b - 1)
      prove mask_of(first.power) == a - 1 and mask_of(second.power) == b - 1
      new_bits_add(first.slack, first.power, second.slack - first.size, second.power)
      prove both.slack == first.slack + padding - (padding & (a - 1))
      prove padding & (a - 1) == padding % a
      prove both.slack < b
      stricter_follows(start - first.slack, a, between, b)
    }
  }
}

// The bits that a stricter stretch adds to the slack are all above the old ones.
proof fn new_bits_add(slack: Bytes, first: Power, n: Int, second: Power) {
  spec (low, high) = (mask_of(first), mask_of(second))

  require slack <= low, first < second

  claim slack | (n & (high & ~low)) == slack + (n & high) - (n & high & low)
  claim slack | (n & (high & ~low)) <= high by bits

  prove slack | (n & (high & ~low)) == slack + (n & (high & ~low)) by bits
  prove n & high == (n & (high & ~low)) + (n & high & low) by bits
}

proof fn looser_follows(n: Int, first: Alignment, between: Int, second: Alignment) {
  require second <= first, n > -first, between > -second

  spec aligned = next_multiple(n, first)
  claim next_multiple(aligned + between, second) == aligned + next_multiple(between, second)

  step_passes_through(n, first)
  multiple_passes_through(between + second, second, aligned)
}

// The padding before the second alignment absorbs as many whole first ones as fit in it.
proof fn stricter_follows(n: Int, first: Alignment, between: Int, second: Alignment) {
  spec padded = next_multiple(between, second)
  spec absorbed = padded - between - (padded - between) % first

  require first < second, n > -first, between > -second

  claim next_multiple(next_multiple(n, first) + between, second)
    == next_multiple(n - absorbed, second) + padded

  step_passes_through(n, first)
  prove next_multiple(between + second, first) == padded + second - absorbed
  multiple_passes_through(n + first, first, second - first)
  aligning_twice(n + second, first, between + second, second)
  step_passes_through(next_multiple(n, first) + between + second, second)
  step_passes_through(n - absorbed, second)
  multiple_passes_through(n - absorbed + second, second, padded + second)
}

proof fn step_passes_through(n: Int, step: Int) {
  require step > 0, n > -step

  claim next_multiple(n + step, step) == next_multiple(n, step) + step
}

// Two alignments with some bytes between them act as the stricter one alone.
proof fn aligning_twice(start: Int, first: Alignment, between: Int, second: Alignment) {
  require start >= 0, between >= 0

  claim next_multiple(next_multiple(start, first) + between, second)
    == if second <= first {
      next_multiple(start, first) + next_multiple(between, second)
    } else {
      next_multiple(start + next_multiple(between, first), second)
    }

  aligned = next_multiple(start, first)
  if second <= first {
    multiple_passes_through(between, second, aligned)
  } else {
    stricter_hides_looser(aligned + between, first, second)
    stricter_hides_looser(start + next_multiple(between, first), first, second)
    multiple_passes_through(between, first, aligned)
    multiple_passes_through(start, first, next_multiple(between, first))
  }
}

proof fn stricter_hides_looser(n: Int, looser: Alignment, stricter: Alignment) {
  require n >= 0, looser <= stricter

  claim next_multiple(next_multiple(n, looser), stricter) == next_multiple(n, stricter)

  multiple_of_looser(next_multiple(n, stricter), looser, stricter)
}

// This is why alignments have to be powers of two.
proof fn multiple_of_looser(n: Int, looser: Alignment, stricter: Alignment) {
  require looser <= stricter, n >= 0, n % stricter == 0

  claim n % looser == 0
}

pub proof fn multiple_passes_through(n: Int, step: Int, multiple: Int) {
  require n >= 0, multiple >= 0, step > 0, multiple % step == 0

  claim next_multiple(n + multiple, step) == next_multiple(n, step) + multiple

  division_is_unique(
    n + multiple + step - 1,
    step,
    (n + step - 1) / step + multiple / step,
    (n + step - 1) % step,
  )
}

pub proof fn next_is_least(n: Int, step: Int, multiple: Int) {
  require 0 <= n <= multiple, step > 0, multiple % step == 0

  claim next_multiple(n, step) <= multiple
}
