// Facts about rounding up to powers of two.

part of stretch

// Two alignments with some bytes between them act as the stricter one alone.
proof fn aligning_twice(start: Int, first: Alignment, between: Int, second: Alignment) {
  require start >= 0, between >= 0

  claim next_multiple(next_multiple(start, first) + between, second)
    == if second <= first {
      next_multiple(start, first) + next_multiple(between, second)
    } else {
      next_multiple(start + next_multiple(between, first), second)
    }

  aligned = next_multiple(start, first)
  if second <= first {
    multiple_passes_through(between, second, aligned)
  } else {
    stricter_hides_looser(aligned + between, first, second)
    stricter_hides_looser(start + next_multiple(between, first), first, second)
    multiple_passes_through(between, first, aligned)
    multiple_passes_through(start, first, next_multiple(between, first))
  }
}

proof fn stricter_hides_looser(n: Int, looser: Alignment, stricter: Alignment) {
  require n >= 0, looser <= stricter

  claim next_multiple(next_multiple(n, looser), stricter) == next_multiple(n, stricter)

  multiple_of_looser(next_multiple(n, stricter), looser, stricter)
}

// This is why alignments have to be powers of two.
proof fn multiple_of_looser(n: Int, looser: Alignment, stricter: Alignment) {
  require looser <= stricter, n >= 0, n % stricter == 0

  claim n % looser == 0
}

pub proof fn multiple_passes_through(n: Int, step: Int, multiple: Int) {
  require n >= 0, multiple >= 0, step > 0, multiple % step == 0

  claim next_multiple(n + multiple, step) == next_multiple(n, step) + multiple

  division_is_unique(
    n + multiple + step - 1,
    step,
    (n + step - 1) / step + multiple / step,
    (n + step - 1) % step,
  )
}

pub proof fn next_is_least(n: Int, step: Int, multiple: Int) {
  require 0 <= n <= multiple, step > 0, multiple % step == 0

  claim next_multiple(n, step) <= multiple
}

// 2^63 is a multiple of every alignment, so it's the next one after any offset this close to it.
proof fn last_multiple_that_fits(n: Int, alignment: Alignment) {
  require n > Int.max_value() - (alignment - 1)

  claim next_multiple(n, alignment) > Int.max_value()

  multiple_of_looser(1 << 63, alignment, 1 << 62)
}
