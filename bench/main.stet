// Times each operation at random positions, in sequences of several lengths.

import aligned { Edit, Item, Sequence, TooLarge }
import random

const calls = 1_000_000

// The alignments are 1, 4, 16, 64 and 256, and each is a quarter as common as the one before.
fn random_item(edit rng: random.Rng) -> Item<Int> {
  power = (256 | rng.below(256)).trailing_zeros() / 2 * 2
  Item { size: rng.below(100), alignment: 1 << power, value: 0 }
}

// The total is printed so that the compiler can't drop the work.
fn time(name: Str, times: Size, call: fn() -> Int fails TooLarge) {
  start = Clock.monotonic()
  var total = 0
  for _ in 0..times { total += call() }
  nanoseconds = (Clock.monotonic() - start).micros() * 1000 / times
  Console.print("  {name.pad_end(18)}{"{nanoseconds}".pad_start(7)} ns   (total {total})")
}

fn time_operations(count: Size) {
  Console.print("{count.with_commas()} items")
  var rng = random.new(1), sequence = Sequence<Int>.new()
  time("build by inserts", count, () => {
    index = rng.below(sequence.count() + 1)
    sequence.insert(index, random_item(edit rng)).size
  })

  end = sequence.end()
  time("offset", calls, () => sequence.offset(rng.below(count)))
  time("find", calls, () => Int(sequence.find(rng.below(end)) is :padding(_)))
  time("resize", calls, () => sequence.resize(rng.below(count), rng.below(100)).size)
  time("resize with gaps", calls, () => {
    sequence.resize_with_gaps(rng.below(count), rng.below(100)).gaps.size
  })

  time("100 resizes as one", calls / 100, () => {
    edits = List.filled_by(100, _ => Edit<Int>.resize(rng.below(count), rng.below(100)))
    sequence.edit_all(edits).patch.moves.size
  })

  time("realign with gaps", calls, () => {
    sequence.realign_with_gaps(rng.below(count), random_item(edit rng).alignment).moves.size
  })

  time("empty by removals", count, () => sequence.remove(rng.below(sequence.count())).1.size)
}

fn main() {
  for count in [1000, 100_000, 1_000_000, 10_000_000] { time_operations(count) }
}
